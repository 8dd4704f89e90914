import ./helpers { naming_of }

fn batch_of(kinds: [unix.ChangeKind], name: Str = "1.exr") -> Batch {
  naming = naming_of("#.exr")
  var batch = Batch {}
  for kind in kinds {
    batch.add(unix.Change { id: 1, kind, name: name.bytes }, naming)
  }

  batch
}

fn latest(kinds: [unix.ChangeKind]) -> Event? { batch_of(kinds).files["1.exr"] }

expect latest([:removed, :created]) == :created
expect latest([:created, :written, :metadata_changed]) == :written
expect latest([:written, :closed_after_write]) == :released
expect latest([:written, :moved_here]) == :released
expect latest([:written, :moved_away]) == :released
expect latest([:written, :removed]) == :released
expect latest([:metadata_changed]) is none
expect latest([:written, :events_lost]) == :released
expect latest([:closed_after_write, :events_lost]) == :released
expect latest([:events_lost, :written]) == :written
expect batch_of([:events_lost], "").has_gap
expect batch_of([:written], "render.log") == Batch {}
