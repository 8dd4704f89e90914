fn Inbox.add_all(edit self, kinds: [unix.ChangeKind], name: Str = "1.exr") {
  pattern = Pattern.read("#.exr") else panic("it's a pattern")
  for kind in kinds {
    @add(unix.Change { id: 1, kind, name: name.bytes }, pattern, Clock.monotonic())
  }
}

fn batch_of(kinds: [unix.ChangeKind], name: Str = "1.exr") -> Batch {
  var inbox = Inbox {}
  inbox.add_all(kinds, name)
  inbox.batch
}

fn latest(kinds: [unix.ChangeKind]) -> Event? { batch_of(kinds).files["1.exr"] }

expect latest([:removed, :created]) == :created
expect latest([:created, :written, :metadata_changed]) == :written
expect latest([:written, :closed_after_write]) == :released
expect latest([:written, :moved_here]) == :released
expect latest([:written, :moved_away]) == :released
expect latest([:written, :removed]) == :released
expect latest([:metadata_changed]) is none
expect latest([:written, :events_lost]) == :interrupted
expect latest([:closed_after_write, :events_lost]) == :interrupted
expect latest([:events_lost, :written]) == :written
expect batch_of([:events_lost], "").has_gap
expect batch_of([:written], "render.log") == Batch {}

test "an overflow puts a close in doubt until it's old, looked at, and the queue has emptied" {
  var inbox = Inbox {}
  inbox.add_all([:closed_after_write])
  (is_old, is_looked_at) = (each(false, true), each(false, true))
  if is_looked_at { inbox.batch = Batch {} }
  inbox.forget_closes(before: Clock.monotonic() + if is_old { 1ms } else { 0s })
  inbox.batch = Batch {}
  inbox.add_all([:events_lost], "")
  expect inbox.batch.files.keys() == if is_old and is_looked_at { [] } else { ["1.exr"] }
  expect inbox.batch.files.all((_, event) => event == :interrupted)
}

test "a change of metadata repeats a close, if that's still the file's latest event" {
  (kinds, event) = each<(List<unix.ChangeKind>, Event?)>(
    ([:written, :closed_after_write], :released),
    ([:closed_after_write, :metadata_changed], :released),
    ([:closed_after_write, :written], none),
    ([:removed, :created], none),
    ([:closed_after_write, :events_lost], none),
  )
  var inbox = Inbox {}
  inbox.add_all(kinds)
  inbox.batch = Batch {}
  inbox.add_all([:metadata_changed])
  expect inbox.batch.files["1.exr"] == event
}
