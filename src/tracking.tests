import io
import system { FileTime }
import ./findings { shot_of, unconfirmed_frames, unconfirmed_tickets }
import ./looks { Answer }
import ./shots { FrameFile }
import ./sizes { SizeRule }

pub fn at(time: Duration) -> MonotonicTime { Clock.monotonic() + time }

pub fn frame_look(size: Size, system_says: Answer = :closed) -> Look {
  stat = io.Stat { kind: :file, size, modified: FileTime.from_seconds(0), device: 1, inode: 1 }
  Look { stat, system_says, contents: :rendered(1, size) }
}

const gone = Look { contents: :gone }

pub fn settle_all(edit tracker: Tracker, time: Duration) {
  for name in tracker.names_due(at(time)) { tracker.finish_if_settled(name, at(time)) }
}

// Returns what frame 7 is taken for once all the files that are due by this time have been checked.
fn Tracker.frame_at(edit self, time: Duration) -> FrameFile? {
  settle_all(edit self, time)
  shot_of(self, 0, SizeRule {}).files.get(7)
}

test "a file is finished once it has been unchanged for the settling time" {
  var tracker = Tracker.new(2s, 2h)
  _ = tracker.observe("f", :frame(0, 7), frame_look(10), none, at(0s))
  _ = tracker.observe("f", :frame(0, 7), frame_look(20), none, at(1s))
  _ = tracker.observe("f", :frame(0, 7), frame_look(20), none, at(2s))
  expect tracker.next_check() == at(3s)
  expect tracker.frame_at(2999ms) == :writing
  expect tracker.frame_at(3s) == :rendered(1, 20)
  expect tracker.next_check() is none
}

test "a file that's open stays unfinished, however quiet it is" {
  var tracker = Tracker.new(2s, 2h)
  _ = tracker.observe("f", :frame(0, 7), frame_look(10, system_says: :open), :released, at(0s))
  expect tracker.frame_at(1h) == :writing
  _ = tracker.observe("f", :frame(0, 7), frame_look(10), none, at(1h))
  expect tracker.frame_at(1h + 2s) == :rendered(1, 10)
}

test "if the system can't tell what's open, a write or an empty new file awaits its close" {
  (event, size) = each((Event.written, 10), (Event.created, 0))
  var tracker = Tracker.new(2s, 2h)
  _ = tracker.observe("f", :frame(0, 7), frame_look(size, system_says: :unknown), event, at(0s))
  _ = tracker.observe("f", :frame(0, 7), frame_look(20, system_says: :unknown), none, at(1s))
  expect tracker.frame_at(1h) == :writing
  if each(true, false) {
    _ = tracker.observe("f", :frame(0, 7), frame_look(20, system_says: :unknown), :released, at(1h))
  } else {
    tracker.forget_events()
  }

  expect tracker.frame_at(1h + 2s) == :rendered(1, 20)
}

test "an empty new file awaits its close no longer than --stall, unless it's written to" {
  is_written = each(false, true)
  var tracker = Tracker.new(2s, stall: 5s)
  _ = tracker.observe("f", :frame(0, 7), frame_look(0, system_says: :unknown), :created, at(0s))
  event: Event? = if is_written { :written } else { none }
  _ = tracker.observe("f", :frame(0, 7), frame_look(20, system_says: :unknown), event, at(1s))
  expect tracker.frame_at(4s) == :writing and not unconfirmed_frames(tracker, 0).has(7)
  expect tracker.next_check() == at(if is_written { 6s } else { 5s })
  expect (tracker.frame_at(5s) == :writing) == is_written
  expect (tracker.frame_at(1h) == :writing) == is_written
  expect unconfirmed_frames(tracker, 0).has(7) == not is_written
}

test "a file is unconfirmed unless the system says it's closed, whatever the events say" {
  (system_says, events, is_confirmed) = each<(Answer, List<Event?>, Bool)>(
    (:closed, [none], true),
    (:unknown, [none], false),
    (:unknown, [:created], false),
    (:unknown, [:written, :released], false),
    (:unknown, [:released, none], false),
  )
  is_strict = each(false, true)
  var tracker = Tracker.new(2s, 2h, is_strict)
  for step, event in events {
    _ = tracker.observe("f", :frame(0, 7), frame_look(10 + step, system_says), event, at(0s))
  }

  expect (tracker.frame_at(1h) == :writing) == (is_strict and not is_confirmed)
  expect unconfirmed_frames(tracker, 0).has(7) == not is_confirmed
}

test "a removed or unusable file is neither unconfirmed nor held back" {
  var tracker = Tracker.new(2s, 2h, is_strict: true)
  look = Look { contents: each<Contents>(:gone, :unusable("access is denied")) }
  _ = tracker.observe("f", :frame(0, 7), look, :released, at(0s))
  expect unconfirmed_frames(tracker, 0).is_empty() and unconfirmed_tickets(tracker) == []
  expect tracker.frame_at(2s) != :writing
}

test "a hard link or a truncation by name awaits no close" {
  (event, system_says) = each<(Event, Answer)>((:created, :unknown), (:written, :closed))
  var tracker = Tracker.new(2s, 2h)
  _ = tracker.observe("f", :frame(0, 7), frame_look(10, system_says), event, at(0s))
  expect tracker.frame_at(2s) == :rendered(1, 10)
}

test "a removed file is forgotten once it has stayed away" {
  var tracker = Tracker.new(2s, 2h)
  _ = tracker.observe("f", :frame(0, 7), frame_look(10), none, at(0s))
  settle_all(edit tracker, 2s)
  _ = tracker.observe("f", :frame(0, 7), gone, each<Event?>(none, :released, :written), at(5s))
  expect tracker.frame_at(6s) == :writing
  expect tracker.frame_at(7s) is none and tracker.entries.is_empty()
}

test "a draft holds back its frame until it's abandoned" {
  var tracker = Tracker.new(2s, 2h)
  if each(true, false) {
    _ = tracker.observe("d", :draft(0, 7), frame_look(1), none, at(0s))
  }

  _ = tracker.observe("f", :frame(0, 7), frame_look(10), none, at(0s))
  _ = tracker.observe("d", :draft(0, 7), frame_look(5), none, at(1s))
  expect tracker.frame_at(2s) == :writing
  expect tracker.frame_at(3s) == :rendered(1, 10)
}
