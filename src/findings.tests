import ./helpers { ticket }
import ./looks { Look }
import ./tracking { at, frame_look, settle_all }

test "a ticket stands while it's being rewritten, but is pending" {
  var tracker = Tracker.new(2s, 2h)
  _ = tracker.observe("t", :ticket, Look { contents: :ticket(ticket(1, "1-100")) }, none, at(0s))
  settle_all(edit tracker, 2s)
  expect shot_of(tracker, 0, SizeRule {}) == Shot { tickets: [ticket(1, "1-100")] }

  _ = tracker.observe("t", :ticket, Look { contents: :ticket(ticket(1, "1-1")) }, none, at(3s))
  expect shot_of(tracker, 0, SizeRule {})
    == Shot { tickets: [ticket(1, "1-100")], has_pending_ticket: true }
  expect pending_tickets(tracker) == ["t"]

  _ = tracker.observe("t", :ticket, Look { contents: :unusable("it's damaged") }, none, at(4s))
  expect problems(tracker) == []
  settle_all(edit tracker, 6s)
  expect problems(tracker) == [Problem { name: "t", reason: "it's damaged" }]
  expect pending_tickets(tracker) == ["t"]
  expect shot_of(tracker, 0, SizeRule {}) == Shot { has_pending_ticket: true }
}

test "a file counts only in its own layer" {
  var tracker = Tracker.new(2s, 2h)
  _ = tracker.observe("a", :frame(0, 7), frame_look(10), none, at(0s))
  _ = tracker.observe("b", :frame(1, 7), frame_look(20, system_says: :unknown), none, at(0s))
  _ = tracker.observe("d", :draft(2, 7), frame_look(5), none, at(1s))
  settle_all(edit tracker, 2s)
  expect [0, 1, 2, 3].map(layer => copy shot_of(tracker, layer, SizeRule {}).files.get(7))
    == [:rendered(1, 10), :rendered(1, 20), :writing, none]
  expect [0, 1, 2].map(layer => unconfirmed_frames(tracker, layer).has(7)) == [false, true, false]
}
