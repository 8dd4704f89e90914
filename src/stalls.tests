import ./helpers { frame_set, ticket }

fn at(time: Duration) -> MonotonicTime { Clock.monotonic() + time }

// Render 1 still has to write 11 to 20 and 41 to 50, and render 2 has to write 21 to 30.
fn stalled_since(activity: Activity, since: Duration) -> Text {
  awaited =
    Map<Render?, FrameSet>.of_pairs([(2, frame_set("21-30")), (1, frame_set("11-20,41-50"))])
  tickets = [ticket(1, "1-50"), ticket(2, "21-30")]
  activity.stalled(awaited, tickets, at(since)).text()
}

test "a change in a range or beside it keeps just that range alive, until it's old" {
  (frame, stalled) = each(
    (39, "11-30,41-50"),
    (40, "11-30"),
    (45, "11-30"),
    (51, "11-30"),
    (52, "11-30,41-50"),
    (21, "41-50"),
  )
  var activity = Activity.new(0)
  activity.note("file", each(Role.frame(0, frame), Role.draft(0, frame)), none, :gone, at(5m))
  expect stalled_since(activity, 4m) == stalled
  expect stalled_since(activity, 5m) == "11-30,41-50"
}

test "a new ticket gives its own ranges time to start" {
  var activity = Activity.new(0)
  activity.note("file", :ticket, none, :ticket(ticket(2, "21-30")), at(5m))
  expect stalled_since(activity, 4m) == "11-20,41-50"
  expect stalled_since(activity, 5m) == "11-30,41-50"
}

test "an old draft doesn't hide a later change to its frame" {
  var activity = Activity.new(0)
  activity.note("file", :frame(0, 45), none, :unread, at(5m))
  activity.note("file", :draft(0, 45), none, :unread, at(1m))
  expect stalled_since(activity, 4m) == "11-30"
}

test "work on another layer keeps no range alive" {
  var activity = Activity.new(0)
  activity.note("file", each(Role.frame(1, 45), Role.draft(1, 45)), none, :unread, at(5m))
  activity.note(
    "file",
    :ticket,
    none,
    :ticket(Ticket { ..ticket(2, "21-30"), layers: [1] }),
    at(5m),
  )
  expect stalled_since(activity, 4m) == "11-30,41-50"
}

test "a ticket puts off just the ranges that it covers, before or after its change" {
  (before, after, stalled) = each<(Ticket?, Ticket, Text)>(
    (none, ticket(1, "1-10,31-40,51"), "11-30,41-50"),
    (none, ticket(1, "20"), "21-30,41-50"),
    (none, ticket(1, "20-41"), "21-30"),
    (ticket(1, "41"), ticket(1, "100"), "11-30"),
    (Ticket { ..ticket(1, "41"), layers: [1] }, ticket(1, "100"), "11-30,41-50"),
  )
  var activity = Activity.new(0)
  activity.note("file", :ticket, before, :ticket(after), at(5m))
  expect stalled_since(activity, 4m) == stalled
  expect stalled_since(activity, 5m) == "11-30,41-50"
}

test "a ticket that's changed to another render keeps its time for the text that still stands" {
  var activity = Activity.new(0)
  activity.note("file", :ticket, none, :ticket(ticket(2, "21-30")), at(5m))
  activity.note("file", :ticket, ticket(2, "21-30"), :ticket(ticket(3, "21-30")), at(6m))
  expect stalled_since(activity, 4m) == "11-20,41-50"
}
