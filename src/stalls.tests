import ./helpers { frame_set, ticket }
import ./tickets { Ticket }

fn at(time: Duration) -> MonotonicTime { Clock.monotonic() + time }

// Render 1 still has to write 11 to 20 and 41 to 50, and render 2 has to write 21 to 30.
fn stalled_since(activity: Activity, since: Duration) -> Text {
  unfinished =
    Map<Render, FrameSet>.of_pairs([(2, frame_set("21-30")), (1, frame_set("11-20,41-50"))])
  activity.stalled(unfinished, at(since)).text()
}

test "a change in a range or beside it keeps just that range alive, until it's old" {
  (frame, stalled) = each(
    (39, "11-30,41-50"),
    (40, "11-30"),
    (45, "11-30"),
    (51, "11-30"),
    (52, "11-30,41-50"),
    (21, "41-50"),
  )
  var activity = Activity.new(0)
  activity.note(each(Role.frame(0, frame), Role.draft(0, frame)), :gone, at(5m))
  expect stalled_since(activity, 4m) == stalled
  expect stalled_since(activity, 5m) == "11-30,41-50"
}

test "a new ticket gives its own ranges time to start" {
  var activity = Activity.new(0)
  activity.note(:ticket, :ticket(ticket(2, "21-30")), at(5m))
  expect stalled_since(activity, 4m) == "11-20,41-50"
  expect stalled_since(activity, 5m) == "11-30,41-50"
}

test "an old draft doesn't hide a later change to its frame" {
  var activity = Activity.new(0)
  activity.note(:frame(0, 45), :unread, at(5m))
  activity.note(:draft(0, 45), :unread, at(1m))
  expect stalled_since(activity, 4m) == "11-30"
}

test "work on another layer keeps no range alive" {
  var activity = Activity.new(0)
  activity.note(each(Role.frame(1, 45), Role.draft(1, 45)), :unread, at(5m))
  activity.note(:ticket, :ticket(Ticket { ..ticket(2, "21-30"), layers: [1] }), at(5m))
  expect stalled_since(activity, 4m) == "11-30,41-50"
}
