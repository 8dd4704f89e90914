import ./helpers { frame_set, ticket }
import ./shots { FrameFile, Shot }

fn Board.say(edit self, shot: Shot, problems: [Problem] = []) -> List<Text> {
  @update(Status { report: Report.of(shot), problems }).map(notice => notice.text())
}

test "only what has changed is said, and a withdrawal comes first" {
  var board = Board.new(), shot = Shot {}
  expect board.say(shot) == ["wanted none", "redo none"]
  expect board.say(shot) == []

  shot.tickets = [ticket(2, "1"), ticket(1, "1-2")]
  shot.files[1] = :rendered(1, 9)
  expect board.say(shot) == [
    "wanted render 1: 2; render 2: 1",
    "landed render 1: 1",
    "missing 2",
    "outdated 1",
    "redo 1-2",
  ]

  shot.files[1] = :rendered(2, 9)
  shot.files[2] = :rendered(1, 9)
  expect board.say(shot) == [
    "landed render 1: 2; render 2: 1",
    "missing none",
    "outdated none",
    "redo none",
    "ready 1-2",
  ]
  expect board.say(shot) == []

  shot.files[2] = :writing
  expect board.say(shot) == ["withdrawn", "landed render 2: 1", "writing 2"]
}

test "a problem is told once, and again if it comes back" {
  var board = Board.new()
  problems = [Problem { name: "a.ticket", reason: "it's damaged" }]
  _ = board.say(Shot {})
  for _ in 0..2 {
    expect board.say(Shot {}, problems) == ["problem a.ticket: it's damaged"]
    expect board.say(Shot {}, problems) == []
    expect board.say(Shot {}) == []
  }
}

test "a file's name can't forge a line" {
  var board = Board.new()
  lines = board.say(Shot {}, [Problem { name: "\nready 1-9\r\n.ticket", reason: "it's damaged" }])
  expect lines.all(line => not line.has('\n') and not line.has('\r'))
}

test "each ready notice that rests on trust comes with the list of what's unconfirmed" {
  var board = Board.new(), shot = Shot { tickets: [ticket(1, "1")] }
  unconfirmed = Unconfirmed { tickets: ["a.ticket"] }
  for _ in 0..2 {
    shot.files[1] = :writing
    _ = board.update(Status { report: Report.of(shot), unconfirmed })
    shot.files[1] = :rendered(1, 9)
    status = Status { report: Report.of(shot), unconfirmed }
    expect board.update(status).map(notice => notice.text())
      == ["landed render 1: 1", "writing none", "unconfirmed a.ticket", "ready 1"]
    expect board.update(status) == []
  }
}

test "each list is printed under its own name" {
  var shot = Shot { tickets: [ticket(2, "1-6")] }
  for frame, file in [
    FrameFile.rendered(2, 9),
    :rendered(1, 9),
    :headerless,
    :writing,
    :unreadable,
  ] {
    shot.files[frame + 1] = file
  }

  shot.files[7] = :rendered(2, 9)
  status = Status {
    report: Report.of(shot),
    stalled: frame_set("4,6"),
    pending_tickets: ["a.ticket", "b.ticket"],
    unconfirmed: Unconfirmed { frames: frame_set("1-2"), tickets: ["c.ticket"] },
  }

  var board = Board.new()
  expect board.update(status).map(notice => notice.text()) == [
    "wanted render 2: 1-6",
    "landed render 1: 2; render 2: 1,7",
    "pending a.ticket; b.ticket",
    "missing 6",
    "outdated 2",
    "suspect 3",
    "writing 4",
    "stalled 4,6",
    "unticketed 7",
    "unreadable 5",
    "unconfirmed 1-2; c.ticket",
    "redo 2-3,6",
  ]
}
