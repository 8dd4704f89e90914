import ./helpers { ticket }
import ./shots { Shot }

fn Board.say(edit self, shot: Shot, problems: [Problem] = []) -> List<Text> {
  @update(Status { report: Report.of(shot), problems }).map(notice => notice.text())
}

test "only what has changed is said, and a withdrawal comes first" {
  var board = Board.new(), shot = Shot {}
  expect board.say(shot) == ["wanted none", "redo none"]
  expect board.say(shot) == []

  shot.tickets = [ticket(2, "1"), ticket(1, "1-2")]
  shot.files[1] = :rendered(1, 9)
  expect board.say(shot) == [
    "wanted render 1: 2; render 2: 1",
    "landed render 1: 1",
    "missing 2",
    "outdated 1",
    "redo 1-2",
  ]

  shot.files[1] = :rendered(2, 9)
  shot.files[2] = :rendered(1, 9)
  expect board.say(shot) == [
    "landed render 1: 2; render 2: 1",
    "missing none",
    "outdated none",
    "redo none",
    "ready 1-2",
  ]
  expect board.say(shot) == []

  shot.files[2] = :writing
  expect board.say(shot) == ["withdrawn", "landed render 2: 1", "writing 2"]
}

test "a problem is told once, and again if it comes back" {
  var board = Board.new()
  problems = [Problem { name: "a.ticket", reason: "it's damaged" }]
  _ = board.say(Shot {})
  for _ in 0..2 {
    expect board.say(Shot {}, problems) == ["problem a.ticket: it's damaged"]
    expect board.say(Shot {}, problems) == []
    expect board.say(Shot {}) == []
  }
}

test "a file's name can't forge a line" {
  var board = Board.new()
  lines = board.say(Shot {}, [Problem { name: "\nready 1-9\r\n.ticket", reason: "it's damaged" }])
  expect lines.all(line => not line.has('\n') and not line.has('\r'))
}

test "each ready notice that rests on trust comes with the list of what's unconfirmed" {
  var board = Board.new(), shot = Shot { tickets: [ticket(1, "1")] }
  unconfirmed = Unconfirmed { tickets: ["a.ticket"] }
  for _ in 0..2 {
    shot.files[1] = :writing
    _ = board.update(Status { report: Report.of(shot), unconfirmed })
    shot.files[1] = :rendered(1, 9)
    status = Status { report: Report.of(shot), unconfirmed }
    expect board.update(status).map(notice => notice.text())
      == ["landed render 1: 1", "writing none", "unconfirmed a.ticket", "ready 1"]
    expect board.update(status) == []
  }
}
