import ./helpers { frame_set, layers_of, ticket }
import ./reports { Report }
import ./shots { FrameFile, Shot }
import ./statuses { LayerStatus }

fn Board.tell(edit self, status: Status) -> List<Text> {
  @update(status).map(notice => notice.text(status.layers))
}

fn judged(shot: Shot) -> LayerStatus { LayerStatus { report: Report.of(shot) } }

fn Board.say(edit self, shot: Shot, problems: [Problem] = []) -> List<Text> {
  @tell(Status { by_layer: [judged(shot)], problems })
}

test "only what has changed is said, and a withdrawal comes first" {
  var board = Board.new(), shot = Shot {}
  expect board.say(shot) == ["wanted none", "redo none"]
  expect board.say(shot) == []

  shot.tickets = [ticket(2, "1"), ticket(1, "1-2")]
  shot.files[1] = :rendered(1, 9)
  expect board.say(shot) == [
    "wanted render 1: 2; render 2: 1",
    "landed render 1: 1",
    "missing 2",
    "outdated 1",
    "redo 1-2",
  ]

  shot.files[1] = :rendered(2, 9)
  shot.files[2] = :rendered(1, 9)
  expect board.say(shot) == [
    "landed render 1: 2; render 2: 1",
    "missing none",
    "outdated none",
    "redo none",
    "ready 1-2",
  ]
  expect board.say(shot) == []

  shot.files[2] = :writing
  expect board.say(shot) == ["withdrawn", "landed render 2: 1", "writing 2"]
}

test "a problem is told once, and again if it comes back" {
  var board = Board.new()
  problems = [Problem { name: "a.ticket", reason: "it's damaged" }]
  _ = board.say(Shot {})
  for _ in 0..2 {
    expect board.say(Shot {}, problems) == ["problem a.ticket: it's damaged"]
    expect board.say(Shot {}, problems) == []
    expect board.say(Shot {}) == []
  }
}

test "a file's name can't forge a line" {
  var board = Board.new()
  lines = board.say(Shot {}, [Problem { name: "\nready 1-9\r\n.ticket", reason: "it's damaged" }])
  expect lines.all(line => not line.has('\n') and not line.has('\r'))
}

test "each ready notice that rests on trust comes with the list of what's unconfirmed" {
  var board = Board.new(), shot = Shot { tickets: [ticket(1, "1")] }
  unconfirmed_tickets: List<Text> = ["a.ticket"]
  for _ in 0..2 {
    shot.files[1] = :writing
    _ = board.update(Status { by_layer: [judged(shot)], unconfirmed_tickets })
    shot.files[1] = :rendered(1, 9)
    status = Status { by_layer: [judged(shot)], unconfirmed_tickets }
    expect board.tell(status)
      == ["landed render 1: 1", "writing none", "unconfirmed a.ticket", "ready 1"]
    expect board.update(status) == []
  }
}

test "each list is printed under its own name" {
  var shot = Shot { tickets: [ticket(2, "1-6")] }
  for frame, file in [
    FrameFile.rendered(2, 9),
    :rendered(1, 9),
    :headerless,
    :writing,
    :unreadable,
  ] {
    shot.files[frame + 1] = file
  }

  shot.files[7] = :rendered(2, 9)
  status = Status {
    by_layer: [
      LayerStatus {
        report: Report.of(shot),
        stalled: frame_set("4,6"),
        unconfirmed: frame_set("1-2"),
      },
    ],
    pending_tickets: ["a.ticket", "b.ticket"],
    unconfirmed_tickets: ["c.ticket"],
  }

  var board = Board.new()
  expect board.tell(status) == [
    "wanted render 2: 1-6",
    "landed render 1: 2; render 2: 1,7",
    "pending a.ticket; b.ticket",
    "missing 6",
    "outdated 2",
    "suspect 3",
    "writing 4",
    "stalled 4,6",
    "unticketed 7",
    "unreadable 5",
    "unconfirmed 1-2; c.ticket",
    "redo 2-3,6",
  ]
}

test "the whole shot's lines come around those of its layers, which are in the order given" {
  fx = judged(Shot { tickets: [ticket(1, "1")], files: Map.of_pairs([(1, :rendered(1, 9))]) })
  depth = judged(Shot { tickets: [ticket(1, "3")], files: Map.of_pairs([(3, :rendered(1, 9))]) })
  var board = Board.new()
  var status = Status { layers: layers_of("fx,depth"), by_layer: [fx, depth] }
  expect board.tell(status).last_items(2) == ["layer depth: redo none", "ready 1,3"]

  status.by_layer = [
    LayerStatus { ..judged(Shot {}), unconfirmed: frame_set("2") },
    judged(Shot {}),
  ]
  status.problems = [Problem { name: "a.ticket", reason: "it's damaged" }]
  status.pending_tickets = ["a.ticket"]
  status.unconfirmed_tickets = ["b.ticket"]
  expect board.tell(status) == [
    "withdrawn",
    "problem a.ticket: it's damaged",
    "pending a.ticket",
    "unconfirmed b.ticket",
    "layer fx: wanted none",
    "layer fx: landed none",
    "layer fx: unconfirmed 2",
    "layer depth: wanted none",
    "layer depth: landed none",
    "waiting fx,depth",
  ]
}

table Condition | file: FrameFile? | needs_redo: Bool {
  good          | :rendered(2, 9)  | false
  missing       | none             | true
  outdated      | :rendered(1, 9)  | true
  suspect       | :headerless      | true
  writing       | :writing         | false
  unticketed    | :rendered(3, 9)  | false
  unreadable    | :unreadable      | false
}

type Third = Int where 0 <= it <= 2
data Change { layer: Third, frame: Third, condition: Condition }

fn judged_from(conditions: [Condition]) -> LayerStatus {
  var shot = Shot { tickets: [ticket(2, "0-2")] }
  for frame, condition in conditions {
    if condition.file is some(file) { shot.files[frame] = file }
  }

  judged(shot)
}

test "the shot's redo line agrees with a model, and every other line stays as it was" (
  reports: List<List<Change>>,
) {
  var conditions = List.filled(3, List.filled(3, Condition.good))
  var plain = Board.new(), merged = Board.new(), shown: List<Int>? = none
  for changes in reports {
    for change in changes { conditions[change.layer][change.frame] = change.condition }
    status = Status {
      layers: layers_of("beauty,depth,fx"),
      by_layer: conditions.map(layer => judged_from(layer)),
    }

    var lines = plain.tell(status)
    frames: List<Int> = [0, 1, 2].filter(frame => {
      conditions.any(layer => layer[frame].needs_redo)
        and not conditions.any(layer => layer[frame] is :writing)
    })

    if shown != frames {
      list = if frames.is_empty() {
        "none"
      } else {
        frame_set(frames.map(frame => "{frame}").join(",")).text()
      }

      lines.insert(
        lines.count(line => line.starts_with("layer ") or line == "withdrawn"),
        "redo {list}",
      )
      shown = frames
    }

    expect merged.tell(Status { ..status, shows_shot_redo: true }) == lines
    expect merged.ready == plain.ready
  }
}
