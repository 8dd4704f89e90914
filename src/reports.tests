import ./helpers { frame_set, ticket }
import ./shots { FrameFile }
import ./sizes { SizeRule }

fn finished_shot() -> Shot {
  var shot = Shot { tickets: [ticket(1, "1-6"), ticket(2, "3-4")] }
  for frame in 1..=6 {
    shot.files[frame] = :rendered(if frame is 3 | 4 { 2 } else { 1 }, 100)
  }

  shot
}

expect Report.of(finished_shot()).is_ready
expect not Report.of(Shot {}).is_ready
expect not Report.of(Shot { ..finished_shot(), has_doubtful_ticket: true }).is_ready

// What may be wrong with frame 3, and whether that puts it on the redo list.
table Flaw   | file: FrameFile?  | is_redone: Bool {
  absent     | none              | true
  older      | :rendered(1, 100) | true
  small      | :rendered(2, 10)  | true
  headerless | :headerless       | true
  writing    | :writing          | false
  newer      | :rendered(3, 100) | false
  unreadable | :unreadable       | false
}

test "one flawed frame keeps a shot from being ready" {
  flaw = each(Flaw.all)
  var shot = finished_shot()
  if flaw.file is some(file) { shot.files[3] = file } else { _ = shot.files.swap_remove(3) }
  report = Report.of(shot)
  expect not report.is_ready
  expect report.redo.text() == if flaw.is_redone { "3" } else { "none" }
}

test "frames that need redoing for different reasons share a range" {
  var shot = finished_shot()
  shot.tickets.push(ticket(3, "5-9"))
  shot.files[4] = :rendered(2, 1)
  shot.files[8] = :writing
  report = Report.of(shot)
  expect report.redo.text() == "4-7,9"
  expect report.unfinished == Map.of_pairs([(3, frame_set("5-9"))])
  expect report.wanted
    == Map.of_pairs([(1, frame_set("1-2")), (2, frame_set("3-4")), (3, frame_set("5-9"))])
  expect report.landed == Map.of_pairs([(1, frame_set("1-2,5-6")), (2, frame_set("3-4"))])
}

type Number = Int where 0 <= it <= 7
type Revision = Int where 1 <= it <= 3

// Judges one frame at a time, straight from the rules in README.md, with a reach of 2.
fn model_state(
  orders: [(Revision, Number, Number)],
  files: Map<Number, FrameFile>,
  frame: Int,
) -> Text {
  wanted = model_wanted(orders, frame)
  file = files.get(frame) else return if wanted is none { "outside" } else { "missing" }
  if file is :writing { return "writing" }
  newest = wanted else return "unticketed"
  if file is :unreadable { return "unreadable" }
  :rendered(render, size) = file else return "suspect"
  if render != newest {
    return if render < newest { "outdated" } else { "unticketed" }
  }

  var votes = 0
  for other, neighbor in files {
    if other == frame or (other - frame).abs() > 2 { continue }
    if neighbor is :rendered(its_render, its_size) and model_wanted(orders, other) == its_render {
      votes += if its_size > 2 * size { 1 } else { -1 }
    }
  }

  if votes > 0 { "suspect" } else { "good" }
}

fn model_wanted(orders: [(Revision, Number, Number)], frame: Int) -> Int? {
  orders.filter(((_, a, b)) => min(a, b) <= frame <= max(a, b)).map(order => Int(order.0)).max()
}

test "a report agrees with a frame-by-frame model" (
  orders: List<(Revision, Number, Number)>,
  finished: List<(Number, Revision, Number)>,
  others: List<(Number, FrameFile)>,
) {
  var shot = Shot { size_rule: SizeRule { reach: 2 } }, files = Map<Number, FrameFile>()
  for (render, a, b) in orders { shot.tickets.push(ticket(render, "{min(a, b)}-{max(a, b)}")) }
  for (frame, file) in others { files[frame] = file }
  for (frame, render, size) in finished { files[frame] = :rendered(render, size) }
  for frame, file in files { shot.files[frame] = file }

  report = Report.of(shot)
  var seen = Set<Text>()
  for frame in 0..=7 {
    state = model_state(orders, files, frame)
    if state != "outside" { seen.add(state) }
    expect report.good.has(frame) == (state == "good")
    expect report.missing.has(frame) == (state == "missing")
    expect report.outdated.has(frame) == (state == "outdated")
    expect report.suspect.has(frame) == (state == "suspect")
    expect report.writing.has(frame) == (state == "writing")
    expect report.unticketed.has(frame) == (state == "unticketed")
    expect report.unreadable.has(frame) == (state == "unreadable")
    expect report.redo.has(frame) == (state is "missing" | "outdated" | "suspect")
  }

  expect report.is_ready == (seen.size == 1 and seen.has("good"))
}
