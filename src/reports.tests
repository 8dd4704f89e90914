import random
import ./helpers { frame_set, ticket }
import ./ranges { Range }
import ./shots { FrameFile }
import ./sizes { Percent, SizeRule }

fn finished_shot() -> Shot {
  var shot = Shot { tickets: [ticket(1, "1-6"), ticket(2, "3-4")] }
  for frame in 1..=6 {
    shot.files[frame] = :rendered(if frame is 3 | 4 { 2 } else { 1 }, 100)
  }

  shot
}

expect Report.of(finished_shot()).is_ready
expect not Report.of(Shot {}).is_ready
expect not Report.of(Shot { ..finished_shot(), has_pending_ticket: true }).is_ready

// What may be wrong with frame 3, and whether that puts it on the redo list.
table Flaw   | file: FrameFile?  | is_redone: Bool {
  absent     | none              | true
  older      | :rendered(1, 100) | true
  small      | :rendered(2, 10)  | true
  headerless | :headerless       | true
  writing    | :writing          | false
  newer      | :rendered(3, 100) | false
  unreadable | :unreadable       | false
}

test "one flawed frame keeps a shot from being ready" {
  flaw = each(Flaw.all)
  var shot = finished_shot()
  if flaw.file is some(file) { shot.files[3] = file } else { _ = shot.files.swap_remove(3) }
  report = Report.of(shot)
  expect not report.is_ready
  expect report.redo.text() == if flaw.is_redone { "3" } else { "none" }
}

test "frames that need redoing for different reasons share a range" {
  var shot = finished_shot()
  shot.tickets.push(ticket(3, "5-9"))
  shot.files[4] = :rendered(2, 1)
  shot.files[8] = :writing
  report = Report.of(shot)
  expect report.redo.text() == "4-7,9"
  expect report.awaited == Map<Render?, FrameSet>.of_pairs([(3, frame_set("5-9"))])
  expect report.wanted
    == Map.of_pairs([(1, frame_set("1-2")), (2, frame_set("3-4")), (3, frame_set("5-9"))])
  expect report.landed == Map.of_pairs([(1, frame_set("1-2,5-6")), (2, frame_set("3-4"))])
}

type Number = Int where 0 <= it <= 7
type Revision = Int where 1 <= it <= 3

// Judges one frame at a time, straight from the rules in README.md.
fn model_state(shot: Shot, frame: Frame) -> Text {
  wanted = model_wanted(shot, frame)
  file = shot.files.get(frame) else return if wanted is none { "outside" } else { "missing" }
  if file is :writing { return "writing" }
  newest = wanted else return "unticketed"
  if file is :unreadable { return "unreadable" }
  :rendered(render, size) = file else return "suspect"
  if render != newest {
    return if render < newest { "outdated" } else { "unticketed" }
  }

  rule = shot.size_rule
  if model_has(rule.exempt, frame) { return "good" }
  var votes = 0, has_far_larger_before = false, has_far_larger_after = false
  for other, other_file in shot.files {
    :rendered(its_render, its_size) = other_file else continue
    if other == frame or model_wanted(shot, other) != its_render { continue }
    is_larger = its_size * rule.percent > 100 * size
    if (other - frame).abs() <= rule.reach {
      votes += if is_larger { 1 } else { -1 }
    }

    if is_larger and its_size > 10 * size {
      if other < frame { has_far_larger_before = true } else { has_far_larger_after = true }
    }
  }

  if votes > 0 or (has_far_larger_before and has_far_larger_after) { "suspect" } else { "good" }
}

fn model_has(frames: FrameSet, frame: Frame) -> Bool {
  frames.ranges.any(range => range.first <= frame <= range.last)
}

fn model_wanted(shot: Shot, frame: Frame) -> Render? {
  shot.tickets.filter(order => model_has(order.frames, frame)).map(order => order.render).max()
}

// The shot has no ticket or file after `last`.
fn expect_as_model(shot: Shot, last: Frame) {
  report = Report.of(shot)
  no_ticket: Render? = none
  var seen = Set<Text>()
  for frame in 0..=last {
    state = model_state(shot, frame)
    if state != "outside" { seen.add(state) }
    expect report.good.has(frame) == (state == "good")
    expect report.missing.has(frame) == (state == "missing")
    expect report.outdated.has(frame) == (state == "outdated")
    expect report.suspect.has(frame) == (state == "suspect")
    expect report.writing.has(frame) == (state == "writing")
    expect (report.awaited.get(no_ticket)?.has(frame) else false)
      == (state == "writing" and model_wanted(shot, frame) is none)
    expect report.unticketed.has(frame) == (state == "unticketed")
    expect report.unreadable.has(frame) == (state == "unreadable")
    expect report.redo.has(frame) == (state is "missing" | "outdated" | "suspect")
  }

  expect report.is_ready == (seen.size == 1 and seen.has("good"))
}

test "a report agrees with a frame-by-frame model" (
  orders: List<(Revision, Number, Number)>,
  finished: List<(Number, Revision, Number)>,
  others: List<(Number, FrameFile)>,
) {
  var shot = Shot { size_rule: SizeRule { reach: 2 } }
  for (render, a, b) in orders { shot.tickets.push(ticket(render, "{min(a, b)}-{max(a, b)}")) }
  for (frame, file) in others { shot.files[frame] = file }
  for (frame, render, size) in finished { shot.files[frame] = :rendered(render, size) }
  expect_as_model(shot, last: 7)
}

// What a machine may leave of its chunk of render 2.
table Outcome   | file: FrameFile? {
  full          | :rendered(2, 100_000)
  huge          | :rendered(2, 5_000_000)
  tenth         | :rendered(2, 10_000)
  under_a_tenth | :rendered(2, 9999)
  black         | :rendered(2, 500)
  older         | :rendered(1, 100_000)
  newer         | :rendered(3, 100_000)
  writing       | :writing
  absent        | none
}

type Length = Int where 1 <= it <= 20
type Reach = u16 where it <= 12
data Chunk { length: Length, outcome: Outcome, is_exempt: Bool }
type Chunks = List<Chunk> where 1 <= it.size <= 12

test "a report agrees with the model on a shot whose chunks land in any order" (
  chunks: Chunks,
  reach: Reach,
  percent: Percent,
  seed: u64,
) {
  var files = List<FrameFile?>(), exempt = FrameSet.new()
  for chunk in chunks {
    frames = Range { first: files.size, last: files.size + chunk.length - 1 }
    if chunk.is_exempt { exempt.add(frames) }
    files.grow_by(chunk.length, chunk.outcome.file)
  }

  last = files.size - 1
  var shot = Shot {
    tickets: [ticket(2, "0-{last}")],
    size_rule: SizeRule { reach, percent, exempt },
  }

  var order = List.filled_by(files.size, frame => frame), rng = random.new(seed)
  rng.shuffle(edit order)
  for frame in order {
    if files[frame] is some(file) { shot.files[frame] = file }
  }

  expect_as_model(shot, last)
}
