// Several machines that overwrite frames at the same time.
import io
import tasks
import server/scenarios
import ../helpers { frame_set }
import ./farm {
  Part, Pause, become_coordinator, frame_bytes, frame_name, issue, land_all, layered, on_farm,
  whole_size, with_layers, with_shot,
}
import ./readers { Reader, check, latest_list, watch }

type Method = in_place | remove_first | by_draft | by_draft_with_extension
type Third = Int where 0 <= it <= 2
data Job { slot: Third, is_revised: Bool, method: Method, before: Pause, midway: Pause }
type Jobs = List<Job> where it.size <= 12

// Returns the name that the machine writes under.
fn Method.target(self, name: Str, machine: Int) -> Text {
  match self {
    :in_place | :remove_first => copy name
    :by_draft => "{name}.part"
    :by_draft_with_extension => name.replace(".exr", ".m{machine}_temp.exr")
  }
}

// A job's frame and what it writes there, of which `pause_at` bytes come before its pause.
data Overwrite { job: Job, frame: Int, contents: Text, pause_at: Size }

// Overwrites frames one after another, and expects the notices to allow for each meanwhile.
fn run_machine(reader: Reader, machine: Int, overwrites: [Overwrite], layer: Str = "") {
  heading = if layer == "" { copy "redo" } else { "layer {layer}: redo" }
  for Overwrite { job, frame, contents, pause_at } in overwrites {
    name = frame_name(frame, layer)
    _ = tasks.sleep(100ms * job.before)
    on_farm(() => {
      if job.method is :remove_first { io.remove("shot/{name}") }
      target = job.method.target(name, machine)
      file = io.open_to_write("shot/{target}")
      file.resize(0)
      file.add(contents[..pause_at])
      for pause in [50ms, 100ms * job.midway] {
        _ = tasks.sleep(pause)
        expect reader.standing_notice() is none
      }

      if job.midway > 10 {
        expect not latest_list(reader.lines(), heading).has(frame)
        if reader.latest("redo") is not none {
          expect not latest_list(reader.lines(), "redo").has(frame)
        }
      }

      if pause_at < contents.size { file.add(contents[pause_at..]) }
      file.close()
      if target != name { io.rename("shot/{target}", "shot/{name}") }
    })
  }
}

// Each of the three machines has three frames of its own.
fn frame_of(job: Job, machine: Int) -> Int { 1 + machine + 3 * job.slot }

// Each frame comes out whole, from either the new render or the old.
fn revisions(jobs: [Job], machine: Int) -> List<Overwrite> {
  jobs.map(job => {
    contents = frame_bytes(if job.is_revised { 2 } else { 1 })
    Overwrite { job, frame: frame_of(job, machine), contents, pause_at: 100 }
  })
}

test "with three machines writing at once, the notices keep to the truth" (
  a: Jobs,
  b: Jobs,
  c: Jobs,
  is_owner: Bool,
) with scenarios {
  with_shot(() => {
    issue(2, "1-9")
    land_all("1-9", 2)
    if not is_owner { become_coordinator() }
    var reader = watch()
    _ = tasks.all(
      () => run_machine(reader, 0, revisions(a, 0)),
      () => run_machine(reader, 1, revisions(b, 1)),
      () => run_machine(reader, 2, revisions(c, 2)),
    )
    _ = reader.after(5s)

    var is_revised = List.filled(10, true)
    for machine, jobs in [a, b, c] {
      for job in jobs { is_revised[frame_of(job, machine)] = job.is_revised }
    }

    for frame in 1..=9 {
      expect latest_list(reader.lines(), "redo").has(frame) == not is_revised[frame]
    }

    expect reader.standing_notice()
      == if is_revised.has(false) { none } else { some(frame_set("1-9")) }
  })
}

// Each frame comes out either whole or black.
fn repaints(jobs: [Job], layer: Str) -> List<Overwrite> {
  jobs.map(job => {
    contents = frame_bytes(1, if job.is_revised { whole_size(layer) } else { 20 })
    Overwrite { job, frame: 1 + job.slot, contents, pause_at: 20 }
  })
}

test "with both layers being written at once, each is judged as it would be alone" (
  beauty: Jobs,
  depth: Jobs,
  shows_shot_redo: Bool,
) with scenarios {
  with_layers(() => {
    option = if shows_shot_redo { "--shot-redo" } else { "" }
    var reader = watch("{layered} --allow-small depth:2 {option}", ready: "1-5")
    _ = tasks.all(
      () => run_machine(reader, 0, repaints(beauty, "beauty"), layer: "beauty"),
      () => run_machine(reader, 1, repaints(depth, "depth"), layer: "depth"),
    )
    _ = reader.after(5s)

    var is_ready = true
    for (layer, options) in [("beauty", ""), ("depth", "--allow-small 2")] {
      (code, alone) = check("shot sh.{layer}.####.exr {options}")
      redo = alone.first_where(line => line.starts_with("redo ")) else panic("it's always shown")
      expect reader.latest("layer {layer}: redo") == "layer {layer}: {redo}"
      if code != 0 { is_ready = false }
    }

    expect (reader.standing_notice() is not none) == is_ready
    if shows_shot_redo {
      for frame in 1..=5 {
        expect latest_list(reader.lines(), "redo").has(frame)
          == Part.all.any(part => latest_list(reader.lines(), "layer {part.name}: redo").has(frame))
      }
    }
  })
}
