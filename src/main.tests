// These tests run the real main on a simulated machine, with simulated time.
import server/scenarios { CommandResult, run_command, write_file }

fn frame_bytes(render: Int, size: Size = 1000) -> Text { "[render {render}]".pad_end(size) }

fn land(frame: Int, render: Int, size: Size = 1000) {
  write_file("shot/f.{frame.zero_pad(4)}.exr", frame_bytes(render, size))
}

fn issue(render: Int, frames: Str) {
  write_file("shot/r{render}.ticket", "render {render}\nframes {frames}\n")
}

// Runs a scene on a machine that has frames 1 to 9 of render 1, all finished.
fn with_shot(scene: fn()) {
  scenarios.run(main, autostart: false, files: [("shot/notes.txt", "")], () => {
    issue(1, "1-9")
    for frame in 1..=9 { land(frame, 1) }
    scene()
  })
}

fn without_times(output: Str) -> List<Text> {
  output.lines().map(line => copy (line.cut(' ').1 else panic("a line begins with its time")))
}

fn check(options: Str = "") -> (Int, List<Text>) {
  result = run_command("shot f.####.exr {options}")
  (result.exit_code, without_times(result.stdout))
}

test "a finished shot is ready" with scenarios {
  with_shot(() => {
    expect check()
      == (0, ["wanted render 1: 1-9", "landed render 1: 1-9", "redo none", "ready 1-9"])
  })
}

test "holes, old frames and small ones are listed to be redone" with scenarios {
  with_shot(() => {
    issue(2, "4-12")
    for frame in [4, 7, 8, 9] { land(frame, 2) }
    land(11, 2, size: 20)
    expect check()
      == (
        1,
        [
          "wanted render 1: 1-3; render 2: 4-12",
          "landed render 1: 1-3,5-6; render 2: 4,7-9,11",
          "missing 10,12",
          "outdated 5-6",
          "suspect 11",
          "redo 5-6,10-12",
        ],
      )
  })
}

test "the options change what's suspect" with scenarios {
  with_shot(() => {
    land(5, 1, size: 400)
    expect check().0 == 1
    expect check(each("--suspect-below 40", "--allow-small 1,5-6", "--neighbors 0")).0 == 0
  })
}

test "a damaged ticket is named, and keeps the shot from being ready" with scenarios {
  with_shot(() => {
    write_file("shot/r2.ticket", "render 2\n")
    expect check()
      == (
        1,
        [
          "problem r2.ticket: it needs a line such as: frames 1001-1100",
          "wanted render 1: 1-9",
          "landed render 1: 1-9",
          "pending r2.ticket",
          "redo none",
        ],
      )
  })
}

test "a wrong command line or a missing folder exits with 2" with scenarios {
  with_shot(() => {
    expect run_command("none f.#.exr")
      == CommandResult { exit_code: 2, stderr: "framewatch: \"none\": no such file or folder\n" }
    expect run_command("shot f.exr").exit_code == 2
    expect check(each("--settle 0s", "--suspect-below 101", "--allow-small 2-1")) == (2, [])
  })
}
