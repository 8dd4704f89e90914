// These tests run the real main on a simulated machine, with simulated time.
import file_details
import io
import server/scenarios { CommandResult, remove_file, run_command, write_file }
import ./scenes/farm {
  Part, frame_bytes, frame_name, issue, land, land_all, land_unreported, layered, on_farm, plain,
  with_layers, with_shot,
}
import ./scenes/readers { check, lines_of, start, verdict, watch }

test "a finished shot is ready" with scenarios {
  with_shot(() => {
    expect check()
      == (0, ["wanted render 1: 1-9", "landed render 1: 1-9", "redo none", "ready 1-9"])
  })
}

test "holes, old frames and small ones are listed to be redone" with scenarios {
  with_shot(() => {
    issue(2, "4-12")
    for frame in [4, 7, 8, 9] { land(frame, 2) }
    land(11, 2, size: 20)
    expect check()
      == (
        1,
        [
          "wanted render 1: 1-3; render 2: 4-12",
          "landed render 1: 1-3,5-6; render 2: 4,7-9,11",
          "missing 10,12",
          "outdated 5-6",
          "suspect 11",
          "redo 5-6,10-12",
        ],
      )
  })
}

test "a damaged ticket is named, and keeps the shot from being ready" with scenarios {
  with_shot(() => {
    write_file("shot/r2.ticket", "render 2\n")
    expect check()
      == (
        1,
        [
          "problem r2.ticket: it needs a line such as: frames 1001-1100",
          "wanted render 1: 1-9",
          "landed render 1: 1-9",
          "pending r2.ticket",
          "redo none",
        ],
      )
  })
}

test "a wrong command line or a missing folder exits with 2" with scenarios {
  with_shot(() => {
    expect run_command("none f.#.exr")
      == CommandResult { exit_code: 2, stderr: "framewatch: \"none\": no such file or folder\n" }
    expect run_command("shot f.exr").exit_code == 2
    option = each("--settle 0s", "--suspect-below 101", "--allow-small 2-1")
    expect check("{plain} {option}") == (2, [])
  })
}

test "an overwrite withdraws readiness at once, and isn't redone while it's open" with scenarios {
  with_shot(() => {
    var reader = watch()
    on_farm(() => {
      file = io.open_to_write("shot/f.0005.exr")
      file.resize(0)
      expect reader.after(50ms) == ["withdrawn", "landed render 1: 1-4,6-9", "writing 5"]
      expect reader.after(5m) == []
      file.add(frame_bytes(1))
    })

    expect reader.after(5s) == ["landed render 1: 1-9", "writing none", "ready 1-9"]
    expect reader.after(1h) == []
  })
}

test "a new ticket withdraws readiness until its last frame has landed" with scenarios {
  with_shot(() => {
    var reader = watch()
    issue(2, "4-6")
    expect reader.after(50ms) == ["withdrawn", "pending r2.ticket"]
    expect reader.after(5s).last() == "redo 4-6"
    for frame in [6, 4] { land(frame, 2) }
    expect not reader.after(5s).has("ready 1-9") and reader.latest("redo") == "redo 5"

    // A straggler from the first render overwrites a new frame.
    land(4, 1)
    land(5, 2)
    expect not reader.after(5s).has("ready 1-9") and reader.latest("redo") == "redo 4"
    land(4, 2)
    expect reader.after(5s).last() == "ready 1-9"
  })
}

test "a second problem gets its line, and the first isn't repeated" with scenarios {
  with_shot(() => {
    var reader = watch()
    write_file("shot/b.ticket", "render 2\n")
    expect reader.after(5s).last() == "problem b.ticket: it needs a line such as: frames 1001-1100"
    write_file("shot/c.ticket", "frames 1-5\n")
    expect reader.after(1m)
      == ["pending b.ticket; c.ticket", "problem c.ticket: it needs a line such as: render 12"]
  })
}

test "a removed frame becomes a hole" with scenarios {
  with_shot(() => {
    var reader = watch()
    remove_file("shot/f.0009.exr")
    expect reader.after(50ms).first() == "withdrawn"
    expect reader.after(5s) == ["missing 9", "writing none", "redo 9"]
  })
}

test "other files and subfolders don't disturb a ready shot" with scenarios {
  with_shot(() => {
    var reader = watch()
    write_file(each("shot/render.log", "shot/f.0005.exr.md5", "shot/old/f.0005.exr"), "")
    expect reader.after(1m) == []
  })
}

test "a change of a settled frame's mode doesn't disturb a ready shot" with scenarios {
  with_shot(() => {
    var reader = watch()
    land(5, 1)
    while not reader.is_told_ready_in(10ms) {}
    on_farm(() => file_details.chmod("shot/f.0005.exr", 0o444))
    expect reader.after(1m) == []
  })
}

test "--settle, --rescan and --stall each set their time" with scenarios {
  with_shot(() => {
    var reader = start("{plain} --settle 30s --rescan 1m --stall 2m")

    expect reader.after(29s) == []
    expect reader.after(2s).last() == "ready 1-9"
    land_unreported(5, 0, size: 1000)
    expect reader.after(58s) == []
    expect reader.after(2s).first() == "withdrawn"
    expect reader.after(28s) == []
    expect reader.after(2s).last() == "redo 5"
    expect reader.after(88s) == []
    expect reader.after(1m) == ["stalled 5"]
  })
}

test "while frames are landing, reports are a second apart" with scenarios {
  with_shot(() => {
    var reader = watch()
    land(1, 1)
    expect reader.after(100ms).last() == "writing 1"
    land(2, 1)
    expect reader.after(800ms) == []
    expect reader.after(200ms).last() == "writing 1-2"
  })
}

test "if the folder is moved away, the notice is withdrawn and the watcher exits" with scenarios {
  with_shot(() => {
    var reader = watch()
    on_farm(() => io.rename("shot", "archived"))
    expect reader.after(1s) == ["withdrawn"]
    expect reader.process.exit_code() == 2
  })
}

fn finished(layer: Str) -> List<Text> {
  lines_of(layer, ["wanted render 1: 1-5", "landed render 1: 1-5", "redo none"])
}

test "a shot is ready when all its layers are, whatever an unlisted one is doing" with scenarios {
  with_layers(() => on_farm(() => {
    _unlisted = if each(false, true) { some(io.open_to_write("shot/sh.fx.0003.exr")) } else { none }
    expect check(layered)
      == (
        0,
        [
          "layer beauty: wanted render 1: 1-5",
          "layer beauty: landed render 1: 1-5",
          "layer beauty: redo none",
          "layer depth: wanted render 1: 1-5",
          "layer depth: landed render 1: 1-5",
          "layer depth: redo none",
          "ready 1-5",
        ],
      )
  }))
}

test "a layer that has no files holds the shot back" with scenarios {
  with_layers(() => {
    for frame in 1..=5 { remove_file("shot/{frame_name(frame, "depth")}") }
    depth = lines_of("depth", ["wanted render 1: 1-5", "missing 1-5", "redo 1-5"])
    expect check(layered) == (1, finished("beauty") + depth + ["waiting depth"])
  })
}

test "an overwrite in any layer withdraws readiness, just once" with scenarios {
  with_layers(() => {
    var reader = watch(layered, ready: "1-5")
    on_farm(() => {
      held = io.open_to_write("shot/sh.depth.0003.exr")
      held.resize(0)
      expect reader.after(50ms) == [
        "withdrawn",
        "layer depth: landed render 1: 1-2,4-5",
        "layer depth: writing 3",
        "waiting depth",
      ]

      io.remove("shot/sh.beauty.0003.exr")
      expect reader.after(5s)
        == lines_of("beauty", ["landed render 1: 1-2,4-5", "writing 3"])
          + ["waiting beauty,depth"]
          + lines_of("beauty", ["missing 3", "writing none", "redo 3"])
      held.add(frame_bytes(1))
    })

    land(3, 1, layer: "beauty")
    expect reader.after(5s).last_items(2) == ["waiting none", "ready 1-5"]
    expect reader.process.stdout().count("withdrawn") == 1
    expect reader.process.stdout().count("layer depth: redo") == 1
  })
}

test "layers, a pattern and exemptions that don't go together exit with 2" with scenarios {
  (command, message) = each(
    ("sh.####.exr --layers beauty,depth", `PATTERN must have {layer} once`),
    (`sh.{layer}####.exr --layers beauty,depth`, "something besides digits"),
    (`sh.####.{layer} --layers beauty,ticket`, "each layer's name put in"),
    (`sh.{layer}.####.exr`, "needs --layers"),
    (`sh.{layer}.####.exr --layers beauty,beauty`, "--layers must be"),
    (`sh.{layer}.####.exr --layers none`, "--layers must be"),
    (`sh.{layer}.####.exr --layers beauty,depth --allow-small fx:3`, "--layers doesn't list"),
    ("sh.####.exr --allow-small '3;4'", "--allow-small must be a list of frames"),
  )
  with_layers(() => {
    result = run_command("shot {command} --once")
    expect result.exit_code == 2 and result.stdout == "" and result.stderr.contains(message)
  })
}

test "a ticket for one layer leaves the others' frames alone" with scenarios {
  with_layers(() => {
    issue(2, "2-4", name: "b", layers: "beauty")
    land(2, 2, layer: "beauty")
    beauty = lines_of("beauty", [
      "wanted render 1: 1,5; render 2: 2-4",
      "landed render 1: 1,3-5; render 2: 2",
      "outdated 3-4",
      "redo 3-4",
    ])
    expect check(layered) == (1, beauty + finished("depth") + ["waiting beauty"])

    for frame in [3, 4] { land(frame, 2, layer: "beauty") }
    expect check(layered).1.last() == "ready 1-5"

    land(2, 2, layer: "depth")
    expect verdict(layered)
      == (
        1,
        [
          "layer beauty: redo none",
          "layer depth: unticketed 2",
          "layer depth: redo none",
          "waiting depth",
        ],
      )
  })
}

test "a misspelled layer is one problem, and holds back every layer" with scenarios {
  with_layers(() => {
    issue(2, "1-5", name: "b", layers: "beauty,dpeth")
    problem: List<Text> = ["problem b.ticket: --layers doesn't list dpeth", "pending b.ticket"]
    expect check(layered)
      == (1, problem + finished("beauty") + finished("depth") + ["waiting beauty,depth"])
  })
}

test "without --layers, a ticket can't have a layers line" with scenarios {
  with_shot(() => {
    issue(2, "1", layers: "beauty")
    problem = "problem r2.ticket: each line has to begin with render, frames or #"
    expect verdict() == (1, [problem, "pending r2.ticket", "redo none"])
  })
}

// Runs a scene on a machine that has frames 1 to 10 of beauty and depth, but for those listed.
fn with_holes(beauty: [Int], depth: [Int], scene: fn()) {
  with_layers(() => {
    issue(1, "1-10", name: "a")
    for layer in ["beauty", "depth"] { land_all("6-10", 1, layer: layer) }
    for frame in beauty { remove_file("shot/{frame_name(frame, "beauty")}") }
    for frame in depth { remove_file("shot/{frame_name(frame, "depth")}") }
    scene()
  })
}

fn shot_redos(lines: [Text]) -> List<Text> { lines.filter(line => line.starts_with("redo ")) }

test "--shot-redo adds one line that merges the layers' redo lists" with scenarios {
  with_holes([2, 3, 8], [3, 4, 5, 10], () => {
    lists: List<Text> = [
      "layer beauty: wanted render 1: 1-10",
      "layer beauty: landed render 1: 1,4-7,9-10",
      "layer beauty: missing 2-3,8",
      "layer beauty: redo 2-3,8",
      "layer depth: wanted render 1: 1-10",
      "layer depth: landed render 1: 1-2,6-9",
      "layer depth: missing 3-5,10",
      "layer depth: redo 3-5,10",
    ]
    expect check("{layered} --shot-redo") == (1, lists + ["redo 2-5,8,10", "waiting beauty,depth"])
    expect check(layered) == (1, lists + ["waiting beauty,depth"])
  })
}

test "the shot's redo line is in the first report, even if it's empty" with scenarios {
  with_holes([], [], () => {
    (code, lines) = check("{layered} --shot-redo")
    expect code == 0
    expect lines.last_items(3) == ["layer depth: redo none", "redo none", "ready 1-10"]
  })
}

test "the shot's redo line has outdated and suspect frames, unless they're exempt" with scenarios {
  with_holes([], [], () => {
    issue(2, "1-2", name: "b", layers: "beauty")
    land(3, 1, size: 50, layer: "depth")
    expect check("{layered} --shot-redo").1.filter(line => line.contains("redo"))
      == ["layer beauty: redo 1-2", "layer depth: redo 3", "redo 1-3"]
    expect shot_redos(check("{layered} --shot-redo --allow-small depth:3").1) == ["redo 1-2"]
  })
}

test "one layer's ticket puts a frame on the shot's redo line, and no ticket doesn't"
    with scenarios {
  with_holes([], [], () => {
    issue(1, "11-12", name: "b", layers: "depth")
    land(20, 1, layer: "beauty")
    (_, lines) = check("{layered} --shot-redo")
    expect lines.has("layer beauty: unticketed 20") and lines.has("layer beauty: redo none")
    expect shot_redos(lines) == ["redo 11-12"]

    land(11, 1, layer: "beauty")
    expect shot_redos(check("{layered} --shot-redo").1) == ["redo 11-12"]
  })
}

test "the shot's redo line shrinks as frames land" with scenarios {
  with_holes([2], [4], () => {
    var reader = start("{layered} --shot-redo")
    expect shot_redos(reader.after(3s)) == ["redo 2,4"]
    land(2, 1, layer: "beauty")
    expect shot_redos(reader.after(5s)) == ["redo 4"]
    land(4, 1, layer: "depth")
    lines = reader.after(1m)
    expect shot_redos(lines) == ["redo none"]
    expect lines.last_items(2) == ["waiting none", "ready 1-10"]
  })
}

test "the shot's redo line isn't repeated when only a layer's list changes" with scenarios {
  with_holes([2, 3, 4], [], () => {
    var reader = start("{layered} --shot-redo")
    expect shot_redos(reader.after(3s)) == ["redo 2-4"]
    issue(2, "3", name: "b", layers: "depth")
    expect reader.after(1m).filter(line => line.contains("redo")) == ["layer depth: redo 3"]
  })
}

test "without --layers, --shot-redo changes nothing" with scenarios {
  with_holes([2], [], () => {
    expect check("shot sh.beauty.####.exr {each("", "--shot-redo")}")
      == (1, ["wanted render 1: 1-10", "landed render 1: 1,3-10", "missing 2", "redo 2"])
  })
}

test "a frame is off the shot's redo line while another layer of it is being written"
    with scenarios {
  name = each("sh.depth.0003.exr", "sh.depth.0003.tmp.exr")
  with_holes([2, 3, 4], [], () => {
    var reader = start("{layered} --shot-redo")
    expect shot_redos(reader.after(3s)) == ["redo 2-4"]
    on_farm(() => {
      _held = io.open_to_write("shot/{name}")
      expect reader.after(1m)
        == lines_of("depth", ["landed render 1: 1-2,4-10", "writing 3"])
          + ["redo 2,4", "waiting beauty,depth"]
      expect verdict("{layered} --shot-redo").1.filter(line => line.contains("redo"))
        == ["layer beauty: redo 2-4", "layer depth: redo none", "redo 2,4"]
    })

    expect shot_redos(reader.after(5s)) == ["redo 2-4"]
  })
}

test "--help lists --shot-redo" with scenarios {
  with_shot(() => {
    expect run_command("--help").stdout.contains("  --shot-redo  ")
  })
}

test "a second --layers is refused, and doesn't hide the first one's old frames" with scenarios {
  with_layers(() => {
    issue(2, "1-5", name: "a")
    for frame in 1..=5 { land(frame, 2, layer: "beauty") }
    command = `shot sh.{layer}.####.exr`
    (code, lines) = check("{command} --layers depth,beauty")
    expect code == 1 and lines.has("layer depth: redo 1-5")

    result = run_command("{command} --once --layers depth --layers {each("beauty", "depth")}")
    expect result.exit_code == 2 and result.stdout == ""
    expect result.stderr.contains("--layers") and result.stderr.contains("one list")
  })
}

test "a second --allow-small is refused" with scenarios {
  with_shot(() => {
    result = run_command("{plain} --once --allow-small=3 --allow-small {each(7, 3)}")
    expect result.exit_code == 2 and result.stdout == ""
    expect result.stderr.contains("--allow-small") and result.stderr.contains("one list")
  })
}

test "an option that takes no list may be repeated, and its last value wins" with scenarios {
  with_shot(() => {
    options = "--settle 1h --settle 20ms --strict --strict --suspect-below 50 --suspect-below 40"
    land(5, 1, size: 400)
    var reader = start("{plain} {options}")
    expect reader.after(1s).last() == "ready 1-9"
  })
}

// One use of an option that takes a list. A layer's exemption is for its frame 3.
data Use { is_exemption: Bool, part: Part, has_both: Bool, is_joined: Bool }
type Uses = List<Use> where it.size <= 4

fn Use.parts(self) -> List<Part> {
  if @has_both { copy Part.all } else { [@part] }
}

fn Use.text(self) -> Text {
  option = (if @is_exemption { "--allow-small" } else { "--layers" })
    + if @is_joined { "=" } else { " " }
  if @is_exemption {
    option + "'" + @parts().map(part => "{part.name}:3").join(";") + "'"
  } else {
    option + @parts().map(part => part.name).join(",")
  }
}

test "a command line is either refused, or heeded in every layer and exemption that it names" (
  given: Uses,
) with scenarios {
  with_layers(() => {
    for part in Part.all { land(3, 1, size: 20, layer: part.name) }
    options = given.map(use => use.text()).join(" ")
    (code, lines) = check(`shot sh.{layer}.####.exr ` + options)
    (lists, exemptions) =
      (given.filter(use => not use.is_exemption), given.filter(use => use.is_exemption))
    watched = lists.flat_map(use => use.parts())
    exempt = exemptions.flat_map(use => use.parts())
    if code == 2 {
      expect lines == []
      expect lists.size != 1 or exemptions.size > 1 or exempt.any(part => not watched.has(part))
      return
    }

    for part in watched {
      expect lines.has("layer {part.name}: redo {if exempt.has(part) { "none" } else { "3" }}")
    }
  })
}

test "a pattern that looks like --layers isn't a second use of it" with scenarios {
  with_layers(() => {
    result = run_command(`--once --layers depth -- shot --layers={layer}.####.exr`)
    expect result.exit_code == 1 and result.stdout.contains("layer depth: redo 1-5")
  })
}
