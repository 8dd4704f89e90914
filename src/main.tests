// Scenes on the command line. Those on the watcher's work are in scenes/, a file for each subject.
import server/scenarios { CommandResult, run_command }
import ./scenes/farm { Part, issue, land, land_unreported, plain, with_layers, with_shot }
import ./scenes/readers { check, start }

test "a wrong command line or a missing folder exits with 2" with scenarios {
  with_shot(() => {
    expect run_command("none f.#.exr")
      == CommandResult { exit_code: 2, stderr: "framewatch: \"none\": no such file or folder\n" }
    expect run_command("shot f.exr").exit_code == 2
    option = each("--settle 0s", "--suspect-below 101", "--allow-small 2-1")
    expect check("{plain} {option}") == (2, [])
  })
}

test "--settle, --rescan and --stall each set their time" with scenarios {
  with_shot(() => {
    var reader = start("{plain} --settle 30s --rescan 1m --stall 2m")

    expect reader.after(29s) == []
    expect reader.after(2s).last() == "ready 1-9"
    land_unreported(5, 0, size: 1000)
    expect reader.after(58s) == []
    expect reader.after(2s).first() == "withdrawn"
    expect reader.after(28s) == []
    expect reader.after(2s).last() == "redo 5"
    expect reader.after(88s) == []
    expect reader.after(1m) == ["stalled 5"]
  })
}

test "layers, a pattern and exemptions that don't go together exit with 2" with scenarios {
  (command, message) = each(
    ("sh.####.exr --layers beauty,depth", `PATTERN must have {layer} once`),
    (`sh.{layer}####.exr --layers beauty,depth`, "something besides digits"),
    (`sh.####.{layer} --layers beauty,ticket`, "each layer's name put in"),
    (`sh.{layer}.####.exr`, "needs --layers"),
    (`sh.{layer}.####.exr --layers beauty,beauty`, "--layers must be"),
    (`sh.{layer}.####.exr --layers none`, "--layers must be"),
    (`sh.{layer}.####.exr --layers beauty,depth --allow-small fx:3`, "--layers doesn't list"),
    ("sh.####.exr --allow-small '3;4'", "--allow-small must be a list of frames"),
  )
  with_layers(() => {
    result = run_command("shot {command} --once")
    expect result.exit_code == 2 and result.stdout == "" and result.stderr.contains(message)
  })
}

test "--help lists --shot-redo" with scenarios {
  with_shot(() => {
    expect run_command("--help").stdout.contains("  --shot-redo  ")
  })
}

test "a second --layers is refused, and doesn't hide the first one's old frames" with scenarios {
  with_layers(() => {
    issue(2, "1-5", name: "a")
    for frame in 1..=5 { land(frame, 2, layer: "beauty") }
    command = `shot sh.{layer}.####.exr`
    (code, lines) = check("{command} --layers depth,beauty")
    expect code == 1 and lines.has("layer depth: redo 1-5")

    result = run_command("{command} --once --layers depth --layers {each("beauty", "depth")}")
    expect result.exit_code == 2 and result.stdout == ""
    expect result.stderr.contains("--layers") and result.stderr.contains("one list")
  })
}

test "a second --allow-small is refused" with scenarios {
  with_shot(() => {
    result = run_command("{plain} --once --allow-small=3 --allow-small {each(7, 3)}")
    expect result.exit_code == 2 and result.stdout == ""
    expect result.stderr.contains("--allow-small") and result.stderr.contains("one list")
  })
}

test "an option that takes no list may be repeated, and its last value wins" with scenarios {
  with_shot(() => {
    options = "--settle 1h --settle 20ms --strict --strict --suspect-below 50 --suspect-below 40"
    land(5, 1, size: 400)
    var reader = start("{plain} {options}")
    expect reader.after(1s).last() == "ready 1-9"
  })
}

// One use of an option that takes a list. A layer's exemption is for its frame 3.
data Use { is_exemption: Bool, part: Part, has_both: Bool, is_joined: Bool }
type Uses = List<Use> where it.size <= 4

fn Use.parts(self) -> List<Part> {
  if @has_both { copy Part.all } else { [@part] }
}

fn Use.text(self) -> Text {
  option = (if @is_exemption { "--allow-small" } else { "--layers" })
    + if @is_joined { "=" } else { " " }
  if @is_exemption {
    option + "'" + @parts().map(part => "{part.name}:3").join(";") + "'"
  } else {
    option + @parts().map(part => part.name).join(",")
  }
}

test "a command line is either refused, or heeded in every layer and exemption that it names" (
  given: Uses,
) with scenarios {
  with_layers(() => {
    for part in Part.all { land(3, 1, size: 20, layer: part.name) }
    options = given.map(use => use.text()).join(" ")
    (code, lines) = check(`shot sh.{layer}.####.exr ` + options)
    (lists, exemptions) =
      (given.filter(use => not use.is_exemption), given.filter(use => use.is_exemption))
    watched = lists.flat_map(use => use.parts())
    exempt = exemptions.flat_map(use => use.parts())
    if code == 2 {
      expect lines == []
      expect lists.size != 1 or exemptions.size > 1 or exempt.any(part => not watched.has(part))
      return
    }

    for part in watched {
      expect lines.has("layer {part.name}: redo {if exempt.has(part) { "none" } else { "3" }}")
    }
  })
}

test "a pattern that looks like --layers isn't a second use of it" with scenarios {
  with_layers(() => {
    result = run_command(`--once --layers depth -- shot --layers={layer}.####.exr`)
    expect result.exit_code == 1 and result.stdout.contains("layer depth: redo 1-5")
  })
}
