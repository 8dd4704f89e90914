// Shots that land as several layers.
import io
import server/scenarios { remove_file }
import ./farm { frame_bytes, frame_name, issue, land, layered, on_farm, with_layers, with_shot }
import ./readers { check, lines_of, verdict, watch }

fn finished(layer: Str) -> List<Text> {
  lines_of(layer, ["wanted render 1: 1-5", "landed render 1: 1-5", "redo none"])
}

test "a shot is ready when all its layers are, whatever an unlisted one is doing" with scenarios {
  with_layers(() => on_farm(() => {
    _unlisted = if each(false, true) { some(io.open_to_write("shot/sh.fx.0003.exr")) } else { none }
    expect check(layered)
      == (
        0,
        [
          "layer beauty: wanted render 1: 1-5",
          "layer beauty: landed render 1: 1-5",
          "layer beauty: redo none",
          "layer depth: wanted render 1: 1-5",
          "layer depth: landed render 1: 1-5",
          "layer depth: redo none",
          "ready 1-5",
        ],
      )
  }))
}

test "a layer that has no files holds the shot back" with scenarios {
  with_layers(() => {
    for frame in 1..=5 { remove_file("shot/{frame_name(frame, "depth")}") }
    depth = lines_of("depth", ["wanted render 1: 1-5", "missing 1-5", "redo 1-5"])
    expect check(layered) == (1, finished("beauty") + depth + ["waiting depth"])
  })
}

test "an overwrite in any layer withdraws readiness, just once" with scenarios {
  with_layers(() => {
    var reader = watch(layered, ready: "1-5")
    on_farm(() => {
      held = io.open_to_write("shot/sh.depth.0003.exr")
      held.resize(0)
      expect reader.after(50ms) == [
        "withdrawn",
        "layer depth: landed render 1: 1-2,4-5",
        "layer depth: writing 3",
        "waiting depth",
      ]

      io.remove("shot/sh.beauty.0003.exr")
      expect reader.after(5s)
        == lines_of("beauty", ["landed render 1: 1-2,4-5", "writing 3"])
          + ["waiting beauty,depth"]
          + lines_of("beauty", ["missing 3", "writing none", "redo 3"])
      held.add(frame_bytes(1))
    })

    land(3, 1, layer: "beauty")
    expect reader.after(5s).last_items(2) == ["waiting none", "ready 1-5"]
    expect reader.process.stdout().count("withdrawn") == 1
    expect reader.process.stdout().count("layer depth: redo") == 1
  })
}

test "a ticket for one layer leaves the others' frames alone" with scenarios {
  with_layers(() => {
    issue(2, "2-4", name: "b", layers: "beauty")
    land(2, 2, layer: "beauty")
    beauty = lines_of("beauty", [
      "wanted render 1: 1,5; render 2: 2-4",
      "landed render 1: 1,3-5; render 2: 2",
      "outdated 3-4",
      "redo 3-4",
    ])
    expect check(layered) == (1, beauty + finished("depth") + ["waiting beauty"])

    for frame in [3, 4] { land(frame, 2, layer: "beauty") }
    expect check(layered).1.last() == "ready 1-5"

    land(2, 2, layer: "depth")
    expect verdict(layered)
      == (
        1,
        [
          "layer beauty: redo none",
          "layer depth: unticketed 2",
          "layer depth: redo none",
          "waiting depth",
        ],
      )
  })
}

test "a misspelled layer is one problem, and holds back every layer" with scenarios {
  with_layers(() => {
    issue(2, "1-5", name: "b", layers: "beauty,dpeth")
    problem: List<Text> = ["problem b.ticket: --layers doesn't list dpeth", "pending b.ticket"]
    expect check(layered)
      == (1, problem + finished("beauty") + finished("depth") + ["waiting beauty,depth"])
  })
}

test "without --layers, a ticket can't have a layers line" with scenarios {
  with_shot(() => {
    issue(2, "1", layers: "beauty")
    problem = "problem r2.ticket: each line has to begin with render, frames or #"
    expect verdict() == (1, [problem, "pending r2.ticket", "redo none"])
  })
}
