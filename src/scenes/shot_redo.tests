// The one redo list that --shot-redo adds for all of a shot's layers.
import io
import server/scenarios { remove_file }
import ./farm { frame_name, issue, land, land_all, layered, on_farm, with_layers }
import ./readers { check, lines_of, start, verdict }

// Runs a scene on a machine that has frames 1 to 10 of beauty and depth, but for those listed.
fn with_holes(beauty: [Int], depth: [Int], scene: fn()) {
  with_layers(() => {
    issue(1, "1-10", name: "a")
    for layer in ["beauty", "depth"] { land_all("6-10", 1, layer: layer) }
    for frame in beauty { remove_file("shot/{frame_name(frame, "beauty")}") }
    for frame in depth { remove_file("shot/{frame_name(frame, "depth")}") }
    scene()
  })
}

fn shot_redos(lines: [Text]) -> List<Text> { lines.filter(line => line.starts_with("redo ")) }

test "--shot-redo adds one line that merges the layers' redo lists" with scenarios {
  with_holes([2, 3, 8], [3, 4, 5, 10], () => {
    lists: List<Text> = [
      "layer beauty: wanted render 1: 1-10",
      "layer beauty: landed render 1: 1,4-7,9-10",
      "layer beauty: missing 2-3,8",
      "layer beauty: redo 2-3,8",
      "layer depth: wanted render 1: 1-10",
      "layer depth: landed render 1: 1-2,6-9",
      "layer depth: missing 3-5,10",
      "layer depth: redo 3-5,10",
    ]
    expect check("{layered} --shot-redo") == (1, lists + ["redo 2-5,8,10", "waiting beauty,depth"])
    expect check(layered) == (1, lists + ["waiting beauty,depth"])
  })
}

test "the shot's redo line is in the first report, even if it's empty" with scenarios {
  with_holes([], [], () => {
    (code, lines) = check("{layered} --shot-redo")
    expect code == 0
    expect lines.last_items(3) == ["layer depth: redo none", "redo none", "ready 1-10"]
  })
}

test "the shot's redo line has outdated and suspect frames, unless they're exempt" with scenarios {
  with_holes([], [], () => {
    issue(2, "1-2", name: "b", layers: "beauty")
    land(3, 1, size: 50, layer: "depth")
    expect check("{layered} --shot-redo").1.filter(line => line.contains("redo"))
      == ["layer beauty: redo 1-2", "layer depth: redo 3", "redo 1-3"]
    expect shot_redos(check("{layered} --shot-redo --allow-small depth:3").1) == ["redo 1-2"]
  })
}

test "one layer's ticket puts a frame on the shot's redo line, and no ticket doesn't"
    with scenarios {
  with_holes([], [], () => {
    issue(1, "11-12", name: "b", layers: "depth")
    land(20, 1, layer: "beauty")
    (_, lines) = check("{layered} --shot-redo")
    expect lines.has("layer beauty: unticketed 20") and lines.has("layer beauty: redo none")
    expect shot_redos(lines) == ["redo 11-12"]

    land(11, 1, layer: "beauty")
    expect shot_redos(check("{layered} --shot-redo").1) == ["redo 11-12"]
  })
}

test "the shot's redo line shrinks as frames land" with scenarios {
  with_holes([2], [4], () => {
    var reader = start("{layered} --shot-redo")
    expect shot_redos(reader.after(3s)) == ["redo 2,4"]
    land(2, 1, layer: "beauty")
    expect shot_redos(reader.after(5s)) == ["redo 4"]
    land(4, 1, layer: "depth")
    lines = reader.after(1m)
    expect shot_redos(lines) == ["redo none"]
    expect lines.last_items(2) == ["waiting none", "ready 1-10"]
  })
}

test "the shot's redo line isn't repeated when only a layer's list changes" with scenarios {
  with_holes([2, 3, 4], [], () => {
    var reader = start("{layered} --shot-redo")
    expect shot_redos(reader.after(3s)) == ["redo 2-4"]
    issue(2, "3", name: "b", layers: "depth")
    expect reader.after(1m).filter(line => line.contains("redo")) == ["layer depth: redo 3"]
  })
}

test "a frame is off the shot's redo line while another layer of it is being written"
    with scenarios {
  name = each("sh.depth.0003.exr", "sh.depth.0003.tmp.exr")
  with_holes([2, 3, 4], [], () => {
    var reader = start("{layered} --shot-redo")
    expect shot_redos(reader.after(3s)) == ["redo 2-4"]
    on_farm(() => {
      _held = io.open_to_write("shot/{name}")
      expect reader.after(1m)
        == lines_of("depth", ["landed render 1: 1-2,4-10", "writing 3"])
          + ["redo 2,4", "waiting beauty,depth"]
      expect verdict("{layered} --shot-redo").1.filter(line => line.contains("redo"))
        == ["layer beauty: redo 2-4", "layer depth: redo none", "redo 2,4"]
    })

    expect shot_redos(reader.after(5s)) == ["redo 2-4"]
  })
}

test "without --layers, --shot-redo changes nothing" with scenarios {
  with_holes([2], [], () => {
    expect check("shot sh.beauty.####.exr {each("", "--shot-redo")}")
      == (1, ["wanted render 1: 1-10", "landed render 1: 1,3-10", "missing 2", "redo 2"])
  })
}
