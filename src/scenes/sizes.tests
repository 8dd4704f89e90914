// Frames that are suspiciously small.
import server/scenarios
import ./farm { issue, land, land_all, layered, plain, with_layers, with_shot }
import ./readers { check, lines_of, start, verdict }

const full_size = 100_000
const black_size = 500

// Runs a scene on a machine that has frames 1 to 100 of render 1, all finished and at full size.
fn with_long_shot(scene: fn()) {
  with_shot(() => {
    issue(1, "1-100")
    land_all("1-100", 1, full_size)
    scene()
  })
}

test "--suspect-below, --allow-small and --neighbors each change what's suspect" with scenarios {
  with_shot(() => {
    land(5, 1, size: 400)
    expect check().0 == 1
    option = each("--suspect-below 40", "--allow-small 1,5-6", "--neighbors 0")
    expect check("{plain} {option}").0 == 0
  })
}

test "a stretch of black frames is suspect until all of it has been written again" with scenarios {
  with_long_shot(() => {
    land_all("41-60", 1, black_size)
    expect verdict() == (1, ["suspect 41-60", "redo 41-60"])

    var reader = start()
    for frame in 41..=60 {
      expect not reader.after(5s).has("ready 1-100")
      expect reader.latest("redo") == if frame < 60 { "redo {frame}-60" } else { "redo 60" }
      land(frame, 1, full_size)
    }

    expect reader.after(5s).last() == "ready 1-100"
  })
}

test "black frames are suspect when they alternate with full ones" with scenarios {
  with_long_shot(() => {
    inner = List.filled_by(49, i => "{3 + 2 * i}").join(",")
    issue(1, "1-101")
    land_all("1,{inner},101", 1, black_size)
    expect verdict() == (1, ["suspect {inner}", "redo {inner}"])
    land_all(inner, 1, full_size)
    expect verdict() == (1, ["suspect 1,101", "redo 1,101"])
  })
}

test "a stretch is suspect only under a tenth of the size, or under a lower --suspect-below"
    with scenarios {
  with_long_shot(() => {
    land_all("41-60", 1, 10_000)
    expect verdict() == (0, ["redo none", "ready 1-100"])
    land_all("41-60", 1, 9999)
    expect verdict() == (1, ["suspect 41-60", "redo 41-60"])
    expect verdict("{plain} --suspect-below 5") == (0, ["redo none", "ready 1-100"])
  })
}

test "a black stretch can be allowed, but not by --neighbors" with scenarios {
  with_long_shot(() => {
    land_all("41-60", 1, black_size)
    expect verdict("{plain} --allow-small 41-50") == (1, ["suspect 51-60", "redo 51-60"])
    expect verdict("{plain} --neighbors 0") == (1, ["suspect 41-60", "redo 41-60"])
    expect verdict("{plain} --suspect-below 0") == (0, ["redo none", "ready 1-100"])
  })
}

test "a black stretch is only compared with up-to-date frames, however far away" with scenarios {
  with_long_shot(() => {
    land_all("41-60", 1, black_size)
    issue(2, "61-100")
    expect verdict() == (1, ["outdated 61-100", "redo 61-100"])
    land(100, 2, full_size)
    expect verdict() == (1, ["outdated 61-99", "suspect 41-60", "redo 41-99"])
  })
}

test "a stretch that has far larger frames on just one side passes" with scenarios {
  with_long_shot(() => {
    (frames, size) = each(("1-20", black_size), ("81-100", black_size), ("50", 5_000_000))
    land_all(frames, 1, size)
    expect verdict() == (0, ["redo none", "ready 1-100"])
  })
}

test "sizes are compared, and frames exempted, within a layer" with scenarios {
  with_layers(() => {
    land(3, 1, size: 2000, layer: "beauty")
    land(3, 1, size: 50, layer: "depth")
    beauty = lines_of("beauty", ["suspect 3", "redo 3"])
    depth = lines_of("depth", ["suspect 3", "redo 3"])
    expect verdict(layered) == (1, beauty + depth + ["waiting beauty,depth"])
    expect verdict("{layered} --allow-small depth:3")
      == (1, beauty + ["layer depth: redo none", "waiting beauty"])
    expect verdict("{layered} --allow-small {each("3", "'beauty:3;depth:2-3'")}")
      == (0, ["layer beauty: redo none", "layer depth: redo none", "ready 1-5"])
  })
}
