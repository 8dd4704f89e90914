// Temporary files, which are renamed over their frames.
import io
import server/scenarios { remove_file, write_file }
import ./farm {
  frame_bytes, land_unreported, layered, on_farm, plain, remove_unreported, with_layers, with_shot,
  write_unreported,
}
import ./readers { check, lines_of, verdict, watch }

test "a draft withdraws readiness before it's renamed over its frame" with scenarios {
  with_shot(() => {
    var reader = watch()
    on_farm(() => {
      draft = io.open_to_write("shot/.f.0005.exr.Xk3p9a")
      expect reader.after(1m) == ["withdrawn", "landed render 1: 1-4,6-9", "writing 5"]
      draft.add(frame_bytes(1))
      draft.close()
      io.rename("shot/.f.0005.exr.Xk3p9a", "shot/f.0005.exr")
    })

    expect reader.after(5s) == ["landed render 1: 1-9", "writing none", "ready 1-9"]
  })
}

test "a draft that keeps its frame's extension withdraws readiness" with scenarios {
  with_shot(() => {
    var reader = watch()
    on_farm(() => {
      draft = io.open_to_write("shot/f.0003.tmp.exr")
      expect reader.after(1m) == ["withdrawn", "landed render 1: 1-2,4-9", "writing 3"]
      draft.add(frame_bytes(1))
      draft.close()
      io.rename("shot/f.0003.tmp.exr", "shot/f.0003.exr")
    })

    expect reader.after(5s) == ["landed render 1: 1-9", "writing none", "ready 1-9"]
  })
}

test "a missing frame isn't redone until a draft that keeps its extension is closed"
    with scenarios {
  name = each("f.0003.tmp.exr", "f.0003.a1b2c3d4.temp.exr", "f.0003_part.exr", "f.0003.partial.exr")
  with_shot(() => on_farm(() => {
    io.remove("shot/f.0003.exr")
    draft = io.open_to_write("shot/{name}")
    expect verdict() == (1, ["writing 3", "redo none"])
    draft.close()
    expect verdict() == (1, ["missing 3", "redo 3"])
  }))
}

test "files that only look like drafts may be open in a ready shot" with scenarios {
  with_shot(() => on_farm(() => {
    names = ["f.0003.depth.exr", "f.0003.rampart.exr", "f.003.tmp.exr", "f.0003.tmp.png"]
    _open = names.map(name => io.open_to_write("shot/{name}"))
    expect verdict() == (0, ["redo none", "ready 1-9"])
  }))
}

test "a frame isn't redone when its draft becomes it with no event" with scenarios {
  with_shot(() => {
    var reader = watch("{plain} --rescan 1h")
    remove_file("shot/f.0009.exr")
    expect reader.after(5s).last() == "redo 9"
    write_file("shot/f.0009.exr.part", frame_bytes(1))
    expect reader.after(1500ms).last() == "redo none"
    remove_unreported("f.0009.exr.part")
    land_unreported(9, 1)
    expect reader.after(10s) == ["landed render 1: 1-9", "writing none", "ready 1-9"]
  })
}

test "a layer's frame isn't redone when its draft becomes it with no event" with scenarios {
  with_layers(() => {
    var reader = watch("{layered} --rescan 1h", ready: "1-5")
    remove_file("shot/sh.depth.0005.exr")
    expect reader.after(5s).last() == "layer depth: redo 5"
    write_file("shot/sh.depth.0005.exr.part", frame_bytes(1))
    expect reader.after(1500ms).last() == "layer depth: redo none"
    remove_unreported("sh.depth.0005.exr.part")
    write_unreported("sh.depth.0005.exr", frame_bytes(1))
    expect reader.after(10s)
      == lines_of("depth", ["landed render 1: 1-5", "writing none"]) + ["waiting none", "ready 1-5"]
  })
}

test "a layer's frame or draft isn't taken for the draft of one with a shorter name"
    with scenarios {
  name = each("sh.0003.depth_part.exr", "sh.0003.depth_part.tmp.exr")
  (list, writer) = each(("depth,depth_part", "depth_part"), ("depth", "depth"))
  with_layers(() => on_farm(() => {
    for layer in ["depth", "depth_part"] {
      for frame in 1..=5 { write_file("shot/sh.000{frame}.{layer}.exr", frame_bytes(1)) }
    }

    _held = io.open_to_write("shot/{name}")
    (code, lines) = check(`shot sh.####.{layer}.exr --layers ` + list)
    expect lines.filter(line => line.contains("writing")) == ["layer {writer}: writing 3"]
    expect code == 1 and lines.last() == "waiting {writer}"
  }))
}
