// The watcher's main job: calling a shot ready, withdrawing that, and saying what's in the way.
import file_details
import io
import server/scenarios { remove_file, write_file }
import ./farm { frame_bytes, issue, land, on_farm, with_shot }
import ./readers { check, verdict, watch }

test "a finished shot is ready" with scenarios {
  with_shot(() => {
    expect check()
      == (0, ["wanted render 1: 1-9", "landed render 1: 1-9", "redo none", "ready 1-9"])
  })
}

test "holes, old frames and small ones are listed to be redone" with scenarios {
  with_shot(() => {
    issue(2, "4-12")
    for frame in [4, 7, 8, 9] { land(frame, 2) }
    land(11, 2, size: 20)
    expect check()
      == (
        1,
        [
          "wanted render 1: 1-3; render 2: 4-12",
          "landed render 1: 1-3,5-6; render 2: 4,7-9,11",
          "missing 10,12",
          "outdated 5-6",
          "suspect 11",
          "redo 5-6,10-12",
        ],
      )
  })
}

test "an overwrite withdraws readiness at once, and isn't redone while it's open" with scenarios {
  with_shot(() => {
    var reader = watch()
    on_farm(() => {
      file = io.open_to_write("shot/f.0005.exr")
      file.resize(0)
      expect reader.after(50ms) == ["withdrawn", "landed render 1: 1-4,6-9", "writing 5"]
      expect reader.after(5m) == []
      file.add(frame_bytes(1))
    })

    expect reader.after(5s) == ["landed render 1: 1-9", "writing none", "ready 1-9"]
    expect reader.after(1h) == []
  })
}

test "a new ticket withdraws readiness until its last frame has landed" with scenarios {
  with_shot(() => {
    var reader = watch()
    issue(2, "4-6")
    expect reader.after(50ms) == ["withdrawn", "pending r2.ticket"]
    expect reader.after(5s).last() == "redo 4-6"
    for frame in [6, 4] { land(frame, 2) }
    expect not reader.after(5s).has("ready 1-9") and reader.latest("redo") == "redo 5"

    // A straggler from the first render overwrites a new frame.
    land(4, 1)
    land(5, 2)
    expect not reader.after(5s).has("ready 1-9") and reader.latest("redo") == "redo 4"
    land(4, 2)
    expect reader.after(5s).last() == "ready 1-9"
  })
}

test "a removed frame becomes a hole" with scenarios {
  with_shot(() => {
    var reader = watch()
    remove_file("shot/f.0009.exr")
    expect reader.after(50ms).first() == "withdrawn"
    expect reader.after(5s) == ["missing 9", "writing none", "redo 9"]
  })
}

test "if the folder is moved away, the notice is withdrawn and the watcher exits" with scenarios {
  with_shot(() => {
    var reader = watch()
    on_farm(() => io.rename("shot", "archived"))
    expect reader.after(1s) == ["withdrawn"]
    expect reader.process.exit_code() == 2
  })
}

test "other files and subfolders don't disturb a ready shot" with scenarios {
  with_shot(() => {
    var reader = watch()
    write_file(each("shot/render.log", "shot/f.0005.exr.md5", "shot/old/f.0005.exr"), "")
    expect reader.after(1m) == []
  })
}

test "a change of a settled frame's mode doesn't disturb a ready shot" with scenarios {
  with_shot(() => {
    var reader = watch()
    land(5, 1)
    while not reader.is_told_ready_in(10ms) {}
    on_farm(() => file_details.chmod("shot/f.0005.exr", 0o444))
    expect reader.after(1m) == []
  })
}

test "while frames are landing, reports are a second apart" with scenarios {
  with_shot(() => {
    var reader = watch()
    land(1, 1)
    expect reader.after(100ms).last() == "writing 1"
    land(2, 1)
    expect reader.after(800ms) == []
    expect reader.after(200ms).last() == "writing 1-2"
  })
}

test "a damaged ticket is named, and keeps the shot from being ready" with scenarios {
  with_shot(() => {
    write_file("shot/r2.ticket", "render 2\n")
    expect check()
      == (
        1,
        [
          "problem r2.ticket: it needs a line such as: frames 1001-1100",
          "wanted render 1: 1-9",
          "landed render 1: 1-9",
          "pending r2.ticket",
          "redo none",
        ],
      )
  })
}

test "a subfolder is a problem if it's named like a ticket, but not like a draft" with scenarios {
  with_shot(() => {
    on_farm(() => io.make_folders("shot/f.0002.exr.tmp"))
    expect verdict() == (0, ["redo none", "ready 1-9"])
    on_farm(() => io.make_folders("shot/b.ticket"))
    expect verdict()
      == (1, ["problem b.ticket: it isn't a regular file", "pending b.ticket", "redo none"])
  })
}

test "a ticket that's cut short within its last line's render number is believed" with scenarios {
  with_shot(() => {
    write_file("shot/b.ticket", "frames 1-3\nrender 12")
    expect verdict() == (1, ["outdated 1-3", "redo 1-3"])
    write_file("shot/b.ticket", "frames 1-3\nrender 1")
    expect verdict() == (0, ["redo none", "ready 1-9"])
  })
}

test "a second problem gets its line, and the first isn't repeated" with scenarios {
  with_shot(() => {
    var reader = watch()
    write_file("shot/b.ticket", "render 2\n")
    expect reader.after(5s).last() == "problem b.ticket: it needs a line such as: frames 1001-1100"
    write_file("shot/c.ticket", "frames 1-5\n")
    expect reader.after(1m)
      == ["pending b.ticket; c.ticket", "problem c.ticket: it needs a line such as: render 12"]
  })
}
