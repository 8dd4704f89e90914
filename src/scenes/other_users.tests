// Files that belong to another user, so the system won't tell the watcher whether they're open.
import file_details
import io
import system { FileTime }
import tasks
import unix { Watch }
import server/scenarios { remove_file, run_command, write_file }
import ./farm {
  as_owner, become_coordinator, frame_bytes, issue, land, land_all, layered, on_farm, plain,
  with_folder, with_layers, with_shot, write_unreported,
}
import ./readers { Reader, check, lines_of, start, verdict, watch }

// Runs a scene with a watcher that began on an empty folder. Frames 1 to 5 are asked for after
// that, and all but frame 3 have landed.
fn with_new_shot(options: Str, is_owner: Bool, scene: fn(edit Reader)) {
  with_folder(() => {
    if not is_owner { become_coordinator() }
    var reader = start("{plain} {options}")
    _ = reader.after(3s)
    as_owner(() => {
      issue(1, "1-5")
      for frame in [1, 2, 4, 5] { land(frame, 1) }
    })

    scene(edit reader)
  })
}

test "the files' owner gets no warning, and --strict changes nothing" with scenarios {
  with_shot(() => {
    result = run_command("{plain} --once {each("", "--strict")}")
    expect result.exit_code == 0 and result.stderr == ""
  })
}

test "another user's frame that has been open since before the start isn't passed in silence"
    with scenarios {
  with_shot(() => on_farm(() => {
    paused = io.open_to_write("shot/f.0005.exr")
    paused.resize(700)
    expect verdict() == (1, ["writing 5", "redo none"])

    become_coordinator()
    expect verdict() == (0, ["unconfirmed 1-9; r1.ticket", "redo none", "ready 1-9"])
    expect verdict("{plain} --strict")
      == (1, ["pending r1.ticket", "writing 1-9", "unconfirmed 1-9; r1.ticket", "redo none"])
  }))
}

test "a strict watcher is held back by another user's draft until it's removed" with scenarios {
  with_shot(() => {
    on_farm(
      () => for name in io.list_names("shot") { file_details.chown("shot/{name}", 1000, none) }
    )

    write_file("shot/f.0005.exr.part", "")
    become_coordinator()
    var reader = start("{plain} --strict")
    expect not reader.after(1m).has("ready 1-9") and reader.latest("unconfirmed") == "unconfirmed 5"
    remove_file("shot/f.0005.exr.part")
    expect reader.after(5s).last() == "ready 1-9"
    expect reader.process.stderr().count("framewatch: warning: ") == 1
  })
}

// Expects the next lines to be those for a new shot whose files may all still be open.
fn Reader.expect_unconfirmed(edit self, is_strict: Bool) {
  lines = @after(1m)
  expect @process.stderr().count("framewatch: warning: ") == 1
  if is_strict {
    expect @latest("ready") is none
    expect @latest("writing") == "writing 1-5" and @latest("pending") == "pending r1.ticket"
    expect @latest("unconfirmed") == "unconfirmed 1-5; r1.ticket"
  } else {
    expect lines.last_items(2) == ["unconfirmed 1-5; r1.ticket", "ready 1-5"]
  }
}

test "another user's files are unconfirmed, though each was seen to be closed" with scenarios {
  is_strict = each(true, false)
  with_new_shot(if is_strict { "--strict" } else { "" }, is_owner: false, (edit reader) => {
    as_owner(() => land(3, 1))
    reader.expect_unconfirmed(is_strict)
  })
}

// Returns frame 3's file, half written and still open, after a close or a rename of it.
fn pause_on_frame_3(is_renamed: Bool) -> io.File {
  name = if is_renamed { "f.0003.exr.tmp" } else { "f.0003.exr" }
  paused = as_owner(() => io.open_to_write("shot/{name}"))
  paused.add(frame_bytes(1, size: 600))
  if is_renamed {
    io.rename("shot/{name}", "shot/f.0003.exr")
  } else {
    second = io.open_to_write("shot/f.0003.exr")
    second.write_at(0, frame_bytes(1))
    second.close()
  }

  paused
}

test "one writer's close, or a rename, doesn't vouch for another user's frame" with scenarios {
  is_strict = each(true, false)
  with_new_shot(if is_strict { "--strict" } else { "" }, is_owner: false, (edit reader) => {
    on_farm(() => {
      _paused = pause_on_frame_3(is_renamed: each(false, true))
      reader.expect_unconfirmed(is_strict)
    })
  })
}

test "the owner's watcher waits for a frame's last writer" with scenarios {
  with_new_shot(each("", "--strict"), is_owner: true, (edit reader) => {
    on_farm(() => {
      paused = pause_on_frame_3(is_renamed: each(false, true))
      _ = reader.after(1m)
      expect reader.latest("writing") == "writing 3" and reader.latest("ready") is none
      paused.close()
    })

    expect reader.after(5s).last() == "ready 1-5"
    expect reader.latest("unconfirmed") is none and reader.process.stderr() == ""
  })
}

test "a close that may have been dropped isn't awaited, and its file is unconfirmed"
    with scenarios {
  with_shot(() => {
    become_coordinator()
    var reader = watch("{plain} --rescan 1h")
    on_farm(() => {
      file = io.open_to_write("shot/f.0005.exr")
      file.add(" ")
      expect reader.after(1m).has("unconfirmed 1-4,6-9; r1.ticket")
      Watch.emit(-1, :events_lost, false, 0, [])
      expect reader.after(5s).last_items(2) == ["unconfirmed 1-9; r1.ticket", "ready 1-9"]
    })
  })
}

test "without leases, every unconfirmed list comes with each ready notice" with scenarios {
  with_layers(() => {
    become_coordinator()
    var reader = start(layered)
    lists = ["wanted render 1: 1-5", "landed render 1: 1-5", "unconfirmed 1-5", "redo none"]
    expect reader.after(3s)
      == ["unconfirmed a.ticket"]
        + lines_of("beauty", lists)
        + lines_of("depth", lists)
        + ["ready 1-5"]

    as_owner(() => land(3, 1, layer: "depth"))
    expect reader.after(1500ms).first() == "withdrawn"
    expect reader.after(5s) == [
      "unconfirmed a.ticket",
      "layer beauty: unconfirmed 1-5",
      "layer depth: landed render 1: 1-5",
      "layer depth: writing none",
      "layer depth: unconfirmed 1-5",
      "waiting none",
      "ready 1-5",
    ]
    expect reader.process.stderr().count("framewatch: warning: ") == 1

    (code, lines) = check("{layered} --strict")
    expect code == 1 and lines.last() == "waiting beauty,depth" and not lines.has("ready 1-5")
  })
}

test "unconfirmed tickets share the frames' line, unless the layers are named" with scenarios {
  with_folder(() => {
    issue(1, "1-3", name: "a")
    land_all("1-2", 1, layer: "beauty")
    on_farm(() => file_details.chown("shot/sh.beauty.0002.exr", 1000, none))
    become_coordinator()
    expect verdict("shot sh.beauty.####.exr")
      == (1, ["missing 3", "unconfirmed 1; a.ticket", "redo 3"])

    beauty = lines_of("beauty", ["missing 3", "unconfirmed 1", "redo 3"])
    expect verdict(`shot sh.{layer}.####.exr --layers beauty --shot-redo`)
      == (1, ["unconfirmed a.ticket"] + beauty + ["redo 3", "waiting beauty"])
  })
}

// Makes an empty file as flock or a hard link does, which the system reports no close for.
fn reserve(name: Str) {
  as_owner(() => {
    io.save("empty", "")
    file_details.make_hard_link("empty", "shot/{name}")
    io.remove("empty")
  })
}

test "another user's empty lock file holds its frame back only until --stall has passed"
    with scenarios {
  with_new_shot("--stall 5s --rescan 1s", is_owner: false, (edit reader) => {
    reserve(".f.0003.exr.lock")
    as_owner(() => land(3, 1))
    _ = reader.after(4900ms)
    expect reader.latest("writing") == "writing 3" and reader.latest("ready") is none
    expect reader.after(3s).last_items(2) == ["unconfirmed 1-5; r1.ticket", "ready 1-5"]
  })
}

test "another user's empty frame is redone after --stall, unless the watcher is strict"
    with scenarios {
  is_strict = each(false, true)
  options = "--stall 5s --rescan 1s {if is_strict { "--strict" } else { "" }}"
  with_new_shot(options, is_owner: false, (edit reader) => {
    reserve("f.0003.exr")
    _ = reader.after(4900ms)
    expect reader.latest("redo") == "redo none"
    _ = reader.after(3s)
    expect reader.latest("unconfirmed") == "unconfirmed 1-5; r1.ticket"
    if is_strict {
      expect reader.latest("writing") == "writing 1-5" and reader.latest("redo") == "redo none"
    } else {
      expect reader.latest("suspect") == "suspect 3" and reader.latest("redo") == "redo 3"
    }
  })
}

test "another user's frame that's open and empty isn't redone before --stall has passed"
    with scenarios {
  with_new_shot("", is_owner: false, (edit reader) => on_farm(() => {
    _ = reader.after(5s)
    expect reader.latest("redo") == "redo 3"
    file = as_owner(() => io.open_to_write("shot/f.0003.exr"))
    expect reader.after(9m) == ["missing none", "writing 3", "redo none"]
    file.close()
    expect reader.after(5s).last() == "redo 3"
  }))
}

test "a hung writer stays writing past --stall if it wrote something, or a lease shows it"
    with scenarios {
  (is_owner, size) = each((false, 700), (true, 700), (true, 0))
  with_new_shot("--stall 5s --rescan 1s", is_owner, (edit reader) => on_farm(() => {
    hung = as_owner(() => io.open_to_write("shot/f.0003.exr"))
    _ = reader.after(each(0s, 3s))
    if size > 0 { hung.add(frame_bytes(1, size)) }
    _ = reader.after(1m)
    expect reader.latest("writing") == "writing 3" and reader.latest("stalled") == "stalled 3"
    expect reader.latest("ready") is none and reader.latest("redo") == "redo none"
  }))
}

table Gap   | time: Duration {
  at_once   | 0s
  brief     | 100ms
  reporting | 900ms
  settling  | 4s
}

type Machine = Int where 0 <= it <= 1

type Deed =
  | write(Machine)  // It opens the frame first, unless it has it open.
  | rename_while_open(Machine)
  | close(Machine)
  | set_time
  | set_mode
  | overflow

type Deeds = List<(Deed, Gap)> where it.size <= 8

test "whatever two writers do to a frame, a ready notice is sure or says that it isn't" (
  deeds: Deeds,
  is_owner: Bool,
  is_strict: Bool,
) with scenarios {
  with_new_shot(if is_strict { "--strict" } else { "" }, is_owner, (edit reader) => {
    as_owner(() => land(3, 1))
    _ = reader.after(5s)
    path: Path = "shot/f.0003.exr"
    var open = Map<Machine, io.File>()
    for count, (deed, gap) in deeds {
      as_owner(() => match deed {
        :write(machine) => open.get_or_insert_by(machine, () => io.open_to_write(path)).add(" ")
        :rename_while_open(machine) => {
          open.clear()  // The file that's replaced is no longer the frame.
          draft = io.open_to_write("{path}.tmp")
          draft.add(frame_bytes(1, size: 600))
          io.rename("{path}.tmp", path)
          open[machine] = draft
        }
        :close(machine) => _ = open.swap_remove(machine)
        :set_time => {
          time = FileTime.from_seconds(1_000_000_000 + count)
          file_details.set_times(path, time, time)
        }
        :set_mode => file_details.chmod(path, 0o664)
        :overflow => Watch.emit(-1, :events_lost, false, 0, [])
      })

      if deed is :overflow { _ = tasks.sleep(150ms) }  // The watcher has to start afresh.
      if gap is :at_once { continue }
      _ = reader.after(gap.time)
      if reader.standing_notice() is none { continue }
      if is_owner {
        expect open.is_empty() and reader.latest("unconfirmed") is none
      } else {
        expect not is_strict and reader.latest("unconfirmed") == "unconfirmed 1-5; r1.ticket"
      }
    }

    on_farm(() => open.clear())
    _ = reader.after(5s)
    expect (reader.standing_notice() is not none) == (is_owner or not is_strict)
  })
}

table Leftover | file: Str {
  frame        | "f.0003.exr"
  lock         | ".f.0003.exr.lock"
  ticket       | "r2.ticket"
}

type Chore =
  | reserve
  | reserve_and_fill  // It's then written by its name in another folder, with no event.
  | make_pipe
  | open_and_close
  | write
  | remove

type Chores = List<(Chore, Leftover, Gap)> where it.size <= 5

fn do_chore(chore: Chore, leftover: Leftover) {
  path: Path = "shot/{leftover.file}"
  contents: Text = if leftover is :ticket { "render 1\nframes 3\n" } else { frame_bytes(1) }
  as_owner(() => io.remove(path))
  match chore {
    :reserve => reserve(leftover.file)
    :reserve_and_fill => {
      reserve(leftover.file)
      _ = tasks.sleep(1500ms)
      write_unreported(leftover.file, contents)
    }
    :make_pipe => as_owner(() => file_details.make_pipe(path, 0o644))
    :open_and_close => as_owner(() => io.open_to_write(path).close())
    :write => as_owner(() => write_file("shot/{leftover.file}", contents))
    :remove => {}
  }
}

test "once every writer has gone, a running watcher comes to the answer that --once gives" (
  chores: Chores,
  is_owner: Bool,
  is_strict: Bool,
) with scenarios {
  options = "--stall 5s {if is_strict { "--strict" } else { "" }}"
  with_new_shot(options, is_owner, (edit reader) => {
    for (chore, leftover, gap) in chores {
      do_chore(chore, leftover)
      _ = reader.after(gap.time)
    }

    _ = reader.after(15s)
    (code, lines) = check("{plain} {options}")
    expect (reader.standing_notice() is not none) == (code == 0)
    for topic in ["pending", "missing", "suspect", "writing", "unreadable", "unconfirmed", "redo"] {
      once = lines.first_where(line => line.starts_with("{topic} "))
      expect (reader.latest(topic) else "{topic} none") == (copy once else "{topic} none")
    }
  })
}
