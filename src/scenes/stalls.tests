// Ranges that nobody is working on, and what puts off their stalls.
import io
import tasks
import server/scenarios { remove_file, write_file }
import ../ranges { FrameSet }
import ./farm {
  Relight, Revision, frame_bytes, issue, land, land_all, layered, on_farm, plain, with_folder,
  with_layers, with_shot,
}
import ./readers { check, latest_list, lines_of, start, verdict, watch }

test "a range stalls while others go on, and a hung writer is stalled but not redone"
    with scenarios {
  with_shot(() => {
    var reader = watch()
    issue(2, "1-9")
    for frame in [1, 5] { land(frame, 2) }
    _ = reader.after(6m)
    land(6, 2)
    expect reader.latest("stalled") is none
    expect reader.after(5m).last() == "stalled 2-4"

    on_farm(() => {
      _hung = io.open_to_write("shot/f.0002.exr")
      _ = reader.after(1m)
      expect reader.latest("stalled") == "stalled none"
      _ = reader.after(10m)
      expect reader.latest("stalled") == "stalled 2-4,7-9"
      expect reader.latest("redo") == "redo 3-4,7-9"
    })
  })
}

test "a layer needs a ticket, and stalls while the others are worked on" with scenarios {
  with_layers(() => {
    issue(1, "1-5", name: "a", layers: "beauty, depth")
    var reader = start("{layered},fx --stall 5s")
    expect reader.after(3s).last_items(3)
      == ["layer fx: wanted none", "layer fx: redo none", "waiting fx"]

    issue(1, "4-7", name: "fx", layers: "fx")
    expect reader.after(4s).has("layer fx: redo 4-7") and reader.latest("layer fx: stalled") is none
    for _ in 0..4 {
      land(4, 1, layer: "beauty")
      issue(1, "1-5", name: "a", layers: "beauty, depth")
      _ = reader.after(1s)
    }

    expect reader.latest("layer fx: stalled") == "layer fx: stalled 4-7"
    for frame in 4..=7 { land(frame, 1, layer: "fx") }
    expect reader.after(5s).last() == "ready 1-7"
  })
}

// Runs a scene on a machine whose ticket is for 1 to 5, an hour after frames 1 to 3 landed.
fn with_dead_range(scene: fn()) {
  with_folder(() => {
    issue(1, "1-5")
    land_all("1-3", 1)
    _ = tasks.sleep(1h)
    scene()
  })
}

test "a ticket for other frames of the render hides no stall" with scenarios {
  (frames, missing) = each(("100-110", "4-5,100-110"), ("6-10", "4-10"), ("3,6-10", "4-10"))
  with_dead_range(() => {
    issue(1, frames, name: "b")
    expect verdict() == (1, ["missing {missing}", "stalled 4-5", "redo {missing}"])
  })
}

test "work on any frame of a joined range puts off the stall of its dead part" with scenarios {
  with_dead_range(() => on_farm(() => {
    issue(1, "6-10", name: "b")
    expect verdict() == (1, ["missing 4-10", "stalled 4-5", "redo 4-10"])
    file = io.open_to_write("shot/f.0008.exr")
    expect verdict() == (1, ["missing 4-7,9-10", "writing 8", "redo 4-7,9-10"])
    file.add(frame_bytes(1))
    file.close()
    expect verdict() == (1, ["missing 4-7,9-10", "redo 4-7,9-10"])
  }))
}

test "a suspect frame isn't stalled, though a missing one is" with scenarios {
  with_dead_range(() => {
    write_file("shot/f.0002.exr", "")
    land(4, 1)
    _ = tasks.sleep(1h)
    expect verdict() == (1, ["missing 5", "suspect 2", "stalled 5", "redo 2,5"])
  })
}

test "removing a newer render's ticket leaves its frames' stall standing" with scenarios {
  with_dead_range(() => {
    issue(2, "4-5", name: "b")
    _ = tasks.sleep(1h)
    var reader = start()
    expect reader.after(3s).last_items(3) == ["missing 4-5", "stalled 4-5", "redo 4-5"]
    remove_file("shot/b.ticket")
    expect reader.after(5s) == ["pending b.ticket", "wanted render 1: 1-5", "pending none"]
  })
}

test "a ticket that covers a frame of a dead range puts its stall off" with scenarios {
  with_dead_range(() => {
    issue(1, "5-10", name: "b")
    expect verdict() == (1, ["missing 4-10", "redo 4-10"])
    _ = tasks.sleep(10m)
    expect verdict() == (1, ["missing 4-10", "stalled 4-10", "redo 4-10"])
  })
}

test "a ticket that covered a frame of a dead range until it changed puts its stall off"
    with scenarios {
  with_dead_range(() => {
    var reader = start()
    issue(1, "5", name: "b")
    expect reader.after(11m).last() == "stalled 4-5"
    issue(1, "1", name: "b")
    _ = reader.after(9m)
    expect reader.latest("stalled") == "stalled none"
    expect reader.after(2m) == ["stalled 4-5"]
  })
}

test "a range stalls while a render's later chunks are still being issued" with scenarios {
  with_dead_range(() => {
    issue(1, "1-5")
    var reader = start("{plain} --stall 3s --rescan 1s --settle 200ms")

    for frame in [100, 110, 120] {
      issue(1, "{frame}", name: "{frame}")
      _ = reader.after(2s)
    }

    expect reader.latest("stalled") is some(line) and line.starts_with("stalled 4-5")
  })
}

test "a hung writer outside the tickets is stalled, and a finished frame there isn't"
    with scenarios {
  name = each("f.0010.exr.tmp", "f.0010.exr")
  with_shot(() => on_farm(() => {
    _ = tasks.sleep(1h)
    hung = io.open_to_write("shot/{name}")
    hung.add(frame_bytes(1))
    expect verdict() == (1, ["writing 10", "redo none"])
    _ = tasks.sleep(1h)
    expect check()
      == (
        1,
        ["wanted render 1: 1-9", "landed render 1: 1-9", "writing 10", "stalled 10", "redo none"],
      )

    hung.close()
    if name != "f.0010.exr" { io.rename("shot/{name}", "shot/f.0010.exr") }
    expect verdict() == (1, ["unticketed 10", "redo none"])
  }))
}

test "a range outside the tickets goes by its own frames and the frame on each side"
    with scenarios {
  (landed, stalled) = each((9, "none"), (12, "none"), (8, "10-11"), (13, "10-11"))
  with_shot(() => on_farm(() => {
    var reader = watch()
    _hung = ["10", "11"].map(frame => io.open_to_write("shot/f.00{frame}.exr"))
    expect reader.after(11m).last() == "stalled 10-11"
    issue(1, "1-9")
    land(landed, 1)
    _ = reader.after(1m)
    expect reader.latest("stalled") == "stalled {stalled}"
  }))
}

test "a hung writer outside the tickets stalls beside another layer's new frame" with scenarios {
  with_folder(() => on_farm(() => {
    issue(1, "1-3")
    for layer in ["beauty", "depth"] { land_all("1-3", 1, layer: layer) }
    _hung = io.open_to_write("shot/sh.depth.0004.exr.tmp")
    _ = tasks.sleep(1h)
    land(3, 1, layer: "beauty")
    depth = lines_of("depth", ["writing 4", "stalled 4", "redo none"])
    expect verdict("{layered} --shot-redo")
      == (1, lines_of("beauty", ["redo none"]) + depth + ["redo none", "waiting depth"])
  }))
}

type Near = Int where 1 <= it <= 9
data Order { render: Relight, a: Near, b: Near }
type Orders = List<Order> where 1 <= it.size <= 3
type Landings = List<(Near, Revision)> where it.size <= 4

fn Order.covers(self, first: Int, last: Int) -> Bool {
  min(@a, @b) <= last and first <= max(@a, @b)
}

fn Order.frames(self) -> Text { "{min(@a, @b)}-{max(@a, @b)}" }

test "whatever ticket is issued, rewritten or removed, other frames' ranges stay stalled" (
  orders: Orders,
  landings: Landings,
  change: Order?,
  is_first_replaced: Bool,
) with scenarios {
  with_folder(() => {
    for at, order in orders { issue(order.render, order.frames(), name: "{at}") }
    for (frame, render) in landings { land(frame, render) }
    _ = tasks.sleep(1h)
    var reader = start()
    before = latest_list(reader.after(3s), "stalled")

    if is_first_replaced and change is none { remove_file("shot/0.ticket") }
    if change is some(order) {
      issue(order.render, order.frames(), name: if is_first_replaced { "0" } else { "new" })
    }

    _ = reader.after(5s)
    for lines in [reader.lines(), check().1] {
      after = latest_list(lines, "stalled")
      for range in before.ranges {
        is_covered = (change is some(order) and order.covers(range.first, range.last))
          or (is_first_replaced and orders[0].covers(range.first, range.last))
        for frame in range.first..=range.last { expect is_covered or after.has(frame) }
      }

      // The newest render's machines get their time to start.
      if change is some(order) and order.render == 3 {
        for frame in 1..=9 { expect not (order.covers(frame, frame) and after.has(frame)) }
      }
    }
  })
}

// Each one's frame, and whether it has a draft.
type Writers = List<(Near, Bool)> where it.size <= 4

test "when nothing has changed for long, just what's missing, outdated or writing is stalled" (
  orders: Orders,
  landings: Landings,
  writers: Writers,
  has_tickets: Bool,
) with scenarios {
  with_folder(() => on_farm(() => {
    if has_tickets {
      for at, order in orders { issue(order.render, order.frames(), name: "{at}") }
    }

    for (frame, render) in landings { land(frame, render) }
    _hung = writers.map(((frame, has_draft)) => {
      io.open_to_write("shot/f.000{frame}.exr{if has_draft { ".tmp" } else { "" }}")
    })

    _ = tasks.sleep(1h)
    (_, lines) = check()
    awaited = ["missing", "outdated", "writing"].map(topic => latest_list(lines, topic))
    expect latest_list(lines, "stalled") == FrameSet.union(awaited)
  }))
}
