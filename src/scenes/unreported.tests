// Changes that come with no event, which only a poll or a rescan finds.
import io
import unix { Watch }
import server/scenarios
import ./farm { issue, land, land_unreported, on_farm, plain, with_shot, write_unreported }
import ./readers { watch }

test "a rescan finds a change that had no event" with scenarios {
  with_shot(() => {
    var reader = watch()
    land_unreported(5, 0, size: 1000)
    expect reader.after(5s) == []
    expect reader.after(5s).first() == "withdrawn"
    expect reader.after(5s)
      == ["landed render 0: 5; render 1: 1-4,6-9", "outdated 5", "writing none", "redo 5"]
  })
}

test "an overwrite that has no event withdraws readiness without a rescan" with scenarios {
  with_shot(() => {
    var reader = watch("{plain} --rescan 1h")
    expect reader.after(70ms * each(0..4)) == []
    land_unreported(each(1, 9), 1)
    expect reader.after(300ms).first() == "withdrawn"
  })
}

// A write through a mapping may show in no other way until the file is closed.
test "opening a frame or a ticket to write it withdraws readiness without a rescan" with scenarios {
  with_shot(() => {
    var reader = watch("{plain} --rescan 1h")
    name = each("f.0005.exr", "r1.ticket")
    on_farm(() => {
      _mapped = io.open_to_write("shot/{name}")
      expect reader.after(300ms).first() == "withdrawn"
      expect reader.after(1m) == []
    })

    expect reader.after(5s).last() == "ready 1-9"
  })
}

test "a frame leaves the redo list when it's opened, though that has no event" with scenarios {
  with_shot(() => {
    var reader = watch("{plain} --rescan 1h")
    issue(2, "5")
    expect reader.after(5s).last() == "redo 5"
    on_farm(() => {
      _mapped = io.open_to_write("shot/f.0005.exr")
      expect reader.after(300ms).last() == "redo none"
    })
  })
}

test "a ready notice doesn't wait for the next rescan to be true" with scenarios {
  with_shot(() => {
    var reader = watch("{plain} --rescan 1h")
    land(5, 1)
    land_unreported(6, 0, size: each(1000, 1001))  // At its old size, only reading it finds this.
    lines = reader.after(1m)
    expect lines.last() == "redo 6" and not lines.has("ready 1-9")
  })
}

test "a ticket whose events were dropped withdraws readiness at once" with scenarios {
  with_shot(() => {
    var reader = watch("{plain} --rescan 1h")
    write_unreported("r2.ticket", "render 2\nframes 7\n")
    on_farm(() => Watch.emit(-1, :events_lost, false, 0, []))
    expect reader.after(50ms) == ["withdrawn", "pending r2.ticket"]
  })
}
