// Each test in this folder is a scene, which runs the real main on a simulated machine, with
// simulated time. These helpers set up a shot there, and change it as a render farm would.
import io
import server/scenarios { main_host, write_file }
import ../helpers { frame_set }
import ../main

// The command lines for the shots that `with_shot` and `with_layers` make.
pub const plain = "shot f.####.exr"
pub const layered = `shot sh.{layer}.####.exr --layers beauty,depth`

// Runs a scene on a machine whose shot has no tickets or frames yet.
pub fn with_folder(scene: fn()) {
  scenarios.run(main.main, autostart: false, files: [("shot/notes.txt", "")], scene)
}

// Runs a scene on a machine that has frames 1 to 9 of render 1, all finished.
pub fn with_shot(scene: fn()) {
  with_folder(() => {
    issue(1, "1-9")
    land_all("1-9", 1)
    scene()
  })
}

// Runs a scene on a machine that has frames 1 to 5 of beauty and depth, all finished.
pub fn with_layers(scene: fn()) {
  scenarios.run(
    main.main,
    autostart: false,
    files: [("shot/a.ticket", "render 1\nframes 1-5\n")],
    () => {
      for layer in ["beauty", "depth"] { land_all("1-5", 1, layer: layer) }
      scene()
    },
  )
}

pub fn frame_bytes(render: Int, size: Size = 1000) -> Text { "[render {render}]".pad_end(size) }

// With no layer, it's a frame of the plain shot.
pub fn frame_name(frame: Int, layer: Str = "") -> Text {
  if layer == "" { "f.{frame.zero_pad(4)}.exr" } else { "sh.{layer}.{frame.zero_pad(4)}.exr" }
}

// The beauty is far larger than the rest, so comparing sizes across layers would show.
pub fn whole_size(layer: Str) -> Size {
  if layer == "beauty" { 50_000 } else { 1000 }
}

pub fn land(frame: Int, render: Int, size: Size? = none, layer: Str = "") {
  write_file("shot/{frame_name(frame, layer)}", frame_bytes(render, size else whole_size(layer)))
}

pub fn land_all(frames: Str, render: Int, size: Size? = none, layer: Str = "") {
  for range in frame_set(frames).ranges {
    for frame in range.first..=range.last { land(frame, render, size, layer) }
  }
}

// Writes NAME.ticket. With no name, render 2's is r2.ticket.
pub fn issue(render: Int, frames: Str, name: Str? = none, layers: Str? = none) {
  var text = "render {render}\nframes {frames}\n"
  if layers is some(list) { text.add("layers {list}\n") }
  write_file(
    if name is some(given) { "shot/{given}.ticket" } else { "shot/r{render}.ticket" },
    text,
  )
}

// Does file operations as another program on the machine would, with their events.
pub fn on_farm<R>(f: fn() -> R fails io.Error) -> R {
  main_host().run_function(() => f() catch e { panic("a file operation failed: {e}") })
}

// Changes a file with no event, as another machine does over NFS.
pub fn write_unreported(name: Str, contents: Str) {
  main_host().edit_disk(disk => { disk.files["shot/{name}"] = copy contents.bytes })
}

pub fn land_unreported(frame: Int, render: Int, size: Size = 1001) {
  write_unreported(frame_name(frame), frame_bytes(render, size))
}

pub fn remove_unreported(name: Str) {
  main_host().edit_disk(disk => { _ = disk.files.swap_remove("shot/{name}") })
}

// The files so far are root's, so after this the system won't say whether they're open.
pub fn become_coordinator() {
  main_host().edit_disk(disk => { disk.user = 1000 })
}

// Acts as root, who then owns any new file, whoever the watcher runs as.
pub fn as_owner<R>(f: fn() -> R fails io.Error) -> R {
  user = main_host().edit_disk(disk => replace(edit disk.user, 0))
  result = on_farm(f)
  main_host().edit_disk(disk => { disk.user = user })
  result
}

// The generated tests draw these.
pub type Pause = Int where 0 <= it <= 40  // Tenths of a second.
pub type Revision = Int where 1 <= it <= 3
pub type Relight = Int where 2 <= it <= 3

pub table Part {
  beauty
  depth
}
