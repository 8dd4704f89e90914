// Generated changes to a folder, after which the notices have to agree with a slow model of it.
import io
import server/scenarios { write_file }
import ./farm {
  Part, Pause, Relight, Revision, become_coordinator, frame_bytes, frame_name, layered, on_farm,
  remove_unreported, whole_size, with_layers, with_shot, write_unreported,
}
import ./readers { latest_list, start, watch }

// What's in the folder, judged straight from README.md. A none is a damaged or untagged file.
type Folder { tickets: Map<Int, (Int, Int)?>, frames: Map<Int, Int?> }

fn Folder.wanted(self, frame: Int) -> Int? {
  @tickets
    .filter_map((render, range) => {
      if range is some((first, last)) and first <= frame <= last { render } else { none }
    })
    .max()
}

fn Folder.needs_redo(self, frame: Int) -> Bool {
  wanted = @wanted(frame) else return false
  some(some(render)) = @frames.get(frame) else return true
  render < wanted
}

fn Folder.is_ready(self) -> Bool {
  not @tickets.is_empty()
    and @tickets.all((_, range) => range is not none)
    and @frames.all((frame, render) => render is not none and render == @wanted(frame))
    and List.filled_by(11, frame => frame).all(frame => not @needs_redo(frame))
}

// Writes a file, or removes it if there are no contents.
fn put(name: Str, contents: Text?, is_reported: Bool) {
  match contents {
    some(text) if is_reported => write_file("shot/{name}", text)
    some(text) => write_unreported(name, text)
    none if is_reported => on_farm(() => io.remove("shot/{name}"))
    none => remove_unreported(name)
  }
}

type Place = Int where 7 <= it <= 10  // The shot's first ticket ends at 9.

type Step =
  | issue(Revision, Place, Place)
  | cancel(Revision)
  | damage(Revision)
  | land(Place, Revision)
  | land_untagged(Place)
  | remove(Place)
  | catch_up  // Every frame lands from the render that it should.
  | restart

data Move { step: Step, is_reported: Bool, before: Pause }
type Moves = List<Move> where it.size <= 10

fn Folder.take_step(edit self, step: Step, is_reported: Bool) {
  match step {
    :issue(render, a, b) => {
      @tickets[render] = (min(a, b), max(a, b))
      put("r{render}.ticket", "render {render}\nframes {min(a, b)}-{max(a, b)}\n", is_reported)
    }
    :cancel(render) => {
      _ = @tickets.swap_remove(render)
      put("r{render}.ticket", none, is_reported)
    }
    :damage(render) => {
      @tickets[render] = none
      put("r{render}.ticket", "render {render}\n", is_reported)
    }
    :land(frame, render) => {
      @frames[frame] = render
      put(frame_name(frame), frame_bytes(render), is_reported)
    }
    :land_untagged(frame) => {
      @frames[frame] = none
      put(frame_name(frame), " ".repeat(1000), is_reported)
    }
    :remove(frame) => {
      _ = @frames.swap_remove(frame)
      put(frame_name(frame), none, is_reported)
    }
    :catch_up => for frame in 7..=10 {
      @take_step(
        if @wanted(frame) is some(render) { :land(frame, render) } else { :remove(frame) },
        is_reported,
      )
    }
    :restart => {}
  }
}

test "whatever happens to tickets and frames, the notices come to agree with a model" (
  moves: Moves,
  is_owner: Bool,
) with scenarios {
  with_shot(() => {
    var folder = Folder {
      tickets: Map<Int, (Int, Int)?>.of_pairs([(1, (1, 9))]),
      frames: Map<Int, Int?>.of_pairs(List.filled_by(9, at => (at + 1, some(1)))),
    }

    if not is_owner { become_coordinator() }
    var reader = watch()
    for move in moves {
      // A ready notice is never given for a folder that isn't, however it came to be so.
      was_ready = folder.is_ready()
      if reader.is_told_ready_in(100ms * move.before) { expect was_ready }

      // One may already be on its way when the folder changes.
      folder.take_step(move.step, move.is_reported)
      expect not reader.is_told_ready_in(50ms) or was_ready
      if move.step is :restart {
        reader.process.signal(:kill)
        reader = start()
      }
    }

    if reader.is_told_ready_in(15s) { expect folder.is_ready() }
    for frame in 1..=10 {
      expect latest_list(reader.lines(), "redo").has(frame) == folder.needs_redo(frame)
    }

    expect (reader.standing_notice() is not none) == folder.is_ready()
    if reader.standing_notice() is some(frames) {
      for frame in 1..=10 {
        expect frames.has(frame) == (folder.wanted(frame) is not none)
      }
    }
  })
}

// A ticket's layers line, and the layers that it then covers. With none, the ticket is a problem.
table Scope  | line: Str              | parts: List<Part> {
  unsaid     | ""                     | [:beauty, :depth]
  both       | "layers depth, beauty" | [:beauty, :depth]
  beauty     | "layers beauty"        | [:beauty]
  depth      | "layers depth,depth"   | [:depth]
  misspelled | "layers beauty,dpeth"  | []
}

type Spot = Int where 4 <= it <= 6  // The layered shot's first ticket ends at 5.

type LayerStep =
  | issue(Relight, Scope, Spot, Spot)
  | cancel(Relight)
  | land(Part, Spot, Revision)
  | remove(Part, Spot)
  | catch_up(Part)  // Every frame of the layer lands from the render that it should.

data LayerMove { step: LayerStep, is_reported: Bool, before: Pause }
type LayerMoves = List<LayerMove> where it.size <= 10

// Each layer is modeled as a folder of its own, with its own files and the tickets that cover it.
fn take_layer_step(edit folders: List<Folder>, step: LayerStep, is_reported: Bool) {
  match step {
    :issue(render, scope, a, b) => {
      (first, last) = (min(a, b), max(a, b))
      for part in Part.all {
        edit tickets = folders[Int(part)].tickets
        _ = tickets.swap_remove(render)
        if scope.parts.has(part) { tickets[render] = (first, last) }
        if scope.parts.is_empty() { tickets[render] = none }
      }

      put("r{render}.ticket", "render {render}\nframes {first}-{last}\n{scope.line}", is_reported)
    }
    :cancel(render) => {
      for edit folder in folders { _ = folder.tickets.swap_remove(render) }
      put("r{render}.ticket", none, is_reported)
    }
    :land(part, frame, render) => {
      folders[Int(part)].frames[frame] = render
      put(frame_name(frame, part.name), frame_bytes(render, whole_size(part.name)), is_reported)
    }
    :remove(part, frame) => {
      _ = folders[Int(part)].frames.swap_remove(frame)
      put(frame_name(frame, part.name), none, is_reported)
    }
    :catch_up(part) => for frame in 4..=6 {
      wanted = folders[Int(part)].wanted(frame)
      take_layer_step(
        edit folders,
        if wanted is some(render) { :land(part, frame, render) } else { :remove(part, frame) },
        is_reported,
      )
    }
  }
}

test "whatever happens in each layer, the notices come to agree with a model" (
  moves: LayerMoves,
  is_owner: Bool,
  shows_shot_redo: Bool,
) with scenarios {
  with_layers(() => {
    var folders = List.filled(2, Folder {
      tickets: Map<Int, (Int, Int)?>.of_pairs([(1, (1, 5))]),
      frames: Map<Int, Int?>.of_pairs(List.filled_by(5, at => (at + 1, some(1)))),
    })

    if not is_owner { become_coordinator() }
    option = if shows_shot_redo { "--shot-redo" } else { "" }
    var reader = watch("{layered} {option}", ready: "1-5")
    for move in moves {
      was_ready = folders.all(folder => folder.is_ready())
      if reader.is_told_ready_in(100ms * move.before) { expect was_ready }
      take_layer_step(edit folders, move.step, move.is_reported)
      expect not reader.is_told_ready_in(50ms) or was_ready
    }

    _ = reader.after(15s)
    for part in Part.all {
      for frame in 1..=6 {
        expect latest_list(reader.lines(), "layer {part.name}: redo").has(frame)
          == folders[Int(part)].needs_redo(frame)
      }
    }

    expect (reader.latest("redo") is not none) == shows_shot_redo
    if shows_shot_redo {
      for frame in 1..=6 {
        expect latest_list(reader.lines(), "redo").has(frame)
          == folders.any(folder => folder.needs_redo(frame))
      }
    }

    waiting = Part.all.filter(part => not folders[Int(part)].is_ready()).map(part => part.name)
    expect (reader.latest("waiting") else "waiting none")
      == if waiting.is_empty() { "waiting none" } else { "waiting {waiting.join(",")}" }
    expect (reader.standing_notice() is not none) == waiting.is_empty()
    if reader.standing_notice() is some(frames) {
      for frame in 1..=6 {
        expect frames.has(frame) == folders.any(folder => folder.wanted(frame) is not none)
      }
    }
  })
}
