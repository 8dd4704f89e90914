// Tickets, each of which says what frames a render will write.
import ./layers { Layer, Layers }
import ./ranges { Frame, FrameSet }

// Renders are numbered, and a higher number is a newer render.
pub type Render = Int where 0 <= it <= 999_999_999_999_999_999

pub data Ticket {
  render: Render,
  frames: FrameSet,
  layers: List<Layer>? = none,  // It's none if the ticket has no layers line.
}

pub fn Ticket.applies_to(self, layer: Layer) -> Bool {
  claim result == (@layers is none or (@layers is some(named) and named.has(layer)))

  named = @layers else return true
  named.has(layer)
}

pub table Problem          | message: Str {
  not_text                 | "it isn't UTF-8 text"
  unknown_line             | "each line has to begin with render, frames or #"
  unknown_line_with_layers | "each line has to begin with render, frames, layers or #"
  repeated_line            | "it has two render lines or two frames lines"
  no_render                | "it needs a line such as: render 12"
  no_frames                | "it needs a line such as: frames 1001-1100"
  repeated_layers          | "it has two layers lines"
  empty_layers             | "its layers line needs names, such as: layers beauty, depth"
}

pub data UnlistedLayers { names: List<Text> }

pub fn UnlistedLayers.message(self) -> Text { "--layers doesn't list {@names.join(", ")}" }

pub fn parse_render(digits: Str) -> Render? { Render.of(try digits.parse_digits(10)) }

pub fn parse(contents: [u8], listed: Layers) -> Ticket {
  text = contents.utf8() else fail Problem.not_text
  var render: Render? = none, frames: FrameSet? = none, layers: List<Layer>? = none
  for line in text.lines() {
    key = line.words().first() else continue
    if key.starts_with("#") { continue }
    value = line.trim().trim_prefix(key).trim()
    match key {
      "render" if render is none => render = parse_render(value) else fail Problem.no_render
      "frames" if frames is none => frames = ranges.parse(value) else fail Problem.no_frames
      "render" | "frames" => fail Problem.repeated_line
      _ if not listed.are_named() => fail Problem.unknown_line
      "layers" if layers is none => layers = parse_layers(value, listed)
      "layers" => fail Problem.repeated_layers
      else => fail Problem.unknown_line_with_layers
    }
  }

  Ticket {
    render: render else fail Problem.no_render,
    frames: frames else fail Problem.no_frames,
    layers,
  }
}

// An unlisted name can't just be skipped, or a typing slip would let a layer's old frames pass.
fn parse_layers(text: Str, listed: Layers) -> List<Layer> {
  var layers = List<Layer>(), unlisted = Set<Text>()
  for part in text.split(',') {
    name = part.trim()
    if name.is_empty() { fail Problem.empty_layers }
    if listed.find(name) is some(layer) { layers.push_unique(layer) } else { unlisted.add(name) }
  }

  if not unlisted.is_empty() { fail UnlistedLayers { names: unlisted.keys() } }
  layers
}

pub spec fn is_covered(tickets: [Ticket], frame: Int) -> Bool {
  any ticket in tickets { ticket.frames.includes(frame) }
}

// Whether the newest ticket that covers the frame is for this render.
pub spec fn is_newest(tickets: [Ticket], frame: Int, render: Int) -> Bool {
  (any ticket in tickets { ticket.frames.includes(frame) and ticket.render == render })
    and every ticket in tickets {
      if ticket.frames.includes(frame) { ticket.render <= render }
    }
}

// Returns the render that the frame should come from, or none if no ticket covers it.
pub fn wanted_render(tickets: [Ticket], frame: Frame) -> Render? {
  claim (result is not none) == is_covered(tickets, frame)
  claim if result is some(render) { is_newest(tickets, frame, render) }

  var newest: Render? = none
  for ticket in tickets {
    if newest is some(render) and render >= ticket.render { continue }
    if ticket.frames.has(frame) { newest = ticket.render }
  }

  newest
}
