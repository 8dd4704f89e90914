// Tickets, each of which says what frames a render will write.
import ./ranges { Frame, FrameSet }

// Renders are numbered, and a higher number is a newer render.
pub type Render = Int where 0 <= it <= 999_999_999_999_999_999

pub data Ticket { render: Render, frames: FrameSet }

pub table Problem | message: Str {
  not_text        | "it isn't UTF-8 text"
  unknown_line    | "each line has to begin with render, frames or #"
  repeated_line   | "it has two render lines or two frames lines"
  no_render       | "it needs a line such as: render 12"
  no_frames       | "it needs a line such as: frames 1001-1100"
}

pub fn parse_render(digits: Str) -> Render? { Render.of(try digits.parse_digits(10)) }

pub fn parse(contents: [u8]) -> Ticket {
  text = contents.utf8() else fail Problem.not_text
  var render: Render? = none, frames: FrameSet? = none
  for line in text.lines() {
    key = line.words().first() else continue
    if key.starts_with("#") { continue }
    value = line.trim().trim_prefix(key).trim()
    match key {
      "render" if render is none => render = parse_render(value) else fail Problem.no_render
      "frames" if frames is none => frames = ranges.parse(value) else fail Problem.no_frames
      "render" | "frames" => fail Problem.repeated_line
      else => fail Problem.unknown_line
    }
  }

  Ticket { render: render else fail Problem.no_render, frames: frames else fail Problem.no_frames }
}

pub spec fn is_covered(tickets: [Ticket], frame: Int) -> Bool {
  any ticket in tickets { ticket.frames.includes(frame) }
}

// Whether the newest ticket that covers the frame is for this render.
pub spec fn is_newest(tickets: [Ticket], frame: Int, render: Int) -> Bool {
  (any ticket in tickets { ticket.frames.includes(frame) and ticket.render == render })
    and every ticket in tickets {
      if ticket.frames.includes(frame) { ticket.render <= render }
    }
}

// Returns the render that the frame should come from, or none if no ticket covers it.
pub fn wanted_render(tickets: [Ticket], frame: Frame) -> Render? {
  claim (result is not none) == is_covered(tickets, frame)
  claim if result is some(render) { is_newest(tickets, frame, render) }

  var newest: Render? = none
  for ticket in tickets {
    if newest is some(render) and render >= ticket.render { continue }
    if ticket.frames.has(frame) { newest = ticket.render }
  }

  newest
}
