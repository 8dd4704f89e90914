// Helpers that several modules' tests share.
import ./layers { Layers }
import ./names { Naming, Pattern }
import ./ranges { FrameSet }
import ./tickets { Render, Ticket }

pub fn frame_set(text: Str) -> FrameSet { ranges.parse(text) else panic("not a list of frames") }

pub fn ticket(render: Render, frames: Str) -> Ticket {
  Ticket { render, frames: frame_set(frames) }
}

// With no names, it's a shot whose layers aren't named.
pub fn layers_of(list: Str) -> Layers {
  if list == "" { Layers.unnamed() } else { Layers.read(list) else panic("not a list of layers") }
}

pub fn naming_of(pattern: Str, list: Str = "") -> Naming {
  Naming(Pattern.read(pattern) else panic("not a pattern"), layers_of(list))
}
