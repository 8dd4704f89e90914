// Helpers that several modules' tests share.
import ./ranges { FrameSet }
import ./tickets { Render, Ticket }

pub fn frame_set(text: Str) -> FrameSet { ranges.parse(text) else panic("not a list of frames") }

pub fn ticket(render: Render, frames: Str) -> Ticket {
  Ticket { render, frames: frame_set(frames) }
}
