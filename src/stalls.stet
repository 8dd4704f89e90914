// Finds the ranges of unfinished frames that nobody seems to be working on.
import ./names { Role }
import ./ranges { Frame, FrameSet, Range }
import ./tickets { Render }
import ./tracking { Contents }

// When each frame, and each render's ticket, last changed.
pub type Activity {
  frames: Map<Frame, MonotonicTime> = Map(),
  renders: Map<Render, MonotonicTime> = Map(),
}

pub fn Activity.new() -> Activity { Activity {} }

pub fn Activity.note(edit self, role: Role, contents: Contents, time: MonotonicTime) {
  match role {
    :frame(frame) | :draft(frame) => keep_latest(edit @frames.get_or_insert(frame, time), time)
    :ticket => if contents is :ticket(ticket) {
      keep_latest(edit @renders.get_or_insert(ticket.render, time), time)
    }
  }
}

fn keep_latest(edit latest: MonotonicTime, time: MonotonicTime) { latest = max(latest, time) }

// A range has stalled if its ticket, its frames and the frame on each side of it are all unchanged
// after `since`. The frames beside it count because a machine works its way into a range from
// there.
pub fn Activity.stalled(self, unfinished: Map<Render, FrameSet>, since: MonotonicTime) -> FrameSet {
  active = @frames.keys().filter(frame => @frames[frame] > since).sorted()
  var stalled = List<Range>()
  for render, frames in unfinished {
    if @renders.get(render) is some(issued) and issued > since { continue }
    for range in frames.ranges {
      nearest = active.get(active.partition_point(frame => frame < range.first - 1))
      if not (nearest is some(frame) and frame <= range.last + 1) { stalled.push(range) }
    }
  }

  FrameSet.of(stalled)
}
