// Finds the ranges of unfinished frames that nobody seems to be working on.
import ./layers { Layer }
import ./names { Role }
import ./ranges { Frame, FrameSet, Range }
import ./tickets { Render }
import ./tracking { Contents }

// When each of one layer's frames, and each render's ticket, last changed.
pub type Activity {
  pub readonly layer: Layer,
  frames: Map<Frame, MonotonicTime> = Map(),
  renders: Map<Render, MonotonicTime> = Map(),
}

pub fn Activity.new(layer: Layer) -> Activity {
  claim result.layer == layer and result.frames.is_empty() and result.renders.is_empty()

  Activity { layer }
}

spec fn later(known: MonotonicTime?, time: MonotonicTime) -> MonotonicTime? {
  if known is some(earlier) and earlier > time { earlier } else { time }
}

pub fn Activity.note(edit self, role: Role, contents: Contents, time: MonotonicTime) {
  claim @layer == old @layer
  claim every frame: Frame {
    @frames.get(frame)
      == if role == :frame(@layer, frame) or role == :draft(@layer, frame) {
        later((old @frames).get(frame), time)
      } else {
        (old @frames).get(frame)
      }
  }

  claim every render: Render {
    @renders.get(render)
      == if role is :ticket
          and contents is :ticket(ticket)
          and ticket.applies_to(@layer)
          and ticket.render == render {
            later((old @renders).get(render), time)
          } else {
            (old @renders).get(render)
          }
  }

  match role {
    :frame(layer, frame) | :draft(layer, frame) => if layer == @layer {
      keep_latest(edit @frames.get_or_insert(frame, time), time)
    }
    :ticket => if contents is :ticket(ticket) and ticket.applies_to(@layer) {
      keep_latest(edit @renders.get_or_insert(ticket.render, time), time)
    }
  }
}

fn keep_latest(edit latest: MonotonicTime, time: MonotonicTime) { latest = max(latest, time) }

// A range has stalled if its ticket, its frames and the frame on each side of it are all unchanged
// after `since`. The frames beside it count because a machine works its way into a range from
// there.
spec fn Activity.has_stalled(self, render: Render, range: Range, since: MonotonicTime) -> Bool {
  not (@renders.get(render) is some(issued) and issued > since)
    and every frame, changed in @frames {
      if range.first - 1 <= frame <= range.last + 1 { changed <= since }
    }
}

pub fn Activity.stalled(self, unfinished: Map<Render, FrameSet>, since: MonotonicTime) -> FrameSet {
  claim every frame: Frame {
    result.includes(frame) == any render, frames in unfinished {
      any range in frames.ranges { range.has(frame) and @has_stalled(render, range, since) }
    }
  }

  // Nobody is sent to chase a frame that has been delivered, or that a machine is working on.
  claim every frame: Frame {
    if result.includes(frame) {
      (any _, frames in unfinished { frames.includes(frame) })
        and not (@frames.get(frame) is some(changed) and changed > since)
    }
  }

  active = @active_frames(since)
  var stalled = List<Range>()
  for render, frames in unfinished {
    invariant every range in stalled {
      any its_render, its_frames in unfinished {
        its_frames.ranges.has(range) and @has_stalled(its_render, range, since)
      }
    }

    invariant every done, its_frames in unfinished {
      every range in its_frames.ranges {
        if not _rest.has(done) and @has_stalled(done, range, since) { stalled.has(range) }
      }
    }

    if @renders.get(render) is some(issued) and issued > since { continue }
    quiet = frames.ranges.filter(range => not has_any_near(active, range))
    prove every range in frames.ranges { quiet.has(range) == @has_stalled(render, range, since) }
    stalled.append(quiet)
  }

  FrameSet.of(stalled)
}

fn Activity.active_frames(self, since: MonotonicTime) -> List<Frame> {
  claim result.is_sorted()
  claim every frame: Frame {
    result.has(frame) == (@frames.get(frame) is some(changed) and changed > since)
  }

  @frames.filter_map((frame, changed) => if changed > since { frame } else { none }).sorted()
}

// Whether one of the frames is in the range or next to it.
fn has_any_near(frames: [Frame], range: Range) -> Bool {
  proved require frames.is_sorted()
  claim result == any frame in frames { range.first - 1 <= frame <= range.last + 1 }

  nearest = frames.get(frames.partition_point(frame => frame < range.first - 1))
  nearest is some(frame) and frame <= range.last + 1
}
