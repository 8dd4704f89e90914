// Finds the ranges of awaited frames that nobody seems to be working on.
import ./layers { Layer }
import ./looks { Contents }
import ./names { Role }
import ./ranges { Frame, FrameSet, Range }
import ./tickets { Render, Ticket }

// The frames that a ticket covered before a change to it, or after.
data TicketChange { frames: FrameSet, time: MonotonicTime }

// When each of one layer's frames and tickets last changed.
pub type Activity {
  pub readonly layer: Layer,
  frames: Map<Frame, MonotonicTime> = Map(),
  // By the ticket's name, and the render that it names after the change. While a ticket is being
  // rewritten for another render, its earlier text still stands, so that render's time has to stay.
  tickets: Map<(Text, Render), TicketChange> = Map(),
}

pub fn Activity.new(layer: Layer) -> Activity {
  claim result.layer == layer and result.frames.is_empty() and result.tickets.is_empty()

  Activity { layer }
}

spec fn later(known: MonotonicTime?, time: MonotonicTime) -> MonotonicTime? {
  if known is some(earlier) and earlier > time { earlier } else { time }
}

// Records a change to a file. If it's a ticket, `before` is its text that still stands.
pub fn Activity.note(
  edit self,
  name: Str,
  role: Role,
  before: Ticket?,
  contents: Contents,
  time: MonotonicTime,
) {
  claim @layer == old @layer
  claim every frame: Frame {
    @frames.get(frame)
      == if role == :frame(@layer, frame) or role == :draft(@layer, frame) {
        later((old @frames).get(frame), time)
      } else {
        (old @frames).get(frame)
      }
  }

  claim every other: Text, render: Render {
    if role is :ticket
        and contents is :ticket(ticket)
        and ticket.applies_to(@layer)
        and other == name
        and render == ticket.render {
      @tickets.get((other, render)) is some(change) and change.time == time and every frame: Frame {
        change.frames.includes(frame)
          == (ticket.frames.includes(frame)
            or (before is some(earlier)
              and earlier.applies_to(@layer)
              and earlier.frames.includes(frame)))
      }
    } else {
      @tickets.get((other, render)) == (old @tickets).get((other, render))
    }
  }

  match role {
    :frame(layer, frame) | :draft(layer, frame) => if layer == @layer {
      keep_latest(edit @frames.get_or_insert(frame, time), time)
    }
    :ticket => if contents is :ticket(ticket) and ticket.applies_to(@layer) {
      covered_before = if before is some(earlier) and earlier.applies_to(@layer) {
        earlier.frames
      } else {
        FrameSet.new()
      }

      frames = FrameSet.union([ticket.frames, covered_before])
      @tickets[(name, ticket.render)] = TicketChange { frames, time }
    }
  }
}

fn keep_latest(edit latest: MonotonicTime, time: MonotonicTime) { latest = max(latest, time) }

// Whether the range's frames, and the frame on each side of it, are all unchanged after `since`.
// The frames beside it count because a machine works its way into a range from there.
spec fn Activity.is_idle(self, range: Range, since: MonotonicTime) -> Bool {
  every frame, changed in @frames {
    if range.first - 1 <= frame <= range.last + 1 { changed <= since }
  }
}

// Whether one of the render's tickets has changed after `since`, and covered the frame then.
spec fn Activity.is_reissued(self, render: Render?, frame: Frame, since: MonotonicTime) -> Bool {
  any key, change in @tickets {
    key.1 == render and change.time > since and change.frames.includes(frame)
  }
}

// Whether `part` is as much of the range as one of the render's tickets asks for in one stretch.
spec fn is_ticket_part(part: Range, range: Range, render: Render?, tickets: [Ticket]) -> Bool {
  any ticket in tickets {
    ticket.render == render and any span in ticket.frames.ranges {
      part.first == max(span.first, range.first) and part.last == min(span.last, range.last)
    }
  }
}

// A range stalls if it's idle and none of its frames has been reissued. Failing that, one ticket's
// part of it may, so a new chunk that runs on from a dead one doesn't hide it.
spec fn Activity.has_stalled(
  self,
  part: Range,
  range: Range,
  render: Render?,
  tickets: [Ticket],
  since: MonotonicTime,
) -> Bool {
  @is_idle(range, since)
    and (part == range or is_ticket_part(part, range, render, tickets))
    and every frame: Frame {
      if part.has(frame) { not @is_reissued(render, frame, since) }
    }
}

// `awaited` is the report's. Its frames that no ticket covers are under none, so no ticket is
// theirs, and none can put off their stalls.
pub fn Activity.stalled(
  self,
  awaited: Map<Render?, FrameSet>,
  tickets: [Ticket],
  since: MonotonicTime,
) -> FrameSet {
  claim every frame: Frame {
    result.includes(frame) == any render, frames in awaited {
      any range in frames.ranges {
        any part: Range {
          part.has(frame) and @has_stalled(part, range, render, tickets, since)
        }
      }
    }
  }

  // Nobody is sent to chase a frame that has been delivered, or that a machine is working on.
  claim every frame: Frame {
    if result.includes(frame) {
      (any _, frames in awaited { frames.includes(frame) })
        and not (@frames.get(frame) is some(changed) and changed > since)
    }
  }

  // No dead machine is hidden by a ticket for other frames.
  claim every _, frames in awaited {
    every range in frames.ranges {
      every frame: Frame {
        not (range.has(frame) and @is_idle(range, since))
          or result.includes(frame)
          or any _, change in @tickets { change.time > since and change.frames.has_any_of(range) }
      }
    }
  }

  active = @active_frames(since)
  var stalled = List<Range>()
  for render, frames in awaited {
    invariant every part in stalled {
      any its_render, its_frames in awaited {
        any range in its_frames.ranges { @has_stalled(part, range, its_render, tickets, since) }
      }
    }

    invariant every done, its_frames in awaited {
      every range in its_frames.ranges {
        every part: Range {
          if not _rest.has(done) and @has_stalled(part, range, done, tickets, since) {
            stalled.has(part) or stalled.has(range)
          }
        }
      }
    }

    stalled.append(@stalls_of_render(@idle_ranges(frames, active, since), render, tickets, since))
  }

  FrameSet.of(stalled)
}

fn Activity.idle_ranges(
  self,
  frames: FrameSet,
  active: [Frame],
  since: MonotonicTime,
) -> List<Range> {
  proved require active == @active_frames(since)
  claim every range: Range {
    result.has(range) == (frames.ranges.has(range) and @is_idle(range, since))
  }

  frames.ranges.filter(range => not has_any_near(active, range))
}

// Returns what has stalled of the idle ranges that are wanted from one render.
fn Activity.stalls_of_render(
  self,
  idle: [Range],
  render: Render?,
  tickets: [Ticket],
  since: MonotonicTime,
) -> List<Range> {
  proved require every range in idle { @is_idle(range, since) }
  claim every part in result {
    any range in idle { @has_stalled(part, range, render, tickets, since) }
  }

  claim every range in idle {
    every part: Range {
      if @has_stalled(part, range, render, tickets, since) { result.has(part) or result.has(range) }
    }
  }

  reissued = @reissued(render, since)
  var parts = List<Range>()
  for range in idle {
    parts.append(stalls_in_range(reissued, range, render, tickets))
  }

  parts
}

// Returns the frames of the render's tickets that have changed after `since`.
fn Activity.reissued(self, render: Render?, since: MonotonicTime) -> FrameSet {
  claim every frame: Frame { result.includes(frame) == @is_reissued(render, frame, since) }

  FrameSet.union(@tickets.filter_map((key, change) => {
    if key.1 == render and change.time > since { copy change.frames } else { none }
  }))
}

// Returns what has stalled of one idle range. That's all of it if it has no reissued frame, and
// otherwise the tickets' parts of it that have none.
fn stalls_in_range(
  reissued: FrameSet,
  range: Range,
  render: Render?,
  tickets: [Ticket],
) -> List<Range> {
  claim every part: Range {
    result.has(part)
      == if reissued.has_any_of(range) {
        is_ticket_part(part, range, render, tickets) and not reissued.has_any_of(part)
      } else {
        part == range
      }
  }

  // Nearly every range is one of these two, and needs no search through the tickets.
  fresh = reissued.overlapping(range).first() else return [range]
  if fresh.first <= range.first and range.last <= fresh.last { return [] }

  split_by_ticket(range, render, tickets).filter(part => reissued.overlapping(part).is_empty())
}

// Returns each stretch of the range that one of the render's tickets asks for. They may overlap.
fn split_by_ticket(range: Range, render: Render?, tickets: [Ticket]) -> List<Range> {
  claim every part: Range {
    result.has(part) == is_ticket_part(part, range, render, tickets)
  }

  var parts = List<Range>()
  for ticket in tickets {
    if ticket.render == render {
      parts.append(ticket.frames.overlapping(range).map(span => span.cut_to(range)))
    }
  }

  parts
}

fn Activity.active_frames(self, since: MonotonicTime) -> List<Frame> {
  claim result.is_sorted()
  claim every frame: Frame {
    result.has(frame) == (@frames.get(frame) is some(changed) and changed > since)
  }

  @frames.filter_map((frame, changed) => if changed > since { frame } else { none }).sorted()
}

// Whether one of the frames is in the range or next to it.
fn has_any_near(frames: [Frame], range: Range) -> Bool {
  proved require frames.is_sorted()
  claim result == any frame in frames { range.first - 1 <= frame <= range.last + 1 }

  nearest = frames.get(frames.partition_point(frame => frame < range.first - 1))
  nearest is some(frame) and frame <= range.last + 1
}
