// What's in a shot's folder at one moment, and the state of each of its frames.
import ./ranges { Frame, Range }
import ./sizes { SizeRule }
import ./tickets { Render, Ticket, is_covered, is_newest }

pub type FrameFile =
  | writing
  | unreadable
  | headerless  // It's finished, but doesn't name its render.
  | rendered(render: Render, size: Size)

pub data Shot {
  tickets: List<Ticket> = [],
  // A ticket is being written or can't be read, so it may ask for frames that `tickets` doesn't.
  has_pending_ticket: Bool = false,
  files: Map<Frame, FrameFile> = Map(),
  size_rule: SizeRule = SizeRule {},
}

pub type State =
  | outside  // It has neither a ticket nor a file.
  | good
  | missing
  | outdated
  | suspect
  | writing
  | unticketed  // No ticket covers it, or its render is newer than all that do.
  | unreadable

// Consecutive frames that are in one state, and are wanted from one render.
pub data Run { frames: Range, state: State, wanted: Render? }

pub spec fn Shot.is_missing(self, frame: Frame) -> Bool {
  is_covered(@tickets, frame) and not @files.has(frame)
}

pub spec fn Shot.is_outdated(self, frame: Frame) -> Bool {
  @files.get(frame) is some(:rendered(render, _))
    and any ticket in @tickets { ticket.frames.includes(frame) and ticket.render > render }
}

// Whether the frame is finished, and comes from the newest ticket that covers it.
pub spec fn Shot.is_current(self, frame: Frame) -> Bool {
  @files.get(frame) is some(:rendered(render, _)) and is_newest(@tickets, frame, render)
}

pub spec fn Shot.is_suspect(self, frame: Frame) -> Bool {
  match @files.get(frame) {
    some(:headerless) => is_covered(@tickets, frame)
    some(:rendered(_, size)) =>
      @is_current(frame) and @size_rule.condemns(@current_sizes(), frame, size)
    else => false
  }
}

pub spec fn Shot.is_unticketed(self, frame: Frame) -> Bool {
  match @files.get(frame) {
    none | some(:writing) => false
    some(:rendered(render, _)) => every ticket in @tickets {
      if ticket.frames.includes(frame) { ticket.render < render }
    }
    some(:unreadable | :headerless) => not is_covered(@tickets, frame)
  }
}

pub spec fn Shot.is_unreadable(self, frame: Frame) -> Bool {
  @files.get(frame) is some(:unreadable) and is_covered(@tickets, frame)
}

// What each state means.
pub spec fn Shot.is_in(self, frame: Frame, state: State) -> Bool {
  (state is :outside) == (not is_covered(@tickets, frame) and not @files.has(frame))
    and (state is :good) == (@is_current(frame) and not @is_suspect(frame))
    and (state is :missing) == @is_missing(frame)
    and (state is :outdated) == @is_outdated(frame)
    and (state is :suspect) == @is_suspect(frame)
    and (state is :writing) == (@files.get(frame) is some(:writing))
    and (state is :unticketed) == @is_unticketed(frame)
    and (state is :unreadable) == @is_unreadable(frame)
}

// Only current frames are compared. An older render may have had other settings, and a frame that's
// being written hasn't reached its size.
fn Shot.current_sizes(self) -> Map<Int, Size> {
  claim every frame, size in result {
    0 <= frame <= ranges.max_frame
      and @is_current(frame)
      and @files.get(frame) is some(:rendered(_, actual))
      and size == actual
  }

  claim every frame, _ in @files {
    if @is_current(frame) { result.has(frame) }
  }

  var current = Map<Int, Size>()
  for frame, file in @files {
    // This shows that the map never fills up, which a lemma about `is_suspect` needs.
    invariant current.size + _rest.size() <= @files.size

    if file is :rendered(render, size) and tickets.wanted_render(@tickets, frame) == render {
      current[frame] = size
    }
  }

  current
}

// The order of a shot's tickets and files plays no part in what's suspect.
pub proof fn is_suspect_in_both(a: Shot, b: Shot, frame: Frame) {
  require a.size_rule == b.size_rule
  require every other: Frame { a.files.get(other) == b.files.get(other) }
  require every ticket in a.tickets { b.tickets.has(ticket) }
  require every ticket in b.tickets { a.tickets.has(ticket) }
  claim a.is_suspect(frame) == b.is_suspect(frame)

  prove every other: Frame { a.is_current(other) == b.is_current(other) }
  prove every other: Int { a.current_sizes().get(other) == b.current_sizes().get(other) }
}

// Whether the current frames that are in the set are just the suspect ones.
spec fn Shot.agrees_with(self, undersized: Set<Int>) -> Bool {
  every frame: Frame {
    if @is_current(frame) { undersized.has(frame) == @is_suspect(frame) }
  }
}

fn Shot.undersized(self) -> Set<Int> {
  claim @agrees_with(result)

  @size_rule.undersized(@current_sizes())
}

fn Shot.state_of(self, frame: Frame, wanted: Render?, undersized: Set<Int>) -> State {
  proved require @agrees_with(undersized)
  proved require wanted == tickets.wanted_render(@tickets, frame)
  claim @is_in(frame, result)

  file = @files.get(frame) else return if wanted is none { :outside } else { :missing }
  if file is :writing { return :writing }
  newest = wanted else return :unticketed
  match file {
    :writing => :writing
    :unreadable => :unreadable
    :headerless => :suspect
    :rendered(render, _) if render < newest => :outdated
    :rendered(render, _) if render > newest => :unticketed
    :rendered(_, _) if undersized.has(frame) => :suspect
    :rendered(_, _) => :good
  }
}

// Whether all the run's frames are in the state that it says, are wanted from the render that it
// says, and have no file unless there's just one.
pub spec fn Shot.is_described_by(self, run: Run) -> Bool {
  every frame: Frame {
    if run.frames.has(frame) {
      @is_in(frame, run.state)
        and @is_wanted_from(frame, run.wanted)
        and (run.frames.first == run.frames.last or not @files.has(frame))
    }
  }
}

spec fn Shot.is_wanted_from(self, frame: Frame, wanted: Render?) -> Bool {
  if wanted is some(render) {
    is_newest(@tickets, frame, render)
  } else {
    not is_covered(@tickets, frame)
  }
}

pub spec fn is_listed(runs: [Run], frame: Frame) -> Bool {
  any run in runs { run.frames.has(frame) }
}

pub spec fn are_in_order(runs: [Run]) -> Bool {
  every i in 0..runs.size {
    every j in i + 1..runs.size { runs[i].frames.last < runs[j].frames.first }
  }
}

// Divides all the frame numbers into runs. A frame that has a file is a run by itself.
pub fn Shot.survey(self) -> List<Run> {
  claim every run in result { @is_described_by(run) }
  claim every frame: Frame { is_listed(result, frame) }
  claim are_in_order(result)

  edges = @edges()
  undersized = @undersized()
  var runs = List<Run>(), first: Edge = 0
  for at, edge in edges {
    invariant first == if at == 0 { 0 } else { edges[at - 1] }
    invariant every run in runs { @is_described_by(run) and run.frames.last < first }
    invariant every frame: Frame {
      if frame < first { is_listed(runs, frame) }
    }

    if edge == first { continue }

    prove every other in edges { other <= first or edge <= other }
    runs.push(@run_of(Range { first, last: edge - 1 }, undersized))
    first = edge
  }

  runs
}

fn Shot.run_of(self, frames: Range, undersized: Set<Int>) -> Run {
  proved require @agrees_with(undersized)
  proved require @has_no_edge_within(frames)
  claim result.frames == frames and @is_described_by(result)

  wanted = tickets.wanted_render(@tickets, frames.first)
  Run { frames, state: @state_of(frames.first, wanted, undersized), wanted }
}

// A number at which a file or a ticket's range begins, or just after one ends.
type Edge = Int where 0 <= it <= ranges.max_frame + 1

spec fn Shot.has_no_edge_within(self, frames: Range) -> Bool {
  (every frame, _ in @files { not splits(frames, frame) and not splits(frames, frame + 1) })
    and every ticket in @tickets {
      every range in ticket.frames.ranges {
        not splits(frames, range.first) and not splits(frames, range.last + 1)
      }
    }
}

spec fn splits(frames: Range, edge: Int) -> Bool { frames.first < edge <= frames.last }

fn Shot.edges(self) -> List<Edge> {
  claim result.is_sorted() and result.has(ranges.max_frame + 1)
  claim every frame, _ in @files { result.has(frame) and result.has(frame + 1) }
  claim every ticket in @tickets { has_edges_of(result, ticket.frames.ranges) }

  var edges: List<Edge> = [ranges.max_frame + 1]
  for frame, _ in @files { add_edges(edit edges, [Range { first: frame, last: frame }]) }
  for ticket in @tickets { add_edges(edit edges, ticket.frames.ranges) }

  edges.sort()
  edges
}

spec fn has_edges_of(edges: [Edge], spans: [Range]) -> Bool {
  every span in spans { edges.has(span.first) and edges.has(span.last + 1) }
}

fn add_edges(edit edges: List<Edge>, spans: [Range]) {
  claim has_edges_of(edges, spans)
  claim every edge in old edges { edges.has(edge) }

  for span in spans {
    edges.push(span.first)
    edges.push(span.last + 1)
  }
}
