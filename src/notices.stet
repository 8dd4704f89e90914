// The lines that coordinators read. Each is printed when what it says has changed.
import printf
import ./ranges { FrameSet }
import ./reports { Report }
import ./tickets { Render }
import ./tracking { Problem, Unconfirmed }

// All that can be said about a shot at one moment.
pub data Status {
  report: Report,
  stalled: FrameSet = FrameSet.new(),
  pending_tickets: List<Text> = [],
  unconfirmed: Unconfirmed = Unconfirmed {},
  problems: List<Problem> = [],
}

// The lists, in the order that they're printed. An empty one is left out until it has had something
// in it, unless it's always shown.
pub table Topic | is_always_shown: Bool {
  wanted        | true
  landed        | false
  pending       | false
  missing       | false
  outdated      | false
  suspect       | false
  writing       | false
  stalled       | false
  unticketed    | false
  unreadable    | false
  unconfirmed   | false
  redo          | true
}

pub type Listing =
  | frames(FrameSet)
  | by_render(Map<Render, FrameSet>)
  | names(List<Text>)
  | files(Unconfirmed)

pub type Notice = withdrawn | problem(Problem) | list(Topic, Listing) | ready(FrameSet)

pub fn Notice.text(self) -> Text {
  // Anyone can choose a file's name, and a line break in one mustn't forge a notice.
  printf.replace_control_chars(match self {
    :withdrawn => "withdrawn"
    :problem(problem) => "problem {problem.name}: {problem.reason}"
    :list(topic, listing) => "{topic.name} {listing.text()}"
    :ready(frames) => "ready {frames.text()}"
  })
}

// What has been said so far.
pub type Board {
  pub readonly ready: FrameSet? = none,  // The frames in the ready notice, while it stands.
  lists: Map<Topic, Listing> = Map(),
  problems: Set<Problem> = Set(),
}

pub fn Board.new() -> Board {
  claim result.ready is none and result.lists.is_empty() and result.problems.is_empty()

  Board {}
}

// Whether the notice is true of the status.
spec fn Status.bears_out(self, notice: Notice) -> Bool {
  match notice {
    :withdrawn => not @report.is_ready
    :problem(problem) => @problems.has(problem)
    :list(topic, listing) => listing == @list(topic)
    :ready(frames) => @report.is_ready and frames == @report.good
  }
}

// Whether a reader who was last told `shown` has the right list. One who has been told nothing
// takes it to be empty.
spec fn Status.agrees_with(self, topic: Topic, shown: Listing?) -> Bool {
  if shown is some(listing) {
    listing == @list(topic)
  } else {
    @list(topic).is_empty() and not topic.is_always_shown
  }
}

spec fn has_list(notices: [Notice], topic: Topic) -> Bool {
  any notice in notices { notice is :list(listed, _) and listed == topic }
}

// Returns the notices that bring a reader up to date.
pub fn Board.update(edit self, status: Status) -> List<Notice> {
  claim @ready == if status.report.is_ready { some(status.report.good) } else { none }
  claim result.has(:withdrawn) == (old @ready is not none and not status.report.is_ready)
  claim result.any(notice => notice is :ready(_))
    == (status.report.is_ready and old @ready != status.report.good)

  claim every notice in result { status.bears_out(notice) }

  // A problem is told just when it arises, whatever others there are.
  claim every problem: Problem {
    result.has(:problem(problem))
      == (status.problems.has(problem) and not (old @problems).has(problem))
  }

  claim every problem: Problem { @problems.has(problem) == status.problems.has(problem) }

  // Every list is right afterward, and the board records none that the reader wasn't given.
  claim every topic: Topic {
    status.agrees_with(topic, @lists.get(topic))
      and (has_list(result, topic) or @lists.get(topic) == (old @lists).get(topic))
  }

  // Nobody is sent to redo any frames but the report's, or left with an earlier list.
  claim every notice in result {
    if notice is :list(:redo, listing) { listing == :frames(status.report.redo) }
  }

  claim has_list(result, :redo) == ((old @lists).get(:redo) != :frames(status.report.redo))

  // A ready notice that rests on trust always comes with its warning.
  claim if result.any(notice => notice is :ready(_)) and not status.unconfirmed.is_empty() {
    has_list(result, :unconfirmed)
  }

  is_newly_ready = status.report.is_ready and @ready != status.report.good
  var notices = List<Notice>()
  if @ready is not none and not status.report.is_ready { notices.push(:withdrawn) }
  for problem in status.problems {
    if not @problems.has(problem) { notices.push(:problem(problem)) }
  }

  notices.append(@update_lists(status, is_newly_ready and not status.unconfirmed.is_empty()))
  if is_newly_ready { notices.push(:ready(status.report.good)) }
  @ready = if status.report.is_ready { status.report.good } else { none }
  @problems = Set.of(status.problems)
  notices
}

fn Board.update_lists(edit self, status: Status, repeats_warning: Bool) -> List<Notice> {
  claim every notice in result { notice is :list(_, _) and status.bears_out(notice) }
  claim every topic: Topic {
    has_list(result, topic) == (old self).is_news(status, topic, repeats_warning)
  }

  claim every topic: Topic {
    @lists.get(topic)
      == if has_list(result, topic) { some(status.list(topic)) } else { (old @lists).get(topic) }
  }

  topics = Topic.all.filter(topic => @is_news(status, topic, repeats_warning))
  for topic in topics { @lists[topic] = status.list(topic) }
  topics.map(topic => Notice.list(topic, status.list(topic)))
}

fn Board.is_news(self, status: Status, topic: Topic, repeats_warning: Bool) -> Bool {
  if topic is :unconfirmed and repeats_warning { return true }
  listing = status.list(topic)
  shown = @lists.get(topic) else return topic.is_always_shown or not listing.is_empty()
  listing != shown
}

fn Status.list(self, topic: Topic) -> Listing {
  match topic {
    :wanted => :by_render(@report.wanted)
    :landed => :by_render(@report.landed)
    :pending => :names(@pending_tickets)
    :missing => :frames(@report.missing)
    :outdated => :frames(@report.outdated)
    :suspect => :frames(@report.suspect)
    :writing => :frames(@report.writing)
    :stalled => :frames(@stalled)
    :unticketed => :frames(@report.unticketed)
    :unreadable => :frames(@report.unreadable)
    :unconfirmed => :files(@unconfirmed)
    :redo => :frames(@report.redo)
  }
}

fn Listing.is_empty(self) -> Bool {
  match self {
    :frames(frames) => frames.is_empty()
    :by_render(groups) => groups.is_empty()
    :names(names) => names.is_empty()
    :files(files) => files.is_empty()
  }
}

fn Listing.text(self) -> Text {
  if @is_empty() { return "none" }
  parts = match self {
    :frames(frames) => return frames.text()
    :by_render(groups) =>
      groups.keys().sorted().map(render => "render {render}: {groups[render].text()}")
    :names(names) => copy names
    :files(files) if files.frames.is_empty() => copy files.tickets
    :files(files) => [files.frames.text()] + files.tickets
  }

  parts.join("; ")
}
