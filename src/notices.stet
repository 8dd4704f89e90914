// The lines that coordinators read. Each is printed when what it says has changed.
import printf
import ./ranges { FrameSet }
import ./reports { Report }
import ./tickets { Render }
import ./tracking { Problem, Unconfirmed }

// All that can be said about a shot at one moment.
pub data Status {
  report: Report,
  stalled: FrameSet = FrameSet.new(),
  pending_tickets: List<Text> = [],
  unconfirmed: Unconfirmed = Unconfirmed {},
  problems: List<Problem> = [],
}

// The lists, in the order that they're printed. An empty one is left out until it has had something
// in it, unless it's always shown.
table Topic   | is_always_shown: Bool {
  wanted      | true
  landed      | false
  pending     | false
  missing     | false
  outdated    | false
  suspect     | false
  writing     | false
  stalled     | false
  unticketed  | false
  unreadable  | false
  unconfirmed | false
  redo        | true
}

pub type Notice = withdrawn | detail(Text) | ready(FrameSet)

pub fn Notice.text(self) -> Text {
  match self {
    :withdrawn => "withdrawn"
    // Anyone can choose a file's name, and a line break in one mustn't forge a notice.
    :detail(line) => printf.replace_control_chars(line)
    :ready(frames) => "ready {frames.text()}"
  }
}

// What has been said so far.
pub type Board {
  pub readonly ready: FrameSet? = none,  // The frames in the ready notice, while it stands.
  lists: Map<Topic, Text> = Map(),
  problems: Set<Problem> = Set(),
}

pub fn Board.new() -> Board { Board {} }

// Returns the notices that bring a reader up to date.
pub fn Board.update(edit self, status: Status) -> List<Notice> {
  claim (@ready is not none) == status.report.is_ready
  claim result.has(:withdrawn) == (old @ready is not none and not status.report.is_ready)
  claim result.any(notice => notice is :ready(_))
    == (status.report.is_ready and old @ready != status.report.good)

  was_ready = copy @ready

  // A ready notice that rests on trust always comes with its warning.
  if status.report.is_ready
      and was_ready != status.report.good
      and not status.unconfirmed.is_empty() {
    _ = @lists.swap_remove(:unconfirmed)
  }

  var notices = @changed_details(status).map(line => Notice.detail(line))
  if status.report.is_ready {
    if was_ready != status.report.good { notices.push(:ready(status.report.good)) }
    @ready = status.report.good
  } else {
    if was_ready is not none { notices.insert(0, :withdrawn) }
    @ready = none
  }

  notices
}

fn Board.changed_details(edit self, status: Status) -> List<Text> {
  var lines = List<Text>()
  for problem in status.problems {
    if not @problems.has(problem) { lines.push("problem {problem.name}: {problem.reason}") }
  }

  @problems = Set.of(status.problems)
  for topic in Topic.all {
    list = status.list(topic)
    is_news = if @lists.get(topic) is some(shown) {
      list != shown
    } else {
      topic.is_always_shown or list != "none"
    }

    if is_news {
      lines.push("{topic.name} {list}")
      @lists[topic] = list
    }
  }

  lines
}

fn Status.list(self, topic: Topic) -> Text {
  match topic {
    :wanted => by_render(@report.wanted)
    :landed => by_render(@report.landed)
    :pending => joined(@pending_tickets)
    :missing => @report.missing.text()
    :outdated => @report.outdated.text()
    :suspect => @report.suspect.text()
    :writing => @report.writing.text()
    :stalled => @stalled.text()
    :unticketed => @report.unticketed.text()
    :unreadable => @report.unreadable.text()
    :unconfirmed => {
      frames = @unconfirmed.frames
      joined(
        if frames.is_empty() {
          @unconfirmed.tickets
        } else {
          [frames.text()] + @unconfirmed.tickets
        }
      )
    }
    :redo => @report.redo.text()
  }
}

fn by_render(groups: Map<Render, FrameSet>) -> Text {
  joined(groups.keys().sorted().map(render => "render {render}: {groups[render].text()}"))
}

fn joined(parts: [Text]) -> Text {
  if parts.is_empty() { "none" } else { parts.join("; ") }
}
