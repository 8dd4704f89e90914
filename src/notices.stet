// The lines that coordinators read. Each is printed when what it says has changed.
import printf
import ./findings { Problem }
import ./layers { Layer, Layers }
import ./ranges { Frame, FrameSet }
import ./statuses { LayerStatus, Status }
import ./tickets { Render }

// A layer's lists, in the order that they're printed. An empty list is left out until it has had
// something in it, unless it's always shown.
pub table Topic | is_always_shown: Bool {
  wanted        | true
  landed        | false
  missing       | false
  outdated      | false
  suspect       | false
  writing       | false
  stalled       | false
  unticketed    | false
  unreadable    | false
  unconfirmed   | false
  redo          | true
}

// Which list a line gives: one of the whole shot's, or one of a layer's.
pub type Heading = pending | unconfirmed | redo | waiting | layer(Layer, Topic)

pub type Listing =
  | frames(FrameSet)
  | by_render(Map<Render, FrameSet>)
  | names(List<Text>)
  | files(frames: FrameSet, tickets: List<Text>)
  | layers(List<Layer>)

pub type Notice = withdrawn | problem(Problem) | list(Heading, Listing) | ready(FrameSet)

pub fn Notice.text(self, layers: Layers) -> Text {
  // Anyone can choose a file's name, and a line break in one mustn't forge a notice.
  printf.replace_control_chars(match self {
    :withdrawn => "withdrawn"
    :problem(problem) => "problem {problem.name}: {problem.reason}"
    :list(heading, listing) => "{heading.text(layers)} {listing.text(layers)}"
    :ready(frames) => "ready {frames.text()}"
  })
}

// What has been said so far.
pub type Board {
  pub readonly ready: FrameSet? = none,  // The frames in the ready notice, while it stands.
  lists: Map<Heading, Listing> = Map(),
  problems: Set<Problem> = Set(),
}

pub fn Board.new() -> Board {
  claim result.ready is none and result.lists.is_empty() and result.problems.is_empty()

  Board {}
}

// Whether the shot has this list. Without named layers, its one layer has the unconfirmed tickets.
spec fn has_heading(status: Status, heading: Heading) -> Bool {
  match heading {
    :pending => true
    :unconfirmed | :waiting => status.layers.are_named()
    :redo => status.layers.are_named() and status.shows_shot_redo
    :layer(layer, _) => layer < status.by_layer.size
  }
}

// Whether the notice is true of the status.
spec fn bears_out(status: Status, notice: Notice) -> Bool {
  match notice {
    :withdrawn => status.ready() is none
    :problem(problem) => status.problems.has(problem)
    :list(heading, listing) =>
      has_heading(status, heading) and listing == listing_of(status, heading)
    :ready(frames) => status.ready() == frames
  }
}

// Whether a reader who was last told `shown` has the right list. One who has been told nothing
// takes it to be empty.
spec fn agrees_with(status: Status, heading: Heading, shown: Listing?) -> Bool {
  not has_heading(status, heading)
    or if shown is some(listing) {
      listing == listing_of(status, heading)
    } else {
      listing_of(status, heading).is_empty() and not heading.is_always_shown()
    }
}

spec fn has_list(notices: [Notice], heading: Heading) -> Bool {
  any notice in notices { notice is :list(listed, _) and listed == heading }
}

// Returns the notices that bring a reader up to date.
pub fn Board.update(edit self, status: Status) -> List<Notice> {
  claim @ready == status.ready()
  claim result.has(:withdrawn) == (old @ready is not none and status.ready() is none)
  claim result.any(notice => notice is :ready(_))
    == (status.ready() is not none and old @ready != status.ready())

  claim every notice in result { bears_out(status, notice) }

  // No script is set going while one layer isn't ready, and no earlier notice stands meanwhile.
  claim every layer in status.by_layer {
    if not layer.report.is_ready {
      not result.any(notice => notice is :ready(_))
        and (old @ready is none or result.has(:withdrawn))
    }
  }

  // A problem is told just when it arises, whatever others there are.
  claim every problem: Problem {
    result.has(:problem(problem))
      == (status.problems.has(problem) and not (old @problems).has(problem))
  }

  claim every problem: Problem { @problems.has(problem) == status.problems.has(problem) }

  // Every list is right afterward, and the board records none that the reader wasn't given.
  claim every heading: Heading {
    agrees_with(status, heading, @lists.get(heading))
      and (has_list(result, heading) or @lists.get(heading) == (old @lists).get(heading))
  }

  // Nobody is sent to redo any frames but those in the layer's report, or left with an earlier
  // list.
  claim every notice in result {
    if notice is :list(:layer(layer, :redo), listing) {
      layer < status.by_layer.size and listing == :frames(status.by_layer[layer].report.redo)
    }
  }

  claim every layer in 0..status.by_layer.size {
    has_list(result, :layer(layer, :redo))
      == ((old @lists).get(:layer(layer, :redo)) != :frames(status.by_layer[layer].report.redo))
  }

  // The shot's redo line comes just when it's asked for, and is the first or has changed.
  claim has_list(result, :redo)
    == (status.shows_shot_redo
      and status.layers.are_named()
      and (old @lists).get(:redo) != :frames(status.shot_redo()))

  // No job is sent to a frame that no layer needs redone, or that a machine is writing in any
  // layer.
  claim every notice in result {
    if notice is :list(:redo, listing) {
      listing is :frames(frames) and every frame: Frame {
        if frames.includes(frame) {
          (any layer in status.by_layer { layer.report.redo.includes(frame) })
            and every layer in status.by_layer { not layer.report.writing.includes(frame) }
        }
      }
    }
  }

  claim every notice in result {
    if notice is :list(:waiting, listing) {
      listing is :layers(waiting) and every layer: Layer {
        waiting.has(layer)
          == (layer < status.by_layer.size and not status.by_layer[layer].report.is_ready)
      }
    }
  }

  // A ready notice that rests on trust always comes with its warnings.
  claim if result.any(notice => notice is :ready(_)) {
    every layer in 0..status.by_layer.size {
      status.by_layer[layer].unconfirmed.is_empty() or has_list(result, :layer(layer, :unconfirmed))
    }
  }

  claim if result.any(notice => notice is :ready(_)) and not status.unconfirmed_tickets.is_empty() {
    has_list(result, if status.layers.are_named() { :unconfirmed } else { :layer(0, :unconfirmed) })
  }

  ready = status.ready()
  is_newly_ready = ready is not none and @ready != ready
  var notices = List<Notice>()
  if @ready is not none and ready is none { notices.push(:withdrawn) }
  for problem in status.problems {
    if not @problems.has(problem) { notices.push(:problem(problem)) }
  }

  notices.append(@update_lists(status, is_newly_ready))
  if is_newly_ready and ready is some(frames) { notices.push(:ready(frames)) }
  @ready = ready
  @problems = Set.of(status.problems)
  notices
}

// Asking for the shot's redo line changes neither whether the shot is ready nor any other list.
pub proof fn shot_redo_changes_nothing_else(status: Status, heading: Heading) {
  require heading is not :redo, has_heading(status, heading)

  spec flipped = Status { ..status, shows_shot_redo: not status.shows_shot_redo }
  claim flipped.ready() == status.ready()
  claim has_heading(flipped, heading)
    and listing_of(flipped, heading) == listing_of(status, heading)
}

fn Board.update_lists(edit self, status: Status, repeats_warnings: Bool) -> List<Notice> {
  claim every notice in result { notice is :list(_, _) and bears_out(status, notice) }
  claim every heading: Heading {
    has_list(result, heading)
      == (has_heading(status, heading) and (old self).is_news(status, heading, repeats_warnings))
  }

  claim every heading: Heading {
    @lists.get(heading)
      == if has_list(result, heading) {
        some(listing_of(status, heading))
      } else {
        (old @lists).get(heading)
      }
  }

  headings = headings_of(status).filter(heading => @is_news(status, heading, repeats_warnings))
  for heading in headings { @lists[heading] = listing_of(status, heading) }
  headings.map(heading => Notice.list(heading, listing_of(status, heading)))
}

fn Board.is_news(self, status: Status, heading: Heading, repeats_warnings: Bool) -> Bool {
  listing = listing_of(status, heading)
  is_warning = heading is :unconfirmed | :layer(_, :unconfirmed) and not listing.is_empty()
  if is_warning and repeats_warnings { return true }
  shown = @lists.get(heading) else return heading.is_always_shown() or not listing.is_empty()
  listing != shown
}

// Returns the shot's lists in the order that they're printed.
fn headings_of(status: Status) -> List<Heading> {
  claim every heading: Heading { result.has(heading) == has_heading(status, heading) }

  var headings = List<Heading>()
  for layer in 0..status.by_layer.size {
    headings.append(Topic.all.map(topic => Heading.layer(layer, topic)))
  }

  if status.layers.are_named() {
    if status.shows_shot_redo { headings.push(:redo) }
    headings = [:pending, :unconfirmed] + headings + [:waiting]
  } else {
    headings.insert(Int(Topic.missing), :pending)
  }

  headings
}

fn listing_of(status: Status, heading: Heading) -> Listing {
  match heading {
    :pending => :names(status.pending_tickets)
    :unconfirmed => :names(status.unconfirmed_tickets)
    :redo => :frames(status.shot_redo())
    :waiting => :layers(status.waiting())
    :layer(layer, :unconfirmed) if not status.layers.are_named() =>
      :files(status.by_layer[layer].unconfirmed, status.unconfirmed_tickets)
    :layer(layer, topic) => layer_listing(status.by_layer[layer], topic)
  }
}

fn layer_listing(layer: LayerStatus, topic: Topic) -> Listing {
  match topic {
    :wanted => :by_render(layer.report.wanted)
    :landed => :by_render(layer.report.landed)
    :missing => :frames(layer.report.missing)
    :outdated => :frames(layer.report.outdated)
    :suspect => :frames(layer.report.suspect)
    :writing => :frames(layer.report.writing)
    :stalled => :frames(layer.stalled)
    :unticketed => :frames(layer.report.unticketed)
    :unreadable => :frames(layer.report.unreadable)
    :unconfirmed => :frames(layer.unconfirmed)
    :redo => :frames(layer.report.redo)
  }
}

fn Heading.is_always_shown(self) -> Bool {
  self is :redo or (self is :layer(_, topic) and topic.is_always_shown)
}

fn Heading.text(self, layers: Layers) -> Text {
  match self {
    :pending => "pending"
    :unconfirmed => "unconfirmed"
    :redo => "redo"
    :waiting => "waiting"
    :layer(layer, topic) if layers.are_named() => "layer {layers.names[layer]}: {topic.name}"
    :layer(_, topic) => topic.name
  }
}

fn Listing.is_empty(self) -> Bool {
  claim if self is :files(frames, tickets) {
    result == (tickets.size == 0 and not any frame: Frame { frames.includes(frame) })
  }

  match self {
    :frames(frames) => frames.is_empty()
    :by_render(groups) => groups.is_empty()
    :names(names) => names.is_empty()
    :files(frames, tickets) => frames.is_empty() and tickets.is_empty()
    :layers(listed) => listed.is_empty()
  }
}

fn Listing.text(self, layers: Layers) -> Text {
  if @is_empty() { return "none" }
  parts = match self {
    :frames(frames) => return frames.text()
    :by_render(groups) =>
      groups.keys().sorted().map(render => "render {render}: {groups[render].text()}")
    :names(names) => copy names
    :files(frames, tickets) if frames.is_empty() => copy tickets
    :files(frames, tickets) => [frames.text()] + tickets
    :layers(listed) => return listed.map(layer => layers.names[layer][..]).join(",")
  }

  parts.join("; ")
}
