// The lists that a report can have: their order, what's on each, and how it's written.
//
// There are two layouts. The plain one is for a shot without named layers, which is just layer 0.
// They differ only in which headings they have, and a heading means the same in both.
import ./layers { Layer, Layers }
import ./ranges { Frame, FrameSet }
import ./statuses { LayerStatus, Status }
import ./tickets { Render }

// A layer's lists, in the order that they're printed. An empty list is left out until it has had
// something in it, unless it's always shown.
pub table Topic | is_always_shown: Bool {
  wanted        | true
  landed        | false
  missing       | false
  outdated      | false
  suspect       | false
  writing       | false
  stalled       | false
  unticketed    | false
  unreadable    | false
  unconfirmed   | false
  redo          | true
}

// Which list a line gives: one of a layer's, or one of the whole shot's.
pub type Heading =
  | layer(Layer, Topic)
  | pending
  | unconfirmed_tickets
  | unconfirmed_files  // Layer 0's unconfirmed frames and the unconfirmed tickets, on one line.
  | shot_redo
  | waiting

pub type Listing =
  | frames(FrameSet)
  | by_render(Map<Render, FrameSet>)
  | files(frames: FrameSet, tickets: List<Text>)
  | layers(List<Layer>)

// With just one layer, the lists of tickets go among its own.
const plain_layout: List<Heading> = [
  :layer(0, :wanted),
  :layer(0, :landed),
  :pending,
  :layer(0, :missing),
  :layer(0, :outdated),
  :layer(0, :suspect),
  :layer(0, :writing),
  :layer(0, :stalled),
  :layer(0, :unticketed),
  :layer(0, :unreadable),
  :unconfirmed_files,
  :layer(0, :redo),
]

// With named layers, the whole shot's lists come before and after theirs.
fn layered_layout(status: Status) -> List<Heading> {
  claim every heading: Heading { result.has(heading) == is_in_layered_layout(status, heading) }

  var headings = List<Heading>()
  for layer in 0..status.by_layer.size {
    headings.append(Topic.all.map(topic => Heading.layer(layer, topic)))
  }

  if status.shows_shot_redo { headings.push(:shot_redo) }
  [:pending, :unconfirmed_tickets] + headings + [:waiting]
}

spec fn is_in_plain_layout(heading: Heading) -> Bool {
  match heading {
    :layer(layer, topic) => layer == 0 and topic is not :unconfirmed
    :pending | :unconfirmed_files => true
    :unconfirmed_tickets | :shot_redo | :waiting => false
  }
}

spec fn is_in_layered_layout(status: Status, heading: Heading) -> Bool {
  match heading {
    :layer(layer, _) => layer < status.by_layer.size
    :pending | :unconfirmed_tickets | :waiting => true
    :shot_redo => status.shows_shot_redo
    :unconfirmed_files => false
  }
}

// Whether the shot has this list.
pub spec fn has_heading(status: Status, heading: Heading) -> Bool {
  if status.layers.are_named() {
    is_in_layered_layout(status, heading)
  } else {
    is_in_plain_layout(heading)
  }
}

// Returns the shot's lists in the order that they're printed.
pub fn headings_of(status: Status) -> List<Heading> {
  claim every heading: Heading { result.has(heading) == has_heading(status, heading) }

  if status.layers.are_named() { layered_layout(status) } else { copy plain_layout }
}

pub fn listing_of(status: Status, heading: Heading) -> Listing {
  match heading {
    :layer(layer, topic) => layer_listing(status.by_layer[layer], topic)
    :pending => :files(FrameSet.new(), status.pending_tickets)
    :unconfirmed_tickets => :files(FrameSet.new(), status.unconfirmed_tickets)
    :unconfirmed_files => :files(status.by_layer[0].unconfirmed, status.unconfirmed_tickets)
    :shot_redo => :frames(status.shot_redo())
    :waiting => :layers(status.waiting())
  }
}

fn layer_listing(layer: LayerStatus, topic: Topic) -> Listing {
  match topic {
    :wanted => :by_render(layer.report.wanted)
    :landed => :by_render(layer.report.landed)
    :missing => :frames(layer.report.missing)
    :outdated => :frames(layer.report.outdated)
    :suspect => :frames(layer.report.suspect)
    :writing => :frames(layer.report.writing)
    :stalled => :frames(layer.stalled)
    :unticketed => :frames(layer.report.unticketed)
    :unreadable => :frames(layer.report.unreadable)
    :unconfirmed => :frames(layer.unconfirmed)
    :redo => :frames(layer.report.redo)
  }
}

// Asking for the shot's redo line changes neither whether the shot is ready nor any other list.
pub proof fn shot_redo_changes_nothing_else(status: Status, heading: Heading) {
  require heading is not :shot_redo, has_heading(status, heading)

  spec flipped = Status { ..status, shows_shot_redo: not status.shows_shot_redo }
  claim flipped.ready() == status.ready()
  claim has_heading(flipped, heading)
    and listing_of(flipped, heading) == listing_of(status, heading)
}

pub fn Heading.is_always_shown(self) -> Bool {
  self is :shot_redo or (self is :layer(_, topic) and topic.is_always_shown)
}

pub fn Heading.is_about_unconfirmed(self) -> Bool {
  self is :layer(_, :unconfirmed) | :unconfirmed_tickets | :unconfirmed_files
}

pub fn Heading.text(self, layers: Layers) -> Text {
  match self {
    :layer(layer, topic) => layers.label(layer) + topic.name
    :pending => "pending"
    :unconfirmed_tickets | :unconfirmed_files => "unconfirmed"
    :shot_redo => "redo"
    :waiting => "waiting"
  }
}

pub fn Listing.is_empty(self) -> Bool {
  claim if self is :files(frames, tickets) {
    result == (tickets.size == 0 and not any frame: Frame { frames.includes(frame) })
  }

  match self {
    :frames(frames) => frames.is_empty()
    :by_render(groups) => groups.is_empty()
    :files(frames, tickets) => frames.is_empty() and tickets.is_empty()
    :layers(listed) => listed.is_empty()
  }
}

pub fn Listing.text(self, layers: Layers) -> Text {
  if @is_empty() { return "none" }
  parts = match self {
    :frames(frames) => return frames.text()
    :by_render(groups) =>
      groups.keys().sorted().map(render => "render {render}: {groups[render].text()}")
    :files(frames, tickets) if frames.is_empty() => copy tickets
    :files(frames, tickets) => [frames.text()] + tickets
    :layers(listed) => return listed.map(layer => layers.names[layer][..]).join(",")
  }

  parts.join("; ")
}
