// The lines that coordinators read. Each is printed when what it says has changed.
import printf
import ./findings { Problem }
import ./layers { Layer, Layers }
import ./listings { Heading, Listing, has_heading, headings_of, listing_of }
import ./ranges { Frame, FrameSet }
import ./statuses { Status }

pub type Notice = withdrawn | problem(Problem) | list(Heading, Listing) | ready(FrameSet)

pub fn Notice.text(self, layers: Layers) -> Text {
  // Anyone can choose a file's name, and a line break in one mustn't forge a notice.
  printf.replace_control_chars(match self {
    :withdrawn => "withdrawn"
    :problem(problem) => "problem {problem.name}: {problem.reason}"
    :list(heading, listing) => "{heading.text(layers)} {listing.text(layers)}"
    :ready(frames) => "ready {frames.text()}"
  })
}

// What has been said so far.
pub type Board {
  pub readonly ready: FrameSet? = none,  // The frames in the ready notice, while it stands.
  lists: Map<Heading, Listing> = Map(),
  problems: Set<Problem> = Set(),
}

pub fn Board.new() -> Board {
  claim result.ready is none and result.lists.is_empty() and result.problems.is_empty()

  Board {}
}

// Whether the notice is true of the status.
spec fn bears_out(status: Status, notice: Notice) -> Bool {
  match notice {
    :withdrawn => status.ready() is none
    :problem(problem) => status.problems.has(problem)
    :list(heading, listing) =>
      has_heading(status, heading) and listing == listing_of(status, heading)
    :ready(frames) => status.ready() == frames
  }
}

// Whether a reader who was last told `shown` has the right list. One who has been told nothing
// takes it to be empty.
spec fn agrees_with(status: Status, heading: Heading, shown: Listing?) -> Bool {
  not has_heading(status, heading)
    or if shown is some(listing) {
      listing == listing_of(status, heading)
    } else {
      listing_of(status, heading).is_empty() and not heading.is_always_shown()
    }
}

spec fn has_list(notices: [Notice], heading: Heading) -> Bool {
  any notice in notices { notice is :list(listed, _) and listed == heading }
}

// Returns the notices that bring a reader up to date.
pub fn Board.update(edit self, status: Status) -> List<Notice> {
  claim @ready == status.ready()
  claim result.has(:withdrawn) == (old @ready is not none and status.ready() is none)
  claim result.any(notice => notice is :ready(_))
    == (status.ready() is not none and old @ready != status.ready())

  claim every notice in result { bears_out(status, notice) }

  // No script is set going while one layer isn't ready, and no earlier notice stands meanwhile.
  claim every layer in status.by_layer {
    if not layer.report.is_ready {
      not result.any(notice => notice is :ready(_))
        and (old @ready is none or result.has(:withdrawn))
    }
  }

  // A problem is told just when it arises, whatever others there are.
  claim every problem: Problem {
    result.has(:problem(problem))
      == (status.problems.has(problem) and not (old @problems).has(problem))
  }

  claim every problem: Problem { @problems.has(problem) == status.problems.has(problem) }

  // Every list is right afterward, and the board records none that the reader wasn't given.
  claim every heading: Heading {
    agrees_with(status, heading, @lists.get(heading))
      and (has_list(result, heading) or @lists.get(heading) == (old @lists).get(heading))
  }

  // Nobody is sent to redo any frames but those in the layer's report, or left with an earlier
  // list.
  claim every notice in result {
    if notice is :list(:layer(layer, :redo), listing) {
      layer < status.by_layer.size and listing == :frames(status.by_layer[layer].report.redo)
    }
  }

  claim every layer in 0..status.by_layer.size {
    has_list(result, :layer(layer, :redo))
      == ((old @lists).get(:layer(layer, :redo)) != :frames(status.by_layer[layer].report.redo))
  }

  // The shot's redo line comes just when it's asked for, and is the first or has changed.
  claim has_list(result, :shot_redo)
    == (status.shows_shot_redo
      and status.layers.are_named()
      and (old @lists).get(:shot_redo) != :frames(status.shot_redo()))

  // No job is sent to a frame that no layer needs redone, or that a machine is writing in any
  // layer.
  claim every notice in result {
    if notice is :list(:shot_redo, listing) {
      listing is :frames(frames) and every frame: Frame {
        if frames.includes(frame) {
          (any layer in status.by_layer { layer.report.redo.includes(frame) })
            and every layer in status.by_layer { not layer.report.writing.includes(frame) }
        }
      }
    }
  }

  claim every notice in result {
    if notice is :list(:waiting, listing) {
      listing is :layers(waiting) and every layer: Layer {
        waiting.has(layer)
          == (layer < status.by_layer.size and not status.by_layer[layer].report.is_ready)
      }
    }
  }

  // A ready notice that rests on trust always comes with its warnings.
  claim if result.any(notice => notice is :ready(_)) {
    every layer in 0..status.by_layer.size {
      status.by_layer[layer].unconfirmed.is_empty()
        or has_list(
          result,
          if status.layers.are_named() { :layer(layer, :unconfirmed) } else { :unconfirmed_files },
        )
    }
  }

  claim if result.any(notice => notice is :ready(_)) and not status.unconfirmed_tickets.is_empty() {
    has_list(
      result,
      if status.layers.are_named() { :unconfirmed_tickets } else { :unconfirmed_files },
    )
  }

  ready = status.ready()
  is_newly_ready = ready is not none and @ready != ready
  var notices = List<Notice>()
  if @ready is not none and ready is none { notices.push(:withdrawn) }
  for problem in status.problems {
    if not @problems.has(problem) { notices.push(:problem(problem)) }
  }

  lists = @update_lists(status, is_newly_ready)
  spec told = lists
  notices.append(lists)
  if is_newly_ready and ready is some(frames) { notices.push(:ready(frames)) }

  // The other notices aren't lists, so what `update_lists` claims of its own holds of them all.
  prove every heading: Heading { has_list(notices, heading) == has_list(told, heading) }
  @ready = ready
  @problems = Set.of(status.problems)
  notices
}

fn Board.update_lists(edit self, status: Status, repeats_warnings: Bool) -> List<Notice> {
  claim every notice in result { notice is :list(_, _) and bears_out(status, notice) }
  claim every heading: Heading {
    has_list(result, heading)
      == (has_heading(status, heading) and (old self).is_news(status, heading, repeats_warnings))
  }

  claim every heading: Heading {
    @lists.get(heading)
      == if has_list(result, heading) {
        some(listing_of(status, heading))
      } else {
        (old @lists).get(heading)
      }
  }

  // `update` claims these two as well, and they're far quicker to prove here.
  claim every layer in 0..status.by_layer.size {
    has_list(result, :layer(layer, :redo))
      == ((old @lists).get(:layer(layer, :redo)) != :frames(status.by_layer[layer].report.redo))
  }

  claim has_list(result, :shot_redo)
    == (status.shows_shot_redo
      and status.layers.are_named()
      and (old @lists).get(:shot_redo) != :frames(status.shot_redo()))

  headings = headings_of(status).filter(heading => @is_news(status, heading, repeats_warnings))
  for heading in headings { @lists[heading] = listing_of(status, heading) }
  notices = headings.map(heading => Notice.list(heading, listing_of(status, heading)))

  // This ties what's recorded to what's told, which otherwise takes a long search.
  prove every heading: Heading { has_list(notices, heading) == headings.has(heading) }
  notices
}

fn Board.is_news(self, status: Status, heading: Heading, repeats_warnings: Bool) -> Bool {
  listing = listing_of(status, heading)
  is_warning = heading.is_about_unconfirmed() and not listing.is_empty()
  if is_warning and repeats_warnings { return true }
  shown = @lists.get(heading) else return heading.is_always_shown() or not listing.is_empty()
  listing != shown
}
