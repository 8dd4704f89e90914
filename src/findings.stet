// What the tracker's record comes to: each layer as a shot, and the lists of pending tickets,
// unconfirmed files and problems.
import ./layers { Layer }
import ./looks { Contents }
import ./names { Role }
import ./openness { may_be_open }
import ./ranges { Frame, FrameSet, Range }
import ./reports
import ./shots { FrameFile, Shot }
import ./sizes { SizeRule }
import ./tickets { Render }
import ./tracking { Entry, Tracker }

// Whether the file has a say in the layer's readiness. Every ticket has, since it may be pending.
pub spec fn bears_on(entry: Entry, layer: Layer) -> Bool {
  match entry.role {
    :ticket => true
    :frame(its, _) | :draft(its, _) => its == layer
  }
}

spec fn shows_as_writing(shot: Shot, role: Role) -> Bool {
  match role {
    :ticket => shot.has_pending_ticket
    :frame(_, frame) | :draft(_, frame) => shot.files.get(frame) is some(:writing)
  }
}

spec fn is_for(entry: Entry, layer: Layer, frame: Frame) -> Bool {
  entry.role == :frame(layer, frame) or entry.role == :draft(layer, frame)
}

// Whether this is the frame's own file, finished, and holds what `file` says.
spec fn has_landed_as(entry: Entry, layer: Layer, frame: Frame, file: FrameFile) -> Bool {
  entry.role == :frame(layer, frame) and entry.phase is :finished and match file {
    :writing => false
    :rendered(render, size) => entry.look.contents == :rendered(render, size)
    :headerless => entry.look.contents is :headerless
    :unreadable => entry.look.contents is not :rendered(_, _) | :headerless
  }
}

spec fn is_pending_ticket(entry: Entry) -> Bool {
  entry.role is :ticket and (entry.phase is :writing(_) or entry.look.contents is not :ticket(_))
}

// Whether the frame's file is finished, closed, and from this render or a newer one.
spec fn has_delivered(tracker: Tracker, layer: Layer, frame: Frame, oldest: Render) -> Bool {
  any _, entry in tracker.entries {
    entry.role == :frame(layer, frame)
      and entry.phase is :finished
      and not may_be_open(entry.look, entry.wait, tracker.is_strict)
      and entry.look.contents is :rendered(render, _)
      and render >= oldest
  }
}

// Returns one layer, as a shot of its own.
pub fn shot_of(tracker: Tracker, layer: Layer, size_rule: SizeRule) -> Shot {
  claim result.size_rule == size_rule

  // None of the layer's tickets is lost or made up, and no other layer's gets in.
  claim every _, entry in tracker.entries {
    if entry.role is :ticket and entry.ticket is some(ticket) and ticket.applies_to(layer) {
      result.tickets.has(ticket)
    }
  }

  claim every ticket in result.tickets {
    ticket.applies_to(layer)
      and any _, entry in tracker.entries { entry.role is :ticket and entry.ticket == ticket }
  }

  claim result.has_pending_ticket == any _, entry in tracker.entries { is_pending_ticket(entry) }

  // Nor is a frame, and each keeps its render and size. A frame has just one name (names.stet).
  claim every _, entry in tracker.entries {
    if entry.role is :frame(its, frame) and its == layer { result.files.has(frame) }
  }

  claim every frame, file in result.files {
    any _, entry in tracker.entries {
      if file is :writing {
        is_for(entry, layer, frame) and entry.phase is :writing(_)
      } else {
        has_landed_as(entry, layer, frame, file)
      }
    }
  }

  // Nobody takes delivery of a frame that's older than a ticket in the folder asks for.
  claim if reports.is_ready(result) {
    every _, entry in tracker.entries {
      if entry.role is :ticket {
        entry.look.contents is :ticket(ticket) and every frame: Frame {
          if ticket.applies_to(layer) and ticket.frames.includes(frame) {
            has_delivered(tracker, layer, frame, ticket.render)
          }
        }
      }
    }
  }

  claim every _, entry in tracker.entries {
    if entry.phase is :writing(_) and bears_on(entry, layer) {
      shows_as_writing(result, entry.role)
    }
  }

  // While a file is being written, its layer isn't ready and its frame isn't on the redo list.
  claim every name: Text {
    if tracker.is_writing(name) and bears_on(tracker.entries[name], layer) {
      not reports.is_ready(result)
    }
  }

  claim every _, entry in tracker.entries {
    if entry.phase is :writing(_)
        and entry.role is :frame(its, frame) | :draft(its, frame)
        and its == layer {
      not reports.needs_redo(result, frame)
    }
  }

  var shot = Shot { size_rule }
  for _, entry in tracker.entries {
    is_writing = entry.phase is :writing(_)
    match entry.role {
      :ticket => {
        if entry.ticket is some(ticket) and ticket.applies_to(layer) { shot.tickets.push(ticket) }
        if is_writing or entry.ticket is none { shot.has_pending_ticket = true }
      }
      :frame(other, _) | :draft(other, _) if other != layer => {}
      :frame(_, frame) | :draft(_, frame) if is_writing => shot.files[frame] = :writing
      :frame(_, frame) => if not shot.files.has(frame) {
        shot.files[frame] = finished_file(entry.look.contents)
      }
      :draft(_, _) => {}  // Its writer has abandoned it.
    }
  }

  shot
}

// Whether it's one of the layer's files, or a ticket whose standing text covers the layer.
spec fn belongs_to(entry: Entry, layer: Layer) -> Bool {
  match entry.role {
    :ticket => entry.ticket is some(ticket) and ticket.applies_to(layer)
    :frame(its, _) | :draft(its, _) => its == layer
  }
}

spec fn has_layer_of(tracker: Tracker, other: Tracker, layer: Layer) -> Bool {
  every name, entry in other.entries {
    if belongs_to(entry, layer) { tracker.entries.get(name) == entry }
  }
}

// Naming.role_of sees to this.
spec fn has_one_name_per_frame(tracker: Tracker) -> Bool {
  every name, entry in tracker.entries {
    every other_name, other in tracker.entries {
      if entry.role is :frame(_, _) and entry.role == other.role { name == other_name }
    }
  }
}

// Nobody is sent to redo a frame, or spared it, because of another layer's files or tickets.
pub proof fn layers_are_independent(
  a: Tracker,
  b: Tracker,
  layer: Layer,
  size_rule: SizeRule,
  frame: Frame,
) {
  require has_layer_of(a, b, layer), has_layer_of(b, a, layer), has_one_name_per_frame(a)
  claim reports.needs_redo(shot_of(a, layer, size_rule), frame)
    == reports.needs_redo(shot_of(b, layer, size_rule), frame)

  shots.is_suspect_in_both(shot_of(a, layer, size_rule), shot_of(b, layer, size_rule), frame)
}

fn finished_file(contents: Contents) -> FrameFile {
  match contents {
    :rendered(render, size) => :rendered(render, size)
    :headerless => :headerless
    :gone | :unread | :unusable(_) | :ticket(_) => :unreadable
  }
}

// Returns the names of the tickets that are being written or can't be used.
pub fn pending_tickets(tracker: Tracker) -> List<Text> {
  claim every name: Text {
    result.has(name) == (tracker.entries.get(name) is some(entry) and is_pending_ticket(entry))
  }

  tracker.entries
    .filter_map((name, entry) => {
      is_pending = entry.role is :ticket and (entry.phase is :writing(_) or entry.ticket is none)
      if is_pending { copy name } else { none }
    })
    .sorted()
}

// Whether the file is there to be used, the system won't say if it's open, and it awaits no close.
spec fn warns_of(tracker: Tracker, entry: Entry) -> Bool {
  (entry.phase is :finished or tracker.is_strict)
    and entry.look.contents is not :gone | :unusable(_)
    and entry.look.system_says is :unknown
    and entry.wait is :nothing
}

// Nobody takes delivery unwarned of a usable file that a writer may still have open. Only the
// system knows of every writer.
pub proof fn ready_is_sure_or_says_so(tracker: Tracker, layer: Layer, size_rule: SizeRule) {
  require reports.is_ready(shot_of(tracker, layer, size_rule))
  claim every name, entry in tracker.entries {
    not bears_on(entry, layer)
      or entry.look.system_says is :closed
      or entry.look.contents is :unusable(_)
      or (not tracker.is_strict and match entry.role {
        :ticket => unconfirmed_tickets(tracker).has(name)
        :frame(_, frame) | :draft(_, frame) => unconfirmed_frames(tracker, layer).includes(frame)
      })
  }
}

fn is_listed_as_unconfirmed(tracker: Tracker, entry: Entry) -> Bool {
  openness.lists_as_unconfirmed(entry.look, entry.wait, entry.phase is :finished, tracker.is_strict)
}

pub fn unconfirmed_tickets(tracker: Tracker) -> List<Text> {
  claim every name: Text {
    result.has(name)
      == (tracker.entries.get(name) is some(entry)
        and entry.role is :ticket
        and warns_of(tracker, entry))
  }

  tracker.entries
    .filter_map((name, entry) => {
      if entry.role is :ticket and is_listed_as_unconfirmed(tracker, entry) {
        copy name
      } else {
        none
      }
    })
    .sorted()
}

// A draft stands for its frame.
pub fn unconfirmed_frames(tracker: Tracker, layer: Layer) -> FrameSet {
  claim every frame: Frame {
    result.includes(frame) == any _, entry in tracker.entries {
      is_for(entry, layer, frame) and warns_of(tracker, entry)
    }
  }

  var frames = List<Range>()
  for _, entry in tracker.entries {
    invariant every range in frames {
      range.first == range.last and any _, done in tracker.entries {
        is_for(done, layer, range.first) and warns_of(tracker, done)
      }
    }

    invariant every key, done in tracker.entries {
      if not _rest.has(key)
          and warns_of(tracker, done)
          and done.role is :frame(its, frame) | :draft(its, frame)
          and its == layer {
        frames.has(Range { first: frame, last: frame })
      }
    }

    :frame(its, frame) | :draft(its, frame) = entry.role else continue
    if its == layer and is_listed_as_unconfirmed(tracker, entry) {
      frames.push(Range { first: frame, last: frame })
    }
  }

  FrameSet.of(frames)
}

// A finished ticket or frame that can't be used, and why.
pub data Problem { name: Text, reason: Text }

pub fn problems(tracker: Tracker) -> List<Problem> {
  claim every problem: Problem {
    result.has(problem)
      == (tracker.entries.get(problem.name) is some(entry)
        and entry.phase is :finished
        and entry.role is not :draft(_, _)
        and entry.look.contents == :unusable(problem.reason))
  }

  tracker.entries
    .filter_map((name, entry) => {
      :unusable(reason) = entry.look.contents else return none
      if entry.phase is :finished and entry.role is not :draft(_, _) {
        Problem { name, reason }
      } else {
        none
      }
    })
    .sorted_by(problem => problem.name[..])
}
