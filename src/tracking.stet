// Follows each file from being written to being finished, given what the system says about it.
import ./events { Event }
import ./layers { Layer }
import ./looks { Contents, Look }
import ./names { Role }
import ./openness { Wait, may_be_open, wait_after }
import ./ranges { Frame, FrameSet, Range }
import ./reports
import ./shots { FrameFile, Shot }
import ./sizes { SizeRule }
import ./tickets { Render, Ticket }

pub type Phase = writing(check_at: MonotonicTime) | finished

pub data Entry {
  role: Role,
  look: Look,
  phase: Phase,
  wait: Wait = :nothing,
  // The ticket that it held when it was last finished, which stands while it's being rewritten.
  ticket: Ticket? = none,
}

pub type Tracker {
  pub readonly settle: Duration,  // How long a file has to stay unchanged to count as finished.
  pub readonly stall: Duration,   // How long a new, empty file may wait for a close.
  pub readonly is_strict: Bool,   // Whether an unconfirmed file counts as still being written.
  pub readonly entries: Map<Text, Entry> = Map(),
}
  // A finished file is there, nobody has it open, and the ticket that stands is the one it holds.
  claim every _, entry in @entries {
    if entry.phase is :finished {
      entry.look.contents is not :gone
        and not may_be_open(entry.look, entry.wait, @is_strict)
        and entry.ticket == ticket_in(entry.look.contents)
    }
  }

spec fn ticket_in(contents: Contents) -> Ticket? {
  if contents is :ticket(ticket) { ticket } else { none }
}

pub fn Tracker.new(settle: Duration, stall: Duration, is_strict: Bool = false) -> Tracker {
  claim result.settle == settle and result.stall == stall and result.is_strict == is_strict
  claim result.entries.is_empty()

  Tracker { settle, stall, is_strict }
}

pub spec fn Tracker.is_writing(self, name: Str) -> Bool {
  @entries.get(name) is some(entry) and entry.phase is :writing(_)
}

spec fn Tracker.has_same_settings(self, other: Tracker) -> Bool {
  @settle == other.settle and @stall == other.stall and @is_strict == other.is_strict
}

// Records a look at a file, and returns whether it has changed. Any change starts its settling time
// again. That includes a removal, since many programs overwrite a file by removing it first.
pub fn Tracker.observe(
  edit self,
  name: Str,
  role: Role,
  look: Look,
  event: Event?,
  now: MonotonicTime,
) -> Bool {
  claim if result {
    @entries.get(name)?.phase == :writing(now + @settle)
  } else {
    identical(self, old self)
  }

  claim result
    == (event is not none or match (old @entries).get(name) {
      some(known) => known.look != look
      none => look.contents is not :gone
    })

  // The look is what's on record afterward, and a ticket that stood still stands.
  claim if result or look.contents is not :gone { @entries.get(name)?.look == look }
  claim if result {
    @entries.get(name) is some(entry)
      and entry.role == role
      and entry.ticket == (old @entries).get(name)?.ticket
      and entry.wait
        == wait_after((old @entries).get(name)?.wait else :nothing, look, event, now + @stall)
  }

  claim @has_same_settings(old self)
  claim every other: Text {
    if other != name { @entries.get(other) == (old @entries).get(other) }
  }

  claim every other: Text {
    if (old self).is_writing(other) { @is_writing(other) }
  }

  if event is none {
    is_unchanged = if @entries.get(name) is some(known) {
      known.look == look
    } else {
      look.contents is :gone
    }

    if is_unchanged { return false }
  }

  phase = Phase.writing(now + @settle)
  edit entry = @entries.get_or_insert(name, Entry { role, look, phase })
  entry.role = role
  entry.look = look
  entry.phase = phase
  entry.wait = wait_after(entry.wait, look, event, now + @stall)
  true
}

// Finishes a file if its settling time is over and nobody has it open. Observe it just before this.
pub fn Tracker.finish_if_settled(edit self, name: Str, now: MonotonicTime) {
  claim if (old @entries).get(name) is some(known) and known.phase is :writing(check_at) {
    @is_writing(name)
      == (now < check_at or may_be_open(known.look, known.wait.as_of(now), @is_strict))
  }

  // An empty file that nobody wrote to holds nothing back for good, unless the watcher is strict.
  claim if (old @entries).get(name) is some(known) and known.phase is :writing(check_at) {
    if known.wait is :close_until(end) and known.look.system_says is :unknown and not @is_strict {
      @is_writing(name) == (now < check_at or now < end)
    }
  }

  // However long a writer hangs after a write, only the system's word or a close ends the wait.
  claim if (old @entries).get(name) is some(known) and (old self).is_writing(name) {
    if known.wait is :close and known.look.system_says is not :closed { @is_writing(name) }
  }

  // It's forgotten only once it has stayed away, and what was seen of it is never altered.
  claim match (old @entries).get(name) {
    some(known) => match @entries.get(name) {
      some(entry) => entry.role == known.role
        and entry.look == known.look
        and entry.wait
          == if known.phase is :writing(check_at) and check_at <= now {
            known.wait.as_of(now)
          } else {
            known.wait
          }
        and if @is_writing(name) { entry.ticket == known.ticket } else { entry.phase is :finished }
      none => known.look.contents is :gone
    }
    none => not @entries.has(name)
  }

  claim if (old @entries).get(name)?.phase == :finished { identical(self, old self) }

  // A file that's held back is checked again after the settling time, or when its wait runs out.
  claim if @entries.get(name) is some(entry) and entry.phase is :writing(check_at) {
    check_at
        == if entry.wait is :close_until(end) { min(end, now + @settle) } else { now + @settle }
      or (now < check_at and identical(self, old self))
  }

  claim @has_same_settings(old self)
  claim every other: Text {
    if other != name { @entries.get(other) == (old @entries).get(other) }
  }

  edit entry = @entries.get(name) else return
  :writing(check_at) = entry.phase else return
  if now < check_at { return }
  entry.wait = entry.wait.as_of(now)
  if may_be_open(entry.look, entry.wait, @is_strict) {
    // The close may never be reported, or be reported just before the file stops counting as open.
    next = now + @settle
    entry.phase = :writing(if entry.wait is :close_until(end) { min(end, next) } else { next })
  } else if entry.look.contents is :gone {
    _ = @entries.swap_remove(name)
  } else {
    entry.phase = :finished
    entry.ticket = if entry.look.contents is :ticket(ticket) { ticket } else { none }
  }
}

// After the system has dropped events, the closes that files await may have been among them.
pub fn Tracker.forget_events(edit self) {
  claim @has_same_settings(old self)
  claim every name: Text {
    @entries.get(name)
      == (old @entries).get(name).map(known => { Entry { ..known, wait: :nothing } })
  }

  for _, edit entry in @entries { entry.wait = :nothing }
}

pub fn Tracker.names_due(self, now: MonotonicTime) -> List<Text> {
  claim every name: Text {
    result.has(name) == (@entries.get(name)?.phase is some(:writing(check_at)) and check_at <= now)
  }

  @entries.filter_map((name, entry) => {
    if entry.phase is :writing(check_at) and check_at <= now { copy name } else { none }
  })
}

pub fn Tracker.next_check(self) -> MonotonicTime? {
  claim every _, entry in @entries {
    if entry.phase is :writing(check_at) { result is some(next) and next <= check_at }
  }

  claim if result is some(next) {
    any _, entry in @entries { entry.phase == :writing(next) }
  }

  @entries.filter_map((_, entry) => if entry.phase is :writing(at) { at } else { none }).min()
}

// Whether the file has a say in the layer's readiness. Every ticket has, since it may be pending.
pub spec fn Entry.bears_on(self, layer: Layer) -> Bool {
  match @role {
    :ticket => true
    :frame(its, _) | :draft(its, _) => its == layer
  }
}

spec fn shows_as_writing(shot: Shot, role: Role) -> Bool {
  match role {
    :ticket => shot.has_doubtful_ticket
    :frame(_, frame) | :draft(_, frame) => shot.files.get(frame) is some(:writing)
  }
}

spec fn Entry.is_for(self, layer: Layer, frame: Frame) -> Bool {
  @role == :frame(layer, frame) or @role == :draft(layer, frame)
}

// Whether this is the frame's own file, finished, and holds what `file` says.
spec fn Entry.has_landed_as(self, layer: Layer, frame: Frame, file: FrameFile) -> Bool {
  @role == :frame(layer, frame) and @phase is :finished and match file {
    :writing => false
    :rendered(render, size) => @look.contents == :rendered(render, size)
    :headerless => @look.contents is :headerless
    :unreadable => @look.contents is not :rendered(_, _) | :headerless
  }
}

spec fn Entry.is_pending_ticket(self) -> Bool {
  @role is :ticket and (@phase is :writing(_) or @look.contents is not :ticket(_))
}

// Whether the frame's file is finished, closed, and from this render or a newer one.
spec fn Tracker.has_delivered(self, layer: Layer, frame: Frame, oldest: Render) -> Bool {
  any _, entry in @entries {
    entry.role == :frame(layer, frame)
      and entry.phase is :finished
      and not may_be_open(entry.look, entry.wait, @is_strict)
      and entry.look.contents is :rendered(render, _)
      and render >= oldest
  }
}

// Returns one layer, as a shot of its own.
pub fn Tracker.shot(self, layer: Layer, size_rule: SizeRule) -> Shot {
  claim result.size_rule == size_rule

  // None of the layer's tickets is lost or made up, and no other layer's gets in.
  claim every _, entry in @entries {
    if entry.role is :ticket and entry.ticket is some(ticket) and ticket.applies_to(layer) {
      result.tickets.has(ticket)
    }
  }

  claim every ticket in result.tickets {
    ticket.applies_to(layer)
      and any _, entry in @entries { entry.role is :ticket and entry.ticket == ticket }
  }

  claim result.has_doubtful_ticket == any _, entry in @entries { entry.is_pending_ticket() }

  // Nor is a frame, and each keeps its render and size. A frame has just one name (names.stet).
  claim every _, entry in @entries {
    if entry.role is :frame(its, frame) and its == layer { result.files.has(frame) }
  }

  claim every frame, file in result.files {
    any _, entry in @entries {
      if file is :writing {
        entry.is_for(layer, frame) and entry.phase is :writing(_)
      } else {
        entry.has_landed_as(layer, frame, file)
      }
    }
  }

  // Nobody takes delivery of a frame that's older than a ticket in the folder asks for.
  claim if reports.is_ready(result) {
    every _, entry in @entries {
      if entry.role is :ticket {
        entry.look.contents is :ticket(ticket) and every frame: Frame {
          if ticket.applies_to(layer) and ticket.frames.includes(frame) {
            @has_delivered(layer, frame, ticket.render)
          }
        }
      }
    }
  }

  claim every _, entry in @entries {
    if entry.phase is :writing(_) and entry.bears_on(layer) { shows_as_writing(result, entry.role) }
  }

  // While a file is being written, its layer isn't ready and its frame isn't on the redo list.
  claim every name: Text {
    if @is_writing(name) and @entries[name].bears_on(layer) { not reports.is_ready(result) }
  }

  claim every _, entry in @entries {
    if entry.phase is :writing(_)
        and entry.role is :frame(its, frame) | :draft(its, frame)
        and its == layer {
      not reports.needs_redo(result, frame)
    }
  }

  var shot = Shot { size_rule }
  for _, entry in @entries {
    is_writing = entry.phase is :writing(_)
    match entry.role {
      :ticket => {
        if entry.ticket is some(ticket) and ticket.applies_to(layer) { shot.tickets.push(ticket) }
        if is_writing or entry.ticket is none { shot.has_doubtful_ticket = true }
      }
      :frame(other, _) | :draft(other, _) if other != layer => {}
      :frame(_, frame) | :draft(_, frame) if is_writing => shot.files[frame] = :writing
      :frame(_, frame) => if not shot.files.has(frame) {
        shot.files[frame] = finished_file(entry.look.contents)
      }
      :draft(_, _) => {}  // Its writer has abandoned it.
    }
  }

  shot
}

// Whether it's one of the layer's files, or a ticket whose standing text covers the layer.
spec fn Entry.belongs_to(self, layer: Layer) -> Bool {
  match @role {
    :ticket => @ticket is some(ticket) and ticket.applies_to(layer)
    :frame(its, _) | :draft(its, _) => its == layer
  }
}

spec fn Tracker.has_layer_of(self, other: Tracker, layer: Layer) -> Bool {
  every name, entry in other.entries {
    if entry.belongs_to(layer) { @entries.get(name) == entry }
  }
}

// Naming.role_of sees to this.
spec fn Tracker.has_one_name_per_frame(self) -> Bool {
  every name, entry in @entries {
    every other_name, other in @entries {
      if entry.role is :frame(_, _) and entry.role == other.role { name == other_name }
    }
  }
}

// Nobody is sent to redo a frame, or spared it, because of another layer's files or tickets.
pub proof fn layers_are_independent(
  a: Tracker,
  b: Tracker,
  layer: Layer,
  size_rule: SizeRule,
  frame: Frame,
) {
  require a.has_layer_of(b, layer), b.has_layer_of(a, layer), a.has_one_name_per_frame()
  claim reports.needs_redo(a.shot(layer, size_rule), frame)
    == reports.needs_redo(b.shot(layer, size_rule), frame)

  shots.is_suspect_in_both(a.shot(layer, size_rule), b.shot(layer, size_rule), frame)
}

fn finished_file(contents: Contents) -> FrameFile {
  match contents {
    :rendered(render, size) => :rendered(render, size)
    :headerless => :headerless
    :gone | :unread | :unusable(_) | :ticket(_) => :unreadable
  }
}

// Returns the names of the tickets that leave the shot in doubt.
pub fn Tracker.pending_tickets(self) -> List<Text> {
  claim every name: Text {
    result.has(name) == (@entries.get(name) is some(entry) and entry.is_pending_ticket())
  }

  @entries
    .filter_map((name, entry) => {
      is_pending = entry.role is :ticket and (entry.phase is :writing(_) or entry.ticket is none)
      if is_pending { copy name } else { none }
    })
    .sorted()
}

// Whether the file is there to be used, the system won't say if it's open, and it awaits no close.
spec fn Tracker.warns_of(self, entry: Entry) -> Bool {
  (entry.phase is :finished or @is_strict)
    and entry.look.contents is not :gone | :unusable(_)
    and entry.look.system_says is :unknown
    and entry.wait is :nothing
}

// Nobody takes delivery unwarned of a usable file that a writer may still have open. Only the
// system knows of every writer.
pub proof fn ready_is_sure_or_says_so(tracker: Tracker, layer: Layer, size_rule: SizeRule) {
  require reports.is_ready(tracker.shot(layer, size_rule))
  claim every name, entry in tracker.entries {
    not entry.bears_on(layer)
      or entry.look.system_says is :closed
      or entry.look.contents is :unusable(_)
      or (not tracker.is_strict and match entry.role {
        :ticket => tracker.unconfirmed_tickets().has(name)
        :frame(_, frame) | :draft(_, frame) => tracker.unconfirmed_frames(layer).includes(frame)
      })
  }
}

fn Entry.is_listed(self, is_strict: Bool) -> Bool {
  openness.lists_as_unconfirmed(@look, @wait, @phase is :finished, is_strict)
}

pub fn Tracker.unconfirmed_tickets(self) -> List<Text> {
  claim every name: Text {
    result.has(name)
      == (@entries.get(name) is some(entry) and entry.role is :ticket and @warns_of(entry))
  }

  @entries
    .filter_map((name, entry) => {
      if entry.role is :ticket and entry.is_listed(@is_strict) { copy name } else { none }
    })
    .sorted()
}

// A draft stands for its frame.
pub fn Tracker.unconfirmed_frames(self, layer: Layer) -> FrameSet {
  claim every frame: Frame {
    result.includes(frame)
      == any _, entry in @entries { entry.is_for(layer, frame) and @warns_of(entry) }
  }

  var frames = List<Range>()
  for _, entry in @entries {
    invariant every range in frames {
      range.first == range.last
        and any _, done in @entries { done.is_for(layer, range.first) and @warns_of(done) }
    }

    invariant every key, done in @entries {
      if not _rest.has(key)
          and @warns_of(done)
          and done.role is :frame(its, frame) | :draft(its, frame)
          and its == layer {
        frames.has(Range { first: frame, last: frame })
      }
    }

    :frame(its, frame) | :draft(its, frame) = entry.role else continue
    if its == layer and entry.is_listed(@is_strict) {
      frames.push(Range { first: frame, last: frame })
    }
  }

  FrameSet.of(frames)
}

// A finished ticket or frame that can't be used, and why.
pub data Problem { name: Text, reason: Text }

pub fn Tracker.problems(self) -> List<Problem> {
  claim every problem: Problem {
    result.has(problem)
      == (@entries.get(problem.name) is some(entry)
        and entry.phase is :finished
        and entry.role is not :draft(_, _)
        and entry.look.contents == :unusable(problem.reason))
  }

  @entries
    .filter_map((name, entry) => {
      :unusable(reason) = entry.look.contents else return none
      if entry.phase is :finished and entry.role is not :draft(_, _) {
        Problem { name, reason }
      } else {
        none
      }
    })
    .sorted_by(problem => problem.name[..])
}
