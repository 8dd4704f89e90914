// Follows each file from being written to being finished, given what the system says about it.
import io
import ./names { Role }
import ./ranges { FrameSet, Range }
import ./reports
import ./shots { FrameFile, Shot }
import ./sizes { SizeRule }
import ./tickets { Render, Ticket }

// What one look at a file found.
pub data Look {
  stat: io.Stat? = none,
  is_open: Bool? = none,  // Whether a program has it open for writing, if the system can tell.
  contents: Contents,
}

pub type Contents =
  | gone
  | unread  // It's a draft, or it's open for writing.
  | unusable(reason: Text)
  | headerless
  | rendered(render: Render, size: Size)
  | ticket(Ticket)

// The latest change that the system reported for a file.
pub type Event =
  | created
  | written
  | released     // It was closed, removed or renamed, so an earlier write no longer awaits a close.
  | interrupted  // It changed, and the system has dropped what came after that.

// What the events say of a file's writer. It's unknown if the latest change came with none.
pub type Writer = unknown | at_work | done

pub type Phase = writing(check_at: MonotonicTime) | finished

pub data Entry {
  role: Role,
  look: Look,
  phase: Phase,
  writer: Writer = :unknown,
  // The ticket that it held when it was last finished, which stands while it's being rewritten.
  ticket: Ticket? = none,
}

pub type Tracker {
  pub readonly settle: Duration,  // How long a file has to stay unchanged to count as finished.
  pub readonly is_strict: Bool,   // Whether an unconfirmed file counts as still being written.
  pub readonly entries: Map<Text, Entry> = Map(),
}

pub fn Tracker.new(settle: Duration, is_strict: Bool = false) -> Tracker {
  Tracker { settle, is_strict }
}

pub spec fn Tracker.is_writing(self, name: Str) -> Bool {
  @entries.get(name) is some(entry) and entry.phase is :writing(_)
}

// Records a look at a file, and returns whether it has changed. Any change starts its settling time
// again. That includes a removal, since many programs overwrite a file by removing it first.
pub fn Tracker.observe(
  edit self,
  name: Str,
  role: Role,
  look: Look,
  event: Event?,
  now: MonotonicTime,
) -> Bool {
  claim if result {
    @entries.get(name)?.phase == :writing(now + @settle)
  } else {
    identical(self, old self)
  }

  claim if event is not none { result }
  claim if (old @entries).get(name) is some(known) and known.look != look { result }
  claim if not (old @entries).has(name) and look.contents is not :gone { result }
  claim every other: Text {
    if (old self).is_writing(other) { @is_writing(other) }
  }

  if event is none {
    is_unchanged = if @entries.get(name) is some(known) {
      known.look == look
    } else {
      look.contents is :gone
    }

    if is_unchanged { return false }
  }

  phase = Phase.writing(now + @settle)
  edit entry = @entries.get_or_insert(name, Entry { role, look, phase })
  entry.look = look
  entry.phase = phase
  entry.writer = writer_after(entry.writer, look, event)
  true
}

fn writer_after(before: Writer, look: Look, event: Event?) -> Writer {
  if look.contents is :gone { return :unknown }
  match event {
    // A new name that already has contents is a link, and no close will follow.
    some(:created) => if look.stat?.size == 0 { :at_work } else { :unknown }
    some(:written) => :at_work
    some(:released) => :done
    some(:interrupted) => :unknown
    none => if before is :at_work { :at_work } else { :unknown }
  }
}

// The system's own answer comes first. Without one, a write stands until its close is reported.
pub fn Entry.is_open(self) -> Bool {
  claim if @look.is_open == true or (@look.is_open is none and @writer is :at_work) { result }

  @look.is_open else (@writer is :at_work)
}

// Whether nothing tells this file from one whose writer has paused. That's so of another user's
// file that was there at the start, and of one that another machine writes over a network.
fn Entry.is_unconfirmed(self) -> Bool {
  @look.is_open is none and @writer is :unknown and @look.contents is not :gone | :unusable(_)
}

fn Tracker.holds_back(self, entry: Entry) -> Bool {
  entry.is_open() or (@is_strict and entry.is_unconfirmed())
}

// Finishes a file if its settling time is over and nobody has it open. Observe it just before this.
pub fn Tracker.finish_if_settled(edit self, name: Str, now: MonotonicTime) {
  claim if (old @entries).get(name) is some(known) and known.phase is :writing(check_at) {
    @is_writing(name) == (now < check_at or @holds_back(known))
  }

  claim every other: Text {
    if other != name { @is_writing(other) == (old self).is_writing(other) }
  }

  is_held = @entries.get(name) is some(known) and @holds_back(known)
  edit entry = @entries.get(name) else return
  :writing(check_at) = entry.phase else return
  if now < check_at { return }
  if is_held {
    // The close may never be reported, or be reported just before the file stops counting as open.
    entry.phase = :writing(now + @settle)
  } else if entry.look.contents is :gone {
    _ = @entries.swap_remove(name)
  } else {
    entry.phase = :finished
    entry.ticket = if entry.look.contents is :ticket(ticket) { ticket } else { none }
  }
}

// After the system has dropped events, the closes that files await may have been among them.
pub fn Tracker.forget_events(edit self) {
  for _, edit entry in @entries {
    if entry.writer is :at_work { entry.writer = :unknown }
  }
}

pub fn Tracker.names_due(self, now: MonotonicTime) -> List<Text> {
  @entries.filter_map((name, entry) => {
    if entry.phase is :writing(check_at) and check_at <= now { copy name } else { none }
  })
}

pub fn Tracker.next_check(self) -> MonotonicTime? {
  @entries.filter_map((_, entry) => if entry.phase is :writing(at) { at } else { none }).min()
}

spec fn shows_as_writing(shot: Shot, role: Role) -> Bool {
  match role {
    :ticket => shot.has_doubtful_ticket
    :frame(frame) | :draft(frame) => shot.files.get(frame) is some(:writing)
  }
}

pub fn Tracker.shot(self, size_rule: SizeRule) -> Shot {
  claim every _, entry in @entries {
    if entry.phase is :writing(_) { shows_as_writing(result, entry.role) }
  }

  // While a file is being written, the shot isn't ready and its frame isn't on the redo list.
  claim every name: Text {
    if @is_writing(name) { not reports.is_ready(result) }
  }

  claim every _, entry in @entries {
    if entry.phase is :writing(_) and entry.role is :frame(frame) | :draft(frame) {
      not reports.needs_redo(result, frame)
    }
  }

  var shot = Shot { size_rule }
  for _, entry in @entries {
    is_writing = entry.phase is :writing(_)
    match entry.role {
      :ticket => {
        if entry.ticket is some(ticket) { shot.tickets.push(ticket) }
        if is_writing or entry.ticket is none { shot.has_doubtful_ticket = true }
      }
      :frame(frame) | :draft(frame) if is_writing => shot.files[frame] = :writing
      :frame(frame) => if not shot.files.has(frame) {
        shot.files[frame] = finished_file(entry.look.contents)
      }
      :draft(_) => {}  // Its writer has abandoned it.
    }
  }

  shot
}

fn finished_file(contents: Contents) -> FrameFile {
  match contents {
    :rendered(render, size) => :rendered(render, size)
    :headerless => :headerless
    :gone | :unread | :unusable(_) | :ticket(_) => :unreadable
  }
}

// Returns the names of the tickets that leave the shot in doubt.
pub fn Tracker.pending_tickets(self) -> List<Text> {
  @entries
    .filter_map((name, entry) => {
      is_pending = entry.role is :ticket and (entry.phase is :writing(_) or entry.ticket is none)
      if is_pending { copy name } else { none }
    })
    .sorted()
}

// The files that may still be open, for all that the watcher can tell. A draft stands for its
// frame.
pub data Unconfirmed { frames: FrameSet = FrameSet.new(), tickets: List<Text> = [] }

pub fn Unconfirmed.is_empty(self) -> Bool { @frames.is_empty() and @tickets.is_empty() }

// Returns those that are taken to be finished, or with `is_strict`, held back.
pub fn Tracker.unconfirmed(self) -> Unconfirmed {
  var frames = List<Range>(), tickets = List<Text>()
  for name, entry in @entries {
    if not (entry.is_unconfirmed() and (entry.phase is :finished or @is_strict)) { continue }
    match entry.role {
      :ticket => tickets.push(name)
      :frame(frame) | :draft(frame) => frames.push(Range { first: frame, last: frame })
    }
  }

  Unconfirmed { frames: FrameSet.of(frames), tickets: tickets.sorted() }
}

// A finished ticket or frame that can't be used, and why.
pub data Problem { name: Text, reason: Text }

pub fn Tracker.problems(self) -> List<Problem> {
  @entries
    .filter_map((name, entry) => {
      :unusable(reason) = entry.look.contents else return none
      if entry.phase is :finished and entry.role is not :draft(_) {
        Problem { name, reason }
      } else {
        none
      }
    })
    .sorted_by(problem => problem.name[..])
}
