// Follows each file from being written to being finished, given what the system says about it.
import ./events { Event }
import ./looks { Contents, Look }
import ./names { Role }
import ./openness { Wait, may_be_open, wait_after }
import ./tickets { Ticket }

pub type Phase = writing(check_at: MonotonicTime) | finished

pub data Entry {
  role: Role,
  look: Look,
  phase: Phase,
  wait: Wait = :nothing,
  // The ticket that it held when it was last finished, which stands while it's being rewritten.
  ticket: Ticket? = none,
}

pub type Tracker {
  pub readonly settle: Duration,  // How long a file has to stay unchanged to count as finished.
  pub readonly stall: Duration,   // How long a new, empty file may wait for a close.
  pub readonly is_strict: Bool,   // Whether an unconfirmed file counts as still being written.
  pub readonly entries: Map<Text, Entry> = Map(),
}
  // A finished file is there, nobody has it open, and the ticket that stands is the one it holds.
  claim every _, entry in @entries {
    if entry.phase is :finished {
      entry.look.contents is not :gone
        and not may_be_open(entry.look, entry.wait, @is_strict)
        and entry.ticket == ticket_in(entry.look.contents)
    }
  }

spec fn ticket_in(contents: Contents) -> Ticket? {
  if contents is :ticket(ticket) { ticket } else { none }
}

pub fn Tracker.new(settle: Duration, stall: Duration, is_strict: Bool = false) -> Tracker {
  claim result.settle == settle and result.stall == stall and result.is_strict == is_strict
  claim result.entries.is_empty()

  Tracker { settle, stall, is_strict }
}

pub spec fn Tracker.is_writing(self, name: Str) -> Bool {
  @entries.get(name) is some(entry) and entry.phase is :writing(_)
}

spec fn Tracker.has_same_settings(self, other: Tracker) -> Bool {
  @settle == other.settle and @stall == other.stall and @is_strict == other.is_strict
}

// Records a look at a file, and returns whether it has changed. Any change starts its settling time
// again. That includes a removal, since many programs overwrite a file by removing it first.
pub fn Tracker.observe(
  edit self,
  name: Str,
  role: Role,
  look: Look,
  event: Event?,
  now: MonotonicTime,
) -> Bool {
  claim if result {
    @entries.get(name)?.phase == :writing(now + @settle)
  } else {
    identical(self, old self)
  }

  claim result
    == (event is not none or match (old @entries).get(name) {
      some(known) => known.look != look
      none => look.contents is not :gone
    })

  // The look is what's on record afterward, and a ticket that stood still stands.
  claim if result or look.contents is not :gone { @entries.get(name)?.look == look }
  claim if result {
    @entries.get(name) is some(entry)
      and entry.role == role
      and entry.ticket == (old @entries).get(name)?.ticket
      and entry.wait
        == wait_after((old @entries).get(name)?.wait else :nothing, look, event, now + @stall)
  }

  claim @has_same_settings(old self)
  claim every other: Text {
    if other != name { @entries.get(other) == (old @entries).get(other) }
  }

  claim every other: Text {
    if (old self).is_writing(other) { @is_writing(other) }
  }

  if event is none {
    is_unchanged = if @entries.get(name) is some(known) {
      known.look == look
    } else {
      look.contents is :gone
    }

    if is_unchanged { return false }
  }

  phase = Phase.writing(now + @settle)
  edit entry = @entries.get_or_insert(name, Entry { role, look, phase })
  entry.role = role
  entry.look = look
  entry.phase = phase
  entry.wait = wait_after(entry.wait, look, event, now + @stall)
  true
}

// Finishes a file if its settling time is over and nobody has it open. Observe it just before this.
pub fn Tracker.finish_if_settled(edit self, name: Str, now: MonotonicTime) {
  claim if (old @entries).get(name) is some(known) and known.phase is :writing(check_at) {
    @is_writing(name)
      == (now < check_at or may_be_open(known.look, known.wait.as_of(now), @is_strict))
  }

  // An empty file that nobody wrote to holds nothing back for good, unless the watcher is strict.
  claim if (old @entries).get(name) is some(known) and known.phase is :writing(check_at) {
    if known.wait is :close_until(end) and known.look.system_says is :unknown and not @is_strict {
      @is_writing(name) == (now < check_at or now < end)
    }
  }

  // However long a writer hangs after a write, only the system's word or a close ends the wait.
  claim if (old @entries).get(name) is some(known) and (old self).is_writing(name) {
    if known.wait is :close and known.look.system_says is not :closed { @is_writing(name) }
  }

  // It's forgotten only once it has stayed away, and what was seen of it is never altered.
  claim match (old @entries).get(name) {
    some(known) => match @entries.get(name) {
      some(entry) => entry.role == known.role
        and entry.look == known.look
        and entry.wait
          == if known.phase is :writing(check_at) and check_at <= now {
            known.wait.as_of(now)
          } else {
            known.wait
          }
        and if @is_writing(name) { entry.ticket == known.ticket } else { entry.phase is :finished }
      none => known.look.contents is :gone
    }
    none => not @entries.has(name)
  }

  claim if (old @entries).get(name)?.phase == :finished { identical(self, old self) }

  // A file that's held back is checked again after the settling time, or when its wait runs out.
  claim if @entries.get(name) is some(entry) and entry.phase is :writing(check_at) {
    check_at
        == if entry.wait is :close_until(end) { min(end, now + @settle) } else { now + @settle }
      or (now < check_at and identical(self, old self))
  }

  claim @has_same_settings(old self)
  claim every other: Text {
    if other != name { @entries.get(other) == (old @entries).get(other) }
  }

  edit entry = @entries.get(name) else return
  :writing(check_at) = entry.phase else return
  if now < check_at { return }
  entry.wait = entry.wait.as_of(now)
  if may_be_open(entry.look, entry.wait, @is_strict) {
    // The close may never be reported, or be reported just before the file stops counting as open.
    next = now + @settle
    entry.phase = :writing(if entry.wait is :close_until(end) { min(end, next) } else { next })
  } else if entry.look.contents is :gone {
    _ = @entries.swap_remove(name)
  } else {
    entry.phase = :finished
    entry.ticket = if entry.look.contents is :ticket(ticket) { ticket } else { none }
  }
}

// After the system has dropped events, the closes that files await may have been among them.
pub fn Tracker.forget_events(edit self) {
  claim @has_same_settings(old self)
  claim every name: Text {
    @entries.get(name)
      == (old @entries).get(name).map(known => { Entry { ..known, wait: :nothing } })
  }

  for _, edit entry in @entries { entry.wait = :nothing }
}

pub fn Tracker.names_due(self, now: MonotonicTime) -> List<Text> {
  claim every name: Text {
    result.has(name) == (@entries.get(name)?.phase is some(:writing(check_at)) and check_at <= now)
  }

  @entries.filter_map((name, entry) => {
    if entry.phase is :writing(check_at) and check_at <= now { copy name } else { none }
  })
}

pub fn Tracker.next_check(self) -> MonotonicTime? {
  claim every _, entry in @entries {
    if entry.phase is :writing(check_at) { result is some(next) and next <= check_at }
  }

  claim if result is some(next) {
    any _, entry in @entries { entry.phase == :writing(next) }
  }

  @entries.filter_map((_, entry) => if entry.phase is :writing(at) { at } else { none }).min()
}
