// Decides whether a writer may still have a file open. There are two kinds of evidence:
// - The system's own answer, in `Look.system_says`. It knows of every writer, so it comes first.
//   But it's `unknown` for another user's file, and for one on a network mount.
// - The file's events, which a `Wait` sums up. They can show that a writer is at work. They never
//   show that the last one has gone, since they don't count the writers.
//
// `openness_of` weighs the two, and the watcher treats the result like this:
//
//   Openness      By default                      With --strict
//   open          is being written                is being written
//   closed        finishes once it has settled    finishes once it has settled
//   unconfirmed   finishes, and is then listed    is being written, and is listed
import ./events { Event }
import ./looks { Look }

pub type Openness =
  | open
  | closed       // The system says so, or there's nothing there that could be used.
  | unconfirmed  // Nothing tells it from a file whose writer has paused.

pub fn openness_of(look: Look, wait: Wait) -> Openness {
  claim (result is :open)
    == (look.system_says is :open or (look.system_says is :unknown and wait is not :nothing))

  match look.system_says {
    :open => :open
    :closed => :closed
    :unknown if wait is not :nothing => :open
    :unknown if look.contents is :gone | :unusable(_) => :closed
    :unknown => :unconfirmed
  }
}

// Whether the file counts as being written, even once it has settled.
pub fn may_be_open(look: Look, wait: Wait, is_strict: Bool) -> Bool {
  claim if not is_strict { result == (openness_of(look, wait) is :open) }

  // A strict watcher lets a usable file go only on the system's word.
  claim if is_strict and look.contents is not :gone | :unusable(_) {
    result == (look.system_says is not :closed)
  }

  claim if look.contents is :gone | :unusable(_) { result == (openness_of(look, wait) is :open) }

  match openness_of(look, wait) {
    :open => true
    :closed => false
    :unconfirmed => is_strict
  }
}

// Whether the file goes on the `unconfirmed` line.
pub fn lists_as_unconfirmed(look: Look, wait: Wait, is_finished: Bool, is_strict: Bool) -> Bool {
  openness_of(look, wait) is :unconfirmed and (is_finished or is_strict)
}

// What a file's events leave it waiting for.
pub type Wait =
  | nothing
  | close  // A write has been reported, and no close since.
  // It was made empty, and no write has been reported. A writer may have it open, but if flock or a
  // hard link made it, no close ever will be.
  | close_until(MonotonicTime)

pub fn Wait.as_of(self, now: MonotonicTime) -> Wait {
  if self is :close_until(end) and end <= now { :nothing } else { self }
}

// If the file is new and empty, it waits until `end` at most.
pub fn wait_after(before: Wait, look: Look, event: Event?, end: MonotonicTime) -> Wait {
  // A write awaits its close, whatever is seen meanwhile, and nothing else waits without a limit.
  claim (result is :close)
    == (look.contents is not :gone and (event == :written or (event is none and before is :close)))

  claim every time: MonotonicTime {
    (result == :close_until(time))
      == (look.contents is not :gone
        and ((event == :created
            and look.stat?.kind == :file
            and look.stat?.size == 0
            and time == end)
          or (event is none and before == :close_until(time))))
  }

  if look.contents is :gone { return :nothing }
  match event {
    some(:created) if look.stat?.kind == :file and look.stat?.size == 0 => :close_until(end)
    // Any other new name is a link, a pipe or a folder, and no close will follow.
    some(:created | :released) => :nothing
    some(:written) => :close
    none => before
  }
}
