// A file server may hold a write lease on a file for a client. Trying to open the file asks it to
// let go, which a live client does at once, and a hung one not for most of a minute. So nothing
// waits on one file: all the holders are asked first, and their time runs out together.
import tasks

const patience = 250ms
const retry_interval = 10ms

// When each file's holder was first asked to let go, until it does.
pub type Leases { asked: Map<Text, MonotonicTime> = Map() }

pub fn Leases.new() -> Leases { Leases {} }

// Records a try at a file that began at `start`, and returns whether it met a lease whose holder
// still had time to let go.
pub fn Leases.calls_for_retry(edit self, name: Str, is_leased: Bool, start: MonotonicTime) -> Bool {
  if is_leased {
    return start < @asked.get_or_insert(name, Clock.monotonic()) + patience
  }

  _ = @asked.swap_remove(name)
  false
}

// Once every try is done, the only holders that are left are those whose time ran out.
pub fn Leases.has_hung_holder(self) -> Bool { not @asked.is_empty() }

// Tries each name in turn, and then again all those that aren't done, until none is left.
pub fn try_each(take names: List<Text>, is_done: fn(Str) -> Bool) {
  loop {
    var left = List<Text>()
    for name in take names {
      if not is_done(name) { left.push(name) }
    }

    if left.is_empty() { return }
    names = left
    _ = tasks.sleep(retry_interval)
  }
}
