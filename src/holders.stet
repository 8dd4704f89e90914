// Waits for the programs that hold files. A file server may take a write lease on a file for a
// client, and the code then calls it the file's holder. That's not the read lease that the watcher
// itself takes for a moment, to ask whether a file is open.
//
// Trying to open a held file asks its holder to let go, which a live client does at once, and a
// hung one not for most of a minute. So nothing waits on one file. A try at a held file fails with
// `TryAgain`, and `try_each` comes back to it after the other files. That way all the holders are
// asked first, and their time runs out together. After that a holder counts as hung.
import tasks

const patience = 250ms
const retry_interval = 10ms

// The file is held, and its holder still has time to let go.
pub data TryAgain {}

// When each file's holder was first asked to let go, until it does. So one that has hung isn't
// waited for again until the watcher starts a new record, which it does for each round.
pub type Holders { asked: Map<Text, MonotonicTime> = Map() }

pub fn Holders.new() -> Holders { Holders {} }

// Records a try at a file that began at `start`. It fails with `TryAgain` if the file was held,
// unless its holder has hung.
pub fn Holders.record_try(edit self, name: Str, is_held: Bool, start: MonotonicTime) {
  if not is_held {
    _ = @asked.swap_remove(name)
  } else if start < @asked.get_or_insert(name, Clock.monotonic()) + patience {
    fail TryAgain {}
  }
}

// Once every try is done, the only holders that are left are those whose time ran out.
pub fn Holders.has_any_hung(self) -> Bool { not @asked.is_empty() }

// Tries each name in turn, and then again all those that were held, until none is left.
pub fn try_each(take names: List<Text>, attempt: fn(Str) fails TryAgain) {
  loop {
    var held = List<Text>()
    for name in take names {
      attempt(name) catch TryAgain {} { held.push(name) }
    }

    if held.is_empty() { return }
    names = held
    _ = tasks.sleep(retry_interval)
  }
}
