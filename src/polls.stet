// Goes round the finished files, to catch the writes that inotify doesn't report: those through a
// mapping, and those by a hard link in another folder. Unlike a rescan, it reads no file.
import io
import ./looks
import ./tracking { Tracker }

// Polling takes turns, so that it uses a tenth of a core at most, and no event waits long for it.
const longest_turn = 25ms
const rest = 225ms

pub type Poller {
  pub readonly next_turn: MonotonicTime,
  position: Size = 0,  // Where in the tracker's entries the last turn stopped.
}

pub fn Poller.new() -> Poller { Poller { next_turn: Clock.monotonic() } }

// Takes a turn if one is due, and returns the files that need another look.
pub fn Poller.poll(edit self, folder: io.Folder, tracker: Tracker) -> List<Text> {
  start = Clock.monotonic()
  if start < @next_turn { return [] }
  var changed = List<Text>()
  for _ in 0..tracker.entries.size {
    @position = (@position + 1) % tracker.entries.size
    name = tracker.entries.key_at(@position)
    entry = tracker.entries.value_at(@position)
    if entry.phase is :finished and looks.has_changed(folder, name, entry.look) {
      changed.push(name)
    }

    if Clock.monotonic() - start >= longest_turn { break }
  }

  @next_turn = Clock.monotonic() + rest
  changed
}
