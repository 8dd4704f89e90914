// Goes round the finished files, to catch the writes that inotify doesn't report: those through a
// mapping, and those by a hard link in another folder. Unlike a rescan, it reads no file.
import io
import ./holders { Holders, TryAgain, try_each }
import ./looks { Look }
import ./tracking { Tracker }

// Polling takes turns, so that it uses a tenth of a core at most, and no event waits long for it.
const longest_turn = 25ms
const rest = 225ms

pub type Poller {
  pub readonly next_turn: MonotonicTime,
  position: Size = 0,  // Where in the tracker's entries the last turn stopped.
}

pub fn Poller.new() -> Poller { Poller { next_turn: Clock.monotonic() } }

// Takes a turn if one is due, and returns the files that need another look.
pub fn Poller.poll(
  edit self,
  folder: io.Folder,
  tracker: Tracker,
  edit holders: Holders,
) -> List<Text> {
  start = Clock.monotonic()
  if start < @next_turn { return [] }
  var changed = List<Text>(), held = List<Text>()
  for _ in 0..tracker.entries.size {
    @position = (@position + 1) % tracker.entries.size
    name = tracker.entries.key_at(@position)
    entry = tracker.entries.value_at(@position)
    if entry.phase is :finished {
      add_if_changed(edit changed, folder, name, entry.look, edit holders) catch TryAgain {} {
        held.push(name)
      }
    }

    if Clock.monotonic() - start >= longest_turn { break }
  }

  // The held files are waited for after the turn. That counts as rest, but events always get some
  // time before the next turn.
  rested = Clock.monotonic() + rest
  try_each(held, name => {
    add_if_changed(edit changed, folder, name, tracker.entries[name].look, edit holders)
  })

  @next_turn = max(rested, Clock.monotonic() + longest_turn)
  changed
}

fn add_if_changed(
  edit changed: List<Text>,
  folder: io.Folder,
  name: Str,
  since: Look,
  edit holders: Holders,
) {
  if looks.has_changed(folder, name, since, edit holders) { changed.push(name) }
}
