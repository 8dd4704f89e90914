// Collects what inotify reports about the folder, keeping only the latest event for each file.
import file_watch
import io
import system
import tasks
import unix
import ./names { Naming }

// The queue counts as empty after this long a silence. A busy folder may never have one.
const silence = 5ms
const longest_catch_up = 200ms

// The latest change that the system reported for a file.
pub type Event =
  | created
  | written
  // It was closed, removed or renamed, or the system has dropped what came next. So an earlier
  // write no longer awaits a close, though another writer may still have the file open.
  | released

pub data Batch {
  files: Map<Text, Event?> = Map(),  // It's none for a file that only needs another look.
  has_gap: Bool = false,  // The system's queue overflowed, so other files may have changed too.
}

pub fn Batch.has_news(self) -> Bool { @has_gap or not @files.is_empty() }

pub type Events { watch: file_watch.TreeWatch, path: Path, naming: Naming, batch: Batch = Batch {} }

pub fn Events.start(path: Path, naming: Naming) -> Events {
  Events { watch: file_watch.watch_tree_filtered(path, [], is_subfolder), path, naming }
}

fn is_subfolder(_name: [u8], is_folder: Bool) -> Bool { is_folder }

// Returns the changes so far at `latest`, or as soon after `earliest` as there are any.
pub fn Events.wait(edit self, earliest: MonotonicTime, latest: MonotonicTime) -> Batch {
  loop {
    until = if @batch.has_news() { earliest } else { max(earliest, latest) }
    left = until - Clock.monotonic()
    if left <= 0s or not @read(left) { return replace(edit @batch, Batch {}) }
  }
}

// Returns the changes that are already in the system's queue.
pub fn Events.catch_up(edit self) -> Batch {
  deadline = Clock.monotonic() + longest_catch_up
  while @read(silence) and Clock.monotonic() < deadline {}
  replace(edit @batch, Batch {})
}

// Returns false if nothing came in time.
fn Events.read(edit self, limit: Duration) -> Bool {
  changes = tasks.limit_waits(limit, () => @watch.next_skipping(is_subfolder)) else return false
  for change in changes {
    if change.kind is :watch_ended { fail io.error(@path, :missing) }
    @batch.add(change, @naming)
  }

  true
}

fn Batch.add(edit self, change: unix.Change, naming: Naming) {
  // No file drops out of a batch, and a change to a frame, draft or ticket always puts it there.
  claim every name, _ in old @files { @files.has(name) }
  claim @has_gap == (old @has_gap or change.kind is :events_lost)
  claim if change.kind is not :events_lost
      and naming.role_of(system.decode_file_name(change.name)) is not none {
    @files.has(system.decode_file_name(change.name))
  }

  if change.kind is :events_lost {
    // The closes that follow the writes so far may be among the lost events.
    for _, edit event in @files {
      if event is not none { event = :released }
    }

    @has_gap = true
    return
  }

  name = system.decode_file_name(change.name)
  if naming.role_of(name) is none { return }
  edit latest = @files.get_or_insert(name, none)
  match change.kind {
    :created => latest = :created
    :written => latest = :written
    :closed_after_write | :removed | :moved_away | :moved_here => latest = :released
    :metadata_changed | :unreadable | :events_lost | :watch_ended => {}
  }
}
