// Collects what inotify reports about the folder, keeping only the latest event for each file.
import file_watch
import io
import system
import tasks
import unix
import ./names { Pattern }
import ./tracking { Event }

// The queue counts as empty after this long a silence. A busy folder may never have one.
const silence = 5ms
const longest_catch_up = 200ms

pub data Batch {
  files: Map<Text, Event?> = Map(),  // It's none for a file that only needs another look.
  has_gap: Bool = false,  // The system's queue overflowed, so other files may have changed too.
}

pub fn Batch.has_news(self) -> Bool { @has_gap or not @files.is_empty() }

pub type Events {
  watch: file_watch.TreeWatch,
  path: Path,
  pattern: Pattern,
  settle: Duration,
  inbox: Inbox = Inbox {},
}

pub fn Events.start(path: Path, pattern: Pattern, settle: Duration) -> Events {
  Events { watch: file_watch.watch_tree_filtered(path, [], is_subfolder), path, pattern, settle }
}

fn is_subfolder(_name: [u8], is_folder: Bool) -> Bool { is_folder }

// Returns the changes so far at `latest`, or as soon after `earliest` as there are any.
pub fn Events.wait(edit self, earliest: MonotonicTime, latest: MonotonicTime) -> Batch {
  loop {
    until = if @inbox.batch.has_news() { earliest } else { max(earliest, latest) }
    left = until - Clock.monotonic()
    if left <= 0s or not @read(left) { return replace(edit @inbox.batch, Batch {}) }
  }
}

// Returns the changes that are already in the system's queue.
pub fn Events.catch_up(edit self) -> Batch {
  deadline = Clock.monotonic() + longest_catch_up
  while @read(silence) and Clock.monotonic() < deadline {}
  replace(edit @inbox.batch, Batch {})
}

// Returns false if nothing came in time.
fn Events.read(edit self, limit: Duration) -> Bool {
  start = Clock.monotonic()
  changes = tasks.limit_waits(limit, () => @watch.next_skipping(is_subfolder)) else {
    @inbox.forget_closes(before: start - @settle)
    return false
  }

  now = Clock.monotonic()
  for change in changes {
    if change.kind is :watch_ended { fail io.error(@path, :missing) }
    @inbox.add(change, @pattern, now)
  }

  true
}

type Inbox {
  batch: Batch = Batch {},
  // The files whose latest event is a recent close, and when it was read. A file is looked at some
  // time after its close, so what's still in the queue can change what that close stands for.
  closes: Map<Text, MonotonicTime> = Map(),
}

// Call this only when the queue is empty. The files in the batch have yet to be looked at.
fn Inbox.forget_closes(edit self, before: MonotonicTime) {
  @closes.retain((name, read_at) => read_at >= before or @batch.files.has(name))
}

fn Inbox.add(edit self, change: unix.Change, pattern: Pattern, now: MonotonicTime) {
  // No file drops out of a batch, and a change to a frame, draft or ticket always puts it there.
  claim every name, _ in old @batch.files { @batch.files.has(name) }
  claim @batch.has_gap == (old @batch.has_gap or change.kind is :events_lost)
  claim if change.kind is not :events_lost
      and pattern.role_of(system.decode_file_name(change.name)) is not none {
    @batch.files.has(system.decode_file_name(change.name))
  }

  if change.kind is :events_lost {
    // The lost events may include the close of a file that was written, or a write to one that was
    // closed.
    for _, edit event in @batch.files {
      if event is not none { event = :interrupted }
    }

    for name, _ in @closes { @batch.files[name] = :interrupted }
    @closes.clear()
    @batch.has_gap = true
    return
  }

  name = system.decode_file_name(change.name)
  if pattern.role_of(name) is none { return }
  edit latest = @batch.files.get_or_insert(name, none)
  match change.kind {
    :created => latest = :created
    :written => latest = :written
    :closed_after_write | :removed | :moved_away | :moved_here => latest = :released
    :metadata_changed => {
      // A copy closes its file and then sets its time, which mustn't pass for an unreported write.
      if @closes.has(name) { latest = :released }
      return
    }
    :unreadable | :events_lost | :watch_ended => return
  }

  if latest == :released { @closes[name] = now } else { _ = @closes.swap_remove(name) }
}
