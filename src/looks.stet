// Looks at one file in a shot's folder. Others fill that folder, so no link in it is followed.
import io
import tasks
import ./headers
import ./holders { Holders }
import ./layers { Layers }
import ./names { Role }
import ./tickets { Render, Ticket }

// Far more than any list of ranges needs. It keeps a misnamed movie from being read whole.
const max_ticket_bytes = 16 << 20

// Every frame is read at every rescan, and its tag is nearly always within this much of its start.
const first_read_bytes = 4096

// What one look at a file found.
pub data Look { stat: io.Stat? = none, system_says: Answer = :unknown, contents: Contents }

// The system's answer to whether any program has the file open for writing. It only tells a watcher
// that may take a lease on the file. openness.stet says what counts when it won't.
pub type Answer = open | closed | unknown

pub type Contents =
  | gone
  | unread  // It's a draft, or it's open for writing.
  | unusable(reason: Text)
  | headerless
  | rendered(render: Render, size: Size)
  | ticket(Ticket)

// A file that can't be examined is a fact about the shot, and no reason to stop watching it.
// It fails with `TryAgain` while the file's holder has time to let go.
pub fn look_at(
  folder: io.Folder,
  name: Str,
  role: Role,
  layers: Layers,
  edit holders: Holders,
) -> Look {
  start = Clock.monotonic()
  var look = Look { contents: :unread }, is_held = false
  fill_in(edit look, folder, name, role, layers) catch e {
    match e {
      io.Error { reason: :missing, .. } => look = Look { contents: :gone }
      io.Error { reason: :busy, .. } => is_held = true
      io.Error { reason, .. } => look.contents = :unusable("{reason}")
      tickets.Problem(problem) => look.contents = :unusable(problem.message)
      tickets.UnlistedLayers(unlisted) => look.contents = :unusable(unlisted.message())
    }
  }

  holders.record_try(name, is_held, start)
  if is_held { look.system_says = :open }  // Its holder has hung, and may be a writer.
  look
}

// Whether the file has changed or been opened for writing since this look, as far as shows without
// reading it. On some disks, a write through a mapping leaves its size and time as they were.
// It fails with `TryAgain` while the file's holder has time to let go.
pub fn has_changed(folder: io.Folder, name: Str, since: Look, edit holders: Holders) -> Bool {
  start = Clock.monotonic()
  var is_held = false
  differs = {
    folder.stat(name) != since.stat
      or (since.system_says is :closed and ask_if_open(folder, name) is :open)
  } catch io.Error(e) {
    is_held = e.reason is :busy
    is_held or since.contents is not :unusable(_)
  }

  holders.record_try(name, is_held, start)
  differs
}

fn fill_in(edit look: Look, folder: io.Folder, name: Str, role: Role, layers: Layers) {
  stat = folder.stat(name) else fail folder.error(name, :missing)
  look.stat = stat
  if stat.kind is not :file {
    look.contents = :unusable("it isn't a regular file")
    return
  }

  look.system_says = ask_if_open(folder, name)
  if look.system_says is :open { return }
  look.contents = match role {
    :ticket => :ticket(tickets.parse(open(folder, name).read_all(max_ticket_bytes), layers))
    :frame(_, _) => read_frame(open(folder, name))
    :draft(_, _) => :unread
  }
}

// With no time to wait, this and `open` ask the file's holder to let go, and fail with :busy.
fn ask_if_open(folder: io.Folder, name: Str) -> Answer {
  is_open = tasks.limit_waits(0s, () => folder.is_open_for_writing(name)) else return :unknown
  if is_open { :open } else { :closed }
}

fn open(folder: io.Folder, name: Str) -> io.File { tasks.limit_waits(0s, () => folder.open(name)) }

fn read_frame(file: io.File) -> Contents {
  size = file.size()
  for limit in [first_read_bytes, headers.header_bytes] {
    var header = List.filled(min(size, limit), u8(0))
    count = file.read_at(0, edit header)
    if headers.find_render(header[..count]) is some(render) { return :rendered(render, size) }
  }

  :headerless
}
