// The loop that keeps a picture of the folder up to date, and prints what changes in it.
import io
import tasks
import time
import ./looks
import ./names { Pattern }
import ./notices { Board, Notice, Status }
import ./reports { Report }
import ./sizes { SizeRule }
import ./tracking { Event, Tracker }

pub data Settings { pattern: Pattern, size_rule: SizeRule, settle: Duration }

type Watcher { folder: io.Folder, settings: Settings, tracker: Tracker, board: Board = Board.new() }

// Reports on the shot once, and returns whether it's ready.
pub fn check(path: Path, settings: Settings) -> Bool {
  var watcher = Watcher {
    folder: io.Folder.open_to_read(path),
    settings,
    tracker: Tracker.new(settings.settle),
  }

  watcher.rescan()
  _ = tasks.sleep(settings.settle)
  watcher.check_due_files()
  watcher.rescan()
  status = watcher.status()
  print(watcher.board.update(status))
  status.report.is_ready
}

// Looks at every file that's in the folder or was, so it finds what no event has reported.
fn Watcher.rescan(edit self) {
  var all = Set.of(@folder.list_names())
  all.extend(@tracker.entries.keys())
  for name in all { @look_at(name, none) }
}

fn Watcher.check_due_files(edit self) {
  now = Clock.monotonic()
  for name in @tracker.names_due(now) {
    @look_at(name, none)
    @tracker.finish_if_settled(name, now)
  }
}

fn Watcher.look_at(edit self, name: Str, event: Event?) {
  role = @settings.pattern.role_of(name) else return
  look = looks.look_at(@folder, name, role)
  @tracker.observe(name, role, look, event, Clock.monotonic())

  // A draft that has gone may have become its frame.
  if role is :draft(frame) and look.contents is :gone {
    @look_at(@settings.pattern.name_of(frame), none)
  }
}

fn Watcher.status(self) -> Status {
  Status {
    report: Report.of(@tracker.shot(@settings.size_rule)),
    pending_tickets: @tracker.pending_tickets(),
    problems: @tracker.problems(),
  }
}

fn print(notices: [Notice]) {
  if notices.is_empty() { return }
  stamp = time.format_ms(Clock.now())
  io.write_stdout(notices.map(notice => "{stamp} {notice.text()}\n").join(""))
}
