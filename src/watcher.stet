// The loop that keeps a picture of the folder up to date, and prints what changes in it.
import io
import time
import ./events { Batch, Event, Events }
import ./findings
import ./holders { Holders, try_each }
import ./layers { Layer, Layers }
import ./looks { Look }
import ./names { Naming }
import ./notices { Board, Notice }
import ./polls { Poller }
import ./reports { Report }
import ./sizes { SizeRule }
import ./stalls { Activity }
import ./statuses { LayerStatus, Status }
import ./tracking { Tracker }

// While frames are landing, the lists are printed no more often than this.
const report_interval = 1s

const unconfirmed_warning = "framewatch: warning: can't tell whether the files listed as unconfirmed are still being written. "
  + "Run it as their owner or as root, on the machine that has the disk."

pub data Settings {
  naming: Naming,
  size_rules: List<SizeRule>,  // One for each layer.
  settle: Duration,
  stall: Duration,
  rescan: Duration,
  is_strict: Bool,
  shows_shot_redo: Bool,
  once: Bool,
} where size_rules.size == naming.layers.count()

type Watcher {
  path: Path,
  folder: io.Folder,
  events: Events,
  settings: Settings,
  tracker: Tracker,
  poller: Poller,
  activities: List<Activity>,        // One for each layer.
  holders: Holders = Holders.new(),  // Those that this round of `follow` has met.
  has_scanned: Bool = false,
  has_warned: Bool = false,
  board: Board = Board.new(),
}

// Watches until it fails. With `once`, it returns after its first report whether the shot is ready.
pub fn run(path: Path, settings: Settings) -> Bool {
  var watcher = Watcher {
    path,
    folder: io.Folder.open_to_read(path),
    // The watch begins before the first listing, so that nothing can change unseen between the two.
    events: Events.start(path, settings.naming),
    settings,
    tracker: Tracker.new(settings.settle, settings.stall, settings.is_strict),
    poller: Poller.new(),
    activities: List.filled_by(settings.naming.layers.count(), layer => Activity.new(layer)),
  }

  watcher.follow() catch e {
    // Nobody is left to withdraw the notice later.
    if watcher.board.ready is not none { print([:withdrawn], settings.naming.layers) }
    fail e
  }

  watcher.board.ready is not none
}

fn Watcher.follow(edit self) {
  // What's printed is the board's answer to the latest status, and no answer goes unprinted.
  claim before Board.update(_, status) {
    last Watcher.catch_up returned latest and identical(latest, status)
  }

  claim before print(notices, _) {
    last Board.update returned answer and identical(answer[..], notices)
  }

  claim before Board.update(_, _) { print.calls.size == Board.update.calls.size }
  claim after Board.update returned _ { print called }

  // Any file may be in the middle of a write at first, so the first report waits for them to
  // settle.
  @rescan()
  @has_scanned = true
  var next_report = Clock.monotonic() + @settings.settle, next_rescan = next_report
  loop {
    // Each round waits afresh for a hung holder, since it may have let go and taken hold again.
    @holders = Holders.new()
    next_job = min(next_rescan, @tracker.next_check() else next_rescan)
    batch = @wait(next_report, next_job)

    // No file that changes after this moment finishes in this round, so every overwrite is
    // reported.
    now = Clock.monotonic()
    @apply(batch)
    @check_due_files(now)

    // Writes from other machines may come with no events, so a ready notice takes a fresh rescan.
    var status = @catch_up()
    if now >= next_rescan or (status.ready() is some(frames) and @board.ready != frames) {
      @rescan()
      next_rescan = Clock.monotonic() + @settings.rescan
      status = @catch_up()
    }

    if not @has_warned and status.has_unconfirmed() {
      io.print_error(unconfirmed_warning)
      @has_warned = true
    }

    notices = @board.update(status)
    print(notices, status.layers)
    if @settings.once { return }
    next_report = Clock.monotonic() + @pause_after(notices)
  }
}

// Returns how long the next round has to wait, after one that printed these notices.
fn Watcher.pause_after(self, notices: [Notice]) -> Duration {
  // A withdrawal can't wait.
  if @board.ready is not none { return 0s }

  // A hung holder's file never finishes, so rounds keep coming just to check it, and each waits for
  // that holder. If such a round had nothing to say, a pause as well would make other lines late.
  if notices.is_empty() and @holders.has_any_hung() { return 0s }

  report_interval
}

// Returns the changes so far at `latest`, or as soon after `earliest` as an event or a poll shows
// any.
fn Watcher.wait(edit self, earliest: MonotonicTime, latest: MonotonicTime) -> Batch {
  loop {
    var batch = @events.wait(earliest, min(latest, @poller.next_turn))
    for name in @poller.poll(@folder, @tracker, edit @holders) {
      _ = batch.files.get_or_insert(name, none)
    }

    if batch.has_news() or Clock.monotonic() >= latest { return batch }
  }
}

// Takes in the events that came during the work so far, and returns the shot's status after them.
fn Watcher.catch_up(edit self) -> Status {
  claim before Watcher.status(_, _) { Events.catch_up returned _ and Watcher.apply returned _ }
  claim if succeeds { @is_described_by(result) }

  // Nobody takes delivery while a ticket, or a file of any layer, is being written.
  claim if succeeds and result.ready() is not none {
    every layer in 0..@settings.naming.layers.count() {
      every _, entry in @tracker.entries {
        if findings.bears_on(entry, layer) { entry.phase is :finished }
      }
    }
  }

  @apply(@events.catch_up())
  @status(Clock.monotonic() - @settings.stall)
}

// Whether the status has every layer, each judged from the whole record by its own size rule.
spec fn Watcher.is_described_by(self, status: Status) -> Bool {
  status.layers == @settings.naming.layers
    and status.pending_tickets == findings.pending_tickets(@tracker)
    and status.unconfirmed_tickets == findings.unconfirmed_tickets(@tracker)
    and status.problems == findings.problems(@tracker)
    and status.shows_shot_redo == @settings.shows_shot_redo
    and every layer in 0..status.by_layer.size {
      identical(
        status.by_layer[layer].report,
        Report.of(findings.shot_of(@tracker, layer, @settings.size_rules[layer])),
      ) and status.by_layer[layer].unconfirmed == findings.unconfirmed_frames(@tracker, layer)
    }
}

fn Watcher.status(self, stalled_since: MonotonicTime) -> Status {
  layers = @settings.naming.layers
  Status {
    layers,
    by_layer: List.filled_by(layers.count(), layer => @layer_status(layer, stalled_since)),
    pending_tickets: findings.pending_tickets(@tracker),
    unconfirmed_tickets: findings.unconfirmed_tickets(@tracker),
    problems: findings.problems(@tracker),
    shows_shot_redo: @settings.shows_shot_redo,
  }
}

fn Watcher.layer_status(self, layer: Layer, stalled_since: MonotonicTime) -> LayerStatus {
  shot = findings.shot_of(@tracker, layer, @settings.size_rules[layer])
  report = Report.of(shot)
  LayerStatus {
    stalled: @activities[layer].stalled(report.awaited, shot.tickets, stalled_since),
    report,
    unconfirmed: findings.unconfirmed_frames(@tracker, layer),
  }
}

fn Watcher.apply(edit self, batch: Batch) {
  if batch.has_gap {
    @tracker.forget_events()
    @rescan()
  }

  try_each(batch.files.keys(), name => @look_at(name, batch.files[name]))
}

// Looks at every file that's in the folder or was, so it finds what no event has reported.
fn Watcher.rescan(edit self) {
  // The system doesn't report that the path leads to another folder, as when a link is repointed.
  at_path = io.stat(@path) else fail io.error(@path, :missing)
  if not (@folder.stat() is some(opened) and opened.is_same_file(at_path)) {
    fail io.error(@path, :changed)
  }

  var all = Set.of(@folder.list_names())
  all.extend(@tracker.entries.keys())
  try_each(all.keys(), name => @look_at(name, none))
}

fn Watcher.check_due_files(edit self, now: MonotonicTime) {
  // No file is finished on the strength of an earlier round's look.
  claim before Tracker.finish_if_settled(_, name, _) { Watcher.look_at(_, name, _) returned _ }

  try_each(@tracker.names_due(now), name => {
    @look_at(name, none)
    @tracker.finish_if_settled(name, now)
  })
}

// It fails with `TryAgain` while the file's holder has time to let go, so call it in `try_each`.
fn Watcher.look_at(edit self, name: Str, event: Event?) {
  claim before Tracker.observe(_, observed, role, look, _, _) {
    last looks.look_at(_, looked_at, its_role, its_layers, _) returned found
      and looked_at == observed
      and its_role == role
      and its_layers == (old @settings).naming.layers
      and found == look
      and (old @settings).naming.role_of(observed) == role
  }

  role = @settings.naming.role_of(name) else return
  look = looks.look_at(@folder, name, role, @settings.naming.layers, edit @holders)
  now = Clock.monotonic()
  if @tracker.observe(name, role, look, event, now) {
    changed = if @has_scanned { now } else { now - age(look) }
    standing = @tracker.entries[name].ticket
    for edit activity in @activities { activity.note(name, role, standing, look.contents, changed) }
  }

  // A draft that has gone may have become its frame.
  if role is :draft(layer, frame) and look.contents is :gone {
    @look_at(@settings.naming.name_of(layer, frame), none)
  }
}

// Only the first scan goes by a file's own time, since another machine's clock may have set it.
fn age(look: Look) -> Duration {
  stat = look.stat else return 0s
  max(Clock.now() - stat.modified.moment(), 0s)
}

fn print(notices: [Notice], layers: Layers) {
  if notices.is_empty() { return }
  stamp = time.format_ms(Clock.now())
  io.write_stdout(notices.map(notice => "{stamp} {notice.text(layers)}\n").join(""))
}
