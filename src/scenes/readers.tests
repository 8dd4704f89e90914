// These helpers run the watcher in a scene, and read what it prints.
import tasks
import server/scenarios { HostProcess, run_command, start_command }
import ../helpers { frame_set }
import ../ranges { FrameSet }
import ./farm { plain }

// Runs the command with --once, and returns its exit code and its lines.
pub fn check(command: Str = plain) -> (Int, List<Text>) {
  result = run_command("{command} --once")
  (result.exit_code, without_times(result.stdout))
}

// Like `check`, without the lines that say which render each frame is from.
pub fn verdict(command: Str = plain) -> (Int, List<Text>) {
  (code, lines) = check(command)
  (code, lines.filter(line => topic_of(line) is not "wanted" | "landed"))
}

// A running watcher, and how many of its lines the test has read.
pub type Reader { pub process: HostProcess, seen: Size = 0 }

pub fn start(command: Str = plain) -> Reader { Reader { process: start_command(command) } }

// Starts watching a finished shot, and reads as far as its ready notice.
pub fn watch(command: Str = plain, ready: Str = "1-9") -> Reader {
  var reader = start(command)
  expect reader.after(3s).last() == "ready {ready}"
  reader
}

// Lets the time pass, and returns the lines that are new.
pub fn Reader.after(edit self, time: Duration) -> List<Text> {
  _ = tasks.sleep(time)
  lines = @lines()
  copy lines[replace(edit @seen, lines.size)..]
}

// Returns all the lines so far.
pub fn Reader.lines(self) -> List<Text> { without_times(@process.stdout()) }

pub fn Reader.latest(self, topic: Str) -> Text? {
  copy @lines().last_where(line => line.starts_with("{topic} "))
}

// Returns the frames in the latest ready notice, unless it has been withdrawn.
pub fn Reader.standing_notice(self) -> FrameSet? {
  lines = @lines()
  latest = try lines.last_where(line => line == "withdrawn" or line.starts_with("ready "))
  frame_set(try latest.strip_prefix("ready "))
}

pub fn Reader.is_told_ready_in(edit self, time: Duration) -> Bool {
  @after(time).any(line => line.starts_with("ready "))
}

// Returns the frames on the latest line with this heading, such as "stalled" or "layer fx: redo".
pub fn latest_list(lines: [Text], heading: Str) -> FrameSet {
  line = lines.last_where(line => line.starts_with("{heading} ")) else {
    if topic_of(heading) == "redo" { panic("the first report has each redo list") }
    return FrameSet.new()
  }

  FrameSet.read(line.trim_prefix("{heading} ")) else panic("it's a list of frames")
}

pub fn lines_of(layer: Str, lists: [Str]) -> List<Text> {
  lists.map(list => "layer {layer}: {list}")
}

fn without_times(output: Str) -> List<Text> {
  output.lines().map(line => copy (line.cut(' ').1 else panic("a line begins with its time")))
}

fn topic_of(line: Str) -> Str {
  rest = if line.starts_with("layer ") { line.cut_text(": ").1 else line } else { line }
  rest.cut(' ').0
}
