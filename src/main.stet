// framewatch FOLDER PATTERN
//
// Follows the frames of one shot as they land in FOLDER, and says what to redo and when it's ready.
import cli
import io
import ./exemptions
import ./layers { Layers }
import ./names { Naming, Pattern }
import ./sizes { Percent, SizeRule }
import ./watcher

// It never changes a frame, a ticket or any other file.
claim never uses files except [files.read]

// Watches a shot's frames land, and says which to redo and when the shot is ready.
data Options {
  folder: cli.File,  // where the tickets and frames land
  pattern: Pattern,  // the frames' name, such as shot.####.exr or shot.{layer}.####.exr
  layers: Layers?,  // the names that {layer} stands for, such as beauty,depth
  shot_redo: Bool,  // with --layers, also print one redo list for the whole shot
  once: Bool,  // report once, and exit with 0 if the shot is ready and 1 if it isn't
  strict: Bool,  // say ready only if given leases: as the files' owner or root, on a local disk
  rescan: Interval = 10s,  // how often to look for changes that the system didn't report
  settle: Interval = 2s,  // how long a file must stay unchanged to count as finished
  stall: Interval = 10m,  // how long a range may go without progress before it's stalled
  neighbors: u16 = 10,  // how many frames on each side count as a frame's neighbors
  suspect_below: Percent = 50,  // a frame is suspect under this share of most of their sizes
  // frames that are meant to be small, such as 1001-1004,1010 or 1001;matte:1020-1040
  allow_small: Text?,
}

Options is cli.Cli {
  folder as "FOLDER"
  pattern as "PATTERN"
  layers as "--layers NAMES"
  rescan as "--rescan DURATION"
  settle as "--settle DURATION"
  stall as "--stall DURATION"
  suspect_below as "--suspect-below PERCENT"
  allow_small as "--allow-small FRAMES"
}

type Interval = Duration where it > 0s, "must be more than 0s"

fn Options.settings(self) -> watcher.Settings {
  layers = @layers else Layers.unnamed()
  naming = Naming(@pattern, layers)
  exempt = exemptions.parse(@allow_small else "none", layers)
  watcher.Settings {
    naming,
    size_rules: List.filled_by(layers.count(), layer => {
      SizeRule {
        reach: @neighbors,
        percent: @suspect_below,
        exempt: exemptions.frames_in(layer, exempt),
      }
    }),
    settle: @settle,
    stall: @stall,
    rescan: @rescan,
    is_strict: @strict,
    shows_shot_redo: @shot_redo,
    once: @once,
  }
}

// A repeated option keeps its last value, which for these would drop layers or frames in silence.
// A List field would catch that too, but --help would say that it can be repeated.
table ListOption | flag: Str       | refusal: LogLine {
  layers         | "--layers"      | "--layers was given twice: put all the layers in one list"
  allow_small    | "--allow-small" | "--allow-small was given twice: put all the frames in one list"
}

// Only an option's name can begin with two dashes, unless it comes after "--".
fn ListOption.is_repeated(self) -> Bool {
  words = Env.args()
  end = words.find_where(word => word == "--") else words.size
  words[..end].count(word => word.cut('=').0 == @flag) > 1
}

fn main() -> u8 {
  options = cli.read<Options>("framewatch") catch e { return cli.report(e) }
  for option in ListOption.all {
    if option.is_repeated() { return cli.report(cli.invalid("framewatch", option.refusal)) }
  }

  settings = options.settings() catch e {
    message = match e {
      names.Misfit(misfit) => misfit.message
      exemptions.Problem(problem) => problem.message
    }

    return cli.report(cli.invalid("framewatch", message))
  }

  is_ready = watcher.run(options.folder.path(), settings) catch e {
    return io.report(2, "framewatch: {e}")
  }

  if is_ready { 0 } else { 1 }
}
