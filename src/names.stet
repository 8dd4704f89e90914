// What a file is for, going by its name.
import ./layers { Layer, Layers }
import ./ranges { Frame }

// The frames' name, with a # for each digit that their numbers are padded to.
pub type Pattern { prefix: Text, width: Size, suffix: Text }

pub type Role =
  | ticket
  | frame(Layer, Frame)
  | draft(Layer, Frame)  // A temporary file that will be renamed over the frame.

const placeholder = `{layer}`
const draft_endings: List<Text> = [".tmp", ".temp", ".part", ".partial", "~"]
const draft_marks: List<Text> = ["tmp", "temp", "part", "partial"]
const digit = ascii_set("0123456789")

pub Pattern is Shown, FromText {
  misfit = "must be a file name with one run of # for the number, such as shot.####.exr"

  fn text(self) -> Text { @prefix + "#".repeat(@width) + @suffix }

  fn read(text: Str) -> Pattern? {
    start = try text.find('#')
    end = text.skip(start, "#")
    suffix = text[end..]
    if text.has('/') or suffix.has('#') or is_ticket(text) { return none }
    if suffix.get(0) is some(next) and next.is_digit() { return none }
    Pattern { prefix: text[..start], width: end - start, suffix }
  }
}

// How the files of all a shot's layers are named.
pub type Naming { pub readonly layers: Layers, patterns: List<Pattern> }
  claim @patterns.size == @layers.count()

pub table Misfit | message: LogLine {
  no_layers      | "PATTERN has \{layer}, so it needs --layers"
  no_placeholder | "with --layers, PATTERN must have \{layer} once"
  not_apart      | "PATTERN must have something besides digits between \{layer} and the #s"
  bad_pattern    | "PATTERN must still be a frame's name with each layer's name put in"
}

pub fn Naming.new(pattern: Pattern, layers: Layers) -> Naming {
  text = pattern.text()
  if not layers.are_named() {
    if text.contains(placeholder) { fail Misfit.no_layers }
    return Naming { layers, patterns: [pattern] }
  }

  if text.count(placeholder) != 1 { fail Misfit.no_placeholder }
  between = pattern.prefix.cut_text(placeholder).1 else pattern.suffix.cut_text(placeholder).0
  if between.skip(0, digit) == between.size { fail Misfit.not_apart }
  patterns = layers.names.map(name => {
    Pattern.read(text.replace(placeholder, name)) else fail Misfit.bad_pattern
  })

  Naming { layers, patterns }
}

pub fn Naming.name_of(self, layer: Layer, frame: Frame) -> Text { @patterns[layer].name_of(frame) }

// Whether the layer has no better right to the name than `winner`. A frame beats a draft, and then
// the longest layer name wins.
spec fn Naming.yields_to(self, name: Str, layer: Layer, winner: Role?) -> Bool {
  role = @patterns[layer].role_of(name, layer) else return true
  match winner {
    some(:frame(_, _)) => true
    some(:draft(its, _)) => role is :draft(_, _)
      and (its == layer or @layers.names[its].size >= @layers.names[layer].size)
    some(:ticket) | none => false
  }
}

// Returns none for a file that has nothing to do with the shot.
pub fn Naming.role_of(self, name: Str) -> Role? {
  claim if result is some(:frame(layer, _) | :draft(layer, _)) { layer < @layers.count() }

  // No two files are the same frame of a layer.
  claim if result is some(:frame(layer, frame)) { name == @name_of(layer, frame) }

  claim if result is some(:frame(layer, _) | :draft(layer, _)) {
    result == @patterns[layer].role_of(name, layer)
  }

  claim is_ticket(name) or every layer in 0..@patterns.size { @yields_to(name, layer, result) }

  if is_ticket(name) { return :ticket }
  var draft: Role? = none
  for layer, pattern in @patterns {
    invariant draft is not some(:frame(_, _))
    invariant every done in 0..layer { @yields_to(name, done, draft) }

    role = pattern.role_of(name, layer) else continue

    // A layer's name is set apart from the number, so no name is a frame in two layers.
    if role is :frame(_, _) { return role }
    if draft is some(:draft(rival, _)) and @layers.names[rival].size >= @layers.names[layer].size {
      continue
    }

    draft = role
  }

  draft
}

fn Pattern.name_of(self, frame: Frame) -> Text { @prefix + @digits_of(frame) + @suffix }

fn Pattern.digits_of(self, frame: Frame) -> Text { "{frame}".pad_start(@width, '0') }

// Returns what the file would be if this pattern's layer were the only one.
fn Pattern.role_of(self, name: Str, layer: Layer) -> Role? {
  claim if result is some(:frame(its, _) | :draft(its, _)) { its == layer }
  claim if result is some(:frame(_, frame)) { name == @name_of(frame) }

  if @split(name) is some((frame, rest)) {
    if rest == @suffix { return :frame(layer, frame) }
    if @has_draft_ending(rest) or @has_draft_mark(rest) { return :draft(layer, frame) }
  }

  (frame, rest) = try @split(try name.strip_prefix("."))
  if rest.starts_with(@suffix) { :draft(layer, frame) } else { none }
}

// If the name begins as a frame's does, returns that frame and what follows its number. The padding
// has to be exact, so that no two files can be the same frame.
fn Pattern.split(self, name: Str) -> (Frame, Str)? {
  numbered = try name.strip_prefix(@prefix)
  digits = numbered[..numbered.skip(0, digit)]
  frame = try ranges.parse_frame(digits)
  if digits != @digits_of(frame) { return none }
  (frame, numbered[digits.size..])
}

// Whether what follows the number goes on past the suffix, as .exr.part does.
fn Pattern.has_draft_ending(self, rest: Str) -> Bool {
  added = rest.strip_prefix(@suffix) else return false
  draft_endings.any(ending => added.ends_with(ending))
}

// Whether what follows the number is the suffix with a mark before its extension, as .tmp.exr is.
fn Pattern.has_draft_mark(self, rest: Str) -> Bool {
  dot = @suffix.find_last('.') else return false
  added = rest.strip_prefix(@suffix[..dot])?.strip_suffix(@suffix[dot..]) else return false
  draft_marks.any(mark => added.ends_with(".{mark}") or added.ends_with("_{mark}"))
}

fn is_ticket(name: Str) -> Bool {
  name.lower_ascii().ends_with(".ticket") and not name.starts_with(".")
}
