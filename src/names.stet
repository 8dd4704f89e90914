// What a file is for, going by its name.
import ./ranges { Frame }

// The frames' name, with a # for each digit that their numbers are padded to.
pub type Pattern { prefix: Text, width: Size, suffix: Text }

pub type Role =
  | ticket
  | frame(Frame)
  | draft(Frame)  // A temporary file that will be renamed over the frame.

const draft_endings: List<Text> = [".tmp", ".temp", ".part", ".partial", "~"]
const draft_marks: List<Text> = ["tmp", "temp", "part", "partial"]
const digit = ascii_set("0123456789")

pub Pattern is Shown, FromText {
  misfit = "must be a file name with one run of # for the number, such as shot.####.exr"

  fn text(self) -> Text { @prefix + "#".repeat(@width) + @suffix }

  fn read(text: Str) -> Pattern? {
    start = try text.find('#')
    end = text.skip(start, "#")
    suffix = text[end..]
    if text.has('/') or suffix.has('#') or is_ticket(text) { return none }
    if suffix.get(0) is some(next) and next.is_digit() { return none }
    Pattern { prefix: text[..start], width: end - start, suffix }
  }
}

pub fn Pattern.name_of(self, frame: Frame) -> Text { @prefix + @digits_of(frame) + @suffix }

fn Pattern.digits_of(self, frame: Frame) -> Text { "{frame}".pad_start(@width, '0') }

// Returns none for a file that has nothing to do with the shot.
pub fn Pattern.role_of(self, name: Str) -> Role? {
  // No two files are the same frame.
  claim if result is some(:frame(frame)) { name == @name_of(frame) }

  if is_ticket(name) { return :ticket }
  if @split(name) is some((frame, rest)) {
    if rest == @suffix { return :frame(frame) }
    if @has_draft_ending(rest) or @has_draft_mark(rest) { return :draft(frame) }
  }

  (frame, rest) = try @split(try name.strip_prefix("."))
  if rest.starts_with(@suffix) { :draft(frame) } else { none }
}

// If the name begins as a frame's does, returns that frame and what follows its number. The padding
// has to be exact, so that no two files can be the same frame.
fn Pattern.split(self, name: Str) -> (Frame, Str)? {
  numbered = try name.strip_prefix(@prefix)
  digits = numbered[..numbered.skip(0, digit)]
  frame = try ranges.parse_frame(digits)
  if digits != @digits_of(frame) { return none }
  (frame, numbered[digits.size..])
}

// Whether what follows the number goes on past the suffix, as .exr.part does.
fn Pattern.has_draft_ending(self, rest: Str) -> Bool {
  added = rest.strip_prefix(@suffix) else return false
  draft_endings.any(ending => added.ends_with(ending))
}

// Whether what follows the number is the suffix with a mark before its extension, as .tmp.exr is.
fn Pattern.has_draft_mark(self, rest: Str) -> Bool {
  dot = @suffix.find_last('.') else return false
  added = rest.strip_prefix(@suffix[..dot])?.strip_suffix(@suffix[dot..]) else return false
  draft_marks.any(mark => added.ends_with(".{mark}") or added.ends_with("_{mark}"))
}

fn is_ticket(name: Str) -> Bool {
  name.lower_ascii().ends_with(".ticket") and not name.starts_with(".")
}
