fn role(name: Str, pattern: Str = "sh010.####.exr") -> Role? {
  (Pattern.read(pattern) else panic("not a pattern")).role_of(name)
}

expect role("sh010.0042.exr") == :frame(42)
expect role("sh010.0000.exr") == :frame(0)
expect role("sh010.12345.exr") == :frame(12345)
expect role("7", "#") == :frame(7)
expect role("é2007.png", "é2###.png") == :frame(7)
expect role("relight.ticket") == :ticket
expect role("R2.TICKET") == :ticket

test "a temporary name is a draft of its frame" {
  name = each(
    ".sh010.0042.exr.Xk3p9a",
    ".sh010.0042.exr",
    "sh010.0042.exr.812.tmp",
    "sh010.0042.exr.part",
    "sh010.0042.exr~",
  )
  expect role(name) == :draft(42)
}

expect role("sh.0003.beauty.tmp.exr", "sh.####.beauty.exr") == :draft(3)
expect role("sh.0003.tmp.beauty.exr", "sh.####.beauty.exr") is none

// A pattern, as the parts before its number, after it, and from its extension on.
table Shape | start: Str | stem: Str | extension: Str {
  plain     | "sh."      | ""        | ".exr"
  layered   | "sh.v2."   | ".beauty" | ".exr"
  joined    | ""         | "_"       | ".tif"
  marked    | "sh."      | ".tmp"    | ".part"
}

table Mark {
  tmp
  temp
  part
  partial
}

fn Shape.role_with(self, number: Str, text: Str) -> Role? {
  role("{@start}{number}{@stem}{text}{@extension}", "{@start}####{@stem}{@extension}")
}

test "text before the extension makes a draft, if it ends in a separator and a mark" (
  shape: Shape,
  frame: Frame,
  text: Text,
  mark: Mark,
) {
  number = frame.zero_pad(4)
  ending = each(".", "_") + mark.name

  // A digit just after the number is part of it.
  is_renumbered = shape.stem == "" and text.get(0) is some('0'..='9')
  expect (shape.role_with(number, text + ending) == :draft(frame)) == not is_renumbered
  expect shape.role_with("0{number}", ending) is none
}

test "and no other text there does" (shape: Shape, frame: Frame, text: Text, mark: Mark) {
  if shape is :marked { return }  // Its extension alone can make a draft.
  word = mark.name
  near_miss = each(word, "{text}-{word}", "{text}.x{word}", "{text}.{word}s", "{text}.{word}.")
  expect shape.role_with(frame.zero_pad(4), near_miss) is none
}

// With no dot after the number, there's no extension.
expect role(each("sh.0003.tmp.exr", "sh.0003_tmp", "sh_tmp.0003"), "sh.####") is none

test "other files have no role" {
  name = each(
    "",
    "sh010.42.exr",
    "sh010.00042.exr",
    "sh010..exr",
    "sh010.-001.exr",
    "sh010.0042.jpg",
    "sh010.0042.exr.md5",
    "sh020.0042.exr",
    "sh010.1000000000000000000.exr",
    "._r1.ticket",
    "r1.ticket.tmp",
  )
  expect role(name) is none
}

test "a pattern that can't tell one frame from another file is refused" {
  expect Pattern.read(each("", "a.exr", "#.#.exr", "a/#.exr", "#1.exr", "#.ticket")) is none
}

expect "{Pattern.read("a.###.exr") else panic("it's a pattern")}" == "a.###.exr"

test "any name can be looked up" (name: Text) { _ = role("sh010.{name}") }

test "a frame's name leads back to it" (frame: Frame) {
  pattern = Pattern.read("sh010.####.exr") else panic("it's a pattern")
  expect pattern.role_of(pattern.name_of(frame)) == :frame(frame)
}
