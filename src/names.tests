import ./helpers { naming_of }

fn role(name: Str, pattern: Str = "sh010.####.exr", list: Str = "") -> Role? {
  naming_of(pattern, list).role_of(name)
}

expect role("sh010.0042.exr") == :frame(0, 42)
expect role("sh010.0000.exr") == :frame(0, 0)
expect role("sh010.12345.exr") == :frame(0, 12345)
expect role("7", "#") == :frame(0, 7)
expect role("é2007.png", "é2###.png") == :frame(0, 7)
expect role("relight.ticket") == :ticket
expect role("R2.TICKET") == :ticket

test "a temporary name is a draft of its frame" {
  name = each(
    ".sh010.0042.exr.Xk3p9a",
    ".sh010.0042.exr",
    "sh010.0042.exr.812.tmp",
    "sh010.0042.exr.part",
    "sh010.0042.exr~",
  )
  expect role(name) == :draft(0, 42)
}

expect role("sh.0003.beauty.tmp.exr", "sh.####.beauty.exr") == :draft(0, 3)
expect role("sh.0003.tmp.beauty.exr", "sh.####.beauty.exr") is none

// A pattern, as the parts before its number, after it, and from its extension on.
table Shape | start: Str | stem: Str | extension: Str {
  plain     | "sh."      | ""        | ".exr"
  layered   | "sh.v2."   | ".beauty" | ".exr"
  joined    | ""         | "_"       | ".tif"
  marked    | "sh."      | ".tmp"    | ".part"
}

table Mark {
  tmp
  temp
  part
  partial
}

fn Shape.role_with(self, number: Str, text: Str) -> Role? {
  role("{@start}{number}{@stem}{text}{@extension}", "{@start}####{@stem}{@extension}")
}

test "text before the extension makes a draft, if it ends in a separator and a mark" (
  shape: Shape,
  frame: Frame,
  text: Text,
  mark: Mark,
) {
  number = frame.zero_pad(4)
  ending = each(".", "_") + mark.name

  // A digit just after the number is part of it.
  is_renumbered = shape.stem == "" and text.get(0) is some('0'..='9')
  expect (shape.role_with(number, text + ending) == :draft(0, frame)) == not is_renumbered
  expect shape.role_with("0{number}", ending) is none
}

test "text before the extension makes no draft unless it ends in a separator and a mark" (
  shape: Shape,
  frame: Frame,
  text: Text,
  mark: Mark,
) {
  if shape is :marked { return }  // Its extension alone can make a draft.
  word = mark.name
  near_miss = each(word, "{text}-{word}", "{text}.x{word}", "{text}.{word}s", "{text}.{word}.")
  expect shape.role_with(frame.zero_pad(4), near_miss) is none
}

// With no dot after the number, there's no extension.
expect role(each("sh.0003.tmp.exr", "sh.0003_tmp", "sh_tmp.0003"), "sh.####") is none

test "a file that isn't a frame, a draft or a ticket has no role" {
  name = each(
    "",
    "sh010.42.exr",
    "sh010.00042.exr",
    "sh010..exr",
    "sh010.-001.exr",
    "sh010.0042.jpg",
    "sh010.0042.exr.md5",
    "sh020.0042.exr",
    "sh010.1000000000000000000.exr",
    "._r1.ticket",
    "r1.ticket.tmp",
  )
  expect role(name) is none
}

test "a pattern that can't tell one frame from another file is refused" {
  expect Pattern.read(each("", "a.exr", "#.#.exr", "a/#.exr", "#1.exr", "#.ticket")) is none
}

expect "{Pattern.read("a.###.exr") else panic("it's a pattern")}" == "a.###.exr"

test "any name can be looked up" (name: Text) { _ = role("sh010.{name}") }

test "a frame's name leads back to it" (frame: Frame) {
  naming = naming_of("sh010.####.exr")
  expect naming.role_of(naming.name_of(0, frame)) == :frame(0, frame)
}

const layer_first = `sh.{layer}.####.exr`
const layer_last = `sh.####.{layer}.exr`

expect role("sh.depth.0003.exr", layer_first, "beauty,depth") == :frame(1, 3)
expect role(".sh.depth.0003.exr.Xk3p9a", layer_first, "beauty,depth") == :draft(1, 3)
expect role("a.ticket", layer_first, "beauty,depth") == :ticket
expect role(each("sh.fx.0003.exr", "sh.Depth.0003.exr"), layer_first, "beauty,depth") is none

test "a frame beats a draft, and then the longest layer name wins, in either order" {
  (list, longer) = each(("depth,depth_part", 1), ("depth_part,depth", 0))
  expect role("sh.0003.depth_part.exr", layer_last, list) == :frame(longer, 3)
  expect role("sh.0003.depth_part.tmp.exr", layer_last, list) == :draft(longer, 3)
  expect role("sh.0003.depth.tmp.exr", layer_last, list) == :draft(1 - longer, 3)
}

// It's a draft of abcd by its ending, and of part by its mark.
expect role("sh.0003.abcd.tmp.part", `sh.####.{layer}`, each("abcd,part", "part,abcd"))
  == :draft(0, 3)

test "each layer's frames lead back to it, however alike the names are" (frame: Frame) {
  pattern = each(layer_first, layer_last, `{layer}v2#`, `#_{layer}`, `.{layer}_#`)
  naming = naming_of(pattern, "a,a_1,av2,a_tmp,av21,tmp")
  layer = each(0..6)
  expect naming.role_of(naming.name_of(layer, frame)) == :frame(layer, frame)
}

expect naming_of(layer_first) fails :no_layers
expect naming_of(each("sh.####.exr", `{layer}.#.{layer}`, `{Layer}.#`), "a") fails :no_placeholder

expect naming_of(
  each(`sh.{layer}#.exr`, `sh.{layer}01#.exr`, `sh.#{layer}.exr`),
  "a",
) fails :not_apart

expect naming_of(`sh.#.{layer}`, "a,Ticket") fails :bad_pattern
