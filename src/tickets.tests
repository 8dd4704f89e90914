import ./helpers { layers_of, ticket }

fn read(contents: [u8], list: Str = "") -> Ticket { parse(contents, layers_of(list)) }

expect read("render 12\nframes 1001-1100\n") == ticket(12, "1001-1100")
expect read("# fixes the hair\r\n\r\n  frames\t3, 7-9 \r\nrender 012") == ticket(12, "3,7-9")

expect read([0xff]) fails :not_text
expect read("") fails :no_render
expect read("render two\nframes 1") fails :no_render
expect read("render -1\nframes 1") fails :no_render
expect read("render 1") fails :no_frames
expect read("render 1\nframes 9-1") fails :no_frames
expect read("render 1\nframes 1\nframes 2") fails :repeated_line
expect read("render 1\nrender 2\nframes 2") fails :repeated_line
expect read("render 1\nframes 1\nstep 2") fails :unknown_line

expect read("render 1\nframes 1\n{each("layers depth", "layers")}") fails :unknown_line

fn layers_in(lines: Str) -> List<Layer>? {
  read("render 1\n{lines}\nframes 1", "beauty,depth,fx").layers
}

expect layers_in("") is none

expect layers_in(each("layers beauty,fx", " layers\tbeauty , fx\r", "layers beauty, fx,beauty"))
  == [0, 2]

expect layers_in(each("layers", "layers ,", "layers fx,")) fails :empty_layers
expect layers_in("layers fx\nlayers fx") fails :repeated_layers
expect layers_in("layer fx") fails :unknown_line_with_layers

expect layers_in("layers dpeth, fx, Beauty, none, dpeth") fails UnlistedLayers {
  names: ["dpeth", "Beauty", "none"],
}

expect layers_in("layers beauty fx") fails UnlistedLayers { names: ["beauty fx"] }

test "each frame is wanted from the newest ticket that covers it, in any order" {
  var all = [ticket(1, "1-10"), ticket(3, "5"), ticket(2, "4-6"), ticket(2, "12")]
  if each(false, true) { all.reverse() }
  expect [0, 1, 4, 5, 6, 7, 11, 12].map(frame => wanted_render(all, frame))
    == [none, 1, 2, 3, 2, 1, none, 2]
}

test "damaged bytes are read or refused, without a panic" (position: u8, byte: u8) {
  var contents = copy "# a\nrender 12\nframes 1-10,12\n".bytes
  contents[Int(position) % contents.size] = byte
  parsed = read(contents) catch Problem(_) { return }
  expect not parsed.frames.is_empty()
}
