import ./helpers { ticket }

expect parse("render 12\nframes 1001-1100\n") == ticket(12, "1001-1100")
expect parse("# fixes the hair\r\n\r\n  frames\t3, 7-9 \r\nrender 012") == ticket(12, "3,7-9")

expect parse([0xff]) fails :not_text
expect parse("") fails :no_render
expect parse("render two\nframes 1") fails :no_render
expect parse("render -1\nframes 1") fails :no_render
expect parse("render 1") fails :no_frames
expect parse("render 1\nframes 9-1") fails :no_frames
expect parse("render 1\nframes 1\nframes 2") fails :repeated_line
expect parse("render 1\nrender 2\nframes 2") fails :repeated_line
expect parse("render 1\nframes 1\nstep 2") fails :unknown_line

test "each frame is wanted from the newest ticket that covers it, in any order" {
  var all = [ticket(1, "1-10"), ticket(3, "5"), ticket(2, "4-6"), ticket(2, "12")]
  if each(false, true) { all.reverse() }
  expect [0, 1, 4, 5, 6, 7, 11, 12].map(frame => wanted_render(all, frame))
    == [none, 1, 2, 3, 2, 1, none, 2]
}

test "damaged bytes are read or refused, without a panic" (position: u8, byte: u8) {
  var contents = copy "# a\nrender 12\nframes 1-10,12\n".bytes
  contents[Int(position) % contents.size] = byte
  read = parse(contents) catch Problem(_) { return }
  expect not read.frames.is_empty()
}
