// A frame names its render with a tag, such as "[render 12]", near the start of its file. Image
// formats store a comment or a text attribute as plain bytes, so this works for any of them.
import ./tickets { Render }

// How much of a file's start counts as its header.
pub const header_bytes = 65_536

const opening = "[render "
const digit = ascii_set("0123456789")

// Returns the render in the first whole tag. The closing bracket shows that no digit was cut off.
pub fn find_render(header: [u8]) -> Render? {
  var rest = header
  loop {
    rest = try rest.cut_bytes(opening).1
    end = rest.skip(0, digit)
    if rest.get(end) == ']' and rest[..end].parse_digits(10) is some(number) {
      return Render.of(number)
    }
  }
}
