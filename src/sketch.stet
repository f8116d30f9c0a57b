// Reads a picture that's typed as rows of fabric letters, where a dot means that any fabric will
// do.
import ./design { Fabric, find_letter }
import ./picture { Picture, solid_pixel }

pub type Mistake =
  | empty
  | misaligned(line: Size)
  | uneven(line: Size)
  | unknown_letter(line: Size, letter: Char)

Mistake is Shown {
  fn text(self) -> Text {
    match self {
      :empty => "the sketch is empty"
      :misaligned(line) => "line {line}: this row isn't indented like the first one. "
        + "Use dots, and not spaces or tabs, to move its letters over"
      :uneven(line) => "line {line}: this row isn't as long as the first one"
      :unknown_letter(line, letter) => "line {line}: no fabric has the letter '{letter}'"
    }
  }
}

const byte_order_mark = "\u{feff}"

// A carriage return or a form feed at the start of a line doesn't move its letters over.
const line_breaks = ascii_set("\r\u{c}")

// Returns the first place from `from` whose byte no sketch could have, or else the size. It passes
// over the place where a byte order mark would be.
pub fn find_stray(bytes: [u8], from: Size, fabrics: [Fabric]) -> Size {
  require from <= bytes.size

  allowed = ascii_set_where(byte => {
    byte == '.' or byte.is_space() or find_letter(fabrics, Char(byte)) is not none
  })

  bytes.skip(max(from, min(byte_order_mark.size, bytes.size)), allowed)
}

// A fabric's letter is one byte.
pub fn parse(text: Str, fabrics: [Fabric]) -> Picture {
  var pixels = [u32(0); 256], is_known = [false; 256]
  is_known['.'] = true
  for fabric in fabrics {
    letter = u8(fabric.letter)
    (pixels[letter], is_known[letter]) = (solid_pixel(fabric.color).load_le32(0), true)
  }

  var bytes = List<u8>(), width = 0, height = 0, first_indent: Str = ""
  bytes.reserve(4 * text.size)

  // A list of the lines could take more memory than the pixels.
  for index, line in text.trim_prefix(byte_order_mark).split('\n') {
    row = line.trim()
    if row.is_empty() { continue }

    indent = indent_of(line)
    if height == 0 { (width, first_indent) = (row.size, indent) }
    if indent != first_indent { fail Mistake.misaligned(index + 1) }

    bytes.grow_to(bytes.size + 4 * row.size, 0)
    edit drawn = bytes[bytes.size - 4 * row.size..]
    for x in 0..row.size {
      if not is_known[row[x]] {
        (letter, _) = row.bytes.decode_char(x) else panic("it follows a whole letter")
        fail Mistake.unknown_letter(index + 1, letter)
      }

      drawn.store_le32(4 * x, pixels[row[x]])
    }

    if row.size != width { fail Mistake.uneven(index + 1) }
    height += 1
  }

  if height == 0 { fail Mistake.empty }
  Picture { width, height, bytes }
}

inline fn indent_of(line: Str) -> Str {
  line[..line.size - line.trim_start().size].trim_start_chars(line_breaks)
}
