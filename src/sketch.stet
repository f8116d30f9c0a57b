// Reads a picture that's typed as rows of fabric letters, where a dot means that any fabric will
// do.
import ./design { Fabric }
import ./picture { Picture, solid_pixel }

pub type Mistake = empty | uneven(line: Size) | unknown_letter(line: Size, letter: Char)

Mistake is Shown {
  fn text(self) -> Text {
    match self {
      :empty => "the sketch is empty"
      :uneven(line) => "line {line}: this row isn't as long as the first one"
      :unknown_letter(line, letter) => "line {line}: no fabric has the letter '{letter}'"
    }
  }
}

// A fabric's letter is one byte.
pub fn parse(text: Str, fabrics: [Fabric]) -> Picture {
  var pixels = [u32(0); 256], is_known = [false; 256]
  is_known['.'] = true
  for fabric in fabrics {
    letter = u8(fabric.letter)
    (pixels[letter], is_known[letter]) = (solid_pixel(fabric.color).load_le32(0), true)
  }

  var bytes = List<u8>(), width = 0, height = 0
  bytes.reserve(4 * text.size)
  for index, line in text.trim_prefix("\u{feff}").lines() {
    row = line.trim()
    if row.is_empty() { continue }

    bytes.grow_to(bytes.size + 4 * row.size, 0)
    edit drawn = bytes[bytes.size - 4 * row.size..]
    for x in 0..row.size {
      if not is_known[row[x]] {
        fail Mistake.unknown_letter(index + 1, row[x..].char_list()[0])
      }

      drawn.store_le32(4 * x, pixels[row[x]])
    }

    if height == 0 { width = row.size }
    if row.size != width { fail Mistake.uneven(index + 1) }
    height += 1
  }

  if height == 0 { fail Mistake.empty }
  Picture { width, height, bytes }
}
