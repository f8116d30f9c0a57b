// Reads a picture that's typed as rows of fabric letters, where a dot means that any fabric will
// do.
import ./design { Fabric, find_letter }
import ./picture { Picture, solid_pixel, transparent }

pub type Mistake = empty | uneven(line: Size) | unknown_letter(line: Size, letter: Char)

Mistake is Shown {
  fn text(self) -> Text {
    match self {
      :empty => "the sketch is empty"
      :uneven(line) => "line {line}: this row isn't as long as the first one"
      :unknown_letter(line, letter) => "line {line}: no fabric has the letter '{letter}'"
    }
  }
}

pub fn parse(text: Str, fabrics: [Fabric]) -> Picture {
  var bytes = List<u8>(), width = 0, height = 0
  for index, line in text.trim_prefix("\u{feff}").lines() {
    row = line.trim()
    if row.is_empty() { continue }

    for letter in row.chars {
      if letter == '.' {
        bytes.extend(transparent)
      } else {
        fabric = find_letter(fabrics, letter) else fail Mistake.unknown_letter(index + 1, letter)
        bytes.extend(solid_pixel(fabrics[fabric].color))
      }
    }

    if height == 0 { width = row.char_count() }
    if row.char_count() != width { fail Mistake.uneven(index + 1) }
    height += 1
  }

  if height == 0 { fail Mistake.empty }
  Picture { width, height, bytes }
}
