// Tells a PNG from a sketch, and decides how much of the picture's file is held in memory. A wrong
// file may be larger than memory, or endless.
import ./design { Fabric }
import ./png_reader { is_png }
import ./sketch

// A sketch may have as many bytes as a PNG may have pixels.
const max_sketch_size = 256 << 20

// A file that can't be a picture is read this much further, to tell whether it's text.
const max_read_past_stray = 64 << 20

// `gather` would neither cut nor refuse a file of up to this size, so it may be read all at once.
// The three sizes needn't agree, and each can change by itself.
pub const max_whole_size = min(png_reader.min_start, min(max_read_past_stray, max_sketch_size))

pub type Contents =
  | whole_png(List<u8>)
  | start_of_png(List<u8>)  // This has over `png_reader.min_start` bytes, and more may follow.
  | text(Text)              // This is a whole sketch, or enough text to have its first mistake.

pub type Mistake = not_a_picture | long_sketch

Mistake is Shown {
  fn text(self) -> Text {
    match self {
      :not_a_picture => "a picture has to be a PNG, or a sketch in letters"
      :long_sketch => "a sketch has at most {max_sketch_size >> 20} MB"
    }
  }
}

// Takes a whole file, or as much of one as `gather` keeps.
pub fn Contents.of(take bytes: List<u8>) -> Contents {
  if not is_png(bytes) {
    return :text(bytes.into_text() else fail Mistake.not_a_picture)
  }

  if is_start_of_png(bytes) { :start_of_png(bytes) } else { :whole_png(bytes) }
}

fn is_start_of_png(bytes: [u8]) -> Bool { is_png(bytes) and bytes.size > png_reader.min_start }

// Reads no more of a file than it takes to tell what it holds. `next_piece` returns none at the
// end.
pub fn gather<E>(fabrics: [Fabric], next_piece: fn() -> List<u8>? fails E) -> Contents {
  var bytes = List<u8>(), stray: Size = 0
  while not is_start_of_png(bytes) and next_piece() is some(piece) {
    bytes.extend(piece)
    if is_png(bytes) { continue }

    stray = sketch.find_stray(bytes, stray, fabrics)
    if stray > max_sketch_size { fail Mistake.long_sketch }
    if bytes.size - stray > max_read_past_stray {
      bytes.truncate(bytes.trim_partial_char().size)
      break
    }
  }

  Contents.of(bytes)
}
