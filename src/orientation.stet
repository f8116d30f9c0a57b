// Puts a picture upright that's stored rotated or mirrored.
//
// An average is the same whichever way up its pixels are. So the picture is sliced as it's stored,
// and only its cells are moved.
import ./slices { Cell, Slices, is_repeat }

// What has to be done to a stored picture, in the order of Exif's numbers from 1. Transposing comes
// first, and makes its rows into columns. Mirroring swaps left and right, and flipping swaps top
// and bottom.
pub table Orientation | transposes: Bool | mirrors: Bool | flips: Bool {
  top_left            | false            | false         | false
  top_right           | false            | true          | false
  bottom_right        | false            | true          | true
  bottom_left         | false            | false         | true
  left_top            | true             | false         | false
  right_top           | true             | true          | false
  right_bottom        | true             | true          | true
  left_bottom         | true             | false         | true
}

// Returns how many cells to divide the stored picture into, across and down.
pub fn Orientation.stored_cells(self, count: Size, strips: Size) -> (Size, Size) {
  if @transposes { (strips, count) } else { (count, strips) }
}

// Takes the slices of a stored picture that has `height` rows of pixels.
pub fn Orientation.upright(self, take stored: Slices, height: Size) -> Slices {
  var slices = if @transposes { transposed(stored, height) } else { stored }
  if @mirrors {
    slices.repeats.reverse()
    slices.cells.reverse()  // This flips it too.
  }

  if @flips != @mirrors {
    for at in 0..slices.repeats.size { slices.cells.chunk(at, slices.strips).reverse() }
  }

  slices
}

// Each strip becomes a slice. Those that lie in the same row of pixels are stored once.
fn transposed(stored: Slices, height: Size) -> Slices {
  var repeats = List<Size>(), cells = List<Cell>()
  strips = stored.strips
  for strip in 0..strips {
    if is_repeat(strip, strips, height) {
      repeats[repeats.size - 1] += 1
      continue
    }

    repeats.push(1)
    for at, count in stored.repeats { cells.grow_by(count, stored.cells[at * strips + strip]) }
  }

  Slices { strips: stored.repeats.sum(), repeats, cells }
}
