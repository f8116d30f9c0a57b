// Reads a PNG of any color type and bit depth, interlaced or not, straight into slices. Neither the
// file nor its pixels are held whole, unless it's interlaced.
import ./png_chunks { Reader }
import ./png_format { Header, Problem, read_colors, read_header }
import ./png_rows { Painter, pieces_of }
import ./png_writer { signature }
import ./slices { Slices }
import ./zlib { Inflater, Segment, Splitter, Window, max_expansion }

const input_size = 1 << 15

// A picture that compresses this many times over is taken for a drawing.
const flat_ratio = 40

pub fn is_png(file: [u8]) -> Bool { file.starts_with(signature) }

pub fn read_bytes(file: [u8], count: Size, strips: Size) -> Slices fails Problem {
  require is_png(file)

  read(file.size, count, strips, (at, edit into) => {
    bytes = file[at..].first_items(into.size)
    into[..bytes.size].copy_from(bytes)
    bytes.size
  })
}

// Returns the picture as `count` slices of `strips` cells. `read_at` fills a buffer from an offset
// in the file, and returns how much it read.
pub fn read<E>(
  file_size: Size,
  count: Size,
  strips: Size,
  read_at: fn(Int, edit [u8]) -> Int fails E,
) -> Slices {
  var reader = Reader.new(file_size), input = List<u8>()
  reader.read_data(edit input, input_size, read_at)
  var description = copy reader.description
  loop {
    var problem: Problem? = none
    slices: Slices? = {
      header = read_header(description.header)
      colors = read_colors(header, description.palette, description.transparency)
      if header.stored_size() / max_expansion > file_size { fail Problem.damaged }

      is_flat = header.stored_size() / flat_ratio > file_size
      read_rows(
        header,
        is_flat,
        Painter.new(header, colors, count, strips),
        edit reader,
        edit input,
        read_at,
      )
    } catch Problem(found) {
      problem = found
      none
    }

    // A fault in a later chunk comes before any in the picture, and a later description counts.
    reader.read_to_end(read_at)
    if reader.description == description {
      return slices else fail problem else panic("there are slices or a problem")
    }

    description = reader.description
    reader = Reader.new(file_size)
    input.clear()
  }
}

fn read_rows<E>(
  header: Header,
  is_flat: Bool,
  take painter: Painter,
  edit reader: Reader,
  edit input: List<u8>,
  read_at: fn(Int, edit [u8]) -> Int fails E,
) -> Slices {
  var inflater = Inflater.new(), window = Window.new()
  var splitter = Splitter.new(input.take(), input_size, false), segment = Segment.new()
  pieces = pieces_of(header, is_flat)
  for index, piece in pieces {
    // Asking for a byte too many finds the end of the stream.
    is_last = index == pieces.size - 1
    inflater.start(edit window, piece.size + Int(is_last))
    loop {
      match inflater.fill(edit window) catch _ { fail Problem.damaged } {
        :hungry if not splitter.is_done => {
          splitter.cut(
            edit segment,
            (edit data, size) => reader.read_data(edit data, size, read_at),
          )
          segment = inflater.add(segment)
        }
        :full if not is_last => break
        :ended(checksum) if is_last and window.piece().size == piece.size => {
          painter.paint(piece, edit window.piece())
          return painter.finish(checksum)
        }
        else => fail Problem.damaged
      }
    }

    painter.paint(piece, edit window.piece())
  }

  panic("a picture has a last piece")
}
