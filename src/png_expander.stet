// Decompresses a PNG's rows into windows, and says which rows each has.
import ./filters { band_rows }
import ./png_format { Header, Pass, Problem }
import ./png_rows { Piece }
import ./zlib { Inflater, Segment, Window }

// How much a window may hold.
// - `rows`: about 128 KB, which stays in the processor's cache.
// - `bands`: the same, rounded up to whole bands.
// - `segments`: whatever a segment gives, within reason, so that no window is filled by two cores.
pub type Portion = rows | bands | segments

const cached_size = 1 << 17

pub type Expander {
  header: Header,
  portion: Portion,
  inflater: Inflater,

  // The passes that aren't finished, and how many rows of the first are.
  passes: List<Pass>,
  rows_done: Size = 0,

  // The window that's being filled, and whether it has been made ready.
  pub window: Window? = none,
  is_started: Bool = false,

  // The checksum that the stream ended with, once all of the rows are out.
  pub readonly checksum: u32? = none,
}

pub fn Expander.new(header: Header, portion: Portion) -> Expander {
  Expander { header, portion, inflater: Inflater.new(), passes: header.passes() }
}

// `piece` is given if the window has been closed, and has to be replaced.
pub data Outcome { piece: Piece? = none, is_segment_spent: Bool = false }

pub fn Expander.add(edit self, edit segment: Segment) { @inflater.add(edit segment) }

// Goes on with the segment that was added last, until it's spent or the window is full.
pub fn Expander.expand(edit self, edit segment: Segment) -> Outcome fails Problem {
  edit window = @window else panic("it's given a window first")
  pass = @passes[0]
  stride = 1 + @header.row_size(pass)
  rows_left = @header.rows_in(pass) - @rows_done
  most = min(rows_left, rows_per_window(@portion, stride))

  // Asking for a byte too many finds the end of the stream.
  is_last = most == rows_left and @passes.size == 1
  if not @is_started { @inflater.start(edit window, most * stride + Int(is_last)) }
  @is_started = true

  progress = @inflater.fill(edit window) catch _ { fail Problem.damaged }
  count = window.size() / stride
  match progress {
    :hungry => {
      @inflater.give_back(edit segment)
      if @portion is not :segments or count == 0 or count == most {
        return Outcome { is_segment_spent: true }
      }
    }
    :full => if is_last { fail Problem.damaged }
    :ended(checksum) => {
      if not is_last or window.size() != most * stride { fail Problem.damaged }
      @checksum = checksum
    }
  }

  @inflater.close(edit window, count * stride)
  piece = Piece { pass, first: @rows_done, count }
  (@is_started, @rows_done) = (false, @rows_done + count)
  if count == rows_left {
    @passes.remove(0)
    @rows_done = 0
  }

  Outcome { piece, is_segment_spent: progress is :hungry }
}

fn rows_per_window(portion: Portion, stride: Size) -> Size {
  match portion {
    :rows => cached_size.ceil_div(stride)
    :bands => cached_size.ceil_div(stride).round_up(band_rows)
    :segments => (4 * cached_size).ceil_div(stride).round_up(band_rows)
  }
}
