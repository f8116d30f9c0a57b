// Sweeps across the quilt a slice at a time, and keeps the cheapest plans that reach each edge.
//
// A *way* is an index into a row of scores, and so stands for an opening and which way up the ring
// is. A *span* is a column's width in slices. A *key* has a cost in its high 32 bits, and below
// that the opening, the turn and the span of the last column. So the least of some keys is the
// cheapest, breaks ties, and also says which choice it was. Only those choices are kept for every
// edge.
part recurrence, steps, proofs/best, proofs/recurrence, proofs/steps

import cpu/simd512
import ./design { Design }
import ./grid { Grid, max_cells }
import ./plan { Column, is_step, keeps_the_rules, may_be_joined, may_follow, width_of }
import ./plan_score { Target, is_best }
import ./score { opening_of, padded, stride_for }

// A plan costs its total mismatch, and these for each column. They're as small as a mismatch can
// be, and only keep a plan from having seams and turns that gain nothing.
pub const column_cost = 1
pub const turn_cost = 1

const cost_unit = 1 << 32
const unreachable = Int.max_value()

// This many consecutive spans are quicker to try as a Window than one at a time.
const min_window = 4

type SpanBits = Int where 0 <= it <= 20

pub type Sweep {
  strips: Size,
  stride: Size,
  span_bits: SpanBits,
  lone_spans: List<Size>,
  windows: List<Window>,
  edge: Size = 0,

  // What a column adds to a key for each way, apart from its scores and its span.
  charges: List<Int>,

  // Each way's scores for all the slices so far, as a key whose span counts those slices.
  running: List<Int>,

  // A ring of rows for the latest edges. Each has the least that the quilt can cost up to there, if
  // a column starts there in that way, less `running` as it was. Adding `running` at a later edge
  // then gives the key for a column that reaches there, whatever its width.
  starting: List<Int>,

  // The least key for a column that ends at this edge in each way.
  ending: List<Int>,
  steps: Steps,

  // For each edge and opening, the low and high halves of the choice of the column before. The
  // second is empty unless a choice needs it.
  low_choices: List<u16>,
  high_choices: List<u16>,
}

// The spans are sorted.
pub fn Sweep.new(design: Design, slices: Size, spans: [Size]) -> Sweep {
  require spans.size >= 1

  strips = design.tube.size
  stride = stride_for(strips)
  ways = if design.may_turn { 2 * stride } else { stride }
  span_bits = spans[spans.size - 1].bit_width()

  var lone_spans = List<Size>(), windows = List<Window>(), first = 0, depth = 0
  for at, span in spans {
    if spans.get(at + 1) == span + 1 { continue }
    if span - spans[first] + 1 >= min_window {
      windows.push(Window.new(spans[first], span, ways))
      depth = spans[first]
    } else {
      lone_spans.extend(spans[first..at + 1])
      depth = span
    }

    first = at + 1
  }

  charges = List.filled_by(ways, way => {
    turns = way / stride
    (column_cost + turns * turn_cost) * cost_unit + ((2 * (way % stride) + turns) << span_bits)
  })

  choices = (slices + 1) * strips
  Sweep {
    strips,
    stride,
    span_bits,
    lone_spans,
    windows,
    charges,
    running: List.filled(ways, 0),
    starting: List.filled(depth * ways, 0),
    ending: List.filled(ways, 0),
    steps: Steps.new(Limits { strips, min_step: design.min_step, max_step: design.max_step }),
    low_choices: List.filled(choices, u16(0)),
    high_choices: List.filled(
      if (2 * strips) << span_bits > 1 << 16 { choices } else { 0 },
      u16(0),
    ),
  }
}

// Moves to the next edge. `is_edge` says whether any run of columns ends there.
pub simd fn Sweep.add_slice(edit self, scores: [i32], is_edge: Bool) {
  simd512.enable()
  ways = @running.size
  depth = @starting.size / ways
  @edge += 1
  add_scores(edit @running, scores)

  @ending.fill(unreachable)
  for edit window in @windows {
    if window.narrowest > @edge { break }
    window.slide(@starting.chunk((@edge - window.narrowest) % depth, ways), edit @ending)
  }

  if not is_edge {
    @starting.chunk(@edge % depth, ways).fill(unreachable)
    return
  }

  for span in @lone_spans {
    if span > @edge { break }
    keep_least(edit @ending, @starting.chunk((@edge - span) % depth, ways))
  }

  end_columns(edit @ending, @running, @charges)
  if ways > @stride { keep_least(edit @ending[..@stride], @ending[@stride..]) }

  @steps.find_least(@ending[..@strips], @span_bits)
  before = @steps.least[..@stride]
  edit row = @starting.chunk(@edge % depth, ways)
  for first in 0..ways by @stride {
    start_columns(edit row[first..][..@stride], before, @running[first..][..@stride])
  }

  keep_bits(edit @low_choices.chunk(@edge, @strips), before[..@strips], 0)
  if not @high_choices.is_empty() {
    keep_bits(edit @high_choices.chunk(@edge, @strips), before[..@strips], 16)
  }
}

// Follows the cheapest choices from the last edge back to the left side.
pub fn Sweep.columns(self, slice_width: Size) -> List<Column> {
  var columns = List<Column>(), edge = @edge, choice = choice_in(least_of(@ending[..@strips]))
  while edge > 0 {
    span = choice % (1 << @span_bits)
    opening = choice >> (@span_bits + 1)
    is_turned = (choice >> @span_bits) % 2 == 1
    columns.push(Column { opening, is_turned, width: span * slice_width })

    edge -= span
    at = edge * @strips + opening
    choice = @low_choices[at]
    if not @high_choices.is_empty() { choice += Int(@high_choices[at]) << 16 }
  }

  columns.reverse()
  columns
}

// The least of the last few rows of starting keys, in a time that doesn't depend on how many those
// are (van Herk's method). Rows come in blocks as long as the window, so it always covers the end
// of one block and the start of the next.
type Window {
  narrowest: Size,
  filled: Size = 0,

  // The rows of this block, and after them the least of the last block from each row to its end.
  // One more row is always unreachable.
  rows: List<Int>,
  least_filled: List<Int>,
}

fn Window.new(narrowest: Size, widest: Size, ways: Size) -> Window {
  Window {
    narrowest,
    rows: List.filled((widest - narrowest + 2) * ways, unreachable),
    least_filled: List.filled(ways, unreachable),
  }
}

// Takes in a row, drops the oldest, and lowers `least` to the least that's in the window.
inline fn Window.slide(edit self, row: [Int], edit least: [Int]) {
  ways = row.size
  at = (@filled + 1) * ways
  add_to_block(row, edit @rows[at - ways..at], @rows[at..at + ways], edit @least_filled, edit least)
  @filled += 1
  if at + ways < @rows.size { return }

  for later in reverse 2..@filled {
    start = later * ways
    keep_least(edit @rows[start - ways..start], @rows[start..start + ways])
  }

  @least_filled.fill(unreachable)
  @filled = 0
}

inline fn add_to_block(
  row: [Int],
  edit stored: [Int],
  older: [Int],
  edit newer: [Int],
  edit least: [Int],
) {
  require stored.size == row.size, older.size == row.size
  require newer.size == row.size, least.size == row.size

  for way, key in row {
    stored[way] = key
    newer[way] = min(newer[way], key)
    least[way] = min(least[way], min(newer[way], older[way]))
  }
}

inline fn choice_in(key: Int) -> Int {
  claim result == key.floor_mod(cost_unit)

  key & (cost_unit - 1)
}

spec fn opening_in(key: Int, span_bits: SpanBits) -> Int {
  key.floor_mod(cost_unit) >> (span_bits + 1)
}

inline fn add_scores(edit running: [Int], scores: [i32]) {
  require scores.size == running.size

  for way, score in scores { running[way] += Int(score) * cost_unit + 1 }
}

inline fn end_columns(edit keys: [Int], running: [Int], charges: [Int]) {
  require running.size == keys.size, charges.size == keys.size

  for way in 0..keys.size { keys[way] += running[way] + charges[way] }
}

inline fn start_columns(edit keys: [Int], before: [Int], running: [Int]) {
  require before.size == keys.size, running.size == keys.size

  for seam in 0..keys.size { keys[seam] = (before[seam] & -cost_unit) - running[seam] }
}

inline fn keep_bits(edit halves: [u16], keys: [Int], shift: Int) {
  require keys.size == halves.size, 0 <= shift <= 16

  for seam, key in keys { halves[seam] = u16((key >> shift) & 0xffff) }
}

inline fn keep_least(edit least: [Int], keys: [Int]) {
  require keys.size == least.size

  for way, key in keys { least[way] = min(least[way], key) }
}

inline fn least_of(keys: [Int]) -> Int {
  claim every key in keys { result <= key }
  claim keys.has(result) or (keys.is_empty() and result == unreachable)

  var least = unreachable
  for key in keys { least = min(least, key) }
  least
}
