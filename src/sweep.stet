// Sweeps across the quilt a slice at a time, and keeps the cheapest plans that reach each edge.
//
// A *way* is an index into a row of scores, and so stands for an opening and which way up the ring
// is. A *span* is a column's width in slices. A *key* is a cost with the choice of the last column
// below it (keys.stet). Only those choices are kept for every edge.
part choices, recurrence, window
part proofs/best, proofs/recurrence, proofs/sweep, proofs/window

import cpu/simd512
import ./design { Design }
import ./grid { Grid, is_rising, max_cells }
import ./keys { SpanBits, choice_in, cost_unit, least_of, opening_in, unreachable }
import ./plan { Column, join_one_more, keeps_the_rules, may_be_joined, width_of }
import ./plan_score { Target, column_cost_of, is_best, score_of_one_more }
import ./score { opening_of, padded, stride_for, ways_for }
import ./steps { StepRange, Steps, range_is_the_rule }

// A plan costs its total mismatch, and these for each column. They're as small as a mismatch can
// be, and only keep a plan from having seams and turns that gain nothing.
pub const column_cost = 1
pub const turn_cost = 1

// This many consecutive spans are quicker to try as a Window than one at a time.
const min_window = 4

pub type Sweep {
  pub readonly model: Model,
  pub readonly edge: Size = 0,
  strips: Size,
  stride: Size,
  span_bits: SpanBits,
  lone_spans: List<Size>,
  windows: List<Window>,

  // What a column adds to a key for each way, apart from its scores and its span.
  charges: List<Int>,

  // Each way's scores for all the slices so far, as a key whose span counts those slices.
  running: List<Int>,

  // A ring of rows for the latest edges. Each has the least that the quilt can cost up to there, if
  // a column starts there in that way, less `running` as it was. Adding `running` at a later edge
  // then gives the key for a column that reaches there, whatever its width.
  starting: List<List<Int>>,

  // The least key for a column that ends at this edge in each way.
  ending: List<Int>,
  steps: Steps,
  choices: Choices,
}
  claim @edge <= @model.grid.slices, @strips == @model.strips(), @stride == @model.stride()
  claim @span_bits == @model.span_bits,
    @steps.range == @model.step_range(),
    @ending.size == @model.ways()
  claim covers(@lone_spans, @windows, @model.grid.spans, @starting.size)
  claim @model.are_charges(@charges), @model.is_running(@running, @edge)
  claim @model.is_ring(@starting, @edge), @model.have_slid(@windows, @edge)
  claim @edge == 0 or not @model.is_edge(@edge) or @model.is_ending(@ending, @edge)
  claim @model.are_choices(@choices, @edge)

pub fn Sweep.new(design: Design, grid: Grid, target: Target) -> Sweep {
  proved require grid.is_for(design)
  proved require target.slice_width == grid.slice_width, target.slices.strips == design.tube.size
  claim never panics
  claim result.edge == 0, identical(result.model.target, target)
  claim identical(result.model.design, design), identical(result.model.grid, grid)

  strips = design.tube.size
  stride = stride_for(strips)
  ways = ways_for(design)
  span_bits = bits_for(grid.spans[grid.spans.size - 1])
  model = Model { design, grid, target, span_bits }

  (lone_spans, windows, depth) = divide(grid.spans, ways, model)
  row = List.filled(ways, 0)
  proof all_start_at_zero(model, row)
  Sweep {
    model,
    strips,
    stride,
    span_bits,
    lone_spans,
    windows,
    charges: charges_for(stride, ways, span_bits, model),
    running: row,
    starting: List.filled(depth, row),
    ending: row,
    steps: Steps.new(StepRange.of(design)),
    choices: Choices.new(grid.slices + 1, strips, (2 * strips) << span_bits > 1 << 16),
  }
}

fn bits_for(span: Size) -> SpanBits {
  require 1 <= span <= 250_000

  claim span < 1 << result <= 2 * span

  span.bit_width()
}

fn charges_for(stride: Size, ways: Size, span_bits: SpanBits, model: Model) -> List<Int> {
  proved require stride == model.stride(), ways == model.ways(), span_bits == model.span_bits
  claim model.are_charges(result)

  var charges = List.filled(ways, 0)
  for way in 0..ways {
    invariant charges.size == ways, every done in 0..way { charges[done] == model.charge(done) }

    turns = Int(way >= stride)
    opening = way - turns * stride
    proof choices_fit(model, opening)
    charges[way] =
      (column_cost + turns * turn_cost) * cost_unit + ((2 * opening + turns) << span_bits)
  }

  charges
}

// Returns the spans to try one at a time, windows for the rest, and how many rows back they look.
fn divide(spans: [Size], ways: Size, model: Model) -> (List<Size>, List<Window>, Size) {
  proved require spans == model.grid.spans, ways == model.ways()
  claim covers(result.0, result.1, spans, result.2), model.have_slid(result.1, 0)
  claim result.2 <= model.grid.slices

  var lone_spans = List<Size>(), windows = List<Window>(), first = 0, depth = 0
  for at, span in spans {
    invariant 0 <= first <= at,
      0 <= depth <= model.grid.slices,
      first == 0 or depth <= spans[first - 1]
    invariant lone_spans.size <= first, windows.size <= first
    invariant first == at or at < spans.size
    invariant every run in first..min(at + 1, spans.size) {
      spans[run] == spans[first] + run - first
    }

    invariant are_among(lone_spans, windows, spans, depth), model.have_slid(windows, 0)
    invariant every done in 0..first { is_tried(spans[done], lone_spans, windows) }

    if spans.get(at + 1) == span + 1 { continue }
    spec (earlier_spans, earlier_windows) = (lone_spans, windows)
    if span - spans[first] + 1 >= min_window {
      prove every each_span in spans[first]..span + 1 {
        spans[first + each_span - spans[first]] == each_span
      }

      windows.push(Window.new(spans[first], span, ways, model))
      depth = spans[first]
      prove every index, window in earlier_windows { identical(windows[index], window) }
      prove every done in first..at + 1 { windows[windows.size - 1].has(spans[done]) }
    } else {
      lone_spans.extend(spans[first..at + 1])
      depth = span
      prove every index, lone in earlier_spans { lone_spans[index] == lone }
      prove every done in first..at + 1 {
        lone_spans[earlier_spans.size + done - first] == spans[done]
      }
    }

    first = at + 1
  }

  (lone_spans, windows, depth)
}

// Moves to the next edge.
pub simd fn Sweep.add_slice(edit self, scores: [i32]) {
  proved require @edge < @model.grid.slices
  proved require @model.are_scores(scores, @edge)
  claim never panics
  claim @edge == old @edge + 1, identical(@model, old @model)

  simd512.enable()
  @edge += 1
  run_on(edit @running, scores, @edge, @model)

  @ending.fill(unreachable)
  slide_windows(edit @windows, @starting, edit @ending, @edge, @model)
  prove covers(@lone_spans, @windows, @model.grid.spans, @starting.size)

  slot = @edge % @starting.size
  if @model.grid.is_edge[@edge] {
    try_spans(@lone_spans, @starting, edit @ending, @edge, @model)
    proof all_were_tried(@model, @lone_spans, @windows, @starting.size, @ending, @edge)
    end_at_edge(edit @ending, @running, @charges, @stride, @edge, @model)

    proof endings_are_in_place(@model, @ending, @edge)
    @steps.find_least(@ending[..@strips], @span_bits)
    before = @steps.least[..@stride]
    proof steps_give_before(@model, @ending, before, @edge)
    start_at_edge(edit @starting[slot], before, @running, @edge, @model)
    keep_choices(edit @choices, before[..@strips], @edge, @model)
  } else {
    @starting[slot].fill(unreachable)
    proof nothing_starts_here(@model, @starting[slot], @edge)
  }
}

inline fn run_on(edit running: [Int], scores: [i32], _edge: Size, model: Model) {
  proved require 1 <= _edge <= model.grid.slices
  proved require model.is_running(running, _edge - 1), model.are_scores(scores, _edge - 1)
  claim model.is_running(running, _edge)

  proof running_fits(model, _edge - 1)
  proof running_fits(model, _edge)

  add_scores(edit running, scores)
}

inline fn slide_windows(
  edit windows: [Window],
  starting: [List<Int>],
  edit least: [Int],
  edge: Size,
  model: Model,
) {
  proved require 1 <= edge <= model.grid.slices, model.is_ring(starting, edge - 1)
  proved require model.have_slid(windows, edge - 1)
  proved require are_windows_among(windows, model.grid.spans, starting.size)
  proved require least.size == model.ways(), every key in least { key == unreachable }
  claim have_same_spans(windows, old windows), model.have_slid(windows, edge)
  claim model.could_start(least, edge),
    every window in windows { model.has_tried_window(least, edge, window) }

  proof nothing_starts_early(model)
  prove model.could_start(least, edge) by { unreachable_could_start(model, least, edge) }
  for at in 0..windows.size {
    invariant every done in 0..at {
      model.has_slid(windows[done], edge) and model.has_tried_window(least, edge, windows[done])
    }

    narrowest = windows[at].narrowest
    if narrowest > edge { break }

    spec earlier = least
    windows[at].slide(
      starting[(edge - narrowest) % starting.size],
      edit least,
      edge - narrowest,
      model,
    )
    proof window_was_tried(model, windows[at], earlier, least, edge)
  }
}

inline fn try_spans(
  spans: [Size],
  starting: [List<Int>],
  edit least: [Int],
  edge: Size,
  model: Model,
) {
  proved require edge >= 1, model.is_ring(starting, edge - 1), model.could_start(least, edge)
  proved require are_lone_among(spans, model.grid.spans, starting.size)
  claim model.could_start(least, edge), every way, key in least { key <= (old least)[way] }
  claim every span in spans { model.has_tried(least, edge, span) }

  proof nothing_starts_early(model)
  for span in spans {
    invariant model.could_start(least, edge), every way, key in least { key <= (old least)[way] }

    if span > edge { break }

    keep_least(edit least, starting[(edge - span) % starting.size])
    prove every way, key in least { key >= model.best_start(edge, way) } by {
      best_start_is_least(model, edge, way)
    }
  }
}

// Turns each way's best start into its key, and puts the better of each seam's two in the first
// half.
inline fn end_at_edge(
  edit keys: [Int],
  running: [Int],
  charges: [Int],
  stride: Size,
  _edge: Size,
  model: Model,
) {
  proved require _edge >= 1,
    model.is_edge(_edge),
    stride == model.stride(),
    keys.size == model.ways()
  proved require model.is_running(running, _edge), model.are_charges(charges)
  proved require every way, key in keys { key == model.best_start(_edge, way) }
  claim model.is_ending(keys, _edge)

  proof running_fits(model, _edge)
  proof endings_fit(model, _edge)
  end_columns(edit keys, running, charges)
  if keys.size > stride { keep_least(edit keys[..stride], keys[stride..]) }
}

inline fn start_at_edge(edit row: [Int], before: [Int], running: [Int], _edge: Size, model: Model) {
  proved require model.is_edge(_edge), row.size == model.ways(), before.size == model.stride()
  proved require model.is_running(running, _edge),
    every seam, key in before { key == model.before(_edge, seam) }
  claim model.is_starting(row, _edge)

  proof running_fits(model, _edge)
  proof edges_are_bounded(model, _edge + 1)
  stride = before.size
  start_columns(edit row[..stride], before, running[..stride])
  if row.size > stride { start_columns(edit row[stride..], before, running[stride..]) }
}

inline fn keep_choices(edit choices: Choices, before: [Int], edge: Size, model: Model) {
  proved require edge >= 1, model.is_edge(edge), model.are_choices(choices, edge - 1)
  proved require before.size == model.strips(),
    every seam, key in before { key == model.before(edge, seam) }
  claim model.are_choices(choices, edge)

  prove every seam, key in before {
    key.floor_mod(cost_unit) < (2 * before.size) << model.span_bits
  } by {
    before_is_a_column(model, edge, seam)
  }

  choices.keep(edge, before)
}

// Follows the cheapest choices from the last edge back to the left side.
pub fn Sweep.columns(self) -> List<Column> {
  proved require @edge == @model.grid.slices
  claim never panics
  claim terminates
  claim is_best(@model.design, @model.target, result)

  best = least_of(@ending[..@strips])
  prove every seam in 0..@strips { @ending[..@strips][seam] == @model.ending(@edge, seam) }
  proof least_key_is_best(@model, best)

  var columns = List<Column>(), edge = @edge, choice = choice_in(best)
  spec var key = best
  while edge > 0 {
    invariant 0 <= edge <= @edge, columns.size <= @edge - edge
    invariant edge == 0 or (@model.is_column(edge, key) and choice == key.floor_mod(cost_unit))
    invariant @model.columns(edge, key) + columns.reversed() == @model.columns(@edge, best)
    decreases edge

    span = choice % (1 << @span_bits)
    opening = choice >> (@span_bits + 1)
    is_turned = (choice >> @span_bits) % 2 == 1
    prove span == span_in(key, @span_bits), opening == opening_in(key, @span_bits)
    prove 1 <= span <= edge, 1 <= span * @model.grid.slice_width <= @model.design.quilt_width
    proof unfold @model.columns(edge, key)
    columns.push(Column { opening, is_turned, width: span * @model.grid.slice_width })

    edge -= span
    choice = @choices.get(edge, opening)
    spec key = @model.before(edge, opening)
    proof if edge > 0 { before_is_a_column(@model, edge, opening) }
  }

  proof unfold @model.columns(0, key)
  columns.reverse()
  columns
}

inline fn add_scores(edit running: [Int], scores: [i32]) {
  require scores.size == running.size

  proved require every way, score in scores {
    score >= 0 and 0 <= running[way] and running[way] + score * cost_unit < unreachable
  }

  claim every way, score in scores { running[way] == (old running)[way] + score * cost_unit + 1 }

  for way, score in scores { running[way] += Int(score) * cost_unit + 1 }
}

inline fn end_columns(edit keys: [Int], running: [Int], charges: [Int]) {
  require running.size == keys.size, charges.size == keys.size

  proved require every way, key in keys {
    0 <= running[way]
      and 0 <= charges[way]
      and running[way] + charges[way] <= unreachable
      and key + running[way] + charges[way] <= unreachable
  }

  claim every way, key in keys { key == (old keys)[way] + running[way] + charges[way] }

  for way in 0..keys.size { keys[way] += running[way] + charges[way] }
}

inline fn start_columns(edit keys: [Int], before: [Int], running: [Int]) {
  require before.size == keys.size, running.size == keys.size

  proved require every seam in 0..keys.size { before[seam] >= 0 and running[seam] >= 0 }
  claim every seam, key in keys { key == cost_in(before[seam]) * cost_unit - running[seam] }

  for seam in 0..keys.size {
    keys[seam] = before[seam] - choice_in(before[seam]) - running[seam]
  }
}

inline fn keep_least(edit least: [Int], keys: [Int]) {
  require keys.size == least.size

  claim every way, key in keys { least[way] == min((old least)[way], key) }

  for way, key in keys { least[way] = min(least[way], key) }
}
