// Finds, for every seam at once, the least of the keys at the seams that are a step away from it.
// Both searches use it: the sweep with its keys, and fitting with plain costs.
part proofs/steps

import ./design { Design }
import ./grid { max_cells }
import ./keys { SpanBits, choice_in, least_of, opening_in, unreachable }
import ./plan { is_step, may_follow }
import ./score { padded, stride_for }

// The steps that a design allows round its tube.
pub data StepRange { strips: Size, min_step: Size, max_step: Size }
  where 2 <= strips <= max_cells, min_step <= max_step <= strips / 2

pub fn StepRange.of(design: Design) -> StepRange {
  require design.tube.size <= max_cells

  StepRange { strips: design.tube.size, min_step: design.min_step, max_step: design.max_step }
}

pub spec fn StepRange.allows(self, from: Int, to: Int) -> Bool {
  apart = max(from - to, to - from)
  0 <= from < @strips
    and 0 <= to < @strips
    and @min_step <= min(apart, @strips - apart) <= @max_step
}

// A step is the same in either direction.
pub proof fn range_is_the_rule(design: Design, from: Int, to: Int) {
  spec strips = design.tube.size

  require strips <= max_cells, 0 <= from < strips, 0 <= to < strips

  claim StepRange.of(design).allows(from, to) == may_follow(design, from, to)
  claim StepRange.of(design).allows(to, from) == may_follow(design, from, to)

  apart = max(from - to, to - from)
  prove is_step(strips, from, to, min(apart, strips - apart))
}

pub spec fn StepRange.is_least(self, least: Int, keys: [Int], seam: Int) -> Bool {
  (every from, key in keys {
    if @allows(from, seam) { least <= key }
  }) and (any from in 0..keys.size { @allows(from, seam) and least == keys[from] })
}

// The answers are at the start of `least`. The rest of it, and `unrolled`, are room to work in.
pub type Steps { pub readonly range: StepRange, pub readonly least: List<Int>, unrolled: List<Int> }
  claim @least.size == padded(@range.strips) + 2 * @range.max_step, @unrolled.size == @least.size

pub fn Steps.new(range: StepRange) -> Steps {
  claim result.range == range

  room = List.filled(stride_for(range.strips) + 2 * range.max_step, 0)
  Steps { range, least: room, unrolled: room }
}

// Takes a key for each seam, which has that seam as its opening. The padding gets zeros.
pub inline fn Steps.find_least(edit self, keys: [Int], span_bits: SpanBits) {
  proved require keys.size == @range.strips
  proved require every seam, key in keys { opening_in(key, span_bits) == seam }
  claim @range == old @range
  claim every seam in 0..keys.size { @range.is_least(@least[seam], keys, seam) }
  claim every seam in keys.size..padded(keys.size) { @least[seam] == 0 }

  if @range.min_step <= 1 and @range.max_step == keys.size / 2 {
    least_of_any(edit @least[..keys.size], keys, @range, span_bits)
  } else {
    least_within(edit @least, edit @unrolled, keys, @range)
  }

  @least[keys.size..stride_for(keys.size)].fill(0)
}

// Does the same for costs, which don't say where they're opened, and returns the answers.
pub inline fn Steps.least_beside(edit self, costs: [u32]) -> List<u32> {
  require costs.size == @range.strips

  claim @range == old @range, result.size == costs.size
  claim every seam, least in result { @range.is_least(least, costs.map(cost => Int(cost)), seam) }

  least_within(edit @least, edit @unrolled, costs.map(cost => Int(cost)), @range)
  @least[..costs.size].map(cost => u32(cost))
}

// Any step is allowed, except perhaps none at all.
inline fn least_of_any(edit least: [Int], keys: [Int], range: StepRange, span_bits: SpanBits) {
  proved require keys.size == range.strips, least.size == keys.size
  proved require range.min_step <= 1, range.max_step == keys.size / 2
  proved require every seam, key in keys { opening_in(key, span_bits) == seam }
  claim every seam in 0..keys.size { range.is_least(least[seam], keys, seam) }

  best = least_of(keys)
  least.fill(best)
  if range.min_step == 1 {
    seam = choice_in(best) >> (span_bits + 1)
    least[seam] = min(least_of(keys[..seam]), least_of(keys[seam + 1..]))
  }
}

inline fn least_within(
  edit least: List<Int>,
  edit unrolled: List<Int>,
  keys: [Int],
  range: StepRange,
) {
  proved require keys.size == range.strips, unrolled.size == least.size
  proved require least.size == padded(keys.size) + 2 * range.max_step
  claim least.size == (old least).size, unrolled.size == least.size
  claim every seam in 0..keys.size { range.is_least(least[seam], keys, seam) }

  // The keys run on round the tube on both sides, so a step is a plain offset.
  StepRange { strips, min_step, max_step } = range
  unrolled[..max_step].copy_from(keys[strips - max_step..])
  unrolled[max_step..][..strips].copy_from(keys)
  unrolled[max_step + strips..][..max_step].copy_from(keys[..max_step])
  spec around = unrolled

  // Each pass makes an item the least of up to four times as many, until two cover all the steps.
  steps = max_step - min_step + 1
  var reach = 1
  while 2 * reach < steps {
    // So far each item is the least of `reach` keys from its place.
    invariant are_least(unrolled, around, reach)

    further = min(3 * reach, steps - reach)
    offsets = [min(reach, further), min(2 * reach, further), further]
    least_of_four(edit least[..unrolled.size - reach - further + 1], unrolled, offsets)

    reach += further
    swap(edit least, edit unrolled)
  }

  ahead = max_step + min_step
  least_of_four(edit least[..stride_for(strips)], unrolled, [
    steps - reach,
    ahead,
    ahead + steps - reach,
  ])
  prove every seam in 0..strips { range.is_least(least[seam], keys, seam) } by {
    runs_join(unrolled, around, reach, seam + ahead, reach, steps - reach)
    runs_are_the_steps(around, keys, range, seam)
  }
}

// Sets each item to the least of the key at its place, and of those at three offsets from there.
inline fn least_of_four(edit least: [Int], keys: [Int], offsets: [Int; 3]) {
  proved require every offset in offsets { 0 <= offset <= keys.size - least.size }
  claim every i in 0..least.size {
    least[i]
      == min(min(keys[i], keys[i + offsets[0]]), min(keys[i + offsets[1]], keys[i + offsets[2]]))
  }

  size = least.size
  (first, second) = (keys[..size], keys[offsets[0]..][..size])
  (third, fourth) = (keys[offsets[1]..][..size], keys[offsets[2]..][..size])
  for i in 0..size {
    least[i] = min(min(first[i], second[i]), min(third[i], fourth[i]))
  }
}
