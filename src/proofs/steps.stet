// Why the least of two runs of the unrolled keys is the least that's a step away.
part of steps

// The least key from one place up to another, or `unreachable` if there's none.
spec fn least_in(keys: [Int], from: Int, to: Int) -> Int {
  opaque

  decreases to - from
  claim if 0 <= from and to <= keys.size {
    every at in from..to { result <= keys[at] }
  }

  claim if 0 <= from < to <= keys.size {
    any at in from..to { result == keys[at] }
  }

  if not (0 <= from < to <= keys.size) { return unreachable }
  if from + 1 == to { keys[from] } else { min(least_in(keys, from, to - 1), keys[to - 1]) }
}

// Whether each item is the least of `reach` keys from its place, wherever there are that many.
spec fn are_least(items: [Int], keys: [Int], reach: Int) -> Bool {
  reach >= 1
    and items.size == keys.size
    and every at in 0..keys.size - reach + 1 { items[at] == least_in(keys, at, at + reach) }
}

// A run of `size` keys is extended by one that starts at an offset within it, or just after it.
proof fn runs_join(items: [Int], keys: [Int], reach: Int, at: Int, size: Int, offset: Int) {
  require are_least(items, keys, reach), at >= 0, size >= 1, 0 <= offset <= size <= offset + reach
  require at + offset + reach <= keys.size
  claim items[at] == least_in(keys, at, at + reach)
  claim min(least_in(keys, at, at + size), items[at + offset])
    == least_in(keys, at, at + offset + reach)
}

spec fn seam_at(place: Int, strips: Int, max_step: Int) -> Int {
  seam = place - max_step
  if seam < 0 { seam + strips } else if seam >= strips { seam - strips } else { seam }
}

spec fn is_wrapped(around: [Int], keys: [Int], max_step: Int) -> Bool {
  0 <= max_step <= keys.size
    and keys.size + 2 * max_step <= around.size
    and every place in 0..keys.size + 2 * max_step {
      around[place] == keys[seam_at(place, keys.size, max_step)]
    }
}

proof fn runs_are_the_steps(around: [Int], keys: [Int], range: StepRange, seam: Int) {
  require keys.size == range.strips, is_wrapped(around, keys, range.max_step), 0 <= seam < keys.size

  spec middle = seam + range.max_step
  spec behind = least_in(around, seam, middle - range.min_step + 1)
  spec ahead = least_in(around, middle + range.min_step, middle + range.max_step + 1)
  claim range.is_least(min(behind, ahead), keys, seam)

  prove every from, key in keys {
    if range.allows(from, seam) { min(behind, ahead) <= key }
  } by {
    size = min(max(from - seam, seam - from), keys.size - max(from - seam, seam - from))
    prove around[middle - size] == key or around[middle + size] == key
  }
}
