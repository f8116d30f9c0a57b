// The sweep's keys. A key has a cost in its high 32 bits, and below that the opening, the turn and
// the span of the last column. So the least of some keys is the cheapest, breaks ties, and also
// says which choice it was.

pub const cost_unit = 1 << 32
pub const unreachable = Int.max_value()

// How many of a key's lowest bits hold the span.
pub type SpanBits = Int where 0 <= it <= 20

pub inline fn choice_in(key: Int) -> Int {
  claim result == key.floor_mod(cost_unit)

  key & (cost_unit - 1)
}

pub spec fn opening_in(key: Int, span_bits: SpanBits) -> Int {
  key.floor_mod(cost_unit) >> (span_bits + 1)
}

pub inline fn least_of(keys: [Int]) -> Int {
  claim every key in keys { result <= key }
  claim keys.has(result) or (keys.is_empty() and result == unreachable)

  var least = unreachable
  for key in keys { least = min(least, key) }
  least
}
