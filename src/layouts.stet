// Ways to lay rings out along tubes. Rings of one width are alike, so they're only counted.
part proofs/layouts

// Each kind of ring's width, from the widest, and a tube's length, all in the same measure.
pub data Sizes { widths: List<Size>, tube: Size } where every width in widths { 1 <= width <= tube }

// Some tubes that are cut alike, and how many rings of each kind one of them gives.
pub data Batch { tubes: Size, rings: List<Size> }

// How much more work a search may do. It's counted and not timed, so that the same rings get the
// same answer on any machine.
pub data Budget { steps: Size }

pub data OverBudget {}

pub fn Budget.spend(edit self, steps: Size) {
  if steps > @steps { fail OverBudget {} }
  @steps -= steps
}

// Whether the rings can be cut from this many tubes.
pub spec fn can_cut(sizes: Sizes, rings: [Size], tubes: Int) -> Bool {
  can_finish(sizes, rings, tubes, rings.size, 0)
}

// The same, for `spare` tubes and one that has `room` left for the kinds from `first` on. Each tube
// starts with the widest ring that's left, which `layouts_can_be_cut` shows is no loss.
pub spec fn can_finish(sizes: Sizes, rings: [Size], spare: Int, first: Int, room: Int) -> Bool {
  decreases (spare, rings.size - first)

  if first < 0 or spare < 0 or rings.size != sizes.widths.size { return false }
  if first >= rings.size {
    return (every count in rings { count == 0 })
      or (spare > 0 and can_finish(sizes, rings, spare - 1, 0, sizes.tube))
  }

  least = if room == sizes.tube and rings[first] > 0 { 1 } else { 0 }
  any count in least..rings[first] + 1 {
    count * sizes.widths[first] <= room
      and can_finish(
        sizes,
        rings.with_item_at(first, rings[first] - count),
        spare,
        first + 1,
        room - count * sizes.widths[first],
      )
  }
}

pub spec fn total_of(amounts: [Size], rings: [Size]) -> Int {
  claim result >= 0

  if rings.size == 0 or rings.size > amounts.size { return 0 }
  last = rings.size - 1
  total_of(amounts, rings[..last]) + rings[last] * amounts[last]
}

// Adds up an amount for each ring, such as its width.
pub fn total(amounts: [Size], rings: [Size]) -> Size {
  require amounts.size == rings.size

  claim result == total_of(amounts, rings)

  var sum: Size = 0
  for kind, count in rings { sum += count * amounts[kind] }
  sum
}
