// Ways to lay rings out along tubes. Rings of one width are alike, so they're only counted.

// Each kind of ring's width, from the widest, and a tube's length, all in the same measure.
pub data Sizes { widths: List<Size>, tube: Size } where every width in widths { 1 <= width <= tube }

// Some tubes that are cut alike, and how many rings of each kind one of them gives.
pub data Batch { tubes: Size, rings: List<Size> }

// How much more work a search may do. It's counted and not timed, so that the same rings get the
// same answer on any machine.
pub data Budget { steps: Size }

pub data OverBudget {}

pub fn Budget.spend(edit self, steps: Size) {
  if steps > @steps { fail OverBudget {} }
  @steps -= steps
}

// Adds up an amount for each ring, such as its width.
pub fn total(amounts: [Size], rings: [Size]) -> Size {
  require amounts.size == rings.size

  var sum: Size = 0
  for kind, count in rings { sum += count * amounts[kind] }
  sum
}
