import random

const plenty = Budget { steps: 500_000_000 }

// Returns the fewest tubes, which have to be certain, and to give exactly the rings.
fn settled(widths: List<Size>, rings: [Size], tube: Size, budget: Budget = plenty) -> Size {
  packing = improve(Sizes { widths, tube }, rings, rings.sum() + 1, budget)
  batches = packing.batches else panic("a tube for each ring is enough")
  expect batches.sum(batch => batch.tubes) == packing.min_tubes
  expect batches.all(batch => total(widths, batch.rings) <= tube)
  for kind, count in rings {
    expect batches.sum(batch => batch.tubes * batch.rings[kind]) == count
  }

  packing.min_tubes
}

test "rings that fit in parts of two tubes may still need three whole ones" {
  expect settled([15, 10, 6], [1, 2, 4], 30) == 3
  expect settled([44, 33, 12], [2, 3, 6], 132) == 3
}

test "a great many rings of a few kinds are settled" {
  expect settled([4, 3], [80_000, 160_000], 10) == 80_000
  expect settled([7, 6], [100_000, 100_000], 17) == 100_000
}

test "rings that are too finely measured for a blend are still settled" {
  expect settled([1_500_001, 1_000_000, 600_000], [1, 2, 4], 3_000_001) == 3
  expect settled([1_600_001, 1_200_000], [2, 4], 4_000_001) == 2
}

test "a blend with many ties doesn't go round in a circle" {
  widths: List<Size> = [22, 18, 17, 16, 15, 13, 12, 11, 10, 9, 8, 7, 6, 4]
  var budget = Budget { steps: 10_000_000 }
  rings: List<Size> = [1, 3, 3, 1, 2, 1, 1, 9, 9, 6, 14, 4, 16, 29]
  expect best_blend(Sizes { widths, tube: 128 }, rings, edit budget) succeeds
}

test "rings that were cut from whole tubes fit back in as many" (seed: u64) {
  var rng = random.new(seed), counts: List<Size> = List.filled(19, 0)
  (tube, tubes) = (80 + rng.below(80), 1 + rng.below(8))
  narrowest = 3 + rng.below(7)
  for _ in 0..tubes {
    var room = tube
    while room > 0 {
      width = narrowest + rng.below(19 - narrowest)
      if width == room or width + narrowest <= room {
        counts[width] += 1
        room -= width
      }
    }
  }

  widths: List<Size> = List.filled_by(19, at => Size(18 - at)).filter(width => counts[width] > 0)
  expect settled(widths, widths.map(width => counts[width]), tube) == tubes
}
