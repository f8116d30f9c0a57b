import random
import ./length { Length }
import ./plan { Column }
import ./samples { small_design }

// Cuts rings of these widths from tubes of this length, all in ticks.
fn cutting_of(cut_widths: [Int], fabric_width: Length, budget: Budget = full_budget) -> Cutting {
  cut_rings(plan_of(cut_widths, fabric_width), budget)
}

fn plan_of(cut_widths: [Int], fabric_width: Length) -> Plan {
  columns = cut_widths.map(width => Column { opening: 0, is_turned: false, width: width - 2 })
  design = Design {
    ..small_design(),
    seam: 1,
    fabric_width,
    quilt_width: columns.sum(column => column.width),
    widths: columns.map(column => column.width).sorted(),
    min_step: 0,
  }

  Plan.of(design, columns) else panic("the columns are allowed")
}

test "a tube can be used to its very end, and no further" {
  expect cutting_of([600, 1000, 1400], 3000).tubes == 1
  expect cutting_of([600, 1000, 1400], 2999).tubes == 2
}

test "narrow rings fill what the wide ones leave" {
  expect cutting_of([600, 600, 1400, 1400], 2000) == Cutting {
    tubes: 2,
    rings: [
      Ring { column: 2, cut_width: 1400, tube: 0 },
      Ring { column: 3, cut_width: 1400, tube: 1 },
      Ring { column: 0, cut_width: 600, tube: 0 },
      Ring { column: 1, cut_width: 600, tube: 1 },
    ],
    is_fewest: true,
  }
}

test "a ring is never pieced from the ends of two tubes" {
  expect cutting_of([1400, 1400, 1400], 2400).tubes == 3
}

// Tries every order of the rings, and starts a new tube whenever one doesn't fit. For each set of
// rings, it keeps the fewest tubes, and then the least that's taken from the last.
fn plain_fewest_tubes(cut_widths: [Int], length: Int) -> Int {
  var best: List<(Int, Int)> = [(0, length)]
  for set in 1..1 << cut_widths.size {
    var ways = List<(Int, Int)>()
    for ring, width in cut_widths {
      if (set >> ring) % 2 == 0 { continue }
      (tubes, used) = best[set - (1 << ring)]
      ways.push(if used + width <= length { (tubes, used + width) } else { (tubes + 1, width) })
    }

    best.push(ways.min() else panic("the set has a ring"))
  }

  best[best.size - 1].0
}

// Gives each ring the first tube with room, from the widest, and returns each column's tube.
fn plain_first_fit(cut_widths: [Int], length: Int) -> List<Int> {
  var tubes = List.filled(cut_widths.size, 0), used = List.filled(cut_widths.size, 0)
  for column in List.filled_by(cut_widths.size, at => at).sorted_by(at => -cut_widths[at]) {
    while used[tubes[column]] + cut_widths[column] > length { tubes[column] += 1 }
    used[tubes[column]] += cut_widths[column]
  }

  tubes
}

// NOTES.md gives this order.
fn expect_table_order(cutting: Cutting) {
  // Of two tubes, the one with more of the widest rings comes first, and so on.
  contents = List.filled_by(cutting.tubes, tube => {
    cutting.rings.filter(ring => ring.tube == tube).map(ring => ring.cut_width)
  })

  expect contents.all(widths => widths.reversed().is_sorted()) and contents.reversed().is_sorted()

  // Among rings of one width, lower-numbered columns go to earlier tubes.
  for a in cutting.rings {
    for b in cutting.rings {
      if a.cut_width == b.cut_width and a.column < b.column { expect a.tube <= b.tube }
    }
  }
}

// Returns some rings and a tube's length. First fit often goes wrong with rings of a fifth to a
// half of a tube.
fn few_rings(edit rng: random.Rng) -> (List<Int>, Length) {
  length = 15 + rng.below([20, 400, 100_000][rng.below(3)])
  widths = List.filled_by(2 + rng.below(8), _ => length / 5 + rng.below(length / 3))
  (List.filled_by(1 + rng.below(10), _ => widths[rng.below(widths.size)]), length)
}

fn expect_no_worse_than_first_fit(cutting: Cutting, cut_widths: [Int], length: Int) {
  plain = plain_first_fit(cut_widths, length)
  expect plain.has(cutting.tubes - 1)
  if not plain.has(cutting.tubes) {
    expect cutting.rings.all(ring => ring.tube == plain[ring.column])
  }
}

test "any few rings take the fewest tubes, and are listed in order" (seed: u64) {
  var rng = random.new(seed)
  for _ in 0..20 {
    (rings, length) = few_rings(edit rng)
    cutting = cutting_of(rings, length)
    expect cutting.tubes == plain_fewest_tubes(rings, length) and cutting.is_fewest
    expect_table_order(cutting)
    expect_no_worse_than_first_fit(cutting, rings, length)
  }
}

test "a search that gives up says so, and is no worse than first fit" (seed: u64) {
  var rng = random.new(seed)
  for _ in 0..20 {
    (rings, length) = few_rings(edit rng)
    cutting = cutting_of(rings, length, Budget { steps: rng.below(1 << rng.below(20)) })
    if cutting.is_fewest { expect cutting.tubes == plain_fewest_tubes(rings, length) }
    expect_table_order(cutting)
    expect_no_worse_than_first_fit(cutting, rings, length)
  }
}

test "column order keeps to a limit that first fit misses, with no search at all" {
  plan = plan_of([6, 6, 8, 6, 8, 6], 20)
  expect cut_rings(plan, Budget { steps: 0 }).tubes == 3

  cutting = cut_rings_within(plan, 2, Budget { steps: 0 })
  expect cutting.rings.map(ring => (ring.column, ring.tube))
    == [(2, 0), (4, 1), (0, 0), (1, 0), (3, 1), (5, 1)]
  expect cutting.tubes == 2 and cutting.is_fewest
}

test "a limit is kept whenever the search gives up, and the rings are listed in order" (seed: u64) {
  var rng = random.new(seed)
  for _ in 0..20 {
    // In column order, each three rings fill a tube.
    (limit, length) = (1 + rng.below(3), 20 + rng.below(40))
    var rings = List<Int>()
    for _ in 0..limit {
      two = List.filled_by(2, _ => length / 4 + rng.below(length / 6))
      rings.extend(two + [length - two.sum()])
    }

    (plan, budget) = (plan_of(rings, length), Budget { steps: rng.below(1 << rng.below(16)) })
    (first_try, cutting) = (cut_rings(plan, budget), cut_rings_within(plan, limit, budget))
    expect cutting.tubes == limit and (first_try.tubes > limit or cutting == first_try)
    expect_table_order(cutting)
  }
}
