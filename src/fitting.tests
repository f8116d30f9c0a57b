import random
import ./grid { grid_for }
import ./picture { Picture }
import ./samples { inch, random_design, random_picture, small_design, tight_design }
import ./score { Scores }

// The plain search follows README.md's words for column order, in ticks. It shares only the rows
// of scores with the real one, and measures steps by walking round the tube.
data Plain { design: Design, slice_width: Int, scores: List<List<i32>> }

// How far a plan has got: its width, its last opening, and the tubes and the room that are left.
data Progress { left: Int = 0, opening: Int? = none, tubes: Int, room: Int = 0 }

fn Plain.new(design: Design, slice_width: Int, slices: Slices) -> Plain {
  var rows = List<List<i32>>(), scores = Scores.new(design, slices)
  for at, repeats in slices.repeats {
    scores.prepare(at)
    rows.grow_by(repeats, copy scores.row(at))
  }

  Plain { design, slice_width, scores: rows }
}

fn Plain.cost(self, left: Int, column: Column) -> Int {
  way = column.opening + Int(column.is_turned) * stride_for(@design.tube.size)
  covered = @scores[left / @slice_width..(left + column.width) / @slice_width]
  covered.sum(row => Int(row[way])) + if column.is_turned { 2 } else { 1 }
}

// Returns none if the column can't come next.
fn Plain.advance(self, from: Progress, column: Column) -> Progress? {
  if from.opening is some(last) {
    strips = @design.tube.size
    var walked = 0
    while (last + walked) % strips != column.opening
        and (column.opening + walked) % strips != last {
      walked += 1
    }

    if not (@design.min_step <= walked <= @design.max_step) { return none }
  }

  var to = Progress { ..from, left: from.left + column.width, opening: column.opening }
  ring = column.width + 2 * @design.seam
  if ring > to.room { (to.tubes, to.room) = (to.tubes - 1, @design.fabric_width) }
  to.room -= ring
  if to.tubes < 0 or to.left > @design.quilt_width { none } else { to }
}

fn Plain.cheapest(self, from: Progress, edit known: Map<Progress, Int?>) -> Int? {
  if from.left == @design.quilt_width { return 0 }
  if known.get(from) is some(answer) { return answer }

  var costs = List<Int>()
  for way in 0..@design.tube.size * (1 + Int(@design.may_turn)) {
    for width in @design.widths {
      column = Column {
        opening: way % @design.tube.size,
        is_turned: way >= @design.tube.size,
        width,
      }

      next = @advance(from, column) else continue
      if @cheapest(next, edit known) is some(rest) { costs.push(@cost(from.left, column) + rest) }
    }
  }

  known[from] = costs.min()
  costs.min()
}

fn expect_cheapest(design: Design, picture: Picture, extra_tubes: Size) {
  grid = grid_for(design)
  slices = Slices.of(picture, grid.slices, design.tube.size)
  reach = Reach.new(design, grid)
  tubes = reach.fewest_tubes() + extra_tubes

  plain = Plain.new(design, grid.slice_width, slices)
  var progress = Progress { tubes }, cost = 0
  for column in fitted_plan(reach, slices, tubes).columns {
    cost += plain.cost(progress.left, column)
    progress = plain.advance(progress, column) else panic("the plan doesn't fit")
  }

  var known = Map<Progress, Int?>()
  expect plain.cheapest(Progress { tubes }, edit known) == cost
}

test "the plan fits, and no other in column order is cheaper" (seed: u32) {
  var rng = random.new(seed)
  design = tight_design(edit rng, 2 + rng.below(7), 9)
  picture = random_picture(edit rng, 1 + rng.below(30), 1 + rng.below(9))
  expect_cheapest(design, picture, rng.below(4) / 2)
}

test "that holds for a tube at the edge of a vector" {
  var rng = random.new(each(0..4))
  design = tight_design(edit rng, each(31, 32, 33), 5)
  expect_cheapest(design, random_picture(edit rng, 20, 9), 0)
}

test "a table may be as large as README.md says, and no larger" {
  few = small_design()
  expect not is_too_large(few, grid_for(few), 100_000_000 / 32)
  expect is_too_large(few, grid_for(few), 100_000_000 / 32 + 1)

  many = Design { ..few, widths: List.filled_by(1000, at => at + 1) }
  expect not is_too_large(many, grid_for(many), 10_000_000 / 32)
  expect is_too_large(many, grid_for(many), 10_000_000 / 32 + 1)
}

// The table is largest with every width, and more tubes than any plan takes.
test "an ordinary quilt takes under half of the largest table, on any narrow fabric" {
  (grain, grains, widest, seam) = each((inch / 4, 480, 16, inch / 4), (inch / 2, 600, 20, 300))
  var rng = random.new(0)
  design = Design {
    ..random_design(edit rng, 120),
    seam,
    fabric_width: grain * (5 * widest + each(0..60)),
    quilt_width: grain * grains,
    widths: List.filled_by(widest - 1, at => grain * (at + 2)),
  }

  grid = grid_for(design)
  expect not is_too_large(design, grid, 2 * count_places(Reach.new(design, grid), 1000))
}
