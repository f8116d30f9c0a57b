import random
import ./grid { grid_for, max_cells }
import ./length { Length }
import ./mismatch { max_mismatch }
import ./picture { Picture }
import ./plan { Column, step }
import ./samples { inch, random_design, random_picture, small_design }
import ./score { Scores, lanes, stride_for }
import ./sketch
import ./sweep { column_cost, turn_cost }

fn plan_from(design: Design, picture: Picture) -> Plan {
  grid = grid_for(design)
  best_plan(design, grid, Slices.of(picture, grid.slices, design.tube.size))
}

fn plan_for(drawing: Str, design: Design = small_design()) -> Plan {
  plan_from(design, sketch.parse(drawing, design.fabrics))
}

// Each column as its fabrics from the top, and its width in inches.
fn summary(plan: Plan) -> Text {
  plan.columns
    .map(column => {
      letters =
        column.fabrics(plan.design.tube).map(fabric => "{plan.design.fabrics[fabric].letter}")
      "{letters.join("")}:{column.width / inch}"
    })
    .join(" ")
}

test "a drawing that can be sewn is found exactly" {
  drawing = """
    KKBWWW
    BBGYYY
    GGWRRR
    WWYKKK
    YYRBBB
    RRKGGG
    """
  expect summary(plan_for(drawing)) == "KBGWYR:2 BGWYRK:1 WYRKBG:3"
}

test "a step crosses the seam that closed the tube" {
  expect summary(plan_for("KR\n..\n..\n..\n..\n..")) == "KBGWYR:3 RKBGWY:3"
}

test "a jump beyond the limit takes a column in between" {
  design = Design { ..small_design(), max_step: 1, quilt_width: 7 * inch }
  drawing = "KKK.GGG" + "\n.......".repeat(5)
  expect summary(plan_for(drawing, design)) == "KBGWYR:3 BGWYRK:1 GWYRKB:3"
}

test "a column is turned only if that's allowed" {
  drawing = "KK\nBR\nGY\nWW\nYG\nRB"
  expect summary(plan_for(drawing, Design { ..small_design(), may_turn: true }))
    == "KBGWYR:3 KRYWGB:3"
  expect plan_for(drawing).columns.all(column => not column.is_turned)
}

test "a blank drawing gets the fewest columns, and no turns" {
  plan = plan_for(".", Design { ..small_design(), min_step: 0, may_turn: true })
  expect plan.columns.size == 2 and plan.columns.all(column => not column.is_turned)
}

test "widths that can't add up are refused, with the nearest that can" {
  design = Design { ..small_design(), widths: [3 * inch, 5 * inch] }
  expect plan_for(".", Design { ..design, quilt_width: 7 * inch }) fails :widths_miss(
    some(2400),
    3200,
  )
  expect plan_for(".", Design { ..design, quilt_width: 2401 }) fails :widths_miss(some(2400), 3200)
  expect plan_for(".", Design { ..design, quilt_width: each(1, inch) }) fails :widths_miss(
    none,
    1200,
  )
}

test "a grid whose costs could overflow is refused" {
  design = Design { ..small_design(), widths: [1], quilt_width: 250_001 }
  expect plan_for(".", design) fails :too_fine(250_001, 250_000)
  expect max_cells * max_mismatch + max_cells / lanes * (column_cost + turn_cost) < 1 << 31
}

// A row of scores for every slice, with both ways up.
data AllScores { stride: Size, totals: List<i32> }

fn scores_for(design: Design, picture: Picture, count: Size) -> AllScores {
  slices = Slices.of(picture, count, design.tube.size)
  var totals = List<i32>()
  var scores = Scores.new(Design { ..design, may_turn: true }, slices)
  for at, repeats in slices.repeats {
    scores.prepare(at)
    totals.extend(scores.row(at).repeat(repeats))
  }

  AllScores { stride: stride_for(design.tube.size), totals }
}

// The plain search tries every next column after every last one. It shares only the scores with the
// real one, and measures steps by walking round the tube.
data Model { design: Design, slice_width: Int, scores: AllScores }

fn Model.price(self, left: Int, column: Column) -> Int {
  var total = if column.is_turned { 2 } else { 1 }
  for slice in left / @slice_width..(left + column.width) / @slice_width {
    total += @scores.totals[(2 * slice + Int(column.is_turned)) * @scores.stride + column.opening]
  }

  total
}

fn Model.may_follow(self, from: Int, to: Int) -> Bool {
  strips = @design.tube.size
  var walked = 0
  while (from + walked) % strips != to and (to + walked) % strips != from { walked += 1 }
  @design.min_step <= walked <= @design.max_step
}

// `known` keeps the answers so far, so that a long tube can be tried too.
fn Model.cheapest(self, left: Int, last: Int?, edit known: Map<(Int, Int?), Int?>) -> Int? {
  if left == @design.quilt_width { return 0 }
  if known.get((left, last)) is some(answer) { return answer }

  var prices = List<Int>()
  for opening in 0..@design.tube.size {
    if last is some(from) and not @may_follow(from, opening) { continue }
    for width in @design.widths {
      if left + width > @design.quilt_width { continue }
      rest = @cheapest(left + width, opening, edit known) else continue
      prices.push(rest + @price(left, Column { opening, is_turned: false, width }))
      if @design.may_turn {
        prices.push(rest + @price(left, Column { opening, is_turned: true, width }))
      }
    }
  }

  known[(left, last)] = prices.min()
  prices.min()
}

fn expect_cheapest(strips: Size, may_turn: Bool, seed: Int, has_ranges: Bool = false) {
  var rng = random.new(seed)
  var widths: List<Length> = List.filled_by(1 + rng.below(3), _ => 1 + rng.below(5))
  if has_ranges {
    for _ in 0..=rng.below(2) {
      first = 1 + rng.below(12)
      for width in first..first + 4 + rng.below(3) { widths.push(width) }
    }
  }

  steps = [rng.below(strips / 2 + 1), rng.below(strips / 2 + 1)].sorted()
  design = Design {
    ..random_design(edit rng, strips),
    quilt_width: 1 + rng.below(if has_ranges { 40 } else { 12 }),
    widths: widths.sorted(),
    min_step: steps[0],
    max_step: steps[1],
    may_turn,
  }

  picture = random_picture(edit rng, 1 + rng.below(9), 1 + rng.below(9))
  slice_width = [5, 4, 3, 2, 1].first_where(size => widths.all(width => width % size == 0))
    else panic("1 divides everything")
  scores = scores_for(design, picture, design.quilt_width.ceil_div(slice_width))
  model = Model { design, slice_width, scores }

  var known = Map<(Int, Int?), Int?>()
  cheapest = model.cheapest(0, none, edit known) else {
    expect plan_from(design, picture) fails :widths_miss(_, _)
    return
  }

  var left = 0, cost = 0
  for column in plan_from(design, picture).columns {
    cost += model.price(left, column)
    left += column.width
  }

  expect cost == cheapest
}

type Strips = Int where 2 <= it <= 9

test "no plan is cheaper than the one that's found" (strips: Strips, may_turn: Bool, seed: u32) {
  expect_cheapest(strips, may_turn, seed)
}

// The sweep tries four or more consecutive widths as a window.
test "no plan is cheaper when widths come in ranges" (strips: Strips, may_turn: Bool, seed: u32) {
  expect_cheapest(strips, may_turn, seed, has_ranges: true)
}

test "no plan is cheaper for a tube at the edge of a vector" {
  expect_cheapest(each(31, 32, 33, 65), each(false, true), each(0..6))
}

// The plain sweep keeps every cost, and tries each width and each step in turn. A *way* is an index
// into a row of scores. Among plans that cost the same, it takes the first way and then the
// narrowest column, from the right.
fn plain_columns(design: Design, grid: Grid, scores: AllScores) -> List<Column> {
  stride = scores.stride
  is_edge = grid.is_edge
  var ending = List.filled(grid.slices + 1, List.filled(2 * stride, 0)), starting = copy ending
  var running = List.filled(2 * stride, 0)
  beside = List.filled_by(design.tube.size, seam => ways_beside(design, stride, seam))
  for edge in 1..=grid.slices {
    for way, edit total in running { total += scores.totals[2 * stride * (edge - 1) + way] }
    if not is_edge[edge] { continue }

    spans = grid.spans.filter(span => span <= edge and is_edge[edge - span])
    for way in ways_beside(design, stride, none) {
      least = spans.map(span => starting[edge - span][way]).min() else panic("it's reachable")
      ending[edge][way] = least + running[way] + if way < stride { 1 } else { 2 }
    }

    for seam, ways in beside {
      least = ways.map(way => ending[edge][way]).min() else panic("there's a step")
      for way in [seam, stride + seam] { starting[edge][way] = least - running[way] }
    }
  }

  var columns = List<Column>(), edge = grid.slices
  while edge > 0 {
    way = ways_beside(design, stride, columns.last()?.opening).min_by(it => ending[edge][it])
      else panic("there's a step")
    spans = grid.spans.filter(span => span <= edge and is_edge[edge - span])
    span = spans.min_by(it => starting[edge - it][way]) else panic("it's reachable")
    width = span * grid.slice_width
    columns.push(Column { opening: way % stride, is_turned: way >= stride, width })
    edge -= span
  }

  columns.reversed()
}

// Returns the ways that are allowed beside an opening, or all of them if there's none.
fn ways_beside(design: Design, stride: Size, neighbor: Size?) -> List<Size> {
  strips = design.tube.size
  var ways = List<Size>()
  for seam in 0..strips {
    if neighbor is some(opening) {
      if not (design.min_step <= step(strips, seam, opening) <= design.max_step) { continue }
    }

    ways.push(seam)
    if design.may_turn { ways.push(stride + seam) }
  }

  ways
}

fn expect_plain_plan(design: Design, picture: Picture) {
  grid = grid_for(design)
  scores = scores_for(design, picture, grid.slices)
  expect plan_from(design, picture).columns == plain_columns(design, grid, scores)
}

// The widths come in ranges, and with few fabrics or pixels many plans cost the same.
test "the plan is the plain sweep's, even among equals" (may_turn: Bool, seed: u32) {
  var rng = random.new(seed), widths = List<Length>()
  for _ in 0..=rng.below(3) {
    first = 1 + rng.below(12)
    for width in first..=first + rng.below(9) { widths.push_unique(width) }
  }

  strips = 2 + rng.below(40)
  steps = [rng.below(2), rng.below(strips / 2 + 1), rng.below(strips / 2 + 1), strips / 2].sorted()
  fabrics = u8(1 + rng.below(16))
  sample = random_design(edit rng, strips)
  design = Design {
    ..sample,
    tube: sample.tube.map(fabric => fabric % fabrics),
    quilt_width: List.filled_by(1 + rng.below(6), _ => widths[rng.below(widths.size)]).sum(),
    widths: widths.sorted(),
    min_step: steps[rng.below(2)],
    max_step: steps[2 + rng.below(2)],
    may_turn,
  }

  expect_plain_plan(design, random_picture(edit rng, 1 + rng.below(9), 1 + rng.below(9)))
}

test "a choice of way and width can take more than 16 bits" {
  var rng = random.new(each(0..3))
  design = Design {
    ..random_design(edit rng, 130),
    quilt_width: 601,
    widths: [199, 300, 301],
    max_step: 3,
    may_turn: true,
  }

  expect_plain_plan(design, random_picture(edit rng, 2, 9))
}
