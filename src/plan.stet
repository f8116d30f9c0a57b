// A cutting plan, and the rules that every plan keeps.
//
// Strips are numbered from 0 round the tube, and seam n is the one just before strip n.
import ./design { Design, FabricIndex }
import ./length { Length }

// One ring of the tube, opened at the seam `opening`.
pub data Column { opening: Size, is_turned: Bool, width: Length }

// The fabric in one row of a ring that's opened at a seam. Upside down, the last strip is on top.
pub spec fn fabric_at(tube: [FabricIndex], opening: Int, is_turned: Bool, row: Int) -> FabricIndex {
  if tube.size == 0 { return 0 }
  tube[(opening + if is_turned { tube.size - 1 - row } else { row }).floor_mod(tube.size)]
}

// Returns the column's fabrics, from the top of the quilt to the bottom.
pub fn Column.fabrics(self, tube: [FabricIndex]) -> List<FabricIndex> {
  require @opening < tube.size

  // It's the loop, parted at one seam, and perhaps read backward.
  claim if not @is_turned { result == tube[@opening..] + tube[..@opening] }
  claim if @is_turned { result == (tube[@opening..] + tube[..@opening]).reversed() }
  claim every row in 0..tube.size { result[row] == fabric_at(tube, @opening, @is_turned, row) }

  // No patch is needed that the ring doesn't have, and none is left over.
  claim is_permutation(result, tube)

  var fabrics = copy tube[@opening..]
  fabrics.extend(tube[..@opening])
  if @is_turned { fabrics.reverse() }
  fabrics
}

// Whether counting `size` strips on from one of the seams arrives at the other, the short way
// round.
pub spec fn is_step(strips: Int, from: Int, to: Int, size: Int) -> Bool {
  strips >= 1
    and 0 <= 2 * size <= strips
    and ((from + size) % strips == to or (to + size) % strips == from)
}

pub spec fn may_follow(design: Design, from: Int, to: Int) -> Bool {
  any size in design.min_step..design.max_step + 1 { is_step(design.tube.size, from, to, size) }
}

// Returns how many strips lie between two seams, the short way round the tube.
pub fn step(strips: Size, from: Size, to: Size) -> Size {
  require from < strips, to < strips

  // Going that far one way or the other arrives, and the other way round is no shorter.
  claim (from + result) % strips == to or (to + result) % strips == from
  claim 2 * result <= strips

  // No other number does that.
  claim every size: Int { is_step(strips, from, to, size) == (size == result) }

  apart = (from - to).abs()
  min(apart, strips - apart)
}

// The columns of a quilt, from left to right.
pub type Plan { pub readonly design: Design, pub readonly columns: List<Column> }
  claim keeps_the_rules(@design, @columns)

pub spec fn keeps_the_rules(design: Design, columns: [Column]) -> Bool {
  may_be_joined(design, columns) and width_of(columns) == design.quilt_width
}

pub spec fn width_of(columns: [Column]) -> Int { columns.sum(column => column.width) }

pub spec fn may_be_joined(design: Design, columns: [Column]) -> Bool {
  (every column in columns { column.opening < design.tube.size })
    and (every column in columns { design.may_turn or not column.is_turned })
    and (every column in columns { design.widths.has(column.width) })
    and (every i in 1..columns.size {
      may_follow(design, columns[i - 1].opening, columns[i].opening)
    })
}

pub proof fn join_one_more(design: Design, earlier: [Column], column: Column) {
  claim may_be_joined(design, earlier + [column])
    == (may_be_joined(design, earlier)
      and column.opening < design.tube.size
      and (design.may_turn or not column.is_turned)
      and design.widths.has(column.width)
      and (earlier.size == 0
        or may_follow(design, earlier[earlier.size - 1].opening, column.opening)))
}

// This is the only way to make a Plan, so the search that proposes the columns needn't be trusted.
pub fn Plan.of(design: Design, take columns: List<Column>) -> Plan? {
  claim (result is not none) == keeps_the_rules(design, old columns)
  claim if result is some(plan) { plan.design == design and plan.columns == old columns }

  strips = design.tube.size
  if columns.any(column => column.opening >= strips) { return none }
  if not design.may_turn and columns.any(column => column.is_turned) { return none }
  if columns.any(column => not design.widths.has(column.width)) { return none }
  if columns.sum(column => i128(column.width)) != design.quilt_width { return none }

  for i in 1..columns.size {
    invariant every j in 1..i {
      may_follow(design, columns[j - 1].opening, columns[j].opening)
    }

    moved = step(strips, columns[i - 1].opening, columns[i].opening)
    prove is_step(strips, columns[i - 1].opening, columns[i].opening, moved)
    if moved < design.min_step or moved > design.max_step { return none }
  }

  Plan { design, columns }
}
