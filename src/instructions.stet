// Writes a plan for the quilter to follow. Here strips, tubes and columns are numbered from 1.
import unicode
import ./cutting { Cutting, Ring }
import ./design { Design, FabricIndex }
import ./pattern { Fitted, Pattern }
import ./plan { Column, Plan, fabric_at }
import ./supply { spare, yardage }

pub fn write(pattern: Pattern) -> Text {
  // The fabric is bought for as many tubes as are sewn, and as the rings are cut from.
  claim before yardage(design, tubes, _) {
    design == pattern.plan.design and tubes == pattern.cutting.tubes
  }

  claim before tube_section(_, tubes) { tubes == pattern.cutting.tubes }

  // The table of rings shows that cutting, along with any doubt about it.
  claim before ring_section(_, shown) { shown == pattern.cutting }

  (plan, cutting) = (pattern.plan, pattern.cutting)
  [
    overview(plan) + fitting_line(pattern.fitted) + faint_line(pattern.is_faint),
    fabric_section(plan.design, cutting.tubes),
    tube_section(plan.design, cutting.tubes),
    ring_section(plan.design, cutting),
    opening_section(plan),
    joining_section(plan.design),
  ].join("\n")
}

fn overview(plan: Plan) -> Text {
  design = plan.design
  unit = design.unit
  """
    BARGELLO QUILT, {unit.show(design.quilt_width)} wide and {unit.show(design.quilt_height())} tall
    It has {plan.columns.size.with_noun("column", "columns")} of {design.tube.size} patches. Every seam is {unit.show(design.seam)}, and every size to cut allows for that.

    """
}

fn fitting_line(fitted: Fitted?) -> Text {
  Fitted { limit, unlimited } = fitted else return ""
  "Planned to fit {limit.with_noun("tube")}. With no limit, it would take {unlimited.with_commas()}.\n"
}

fn faint_line(is_faint: Bool) -> Text {
  if is_faint {
    "The picture is empty, or too faint to follow. Try thicker lines.\n"
  } else {
    ""
  }
}

fn fabric_section(design: Design, tubes: Size) -> Text {
  unit = design.unit
  shows_spare = design.fabrics.any(fabric => fabric.stock is not none)
  var rows: List<List<Text>> = [["Letter", "Fabric", "Strips", "They take", "Buy"]]
  if shows_spare { rows[0].push("Spare") }
  for index, fabric in design.fabrics {
    amount = yardage(design, tubes, index)
    if amount.strips == 0 { continue }
    var row: List<Text> = [
      "{fabric.letter}",
      fabric.name,
      "{amount.strips}",
      unit.show(amount.needed),
      if fabric.stock is none { unit.show_for_shop(amount.to_buy) } else { "none" },
    ]

    if shows_spare {
      row.push(match spare(design, tubes, index) {
        :strips(count) => count.with_noun("strip")
        :length(length) => unit.show(length)
      })
    }

    rows.push(row)
  }

  """
    1. CUT THE STRIPS
    Cut each strip {unit.show(design.cut_size(design.strip_height))} wide, across the fabric. It has to be {unit.show(design.fabric_width)} long once it's trimmed.
    {shrinkage_line(design)}

    {unicode.format_table(rows, [])}
    """
}

fn shrinkage_line(design: Design) -> Text {
  extra = design.extra
    else return "Buy more for shrinkage and squaring up, and for the backing and binding."

  "Each length of fabric has {design.unit.show(extra)} extra for shrinkage and squaring up. "
    + "Buy more for the backing and binding."
}

fn tube_section(design: Design, tubes: Size) -> Text {
  var rows: List<List<Text>> = [["Strip", "Letter", "Fabric"]]
  for strip, index in design.tube {
    fabric = design.fabrics[index]
    rows.push(["{strip + 1}", "{fabric.letter}", fabric.name])
  }

  """
    2. SEW {tubes.with_noun("TUBE", "TUBES")}
    For each tube, join these strips along their long edges, in order, and press the seams one way.
    Chalk a line along the back of strip 1, to count from. Then sew strip {design.tube.size} to strip 1.

    {unicode.format_table(rows, [])}
    """
}

fn ring_section(design: Design, cutting: Cutting) -> Text {
  var rows: List<List<Text>> = [["Tube", "Cut width", "Rings", "For columns"]]
  for alike in batches_of(cutting.rings) {
    rows.push([
      "{alike[0].tube + 1}",
      design.unit.show(alike[0].cut_width),
      "{alike.size}",
      alike.map(ring => "{ring.column + 1}").join(", "),
    ])
  }

  doubt = if cutting.is_fewest { "" } else { "These rings might fit in fewer tubes.\n" }
  """
    3. SLICE THE RINGS
    Lay each tube flat, and cut across its seams. Label each ring with its column.
    {doubt}
    {unicode.format_table(rows, [])}
    """
}

// Groups the rings into the rows of their table.
fn batches_of(rings: [Ring]) -> List<List<Ring>> {
  // Every ring is listed once, in a row whose tube and width are its own.
  claim is_permutation(result.flat_map(batch => batch), rings)
  claim every batch in result {
    batch.size >= 1 and every ring in batch {
      ring.tube == batch[0].tube and ring.cut_width == batch[0].cut_width
    }
  }

  by_tube = rings.sorted_by(ring => ring.tube)
  by_tube.chunks_by(ring => (ring.tube, ring.cut_width)).map(batch => copy batch)
}

fn opening_section(plan: Plan) -> Text {
  design = plan.design
  var rows: List<List<Text>> = [
    ["Column", "Finished width", "Unpick between", "Top strip", "Way up", "Fabrics from the top"],
  ]

  for index, column in plan.columns {
    Unpicking { before, after, top } = unpicking_for(column, design.tube)
    rows.push([
      "{index + 1}",
      design.unit.show(column.width),
      "{before} and {after}",
      "{top}",
      if column.is_turned { "upside down" } else { "upright" },
      letters(design, column.fabrics(design.tube)),
    ])
  }

  """
    4. OPEN THE RINGS
    Unpick one seam of each ring, and don't cut it. Lay the columns out face up, from left to right.

    {unicode.format_table(rows, [])}
    """
}

// The numbers of the two strips that the unpicked seam joined, and of the one that goes on top.
data Unpicking { before: Size, after: Size, top: Size }

fn unpicking_for(column: Column, tube: [FabricIndex]) -> Unpicking {
  require column.opening < tube.size, tube.size >= 2

  // They're neighbors, and the later one is on top unless the ring is turned.
  claim 1 <= result.before <= tube.size, result.after == result.before % tube.size + 1
  claim result.top == if column.is_turned { result.before } else { result.after }

  // Counting strips from the top one, away from the unpicked seam, gives the preview's fabrics.
  claim every row in 0..tube.size {
    number = if result.top == result.after { result.top + row } else { result.top - row }
    tube[(number - 1).floor_mod(tube.size)]
      == fabric_at(tube, column.opening, column.is_turned, row)
  }

  before = if column.opening == 0 { tube.size } else { column.opening }
  after = column.opening + 1
  Unpicking { before, after, top: if column.is_turned { before } else { after } }
}

fn letters(design: Design, fabrics: [FabricIndex]) -> Text {
  var text = ""
  for index in fabrics { text.push_char(design.fabrics[index].letter) }
  text
}

fn joining_section(design: Design) -> Text {
  width = design.unit.show(design.cut_size(design.quilt_width))
  height = design.unit.show(design.quilt_height() + 2 * design.seam)
  """
    5. JOIN THE COLUMNS
    Sew them together in order, matching the seams.
    The top now measures {width} by {height}, with a seam allowance all round for the binding.

    """
}
