// Writes a plan for the quilter to follow. Here strips, tubes and columns are numbered from 1.
import unicode
import ./design { Design, FabricIndex }
import ./plan { Column, Plan }
import ./quantities { Cutting, cut_rings, yardage }

pub fn write(plan: Plan) -> Text {
  cutting = cut_rings(plan)
  [
    overview(plan),
    fabric_section(plan.design, cutting.tubes),
    tube_section(plan.design, cutting.tubes),
    ring_section(plan.design, cutting),
    opening_section(plan),
    joining_section(plan.design),
  ].join("\n")
}

fn overview(plan: Plan) -> Text {
  design = plan.design
  unit = design.unit
  """
    BARGELLO QUILT, {unit.show(design.quilt_width)} wide and {unit.show(design.quilt_height())} tall
    It has {plan.columns.size.with_noun("column", "columns")} of {design.tube.size} patches. Every seam is {unit.show(design.seam)}, and every size to cut allows for that.

    """
}

fn fabric_section(design: Design, tubes: Size) -> Text {
  unit = design.unit
  var rows: List<List<Text>> = [["Letter", "Fabric", "Strips", "They take", "Buy"]]
  for index, fabric in design.fabrics {
    amount = yardage(design, tubes, index)
    if amount.strips == 0 { continue }
    rows.push([
      "{fabric.letter}",
      fabric.name,
      "{amount.strips}",
      unit.show(amount.needed),
      unit.show_for_shop(amount.to_buy),
    ])
  }

  """
    1. CUT THE STRIPS
    Cut each strip {unit.show(design.cut_size(design.strip_height))} wide, across the fabric. It has to be {unit.show(design.fabric_width)} long once it's trimmed.
    Buy more for shrinkage and squaring up, and for the backing and binding.

    {unicode.format_table(rows, [])}
    """
}

fn tube_section(design: Design, tubes: Size) -> Text {
  var rows: List<List<Text>> = [["Strip", "Letter", "Fabric"]]
  for strip, index in design.tube {
    fabric = design.fabrics[index]
    rows.push(["{strip + 1}", "{fabric.letter}", fabric.name])
  }

  """
    2. SEW {tubes.with_noun("TUBE", "TUBES")}
    For each tube, join these strips along their long edges, in order, and press the seams one way.
    Chalk a line along the back of strip 1, to count from. Then sew strip {design.tube.size} to strip 1.

    {unicode.format_table(rows, [])}
    """
}

fn ring_section(design: Design, cutting: Cutting) -> Text {
  var rows: List<List<Text>> = [["Tube", "Cut width", "Rings", "For columns"]]
  rings = cutting.rings.sorted_by(ring => ring.tube)
  for alike in rings.chunks_by(ring => (ring.tube, ring.cut_width)) {
    rows.push([
      "{alike[0].tube + 1}",
      design.unit.show(alike[0].cut_width),
      "{alike.size}",
      alike.map(ring => "{ring.column + 1}").join(", "),
    ])
  }

  """
    3. SLICE THE RINGS
    Lay each tube flat, and cut across its seams. Label each ring with its column.

    {unicode.format_table(rows, [])}
    """
}

fn opening_section(plan: Plan) -> Text {
  design = plan.design
  var rows: List<List<Text>> = [
    ["Column", "Finished width", "Unpick between", "Top strip", "Way up", "Fabrics from the top"],
  ]

  for index, column in plan.columns {
    (before, after) = strips_beside(column, design.tube.size)
    rows.push([
      "{index + 1}",
      design.unit.show(column.width),
      "{before} and {after}",
      "{if column.is_turned { before } else { after }}",
      if column.is_turned { "upside down" } else { "upright" },
      letters(design, column.fabrics(design.tube)),
    ])
  }

  """
    4. OPEN THE RINGS
    Unpick one seam of each ring, and don't cut it. Lay the columns out face up, from left to right.

    {unicode.format_table(rows, [])}
    """
}

// Returns the numbers of the two strips that the opened seam joined.
fn strips_beside(column: Column, strips: Size) -> (Size, Size) {
  (if column.opening == 0 { strips } else { column.opening }, column.opening + 1)
}

fn letters(design: Design, fabrics: [FabricIndex]) -> Text {
  var text = ""
  for index in fabrics { text.push_char(design.fabrics[index].letter) }
  text
}

fn joining_section(design: Design) -> Text {
  width = design.unit.show(design.cut_size(design.quilt_width))
  height = design.unit.show(design.quilt_height() + 2 * design.seam)
  """
    5. JOIN THE COLUMNS
    Sew them together in order, matching the seams.
    The top now measures {width} by {height}, with a seam allowance all round for the binding.

    """
}
