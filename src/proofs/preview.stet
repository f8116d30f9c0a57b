// Why the runs that are drawn from the stripes show each patch in its place.
part of preview

// Whether there's a stripe for each column that has any pixels.
spec fn are_stripes(
  stripes: [Stripe],
  tube: [FabricIndex],
  columns: [Column],
  scale: Scale,
) -> Bool {
  decreases columns.size

  column = columns.last() else return stripes.size == 0
  earlier = columns[..columns.size - 1]
  width = scale.edge(width_of(columns)) - scale.edge(width_of(earlier))
  if width == 0 { return are_stripes(stripes, tube, earlier, scale) }

  stripe = stripes.last() else return false
  stripe.width == width
    and stripe.fabrics.size == tube.size
    and (every row, fabric in stripe.fabrics {
      fabric == fabric_at(tube, column.opening, column.is_turned, row)
    })
    and are_stripes(stripes[..stripes.size - 1], tube, earlier, scale)
}

spec fn patch_of(stripe: Stripe, row: Int, seam: u8, rest: u8) -> List<u8> {
  claim result.size == stripe.width

  fabric = Int(stripe.fabrics.get(row) else 0)
  (dark, plain) = (u8((fabric + seam) % 256), u8((fabric + rest) % 256))
  if seam != rest and stripe.width >= min_pixels_for_seam {
    repeated_byte(dark, 1) + repeated_byte(plain, stripe.width - 1)
  } else {
    repeated_byte(plain, stripe.width)
  }
}

spec fn line_of(stripes: [Stripe], row: Int, seam: u8, rest: u8) -> List<u8> {
  stripe = stripes.last() else return []
  line_of(stripes[..stripes.size - 1], row, seam, rest) + patch_of(stripe, row, seam, rest)
}

proof fn lines_show_patches(plan: Plan, scale: Scale, stripes: [Stripe], row: Int, is_seam: Bool) {
  require are_stripes(stripes, plan.design.tube, plan.columns, scale),
    0 <= row < plan.design.tube.size

  spec shades = u8(plan.design.fabrics.size)
  spec line = line_of(stripes, row, shades, if is_seam { shades } else { 0 })
  claim line.size == scale.edge(plan.design.quilt_width), every index in line { index < 2 * shades }
  claim shows_line(line, plan.design, plan.columns, scale, row, is_seam)

  stripes_show_columns(plan.design, plan.columns, scale, stripes, row, is_seam)
}

proof fn stripes_show_columns(
  design: Design,
  columns: [Column],
  scale: Scale,
  stripes: [Stripe],
  row: Int,
  is_seam: Bool,
) {
  require are_stripes(stripes, design.tube, columns, scale), 0 <= row < design.tube.size
  decreases columns.size

  spec shades = u8(design.fabrics.size)
  spec rest = if is_seam { shades } else { u8(0) }
  spec line = line_of(stripes, row, shades, rest)
  claim line.size == scale.edge(width_of(columns)), every index in line { index < 2 * shades }
  claim shows_line(line, design, columns, scale, row, is_seam)

  if columns.size == 0 { return }

  (earlier, column) = (columns[..columns.size - 1], columns[columns.size - 1])
  left = scale.edge(width_of(earlier))
  is_drawn = scale.edge(width_of(columns)) != left
  others = if is_drawn { stripes[..stripes.size - 1] } else { stripes }
  before = line_of(others, row, shades, rest)
  stripes_show_columns(design, earlier, scale, others, row, is_seam)
  unfold shows_line(before, design, earlier, scale, row, is_seam)
  prove line.size == scale.edge(width_of(columns)), line[..left] == before
  prove every at in 0..columns.size { earlier[..at] == columns[..at] }

  fabric = Int(fabric_at(design.tube, column.opening, column.is_turned, row))
  prove every x in left..line.size {
    line[x]
      == fabric + if is_seam or (x == left and line.size - left >= 4) { Int(shades) } else { 0 }
  }
}

proof fn rows_stay(earlier: [List<u8>], lines: [List<u8>], plan: Plan, scale: Scale, row: Int) {
  require shows_row(earlier, plan, scale, row),
    earlier.size <= lines.size,
    lines[..earlier.size] == earlier
  claim shows_row(lines, plan, scale, row)
}
