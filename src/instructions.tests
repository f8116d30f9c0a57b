import ./samples { inch, small_design }

test "a cutting that may not be the best says so, under the first line" {
  rings: List<Ring> = [Ring { column: 0, cut_width: inch, tube: 0 }]
  expect ring_section(small_design(), Cutting { tubes: 1, rings, is_fewest: false }) == """
    3. SLICE THE RINGS
    Lay each tube flat, and cut across its seams. Label each ring with its column.
    These rings might fit in fewer tubes.

    Tube  Cut width  Rings  For columns
    1     1 in       1      1

    """
}

test "having a fabric that isn't in the tube adds the spare column, and no row" {
  var design = Design { ..small_design(), tube: [0, 1], max_step: 1 }
  design.fabrics[5].stock = :strips(1)
  expect fabric_section(design, 9).ends_with("""
    Letter  Fabric  Strips  They take  Buy     Spare
    K       Black   9       22 1/2 in  5/8 yd  0 in
    B       Blue    9       22 1/2 in  5/8 yd  0 in

    """)
}
