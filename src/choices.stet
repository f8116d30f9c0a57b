// For each edge and opening, the choice of the column before.
part of sweep

// These are the low and high halves. The second is empty unless a choice needs it.
type Choices { strips: Size, edges: Size, is_wide: Bool, low: List<u16>, high: List<u16> }
  claim @low.size == @edges * @strips, @high.size == if @is_wide { @low.size } else { 0 }

fn Choices.new(edges: Size, strips: Size, is_wide: Bool) -> Choices {
  proved require edges * strips <= 2 * max_cells
  claim result.edges == edges, result.strips == strips, result.is_wide == is_wide

  size = edges * strips
  Choices {
    strips,
    edges,
    is_wide,
    low: List.filled(size, u16(0)),
    high: List.filled(if is_wide { size } else { 0 }, u16(0)),
  }
}

spec fn Choices.stored(self, edge: Int, seam: Int) -> Int {
  opaque
  at = edge * @strips + seam
  Int(@low.get(at) else 0) + 65_536 * Int(@high.get(at) else 0)
}

inline fn Choices.get(self, edge: Size, seam: Size) -> Int {
  proved require edge < @edges, seam < @strips
  claim result == @stored(edge, seam)

  at = edge * @strips + seam
  if @is_wide { @low[at] + (Int(@high[at]) << 16) } else { @low[at] }
}

inline fn Choices.keep(edit self, edge: Size, keys: [Int]) {
  proved require edge < @edges, keys.size == @strips
  proved require @is_wide or every key in keys { key.floor_mod(cost_unit) < 65_536 }
  claim @edges == old @edges, @strips == old @strips, @is_wide == old @is_wide
  claim every seam, key in keys { @stored(edge, seam) == key.floor_mod(cost_unit) }

  claim every earlier in 0..edge {
    every seam in 0..@strips { @stored(earlier, seam) == (old self).stored(earlier, seam) }
  }

  keep_bits(edit @low.chunk(edge, @strips), keys, 0)
  if @is_wide { keep_bits(edit @high.chunk(edge, @strips), keys, 16) }
}

inline fn keep_bits(edit halves: [u16], keys: [Int], shift: Int) {
  require keys.size == halves.size, shift == 0 or shift == 16

  claim if shift == 0 {
    every seam, key in keys { halves[seam] == key.floor_mod(65_536) }
  }

  claim if shift == 16 {
    every seam, key in keys { halves[seam] == key.floor_mod(cost_unit) / 65_536 }
  }

  for seam, key in keys { halves[seam] = u16((key >> shift) & 0xffff) }
}
