// What a Window's rows hold.
part of sweep

// The least starting key at the edges from one up to another.
spec fn Model.least_among(self, from: Int, to: Int, way: Int) -> Int {
  decreases to - from
  claim result <= unreachable, every edge in from..to { result <= @starting(edge, way) }
  claim result == unreachable or any edge in from..to { result == @starting(edge, way) }

  if to <= from {
    unreachable
  } else {
    min(@least_among(from, to - 1, way), @starting(to - 1, way))
  }
}

spec fn Model.is_starting(self, row: [Int], edge: Int) -> Bool {
  row.size == @ways()
    and every way, key in row { key == @starting(edge, way) and key <= unreachable }
}

spec fn Model.is_least_among(self, row: [Int], from: Int, to: Int) -> Bool {
  row.size == @ways() and every way, key in row { key == @least_among(from, to, way) }
}

// Whether the window has taken in the rows for all of the edges before this one.
spec fn Window.has_rows_to(self, edge: Int, model: Model) -> Bool {
  (block, size) = (edge - @filled, @widest - @narrowest + 1)
  @rows.size == size + 1
    and @filled < size
    and @filled <= edge
    and @rows[@filled].size == model.ways()
    and model.is_least_among(@least_filled, block, edge)
    and (every at in 0..@filled { model.is_starting(@rows[at], block + at) })
    and (every at in @filled + 1..size + 1 {
      model.is_least_among(@rows[at], block - size + at, block)
    })
}

proof fn nothing_starts_early(model: Model) {
  claim every edge: Int {
    every way: Int {
      if edge < 0 { model.starting(edge, way) == unreachable }
    }
  }
}
