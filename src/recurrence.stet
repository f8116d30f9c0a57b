// What the sweep works out, said plainly for the proofs. The code is proved to give these keys, and
// proofs/best.stet shows that they lead to a plan that keeps the rules and scores best.
part of sweep

// All that decides the keys. A function that takes a `model` only needs it for its proof.
pub type Model {
  pub readonly design: read Design,
  pub readonly grid: read Grid,
  pub readonly target: read Target,
  span_bits: SpanBits,
}
  claim @grid.is_for(@design)
  claim @target.slice_width == @grid.slice_width, @target.slices.strips == @design.tube.size
  claim every span in @grid.spans { span < 1 << @span_bits }, 1 << @span_bits <= 2 * @grid.slices

spec fn Model.strips(self) -> Int { @design.tube.size }
spec fn Model.stride(self) -> Int { padded(@strips()) }

spec fn Model.ways(self) -> Int {
  if @design.may_turn { 2 * @stride() } else { @stride() }
}

spec fn Model.is_edge(self, edge: Int) -> Bool { 0 <= edge <= @grid.slices and @grid.is_edge[edge] }

spec fn Model.step_range(self) -> StepRange {
  claim result.strips == @strips()

  StepRange.of(@design)
}

spec fn Model.score(self, slice: Int, way: Int) -> Int {
  @target.slice_score(slice, opening_of(way, @stride()), way >= @stride())
}

pub spec fn Model.are_scores(self, scores: [i32], slice: Int) -> Bool {
  scores.size == @ways() and every way, score in scores { score == @score(slice, way) }
}

// A way's scores for all the slices up to an edge.
spec fn Model.total(self, edge: Int, way: Int) -> Int {
  decreases edge

  if edge <= 0 { 0 } else { @total(edge - 1, way) + @score(edge - 1, way) }
}

spec fn Model.running(self, edge: Int, way: Int) -> Int { @total(edge, way) * cost_unit + edge }

spec fn Model.charge(self, way: Int) -> Int {
  opaque
  turns = if way >= @stride() { 1 } else { 0 }
  (1 + turns) * cost_unit + ((2 * opening_of(way, @stride()) + turns) << @span_bits)
}

// The least that the quilt can cost up to an edge, if a column starts there in this way, less the
// way's running key.
spec fn Model.starting(self, edge: Int, way: Int) -> Int {
  opaque

  decreases (edge, 4, 0)

  if not @is_edge(edge) { return unreachable }
  cost_in(@before(edge, opening_of(way, @stride()))) * cost_unit - @running(edge, way)
}

// The least key for a column that ends at an edge, if the next is opened at this seam.
spec fn Model.before(self, edge: Int, seam: Int) -> Int {
  opaque

  decreases (edge, 3, 0)

  if edge <= 0 or not (0 <= seam < @strips()) { return 0 }
  @least_ending(edge, seam, @strips())
}

// Tries the first `count` seams.
spec fn Model.least_ending(self, edge: Int, seam: Int, count: Int) -> Int {
  opaque

  decreases (edge, 2, count)

  if edge <= 0 or count <= 0 { return unreachable }
  least = @least_ending(edge, seam, count - 1)
  if @step_range().allows(count - 1, seam) { min(least, @ending(edge, count - 1)) } else { least }
}

// The least key for a column that's opened at a seam and ends at an edge, whichever way up it is.
spec fn Model.ending(self, edge: Int, seam: Int) -> Int {
  opaque

  decreases (edge, 1, 0)

  if edge <= 0 { return unreachable }
  upright = @least_start(edge, seam, @grid.spans.size) + @running(edge, seam) + @charge(seam)
  if not @design.may_turn { return upright }

  way = @stride() + seam
  min(upright, @least_start(edge, way, @grid.spans.size) + @running(edge, way) + @charge(way))
}

// Tries the first `count` spans.
spec fn Model.least_start(self, edge: Int, way: Int, count: Int) -> Int {
  opaque

  decreases (edge, 0, count)

  if not (1 <= count <= @grid.spans.size) { return unreachable }
  span = @grid.spans[count - 1]
  least = @least_start(edge, way, count - 1)
  if 1 <= span <= edge { min(least, @starting(edge - span, way)) } else { least }
}

spec fn cost_in(key: Int) -> Int { key.floor_div(cost_unit) }

spec fn span_in(key: Int, span_bits: SpanBits) -> Int {
  key.floor_mod(cost_unit) % (1 << span_bits)
}

spec fn is_turned_in(key: Int, span_bits: SpanBits) -> Bool {
  (key.floor_mod(cost_unit) >> span_bits) % 2 == 1
}

// The columns that a key's choice leads back through, from the left side to the key's edge.
spec fn Model.columns(self, edge: Int, key: Int) -> List<Column> {
  opaque

  decreases edge

  (opening, span) = (opening_in(key, @span_bits), span_in(key, @span_bits))
  width = span * @grid.slice_width
  if not (1 <= span <= edge and 0 <= opening < @strips() and 1 <= width <= @design.quilt_width) {
    return []
  }

  column = Column { opening, is_turned: is_turned_in(key, @span_bits), width }
  @columns(edge - span, @before(edge - span, opening)) + [column]
}
