// What the model's keys stand for, and why they fit in an Int.
part of sweep

spec fn Model.way_for(self, opening: Int, is_turned: Bool) -> Int {
  if is_turned { @stride() + opening } else { opening }
}

// What the quilt costs with a column of this span and way, after the best that may go before it.
spec fn Model.cost_with(self, edge: Int, span: Int, way: Int) -> Int {
  earlier = cost_in(@before(edge - span, opening_of(way, @stride())))
  earlier + @total(edge, way) - @total(edge - span, way) + if way >= @stride() { 2 } else { 1 }
}

// Whether the key stands for an allowed column that ends at this edge, and has its cost.
spec fn Model.is_column(self, edge: Int, key: Int) -> Bool {
  (opening, span) = (opening_in(key, @span_bits), span_in(key, @span_bits))
  is_turned = is_turned_in(key, @span_bits)
  0 <= opening < @strips()
    and (@design.may_turn or not is_turned)
    and (any allowed in @grid.spans { allowed == span })
    and @is_edge(edge - span)
    and cost_in(key) == @cost_with(edge, span, @way_for(opening, is_turned))
}

// No plan costs more than this up to an edge.
spec fn Model.most_cost(self, edge: Int) -> Int { edge * (255 * @strips() + 2) }

spec fn Model.is_bounded(self, edge: Int) -> Bool {
  not @is_edge(edge)
    or every seam in 0..@stride() { 0 <= cost_in(@before(edge, seam)) <= @most_cost(edge) }
}

proof fn costs_fit(model: Model, edge: Int) {
  require 0 <= edge <= model.grid.slices
  claim 0 <= model.most_cost(edge) <= 2_040_500_000, edge <= 250_000

  prove model.grid.slices * 32 <= max_cells, model.grid.slices * model.strips() <= max_cells
}

proof fn totals_grow(model: Model, from: Int, to: Int, way: Int) {
  require 0 <= from <= to
  decreases to

  spec gain = model.total(to, way) - model.total(from, way)
  claim 0 <= gain <= (to - from) * 255 * model.strips()
  claim gain == range_list(from, to).sum(slice => {
    model.target.slice_score(slice, opening_of(way, model.stride()), way >= model.stride())
  })

  if to > from { totals_grow(model, from, to - 1, way) }
}

// A key's parts don't run into each other.
proof fn key_parts(key: Int, cost: Int, opening: Int, turns: Int, span: Int, span_bits: SpanBits) {
  require opening >= 0, 0 <= turns <= 1, 0 <= span < 1 << span_bits
  require (2 * opening + 2) << span_bits <= cost_unit
  require key == cost * cost_unit + ((2 * opening + turns) << span_bits) + span
  claim cost_in(key) == cost, opening_in(key, span_bits) == opening
  claim is_turned_in(key, span_bits) == (turns == 1), span_in(key, span_bits) == span
}

proof fn choices_fit(model: Model, opening: Int) {
  require 0 <= opening < model.stride()
  claim (2 * opening + 2) << model.span_bits <= 4 * max_cells
}

proof fn column_key(model: Model, edge: Int, span: Int, way: Int) {
  require model.is_edge(edge - span), 0 <= way < model.ways(), 0 <= span < 1 << model.span_bits

  spec key = model.starting(edge - span, way) + model.running(edge, way) + model.charge(way)
  claim cost_in(key) == model.cost_with(edge, span, way), span_in(key, model.span_bits) == span
  claim opening_in(key, model.span_bits) == opening_of(way, model.stride())
  claim is_turned_in(key, model.span_bits) == (way >= model.stride())

  opening = opening_of(way, model.stride())
  turns = if way >= model.stride() { 1 } else { 0 }
  choices_fit(model, opening)
  key_parts(key, model.cost_with(edge, span, way), opening, turns, span, model.span_bits)
}

proof fn start_is_reachable(model: Model, edge: Int, way: Int) {
  require model.is_bounded(edge), 0 <= way < model.ways()
  claim if model.is_edge(edge) {
    -(2_041_000_000 * cost_unit) <= model.starting(edge, way) <= 2_041_000_000 * cost_unit
  } else {
    model.starting(edge, way) == unreachable
  }

  if model.is_edge(edge) {
    costs_fit(model, edge)
    totals_grow(model, 0, edge, way)
  }
}

proof fn least_start_is_least(model: Model, edge: Int, way: Int, count: Int) {
  require 0 <= count <= model.grid.spans.size
  decreases count

  spec least = model.least_start(edge, way, count)
  claim least <= unreachable,
    every at in 0..count { least <= model.starting(edge - model.grid.spans[at], way) }
  claim least == unreachable
    or any at in 0..count { least == model.starting(edge - model.grid.spans[at], way) }

  if count > 0 { least_start_is_least(model, edge, way, count - 1) }
}

spec fn Model.best_start(self, edge: Int, way: Int) -> Int {
  @least_start(edge, way, @grid.spans.size)
}

proof fn best_start_is_least(model: Model, edge: Int, way: Int) {
  spec least = model.best_start(edge, way)
  claim least <= unreachable,
    every span in model.grid.spans { least <= model.starting(edge - span, way) }
  claim least == unreachable
    or any span in model.grid.spans { least == model.starting(edge - span, way) }

  least_start_is_least(model, edge, way, model.grid.spans.size)
}

spec fn Model.ending_in(self, edge: Int, way: Int) -> Int {
  @best_start(edge, way) + @running(edge, way) + @charge(way)
}

// The key for a way is a real column's, and no span would cost less.
proof fn way_ends_well(model: Model, edge: Int, way: Int) {
  require edge >= 1, model.is_edge(edge), 0 <= way < model.ways()
  require every earlier in 0..edge { model.is_bounded(earlier) }

  spec key = model.ending_in(edge, way)
  claim opening_in(key, model.span_bits) == opening_of(way, model.stride())
  claim if opening_of(way, model.stride()) < model.strips() { model.is_column(edge, key) }
  claim 0 <= cost_in(key) <= model.most_cost(edge)
  claim every span in model.grid.spans {
    if model.is_edge(edge - span) { cost_in(key) <= model.cost_with(edge, span, way) }
  } by {
    column_key(model, edge, span, way)
  }

  best_start_is_least(model, edge, way)
  prove model.best_start(edge, way) < unreachable

  if model.grid.spans.first_where(
    span => model.best_start(edge, way) == model.starting(edge - span, way)
  ) is some(span) {
    start_is_reachable(model, edge - span, way)
    column_key(model, edge, span, way)
    totals_grow(model, edge - span, edge, way)
  }
}

proof fn seam_ends_well(model: Model, edge: Int, seam: Int) {
  require edge >= 1, model.is_edge(edge), 0 <= seam < model.strips()
  require every earlier in 0..edge { model.is_bounded(earlier) }

  spec key = model.ending(edge, seam)
  claim opening_in(key, model.span_bits) == seam, model.is_column(edge, key)
  claim 0 <= cost_in(key) <= model.most_cost(edge)
  claim key <= model.ending_in(edge, seam)
  claim if model.design.may_turn { key <= model.ending_in(edge, model.stride() + seam) }

  way_ends_well(model, edge, seam)
  if model.design.may_turn { way_ends_well(model, edge, model.stride() + seam) }
}

proof fn least_ending_is_least(model: Model, edge: Int, seam: Int, count: Int) {
  require edge >= 1, count >= 0
  decreases count

  spec least = model.least_ending(edge, seam, count)
  claim every from in 0..count {
    if model.step_range().allows(from, seam) { least <= model.ending(edge, from) }
  }

  claim least == unreachable or any from in 0..count {
    model.step_range().allows(from, seam) and least == model.ending(edge, from)
  }

  if count > 0 { least_ending_is_least(model, edge, seam, count - 1) }
}

proof fn before_is_least(model: Model, edge: Int, seam: Int) {
  require edge >= 1, model.is_edge(edge), 0 <= seam < model.strips()
  require every earlier in 0..edge { model.is_bounded(earlier) }

  spec key = model.before(edge, seam)
  claim every from in 0..model.strips() {
    if model.step_range().allows(from, seam) { key <= model.ending(edge, from) }
  }

  claim any from in 0..model.strips() {
    model.step_range().allows(from, seam) and key == model.ending(edge, from)
  }

  least_ending_is_least(model, edge, seam, model.strips())

  // Some step is always allowed.
  further = seam + model.design.min_step
  neighbor = if further < model.strips() { further } else { further - model.strips() }
  seam_ends_well(model, edge, neighbor)
  costs_fit(model, edge)
}

proof fn edges_are_bounded(model: Model, count: Int) {
  decreases count
  claim every edge in 0..count { model.is_bounded(edge) }

  if count <= 0 { return }
  edge = count - 1
  edges_are_bounded(model, edge)
  if model.is_edge(edge) {
    prove every seam in 0..model.stride() {
      0 <= cost_in(model.before(edge, seam)) <= model.most_cost(edge)
    } by {
      if edge > 0 and seam < model.strips() {
        before_is_least(model, edge, seam)
        prove every from in 0..model.strips() {
          0 <= cost_in(model.ending(edge, from)) <= model.most_cost(edge)
        } by {
          seam_ends_well(model, edge, from)
        }
      }
    }
  }
}

// The key before a seam is a real column's, a step away.
proof fn before_is_a_column(model: Model, edge: Int, seam: Int) {
  require edge >= 1, model.is_edge(edge), 0 <= seam < model.strips()

  spec key = model.before(edge, seam)
  claim model.is_column(edge, key),
    model.step_range().allows(opening_in(key, model.span_bits), seam)

  edges_are_bounded(model, edge)
  before_is_least(model, edge, seam)
  prove every from in 0..model.strips() {
    model.is_column(edge, model.ending(edge, from))
      and opening_in(model.ending(edge, from), model.span_bits) == from
  } by {
    seam_ends_well(model, edge, from)
  }
}
