// Why the model's columns keep the rules, and why no other plan scores better.
part of sweep

// A column costs its share of its way's totals, and its charge.
proof fn totals_give_the_cost(model: Model, column: Column, left: Int, right: Int) {
  require 0 <= left <= right, column.opening < model.strips()

  spec way = model.way_for(column.opening, column.is_turned)
  claim column_cost_of(model.target, left, right, column.opening, column.is_turned)
    == model.total(right, way) - model.total(left, way) + if column.is_turned { 2 } else { 1 }

  totals_grow(model, left, right, way)
}

// Following the choices back gives columns that keep the rules, and that score the key's cost.
proof fn choices_make_a_plan(model: Model, edge: Int, key: Int) {
  require 1 <= edge <= model.grid.slices, model.is_column(edge, key)
  decreases edge

  spec columns = model.columns(edge, key)
  claim may_be_joined(model.design, columns), width_of(columns) == edge * model.grid.slice_width
  claim columns.size >= 1 and columns[columns.size - 1].opening == opening_in(key, model.span_bits)
  claim model.target.score(columns) == cost_in(key)

  (opening, span) = (opening_in(key, model.span_bits), span_in(key, model.span_bits))
  (left, width) = (edge - span, span * model.grid.slice_width)
  prove 1 <= width <= model.design.quilt_width, model.design.widths.has(width)
  column = Column { opening, is_turned: is_turned_in(key, model.span_bits), width }
  earlier = model.columns(left, model.before(left, opening))
  prove columns == earlier + [column]
  if left > 0 {
    before_is_a_column(model, left, opening)
    choices_make_a_plan(model, left, model.before(left, opening))
    range_is_the_rule(
      model.design,
      opening_in(model.before(left, opening), model.span_bits),
      opening,
    )
  }

  score_of_one_more(model.target, earlier, column, left, span)
  totals_give_the_cost(model, column, left, edge)
  join_one_more(model.design, earlier, column)
}

// Any columns that keep the rules end at an edge, and cost at least the key there.
proof fn no_columns_beat_the_key(model: Model, columns: [Column]) {
  require columns.size >= 1, may_be_joined(model.design, columns)
  require width_of(columns) <= model.design.quilt_width
  decreases columns.size

  spec edge = width_of(columns) / model.grid.slice_width
  claim edge >= 1, model.is_edge(edge), edge * model.grid.slice_width == width_of(columns)
  claim cost_in(model.ending(edge, columns[columns.size - 1].opening))
    <= model.target.score(columns)

  (earlier, column) = (columns[..columns.size - 1], columns[columns.size - 1])
  prove columns == earlier + [column]
  join_one_more(model.design, earlier, column)
  prove width_of(columns) == width_of(earlier) + column.width, width_of(earlier) >= 0
  left = width_of(earlier) / model.grid.slice_width
  if earlier.size > 0 {
    no_columns_beat_the_key(model, earlier)
    range_is_the_rule(model.design, earlier[earlier.size - 1].opening, column.opening)
    edges_are_bounded(model, left)
    before_is_least(model, left, column.opening)
  }

  prove model.is_edge(left),
    cost_in(model.before(left, column.opening)) <= model.target.score(earlier)
  if model.grid.spans.first_where(span => column.width == span * model.grid.slice_width)
      is some(span) {
    score_of_one_more(model.target, earlier, column, left, span)
    totals_give_the_cost(model, column, left, left + span)
    prove edge == left + span, edge <= model.grid.slices
    edges_are_bounded(model, edge)
    way_ends_well(model, edge, model.way_for(column.opening, column.is_turned))
    seam_ends_well(model, edge, column.opening)
  }
}

proof fn least_key_is_best(model: Model, key: Int) {
  spec edge = model.grid.slices

  require every seam in 0..model.strips() { key <= model.ending(edge, seam) }
  require any seam in 0..model.strips() { key == model.ending(edge, seam) }

  claim model.is_column(edge, key), is_best(model.design, model.target, model.columns(edge, key))

  edges_are_bounded(model, edge)
  prove every seam in 0..model.strips() { model.is_column(edge, model.ending(edge, seam)) } by {
    seam_ends_well(model, edge, seam)
  }

  choices_make_a_plan(model, edge, key)
  prove every other: List<Column> {
    if keeps_the_rules(model.design, other) { cost_in(key) <= model.target.score(other) }
  } by {
    no_columns_beat_the_key(model, other)
  }
}
