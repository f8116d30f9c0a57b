// What each part of a Sweep holds, in the model's terms.
part of sweep

spec fn Model.are_charges(self, charges: [Int]) -> Bool {
  charges.size == @ways() and every way, charge in charges { charge == @charge(way) }
}

spec fn Model.is_running(self, keys: [Int], edge: Int) -> Bool {
  keys.size == @ways() and every way, key in keys { key == @running(edge, way) }
}

spec fn Model.is_ending(self, keys: [Int], edge: Int) -> Bool {
  keys.size == @ways() and every seam in 0..@strips() { keys[seam] == @ending(edge, seam) }
}

// Whether the ring has the rows for the latest edges, up to this one.
spec fn Model.is_ring(self, ring: [List<Int>], edge: Int) -> Bool {
  ring.size >= 1
    and (every row in ring { row.size == @ways() })
    and every latest in max(edge + 1 - ring.size, 0)..edge + 1 {
      @is_starting(ring[latest % ring.size], latest)
    }
}

spec fn Model.has_slid(self, window: Window, edge: Int) -> Bool {
  window.has_rows_to(max(edge + 1 - window.narrowest, 0), self)
}

spec fn Model.have_slid(self, windows: [Window], edge: Int) -> Bool {
  every window in windows { @has_slid(window, edge) }
}

spec fn Model.are_choices(self, choices: Choices, edge: Int) -> Bool {
  choices.edges == @grid.slices + 1
    and choices.strips == @strips()
    and (choices.is_wide or (2 * @strips()) << @span_bits <= 65_536)
    and every done in 1..edge + 1 {
      every seam in 0..@strips() {
        not @is_edge(done) or choices.stored(done, seam) == @before(done, seam).floor_mod(cost_unit)
      }
    }
}

// The windows and the lone spans stand for all of the grid's spans, and for no others.
spec fn covers(lone_spans: [Size], windows: [Window], spans: [Size], depth: Int) -> Bool {
  depth >= 1
    and are_among(lone_spans, windows, spans, depth)
    and every span in spans { is_tried(span, lone_spans, windows) }
}

spec fn Window.has(self, span: Int) -> Bool { @narrowest <= span <= @widest }

spec fn is_span(span: Int, spans: [Size]) -> Bool {
  any allowed in spans { allowed == span }
}

spec fn is_tried(span: Int, lone_spans: [Size], windows: [Window]) -> Bool {
  is_span(span, lone_spans) or any window in windows { window.has(span) }
}

spec fn are_among(lone_spans: [Size], windows: [Window], spans: [Size], depth: Int) -> Bool {
  are_lone_among(lone_spans, spans, depth) and are_windows_among(windows, spans, depth)
}

spec fn are_lone_among(lone_spans: [Size], spans: [Size], depth: Int) -> Bool {
  is_rising(lone_spans) and every span in lone_spans { 1 <= span <= depth and is_span(span, spans) }
}

spec fn Window.is_among(self, spans: [Size]) -> Bool {
  every span in @narrowest..@widest + 1 { is_span(span, spans) }
}

spec fn are_windows_among(windows: [Window], spans: [Size], depth: Int) -> Bool {
  every at, window in windows {
    1 <= window.narrowest <= depth
      and window.is_among(spans)
      and every earlier in 0..at { windows[earlier].narrowest <= window.narrowest }
  }
}

spec fn have_same_spans(windows: [Window], others: [Window]) -> Bool {
  windows.size == others.size and every at, window in windows {
    window.narrowest == others[at].narrowest and window.widest == others[at].widest
  }
}

// While spans are being tried, each key is no lower than the best start.
spec fn Model.could_start(self, keys: [Int], edge: Int) -> Bool {
  keys.size == @ways() and every way, key in keys { @best_start(edge, way) <= key <= unreachable }
}

spec fn Model.has_tried(self, keys: [Int], edge: Int, span: Int) -> Bool {
  every way, key in keys { key <= @starting(edge - span, way) }
}

spec fn Model.has_tried_window(self, keys: [Int], edge: Int, window: Window) -> Bool {
  every way, key in keys {
    key <= @least_among(edge - window.widest, edge + 1 - window.narrowest, way)
  }
}

proof fn all_start_at_zero(model: Model, row: [Int]) {
  require row.size == model.ways(), every key in row { key == 0 }
  claim model.is_starting(row, 0), model.is_running(row, 0)
}

proof fn nothing_starts_here(model: Model, row: [Int], edge: Int) {
  require not model.is_edge(edge), row.size == model.ways(), every key in row { key == unreachable }
  claim model.is_starting(row, edge)
}

proof fn unreachable_could_start(model: Model, keys: [Int], edge: Int) {
  require keys.size == model.ways(), every key in keys { key == unreachable }
  claim model.could_start(keys, edge)

  prove every way in 0..keys.size { model.best_start(edge, way) <= unreachable } by {
    best_start_is_least(model, edge, way)
  }
}

proof fn window_was_tried(model: Model, window: Window, earlier: [Int], keys: [Int], edge: Int) {
  require window.is_among(model.grid.spans),
    model.could_start(earlier, edge),
    keys.size == earlier.size
  require every way, key in keys {
    key == min(
      earlier[way],
      model.least_among(edge - window.widest, edge + 1 - window.narrowest, way),
    )
  }

  claim model.could_start(keys, edge), model.has_tried_window(keys, edge, window)

  prove every way, key in keys { model.best_start(edge, way) <= key } by {
    best_start_is_least(model, edge, way)
    prove every start in edge - window.widest..edge + 1 - window.narrowest {
      model.best_start(edge, way) <= model.starting(start, way)
    }
  }
}

proof fn all_were_tried(
  model: Model,
  lone_spans: [Size],
  windows: [Window],
  depth: Int,
  keys: [Int],
  edge: Int,
) {
  require covers(lone_spans, windows, model.grid.spans, depth), model.could_start(keys, edge)
  require every span in lone_spans { model.has_tried(keys, edge, span) }
  require every window in windows { model.has_tried_window(keys, edge, window) }
  claim every way, key in keys { key == model.best_start(edge, way) } by {
    best_start_is_least(model, edge, way)
  }
}

proof fn running_fits(model: Model, edge: Int) {
  require 0 <= edge <= model.grid.slices
  claim every way in 0..model.ways() {
    0 <= model.running(edge, way) <= 2_041_000_000 * cost_unit
  } by {
    totals_grow(model, 0, edge, way)
    costs_fit(model, edge)
  }
}

proof fn endings_fit(model: Model, edge: Int) {
  require edge >= 1, model.is_edge(edge)
  claim every way in 0..model.ways() {
    0 <= model.charge(way) <= 3 * cost_unit and model.ending_in(edge, way) < unreachable
  } by {
    edges_are_bounded(model, edge)
    way_ends_well(model, edge, way)
    costs_fit(model, edge)
  }
}

proof fn endings_are_in_place(model: Model, keys: [Int], edge: Int) {
  require edge >= 1, model.is_edge(edge), model.is_ending(keys, edge)
  claim every seam in 0..model.strips() { opening_in(keys[seam], model.span_bits) == seam } by {
    edges_are_bounded(model, edge)
    seam_ends_well(model, edge, seam)
  }
}

proof fn steps_give_before(model: Model, keys: [Int], before: [Int], edge: Int) {
  require edge >= 1, model.is_edge(edge), model.is_ending(keys, edge), before.size == model.stride()
  require every seam in 0..model.strips() {
    model.step_range().is_least(before[seam], keys[..model.strips()], seam)
  }

  require every seam in model.strips()..before.size { before[seam] == 0 }
  claim every seam, key in before { key == model.before(edge, seam) } by {
    if seam < model.strips() {
      edges_are_bounded(model, edge)
      before_is_least(model, edge, seam)
    }
  }
}
