// Divides the quilt into equal slices, so that every allowed width spans a whole number of them.
// Edge n is the line with n slices to its left.
import ./design { Design }
import ./length { Length }
import ./score { padded, stride_for }

// Up to this many cells, every cost fits in an i32.
pub const max_cells = 8_000_000

pub type NoPlan =
  | widths_miss(narrower: Size?, wider: Size)  // The nearest quilt widths that can be made.
  | too_fine(slices: Size, max_slices: Size)

pub fn NoPlan.explanation(self, design: Design) -> Text {
  unit = design.unit
  match self {
    :widths_miss(narrower, wider) => {
      other = if narrower is some(width) { "{unit.show(width)} or " } else { "" }
      "no mix of the widths adds up to {unit.show(design.quilt_width)}. "
        + "Try a quilt of {other}{unit.show(wider)}"
    }
    :too_fine(slices, max_slices) =>
      "the widths divide the quilt into {slices} slices, and a tube of {design.tube.size} strips "
        + "allows {max_slices}. Try rounder widths"
  }
}

// `spans` has each allowed width that fits in the quilt as a number of slices, from the narrowest,
// and `is_edge` says whether some run of columns ends at each edge.
pub type Grid {
  pub readonly slice_width: Size,
  pub readonly slices: Size,
  pub readonly spans: List<Size>,
  pub readonly is_edge: List<Bool>,
}
  claim @slice_width >= 1, @slices >= 1, @is_edge.size == @slices + 1, @is_edge[@slices]
  claim is_rising(@spans), every span in @spans { 1 <= span <= @slices }
  claim are_edges(@is_edge, @spans)

pub spec fn Grid.is_for(self, design: Design) -> Bool {
  @slices * @slice_width == design.quilt_width
    and @slices * padded(design.tube.size) <= max_cells
    and divides_all(@slice_width, design.widths)
    and (every span in @spans {
      any width in design.widths { width == span * @slice_width }
    })
    and (every width in design.widths {
      width > design.quilt_width or any span in @spans { width == span * @slice_width }
    })
}

pub spec fn is_rising(spans: [Size]) -> Bool {
  every later in 0..spans.size {
    every earlier in 0..later { spans[earlier] <= spans[later] }
  }
}

spec fn divides_all(size: Int, widths: [Length]) -> Bool {
  size >= 1 and every width in widths { width % size == 0 }
}

spec fn is_coarsest(size: Int, widths: [Length]) -> Bool {
  divides_all(size, widths) and every other: Size {
    if divides_all(other, widths) { size % other == 0 }
  }
}

pub spec fn are_edges(is_edge: [Bool], spans: [Size]) -> Bool {
  is_edge.size >= 1 and is_edge[0] and every edge in 1..is_edge.size {
    is_edge[edge] == any span in spans { 1 <= span <= edge and is_edge[edge - span] }
  }
}

pub fn grid_for(design: Design) -> Grid {
  claim never panics
  claim if succeeds {
    result.is_for(design) and is_coarsest(result.slice_width, design.widths)
  }

  // A design is refused only if no mix of its widths adds up, or if it has too many cells.
  claim if fails :widths_miss(_, _) {
    every mix: List<Length> {
      if (every width in mix { design.widths.has(width) }) { mix.sum() != design.quilt_width }
    }
  }

  claim if fails :too_fine(_, _) {
    any size: Size {
      is_coarsest(size, design.widths)
        and design.quilt_width / size * padded(design.tube.size) > 8_000_000
    }
  }

  slice_width = common_size(design.widths)
  slices = design.quilt_width / slice_width
  max_slices = max_cells / stride_for(design.tube.size)
  if slices > max_slices { fail NoPlan.too_fine(slices, max_slices) }

  // One column past the quilt's side, there's always a wider quilt to suggest.
  spans = spans_of(design.widths, slice_width)
  is_edge = reachable_edges(spans, slices + spans[0])
  if slices * slice_width != design.quilt_width or not is_edge[slices] {
    prove every mix: List<Length> {
      if (every width in mix { design.widths.has(width) }) { mix.sum() != design.quilt_width }
    } by {
      mix_ends_at_an_edge(mix, design.widths, slice_width, spans, is_edge)
    }

    proof an_edge_is_near(is_edge, spans, slices)
    fail nearest_widths(is_edge, slices, slice_width)
  }

  Grid { slice_width, slices, spans: spans_within(spans, slices), is_edge: is_edge[..slices + 1] }
}

pub fn common_size(widths: [Length]) -> Size {
  require widths.size >= 1

  claim is_coarsest(result, widths)

  var size = widths[0].gcd(0)
  for at, width in widths {
    invariant size >= 1, every done in widths[..at] { done % size == 0 }

    size = size.gcd(width)
  }

  size
}

fn spans_of(widths: [Length], slice_width: Size) -> List<Size> {
  proved require divides_all(slice_width, widths), widths.is_sorted()
  claim are_spans(result, widths, slice_width), is_rising(result)

  widths.map(width => width / slice_width)
}

spec fn are_spans(spans: [Size], widths: [Length], slice_width: Int) -> Bool {
  spans.size == widths.size
    and every at, span in spans { span >= 1 and span * slice_width == widths[at] }
}

// Returns whether some run of columns ends at each edge, up to the last.
fn reachable_edges(spans: [Size], last: Size) -> List<Bool> {
  proved require is_rising(spans), every span in spans { span >= 1 }
  claim result.size == last + 1, are_edges(result, spans)

  var is_edge: List<Bool> = [true]
  for edge in 1..last + 1 {
    is_edge.push(spans_within(spans, edge).any(span => is_edge[edge - span]))
  }

  is_edge
}

fn spans_within(spans: [Size], edge: Size) -> [Size] {
  proved require is_rising(spans)
  claim result.size <= spans.size, result == spans[..result.size]
  claim every at, span in spans { (at < result.size) == (span <= edge) }

  spans[..spans.partition_point(span => span <= edge)]
}

fn nearest_widths(is_edge: [Bool], slices: Size, slice_width: Size) -> NoPlan {
  proved require slices < is_edge.size <= 8_000_001, slice_width <= 4_000_000, is_edge[0]
  proved require any edge in slices + 1..is_edge.size { is_edge[edge] }
  claim result is :widths_miss(_, _)

  below = is_edge[..slices + 1].find_last_where(is_reached => is_reached)
    else panic("the left side is an edge")
  above = is_edge[slices + 1..].find(true) else panic("one more column passes the side")
  narrower: Size? = if below == 0 { none } else { below * slice_width }
  :widths_miss(narrower, (slices + 1 + above) * slice_width)
}

proof fn an_edge_is_near(is_edge: [Bool], spans: [Size], edge: Int) {
  require are_edges(is_edge, spans),
    spans.size >= 1,
    spans[0] >= 1,
    0 <= edge < is_edge.size - spans[0]
  decreases edge
  claim any later in edge + 1..edge + spans[0] + 1 { is_edge[later] }

  if edge > 0 { an_edge_is_near(is_edge, spans, edge - 1) }
}

proof fn mix_ends_at_an_edge(
  mix: [Length],
  widths: [Length],
  slice_width: Int,
  spans: [Size],
  is_edge: [Bool],
) {
  require slice_width >= 1, are_spans(spans, widths, slice_width), are_edges(is_edge, spans)
  require every width in mix { widths.has(width) }
  decreases mix.size

  spec edge = mix.sum() / slice_width
  claim edge >= 0, edge * slice_width == mix.sum(), if edge < is_edge.size { is_edge[edge] }

  if mix.size > 0 {
    earlier = mix[..mix.size - 1]
    mix_ends_at_an_edge(earlier, widths, slice_width, spans, is_edge)
    if widths.find(mix[mix.size - 1]) is some(at) {
      prove mix.sum() == (earlier.sum() / slice_width + spans[at]) * slice_width
    }
  }
}
