// Shows that some rings can't fit in some tubes, without trying them. Put any price on each kind of
// ring, and work out the most that one tube's rings can be worth. If the rings are worth more than
// all the tubes can be, they don't fit.
import ./layouts { Sizes, total }

// `most[kind][room]` is the most that can be cut from a length, using that kind and those after it.
pub data Prices { by_kind: List<Size>, most: List<List<Size>> }

// `rings` limits how many of each kind a tube may give.
pub fn Prices.new(sizes: Sizes, rings: [Size], by_kind: [Size]) -> Prices {
  require rings.size == sizes.widths.size, by_kind.size == rings.size

  var most = List.filled(rings.size + 1, List<Size>())
  most[rings.size] = List.filled(sizes.tube + 1, 0)
  for kind in reverse 0..rings.size {
    most[kind] = with_kind(most[kind + 1], sizes.widths[kind], rings[kind], by_kind[kind])
  }

  Prices { by_kind, most }
}

// Returns what each length is worth if it may also give up to `rings` of one more kind.
fn with_kind(without: [Size], width: Size, rings: Size, price: Size) -> List<Size> {
  require width >= 1, without.size >= 1

  var most = copy without
  for count in 1..min(rings, (without.size - 1) / width) + 1 {
    (taken, worth) = (count * width, count * price)
    for room in taken..without.size { most[room] = max(most[room], worth + without[room - taken]) }
  }

  most
}

// Roughly how many steps it takes to make the table.
pub fn cost_of_prices(sizes: Sizes, rings: [Size]) -> Size {
  var passes: Size = 1
  for kind, width in sizes.widths { passes += 1 + min(rings[kind], sizes.tube / width) }
  passes * (sizes.tube + 20)
}

// Whether the rings are worth more than `spare` tubes, and one that has `room` left for the kinds
// from `first` on.
pub fn Prices.rule_out(self, rings: [Size], spare: Size, first: Size, room: Size) -> Bool {
  total(@by_kind, rings) > @most[first][room] + spare * @most_per_tube()
}

pub fn Prices.most_per_tube(self) -> Size { @most[0][@most[0].size - 1] }

// Returns how many of each kind the most valuable tube gives. It has no ring that adds nothing.
pub fn Prices.best_tube(self, sizes: Sizes) -> List<Size> {
  var rings = List<Size>(), room = sizes.tube
  for kind, width in sizes.widths {
    worth = @most[kind][room]
    var count: Size = 0
    while count * @by_kind[kind] + @most[kind + 1][room] < worth {
      count += 1
      room -= width
    }

    rings.push(count)
  }

  rings
}
