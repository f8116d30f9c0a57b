// Shows that some rings can't fit in some tubes, without trying them. Put any price on each kind of
// ring, and work out the most that one tube's rings can be worth. If the rings are worth more than
// all the tubes can be, they don't fit.
part proofs/prices

import ./layouts { Sizes, can_finish, total, total_after_change, total_of }

// `most[kind][room]` is the most that can be cut from a length, using that kind and those after it.
pub data Prices { by_kind: List<Size>, most: List<List<Size>> }

// Whether no tube that's cut from some of these rings is worth more than the table says.
pub spec fn Prices.hold_for(self, sizes: Sizes, rings: [Size]) -> Bool {
  rings.size == sizes.widths.size
    and @by_kind.size == rings.size
    and @most.size == rings.size + 1
    and (every row in @most { row.size == sizes.tube + 1 })
    and (every kind in 0..rings.size {
      covers(@most[kind], @most[kind + 1], sizes.widths[kind], rings[kind], @by_kind[kind])
    })
}

pub spec fn are_usable(prices: read Prices?, sizes: Sizes, rings: [Size]) -> Bool {
  rings.size == sizes.widths.size and if prices is some(known) { known.hold_for(sizes, rings) }
}

spec fn covers(most: [Size], without: [Size], width: Int, rings: Int, price: Int) -> Bool {
  every count in 0..rings + 1 { covers_cut(most, without, count * width, count * price) }
}

spec fn covers_cut(most: [Size], without: [Size], taken: Int, worth: Int) -> Bool {
  most.size == without.size
    and taken >= 0
    and every room in taken..most.size { most[room] >= worth + without[room - taken] }
}

// `rings` limits how many of each kind a tube may give.
pub fn Prices.new(sizes: Sizes, rings: [Size], by_kind: [Size]) -> Prices {
  require rings.size == sizes.widths.size, by_kind.size == rings.size

  claim result.hold_for(sizes, rings)

  var most = List.filled(rings.size + 1, List<Size>())
  most[rings.size] = List.filled(sizes.tube + 1, 0)
  for kind in reverse 0..rings.size {
    invariant most.size == rings.size + 1
    invariant every done in kind..most.size { most[done].size == sizes.tube + 1 }
    invariant every done in kind..rings.size {
      covers(most[done], most[done + 1], sizes.widths[done], rings[done], by_kind[done])
    }

    most[kind] = with_kind(most[kind + 1], sizes.widths[kind], rings[kind], by_kind[kind])
  }

  Prices { by_kind, most }
}

// Returns what each length is worth if it may also give up to `rings` of one more kind.
fn with_kind(without: [Size], width: Size, rings: Size, price: Size) -> List<Size> {
  require width >= 1, without.size >= 1

  claim result.size == without.size, covers(result, without, width, rings, price)

  var most = copy without
  for count in 1..min(rings, (without.size - 1) / width) + 1 {
    invariant most.size == without.size, covers(most, without, width, count - 1, price)

    (taken, worth) = (count * width, count * price)
    spec before = most
    for room in taken..without.size {
      invariant most.size == before.size, every at in 0..most.size { most[at] >= before[at] }
      invariant every done in taken..room { most[done] >= worth + without[done - taken] }

      most[room] = max(most[room], worth + without[room - taken])
    }

    prove covers_cut(most, without, taken, worth)
    prove every fewer in 0..count { covers_cut(most, without, fewer * width, fewer * price) } by {
      prove covers_cut(before, without, fewer * width, fewer * price)
    }
  }

  most
}

// Roughly how many steps it takes to make the table.
pub fn cost_of_prices(sizes: Sizes, rings: [Size]) -> Size {
  var passes: Size = 1
  for kind, width in sizes.widths { passes += 1 + min(rings[kind], sizes.tube / width) }
  passes * (sizes.tube + 20)
}

// Whether the rings are worth more than `spare` tubes, and one that has `room` left for the kinds
// from `first` on.
pub fn Prices.rule_out(self, rings: [Size], spare: Size, first: Size, room: Size) -> Bool {
  claim every sizes: Sizes {
    if result and @hold_for(sizes, rings) and first <= rings.size and room <= sizes.tube {
      not can_finish(sizes, rings, spare, first, room)
    }
  } by {
    tubes_are_worth_enough(self, sizes, rings, spare, first, room)
  }

  total(@by_kind, rings) > @most[first][room] + spare * @most_per_tube()
}

pub fn Prices.most_per_tube(self) -> Size { @most[0][@most[0].size - 1] }

// Returns how many of each kind the most valuable tube gives. It has no ring that adds nothing.
pub fn Prices.best_tube(self, sizes: Sizes) -> List<Size> {
  var rings = List<Size>(), room = sizes.tube
  for kind, width in sizes.widths {
    worth = @most[kind][room]
    var count: Size = 0
    while count * @by_kind[kind] + @most[kind + 1][room] < worth {
      count += 1
      room -= width
    }

    rings.push(count)
  }

  rings
}
