// Searches for a way to cut some rings from the fewest tubes.
import ./blend { best_blend }
import ./layouts { Batch, Budget, Sizes, can_cut, can_finish, total, tubes_are_long_enough }
import ./prices { Prices, are_usable }

// The best way that was found, if any, and a number of tubes that no way can go below. Of two
// batches, the one with more of the widest rings comes first.
pub data Packing { batches: List<Batch>?, min_tubes: Size }

// Looks for a way that takes fewer than `tubes`, and then for one that takes fewer still, until
// there's none or the budget runs out. `rings` has the number of each kind.
pub fn improve(sizes: Sizes, rings: [Size], tubes: Size, budget: Budget) -> Packing {
  require rings.size == sizes.widths.size

  claim result.min_tubes == 0 or not can_cut(sizes, rings, result.min_tubes - 1)

  half = Budget { steps: budget.steps / 2 }
  var search = Search { sizes, for_blends: half, for_tries: half }
  var best: List<Batch>? = none
  var fewest = tubes
  while fewest > 0 {
    found = search.cut(rings, fewest - 1, none) catch _ {
      return Packing { batches: best, min_tubes: 0 }
    }

    batches = found else break
    fewest = batches.sum(batch => batch.tubes)
    best = batches.sorted_by(batch => batch.rings[..]).reversed()
  }

  Packing { batches: best, min_tubes: fewest }
}

// Blends have a budget of their own, so that rings that are too finely measured for one still get
// tried. `too_few` has sets of rings, each with a number of tubes that it's known not to fit in.
type Search {
  sizes: Sizes,
  for_blends: Budget,
  for_tries: Budget,
  too_few: Set<(List<Size>, Size)> = Set(),
}
  claim every attempt in @too_few { not can_cut(@sizes, attempt.0, attempt.1) }

// Returns a way to cut the rings from this many tubes or fewer, or none if there isn't one.
fn Search.cut(edit self, rings: [Size], tubes: Size, known: read Prices?) -> List<Batch>? {
  require rings.size == @sizes.widths.size
  max_depth 4096

  proved require are_usable(known, @sizes, rings)
  claim @sizes == old @sizes
  claim if succeeds and result is none { not can_cut(@sizes, rings, tubes) }

  if rings.all(count => count == 0) { return [] }
  if @is_hopeless(rings, tubes, rings.size, 0, known) { return none }

  @for_tries.spend(200 + 10 * rings.size)
  attempt = (copy rings, tubes)
  if @too_few.has(attempt) { return none }

  found = @start(rings, tubes, known)
  if found is none { @too_few.add(attempt) }
  found
}

// Begins with the tubes that the best blend suggests, which nearly always works, and otherwise
// tries every way. If there's no budget left for a blend, the prices from an earlier one still
// hold.
fn Search.start(edit self, rings: [Size], tubes: Size, known: read Prices?) -> List<Batch>? {
  proved require are_usable(known, @sizes, rings)
  claim @sizes == old @sizes
  claim if succeeds and result is none { not can_finish(@sizes, rings, tubes - 1, 0, @sizes.tube) }

  blend = best_blend(@sizes, rings, edit @for_blends) catch _ {
    return @fill(rings, tubes - 1, 0, @sizes.tube, known)
  }

  batch = blend.largest_batch(rings)
  if 1 <= batch.tubes <= tubes and not blend.prices.rule_out(rings, tubes, rings.size, 0) {
    rest = List.filled_by(rings.size, kind => Size(rings[kind] - batch.tubes * batch.rings[kind]))
    if @cut(rest, tubes - batch.tubes, blend.prices) is some(batches) { return batches + [batch] }
  }

  @fill(rings, tubes - 1, 0, @sizes.tube, blend.prices)
}

// Tries each way to go on with a tube that has `room` left, using no kind before `first`, and to
// cut the other rings from `spare` more tubes. That tube is the result's last batch.
fn Search.fill(
  edit self,
  rings: [Size],
  spare: Size,
  first: Size,
  room: Size,
  prices: read Prices?,
) -> List<Batch>? {
  require rings.size == @sizes.widths.size, first <= rings.size
  max_depth 4096

  proved require are_usable(prices, @sizes, rings), room <= @sizes.tube
  claim @sizes == old @sizes
  claim if succeeds and result is none { not can_finish(@sizes, rings, spare, first, room) }

  @for_tries.spend(40 + 4 * rings.size)
  if @is_hopeless(rings, spare, first, room, prices) { return none }

  for kind in first..rings.size {
    invariant if can_finish(@sizes, rings, spare, first, room) {
      can_finish(@sizes, rings, spare, kind, room)
    }

    width = @sizes.widths[kind]
    most = min(rings[kind], room / width)
    for count in reverse 1..most + 1 {
      invariant every tried in count..most + 1 {
        not can_finish(
          @sizes,
          rings.with_item_at(kind, rings[kind] - tried),
          spare,
          kind + 1,
          room - tried * width,
        )
      }

      var rest = copy rings
      rest[kind] -= count
      var batches = @fill(rest, spare, kind + 1, room - count * width, prices) else continue
      batches[batches.size - 1].rings[kind] = count
      return batches
    }

    // Some tube has the widest ring, and it may as well be this one.
    if room == @sizes.tube and rings[kind] > 0 { return none }
  }

  var batches = try @cut(rings, spare, prices)
  batches.push(Batch { tubes: 1, rings: List.filled(rings.size, 0) })
  batches
}

// Whether the rings are too wide, or worth too much, for `spare` tubes and the rest of one more.
fn Search.is_hopeless(
  self,
  rings: [Size],
  spare: Size,
  first: Size,
  room: Size,
  prices: read Prices?,
) -> Bool {
  proved require are_usable(prices, @sizes, rings), first <= rings.size, room <= @sizes.tube
  claim if result { not can_finish(@sizes, rings, spare, first, room) }

  proof tubes_are_long_enough(@sizes, rings, spare, first, room)
  total(@sizes.widths, rings) > room + spare * @sizes.tube
    or (prices is some(known) and known.rule_out(rings, spare, first, room))
}
