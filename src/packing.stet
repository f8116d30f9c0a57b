// Searches for a way to cut some rings from the fewest tubes.
import ./layouts { Batch, Budget, Sizes, total }

// The best way that was found, if any, and a number of tubes that no way can go below. Of two
// batches, the one with more of the widest rings comes first.
pub data Packing { batches: List<Batch>?, min_tubes: Size }

// Looks for a way that takes fewer than `tubes`, and then for one that takes fewer still, until
// there's none or the budget runs out. `rings` has the number of each kind.
pub fn improve(sizes: Sizes, rings: [Size], tubes: Size, budget: Budget) -> Packing {
  require rings.size == sizes.widths.size

  var search = Search { sizes, budget }, best: List<Batch>? = none, fewest = tubes
  while fewest > 0 {
    found = search.cut(rings, fewest - 1) catch _ { return Packing { batches: best, min_tubes: 0 } }
    batches = found else break
    fewest = batches.sum(batch => batch.tubes)
    best = batches.sorted_by(batch => batch.rings[..]).reversed()
  }

  Packing { batches: best, min_tubes: fewest }
}

// `too_few` has sets of rings, each with a number of tubes that it's known not to fit in.
type Search { sizes: Sizes, budget: Budget, too_few: Set<(List<Size>, Size)> = Set() }

// Returns a way to cut the rings from this many tubes or fewer, or none if there isn't one.
fn Search.cut(edit self, rings: [Size], tubes: Size) -> List<Batch>? {
  require rings.size == @sizes.widths.size

  if rings.all(count => count == 0) { return [] }
  if tubes == 0 { return none }

  @budget.spend(200 + 10 * rings.size)
  attempt = (copy rings, tubes)
  if @too_few.has(attempt) { return none }

  found = @fill(rings, tubes - 1, 0, @sizes.tube)
  if found is none { @too_few.add(attempt) }
  found
}

// Tries each way to go on with a tube that has `room` left, using no kind before `first`, and to
// cut the other rings from `spare` more tubes. That tube is the result's last batch.
fn Search.fill(edit self, rings: [Size], spare: Size, first: Size, room: Size) -> List<Batch>? {
  require rings.size == @sizes.widths.size, first <= rings.size
  max_depth 4096

  @budget.spend(40 + 4 * rings.size)
  if total(@sizes.widths, rings) > room + spare * @sizes.tube { return none }

  for kind in first..rings.size {
    width = @sizes.widths[kind]
    for count in reverse 1..min(rings[kind], room / width) + 1 {
      var rest = copy rings
      rest[kind] -= count
      var batches = @fill(rest, spare, kind + 1, room - count * width) else continue
      batches[batches.size - 1].rings[kind] = count
      return batches
    }

    // Some tube has the widest ring, and it may as well be this one.
    if room == @sizes.tube and rings[kind] > 0 { return none }
  }

  var batches = try @cut(rings, spare)
  batches.push(Batch { tubes: 1, rings: List.filled(rings.size, 0) })
  batches
}
