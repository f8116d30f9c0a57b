// Solves an easier problem, in which part of a tube may be sewn: a linear program, by the simplex
// method with column generation (Gilmore and Gomory, 1961). Its answer is nearly always within one
// tube of the real one, so it suggests both a cutting and prices that rule out any better.
//
// They're only suggestions. A rounding error here can slow the search, but can't make it wrong.
import ./layouts { Batch, Budget, OverBudget, Sizes }
import ./prices { Prices, cost_of_prices }

// The rings are priced so that each tube in the blend is worth this much.
const tube_price = 1 << 30

const tolerance = 1e-7

// A blend takes many rounds, so it isn't begun unless the budget has room for this many.
const min_rounds = 50

// There's one share for each kind of ring. `per_ring` is its row of the basis's inverse: how many
// more of these tubes it takes to cut one more ring of each kind.
data Share { tubes: F64, rings: List<Size>, per_ring: List<F64> }

pub type Blend { shares: List<Share>, pub readonly prices: Prices }

pub fn best_blend(sizes: Sizes, rings: [Size], edit budget: Budget) -> Blend {
  require rings.size == sizes.widths.size

  claim if succeeds { result.prices.hold_for(sizes, rings) }

  round_cost = cost_of_prices(sizes, rings) + rings.size * (100 + 3 * rings.size)
  if round_cost > budget.steps / min_rounds { fail OverBudget {} }

  // At first, each tube gives just one kind. Asking for a sliver more of each, and a different one,
  // breaks the ties among shares that can send the rounds in a circle.
  var shares = List.filled_by(rings.size, kind => {
    count = max(min(rings[kind], sizes.tube / sizes.widths[kind]), 1)
    Share {
      tubes: (F64(rings[kind]) + tolerance * F64(kind + 2).sqrt()) / F64(count),
      rings: List.filled_by(rings.size, other => if other == kind { count } else { 0 }),
      per_ring: List.filled_by(rings.size, other => if other == kind {
        1.0 / F64(count)
      } else {
        0.0
      }),
    }
  })

  loop {
    budget.spend(round_cost)
    prices = Prices(sizes, rings, prices_of(shares))
    if F64(prices.most_per_tube()) <= F64(tube_price) * (1.0 + tolerance)
        or not bring_in(edit shares, prices.best_tube(sizes)) {
      return Blend { shares, prices }
    }
  }
}

// A ring's price is how much of a tube one more of it would take. If that's negative the ring isn't
// worth cutting, and if it's over two tubes, it's enough to know that it's over one.
fn prices_of(shares: [Share]) -> List<Size> {
  List.filled_by(shares.size, kind => {
    var tubes = 0.0
    for share in shares { tubes += share.per_ring[kind] }
    Size((tubes * F64(tube_price)).to_int_clamped(0, 2 * tube_price))
  })
}

// Cuts more and more tubes into these rings, until they've replaced one of the shares. Returns
// false if rounding has left none to replace.
fn bring_in(edit shares: [Share], take rings: List<Size>) -> Bool {
  rates = shares.map(share => {
    var rate = 0.0
    for kind, count in rings { rate += F64(count) * share.per_ring[kind] }
    rate
  })

  leaving = List
      .filled_by(shares.size, at => at)
      .filter(at => rates[at] > tolerance)
      .min_by(at => shares[at].tubes / rates[at])
    else return false
  entering = Share {
    tubes: shares[leaving].tubes / rates[leaving],
    rings,
    per_ring: shares[leaving].per_ring.map(tubes => tubes / rates[leaving]),
  }

  for at, edit share in shares {
    share.tubes -= rates[at] * entering.tubes
    for kind, edit tubes in share.per_ring { tubes -= rates[at] * entering.per_ring[kind] }
  }

  shares[leaving] = entering
  true
}

// Returns the largest share, as at least one whole tube, and never with more rings than there are.
pub fn Blend.largest_batch(self, rings: [Size]) -> Batch {
  largest = @shares.max_by(share => share.tubes) else panic("there are rings to cut")
  var tubes: Size = (largest.tubes + tolerance).to_int_clamped(1, rings.sum())
  for kind, count in largest.rings {
    if count > 0 { tubes = min(tubes, rings[kind] / count) }
  }

  Batch { tubes, rings: largest.rings }
}
