// Why rings that fit in some tubes are worth no more than the table says that those tubes can be.
part of prices

pub proof fn prices_hold_for_fewer(
  prices: read Prices?,
  sizes: Sizes,
  rings: [Size],
  fewer: [Size],
) {
  require are_usable(prices, sizes, rings), fewer.size == rings.size
  require every kind in 0..rings.size { fewer[kind] <= rings[kind] }
  claim are_usable(prices, sizes, fewer)
}

proof fn tubes_are_worth_enough(
  prices: Prices,
  sizes: Sizes,
  rings: [Size],
  spare: Int,
  first: Int,
  room: Int,
) {
  require prices.hold_for(sizes, rings),
    spare >= 0,
    0 <= first <= rings.size,
    0 <= room <= sizes.tube
  decreases (spare, rings.size - first)

  spec limit = prices.most[first][room] + spare * prices.most[0][sizes.tube]
  claim if can_finish(sizes, rings, spare, first, room) { total_of(prices.by_kind, rings) <= limit }

  if first == rings.size {
    total_of_none(prices.by_kind, rings)
    if spare > 0 {
      tubes_are_worth_enough(prices, sizes, rings, spare - 1, 0, sizes.tube)
    }
  } else {
    width = sizes.widths[first]
    prove every count in 0..rings[first] + 1 {
      if count * width <= room
          and can_finish(
            sizes,
            rings.with_item_at(first, rings[first] - count),
            spare,
            first + 1,
            room - count * width,
          ) {
        total_of(prices.by_kind, rings) <= limit
      }
    } by {
      prices_hold_for_fewer(prices, sizes, rings, rings.with_item_at(first, rings[first] - count))
      tubes_are_worth_enough(
        prices,
        sizes,
        rings.with_item_at(first, rings[first] - count),
        spare,
        first + 1,
        room - count * width,
      )
      total_after_change(prices.by_kind, rings, first, rings[first] - count)
      prove covers_cut(
        prices.most[first],
        prices.most[first + 1],
        count * width,
        count * prices.by_kind[first],
      )
    }
  }
}
