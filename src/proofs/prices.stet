// Why rings that fit in some tubes are worth no more than the table says that those tubes can be.
part of prices

proof fn tubes_are_worth_enough(
  prices: Prices,
  sizes: Sizes,
  rings: [Size],
  spare: Int,
  first: Int,
  room: Int,
) {
  require prices.hold_for(sizes, rings),
    spare >= 0,
    0 <= first <= rings.size,
    0 <= room <= sizes.tube
  decreases (spare, rings.size - first)

  spec limit = prices.most[first][room] + spare * prices.most[0][sizes.tube]
  claim if can_finish(sizes, rings, spare, first, room) { total_of(prices.by_kind, rings) <= limit }

  if first == rings.size {
    if spare > 0 {
      tubes_are_worth_enough(prices, sizes, rings, spare - 1, 0, sizes.tube)
    }
  } else {
    width = sizes.widths[first]
    prove every count in 0..rings[first] + 1 {
      if count * width <= room
          and can_finish(
            sizes,
            rings.with_item_at(first, rings[first] - count),
            spare,
            first + 1,
            room - count * width,
          ) {
        total_of(prices.by_kind, rings) <= limit
      }
    } by {
      tubes_are_worth_enough(
        prices,
        sizes,
        rings.with_item_at(first, rings[first] - count),
        spare,
        first + 1,
        room - count * width,
      )
      total_after_change(prices.by_kind, rings, first, rings[first] - count)
    }
  }
}
