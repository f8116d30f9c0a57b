// How much of each fabric some tubes take, and how many tubes the quilter is willing to sew and has
// the fabric for.
import ./design { Design, Stock }

// Whether that many tubes keep to the `tubes` line, and to every `have` line.
pub spec fn may_sew(design: Design, tubes: Int) -> Bool {
  (if design.max_tubes is some(most) { tubes <= most })
    and every fabric in 0..design.fabrics.size { has_enough(design, fabric, tubes) }
}

spec fn has_enough(design: Design, fabric: Int, tubes: Int) -> Bool {
  strips = tubes * design.tube.count(strip => strip == fabric)
  match design.fabrics.get(fabric)?.stock {
    some(:strips(count)) => strips <= count
    some(:length(length)) => strips == 0
      or strips * (design.strip_height + 2 * design.seam) + (design.extra else 0) <= length
    none => true
  }
}

// Returns the most tubes that may be sewn, which can be 0, or none if nothing limits them.
pub fn tube_limit(design: Design) -> Int? {
  claim every tubes: Size {
    may_sew(design, tubes) == if result is some(most) { tubes <= most } else { true }
  }

  var limit: Int? = design.max_tubes
  for fabric in 0..design.fabrics.size {
    most = limit_from(design, fabric) else continue
    limit = min(limit else most, most)
  }

  limit
}

fn limit_from(design: Design, fabric: Size) -> Int? {
  require fabric < design.fabrics.size

  claim every tubes: Size {
    has_enough(design, fabric, tubes) == if result is some(most) { tubes <= most } else { true }
  }

  stock = try design.fabrics[fabric].stock
  per_tube = design.tube.count(strip => strip == fabric)
  if per_tube == 0 { return none }

  match stock {
    :strips(count) => count / per_tube
    :length(length) => {
      usable = max(length - (design.extra else 0), 0)
      usable / design.cut_size(design.strip_height) / per_tube
    }
  }
}

// The strips to cut from one fabric, the length of it that they take with any extra, and that
// length as it's sold.
pub data Yardage { strips: Size, needed: Size, to_buy: Size }

pub fn yardage(design: Design, tubes: Size, fabric: Size) -> Yardage {
  require fabric < design.fabrics.size

  // Every tube has all of its strips, each with a seam allowance on both sides.
  claim result.strips == tubes * design.tube.count(strip => strip == fabric)

  // The extra counts once, unless the fabric is precut or isn't used.
  spec for_strips =
    tubes * design.tube.count(strip => strip == fabric) * (design.strip_height + 2 * design.seam)
  claim result.needed == match (design.fabrics[fabric].stock, design.extra) {
    (none | some(:length(_)), some(extra)) if result.strips > 0 => for_strips + extra
    else => for_strips
  }

  // What's bought is a length that's sold. It's never short, and a smaller one wouldn't do.
  claim result.to_buy % design.unit.shop_increment == 0
  claim result.needed <= result.to_buy < result.needed + design.unit.shop_increment

  strips = tubes * design.tube.count(strip => strip == fabric)
  is_precut = design.fabrics[fabric].stock is some(:strips(_))
  lost = if strips == 0 or is_precut { 0 } else { design.extra else 0 }
  needed = strips * design.cut_size(design.strip_height) + lost
  Yardage { strips, needed, to_buy: needed.round_up(design.unit.shop_increment) }
}

// What's left of a fabric once its strips are cut: of what the quilter has, or else of what's
// bought.
pub fn spare(design: Design, tubes: Size, fabric: Size) -> Stock {
  require fabric < design.fabrics.size

  // The strips that are cut, any extra and what's spare add up to what there was.
  spec strips = tubes * design.tube.count(strip => strip == fabric)
  spec lost = if strips > 0 { design.extra else 0 } else { 0 }
  spec needed = strips * (design.strip_height + 2 * design.seam) + lost
  claim match design.fabrics[fabric].stock {
    some(:strips(count)) => result is :strips(left) and strips + left == count
    some(:length(length)) => result is :length(left) and needed + left == length
    none => result is :length(left) and needed + left == yardage(design, tubes, fabric).to_buy
  }

  amount = yardage(design, tubes, fabric)
  match design.fabrics[fabric].stock {
    some(:strips(count)) => :strips(count - amount.strips)
    some(:length(length)) => :length(length - amount.needed)
    none => :length(amount.to_buy - amount.needed)
  }
}

// Says which of the quilter's limits are too low for a quilt that needs this many tubes.
pub fn shortage(design: Design, tubes: Size) -> Text {
  var sentences: List<Text> = ["this quilt needs at least {tubes.with_noun("tube")}"]
  if design.max_tubes is some(most) and most < tubes {
    sentences.push("The 'tubes' line allows only {most}")
  }

  for index, fabric in design.fabrics {
    if fabric.stock is some(stock) and limit_from(design, index) is some(most) and most < tubes {
      sentences.push("{fabric.name} ({fabric.letter}) {shortfall(design, tubes, index, stock)}")
    }
  }

  sentences.join(". ")
}

fn shortfall(design: Design, tubes: Size, fabric: Size, stock: Stock) -> Text {
  amount = yardage(design, tubes, fabric)
  strips = amount.strips.with_noun("strip")
  and_extra = if design.extra is some(extra) { " and {design.unit.show(extra)} extra" } else { "" }
  match stock {
    :strips(count) => "needs {strips} altogether, and you have {count}"
    :length(length) =>
      "needs {design.unit.show(amount.needed)} altogether, for {strips}{and_extra}, "
        + "and you have {design.unit.show(length)}"
  }
}
