// Cuts the rings of many ordinary quilts. Each has to be settled, and quickly.
import colors
import random
import /src/cutting { cut_rings }
import /src/design { Design, Fabric }
import /src/layouts { Budget }
import /src/length { Length, Unit, ticks_per_unit }
import /src/plan { Column, Plan }

const quilts = 100_000

// This is a twentieth of what the program allows, or about 15 ms.
const budget = Budget { steps: 25_000_000 }

fn between(edit rng: random.Rng, low: Int, high: Int) -> Int { low + rng.below(high - low + 1) }

// It's up to 120 in or 300 cm wide, in columns of up to 4 in by quarters or 10 cm by halves. Some
// widths may be far commoner than others, as they are with a real picture.
fn random_plan(edit rng: random.Rng) -> Plan {
  unit = Unit.all[rng.below(2)]
  (grain, widest, most_grains, least_fabric) = match unit {
    :inches => (ticks_per_unit / 4, 16, 480, 20 * ticks_per_unit)
    :centimeters => (ticks_per_unit / 2, 20, 600, 50 * ticks_per_unit)
  }

  step = [1, 1, 2, between(edit rng, 1, 6)][rng.below(4)]
  narrowest = between(edit rng, 1, widest)
  var choices = List<Length>()
  for _ in 0..between(edit rng, 2, [4, 8, 40][rng.below(3)]) {
    grains = if rng.below(10) == 0 {
      between(edit rng, 1, widest)
    } else {
      narrowest + step * rng.below((widest - narrowest) / step + 1)
    }

    choices.grow_by(1 << rng.below(5), grains * grain)
  }

  var columns = List<Column>(), quilt_width = 0
  limit = grain * (most_grains - rng.below(most_grains - widest) * rng.below(2))
  loop {
    width = choices[rng.below(choices.size)]
    if quilt_width + width > limit { break }
    columns.push(Column { opening: 0, is_turned: false, width })
    quilt_width += width
  }

  // Narrow fabric is the hardest, and so is fabric that the rings would only just fill.
  taken = quilt_width + columns.size * 2 * unit.usual_seam
  tubes = between(edit rng, 1, max(taken / least_fabric, 1))
  fabric_width = match rng.below(4) {
    0 => least_fabric + rng.below(least_fabric / 4)
    1 => least_fabric + rng.below(5 * least_fabric)
    else => max(least_fabric, taken.ceil_div(tubes).round_up(grain) + grain * rng.below(2))
  }

  design = Design {
    unit,
    fabrics: [Fabric { letter: 'A', color: colors.rgb(0, 0, 0), name: "Black" }],
    tube: [0, 0],
    strip_height: grain,
    seam: unit.usual_seam,
    fabric_width,
    quilt_width,
    widths: choices.sorted(),
    min_step: 0,
    max_step: 0,
    may_turn: false,
  }

  Plan.of(design, columns) else panic("the columns are allowed")
}

fn main() -> u8 {
  var rng = random.new(1)
  for _ in 0..quilts {
    plan = random_plan(edit rng)
    cutting = cut_rings(plan, budget)
    if not cutting.is_fewest {
      widths = cutting.rings.map(ring => ring.cut_width)
      Console.print("in doubt: rings of {widths} ticks, from tubes of {plan.design.fabric_width}")
      return 1
    }
  }

  0
}
