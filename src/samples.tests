// Designs and pictures for the tests of several modules.
import colors
import random
import ./design { Design, Fabric, FabricIndex }
import ./length { Length, ticks_per_unit }
import ./picture { Picture, Pixel, pixel_of }

pub const inch = ticks_per_unit

// A quilt 6 inches wide, from a tube of six fabrics.
pub fn small_design() -> Design {
  Design {
    unit: :inches,
    fabrics: [
      Fabric { letter: 'K', color: colors.rgb(0, 0, 0), name: "Black" },
      Fabric { letter: 'B', color: colors.rgb(0, 0, 255), name: "Blue" },
      Fabric { letter: 'G', color: colors.rgb(0, 160, 0), name: "Green" },
      Fabric { letter: 'W', color: colors.rgb(255, 255, 255), name: "White" },
      Fabric { letter: 'Y', color: colors.rgb(255, 220, 0), name: "Yellow" },
      Fabric { letter: 'R', color: colors.rgb(220, 0, 0), name: "Red" },
    ],
    tube: [0, 1, 2, 3, 4, 5],
    strip_height: 2 * inch,
    seam: inch / 4,
    fabric_width: 40 * inch,
    quilt_width: 6 * inch,
    widths: [inch, 2 * inch, 3 * inch],
    min_step: 1,
    max_step: 2,
    may_turn: false,
  }
}

// The small design, with a tube of any size that's drawn from sixteen fabrics.
pub fn random_design(edit rng: random.Rng, strips: Size) -> Design {
  fabrics = List.filled_by(16, index => {
    color = colors.rgb(random_byte(edit rng), random_byte(edit rng), random_byte(edit rng))
    Fabric { letter: Char(u8(65 + index)), color, name: "Fabric {index}" }
  })

  tube: List<FabricIndex> = List.filled_by(strips, _ => u8(rng.below(16)))
  Design { ..small_design(), fabrics, tube, min_step: 0, max_step: 1 }
}

// A random design that has a plan, and whose tubes give only a few rings each.
pub fn tight_design(edit rng: random.Rng, strips: Size, most_columns: Size) -> Design {
  grain = 1 + rng.below(3)
  widths = List.filled_by(1 + rng.below(4), _ => Length(grain * (2 + rng.below(6)))).sorted()
  seam = 1 + rng.below(3)
  steps = [rng.below(strips / 2 + 1), rng.below(strips / 2 + 1)].sorted()
  columns = List.filled_by(1 + rng.below(most_columns), _ => widths[rng.below(widths.size)])
  Design {
    ..random_design(edit rng, strips),
    seam,
    fabric_width: widths[widths.size - 1] + 2 * seam + rng.below(20 * grain),
    quilt_width: columns.sum(),
    widths,
    min_step: steps[0],
    max_step: steps[1],
    may_turn: rng.below(2) == 0,
  }
}

// Some pixels repeat the one above, and some are partly or wholly transparent.
pub fn random_picture(edit rng: random.Rng, width: Size, height: Size) -> Picture {
  var bytes = List<u8>()
  for at in 0..width * height {
    if at >= width and rng.below(4) == 0 {
      bytes.extend(copy bytes[4 * (at - width)..][..4])
      continue
    }

    opacity = [0, random_byte(edit rng), 255, 255][rng.below(4)]
    bytes.extend(
      pixel_of(random_byte(edit rng), random_byte(edit rng), random_byte(edit rng), opacity)
    )
  }

  Picture { width, height, bytes }
}

fn random_byte(edit rng: random.Rng) -> u8 { u8(rng.below(256)) }

pub fn pixel_at(picture: Picture, x: Size, y: Size) -> Pixel {
  require x < picture.width, y < picture.height

  picture.bytes.load_le32(4 * (y * picture.width + x)).le_bytes()
}
