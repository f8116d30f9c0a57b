// Designs for the tests of several modules.
import colors
import ./design { Design, Fabric }
import ./length { ticks_per_unit }

pub const inch = ticks_per_unit

// A quilt 6 inches wide, from a tube of six fabrics.
pub fn small_design() -> Design {
  Design {
    unit: :inches,
    fabrics: [
      Fabric { letter: 'K', color: colors.rgb(0, 0, 0), name: "Black" },
      Fabric { letter: 'B', color: colors.rgb(0, 0, 255), name: "Blue" },
      Fabric { letter: 'G', color: colors.rgb(0, 160, 0), name: "Green" },
      Fabric { letter: 'W', color: colors.rgb(255, 255, 255), name: "White" },
      Fabric { letter: 'Y', color: colors.rgb(255, 220, 0), name: "Yellow" },
      Fabric { letter: 'R', color: colors.rgb(220, 0, 0), name: "Red" },
    ],
    tube: [0, 1, 2, 3, 4, 5],
    strip_height: 2 * inch,
    seam: inch / 4,
    fabric_width: 40 * inch,
    quilt_width: 6 * inch,
    widths: [inch, 2 * inch, 3 * inch],
    min_step: 1,
    max_step: 2,
    may_turn: false,
  }
}
