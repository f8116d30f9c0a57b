// What the quilter supplies, apart from the picture: the fabrics, the tube and the limits.
import colors { Color }
import ./length { Length, Unit }

pub const max_fabrics = 16

pub type FabricIndex = u8 where it < max_fabrics

pub type Count = Int where it >= 0

// An amount of a fabric: a length of it, or strips that are already cut to size.
pub type Stock = length(Size) | strips(Count)

// The letter stands for the fabric in the tube, in a sketch and in the instructions. The stock is
// all that the quilter has of it, and without one it's bought.
pub data Fabric { letter: Char, color: Color, name: Text, stock: Stock? = none }

pub fn find_letter(fabrics: [Fabric], letter: Char) -> FabricIndex? {
  require fabrics.size <= max_fabrics

  u8(try fabrics.find_where(fabric => fabric.letter == letter))
}

// Every length is a finished one, without seam allowances, unless its name says otherwise.
pub data Design {
  unit: Unit,
  fabrics: List<Fabric>,
  tube: List<FabricIndex>,  // The fabric of each strip, in order round the loop.
  strip_height: Length,
  seam: Length,          // The allowance on each side of a seam.
  fabric_width: Length,  // How long a strip is, and so how long a tube is.
  quilt_width: Length,
  widths: List<Length>,  // The widths that a column may have, from the narrowest.
  min_step: Size,
  max_step: Size,
  may_turn: Bool,  // Whether a column may be turned upside down.
  max_tubes: Count? = none,
  extra: Length? = none,  // What a length of fabric loses before its first strip is cut.
}
  where fabrics.size <= max_fabrics,
    tube.size >= 2,
    every fabric in tube { fabric < fabrics.size },
    min_step <= max_step <= tube.size / 2,
    widths.size >= 1 and widths.is_sorted(),
    every width in widths { width + 2 * seam <= fabric_width }

// Returns the size to cut for a finished size, which has a seam on each side.
pub fn Design.cut_size(self, finished: Length) -> Size { finished + 2 * @seam }

pub fn Design.quilt_height(self) -> Size { @tube.size * @strip_height }

pub fn Design.without_extra(self) -> Design { Design { ..self, extra: none } }
