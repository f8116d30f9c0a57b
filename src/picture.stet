// A picture in memory.
import colors { Color }

// Four bytes for each pixel, row by row from the top: red, green, blue and opacity. The first three
// are already multiplied by the opacity, so an average gives no weight to a transparent pixel.
pub data Picture { width: Size, height: Size, bytes: List<u8> }
  where width >= 1, height >= 1, bytes.size == 4 * width * height

pub type Pixel = [u8; 4]

pub const transparent: Pixel = [0, 0, 0, 0]

pub fn pixel_of(red: u8, green: u8, blue: u8, opacity: u8) -> Pixel {
  [faded(red, opacity), faded(green, opacity), faded(blue, opacity), opacity]
}

pub fn solid_pixel(color: Color) -> Pixel { [color.red(), color.green(), color.blue(), 255] }

fn faded(channel: u8, opacity: u8) -> u8 { u8((Int(channel) * opacity + 127) / 255) }
