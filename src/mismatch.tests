// test/colors.stet checks the estimate of every color.
import random
import ./picture { pixel_of, solid_pixel, transparent }
import ./samples { pixel_at, random_design, random_picture }

test "a mismatch goes by color and opacity" {
  palette = Palette.of(["black", "white", "red", "orangered"].map(name => {
    Fabric { letter: 'A', color: colors.parse(name) else panic("it's a CSS color"), name }
  }))

  expect palette.mismatches(pixel_of(255, 255, 255, 255))[..2] == [255, 0]
  expect palette.mismatches(pixel_of(255, 255, 255, 100))[..2] == [100, 0]
  expect palette.mismatches(transparent)[..4] == [0, 0, 0, 0]

  for_red = palette.mismatches(pixel_of(255, 0, 0, 255))
  expect for_red[2] == 0 and 0 < for_red[3] < 20 and for_red[0] > 100 and for_red[1] > 100
}

// About one pixel in a hundred has an estimate that's too close to call.
test "the vectors give the definition's mismatches" (seed: u32) {
  var rng = random.new(seed)
  fabrics = random_design(edit rng, 2).fabrics[..1 + rng.below(16)].list()
  picture = random_picture(edit rng, 1 + rng.below(300), 1)
  var pixels = List.filled_by(picture.width, x => pixel_at(picture, x, 0))
  pixels.extend([[0, 0, 0, 255], [255, 255, 255, 255], [0, 0, 0, 1], solid_pixel(fabrics[0].color)])

  palette = Palette.of(fabrics)
  var tables = List.filled(pixels.size, [u8(0); max_fabrics])
  palette.fill_tables(pixels.map(pixel => pixel.load_le32(0)), edit tables)
  expect tables == pixels.map(pixel => palette.mismatches(pixel))
}
