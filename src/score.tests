import random
import ./picture { Picture, pixel_of, transparent }
import ./plan { Column }
import ./samples { random_design, random_picture, small_design }

type Strips = Int where 2 <= it <= 70

// The plain version lays out each column, and adds up its patches one at a time.
fn expect_plain_scores(design: Design, picture: Picture) {
  scores = score_slices(design, Slices.of(picture, picture.width, picture.height))
  palette = design.fabrics.map(fabric => fabric.color.to_oklab())
  for x in 0..picture.width {
    tables = List.filled_by(picture.height, y => mismatches(picture.pixel(x, y), palette))
    for half, is_turned in [false, true] {
      for opening in 0..design.tube.size {
        var total = 0
        for y, fabric in Column { opening, is_turned, width: 1 }.fabrics(design.tube) {
          total += tables[y][fabric]
        }

        expect scores.totals[(2 * x + half) * scores.stride + opening] == total
      }
    }
  }
}

test "the shuffles match a plain version" (strips: Strips, seed: u32) {
  var rng = random.new(seed)
  expect_plain_scores(random_design(edit rng, strips), random_picture(edit rng, 2, strips))
}

test "the shuffles match a plain version at the edges of a vector and of a batch" {
  strips = each(31, 32, 33, 64, 255, 256, 257, 513)
  var rng = random.new(1)
  expect_plain_scores(random_design(edit rng, strips), random_picture(edit rng, 1, strips))
}

test "a total can pass 16 bits" {
  all_black = Design { ..small_design(), tube: List.filled(600, FabricIndex(0)) }
  white = Picture { width: 1, height: 600, bytes: List.filled(4 * 600, u8(255)) }
  expect score_slices(all_black, Slices.of(white, 1, 600)).totals[599] == 600 * max_mismatch
}

test "a mismatch goes by color and opacity" {
  palette = ["black", "white", "red", "orangered"].map(name => {
    (colors.parse(name) else panic("it's a CSS color")).to_oklab()
  })

  expect mismatches(pixel_of(255, 255, 255, 255), palette)[..2] == [255, 0]
  expect mismatches(pixel_of(255, 255, 255, 100), palette)[..2] == [100, 0]
  expect mismatches(transparent, palette)[..4] == [0, 0, 0, 0]

  for_red = mismatches(pixel_of(255, 0, 0, 255), palette)
  expect for_red[2] == 0 and 0 < for_red[3] < 20 and for_red[0] > 100 and for_red[1] > 100
}
