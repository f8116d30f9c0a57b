import random

type Side = Int where 1 <= it <= 7

test "two pixels shrink to their average" {
  picture = Picture { width: 2, height: 1, bytes: [0, 100, 255, 255, 200, 100, 0, 255] }
  expect picture.resized(1, 1).pixel(0, 0) == [100, 100, 128, 255]
  expect picture.resized(3, 2).pixel(1, 1) == [100, 100, 128, 255]
  expect picture.resized(3, 2).pixel(2, 0) == [200, 100, 0, 255]
}

test "the color of a transparent pixel doesn't count" {
  expect pixel_of(255, 10, 99, 0) == transparent
  expect pixel_of(255, 10, 0, 255) == [255, 10, 0, 255]
  expect pixel_of(255, 10, 0, 128) == [128, 5, 0, 128]
}

// The model blows the picture up until both grids fit it exactly, and averages whole pixels.
fn expect_plain_resize(old_size: (Size, Size), size: (Size, Size), seed: Int) {
  (old_width, old_height) = old_size
  (width, height) = size
  var rng = random.new(seed)
  bytes = List.filled_by(4 * old_width * old_height, _ => u8(rng.below(256)))
  picture = Picture { width: old_width, height: old_height, bytes }

  var sums = List.filled(4 * width * height, 0)
  for y in 0..old_height * height {
    for x in 0..old_width * width {
      at = 4 * (y / old_height * width + x / old_width)
      for channel, value in picture.pixel(x / width, y / height) { sums[at + channel] += value }
    }
  }

  count = old_width * old_height
  expect picture.resized(width, height).bytes == sums.map(sum => u8((sum + count / 2) / count))
}

test "resizing matches a plain version" (old_size: (Side, Side), size: (Side, Side), seed: u32) {
  expect_plain_resize(old_size, size, seed)
}

test "resizing matches a plain version across tiles" {
  expect_plain_resize((each(tile_width, tile_width + 1, 2 * tile_width + 7), 3), (5, 2), 1)
}
