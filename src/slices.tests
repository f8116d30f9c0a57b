import random
import ./samples { pixel_at }

type Side = Int where 1 <= it <= 7

fn as_picture(slices: Slices) -> Picture {
  var bytes = List<u8>()
  for y in 0..slices.strips {
    for x, count in slices.repeats {
      bytes.extend(slices.cells[x * slices.strips + y].le_bytes().repeat(count))
    }
  }

  Picture { width: slices.repeats.sum(), height: slices.strips, bytes }
}

fn resized(picture: Picture, width: Size, height: Size) -> Picture {
  as_picture(Slices.of(picture, width, height))
}

test "two pixels shrink to their average" {
  picture = Picture { width: 2, height: 1, bytes: [0, 100, 255, 255, 200, 100, 0, 255] }
  expect pixel_at(resized(picture, 1, 1), 0, 0) == [100, 100, 128, 255]
  expect pixel_at(resized(picture, 3, 2), 1, 1) == [100, 100, 128, 255]
  expect pixel_at(resized(picture, 3, 2), 2, 0) == [200, 100, 0, 255]
}

// The model blows the picture up until both grids fit it exactly, and averages whole pixels.
fn expect_plain_resize(old_size: (Size, Size), size: (Size, Size), seed: Int) {
  (old_width, old_height) = old_size
  (width, height) = size
  var rng = random.new(seed)
  bytes = List.filled_by(4 * old_width * old_height, _ => u8(rng.below(256)))
  picture = Picture { width: old_width, height: old_height, bytes }

  var sums = List.filled(4 * width * height, 0)
  for y in 0..old_height * height {
    for x in 0..old_width * width {
      at = 4 * (y / old_height * width + x / old_width)
      for channel, value in pixel_at(picture, x / width, y / height) { sums[at + channel] += value }
    }
  }

  count = old_width * old_height
  expected = sums.map(sum => u8((sum + count / 2) / count))
  expect resized(picture, width, height).bytes == expected

  // It does the same if it starts summing at any row, or never does.
  for first_summed in [0, rng.below(old_height), old_height] {
    var slicer = Slicer.new(old_size, width, height)
    for y in 0..old_height {
      row = bytes.chunk(y, 4 * old_width)
      if y >= first_summed {
        slicer.sum_rows(row, row.size, 1, 4)
      } else {
        above: [u8]? = if y == 0 { none } else { bytes.chunk(y - 1, row.size) }
        slicer.follow_row(row, above, 32, (pixels, x) => pixels.load_le32(4 * x).le_bytes())
      }
    }

    expect as_picture(slicer.finish()).bytes == expected
  }

  // Without their opacity, the rows can come several at a time.
  var slicer = Slicer.new(old_size, width, height)
  opaque = bytes.chunks(4).list().flat_map(pixel => copy pixel[..3])
  for rows in opaque.chunks(3 * old_width * (1 + rng.below(old_height))) {
    slicer.sum_rows(rows, 3 * old_width, rows.size / (3 * old_width), 3)
  }

  expect as_picture(slicer.finish()).bytes
    == List.filled_by(expected.size, at => if at % 4 < 3 { expected[at] } else { 255 })
}

test "resizing matches a plain version" (old_size: (Side, Side), size: (Side, Side), seed: u32) {
  expect_plain_resize(old_size, size, seed)
}

test "resizing matches a plain version on long rows" {
  expect_plain_resize((each(512, 513, 1031), 3), (5, 2), 1)
}

test "a strip can have more rows than add up in 16 bits" {
  height = each(257, 258, 515, 1031)
  expect_plain_resize((2, height), (3, 2), 1)
  white = Picture { width: 1, height, bytes: List.filled(4 * height, u8(255)) }
  expect resized(white, 1, 1).bytes == [255, 255, 255, 255]

  var slicer = Slicer.new((16, height), 1, 1)
  slicer.sum_rows(List.filled(48 * height, 255), 48, height, 3)
  expect slicer.finish().cells == [0xffff_ffff]
}

test "an average is rounded as whole numbers would be" (size: u32, whole: u8) {
  area = Int(size) + 1
  for total in [whole * area - area / 2 - 1, whole * area - area / 2, whole * area] {
    if total < 0 { continue }
    expect Average.over(area, false).of([F64(total); 4]).le_bytes()
      == [u8((total + area / 2) / area); 4]
  }
}
