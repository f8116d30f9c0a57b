import ./picture { Picture }

// Each digit is a pixel, and each word is a row.
fn picture_of(rows: Str) -> Picture {
  words = rows.words().list()
  bytes = words.join("").bytes.flat_map(digit => List.filled(4, digit))
  Picture { width: words[0].size, height: words.size, bytes }
}

test "each orientation, worked by hand" {
  (count, strips) = each((3, 2), (1, 1), (2, 5), (10, 7))
  ways = [
    "123 456", "321 654", "654 321", "456 123", "14 25 36", "36 25 14", "63 52 41", "41 52 63",
  ]
  for index, orientation in Orientation.all {
    picture = picture_of(ways[index])
    (across, down) = orientation.stored_cells(count, strips)
    expect orientation.upright(Slices.of(picture, across, down), picture.height)
      == Slices.of(picture_of(ways[0]), count, strips)
  }
}
