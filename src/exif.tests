import random
import ./plain_reader
import ./random_exif { random_exif }

test "any chunk, in any pieces, has the orientation that the plain reader finds" (seed: u32) {
  var rng = random.new(seed)
  var exif = random_exif(edit rng, rng.below(10))
  for _ in 0..rng.below(3) {
    exif[rng.below(exif.size)] = u8(rng.below(1 << rng.below(9)))
  }

  if rng.below(4) == 0 { exif.truncate(rng.below(exif.size)) }

  var finder = Finder.new()
  for piece in exif.chunks(1 + rng.below(20)) { finder.add(piece) }
  expect Int(finder.orientation) + 1 == (plain_reader.orientation_in(exif) catch _ { 1 })
}
