import random
import ./picture { Picture }
import ./plan { Column }
import ./samples { pixel_at, random_design, random_picture, small_design }

type Strips = Int where 2 <= it <= 70

// Returns the rows of scores, which have to be the same when several scorers share the slices.
fn scores_for(design: Design, picture: Picture) -> List<List<i32>> {
  slices = Slices.of(picture, picture.width, picture.height)
  var alone = Scores.new(design, slices)
  var in_rounds = Scores.in_rounds(Scorer.new(design), slices, 2)
  var rows = List<List<i32>>(), shared = List<List<i32>>()
  for at in 0..slices.repeats.size {
    alone.prepare(at)
    in_rounds.prepare(at)
    rows.push(copy alone.row(at))
    shared.push(copy in_rounds.row(at))
  }

  expect shared == rows
  rows
}

// The plain version lays out each column, and adds up its patches one at a time.
fn expect_plain_scores(design: Design, picture: Picture) {
  scores = scores_for(Design { ..design, may_turn: true }, picture)
  stride = stride_for(design.tube.size)
  expect scores_for(design, picture) == scores.map(row => copy row[..stride])

  palette = Palette.of(design.fabrics)
  for x in 0..picture.width {
    tables = List.filled_by(picture.height, y => palette.mismatches(pixel_at(picture, x, y)))
    for half, is_turned in [false, true] {
      for opening in 0..design.tube.size {
        var total = 0
        for y, fabric in Column { opening, is_turned, width: 1 }.fabrics(design.tube) {
          total += tables[y][fabric]
        }

        expect scores[x][half * stride + opening] == total
      }
    }
  }
}

// Each slice is the one before, with up to `most` of its cells changed.
fn drifting_picture(edit rng: random.Rng, width: Size, height: Size, most: Size) -> Picture {
  var bytes = random_picture(edit rng, width, height).bytes
  for x in 1..width {
    changes = rng.below(most + 1)
    for y in 0..height {
      at = 4 * (y * width + x)
      if rng.below(height) >= changes { bytes.copy_items(at - 4, at, 4) }
    }
  }

  Picture { width, height, bytes }
}

test "the shuffles match a plain version" (strips: Strips, seed: u32) {
  var rng = random.new(seed)
  expect_plain_scores(random_design(edit rng, strips), random_picture(edit rng, 2, strips))
}

test "the shuffles match a plain version at the edges of a vector and of a batch" {
  strips = each(31, 32, 33, 64, 255, 256, 257, 513)
  var rng = random.new(1)
  expect_plain_scores(random_design(edit rng, strips), random_picture(edit rng, 1, strips))
}

test "a total can pass 16 bits" {
  all_black = Design { ..small_design(), tube: List.filled(600, FabricIndex(0)) }
  white = Picture { width: 1, height: 600, bytes: List.filled(4 * 600, u8(255)) }
  expect scores_for(all_black, white)[0][599] == 600 * max_mismatch
}

test "scoring only the changes matches a plain version" (strips: Strips, seed: u32) {
  var rng = random.new(seed)
  picture = drifting_picture(edit rng, 1 + rng.below(20), strips, strips)
  expect_plain_scores(random_design(edit rng, strips), picture)
}

test "changes can take more than one batch" {
  var rng = random.new(each(0..3))
  expect_plain_scores(random_design(edit rng, 400), drifting_picture(edit rng, 4, 400, 300))
}
