import random
import ./grid { grid_for }
import ./samples { inch, small_design, tight_design }

fn fewest_for(design: Design) -> Size { Reach.new(design, grid_for(design)).fewest_tubes() }

test "a tube can be used to its very end, and no further" {
  // The quilt of 6 inches takes two rings of 3 1/2, at best.
  expect fewest_for(Design { ..small_design(), fabric_width: 7 * inch }) == 1
  expect fewest_for(Design { ..small_design(), fabric_width: 7 * inch - 1 }) == 2
}

test "narrower columns can take fewer tubes than the widest" {
  design = Design { ..small_design(), quilt_width: 8 * inch, fabric_width: 5 * inch }
  expect fewest_for(Design { ..design, widths: [2 * inch, 3 * inch] }) == 2
}

// Cuts the rest of the quilt's width in every way, with each ring from any tube that has room.
fn can_be_cut(design: Design, width_left: Int, widest: Int, rooms: [Int]) -> Bool {
  width_left == 0 or design.widths.any(width => {
    ring = width + 2 * design.seam
    width <= min(width_left, widest) and Set.of(rooms).any(room => {
      var after = copy rooms
      after[rooms.find(room) else panic("it's one of them")] -= ring
      ring <= room and can_be_cut(design, width_left - width, width, after)
    })
  })
}

test "the fewest tubes will do, and fewer won't however they're cut" (seed: u32) {
  var rng = random.new(seed)
  design = tight_design(edit rng, 2, 7)
  rooms = List.filled(fewest_for(design), Int(design.fabric_width))
  expect can_be_cut(design, design.quilt_width, design.quilt_width, rooms)
  expect not can_be_cut(design, design.quilt_width, design.quilt_width, rooms[1..])
}
