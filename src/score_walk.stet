// Walks across the quilt from the left, and gives a search each slice's row of scores. A stored
// slice is scored once, however many it stands for.
import ./design { Design }
import ./grid { max_cells }
import ./mismatch { Palette }
import ./plan_score { Target, slice_is_stored }
import ./score { Scores, opening_of, padded, ways_for }

pub type ScoreWalk {
  pub readonly design: read Design,
  pub readonly target: read Target,
  pub readonly edge: Size = 0,
  scores: Scores,

  // How many stored slices have been scored, and the edge where the last of them ends.
  scored: Size = 0,
  scored_edge: Size = 0,
}
  claim is_target_for(@target, @design), @target.slices.repeats.sum() <= max_cells
  claim @scores.slices == @target.slices, @scores.scorer.is_for(@design)
  claim @scored <= @target.slices.repeats.size, @edge <= @scored_edge
  claim @scored_edge == @target.slices.repeats[..@scored].sum()
  claim if @scored > 0 {
    @scores.is_ready(@scored - 1) and @target.slices.repeats[..@scored - 1].sum() < @edge
  }

pub spec fn is_target_for(target: Target, design: Design) -> Bool {
  target.slices.strips == design.tube.size
    and identical(target.palette, Palette.of(design.fabrics))
    and target.tube == design.tube
}

pub fn ScoreWalk.new(design: Design, target: Target) -> ScoreWalk {
  proved require is_target_for(target, design), design.tube.size <= max_cells
  proved require 1 <= target.slices.repeats.sum() <= max_cells, target.slices.is_valid()
  claim never panics
  claim identical(result.target, target), identical(result.design, design), result.edge == 0

  ScoreWalk { design, target, scores: Scores.new(design, target.slices) }
}

// Moves past one more slice.
pub inline fn ScoreWalk.advance(edit self) {
  proved require @edge < @target.slices.repeats.sum()
  claim never panics
  claim terminates
  claim @edge == old @edge + 1, identical(@target, old @target), identical(@design, old @design)

  repeats = @target.slices.repeats
  while @scored_edge == @edge {
    decreases repeats.size - @scored

    @scores.prepare(@scored)
    @scored_edge += repeats[@scored]
    @scored += 1
  }

  @edge += 1
}

// Returns the scores of the slice that was just passed.
pub inline fn ScoreWalk.row(self) -> [i32] {
  spec stride = padded(@target.slices.strips)
  proved require @edge >= 1
  claim never panics
  claim result.size == ways_for(@design)
  claim every way, score in result {
    score == @target.slice_score(@edge - 1, opening_of(way, stride), way >= stride)
  }

  proof slice_is_stored(@target.slices.repeats, @scored - 1, @edge - 1)
  @scores.row(@scored - 1)
}
