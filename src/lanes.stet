// Reads a block's tokens from several places at once.
//
// Each token's lookups wait for those of the one before, which leaves most of a processor idle. So
// the bits ahead are divided among *lanes*. Only the first lane is known to start at a token, but
// a Huffman decoder that starts anywhere soon falls into step. A lane's tokens are kept from the
// first that starts where the true ones end, so a wrong guess only costs time.
part of zlib

const lane_count = 7

// The lanes take this many steps between looks at how far they've come.
const steps_per_look = 16
const max_steps = 1024

// The odd size keeps the lanes apart in the cache.
const lane_size = max_steps + 48

// A shorter stretch takes about as long to join up as it saves.
const min_lane_bits = 512

// A lane may go this far between looks, and load a word there.
const max_stray_bits = 48 * steps_per_look + 64

type Lanes {
  // What each lane has read.
  drafts: [[Draft; lane_size]; lane_count] = [[0; lane_size]; lane_count],
  rests: [[u32; lane_size]; lane_count] = [[0; lane_size]; lane_count],

  // What the stream has been like, to guess how far to go.
  bits_per_token: Size = 4,
  last_block_bits: Size = 1 << 15,
  this_block_bits: Size = 0,
}

fn Lanes.start_block(edit self) {
  if @this_block_bits > 0 { @last_block_bits = @this_block_bits }
  @this_block_bits = 0
}

// Work past the end of the block is wasted, and an encoder's blocks tend to be alike.
fn Lanes.bits_for_each(self) -> Size {
  left = @last_block_bits + @last_block_bits / 64 - @this_block_bits
  wanted = max(left, @this_block_bits / 8).ceil_div(lane_count)
  most = max_steps * @bits_per_token * 7 / 8
  max(wanted / max(wanted.ceil_div(most), 1), min_lane_bits)
}

// Adds some of a block's tokens from `start`, and returns where they end. It adds none only if no
// whole token starts there.
simd fn Lanes.add_tokens(
  edit self,
  edit tokens: List<u8>,
  tables: Tables,
  input: [u8],
  start: Size,
) -> Size {
  share = min(@bits_for_each(), (8 * input.size - max_stray_bits - start) / lane_count)
  var position = start
  if share < min_lane_bits {
    while add_token(edit tokens, tables, input, edit position) {}
    @this_block_bits += position - start
    return position
  }

  size_before = tokens.size
  for lane, reached in @read(tables, input, start, share) {
    last = @drafts[lane][..reached.count].find_last_where(draft => bits_of(draft) > 0) else break
    drafts = @drafts[lane][..last + 1]

    // Whichever is behind catches up, until the two meet or the lane runs out.
    var skipped = 0, guess = start + lane * share, is_stopped = false
    while guess != position and skipped < drafts.size and not is_stopped {
      if guess < position {
        guess += bits_of(drafts[skipped])
        skipped += 1
      } else {
        is_stopped = not add_token(edit tokens, tables, input, edit position)
      }
    }

    if guess != position { break }
    finish_tokens(
      edit tokens,
      @drafts[lane][skipped..],
      @rests[lane][skipped..],
      drafts.size - skipped,
    )
    position = reached.position
  }

  if position > start {
    @bits_per_token = token_size * (position - start) / (tokens.size - size_before)
  }

  @this_block_bits += position - start
  position
}

// Returns false if no whole token starts at the position.
inline fn add_token(
  edit tokens: List<u8>,
  tables: Tables,
  input: [u8],
  edit position: Size,
) -> Bool {
  (draft, rest) = tables.draft(low_bits.peek_at(input, position), input, position)
  if bits_of(draft) == 0 or position + bits_of(draft) > 8 * input.size { return false }
  (low, high) = finish_token(u32.wrap(draft), u32(draft >> 32), rest)
  tokens.put_le64(u64(low) | (u64(high) << 32))
  position += bits_of(draft)
  true
}

// The drafts go on past `count`, to fill a vector.
simd fn finish_tokens(edit tokens: List<u8>, drafts: [Draft], rests: [u32], count: Size) {
  require rests.size == drafts.size, count + 16 <= drafts.size

  size = tokens.size + token_size * count
  for at in 0..count by 16 {
    var lows = [u32(0); 16], highs = [u32(0); 16], words = [u32(0); 32]
    for k in 0..16 { lows[k] = u32.wrap(drafts[at + k]) }
    for k in 0..16 { highs[k] = u32(drafts[at + k] >> 32) }
    for k in 0..16 {
      (lows[k], highs[k]) = finish_token(lows[k], highs[k], rests[at + k])
    }

    for k in 0..32 {
      words[k] = if k % 2 == 0 { lows[k / 2] } else { highs[k / 2] }
    }

    for half in 0..2 {
      var row = [u8(0); 64]
      for k in 0..64 { row[k] = u8.wrap(words[16 * half + k / 4] >> (8 * (k % 4))) }
      tokens.extend(row)
    }
  }

  tokens.truncate(size)
}

// How many steps a lane took, and where they end. A step at the end of the block goes nowhere.
data Reached { count: Size = 0, position: Size = 0 }

// Runs the lanes until each has read its share. One that finds the end of the block is stopped, as
// are those after it.
simd fn Lanes.read(
  edit self,
  tables: Tables,
  input: [u8],
  start: Size,
  share: Size,
) -> [Reached; lane_count] {
  var positions = [start; lane_count], reached = [Reached {}; lane_count]
  for lane in 0..lane_count { positions[lane] += lane * share }

  var live = lane_count
  for first in 0..max_steps by steps_per_look {
    for step in first..first + steps_per_look {
      for lane in 0..lane_count {
        (draft, rest) = tables.draft(word_at(input, positions[lane]), input, positions[lane])
        (@drafts[lane][step], @rests[lane][step]) = (draft, rest)
        positions[lane] += bits_of(draft)
      }
    }

    var is_done = true, is_near_end = false
    for lane in 0..lane_count {
      if lane < live {
        reached[lane] = Reached { count: first + steps_per_look, position: positions[lane] }
        if bits_of(@drafts[lane][first + steps_per_look - 1]) == 0 { live = lane }
      }

      // A lane that has stopped shadows the first, which is quicker than a branch at every step.
      if lane >= live {
        positions[lane] = positions[0]
      } else if positions[lane] < start + (lane + 1) * share {
        is_done = false
      }

      input.prefetch(positions[lane] / 8 + 128)
      if positions[lane] + max_stray_bits > 8 * input.size { is_near_end = true }
    }

    if is_done or is_near_end { break }
  }

  reached
}

inline fn word_at(input: [u8], position: Size) -> u64 {
  input.load_le64(position >> 3) >> (position & 7)
}
