// Decompressing, which turns the tokens into bytes.
part of zlib

pub data Damaged {}

// The longest match takes two bits at the least, so no byte of input stands for more than this.
pub const max_expansion = 4 * max_match

const max_distance = 32_768

// A token may run past the end of what was asked for, and its copy further still, by this in all.
const max_overrun = 512

const growth_step = 1 << 14

// This many tokens stay in the processor's cache.
const tokens_per_batch = 4096

// Room for a piece of the output, after the bytes that its matches may reach back to.
pub type Window { bytes: List<u8> = [], filled: Size = max_distance, end: Size = max_distance }

pub fn Window.new() -> Window { Window {} }

// How many bytes of the output it has.
pub fn Window.size(self) -> Size { min(@filled, @end) - max_distance }

// Returns the output and the room after it. Its owner may change them once it's closed.
pub fn Window.room(self) -> edit [u8] { @bytes[max_distance..] }

// Memory takes time when it's first touched, so a window grows as it's used.
pub fn Window.grow(edit self, size: Size) {
  @bytes.grow_to(min(max_distance + size, @end) + max_overrun, 0)
}

// Why filling a window stopped. The caller has to check the checksum.
pub type Progress = full | hungry | ended(checksum: u32)

// Decompresses a stream that's given to it in segments, into one window after another.
pub type Inflater {
  tokenizer: Tokenizer = Tokenizer {},
  used: Size = 0,   // How many bytes of its tokens have been expanded.
  total: Size = 0,  // How many bytes the earlier windows had.

  // The end of the last window, and whatever had been written past that.
  history: List<u8> = List.filled(max_distance, 0),
}

pub fn Inflater.new() -> Inflater { Inflater {} }

// Makes a window ready for the next `size` bytes, once the last is closed.
pub fn Inflater.start(self, edit window: Window, size: Size) {
  (window.filled, window.end) = (@history.size, max_distance + size)
  window.bytes.reserve(max(window.end + max_overrun - window.bytes.size, 0))
  window.bytes.grow_to(window.filled + max_overrun, 0)
  window.bytes[..window.filled].copy_from(@history)
}

pub fn Inflater.fill(edit self, edit window: Window) -> Progress fails Damaged {
  while window.filled < window.end {
    if @used == @tokenizer.tokens.size {
      @used = 0
      @tokenizer.tokens.clear()
      @tokenizer.run(tokens_per_batch)
    }

    tokens = @tokenizer.tokens[@used..]
    if tokens.is_empty() {
      if @tokenizer.phase is :damaged { fail Damaged {} }
      return if @tokenizer.phase is :ended(checksum) { :ended(checksum) } else { :hungry }
    }

    check_distances(tokens, @total + window.filled - max_distance)
    window.grow(window.size() + growth_step)
    end = min(window.end, window.bytes.size - max_overrun)
    @used += expand(tokens, edit window.bytes, edit window.filled, end)
  }

  :full
}

// Leaves the first `size` bytes in the window. Any others will start the next.
pub fn Inflater.close(edit self, edit window: Window, size: Size) {
  require size <= window.size()

  @total += size
  @history.clear()
  @history.extend(window.bytes[size..window.filled])
  window.filled = max_distance + size
}

// Fails if a match reaches back past the start, when there are `count` bytes before these tokens.
fn check_distances(tokens: [u8], count: Size) fails Damaged {
  var before = count
  for token in tokens.chunks(token_size) {
    if before >= max_distance { return }
    before += literal_count(token)
    if length_of(token) > 0 and distance_of(token) > before { fail Damaged {} }
    before += length_of(token)
  }
}

// Writes the tokens' bytes from `filled` until they reach `end`, and returns how much of them it
// used. What a token writes past its own bytes is overwritten by the next.
simd fn expand(tokens: [u8], edit out: [u8], edit filled: Size, end: Size) -> Size {
  require max_distance <= filled, end + max_overrun <= out.size

  simd512.enable()
  var used = 0
  loop {
    used += expand_quick(tokens[used..], edit out, edit filled, end)
    if used == tokens.size or filled >= end { return used }

    token = tokens[used..][..token_size]
    used += token_size
    out.store_le32(filled, literals_of(token))
    filled += literal_count(token)

    // A long run is the same token many times.
    var length = length_of(token)
    if literal_count(token) == 0 {
      while used < tokens.size
          and filled + length < end
          and tokens.load_le64(used) == token.load_le64(0) {
        length += length_of(token)
        used += token_size
      }
    }

    copy_match(edit out, filled, distance_of(token), length)
    filled += length
  }
}

// Does the same, but stops before a slow match.
inline fn expand_quick(tokens: [u8], edit out: [u8], edit filled: Size, end: Size) -> Size {
  require end + max_overrun <= out.size

  var at = filled
  for used in 0..tokens.size - 7 by token_size {
    token = tokens[used..][..token_size]
    if quick_length(token) > 16 or at >= end {
      filled = at
      return used
    }

    out.store_le32(at, literals_of(token))
    at += literal_count(token)
    out.copy16(at - distance_of(token), at)
    at += quick_length(token)
  }

  filled = at
  tokens.size
}

// For each short distance, which of the bytes that it goes back over belongs at each place.
const patterns: List<[u8; 64]> = List.filled_by(17, distance => {
  var pattern = [u8(0); 64]
  for k in 0..64 { pattern[k] = u8(k % max(distance, 1)) }
  pattern
})

// A match may overlap itself, and then repeats its first `distance` bytes.
inline fn copy_match(edit out: [u8], at: Size, distance: Size, length: Size) {
  var block = [u8(0); 64]
  if distance >= 64 {
    for to in at..at + length by 64 {
      block.copy_from(out[to - distance..][..64])
      out[to..][..64].copy_from(block)
    }
  } else if distance > 16 {
    for to in at..at + length by 16 { out.copy16(to - distance, to) }
  } else {
    var last = [u8(0); 16]
    last.copy_from(out[at - distance..][..16])
    pattern = patterns[distance]
    for k in 0..64 { block[k] = last[pattern[k] & 15] }

    // Each block starts where the pattern does.
    for to in at..at + length by 64 - Int(u8(64) % u8(distance)) {
      out[to..][..64].copy_from(block)
    }
  }
}
