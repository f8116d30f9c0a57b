// Decompressing, which turns the tokens into bytes.
part of zlib

pub data Damaged {}

// The longest match takes two bits at the least, so no byte of input stands for more than this.
const max_expansion = 4 * max_match

const max_distance = 32_768

// A token may run past the end of what was asked for, and its copy further still, by this in all.
const max_overrun = 512

// This many tokens stay in the processor's cache.
const tokens_per_batch = 4096

// Fails unless the stream holds exactly `size` bytes, and its checksum is right.
pub fn decompress(stream: [u8], size: Size) -> List<u8> fails Damaged {
  if size / max_expansion > stream.size { fail Damaged {} }

  var tokenizer = Tokenizer { input: copy stream }
  var out = List.filled(max_distance + size + 1 + max_overrun, u8(0)), at: Size = max_distance
  end = max_distance + size
  loop {
    tokenizer.tokens.clear()
    tokenizer.run(tokens_per_batch)
    if tokenizer.tokens.is_empty() { break }

    check_distances(tokenizer.tokens, at - max_distance)
    _ = expand(tokenizer.tokens, edit out, edit at, end + 1)
    if at > end { fail Damaged {} }
  }

  out.truncate(at)
  out.remove_range(0, max_distance)
  if at != end or tokenizer.phase != :ended(adler32(out)) { fail Damaged {} }
  out
}

// Fails if a match reaches back past the start, when there are `count` bytes before these tokens.
fn check_distances(tokens: [Token], count: Size) fails Damaged {
  var before = count
  for token in tokens {
    if before >= max_distance { return }
    before += literal_count(token)
    if length_of(token) > 0 and distance_of(token) > before { fail Damaged {} }
    before += length_of(token)
  }
}

// Writes the tokens' bytes from `filled` until they reach `end`, and returns how many tokens it
// used. What a token writes past its own bytes is overwritten by the next.
simd fn expand(tokens: [Token], edit out: [u8], edit filled: Size, end: Size) -> Size {
  require max_distance <= filled, end + max_overrun <= out.size

  simd512.enable()
  var used = 0
  loop {
    used += expand_quick(tokens[used..], edit out, edit filled, end)
    if used == tokens.size or filled >= end { return used }

    token = tokens[used]
    used += 1
    out.store_le32(filled, literals_of(token))
    filled += literal_count(token)

    // A long run is the same token many times.
    var length = length_of(token)
    if literal_count(token) == 0 {
      while used < tokens.size
          and filled + length < end
          and tokens[used].load_le64(0) == token.load_le64(0) {
        length += length_of(token)
        used += 1
      }
    }

    copy_match(edit out, filled, distance_of(token), length)
    filled += length
  }
}

// Does the same, but stops before a slow match.
inline fn expand_quick(tokens: [Token], edit out: [u8], edit filled: Size, end: Size) -> Size {
  require end + max_overrun <= out.size

  var at = filled
  for used, token in tokens {
    if quick_length(token) > 16 or at >= end {
      filled = at
      return used
    }

    out.store_le32(at, literals_of(token))
    at += literal_count(token)
    out.copy16(at - distance_of(token), at)
    at += quick_length(token)
  }

  filled = at
  tokens.size
}

// For each short distance, which of the bytes that it goes back over belongs at each place.
const patterns: List<[u8; 64]> = List.filled_by(17, distance => {
  var pattern = [u8(0); 64]
  for k in 0..64 { pattern[k] = u8(k % max(distance, 1)) }
  pattern
})

// A match may overlap itself, and then repeats its first `distance` bytes.
inline fn copy_match(edit out: [u8], at: Size, distance: Size, length: Size) {
  var block = [u8(0); 64]
  if distance >= 64 {
    for to in at..at + length by 64 {
      block.copy_from(out[to - distance..][..64])
      out[to..][..64].copy_from(block)
    }
  } else if distance > 16 {
    for to in at..at + length by 16 { out.copy16(to - distance, to) }
  } else {
    var last = [u8(0); 16]
    last.copy_from(out[at - distance..][..16])
    pattern = patterns[distance]
    for k in 0..64 { block[k] = last[pattern[k] & 15] }

    // Each block starts where the pattern does.
    for to in at..at + length by 64 - Int(u8(64) % u8(distance)) {
      out[to..][..64].copy_from(block)
    }
  }
}
