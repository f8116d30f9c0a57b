// Makes zlib streams with every kind of block, and codes of every shape.
import random
import cursor/low_bits
import ./plain_writer { adler32, fixed_code, length_bases, length_extra_bits, reversed_code }

// How a block's own code for literals and lengths comes about.
pub type Shape = grown | fitted

// Returns a stream and the bytes that it holds. A block has up to `most` symbols.
pub fn random_stream(
  edit rng: random.Rng,
  blocks: Size,
  most: Size,
  shape: Shape = :grown,
) -> (List<u8>, List<u8>) {
  var writer = low_bits.Writer.append_to([0x78, 0x01]), bytes = List<u8>()
  for block in 1..=blocks {
    count = rng.below(most + 1)
    kind = min(rng.below(6), 2)
    writer.put(Int(block == blocks), 1)
    writer.put(kind, 2)
    if kind == 0 {
      writer.align()
      writer.put(count | ((count ^ 0xffff) << 16), 32)
      for _ in 0..count { bytes.push(u8(rng.below(256))) }
      for byte in bytes.last_items(count) { writer.put(byte, 8) }
      continue
    }

    var literals = List.filled_by(288, symbol => fixed_code(symbol).1)
    var distances = List.filled(32, 5)
    if kind == 2 {
      literals = if shape is :grown { grown_literals(edit rng) } else { fitted_literals(edit rng) }
      distances = random_lengths(edit rng, 30)
      put_lengths(edit writer, literals, distances)
    }

    put_symbols(edit writer, edit bytes, edit rng, count, Code.of(literals), Code.of(distances))
  }

  (concat([writer.finish(), adler32(bytes).be_bytes()]), bytes)
}

// Writes the bytes as literals, in blocks that have their own codes.
pub fn stream_in_blocks(bytes: [u8], block_size: Size) -> List<u8> {
  var writer = low_bits.Writer.append_to([0x78, 0x01])
  code = Code.of(List.filled_by(286, symbol => if symbol < 60 { 9 } else { 8 }))
  for start in 0..bytes.size by block_size {
    writer.put(4 + Int(start + block_size >= bytes.size), 3)
    put_lengths(edit writer, code.lengths, [1, 1])
    for byte in bytes[start..].first_items(block_size) { code.put(edit writer, byte) }
    code.put(edit writer, 256)
  }

  concat([writer.finish(), adler32(bytes).be_bytes()])
}

fn grown_literals(edit rng: random.Rng) -> List<Int> {
  var lengths = random_lengths(edit rng, 286)
  lengths.swap(256, lengths.find_where(length => length > 0) else panic("there are codes"))
  lengths
}

// Fits a code to how often each byte and each length of match is used, as an encoder does. They
// range from all being used alike, to most being rare or unused.
fn fitted_literals(edit rng: random.Rng) -> List<Int> {
  (spread, unused) = (1 + rng.below(5), max(rng.below(200) - 100, 0))
  (byte_weight, match_weight) = (1 + rng.below(4), 1 + rng.below(4))
  counts = List.filled_by(286, symbol => {
    if symbol == 256 { return 1 }
    if rng.below(100) < unused { return 0 }
    weight = if symbol < 256 {
      byte_weight
    } else {
      match_weight << length_extra_bits[symbol - 257]
    }

    weight << rng.below(spread)
  })

  // Each code is as long as its share asks, and then the room that's left makes some shorter.
  total = counts.sum()
  var lengths =
    counts.map(count => if count == 0 { 0 } else { max((total / count).bit_width(), 1) })
  var room = (1 << 15) - lengths.sum(bits => if bits == 0 { 0 } else { 1 << (15 - bits) })
  for edit bits in lengths {
    if bits > 1 and room >= 1 << (15 - bits) {
      (room, bits) = (room - (1 << (15 - bits)), bits - 1)
    }
  }

  lengths
}

// Grows a tree by splitting leaves, and gives them to symbols at random.
fn random_lengths(edit rng: random.Rng, symbols: Size) -> List<Int> {
  var lengths: List<Int> = [1, 1]
  for _ in 0..rng.below(symbols - 1) >> rng.below(4) {
    leaf = rng.below(lengths.size)
    if lengths[leaf] == 15 { continue }
    lengths[leaf] += 1
    lengths.push(lengths[leaf])
  }

  lengths.grow_to(symbols, 0)
  rng.shuffle(edit lengths)
  lengths
}

// The code for the lengths has 4 bits for each of them, and no runs.
fn put_lengths(edit writer: low_bits.Writer, literals: [Int], distances: [Int]) {
  writer.put(literals.size - 257, 5)
  writer.put(distances.size - 1, 5)
  writer.put(15, 4)
  for at in 0..19 {
    writer.put(if at < 3 { 0 } else { 4 }, 3)
  }

  for length in literals + distances { writer.put(reversed_code(length, 4), 4) }
}

// `draws` has each symbol, and more often if its code is short.
data Code { lengths: List<Int>, codes: List<Int>, draws: List<Int> }

fn Code.of(lengths: [Int]) -> Code {
  var codes = List.filled(lengths.size, 0), draws = List<Int>(), next = 0
  for bits in 1..=15 {
    next *= 2
    for symbol, length in lengths {
      if length != bits { continue }
      codes[symbol] = reversed_code(next, bits)
      draws.grow_by(1 + (256 >> bits), symbol)
      next += 1
    }
  }

  Code { lengths, codes, draws }
}

fn Code.put(self, edit writer: low_bits.Writer, symbol: Int) {
  writer.put(@codes[symbol], @lengths[symbol])
}

fn put_symbols(
  edit writer: low_bits.Writer,
  edit bytes: List<u8>,
  edit rng: random.Rng,
  count: Size,
  literals: Code,
  distances: Code,
) {
  for _ in 0..count {
    symbol = literals.draws[rng.below(literals.draws.size)]
    if symbol < 256 {
      literals.put(edit writer, symbol)
      bytes.push(u8(symbol))
      continue
    }

    length_bits = Int(length_extra_bits.get(symbol - 257) else continue)
    far = distances.draws[rng.below(distances.draws.size)]
    far_bits = max(far / 2 - 1, 0)
    (more, further) = (rng.below(1 << length_bits), rng.below(1 << far_bits))
    distance = 1 + further + if far < 2 { far } else { (2 + far % 2) << far_bits }
    if far >= 30 or distance > bytes.size { continue }

    for _ in 0..if rng.below(8) == 0 { 3 } else { 1 } {
      literals.put(edit writer, symbol)
      writer.put(more, length_bits)
      distances.put(edit writer, far)
      writer.put(further, far_bits)
      for _ in 0..length_bases[symbol - 257] + more { bytes.push(bytes[bytes.size - distance]) }
    }
  }

  literals.put(edit writer, 256)
}
