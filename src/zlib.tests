import codec
import random
import ./plain_inflate
import ./plain_writer
import ./random_streams { random_stream }

fn adler32(bytes: [u8]) -> u32 {
  var checksum = Checksum.new()
  checksum.add(bytes[..bytes.size / 100])
  checksum.add(bytes[bytes.size / 100..])
  checksum.value()
}

fn read_to(stream: [u8], edit fed: Int, edit input: List<u8>, wanted: Size) {
  more = stream[fed..].first_items(max(wanted - input.size, 0))
  input.extend(more)
  fed += more.size
}

// Cuts the stream into segments, takes the bytes in pieces, and expects exactly `size` of them.
fn decompress(
  stream: [u8],
  size: Size,
  pieces: (Size, Size) = (1 << 16, 5000),
  may_guess: Bool = false,
) -> List<u8> {
  var inflater = Inflater.new(), window = Window.new(), fed = 0, out = List<u8>()
  var splitter = Splitter.new([], pieces.0, may_guess), segment = Segment.new()
  inflater.start(edit window, pieces.1)
  loop {
    match inflater.fill(edit window) {
      :hungry => {
        if splitter.is_done { fail Damaged {} }
        inflater.give_back(edit segment)
        splitter.cut(
          edit segment,
          (edit input, wanted) => read_to(stream, edit fed, edit input, wanted),
        )
        segment.read_ahead()
        inflater.add(edit segment)
      }
      :full => {
        inflater.close(edit window, pieces.1 - pieces.1 / 4)
        out.extend(window.room()[..window.size()])
        window.room().fill(0)
        inflater.start(edit window, pieces.1)
      }
      :ended(checksum) => {
        out.extend(window.room()[..window.size()])
        if out.size != size or adler32(out) != checksum { fail Damaged {} }
        return out
      }
    }
  }
}

// Compresses the runs, and expects the bytes that the plain writer makes of them.
fn compress_runs(runs: [Run]) -> List<u8> {
  var writer = RunWriter.new(), bytes = List<u8>()
  for some_runs in runs.chunks(3) { writer.add(some_runs) }
  for run in runs { bytes.grow_by(run.count, run.byte) }

  stream = writer.finish()
  expect stream == plain_writer.compress(bytes)
  expect decompress(stream, bytes.size) == bytes
  stream
}

test "the checksum matches a plain version" (bytes: List<u8>) {
  expect adler32(bytes) == plain_writer.adler32(bytes)
}

test "the checksum of the largest bytes, at the edges of a block" {
  bytes = List.filled(each(4095, 4096, 4097, 20_000), u8(255))
  expect adler32(bytes) == plain_writer.adler32(bytes)
  expect adler32("Wikipedia") == 0x11e60398
}

test "short input compresses as zlib does it" {
  expect compress_runs([]) == [0x78, 0x01, 0x03, 0x00, 0, 0, 0, 1]
  expect compress_runs([Run { byte: 'a', count: 1 }])
    == [0x78, 0x01, 0x4b, 0x04, 0x00, 0x00, 0x62, 0x00, 0x62]
}

test "a long run shrinks" {
  expect compress_runs([Run { byte: 7, count: 50_000 }; 2]).size < 1100
}

// These streams were made by zlib itself.
const stored = "7801010500faff7175696c7406950230"
const fixed = "78014b4c4a4ec48d8a4b8a320b74148a32f3d27514707300889918eb"

const dynamic =
  "78da158ec101c030080257610435d6c4fd17ebf12251c00ba55aab1cd5a733ead5b45e2a23948576b3c5b158"
    + "f0d487bed5a9c64f1a5f37fa5a5fadbe3b1a7c835efe97f963bff876dc4b3083864caad29d5994e7f195f6b9"
    + "cf77c70063920b51be36038415a6481357acea44ab3a123212357e5dcf9eb78bef3871e83734e487bed334ff"
    + "18ee2eb2"

const long_codes =
  "780105c1418224499224b1b7ee7465b8a930e1ffd705fedffffddffffef7bffffefbefbffffefdfbf7efdfbf"
    + "7ffffefefefefefefefefefefefefe7ebfdfeff7fbfd7ebfdfeff7fbfd7ebfdfeff77ddff77ddff77ddff77d"
    + "dff77ddff77ddff77ddff77ddff77defbdf7de7befbdf7de7befbdf7de7befbdf7de7befbdf7de7befbdf7de"
    + "7befbdf7debbbbbbbbbbbbbbbbbbbbbbbbbbbbbbbbbbbbbbbbbbbbbbbbbbbbbbbbbbbbbbbbbbbbbbbbbbbbbb"
    + "bbbbbbbbbbbb6ddbb66ddbb66ddbb66ddbb66ddbb66ddbb66ddbb66ddbb66ddbb66ddbb66ddbb66ddbb66ddb"
    + "b66ddbb66ddbb66ddbb66ddbb66ddbb6aaaaaaaaaaaaaaaaaaaaaaaaaaaaaaaaaaaaaaaaaaaaaaaaaaaaaaaa"
    + "aaaaaaaaaaaaaaaaaaaaaaaaaaaaaaaaaaaaaaaaaaaaaaaaaaaaaaaaaaaa0000000000000000000000000000"
    + "000000000000000000000000000000000000000000000000000000000000000000fc7fd2e69d55"

fn bytes_of(hex: Str) -> List<u8> { codec.from_hex(hex) else panic("it's hex") }

fn squares() -> Text { List.filled_by(60, n => "{n * n} ").join("") }

test "each kind of block" {
  expect decompress(bytes_of(stored), 5) == "quilt".bytes
  expect decompress(bytes_of(fixed), 69) == ("abc".repeat(10) + "strip, ring, ".repeat(3)).bytes
  expect decompress(bytes_of(dynamic), squares().size) == squares().bytes
}

test "codes that are too long for one lookup" {
  var expected = List<u8>(), counts = (1, 2)
  for letter in "abcdefghijklm".bytes {
    expected.grow_by(counts.0, letter)
    counts = (counts.1, counts.0 + counts.1)
  }

  expect decompress(bytes_of(long_codes), expected.size) == expected
}

test "what's compressed comes back" (runs: List<(u8, u16)>) {
  var bytes = List<u8>()
  for (byte, count) in runs { bytes.grow_by(count % 600, byte) }
  expect decompress(plain_writer.compress(bytes), bytes.size) == bytes
}

test "runs compress as their bytes do" (runs: List<(RunByte, u16)>, kinds: u8) {
  _ = compress_runs(runs.map(((byte, count)) => Run {
    byte: byte % max(kinds, 1),
    count: count % 600,
  }))
}

test "a run of every length comes back" {
  for count in 0..=2 * max_match + 5 {
    bytes = List.filled(count, u8(200))
    expect decompress(plain_writer.compress(bytes), count) == bytes
    _ = compress_runs([Run { byte: 143, count: u16(count) }])
  }
}

test "a stream of another size is refused" {
  expect decompress(bytes_of(stored), each(0, 4, 6, 1 << 50)) fails Damaged {}
  expect decompress(bytes_of(fixed), each(0, 10, 68, 70)) fails Damaged {}
}

test "a stream that's cut short anywhere is refused" {
  (hex, size) = each((stored, 5), (fixed, 69), (dynamic, squares().size))
  stream = bytes_of(hex)
  for end in 0..stream.size { expect decompress(stream[..end], size) fails Damaged {} }
}

test "no flipped bit gives wrong bytes or a panic" {
  (hex, size) = each((stored, 5), (fixed, 69), (dynamic, squares().size))
  expected = decompress(bytes_of(hex), size)
  for bit in 0..4 * hex.size {
    var stream = bytes_of(hex)
    stream[bit / 8] ^= u8(1) << (bit % 8)
    bytes = decompress(stream, size) catch _ { continue }
    expect bytes == expected
  }
}

test "no bytes make it panic" (body: List<u8>, size: u8) {
  _ = decompress(concat([[0x78, 0x01], body]), size) catch _ { return }
}

// Returns what the stream holds, which has to be what the plain version finds, if anything.
fn expect_plain_bytes(stream: [u8], size: Size) -> List<u8>? {
  expected: List<u8>? = plain_inflate.decompress(stream, size) catch _ { none }
  found: List<u8>? = decompress(stream, size) catch _ { none }
  expect found == expected
  found
}

test "a generated stream comes back, and a damaged one is treated as the plain version does" (
  seed: u32,
) {
  var rng = random.new(seed)
  (stream, bytes) = random_stream(edit rng, 1 + rng.below(4), rng.below(600))
  expect expect_plain_bytes(stream, bytes.size) == bytes
  expect decompress(stream, bytes.size, (1 + rng.below(40), 100 + rng.below(300))) == bytes

  var changed = copy stream
  changed[rng.below(stream.size)] ^= u8(1) << rng.below(8)
  _ = expect_plain_bytes(changed, bytes.size)
  _ = expect_plain_bytes(stream[..rng.below(stream.size)], bytes.size)
}

test "a stream comes back whatever its codes were fitted to" (seed: u32) {
  var rng = random.new(seed)
  (stream, bytes) = random_stream(edit rng, 6, 1000, :fitted)
  expect expect_plain_bytes(stream, bytes.size) == bytes
  expect decompress(stream, bytes.size, (1 + rng.below(2000), 5000), may_guess: true) == bytes
}

test "a stream that's longer than the furthest match reaches comes back" {
  var rng = random.new(each(0..4))
  (stream, bytes) = random_stream(edit rng, 5, 12_000)
  expect expect_plain_bytes(stream, bytes.size) == bytes
}

// Its checksum is that of zeros, which is what a careless version would copy.
test "a match can't reach back past the start" {
  var writer = low_bits.Writer.append_to([0x78, 0x01])
  writer.put(0b011, 3)
  writer.put(reversed_code(0x30, 8), 8)  // A zero,
  writer.put(reversed_code(1, 7), 7)     // and 3 bytes
  distance = each(1, 2)
  writer.put(reversed_code(distance - 1, 5), 5)  // from this far back.
  writer.put(0, 7)
  stream = concat([writer.finish(), plain_writer.adler32([0; 4]).be_bytes()])
  expect (expect_plain_bytes(stream, 4) is not none) == (distance == 1)
}

test "a stream comes back from segments that are read ahead" (seed: u32) {
  var rng = random.new(seed)
  (stream, bytes) = random_stream(edit rng, 12, 1500)
  pieces = (1 + rng.below(2000), 5000)
  expect decompress(stream, bytes.size, pieces, may_guess: true) == bytes

  var changed = copy stream
  changed[rng.below(stream.size)] ^= u8(1) << rng.below(8)
  found: List<u8>? = decompress(changed, bytes.size, pieces, may_guess: true) catch _ { none }
  expect found == expect_plain_bytes(changed, bytes.size)
}

fn stored_stream(bytes: [u8]) -> List<u8> {
  var stream: List<u8> = [0x78, 0x01]
  for block in bytes.chunks(0xffff) {
    stream.extend(concat([[0], u16(block.size).le_bytes(), (~u16(block.size)).le_bytes(), block]))
  }

  concat([stream, [1, 0, 0, 0xff, 0xff], plain_writer.adler32(bytes).be_bytes()])
}

test "a header that's found inside a stored block isn't trusted" {
  var rng = random.new(1)
  inner = random_stream(edit rng, 20, 2000).0
  stream = stored_stream(inner)
  expect find_header(stream, 1000, 1000 + search_step) is not none
  expect decompress(stream, inner.size, (1000, 5000), may_guess: true) == inner
}

test "a stream with no header to find comes back" {
  bytes = List.filled(2 * max_search + 9000, u8(0))
  expect decompress(stored_stream(bytes), bytes.size, (1000, 5000), may_guess: true) == bytes
}
