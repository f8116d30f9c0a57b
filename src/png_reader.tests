// test/pictures.py tries every kind of PNG, compressed by zlib itself, on the built program.
import colors
import cursor
import random
import tasks
import ./picture { Picture }
import ./plain_reader
import ./plain_writer { Indexed }
import ./png_format { ColorType, Header }
import ./random_exif { Entry, exif_of, random_exif }
import ./sample_pngs {
  Chunk, Look, file_for, file_from, file_in_blocks, file_of, header_chunk, header_of, random_file,
  rows_chunk,
}

fn problem_in(file: [u8]) -> Problem? {
  _ = read_bytes(file, alone, 2, 2) catch problem { return problem }
  none
}

// Expects the plain reader's answer, pixel for pixel, and returns it.
fn decode(file: [u8]) -> Picture fails Problem {
  picture = plain_reader.decode(file) catch problem {
    expect problem_in(file) == problem
    fail problem
  }

  expect read_bytes(file, alone, picture.width, picture.height)
    == Slices.of(picture, picture.width, picture.height)
  picture
}

fn reds(file: [u8]) -> List<u8> { decode(file).bytes.chunks(4).map(pixel => pixel[0]) }

test "each filter, worked by hand" {
  rows: List<u8> = [0, 10, 20, 30, 1, 5, 5, 250, 2, 1, 1, 1, 3, 0, 1, 2, 4, 1, 1, 1]
  expect reds(file_of((3, 5), 8, :gray, rows))
    == [10, 20, 30, 5, 10, 4, 6, 11, 5, 3, 8, 8, 4, 9, 10]
}

test "samples of each depth fill the range of a byte" {
  expect reds(file_of((3, 1), 1, :gray, [0, 0b101_00000])) == [255, 0, 255]
  expect reds(file_of((3, 1), 2, :gray, [0, 0b11_01_10_00])) == [255, 85, 170]
  expect reds(file_of((3, 1), 4, :gray, [0, 0xf1, 0x80])) == [255, 17, 136]
  expect reds(file_of((2, 1), 16, :gray, [0, 0xff, 0xff, 0x12, 0x34])) == [255, 0x12]
}

test "each way of being transparent" {
  expect decode(file_of((1, 1), 8, :rgba, [0, 255, 0, 100, 51])).bytes == [51, 0, 20, 51]
  expect decode(file_of((1, 1), 8, :gray_alpha, [0, 100, 51])).bytes == [20, 20, 20, 51]
  expect decode(file_of((2, 1), 8, :gray, [0, 7, 8], [("tRNS", [0, 7])])).bytes
    == [0, 0, 0, 0, 8, 8, 8, 255]
  expect decode(
    file_of((2, 1), 8, :rgb, [0, 1, 2, 3, 1, 2, 4], [("tRNS", [0, 1, 0, 2, 0, 3])])
  ).bytes == [0, 0, 0, 0, 1, 2, 4, 255]
  expect decode(
    file_of((2, 1), 8, :indexed, [0, 0, 1], [("PLTE", [1, 2, 3, 4, 5, 6]), ("tRNS", [0])])
  ).bytes == [0, 0, 0, 0, 4, 5, 6, 255]
}

// The PNG standard has a reader mask those bits, and libpng shows this pixel as transparent.
test "white is transparent even if its unused bits are set" {
  file = file_of((1, 1), 8, :rgb, [0, 255, 255, 255], [("tRNS", List.filled(6, u8(255)))])
  expect decode(file).bytes == [0, 0, 0, 0]
}

test "an interlaced picture is put back in order" {
  rows: List<u8> = [0, 1, 0, 3, 0, 7, 9, 0, 2, 0, 8, 0, 4, 5, 6]
  header = header_of((3, 3), 8, :gray, is_interlaced: true)
  expect reds(file_for(header, [], [rows_chunk(rows)])) == [1, 2, 3, 4, 5, 6, 7, 8, 9]
}

test "what the writer makes reads back" (rows: List<[Bool; 5]>) {
  if rows.is_empty() { return }
  pixels = rows.flat_map(row => row.map(is_set => u8(Int(is_set))))
  palette: List<colors.Color> = [colors.rgb(0, 9, 9), colors.rgb(1, 9, 9)]
  expect reds(plain_writer.encode(Indexed { width: 5, height: rows.size, palette, pixels }))
    == pixels
}

test "a file that breaks the format is refused" {
  expect decode(file_of((0, 1), 8, :gray, [0])) fails :damaged
  expect decode(file_of((1, 1), each(0, 3, 32), :gray, [0, 0])) fails :damaged
  expect decode(file_of((1, 1), 8, :gray, [5, 0])) fails :damaged
  expect decode(file_of((1, 2), 8, :gray, [0, 0])) fails :damaged
  expect decode(file_of((1, 1), 8, :gray, [0, 0], [("NEWS", [])])) fails :damaged
  expect decode(file_of((1, 1), 8, :indexed, [0, 1], [("PLTE", [1, 2, 3])])) fails :damaged
  expect reds(file_of((1, 1), 8, :gray, [0, 9], [("tEXt", [1])])) == [9]
}

test "a sound chunk that holds a broken header or stream is refused" {
  (header, stream) = (header_chunk(header_of((1, 1), 8, :gray)).1, rows_chunk([0, 9]).1)
  (bad_header, bad_stream) = each(
    (copy header[..12], copy stream),
    (concat([header[..9], [1], header[10..]]), copy stream),  // There's no such color type.
    (copy header, concat([stream[..2], [7], stream[3..]])),   // There's no such kind of block.
    (copy header, copy stream[..stream.size - 1]),
    (copy header, concat([stream[..stream.size - 1], [~stream[stream.size - 1]]])),
  )

  expect decode(file_from([("IHDR", bad_header), ("IDAT", bad_stream)])) fails :damaged
}

test "a header alone can't ask for memory" {
  expect decode(file_of((0xffff_ffff, 0xffff_ffff), 16, :rgba, [0])) fails :too_large
  expect decode(file_of((16_384, 16_384), 16, :rgba, [0])) fails :damaged
}

test "a file that's cut short or has a changed byte is refused" {
  file = file_of((1, 1), 8, :rgb, [0, 1, 2, 3])
  for at in signature.size..file.size {
    expect decode(file[..at]) fails :cut_short
    var changed = copy file
    changed[at] ^= 1
    expect decode(changed) fails :cut_short | :damaged
  }
}

type Side = u32 where 1 <= it <= 9
type DepthPower = Int where 0 <= it <= 4

// The rows have the size that the header asks for, so that they get as far as being converted.
test "no picture makes it panic" (
  size: (Side, Side),
  power: DepthPower,
  color_type: ColorType,
  is_interlaced: Bool,
  palette: List<u8>,
  transparency: List<u8>,
  filter: u8,
) {
  header = header_of((size.0, size.1), 1 << power, color_type, is_interlaced)
  count = header.passes().sum(pass => header.rows_in(pass) * (1 + header.row_size(pass)))
  rows = List.filled_by(count, at => u8((at + filter) % 5))
  file = file_for(header, [("PLTE", palette), ("tRNS", transparency)], [rows_chunk(rows)])
  _ = decode(file) catch _ { return }
}

// The answer is worked out from the samples, since the plain reader could share a mistake.
test "a pixel is transparent just if it has the named color, in the bits that it has" (
  color: [u16; 3],
  power: DepthPower,
  is_gray: Bool,
  seed: u32,
) {
  var rng = random.new(seed)
  color_type: ColorType = if is_gray { :gray } else { :rgb }
  depth = max(1 << power, color_type.min_depth)
  named = color[..color_type.channels]
  key = named.map(level => Int(level) % (1 << depth))
  samples = key.map(level => level ^ (Int(rng.below(3) == 0) << rng.below(depth)))

  row = samples.flat_map(level => copy u16(level << (16 - depth)).be_bytes()[..depth.ceil_div(8)])
  transparency: Chunk = ("tRNS", named.flat_map(level => copy level.be_bytes()[..]))
  pixel = decode(file_of((1, 1), depth, color_type, concat([[0], row]), [transparency])).bytes
  expect pixel[3] == if samples == key { 0 } else { 255 }
}

fn random_header(edit rng: random.Rng, color_type: ColorType, largest: (Size, Size)) -> Header {
  depth = (1 << rng.below(5)).clamp(color_type.min_depth, color_type.max_depth)
  size = (1 + rng.below(largest.0), 1 + rng.below(largest.1))
  header_of(size, depth, color_type, rng.below(4) == 0)
}

test "any picture is read as the plain reader reads it" (color_type: ColorType, seed: u32) {
  var rng = random.new(seed)
  header = random_header(edit rng, color_type, (150, 20))
  _ = decode(random_file(edit rng, header, :sparse)) catch _ { return }
}

test "a picture can take several pieces" {
  var rng = random.new(each(0..4))
  header = header_of((300, 170), 8, each(ColorType.rgb, :rgba), rng.below(4) == 0)
  _ = decode(random_file(edit rng, header, :sparse))
}

const long_chunk_of_rows: Chunk = ("IDAT", List.filled(100_000, 0))

test "a chunk that describes the picture is refused, even far past its rows" {
  later: List<Chunk> = [rows_chunk([0, 0]), long_chunk_of_rows, ("PLTE", [7, 8, 9])]
  file = file_for(header_of((1, 1), 8, :indexed), [("PLTE", [1, 2, 3])], later)
  expect decode(file) fails :damaged
}

// The chunks of a sound picture of one pixel, which is half transparent.
fn sound_chunks() -> List<Chunk> {
  [
    header_chunk(header_of((1, 1), 8, :indexed)),
    ("PLTE", [20, 40, 60]),
    ("tRNS", [128]),
    rows_chunk([0, 0]),
  ]
}

fn problem_in_a_megabyte(file: [u8]) -> Problem? {
  tasks.isolated(limits: tasks.Limits { memory: 1 << 20 }, () => problem_in(file))
}

// libpng shows this pixel as opaque.
test "transparency that comes after the rows is refused" {
  var chunks = sound_chunks()
  chunks.swap(2, 3)
  expect problem_in(file_from(chunks)) == :damaged
}

test "a palette of megabytes is refused without being held" {
  var chunks = sound_chunks()
  chunks[1].1 = List.filled(3 << 20, 0)
  expect problem_in_a_megabyte(file_from(chunks)) == :damaged
}

test "no added chunk changes the picture, or is held" (seed: u32) {
  var rng = random.new(seed), chunks = sound_chunks()
  kind = ["IHDR", "PLTE", "tRNS", "IDAT", "tEXt"][rng.below(5)]
  size = if rng.below(4) == 0 { rng.below(2 << 20) } else { 3 * rng.below(6) }
  chunks.insert(rng.below(chunks.size + 1), (kind, List.filled(size, u8(rng.below(256)))))

  file = file_from(chunks)
  problem = problem_in_a_megabyte(file)
  if problem is none or kind == "tEXt" {
    expect decode(file).bytes == [10, 20, 30, 128]
  } else {
    expect decode(file) fails :damaged
  }
}

test "a picture is read just if it's described before its rows" (seed: u32) {
  var rng = random.new(seed), chunks = sound_chunks()
  rng.shuffle(edit chunks)
  if chunks[3].0 == "IDAT" {
    expect decode(file_from(chunks)).bytes == [10, 20, 30, 128]
  } else {
    expect decode(file_from(chunks)) fails :damaged
  }
}

// The Exif standard gives each orientation as the sides that the first row and column lie along.
const first_sides = [
  "top left", "top right", "bottom right", "bottom left",
  "left top", "right top", "right bottom", "left bottom",
]

// Takes the rows of a gray picture as it should be seen.
fn file_stored_as(upright: [List<u8>], orientation: Int, exif: [u8]) -> List<u8> {
  (width, height) = (upright[0].size, upright.size)
  sides = first_sides[orientation - 1]
  is_sideways = sides.cut(' ').0 is "left" | "right"
  size = if is_sideways { (height, width) } else { (width, height) }

  var rows = List<u8>()
  for row in 0..size.1 {
    rows.push(0)
    for column in 0..size.0 {
      (across, down) = if is_sideways { (row, column) } else { (column, row) }
      x = if sides.contains("left") { across } else { width - 1 - across }
      y = if sides.contains("top") { down } else { height - 1 - down }
      rows.push(upright[y][x])
    }
  }

  file_of(size, 8, :gray, rows, [("eXIf", copy exif)])
}

// The slices are all that a plan and its preview know of the picture.
test "a picture has the same slices however it's stored, if its tag says how" (seed: u32) {
  var rng = random.new(seed)
  (width, height) = (1 + rng.below(30), 1 + rng.below(30))
  upright = List.filled_by(height, _ => List.filled_by(width, _ => u8(rng.below(256))))
  (count, strips) = (1 + rng.below(70), 1 + rng.below(70))
  expected = read_bytes(file_stored_as(upright, 1, []), alone, count, strips)
  for orientation in 1..=8 {
    file = file_stored_as(upright, orientation, random_exif(edit rng, orientation))
    expect read_bytes(file, alone, count, strips) == expected
    expect reds(file) == upright.join([])
  }
}

// The chunks go before and after the rows of a picture that has 1 on the left and 2 on the right.
fn file_between(before: [Chunk], after: [Chunk] = []) -> List<u8> {
  var rest: List<Chunk> = [rows_chunk([0, 1, 2])]
  rest.extend(after)
  file_for(header_of((2, 1), 8, :gray), before, rest)
}

const mirror_entry = Entry { value: 2 }

test "only the first eXIf chunk counts, and only before the rows" {
  mirror: Chunk = ("eXIf", exif_of(:big, [mirror_entry]))
  other: Chunk = ("eXIf", each(exif_of(:big, [Entry { value: 1 }]), exif_of(:big, []), []))
  expect reds(file_between([mirror, other], [other])) == [2, 1]
  expect reds(file_between([other, mirror])) == [1, 2]
  expect reds(file_between([], [mirror])) == [1, 2]
  expect reds(file_between([("IDAT", []), mirror])) == [1, 2]

  // A second chunk doesn't carry on from the first.
  expect reds(file_between([("eXIf", mirror.1[..10]), ("eXIf", mirror.1[10..])])) == [1, 2]
}

test "a picture is read as it's stored if its orientation can't be understood" {
  order = each(cursor.ByteOrder.all)
  sound = exif_of(order, [mirror_entry])
  exif = each(
    exif_of(order, [Entry { value: 0 }]),
    exif_of(order, [Entry { value: 9 }, mirror_entry]),
    exif_of(order, [Entry { value: 0x200 }]),
    exif_of(order, [Entry { ..mirror_entry, kind: 2 }]),
    exif_of(order, [Entry { ..mirror_entry, count: 2 }]),
    concat(["IM", sound[2..]]),
    concat([sound[..4], [0, 0, 0, 0], sound[8..]]),
    concat([sound[..4], [255, 255, 255, 255], sound[8..]]),
    concat([sound[..8], [0, 0], sound[10..]]),  // The entry is past the directory's end.
    copy sound[..19],
  )

  expect reds(file_between([("eXIf", sound)])) == [2, 1]
  expect reds(file_between([("eXIf", exif)])) == [1, 2]
}

test "an orientation is found wherever it is in its chunk, which isn't held" {
  // The first gaps put each of the directory's bytes at the end of the reader's buffer.
  gap = each(List.filled_by(20, at => 65_478 + at) + [3 << 20])
  file = file_between([("eXIf", exif_of(:little, [mirror_entry], gap))])
  expect problem_in_a_megabyte(file) is none and reds(file) == [2, 1]
}

test "a file that's cut short is said to be, even if its rows are damaged too" {
  file = file_for(header_of((1, 1), 8, :gray), [], [rows_chunk([5, 0]), long_chunk_of_rows])
  expect decode(file[..file.size - 12]) fails :cut_short  // Only the last chunk is missing.
}

fn plain_slices(file: [u8], size: (Size, Size) = (7, 5)) -> Slices? {
  Slices.of(plain_reader.decode(file) catch _ { return none }, size.0, size.1)
}

fn read_in_any_order(edit rng: random.Rng, file: [u8], size: (Size, Size)) -> Slices? {
  sharing = Sharing { workers: 2 + rng.below(4), segment_size: 1 + rng.below(3000) }
  var reader = Reader.new(file.size), first = List<u8>()
  reader.read_data(edit first, 1, (at, edit into) => read_from(file, at, edit into))
  (expander, painter) = prepare(reader.description, file.size, sharing, size.0, size.1)
  cutter = Cutter { reader, splitter: Splitter.new(first, sharing.segment_size, true) }

  var agenda = Agenda.new(cutter, expander, painter, sharing.workers)
  var jobs = List<Job?>.filled_by(sharing.workers, _ => none), idle_turns = 0
  while not agenda.is_over() or jobs.any(job => job is not none) {
    worker = rng.below(sharing.workers)
    if take jobs[worker].take() is some(job) {
      var running = job
      has_failed = attempt(edit running, (at, edit into) => read_from(file, at, edit into))
      agenda.put_back(worker, running, has_failed)
      idle_turns = 0
    } else {
      jobs[worker] = agenda.take_job(worker)
      idle_turns += 1
      expect idle_turns < 1000
    }
  }

  agenda.finish().1
}

test "workers that take and finish jobs in any order read the same picture" (seed: u32) {
  var rng = random.new(seed)
  file = file_in_blocks(edit rng, [0, 0, -1, 1][rng.below(4)])
  expect read_in_any_order(edit rng, file, (7, 5)) == plain_slices(file)
}

fn expect_shared_alike(edit rng: random.Rng, header: Header, look: Look) {
  file = random_file(edit rng, header, look)
  for size in [(header.width, header.height), (7, 5)] {
    expected = plain_slices(file, size)
    expect expected is not none and read_in_any_order(edit rng, file, size) == expected
  }
}

test "workers share every kind of picture, as noise and as a drawing" {
  (color_type, depth) = (each(ColorType.all), each(1, 2, 4, 8, 16))
  if not (color_type.min_depth <= depth <= color_type.max_depth) { return }

  var rng = random.new(depth)
  width = 1 + 1200 / (depth * color_type.channels)
  header = header_of((width, 45), depth, color_type, is_interlaced: each(false, true))
  expect_shared_alike(edit rng, header, each(Look.noise, :drawing))
}

test "workers share a picture of any size" (color_type: ColorType, is_drawing: Bool, seed: u32) {
  var rng = random.new(seed)
  header = random_header(edit rng, color_type, (120, 60))
  expect_shared_alike(edit rng, header, if is_drawing { :drawing } else { :noise })
}

test "several cores share a gray picture, one with a palette, and a drawing" {
  var rng = random.new(1)
  (color_type, look) = each((ColorType.gray, Look.noise), (:indexed, :noise), (:rgba, :drawing))
  file = random_file(edit rng, header_of((90, 70), 8, color_type), look)
  expected = plain_slices(file)
  simulate(() => {
    expect read_bytes(file, Sharing { workers: 3, segment_size: 1000 }, 7, 5) == expected
  })
}

test "several cores read the same picture, or find the same damage" {
  var rng = random.new(each(1, 2))
  var file = file_in_blocks(edit rng, each(0, -1, 1))
  if each(false, true) { file.truncate(file.size * 3 / 4) }

  expected = plain_slices(file)
  simulate(() => {
    found: Slices? = read_bytes(file, Sharing { workers: 3, segment_size: 1000 }, 7, 5) catch _ {
      none
    }

    expect found == expected
  })
}

test "a file is read once and in order, wherever its start ends" (seed: u32) {
  var rng = random.new(seed), got = List<u8>(), piped = 0
  file = List.filled_by(rng.below(100), _ => u8(rng.below(256)))
  start = file[..rng.below(file.size + 1)]
  while got.size < file.size {
    var buffer = List.filled(1 + rng.below(30), u8(0))
    count = read_from_both(start, (at, edit into) => {
      expect at == start.size + piped
      size = read_from(file, at, edit into)
      piped += size
      size
    }, got.size, edit buffer)

    expect count == min(buffer.size, file.size - got.size)
    got.extend(buffer[..count])
  }

  expect got == file
}
