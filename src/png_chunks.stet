// Reads a PNG's chunks in order, a piece at a time, and checks each one.
//
// The file is given as `read_at`, which fills a buffer from an offset and returns how much it read.
import crc
import ./exif { Finder }
import ./png_format { Problem }
import ./png_writer { signature }

const buffer_size = 1 << 16

// A full palette is the longest chunk that describes a picture.
const max_description_size = 3 * 256

pub data Description {
  // The contents of these chunks. Each comes at most once, and before the rows.
  header: List<u8> = [],
  palette: List<u8> = [],
  transparency: List<u8> = [],

  // What's been found in the first eXIf chunk, if that comes before the rows. Others are skipped.
  exif: Finder? = none,
}

pub type Reader {
  pub readonly description: Description = Description {},
  pub readonly is_ended: Bool = false,
  has_rows: Bool = false,  // Whether a chunk of rows has begun.

  // The file's bytes from `start` to `end` in the buffer come just before `offset`.
  buffer: List<u8>,
  start: Size = 0,
  end: Size = 0,
  offset: Size = signature.size,

  // The chunk that's being read, if any.
  chunk: Chunk? = none,
}

data Chunk { kind: [u8; 4], left: Size, crc: u32, is_first_exif: Bool }

pub fn Reader.new(file_size: Size) -> Reader {
  Reader { buffer: List.filled(file_size.clamp(8, buffer_size), 0) }
}

// Adds the compressed rows to `data` until it has `size` bytes, or the last chunk has been read.
// If it finds a Problem, every later call finds the same.
pub fn Reader.read_data<E>(
  edit self,
  edit data: List<u8>,
  size: Size,
  read_at: fn(Int, edit [u8]) -> Int fails E,
) {
  while data.size < size and not @is_ended {
    // A chunk's header is the most that has to be in the buffer at once.
    if @end - @start < 8 { @refill(read_at) }
    ahead = @buffer[@start..@end]
    edit chunk = @chunk else {
      if ahead.size < 8 { fail Problem.cut_short }
      @begin_chunk(ahead.load_be32(4).be_bytes(), ahead.load_be32(0))
      continue
    }

    if chunk.left == 0 {
      found = ahead.be32(0) else fail Problem.cut_short
      if found != chunk.crc or not is_allowed(chunk.kind) { fail Problem.damaged }
      @is_ended = chunk.kind[..] == "IEND".bytes
      (@start, @chunk) = (@start + 4, none)
      continue
    }

    if ahead.is_empty() { fail Problem.cut_short }
    is_data = chunk.kind[..] == "IDAT".bytes
    contents =
      ahead.first_items(if is_data { min(chunk.left, size - data.size) } else { chunk.left })
    chunk.crc = crc.crc32(chunk.crc, contents)
    chunk.left -= contents.size
    @start += contents.size
    if is_data {
      data.extend(contents)
    } else if chunk.is_first_exif and edit @description.exif is some(finder) {
      finder.add(contents)
    } else if edit @description.contents_of(chunk.kind) is some(kept) {
      kept.extend(contents)
    }
  }
}

pub fn Reader.read_to_end<E>(edit self, read_at: fn(Int, edit [u8]) -> Int fails E) {
  var data = List<u8>()
  while not @is_ended {
    data.clear()
    @read_data(edit data, buffer_size, read_at)
  }
}

fn Reader.begin_chunk(edit self, kind: [u8; 4], size: Size) {
  if @description.contents_of(kind) is some(earlier)
      and (@has_rows or not earlier.is_empty() or size > max_description_size) {
    fail Problem.damaged
  }

  if kind[..] == "IDAT".bytes { @has_rows = true }
  is_first_exif = kind[..] == "eXIf".bytes and not @has_rows and @description.exif is none
  if is_first_exif { @description.exif = Finder.new() }
  @chunk = Chunk { kind, left: size, crc: crc.crc32(0, kind), is_first_exif }
  @start += 8
}

fn Reader.refill<E>(edit self, read_at: fn(Int, edit [u8]) -> Int fails E) {
  kept = @end - @start
  @buffer.copy_items(@start, 0, kept)
  count = read_at(@offset, edit @buffer[kept..])
  (@start, @end, @offset) = (0, kept + count, @offset + count)
}

// Only a chunk whose name starts in lower case may be skipped.
fn is_allowed(kind: [u8]) -> Bool {
  match kind {
    "IHDR" | "PLTE" | "IDAT" | "IEND" => true
    else => kind[0] is 'a'..='z'
  }
}

fn Description.contents_of(self, kind: [u8]) -> edit List<u8>? {
  match kind {
    "IHDR" => @header
    "PLTE" => @palette
    "tRNS" => @transparency
    else => none
  }
}
