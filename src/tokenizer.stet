// Turns a stream's bits into tokens, as far as the bytes that it has been given.
part of zlib

const code_length_order: [u8; 19] = [
  16, 17, 18, 0, 8, 7, 9, 6, 10, 5, 11, 4, 12, 3, 13, 2, 14, 1, 15,
]

const fixed_lengths: List<u8> = List.filled_by(max_symbols, symbol => u8(fixed_code(symbol).1))

// No header or token takes this many bits. One that can't be read with fewer left may only be cut
// off.
const max_header_bits = 8192

// What comes next in the stream.
type Phase =
  | stream_header
  | block_header
  | stored(left: Size)
  | coded
  | trailer
  | ended(checksum: u32)
  | damaged

type Tokenizer {
  input: List<u8> = [],
  offset: Size = 0,    // How many of the stream's bytes come before the input.
  position: Size = 0,  // This counts the input's bits.
  phase: Phase = :stream_header,
  is_last_block: Bool = false,
  tokens: List<u8> = [],

  // This is large, so it's made when it's first needed.
  workspace: Box<Workspace>? = none,
}

data Workspace { tables: Tables = Tables {}, lanes: Lanes = Lanes {} }

// Forgets the stream, but keeps the memory.
fn Tokenizer.restart(edit self, offset: Size, start: Place?) {
  @input.clear()
  @tokens.clear()
  @offset = offset
  if start is some(place) {
    (@position, @phase) = (place.position - 8 * offset, place.phase)
  }
}

fn Tokenizer.feed(edit self, input: [u8]) {
  @input.remove_range(0, @position / 8)
  @offset += @position / 8
  @position %= 8
  @input.extend(input)
}

// Adds tokens until there are about `limit`, or it can go no further.
fn Tokenizer.run(edit self, limit: Size) {
  if @input.is_empty() { return }
  while @tokens.size < token_size * limit and @phase is not :ended(_) | :damaged {
    @advance() catch _ {
      if 8 * @input.size - @position >= max_header_bits { @phase = :damaged }
      return
    }
  }
}

// If it fails, the position is at the start of what couldn't be read.
fn Tokenizer.advance(edit self) fails Damaged {
  if @workspace is none { @workspace = Box.of(Workspace {}) }
  edit workspace = @workspace else panic("it was just made")
  edit tables = workspace.value.tables
  edit lanes = workspace.value.lanes

  var input = Input { bytes: @input, position: @position }
  match @phase {
    :stream_header => {
      (method, flags) = (input.bits(8), input.bits(8))
      needs_dictionary = flags & 0x20 != 0
      if method & 15 != 8 or needs_dictionary or (256 * method + flags) % 31 != 0 {
        fail Damaged {}
      }

      @phase = :block_header
    }
    :block_header => {
      is_last = input.bits(1) == 1
      @phase = read_block_header(edit input, edit tables)
      @is_last_block = is_last
      lanes.start_block()
    }
    :stored(left) => {
      bytes = @input[@position / 8..].first_items(left)
      if bytes.is_empty() and left > 0 { fail Damaged {} }
      add_literals(edit @tokens, bytes)
      input.position += 8 * bytes.size
      @phase = if bytes.size < left { :stored(left - bytes.size) } else { @after_block() }
    }
    :coded => {
      input.position = lanes.add_tokens(edit @tokens, tables, @input, @position)
      if input.position == @position {
        (symbol, bits) = tables.literals.decode(input.peek()) else fail Damaged {}
        if symbol != end_of_block { fail Damaged {} }
        _ = input.bits(bits)
        @phase = @after_block()
      }
    }
    :trailer => @phase = :ended(@input.be32(@position.ceil_div(8)) else fail Damaged {})
    :ended(_) | :damaged => {}
  }

  @position = input.position
}

fn Tokenizer.after_block(self) -> Phase {
  if @is_last_block { :trailer } else { :block_header }
}

// The position counts bits.
data Input { bytes: [u8], position: Size }

inline fn Input.peek(self) -> u64 { low_bits.peek_at(@bytes, @position) }

inline fn Input.bits(edit self, count: Int) -> Int {
  require 0 <= count <= 16

  if @position + count > 8 * @bytes.size { fail Damaged {} }
  value = low_bits_of(@peek(), count)
  @position += count
  value
}

fn read_block_header(edit input: Input, edit tables: Tables) -> Phase {
  // Whatever the bits are, and whatever codes they describe.
  claim never panics

  match input.bits(2) {
    0 => {
      input.position = input.position.round_up(8)
      count = input.bits(16)
      if input.bits(16) != count ^ 0xffff { fail Damaged {} }
      return :stored(count)
    }
    1 => tables.build(fixed_lengths, [5; 32])
    2 => {
      lengths = read_code_lengths(edit input)
      tables.build(lengths.of_literals(), lengths.of_distances())
    }
    else => fail Damaged {}
  }

  :coded
}

// The lengths of a block's own codes. There's room for the longest run past the last of them.
data CodeLengths { all: [u8; 320 + 138], literal_count: Size, count: Size }

fn CodeLengths.of_literals(self) -> [u8] { @all[..@literal_count] }
fn CodeLengths.of_distances(self) -> [u8] { @all[@literal_count..@count] }

// The lengths are themselves in a code.
simd fn read_code_lengths(edit input: Input) -> CodeLengths {
  claim never panics
  claim if succeeds {
    result.literal_count <= max_symbols
      and 0 <= result.count - result.literal_count <= 32
      and are_lengths(result.all)
  }

  literal_count = input.bits(5) + 257
  count = literal_count + input.bits(5) + 1

  var code_lengths = [u8(0); 19], code = Code {}
  for at in code_length_order[..input.bits(4) + 4] { code_lengths[at] = u8(input.bits(3)) }
  code.assign(code_lengths)

  // For each value of the next 7 bits, 8 times the symbol plus its code's length, if there's one.
  var table = [u8(0); 128]
  for bits in 1..=7 {
    invariant every entry in table { entry < 8 * 19 }

    code.for_each_of_length(bits, (symbol, first) => {
      invariant every entry in table { entry < 8 * 19 }

      for at in first..128 by 1 << bits { table[at] = u8(8 * symbol + bits) }
    })
  }

  var lengths = CodeLengths { all: [0; 320 + 138], literal_count, count }, at = 0
  var rest = copy input
  while at < count {
    invariant are_lengths(lengths.all), rest.position <= 8 * rest.bytes.size + 7 * at

    entry = table[low_bits_of(rest.peek(), 7)]
    if entry == 0 { fail Damaged {} }
    rest.position += entry % 8
    match entry / 8 {
      16 => {
        lengths.all[at..][..6].fill(lengths.all.get(at - 1) else fail Damaged {})
        at += 3 + rest.bits(2)
        lengths.all[at..][..3].fill(0)
      }
      17 => at += 3 + rest.bits(3)
      18 => at += 11 + rest.bits(7)
      length => {
        lengths.all[at] = length
        at += 1
      }
    }
  }

  if at > count or rest.position > 8 * rest.bytes.size { fail Damaged {} }
  input.position = rest.position
  lengths
}

simd fn add_literals(edit tokens: List<u8>, bytes: [u8]) {
  idle: u64 = idle_distance << 48
  for at in 0..bytes.size / 4 {
    tokens.put_le64(idle | (u64(bytes.load_le32(4 * at)) << 16) | 4)
  }

  for byte in bytes.last_items(bytes.size % 4) { tokens.put_le64(idle | (u64(byte) << 16) | 1) }
}
