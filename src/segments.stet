// Cuts a stream into *segments*, whose tokens can be read side by side.
//
// Tokens don't depend on the output before them, so they can be read from the start of any block.
// Nothing marks those places, so a segment starts at bits that look like a block's header. Its
// tokens are used only if the segment before it ends there, so a wrong guess only costs time.
part of zlib

// The search for a header looks at this many bytes at a time, and gives up after this many.
const search_step = 4096
const max_search = 1 << 16

// This is twice what a photograph's segment has. A list that grew would be copied.
const max_tokens_ahead = 200_000

// A place in the stream, which counts bits, and what comes next there.
data Place { position: Size, phase: Phase }

// Its start is none if no guess was made.
pub type Segment { tokenizer: Tokenizer = Tokenizer {}, start: Place? = none }

pub fn Segment.new() -> Segment { Segment {} }

// Reads the tokens now, so that the Inflater won't have to.
pub fn Segment.read_ahead(edit self) {
  if @start is none { return }
  @tokenizer.tokens.reserve(token_size * (max_tokens_ahead + lane_count * lane_size))
  @tokenizer.run(max_tokens_ahead)
}

pub type Splitter {
  size: Size,  // About how many bytes a segment has.
  may_guess: Bool,

  // The next segment's first bytes, how many come before them, and its start.
  carried: List<u8>,
  offset: Size = 0,
  start: Place? = Place { position: 0, phase: :stream_header },

  // An encoder's blocks tend to be alike, so a header is likely just past the last segment's size.
  last_size: Size = 0,
  pub readonly is_done: Bool = false,
}

// Takes the stream's first bytes.
pub fn Splitter.new(take first: List<u8>, size: Size, may_guess: Bool) -> Splitter {
  Splitter { size, may_guess, carried: first }
}

// Fills a segment with the next bytes. `read_to` adds to a list until it has that many, if it can.
pub fn Splitter.cut<E>(edit self, edit segment: Segment, read_to: fn(edit List<u8>, Size) fails E) {
  segment.start = if @may_guess { @start } else { none }
  segment.tokenizer.restart(@offset, segment.start)
  edit input = segment.tokenizer.input
  input.reserve(if @may_guess { 2 * (@size + max_search) } else { @size })
  input.extend(@carried)
  @carried.clear()

  expected = @last_size - @last_size / 64
  first = max(if @size * 3 / 4 < expected < @size * 3 / 2 { expected } else { @size }, input.size)
  var from = first, guess: Size? = none
  loop {
    wanted = if @may_guess { from + search_step + max_header_bits / 8 } else { first }
    read_to(edit input, wanted)
    @is_done = input.size < wanted
    if @is_done or not @may_guess { break }

    guess = find_header(input, from, from + search_step)
    from += search_step
    if guess is not none or from - first >= max_search { break }
  }

  // The byte with a guess's first bit goes in both segments.
  @start = guess.map(bit => Place { position: 8 * @offset + bit, phase: :block_header })
  @last_size = if guess is some(bit) { bit / 8 } else { input.size }
  @offset += @last_size
  @carried.extend(input[@last_size..])
  input.truncate(@last_size + 1)
}

// Takes in the next segment, and leaves one that can be filled again. Call it only when hungry.
pub fn Inflater.add(edit self, edit segment: Segment) {
  (mine, its) = (@tokenizer.offset, segment.tokenizer.offset)
  if segment.start == Place { position: 8 * mine + @tokenizer.position, phase: @tokenizer.phase } {
    swap(edit @tokenizer, edit segment.tokenizer)
    @used = 0
  } else {
    @tokenizer.feed(segment.tokenizer.input[mine + @tokenizer.input.size - its..])
  }
}

// Once it's hungry again, trades the last segment's memory back, since that's in its owner's cache.
// Between blocks, all that it has to keep is its place.
pub fn Inflater.give_back(edit self, edit segment: Segment) {
  if segment.start is none or @tokenizer.phase is not :block_header { return }

  swap(edit @tokenizer, edit segment.tokenizer)
  spent = segment.tokenizer
  place = Place { position: 8 * spent.offset + spent.position, phase: :block_header }
  @tokenizer.restart(place.position / 8, place)
  @tokenizer.input.extend(spent.input[spent.position / 8..])
}

// Returns the first bit in those bytes at which a block's header seems to start. It only looks for
// the kind that encoders write for large blocks.
simd fn find_header(input: [u8], from: Size, to: Size) -> Size? {
  for at in from..to by 6 {
    // It isn't the last block, it has its own codes, neither count of codes is too large, and at
    // least twelve lengths describe them.
    word = input.load_le64(at)
    too_many = (word >> 4) & (word >> 5) & (word >> 6) & (word >> 7)
    var starts = ~word & ~(word >> 1) & (word >> 2) & ~too_many & ~(too_many >> 5) & (word >> 16)
    starts &= (1 << 48) - 1
    while starts != 0 {
      position = 8 * at + masks.first_set_bit(starts)
      if has_complete_length_code(input, position) and has_complete_code(input, position) {
        return position
      }

      starts = masks.clear_first_set_bit(starts)
    }
  }

  none
}

// How many 128ths of all codes four lengths of 3 bits take.
const shares: List<u16> = List.filled_by(1 << 12, lengths => {
  u16([0, 3, 6, 9].sum(shift => (128 >> ((lengths >> shift) & 7)) % 128))
})

inline fn has_complete_length_code(input: [u8], position: Size) -> Bool {
  count = low_bits_of(word_at(input, position + 13), 4) + 4
  lengths = low_bits_of(word_at(input, position + 17), 3 * count)
  var total = 0
  for group in 0..5 { total += shares[(lengths >> (12 * group)) & 0xfff] }
  total == 128
}

fn has_complete_code(bytes: [u8], position: Size) -> Bool {
  var input = Input { bytes, position: position + 3 }
  lengths = read_code_lengths(edit input) catch _ { return false }
  whole = 1 << max_code_bits
  lengths.all[end_of_block] > 0
    and lengths.of_literals().sum(bits => (whole >> bits) % whole) == whole
}
