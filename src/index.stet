// A bitmap index of a text. One vector pass checks and classifies 64 bytes at a time, and later
// steps find words, capitals, parentheses and lines by searching the bits instead of the bytes.
import masks
import unicode

const block_size = 64

// The bytes of a text from `start` up to, but not including, `end`.
pub data Span { start: Size, end: Size }

// Both count from 1, and columns count characters.
pub data Position { line: Size, column: Size }

Position is Ordered

// Each mask has one bit for each byte of a block, and the first byte has the lowest bit.
pub data Block {
  words: u64,  // every byte of a word
  word_starts: u64,
  capitals: u64,    // the first byte of each capital letter
  lower_case: u64,  // the first byte of each lower-case letter
  parentheses: u64,
  newlines: u64,
  char_starts: u64,

  // The byte after each word that has a capital past its first letter. Every acronym has one, and
  // few other words do.
  candidate_ends: u64,

  lines_before: Size,
  chars_before: Size,
}

// The text is valid UTF-8. The last block is padded with at least one zero byte, so every word ends
// inside the index.
pub type Index {
  pub readonly text: [u8],
  pub readonly line_starts: List<Size>,
  blocks: List<Block>,
}

pub fn Index.new(text: Str) -> Index { Index.of_bytes(text.bytes) else panic("a Str is UTF-8") }

// Returns none if the text isn't UTF-8.
pub fn Index.of_bytes(text: [u8]) -> Index? {
  blocks = try classify(text)
  Index { text, line_starts: line_starts_in(blocks), blocks }
}

pub inline fn Index.bytes_of(self, span: Span) -> [u8] { @text[span.start..span.end] }

pub inline fn Index.text_of(self, span: Span) -> Str {
  @bytes_of(span).utf8() else panic("a span starts and ends between characters")
}

pub inline fn Index.position_of(self, at: Size) -> Position {
  block = @blocks[at / block_size]
  line = block.lines_before + (block.newlines & bits_below(at)).count_ones()
  Position { line: line + 1, column: @chars_before(at) - @chars_before(@line_starts[line]) + 1 }
}

inline fn Index.chars_before(self, at: Size) -> Int {
  block = @blocks[at / block_size]
  block.chars_before + (block.char_starts & bits_below(at)).count_ones()
}

// Returns every position whose bit is set, in order.
pub inline fn Index.positions(self, mask: fn(Block) -> u64) -> List<Size> {
  var found = List<Size>()
  add_positions(edit found, @blocks, 0, mask)
  found
}

simd fn line_starts_in(blocks: [Block]) -> List<Size> {
  var starts: List<Size> = [0]
  add_positions(edit starts, blocks, 1, block => block.newlines)
  starts
}

// Adds each position whose bit is set, plus `offset`. No branch could guess which blocks have a bit
// or whether they have two, so this writes spare items and counts only the real ones.
inline fn add_positions(
  edit found: List<Size>,
  blocks: [Block],
  offset: Size,
  mask: fn(Block) -> u64,
) {
  for first in 0..blocks.size by 64 {
    group = blocks[first..min(first + 64, blocks.size)]
    var occupied: u64 = 0, total = 0
    for block in reverse group {
      occupied = (occupied <<% 1) | u64(Int(mask(block) != 0))
      total += mask(block).count_ones()
    }

    var next = found.size
    found.grow_by(total + 1, 0)
    while occupied != 0 {
      number = occupied.trailing_zeros()
      occupied = masks.clear_first_set_bit(occupied)
      start = (first + number) * block_size + offset
      var bits = mask(group[number])
      loop {
        rest = masks.clear_first_set_bit(bits)
        found[next] = start + bits.trailing_zeros()
        found[next + 1] = start + rest.trailing_zeros()
        next += 1 + Int(rest != 0)
        bits = masks.clear_first_set_bit(rest)
        if bits == 0 { break }
      }
    }

    found.truncate(next)
  }
}

pub inline fn Index.has(self, at: Size, mask: fn(Block) -> u64) -> Bool {
  ((mask(@blocks[at / block_size]) >> (at % block_size)) & 1) == 1
}

// Returns the first position in `from..to` whose bit is set, or `to` if there's none.
pub inline fn Index.find(self, from: Size, to: Size, mask: fn(Block) -> u64) -> Size {
  var number = from / block_size
  var bits = mask(@blocks[number]) & ~bits_below(from)
  while bits == 0 {
    number += 1
    if number * block_size >= to { return to }
    bits = mask(@blocks[number])
  }

  min(number * block_size + bits.trailing_zeros(), to)
}

// Returns the last position in `from..to` whose bit is set.
pub inline fn Index.find_last(self, from: Size, to: Size, mask: fn(Block) -> u64) -> Size? {
  var number = to / block_size
  var bits = mask(@blocks[number]) & bits_below(to)
  while bits == 0 {
    if number * block_size <= from { return none }
    number -= 1
    bits = mask(@blocks[number])
  }

  position = number * block_size + bits.bit_width() - 1
  if position >= from { position } else { none }
}

// Counts the bits that are set in a span.
pub inline fn Index.count(self, span: Span, mask: fn(Block) -> u64) -> Int {
  var bits = mask(@blocks[span.start / block_size]) & ~bits_below(span.start), total = 0
  for number in span.start / block_size..span.end / block_size {
    total += bits.count_ones()
    bits = mask(@blocks[number + 1])
  }

  total + (bits & bits_below(span.end)).count_ones()
}

// Returns the first word that starts in `from..to`.
pub inline fn Index.first_word(self, from: Size, to: Size) -> Span? {
  start = @find(from, to, block => block.word_starts)
  if start == to { none } else { @word_from(start) }
}

// Returns the last word that starts in `from..to`.
pub inline fn Index.last_word(self, from: Size, to: Size) -> Span? {
  @word_from(try @find_last(from, to, block => block.word_starts))
}

// Returns the word that ends at a position.
pub inline fn Index.word_to(self, end: Size) -> Span {
  start = @find_last(0, end, block => block.word_starts) else panic("a word ends there")
  Span { start, end }
}

inline fn Index.word_from(self, start: Size) -> Span {
  Span { start, end: @find(start, @text.size, block => ~block.words) }
}

// The bits for the bytes that come before a position, in that position's block.
inline fn bits_below(position: Size) -> u64 { (u64(1) << (position % block_size)) - 1 }

// Returns none if the text isn't UTF-8.
simd fn classify(text: [u8]) -> List<Block>? {
  whole_blocks = text.size / block_size
  var blocks = List<Block>(), carry = Carry {}
  blocks.reserve(whole_blocks + 1)
  for number in 0..whole_blocks {
    at = number * block_size
    blocks.push(try classify_block(text[at..at + block_size], text[at..], edit carry))
  }

  rest = text[whole_blocks * block_size..]
  var padded = [u8(0); block_size]
  padded[..rest.size].copy_from(rest)
  blocks.push(try classify_block(padded, rest, edit carry))
  blocks
}

// What one block passes to the next.
type Carry {
  ended_in_word: u64 = 0,       // 1 if its last byte was part of a word
  ended_in_candidate: u64 = 0,  // 1 if that word has had a capital past its first letter
  spilled: Wide = Wide {},      // the rest of a character that began in it
  lines: Size = 0,
  chars: Size = 0,
}

// `onward` is the text from the start of the block to its own end.
inline fn classify_block(bytes: [u8], onward: [u8], edit carry: Carry) -> Block? {
  require bytes.size == block_size

  var capitals = masks.bitmask_x64(k => bytes[k] -% 'A' < 26)
  var lower_case = masks.bitmask_x64(k => bytes[k] -% 'a' < 26)
  others = masks.bitmask_x64(k => (bytes[k] -% '0' < 10) | (bytes[k] == '&'))
  parentheses = masks.bitmask_x64(k => (bytes[k] | 1) == ')')
  newlines = masks.bitmask_x64(k => bytes[k] == '\n')
  var words = capitals | lower_case | others, char_starts = ~u64(0)

  // Characters outside ASCII are few in most drafts, so they're decoded one at a time.
  outside_ascii = masks.bitmask_x64(k => bytes[k] >= 0x80)
  if outside_ascii != 0 {
    wide = try classify_wide(onward, outside_ascii, edit carry.spilled)
    capitals |= wide.capitals
    lower_case |= wide.lower_case
    words |= wide.words
    char_starts = ~wide.continuations
  }

  word_starts = words & ~((words <<% 1) | replace(edit carry.ended_in_word, words >> 63))

  // Adding any of a word's own bits to it carries into the byte after the word.
  inner_capitals = capitals & ~word_starts
  sum = words +% inner_capitals +% carry.ended_in_candidate
  carry.ended_in_candidate = (inner_capitals | (words & ~sum)) >> 63
  Block {
    words,
    word_starts,
    capitals,
    lower_case,
    parentheses,
    newlines,
    char_starts,
    candidate_ends: sum & ~words,
    lines_before: replace(edit carry.lines, carry.lines + newlines.count_ones()),
    chars_before: replace(edit carry.chars, carry.chars + char_starts.count_ones()),
  }
}

// The masks of a block's characters that are outside ASCII.
data Wide { continuations: u64 = 0, words: u64 = 0, capitals: u64 = 0, lower_case: u64 = 0 }

// Returns none if any of the bytes isn't part of a valid character.
inline fn classify_wide(onward: [u8], outside_ascii: u64, edit spilled: Wide) -> Wide? {
  var wide = replace(edit spilled, Wide {})
  var rest = outside_ascii & ~wide.continuations
  while rest != 0 {
    k = rest.trailing_zeros()

    // Curly quotes and dashes are the commonest by far. They're in U+2000 to U+203F.
    if ((onward.le32(k) else 0) & 0xc0_ffff) == 0x80_80e2 and k <= block_size - 3 {
      wide.continuations |= u64(0b110) << k
      rest &= ~(u64(0b111) << k)
      continue
    }

    (char, size) = try onward.decode_char(k)
    char_bits = (u64(1) << size) - 1
    rest &= ~(char_bits <<% k)
    wide.continuations |= (char_bits - 1) <<% k
    if k + size > block_size { spilled.continuations = char_bits >> (block_size - k) }
    match unicode.category(char) {
      :uppercase_letter => wide.capitals |= u64(1) << k
      :lowercase_letter => wide.lower_case |= u64(1) << k
      else => if char is not '\u{300}'..='\u{36f}' { continue }  // Accents stay in their word.
    }

    wide.words |= char_bits <<% k
    if k + size > block_size { spilled.words = spilled.continuations }
  }

  wide
}
