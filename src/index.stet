// A bitmap index of a text. One vector pass classifies 64 bytes at a time, and later steps find
// words, capitals, parentheses and lines by searching the bits instead of the bytes.
import masks
import unicode

const block_size = 64

// The bytes of a text from `start` up to, but not including, `end`.
pub data Span { start: Size, end: Size }

// Each mask has one bit for each byte of a block, and the first byte has the lowest bit.
pub data Block {
  words: u64,  // every byte of a word
  word_starts: u64,
  capitals: u64,    // the first byte of each capital letter
  lower_case: u64,  // the first byte of each lower-case letter
  parentheses: u64,
  newlines: u64,
}

// The last block is padded with at least one zero byte, so every word ends inside the index.
pub type Index { pub readonly text: Str, blocks: List<Block> }

pub fn Index.new(text: Str) -> Index { Index { text, blocks: classify(text.bytes) } }

pub inline fn Index.text_of(self, span: Span) -> Str { @text[span.start..span.end] }

// Returns the first position in `from..to` whose bit is set, or `to` if there's none.
pub inline fn Index.find(self, from: Size, to: Size, mask: fn(Block) -> u64) -> Size {
  var number = from / block_size
  var bits = mask(@blocks[number]) & ~bits_below(from)
  while bits == 0 {
    number += 1
    if number * block_size >= to { return to }
    bits = mask(@blocks[number])
  }

  min(number * block_size + bits.trailing_zeros(), to)
}

// Returns the last position in `from..to` whose bit is set.
pub inline fn Index.find_last(self, from: Size, to: Size, mask: fn(Block) -> u64) -> Size? {
  var number = to / block_size
  var bits = mask(@blocks[number]) & bits_below(to)
  while bits == 0 {
    if number * block_size <= from { return none }
    number -= 1
    bits = mask(@blocks[number])
  }

  position = number * block_size + bits.bit_width() - 1
  if position >= from { position } else { none }
}

// Counts the bits that are set in a span.
pub inline fn Index.count(self, span: Span, mask: fn(Block) -> u64) -> Int {
  var bits = mask(@blocks[span.start / block_size]) & ~bits_below(span.start), total = 0
  for number in span.start / block_size..span.end / block_size {
    total += bits.count_ones()
    bits = mask(@blocks[number + 1])
  }

  total + (bits & bits_below(span.end)).count_ones()
}

// Returns the first word that starts in `from..to`.
pub inline fn Index.first_word(self, from: Size, to: Size) -> Span? {
  start = @find(from, to, block => block.word_starts)
  if start == to { none } else { @word_from(start) }
}

// Returns the last word that starts in `from..to`.
pub inline fn Index.last_word(self, from: Size, to: Size) -> Span? {
  @word_from(try @find_last(from, to, block => block.word_starts))
}

inline fn Index.word_from(self, start: Size) -> Span {
  Span { start, end: @find(start, @text.size, block => ~block.words) }
}

// The bits for the bytes that come before a position, in that position's block.
inline fn bits_below(position: Size) -> u64 { (u64(1) << (position % block_size)) - 1 }

simd fn classify(text: [u8]) -> List<Block> {
  whole_blocks = text.size / block_size
  var blocks = List<Block>(), carry = Carry {}
  blocks.reserve(whole_blocks + 1)
  for number in 0..whole_blocks {
    at = number * block_size
    blocks.push(classify_block(text[at..at + block_size], text[at..], edit carry))
  }

  rest = text[whole_blocks * block_size..]
  var padded = [u8(0); block_size]
  padded[..rest.size].copy_from(rest)
  blocks.push(classify_block(padded, rest, edit carry))
  blocks
}

// What one block passes to the next.
type Carry {
  ended_in_word: u64 = 0,  // 1 if its last byte was part of a word
  spilled_bytes: u64 = 0,  // the word bits of a letter that began in it and ends in the next
}

// `onward` is the text from the start of the block to its own end.
inline fn classify_block(bytes: [u8], onward: [u8], edit carry: Carry) -> Block {
  require bytes.size == block_size

  var capitals = masks.bitmask_x64(k => bytes[k] -% 'A' < 26)
  var lower_case = masks.bitmask_x64(k => bytes[k] -% 'a' < 26)
  others = masks.bitmask_x64(k => (bytes[k] -% '0' < 10) | (bytes[k] == '&'))
  var words = capitals | lower_case | others | replace(edit carry.spilled_bytes, 0)

  // Characters outside ASCII are few in most drafts, so they're decoded one at a time.
  var lead_bytes = masks.bitmask_x64(k => bytes[k] >= 0xc0)
  while lead_bytes != 0 {
    k = lead_bytes.trailing_zeros()
    lead_bytes = masks.clear_first_set_bit(lead_bytes)
    (char, size) = onward.decode_char(k) else panic("a Str is valid UTF-8")
    match unicode.category(char) {
      :uppercase_letter => capitals |= u64(1) << k
      :lowercase_letter => lower_case |= u64(1) << k
      else => if char is not '\u{300}'..='\u{36f}' { continue }  // Accents stay in their word.
    }

    char_bits = (u64(1) << size) - 1
    words |= char_bits <<% k
    if k + size > block_size { carry.spilled_bytes = char_bits >> (block_size - k) }
  }

  after_word = (words <<% 1) | replace(edit carry.ended_in_word, words >> 63)
  Block {
    words,
    word_starts: words & ~after_word,
    capitals,
    lower_case,
    parentheses: masks.bitmask_x64(k => (bytes[k] == '(') | (bytes[k] == ')')),
    newlines: masks.bitmask_x64(k => bytes[k] == '\n'),
  }
}
