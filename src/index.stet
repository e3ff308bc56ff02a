// A bitmap index of a text. One vector pass classifies 64 bytes at a time, and later steps find
// words, capitals, parentheses and lines by searching the bits instead of the bytes.
import masks
import unicode
import ./bitmaps { Bitmap, block_size, group_size }

// The bytes of a text from `start` up to, but not including, `end`.
pub data Span { start: Size, end: Size }

// Both count from 1, and columns count characters.
pub data Position { line: Size, column: Size }

Position is Ordered

// The bitmaps go on past the text by at least one zero bit, so every word ends inside them.
pub type Index {
  pub readonly text: List<u8> = [],  // It's valid UTF-8.

  pub readonly words: Bitmap = Bitmap {},  // every byte of a word
  pub readonly word_starts: Bitmap = Bitmap {},
  pub readonly capitals: Bitmap = Bitmap {},    // the first byte of each capital letter
  pub readonly lower_case: Bitmap = Bitmap {},  // the first byte of each lower-case letter
  parentheses: Bitmap = Bitmap {},
  newlines: Bitmap = Bitmap {},
  continuations: Bitmap = Bitmap {},  // every byte of a character but its first

  // The byte after each word that has a capital past its first letter. Every acronym has one, and
  // few other words do. A word that fills a whole block may be left out.
  pub readonly candidate_ends: Bitmap = Bitmap {},

  // The same as lists, in order.
  pub readonly line_starts: List<Size> = [],
  pub readonly parenthesis_list: List<Size> = [],
  pub readonly candidate_end_list: List<Size> = [],

  before_blocks: List<Before> = [],
}

// How many of each the text has before some block.
data Before { newlines: Size = 0, continuations: Size = 0, candidates: Size = 0 }

pub fn Index.new(text: Str) -> Index {
  var index = Index {}
  if not index.load(copy text.bytes) { panic("a Str is valid UTF-8") }
  index
}

// Indexes another text in the same memory. If that isn't UTF-8, it returns false and is left empty.
pub simd fn Index.load(edit self, take text: List<u8>) -> Bool {
  @text = text
  @classify_ascii()
  is_valid = @classify_wide()
  if not is_valid {
    @text = []
    @classify_ascii()
  }

  @find_words()
  @count_before_blocks()

  @line_starts.clear()
  @line_starts.push(0)
  @newlines.add_positions(edit @line_starts, offset: 1)
  @parenthesis_list.clear()
  @parentheses.add_positions(edit @parenthesis_list)
  @candidate_end_list.clear()
  @candidate_ends.add_positions(edit @candidate_end_list)
  is_valid
}

pub inline fn Index.bytes_of(self, span: Span) -> [u8] { @text[span.start..span.end] }

pub inline fn Index.text_of(self, span: Span) -> Str {
  @bytes_of(span).utf8() else panic("a span starts and ends between characters")
}

pub inline fn Index.position_of(self, at: Size) -> Position {
  line = @before_blocks[at / block_size].newlines + @newlines.count_in_block_before(at)
  Position { line: line + 1, column: @chars_before(at) - @chars_before(@line_starts[line]) + 1 }
}

inline fn Index.chars_before(self, at: Size) -> Int {
  at - @before_blocks[at / block_size].continuations - @continuations.count_in_block_before(at)
}

// Returns how many candidates end before a position.
pub inline fn Index.candidates_before(self, at: Size) -> Size {
  @before_blocks[at / block_size].candidates + @candidate_ends.count_in_block_before(at)
}

// Returns the first word that starts in `from..to`.
pub inline fn Index.first_word(self, from: Size, to: Size) -> Span? {
  start = @word_starts.find(from, to)
  if start == to { none } else { @word_from(start) }
}

// Returns the last word that starts in `from..to`.
pub inline fn Index.last_word(self, from: Size, to: Size) -> Span? {
  @word_from(try @word_starts.find_last(from, to))
}

// Returns the word that ends at a position.
pub inline fn Index.word_to(self, end: Size) -> Span {
  Span { start: @word_starts.find_last(0, end) else panic("a word ends there"), end }
}

inline fn Index.word_from(self, start: Size) -> Span {
  Span { start, end: @words.find(start, @text.size, is_set: false) }
}

inline fn Index.block_count(self) -> Size { @text.size / block_size + 1 }

// It marks every byte outside ASCII as a continuation, for `classify_wide` to look at.
simd fn Index.classify_ascii(edit self) {
  count = @block_count()
  @words.resize(count)
  @capitals.resize(count)
  @lower_case.resize(count)
  @parentheses.resize(count)
  @newlines.resize(count)
  @continuations.resize(count)

  edit words = @words.masks[..count]
  edit capitals = @capitals.masks[..count]
  edit lower_case = @lower_case.masks[..count]
  edit parentheses = @parentheses.masks[..count]
  edit newlines = @newlines.masks[..count]
  edit outside_ascii = @continuations.masks[..count]

  rest = @text[(count - 1) * block_size..]
  var padded = [u8(0); block_size]
  padded[..rest.size].copy_from(rest)
  each_block(@text, padded, (number, bytes) => {
    upper = masks.bitmask_x64(k => bytes[k] -% 'A' < 26)
    lower = masks.bitmask_x64(k => bytes[k] -% 'a' < 26)
    digits = masks.bitmask_x64(k => bytes[k] -% '0' < 10)
    words[number] = upper | lower | digits | masks.bitmask_x64(k => bytes[k] == '&')
    capitals[number] = upper
    lower_case[number] = lower
    parentheses[number] = masks.bitmask_x64(k => (bytes[k] | 1) == ')')
    newlines[number] = masks.bitmask_x64(k => bytes[k] == '\n')
    outside_ascii[number] = masks.bitmask_x64(k => bytes[k] >= 0x80)
  })
}

// Calls `visit` with each whole block of a text, and then with `last`.
inline fn each_block(text: [u8], last: [u8; block_size], visit: fn(Size, [u8])) {
  whole_blocks = text.size / block_size
  for number in 0..whole_blocks { visit(number, text[number * block_size..][..block_size]) }
  visit(whole_blocks, last)
}

// Decodes the characters outside ASCII one at a time, since most drafts have few. Returns false if
// any byte isn't part of a valid one.
simd fn Index.classify_wide(edit self) -> Bool {
  var spilled: u64 = 0  // the bytes of a character that began in the block before
  for first in 0..@continuations.masks.size by group_size {
    var occupied = @continuations.occupied(first)
    while occupied != 0 {
      number = first + occupied.trailing_zeros()
      occupied = masks.clear_first_set_bit(occupied)
      var rest = @continuations.masks[number] & ~replace(edit spilled, 0), starts: u64 = 0
      while rest != 0 {
        k = rest.trailing_zeros()
        size = @classify_char(number * block_size + k) else return false
        char_bits = (u64(1) << size) - 1
        starts |= u64(1) << k
        rest &= ~(char_bits <<% k)
        spilled = (char_bits >> 1) >> (63 - k)
      }

      @continuations.masks[number] &= ~starts
    }
  }

  true
}

// Returns the character's size, or none if it isn't valid.
inline fn Index.classify_char(edit self, at: Size) -> Size? {
  // Curly quotes and dashes are the commonest by far. They're in U+2000 to U+203F, with no letters.
  if ((@text.le32(at) else 0) & 0xc0_ffff) == 0x80_80e2 { return 3 }

  (char, size) = try @text.decode_char(at)
  match unicode.category(char) {
    :uppercase_letter => @capitals.set(at, 1)
    :lowercase_letter => @lower_case.set(at, 1)
    else => if char is not '\u{300}'..='\u{36f}' { return size }  // Accents stay in their word.
  }

  @words.set(at, size)
  size
}

// Fills `word_starts` and `candidate_ends`. Each mask needs only the two before it, so these loops
// run in vectors.
simd fn Index.find_words(edit self) {
  count = @block_count()
  @word_starts.resize(count)
  @candidate_ends.resize(count)
  (words, capitals) = (@words.masks[..count], @capitals.masks[..count])
  edit starts = @word_starts.masks[..count]
  edit ends = @candidate_ends.masks[..count]

  starts[0] = words[0] & ~(words[0] <<% 1)
  for k in 1..count {
    starts[k] = words[k] & ~((words[k] <<% 1) | (words[k - 1] >> 63))
  }

  // Adding any of a word's own bits to it carries into the byte after the word.
  ends[0] = (words[0] +% (capitals[0] & ~starts[0])) & ~words[0]
  for k in 1..count {
    inner_before = capitals[k - 1] & ~starts[k - 1]
    carry = (inner_before | (words[k - 1] & ~(words[k - 1] +% inner_before))) >> 63
    ends[k] = (words[k] +% (capitals[k] & ~starts[k]) +% carry) & ~words[k]
  }
}

simd fn Index.count_before_blocks(edit self) {
  count = @block_count()
  @before_blocks.grow_to(count, Before {})
  (newlines, continuations) = (@newlines.masks[..count], @continuations.masks[..count])
  candidate_ends = @candidate_ends.masks[..count]
  var total = Before {}
  for k, edit before in @before_blocks[..count] {
    before = total
    total.newlines += newlines[k].count_ones()
    total.continuations += continuations[k].count_ones()
    total.candidates += candidate_ends[k].count_ones()
  }
}
