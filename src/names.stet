// Numbers the acronyms that one core meets, in that order.
import hint
import ./acronyms
import ./index { Index, Span }

const slot_bits = 15

pub type Names {
  pub readonly numbers: Map<Text, ()> = Map(),

  // A cache in front of `numbers`, for names of up to eight bytes. Each name's key is its bytes as
  // one number, or 0 if it's longer. A slot has the number of the last name that hashed to it.
  keys: List<u64> = [],
  slots: List<u32> = List.filled(1 << slot_bits, 0),
}

pub fn Names.new() -> Names { Names {} }

// Returns the number of the acronym that a word stands for, or none if it isn't one. The word has
// to have at least two bytes.
pub inline fn Names.number_of(edit self, index: Index, word: Span) -> Size? {
  size = word.end - word.start - Int(acronyms.is_plural(index, word))
  if size > 8 { return @look_up(index, word, 0) }

  bytes = index.text.le64(word.start) else index.text[word.start..].load_le64_padded()
  key = bytes <<% (64 - 8 * size)
  number = Int(@slots[slot_of(key)])
  if @keys.get(number) == key { number } else { @look_up(index, word, key) }
}

inline fn slot_of(key: u64) -> Size {
  Int(((key ^ (key >> 32)) *% 0x9e37_79b9_7f4a_7c15) >> (64 - slot_bits))
}

fn Names.look_up(edit self, index: Index, word: Span, key: u64) -> Size? {
  hint.no_inline()
  number = @numbers.position_or_insert(try acronyms.name_of(index, word), ())
  if number == @keys.size { @keys.push(key) }
  if u32.of(number) is some(small) { @slots[slot_of(key)] = small }
  number
}
