// Numbers the acronyms that one core meets, in that order.
import ./acronyms
import ./index { Index, Span }

part proofs/names

pub type Names {
  pub readonly numbers: Map<Text, ()> = Map(),

  // Each name's key, by number.
  keys: List<u64> = [],

  // A hash table in front of `numbers`, which is small enough to stay in a cache while the drafts
  // stream through. A slot has a number plus 1, or 0 if it's free.
  slots: List<u32> = List.filled(64, 0),
}
  claim @keys.size == @numbers.size
  claim every number, key in @keys { is_key_of(key, @numbers.key_at(number)) }
  claim are_slots_for(@slots, @keys)

// Whether a word has the number of its own name, or has none and is no acronym.
pub spec fn Names.is_number_of(self, number: Size?, index: Index, word: Span) -> Bool {
  match number {
    some(known) =>
      known < @numbers.size and acronyms.is_name_of(@numbers.key_at(known), index, word)
    none => acronyms.name_of(index, word) is none
  }
}

// Whether every name that had a number still has it.
pub spec fn Names.extends(self, earlier: Names) -> Bool {
  earlier.numbers.size <= @numbers.size and every number in 0..earlier.numbers.size {
    @numbers.key_at(number) == earlier.numbers.key_at(number)
  }
}

// A name that finds no free slot this near its own is left to `numbers`, so no input can be slow.
const most_probes = 8

pub fn Names.new() -> Names { Names {} }

// A word with a capital past its first letter, and its number if it's an acronym.
pub data Candidate { word: Span, key: u64, acronym: Size? = none }

// Returns a text's candidates in order, and numbers any new acronyms among them.
pub simd fn Names.candidates_in(edit self, index: Index) -> List<Candidate> {
  claim @extends(old self) and result.size == index.candidate_end_list.size
  claim every k, candidate in result {
    candidate.word.end == index.candidate_end_list[k]
      and @is_number_of(candidate.acronym, index, candidate.word)
  }

  var candidates = index.candidate_end_list.map(end => {
    word = index.word_to(end)
    key = key_of(index, word)
    @slots.prefetch(@slot_of(key, 0))
    Candidate { word, key }
  })

  for edit candidate in candidates {
    candidate.acronym = @number_of(index, candidate.word, candidate.key)
  }

  candidates
}

// Returns the bytes of the name that a word would stand for as one number, or 0 if there are more
// than eight.
inline fn key_of(index: Index, word: Span) -> u64 {
  require word.end - word.start >= 2
  require index.text[word.start] != 0  // Otherwise its key would be a shorter name's too.
  claim is_key_for(result, index, word)

  size = word.end - word.start - Int(acronyms.is_plural(index, word))
  if size > 8 { return 0 }

  bytes = index.text.le64(word.start) else index.text[word.start..].load_le64_padded()
  prove every k in 0..size { byte_of(bytes, k) == index.text[word.start + k] }
  proof shift_moves_bytes(bytes, size)
  bytes <<% (64 - 8 * size)
}

// Returns the number of the acronym that a word stands for, or none if it isn't one.
inline fn Names.number_of(edit self, index: Index, word: Span, key: u64) -> Size? {
  proved require is_key_for(key, index, word)
  claim @extends(old self) and @is_number_of(result, index, word)

  for probe in 0..most_probes {
    slot = Int(@slots[@slot_of(key, probe)])
    if slot == 0 { break }
    if @keys[slot - 1] == key { return slot - 1 }
  }

  @look_up(index, word, key)
}

inline fn Names.slot_of(self, key: u64, probe: Size) -> Size {
  hash = ((key ^ (key >> 32)) *% 0x9e37_79b9_7f4a_7c15) >> 32
  (Int(hash) + probe) & (@slots.size - 1)
}

fn Names.look_up(edit self, index: Index, word: Span, key: u64) -> Size? {
  proved require is_key_for(key, index, word)
  claim @extends(old self) and @is_number_of(result, index, word)

  number = @numbers.position_or_insert(try acronyms.name_of(index, word), ())
  if number < @keys.size { return number }

  @keys.push(key)
  if 4 * @keys.size <= @slots.size {
    @give_slot(number)
  } else {
    @slots = List.filled(2 * @slots.size, 0)
    for known in 0..@keys.size { @give_slot(known) }
  }

  number
}

fn Names.give_slot(edit self, number: Size) {
  claim identical(@numbers, old @numbers) and @keys == old @keys

  key = @keys[number]
  value = u32.of(number + 1) else return
  if key == 0 { return }
  for probe in 0..most_probes {
    edit slot = @slots[@slot_of(key, probe)]
    if slot == 0 {
      slot = value
      return
    }
  }
}
