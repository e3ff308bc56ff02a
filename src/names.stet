// Numbers the acronyms that one core meets, in that order.
import ./acronyms
import ./index { Index, Span }

pub type Names {
  pub readonly numbers: Map<Text, ()> = Map(),

  // Each name's key, by number.
  keys: List<u64> = [],

  // A hash table in front of `numbers`, which is small enough to stay in a cache while the drafts
  // stream through. A slot has a number plus 1, or 0 if it's free.
  slots: List<u32> = List.filled(64, 0),
}

// A name that finds no free slot this near its own is left to `numbers`, so no input can be slow.
const most_probes = 8

pub fn Names.new() -> Names { Names {} }

// A word with a capital past its first letter, and its number if it's an acronym.
pub data Candidate { word: Span, key: u64, acronym: Size? = none }

// Returns a text's candidates in order, and numbers any new acronyms among them.
pub simd fn Names.candidates_in(edit self, index: Index) -> List<Candidate> {
  var candidates = index.candidate_end_list.map(end => {
    word = index.word_to(end)
    key = key_of(index, word)
    @slots.prefetch(@slot_of(key, 0))
    Candidate { word, key }
  })

  for edit candidate in candidates {
    candidate.acronym = @number_of(index, candidate.word, candidate.key)
  }

  candidates
}

// Returns the bytes of the name that a word would stand for as one number, or 0 if there are more
// than eight. The word has to have at least two bytes.
inline fn key_of(index: Index, word: Span) -> u64 {
  size = word.end - word.start - Int(acronyms.is_plural(index, word))
  if size > 8 { return 0 }

  bytes = index.text.le64(word.start) else index.text[word.start..].load_le64_padded()
  bytes <<% (64 - 8 * size)
}

// Returns the number of the acronym that a word stands for, or none if it isn't one.
inline fn Names.number_of(edit self, index: Index, word: Span, key: u64) -> Size? {
  for probe in 0..most_probes {
    slot = Int(@slots[@slot_of(key, probe)])
    if slot == 0 { break }
    if @keys[slot - 1] == key { return slot - 1 }
  }

  @look_up(index, word, key)
}

inline fn Names.slot_of(self, key: u64, probe: Size) -> Size {
  hash = ((key ^ (key >> 32)) *% 0x9e37_79b9_7f4a_7c15) >> 32
  (Int(hash) + probe) & (@slots.size - 1)
}

fn Names.look_up(edit self, index: Index, word: Span, key: u64) -> Size? {
  number = @numbers.position_or_insert(try acronyms.name_of(index, word), ())
  if number < @keys.size { return number }

  @keys.push(key)
  if 4 * @keys.size <= @slots.size {
    @give_slot(number)
  } else {
    @slots = List.filled(2 * @slots.size, 0)
    for known in 0..@keys.size { @give_slot(known) }
  }

  number
}

fn Names.give_slot(edit self, number: Size) {
  key = @keys[number]
  value = u32.of(number + 1) else return
  if key == 0 { return }
  for probe in 0..most_probes {
    edit slot = @slots[@slot_of(key, probe)]
    if slot == 0 {
      slot = value
      return
    }
  }
}
