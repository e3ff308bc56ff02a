// Remembers the phrases that have defined each acronym. Drafts are assembled from old material, so
// most definitions repeat one, and comparing bytes is much faster than matching letters again.

part proofs/memory

// The limits only decide what's remembered. Any other phrase is matched each time it comes.
const most_bytes_per_acronym = 512

// Where a phrase stands: before the acronym's parentheses, or in parentheses after it.
pub table Side | bit: u8 {
  leading      | 1
  following    | 2
}

pub type Memory { by_acronym: List<Remembered> = [] }

// One acronym's phrases are in one list, so that they can be fetched together. A phrase has its
// wording's number in four bytes, a byte for its sides and one for its size, and then its text.
type Remembered { bytes: List<u8> = [], added: ProofOnly<List<Phrase>> = proof_only([]) }
  claim has_only(@bytes, @added)

const sides_at = 4
const size_at = 5
const header_size = 6

// What one call of `add` was given.
pub spec data Phrase { side: Side, text: List<u8>, wording: Int }

// The phrases that have been added for an acronym. Its bytes hold some of them, and no others.
pub spec fn Memory.added(self, acronym: Int) -> [Phrase] {
  if 0 <= acronym < @by_acronym.size { @by_acronym[acronym].added } else { [] }
}

pub fn Memory.new() -> Memory {
  claim every acronym: Size { result.added(acronym) == [] }

  Memory {}
}

pub fn Memory.add(edit self, acronym: Size, side: Side, phrase: [u8], wording: Size) {
  claim every other: Size {
    @added(other) == (old self).added(other)
      or (other == acronym
        and @added(other) == (old self).added(other) + [Phrase { side, text: phrase, wording }])
  }

  (some(number), some(size)) = (u32.of(wording), u8.of(phrase.size)) else return
  @by_acronym.grow_to(acronym + 1, Remembered {})
  @by_acronym[acronym].add(side, phrase, size, number)
}

fn Remembered.add(edit self, side: Side, phrase: [u8], size: u8, wording: u32) {
  proved require size == phrase.size
  claim @added == old @added + [Phrase { side, text: phrase, wording }]

  spec before = @bytes
  spec added = @added + [Phrase { side, text: phrase, wording }]
  proof more_may_be_added(before, @added, added)
  if @find((_, text) => text == phrase) is some(at) and @bytes.load_le32(at) == wording {
    @bytes[at + sides_at] |= side.bit
    proof side_may_be_added(before[at..], @bytes[at..], side, added)
    proof both_halves_have_only(@bytes[..at], @bytes[at..], added)
  } else if @bytes.size + header_size + phrase.size <= most_bytes_per_acronym {
    @bytes.reserve_exact(header_size + phrase.size)
    @bytes.put_le32(wording)
    @bytes.extend([side.bit, size])
    @bytes.extend(phrase)
    spec record = @bytes[before.size..]
    prove text_of(record) == phrase
      and record.load_le32(0) == wording
      and record[sides_at] == side.bit
    prove has_only(record[record.size..], added) and has_only(record, added)
  }

  @added = proof_only(added)
}

// Returns the wording of the first of an acronym's phrases that fits.
pub inline fn Memory.find(self, acronym: Size, side: Side, fits: fn([u8]) -> Bool) -> Size? {
  claim if result is some(wording) {
    any phrase in @added(acronym) {
      phrase.side == side
        and phrase.wording == wording
        and phrase.text.size < 256
        and fits(phrase.text)
    }
  }

  known = try @by_acronym.get(acronym)
  at = try known.find((sides, text) => (sides & side.bit) != 0 and fits(text))
  prove is_added(known.bytes[at..], side, known.added)
  prove known.bytes[at..].load_le32(0) == known.bytes.load_le32(at)
  Int(known.bytes.load_le32(at))
}

// Returns where the first phrase starts whose sides and text pass a test.
inline fn Remembered.find(self, test: fn(u8, [u8]) -> Bool) -> Size? {
  claim if result is some(at) {
    at < @bytes.size
      and has_only(@bytes[..at], @added)
      and has_only(@bytes[at..], @added)
      and has_record(@bytes[at..])
      and test(@bytes[at + sides_at], text_of(@bytes[at..]))
  }

  var at: Size = 0
  while at < @bytes.size {
    // `at` is always between two records.
    invariant at <= @bytes.size
      and has_only(@bytes[..at], @added)
      and has_only(@bytes[at..], @added)

    end = at + header_size + Int(@bytes[at + size_at])
    if test(@bytes[at + sides_at], @bytes[at + header_size..end]) { return at }
    proof record_may_be_passed(@bytes, at, end, @added)
    at = end
  }

  none
}

// Reaching an acronym's phrases takes two fetches from memory. These start the first and the
// second.
pub inline fn Memory.prefetch_list(self, acronym: Size) { @by_acronym.prefetch(acronym) }

pub inline fn Memory.prefetch_text(self, acronym: Size) {
  if @by_acronym.get(acronym) is some(known) {
    known.bytes.prefetch(0)
    known.bytes.prefetch(min(known.bytes.size - 1, 64))
  }
}
