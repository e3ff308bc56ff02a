// Remembers the phrases that have defined each acronym. Drafts are assembled from old material, so
// most definitions repeat one, and comparing bytes is much faster than matching letters again.

// The limits only decide what's remembered. Any other phrase is matched each time it comes.
const most_bytes_per_acronym = 512

// Where a phrase stands: before the acronym's parentheses, or in parentheses after it.
pub table Side | bit: u8 {
  leading      | 1
  following    | 2
}

// Each acronym's phrases are in one list, so that they can be fetched together. A phrase has its
// wording's number in four bytes, a byte for its sides and one for its size, and then its text.
pub type Phrases { by_acronym: List<List<u8>> = [] }

const sides_at = 4
const size_at = 5
const header_size = 6

pub fn Phrases.new() -> Phrases { Phrases {} }

pub fn Phrases.add(edit self, acronym: Size, side: Side, phrase: [u8], wording: Size) {
  (some(number), some(size)) = (u32.of(wording), u8.of(phrase.size)) else return
  @by_acronym.grow_to(acronym + 1, [])
  edit known = @by_acronym[acronym]
  if find_in(known, (_, text) => text == phrase) is some(at) and known.load_le32(at) == number {
    known[at + sides_at] |= side.bit
  } else if known.size + header_size + phrase.size <= most_bytes_per_acronym {
    known.reserve_exact(header_size + phrase.size)
    known.put_le32(number)
    known.extend([side.bit, size])
    known.extend(phrase)
  }
}

// Returns the wording of the first of an acronym's phrases that fits.
pub inline fn Phrases.find(self, acronym: Size, side: Side, fits: fn([u8]) -> Bool) -> Size? {
  known = try @by_acronym.get(acronym)
  at = try find_in(known, (sides, text) => (sides & side.bit) != 0 and fits(text))
  Int(known.load_le32(at))
}

// Returns where the first phrase starts whose sides and text pass a test.
inline fn find_in(known: [u8], test: fn(u8, [u8]) -> Bool) -> Size? {
  var at: Size = 0
  while at < known.size {
    end = at + header_size + Int(known[at + size_at])
    if test(known[at + sides_at], known[at + header_size..end]) { return at }
    at = end
  }

  none
}

// Reaching an acronym's phrases takes two fetches from memory. These start the first and the
// second.
pub inline fn Phrases.prefetch_list(self, acronym: Size) { @by_acronym.prefetch(acronym) }

pub inline fn Phrases.prefetch_text(self, acronym: Size) {
  if @by_acronym.get(acronym) is some(known) {
    known.prefetch(0)
    known.prefetch(min(known.size - 1, 64))
  }
}
