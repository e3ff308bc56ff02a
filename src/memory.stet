// Remembers the phrases that have defined each acronym. Drafts are assembled from old material, so
// most definitions repeat one, and comparing bytes is much faster than matching letters again.

// The limits only decide what's remembered. Any other phrase is matched each time it comes.
const most_bytes_per_acronym = 1024

// Each acronym's phrases are in one list. A phrase is its wording's number in four bytes, its size
// in one, and then its bytes.
pub type Phrases { by_acronym: List<List<u8>> = [] }

const header_size = 5

pub fn Phrases.new() -> Phrases { Phrases {} }

pub fn Phrases.add(edit self, acronym: Size, phrase: [u8], wording: Size) {
  (some(number), some(size)) = (u32.of(wording), u8.of(phrase.size)) else return
  @by_acronym.grow_to(acronym + 1, [])
  edit known = @by_acronym[acronym]
  if known.size + header_size + phrase.size > most_bytes_per_acronym { return }

  known.reserve_exact(header_size + phrase.size)
  known.put_le32(number)
  known.push(size)
  known.extend(phrase)
}

// Returns the wording of the first of an acronym's phrases that fits.
pub inline fn Phrases.find(self, acronym: Size, fits: fn([u8]) -> Bool) -> Size? {
  var rest = (try @by_acronym.get(acronym))[..]
  while not rest.is_empty() {
    end = header_size + Int(rest[4])
    if fits(rest[header_size..end]) { return Int(rest.load_le32(0)) }
    rest = rest[end..]
  }

  none
}

pub inline fn Phrases.prefetch(self, acronym: Size) {
  if @by_acronym.get(acronym) is some(known) { known.prefetch(0) }
}
