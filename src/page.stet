// Builds text from millions of short pieces. Each piece is copied in whole steps, which may run
// past its end, since that's much faster than copying an exact number of bytes.
import ./index { Span }

const step = 32

// The pieces that a page can copy. There's always a spare step after the last.
pub type Snippets { bytes: List<u8> = List.filled(step, 0) }
  claim @bytes.size >= step

pub spec fn Snippets.has(self, snippet: Span, text: [u8]) -> Bool {
  snippet.start <= snippet.end <= @bytes.size - step and @bytes[snippet.start..snippet.end] == text
}

// Whether every earlier snippet is still there.
pub spec fn Snippets.extends(self, earlier: Snippets) -> Bool {
  earlier.bytes.size <= @bytes.size
    and earlier.bytes[..earlier.bytes.size - step] == @bytes[..earlier.bytes.size - step]
}

pub fn Snippets.new() -> Snippets { Snippets {} }

pub fn Snippets.add(edit self, text: Str) -> Span {
  claim @has(result, text) and @extends(old self)

  start = @bytes.size - step
  @bytes.truncate(start)
  @bytes.extend(text)
  @bytes.grow_by(step, 0)
  Span { start, end: start + text.size }
}

pub inline fn Snippets.prefetch(self, snippet: Span) {
  @bytes.prefetch(snippet.start)
  @bytes.prefetch(snippet.start + 64)
}

pub type Page { pub readonly bytes: List<u8> }
  // Nothing that's been added is ever lost.
  claim every method { (old @bytes).is_prefix_of(@bytes) }

pub fn Page.new(expected_size: Size) -> Page {
  var bytes = List<u8>()
  bytes.reserve_exact(expected_size)
  Page { bytes }
}

pub inline fn Page.add(edit self, text: Str) {
  claim @bytes == old @bytes + text.bytes

  @bytes.extend(text)
}

// Adds the first `size` bytes of a text.
pub inline fn Page.add_first(edit self, text: [u8], size: Size) {
  end = @bytes.size + size
  @bytes.extend(text)
  @bytes.truncate(end)
}

pub inline fn Page.add_snippet(edit self, snippets: Snippets, snippet: Span) {
  require snippet.start <= snippet.end
  claim every text: List<u8> {
    if snippets.has(snippet, text) { @bytes == old @bytes + text }
  }

  end = @bytes.size + snippet.end - snippet.start
  var from = snippet.start
  loop {
    @bytes.extend(snippets.bytes[from..][..step])
    from += step
    if from >= snippet.end { break }
  }

  @bytes.truncate(end)
}

// Each number's digits, with the first in the lowest byte.
const small_numbers: List<u32> =
  List.filled_by(10_000, number => u32("{number}".bytes.load_le64_padded()))

pub inline fn Page.add_number(edit self, number: Size) {
  digits = small_numbers.get(number) else return @add("{number}")
  @add_first(digits.le_bytes(), (digits.bit_width() + 7) / 8)
}
