// What the bytes of an acronym's phrases hold.
part of memory

// Whether the bytes are whole records, each of a phrase that was added.
spec fn has_only(bytes: [u8], added: [Phrase]) -> Bool {
  decreases bytes.size

  bytes.size == 0
    or (has_record(bytes)
      and is_added(bytes, :leading, added)
      and is_added(bytes, :following, added)
      and has_only(bytes[header_size + bytes[size_at]..], added))
}

spec fn has_record(bytes: [u8]) -> Bool {
  bytes.size >= header_size and bytes.size >= header_size + bytes[size_at]
}

spec fn text_of(record: [u8]) -> [u8] {
  require has_record(record)

  record[header_size..header_size + record[size_at]]
}

// Whether a record's phrase was added for a side, if it's marked for that side.
spec fn is_added(record: [u8], side: Side, added: [Phrase]) -> Bool {
  require has_record(record)

  (record[sides_at] & side.bit) == 0
    or added.has(Phrase { side, text: text_of(record), wording: record.load_le32(0) })
}

proof fn more_may_be_added(bytes: [u8], added: [Phrase], more: [Phrase]) {
  require has_only(bytes, added), added.is_prefix_of(more)
  claim has_only(bytes, more)
  decreases bytes.size

  if bytes.size > 0 {
    more_may_be_added(bytes[header_size + bytes[size_at]..], added, more)
  }
}

proof fn both_halves_have_only(a: [u8], b: [u8], added: [Phrase]) {
  require has_only(a, added), has_only(b, added)
  claim has_only(a + b, added)
  decreases a.size

  if a.size > 0 {
    end = header_size + a[size_at]
    both_halves_have_only(a[end..], b, added)
  }
}

proof fn record_may_be_passed(bytes: [u8], at: Int, end: Int, added: [Phrase]) {
  require 0 <= at < bytes.size, has_only(bytes[..at], added), has_only(bytes[at..], added)
  require at + size_at < bytes.size, end == at + header_size + bytes[at + size_at]
  claim end <= bytes.size and has_only(bytes[..end], added) and has_only(bytes[end..], added)

  record = bytes[at..end]
  both_halves_have_only(bytes[..at], record, added)
}

proof fn side_may_be_added(before: [u8], after: [u8], side: Side, added: [Phrase]) {
  require has_record(before), has_only(before, added)
  require added.has(Phrase { side, text: text_of(before), wording: before.load_le32(0) })
  require after == before.with_item_at(sides_at, before[sides_at] | side.bit)
  claim has_only(after, added)
}
