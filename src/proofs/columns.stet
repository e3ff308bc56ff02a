// The layout of a frame, and lemmas about it.
part of columns

spec fn is_frame(bytes: [u8], rows: [Row]) -> Bool {
  if bytes.size < column_count { return false }
  widths = bytes[..column_count]
  (every width in widths { width <= 56 })
    and bytes.size == frame_bytes(widths, rows.size)
    and every k in 0..rows.size { has_row(bytes, row_start(widths, k), widths, rows[k]) }
}

spec fn has_row(bytes: [u8], start: Int, widths: [u8], row: Row) -> Bool {
  require widths.size == column_count

  every column in 0..column_count {
    number_at(bytes, start + bits_before(widths, column), widths[column]) == row[column]
  }
}

spec fn bits_before(widths: [u8], column: Int) -> Int {
  require widths.size == column_count

  (if column > 0 { Int(widths[0]) } else { 0 })
    + (if column > 1 { Int(widths[1]) } else { 0 })
    + (if column > 2 { Int(widths[2]) } else { 0 })
    + (if column > 3 { Int(widths[3]) } else { 0 })
}

spec fn row_start(widths: [u8], k: Int) -> Int {
  require widths.size == column_count

  8 * column_count + k * bits_before(widths, column_count)
}

spec fn frame_bytes(widths: [u8], count: Int) -> Int {
  require widths.size == column_count

  (row_start(widths, count) + 7) / 8
}

spec fn fits(row: Row, widths: [u8; column_count]) -> Bool {
  every column in 0..column_count { row[column] < 1 << widths[column] }
}

spec fn same_bits(a: [u8], b: [u8], end: Int) -> Bool {
  every i in 0..end { bit_at(a, i) == bit_at(b, i) }
}

proof fn word_takes_number(word: u64, filled: Int, number: u64, width: u8) {
  require 0 <= filled < 8, word >> filled == 0, width <= 56, number < 1 << width

  spec after = word | (number <<% filled)
  claim after >> (filled + width) == 0 by bits
  claim (after >> filled) & low_bits.low_mask(width) == number by bits
  claim every i in 0..filled { has_bit(after, i) == has_bit(word, i) }
}

proof fn word_keeps_last_byte(word: u64, filled: Int) {
  require 0 <= filled < 64, word >> filled == 0

  claim (word >> (filled & 56)) >> (filled & 7) == 0 by bits
  claim every i in 0..8 {
    has_bit(word >> (filled & 56), i) == has_bit(word, (filled & 56) + i)
  }

  claim filled & 56 == 8 * (filled >> 3)
}

proof fn rows_are_in_order(widths: [u8], j: Int, k: Int) {
  require widths.size == column_count, 0 <= j < k
  claim 0 <= row_start(widths, j)
  claim row_start(widths, j) + bits_before(widths, column_count) <= row_start(widths, k)
}

// What follows a frame makes no difference to its rows.
proof fn rows_are_in_both(frame: [u8], longer: [u8], widths: [u8], rows: [Row]) {
  require widths.size == column_count, frame.is_prefix_of(longer)
  require frame.size == frame_bytes(widths, rows.size)
  claim every k in 0..rows.size {
    has_row(frame, row_start(widths, k), widths, rows[k])
      == has_row(longer, row_start(widths, k), widths, rows[k])
  }
}

proof fn frame_extends_table(table: [u8], rows: [Row], frame: [u8], more: [Row]) {
  require is_table(table, rows), rows.size % frame_size == 0
  require is_frame(frame, more), 0 < more.size <= frame_size
  claim is_table(table + frame, rows + more)
  decreases rows.size

  if rows.size > 0 {
    size = frame_bytes(table[..column_count], frame_size)
    frame_extends_table(table[size..], rows[frame_size..], frame, more)
  }
}

proof fn first_frame_of_table(bytes: [u8], end: Int, rows: [Row]) {
  require 0 <= end <= bytes.size, rows.size > 0, is_table(bytes[..end], rows)

  claim end >= column_count

  spec widths = bytes[..column_count]
  spec count = min(rows.size, frame_size)
  spec size = frame_bytes(widths, count)
  claim every width in widths { width <= 56 }
  claim 0 <= size <= end and is_table(bytes[size..end], rows[count..])
  claim every k in 0..count { has_row(bytes, row_start(widths, k), widths, rows[k]) }

  rows_are_in_both(bytes[..size], bytes, widths, rows[..count])
}
