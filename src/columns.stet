// Packs rows of numbers, so that each takes only as many bits as the largest near it in its column.
//
// The rows are cut into frames. Each has a byte for each column's width, and then its rows at those
// widths, lowest bit first.
import cursor/low_bits { bit_at, number_at }

part proofs/columns

// It fits in one load of eight bytes, wherever it starts in the first.
pub type Number = Int where 0 <= it < 1 << 56

const column_count = 4
const frame_size = 32

pub type Row = [Number; column_count]

// Eight bytes are read and written at once, so these have to follow the last frame.
pub const padding = [u8(0); 8]

// Whether the bytes are just these rows, packed.
pub spec fn is_table(bytes: [u8], rows: [Row]) -> Bool {
  decreases rows.size

  if rows.size == 0 { return bytes.size == 0 }
  if bytes.size < column_count { return false }
  count = min(rows.size, frame_size)
  size = frame_bytes(bytes[..column_count], count)
  0 <= size <= bytes.size
    and is_frame(bytes[..size], rows[..count])
    and is_table(bytes[size..], rows[count..])
}

pub inline fn write(edit out: List<u8>, rows: [Row]) {
  claim (old out).is_prefix_of(out) and is_table(out[old out.size..], rows)

  var first: Size = 0
  while first < rows.size {
    invariant first <= rows.size and (first % frame_size == 0 or first == rows.size)

    frame = rows[first..].first_items(frame_size)
    spec before = out
    write_frame(edit out, frame)
    proof frame_extends_table(before[old out.size..], rows[..first], out[before.size..], frame)
    first += frame.size
  }
}

inline fn widths_of(rows: [Row]) -> [u8; column_count] {
  claim every width in result { width <= 56 }
  claim every row in rows { fits(row, result) }

  var all_bits = [u64(0); column_count]
  for k, row in rows {
    invariant every column in 0..column_count { all_bits[column] >> 56 == 0 }
    invariant every j in 0..k {
      every column in 0..column_count { rows[j][column] <= all_bits[column] }
    }

    for column in 0..column_count { all_bits[column] |= u64(row[column]) }
  }

  var widths = [u8(0); column_count]
  for column in 0..column_count { widths[column] = u8(all_bits[column].bit_width()) }
  widths
}

inline fn write_frame(edit out: List<u8>, rows: [Row]) {
  claim (old out).is_prefix_of(out) and is_frame(out[old out.size..], rows)

  widths = widths_of(rows)
  start = out.size
  size = column_count + (rows.size * widths.sum(width => Int(width)) + 7) / 8
  out.extend(widths)
  out.grow_to(start + size + padding.size, 0)
  write_rows(edit out[start..], widths, rows)
  proof rows_are_in_both(out[start..start + size], out[start..], widths, rows)
  out.truncate(start + size)
}

inline fn write_rows(edit frame: [u8], widths: [u8; column_count], rows: [Row]) {
  proved require every width in widths { width <= 56 }
  proved require every row in rows { fits(row, widths) }
  claim frame[..column_count] == (old frame)[..column_count]
  claim every k in 0..rows.size { has_row(frame, row_start(widths, k), widths, rows[k]) }
  require frame.size >= column_count

  var cursor = Cursor { at: column_count }
  for k, row in rows {
    invariant cursor.is_in_step(frame) and cursor.position() == row_start(widths, k)
    invariant every j in 0..k { has_row(frame, row_start(widths, j), widths, rows[j]) }

    cursor.put_row(edit frame, widths, row)
    prove every j in 0..k { has_row(frame, row_start(widths, j), widths, rows[j]) } by {
      rows_are_in_order(widths, j, k)
    }
  }
}

// The byte at `at` has `filled` bits so far, which are also in `bits`.
data Cursor { at: Size, bits: u64 = 0, filled: Int = 0 }

spec fn Cursor.position(self) -> Int { 8 * @at + @filled }

spec fn Cursor.is_in_step(self, frame: [u8]) -> Bool {
  0 <= @filled < 8
    and @bits >> @filled == 0
    and low_bits.word_matches(@bits, frame, 8 * @at, 0, @filled)
}

inline fn Cursor.put_row(edit self, edit frame: [u8], widths: [u8; column_count], row: Row) {
  proved require @is_in_step(frame) and fits(row, widths) and every width in widths { width <= 56 }
  claim @is_in_step(frame)
    and @position() == (old self).position() + bits_before(widths, column_count)
  claim @at >= old @at and frame[..old @at] == (old frame)[..old @at]
  claim same_bits(frame, old frame, (old self).position())
  claim has_row(frame, (old self).position(), widths, row)

  spec start = @position()
  for column in 0..column_count {
    invariant @is_in_step(frame) and @position() == start + bits_before(widths, column)

    @put(edit frame, u64(row[column]), widths[column])
  }
}

inline fn Cursor.put(edit self, edit frame: [u8], number: u64, width: u8) {
  proved require @is_in_step(frame) and width <= 56 and number < 1 << width
  claim @is_in_step(frame) and @position() == (old self).position() + width
  claim old @at <= frame.size and frame[..old @at] == (old frame)[..old @at]
  claim same_bits(frame, old frame, (old self).position())
  claim number_at(frame, (old self).position(), width) == number

  proof word_takes_number(@bits, @filled, number, width)
  @bits |= number <<% @filled
  frame.store_le64(@at, @bits)
  proof low_bits.stored_word_matches(@bits, frame, @at)
  proof low_bits.field_is_number(@bits, frame, 8 * @at, @filled, width)

  @filled += width
  proof word_keeps_last_byte(@bits, @filled)
  @at += @filled >> 3
  @bits >>= @filled & 56
  @filled &= 7
}

// What `write` was given, and where its bytes end.
pub spec data Written { rows: List<Row>, end: Int }

// Reads `count` rows that start at `at`, in order, and moves `at` past them.
pub inline fn read(
  packed: [u8],
  edit at: Size,
  count: Size,
  written: ProofOnly<Written>,
) -> List<Row> {
  proved require at <= written.end <= packed.size and count == written.rows.size
  proved require is_table(packed[at..written.end], written.rows)
  claim at == written.end and result == written.rows

  var rows = List<Row>()
  rows.reserve_exact(count)
  while rows.size < count {
    invariant at <= written.end and rows.is_prefix_of(written.rows)

    // The bytes that are left are a table of the rows that are left.
    invariant is_table(packed[at..written.end], written.rows[rows.size..])

    (first, frame) = (rows.size, packed[at..])
    size = min(count - first, frame_size)
    proof first_frame_of_table(frame, written.end - at, written.rows[first..])
    var widths = [u8(0); column_count], bit = 8 * column_count
    widths.copy_from(frame[..column_count])
    for k in 0..size {
      invariant bit == row_start(widths, k)
        and rows.size == first + k
        and rows.is_prefix_of(written.rows)

      row = read_row(frame, edit bit, widths)
      rows.push(row)
    }

    at += (bit + 7) >> 3
  }

  rows
}

inline fn read_row(frame: [u8], edit bit: Int, widths: [u8; column_count]) -> Row {
  proved require bit >= 0 and every width in widths { width <= 56 }
  claim bit == old bit + bits_before(widths, column_count)
    and has_row(frame, old bit, widths, result)

  var row: Row = [0; column_count]
  for column in 0..column_count {
    invariant bit == old bit + bits_before(widths, column)

    row[column] = read_number(frame, bit, widths[column])
    bit += widths[column]
  }

  row
}

inline fn read_number(frame: [u8], bit: Size, width: u8) -> Number {
  proved require width <= 56
  claim result == number_at(frame, bit, width)

  word = frame.load_le64(bit >> 3)
  proof low_bits.load_matches(frame, bit >> 3)
  proof low_bits.field_is_number(word, frame, 8 * (bit >> 3), bit & 7, width)
  Int((word >> (bit & 7)) & ((u64(1) << width) - 1))
}
