// Packs rows of numbers, so that each takes only as many bits as the largest near it in its column.
//
// The rows are cut into frames. Each has a byte for each column's width, and then its rows at those
// widths, lowest bit first.

// It fits in one load of eight bytes, wherever it starts in the first.
pub type Number = Int where 0 <= it < 1 << 56

const frame_size = 32

// Eight bytes are read and written at once, so these have to follow the last frame.
pub const padding = [u8(0); 8]

// Calls `row_of` once for each item, in order.
pub inline fn write<T, n>(edit out: List<u8>, items: [T], row_of: fn(T) -> [Number; n]) {
  var rows = [[u64(0); n]; frame_size]
  for frame in items.chunks(frame_size) {
    var all_bits = [u64(0); n]
    for k, item in frame {
      row = row_of(item)
      for column in 0..n {
        rows[k][column] = u64(row[column])
        all_bits[column] |= u64(row[column])
      }
    }

    var widths = [u8(0); n]
    for column in 0..n { widths[column] = u8(all_bits[column].bit_width()) }
    out.extend(widths)

    var at = out.size, bits: u64 = 0, filled = 0
    end = at + (frame.size * widths.sum(width => Int(width)) + 7) / 8
    out.grow_to(end + padding.size, 0)
    for row in rows[..frame.size] {
      for column in 0..n {
        bits |= row[column] <<% filled
        out.store_le64(at, bits)
        filled += widths[column]
        at += filled >> 3
        bits >>= filled & 56
        filled &= 7
      }
    }

    out.truncate(end)
  }
}

// Reads `count` rows that start at `at`, in order, and moves `at` past them.
pub inline fn read<T: Owned, n>(
  packed: [u8],
  edit at: Size,
  count: Size,
  item_of: fn([Number; n]) -> T,
) -> List<T> {
  var items = List<T>()
  items.reserve_exact(count)
  for first in 0..count by frame_size {
    var widths = [u8(0); n], bit = 8 * (at + n)
    widths.copy_from(packed[at..at + n])
    var masks = [u64(0); n]
    for column in 0..n { masks[column] = (u64(1) << widths[column]) - 1 }
    for _ in first..min(first + frame_size, count) {
      var row: [Number; n] = [0; n]
      for column in 0..n {
        row[column] = Int((packed.load_le64(bit >> 3) >> (bit & 7)) & masks[column])
        bit += widths[column]
      }

      items.push(item_of(row))
    }

    at = (bit + 7) >> 3
  }

  items
}
