// Packs lists of numbers, so that each takes only as many bits as its largest neighbor needs.
//
// A list is cut into frames. Each is one byte with its width, and then its numbers at that width,
// lowest bit first.

// It fits in one load of eight bytes, wherever it starts in the first.
pub type Number = Int where 0 <= it < 1 << 56

const frame_size = 16

// Eight bytes are read and written at once, so these have to follow the last frame.
pub const padding = [u8(0); 8]

pub inline fn write<T>(edit out: List<u8>, items: [T], number_of: fn(T) -> Number) {
  for frame in items.chunks(frame_size) {
    var all_bits: u64 = 0
    for item in frame { all_bits |= u64(number_of(item)) }
    width = all_bits.bit_width()
    out.push(u8(width))

    var at = out.size, bits: u64 = 0, filled = 0
    end = at + (frame.size * width + 7) / 8
    out.grow_to(end + padding.size, 0)
    for item in frame {
      bits |= u64(number_of(item)) <<% filled
      out.store_le64(at, bits)
      filled += width
      at += filled >> 3
      bits >>= filled & 56
      filled &= 7
    }

    out.truncate(end)
  }
}

// Reads a list that starts at `at`, passes each number with its item, and moves `at` past the list.
pub inline fn read<T>(packed: [u8], edit at: Size, edit items: [T], set: fn(edit T, Number)) {
  for first in 0..items.size by frame_size {
    width = Int(packed[at])
    mask = (u64(1) << width) - 1
    var bit = 8 * (at + 1)
    for edit item in items[first..min(first + frame_size, items.size)] {
      set(edit item, Int((packed.load_le64(bit >> 3) >> (bit & 7)) & mask))
      bit += width
    }

    at = (bit + 7) >> 3
  }
}
