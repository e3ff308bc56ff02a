// One bit for each byte of a text, and the ways to search them.
import masks

// The bytes that one mask covers. The first has the lowest bit.
pub const block_size = 64

// A bitmap has a whole number of groups of this many masks, so that vector loops have no remainder.
pub const group_size = 64

pub data Bitmap { masks: List<u64> = [] }

// Makes room for `blocks` masks, which the caller has to set, and clears the rest of their group.
pub inline fn Bitmap.resize(edit self, blocks: Size) {
  size = blocks.round_up(group_size)
  @masks.truncate(size)
  @masks.grow_to(size, 0)
  @masks[blocks..].fill(0)
}

pub inline fn Bitmap.has(self, at: Size) -> Bool {
  ((@masks[at / block_size] >> (at % block_size)) & 1) == 1
}

// Sets the bits of a character, which may reach into the next block.
pub inline fn Bitmap.set(edit self, at: Size, size: Size) {
  (number, k, bits) = (at / block_size, at % block_size, (u64(1) << size) - 1)
  @masks[number] |= bits <<% k
  if k + size > block_size { @masks[number + 1] |= bits >> (block_size - k) }
}

// Returns the first position in `from..to` whose bit is as wanted, or `to` if there's none.
pub inline fn Bitmap.find(self, from: Size, to: Size, is_set: Bool = true) -> Size {
  flip = if is_set { 0 } else { ~u64(0) }
  var number = from / block_size
  var bits = (@masks[number] ^ flip) & ~bits_below(from)
  while bits == 0 {
    number += 1
    if number * block_size >= to { return to }
    bits = @masks[number] ^ flip
  }

  min(number * block_size + bits.trailing_zeros(), to)
}

// Returns the last position in `from..to` whose bit is set.
pub inline fn Bitmap.find_last(self, from: Size, to: Size) -> Size? {
  var number = to / block_size
  var bits = @masks[number] & bits_below(to)
  while bits == 0 {
    if number * block_size <= from { return none }
    number -= 1
    bits = @masks[number]
  }

  position = number * block_size + bits.bit_width() - 1
  if position >= from { position } else { none }
}

// Counts the bits that are set in `from..to`.
pub inline fn Bitmap.count(self, from: Size, to: Size) -> Int {
  var bits = @masks[from / block_size] & ~bits_below(from), total = 0
  for number in from / block_size..to / block_size {
    total += bits.count_ones()
    bits = @masks[number + 1]
  }

  total + (bits & bits_below(to)).count_ones()
}

// Counts the bits that are set before a position, in its block.
pub inline fn Bitmap.count_in_block_before(self, at: Size) -> Size {
  (@masks[at / block_size] & bits_below(at)).count_ones()
}

// Returns a bit for each mask of a group that has any bit set.
pub inline fn Bitmap.occupied(self, first: Size) -> u64 {
  group = @masks[first..first + group_size]
  masks.bitmask_x64(k => group[k] != 0)
}

// Adds each position whose bit is set, plus `offset`. No branch could guess which masks have a bit
// or whether they have two, so this writes spare items and counts only the real ones.
pub inline fn Bitmap.add_positions(self, edit found: List<Size>, offset: Size = 0) {
  var next = found.size
  for first in 0..@masks.size by group_size {
    var occupied = @occupied(first)
    while occupied != 0 {
      number = first + occupied.trailing_zeros()
      occupied = masks.clear_first_set_bit(occupied)
      if found.size <= next + block_size { found.grow_by(3 * block_size, 0) }

      start = number * block_size + offset
      var bits = @masks[number]
      loop {
        rest = masks.clear_first_set_bit(bits)
        found[next] = start + bits.trailing_zeros()
        found[next + 1] = start + rest.trailing_zeros()
        next += 1 + Int(rest != 0)
        bits = masks.clear_first_set_bit(rest)
        if bits == 0 { break }
      }
    }
  }

  found.truncate(next)
}

// The bits for the bytes that come before a position, in that position's block.
inline fn bits_below(position: Size) -> u64 { (u64(1) << (position % block_size)) - 1 }
