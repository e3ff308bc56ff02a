// What the table of names relies on.
part of names

// A key is 0, or has a name's bytes at its high end.
spec fn is_key_of(key: u64, name: [u8]) -> Bool {
  key == 0
    or (0 < name.size <= 8 and name[0] != 0 and every k in 0..8 {
      byte_of(key, k) == if k < 8 - name.size { 0 } else { name[k - (8 - name.size)] }
    })
}

spec fn are_slots_for(slots: [u32], keys: [u64]) -> Bool {
  every slot in slots { slot == 0 or (slot <= keys.size and keys[slot - 1] != 0) }
}

spec fn is_key_for(key: u64, index: Index, word: Span) -> Bool {
  acronyms.is_word(index, word) and is_key_of(key, acronyms.singular(index, word))
}

proof fn shift_moves_bytes(word: u64, size: Int) {
  require 0 < size <= 8
  claim every k in 0..8 {
    byte_of(word <<% (64 - 8 * size), k)
      == if k < 8 - size { 0 } else { byte_of(word, k - (8 - size)) }
  }
}
