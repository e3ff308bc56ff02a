fn round_trip(rows: [[Number; 3]]) -> List<[Number; 3]> {
  var packed = List<u8>(), at: Size = 0
  for _ in 0..2 { write(edit packed, rows, row => row) }
  packed.extend(padding)

  first = read<[Number; 3], 3>(packed, edit at, rows.size, row => row)
  expect read<[Number; 3], 3>(packed, edit at, rows.size, row => row) == first
  expect at == packed.size - padding.size
  first
}

test "any numbers come back" (rows: List<[Number; 3]>) { expect round_trip(rows) == rows }

test "numbers of every width come back" {
  largest = (1 << each(0..=56)) - 1
  rows = List<[Number; 3]>.filled_by(each(1, 32, 67), k => [k % 2, largest, largest / (k + 1)])
  expect round_trip(rows) == rows
}
