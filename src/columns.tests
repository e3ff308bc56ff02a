fn round_trip(rows: [Row]) -> List<Row> {
  var packed = List<u8>(), at: Size = 0
  for _ in 0..2 { write(edit packed, rows) }
  packed.extend(padding)

  size = (packed.size - padding.size) / 2
  first = read(packed, edit at, rows.size, proof_only(Written { rows, end: size }))
  expect read(packed, edit at, rows.size, proof_only(Written { rows, end: 2 * size })) == first
  expect at == packed.size - padding.size
  first
}

test "any numbers come back" (rows: List<Row>) { expect round_trip(rows) == rows }

test "numbers of every width come back" {
  largest = (1 << each(0..=56)) - 1
  rows = List<Row>.filled_by(each(1, 32, 67), k => [k % 2, largest, largest / (k + 1), k])
  expect round_trip(rows) == rows
}
