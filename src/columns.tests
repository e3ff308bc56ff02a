fn round_trip(numbers: [Number]) -> List<Number> {
  var packed = List<u8>(), at: Size = 0, first = List<Number>.filled(numbers.size, 0)
  for _ in 0..2 { write(edit packed, numbers, number => number) }
  packed.extend(padding)

  var second = copy first
  read(packed, edit at, edit first, (edit item, number) => { item = number })
  read(packed, edit at, edit second, (edit item, number) => { item = number })
  expect first == second and at == packed.size - padding.size
  first
}

test "any numbers come back" (numbers: List<Number>) { expect round_trip(numbers) == numbers }

test "numbers of every width come back" {
  largest = (1 << each(0..=56)) - 1
  numbers = List<Number>.filled_by(each(1, 16, 35), k => if k % 3 == 1 { 0 } else { largest })
  expect round_trip(numbers) == numbers
}
