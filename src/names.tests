test "names keep their own numbers, though many share a slot" {
  set_time_limit(120s)
  words = List.filled_by(2000, k => "AB{k * 37}" + "X".repeat(k % 4))
  index = Index((words + words.map(word => "{word}s") + words).join(" "))
  var names = Names()
  for k, end in index.positions(block => block.candidate_ends) {
    expect names.number_of(index, index.word_to(end)) == k % words.size
  }

  expect names.numbers.keys() == words
  expect Set.of(names.keys.map(key => slot_of(key))).size < Set.of(names.keys).size
}
