fn expect_numbered_in_order(words: [Text]) -> Names {
  index = Index([words, words.map(word => "{word}s"), words].map(all => all.join(" ")).join(" "))
  var names = Names()
  for k, candidate in names.candidates_in(index) { expect candidate.acronym == k % words.size }

  expect names.numbers.keys() == words
  names
}

test "names of any length keep their numbers as the table grows" {
  set_time_limit(120s)
  _ = expect_numbered_in_order(List.filled_by(2000, k => "AB{k * 37}" + "X".repeat(k % 4)))
}

test "names that all want one slot keep their own numbers" {
  empty = Names()
  words = List.filled_by(2000, k => "AB{k}").filter(word => {
    empty.slot_of(key_of(Index(word), Span { start: 0, end: word.size }), 0) == 63
  })

  expect expect_numbered_in_order(words[..12]).slots.count(slot => slot != 0) == most_probes
}
