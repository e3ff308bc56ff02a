fn wording_in(text: Str) -> Text { wording_of(Index(text), Span { start: 0, end: text.size }) }

fn are_same(a: Str, b: Str) -> Bool {
  known = Set.of([wording_in(a), wording_in(b)])
  meaning_of(wording_in(a), known) == meaning_of(wording_in(b), known)
}

expect are_same("Long Short-Term\r\n  Memory", "long short term memory")
expect are_same("monitoring & evaluation", "Monitoring and Evaluation")
expect are_same("École d’été", "e\u{301}cole d'été")
expect are_same("principal investigators", "principal investigator")
expect are_same("community of practice", "communities of practice")
expect are_same("Markov processes", "Markov process")
expect are_same("cost analyses", "cost analysis")

expect not are_same("artificial intelligence", "avian influenza")
expect not are_same("Department of Energy", "Department of Education")
expect not are_same("research for development", "research and development")
expect not are_same("type 1 diabetes", "type 2 diabetes")
expect not are_same("body mass", "body mas")
expect not are_same("health car", "health care")
expect not are_same("net rates", "net rat")

// A wording with two words that may be plural, and which of them is its head.
table Frame  | text: Str            | is_first_head: Bool {
  plain      | "1 2"                | false
  before_of  | "1 of 2"             | true
  longer     | "net 1 of net 2"     | true
  second_of  | "1 of 2 of use"      | true
  middle     | "1 2 of use"         | false
  leading_of | "of 1 of 2"          | false
  last_of    | "1 2 of"             | false
  lookalikes | "1 off roof offer 2" | false
  other_word | "1 for 2"            | false
}

test "only the plural of the head is ignored, whichever wordings lie between" (
  frame: Frame,
  plurals: List<(Bool, Bool)>,
) {
  wordings = plurals.map(((first, second)) => {
    frame.text
      .replace("1", if first { "news" } else { "new" })
      .replace("2", if second { "agencies" } else { "agency" })
  })

  known = Set.of(wordings)
  others = plurals.map(((first, second)) => if frame.is_first_head { second } else { first })
  for a in 0..plurals.size {
    for b in 0..a {
      is_same = meaning_of(wordings[a], known) == meaning_of(wordings[b], known)
      expect is_same == (others[a] == others[b])
    }
  }
}

test "a word that looks like both a plural and a singular doesn't tie two others together" {
  known = Set.of(["army corpses", "army corps", "army corp"].map(wording => "{wording}"))
  expect meaning_of("army corpses", known) != meaning_of("army corp", known)
}

// Words that are close in spelling. Those with the same `sense` may be merged, and no others.
table Word | sense: Int {
  base     | 1
  basis    | 2
  rat      | 3
  rats     | 3
  rate     | 4
  rates    | 4
  study    | 5
  studies  | 5
  studio   | 6
}

test "different meanings stay apart, whatever else is defined" (phrases: List<(Word, Word)>) {
  var known = Set.of(phrases.map(((first, second)) => "{first.name} {second.name}"))
  for word in Word.all { known.extend(["bases {word.name}", "{word.name} bases"]) }

  var senses = Map<Text, (Int, Int)>()
  for (first, second) in phrases {
    sense = (first.sense, second.sense)
    expect senses.get_or_insert(meaning_of("{first.name} {second.name}", known), sense) == sense
  }
}

// The claims take the table of endings on trust, so this tries it against the rule in NOTES.md.
test "no ending but a regular plural's is ignored" {
  stem = each("cost", "box", "rich", "dish", "gas", "stud")
  suffixes = ["", "s", "es", "e", "ed", "er", "ing", "al", "y", "ies", "is", "a", "i", "ly", "ion"]
  for plural in suffixes {
    for singular in suffixes {
      is_regular = (plural == "{singular}s" and not "{stem}{singular}".ends_with("s"))
        or ((plural, singular) == ("es", "") and stem is "box" | "rich" | "dish" | "gas")
        or ((plural, singular) == ("es", "is") and stem == "gas")
        or (plural, singular) == ("ies", "y")
      expect singulars_of("{stem}{plural}").has("{stem}{singular}") == is_regular
    }
  }
}
