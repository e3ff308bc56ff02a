// Chooses a use's long form. Spelling and the list of terms each only propose some.
import ./definitions { Definition }
import ./index { Index, Span }
import ./letters { Matcher }
import ./meanings
import ./phrases
import ./terms { Terms }

// `forms` are all of one use. One that's padded comes last, and the others go by their rank.
pub fn best_of(index: Index, agreed: Terms, forms: [Definition]) -> Definition {
  from forms

  forms.min_by(form => (is_padded(index, agreed, form, forms), rank_of(index, form.quote)))
    else panic("a use that's defined has a long form")
}

// The long form with the most words comes first, and on a tie the earliest.
pub fn rank_of(index: Index, quote: Span) -> (Int, Size) {
  (-index.word_starts.count(quote.start, quote.end), quote.start)
}

// Whether an unlisted run before its acronym starts ahead of listed words that spell the acronym
// themselves, as "employ electroencephalography (EEG)" does.
fn is_padded(index: Index, agreed: Terms, run: Definition, forms: [Definition]) -> Bool {
  Definition { name, at, quote, .. } = run
  forms.any(other => {
    quote.start < other.quote.start < at
      and not is_listed(index, agreed, name, quote)
      and ends_in_listed_spelling(index, agreed, name, other.quote, quote.end)
  })
}

// Whether `words`, or the last few of them, are listed and spell the acronym. Neither search tells,
// since each keeps only its longest match: "of carcinoma" on the list would hide "carcinoma". They
// may also stop where the spelled run does, as the letters of "cholecystokinin-8 (CCK-8)" do.
fn ends_in_listed_spelling(
  index: Index,
  agreed: Terms,
  name: Str,
  words: Span,
  end_of_run: Size,
) -> Bool {
  var from = words.start
  while index.first_word(from, words.end) is some(first) {
    endings =
      [end_of_run, words.end].filter(end => end > first.start).map(end => Span { ..first, end })
    if endings.any(ending => spells(index, name, ending))
        and endings.any(ending => is_listed(index, agreed, name, ending)) {
      return true
    }

    from = first.end
  }

  false
}

// Any wording will do for an acronym that isn't on the list.
fn is_listed(index: Index, agreed: Terms, name: Str, words: Span) -> Bool {
  not agreed.is_off_list(name, meanings.wording_of(index, words))
}

// Whether all the words of a phrase spell an acronym.
fn spells(index: Index, name: Str, phrase: Span) -> Bool {
  var matcher = Matcher(name), start = phrase.end, is_match = false
  while phrases.last_word(index, phrase.start, start, :in_phrase) is some(word) {
    is_match = matcher.prepend(index.text_of(word))
    start = word.start
  }

  is_match and start == phrase.start
}
