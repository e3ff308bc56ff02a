// The sections that the writers have asked to skip, by their titles or their drafts' paths.
import printf
import unicode

// `is_given` tells names that are all empty from none at all.
pub type Skips {
  pub readonly is_given: Bool = false,
  pub readonly names: Set<Text> = Set(),
  caseless_names: Set<Text> = Set(),
}
  claim not @names.has("")
  claim every key: Text {
    @caseless_names.has(key) == any name in @names { caseless(name) == key }
  }

// An empty name is ignored, or it would match a heading with no title.
pub fn Skips.new(names: [Text] = []) -> Skips {
  claim result.is_given == (names.size > 0)
  claim every name: Text { result.names.has(name) == (name != "" and names.has(name)) }

  var skips = Skips { is_given: not names.is_empty() }
  for name in names {
    if name == "" { continue }
    skips.names.add(name)
    skips.caseless_names.add(caseless(name))
  }

  skips
}

// Whether a name is a section's exact path, or its whole title apart from case, as the report shows
// them.
pub spec fn is_name_of(name: Str, path: Str, title: Str?) -> Bool {
  name == printf.replace_control_chars(path)
    or (title is some(text) and caseless(name) == caseless(printf.replace_control_chars(text)))
}

pub fn Skips.has(self, path: Str, title: Str?) -> Bool {
  claim result == any name in @names { is_name_of(name, path, title) }

  if @names.is_empty() { return false }
  @names.has(printf.replace_control_chars(path))
    or (title is some(text) and @caseless_names.has(caseless(printf.replace_control_chars(text))))
}

// An accented letter looks the same whether it's stored as one character or as two.
fn caseless(text: Str) -> Text { unicode.nfd(unicode.fold_full(unicode.nfd(text))) }
