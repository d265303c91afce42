// How companies' names are compared with each other, and looked for in a story.
import unicode
import ./companies { Name }

// Two names are the same if they differ only in case, spacing or Unicode form.
pub fn name_key(name: Str) -> Text { unicode.words(unicode.name_key(name)).join(" ") }

// Whether `text` has one of `names` as whole words, whatever their case and punctuation.
pub fn has_name(text: Str, names: [Name]) -> Bool {
  searched = spaced_words(text)
  names.map(name => spaced_words(name)).any(name => not name.is_blank() and searched.contains(name))
}

// The words of `text` in lower case, with one space around each.
fn spaced_words(text: Str) -> Text {
  key = unicode.name_key(unicode.nfkc(text))
  words = unicode.split_where(key, c => not unicode.is_letter(c) and not unicode.is_digit(c))
  " {words.filter(word => not word.is_empty()).join(" ")} "
}
