// How companies' names are compared with each other, and looked for in a story.
import unicode

// Two names are the same if they differ only in case, Unicode form, invisible characters or the
// amount of space between their words.
pub fn name_key(name: Str) -> Text { unicode.words(folded(visible(name))).join(" ") }

// Whether `text` has one of `names` as whole words, whatever their case and punctuation.
//
// Some characters can be read in two ways. An invisible one may be inside a word or between two,
// and a raised or lowered one may be a footnote's mark or part of a name such as "O₂".
pub fn has_name(text: Str, names: [Text]) -> Bool {
  has_words(text, names)
    or has_words(with_signs_apart(text), names.map(name => with_signs_apart(name)))
}

fn has_words(text: Str, phrases: [Text]) -> Bool {
  searched = spaced_words(text)
  phrases
    .map(phrase => spaced_words(phrase))
    .any(words => words != " " and searched.contains(words))
}

// Leaves out what's invisible, and keeps a sign from becoming part of the word beside it, as "™"
// would once it's folded to "tm".
fn with_signs_apart(text: Str) -> Text {
  var seen = ""
  for c in visible(text).chars {
    if unicode.is_punctuation_or_symbol(c) {
      seen.push(' ')
    } else if unicode.category(c) is :modifier_letter | :letter_number | :other_number {
      seen.add(" {c} ")
    } else {
      seen.push_char(c)
    }
  }

  seen
}

// The folded words of `text`, with one space around each.
fn spaced_words(text: Str) -> Text {
  var words = " "
  for c in folded(text).chars {
    if not is_part_of_word(c) {
      end_word(edit words)
    } else if needs_no_space(c) {
      end_word(edit words)
      words.push_char(c)
      end_word(edit words)
    } else {
      words.push_char(c)
    }
  }

  end_word(edit words)
  words
}

fn end_word(edit words: Text) {
  if not words.ends_with(" ") { words.push(' ') }
}

// Many scripts write vowels as marks. A mark that belongs to no script doesn't count, since "´" is
// folded to one, and is often typed for a quote.
fn is_part_of_word(c: Char) -> Bool {
  unicode.is_letter(c)
    or unicode.is_digit(c)
    or (unicode.category(c) is :nonspacing_mark | :spacing_mark
      and unicode.script(c) is not :inherited | :common)
}

// In these scripts a name runs straight into the words around it, so each letter counts as a word.
fn needs_no_space(c: Char) -> Bool {
  unicode.script(c) is :han | :hiragana | :katakana | :hangul | :thai | :lao | :khmer | :myanmar
}

fn visible(text: Str) -> Text {
  unicode.split_where(text, unicode.is_default_ignorable).join("")
}

// Drops differences of case and Unicode form. Turkish pairs I with ı and İ with i, so all four are
// taken as one letter.
fn folded(text: Str) -> Text {
  unicode.name_key(unicode.nfkc(text)).replace("ı", "i").replace("i\u{307}", "i")
}
