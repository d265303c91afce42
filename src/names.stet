// How companies' names are compared with each other, and looked for in a story. To look for a name,
// this turns it and the text into tokens, and name_matcher.stet compares the two lists.
part name_matcher

import bitset { BitSet }
import unicode

// Two names are the same if they differ only in case, Unicode form, invisible characters or the
// amount of space between their words.
pub fn name_key(name: Str) -> Text { unicode.words(folded(visible(name))).join(" ") }

// Whether `text` has one of `names` as whole words, whatever their case. Each sign in either of
// them may be read as nothing, as a space, or as the letters that it stands for, such as the 2 in
// "O₂". A word may also end where a letter meets a digit, and a name with a letter of a language
// that needs no spaces counts whatever touches it.
pub fn has_name(text: Str, names: [Text]) -> Bool { any_has_name([text], names) }

// The same for several texts. No name runs on from one of them into the next.
pub fn any_has_name(texts: [Text], names: [Text]) -> Bool {
  var matcher = NameMatcher(names.flat_map(name => forms(name)))
  texts.any(text => forms(text).any(tokens => matcher.finds_name(tokens)))
}

// A part of a name or a text. "K.L.P." is `space k sign l sign p sign space`, and "3M" is
// `space 3 gap m space`.
type Token =
  | letter(Char)  // a folded letter, digit or vowel mark
  | space
  | gap         // where a word may end but needn't, so it's read as nothing or as a space
  | sign(Char)  // read as a gap, or as the letters that it stands for

// An accent that follows a sign belongs to the letter before, if the sign is read as nothing. They
// have to be joined before they're folded, so such a text has a second form.
fn forms(text: Str) -> List<List<Token>> {
  var joined = "", signs_from = 0
  for c in text.chars {
    if joins_previous(c) and not is_sign(c) { joined.truncate(signs_from) }
    joined.push_char(c)
    if not is_sign(c) { signs_from = joined.size }
  }

  if joined == text { [tokens_of(text)] } else { [tokens_of(text), tokens_of(joined)] }
}

// They begin and end with a space. Signs are picked out first, since folding turns some of them
// into letters.
fn tokens_of(text: Str) -> List<Token> {
  var tokens: List<Token> = [:space], word_from = 0
  for (at, c) in unicode.char_indices(text) {
    if not c.is_space() and not is_sign(c) { continue }
    add_letters(edit tokens, text[word_from..at])
    tokens.push(if c.is_space() { :space } else { :sign(c) })
    word_from = at + c.utf8_size()
  }

  add_letters(edit tokens, text[word_from..])
  tokens.push(:space)
  tokens
}

fn add_letters(edit tokens: List<Token>, word: Str) {
  for c in folded(word).chars {
    if not is_part_of_word(c) {
      tokens.push(if is_sign(c) { :gap } else { :space })
      continue
    }

    if tokens.last() is some(:letter(previous)) and may_part(previous, c) { tokens.push(:gap) }
    tokens.push(:letter(c))
  }
}

// What a sign stands for, such as `t m` for "™". A dot stands for no letters, and is just a gap.
fn spelled_out(sign: Char) -> List<Token> {
  var tokens = List<Token>()
  if not unicode.is_default_ignorable(sign) { add_letters(edit tokens, "{sign}") }
  tokens
}

// Punctuation, symbols, what's invisible, and raised or otherwise special letters and numbers.
fn is_sign(c: Char) -> Bool {
  if unicode.is_default_ignorable(c) { return true }
  if unicode.category(c) is :modifier_letter { return not needs_no_space(c) }
  not (unicode.is_letter(c) or unicode.is_digit(c) or is_mark(c) or c.is_space())
}

// Whether a word may end between two letters that have nothing between them.
fn may_part(first: Char, second: Char) -> Bool {
  needs_no_space(first)
    or needs_no_space(second)
    or unicode.is_digit(first) != unicode.is_digit(second)
}

// Many scripts write vowels as marks. A mark that belongs to no script doesn't count, since "´" is
// folded to one, and is often typed for a quote.
fn is_part_of_word(c: Char) -> Bool {
  unicode.is_letter(c)
    or unicode.is_digit(c)
    or (is_mark(c) and unicode.script(c) is not :inherited | :common)
}

fn is_mark(c: Char) -> Bool { unicode.category(c) is :nonspacing_mark | :spacing_mark }

// Folding may make one letter of this and what comes before it, as it does of a Korean syllable's
// parts.
fn joins_previous(c: Char) -> Bool {
  is_mark(c) or c is 'ﾞ' | 'ﾟ' or (unicode.script(c) is :hangul and c is not '가'..='힣')
}

// In these scripts a name runs straight into the words around it. The four letters are Japanese,
// though Unicode gives them no script.
fn needs_no_space(c: Char) -> Bool {
  unicode.script(c) is :han | :hiragana | :katakana | :hangul | :thai | :lao | :khmer | :myanmar
    or c is 'ー' | 'ｰ' | 'ﾞ' | 'ﾟ'
}

fn visible(text: Str) -> Text {
  unicode.split_where(text, unicode.is_default_ignorable).join("")
}

// Drops differences of case and Unicode form. Turkish pairs I with ı and İ with i, so all four are
// taken as one letter.
fn folded(text: Str) -> Text {
  unicode.name_key(unicode.nfkc(text)).replace("ı", "i").replace("i\u{307}", "i")
}
