import sim

fn chars_where(is_wanted: fn(Char) -> Bool) -> List<Char> {
  var found = List<Char>()
  for code in 0..=0x10ffff {
    if Char.of(u32(code)) is some(c) and is_wanted(c) { found.push(c) }
  }

  found
}

// Punctuation, symbols, spaces, and raised or otherwise special letters and numbers.
fn is_sign_or_space(c: Char) -> Bool {
  category = unicode.category(c).label
  category is "Lm" | "Nl" | "No" or category[..1] is "P" | "S" | "Z"
}

test "no sign beside a name hides it" {
  for sign in chars_where(is_sign_or_space) {
    expect has_name("{sign}Fjord Mutual{sign}", ["Fjord Mutual"])
  }
}

// Modifier letters such as 々 and ー are among a Japanese, Thai or other such word's own letters.
fn is_droppable(c: Char) -> Bool {
  is_own_letter = unicode.is_letter(c)
    and (c is 'ー' | 'ｰ' | 'ﾞ' | 'ﾟ'
      or unicode.script(c) is :han | :hiragana | :katakana | :thai | :lao | :khmer | :myanmar)
  unicode.is_default_ignorable(c)
    or (is_sign_or_space(c) and not c.is_space() and not is_own_letter)
}

test "every sign can be read as nothing in one place, and as a space in another" {
  for c in chars_where(is_droppable) {
    expect has_name("El{c}m{c}Life", ["Elm Life"]) and has_name("Elm Life", ["El{c}m{c}Life"])
  }
}

expect not has_name("ソニック", ["ソニー"]) and not has_name("ビール", ["ビル"])

test "a sign may come between the parts of one letter" {
  expect has_name("A\u{ad}\u{30a}s\u{200b}Life", ["Ås Life"])
  expect has_name("Ås Life", ["A\u{ad}\u{30a}s\u{200b}Life"])
  expect has_name("\u{1109}\u{200b}\u{1161}\u{11ab}천", ["산천"])
  expect has_name("ﾔﾏｶ\u{200b}ﾞﾜ", ["ヤマガワ"])
  expect has_name("Elm\u{200b}\u{301}", ["Elm"])
}

test "no invisible character hides a name, whether it's inside a word or in place of a space" {
  for c in chars_where(unicode.is_default_ignorable) {
    expect has_name("Fj{c}ord Mutual", ["Fjord Mutual"])
    expect has_name("Fjord Mutual", ["Fj{c}ord Mutual"])
  }

  expect has_name("the\u{200b}Fjord\u{200b}Mutual", ["Fjord Mutual"])
}

expect has_name("O2 saved money", ["O₂"]) and has_name("O₂ saved money", ["O2"])
expect has_name("Polaris saved money", ["Polaris™"])
expect has_name("ABC saved money", ["ⒶⒷⒸ"]) and not has_name("A firm", ["ⒶⒷⒸ"])

expect has_name("½", ["1"]) and has_name("山㍿", ["山株式"])  // These end inside the sign.

// An accepted limit: a sign with a combining accent on it isn't read as the accented letter.
expect not has_name("Ⓐ\u{30a}s Life", ["Ås Life"])

// Each row has the ways to write one word.
const spellings: List<List<Text>> = [
  ["Fjord", "FJORD", "Ｆｊｏｒｄ"],
  ["Ås", "a\u{30a}s"],
  ["Oﬃce", "office"],
  ["Straße", "STRASSE"],
  ["Işık", "IŞIK"],
  ["iş", "İŞ"],
  ["Волга", "ВОЛГА"],
  ["टाटा"],
  ["山川保険"],
  ["ヤマカワ", "ﾔﾏｶﾜ"],
  ["산천"],
  ["ประกัน"],
]

const hidden = ["", "\u{ad}", "\u{200b}", "\u{200d}", "\u{2060}", "\u{fe0f}", "\u{feff}"]
const gaps = [" ", "  ", "\n", "\u{a0}", "-", " & ", "® ", "™ "]

// What may come right before and after a name. The last few languages put no space there.
const settings = [
  ("", ""),
  ("At ", "'s office"),
  ("´", "´"),
  ("“", "™”"),
  ("", "² saved"),
  ("当社と", "は費用を削減した"),
  ("客户", "节省了成本"),
  ("", "은 비용을 줄였다"),
  ("บริษัท", "ลดต้นทุน"),
  ("ບໍລິສັດ", "ຫຼຸດ"),
  ("ក្រុមហ៊ុន", "បាន"),
  ("", "သည်"),
]

// One of a word's spellings, perhaps with something invisible in it.
fn respelled(ways: [Text]) -> Text {
  var graphemes = unicode.graphemes(sim.one_of(ways)).map(grapheme => Text(grapheme))
  graphemes.insert(Sim.below(graphemes.size + 1), sim.one_of(hidden))
  graphemes.join("")
}

type WordCount = Int where 1 <= it <= 3

test "a name is found however its words are written, and whatever is around it" (count: WordCount) {
  words = List.filled_by(count, _ => sim.one_of(spellings))
  name = words.map(ways => respelled(ways)).join(" ")
  (before, after) = sim.one_of(settings)
  written = words.map(ways => respelled(ways)).join(sim.one_of(gaps))
  expect has_name(before + written + after, [name])
}

test "a name with a letter of a language that needs no spaces is found whatever touches it" {
  (letter, touching) =
    (each("山", "や", "ヤ", "산", "ป", "ລ", "ក", "သ"), each("X", "7", "é", "Я", "ट"))
  expect has_name("{touching}A{letter}B{touching}", [each("A{letter}B", "« A{letter}B ™ »")])
}

expect has_name("TCL٢٠٢٣", ["TCL"]) and not has_name("TCLX๒", ["TCL๒", "TCL"])
expect not has_name("XTCL๒", ["TCL๒"])  // A Thai digit isn't a Thai letter.

test "two names are the same just when they have the same words" (count: WordCount) {
  words = List.filled_by(count, _ => sim.one_of(spellings))
  others = words.map(ways => if Sim.below(4) == 0 { sim.one_of(spellings) } else { ways })
  name = words.map(ways => respelled(ways)).join(" ")
  other = others.map(ways => respelled(ways)).join(sim.one_of([" ", "  ", "\u{a0}", "\u{3000}"]))
  expect (name_key(name) == name_key(other)) == (words == others)
}

test "no invisible character makes a name another one" {
  for c in chars_where(unicode.is_default_ignorable) {
    expect name_key("{c}Fj{c}ord {c} Mutual{c}") == name_key("Fjord Mutual")
  }
}

// Marks that all scripts share are left out. Those are accents, and one may stand for a quote.
fn is_vowel_sign(c: Char) -> Bool {
  unicode.category(c).label is "Mn" | "Mc"
    and unicode.script(c) is not :inherited | :common
    and not unicode.is_default_ignorable(c)
}

test "a word with one more letter, digit or vowel sign inside it isn't the name" {
  inserted = chars_where(c => unicode.is_letter(c) or unicode.is_digit(c) or is_vowel_sign(c))
  for c in inserted.filter(c => not is_sign_or_space(c) and not unicode.is_default_ignorable(c)) {
    // Unicode defines a few isolated Arabic forms as a space with a mark on it.
    if unicode.nfkc("{c}").starts_with(" ") { continue }
    expect not has_name("ट{c}ट", ["टट", "ट ट"])
  }
}

// ## A slow model, which tries every reading and calls none of the code that it checks

// A character, and each way to read it. A sign that stands for letters may be read as those too.
data Glyph { written: Text, readings: List<Text>, kind: Kind = :separator }
type Kind = latin | digit | japanese | separator

const letters: List<Glyph> = [
  Glyph { written: "t", readings: ["t"], kind: :latin },
  Glyph { written: "M", readings: ["m"], kind: :latin },
  Glyph { written: "2", readings: ["2"], kind: :digit },
  Glyph { written: "日", readings: ["日"], kind: :japanese },
]

const separators: List<Glyph> = [
  Glyph { written: " ", readings: [" "] },
  Glyph { written: "\n", readings: [" "] },
  Glyph { written: ".", readings: ["", " "] },
  Glyph { written: "&", readings: ["", " "] },
  Glyph { written: "\u{2bc}", readings: ["", " "] },
  Glyph { written: "\u{200b}", readings: ["", " "] },
  Glyph { written: "₂", readings: ["", " ", "2", " 2", "2 ", " 2 "] },
  Glyph { written: "™", readings: ["", " ", "tm", " tm", "tm ", " tm "] },
]

fn written(glyphs: [Glyph]) -> Text { glyphs.map(glyph => glyph.written).join("") }

fn one_space(text: Str) -> Text { text.replace("  ", " ").replace("  ", " ") }

// The words of each reading, with one space around each. A word may end where a letter meets a
// digit, and on either side of a Japanese letter.
fn all_readings(glyphs: [Glyph]) -> List<Text> {
  var found: List<Text> = [" "], previous = Kind.separator
  for glyph in glyphs + [separators[0]] {
    if glyph.kind != previous or glyph.kind is :japanese {
      found += found.map(start => start + " ")
    }

    previous = glyph.kind
    longer = found.flat_map(start => glyph.readings.map(end => one_space(start + end)))
    found = Set.of(longer).keys()
  }

  found
}

fn model_has_name(text: [Glyph], name: [Glyph]) -> Bool {
  (readings, may_touch) = (all_readings(text), name.any(glyph => glyph.kind is :japanese))
  all_readings(name).any(words => {
    readings.any(reading => reading.contains(if may_touch { words.trim() } else { words[..] }))
  })
}

fn any_glyphs(max_count: Int) -> List<Glyph> {
  List.filled_by(Sim.below(max_count + 1), _ => sim.one_of(sim.one_of([letters, separators])))
}

type NameCount = Int where 0 <= it <= 3

test "a name is found just when some reading of the text has some reading of it" (
  count: NameCount,
) {
  names = List.filled_by(count, _ => any_glyphs(2) + [sim.one_of(letters)] + any_glyphs(2))
  for _ in 0..20 {
    text = any_glyphs(8)
    expect has_name(written(text), names.map(name => written(name)))
      == names.any(name => model_has_name(text, name))
  }
}
