// What a draft's text should become, said a byte at a time and with no template. Only claims use
// this. Don't merge it with `parse`, or one slip would change both.
part of drafts

// `text` with each doubled brace halved, and each slot replaced by its words.
pub spec fn filled(text: [u8], results: Results, description: Description) -> [u8] {
  decreases text.size

  first = text.first() else return []
  if is_doubled_brace(text) { return [first] + filled(text[2..], results, description) }
  if first == '{' and text.find('}') is some(end) {
    return slot_words(text[1..end], results, description)
      + filled(text[end + 1..], results, description)
  }

  [first] + filled(text[1..], results, description)
}

// Whether every brace in `text` is doubled, or belongs to a slot that can be filled.
pub spec fn is_well_formed(text: [u8], results: Results) -> Bool {
  decreases text.size

  first = text.first() else return true
  if is_doubled_brace(text) { return is_well_formed(text[2..], results) }
  if first == '{' and text.find('}') is some(end) {
    return is_slot(text[1..end], results) and is_well_formed(text[end + 1..], results)
  }

  first != '{' and first != '}' and is_well_formed(text[1..], results)
}

spec fn is_doubled_brace(text: [u8]) -> Bool {
  text.size >= 2 and text[0] is '{' | '}' and text[1] == text[0]
}

spec fn is_slot(name: [u8], results: Results) -> Bool {
  name == "industry"
    or name == "region"
    or name == "size"
    or result_named(name, results) is not none
}

spec fn slot_words(name: [u8], results: Results, description: Description) -> [u8] {
  if name == "industry" { return description.industry_words() }
  if name == "region" { return description.region_words() }
  if name == "size" { return size_phrase(description.size).words() }
  figure = result_named(name, results) else return []
  figure.rounded().words()
}

spec fn result_named(name: [u8], results: Results) -> Figure? {
  if not name.starts_with("result:") { return none }
  key = name[7..]
  if key.size <= Size.max_items() and is_utf8(key) { results.get(key) } else { none }
}

// ## The proof that a template gives the same

pub spec fn joined(parts: [Part], description: Description) -> [u8] {
  parts.flat_map(part => part_words(part, description))
}

spec fn part_words(part: Part, description: Description) -> [u8] {
  match part {
    :prose(words) => words
    :industry => description.industry_words()
    :region => description.region_words()
    :size => size_phrase(description.size).words()
    :figure(rounded) => rounded.words()
  }
}

proof fn prose_is_kept(text: [u8], end: Int, results: Results) {
  require 0 <= end <= text.size, every i in 0..end { text[i] != '{' and text[i] != '}' }
  decreases end

  claim is_well_formed(text, results) == is_well_formed(text[end..], results)
  claim every description: Description {
    filled(text, results, description) == text[..end] + filled(text[end..], results, description)
  }

  if end > 0 { prose_is_kept(text[1..], end - 1, results) }
}
