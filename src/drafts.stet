// A marketer's draft, and how its slots are filled. The slots are {industry}, {region}, {size} and
// {result:NAME}, and a brace that's meant as itself is doubled.
part filling

import error
import json { Json }
import ./companies { Name }
import ./descriptions { Description, size_phrase }
import ./names { any_has_name }
import ./rounding { Figure, Rounded }
import ./search { Wanted }

pub type Title = Text where not it.is_blank() and it.size <= 300, "must be 1 to 300 bytes"
pub type Body = Text where not it.is_blank() and it.size <= 50_000, "must be 1 to 50,000 bytes"
pub type ResultName = Text where 1 <= it.size <= 64, "must be 1 to 64 bytes"
pub type Results = Map<ResultName, Figure> where it.size <= 100, "must have at most 100 results"

pub data Draft { title: Title, body: Body, results: Results = Map() }
pub Draft is Json

// The words that a reader gets.
pub data Wording { title: Text, body: Text }

type Part = prose(Text) | industry | region | size | figure(Rounded)

// A draft that has been split at its slots. It has neither the exact results nor their names, so
// filling it can't show them.
pub type Template { title: List<Part>, body: List<Part> }

// The words that a reader would get. Fails as `template` does.
pub fn Draft.wording(self, description: Description) -> Wording {
  claim succeeds == (is_well_formed(@title, @results) and is_well_formed(@body, @results))
  claim if succeeds { result.title == filled(@title, @results, description) }
  claim if succeeds { result.body == filled(@body, @results, description) }

  @template().fill(description)
}

// Fails with a 400 if a slot is misspelled, since it would otherwise be published as it stands.
pub fn Draft.template(self) -> Template {
  claim succeeds == (is_well_formed(@title, @results) and is_well_formed(@body, @results))
  claim if succeeds {
    every description: Description {
      joined(result.title, description) == filled(@title, @results, description)
        and joined(result.body, description) == filled(@body, @results, description)
    }
  }

  Template {
    title: parse(@title, @results) catch e { fail error.with_field(e, "title") },
    body: parse(@body, @results) catch e { fail error.with_field(e, "body") },
  }
}

fn parse(text: Str, results: Results) -> List<Part> {
  claim succeeds == is_well_formed(text, results)
  claim if succeeds {
    every description: Description {
      joined(result, description) == filled(text, results, description)
    }
  }

  var parts = List<Part>(), rest = text
  while rest.find_in(braces) is some(at) {
    invariant is_well_formed(rest, results) == is_well_formed(text, results)
    invariant every description: Description {
      joined(parts, description) + filled(rest, results, description)
        == filled(text, results, description)
    }

    proof prose_is_kept(rest, at, results)
    parts.push(:prose(rest[..at]))
    rest = rest[at..]
    if rest.starts_with(`{{`) or rest.starts_with("}}") {
      parts.push(:prose(rest[..1]))
      rest = rest[2..]
    } else if rest.starts_with(`{`) and rest.find('}') is some(end) {
      parts.push(slot(rest[1..end], results))
      rest = rest[end + 1..]
    } else {
      fail error.bad_request("has a brace that isn't part of a slot", code: "bad_slot")
    }
  }

  proof prose_is_kept(rest, rest.size, results)
  parts.push(:prose(rest))
  parts
}

const braces = ascii_set(`{}`)

fn slot(name: Str, results: Results) -> Part {
  claim succeeds == is_slot(name, results)
  claim if succeeds {
    every description: Description {
      part_words(result, description) == slot_words(name, results, description)
    }
  }

  if name.strip_prefix("result:") is some(key) {
    figure = results.get(key)
      else fail error.bad_request("has a slot for a result that isn't given", code: "bad_slot")
    return :figure(figure.rounded())
  }

  match name {
    "industry" => :industry
    "region" => :region
    "size" => :size
    else => fail error.bad_request("has a slot of an unknown kind", code: "bad_slot")
  }
}

pub fn Template.wanted(self) -> Wanted {
  parts = @title + @body
  Wanted { industry: parts.has(:industry), region: parts.has(:region), size: parts.has(:size) }
}

pub fn Template.fill(self, description: Description) -> Wording {
  Wording { title: fill_parts(@title, description), body: fill_parts(@body, description) }
}

fn fill_parts(parts: [Part], description: Description) -> Text {
  claim result == joined(parts, description)

  var text = ""
  for part in parts {
    match part {
      :prose(words) => text.add(words)
      :industry => text.add(description.industry_words())
      :region => text.add(description.region_words())
      :size => text.add(description.size_words())
      :figure(rounded) => text.add(rounded.words())
    }
  }

  text
}

// Whether the prose has one of `names`, even right beside a slot.
pub fn Template.mentions(self, names: [Name]) -> Bool {
  any_has_name(passages(@title) + passages(@body), names)
}

// The prose, split at its slots.
fn passages(parts: [Part]) -> List<Text> {
  var found = List<Text>(), passage = ""
  for part in parts {
    if part is :prose(words) { passage.add(words) } else { found.push(replace(edit passage, "")) }
  }

  found + [passage]
}

// Whether a reader would find one of `names`. A slot can supply part of one, as in
// "Fjord {industry}".
pub fn Wording.mentions(self, names: [Name]) -> Bool { any_has_name([@title, @body], names) }
