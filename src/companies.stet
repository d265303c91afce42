// The table of comparable companies, which is the crowd that a customer hides in.
import error
import json { Json }
import unicode
import ./names { name_key }

pub const max_companies = 20_000
const max_labels = 6

pub type CompanyId = Text
  where 1 <= it.size <= 64 and it.bytes.all(b => b.is_letter() or b.is_digit() or b is '-' | '_'),
    "must be 1 to 64 letters, digits, hyphens or underscores"

pub type Name = Text where is_tidy(it, 200), "must be 1 to 200 bytes, with no space around them"
pub type Label = Text where is_tidy(it, 80), "must be 1 to 80 bytes, with no space around them"

// The true ways to name an industry or a region, from the narrowest to the broadest, as in
// ["Norway", "the Nordics", "Europe"].
pub type Labels = List<Label> where 1 <= it.size <= max_labels, "must have 1 to 6 labels"

pub type Headcount = Int where 1 <= it <= 100_000_000

pub data Company { id: CompanyId, name: Name, industry: Labels, region: Labels, staff: Headcount }
pub Company is Json

fn is_tidy(text: Str, max_size: Int) -> Bool {
  1 <= text.size <= max_size and unicode.trim(text) == text
}

// A table's rows, by id and by name.
pub type Directory { names: Map<Text, Name> = Map(), rows: Map<Text, Listed> = Map() }
pub data Listed { at: Size, id: Text }

// Fails with a 400 if two rows share an id or a name. A company that was listed twice would make a
// crowd look larger than it is.
pub fn Directory.new(companies: [Company]) -> Directory {
  claim succeeds == every at in 0..companies.size { not is_repeat(companies, at) }

  var directory = Directory {}
  for at, company in companies {
    invariant every i in 0..at { not is_repeat(companies, i) }
    invariant every id: Text {
      directory.names.has(id) == any i in 0..at { companies[i].id == id }
    }

    invariant every text: Text {
      directory.rows.has(text) == any i in 0..at { name_key(companies[i].name) == text }
    }

    key = name_key(company.name)
    if directory.names.has(company.id) or directory.rows.has(key) {
      repeated = error.bad_request("has the id or the name of an earlier row", code: "listed_twice")
      fail error.with_field(repeated, "companies[{at}]")
    }

    directory.names[company.id] = company.name
    directory.rows[key] = Listed { at, id: company.id }
  }

  directory
}

spec fn is_repeat(companies: [Company], at: Int) -> Bool {
  row = companies.get(at) else return false
  any earlier in companies[..at] {
    earlier.id == row.id or name_key(earlier.name) == name_key(row.name)
  }
}

pub fn Directory.name_of(self, id: Str) -> Name? { @names.get(id) }
pub fn Directory.row_named(self, name: Str) -> Listed? { @rows.get(name_key(name)) }
