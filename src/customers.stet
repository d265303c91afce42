// A company of the table that stories are written about.
import error
import ./companies { Company, Directory, Name, max_companies }
import ./descriptions { Description, count_matches, crowd }

// A crowd of one would be the customer alone.
pub type Minimum = Int where 2 <= it <= max_companies

pub type Spare = Int where 0 <= it <= max_companies

// A customer is stored under its company's id, so that no company can have two records.
pub data Customer {
  name: Name,
  former_names: List<Name> = [],
  minimum: Minimum,                 // the agreed number of companies that its details have to match
  known: List<Description> = [],    // what every piece that was ever released has said, once each
  spare: Spare = 0,                 // how many companies beyond `minimum` a release has to leave
  implied: List<Description> = [],  // the labels that those pieces came under, once each
}

// A label that went without saying in one table may rule companies out in a later one, so it's
// counted along with what the pieces said.
pub fn Customer.all_known(self) -> List<Description> {
  claim every piece: Description {
    result.has(piece) == (@known.has(piece) or @implied.has(piece))
  }

  @known + @implied
}

pub fn Customer.names(self) -> List<Name> {
  claim every name: Name {
    result.has(name) == (name == @name or @former_names.has(name))
  }

  @former_names + [@name]
}

// Takes the name that a new table gives the customer, which has the id `id`, and returns whether
// that's a change. Fails if the table has one of its names under another id, since that row could
// become a second customer about which nothing seemed to be known.
pub fn Customer.follow(edit self, id: Str, directory: Directory) -> Bool {
  claim @name == old @name or @former_names.has(old @name)
  claim every earlier in old @former_names { @former_names.has(earlier) }

  for name in @names() {
    if directory.row_named(name) is some(listed) and listed.id != id {
      moved = error.conflict("has the name of a customer with another id", code: "customer_moved")
      fail error.with_field(moved, "companies[{listed.at}]")
    }
  }

  name = directory.name_of(id) else return false
  if name == @name { return false }
  @former_names.push_unique(@name)
  @name = name
  true
}

// The customer's row in the table, which a later table may have left out.
pub fn company_in(companies: [Company], id: Str) -> Company {
  companies.first_where(company => company.id == id)
    else fail error.conflict("no company in the table has that id", code: "not_in_table")
}

pub fn too_few_matches() -> error.Error {
  error.conflict("too few companies in the table would match", code: "too_few_matches")
}

fn uses_spare() -> error.Error {
  error.conflict("too few companies would be left to spare", code: "uses_spare")
}

pub fn names_customer() -> error.Error {
  error.conflict("the story has the customer's name in it", code: "names_customer")
}

// Along with all that's known, it fits the agreed number plus the spare, or rules out no company
// that still fits what's known.
pub spec fn Customer.keeps_spare(self, companies: [Company], description: Description) -> Bool {
  crowd(companies, @all_known() + [description]) >= @minimum + @spare
    or every company in companies {
      if (every piece in @all_known() { piece.fits(company) }) { description.fits(company) }
    }
}

pub spec fn Customer.is_safe(self, companies: [Company], description: Description) -> Bool {
  crowd(companies, @all_known() + [description]) >= @minimum
    and @keeps_spare(companies, description)
}

// The fewest companies that a safe description fits, along with all that's known.
pub fn Customer.safe_minimum(self, companies: [Company]) -> Int {
  claim every description: Description {
    @is_safe(companies, description) == (crowd(companies, @all_known() + [description]) >= result)
  }

  count_matches(companies, @all_known()).clamp(@minimum, @minimum + @spare)
}

// Fails unless `description` is safe. Returns how many companies fit it and all that's known.
pub fn Customer.check_safe(self, companies: [Company], description: Description) -> Int {
  claim succeeds == @is_safe(companies, description)
  claim if succeeds { result == crowd(companies, @all_known() + [description]) }

  matches = count_matches(companies, @all_known() + [description])
  if matches < @minimum { fail too_few_matches() }
  if matches < @minimum + @spare and matches < count_matches(companies, @all_known()) {
    fail uses_spare()
  }

  matches
}

// The labels that a piece comes under, and how many companies fit all that's known once it's out.
pub data Disclosure { implied: List<Description>, matches: Int }

// Adds `description` to what's known, with the labels that its preview has `shown` and that it
// still implies. The table, the agreed number, the spare and what's known may each have changed
// since.
pub fn Customer.disclose(
  edit self,
  companies: [Company],
  id: Str,
  description: Description,
  shown: [Description],
) -> Disclosure {
  claim if succeeds {
    result.matches == crowd(companies, @known + @implied) and result.matches >= @minimum
  }

  claim if succeeds {
    companies.any(company => company.id == id and description.fits(company))
  }

  claim if succeeds {
    result.matches >= min(@minimum + @spare, crowd(companies, (old self).all_known()))
  }

  claim if succeeds { @known.has(description) }
  claim every earlier in old @known { @known.has(earlier) }
  claim if succeeds {
    every label: Description {
      @implied.has(label) == ((old @implied).has(label) or result.implied.has(label))
    }
  }

  claim every earlier in old @implied { @implied.has(earlier) }

  // The labels cost no matches.
  claim if succeeds {
    result.matches == crowd(companies, (old self).all_known() + [description])
  }

  // A piece that's true and safe is never refused.
  claim if companies.first_where(company => company.id == id) is some(own)
      and description.fits(own)
      and (old self).is_safe(companies, description) {
    succeeds
  }

  if not description.fits(company_in(companies, id)) {
    fail error.conflict("the preview is no longer true of the customer", code: "no_longer_true")
  }

  matches = @check_safe(companies, description)
  implied = description.still_implied(companies, shown)
  @known.push_unique(description)
  add_missing(edit @implied, implied)
  prove every company in companies {
    (every piece in @known + @implied { piece.fits(company) })
      == (every piece in (old self).all_known() + [description] { piece.fits(company) })
  }

  Disclosure { implied, matches }
}

fn add_missing(edit labels: List<Description>, more: [Description]) {
  claim every label: Description {
    labels.has(label) == ((old labels).has(label) or more.has(label))
  }

  for label in more { labels.push_unique(label) }
}
