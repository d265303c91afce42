// A company of the table that stories are written about.
import error
import server/store
import ./companies { Company, Directory, Label, Name, max_companies }
import ./descriptions { Description, count_matches, crowd }
import ./labels { StoryLabels }
import ./old_data { CustomerV1 }

// A crowd of one would be the customer alone.
pub type Minimum = Int where 2 <= it <= max_companies

pub type Spare = Int where 0 <= it <= max_companies

// A customer is stored under its company's id, so that no company can have two records.
pub data Customer {
  name: Name,
  former_names: List<Name> = [],
  minimum: Minimum,  // the agreed number of companies that its details have to match
  spare: Spare = 0,  // how many companies beyond `minimum` a release has to leave
  descriptions: List<Description> = [],  // of every piece that was ever released, once each
  labels: StoryLabels = StoryLabels {},  // that those pieces came under
}

pub Customer is store.Row {
  version = 2
  fn upgrade(take old: CustomerV1) -> Customer { old.upgraded() }
}

// A label that ruled no company out in one table may do so in a later one, so it's counted along
// with what the pieces said.
pub fn Customer.all_known(self) -> List<Description> {
  claim every piece: Description {
    result.has(piece) == (@descriptions.has(piece) or @labels.as_descriptions().has(piece))
  }

  claim every company: Company {
    (every piece in result { piece.fits(company) }) == @could_be(company)
  }

  @descriptions + @labels.as_descriptions()
}

// Every description and every label that was released is true of `company`.
pub spec fn Customer.could_be(self, company: Company) -> Bool {
  (every piece in @descriptions { piece.fits(company) }) and @labels.are_true_of(company)
}

pub fn Customer.names(self) -> List<Name> {
  claim every name: Name {
    result.has(name) == (name == @name or @former_names.has(name))
  }

  @former_names + [@name]
}

// Takes the name that a new table gives the customer, which has the id `id`, and returns whether
// that's a change. Fails if the table has one of its names under another id, since that row could
// become a second customer about which nothing seemed to be known.
pub fn Customer.follow(edit self, id: Str, directory: Directory) -> Bool {
  claim @name == old @name or @former_names.has(old @name)
  claim every earlier in old @former_names { @former_names.has(earlier) }

  for name in @names() {
    if directory.row_named(name) is some(listed) and listed.id != id {
      moved = error.conflict("has the name of a customer with another id", code: "customer_moved")
      fail error.with_field(moved, "companies[{listed.at}]")
    }
  }

  name = directory.name_of(id) else return false
  if name == @name { return false }
  @former_names.push_unique(@name)
  @name = name
  true
}

// The customer's row in the table, which a later table may have left out.
pub fn company_in(companies: [Company], id: Str) -> Company {
  companies.first_where(company => company.id == id)
    else fail error.conflict("no company in the table has that id", code: "not_in_table")
}

pub fn too_few_matches() -> error.Error {
  error.conflict("too few companies in the table would match", code: "too_few_matches")
}

fn uses_spare() -> error.Error {
  error.conflict("too few companies would be left to spare", code: "uses_spare")
}

pub fn names_customer() -> error.Error {
  error.conflict("the story has the customer's name in it", code: "names_customer")
}

// Along with all that's known, it fits the agreed number plus the spare, or rules out no company
// that still fits what's known.
pub spec fn Customer.keeps_spare(self, companies: [Company], description: Description) -> Bool {
  crowd(companies, @all_known() + [description]) >= @minimum + @spare
    or every company in companies {
      if (every piece in @all_known() { piece.fits(company) }) { description.fits(company) }
    }
}

pub spec fn Customer.is_safe(self, companies: [Company], description: Description) -> Bool {
  crowd(companies, @all_known() + [description]) >= @minimum
    and @keeps_spare(companies, description)
}

// The fewest companies that a safe description fits, along with all that's known.
pub fn Customer.safe_minimum(self, companies: [Company]) -> Int {
  claim every description: Description {
    @is_safe(companies, description) == (crowd(companies, @all_known() + [description]) >= result)
  }

  count_matches(companies, @all_known()).clamp(@minimum, @minimum + @spare)
}

// Fails unless `description` is safe. Returns how many companies fit it and all that's known.
pub fn Customer.check_safe(self, companies: [Company], description: Description) -> Int {
  claim succeeds == @is_safe(companies, description)
  claim if succeeds { result == crowd(companies, @all_known() + [description]) }

  matches = count_matches(companies, @all_known() + [description])
  if matches < @minimum { fail too_few_matches() }
  if matches < @minimum + @spare and matches < count_matches(companies, @all_known()) {
    fail uses_spare()
  }

  matches
}

// The labels that a piece comes under, and how many companies fit all that's known once it's out.
pub data Disclosure { labels: StoryLabels, matches: Int }

// Adds a preview's description to what's known, with those of its labels that are still shared. The
// table, the agreed number, the spare and what's known may each have changed since the preview.
pub fn Customer.disclose(
  edit self,
  companies: [Company],
  id: Str,
  description: Description,
  preview_labels: StoryLabels,
) -> Disclosure {
  claim if succeeds {
    result.matches == companies.count(company => @could_be(company)) and result.matches >= @minimum
  }

  claim if succeeds {
    companies.any(company => company.id == id and description.fits(company))
  }

  claim if succeeds {
    result.matches >= min(@minimum + @spare, crowd(companies, (old self).all_known()))
  }

  claim if succeeds { @descriptions.has(description) }
  claim every earlier in old @descriptions { @descriptions.has(earlier) }
  claim if succeeds {
    every label: Label {
      @labels.industries.has(label)
          == ((old @labels).industries.has(label) or result.labels.industries.has(label))
        and @labels.regions.has(label)
          == ((old @labels).regions.has(label) or result.labels.regions.has(label))
    }
  }

  claim every earlier in (old @labels).industries { @labels.industries.has(earlier) }
  claim every earlier in (old @labels).regions { @labels.regions.has(earlier) }

  // The labels cost no matches.
  claim if succeeds {
    result.matches == crowd(companies, (old self).all_known() + [description])
  }

  // A piece that's true and safe is never refused.
  claim if companies.first_where(company => company.id == id) is some(own)
      and description.fits(own)
      and (old self).is_safe(companies, description) {
    succeeds
  }

  if not description.fits(company_in(companies, id)) {
    fail error.conflict("the preview is no longer true of the customer", code: "no_longer_true")
  }

  matches = @check_safe(companies, description)
  labels = preview_labels.still_shared(description, companies)

  // The labels rule out no company that the description doesn't, so `matches` stays right.
  prove every company in companies {
    if description.fits(company) { labels.are_true_of(company) }
  }

  @descriptions.push_unique(description)
  @labels = @labels.union(labels)
  prove every company in companies {
    @could_be(company)
      == (every piece in (old self).all_known() + [description] { piece.fits(company) })
  }

  Disclosure { labels, matches }
}
