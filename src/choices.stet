// The descriptions that a story may be given, whether the service picks one or a marketer does.
import error
import ./companies { Company, Label }
import ./customers { Customer, names_customer, too_few_matches }
import ./descriptions { Description, crowd }
import ./names { has_name }
import ./search { Candidate, Search, Wanted, avoids, is_allowed, is_as_informative }

// The customer that a story is about, with today's table and its own row in it.
pub data Subject { customer: Customer, companies: Frozen<List<Company>>, row: Company }

// It uses only the draft's slots and the fixed bands, is true and safe, and has no label with the
// customer's name in it.
spec fn Subject.may_choose(self, description: Description, wanted: Wanted) -> Bool {
  is_allowed(description, wanted)
    and description.fits(@row)
    and @customer.is_safe(@companies.value, description)
    and (if description.industry is some(label) { not has_name(label, @customer.names()) })
    and (if description.region is some(label) { not has_name(label, @customer.names()) })
}

// What's already known fits fewer than the agreed number.
spec fn Subject.is_exposed(self) -> Bool {
  crowd(@companies.value, @customer.all_known()) < @customer.minimum
}

// The customer's labels that have one of its names in them.
fn Subject.barred_labels(self) -> List<Label> {
  names = @customer.names()
  (@row.industry + @row.region).filter(label => has_name(label, names))
}

// Fails with the first reason why a marketer can't choose `description`.
pub fn Subject.check_choice(self, description: Description, wanted: Wanted) {
  claim succeeds == @may_choose(description, wanted)

  if not wanted.allows(description) {
    fail error.bad_request(
      "the description has a detail with no slot, or a band that isn't one of the fixed ones",
      code: "bad_description",
    )
  }

  if not description.fits(@row) {
    fail error.conflict("the description isn't true of the customer", code: "not_true")
  }

  _ = @customer.check_safe(@companies.value, description)
  if not avoids(description, @barred_labels()) { fail names_customer() }
}

// The most informative description that could be chosen.
pub fn Subject.pick(self, wanted: Wanted) -> Description {
  claim fails == @is_exposed()
  claim if succeeds { @may_choose(result, wanted) }
  claim if succeeds {
    every other: Description {
      if @may_choose(other, wanted) { is_as_informative(@companies.value, result, other) }
    }
  }

  @options(wanted)[0].description
}

// The descriptions that are worth choosing, best first.
pub fn Subject.options(self, wanted: Wanted) -> List<Candidate> {
  claim fails == @is_exposed()
  claim if succeeds { not result.is_empty() }
  claim if succeeds {
    every option in result {
      @may_choose(option.description, wanted)
        and option.matches == crowd(@companies.value, @customer.all_known() + [option.description])
    }
  }

  claim if succeeds {
    every other: Description {
      if @may_choose(other, wanted) {
        (any option in result { option.description.is_as_narrow_as(other, @row) })
          and is_as_informative(@companies.value, result[0].description, other)
      }
    }
  }

  search = Search {
    companies: @companies,
    row: @row,
    known: @customer.all_known(),
    safe_minimum: @customer.safe_minimum(@companies.value),
    wanted,
    barred: @barred_labels(),
  }

  options = search.best_candidates()
  if options.is_empty() { fail too_few_matches() }
  options
}
