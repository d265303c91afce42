// A company of the table that stories are written about.
import error
import ./companies { Company, Name, max_companies }
import ./descriptions { Description, count_matches }

// A crowd of one would be the customer alone.
pub type Minimum = Int where 2 <= it <= max_companies

// A customer is stored under its company's id, so that no company can have two records.
pub data Customer {
  name: Name,
  minimum: Minimum,               // the agreed number of companies that its details have to match
  known: List<Description> = [],  // what every piece that was ever released has said, once each
}

// The customer's row in the table, which a later table may have left out.
pub fn company_in(companies: [Company], id: Str) -> Company {
  companies.first_where(company => company.id == id)
    else fail error.conflict("no company in the table has that id", code: "not_in_table")
}

pub fn too_few_matches() -> error.Error {
  error.conflict("too few companies in the table would match", code: "too_few_matches")
}

// Adds `description` to what's known, and returns how many companies all of that then matches. The
// table, the agreed number and what's known may each have changed since the preview was made.
pub fn Customer.disclose(
  edit self,
  companies: [Company],
  id: Str,
  description: Description,
) -> Int {
  if not description.fits(company_in(companies, id)) {
    fail error.conflict("the preview is no longer true of the customer", code: "no_longer_true")
  }

  matches = count_matches(companies, @known + [description])
  if matches < @minimum { fail too_few_matches() }
  @known.push_unique(description)
  matches
}
