// Finds the most informative description of a customer that still fits enough companies.
import ./companies { Company, Label }
import ./descriptions { Band, Description, band_fits, combine, label_fits }

// The details that a draft has slots for.
pub data Wanted { industry: Bool = false, region: Bool = false, size: Bool = false }

// Bands begin and end only at these numbers. One that was fitted to the customer's own number, or
// to its neighbors', would give that number away.
const rungs = [1, 10, 50, 100, 250, 500, 1_000, 2_500, 5_000, 10_000, 25_000, 50_000, 100_000]

// `matches` is how many companies the description fits when it's read alone.
data Candidate { description: Description, matches: Int }

// Returns none if what's `known` from earlier pieces already fits fewer than `minimum` companies.
//
// The best description fills the most slots, and among those, fits the fewest companies. A tie goes
// to the narrowest industry, then region, then band.
pub fn best_description(
  companies: [Company],
  known: [Description],
  minimum: Int,
  customer: Company,
  wanted: Wanted,
) -> Description? {
  combined = combine(known)
  suspects = companies.filter(company => combined.fits(company))
  sizes = size_options(customer.staff, wanted.size)
  var safe = List<Candidate>()
  for industry in label_options(customer.industry, wanted.industry) {
    for region in label_options(customer.region, wanted.region) {
      // Labels are compared once here, so that each band only has to compare numbers.
      all_staff = staff_numbers(companies, industry, region)
      suspect_staff = staff_numbers(suspects, industry, region)
      for size in sizes {
        if suspect_staff.count(staff => band_fits(size, staff)) < minimum { continue }
        matches = all_staff.count(staff => band_fits(size, staff))
        safe.push(Candidate { description: Description { industry, region, size }, matches })
      }
    }
  }

  safe.min_by(candidate => (blanks(candidate.description), candidate.matches))?.description
}

fn blanks(description: Description) -> Int {
  Int(description.industry is none)
    + Int(description.region is none)
    + Int(description.size is none)
}

fn staff_numbers(companies: [Company], industry: Label?, region: Label?) -> List<Int> {
  var numbers = List<Int>()
  for company in companies {
    if label_fits(industry, company.industry) and label_fits(region, company.region) {
      numbers.push(company.staff)
    }
  }

  numbers
}

// Each of the customer's labels, narrowest first, and then none.
fn label_options(labels: [Label], is_wanted: Bool) -> List<Label?> {
  var options = List<Label?>()
  if is_wanted {
    for label in labels { options.push(label) }
  }

  options.push(none)
  options
}

// Each band that holds `staff`, narrowest first, and then none.
fn size_options(staff: Int, is_wanted: Bool) -> List<Band?> {
  var options = List<Band?>()
  if is_wanted {
    for band in bands {
      if band_fits(band, staff) { options.push(band) }
    }
  }

  options.push(none)
  options
}

const bands: List<Band> = all_bands()

// Every band between two rungs or from a rung up, by the number of rungs that it spans. "1 or more"
// is left out, since it says nothing.
fn all_bands() -> List<Band> {
  var found = List<Band>()
  for span in 1..rungs.size {
    for low in 0..=rungs.size - span {
      found.push(Band { min: rungs[low], max: rungs.get(low + span).map(next => next - 1) })
    }
  }

  found
}
