// Finds the most informative descriptions of a customer that still fit enough companies.
import ./companies { Company, Label }
import ./descriptions { Band, Description, band_fits, combine, crowd, label_fits }

// The details that a draft has slots for.
pub data Wanted { industry: Bool = false, region: Bool = false, size: Bool = false }

// Bands begin and end only at these numbers. One that was fitted to the customer's own number, or
// to its neighbors', would give that number away.
const rungs = [1, 10, 50, 100, 250, 500, 1_000, 2_500, 5_000, 10_000, 25_000, 50_000, 100_000]

// How many companies a description fits along with what's known, and when it's read alone.
pub data Candidate { description: Description, matches: Int, matches_alone: Int }

// All that the search for one story's description goes by.
pub data Search {
  companies: Frozen<List<Company>>,
  row: Company,              // the customer's own
  known: List<Description>,  // all that earlier pieces have made known
  safe_minimum: Int,         // how many companies have to be left, allowing for the spare
  wanted: Wanted,
  barred: List<Label> = [],  // labels that mustn't be used
}

// It's true of the customer, uses only the draft's slots and no barred label, and leaves enough
// companies.
pub spec fn Search.qualifies(self, description: Description) -> Bool {
  description.fits(@row)
    and is_allowed(description, @wanted)
    and avoids(description, @barred)
    and crowd(@companies.value, @known + [description]) >= @safe_minimum
}

// The descriptions that qualify, best first. One is left out if an earlier one is at least as
// narrow. There are none if what's known already fits too few companies.
//
// The best description fills the most slots, and among those, fits the fewest companies. A tie goes
// to the narrowest industry, then region, then band.
pub fn Search.best_candidates(self) -> List<Candidate> {
  claim result.is_empty() == (crowd(@companies.value, @known) < @safe_minimum)
  claim every candidate in result {
    @qualifies(candidate.description)
      and candidate.matches == crowd(@companies.value, @known + [candidate.description])
  }

  claim every other: Description {
    if @qualifies(other) {
      is_covered(other, result, @row)
        and is_as_informative(@companies.value, result[0].description, other)
    }
  }

  ranked = @all_candidates()
    .sorted_by(candidate => (blanks(candidate.description), candidate.matches_alone))
  without_broader(ranked, @row)
}

spec fn is_covered(description: Description, candidates: [Candidate], row: Company) -> Bool {
  any candidate in candidates { candidate.description.is_as_narrow_as(description, row) }
}

// They're in the order that settles a tie.
fn Search.all_candidates(self) -> List<Candidate> {
  claim result.is_empty() == (crowd(@companies.value, @known) < @safe_minimum)
  claim every candidate in result {
    @qualifies(candidate.description)
      and candidate.matches == crowd(@companies.value, @known + [candidate.description])
      and candidate.matches_alone == fitting(@companies.value, candidate.description)
  }

  claim every other: Description {
    if @qualifies(other) { is_listed(other, result) }
  }

  combined = combine(@known)
  suspects = @companies.value.filter(company => combined.fits(company))
  prove every piece: Description {
    fitting(suspects, piece) == crowd(@companies.value, @known + [piece])
  }

  prove fitting(suspects, Description {}) == crowd(@companies.value, @known)

  safe_candidates(
    @companies.value,
    suspects,
    @safe_minimum,
    label_options(@row.industry, @wanted.industry, @barred),
    label_options(@row.region, @wanted.region, @barred),
    size_options(@row.staff, @wanted.size),
  )
}

fn without_broader(ranked: [Candidate], row: Company) -> List<Candidate> {
  claim result.first() == ranked.first()
  claim every candidate in result { ranked.has(candidate) }
  claim every candidate in ranked { is_covered(candidate.description, result, row) }

  var kept = List<Candidate>()
  for candidate in ranked {
    // Each one that was left out has a kept one that's as narrow, so it needn't be compared.
    if not kept.any(earlier => earlier.description.is_as_narrow_as(candidate.description, row)) {
      kept.push(candidate)
    }
  }

  kept
}

// It says nothing that the draft has no slot for, and its band is one of the fixed ones.
pub spec fn is_allowed(description: Description, wanted: Wanted) -> Bool {
  (wanted.industry or description.industry is none)
    and (wanted.region or description.region is none)
    and (if description.size is some(band) { wanted.size and bands.has(band) })
}

pub fn Wanted.allows(self, description: Description) -> Bool {
  claim result == is_allowed(description, self)

  if description.industry is not none and not @industry { return false }
  if description.region is not none and not @region { return false }
  band = description.size else return true
  @size and bands.has(band)
}

pub fn avoids(description: Description, barred: [Label]) -> Bool {
  barred.all(label => description.industry != label and description.region != label)
}

pub spec fn is_as_informative(companies: [Company], best: Description, other: Description) -> Bool {
  blanks(best) < blanks(other)
    or (blanks(best) == blanks(other) and fitting(companies, best) <= fitting(companies, other))
}

spec fn fitting(companies: [Company], description: Description) -> Int {
  companies.count(company => description.fits(company))
}

fn blanks(description: Description) -> Int {
  Int(description.industry is none)
    + Int(description.region is none)
    + Int(description.size is none)
}

// Every combination of the options that fits at least `safe_minimum` of the suspects.
fn safe_candidates(
  companies: [Company],
  suspects: [Company],
  safe_minimum: Int,
  industries: [Label?],
  regions: [Label?],
  sizes: [Band?],
) -> List<Candidate> {
  claim every candidate in result {
    is_among(candidate.description, industries, regions, sizes)
      and candidate.matches >= safe_minimum
      and candidate.matches == fitting(suspects, candidate.description)
      and candidate.matches_alone == fitting(companies, candidate.description)
  }

  claim every other: Description {
    if is_among(other, industries, regions, sizes) and fitting(suspects, other) >= safe_minimum {
      is_listed(other, result)
    }
  }

  var safe = List<Candidate>()
  for i, industry in industries {
    for r, region in regions {
      // Labels are compared once here, so that each band only has to compare numbers.
      all_staff = staff_numbers(companies, industry, region)
      suspect_staff = staff_numbers(suspects, industry, region)
      for s, size in sizes {
        invariant every other: Description {
          if (is_among(other, industries[..i], regions, sizes)
                or is_among(other, [industry], regions[..r], sizes)
                or is_among(other, [industry], [region], sizes[..s]))
              and fitting(suspects, other) >= safe_minimum {
            is_listed(other, safe)
          }
        }

        matches = suspect_staff.count(staff => band_fits(size, staff))
        if matches < safe_minimum { continue }
        matches_alone = all_staff.count(staff => band_fits(size, staff))
        description = Description { industry, region, size }
        safe.push(Candidate { description, matches, matches_alone })
      }
    }
  }

  safe
}

spec fn is_among(
  description: Description,
  industries: [Label?],
  regions: [Label?],
  sizes: [Band?],
) -> Bool {
  industries.has(description.industry)
    and regions.has(description.region)
    and sizes.has(description.size)
}

spec fn is_listed(description: Description, candidates: [Candidate]) -> Bool {
  any candidate in candidates { candidate.description == description }
}

fn staff_numbers(companies: [Company], industry: Label?, region: Label?) -> List<Int> {
  claim every size: Band? {
    result.count(staff => band_fits(size, staff))
      == fitting(companies, Description { industry, region, size })
  }

  var numbers = List<Int>()
  for company in companies {
    if label_fits(industry, company.industry) and label_fits(region, company.region) {
      numbers.push(company.staff)
    }
  }

  numbers
}

// Each of the customer's labels that isn't barred, narrowest first, and then none.
fn label_options(labels: [Label], is_wanted: Bool, barred: [Label]) -> List<Label?> {
  claim every option: Label? {
    result.has(option)
      == if option is some(label) {
        is_wanted and labels.has(label) and not barred.has(label)
      } else {
        true
      }
  }

  var options = List<Label?>()
  if is_wanted {
    for label in labels {
      if not barred.has(label) { options.push(label) }
    }
  }

  options.push(none)
  options
}

// Each band that holds `staff`, narrowest first, and then none.
fn size_options(staff: Int, is_wanted: Bool) -> List<Band?> {
  claim every option: Band? {
    result.has(option)
      == if option is some(band) {
        is_wanted and bands.has(band) and band_fits(band, staff)
      } else {
        true
      }
  }

  var options = List<Band?>()
  if is_wanted {
    for band in bands {
      if band_fits(band, staff) { options.push(band) }
    }
  }

  options.push(none)
  options
}

const bands: List<Band> = all_bands()

// Every band between two rungs or from a rung up, by the number of rungs that it spans. "1 or more"
// is left out, since it says nothing.
fn all_bands() -> List<Band> {
  var found = List<Band>()
  for span in 1..rungs.size {
    for low in 0..=rungs.size - span {
      found.push(Band { min: rungs[low], max: rungs.get(low + span).map(next => next - 1) })
    }
  }

  found
}
