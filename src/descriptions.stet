// What a piece says about a customer, and how many companies that could be.
import json { Json }
import ./companies { Company, Headcount, Label }

// A range of staff numbers that includes both ends. With no `max`, it has no upper end.
pub data Band { min: Int, max: Int? }

// The structured details in one piece. A detail that's none is left unsaid.
pub data Description { industry: Label? = none, region: Label? = none, size: Band? = none }
pub Description is Json

// A label fits every company that lists it, at any level, since a reader sees only the word.
pub fn label_fits(label: Label?, labels: [Label]) -> Bool {
  if label is some(word) { labels.has(word) } else { true }
}

pub fn band_fits(size: Band?, staff: Int) -> Bool {
  some(band) = size else return true
  band.min <= staff and (if band.max is some(most) { staff <= most } else { true })
}

// Whether everything that this says is true of `company`.
pub fn Description.fits(self, company: Company) -> Bool {
  // The other claims are worded with this function, so this one spells it out.
  claim result
    == ((if @industry is some(industry) { company.industry.has(industry) })
      and (if @region is some(region) { company.region.has(region) })
      and (if @size is some(band) { company.staff >= band.min })
      and (if @size?.max is some(most) { company.staff <= most }))

  band_fits(@size, company.staff)
    and label_fits(@industry, company.industry)
    and label_fits(@region, company.region)
}

// Whether this is at least as narrow as `other` in all three details. Both describe `company`.
pub fn Description.is_as_narrow_as(self, other: Description, company: Company) -> Bool {
  lies_inside(@size, other.size)
    and breadth(@industry, company.industry) <= breadth(other.industry, company.industry)
    and breadth(@region, company.region) <= breadth(other.region, company.region)
}

// A label's first place in a row's list. One that's left unsaid comes after them all.
fn breadth(label: Label?, labels: [Label]) -> Int {
  claim 0 <= result <= labels.size and every earlier in labels[..result] { earlier != label }
  claim if label_fits(label, labels) { labels.get(result) == label }

  labels.find_where(listed => listed == label) else labels.size
}

fn lies_inside(size: Band?, other: Band?) -> Bool {
  claim if result {
    every staff: Int {
      if band_fits(size, staff) { band_fits(other, staff) }
    }
  }

  outer = other else return true
  inner = size else return false
  most = outer.max else return inner.min >= outer.min
  inner.min >= outer.min and inner.max is some(inner_most) and inner_most <= most
}

// What several pieces say together. Testing a company against it takes no longer for hundreds of
// pieces than for a few.
pub type Combined {
  industries: List<Label> = [],
  regions: List<Label> = [],
  min_staff: Int = Int.min_value(),
  max_staff: Int = Int.max_value(),
}

pub fn combine(pieces: [Description]) -> Combined {
  claim every company: Company {
    result.fits(company) == every piece in pieces { piece.fits(company) }
  }

  var combined = Combined {}
  for piece in pieces { combined.add(piece) }
  combined
}

fn Combined.add(edit self, piece: Description) {
  claim every company: Company {
    @fits(company) == ((old self).fits(company) and piece.fits(company))
  }

  if piece.industry is some(industry) { @industries.push_unique(industry) }
  if piece.region is some(region) { @regions.push_unique(region) }
  if piece.size is some(band) { @min_staff = max(@min_staff, band.min) }
  if piece.size?.max is some(most) { @max_staff = min(@max_staff, most) }
}

pub fn Combined.fits(self, company: Company) -> Bool {
  @min_staff <= company.staff <= @max_staff
    and @industries.all(industry => company.industry.has(industry))
    and @regions.all(region => company.region.has(region))
}

// The number of companies that a reader of all of `pieces` can't tell apart.
pub spec fn crowd(companies: [Company], pieces: [Description]) -> Int {
  companies.count(company => every piece in pieces { piece.fits(company) })
}

pub fn count_matches(companies: [Company], pieces: [Description]) -> Int {
  claim result == crowd(companies, pieces)

  combined = combine(pieces)
  companies.count(company => combined.fits(company))
}

// Whichever of the pieces someone has read, in whatever order and however often, they're left with
// at least as many companies as a reader of them all.
pub proof fn reading_less_is_no_worse(
  companies: [Company],
  pieces: [Description],
  seen: [Description],
) {
  require every piece in seen { pieces.has(piece) }

  claim crowd(companies, seen) >= crowd(companies, pieces)
}

// ## Wording

// A label is printed as the table has it, so its words fit just the companies that were counted.
pub fn Description.industry_words(self) -> Text {
  claim if @industry is some(label) { result == label } else { result == "an undisclosed industry" }

  @industry else "an undisclosed industry"
}

pub fn Description.region_words(self) -> Text {
  claim if @region is some(label) { result == label } else { result == "an undisclosed region" }

  @region else "an undisclosed region"
}

// What a reader can be told about a company's size.
pub spec type SizePhrase = undisclosed | fewer_than(Int) | at_least(Int) | between(Int, Int)

pub spec fn SizePhrase.words(self) -> [u8] {
  match self {
    :undisclosed => "an undisclosed number of staff"
    :fewer_than(limit) => "fewer than " + decimal_with_commas(limit) + " staff"
    :at_least(least) => decimal_with_commas(least) + " or more staff"
    :between(least, most) =>
      decimal_with_commas(least) + " to " + decimal_with_commas(most) + " staff"
  }
}

pub spec fn SizePhrase.is_true_of(self, staff: Int) -> Bool {
  match self {
    :undisclosed => true
    :fewer_than(limit) => staff < limit
    :at_least(least) => staff >= least
    :between(least, most) => least <= staff <= most
  }
}

pub spec fn size_phrase(size: Band?) -> SizePhrase {
  // A phrase that left out a company in the band could be false of the customer, or leave a reader
  // with fewer companies than were counted.
  claim every staff: Headcount { result.is_true_of(staff) == band_fits(size, staff) }

  band = size else return :undisclosed
  most = band.max else return :at_least(band.min)
  if band.min <= 1 { :fewer_than(most + 1) } else { :between(band.min, most) }
}

pub fn Description.size_words(self) -> Text {
  claim result == size_phrase(@size).words()

  band = @size else return "an undisclosed number of staff"
  most = band.max else return "{band.min.with_commas()} or more staff"
  if band.min <= 1 { return "fewer than {(most + 1).with_commas()} staff" }
  "{band.min.with_commas()} to {most.with_commas()} staff"
}
