// The sample tables and stories. Most tests use `market`.
import ./companies { Company, Headcount, Labels, Name }
import ./descriptions { Description }
import ./drafts { Draft, Wording }
import ./labels { labels_in }
import ./stories { Approval, Preview, Release, Story }

pub const insurance: Labels = ["insurance", "financial services"]
pub const banking: Labels = ["banking", "financial services"]
pub const shipping: Labels = ["shipping", "transport"]

pub const norway: Labels = ["Norway", "the Nordics", "Europe"]
pub const sweden: Labels = ["Sweden", "the Nordics", "Europe"]
pub const spain: Labels = ["Spain", "Southern Europe", "Europe"]

pub fn company(id: Str, industry: Labels, region: Labels, staff: Headcount) -> Company {
  Company { id, name: "{id} Group", industry, region, staff }
}

// Three companies are insurers and three are Norwegian, but only Fjord is both.
pub fn market() -> List<Company> {
  [
    company("fjord", insurance, norway, 900),
    company("birch", insurance, sweden, 700),
    company("olive", insurance, spain, 3_000),
    company("troll", banking, norway, 600),
    company("keel", shipping, norway, 40),
    company("krona", banking, sweden, 800),
    company("vela", shipping, spain, 12_000),
  ]
}

// A path for each filter that names one of the market's labels.
pub fn market_filters() -> List<Text> {
  (insurance + banking + shipping).map(label => "/published?industry={label.percent_encode()}")
    + (norway + sweden + spain).map(label => "/published?region={label.percent_encode()}")
}

// Any two of insurance, Norway and 500 to 999 staff fit three companies, but only Fjord has all.
pub fn nordic_finance() -> List<Company> {
  [
    nordic_firm("fjord", "insurance", "Norway", 900),
    nordic_firm("a", "insurance", "Norway", 20),
    nordic_firm("b", "insurance", "Norway", 3_000),
    nordic_firm("c", "insurance", "Sweden", 700),
    nordic_firm("d", "insurance", "Sweden", 600),
    nordic_firm("e", "banking", "Norway", 800),
    nordic_firm("f", "banking", "Norway", 550),
    nordic_firm("g", "banking", "Sweden", 950),
  ]
}

// Two Norwegian insurers, two Swedish banks and two Norwegian banks.
pub fn six_firms() -> List<Company> {
  [
    nordic_firm("a", "insurance", "Norway"),
    nordic_firm("b", "insurance", "Norway"),
    nordic_firm("c", "banking", "Sweden"),
    nordic_firm("d", "banking", "Sweden"),
    nordic_firm("e", "banking", "Norway"),
    nordic_firm("f", "banking", "Norway"),
  ]
}

pub fn nordic_firm(id: Str, industry: Str, country: Str, staff: Headcount = 100) -> Company {
  company(id, [industry, "finance"], [country, "the Nordics"], staff)
}

// Fjord, under this name, and a company that's just like it.
pub fn twins(
  name: Name,
  industry: Labels = ["insurance"],
  region: Labels = ["Nordic"],
) -> List<Company> {
  twin = company("twin", industry, region, 100)
  [Company { ..twin, id: "fjord", name }, twin]
}

// The same table, with another name for Fjord.
pub fn with_fjord_named(name: Name, table: [Company]) -> List<Company> {
  table.map(row => if row.id == "fjord" { Company { ..row, name } } else { row })
}

// ## Stories to put straight into a State

// A release with just its description's labels, which was made `second` seconds into 1970.
pub fn release_at(second: Int, take description: Description, take wording: Wording) -> Release {
  labels = labels_in([description])
  approval = Approval { preview: Preview { id: "p", description, wording, labels }, by: "rita" }
  Release {
    approval,
    by: "ed",
    at: Moment.from_seconds(second),
    matches: 2,
    minimum: 2,
    spare: 0,
    labels,
  }
}

pub fn published(take release: Release) -> Story {
  draft = Draft { title: "A story", body: `{industry}, {region}` }
  Story { customer: "fjord", draft, stage: :published(release) }
}
