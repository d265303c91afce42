// The sample table that most tests use.
import ./companies { Company, Headcount, Labels }

pub const insurance: Labels = ["insurance", "financial services"]
pub const banking: Labels = ["banking", "financial services"]
pub const shipping: Labels = ["shipping", "transport"]

pub const norway: Labels = ["Norway", "the Nordics", "Europe"]
pub const sweden: Labels = ["Sweden", "the Nordics", "Europe"]
pub const spain: Labels = ["Spain", "Southern Europe", "Europe"]

pub fn company(id: Str, industry: Labels, region: Labels, staff: Headcount) -> Company {
  Company { id, name: "{id} Group", industry, region, staff }
}

// Three companies are insurers and three are Norwegian, but only Fjord is both.
pub fn market() -> List<Company> {
  [
    company("fjord", insurance, norway, 900),
    company("birch", insurance, sweden, 700),
    company("olive", insurance, spain, 3_000),
    company("troll", banking, norway, 600),
    company("keel", shipping, norway, 40),
    company("krona", banking, sweden, 800),
    company("vela", shipping, spain, 12_000),
  ]
}
