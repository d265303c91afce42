import ./descriptions { count_matches }
import ./samples { banking, company, insurance, market, norway, shipping, spain, sweden }

const everything = Wanted { industry: true, region: true, size: true }

// The best description of the table's first row.
fn describe_first(
  table: [Company],
  known: [Description],
  safe_minimum: Int,
  wanted: Wanted,
) -> Description? {
  search = Search { companies: Frozen.of(copy table), row: table[0], known, safe_minimum, wanted }
  search.best_candidates().first()?.description
}

fn describe_fjord(known: [Description], safe_minimum: Int, wanted: Wanted) -> Description? {
  describe_first(market(), known, safe_minimum, wanted)
}

test "a description is broadened only as far as the agreed number needs" {
  mid_sized = Band { min: 500, max: 999 }
  expect describe_fjord([], 2, everything)
    == Description { industry: "insurance", region: "the Nordics", size: mid_sized }
  expect describe_fjord([], 4, everything)
    == Description { industry: "financial services", region: "the Nordics", size: mid_sized }
  expect describe_fjord([], 7, everything)
    == Description { region: "Europe", size: Band { min: 10, max: 24_999 } }
  expect describe_fjord([], 8, everything) is none
}

test "what an earlier piece said makes a later one broader" {
  (earlier, region) = (Description { industry: "insurance" }, Wanted { region: true })
  expect describe_fjord([], 3, region) == Description { region: "Norway" }
  expect describe_fjord([earlier], 3, region) == Description { region: "Europe" }
}

test "nothing is safe once what's known fits too few, even a piece with no slots" {
  expect describe_fjord([Description { industry: "insurance" }], 4, Wanted {}) is none
}

test "the smallest and the largest companies get a band" {
  for (staff, band) in [
    (1, Band { min: 1, max: 9 }),
    (100_000_000, Band { min: 100_000, max: none }),
  ] {
    twins = [company("a", banking, spain, staff), company("b", banking, spain, staff)]
    expect describe_first(twins, [], 2, Wanted { size: true })?.size == band
  }
}

// Few choices, so that generated companies are often alike.
type Choice = Int where 0 <= it <= 2
data Sketch { industry: Choice, region: Choice, staff: Choice }

fn Sketch.company(self) -> Company {
  company(
    "any",
    [insurance, banking, shipping][@industry],
    [norway, sweden, spain][@region],
    [499, 500, 3_000][@staff],
  )
}

// Every description of `row` that uses only the wanted slots, worked out the slow way.
fn true_descriptions(row: Company, wanted: Wanted) -> List<Description> {
  var found: List<Description> = [Description {}]
  if wanted.industry {
    found += found.flat_map(rest => row.industry.map(industry => Description { ..rest, industry }))
  }

  if wanted.region {
    found += found.flat_map(rest => row.region.map(region => Description { ..rest, region }))
  }

  if wanted.size {
    var sizes = List<Band>()
    for min in rungs.filter(rung => rung <= row.staff) {
      if min > 1 { sizes.push(Band { min, max: none }) }
      for next in rungs.filter(rung => rung > row.staff) { sizes.push(Band { min, max: next - 1 }) }
    }

    found += found.flat_map(rest => sizes.map(size => Description { ..rest, size }))
  }

  found
}

test "each piece of a series is as informative as any that's safe" (
  own: Sketch,
  others: List<Sketch>,
  caution: Choice,
  series: [Wanted; 3],
) {
  (row, safe_minimum) = (own.company(), 2 + caution)
  companies = [row] + others.map(other => other.company())
  var known = List<Description>()
  for wanted in series {
    safe = true_descriptions(row, wanted)
      .filter(option => count_matches(companies, known + [option]) >= safe_minimum)
    best = describe_first(companies, known, safe_minimum, wanted) else {
      expect safe.is_empty()
      return
    }

    expect safe.has(best)
    score = (blanks(best), count_matches(companies, [best]))
    expect safe.all(option => score <= (blanks(option), count_matches(companies, [option])))
    known.push(best)
  }
}
