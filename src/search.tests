import ./descriptions { count_matches }
import ./samples { banking, company, insurance, market, norway, shipping, spain, sweden }

const everything = Wanted { industry: true, region: true, size: true }

fn describe_fjord(known: [Description], minimum: Int, wanted: Wanted) -> Description? {
  best_description(market(), known, minimum, market()[0], wanted, [])
}

test "a description is broadened only as far as the agreed number needs" {
  mid_sized = Band { min: 500, max: 999 }
  expect describe_fjord([], 2, everything)
    == Description { industry: "insurance", region: "the Nordics", size: mid_sized }
  expect describe_fjord([], 4, everything)
    == Description { industry: "financial services", region: "the Nordics", size: mid_sized }
  expect describe_fjord([], 7, everything)
    == Description { region: "Europe", size: Band { min: 10, max: 24_999 } }
  expect describe_fjord([], 8, everything) is none
}

test "what an earlier piece said makes a later one broader" {
  (earlier, region) = (Description { industry: "insurance" }, Wanted { region: true })
  expect describe_fjord([], 3, region) == Description { region: "Norway" }
  expect describe_fjord([earlier], 3, region) == Description { region: "Europe" }
}

test "nothing is safe once what's known fits too few, even a piece with no slots" {
  expect describe_fjord([Description { industry: "insurance" }], 4, Wanted {}) is none
}

test "the smallest and the largest companies get a band" {
  for (staff, band) in [
    (1, Band { min: 1, max: 9 }),
    (100_000_000, Band { min: 100_000, max: none }),
  ] {
    twins = [company("a", banking, spain, staff), company("b", banking, spain, staff)]
    expect best_description(twins, [], 2, twins[0], Wanted { size: true }, [])?.size == band
  }
}

// Few choices, so that generated companies are often alike.
type Choice = Int where 0 <= it <= 2
data Sketch { industry: Choice, region: Choice, staff: Choice }

fn Sketch.company(self) -> Company {
  company(
    "any",
    [insurance, banking, shipping][@industry],
    [norway, sweden, spain][@region],
    [499, 500, 3_000][@staff],
  )
}

// Every description of `customer` that uses only the wanted slots, worked out the slow way.
fn true_descriptions(customer: Company, wanted: Wanted) -> List<Description> {
  var found: List<Description> = [Description {}]
  if wanted.industry {
    found += found.flat_map(rest => customer.industry.map(industry => Description {
      ..rest,
      industry,
    }))
  }

  if wanted.region {
    found += found.flat_map(rest => customer.region.map(region => Description { ..rest, region }))
  }

  if wanted.size {
    var sizes = List<Band>()
    for min in rungs.filter(rung => rung <= customer.staff) {
      if min > 1 { sizes.push(Band { min, max: none }) }
      for next in rungs.filter(rung => rung > customer.staff) {
        sizes.push(Band { min, max: next - 1 })
      }
    }

    found += found.flat_map(rest => sizes.map(size => Description { ..rest, size }))
  }

  found
}

test "each piece of a series is as informative as any that's safe" (
  own: Sketch,
  others: List<Sketch>,
  caution: Choice,
  series: [Wanted; 3],
) {
  (customer, minimum) = (own.company(), 2 + caution)
  companies = [customer] + others.map(other => other.company())
  var known = List<Description>()
  for wanted in series {
    safe = true_descriptions(customer, wanted)
      .filter(option => count_matches(companies, known + [option]) >= minimum)
    best = best_description(companies, known, minimum, customer, wanted, []) else {
      expect safe.is_empty()
      return
    }

    expect safe.has(best)
    score = (blanks(best), count_matches(companies, [best]))
    expect safe.all(option => score <= (blanks(option), count_matches(companies, [option])))
    known.push(best)
  }
}
