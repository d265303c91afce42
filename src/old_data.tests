// test/old_data.py opens real folders that earlier versions saved.
import ./filters { Filter }
import ./paging { Paging }
import ./public_routes { headlines }
import ./samples { nordic_finance, published, release_at }
import ./state { State, empty_state }

fn titles(state: State, filter: Filter) -> List<Text> {
  headlines(state, filter, Paging {}).stories.map(headline => headline.title)
}

test "a story from before there were filters comes under just the labels in its description" {
  var state = empty_state()
  state.put_table(Frozen.of(nordic_finance()))
  for second, (title, industry, region) in [
    ("A", "insurance", "Norway"),
    ("C", "banking", "Sweden"),
    ("E", "banking", "Norway"),
  ] {
    Release { approval, by, at, matches, minimum, .. } =
      release_at(second, Description { industry, region }, Wording { title, body: "Words" })
    state.add_story(title, published(ReleaseV1 { approval, by, at, matches, minimum }.upgraded()))
  }

  expect titles(state, Filter { industry: "banking" }) == ["E", "C"]
  expect titles(state, Filter { industry: "finance" }).is_empty()
}
