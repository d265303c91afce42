// Tests of the public list that put stories straight into a State.
import ./drafts { Draft, Wording }
import ./public_routes { headlines }
import ./samples { nordic_finance }
import ./stories { Preview }

// A release as it's stored, which was made `second` seconds into 1970.
fn release_at(second: Int, take description: Description, take wording: Wording) -> Release {
  approval = Approval { preview: Preview { id: "p", description, wording }, by: "rita" }
  Release { approval, by: "ed", at: Moment.from_seconds(second), matches: 2, minimum: 2 }
}

fn published(take release: Release) -> Story {
  draft = Draft { title: "A story", body: `{industry}, {region}` }
  Story { customer: "fjord", draft, stage: :published(release) }
}

test "a page is full however long its stories are" {
  wording = Wording { title: "t".repeat(3_000), body: "b".repeat(500_000) }
  var state = State {}
  for i in 0..201 {
    state.add_story("{i}", published(release_at(i, Description { region: "Norway" }, wording)))
  }

  page = headlines(state, each(Filter { region: "Norway" }, Filter {}), Paging { limit: 200 })
  expect page.stories.size == 200 and page.next is not none
}

fn titles(state: State, filter: Filter) -> List<Text> {
  headlines(state, filter, Paging {}).stories.map(headline => headline.title)
}

// Such a release is read with the default for `implied`, as these have.
test "a story from before there were filters comes under just the labels in its description" {
  var state = State {}
  state.put_table(Frozen.of(nordic_finance()))
  for at, (title, industry, region) in [
    ("A", "insurance", "Norway"),
    ("C", "banking", "Sweden"),
    ("E", "banking", "Norway"),
  ] {
    release = release_at(at, Description { industry, region }, Wording { title, body: "Words" })
    state.add_story(title, published(release))
  }

  expect titles(state, Filter { industry: "banking" }) == ["E", "C"]
  expect titles(state, Filter { industry: "finance" }).is_empty()
}
