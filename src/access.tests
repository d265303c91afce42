// Tests of the public list that put stories straight into a State.
import ./companies { Label, Labels }
import ./drafts { Draft, Wording }
import ./paging { PageSize }
import ./public_routes { headlines }
import ./samples { company, nordic_finance }
import ./stories { Preview }

// A release as it's stored, which was made `second` seconds into 1970.
fn release_at(second: Int, take description: Description, take wording: Wording) -> Release {
  approval = Approval { preview: Preview { id: "p", description, wording }, by: "rita" }
  Release { approval, by: "ed", at: Moment.from_seconds(second), matches: 2, minimum: 2 }
}

fn published(take release: Release) -> Story {
  draft = Draft { title: "A story", body: `{industry}, {region}` }
  Story { customer: "fjord", draft, stage: :published(release) }
}

test "a page is full however long its stories are" {
  wording = Wording { title: "t".repeat(3_000), body: "b".repeat(500_000) }
  var state = State {}
  for i in 0..201 {
    state.add_story("{i}", published(release_at(i, Description { region: "Norway" }, wording)))
  }

  page = headlines(state, each(Filter { region: "Norway" }, Filter {}), Paging { limit: 200 })
  expect page.stories.size == 200 and page.next is not none
}

fn titles(state: State, filter: Filter) -> List<Text> {
  headlines(state, filter, Paging {}).stories.map(headline => headline.title)
}

// Such a release is read with the default for `implied`, as these have.
test "a story from before there were filters comes under just the labels in its description" {
  var state = State {}
  state.put_table(Frozen.of(nordic_finance()))
  for at, (title, industry, region) in [
    ("A", "insurance", "Norway"),
    ("C", "banking", "Sweden"),
    ("E", "banking", "Norway"),
  ] {
    release = release_at(at, Description { industry, region }, Wording { title, body: "Words" })
    state.add_story(title, published(release))
  }

  expect titles(state, Filter { industry: "banking" }) == ["E", "C"]
  expect titles(state, Filter { industry: "finance" }).is_empty()
}

// ## A slow model

// With so few, and the same under both headings, rows often share some labels and not others.
type Word = x | y | z
type Few = Int where 0 <= it <= 2
data Words { first: Word, second: Word?, third: Word? }
data Row { industry: Words, region: Words }

fn Word.label(self) -> Label { "{self}" }

fn Words.labels(self) -> Labels {
  [some(@first), @second, @third].filter_map(word => word.map(it => it.label()))
}

// A story about the row `own`, which was in the table at its preview and the one at its release.
data Sketch {
  own: Row,
  others_at_preview: [Row?; 3],
  others_at_release: [Row?; 3],
  gives_industry: Bool,
  gives_region: Bool,
  second: Few,   // Stories are often published at the same moment.
  is_old: Bool,  // Its preview is from before previews had labels.
  is_withdrawn: Bool,
}

fn Sketch.table(self, others: [Row?]) -> List<Company> {
  rows = [@own] + others.filter_map(row => row)
  rows.map(row => company("any", row.industry.labels(), row.region.labels(), 100))
}

fn Sketch.description(self) -> Description {
  Description {
    industry: if @gives_industry { @own.industry.first.label() } else { none },
    region: if @gives_region { @own.region.first.label() } else { none },
  }
}

fn Sketch.story(self) -> Story {
  var release = release_at(@second, @description(), Wording { title: "A story", body: "Words" })
  if not @is_old {
    release.approval.preview.implied = @description().implied(@table(@others_at_preview))
  }

  release.implied =
    @description().still_implied(@table(@others_at_release), release.approval.preview.implied)
  if @is_withdrawn {
    Story { ..published(release), stage: :withdrawn(release) }
  } else {
    published(release)
  }
}

fn has_labels(row: Company, industry: Label?, region: Label?) -> Bool {
  (industry is none or row.industry.any(label => label == industry))
    and (region is none or row.region.any(label => label == region))
}

fn Sketch.comes_under(self, filter: Filter) -> Bool {
  said = @description()
  if @is_old {
    return (filter.industry is none or filter.industry == said.industry)
      and (filter.region is none or filter.region == said.region)
  }

  rows = @table(@others_at_preview) + @table(@others_at_release)
  matches = rows.filter(row => has_labels(row, said.industry, said.region))
  matches.all(row => has_labels(row, filter.industry, filter.region))
}

// The ids on all of a list's pages. Only the last may be short, and only the first may be empty.
fn read_all(state: State, filter: Filter, limit: PageSize) -> List<Text> {
  var ids = List<Text>(), from = ""
  loop {
    page = headlines(state, filter, Paging { from, limit })
    expect from == "" or not page.stories.is_empty()
    expect page.stories.size == limit or (page.stories.size < limit and page.next is none)
    ids += page.stories.map(headline => headline.id)
    from = page.next else return ids
  }
}

test "each filter's pages give the model's part of the whole list" (
  sketches: List<Sketch>,
  extra: Few,
) {
  var state = State {}, by_id = Map<Text, Sketch>()
  for at, sketch in sketches {
    state.add_story("{at}", sketch.story())
    by_id["{at}"] = sketch
  }

  whole = read_all(state, Filter {}, 200)
  shown =
    by_id.filter_map((id, sketch) => if sketch.is_withdrawn { none } else { (sketch.second, id) })
  expect whole == shown.sorted().reversed().map(((_, id)) => id)

  labels: List<Label?> = [none, "x", "y", "z"]
  for industry in labels {
    for region in labels {
      filter = Filter { industry, region }
      expect read_all(state, filter, 1 + extra) == whole.filter(id => by_id[id].comes_under(filter))
    }
  }
}

test "no story is repeated or skipped when others come and go between two pages" {
  (said, wording) = (Description { region: "Norway" }, Wording { title: "A story", body: "Words" })
  (filter, release) = (Filter { region: "Norway" }, release_at(0, said, wording))
  var state = State {}
  for id in ["a", "b", "c"] { state.add_story(id, published(release)) }

  first = headlines(state, filter, Paging { limit: 1 })
  state.put_story("c", Story { ..published(release), stage: :withdrawn(release) })
  state.add_story("d", published(release_at(1, said, wording)))
  rest = headlines(state, filter, Paging { from: first.next else panic("there are three") })
  expect (first.stories + rest.stories).map(headline => headline.id) == ["c", "b", "a"]
}
