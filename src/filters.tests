import server/scenarios { TestClient, kill, start }
import ./companies { Company, Labels }
import ./descriptions { Description }
import ./drafts { Wording }
import ./labels { shared_labels }
import ./old_data { PreviewV1 }
import ./paging { PageSize, Paging }
import ./public_routes { headlines }
import ./samples { company, published, release_at, six_firms }
import ./scenes { Office, Piece, browse, listed, open_office, piece_of, titles, with_server }
import ./state { State, empty_state }
import ./stories { Release, Story }

with scenarios

const both_slots = `{industry}, {region}`

// The stories A, C and E are about a Norwegian insurer, a Swedish bank and a Norwegian bank.
data Library { office: Office, insurer: TestClient, story_e: Piece }

fn open_library() -> Library {
  office = open_office()
  office.supply(six_firms())
  insurer = office.add_customer("a", 2)
  office.published(insurer, both_slots, title: "A")
  office.published(office.add_customer("c", 2), both_slots, title: "C")
  story_e = office.published(office.add_customer("e", 2), both_slots, title: "E")
  Library { office, insurer, story_e }
}

test "a filter gives the stories that come under it, newest first, and two give those under both" {
  with_server(() => {
    _ = open_library()
    expect listed("") == "E C A"
    expect listed("industry=insurance") == "A"
    expect listed("industry=banking") == "E C"
    expect listed("region=Norway") == "E A"
    expect listed("industry=banking&region=Norway") == "E"
    expect listed("industry=insurance&region=Sweden") == ""
    expect browse("industry=insurance").json_at("stories.0") == browse("").json_at("stories.2")
  })
}

test "a story comes under its customer's broader labels too" {
  with_server(() => {
    _ = open_library()
    expect listed("industry=finance") == "E C A"
    expect listed("region=the%20Nordics") == "E C A"
    expect listed("industry=finance&region=the+Nordics") == "E C A"
    expect listed("industry=finance&region=Sweden") == "C"
  })
}

test "a label is compared exactly, and only under its own heading" {
  with_server(() => {
    _ = open_library()
    for label in ["mining", "Finance", "Banking", "bank", "banking%00", "Norway", "x".repeat(80)] {
      expect listed("industry={label}") == ""
    }

    expect listed("region=banking") == ""
  })
}

test "a filter that's sent twice, or that no table could hold, gets 400" {
  with_server(() => {
    for heading in ["industry", "region"] {
      for value in ["", "%20", "%20a", "a+", "a%C2%A0", "%FF", "x".repeat(81)] {
        expect browse("{heading}={value}").status() == 400
      }

      expect browse(heading).status() == 400
      expect browse("{heading}=Norway&{heading}=Sweden").status() == 400
      expect browse("{heading}=Norway&{heading}=Norway").status() == 400
    }
  })
}

test "a filtered list comes in full pages, and ends with its last story" {
  with_server(() => {
    _ = open_library()
    first = browse("region=Norway&limit=1")
    expect titles(first) == "E"
    expect listed("region=Norway&limit=1&from={first.text_at("next")}") == "A"
    expect listed("industry=insurance&limit=1") == "A"
    expect listed("industry=banking&limit=2") == "E C"
    expect listed("industry=banking&from={first.text_at("next")}") == "E C"
  })
}

test "a story that's withdrawn, or isn't published yet, comes under no filter" {
  with_server(() => {
    Library { office, insurer, story_e } = open_library()
    expect story_e.withdraw(office.editor).status() == 200
    _ = office.approved(insurer, both_slots, title: "A2")
    expect listed("region=Norway") == "A"
    expect listed("industry=banking") == "C"
  })
}

fn pension_funds() -> List<Company> {
  funds = six_firms()[..2].map(row => Company { ..row, industry: ["pensions", "savings"] })
  funds + six_firms()[3..]
}

test "a new table moves no story, even if it leaves the customer out, and nor does a restart" {
  with_server(() => {
    open_library().office.supply(pension_funds())
    if each(false, true) {
      kill()
      start([])
    }

    expect listed("industry=insurance") == "A"
    expect listed("industry=finance") == "E C A"
    expect listed("industry=pensions") == "" and listed("industry=savings") == ""
  })
}

// ## Labels that would say more than the story does

test "a story isn't listed under a label that its description was broadened to hide" {
  with_server(() => {
    office = open_office()
    office.published(office.add_customer("fjord", 3), both_slots, title: "F")
    expect listed("industry=insurance&region=Europe") == "F"
    expect listed("industry=financial+services") == "F"
    expect listed("region=Norway") == "" and listed("region=the+Nordics") == ""
  })
}

test "a detail that's left unsaid is listed only as far as it goes without saying" {
  with_server(() => {
    Library { office, insurer, .. } = open_library()
    office.published(insurer, "No slots", title: "None")
    office.published(insurer, `{region}`, title: "Region")
    office.published(insurer, `{industry}`, title: "Industry")

    // Every insurer is Norwegian, but not every Norwegian firm is an insurer.
    expect listed("industry=insurance") == "Industry A"
    expect listed("region=Norway") == "Industry Region E A"
    expect listed("industry=finance&region=the+Nordics") == "Industry Region None E C A"
  })
}

test "a story isn't listed more narrowly than the marketer chose" {
  with_server(() => {
    office = open_office()
    office.supply(six_firms())
    (rita, path) = (office.add_customer("a", 2), office.draft("a", both_slots))
    piece = piece_of(office.choose(path, Description { industry: "finance", region: "Norway" }))
    office.release(rita, piece)
    expect listed("industry=finance&region=Norway") == "A story"
    expect listed("industry=insurance") == ""
    expect rita.get("/customers/a").int_at("matches") == 4
  })
}

test "a broader label isn't listed if it would tell the customer from the other matches" {
  with_server(() => {
    office = open_office()
    mutual = Company { ..six_firms()[1], industry: ["insurance", "mutuals"] }
    office.supply([six_firms()[0], mutual] + six_firms()[2..])
    office.published(office.add_customer(each("a", "b"), 2), both_slots, title: "A")
    expect listed("industry=insurance&region=the+Nordics") == "A"
    expect listed("industry=finance") == "" and listed("industry=mutuals") == ""
  })
}

// ## A slow model

// With so few, and the same under both headings, rows often share some labels and not others.
type Word = x | y | z
type Few = Int where 0 <= it <= 2
data Words { first: Word, second: Word?, third: Word? }
data Row { industry: Words, region: Words }

fn Word.label(self) -> Label { "{self}" }

fn Words.labels(self) -> Labels {
  [some(@first), @second, @third].filter_map(word => word.map(it => it.label()))
}

// A story about the row `own`, which was in the table at its preview and the one at its release.
data Sketch {
  own: Row,
  others_at_preview: [Row?; 3],
  others_at_release: [Row?; 3],
  gives_industry: Bool,
  gives_region: Bool,
  second: Few,   // Stories are often published at the same moment.
  is_old: Bool,  // Its preview is from before previews had labels.
  is_withdrawn: Bool,
}

fn Sketch.table(self, others: [Row?]) -> List<Company> {
  rows = [@own] + others.filter_map(row => row)
  rows.map(row => company("any", row.industry.labels(), row.region.labels(), 100))
}

fn Sketch.description(self) -> Description {
  Description {
    industry: if @gives_industry { @own.industry.first.label() } else { none },
    region: if @gives_region { @own.region.first.label() } else { none },
  }
}

fn Sketch.story(self) -> Story {
  (description, wording) = (@description(), Wording { title: "A story", body: "Words" })
  shown = if @is_old {
    PreviewV1 { id: "p", description, wording }.upgraded().labels
  } else {
    shared_labels(description, @table(@others_at_preview))
  }

  labels = shown.still_shared(description, @table(@others_at_release))
  release = Release { ..release_at(@second, description, wording), labels }
  if @is_withdrawn {
    Story { ..published(release), stage: :withdrawn(release) }
  } else {
    published(release)
  }
}

fn has_labels(row: Company, industry: Label?, region: Label?) -> Bool {
  (industry is none or row.industry.any(label => label == industry))
    and (region is none or row.region.any(label => label == region))
}

fn Sketch.comes_under(self, filter: Filter) -> Bool {
  said = @description()
  if @is_old {
    return (filter.industry is none or filter.industry == said.industry)
      and (filter.region is none or filter.region == said.region)
  }

  rows = @table(@others_at_preview) + @table(@others_at_release)
  matches = rows.filter(row => has_labels(row, said.industry, said.region))
  matches.all(row => has_labels(row, filter.industry, filter.region))
}

// The ids on all of a list's pages. Only the last may be short, and only the first may be empty.
fn read_all(state: State, filter: Filter, limit: PageSize) -> List<Text> {
  var ids = List<Text>(), from = ""
  loop {
    page = headlines(state, filter, Paging { from, limit })
    expect from == "" or not page.stories.is_empty()
    expect page.stories.size == limit or (page.stories.size < limit and page.next is none)
    ids += page.stories.map(headline => headline.id)
    from = page.next else return ids
  }
}

test "each filter's pages give the model's part of the whole list" (
  sketches: List<Sketch>,
  extra: Few,
) {
  var state = empty_state(), by_id = Map<Text, Sketch>()
  for at, sketch in sketches {
    state.add_story("{at}", sketch.story())
    by_id["{at}"] = sketch
  }

  whole = read_all(state, Filter {}, 200)
  shown =
    by_id.filter_map((id, sketch) => if sketch.is_withdrawn { none } else { (sketch.second, id) })
  expect whole == shown.sorted().reversed().map(((_, id)) => id)

  labels: List<Label?> = [none, "x", "y", "z"]
  for industry in labels {
    for region in labels {
      filter = Filter { industry, region }
      expect read_all(state, filter, 1 + extra) == whole.filter(id => by_id[id].comes_under(filter))
    }
  }
}
