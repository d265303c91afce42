import json
import server/scenarios { anonymous, kill, start, wait }
import ./descriptions { Description }
import ./drafts { Wording }
import ./samples { published, release_at }
import ./scenes { Piece, open_office, with_server }
import ./state { empty_state }
import ./stories { Story }

with scenarios

fn Piece.id(self) -> Text { @path.trim_prefix("/stories/") }

test "readers get the approved words of a published story, and nothing else about it" {
  with_server(() => {
    (office, reader) = (open_office(), anonymous())
    piece = office.approved(office.add_customer("fjord", 3), `In {region}, {result:saved}% less`)
    expect reader.get("/published/{piece.id()}").status() == 404
    expect reader.get("/published").int_at("stories.size") == 0
    expect reader.get(piece.path).status() == 401

    expect piece.publish(office.editor).status() == 200
    kill()
    start([])
    article = reader.get("/published/{piece.id()}")
    expected = json.object()
      .put("id", piece.id())
      .put("title", "A story")
      .put("body", "In Norway, 40 to 50% less")
      .put("published_at", article.text_at("published_at"))
      .put("linked", List<Text>())
    expect article.body == expected.finish()
  })
}

test "published stories are listed newest first, and link to those about the same customer" {
  with_server(() => {
    (office, reader) = (open_office(), anonymous())
    (rita, rolf) = (office.add_customer("fjord", 3), office.add_customer("birch", 3))
    (first, second) = (office.approved(rita, "One"), office.approved(rita, "Two"))
    _ = office.approved(rita, "Not published")
    other = office.approved(rolf, "Three")
    for piece in [second, other, first] {
      expect piece.publish(office.editor).status() == 200
      wait(1m)
    }

    page = reader.get("/published?limit=2")
    expect page.text_at("stories.0.id") == first.id() and page.text_at("stories.1.id") == other.id()
    expect reader.get("/published?from={page.text_at("next")}").text_at("stories.0.id")
      == second.id()

    expect reader.get("/published/{first.id()}").json_at("linked") == json.encode([second.id()])
    expect reader.get("/published/{other.id()}").json_at("linked") == "[]"

    expect second.withdraw(rita).status() == 200
    expect reader.get("/published/{second.id()}").status() == 404
    expect reader.get("/published/{first.id()}").json_at("linked") == "[]"
    expect reader.get("/published").int_at("stories.size") == 2
  })
}

test "a page is full however long its stories are" {
  wording = Wording { title: "t".repeat(3_000), body: "b".repeat(500_000) }
  var state = empty_state()
  for i in 0..201 {
    state.add_story("{i}", published(release_at(i, Description { region: "Norway" }, wording)))
  }

  page = headlines(state, each(Filter { region: "Norway" }, Filter {}), Paging { limit: 200 })
  expect page.stories.size == 200 and page.next is not none
}

test "no story is repeated or skipped when others come and go between two pages" {
  (said, wording) = (Description { region: "Norway" }, Wording { title: "A story", body: "Words" })
  (filter, release) = (Filter { region: "Norway" }, release_at(0, said, wording))
  var state = empty_state()
  for id in ["a", "b", "c"] { state.add_story(id, published(release)) }

  first = headlines(state, filter, Paging { limit: 1 })
  state.put_story("c", Story { ..published(release), stage: :withdrawn(release) })
  state.add_story("d", published(release_at(1, said, wording)))
  rest = headlines(state, filter, Paging { from: first.next else panic("there are three") })
  expect (first.stories + rest.stories).map(headline => headline.id) == ["c", "b", "a"]
}
