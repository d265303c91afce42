import server/scenarios
import ./scenes { draft_json, open_office, with_server }

with scenarios

test "only a customer's own representative approves its preview, or takes that back" {
  with_server(() => {
    office = open_office()
    (rita, rolf) = (office.add_customer("fjord", 3), office.add_customer("birch", 3))
    piece = office.preview(office.draft("fjord", `In {region}`))
    for staff in [office.marketer, office.editor, office.admin] {
      expect piece.approve(staff).status() == 403
    }

    expect piece.approve(rolf).status() == 404
    expect piece.approve(rita).text_at("status") == "approved"
    expect rolf.delete("{piece.path}/approval").status() == 404
    expect rita.delete("{piece.path}/approval").text_at("status") == "previewed"
  })
}

test "an approval is for the words that were read" {
  with_server(() => {
    office = open_office()
    rita = office.add_customer("fjord", 3)
    first = office.preview(office.draft("fjord", `In {region}`))
    expect first.approve(rita).status() == 200

    expect office.marketer.put(first.path, draft_json("Other words")).text_at("status") == "draft"
    expect first.approve(rita).status() == 404
    second = office.preview(first.path)
    expect first.approve(rita).text_at("error") == "preview_changed"
    expect second.approve(rita).text_at("preview.body") == "Other words"
  })
}
