// These tests break each rule in `State.rules` on purpose. The routes never do, so nothing else
// would notice if a rule were weakened or removed. They're in the same order as the rules.
import ./descriptions { Band, Description }
import ./drafts { Draft, Wording }
import ./labels { StoryLabels, shared_labels }
import ./samples { market }
import ./stories { Preview, Stage }

// For other modules' tests, which can't build a State.
pub fn empty_state() -> State { State {} }

// Returns the name of a rule that refuses this edit by `user_id`, or none if it's allowed.
fn refusal(before: State, user_id: Str, make_edit: fn(edit State)) -> Text? {
  level = if user_id == "admin" { admin_level } else { 0 }
  var after = copy before, tx = saved_state.fake_tx(user_id, Moment.epoch(), level)
  make_edit(edit after)
  saved_state.run_rules(before, after, edit tx)
  tx.broken_rule.map(rule => "{rule.text()}")
}

const fjord = Customer { name: "fjord Group", minimum: 3 }

fn staffed() -> State {
  var state = State {}
  state.put_role("mia", :marketer)
  state.put_role("ed", :editor)
  state.put_table(Frozen.of(market()))
  state.put_role("rita", :representative("fjord"))
  state.put_role("rolf", :representative("birch"))
  state.put_customer("fjord", fjord)
  state
}

const drafted = Story { customer: "fjord", draft: Draft { title: "A story", body: `In {region}` } }

fn preview_of(description: Description) -> Preview {
  wording = Wording { title: "A story", body: "In {description.region_words()}" }
  Preview { id: "p", description, wording, labels: shared_labels(description, market()) }
}

const norwegian = preview_of(Description { region: "Norway" })

fn set_stage(edit state: State, take stage: Stage) {
  state.put_story("s", Story { ..drafted, stage })
}

fn with_story(take stage: Stage) -> State {
  var state = staffed()
  set_stage(edit state, stage)
  state
}

fn approved(take preview: Preview, by: Str = "rita") -> Stage {
  :approved(Approval { preview, by })
}

fn release_of(take preview: Preview) -> Release {
  Release {
    approval: Approval { preview, by: "rita" },
    by: "ed",
    at: Moment.epoch(),
    matches: 3,
    minimum: 3,
    spare: 0,
    labels: shared_labels(preview.description, market()),
  }
}

// Publishes with no checks, and saves `customer` with the release's labels.
fn force_release_about(edit state: State, customer: Customer, release: Release) {
  set_stage(edit state, :published(release))
  state.put_customer("fjord", Customer { ..customer, labels: release.labels })
}

// The same, leaving `known` as all that pieces have said about the customer.
fn force_release(edit state: State, take preview: Preview, take known: List<Description>) {
  force_release_about(edit state, Customer { ..fjord, descriptions: known }, release_of(preview))
}

fn publish_norwegian(edit state: State) {
  force_release(edit state, norwegian, [norwegian.description])
}

// ## Rules about roles

test "only the admin gives out roles" {
  rule = "only the admin gives out roles"
  expect refusal(staffed(), "admin", state => state.put_role("mia", :editor)) is none
  expect refusal(staffed(), "mia", state => state.roles.remove("mia")) is none
  expect refusal(staffed(), "mia", state => state.put_role("mia", :editor)) == rule
  expect refusal(staffed(), "mia", state => state.roles.remove("ed")) == rule
}

// ## Rules about the table

test "only a marketer supplies the table" {
  expect refusal(staffed(), "mia", state => state.put_table(Frozen.of([]))) is none
  expect refusal(staffed(), each("ed", "admin", ""), state => state.put_table(Frozen.of([])))
    == "only a marketer supplies the table"
}

test "the table has each id once" {
  expect refusal(staffed(), "mia", state => state.put_table(Frozen.of(market().reversed()))) is none
  expect refusal(staffed(), "mia", state => state.put_table(Frozen.of(market() + market()[3..4])))
    == "the table has each id once"
}

// ## Rules about customers

test "a release's description and labels are never forgotten" {
  var released = staffed()
  publish_norwegian(edit released)
  forgotten = "what's known about a customer is never forgotten"
  expect refusal(released, "rita", state => state.put_customer("fjord", fjord)) == forgotten
  expect refusal(released, "rita", state => state.customers.remove("fjord")) == forgotten

  unlabeled = Customer { ..fjord, descriptions: [norwegian.description] }
  expect refusal(released, "rita", state => state.put_customer("fjord", unlabeled)) == forgotten
}

test "a customer's former name is never forgotten" {
  expect refusal(staffed(), "mia", state => state.put_customer("fjord", Customer {
    ..fjord,
    name: "Polaris",
  })) == "what's known about a customer is never forgotten"
}

test "only a marketer adds or renames a customer" {
  (id, row) =
    (each("fjord", "birch"), Customer { ..fjord, name: "Polaris", former_names: [fjord.name] })
  expect refusal(staffed(), "mia", state => state.put_customer(id, row)) is none
  expect refusal(
    staffed(),
    each("ed", "rita", "rolf", "admin", ""),
    state => state.put_customer(id, row),
  ) == "only a marketer adds or renames a customer"
}

fn lower_minimum(edit state: State) {
  state.put_customer("fjord", Customer { ..fjord, minimum: 2 })
}

test "only a customer's representative changes its number" {
  expect refusal(staffed(), "rita", lower_minimum) is none
  expect refusal(staffed(), each("mia", "ed", "rolf", "admin"), lower_minimum)
    == "only a customer's representative changes its number"
}

fn raise_spare(edit state: State) { state.put_customer("fjord", Customer { ..fjord, spare: 2 }) }

test "only a marketer sets the spare" {
  expect refusal(staffed(), "mia", raise_spare) is none
  expect refusal(staffed(), each("rita", "ed", "rolf", "admin", ""), raise_spare)
    == "only a marketer sets the spare"
}

fn add_customers(edit state: State, count: Int) {
  for i in 0..count { state.put_customer("{i}", fjord) }
}

test "there are at most 10,000 customers" {
  expect refusal(staffed(), "mia", state => add_customers(edit state, 9_999)) is none
  expect refusal(staffed(), "mia", state => add_customers(edit state, 10_000))
    == "There are too many customers."
}

// ## Rules about releases

test "an editor publishes just what the customer approved" {
  rule = "an editor publishes just what the customer approved"
  var ready = with_story(approved(norwegian))
  expect refusal(ready, "ed", publish_norwegian) is none
  expect refusal(ready, each("mia", "rita", "admin"), publish_norwegian) == rule
  expect refusal(with_story(:previewed(norwegian)), "ed", publish_norwegian) == rule
  expect refusal(with_story(approved(preview_of(Description {}))), "ed", publish_norwegian) == rule
  ready.remove_role("rita")
  expect refusal(ready, "ed", publish_norwegian) == rule
}

test "a released description is true of the customer" {
  small = preview_of(Description { size: Band { min: 1, max: 899 } })
  expect refusal(with_story(approved(small)), "ed", state => force_release(edit state, small, [
    small.description,
  ])) == "a released description is true of the customer"
}

test "a release has no label that its preview lacked" {
  labels = StoryLabels { regions: norwegian.labels.regions[..each(0, 2)] }
  preview = Preview { ..norwegian, labels }
  expect refusal(with_story(approved(preview)), "ed", state => {
    force_release(edit state, preview, [preview.description])
  }) == "a release has just its preview's labels that are still shared"
}

test "a release has just its preview's labels that are still shared" {
  // It was previewed when every company was Norwegian.
  european = Preview { ..preview_of(Description { region: "Europe" }), labels: norwegian.labels }
  labels = each(StoryLabels {}, StoryLabels { regions: ["Europe", "Norway"] })
  refused = refusal(with_story(approved(european)), "ed", state => {
    customer = Customer { ..fjord, descriptions: [european.description] }
    force_release_about(edit state, customer, Release { ..release_of(european), labels })
  })

  expect refused == "a release has just its preview's labels that are still shared"
}

test "a release is recorded as known, and leaves a large enough crowd" {
  (ready, rule) =
    (with_story(approved(norwegian)), "at a release, all that's known fits enough companies")
  expect refusal(ready, "ed", state => force_release(edit state, norwegian, [])) == rule
  both = [Description { industry: "insurance" }, norwegian.description]
  expect refusal(ready, "ed", state => force_release(edit state, norwegian, copy both[..])) == rule
}

test "a release's labels are recorded as known, and counted" {
  (ready, rule) =
    (with_story(approved(norwegian)), "at a release, all that's known fits enough companies")
  said = Customer { ..fjord, descriptions: [norwegian.description] }
  overstated = StoryLabels { ..norwegian.labels, industries: ["insurance"] }
  for labels in [StoryLabels {}, overstated] {
    refused = refusal(ready, "ed", state => {
      publish_norwegian(edit state)
      state.put_customer("fjord", Customer { ..said, labels })
    })

    expect refused == rule
  }
}

test "no release uses the spare, or lowers matches that are already short of it" {
  (nordic, european) = (Description { region: "the Nordics" }, Description { region: "Europe" })

  // Seven companies are European, five of them Nordic, and three of those Norwegian.
  (spare, known, released, is_allowed) = each(
    (2, european, nordic, true),
    (3, european, nordic, false),
    (3, nordic, european, true),
    (3, nordic, norwegian.description, false),
  )

  (customer, preview) = (Customer { ..fjord, spare, descriptions: [known] }, preview_of(released))
  var ready = with_story(approved(preview))
  ready.put_customer("fjord", customer)
  refused = refusal(ready, "ed", state => {
    force_release_about(
      edit state,
      Customer { ..customer, descriptions: [known, released] },
      release_of(preview),
    )
  })

  if is_allowed { expect refused is none } else { expect refused == "no release uses the spare" }
}

test "a release doesn't have a present or a former name of the customer in it" {
  named =
    each(Customer { ..fjord, name: "In Norway" }, Customer { ..fjord, former_names: ["STORY"] })
  var ready = with_story(approved(norwegian))
  ready.put_customer("fjord", named)
  refused = refusal(ready, "ed", state => {
    force_release_about(
      edit state,
      Customer { ..named, descriptions: [norwegian.description] },
      release_of(norwegian),
    )
  })

  expect refused == "a release doesn't have the customer's name in it"
}

// ## Rules about withdrawals

test "a released story can only be withdrawn" {
  var released = staffed()
  publish_norwegian(edit released)
  changed = "a released story can only be withdrawn"
  reworded = release_of(preview_of(Description { region: "Europe" }))
  expect refusal(released, "ed", state => set_stage(edit state, :published(reworded))) == changed
  expect refusal(released, "ed", state => set_stage(edit state, :draft)) == changed
  expect refusal(released, "ed", state => state.remove_story("s")) == changed
  expect refusal(released, "ed", state => set_stage(edit state, :withdrawn(reworded))) == changed

  withdrawn: Stage = :withdrawn(release_of(norwegian))
  expect refusal(released, "ed", state => set_stage(edit state, withdrawn)) is none
  set_stage(edit released, withdrawn)
  expect refusal(released, "ed", publish_norwegian) == changed
}

test "only an editor or the customer withdraws a story" {
  var released = staffed()
  publish_norwegian(edit released)
  who = each("ed", "rita", "mia", "rolf", "admin", "")
  refused =
    refusal(released, who, state => set_stage(edit state, :withdrawn(release_of(norwegian))))
  if who is "ed" | "rita" {
    expect refused is none
  } else {
    expect refused == "only an editor or the customer withdraws a story"
  }
}

// ## Rules about approvals

test "only a customer's representative approves its previews" {
  (before, rule) =
    (with_story(:previewed(norwegian)), "only a customer's representative approves its previews")
  expect refusal(before, "rita", state => set_stage(edit state, approved(norwegian))) is none

  who = each("mia", "ed", "rolf")
  expect refusal(before, who, state => set_stage(edit state, approved(norwegian, who))) == rule
  expect refusal(before, who, state => set_stage(edit state, approved(norwegian))) == rule

  other = preview_of(Description {})
  expect refusal(before, "rita", state => set_stage(edit state, approved(other))) == rule
}

fn end_approval(edit state: State) { set_stage(edit state, :previewed(norwegian)) }

test "only a marketer or the customer ends an approval" {
  ready = with_story(approved(norwegian))
  expect refusal(ready, each("mia", "rita"), end_approval) is none
  expect refusal(ready, each("ed", "rolf", "admin", ""), end_approval)
    == "only a marketer or the customer ends an approval"
}

// ## Rules about drafts and their previews

test "only a marketer writes, previews or deletes a draft" {
  revised = Story { ..drafted, draft: Draft { title: "New", body: "New" } }
  (who, (before, story)) = (
    each("mia", "ed", "rita", "rolf", "admin", ""),
    each<(State, Story?)>(
      (staffed(), drafted),
      (with_story(:draft), revised),
      (with_story(:draft), Story { ..drafted, stage: :previewed(norwegian) }),
      (with_story(:previewed(norwegian)), drafted),
      (with_story(:draft), none),
    ),
  )

  refused = refusal(before, who, state => {
    if story is some(saved) { state.put_story("s", saved) } else { state.remove_story("s") }
  })

  if who == "mia" {
    expect refused is none
  } else {
    expect refused == "only a marketer writes, previews or deletes a draft"
  }
}

test "a story is about one customer for good" {
  (rule, moved) = ("a story is about one customer for good", Story { ..drafted, customer: "birch" })
  var before = with_story(:draft)
  expect refusal(before, "mia", state => state.add_story("new", moved)) == rule

  before.put_customer("birch", Customer { name: "birch Group", minimum: 3 })
  expect refusal(before, "mia", state => state.add_story("new", moved)) is none
  expect refusal(before, "mia", state => state.put_story("s", moved)) == rule
}

test "a preview is its draft, filled from its description" {
  (before, rule) = (with_story(:draft), "a preview is its draft, filled from its description")
  expect refusal(before, "mia", state => set_stage(edit state, :previewed(norwegian))) is none

  understated = Preview { ..norwegian, description: Description {} }
  expect refusal(before, "mia", state => set_stage(edit state, :previewed(understated))) == rule

  revised = Story {
    ..drafted,
    draft: Draft { title: "New", body: "New" },
    stage: :previewed(norwegian),
  }

  expect refusal(with_story(:previewed(norwegian)), "mia", state => state.put_story("s", revised))
    == rule
}

fn add_stories(edit state: State, count: Int) {
  for i in 0..count { state.add_story("{i}", drafted) }
}

test "a customer has at most 500 stories" {
  expect refusal(staffed(), "mia", state => add_stories(edit state, 500)) is none
  expect refusal(staffed(), "mia", state => add_stories(edit state, 501))
    == "This customer has too many stories."
}
