// The routes for reading and drafting stories. release_routes.stet takes them on from there.
import error
import json { Json }
import server/http { Created, Reply, Request, Response, SignedIn }
import server/verbs { Verbs }
import ./choices { Subject }
import ./customers { company_in, names_customer }
import ./descriptions { Description }
import ./drafts { Draft }
import ./labels { StoryLabels, shared_labels }
import ./paging { Paging }
import ./state { database, State, Viewer }
import ./stories { Preview, Story }

pub fn add_routes(edit router: http.Router<Text>) {
  router.read("GET /customers/:company/stories", list)
  router.read("GET /stories/:id", show)
  router.write("DELETE /stories/:id", delete)
  router.read("GET /stories/:id/options", list_options)
  router.write("POST /stories/:id/preview", make_preview)

  // The longest draft fits even if JSON escapes all of it.
  router.with(http.Options { max_body: 512 << 10 }, group => {
    group.write("POST /customers/:company/stories", create)
    group.write("PUT /stories/:id", revise)
  })
}

// ## Reading

// `matches` counts the companies that fit this piece along with those released before it. The three
// numbers are today's, or for a released story, as they stood at its release. The `labels` are
// those that it would come under when it was previewed, or those that it came under.
pub data PreviewView {
  id: Text,
  title: Text,
  body: Text,
  description: Description,
  labels: StoryLabels,
  matches: Int,
  minimum_matches: Int,
  spare: Int,
}

pub data StoryView { id: Text, customer: Text, status: Text, draft: Draft, preview: PreviewView? }
pub StoryView is Json

pub fn view(state: State, viewer: Viewer, id: Str) -> StoryView {
  story = state.story(viewer, id)
  preview = preview_view(state, viewer, story)
  StoryView { id, customer: story.customer, status: story.status(), draft: story.draft, preview }
}

fn preview_view(state: State, viewer: Viewer, story: Story) -> PreviewView? {
  preview = try story.preview()
  Preview { id, description, wording, .. } = preview
  customer = state.customer(viewer, story.customer)
  (matches, minimum_matches, spare) = match story.release() {
    some(release) => (release.matches, release.minimum, release.spare)
    none => (
      state.matches(viewer, customer.all_known() + [description]),
      Int(customer.minimum),
      Int(customer.spare),
    )
  }

  PreviewView {
    id,
    title: wording.title,
    body: wording.body,
    description,
    labels: story.release()?.labels else preview.labels,
    matches,
    minimum_matches,
    spare,
  }
}

fn show(caller: SignedIn<Text>, request: Request, id: Str) -> StoryView {
  database.read(request, state => view(state, state.viewer(caller, :see_stories), id))
}

data Summary is Json { id: Text, title: Text, status: Text }
data StoryList { stories: List<Summary>, next: Text? }
StoryList is Json { writes_null = true }

fn list(caller: SignedIn<Text>, request: Request, company: Str, paging: Paging) -> StoryList {
  database.read(request, state => {
    page = state.story_page(state.viewer(caller, :see_stories), company, paging)
    stories = page.items.map(((id, story)) => Summary {
      id,
      title: story.draft.title,
      status: story.status(),
    })

    StoryList { stories, next: page.next }
  })
}

// ## Drafting

// allow(mass-assignment): a marketer writes every field of a draft.
fn create(caller: SignedIn<Text>, request: Request, company: Str, draft: Draft) -> Response {
  database.write(request, caller, (state, tx) => {
    viewer = state.writer(tx, :draft)
    _ = state.customer(viewer, company)
    _ = draft.template()
    id = tx.new_id()
    state.add_story(id, Story { customer: company, draft })
    Created(view(state, viewer, id)).respond()
  })
}

// allow(mass-assignment): a marketer writes every field of a draft.
fn revise(caller: SignedIn<Text>, request: Request, id: Str, draft: Draft) -> Response {
  database.write(request, caller, (state, tx) => {
    viewer = state.writer(tx, :draft)
    var story = state.unreleased_story(viewer, id)
    _ = draft.template()
    story.draft = draft
    story.stage = :draft
    state.put_story(id, story)
    http.json_of(200, view(state, viewer, id))
  })
}

fn delete(caller: SignedIn<Text>, request: Request, id: Str) -> Response {
  database.write(request, caller, (state, tx) => {
    _ = state.unreleased_story(state.writer(tx, :draft), id)
    state.remove_story(id)
    http.empty(204)
  })
}

// ## Previews

fn subject_of(state: State, viewer: Viewer, story: Story) -> Subject {
  (customer, companies) = (state.customer(viewer, story.customer), state.company_table(viewer))
  row = company_in(companies.value, story.customer)
  Subject { customer, companies, row }
}

data OptionView { description: Description, matches: Int }
data OptionList is Json { options: List<OptionView> }

fn list_options(caller: SignedIn<Text>, request: Request, id: Str) -> OptionList {
  database.read(request, state => {
    viewer = state.viewer(caller, :draft)
    story = state.unreleased_story(viewer, id)
    found = subject_of(state, viewer, story).options(story.draft.template().wanted())
    options = found.map(it => OptionView { description: it.description, matches: it.matches })
    OptionList { options }
  })
}

data Proposal { draft: Draft, description: Description, labels: StoryLabels }

fn propose(state: State, viewer: Viewer, id: Str, chosen: Description?) -> Proposal {
  claim if succeeds and chosen is not none { result.description == chosen }
  claim if succeeds {
    result.labels == shared_labels(result.description, state.company_table(viewer).value)
  }

  story = state.unreleased_story(viewer, id)
  (subject, template) = (subject_of(state, viewer, story), story.draft.template())
  if chosen is some(choice) { subject.check_choice(choice, template.wanted()) }

  names = subject.customer.names()
  if template.mentions(names) { fail names_customer() }
  description = chosen else subject.pick(template.wanted())
  if template.fill(description).mentions(names) { fail names_customer() }
  labels = shared_labels(description, subject.companies.value)
  Proposal { draft: story.draft, description, labels }
}

// Without a description, the service picks one.
data Choice is Json { description: Description? }

// The search comes before the change, so that other writers don't wait for it. If the table, the
// spare or what's known changes meanwhile, the check at the release notices, as it does any later
// change.
fn make_preview(
  caller: SignedIn<Text>,
  request: Request,
  id: Str,
  body: http.Body,
  choice: http.Later<Choice>,
) -> Response {
  _ = database.state().viewer(caller, :draft)  // Anyone else gets 403, whatever they sent.
  chosen = if body.bytes.is_empty() { none } else { choice.read().description }
  Proposal { draft, description, labels } =
    database.read(request, state => propose(state, state.viewer(caller, :draft), id, chosen))

  database.write(request, caller, (state, tx) => {
    viewer = state.writer(tx, :draft)
    var story = state.unreleased_story(viewer, id)
    if story.draft != draft {
      fail error.conflict("the draft was revised meanwhile", code: "draft_changed")
    }

    wording = story.draft.wording(description)
    story.stage = :previewed(Preview { id: tx.new_id(), description, wording, labels })
    state.put_story(id, story)
    http.json_of(200, view(state, viewer, id))
  })
}
