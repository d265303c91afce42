// The routes that take a story from its preview to its release.
import error
import json { Json }
import server/http { Request, Response, SignedIn }
import server/verbs { Verbs }
import ./customers { Disclosure, names_customer }
import ./state { database }
import ./stories { Approval, Preview, Release }
import ./story_routes { view }

pub fn add_routes(edit router: http.Router<Text>) {
  router.write("POST /stories/:id/approval", approve)
  router.write("DELETE /stories/:id/approval", take_back_approval)
  router.write("POST /stories/:id/publication", publish)
  router.write("DELETE /stories/:id/publication", withdraw)
}

// The id of the preview that the caller has read. The story may have been given another since.
data Seen is Json { preview: Text }

fn Seen.confirm(self, preview: Preview) {
  if preview.id != @preview {
    fail error.conflict("that isn't the story's latest preview", code: "preview_changed")
  }
}

fn approve(caller: SignedIn<Text>, request: Request, id: Str, seen: Seen) -> Response {
  database.write(request, caller, (state, tx) => {
    viewer = state.writer(tx, :approve)
    var story = state.unreleased_story(viewer, id)
    preview = story.preview() else panic("a representative can't see a draft")
    seen.confirm(preview)
    story.stage = :approved(Approval { preview, by: tx.user_id })
    state.put_story(id, story)
    http.json_of(200, view(state, viewer, id))
  })
}

fn take_back_approval(caller: SignedIn<Text>, request: Request, id: Str) -> Response {
  database.write(request, caller, (state, tx) => {
    viewer = state.writer(tx, :approve)
    var story = state.unreleased_story(viewer, id)
    tx.allow_when_full()
    story.stage = :previewed(story.preview() else panic("a representative can't see a draft"))
    state.put_story(id, story)
    http.json_of(200, view(state, viewer, id))
  })
}

// The check and the release are one change, so two pieces can't both pass on the same knowledge.
fn publish(caller: SignedIn<Text>, request: Request, id: Str, seen: Seen) -> Response {
  database.write(request, caller, (state, tx) => {
    viewer = state.writer(tx, :publish)
    var story = state.unreleased_story(viewer, id)
    approval = state.standing_approval(tx, story)
      else fail error.conflict("it needs its customer's approval", code: "not_approved")
    seen.confirm(approval.preview)

    // The customer may have been renamed since the preview.
    var customer = state.customer(viewer, story.customer)
    if approval.preview.wording.mentions(customer.names()) { fail names_customer() }

    rows = state.company_table(viewer)
    preview = approval.preview
    Disclosure { labels, matches } =
      customer.disclose(rows.value, story.customer, preview.description, preview.labels)
    prove not approval.preview.wording.mentions(customer.names())
    story.stage = :published(Release {
      approval,
      by: tx.user_id,
      at: tx.now,
      matches,
      minimum: customer.minimum,
      spare: customer.spare,
      labels,
    })

    state.put_customer(story.customer, customer)
    state.put_story(id, story)
    http.json_of(200, view(state, viewer, id))
  })
}

// What the story said stays among what's known, since its readers may remember it.
fn withdraw(caller: SignedIn<Text>, request: Request, id: Str) -> Response {
  database.write(request, caller, (state, tx) => {
    viewer = state.writer(tx, :withdraw)
    var story = state.story(viewer, id)
    release = story.release()
      else fail error.conflict("the story hasn't been published", code: "not_published")
    tx.allow_when_full()
    story.stage = :withdrawn(release)
    state.put_story(id, story)
    http.json_of(200, view(state, viewer, id))
  })
}
