// The routes that take a story from its preview to its release.
import error
import json { Json }
import server/http { Request, Response, SignedIn }
import server/verbs { Verbs }
import ./state { database }
import ./stories { Approval, Preview }
import ./story_routes { view }

pub fn add_routes(edit router: http.Router<Text>) {
  router.write("POST /stories/:id/approval", approve)
  router.write("DELETE /stories/:id/approval", take_back_approval)
}

// The id of the preview that the caller has read. The story may have been given another since.
data Seen is Json { preview: Text }

fn Seen.confirm(self, preview: Preview) {
  if preview.id != @preview {
    fail error.conflict("that isn't the story's latest preview", code: "preview_changed")
  }
}

fn approve(caller: SignedIn<Text>, request: Request, id: Str, seen: Seen) -> Response {
  database.write(request, caller, (state, tx) => {
    var story = state.story(state.writer(tx, :approve), id)
    preview = story.preview() else panic("a representative can't see a draft")
    seen.confirm(preview)
    story.stage = :approved(Approval { preview, by: tx.user_id })
    state.put_story(id, story)
    http.json_of(200, view(id, story))
  })
}

fn take_back_approval(caller: SignedIn<Text>, request: Request, id: Str) -> Response {
  database.write(request, caller, (state, tx) => {
    var story = state.story(state.writer(tx, :approve), id)
    story.stage = :previewed(story.preview() else panic("a representative can't see a draft"))
    state.put_story(id, story)
    http.json_of(200, view(id, story))
  })
}
