// A story, and the stages that it goes through.
import json { Json }
import server/store
import ./descriptions { Description }
import ./drafts { Draft, Wording }
import ./labels { StoryLabels }
import ./old_data { PreviewV1, ReleaseV1 }

// The words that would be published. Each preview has a new id, so that whoever acts on one can
// name the very words that they read.
pub data Preview { id: Text, description: Description, wording: Wording, labels: StoryLabels }

pub Preview is store.Row {
  version = 2
  fn upgrade(take old: PreviewV1) -> Preview { old.upgraded() }
}

pub data Approval { preview: Preview, by: Text }

// `matches`, `minimum` and `spare` are as they stood at the release.
pub data Release {
  approval: Approval,
  by: Text,
  at: Moment,
  matches: Int,
  minimum: Int,
  spare: Int,
  labels: StoryLabels,
}

pub Release is store.Row {
  version = 2
  fn upgrade(take old: ReleaseV1) -> Release { old.upgraded() }
}

pub type Stage =
  | draft
  | previewed(Preview)
  | approved(Approval)
  | published(Release)
  | withdrawn(Release)

pub data Story { customer: Text, draft: Draft, stage: Stage = :draft }

pub fn Story.preview(self) -> Preview? {
  match @stage {
    :draft => none
    :previewed(preview) => preview
    :approved(approval) => approval.preview
    :published(release) | :withdrawn(release) => release.approval.preview
  }
}

pub fn Story.release(self) -> Release? {
  match @stage {
    :draft | :previewed(_) | :approved(_) => none
    :published(release) | :withdrawn(release) => release
  }
}

pub fn Story.status(self) -> Text {
  match @stage {
    :draft => "draft"
    :previewed(_) => "previewed"
    :approved(_) => "approved"
    :published(_) => "published"
    :withdrawn(_) => "withdrawn"
  }
}

// All that a reader may have of a story.
pub data Article { wording: Wording, published_at: Moment }

pub fn Story.article(self) -> Article? {
  :published(release) = @stage else return none
  Article { wording: release.approval.preview.wording, published_at: release.at }
}

// A story's entry in the public list.
pub data Headline { id: Text, title: Text, published_at: Moment }
pub Headline is Json

pub fn Story.headline(self, id: Str) -> Headline? {
  :published(release) = @stage else return none
  Headline { id, title: release.approval.preview.wording.title, published_at: release.at }
}
