// A story, and the stages that it goes through.
import json { Json }
import ./descriptions { Description }
import ./drafts { Draft, Wording }
import ./filters { Listing }

// The words that would be published. Each preview has a new id, so that whoever acts on one can
// name the very words that they read. `implied` has the labels that its description implied when it
// was made. One from before previews showed labels has none of those.
pub data Preview {
  id: Text,
  description: Description,
  wording: Wording,
  implied: List<Description> = [],
}

pub fn Preview.listing(self) -> Listing { Listing.of([@description] + @implied) }

pub data Approval { preview: Preview, by: Text }

// `matches`, `minimum` and `spare` are as they stood at the release. `implied` has the labels that
// it came under, and may leave out those in its description. It's empty in a release from before
// there were filters.
pub data Release {
  approval: Approval,
  by: Text,
  at: Moment,
  matches: Int,
  minimum: Int,
  spare: Int = 0,
  implied: List<Description> = [],
}

pub fn Release.listing(self) -> Listing { Listing.of([@approval.preview.description] + @implied) }

pub type Stage =
  | draft
  | previewed(Preview)
  | approved(Approval)
  | published(Release)
  | withdrawn(Release)

pub data Story { customer: Text, draft: Draft, stage: Stage = :draft }

pub fn Story.preview(self) -> Preview? {
  match @stage {
    :draft => none
    :previewed(preview) => preview
    :approved(approval) => approval.preview
    :published(release) | :withdrawn(release) => release.approval.preview
  }
}

pub fn Story.release(self) -> Release? {
  match @stage {
    :draft | :previewed(_) | :approved(_) => none
    :published(release) | :withdrawn(release) => release
  }
}

pub fn Story.status(self) -> Text {
  match @stage {
    :draft => "draft"
    :previewed(_) => "previewed"
    :approved(_) => "approved"
    :published(_) => "published"
    :withdrawn(_) => "withdrawn"
  }
}

// All that a reader may have of a story.
pub data Article { wording: Wording, published_at: Moment }

pub fn Story.article(self) -> Article? {
  :published(release) = @stage else return none
  Article { wording: release.approval.preview.wording, published_at: release.at }
}

// A story's entry in the public list.
pub data Headline { id: Text, title: Text, published_at: Moment }
pub Headline is Json

pub fn Story.headline(self, id: Str) -> Headline? {
  :published(release) = @stage else return none
  Headline { id, title: release.approval.preview.wording.title, published_at: release.at }
}
