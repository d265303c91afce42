// How the rows that earlier versions saved are read. No other code has to know about them.
//
// Those versions kept labels in a field called `implied`, as descriptions of one label each. It's
// empty in any row from before there were filters. It's also empty in a preview from before those
// showed labels, and in a later release of that preview. Every story came under the labels in its
// own description all the same, so each upgrade adds those.
//
// A row from before there were spares has a spare of 0.
import server/store
import ./companies { Name }
import ./customers { Customer, Minimum, Spare }
import ./descriptions { Description }
import ./drafts { Wording }
import ./labels { labels_in }
import ./stories { Approval, Preview, Release }

pub data PreviewV1 {
  id: Text,
  description: Description,
  wording: Wording,
  implied: List<Description> = [],
}

pub PreviewV1 is store.Row

pub fn PreviewV1.upgraded(take self) -> Preview {
  labels = labels_in([@description] + @implied)
  Preview { id: @id, description: @description, wording: @wording, labels }
}

pub data ReleaseV1 {
  approval: Approval,
  by: Text,
  at: Moment,
  matches: Int,
  minimum: Int,
  spare: Int = 0,
  implied: List<Description> = [],
}

pub ReleaseV1 is store.Row

pub fn ReleaseV1.upgraded(take self) -> Release {
  labels = labels_in([@approval.preview.description] + @implied)
  Release {
    approval: @approval,
    by: @by,
    at: @at,
    matches: @matches,
    minimum: @minimum,
    spare: @spare,
    labels,
  }
}

pub data CustomerV1 {
  name: Name,
  former_names: List<Name> = [],
  minimum: Minimum,
  known: List<Description> = [],
  spare: Spare = 0,
  implied: List<Description> = [],
}

pub CustomerV1 is store.Row

pub fn CustomerV1.upgraded(take self) -> Customer {
  labels = labels_in(@known + @implied)
  Customer {
    name: @name,
    former_names: @former_names,
    minimum: @minimum,
    spare: @spare,
    descriptions: @known,
    labels,
  }
}
