// The filters that readers put on the public list.
import server/http
import ./companies { Label }
import ./descriptions { Description }

// A heading that's none lets every story through.
pub data Filter { industry: Label? = none, region: Label? = none }
pub Filter is http.Query { null_is_none = false }

// An index's key can't be optional, so "" stands for none. No label is empty.
pub fn Filter.key(self) -> (Text, Text) { (@industry else "", @region else "") }

// The labels that a story comes under, once each.
pub data Listing { industries: List<Label> = [], regions: List<Label> = [] }

pub fn Listing.of(pieces: [Description]) -> Listing {
  var listing = Listing {}
  for piece in pieces {
    if piece.industry is some(label) { listing.industries.push_unique(label) }
    if piece.region is some(label) { listing.regions.push_unique(label) }
  }

  listing
}

// Every filter that names a label and lets the story through.
pub fn Listing.filters(self) -> List<Filter> {
  var filters = @regions.map(region => Filter { region })
  for industry in @industries {
    filters.push(Filter { industry })
    for region in @regions { filters.push(Filter { industry, region }) }
  }

  filters
}
