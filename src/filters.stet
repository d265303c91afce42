// The filters that readers put on the public list.
import json { Json }
import server/http
import ./companies { Label }
import ./descriptions { Description }

// A heading that's none lets every story through.
pub data Filter { industry: Label? = none, region: Label? = none }
pub Filter is http.Query { null_is_none = false }

// An index's key can't be optional, so "" stands for none. No label is empty.
pub fn Filter.key(self) -> (Text, Text) { (@industry else "", @region else "") }

// The labels that a story comes under, or that all of a customer's have, once each.
pub data Listing { industries: List<Label> = [], regions: List<Label> = [] }

pub Listing is Json {
  industries as "industry"
  regions as "region"
}

pub fn Listing.of(pieces: [Description]) -> Listing {
  claim every label: Label {
    result.industries.has(label) == pieces.any(piece => piece.industry == label)
      and result.regions.has(label) == pieces.any(piece => piece.region == label)
  }

  var listing = Listing {}
  for piece in pieces {
    if piece.industry is some(label) { listing.industries.push_unique(label) }
    if piece.region is some(label) { listing.regions.push_unique(label) }
  }

  listing
}

pub spec fn Listing.comes_under(self, filter: Filter) -> Bool {
  (if filter.industry is some(label) { @industries.has(label) })
    and (if filter.region is some(label) { @regions.has(label) })
}

// Every filter that names a label and lets the story through.
pub fn Listing.filters(self) -> List<Filter> {
  claim every filter: Filter {
    result.has(filter) == (filter != Filter {} and @comes_under(filter))
  }

  @industries.map(industry => Filter { industry })
    + @regions.map(region => Filter { region })
    + @industries.flat_map(industry => @regions.map(region => Filter { industry, region }))
}
