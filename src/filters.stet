// The filters that readers put on the public list.
import server/http
import ./companies { Label }
import ./labels { StoryLabels }

// A heading that's none lets every story through.
pub data Filter { industry: Label? = none, region: Label? = none }
pub Filter is http.Query { null_is_none = false }

// An index's key can't be optional, so "" stands for none. No label is empty.
pub fn Filter.key(self) -> (Text, Text) { (@industry else "", @region else "") }

// Every filter that names a label, and lets through a story with these labels.
pub fn filters_for(labels: StoryLabels) -> List<Filter> {
  claim every filter: Filter {
    result.has(filter) == (filter != Filter {} and filter.lets_through(labels))
  }

  StoryLabels { industries, regions } = labels
  industries.map(industry => Filter { industry })
    + regions.map(region => Filter { region })
    + industries.flat_map(industry => regions.map(region => Filter { industry, region }))
}

pub spec fn Filter.lets_through(self, labels: StoryLabels) -> Bool {
  (if @industry is some(label) { labels.industries.has(label) })
    and (if @region is some(label) { labels.regions.has(label) })
}
