// A story's labels are the industries and regions that readers find it under. A preview has those
// that are shared by every company that its description fits. Its release keeps the ones that are
// still shared, and the customer keeps those of all its releases for good.
import json { Json }
import ./companies { Company, Label }
import ./descriptions { Description }

// The labels of one story, or of all a customer's stories, once each.
pub data StoryLabels { industries: List<Label> = [], regions: List<Label> = [] }

pub StoryLabels is Json {
  industries as "industry"
  regions as "region"
}

// The labels that these descriptions give in so many words.
pub fn labels_in(descriptions: [Description]) -> StoryLabels {
  claim every label: Label {
    result.industries.has(label) == descriptions.any(description => description.industry == label)
      and result.regions.has(label) == descriptions.any(description => description.region == label)
  }

  var labels = StoryLabels {}
  for description in descriptions {
    if description.industry is some(label) { labels.industries.push_unique(label) }
    if description.region is some(label) { labels.regions.push_unique(label) }
  }

  labels
}

// The labels that are shared by every company that `description` fits, with its own first. They
// tell a reader who has the table nothing more, whichever of those companies is meant.
pub fn shared_labels(description: Description, companies: [Company]) -> StoryLabels {
  // None of them rules out a company that it fits.
  claim every company in companies {
    if description.fits(company) { result.are_true_of(company) }
  }

  // And no such label is left out.
  claim if companies.any(company => description.fits(company)) {
    every label: Label {
      (if all_fit(companies, description, Description { industry: label }) {
        result.industries.has(label)
      })
        and (if all_fit(companies, description, Description { region: label }) {
          result.regions.has(label)
        })
    }
  }

  first = companies.first_where(company => description.fits(company)) else return StoryLabels {}
  var shared = labels_in([description])
    .union(StoryLabels { industries: first.industry, regions: first.region })
  for company in companies {
    if not description.fits(company) { continue }
    shared.industries.retain(label => company.industry.has(label))
    shared.regions.retain(label => company.region.has(label))
  }

  shared
}

// Every company that `description` fits is one that `other` fits too.
spec fn all_fit(companies: [Company], description: Description, other: Description) -> Bool {
  every company in companies {
    if description.fits(company) { other.fits(company) }
  }
}

// Those of a preview's labels that are still shared, in a table that may have changed since.
pub fn StoryLabels.still_shared(
  self,
  description: Description,
  companies: [Company],
) -> StoryLabels {
  claim every label: Label {
    result.industries.has(label)
        == (@industries.has(label) and shared_labels(description, companies).industries.has(label))
      and result.regions.has(label)
        == (@regions.has(label) and shared_labels(description, companies).regions.has(label))
  }

  StoryLabels { industries, regions } = shared_labels(description, companies)
  StoryLabels {
    industries: industries.filter(label => @industries.has(label)),
    regions: regions.filter(label => @regions.has(label)),
  }
}

// These, and then the rest of `more`.
pub fn StoryLabels.union(take self, more: StoryLabels) -> StoryLabels {
  claim every label: Label {
    result.industries.has(label) == (@industries.has(label) or more.industries.has(label))
      and result.regions.has(label) == (@regions.has(label) or more.regions.has(label))
  }

  claim every company: Company {
    result.are_true_of(company) == (@are_true_of(company) and more.are_true_of(company))
  }

  var labels = self
  for label in more.industries { labels.industries.push_unique(label) }
  for label in more.regions { labels.regions.push_unique(label) }
  labels
}

pub fn StoryLabels.has_all(self, other: StoryLabels) -> Bool {
  other.industries.all(label => @industries.has(label))
    and other.regions.all(label => @regions.has(label))
}

pub spec fn StoryLabels.are_true_of(self, company: Company) -> Bool {
  (every label in @industries { company.industry.has(label) })
    and every label in @regions { company.region.has(label) }
}

// For counting the companies that have them all, along with other descriptions.
pub fn StoryLabels.as_descriptions(self) -> List<Description> {
  claim every company: Company {
    (every piece in result { piece.fits(company) }) == @are_true_of(company)
  }

  @industries.map(industry => Description { industry })
    + @regions.map(region => Description { region })
}
