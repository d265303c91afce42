// A company of the table that stories are written about.
import ./companies { Name, max_companies }

// A crowd of one would be the customer alone.
pub type Minimum = Int where 2 <= it <= max_companies

// A customer is stored under its company's id, so that no company can have two records.
pub data Customer {
  name: Name,
  minimum: Minimum,  // the agreed number of companies that its details have to match
}
