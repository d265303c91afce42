// Proves that what readers are sent doesn't depend on the customers' records or the table. Nothing
// calls this code.
import ./companies { Company }
import ./customers { Customer }
import ./filters { Filter }
import ./paging { Paging }
import ./public_routes { article_view, headlines }
import ./state { State }

// Giving a customer any other name, number or history, and replacing the table with any other,
// changes neither the public list, with any filter, nor any story's page.
pub fn customer_and_table_change_no_public_reply(
  edit state: State,
  filter: Filter,
  paging: Paging,
  story_id: Str,
  customer_id: Str,
  take other_customer: Customer,
  take other_table: Frozen<List<Company>>,
) -> Bool fails nothing {
  claim result

  before = (headlines(state, filter, paging), article_view(state, story_id))
  state.put_customer(customer_id, other_customer)
  state.put_table(other_table)
  before == (headlines(state, filter, paging), article_view(state, story_id))
}
