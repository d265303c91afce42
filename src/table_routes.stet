// The routes for the table of comparable companies.
import json { Json }
import server/http { Request, Response, SignedIn }
import server/verbs { Verbs }
import ./companies { Company, Directory, max_companies }
import ./state { database }

pub fn add_routes(edit router: http.Router<Text>) {
  router.with(http.Options { max_body: 32 << 20, cpu: 5s }, group => {
    group.read("GET /companies", show)
    group.write("PUT /companies", replace_all)
  })
}

type Rows = List<Company> where it.size <= max_companies, "must have at most 20,000 companies"
data Table is Json { companies: Rows }
data Saved is Json { companies: Int }

fn show(caller: SignedIn<Text>, request: Request) -> Table {
  database.read(request, state => {
    Table { companies: state.company_table(state.viewer(caller, :see_table)).value }
  })
}

// The body is parsed after the caller's role is checked, since it can be large.
// allow(mass-assignment): a marketer supplies every field of a company.
fn replace_all(caller: SignedIn<Text>, request: Request, body: http.Later<Table>) -> Response {
  _ = database.state().viewer(caller, :supply_table)
  rows = Frozen.of<List<Company>>(body.read().companies)
  directory = request.compute(() => Frozen.of(Directory(rows.value)))
  database.write(request, caller, (state, tx) => {
    viewer = state.writer(tx, :supply_table)
    for id in state.customer_ids(viewer) {
      var customer = state.customer(viewer, id)
      if customer.follow(id, directory.value) { state.put_customer(id, customer) }
    }

    state.put_table(rows)
    http.json_of(200, Saved { companies: rows.value.size })
  })
}
