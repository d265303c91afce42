// The routes for customers, the number that each has agreed, and its spare.
import error
import json { Json }
import server/http { Created, Reply, Request, Response, SignedIn }
import server/verbs { Verbs }
import ./companies { CompanyId }
import ./customers { Customer, Minimum, Spare, company_in }
import ./descriptions { Description }
import ./labels { StoryLabels, labels_in }
import ./paging { Paging }
import ./state { database, State, Viewer }

pub fn add_routes(edit router: http.Router<Text>) {
  router.read("GET /customers", list)
  router.write("POST /customers", create)
  router.read("GET /customers/:company", show)
  router.write("PUT /customers/:company/minimum", set_minimum)
  router.write("PUT /customers/:company/spare", set_spare)
}

// `known` has its stories' descriptions, and `known_labels` their labels, with the descriptions'
// own first. `matches` is how many companies in today's table fit all of both.
data CustomerView {
  id: Text,
  name: Text,
  minimum_matches: Int,
  spare: Int,
  known: List<Description>,
  known_labels: StoryLabels,
  matches: Int,
}

CustomerView is Json

fn view(state: State, viewer: Viewer, id: Str) -> CustomerView {
  customer = state.customer(viewer, id)
  Customer { name, minimum, spare, descriptions, labels, .. } = customer
  matches = state.matches(viewer, customer.all_known())
  known_labels = labels_in(descriptions).union(labels)
  CustomerView {
    id,
    name,
    minimum_matches: minimum,
    spare,
    known: descriptions,
    known_labels,
    matches,
  }
}

data Summary is Json { id: Text, name: Text }
data CustomerList { customers: List<Summary>, next: Text? }
CustomerList is Json { writes_null = true }

fn list(caller: SignedIn<Text>, request: Request, paging: Paging) -> CustomerList {
  database.read(request, state => {
    page = state.customer_page(state.viewer(caller, :see_customers), paging)
    customers = page.items.map(((id, customer)) => Summary { id, name: customer.name })
    CustomerList { customers, next: page.next }
  })
}

fn show(caller: SignedIn<Text>, request: Request, company: Str) -> CustomerView {
  database.read(request, state => view(state, state.viewer(caller, :see_customers), company))
}

data NewCustomer is Json { id: CompanyId, minimum_matches: Minimum }

fn create(caller: SignedIn<Text>, request: Request, new: NewCustomer) -> Response {
  database.write(request, caller, (state, tx) => {
    viewer = state.writer(tx, :add_customer)
    company = company_in(state.company_table(viewer).value, new.id)
    if state.find_customer(viewer, new.id) is not none {
      fail error.conflict("that company is already a customer", code: "already_a_customer")
    }

    state.put_customer(new.id, Customer { name: company.name, minimum: new.minimum_matches })
    Created(view(state, viewer, new.id)).respond()
  })
}

data NewMinimum is Json { minimum_matches: Minimum }

fn set_minimum(
  caller: SignedIn<Text>,
  request: Request,
  company: Str,
  new: NewMinimum,
) -> Response {
  database.write(request, caller, (state, tx) => {
    viewer = state.writer(tx, :set_minimum)
    var customer = state.customer(viewer, company)
    customer.minimum = new.minimum_matches
    state.put_customer(company, customer)
    http.json_of(200, view(state, viewer, company))
  })
}

data NewSpare is Json { spare: Spare }

fn set_spare(caller: SignedIn<Text>, request: Request, company: Str, new: NewSpare) -> Response {
  database.write(request, caller, (state, tx) => {
    viewer = state.writer(tx, :set_spare)
    var customer = state.customer(viewer, company)
    customer.spare = new.spare
    state.put_customer(company, customer)
    http.json_of(200, view(state, viewer, company))
  })
}
