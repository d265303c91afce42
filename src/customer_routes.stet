// The routes for customers, and the number that each has agreed.
import error
import json { Json }
import server/http { Created, Reply, Request, Response, SignedIn }
import server/verbs { Verbs }
import ./companies { CompanyId }
import ./customers { Customer, Minimum, company_in }
import ./paging { Paging }
import ./state { database }

pub fn add_routes(edit router: http.Router<Text>) {
  router.read("GET /customers", list)
  router.write("POST /customers", create)
  router.read("GET /customers/:company", show)
  router.write("PUT /customers/:company/minimum", set_minimum)
}

data CustomerView is Json { id: Text, name: Text, minimum_matches: Int }

fn view(id: Str, customer: Customer) -> CustomerView {
  CustomerView { id, name: customer.name, minimum_matches: customer.minimum }
}

data CustomerList { customers: List<CustomerView>, next: Text? }
CustomerList is Json { writes_null = true }

fn list(caller: SignedIn<Text>, request: Request, paging: Paging) -> CustomerList {
  database.read(request, state => {
    page = state.customer_page(state.viewer(caller, :see_customers), paging)
    CustomerList { customers: page.items.map(((id, row)) => view(id, row)), next: page.next }
  })
}

fn show(caller: SignedIn<Text>, request: Request, company: Str) -> CustomerView {
  database.read(request, state => {
    view(company, state.customer(state.viewer(caller, :see_customers), company))
  })
}

data NewCustomer is Json { id: CompanyId, minimum_matches: Minimum }

fn create(caller: SignedIn<Text>, request: Request, new: NewCustomer) -> Response {
  database.write(request, caller, (state, tx) => {
    viewer = state.writer(tx, :add_customer)
    company = company_in(state.company_table(viewer).value, new.id)
    if state.find_customer(viewer, new.id) is not none {
      fail error.conflict("that company is already a customer", code: "already_a_customer")
    }

    customer = Customer { name: company.name, minimum: new.minimum_matches }
    state.put_customer(new.id, customer)
    Created(view(new.id, customer)).respond()
  })
}

data NewMinimum is Json { minimum_matches: Minimum }

fn set_minimum(
  caller: SignedIn<Text>,
  request: Request,
  company: Str,
  new: NewMinimum,
) -> Response {
  database.write(request, caller, (state, tx) => {
    var customer = state.customer(state.writer(tx, :set_minimum), company)
    customer.minimum = new.minimum_matches
    state.put_customer(company, customer)
    http.json_of(200, view(company, customer))
  })
}
