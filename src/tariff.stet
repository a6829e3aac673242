// The routes for the price of gold and the operations that a packet can be sent for.
import error
import json
import server/http { Request, Response, SignedIn, Staff }
import server/verbs { Verbs }
import ./access { Owner }
import ./paging { Listing, Paging }
import ./state { database }
import ./terms { BasisPoints, Craft, Milligrams, Name, Operation, Rates }

pub fn add_routes(edit router: http.Router<Text>) {
  router.read("GET /rates", show_rates)

  // allow(mass-assignment): the owner sets every field.
  router.write("PUT /rates", set_rates)
  router.read("GET /operations", list_operations)
  router.write("PUT /operations/:name", set_operation)
}

fn show_rates(caller: SignedIn<Text>, request: Request) -> Rates {
  database.read(request, state => {
    access.check_insider(state, access.reader(caller))
    error.found(state.rates)
  })
}

fn set_rates(owner: Owner, request: Request, rates: Rates) -> Response {
  database.write(request, owner.caller, (state, tx) => {
    access.check_owner(tx)
    state.rates = rates
    http.json_of(200, rates)
  })
}

fn list_operations(_: Staff<Text>, request: Request, wanted: Paging) -> Listing<Operation> {
  database.read(request, state => {
    rows = state.operations.all()
    paging.listing(rows.page<Operation>(wanted.cursor, wanted.limit, (_, operation) => operation))
  })
}

data OperationTerms is json.Json {
  craft: Craft,
  normal_loss_bp: BasisPoints,
  max_solder_mg: Milligrams = 0,
  max_scrap_bp: BasisPoints = terms.default_max_scrap_bp,
}

fn set_operation(owner: Owner, request: Request, name: Name, sent: OperationTerms) -> Response {
  OperationTerms { craft, normal_loss_bp, max_solder_mg, max_scrap_bp } = sent
  operation = Operation { name, craft, normal_loss_bp, max_solder_mg, max_scrap_bp }
  database.write(request, owner.caller, (state, tx) => {
    access.check_owner(tx)
    state.operations.put(name, operation)
    http.json_of(200, operation)
  })
}
