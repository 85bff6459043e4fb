// The routes that crews use in the field.
import error
import json { Json }
import server/http { Request, Response, SignedIn }
import server/verbs { Verbs }
import ./access
import ./limits
import ./names { Name }
import ./orders { Orders }
import ./state { database }
import ./visits { Release, Report }

pub fn add_routes(edit router: http.Router<Text>) {
  router.read("GET /crews/:crew/orders", show_orders)
  router.write("POST /crews/:crew/release", give_up)

  router.with(limits.for_choosing_a_site, group => {
    group.write("POST /crews/:crew/dispatch", send_out)
    group.write("POST /crews/:crew/checks", report_checks)
  })
}

fn show_orders(_: SignedIn<Text>, request: Request, crew: Name) -> Orders {
  now = Clock.now()
  database.read(request, state => {
    orders.current(state, crew, error.found(state.crews.get(crew)), now)
      else fail error.not_found("The crew has no site.")
  })
}

// A repeated request gets its first reply from the store, however old. This refuses one whose
// orders to install aren't the crew's orders now.
fn unless_outdated(request: Request, crew: Str, take reply: Response) -> Response {
  if not reply.is_repeat { return reply }

  // A report's reply has orders in it, and a dispatch's is just the orders.
  body = json.parse(reply.bytes() else panic("a stored reply has a body"))
  given = if body.at("orders").has_value() { body.at("orders") } else { body.root() }
  if given.at("action").text() != "install" { return reply }

  now = Clock.now()
  standing = database.read(request, state => {
    orders.current(state, crew, state.crews.get(crew) else return none, now)
  })

  if standing is some(current) and json.encode(current) == given.json() { return reply }
  fail error.conflict(
    "The first request was saved, but its orders have changed. The crew should ask for its orders.",
    code: "orders_changed",
  )
}

// The crew always says where it is, since a remembered place could be a day old.
data Departure is Json { at: Text }

fn send_out(
  caller: SignedIn<Text>,
  request: Request,
  crew: Name,
  departure: Departure,
) -> Response {
  reply = database.write(request, caller, (state, tx) => {
    found = access.own_crew(state, tx, crew)
    http.json_of(200, orders.send_on(edit state, crew, found, departure.at, tx.now))
  })

  unless_outdated(request, crew, reply)
}

fn report_checks(caller: SignedIn<Text>, request: Request, crew: Name, report: Report) -> Response {
  reply = database.write(request, caller, (state, tx) => {
    found = access.own_crew(state, tx, crew)
    http.json_of(200, orders.after_report(edit state, crew, found, report, tx.now))
  })

  unless_outdated(request, crew, reply)
}

// This doesn't send the crew on, since it could be anywhere along its route.
fn give_up(caller: SignedIn<Text>, request: Request, crew: Name, release: Release) -> Response {
  database.write(request, caller, (state, tx) => {
    _ = access.own_crew(state, tx, crew)
    visits.release(edit state, crew, release, tx.now)
    http.empty(204)
  })
}
