// The routes that crews use in the field.
import error
import json { Json }
import server/http { Request, Response, SignedIn }
import server/verbs { Verbs }
import ./access
import ./names { Name }
import ./orders { Orders }
import ./state { database }
import ./visits { Release, Report }

pub fn add_routes(edit router: http.Router<Text>) {
  router.read("GET /crews/:crew/orders", show_orders)
  router.write("POST /crews/:crew/release", give_up)

  // These choose a site, which at the limits could pass the usual 250 ms on a slow machine.
  router.with(http.Options { cpu: 1s }, group => {
    group.write("POST /crews/:crew/dispatch", send_out)
    group.write("POST /crews/:crew/checks", report_checks)
  })
}

fn show_orders(_: SignedIn<Text>, request: Request, crew: Name) -> Orders {
  now = Clock.now()
  database.read(request, state => {
    orders.current(state, crew, error.found(state.crews.get(crew)), now)
      else fail error.not_found("The crew has no site.")
  })
}

// The crew always says where it is, since a remembered place could be a day old.
data Departure is Json { at: Text }

fn send_out(
  caller: SignedIn<Text>,
  request: Request,
  crew: Name,
  departure: Departure,
) -> Response {
  database.write(request, caller, (state, tx) => {
    found = access.own_crew(state, tx, crew)
    http.json_of(200, orders.send_on(edit state, crew, found, departure.at, tx.now))
  })
}

fn report_checks(caller: SignedIn<Text>, request: Request, crew: Name, report: Report) -> Response {
  database.write(request, caller, (state, tx) => {
    found = access.own_crew(state, tx, crew)
    http.json_of(200, orders.after_report(edit state, crew, found, report, tx.now))
  })
}

// This doesn't send the crew on, since it could be anywhere along its route.
fn give_up(caller: SignedIn<Text>, request: Request, crew: Name, release: Release) -> Response {
  database.write(request, caller, (state, tx) => {
    _ = access.own_crew(state, tx, crew)
    visits.release(edit state, crew, release, tx.now)
    http.empty(204)
  })
}
