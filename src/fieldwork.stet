// The routes that crews use in the field.
import error
import json { Json }
import server/http { Request, Response, SignedIn }
import server/verbs { Verbs }
import ./access
import ./checks { Check }
import ./names { Name }
import ./orders { Orders }
import ./state { database }
import ./visits { Release, Report, Verdict }

pub fn add_routes(edit router: http.Router<Text>) {
  router.read("GET /crews/:crew/orders", show_orders)
  router.write("POST /crews/:crew/release", give_up)

  // These choose a site, which at the limits could pass the usual 250 ms on a slow machine.
  router.with(http.Options { cpu: 1s }, group => {
    group.write("POST /crews/:crew/dispatch", send_out)
    group.write("POST /crews/:crew/checks", report_checks)
  })
}

fn show_orders(_: SignedIn<Text>, request: Request, crew: Name) -> Orders {
  now = Clock.now()
  database.read(request, state => {
    orders.current(state, crew, error.found(state.crews.get(crew)), now)
      else fail error.not_found("The crew has no site.")
  })
}

// The crew always says where it is, since a remembered place could be a day old.
data Departure is Json { at: Name }

fn send_out(
  caller: SignedIn<Text>,
  request: Request,
  crew: Name,
  departure: Departure,
) -> Response {
  database.write(request, caller, (state, tx) => {
    found = access.own_crew(state, tx, crew)
    http.json_of(200, orders.send_on(edit state, crew, found, departure.at, tx.now))
  })
}

data Judged is Json { verdict: Verdict, poor: List<Check>, orders: Orders }

// A crew whose visit has ended is sent on in the same change, unless it may have left the site.
fn report_checks(caller: SignedIn<Text>, request: Request, crew: Name, report: Report) -> Response {
  database.write(request, caller, (state, tx) => {
    found = access.own_crew(state, tx, crew)
    is_expired = state.assignments.get(report.site)?.is_expired == some(true)
    outcome = visits.report(edit state, crew, found, report, tx.now)
    next = orders.current(state, crew, found, tx.now)
      else if is_expired {
        orders.go_home(state, found, report.site, tx.now, :trip_expired)
      } else {
        orders.send_on(edit state, crew, found, report.site, tx.now)
      }

    http.json_of(200, Judged { verdict: outcome.verdict, poor: outcome.poor, orders: next })
  })
}

// This doesn't send the crew on, since it could be anywhere along its route.
fn give_up(caller: SignedIn<Text>, request: Request, crew: Name, release: Release) -> Response {
  database.write(request, caller, (state, tx) => {
    _ = access.own_crew(state, tx, crew)
    visits.release(edit state, crew, release, tx.now)
    http.empty(204)
  })
}
