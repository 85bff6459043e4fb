// The routes for aftershocks.
import error
import json { Json }
import server/http { Request, Response, SignedIn, Staff }
import server/verbs { Verbs }
import ./geo { Latitude, Longitude, Position }
import ./names { Name }
import ./paging { Wanted }
import ./state { Aftershock, database }

pub fn add_routes(edit router: http.Router<Text>) {
  router.read("GET /aftershocks", list)
  router.write("POST /aftershocks", record)
  router.write("DELETE /aftershocks/:id", delete)
}

data AftershockView is Json { id: Text, time: Moment, latitude: F64, longitude: F64 }
data AftershockList is Json { aftershocks: List<AftershockView>, next: Text? }

fn list(_: SignedIn<Text>, request: Request, wanted: Wanted) -> AftershockList {
  database.read(request, state => {
    newest_first = state.aftershocks.all_by(it => it.time).reversed()
    page = newest_first.page(wanted.cursor, wanted.limit, (id, shock) => {
      (latitude, longitude) = (shock.position.latitude(), shock.position.longitude())
      AftershockView { id, time: shock.time, latitude, longitude }
    })

    AftershockList { aftershocks: page.items, next: page.next }
  })
}

data AftershockEntry { id: Name, time: Moment, latitude: Latitude, longitude: Longitude }
data AftershockEntries is Json { aftershocks: List<AftershockEntry> }

// How far the sender's clock may be ahead of ours.
const clock_allowance = 5m

// An id that's sent again replaces its aftershock, as when a catalog relocates one.
fn record(caller: Staff<Text>, request: Request, entries: AftershockEntries) -> Response {
  database.write(request, caller, (state, tx) => {
    for entry in entries.aftershocks {
      // The cluster is measured from the newest aftershock, so a mistyped year would hide the rest.
      if entry.time > tx.now + clock_allowance {
        fail error.bad_request("An aftershock can't be in the future.", code: "in_the_future")
      }

      position = Position(entry.latitude, entry.longitude)
      state.aftershocks.put(entry.id, Aftershock { time: entry.time, position })
    }

    http.empty(204)
  })
}

fn delete(caller: Staff<Text>, request: Request, id: Name) -> Response {
  database.write(request, caller, (state, _) => {
    if not state.aftershocks.has(id) { fail error.not_found() }
    state.aftershocks.remove(id)
    http.empty(204)
  })
}
