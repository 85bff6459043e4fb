// The routes for road times.
import error
import json { Json }
import server/http { Request, Response, SignedIn, Staff }
import server/verbs { Verbs }
import ./limits
import ./names { Name }
import ./paging { Wanted }
import ./state { database }
import ./travel { DriveMinutes }
import ./trips

pub fn add_routes(edit router: http.Router<Text>) {
  router.read("GET /roads", list)
  router.with(limits.for_every_trip, group => group.write("POST /roads", record))
  router.write("DELETE /roads/:from/:to", close)
}

data RoadView is Json { from: Text, to: Text, minutes: Int }
data RoadList is Json { roads: List<RoadView>, next: Text? }

fn list(_: SignedIn<Text>, request: Request, wanted: Wanted) -> RoadList {
  database.read(request, state => {
    page = state.roads.all().page(wanted.cursor, wanted.limit, ((from, to), minutes) => {
      RoadView { from, to, minutes }
    })

    RoadList { roads: page.items, next: page.next }
  })
}

data RoadEntry { from: Name, to: Name, minutes: DriveMinutes, both_ways: Bool = true }
  where from != to, "must join two places"

data RoadEntries is Json { roads: List<RoadEntry> }

// A later entry replaces an earlier one's time.
fn record(caller: Staff<Text>, request: Request, entries: RoadEntries) -> Response {
  database.write(request, caller, (state, tx) => {
    _ = trips.note_expiries(edit state, tx.now)
    trips.note_longest_legs(edit state)
    for road in entries.roads {
      state.roads.put((road.from, road.to), road.minutes)
      if road.both_ways { state.roads.put((road.to, road.from), road.minutes) }
    }

    http.empty(204)
  })
}

// Closes the road in both directions.
fn close(caller: Staff<Text>, request: Request, from: Name, to: Name) -> Response {
  database.write(request, caller, (state, _) => {
    if not state.roads.has((from, to)) and not state.roads.has((to, from)) {
      fail error.not_found()
    }

    state.roads.remove((from, to))
    state.roads.remove((to, from))
    http.empty(204)
  })
}
