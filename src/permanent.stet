// The routes for permanent stations, which were running before any crew came.
import error
import json { Json }
import server/http { Request, Response, SignedIn, Staff }
import server/verbs { Verbs }
import ./checks { Answers }
import ./geo { Latitude, Longitude, Position }
import ./limits
import ./names { Name }
import ./state { database, PermanentStation }

pub fn add_routes(edit router: http.Router<Text>) {
  router.read("GET /permanent", list)
  router.write("DELETE /permanent/:station", delete)
  router.with(limits.for_every_permanent, group => group.write("POST /permanent", record))
}

data StationView { name: Text, latitude: F64, longitude: F64, answers: Answers, is_counted: Bool }
data StationList is Json { stations: List<StationView> }

fn list(_: SignedIn<Text>, request: Request) -> StationList {
  database.read(request, state => {
    stations = state.permanent.all().to_list().map(((name, station)) => {
      (latitude, longitude) = (station.position.latitude(), station.position.longitude())
      StationView {
        name,
        latitude,
        longitude,
        answers: station.answers,
        is_counted: station.is_counted(),
      }
    })

    StationList { stations }
  })
}

data StationEntry { name: Name, latitude: Latitude, longitude: Longitude, answers: Answers }
data StationEntries is Json { stations: List<StationEntry> }

// A name that's sent again replaces its station, answers and all.
fn record(caller: Staff<Text>, request: Request, entries: StationEntries) -> Response {
  if Set.of(entries.stations.map<Text>(entry => entry.name)).size < entries.stations.size {
    fail error.bad_request("Two of those stations have the same name.", code: "repeated_name")
  }

  database.write(request, caller, (state, _) => {
    for order, entry in entries.stations {
      if state.sites.has(entry.name) {
        fail error.conflict("A site has one of those names.", code: "name_taken")
      }

      position = Position(entry.latitude, entry.longitude)
      if state.permanent.get(entry.name) is some(was)
          and was.is_counted()
          and was.position != position {
        fail error.conflict("A station that counts can't be moved.", code: "installed")
      }

      state.permanent.put(entry.name, PermanentStation { position, answers: entry.answers, order })
    }

    // The rule on this comes after the history, which could take too long for so many.
    if state.permanent.size() > limits.max_permanent {
      fail error.conflict("{limits.too_many_permanent}")
    }

    http.empty(204)
  })
}

fn delete(caller: Staff<Text>, request: Request, station: Name) -> Response {
  database.write(request, caller, (state, _) => {
    if not state.permanent.has(station) { fail error.not_found() }
    state.permanent.remove(station)
    http.empty(204)
  })
}
