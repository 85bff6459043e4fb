// Runs the built server at its limits: 500 sites, 10,000 road times, a full cluster and 200
// permanent stations. One crew installs some stations, and the server is then killed.
import exec
import json { Json }
import random
import unix
import web
import ./harness { Orders, enter_field, log_in, post, put, start }

data Permanent { name: Text, latitude: F64, longitude: F64, answers: Map<Text, Text> }
data Permanents is Json { stations: List<Permanent> }
data Judged is Json { orders: Orders }
data Summary { aftershocks: Int, surrounded: Int }
data Coverage is Json { stations: Int, summary: Summary }

const good: Map<Text, Text> = Map.of_pairs([
  ("ground", "rock"),
  ("noise", "quiet"),
  ("sunlight", "open"),
  ("recording", "clean"),
])

// Sends `count` permanent stations in one request. Those whose number `passes` get good answers.
fn send_permanent(api: web.Client, count: Int, passes: fn(Int) -> Bool) {
  var rng = random.new(2)
  stations = List.filled_by(count, i => Permanent {
    name: "{i}".pad_start(64, 'x'),
    latitude: 35.0 + rng.float(),
    longitude: -118.0 + rng.float(),
    answers: if passes(i) { good } else { Map() },
  })

  began = Clock.monotonic()
  post(api, "/permanent", json.encode(Permanents { stations }))
  Console.print("Sending {count} permanent stations took {Clock.monotonic() - began}.")
}

fn install_stations(api: web.Client, count: Int) {
  var orders = api.post_json<Orders>("/crews/alpha/dispatch", `{"at":"p0"}`), slowest = 0s
  for i in 0..count {
    // Every site is in range of some of the aftershocks.
    if i == count / 2 {
      send_permanent(api, 200, _ => true)
      put(api, "/range", `{"km":70}`)
    }

    site = orders.site else panic("the crew was sent home")
    var report = json.object().put("site", site).put("round", 1).put("answers", good)

    // Half are from the place that's slowest to look up, since it's last in the order of the roads.
    if i % 2 == 1 { report = report.put("at", "p999") }
    began = Clock.monotonic()
    orders = api.post_json<Judged>("/crews/alpha/checks", report.finish()).orders
    slowest = max(slowest, Clock.monotonic() - began)
  }

  Console.print("The slowest report took {slowest}.")
}

fn main() { install_and_restart(80) }

pub fn install_and_restart(stations: Int) {
  var server = start()
  api = log_in()
  enter_field(api, aftershock_count: 20_000, i => "p{i}")
  install_stations(api, stations)

  // Each of these adds 100 or 200 entries to the history.
  send_permanent(api, 200, _ => false)
  send_permanent(api, 200, _ => true)
  send_permanent(api, 200, i => i % 2 == 0)
  send_permanent(api, 200, i => i % 2 == 1)
  send_permanent(api, 200, _ => true)

  // The stations are really on the disk.
  _ = exec.stop(server, :kill, 0s)
  server = start()
  summary = Summary { aftershocks: 200, surrounded: 200 }
  if api.get_json<Coverage>("/coverage") != (Coverage { stations: stations + 200, summary }) {
    panic("the coverage is wrong")
  }

  // On Windows, :term is a kill.
  stopped = exec.stop(server, :term, 10s)
  if stopped is not :exited(0) and Process.system() is not :windows {
    panic("the server didn't stop cleanly")
  }
}
