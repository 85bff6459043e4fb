// Runs the built server at its limits: 500 sites, 10,000 road times, a full cluster and 200
// permanent stations. One crew installs some stations, and the server is then killed.
import exec
import json { Json }
import random
import settings
import unix
import web

data Login is Json { name: Text, password: Text }
data Session is Json { token: Text }
pub data Road { from: Text, to: Text, minutes: Int }
data Roads is Json { roads: List<Road> }
data Site is Json { latitude: F64, longitude: F64 }
data Aftershock { id: Text, time: Moment, latitude: F64, longitude: F64 }
data Aftershocks is Json { aftershocks: List<Aftershock> }
data Permanent { name: Text, latitude: F64, longitude: F64, answers: Map<Text, Text> }
data Permanents is Json { stations: List<Permanent> }
pub data Crew is Json { base: Text, cutoff: Moment, people: List<Text> }
pub data Orders is Json { site: Text? }
data Judged is Json { orders: Orders }
data Summary { aftershocks: Int, surrounded: Int }
data Coverage is Json { stations: Int, summary: Summary }

pub const site_count = 500

const good: Map<Text, Text> = Map.of_pairs([
  ("ground", "rock"),
  ("noise", "quiet"),
  ("sunlight", "open"),
  ("recording", "clean"),
])

// Starts the server, and waits until it says that it's ready.
pub fn start() -> exec.Child {
  program = settings.program("PROGRAM") else panic("PROGRAM isn't set")
  options = exec.Start {
    output: :pipe,
    error: :inherit,
    overrides: exec.any_environment(),
    settings: [
      exec.EnvVar { name: "ADMIN_NAME", value: "cora" },
      exec.EnvVar { name: "ADMIN_PASSWORD", value: "a long password" },
    ],
  }

  :started(server) = exec.start(program, options) else panic("the server didn't start")
  if Exec.stream(server, :output)?.next() is none { panic("the server didn't start") }
  server
}

pub fn log_in() -> web.Client {
  url = settings.url("URL") else panic("URL isn't set")
  var api = web.Client { site: web.site(url) }
  login = Login { name: "cora", password: "a long password" }
  token = api.post_json<Session>("/login", json.encode(login)).token
  api.auth = web.bearer_from_secret(copy token, url)
  api
}

pub fn put(api: web.Client, path: Url, body: Str) {
  _ = api.request(path, web.Request { method: "PUT", body: :json(body) })
}

fn post(api: web.Client, path: Url, body: Str) { _ = api.post(path, :json(body)) }

pub fn post_roads(api: web.Client, roads: List<Road>) {
  post(api, "/roads", json.encode(Roads { roads }))
}

// The roads form one long chain, with the sites at its far end, so that routes are long too.
pub fn enter_field(api: web.Client, aftershock_count: Size, place: fn(Int) -> Text) {
  for first in 0..5000 by 250 {
    post_roads(api, List.filled_by(250, i => {
      Road { from: place(first + i), to: place(first + i + 1), minutes: 1 }
    }))
  }

  var rng = random.new(1)
  for i in 0..site_count {
    site = Site { latitude: 35.0 + rng.float(), longitude: -118.0 + rng.float() }
    put(api, "/sites/{place(5000 - i)}", json.encode(site))
  }

  now = Clock.now()
  for first in 0..aftershock_count by 500 {
    aftershocks = List.filled_by(min(500, aftershock_count - first), i => {
      (latitude, longitude) = (35.4 + rng.float() / 5.0, -117.6 + rng.float() / 5.0)
      Aftershock { id: "a{first + i}", time: now - 1s * (first + i), latitude, longitude }
    })

    post(api, "/aftershocks", json.encode(Aftershocks { aftershocks }))
  }

  put(api, "/crews/alpha", json.encode(Crew { base: place(0), cutoff: now + 1000h, people: [] }))
}

// Sends `count` permanent stations in one request. Those whose number `passes` get good answers.
fn send_permanent(api: web.Client, count: Int, passes: fn(Int) -> Bool) {
  var rng = random.new(2)
  stations = List.filled_by(count, i => Permanent {
    name: "{i}".pad_start(64, 'x'),
    latitude: 35.0 + rng.float(),
    longitude: -118.0 + rng.float(),
    answers: if passes(i) { good } else { Map() },
  })

  began = Clock.monotonic()
  post(api, "/permanent", json.encode(Permanents { stations }))
  Console.print("Sending {count} permanent stations took {Clock.monotonic() - began}.")
}

fn install_stations(api: web.Client, count: Int) {
  var orders = api.post_json<Orders>("/crews/alpha/dispatch", `{"at":"p0"}`), slowest = 0s
  for i in 0..count {
    // Every site is in range of some of the aftershocks.
    if i == count / 2 {
      send_permanent(api, 200, _ => true)
      put(api, "/range", `{"km":70}`)
    }

    site = orders.site else panic("the crew was sent home")
    var report = json.object().put("site", site).put("round", 1).put("answers", good)

    // Half are from the place that's slowest to look up, since it's last in the order of the roads.
    if i % 2 == 1 { report = report.put("at", "p999") }
    began = Clock.monotonic()
    orders = api.post_json<Judged>("/crews/alpha/checks", report.finish()).orders
    slowest = max(slowest, Clock.monotonic() - began)
  }

  Console.print("The slowest report took {slowest}.")
}

fn main() { deploy(80) }

pub fn deploy(stations: Int) {
  var server = start()
  api = log_in()
  enter_field(api, aftershock_count: 20_000, i => "p{i}")
  install_stations(api, stations)

  // Each of these adds 100 or 200 entries to the history.
  send_permanent(api, 200, _ => false)
  send_permanent(api, 200, _ => true)
  send_permanent(api, 200, i => i % 2 == 0)
  send_permanent(api, 200, i => i % 2 == 1)
  send_permanent(api, 200, _ => true)

  // The stations are really on the disk.
  _ = exec.stop(server, :kill, 0s)
  server = start()
  summary = Summary { aftershocks: 200, surrounded: 200 }
  if api.get_json<Coverage>("/coverage") != (Coverage { stations: stations + 200, summary }) {
    panic("the coverage is wrong")
  }

  // On Windows, :term is a kill.
  stopped = exec.stop(server, :term, 10s)
  if stopped is not :exited(0) and Process.system() is not :windows {
    panic("the server didn't stop cleanly")
  }
}
