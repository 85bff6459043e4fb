// What the scripts share, to start the built server and to enter a field that's at its limits. This
// has no main, so it isn't a script itself.
import exec
import json { Json }
import random
import settings
import web

data Login is Json { name: Text, password: Text }
data Session is Json { token: Text }
pub data Road { from: Text, to: Text, minutes: Int }
data Roads is Json { roads: List<Road> }
data Site is Json { latitude: F64, longitude: F64 }
data Aftershock { id: Text, time: Moment, latitude: F64, longitude: F64 }
data Aftershocks is Json { aftershocks: List<Aftershock> }
pub data Crew is Json { base: Text, cutoff: Moment, people: List<Text> }
pub data Orders is Json { site: Text? }

pub const site_count = 500

// Starts the server, and waits until it says that it's ready.
pub fn start() -> exec.Child {
  program = settings.program("PROGRAM") else panic("PROGRAM isn't set")
  options = exec.Start {
    output: :pipe,
    error: :inherit,
    overrides: exec.any_environment(),
    settings: [
      exec.EnvVar { name: "ADMIN_NAME", value: "cora" },
      exec.EnvVar { name: "ADMIN_PASSWORD", value: "a long password" },
    ],
  }

  :started(server) = exec.start(program, options) else panic("the server didn't start")
  if Exec.stream(server, :output)?.next() is none { panic("the server didn't start") }
  server
}

pub fn log_in() -> web.Client {
  url = settings.url("URL") else panic("URL isn't set")
  var api = web.Client { site: web.site(url) }
  login = Login { name: "cora", password: "a long password" }
  token = api.post_json<Session>("/login", json.encode(login)).token
  api.auth = web.bearer_from_secret(copy token, url)
  api
}

pub fn put(api: web.Client, path: Url, body: Str) {
  _ = api.request(path, web.Request { method: "PUT", body: :json(body) })
}

pub fn post(api: web.Client, path: Url, body: Str) { _ = api.post(path, :json(body)) }

pub fn post_roads(api: web.Client, roads: List<Road>) {
  post(api, "/roads", json.encode(Roads { roads }))
}

// The roads form one long chain, with the sites at its far end, so that routes are long too.
pub fn enter_field(api: web.Client, aftershock_count: Size, place: fn(Int) -> Text) {
  for first in 0..5000 by 250 {
    post_roads(api, List.filled_by(250, i => {
      Road { from: place(first + i), to: place(first + i + 1), minutes: 1 }
    }))
  }

  var rng = random.new(1)
  for i in 0..site_count {
    site = Site { latitude: 35.0 + rng.float(), longitude: -118.0 + rng.float() }
    put(api, "/sites/{place(5000 - i)}", json.encode(site))
  }

  now = Clock.now()
  for first in 0..aftershock_count by 500 {
    aftershocks = List.filled_by(min(500, aftershock_count - first), i => {
      (latitude, longitude) = (35.4 + rng.float() / 5.0, -117.6 + rng.float() / 5.0)
      Aftershock { id: "a{first + i}", time: now - 1s * (first + i), latitude, longitude }
    })

    post(api, "/aftershocks", json.encode(Aftershocks { aftershocks }))
  }

  put(api, "/crews/alpha", json.encode(Crew { base: place(0), cutoff: now + 1000h, people: [] }))
}
