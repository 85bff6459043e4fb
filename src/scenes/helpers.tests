// What the scenes in this folder share. A scene runs the real server on a simulated network, disk
// and clock, which starts on 2027-03-01 just after 09:00 UTC.
import json
import server/scenarios { Reply, TestClient, anonymous, as_user, kill, start, wait }
import ../main

with scenarios

pub fn with_server(scene: fn()) {
  scenarios.run(main.main, settings: ["ADMIN_NAME=cora", "ADMIN_PASSWORD=cora password"], scene)
}

pub fn restart() {
  kill()
  start([])
}

// Times.

// A time on the first day. Add 24h for the next.
pub fn clock(hour: Int, minute: Int = 0) -> Moment {
  Moment.from_seconds(1_803_859_200) + 1h * hour + 1m * minute
}

// Ends just after that time, since the server's clock can be a millisecond behind ours.
pub fn wait_until(time: Moment) { wait(time + 10ms - Clock.now()) }

pub fn time_at(reply: Reply, path: Str) -> Moment { json.decode<Moment>(reply.json_at(path)) }

// Rounds down to the minute, since the clock starts a little after 09:00.
pub fn minute_at(reply: Reply, path: Str) -> Moment {
  Moment.from_seconds(60 * time_at(reply, path).seconds().floor_div(60))
}

pub fn time_at_work(reply: Reply, orders: Str = "") -> Duration {
  time_at(reply, "{orders}work_ends") - time_at(reply, "{orders}arrives")
}

// Requests. One that returns its reply leaves that to the test, and the others expect to succeed.

pub fn log_in(name: Str) -> TestClient {
  as_user(name)
    .with_login(anonymous().post("/login", "name={name}&password={name}+password", :form))
}

pub fn add_person(coordinator: TestClient, name: Str, is_coordinator: Bool = false) -> TestClient {
  person = json.object().put("name", name).put("password", "{name} password")
  expect coordinator.post("/people", person.put("is_coordinator", is_coordinator).finish()).status()
    == 201
  log_in(name)
}

pub fn with_key(client: TestClient, key: Str) -> TestClient {
  client.with_header("idempotency-key", key)
}

// Finishes a body. A flag that's none is left out, so that the server's default applies.
fn with_flag(take body: json.Writer, name: Str, flag: Bool?) -> Text {
  if flag is some(value) { body.put(name, value).finish() } else { body.finish() }
}

pub fn put_site(
  client: TestClient,
  name: Str,
  latitude: F64,
  longitude: F64,
  work_minutes: Int = 90,
) -> Reply {
  body = json.object().put("latitude", latitude).put("longitude", longitude)
  client.put("/sites/{name}", body.put("work_minutes", work_minutes).finish())
}

// From where, to where, and in how many minutes.
pub type Road = (Text, Text, Int)

pub fn post_roads(client: TestClient, roads: [Road], both_ways: Bool? = none) -> Reply {
  entries = roads.map(((from, to, minutes)) => {
    road = json.object().put("from", from).put("to", to).put("minutes", minutes)
    with_flag(road, "both_ways", both_ways)
  })

  client.post("/roads", "\{\"roads\":[{entries.join(",")}]}")
}

pub fn set_roads(client: TestClient, roads: [Road], both_ways: Bool? = none) {
  expect post_roads(client, roads, both_ways).status() == 204
}

// An aftershock, as it's sent.
pub fn aftershock(id: Str, time: Moment, latitude: F64, longitude: F64) -> Text {
  shock = json.object().put("id", id).put("time", time)
  shock.put("latitude", latitude).put("longitude", longitude).finish()
}

pub fn post_aftershocks(client: TestClient, aftershocks: [Text]) -> Reply {
  client.post("/aftershocks", "\{\"aftershocks\":[{aftershocks.join(",")}]}")
}

pub fn set_aftershock(client: TestClient, id: Str, time: Moment, latitude: F64, longitude: F64) {
  expect post_aftershocks(client, [aftershock(id, time, latitude, longitude)]).status() == 204
}

pub const good = `{"ground":"rock","noise":"quiet","sunlight":"open","recording":"clean"}`
pub const rock = `{"ground":"rock"}`
pub const loose = `{"ground":"loose","noise":"quiet","sunlight":"open","recording":"clean"}`
pub const faulty = `{"ground":"rock","noise":"quiet","sunlight":"open","recording":"faulty"}`

// A permanent station, as it's sent.
pub fn station(name: Str, latitude: F64, longitude: F64, answers: Str = good) -> Text {
  "\{\"name\":\"{name}\",\"latitude\":{latitude},\"longitude\":{longitude},\"answers\":{answers}}"
}

pub fn post_permanent(client: TestClient, stations: [Text]) -> Reply {
  client.post("/permanent", "\{\"stations\":[{stations.join(",")}]}")
}

// Two permanent stations, 33 km to the west and to the north of the aftershock.
pub fn enter_pair(client: TestClient) {
  expect post_permanent(client, [station("pw", 0.0, -0.3), station("pn", 0.3, 0.0)]).status() == 204
}

pub fn set_range(client: TestClient, km: Int) {
  expect client.put("/range", "\{\"km\":{km}}").int_at("km") == km
}

pub fn put_crew(
  client: TestClient,
  name: Str,
  cutoff: Moment,
  people: List<Text> = [],
  base: Str = "camp",
  is_extension: Bool? = none,
) -> Reply {
  crew = json.object().put("base", base).put("cutoff", cutoff).put("people", people)
  client.put("/crews/{name}", with_flag(crew, "is_extension", is_extension))
}

pub fn put_cutoff(client: TestClient, cutoff: Moment, is_extension: Bool? = none) -> Reply {
  body = json.object().put("cutoff", cutoff)
  client.put("/cutoff", with_flag(body, "is_extension", is_extension))
}

pub fn send_out(client: TestClient, crew: Str, at: Str = "camp") -> Reply {
  client.post("/crews/{crew}/dispatch", json.object().put("at", at).finish())
}

pub fn report_body(site: Str, round: Int, answers: Str, at: Str?) -> Text {
  place = if at is some(name) { ",\"at\":{json.quote(name)}" } else { "" }
  "\{\"site\":\"{site}\",\"round\":{round},\"answers\":{answers}{place}}"
}

pub fn answer(
  client: TestClient,
  crew: Str,
  site: Str,
  round: Int,
  answers: Str,
  at: Str? = none,
) -> Reply {
  client.post("/crews/{crew}/checks", report_body(site, round, answers, at))
}

pub fn release(client: TestClient, crew: Str, site: Str, is_unusable: Bool? = none) -> Reply {
  body = with_flag(json.object().put("site", site), "is_unusable", is_unusable)
  client.post("/crews/{crew}/release", body)
}

// What the server shows.

pub fn is_refused(reply: Reply, status: Int, code: Str) -> Bool {
  reply.status() == status and reply.text_at("error") == code
}

pub fn is_conflict(reply: Reply, message: Str) -> Bool {
  reply.status() == 409 and reply.text_at("message") == message
}

pub fn is_sent_home(reply: Reply) -> Bool {
  reply.text_at("action") == "go_home" and reply.text_at("reason") == "no_site_in_reach"
}

pub fn orders_of(client: TestClient, crew: Str) -> Reply { client.get("/crews/{crew}/orders") }

pub fn action_of(client: TestClient, crew: Str) -> Text {
  orders_of(client, crew).text_at("action")
}

pub fn site_status(client: TestClient, site: Str) -> Text {
  listed = client.get("/sites")
  for i in 0..listed.int_at("sites.size") {
    if listed.text_at("sites.{i}.name") == site { return listed.text_at("sites.{i}.status") }
  }

  "missing"
}

// Each crew's cutoff, in order of their names.
pub fn cutoffs(client: TestClient) -> List<Moment> {
  listed = client.get("/crews")
  List.filled_by(listed.int_at("crews.size"), i => minute_at(listed, "crews.{i}.cutoff"))
}

pub fn first_gap(client: TestClient) -> Int { client.get("/coverage").int_at("gaps.0.gap") }

pub fn history_steps(client: TestClient) -> List<Text> {
  history = client.get("/coverage/history?limit=1000")
  List.filled_by(history.int_at("history.size"), i => {
    fields = ["site", "event", "stations", "before.mean_gap", "after.mean_gap", "is_permanent"]
    fields.map(field => history.text_at("history.{i}.{field}")).join(" ")
  })
}

// The field.

// The places that `set_up` makes into sites, with their latitudes and longitudes.
const known_sites: List<(Text, F64, F64)> = [
  ("north", 0.2, 0.0),
  ("east", 0.0, 0.2),
  ("west", 0.0, -0.2),
  ("south", -0.2, 0.0),
  ("far", -0.9, 0.9),
]

pub const one_site: List<Road> = [("camp", "north", 10)]
pub const two_sites: List<Road> = [("camp", "north", 10), ("camp", "south", 20)]

pub const four_sites: List<Road> = [
  ("camp", "north", 10),
  ("camp", "east", 20),
  ("camp", "west", 30),
  ("camp", "south", 40),
]

// The town is beyond north.
pub const valley: List<Road> = [("camp", "north", 25), ("camp", "south", 40), ("north", "town", 60)]

// Far is 142 km from the aftershock, and the others are 22.
pub const region: List<Road> = [
  ("camp", "north", 10),
  ("camp", "south", 20),
  ("camp", "east", 30),
  ("camp", "far", 100),
]

// Enters the aftershock a1 at (0, 0), these roads in both directions, each known site that's on
// them, and crews that are based at camp. Returns the coordinator.
pub fn set_up(roads: [Road], cutoff: Moment = clock(18), crews: [Str] = ["alpha"]) -> TestClient {
  cora = log_in("cora")
  set_aftershock(cora, "a1", clock(8), 0.0, 0.0)
  set_roads(cora, roads, both_ways: true)
  for (site, latitude, longitude) in known_sites {
    if roads.any(((from, to, _)) => from == site or to == site) {
      expect put_site(cora, site, latitude, longitude).status() == 200
    }
  }

  for crew in crews { expect put_crew(cora, crew, cutoff).status() == 200 }
  cora
}
