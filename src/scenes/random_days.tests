// Random days of fieldwork, in which the server has to agree with the plain model in model.tests.
import json
import random
import server/scenarios { Reply, TestClient, wait }
import ../geo { Position }
import ../model { Finding, Model, Standing }
import ./helpers {
  clock, cutoffs, faulty, good, is_refused, log_in, loose, minute_at, orders_of, post_permanent,
  put_crew, put_cutoff, put_site, release, report_body, set_aftershock, set_range, set_roads,
  station, time_at_work, with_key, with_server,
}

with scenarios

// A server and a model of it, which are given the same random day. Places are on a small grid and
// times are round, so that there are ties, and trips that end just at a cutoff.
type Day { cora: TestClient, rng: random.Rng, model: Model = Model {}, saved: List<Saved> = [] }

// A dispatch or a report that was saved, and its reply.
data Saved { crew: Text, route: Text, key: Text, body: Text, reply: Reply }

const site_names: List<Text> = ["a", "b", "c", "d", "e", "f", "g", "h", "i", "j"]
const place_names: List<Text> = site_names + ["camp", "ford"]
const crew_names: List<Text> = ["alpha", "bravo", "delta"]

// The model counts minutes from 09:00.
fn at_minute(minute: Int) -> Moment { clock(9) + 1m * minute }

fn Day.pick(edit self, names: [Text]) -> Text { names[@rng.below(names.size)] }

fn Day.spot(edit self, reach: Int) -> Position {
  (north, east) = (@rng.between(-reach, reach), @rng.between(-reach, reach))
  Position { north: 35_000_000 + 100_000 * north, east: -117_000_000 + 100_000 * east }
}

fn Day.enter_site(edit self, name: Str) {
  site = model.Site { position: @spot(3), work_minutes: 30 * @rng.between(1, 6) }
  (latitude, longitude) = (site.position.latitude(), site.position.longitude())
  reply = put_site(@cora, name, latitude, longitude, site.work_minutes)
  is_taken = @model.sites.any((_, other) => other.position == site.position)
  expect reply.status() == if is_taken { 409 } else { 200 }
  if not is_taken { @model.sites[name] = site }
}

fn Day.enter_road(edit self, from: Str, to: Str) {
  if from == to { return }
  (minutes, both_ways) = (10 * @rng.between(1, 6), @rng.chance(0.7))
  set_roads(@cora, [(from, to, minutes)], both_ways)
  var changes: List<((Text, Text), Int?)> = [((from, to), minutes)]
  if both_ways { changes.push(((to, from), minutes)) }
  @model.change_roads(changes)
}

// Some are too old to be in the cluster, and one that's entered again has moved.
fn Day.enter_aftershock(edit self) {
  id = "shock-{@rng.below(8)}"
  shock = model.Shock { position: @spot(2), minute: -24 * 60 * @rng.below(6) }
  (latitude, longitude) = (shock.position.latitude(), shock.position.longitude())
  set_aftershock(@cora, id, at_minute(shock.minute), latitude, longitude)
  @model.shocks[id] = shock
}

const permanent_names: List<Text> = ["p", "q", "r", "s", "t", "u"]

// Most keep their positions, and a few have a site's name.
fn Day.enter_permanent(edit self) {
  var sent = List<(Text, model.Permanent)>(), entries = List<Text>()
  for _ in 0..@rng.between(1, 4) {
    name = if @rng.chance(0.03) { @pick(site_names) } else { @pick(permanent_names) }
    if sent.any(other => other.0 == name) and @rng.chance(0.9) { continue }

    elsewhere = @spot(4)
    position = if @rng.chance(0.9) {
      @model.permanent.get(name)?.position else elsewhere
    } else {
      elsewhere
    }

    answers = @pick([good, good, good, loose, faulty, `{"recording":"clean"}`])
    sent.push((name, model.Permanent { position, passes: answers == good }))
    entries.push(station(name, position.latitude(), position.longitude(), answers))
  }

  expect (post_permanent(@cora, entries).status() == 204) == @model.enter_permanent(sent)
}

fn Day.change_network(edit self) {
  match @rng.below(8) {
    0 => {
      name = @pick(permanent_names)
      expect @cora.delete("/permanent/{name}").status()
        == if @model.permanent.has(name) { 204 } else { 404 }
      @model.set_permanent(name, none)
    }
    1 => {
      expect @cora.delete("/range").status() == 204
      @model.range_km = none
    }
    2 | 3 => {
      km = @rng.between(5, 60)
      set_range(@cora, km)
      @model.range_km = km
    }
    else => @enter_permanent()
  }
}

fn Day.enter_crew(edit self, name: Str) {
  (base, cutoff) = (@pick(["camp", "ford"]), @model.now + 10 * @rng.between(15, 50))
  is_extension = @rng.chance(0.5)
  reply = put_crew(@cora, name, at_minute(cutoff), [], base, is_extension)
  expect reply.status()
    == if @model.change_crew(name, base, cutoff, is_extension) { 200 } else { 409 }
}

// A few of these are in the past.
fn Day.set_cutoff(edit self) {
  (cutoff, is_extension) = (@model.now + 10 * @rng.between(-3, 50), @rng.chance(0.5))
  reply = put_cutoff(@cora, at_minute(cutoff), is_extension)
  listed = @cora.get("/crews")

  // Whatever else happens, no crew is left with a later cutoff.
  expect cutoffs(@cora).all(time => time <= at_minute(cutoff))
  expect reply.status() == 200 and reply.json_at("crews") == listed.json_at("crews")
  expect reply.json_at("kept") == json.encode(@model.set_cutoff(cutoff, is_extension))
  for i, name in crew_names {
    expect listed.text_at("crews.{i}.base") == @model.crews[name].base
    expect minute_at(listed, "crews.{i}.cutoff") == at_minute(@model.crews[name].cutoff)
  }
}

// Checks orders that were just given to a crew at `from`.
fn Day.expect_orders(edit self, reply: Reply, orders: Str, name: Str, from: Str) {
  crew = @model.crews[name]
  expect reply.text_at("{orders}action") == if crew.site is none { "go_home" } else { "install" }
  if crew.site is some(site) {
    expect reply.text_at("{orders}site") == site
    work_minutes = if crew.round == 1 { @model.sites[site].work_minutes } else { 30 }
    expect time_at_work(reply, orders) == 1m * work_minutes
    @expect_route(reply.json_at("{orders}route_out"), from, site)
    @model.crews[name].trip.route = json.decode<List<Text>>(reply.json_at("{orders}route_out"))
  }

  if crew.site is none {
    is_after_expiry = orders == "orders." and crew.trip.is_expired
    expect reply.text_at("{orders}reason")
      == if is_after_expiry { "trip_expired" } else { @model.idle_reason(crew, from) }
  }

  last_stop = crew.site else from
  if @model.quickest(last_stop, crew.base) is some(minutes) {
    expect reply.int_at("{orders}way_home.minutes") == minutes
    @expect_route(reply.json_at("{orders}way_home.route"), last_stop, crew.base)
  } else {
    expect not reply.contains("way_home")
  }
}

fn Day.expect_route(self, route_json: Str, from: Str, to: Str) {
  route = json.decode<List<Text>>(route_json)
  expect route.first() == some(from) and route.last() == some(to)
  legs = List.filled_by(route.size - 1, i => @model.roads[(route[i], route[i + 1])])
  expect @model.quickest(from, to) == some(legs.sum())
}

// Sends a dispatch or a report with a key of its own, so that it can be retried.
fn Day.send(edit self, crew: Str, route: Str, body: Str) -> Reply {
  key = "key-{@saved.size}"
  reply = with_key(@cora, key).post("/crews/{crew}/{route}", body)
  if reply.status() == 200 { @saved.push(Saved { crew, route, key, body, reply }) }
  reply
}

// Repeats one of the latest few. It may only say `install` if those are the crew's orders now.
fn Day.retry(edit self) {
  if @saved.is_empty() { return }
  first = @saved[@saved.size - 1 - @rng.below(min(@saved.size, 4))]
  reply = with_key(@cora, first.key).post("/crews/{first.crew}/{first.route}", first.body)
  given = if first.route == "checks" { first.reply.json_at("orders") } else { first.reply.body }
  if given.contains(`"action":"install"`) and given != orders_of(@cora, first.crew).body {
    expect is_refused(reply, 409, "orders_changed")
  } else {
    expect reply.status() == 200 and reply.body == first.reply.body
  }
}

fn Day.work(edit self, crew: Str) {
  site = @model.crews[crew].site else {
    from = @typed_place()
    reply = @send(crew, "dispatch", json.object().put("at", from).finish())
    if @refuses_place(reply, crew, from) { return }
    @model.send(crew, from)
    return @expect_orders(reply, "", crew, from)
  }

  if @rng.chance(0.1) {
    is_unusable = @rng.chance(0.5)
    expect release(@cora, crew, site, is_unusable).status() == 204
    return @model.leave(crew, if is_unusable { :rejected } else { :open })
  }

  (finding, answers): (Finding, Str) = match @rng.below(10) {
    0..=3 => (:good, good)
    4 => (:hopeless, `{"noise":"everywhere"}`)
    else => (:fixable, loose)
  }

  at = @report_place()
  reply = @send(crew, "checks", report_body(site, @model.crews[crew].round, answers, at))
  if @refuses_place(reply, crew, at else site) { return }
  expect reply.text_at("verdict") == @model.report(crew, site, finding, at else site)
  @expect_orders(reply, "orders.", crew, at else site)
}

fn Day.typed_place(edit self) -> Text {
  place = @pick(place_names)
  if @rng.chance(0.1) { place.upper_ascii() } else { place }
}

// Returns whether the place is unknown, and expects a refusal if so.
fn Day.refuses_place(self, reply: Reply, crew: Str, place: Str) -> Bool {
  if @model.places(crew).has(place) { return false }
  expect is_refused(reply, 400, "unknown_place")
  true
}

fn Day.report_place(edit self) -> Text? {
  if @rng.chance(0.4) { @typed_place() } else { none }
}

// Closes a road that the crew was sent along, or gives it a new time.
fn Day.disturb_route(edit self, crew: Str) {
  route = @model.crews[crew].trip.route
  if route.size < 2 { return }
  leg = @rng.below(route.size - 1)
  (from, to) = (route[leg], route[leg + 1])
  if @rng.chance(0.6) { return @enter_road(from, to) }

  _ = @cora.delete("/roads/{from}/{to}")
  @model.change_roads([((from, to), none), ((to, from), none)])
}

fn Day.answer_one(edit self, crew: Str) {
  site = @model.crews[crew].site else return
  at = @report_place()
  body = report_body(site, @model.crews[crew].round, `{"ground":"firm"}`, at)
  reply = @send(crew, "checks", body)
  if @refuses_place(reply, crew, at else site) { return }
  if (at else site) != site {
    expect is_refused(reply, 409, "not_at_site")
    return
  }

  expect reply.text_at("verdict") == "incomplete"
  @model.crews[crew].trip.has_answered = true
}

// Checks the orders of each crew that's out, after whatever has changed since it got them.
fn Day.expect_standing_orders(self) {
  for name, crew in @model.crews {
    site = crew.site else continue
    reply = orders_of(@cora, name)
    if @model.arrival(crew, site) is some(minute) {
      expect reply.text_at("action") == "install"
      expect minute_at(reply, "arrives") == at_minute(minute)
      if @model.set_out_before(crew, site) is some(limit) {
        expect minute_at(reply, "set_out_before") == at_minute(limit)
      } else {
        expect not reply.contains("set_out_before")
      }
    } else {
      expect reply.text_at("action") == "turn_back"
    }

    expect reply.contains("way_home") == (@model.quickest(site, crew.base) is not none)
  }
}

fn Day.reopen(edit self, name: Str) {
  is_closed = @model.sites.get(name)?.standing is some(:installed | :rejected)
  expect (@cora.post("/sites/{name}/reopen", "").status() == 200) == is_closed
  if is_closed { @model.set_standing(name, :open) }
}

fn Day.expect_coverage(self) {
  listed = @cora.get("/sites")
  for i in 0..@model.sites.size {
    expect listed.text_at("sites.{i}.status")
      == @model.sites[listed.text_at("sites.{i}.name")].standing.name
  }

  (shown, stations) = (@cora.get("/coverage"), @model.positions([Standing.installed]))
  expect shown.int_at("stations") == stations.size
  expect shown.int_at("gaps.size") == @model.cluster().size
  for i in 0..shown.int_at("gaps.size") {
    epicenter = @model.shocks[shown.text_at("gaps.{i}.aftershock")].position
    near = @model.in_range(epicenter, stations)
    expect json.decode<F64>(shown.json_at("gaps.{i}.gap"))
      == F64(model.widest_arc(epicenter, near)) / 100.0
    expect shown.int_at("gaps.{i}.in_range") == near.size
    expect json.parse(shown.json_at("gaps.{i}")).at("nearest_km").opt_float()
      == stations.map(it => F64(epicenter.meters_to(it)) / 1000.0).min()
  }
}

data MeanGap { mean_gap: F64 }

data ShownEntry is json.Json {
  site: Text,
  event: Text,
  is_permanent: Bool,
  stations: Int,
  range_km: Int?,
  before: MeanGap?,
  after: MeanGap?,
}

fn hundredths(summary: MeanGap?) -> Int? { ((try summary).mean_gap * 100.0).round().to_int() }

fn Day.expect_history(self) {
  shown = json.decode<List<ShownEntry>>(@cora.get("/coverage/history").json_at("history"))
  expect @model.history == shown.map(entry => model.Entry {
    name: entry.site,
    event: entry.event,
    is_permanent: entry.is_permanent,
    stations: entry.stations,
    range_km: entry.range_km,
    before: hundredths(entry.before),
    after: hundredths(entry.after),
  })
}

fn Day.new(seed: u64) -> Day {
  var day = Day { cora: log_in("cora"), rng: random.new(seed) }
  for name in site_names {
    day.enter_site(name)
    for _ in 0..2 { day.enter_road(day.pick(place_names), name) }
    if day.rng.chance(0.4) { day.enter_road(name, day.pick(["camp", "ford"])) }
  }

  for _ in 0..day.rng.below(8) { day.enter_aftershock() }
  for name in crew_names { day.enter_crew(name) }
  day
}

fn Day.pass_time(edit self) {
  minutes = 10 * @rng.between(1, 8)
  wait(1m * minutes)
  @model.pass_time(minutes)
}

test "through a random day, the server agrees with a plain model" (seed: u64) {
  set_time_limit(2m)
  with_server(() => {
    var day = Day(seed)

    // Some days have no permanent stations and no range.
    network_changes = [0.0, 0.3, 0.6][day.rng.below(3)]
    for step in 1..=40 {
      if day.rng.chance(network_changes) { day.change_network() }
      match day.rng.below(17) {
        0 => day.enter_aftershock()
        1 => day.enter_road(day.pick(place_names), day.pick(place_names))
        2 => day.reopen(day.pick(site_names))
        3 | 4 => day.pass_time()
        5 => day.enter_crew(day.pick(crew_names))
        6 => day.answer_one(day.pick(crew_names))
        7 => day.disturb_route(day.pick(crew_names))
        8 => day.set_cutoff()
        else => day.work(day.pick(crew_names))
      }

      if step % 2 == 0 { day.expect_standing_orders() }
      if step % 10 == 0 { day.expect_coverage() }
    }

    day.expect_history()
  })
}

test "through a stormy day, every order that's given or repeated is still safe" (seed: u64) {
  set_time_limit(2m)
  with_server(() => {
    var day = Day(seed)
    day.enter_aftershock()

    // Most steps change something under a crew that's out.
    for _ in 0..60 {
      crew = day.pick(crew_names)
      if day.model.crews[crew].site is none { day.work(crew) }
      match day.rng.below(16) {
        0 | 1 => day.pass_time()
        2 | 3 => day.enter_crew(crew)
        4 => day.set_cutoff()
        5 => day.answer_one(crew)
        6 | 7 | 8 => day.work(crew)
        9 => day.enter_road(day.pick(place_names), day.pick(place_names))
        else => day.disturb_route(crew)
      }

      day.retry()
      day.expect_standing_orders()
    }

    day.expect_coverage()
    day.expect_history()
  })
}
