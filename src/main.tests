// These tests run the real server on a simulated network, disk and clock, which starts on
// 2027-03-01 just after 09:00 UTC.
import json
import server/scenarios { Reply, TestClient, anonymous, as_user, kill, start }

with scenarios

fn with_server(scene: fn()) {
  scenarios.run(main, settings: ["ADMIN_NAME=cora", "ADMIN_PASSWORD=cora password"], scene)
}

fn log_in(name: Str) -> TestClient {
  as_user(name)
    .with_login(anonymous().post("/login", "name={name}&password={name}+password", :form))
}

fn put_site(client: TestClient, name: Str, latitude: F64, longitude: F64) -> Reply {
  body = json.object().put("latitude", latitude).put("longitude", longitude).finish()
  client.put("/sites/{name}", body)
}

test "a site survives a crash, and strangers can't see or change it" {
  with_server(() => {
    cora = log_in("cora")
    expect put_site(cora, "ridge", 35.5, -117.25).status() == 200
    expect put_site(anonymous(), "ridge", 0.0, 0.0).status() == 401
    expect anonymous().get("/sites").status() == 401

    kill()
    start([])
    expect cora.get("/sites").json_at("sites.0.longitude") == "-117.25"
  })
}

test "a site has to be on the Earth, and one spot can't have two names" {
  with_server(() => {
    cora = log_in("cora")
    expect put_site(cora, "ridge", 90.5, 0.0).status() == 400
    expect put_site(cora, "ridge", -17.0, 180.0).status() == 200
    expect put_site(cora, "ridge", -17.0, 180.0).status() == 200
    expect put_site(cora, "crest", -17.0, -180.0).text_at("error") == "position_taken"
  })
}

fn put_road(client: TestClient, from: Str, to: Str, minutes: Int, both_ways: Bool = true) -> Reply {
  road = json.object().put("from", from).put("to", to).put("minutes", minutes)
  client.post("/roads", "\{\"roads\":[{road.put("both_ways", both_ways).finish()}]}")
}

test "a road has a time in each direction, until it's closed" {
  with_server(() => {
    cora = log_in("cora")
    expect put_road(cora, "camp", "ridge", 0).status() == 400
    expect put_road(cora, "camp", "camp", 5).status() == 400
    expect put_road(cora, "camp", "ridge", 40).status() == 204
    expect put_road(cora, "ridge", "camp", 25, both_ways: false).status() == 204

    first = cora.get("/roads?limit=1")
    expect first.json_at("roads") == `[{"from":"camp","to":"ridge","minutes":40}]`
    expect cora.get("/roads?cursor={first.text_at("next")}").int_at("roads.0.minutes") == 25

    expect cora.delete("/roads/ridge/camp").status() == 204
    expect cora.get("/roads").int_at("roads.size") == 0
    expect cora.delete("/roads/ridge/camp").status() == 404
  })
}

fn put_aftershock(client: TestClient, id: Str, time: Str, latitude: F64, longitude: F64) -> Reply {
  shock = json.object().put("id", id).put("time", time).put("latitude", latitude)
  client.post("/aftershocks", "\{\"aftershocks\":[{shock.put("longitude", longitude).finish()}]}")
}

test "aftershocks can be relocated and deleted, but can't be in the future" {
  with_server(() => {
    cora = log_in("cora")
    expect put_aftershock(cora, "b", "2027-03-01T07:00:00Z", 1.0, 1.0).status() == 204
    expect put_aftershock(cora, "a", "2027-03-01T08:00:00Z", 1.0, 1.0).status() == 204
    expect put_aftershock(cora, "a", "2027-03-01T08:00:00Z", 2.5, 1.0).status() == 204
    expect put_aftershock(cora, "c", "2072-03-01T08:00:00Z", 1.0, 1.0).text_at("error")
      == "in_the_future"

    listed = cora.get("/aftershocks")
    expect listed.int_at("aftershocks.size") == 2
    expect listed.json_at("aftershocks.0.latitude") == "2.5"

    expect cora.delete("/aftershocks/a").status() == 204
    expect cora.delete("/aftershocks/a").status() == 404
    expect cora.get("/aftershocks").text_at("aftershocks.0.id") == "b"
  })
}

fn add_person(coordinator: TestClient, name: Str, is_coordinator: Bool = false) -> TestClient {
  person = json.object().put("name", name).put("password", "{name} password")
  expect coordinator.post("/people", person.put("is_coordinator", is_coordinator).finish()).status()
    == 201
  log_in(name)
}

test "a scientist can read but not write, until they're removed" {
  with_server(() => {
    cora = log_in("cora")
    (sam, dee) = (add_person(cora, "sam"), add_person(cora, "dee", is_coordinator: true))
    expect sam.get("/sites").status() == 200
    expect put_site(sam, "ridge", 0.0, 0.0).status() == 403
    expect put_site(dee, "ridge", 0.0, 0.0).status() == 200
    expect cora.get("/people").int_at("people.size") == 3

    expect dee.delete("/people/cora").status() == 403
    expect dee.delete("/people/sam").status() == 204
    expect cora.delete("/people/dee").status() == 204
    expect sam.get("/sites").status() == 401 and dee.get("/sites").status() == 401
  })
}

test "people can replace the password that they were given" {
  with_server(() => {
    sam = add_person(log_in("cora"), "sam")
    form = `{"old_password":"sam password","new_password":"known only to me"}`
    expect sam.post("/password", form).status() == 200
    expect anonymous().post("/login", "name=sam&password=sam+password", :form).status() == 401
    expect anonymous().post("/login", "name=sam&password=known+only+to+me", :form).status() == 200
  })
}

// The crew's base is "camp", and its cutoff is a time on the first day, such as "18:00".
fn put_crew(client: TestClient, name: Str, cutoff: Str, people: List<Text> = []) -> Reply {
  crew = json.object().put("base", "camp").put("cutoff", "2027-03-01T{cutoff}:00Z")
  client.put("/crews/{name}", crew.put("people", people).finish())
}

test "a crew is made of people who have accounts" {
  with_server(() => {
    cora = log_in("cora")
    expect put_crew(cora, "alpha", "18:00", ["ann"]).text_at("error") == "unknown_person"
    _ = add_person(cora, "ann")
    expect put_crew(cora, "alpha", "18:00", ["Ann", "ann"]).json_at("people") == `["ann"]`

    expect cora.delete("/people/ann").status() == 204
    _ = add_person(cora, "ann")  // This is someone else.
    expect cora.get("/crews").json_at("crews.0.people") == "[]"

    expect cora.delete("/crews/alpha").status() == 204
    expect cora.delete("/crews/alpha").status() == 404
  })
}
