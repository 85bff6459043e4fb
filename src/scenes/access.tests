// Who may use each route, and a search for requests that break a rule.
import json
import server/access_test { Customer }
import server/request_search
import server/scenarios
import ./helpers {
  add_person, answer, clock, faulty, four_sites, good, post_permanent, put_crew, put_cutoff,
  put_site, release, send_out, set_range, set_up, station, with_server,
}

with scenarios

test "only a crew's own people can send it out" {
  with_server(() => {
    cora = set_up(four_sites, crews: ["alpha", "bravo"])
    ann = add_person(cora, "ann")
    _ = put_crew(cora, "alpha", clock(18), ["ann"])
    expect send_out(ann, "bravo").status() == 403 and send_out(ann, "alpha").status() == 200
  })
}

test "any coordinator may speak for a crew, but a crew's people aren't coordinators" {
  with_server(() => {
    cora = set_up(four_sites, crews: ["alpha", "bravo"])
    (ann, dee) = (add_person(cora, "ann"), add_person(cora, "dee", is_coordinator: true))
    _ = put_crew(cora, "alpha", clock(18), ["ann"])
    expect send_out(dee, "bravo").text_at("site") == "north"
    expect answer(ann, "bravo", "north", 1, good).status() == 403
    expect release(ann, "bravo", "north").status() == 403

    expect put_crew(ann, "alpha", clock(23), ["ann"]).status() == 403
    for path in ["/roads/camp/east", "/sites/east", "/aftershocks/a1", "/crews/alpha"] {
      expect ann.delete(path).status() == 403
    }
  })
}

// Takes a crew through a day's work, so that the next two tests have requests to vary.
fn set_up_team(name: Str) -> Customer {
  cora = set_up(four_sites, crews: ["alpha", "bravo"])
  (worker, scientist) = (add_person(cora, name), add_person(cora, "{name}-scientist"))
  leaver = add_person(cora, "{name}-leaver", is_coordinator: true)
  _ = put_site(cora, "mistake", 1.0, 1.0, work_minutes: 60)
  _ = cora.delete("/sites/mistake")
  _ = post_permanent(cora, [station("old", 0.0, -0.3), station("failed", 0.3, 0.0, faulty)])
  _ = cora.delete("/permanent/failed")
  _ = cora.delete("/range")
  set_range(cora, 60)
  _ = put_crew(cora, name, clock(18), [name])
  unfit = send_out(worker, name).text_at("site")
  hopeless = `{"ground":"unstable","noise":"everywhere","sunlight":"shaded"}`
  first = answer(worker, name, unfit, 1, hopeless).text_at("orders.site")
  _ = cora.post("/sites/{unfit}/reopen", "")
  poor = `{"ground":"loose","noise":"nearby_source","sunlight":"partial","recording":"faulty"}`
  _ = answer(worker, name, first, 1, poor, at: "camp")
  second = answer(worker, name, first, 2, good).text_at("orders.site")
  _ = release(worker, name, second)
  _ = answer(worker, name, send_out(worker, name).text_at("site"), 1, `{"ground":"firm"}`)
  _ = put_cutoff(cora, clock(19), is_extension: true)
  _ = cora.post("/sites/{first}/reopen", "")
  change = json.object().put("old_password", "{name}-mover password")
  _ = add_person(cora, "{name}-mover")
    .post("/password", change.put("new_password", "a newer password").finish())
  Customer {
    people: [cora, worker, scientist],
    refused: [
      (scientist, "POST PUT DELETE /* except /login /logout /password"),
      (
        worker,
        "POST PUT DELETE /* except /login /logout /password /crews/:crew/dispatch /crews/:crew/checks /crews/:crew/release",
      ),
    ],
    leavers: [(leaver, cora.new_request("DELETE", "/people/{name}-leaver", ""))],
  }
}

test "each route refuses those who may not use it" {
  set_time_limit(5m)
  access_test.run(with_server, set_up_team, [:shared("/*")])
}

test "no sequence of requests breaks a rule" (seed: request_search.Seed) {
  set_time_limit(5m)
  request_search.run(with_server, seed, set_up_team)
}
