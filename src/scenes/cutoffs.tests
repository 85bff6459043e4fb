// Changing one crew's cutoff, and then every crew's at once.
import tasks
import server/scenarios { TestClient, anonymous, wait }
import ./helpers {
  action_of, add_person, answer, clock, cutoffs, four_sites, is_refused, is_sent_home, loose,
  minute_at, orders_of, put_crew, put_cutoff, restart, rock, send_out, set_roads, set_up,
  site_status, two_sites, valley, wait_until, with_server,
}

with scenarios

test "a later cutoff for a crew that's out has to be called an extension" {
  with_server(() => {
    cora = set_up(valley, cutoff: clock(15, 40))
    _ = send_out(cora, "alpha")
    wait_until(clock(10, 40))
    tomorrow = put_crew(cora, "alpha", clock(15, 40) + 24h)
    expect is_refused(tomorrow, 409, "crew_is_out")
    expect tomorrow.text_at("message").contains("is_extension")
    expect minute_at(cora.get("/crews"), "crews.0.cutoff") == clock(15, 40)

    expect put_crew(cora, "alpha", clock(15, 40)).status() == 200
      and put_crew(cora, "alpha", clock(15, 30)).status() == 200
    expect put_crew(cora, "alpha", clock(15, 40)).status() == 409
    expect put_crew(cora, "alpha", clock(17, 20), is_extension: true).status() == 200
    expect minute_at(orders_of(cora, "alpha"), "leave_before") == clock(16, 55)

    wait_until(clock(16, 55))
    expect put_crew(cora, "alpha", clock(15, 40) + 24h, is_extension: each<Bool?>(none, true))
        .status()
      == 200
    expect action_of(cora, "alpha") == "turn_back"

    // The trip has expired, so there's nothing left to extend.
    expect put_crew(cora, "alpha", clock(16, 40) + 24h, is_extension: each<Bool?>(none, true))
        .status()
      == 200
    expect action_of(cora, "alpha") == "turn_back"
  })
}

test "an extension lets a crew stay only if it comes before the crew has to leave" {
  with_server(() => {
    cora = set_up(four_sites)
    _ = send_out(cora, "alpha")
    (time, action) = each((clock(17, 49), "install"), (clock(17, 50), "turn_back"))
    wait_until(time)
    expect put_crew(cora, "alpha", clock(22), is_extension: true).status() == 200
    wait(2h)
    expect action_of(cora, "alpha") == action
  })
}

test "when a dispatch races a later cutoff, the crew's orders are for the cutoff that's kept" {
  with_server(() => {
    cora = set_up(valley, cutoff: clock(15, 40))
    replies = simulate(only: [], () => {
      tasks.map_index(2, i => if i == 0 {
        send_out(cora, "alpha")
      } else {
        put_crew(cora, "alpha", clock(15, 40) + 24h)
      })
    })

    cutoff = minute_at(cora.get("/crews"), "crews.0.cutoff")
    expect [(200, clock(15, 40) + 24h), (409, clock(15, 40))].has((replies[1].status(), cutoff))
    expect minute_at(replies[0], "leave_before") == cutoff - 25m
  })
}

// Alpha is at camp and bravo in town, and both their cutoffs have passed. Returns the coordinator,
// and Ann of alpha.
fn await_cutoffs() -> (TestClient, TestClient) {
  cora = set_up(two_sites + [("camp", "town", 15)], crews: [])
  ann = add_person(cora, "ann")
  expect put_crew(cora, "alpha", clock(8), ["ann"]).status() == 200
  expect put_crew(cora, "bravo", clock(7), base: "town").status() == 200
  (cora, ann)
}

test "one request gives every crew a cutoff, and leaves its base and people" {
  with_server(() => {
    (cora, ann) = await_cutoffs()
    expect is_sent_home(send_out(cora, "alpha"))

    reply = put_cutoff(cora, clock(19))
    expect reply.status() == 200 and reply.int_at("crews.size") == 2
    expect reply.json_at("crews.0")
      == `{"name":"alpha","base":"camp","cutoff":"2027-03-01T19:00:00.000Z","people":["ann"]}`
    expect reply.json_at("crews.1")
      == `{"name":"bravo","base":"town","cutoff":"2027-03-01T19:00:00.000Z","people":[]}`
    expect cora.get("/crews").json_at("crews") == reply.json_at("crews")

    sent = send_out(ann, "alpha")
    expect sent.text_at("site") == "north" and minute_at(sent, "leave_before") == clock(18, 50)
  })
}

test "the cutoff can be sent again and outlasts a restart, but isn't a default" {
  with_server(() => {
    (cora, _) = await_cutoffs()
    first = put_cutoff(cora, clock(19))
    expect first.status() == 200 and put_cutoff(cora, clock(19)).body == first.body
    restart()
    expect cora.get("/crews").json_at("crews") == first.json_at("crews")

    _ = put_crew(cora, "bravo", clock(14), base: "town")
    _ = put_crew(cora, "charlie", clock(12))
    expect cutoffs(cora) == [clock(19), clock(14), clock(12)]
  })
}

test "an earlier cutoff for all changes the orders of crews that are out, and takes no site" {
  with_server(() => {
    (cora, ann) = await_cutoffs()
    _ = put_cutoff(cora, clock(19))
    expect send_out(ann, "alpha").text_at("site") == "north"
    expect send_out(cora, "bravo", at: "town").text_at("site") == "south"
    _ = answer(ann, "alpha", "north", 1, rock)

    expect put_cutoff(cora, clock(11)).status() == 200
    (alpha, bravo) = (orders_of(cora, "alpha"), orders_of(cora, "bravo"))
    expect alpha.text_at("action") == "install" and alpha.text_at("site") == "north"
    expect alpha.int_at("questions.size") == 3 and minute_at(alpha, "leave_before") == clock(10, 50)
    expect bravo.text_at("action") == "turn_back" and bravo.int_at("way_home.minutes") == 35

    listed = cora.get("/sites")
    expect [0, 1].map(i => listed.text_at("sites.{i}.held_by")) == ["alpha", "bravo"]

    wait_until(clock(10, 20))
    expect answer(ann, "alpha", "north", 1, loose).text_at("verdict") == "out_of_time"
  })
}

test "the cutoff for all crews may be in the past" {
  with_server(() => {
    (cora, _) = await_cutoffs()
    for cutoff in [clock(19), clock(8, 59)] { expect put_cutoff(cora, cutoff).status() == 200 }
    expect is_sent_home(send_out(cora, "alpha"))
  })
}

test "with no crews, setting the cutoff lists none, and a new crew still needs its own" {
  with_server(() => {
    (cora, _) = await_cutoffs()
    for crew in ["alpha", "bravo"] { expect cora.delete("/crews/{crew}").status() == 204 }
    reply = put_cutoff(cora, clock(19))
    expect reply.status() == 200 and reply.body == `{"crews":[],"kept":[]}`
    expect cora.put("/crews/charlie", `{"base":"camp","people":[]}`).status() == 400
  })
}

test "only a coordinator sets the cutoff, to a time with a zone" {
  with_server(() => {
    (cora, ann) = await_cutoffs()
    listed = cora.get("/crews").body
    for body in [`{}`, `{"cutoff":"tomorrow"}`, `{"cutoff":"2099-01-01T18:00:00"}`] {
      expect cora.put("/cutoff", body).status() == 400
    }

    expect put_cutoff(ann, clock(19)).status() == 403
      and put_cutoff(anonymous(), clock(19)).status() == 401
    expect cora.get("/crews").body == listed

    expect cora.put("/cutoff", `{"cutoff":"2027-03-01T11:00:00-08:00"}`).status() == 200
    expect cutoffs(cora) == [clock(19), clock(19)]
  })
}

test "a later cutoff for all passes over a crew that's out, unless it's an extension" {
  with_server(() => {
    (cora, _) = await_cutoffs()
    _ = put_cutoff(cora, clock(19))
    out = each("alpha", "bravo")
    orders = send_out(cora, out)
    expect put_cutoff(cora, clock(19, 1)).json_at("kept") == "[\"{out}\"]"
    expect cutoffs(cora)
      == if out == "alpha" { [clock(19), clock(19, 1)] } else { [clock(19, 1), clock(19)] }
    expect put_cutoff(cora, clock(19)).json_at("kept") == "[]"
    expect orders_of(cora, out).body == orders.body

    expect put_cutoff(cora, clock(20), is_extension: true).status() == 200
    expect cutoffs(cora) == [clock(20), clock(20)]
    expect minute_at(orders_of(cora, out), "leave_before") == minute_at(orders, "leave_before") + 1h
  })
}

test "a crew that's out keeps its earlier cutoff, and doesn't block a storm's for the others" {
  with_server(() => {
    cora = set_up(two_sites, cutoff: clock(19))
    _ = put_crew(cora, "bravo", clock(11, 50))
    _ = put_crew(cora, "charlie", clock(10))
    expect send_out(cora, "alpha").text_at("site") == "north"
    expect send_out(cora, "bravo").text_at("site") == "south"

    storm = put_cutoff(cora, clock(12))
    expect storm.status() == 200 and storm.json_at("kept") == `["bravo"]`
    expect cora.get("/crews").body == "\{\"crews\":{storm.json_at("crews")}}"
    expect cutoffs(cora) == [clock(12), clock(11, 50), clock(12)]
    expect is_refused(put_crew(cora, "bravo", clock(12)), 409, "crew_is_out")

    expect put_cutoff(cora, clock(12), is_extension: true).json_at("kept") == "[]"
    expect cutoffs(cora) == [clock(12), clock(12), clock(12)]
  })
}

test "the crews that keep their cutoffs are listed by name, whichever set out first" {
  with_server(() => {
    cora = set_up(two_sites)
    expect put_crew(cora, "bravo", clock(17)).status() == 200
    expect send_out(cora, "bravo").text_at("site") == "north"
    expect send_out(cora, "alpha").text_at("site") == "south"

    later = put_cutoff(cora, clock(19))
    expect later.status() == 200 and later.json_at("kept") == `["alpha","bravo"]`
    expect cutoffs(cora) == [clock(18), clock(17)]
    expect put_cutoff(cora, clock(17, 30)).json_at("kept") == `["bravo"]`
    expect cutoffs(cora) == [clock(17, 30), clock(17)]
  })
}

// Both crews are due back at 19:00. Alpha has to leave north at 18:50, and bravo south at 18:25.
fn send_both_out() -> TestClient {
  (cora, _) = await_cutoffs()
  expect put_cutoff(cora, clock(19)).status() == 200
  expect send_out(cora, "alpha").text_at("site") == "north"
  expect send_out(cora, "bravo").text_at("site") == "south"
  cora
}

fn actions(client: TestClient) -> List<Text> {
  ["alpha", "bravo"].map(crew => action_of(client, crew))
}

test "an extension for all keeps only the crews whose own time to leave hasn't come" {
  with_server(() => {
    cora = send_both_out()
    (time, alpha, bravo) = each(
      (clock(18, 24), "install", "install"),
      (clock(18, 25), "install", "turn_back"),
      (clock(18, 49), "install", "turn_back"),
      (clock(18, 50), "turn_back", "turn_back"),
    )

    wait_until(time)
    expect put_cutoff(cora, clock(24), is_extension: true).status() == 200
    expect actions(cora) == [alpha, bravo]
  })
}

test "the next day's cutoff for all brings back nobody's orders, though their answers count" {
  with_server(() => {
    cora = send_both_out()
    _ = answer(cora, "alpha", "north", 1, `{"ground":"rock","noise":"quiet","sunlight":"open"}`)
    wait(24h)
    for cutoff in [clock(19) + 24h, clock(20) + 24h] {
      expect put_cutoff(cora, cutoff).status() == 200
    }

    expect actions(cora) == ["turn_back", "turn_back"]

    done = answer(cora, "alpha", "north", 1, `{"recording":"clean"}`)
    expect done.text_at("verdict") == "installed"
      and done.text_at("orders.reason") == "trip_expired"
  })
}

test "a road that ends one crew's trip leaves another's, which a later cutoff would still extend" {
  with_server(() => {
    cora = send_both_out()
    set_roads(cora, [("camp", "north", 600)])
    expect put_cutoff(cora, clock(24)).json_at("kept") == `["bravo"]`
      and cutoffs(cora) == [clock(24), clock(19)]
    set_roads(cora, [("camp", "north", 10)])
    expect actions(cora) == ["turn_back", "install"]
  })
}

test "when a dispatch races a later cutoff for all, the reply says which came first" {
  with_server(() => {
    (cora, _) = await_cutoffs()
    _ = put_cutoff(cora, clock(19))
    replies = simulate(only: [], () => {
      tasks.map_index(2, i => if i == 0 {
        send_out(cora, "bravo")
      } else {
        put_cutoff(cora, clock(24))
      })
    })

    bravo = cutoffs(cora)[1]
    expect [("[]", clock(24)), (`["bravo"]`, clock(19))].has((replies[1].json_at("kept"), bravo))
    expect cutoffs(cora) == [clock(24), bravo]
      and minute_at(replies[0], "leave_before") == bravo - 25m
  })
}

test "when the cutoff for all races a crew's new base and people, the crew keeps those" {
  with_server(() => {
    (cora, _) = await_cutoffs()
    replies = simulate(only: [], () => {
      tasks.map_index(2, i => {
        if i == 0 {
          put_cutoff(cora, clock(19))
        } else {
          put_crew(cora, "bravo", clock(14), ["ann"], base: "camp")
        }
      })
    })

    listed = cora.get("/crews")
    expect listed.text_at("crews.1.base") == "camp"
      and listed.json_at("crews.1.people") == `["ann"]`
    was_last = replies[0].text_at("crews.1.base") == "camp"
    expect cutoffs(cora) == [clock(19), if was_last { clock(19) } else { clock(14) }]
  })
}

test "whatever fails, the cutoff is saved for every crew or for none" {
  with_server(() => {
    cora = send_both_out()
    sent = simulate(() => put_cutoff(cora, clock(11)))
    saved = cutoffs(cora)
    expect saved == [clock(11), clock(11)]
      or (saved == [clock(19), clock(19)] and sent.end is not :status(200))
    expect site_status(cora, "north") == "assigned" and site_status(cora, "south") == "assigned"
  })
}
