// Where a crew says that it is, in a dispatch or a report.
import server/scenarios { TestClient, wait }
import ./helpers {
  answer, clock, four_sites, good, is_refused, loose, minute_at, one_site, orders_of, put_crew,
  put_site, restart, rock, send_out, set_roads, set_up, site_status, valley, wait_until,
  with_server,
}

with scenarios

test "a trip starts where the crew says it is" {
  with_server(() => {
    cora = set_up(four_sites, crews: ["alpha", "bravo"])
    set_roads(cora, [("motel", "west", 5)], both_ways: false)
    sent = send_out(cora, "alpha", at: "motel")
    expect sent.json_at("route_out") == `["motel","west"]`
    expect orders_of(cora, "alpha").json_at("route_out") == `["motel","west"]`
    expect answer(cora, "alpha", "west", 1, loose).json_at("orders.route_out") == `["west"]`

    lost = send_out(cora, "bravo", at: "nowhere")
    expect is_refused(lost, 400, "unknown_place")
  })
}

test "a mistyped place is refused, and nothing changes" {
  with_server(() => {
    cora = set_up(valley, cutoff: clock(15, 40))
    (not_camp, not_town) = each(("Camp", "Town"), ("the camp", "tówn"), ("", ""))
    lost = send_out(cora, "alpha", at: not_camp)
    expect is_refused(lost, 400, "unknown_place")
    expect not cora.get("/sites").contains("held_by")

    _ = put_site(cora, "island", 0.1, -0.1)
    expect send_out(cora, "alpha", at: "island").body
      == `{"action":"go_home","reason":"no_site_in_reach"}`
    expect send_out(cora, "alpha", at: "camp").text_at("site") == "north"

    done = answer(cora, "alpha", "north", 1, good, at: not_town)
    expect is_refused(done, 400, "unknown_place")
    expect site_status(cora, "north") == "assigned"
      and cora.get("/coverage").int_at("stations") == 0
  })
}

test "an unknown place is refused first, then another site, another round and being elsewhere" {
  with_server(() => {
    cora = set_up(one_site)
    expect send_out(cora, "alpha").text_at("site") == "north"
    expect is_refused(send_out(cora, "alpha", at: "Camp"), 400, "unknown_place")
    expect is_refused(send_out(cora, "alpha", at: "camp"), 409, "has_site")

    expect is_refused(answer(cora, "alpha", "south", 2, rock, at: "Camp"), 400, "unknown_place")
    expect is_refused(answer(cora, "alpha", "south", 2, rock, at: "camp"), 409, "not_your_site")
    expect is_refused(answer(cora, "alpha", "north", 2, rock, at: "camp"), 409, "wrong_round")
    expect is_refused(answer(cora, "alpha", "north", 1, rock, at: "camp"), 409, "not_at_site")
    expect orders_of(cora, "alpha").int_at("questions.size") == 4
  })
}

test "a crew may be at its own base or either end of a road, until that road is closed" {
  with_server(() => {
    cora = set_up(valley, cutoff: clock(15, 40))
    for (crew, base) in [("alpha", "depot"), ("bravo", "yard")] {
      _ = put_crew(cora, crew, clock(15, 40), base: base)
    }

    set_roads(cora, [("summit", "gully", 5)], both_ways: false)
    for place in ["depot", "summit", "gully"] {
      expect send_out(cora, "alpha", at: place).status() == 200
    }

    _ = cora.delete("/roads/summit/gully")
    for place in ["yard", "summit", "gully"] {
      expect send_out(cora, "alpha", at: place).status() == 400
    }
  })
}

// Alpha is sent up the valley to north at 09:00. Returns the coordinator at 12:00.
fn work_at_north(cutoff: Moment = clock(15, 40)) -> TestClient {
  cora = set_up(valley, cutoff)
  expect send_out(cora, "alpha").text_at("site") == "north"
  wait_until(clock(12))
  cora
}

const home_from_town = `{"route":["town","north","camp"],"minutes":85}`

test "a crew that reports from town goes home, if the next site is too far from there" {
  with_server(() => {
    done = answer(work_at_north(), "alpha", "north", 1, good, at: "town")
    expect done.text_at("verdict") == "installed" and done.text_at("orders.action") == "go_home"
    expect done.text_at("orders.reason") == "no_site_in_reach"
    expect done.json_at("orders.way_home") == home_from_town
  })
}

test "a report is from the site, whether it says so or names no place" {
  with_server(() => {
    at: Str? = if each(false, true) { "north" } else { none }
    done = answer(work_at_north(), "alpha", "north", 1, good, at)
    expect done.text_at("orders.site") == "south"
      and minute_at(done, "orders.arrives") == clock(13, 5)
  })
}

test "the next trip starts where the crew reports from" {
  with_server(() => {
    done = answer(work_at_north(cutoff: clock(19)), "alpha", "north", 1, good, at: "town")
    expect done.json_at("orders.route_out") == `["town","north","camp","south"]`
    expect minute_at(done, "orders.arrives") == clock(14, 5)
      and minute_at(done, "orders.work_ends") == clock(15, 35)
    expect minute_at(done, "orders.leave_before") == clock(18, 20)
    expect minute_at(done, "orders.set_out_before") == clock(14, 45)
  })
}

test "a remedy includes the drive back to the site, and outlasts a restart" {
  with_server(() => {
    cora = work_at_north()
    poor = answer(cora, "alpha", "north", 1, loose, at: "town")
    expect poor.text_at("verdict") == "remedy" and poor.int_at("orders.round") == 2
    expect poor.json_at("orders.route_out") == `["town","north"]`
    expect minute_at(poor, "orders.arrives") == clock(13)
      and minute_at(poor, "orders.work_ends") == clock(13, 30)
    expect minute_at(poor, "orders.leave_before") == clock(15, 15)
    expect minute_at(poor, "orders.set_out_before") == clock(13, 45)

    restart()
    expect orders_of(cora, "alpha").body == poor.json_at("orders")
  })
}

test "there's no remedy if the drive back doesn't fit, or has no road" {
  with_server(() => {
    has_road = each(true, false)
    cora = work_at_north(cutoff: if has_road { clock(13, 55) } else { clock(15, 40) })
    if not has_road {
      _ = cora.delete("/roads/town/north")
      set_roads(cora, [("north", "town", 60)], both_ways: false)
    }

    poor = answer(cora, "alpha", "north", 1, loose, at: "town")
    expect poor.text_at("verdict") == "out_of_time" and site_status(cora, "north") == "open"
    expect poor.text_at("orders.action") == "go_home"
    expect if has_road {
      poor.json_at("orders.way_home") == home_from_town
    } else {
      not poor.contains("way_home")
    }
  })
}

test "answers from elsewhere are refused unless they settle the round" {
  with_server(() => {
    cora = work_at_north()
    part = answer(cora, "alpha", "north", 1, `{"ground":"firm"}`, at: "town")
    expect is_refused(part, 409, "not_at_site")
    expect orders_of(cora, "alpha").int_at("questions.size") == 4

    hopeless = answer(cora, "alpha", "north", 1, `{"ground":"unstable"}`, at: "town")
    expect hopeless.text_at("verdict") == "rejected" and site_status(cora, "north") == "rejected"
    expect hopeless.text_at("orders.action") == "go_home"
    expect hopeless.json_at("orders.way_home") == home_from_town
  })
}

test "a round that was begun at the site can be finished from elsewhere" {
  with_server(() => {
    cora = work_at_north()
    _ = answer(cora, "alpha", "north", 1, `{"ground":"loose","noise":"quiet","sunlight":"open"}`)
    rest = answer(cora, "alpha", "north", 1, `{"recording":"clean"}`, at: "town")
    expect rest.text_at("verdict") == "remedy"
    expect rest.json_at("orders.route_out") == `["town","north"]`
  })
}

test "an expired trip's way home starts where the crew reports from" {
  with_server(() => {
    cora = work_at_north()
    wait(24h)
    _ = put_crew(cora, "alpha", clock(11) + 48h)
    late = answer(cora, "alpha", "north", 1, each(good, loose), at: "town")
    expect late.text_at("orders.reason") == "trip_expired"
    expect late.json_at("orders.way_home") == home_from_town
  })
}
