// When a trip expires, and that nothing brings it back.
import tasks
import server/scenarios { TestClient, wait }
import ./helpers {
  Road, action_of, answer, clock, cutoffs, four_sites, good, loose, minute_at, one_site, orders_of,
  post_roads, put_crew, put_cutoff, release, restart, rock, send_out, set_roads, set_up,
  site_status, wait_until, with_server,
}

with scenarios

test "a crew is told to turn back once its trip no longer fits, and keeps its site till it has" {
  with_server(() => {
    cora = set_up(four_sites, crews: ["alpha", "bravo"])
    _ = send_out(cora, "alpha")
    expect action_of(cora, "alpha") == "install"
    match each(0..4) {
      0 => { _ = put_crew(cora, "alpha", clock(10)) }
      1 => set_roads(cora, [("north", "camp", 500)], both_ways: false)
      2 => { _ = cora.delete("/roads/camp/north") }
      else => wait_until(clock(17, 50))
    }

    expect action_of(cora, "alpha") == "turn_back"
    _ = put_crew(cora, "bravo", clock(23, 59))
    expect send_out(cora, "bravo").text_at("site") == "south"
  })
}

test "time alone expires a trip" {
  with_server(() => {
    cora = set_up(one_site)
    _ = send_out(cora, "alpha")
    (time, reason) = each((clock(17, 49), "no_site_in_reach"), (clock(17, 50), "trip_expired"))
    wait_until(time)
    done = answer(cora, "alpha", "north", 1, good)
    expect done.text_at("verdict") == "installed" and done.text_at("orders.action") == "go_home"
    expect done.text_at("orders.reason") == reason
  })
}

// Alpha is sent to north, four hours from camp, and comes home without reporting. The next morning
// at 09:00 it has six hours, which would be plenty if it were still there. Returns the coordinator.
fn hold_overnight() -> TestClient {
  roads: List<Road> = [("camp", "north", 240), ("camp", "east", 250), ("north", "east", 10)]
  cora = set_up(roads, cutoff: clock(19))
  expect send_out(cora, "alpha").text_at("site") == "north"
  wait(24h)
  expect put_crew(cora, "alpha", clock(15) + 24h).status() == 200
  cora
}

test "the next day's cutoff doesn't bring back yesterday's orders" {
  with_server(() => {
    cora = hold_overnight()
    expect action_of(cora, "alpha") == "turn_back"
    expect site_status(cora, "north") == "assigned"

    expect release(cora, "alpha", "north").status() == 204
    expect send_out(cora, "alpha").text_at("reason") == "no_site_in_reach"
  })
}

test "yesterday's answers count, but lead to no work that starts from yesterday's site" {
  with_server(() => {
    cora = hold_overnight()
    (answers, verdict, action, status) = each(
      (good, "installed", "go_home", "installed"),
      (`{"ground":"unstable"}`, "rejected", "go_home", "rejected"),
      (loose, "out_of_time", "go_home", "open"),
      (`{"ground":"firm"}`, "incomplete", "turn_back", "assigned"),
    )

    late = answer(cora, "alpha", "north", 1, answers)
    expect late.text_at("orders.action") == action
    expect late.text_at("verdict") == verdict and site_status(cora, "north") == status
    if action == "go_home" { expect late.text_at("orders.reason") == "trip_expired" }
  })
}

// North is 120 minutes away, so alpha has to leave it at 16:00. Returns the coordinator at 17:00.
fn open_bridge_at(time: Moment) -> TestClient {
  cora = set_up([("camp", "north", 120)])
  _ = send_out(cora, "alpha")
  wait_until(clock(15))
  _ = answer(cora, "alpha", "north", 1, rock)
  wait_until(time)
  set_roads(cora, [("camp", "bridge", 10), ("bridge", "north", 10)])
  if time < clock(17) { wait_until(clock(17)) }
  cora
}

test "a quicker road doesn't call back a crew whose time to leave has come" {
  with_server(() => {
    cora = open_bridge_at(each(clock(16), clock(17)))
    orders = orders_of(cora, "alpha")
    expect orders.text_at("action") == "turn_back" and orders.int_at("way_home.minutes") == 20
    expect put_cutoff(cora, clock(20), is_extension: true).status() == 200
    expect orders_of(cora, "alpha").body == orders.body
    restart()
    expect orders_of(cora, "alpha").body == orders.body

    done = answer(cora, "alpha", "north", 1, good)
    expect done.text_at("verdict") == "installed" and done.text_at("orders.action") == "go_home"
    expect done.text_at("orders.reason") == "trip_expired"
  })
}

test "a quicker road gives a crew longer if it opens before the time to leave" {
  with_server(() => {
    orders = orders_of(open_bridge_at(clock(15, 59)), "alpha")
    expect orders.text_at("action") == "install"
    expect minute_at(orders, "leave_before") == clock(17, 40)
  })
}

test "closing the road home doesn't let a trip that has run out be extended" {
  with_server(() => {
    cora = set_up(one_site)
    _ = send_out(cora, "alpha")
    wait_until(clock(10))
    _ = answer(cora, "alpha", "north", 1, rock)
    set_roads(cora, [("camp", "north", 180)])
    flooded = orders_of(cora, "alpha")
    expect flooded.text_at("action") == "install"
    expect minute_at(flooded, "leave_before") == clock(15)

    wait_until(clock(17))
    expect cora.delete("/roads/camp/north").status() == 204
    is_extension = each<Bool?>(true, none)
    if each(true, false) {
      expect put_cutoff(cora, clock(21), is_extension).json_at("kept") == "[]"
    } else {
      expect put_crew(cora, "alpha", clock(21), is_extension: is_extension).status() == 200
    }

    set_roads(cora, [("camp", "north", 180)])
    expect action_of(cora, "alpha") == "turn_back" and cutoffs(cora) == [clock(21)]
  })
}

test "undoing a mistyped cutoff, road or base doesn't bring back the trip that it ended" {
  with_server(() => {
    cora = set_up(one_site)
    _ = send_out(cora, "alpha")
    match each(0..4) {
      0 => {
        expect put_cutoff(cora, clock(10)).status() == 200
        expect put_cutoff(cora, clock(18), is_extension: true).status() == 200
      }
      1 => {
        expect cora.delete("/roads/camp/north").status() == 204
        set_roads(cora, [("camp", "north", 10)])
      }
      2 => for minutes in [1000, 10] { set_roads(cora, [("camp", "north", minutes)]) }
      else => for base in ["Camp", "camp"] {
        expect put_crew(cora, "alpha", clock(18), base: base).status() == 200
      }
    }

    expect action_of(cora, "alpha") == "turn_back"
    expect answer(cora, "alpha", "north", 1, rock).text_at("orders.action") == "turn_back"
    expect action_of(cora, "alpha") == "turn_back"

    expect release(cora, "alpha", "north").status() == 204
    again = send_out(cora, "alpha")
    expect again.text_at("action") == "install" and again.text_at("site") == "north"
  })
}

test "an answer doesn't call back a crew that the road out has turned back" {
  with_server(() => {
    cora = set_up(one_site)
    _ = send_out(cora, "alpha")
    set_roads(cora, [("camp", "north", 500)], both_ways: false)
    (answers, verdict, action) =
      each((rock, "incomplete", "turn_back"), (loose, "out_of_time", "go_home"))
    late = answer(cora, "alpha", "north", 1, answers)
    expect late.text_at("verdict") == verdict and late.text_at("orders.action") == action
  })
}

test "whatever fails, and whoever is first, a trip that has run out stays turned back" {
  with_server(() => {
    cora = set_up([("camp", "north", 120)])
    _ = send_out(cora, "alpha")
    wait_until(clock(17))
    _ = simulate(() => tasks.map_index(3, i => match i {
      0 => post_roads(cora, [("camp", "north", 10)])
      1 => put_cutoff(cora, clock(21), is_extension: true)
      else => answer(cora, "alpha", "north", 1, rock)
    }))

    expect action_of(cora, "alpha") == "turn_back"
  })
}
