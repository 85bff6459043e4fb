// The routes and times in a crew's orders, as the roads change under it.
import server/scenarios { TestClient, wait }
import ./helpers {
  action_of, answer, clock, four_sites, loose, minute_at, orders_of, put_crew, release, restart,
  rock, send_out, set_roads, set_up, time_at, valley, wait_until, with_server,
}

with scenarios

test "orders give the way home from the site, by the latest roads and base" {
  with_server(() => {
    cora = set_up(four_sites)
    set_roads(cora, [("north", "ford", 3)], both_ways: false)
    set_roads(cora, [("ford", "camp", 4)], both_ways: false)
    sent = send_out(cora, "alpha")
    expect sent.json_at("route_out") == `["camp","north"]`
    expect sent.json_at("way_home") == `{"route":["north","ford","camp"],"minutes":7}`
    expect time_at(sent, "leave_before") == clock(17, 53)
    expect sent.json_at("latitude") == "0.2" and sent.json_at("longitude") == "0"

    _ = cora.delete("/roads/ford/camp")
    expect orders_of(cora, "alpha").json_at("way_home") == `{"route":["north","camp"],"minutes":10}`

    _ = put_crew(cora, "alpha", clock(18), base: "east")
    to_east = `{"route":["north","camp","east"],"minutes":30}`
    expect orders_of(cora, "alpha").json_at("way_home") == to_east

    wait_until(clock(17, 30))
    late = orders_of(cora, "alpha")
    expect late.text_at("action") == "turn_back" and late.json_at("way_home") == to_east
  })
}

test "orders say how long a crew may wait, by the drive out that they allow" {
  with_server(() => {
    cora = set_up(valley, cutoff: clock(15, 40))
    expect minute_at(send_out(cora, "alpha"), "set_out_before") == clock(13, 20)

    set_roads(cora, [("camp", "north", 45)])
    expect minute_at(orders_of(cora, "alpha"), "set_out_before") == clock(12, 40)

    // The way home is quicker, but the drive out stays 45.
    set_roads(cora, [("camp", "north", 10)])
    expect minute_at(orders_of(cora, "alpha"), "set_out_before") == clock(13, 15)

    part = answer(cora, "alpha", "north", 1, `{"ground":"firm"}`)
    expect part.text_at("orders.action") == "install" and not part.contains("set_out_before")
    expect not orders_of(cora, "alpha").contains("set_out_before")
  })
}

// Alpha is sent to north over the pass, which takes 120 minutes, and is due back at 15:00. Returns
// the coordinator at 10:40, when the crew has got to the pass.
fn drive_to_the_pass() -> TestClient {
  cora = set_up([("camp", "pass", 100), ("pass", "north", 20)], cutoff: clock(15))
  set_roads(cora, [("camp", "ford", 65), ("ford", "north", 65)])
  expect send_out(cora, "alpha").json_at("route_out") == `["camp","pass","north"]`
  wait_until(clock(10, 40))
  cora
}

test "a crew whose road closes isn't given a detour that it would have had to start earlier" {
  with_server(() => {
    cora = drive_to_the_pass()
    _ = cora.delete("/roads/pass/north")

    // By the ford, it would now get to north at 14:30, and home at 16:40 with no work done.
    expect action_of(cora, "alpha") == "turn_back"
    _ = release(cora, "alpha", "north")
    expect send_out(cora, "alpha", at: "pass").json_at("way_home.route") == `["pass","camp"]`
  })
}

test "a slower road on a crew's way delays it, until the work no longer fits" {
  with_server(() => {
    cora = drive_to_the_pass()
    set_roads(cora, [("pass", "north", 49)], both_ways: false)
    expect minute_at(orders_of(cora, "alpha"), "arrives") == clock(11, 29)
    set_roads(cora, [("pass", "north", 50)], both_ways: false)
    expect action_of(cora, "alpha") == "turn_back"
  })
}

test "a road that gets quicker behind a crew doesn't bring its arrival forward" {
  with_server(() => {
    cora = drive_to_the_pass()
    set_roads(cora, [("camp", each("pass", "north"), 10)], both_ways: false)
    orders = orders_of(cora, "alpha")
    expect minute_at(orders, "arrives") == clock(11)
    expect orders.json_at("route_out") == `["camp","pass","north"]`

    _ = put_crew(cora, "alpha", clock(12, 50))  // Without even stopping, it would be home at 13:00.
    expect action_of(cora, "alpha") == "turn_back"
  })
}

test "a crew that has answered from its site isn't turned back by the road behind it" {
  with_server(() => {
    cora = drive_to_the_pass()
    wait(30m)
    _ = answer(cora, "alpha", "north", 1, `{"ground":"firm"}`)
    match each(0..2) {
      0 => { _ = cora.delete("/roads/camp/pass") }
      else => set_roads(cora, [("camp", "pass", 600)])
    }

    orders = orders_of(cora, "alpha")
    expect orders.text_at("action") == "install" and orders.json_at("route_out") == `["north"]`
    expect minute_at(orders, "work_ends") == clock(12, 30)
    expect orders.json_at("way_home") == `{"route":["north","ford","camp"],"minutes":130}`

    set_roads(cora, [("ford", "camp", 85)])  // Its way home still counts.
    expect action_of(cora, "alpha") == "turn_back"
  })
}

// Alpha sets out over the pass. Returns the coordinator at 11:30, when it has got there, and the
// two roads' times have just been swapped.
fn swap_roads_at_the_pass(cutoff: Moment) -> TestClient {
  cora = set_up([("camp", "pass", 150), ("pass", "north", 10)], cutoff)
  _ = send_out(cora, "alpha")
  wait_until(clock(11, 30))
  set_roads(cora, [("camp", "pass", 10), ("pass", "north", 150)])
  cora
}

test "a quicker road behind a crew doesn't hide a slower one ahead" {
  with_server(() => {
    expect action_of(swap_roads_at_the_pass(cutoff: clock(16)), "alpha") == "turn_back"
  })
}

test "each road out counts at the longest time that it has had, until the crew answers" {
  with_server(() => {
    cora = swap_roads_at_the_pass(cutoff: clock(20))
    orders = orders_of(cora, "alpha")
    expect orders.text_at("action") == "install"
    fields = ["arrives", "work_ends", "leave_before", "set_out_before"]
    expect fields.map(field => minute_at(orders, field))
      == [clock(14), clock(15, 30), clock(17, 20), clock(10, 50)]

    set_roads(cora, [("pass", "north", 10)])
    eased = orders_of(cora, "alpha")
    expect minute_at(eased, "arrives") == clock(14)
    expect minute_at(eased, "leave_before") == clock(19, 40)
    restart()
    expect orders_of(cora, "alpha").body == eased.body

    expect minute_at(answer(cora, "alpha", "north", 1, rock), "orders.arrives") == clock(11, 40)
  })
}

test "a remedy's drive back has longest times of its own, in its own direction" {
  with_server(() => {
    cora = swap_roads_at_the_pass(cutoff: clock(23))
    set_roads(cora, [("camp", "pass", 50), ("pass", "north", 10)])
    poor = answer(cora, "alpha", "north", 1, loose, at: "camp")
    expect minute_at(poor, "orders.arrives") == clock(12, 30)

    for minutes in [90, 10] {
      set_roads(cora, [("north", "pass", minutes)], both_ways: false)
    }

    set_roads(cora, [("pass", "north", 1000), ("pass", "north", 10)])  // It never had the first.
    expect orders_of(cora, "alpha").body == poor.json_at("orders")

    set_roads(cora, [("camp", "pass", 10)])
    set_roads(cora, [("pass", "north", 50)])
    expect minute_at(orders_of(cora, "alpha"), "arrives") == clock(13, 10)
  })
}
