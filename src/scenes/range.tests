// The range, beyond which a station is of no use to an aftershock.
import server/scenarios
import ./helpers {
  answer, clock, enter_pair, first_gap, good, history_steps, loose, orders_of, post_permanent,
  put_crew, put_site, region, restart, send_out, set_aftershock, set_range, set_roads, set_up,
  station, with_server,
}

with scenarios

test "a station exactly at the range is in it, and a new range leaves the history alone" {
  with_server(() => {
    cora = set_up(region, cutoff: clock(19))
    enter_pair(cora)
    _ = post_permanent(cora, [station("pe", 0.0, 0.539593), station("ps", -0.539602, 0.0)])
    history = cora.get("/coverage/history")
    expect first_gap(cora) == 90 and not cora.get("/coverage").contains("range_km")
    expect history.int_at("history.size") == 4 and not history.contains("range_km")

    set_range(cora, 60)
    shown = cora.get("/coverage")
    expect shown.int_at("stations") == 4 and shown.int_at("range_km") == 60
    expect shown.json_at("gaps.0")
      == `{"aftershock":"a1","gap":180,"from":90,"to":270,"in_range":3,"nearest_km":33.358}`

    set_range(cora, 59)
    expect first_gap(cora) == 270 and cora.get("/coverage/history").body == history.body
    restart()
    expect cora.get("/coverage").int_at("range_km") == 59

    for _ in 0..2 { expect cora.delete("/range").status() == 204 }
    expect first_gap(cora) == 90 and not cora.get("/coverage").contains("range_km")
    expect cora.get("/coverage/history").body == history.body
  })
}

test "each aftershock has its own stations in range" {
  with_server(() => {
    cora = set_up(region, cutoff: clock(19))
    enter_pair(cora)
    set_range(cora, 60)
    set_aftershock(cora, "a2", clock(8, 30), 0.0, 1.0)
    shown = cora.get("/coverage")
    expect shown.json_at("gaps.0")
      == `{"aftershock":"a2","gap":360,"from":0,"to":0,"in_range":0,"nearest_km":116.09}`
    expect shown.int_at("gaps.1.gap") == 270 and shown.int_at("summary.mean_gap") == 315
  })
}

test "a new range leaves a crew its site and its remedies, though the station then closes no gap" {
  with_server(() => {
    cora = set_up(region, cutoff: clock(19))
    enter_pair(cora)
    expect send_out(cora, "alpha").text_at("site") == "far"
    set_range(cora, 60)
    orders = orders_of(cora, "alpha")
    expect orders.text_at("action") == "install" and orders.text_at("site") == "far"
    expect answer(cora, "alpha", "far", 1, loose).text_at("verdict") == "remedy"

    done = answer(cora, "alpha", "far", 2, good)
    expect done.text_at("verdict") == "installed" and done.text_at("orders.site") == "south"
    expect history_steps(cora)[2..] == ["far installed 3 270 270 false"]

    _ = cora.delete("/range")
    expect cora.get("/coverage/history").int_at("history.2.range_km") == 60
  })
}

test "a held site that's out of range isn't expected to close a gap" {
  with_server(() => {
    cora = set_up(region, cutoff: clock(19))
    enter_pair(cora)
    _ = send_out(cora, "alpha")
    _ = put_crew(cora, "bravo", clock(19))
    _ = put_site(cora, "short", -0.2, 0.2)  // It's on the way to far.
    set_roads(cora, [("camp", "short", 50)])
    set_range(cora, 60)
    expect send_out(cora, "bravo").text_at("site") == "short"
  })
}

test "a site that's in range of no aftershock isn't offered" {
  with_server(() => {
    cora = set_up(region, cutoff: clock(19))
    enter_pair(cora)
    set_range(cora, 60)
    if each(false, true) {
      expect send_out(cora, "alpha").text_at("site") == "south"
      return
    }

    // Only far is left in reach, and it's out of range.
    for site in ["south", "east"] { _ = cora.delete("/roads/camp/{site}") }
    expect send_out(cora, "alpha").text_at("site") == "north"
    expect answer(cora, "alpha", "north", 1, good).text_at("orders.reason") == "no_site_in_range"
  })
}

test "of sites that tie, the one in range of the most aftershocks beats a nearer one" {
  with_server(() => {
    cora = set_up(region, cutoff: clock(19))
    set_aftershock(cora, "a2", clock(8, 30), 0.0, 0.6)
    has_range = each(true, false)
    if has_range { set_range(cora, 50) }
    expect send_out(cora, "alpha").text_at("site") == if has_range { "east" } else { "north" }
  })
}

test "a crew that's sent home is told whether the range or its time was too short" {
  with_server(() => {
    cora = set_up(region, cutoff: clock(19))
    set_range(cora, 20)
    sent = send_out(cora, "alpha")
    expect sent.text_at("action") == "go_home" and sent.text_at("reason") == "no_site_in_range"
    expect not cora.get("/sites").contains("held_by")

    _ = put_crew(cora, "alpha", clock(10, 40))
    expect send_out(cora, "alpha").text_at("reason") == "no_site_in_reach"
  })
}
