// Which site a crew is sent to.
import tasks
import server/scenarios
import ./helpers {
  answer, clock, enter_pair, four_sites, good, is_refused, put_crew, put_site, region, send_out,
  set_aftershock, set_roads, set_up, time_at_work, with_server,
}

with scenarios

test "the second crew goes to the far side from the first" {
  with_server(() => {
    cora = set_up(four_sites, crews: ["alpha", "bravo"])
    first = send_out(cora, "alpha")
    expect first.text_at("site") == "north" and first.json_at("route_out") == `["camp","north"]`
    expect first.text_at("leave_before") == "2027-03-01T17:50:00.000Z"
    expect first.int_at("questions.size") == 4
    expect send_out(cora, "bravo").text_at("site") == "south"
    expect is_refused(send_out(cora, "alpha"), 409, "has_site")
    expect put_site(cora, "north", 5.0, 5.0).status() == 409
    expect cora.delete("/crews/alpha").status() == 409
  })
}

test "a crew closes the gap that the permanent stations leave" {
  with_server(() => {
    cora = set_up(region, cutoff: clock(19))
    has_pair = each(false, true)
    if has_pair {
      enter_pair(cora)
      shown = cora.get("/coverage")
      expect shown.int_at("stations") == 2
      expect shown.json_at("gaps.0")
        == `{"aftershock":"a1","gap":270,"from":0,"to":270,"in_range":2,"nearest_km":33.358}`
    }

    expect send_out(cora, "alpha").text_at("site") == if has_pair { "far" } else { "north" }
  })
}

test "the next site follows the cluster as it shifts" {
  with_server(() => {
    cora = set_up(four_sites)
    _ = send_out(cora, "alpha")

    // Seen from a1, the site opposite north is south. From this one, it's east.
    set_aftershock(cora, "a2", clock(8, 30), 0.1, 0.1)
    set_aftershock(cora, "a1", clock(8) - 24h * 9, 0.0, 0.0)
    expect answer(cora, "alpha", "north", 1, good).text_at("orders.site") == "east"
  })
}

test "a full tie goes to the first name, whichever was entered first" {
  with_server(() => {
    cora = set_up(four_sites, crews: ["alpha", "bravo"])
    _ = send_out(cora, "alpha")
    _ = cora.delete("/sites/south")
    set_roads(cora, [("camp", "west", 20)])  // It's now the mirror image of east.
    _ = put_site(cora, "distant", 0.0, -0.4)
    set_roads(cora, [("camp", "distant", 20)])
    expect send_out(cora, "bravo").text_at("site") == "distant"
  })
}

test "a crew gets a worse site, or none, if the best would keep it out too late" {
  with_server(() => {
    cora = set_up(four_sites, crews: ["alpha", "bravo"])
    _ = send_out(cora, "alpha")

    // East takes 130 minutes in all, and it's after 09:00.
    _ = put_crew(cora, "bravo", clock(11, 10))
    expect send_out(cora, "bravo").text_at("reason") == "no_site_in_reach"
    _ = put_crew(cora, "bravo", clock(11, 11))
    expect send_out(cora, "bravo").text_at("site") == "east"
  })
}

test "a site's own work time decides whether it fits in the day" {
  with_server(() => {
    cora = set_up(four_sites, crews: ["alpha", "bravo"])
    _ = put_site(cora, "north", 0.2, 0.0, work_minutes: 520)
    expect send_out(cora, "alpha").text_at("site") == "east"  // North takes 9 hours in all.

    _ = put_site(cora, "north", 0.2, 0.0, work_minutes: 519)
    for site in ["west", "south"] { _ = cora.delete("/sites/{site}") }
    sent = send_out(cora, "bravo")
    expect sent.text_at("site") == "north" and time_at_work(sent) == 519m
  })
}

test "without aftershocks, there's nothing to surround" {
  with_server(() => {
    cora = set_up(four_sites)
    _ = cora.delete("/aftershocks/a1")
    reply = send_out(cora, "alpha", at: "west")
    expect reply.text_at("reason") == "no_aftershocks" and reply.int_at("way_home.minutes") == 30
  })
}

test "crews that ask at once get different sites" {
  with_server(() => {
    cora = set_up(four_sites, crews: ["alpha", "bravo"])
    crews = ["alpha", "bravo", "alpha"]
    replies = simulate(only: [], () => tasks.map_index(3, i => send_out(cora, crews[i])))
    sent = replies.filter(reply => reply.status() == 200).map(reply => reply.text_at("site"))
    expect sent.sorted() == ["north", "south"]
  })
}
