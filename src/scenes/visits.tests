// A crew's visit to its site: its answers, its remedies, and giving the site up.
import server/scenarios { wait }
import ./helpers {
  action_of, answer, clock, four_sites, good, history_steps, is_refused, loose, one_site, orders_of,
  put_site, release, rock, send_out, set_up, site_status, time_at_work, wait_until, with_server,
}

with scenarios

test "a crew answers in parts, installs its station and is sent on from there" {
  with_server(() => {
    cora = set_up(four_sites, crews: ["alpha", "bravo"])
    _ = send_out(cora, "alpha")
    part = answer(cora, "alpha", "north", 1, `{"ground":"firm","noise":"quiet","sunlight":"open"}`)
    expect part.text_at("verdict") == "incomplete" and site_status(cora, "north") == "assigned"
    expect part.int_at("orders.questions.size") == 1

    done = answer(cora, "alpha", "north", 1, `{"recording":"clean"}`)
    expect done.text_at("verdict") == "installed" and site_status(cora, "north") == "installed"
    expect done.json_at("orders.route_out") == `["north","camp","south"]`

    expect is_refused(answer(cora, "alpha", "north", 1, good), 409, "not_your_site")
    expect is_refused(answer(cora, "bravo", "south", 1, good), 409, "not_your_site")
    expect is_refused(put_site(cora, "north", 0.3, 0.0), 409, "installed")
    expect put_site(cora, "north", 0.2, 0.0).text_at("status") == "installed"
  })
}

test "a poor answer replaces a good one from earlier in the round" {
  with_server(() => {
    cora = set_up(four_sites)
    _ = send_out(cora, "alpha")
    _ = answer(cora, "alpha", "north", 1, `{"ground":"firm","noise":"quiet","sunlight":"open"}`)
    second_look = answer(cora, "alpha", "north", 1, `{"noise":"nearby_source","recording":"clean"}`)
    expect second_look.text_at("verdict") == "remedy" and second_look.json_at("poor") == `["noise"]`
    expect cora.get("/coverage").int_at("stations") == 0
  })
}

test "after a remedy, every question is asked again" {
  with_server(() => {
    cora = set_up(four_sites)
    _ = send_out(cora, "alpha")
    poor = answer(cora, "alpha", "north", 1, loose)
    expect poor.text_at("verdict") == "remedy"
      and poor.text_at("orders.remedies.0.check") == "ground"
    expect time_at_work(poor, "orders.") == 30m
    expect is_refused(answer(cora, "alpha", "north", 1, loose), 409, "wrong_round")
    expect answer(cora, "alpha", "north", 2, `{"ground":"firm"}`).int_at("orders.questions.size")
      == 3
    expect answer(cora, "alpha", "north", 2, good).text_at("verdict") == "installed"
  })
}

test "a hopeless site, or one that remedies don't mend, leads to another" {
  with_server(() => {
    cora = set_up(four_sites)
    _ = send_out(cora, "alpha")
    hopeless = answer(cora, "alpha", "north", 1, `{"sunlight":"shaded"}`)
    expect hopeless.json_at("poor") == `["sunlight"]` and hopeless.text_at("orders.site") == "east"

    verdicts =
      [1, 2, 3].map(round => answer(cora, "alpha", "east", round, loose).text_at("verdict"))
    expect verdicts == ["remedy", "remedy", "rejected"]
    expect site_status(cora, "north") == "rejected" and site_status(cora, "east") == "rejected"
  })
}

test "a crew may work until it has to leave, and its passing answers count even after that" {
  with_server(() => {
    cora = set_up(four_sites)
    _ = send_out(cora, "alpha")
    wait_until(clock(17, 49))
    expect action_of(cora, "alpha") == "install"

    wait(3h)
    late = answer(cora, "alpha", "north", 1, good)
    expect late.text_at("verdict") == "installed" and late.text_at("orders.action") == "go_home"
  })
}

test "with no time for a remedy, the crew goes home and the site stays open" {
  with_server(() => {
    cora = set_up(four_sites)
    _ = send_out(cora, "alpha")
    wait_until(clock(17, 20))
    late = answer(cora, "alpha", "north", 1, loose)
    expect late.text_at("verdict") == "out_of_time" and site_status(cora, "north") == "open"
    expect late.json_at("orders.way_home.route") == `["north","camp"]`
  })
}

test "a released site goes to the next crew, unless it's unusable" {
  with_server(() => {
    cora = set_up(four_sites, crews: ["alpha", "bravo"])
    _ = send_out(cora, "alpha")
    expect release(cora, "bravo", "north").status() == 409
    expect release(cora, "alpha", "north").status() == 204
    expect orders_of(cora, "alpha").status() == 404
    expect send_out(cora, "bravo").text_at("site") == "north"

    expect release(cora, "bravo", "north", is_unusable: true).status() == 204
    expect send_out(cora, "alpha").text_at("site") == "east"
    expect cora.post("/sites/north/reopen", "").text_at("status") == "open"
  })
}

test "an unusable site shows the answers so far until it's reopened, and isn't in the history" {
  with_server(() => {
    cora = set_up(one_site)
    _ = send_out(cora, "alpha")
    _ = answer(cora, "alpha", "north", 1, rock)
    expect release(cora, "alpha", "north", is_unusable: true).status() == 204

    listed = cora.get("/sites")
    expect listed.text_at("sites.0.status") == "rejected"
    expect listed.text_at("sites.0.visit.crew") == "alpha"
    expect listed.json_at("sites.0.visit.answers") == rock
    expect history_steps(cora).is_empty()

    expect cora.post("/sites/north/reopen", "").status() == 200
    expect site_status(cora, "north") == "open" and not cora.get("/sites").contains("visit")
  })
}
