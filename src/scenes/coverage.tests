// The coverage and its history, as scientists see them.
import server/scenarios { wait }
import ./helpers {
  answer, clock, enter_pair, faulty, four_sites, good, history_steps, loose, minute_at,
  post_permanent, region, send_out, set_aftershock, set_up, station, with_server,
}

with scenarios

test "coverage counts only stations that passed, and its history shows each one" {
  with_server(() => {
    cora = set_up(four_sites)
    _ = send_out(cora, "alpha")
    _ = answer(cora, "alpha", "north", 1, good)
    _ = answer(cora, "alpha", "south", 1, loose)
    expect cora.get("/coverage").int_at("stations") == 1
    expect cora.get("/coverage").json_at("summary.mean_gap") == "360"

    _ = answer(cora, "alpha", "south", 2, good)
    _ = answer(cora, "alpha", "east", 1, good)
    _ = answer(cora, "alpha", "west", 1, good)
    expect cora.get("/coverage").int_at("summary.surrounded") == 1

    _ = cora.post("/sites/north/reopen", "")
    expect cora.get("/coverage").json_at("gaps.0")
      == `{"aftershock":"a1","gap":180,"from":270,"to":90,"in_range":3,"nearest_km":22.239}`

    expect history_steps(cora) == [
      "north installed 1 360 360 false",
      "south installed 2 360 180 false",
      "east installed 3 180 180 false",
      "west installed 4 180 90 false",
      "north retired 3 90 180 false",
    ]
  })
}

test "a scientist sees who installed a station and when, and a summary of every aftershock" {
  with_server(() => {
    cora = set_up(four_sites)
    _ = send_out(cora, "alpha")
    wait(2h)
    for site in ["north", "south", "east", "west"] { _ = answer(cora, "alpha", site, 1, good) }
    expect minute_at(cora.get("/coverage/history"), "history.0.time") == clock(11)

    listed = cora.get("/sites")
    expect listed.text_at("sites.0.visit.crew") == "alpha"
      and listed.json_at("sites.0.visit.answers") == good
    expect minute_at(listed, "sites.0.visit.time") == clock(11)

    set_aftershock(cora, "outside", clock(8, 30), 0.0, 0.4)
    expect cora.get("/coverage").json_at("summary")
      == `{"aftershocks":2,"surrounded":1,"mean_gap":198.43,"worst_gap":306.86}`
  })
}

test "an aftershock has no nearest station until one counts" {
  with_server(() => {
    cora = set_up(region, cutoff: clock(19))
    _ = post_permanent(cora, [station("near", 0.1, 0.0, faulty)])
    _ = send_out(cora, "alpha")
    expect not cora.get("/coverage").contains("nearest_km")

    _ = post_permanent(cora, [station("above", 0.0, 0.0)])
    shown = cora.get("/coverage")
    expect shown.json_at("gaps.0.nearest_km") == "0" and shown.int_at("gaps.0.in_range") == 1
  })
}

test "the history takes a request's stations one at a time, even if they share a position" {
  with_server(() => {
    cora = set_up(region, cutoff: clock(19))
    enter_pair(cora)
    _ = post_permanent(cora, [
      station("twin", 0.3, 0.0),
      station("pn", 0.3, 0.0, faulty),
      station("unchecked", 0.1, 0.1, "\{}"),
      station("ps", -0.3, 0.0),
      station("pw", 0.0, -0.3, faulty),
      station("pe", 0.0, 0.3),
    ])

    expect history_steps(cora)[2..] == [
      "twin installed 3 270 270 true",
      "pn retired 2 270 270 true",
      "ps installed 3 270 180 true",
      "pw retired 2 180 180 true",
      "pe installed 3 180 180 true",
    ]

    expect cora.delete("/permanent/unchecked").status() == 204
    expect history_steps(cora).size == 7
  })
}
