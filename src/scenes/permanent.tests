// Permanent stations.
import tasks
import server/scenarios { TestClient }
import ./helpers {
  add_person, aftershock, clock, enter_pair, faulty, first_gap, good, history_steps, is_refused,
  log_in, one_site, post_aftershocks, post_permanent, put_crew, put_site, region, restart, send_out,
  set_range, set_up, station, with_server,
}

with scenarios

test "permanent stations are listed by name, replaced whole and deleted" {
  with_server(() => {
    cora = set_up(region, cutoff: clock(19))
    enter_pair(cora)
    expect post_permanent(cora, [station("pw", 0.0, -0.3, `{"noise":"quiet"}`)]).status() == 204
    listed = add_person(cora, "sam").get("/permanent")
    expect listed.text_at("stations.0.name") == "pn"
      and listed.json_at("stations.0.answers") == good
    expect listed.json_at("stations.1")
      == `{"name":"pw","latitude":0,"longitude":-0.3,"answers":{"noise":"quiet"},"is_counted":false}`

    expect cora.delete("/permanent/pn").status() == 204
    expect cora.delete("/permanent/pn").status() == 404
    expect cora.get("/permanent").int_at("stations.size") == 1
    expect put_site(cora, "pn", 0.3, 0.0).status() == 200
  })
}

test "a permanent station needs its answers, and isn't a place on the roads" {
  with_server(() => {
    cora = set_up(one_site)
    expect post_permanent(cora, [`{"name":"peak","latitude":0,"longitude":0.3}`]).status() == 400
    expect post_permanent(cora, [station("peak", 0.0, 0.3)]).status() == 204
    expect is_refused(send_out(cora, "alpha", at: "peak"), 400, "unknown_place")
  })
}

fn more_stations(count: Int) -> List<Text> {
  List.filled_by(count, i => station("more-{i}", 0.5, F64(i) / 100.0))
}

// Everything that a change to the network could show in.
fn network_shown(client: TestClient) -> List<Text> {
  paths = ["/permanent", "/sites", "/coverage", "/coverage/history?limit=1000"]
  paths.map(path => client.get(path).body)
}

test "a refused change to the network saves nothing" {
  with_server(() => {
    cora = set_up(region, cutoff: clock(19))
    ann = add_person(cora, "ann")
    _ = put_crew(cora, "alpha", clock(19), ["ann"])
    enter_pair(cora)
    (shown, px) = (network_shown(cora), station("px", 0.1, 0.1))

    expect is_refused(post_permanent(cora, [px, station("north", 0.5, 0.0)]), 409, "name_taken")
    expect is_refused(put_site(cora, "pw", 0.5, 0.5), 409, "name_taken")
    expect is_refused(post_permanent(cora, [px, station("py", 0.2, 0.2), px]), 400, "repeated_name")
    for answers in [good, faulty] {
      expect is_refused(
        post_permanent(cora, [px, station("pn", 0.4, 0.0, answers)]),
        409,
        "installed",
      )
    }

    expect post_permanent(cora, more_stations(199)).status() == 409
    expect post_permanent(ann, [px]).status() == 403 and ann.delete("/permanent/pw").status() == 403
    for body in [`{"km":0}`, `{"km":1001}`, `{"km":60.5}`, `{}`] {
      expect cora.put("/range", body).status() == 400
    }

    expect ann.put("/range", `{"km":60}`).status() == 403 and ann.delete("/range").status() == 403
    expect network_shown(ann) == shown

    expect put_site(cora, "spare", 0.0, -0.3).status() == 200
    expect post_permanent(cora, more_stations(198)).status() == 204
    for km in [1, 1000] { set_range(cora, km) }
  })
}

test "one request may carry every permanent station, with long names and indented JSON" {
  with_server(() => {
    cora = log_in("cora")
    stations = List.filled_by(200, i => {
      station("{i}".pad_start(64, 'p'), -12.345678, -123.456789)
        .replace(",", ",\n" + " ".repeat(24))
    })

    expect stations.sum(text => text.size) > 65_536
    expect post_permanent(cora, stations).status() == 204
    expect cora.get("/permanent").int_at("stations.size") == 200
  })
}

test "far too many permanent stations are refused before their history is worked out" {
  with_server(() => {
    cora = log_in("cora")
    shocks = List.filled_by(200, i => aftershock("a{i}", clock(8), 0.4, 9.0))
    expect post_aftershocks(cora, shocks).status() == 204
    refused = post_permanent(cora, more_stations(1900))
    expect refused.status() == 409 and refused.text_at("message").contains("200 permanent stations")
  })
}

test "when a site and a permanent station race for a name, only one gets it" {
  with_server(() => {
    cora = log_in("cora")
    replies = simulate(only: [], () => {
      tasks.map_index(2, i => {
        if i == 0 {
          put_site(cora, "ridge", 1.0, 1.0)
        } else {
          post_permanent(cora, [station("ridge", 1.0, 1.0)])
        }
      })
    })

    expect (replies[0].status(), replies[1].status()) is (200, 409) | (409, 204)
  })
}

test "a permanent station counts only while its latest answers all pass" {
  with_server(() => {
    cora = set_up(region, cutoff: clock(19))
    for _ in 0..2 { enter_pair(cora) }
    expect cora.get("/permanent").json_at("stations.0.is_counted") == "true"

    for answers in [faulty, `{"recording":"clean"}`] {
      expect post_permanent(cora, [station("pn", 0.3, 0.0, answers)]).status() == 204
      expect cora.get("/permanent").json_at("stations.0.is_counted") == "false"
      expect first_gap(cora) == 360
    }

    expect post_permanent(cora, [station("pn", 0.0, 0.3)]).status() == 204
    expect first_gap(cora) == 180
    expect cora.delete("/permanent/pw").status() == 204
    expect first_gap(cora) == 360

    expect history_steps(cora) == [
      "pw installed 1 360 360 true",
      "pn installed 2 360 270 true",
      "pn retired 1 270 360 true",
      "pn installed 2 360 180 true",
      "pw retired 1 180 360 true",
    ]

    shown = network_shown(cora)
    restart()
    expect network_shown(cora) == shown
  })
}

test "whatever fails, a request's stations are saved with their history or not at all" {
  with_server(() => {
    cora = set_up(region, cutoff: clock(19))
    sent = simulate(() => post_permanent(cora, [station("pw", 0.0, -0.3), station("pn", 0.3, 0.0)]))
    saved = (cora.get("/permanent").int_at("stations.size"), history_steps(cora).size)
    expect saved == (2, 2) or (saved == (0, 0) and sent.end is not :status(204))

    enter_pair(cora)
    expect history_steps(cora) == ["pw installed 1 360 360 true", "pn installed 2 360 270 true"]
  })
}
