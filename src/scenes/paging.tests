// The lists that come in pages.
import server/scenarios { Reply }
import ./helpers { clock, one_site, post_permanent, set_aftershock, set_up, station, with_server }

with scenarios

// One field of each item on a page.
fn column(page: Reply, list: Str, field: Str) -> List<Text> {
  List.filled_by(page.int_at("{list}.size"), i => page.text_at("{list}.{i}.{field}"))
}

test "aftershocks come newest first, and the last page has no next" {
  with_server(() => {
    cora = set_up(one_site)
    set_aftershock(cora, "a2", clock(7), 0.0, 0.0)
    set_aftershock(cora, "a3", clock(8, 30), 0.0, 0.0)

    first = cora.get("/aftershocks?limit=2")
    expect column(first, "aftershocks", "id") == ["a3", "a1"]
    second = cora.get("/aftershocks?limit=2&cursor={first.text_at("next")}")
    expect column(second, "aftershocks", "id") == ["a2"] and not second.body.contains(`"next"`)
  })
}

test "the history's pages keep the order in which stations were sent" {
  with_server(() => {
    cora = set_up(one_site)
    sent = [station("pc", 0.3, 0.0), station("pa", 0.0, 0.3), station("pb", -0.3, 0.0)]
    expect post_permanent(cora, sent).status() == 204

    first = cora.get("/coverage/history?limit=2")
    expect column(first, "history", "site") == ["pc", "pa"]
    second = cora.get("/coverage/history?limit=2&cursor={first.text_at("next")}")
    expect column(second, "history", "site") == ["pb"]
  })
}

test "a page has room for 1 to 1000 items" {
  with_server(() => {
    cora = set_up(one_site)
    for path in ["/roads", "/aftershocks", "/coverage/history"] {
      for (limit, status) in [(0, 400), (1, 200), (1000, 200), (1001, 400)] {
        expect cora.get("{path}?limit={limit}").status() == status
      }
    }
  })
}
