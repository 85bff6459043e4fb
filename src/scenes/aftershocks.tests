// Entering and deleting aftershocks.
import server/scenarios
import ./helpers {
  aftershock, clock, is_refused, log_in, post_aftershocks, set_aftershock, with_server,
}

with scenarios

test "aftershocks can be relocated and deleted, but can't be in the future" {
  with_server(() => {
    cora = log_in("cora")
    set_aftershock(cora, "b", clock(7), 1.0, 1.0)
    set_aftershock(cora, "a", clock(8), 1.0, 1.0)
    set_aftershock(cora, "a", clock(8), 2.5, 1.0)
    mistyped = aftershock("c", clock(8) + 24h * 365 * 45, 1.0, 1.0)
    expect is_refused(post_aftershocks(cora, [mistyped]), 400, "in_the_future")

    listed = cora.get("/aftershocks")
    expect listed.int_at("aftershocks.size") == 2
    expect listed.json_at("aftershocks.0.latitude") == "2.5"

    expect cora.delete("/aftershocks/a").status() == 204
    expect cora.delete("/aftershocks/a").status() == 404
    expect cora.get("/aftershocks").text_at("aftershocks.0.id") == "b"
  })
}

test "an aftershock may be five minutes ahead, and a later one takes its batch with it" {
  with_server(() => {
    cora = log_in("cora")
    set_aftershock(cora, "a", clock(9, 5), 1.0, 1.0)

    batch = [aftershock("b", clock(8), 1.0, 1.0), aftershock("c", clock(9, 6), 1.0, 1.0)]
    expect post_aftershocks(cora, batch).status() == 400
    expect cora.get("/aftershocks").int_at("aftershocks.size") == 1
  })
}
