// Dispatches and reports that are repeated with the same idempotency key.
import tasks
import server/scenarios
import ./helpers {
  action_of, answer, clock, four_sites, good, history_steps, is_refused, is_sent_home, minute_at,
  one_site, orders_of, put_crew, put_cutoff, release, restart, rock, send_out, set_up, site_status,
  two_sites, wait_until, with_key, with_server,
}

with scenarios

test "a repeated dispatch is refused once its crew has been turned back, or has lost the site" {
  with_server(() => {
    cora = set_up(one_site)
    keyed = with_key(cora, "k1")
    first = send_out(keyed, "alpha")
    expect first.text_at("site") == "north" and minute_at(first, "leave_before") == clock(17, 50)
    expect send_out(keyed, "alpha").body == first.body
    restart()
    expect send_out(keyed, "alpha").body == first.body

    _ = put_cutoff(cora, clock(10))
    refused = send_out(keyed, "alpha")
    expect is_refused(refused, 409, "orders_changed")
    expect refused.text_at("message").contains("first request was saved")
    expect refused.text_at("message").contains("ask for its orders")
    expect cora.get("/sites").text_at("sites.0.held_by") == "alpha"
    expect action_of(cora, "alpha") == "turn_back"

    expect release(cora, "alpha", "north").status() == 204
    _ = put_crew(cora, "bravo", clock(18))
    expect send_out(cora, "bravo").text_at("site") == "north"
    expect is_refused(send_out(keyed, "alpha"), 409, "orders_changed")
    expect cora.get("/sites").text_at("sites.0.held_by") == "bravo"

    expect cora.delete("/crews/alpha").status() == 204
    expect is_refused(send_out(keyed, "alpha"), 409, "orders_changed")
  })
}

test "a repeated report is refused once the times in its orders have changed" {
  with_server(() => {
    cora = set_up(two_sites)
    expect send_out(cora, "alpha").text_at("site") == "north"
    wait_until(clock(10, 40))
    keyed = with_key(cora, "k2")
    first = answer(keyed, "alpha", "north", 1, good)
    expect first.text_at("verdict") == "installed" and first.text_at("orders.site") == "south"
    expect minute_at(first, "orders.leave_before") == clock(17, 40)
    expect answer(keyed, "alpha", "north", 1, good).body == first.body

    _ = put_cutoff(cora, clock(17))
    expect is_refused(answer(keyed, "alpha", "north", 1, good), 409, "orders_changed")
    orders = orders_of(cora, "alpha")
    expect orders.text_at("action") == "install" and orders.text_at("site") == "south"
    expect minute_at(orders, "leave_before") == clock(16, 40)
    expect history_steps(cora).size == 1
  })
}

test "a repeated dispatch is refused once the time to leave has come, though nothing was changed" {
  with_server(() => {
    keyed = with_key(set_up(one_site), "k1")
    first = send_out(keyed, "alpha")
    wait_until(clock(17, 49))
    expect send_out(keyed, "alpha").body == first.body
    wait_until(clock(17, 50))
    expect is_refused(send_out(keyed, "alpha"), 409, "orders_changed")
  })
}

test "a repeat gets its first reply again if the orders change back" {
  with_server(() => {
    cora = set_up(one_site)
    keyed = with_key(cora, "k1")
    first = send_out(keyed, "alpha")
    expect first.text_at("site") == "north"

    expect put_cutoff(cora, clock(17)).status() == 200
    expect is_refused(send_out(keyed, "alpha"), 409, "orders_changed")
    expect put_cutoff(cora, clock(18), is_extension: true).status() == 200
    again = send_out(keyed, "alpha")
    expect again.status() == 200 and again.body == first.body
  })
}

test "a repeat of a request that gave no work still gets its first reply" {
  with_server(() => {
    cora = set_up(one_site, cutoff: clock(10))
    (k1, k2) = (with_key(cora, "k1"), with_key(cora, "k2"))
    sent_home = send_out(k1, "alpha")
    _ = put_cutoff(cora, clock(18))
    _ = send_out(cora, "alpha")
    expect is_sent_home(sent_home) and send_out(k1, "alpha").body == sent_home.body

    _ = put_cutoff(cora, clock(10))
    turned_back = answer(k2, "alpha", "north", 1, rock)
    expect release(cora, "alpha", "north").status() == 204
    expect turned_back.text_at("orders.action") == "turn_back"
    expect answer(k2, "alpha", "north", 1, rock).body == turned_back.body
    expect is_refused(answer(k2, "alpha", "north", 1, good), 409, "key_reused")
  })
}

test "a retry that overtakes its first request gets the same orders" {
  with_server(() => {
    keyed = with_key(set_up(one_site), "k1")
    replies = simulate(only: [], () => tasks.map_index(3, _ => send_out(keyed, "alpha")))
    expect replies[0].text_at("site") == "north"
    expect replies.all(reply => reply.body == replies[0].body)
  })
}

test "whatever fails, a retried report installs one station and gets one next site" {
  with_server(() => {
    cora = set_up(four_sites, crews: ["alpha", "bravo"])
    _ = send_out(cora, "alpha")
    keyed = with_key(cora, "report")
    first = simulate(() => answer(keyed, "alpha", "north", 1, good))
    if first.end is :status(200) { expect site_status(cora, "north") == "installed" }

    expect answer(keyed, "alpha", "north", 1, good).text_at("orders.site") == "south"
    expect history_steps(cora).size == 1
    expect orders_of(cora, "alpha").text_at("site") == "south"
    expect send_out(cora, "bravo").text_at("site") == "east"
  })
}
