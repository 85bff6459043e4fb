// Entering and deleting crews. Their cutoffs are in cutoffs.tests.
import server/scenarios
import ./helpers {
  add_person, clock, is_conflict, is_refused, log_in, one_site, put_crew, send_out, set_up,
  with_server,
}

with scenarios

test "a crew is made of people who have accounts" {
  with_server(() => {
    cora = log_in("cora")
    expect is_refused(put_crew(cora, "alpha", clock(18), ["ann"]), 400, "unknown_person")
    _ = add_person(cora, "ann")
    expect put_crew(cora, "alpha", clock(18), ["Ann", "ann"]).json_at("people") == `["ann"]`

    expect cora.delete("/people/ann").status() == 204
    _ = add_person(cora, "ann")  // This is someone else.
    expect cora.get("/crews").json_at("crews.0.people") == "[]"

    expect cora.delete("/crews/alpha").status() == 204
    expect cora.delete("/crews/alpha").status() == 404
  })
}

test "a crew that holds a site can't be deleted" {
  with_server(() => {
    cora = set_up(one_site)
    _ = send_out(cora, "alpha")
    expect is_conflict(cora.delete("/crews/alpha"), "That crew holds a site.")
  })
}
