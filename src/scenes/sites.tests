// Entering, editing and deleting sites.
import server/scenarios { anonymous }
import ./helpers {
  answer, four_sites, good, is_conflict, is_refused, log_in, one_site, put_site, restart, send_out,
  set_up, site_status, with_server,
}

with scenarios

test "a site survives a crash, and strangers can't see or change it" {
  with_server(() => {
    cora = log_in("cora")
    expect put_site(cora, "ridge", 35.5, -117.25).status() == 200
    expect put_site(anonymous(), "ridge", 0.0, 0.0).status() == 401
    expect anonymous().get("/sites").status() == 401

    restart()
    expect cora.get("/sites").json_at("sites.0.longitude") == "-117.25"
  })
}

test "a site takes 30 to 1440 minutes of work, or 90 if it doesn't say" {
  with_server(() => {
    cora = log_in("cora")
    expect cora.put("/sites/ridge", `{"latitude":1,"longitude":2}`).int_at("work_minutes") == 90
    for (minutes, status) in [(29, 400), (30, 200), (1440, 200), (1441, 400)] {
      expect put_site(cora, "ridge", 1.0, 2.0, minutes).status() == status
    }

    expect cora.get("/sites").int_at("sites.0.work_minutes") == 1440
  })
}

test "a site has to be on the Earth, and one spot can't have two names" {
  with_server(() => {
    cora = log_in("cora")
    expect put_site(cora, "ridge", 90.5, 0.0).status() == 400
    expect put_site(cora, "ridge", -17.0, 180.0).status() == 200
    expect put_site(cora, "ridge", -17.0, 180.0).status() == 200
    expect is_refused(put_site(cora, "crest", -17.0, -180.0), 409, "position_taken")
  })
}

test "editing a site doesn't reopen it, or change the work of a crew that's there" {
  with_server(() => {
    cora = set_up(four_sites)
    _ = send_out(cora, "alpha")
    expect put_site(cora, "north", 0.2, 0.0, work_minutes: 600).status() == 409

    _ = answer(cora, "alpha", "north", 1, `{"ground":"unstable"}`)
    expect put_site(cora, "north", 0.2, 0.0, work_minutes: 600).text_at("status") == "rejected"
  })
}

test "a site can't be deleted while it has a crew or a station" {
  with_server(() => {
    cora = set_up(four_sites)
    _ = send_out(cora, "alpha")
    expect cora.delete("/sites/north").status() == 409
    expect cora.post("/sites/north/reopen", "").status() == 409
    _ = answer(cora, "alpha", "north", 1, good)
    expect cora.delete("/sites/north").status() == 409
    expect cora.post("/sites/north/reopen", "").status() == 200
    expect cora.delete("/sites/north").status() == 204
    expect site_status(cora, "north") == "missing"
  })
}

test "a held site can't be moved or deleted, and the refusal says why" {
  with_server(() => {
    cora = set_up(one_site)
    _ = send_out(cora, "alpha")
    expect is_conflict(put_site(cora, "north", 0.3, 0.0), "A crew holds that site.")
    expect is_conflict(cora.delete("/sites/north"), "A crew holds that site.")
  })
}

test "there may be 500 sites, and one of them can still be moved" {
  with_server(() => {
    cora = set_up(one_site)
    _ = send_out(cora, "alpha")
    for i in 0..499 {
      expect put_site(cora, "s{i}", 1.0, F64(i) / 100.0).status() == 200
    }

    expect is_conflict(put_site(cora, "extra", 2.0, 0.0), "The limit is 500 sites.")
    expect put_site(cora, "s0", 2.0, 0.0).status() == 200
  })
}
