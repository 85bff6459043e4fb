// Accounts: who may log in, and who may remove whom.
import server/scenarios { TestClient, anonymous, start }
import ./helpers { add_person, log_in, put_site, with_server }

with scenarios

test "a scientist can read but not write, until they're removed" {
  with_server(() => {
    cora = log_in("cora")
    (sam, dee) = (add_person(cora, "sam"), add_person(cora, "dee", is_coordinator: true))
    expect sam.get("/sites").status() == 200
    expect put_site(sam, "ridge", 0.0, 0.0).status() == 403
    expect put_site(dee, "ridge", 0.0, 0.0).status() == 200
    expect cora.get("/people").int_at("people.size") == 3

    expect dee.delete("/people/cora").status() == 403
    expect dee.delete("/people/sam").status() == 204
    expect cora.delete("/people/dee").status() == 204
    expect sam.get("/sites").status() == 401 and dee.get("/sites").status() == 401
  })
}

fn restart_with_admin(name: Str) -> TestClient {
  start(["ADMIN_NAME={name}", "ADMIN_PASSWORD={name} password"])
  log_in(name)
}

test "a new coordinator in the settings can remove the old one" {
  with_server(() => {
    cora = log_in("cora")
    expect restart_with_admin("nia").delete("/people/cora").status() == 204
    expect cora.get("/sites").status() == 401
  })
}

test "a restart finds the coordinator from the settings, and doesn't warn of a missing one" {
  with_server(() => {
    since = scenarios.checkpoint()
    for name in ["cora", "nia", "nia"] { _ = restart_with_admin(name) }
    expect log_in("nia").delete("/people/cora").status() == 204
    _ = restart_with_admin("nia")
    expect not since.was_logged("no working admin")
  })
}

test "whoever came before, the newest coordinator from the settings outranks them all" {
  with_server(() => {
    var admin = log_in("cora"), others = List<(Text, TestClient)>(), name: Text = "cora"
    for i in 0..each(1..=3) {
      others.push(("helper-{i}", add_person(admin, "helper-{i}", is_coordinator: true)))
      others.push((name, admin))
      name = "admin-{i}"
      admin = restart_with_admin(name)
      if each(false, true) { admin = restart_with_admin(name) }
    }

    for (other_name, other) in others {
      expect other.delete("/people/{name}").status() == 403
      expect admin.delete("/people/{other_name}").status() == 204
    }

    expect admin.get("/people").int_at("people.size") == 1
  })
}

test "people can replace the password that they were given" {
  with_server(() => {
    sam = add_person(log_in("cora"), "sam")
    form = `{"old_password":"sam password","new_password":"known only to me"}`
    expect sam.post("/password", form).status() == 200
    expect anonymous().post("/login", "name=sam&password=sam+password", :form).status() == 401
    expect anonymous().post("/login", "name=sam&password=known+only+to+me", :form).status() == 200
  })
}

test "logging out ends only that session, and the health check needs none" {
  with_server(() => {
    (first, second) = (log_in("cora"), log_in("cora"))
    expect first.post("/logout", "").status() == 204
    expect first.get("/sites").status() == 401 and second.get("/sites").status() == 200
    expect anonymous().get("/healthz").status() == 200
  })
}
