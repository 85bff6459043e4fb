// The names that a site or a crew may have.
import server/scenarios { Reply, TestClient }
import ./helpers { clock, log_in, put_crew, put_site, with_server }

with scenarios

// Enters a site or a crew, with a good body. `name` is as it's written in the path.
fn put_named(client: TestClient, kind: Str, name: Str) -> Reply {
  if kind == "sites" { put_site(client, name, 1.0, 2.0) } else { put_crew(client, name, clock(18)) }
}

fn explains_names(reply: Reply) -> Bool {
  reply.status() == 400
    and reply.text_at("message").contains("letters, digits, dashes or underscores")
}

test "a site or a crew with a bad name is told what a name may be" {
  with_server(() => {
    (cora, kind) = (log_in("cora"), each("sites", "crews"))
    for name in ["Ca%C3%B1ada", "team%20one"] { expect explains_names(put_named(cora, kind, name)) }
    expect explains_names(put_named(cora, kind, "a".repeat(65)))
    expect put_named(cora, kind, "a".repeat(64)).status() == 200
    expect cora.get("/{kind}").int_at("{kind}.size") == 1
  })
}

test "whatever is in a new name, it's either saved as it is or explained" {
  allowed = "abcdefghijklmnopqrstuvwxyzABCDEFGHIJKLMNOPQRSTUVWXYZ0123456789-_"
  printable = List.filled_by(95, i => Char(u8(32 + i)))
  with_server(() => {
    (cora, kind) = (log_in("cora"), each("sites", "crews"))
    for character in printable + "ñß東🙂".char_list() {
      name = "a{character}z"
      reply = put_named(cora, kind, name.percent_encode())
      if allowed.contains("{character}") {
        expect reply.text_at("name") == name and cora.delete("/{kind}/{name}").status() == 204
      } else {
        expect explains_names(reply)
      }
    }

    expect cora.get("/{kind}").int_at("{kind}.size") == 0
  })
}

test "a bad name gets the same explanation in a path as in a body" {
  with_server(() => {
    cora = log_in("cora")
    explanation = "must be 1 to 64 letters, digits, dashes or underscores"
    expect put_site(cora, "a%20b", 1.0, 2.0).text_at("message") == "site: {explanation}"
    expect put_crew(cora, "alpha", clock(18), base: "a b").text_at("message")
      == "base: {explanation}"
  })
}
