// Entering and closing roads. orders.tests has what that does to a crew that's out.
import server/scenarios
import ./helpers { log_in, post_roads, set_roads, with_server }

with scenarios

test "a road has a time in each direction, until it's closed" {
  with_server(() => {
    cora = log_in("cora")
    expect post_roads(cora, [("camp", "ridge", 0)]).status() == 400
    expect post_roads(cora, [("camp", "camp", 5)]).status() == 400
    set_roads(cora, [("camp", "ridge", 40)])
    set_roads(cora, [("ridge", "camp", 25)], both_ways: false)

    first = cora.get("/roads?limit=1")
    expect first.json_at("roads") == `[{"from":"camp","to":"ridge","minutes":40}]`
    expect cora.get("/roads?cursor={first.text_at("next")}").int_at("roads.0.minutes") == 25

    expect cora.delete("/roads/ridge/camp").status() == 204
    expect cora.get("/roads").int_at("roads.size") == 0
    expect cora.delete("/roads/ridge/camp").status() == 404
  })
}
