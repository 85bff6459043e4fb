// The quickest routes over the recorded roads, between one place and every other.
import graph
import ./travel { DriveMinutes, Roads }

// The time from the route's place number `from` to its place number `to`.
pub spec fn driving_time(roads: Roads, route: [Text], from: Int, to: Int) -> Int {
  range_list(from, to).sum(i => leg_time(roads, route, i) else 0)
}

pub spec fn leg_time(roads: Roads, route: [Text], i: Int) -> DriveMinutes? {
  roads.row((try route.get(i), try route.get(i + 1)))
}

// Whether `route` leads from one place to the other by recorded roads, whose times add up so.
pub spec fn is_drive(roads: Roads, route: [Text], from: Str, to: Str, minutes: Int) -> Bool {
  route.size > 0
    and route[0] == from
    and route[route.size - 1] == to
    and (every i in 0..route.size - 1 { leg_time(roads, route, i) is not none })
    and driving_time(roads, route, 0, route.size - 1) == minutes
}

// The search knows places only by number.
type Places { names: List<Text> = [], nodes: Map<Text, Size> = Map() }
  claim every name, node in @nodes { node < @names.size and @names[node] == name }
  claim every node, name in @names { @nodes.get(name) == some(node) }

fn Places.node_for(edit self, name: Str) -> Size {
  claim (old @names).is_prefix_of(@names) and result < @names.size and @names[result] == name

  if @nodes.get(name) is some(node) { return node }
  node = @names.size
  @nodes.put(name, node)
  @names.push(name)
  node
}

spec fn is_edge(names: [Text], edge: (Int, Int), road: (Text, Text)) -> Bool {
  0 <= edge.0 < names.size
    and 0 <= edge.1 < names.size
    and names[edge.0] == road.0
    and names[edge.1] == road.1
}

// An edge and a cost for each road, in order.
pub type RoadMap {
  pub readonly roads: ProofOnly<Roads>,
  places: Places,
  edges: List<(Int, Int)>,
  costs: List<u32>,
}
  claim @edges.size == @roads.entries().size and @costs.size == @edges.size
  claim every e, (road, minutes) in @roads.entries() {
    is_edge(@places.names, @edges[e], road) and @costs[e] == minutes
  }

// The hubs are on the map even if no road leads to them.
pub fn RoadMap.new(roads: Roads, hubs: [Str]) -> RoadMap {
  claim identical(result.roads, roads)

  var places = Places {}, edges = List<(Int, Int)>(), costs = List<u32>()
  for hub in hubs { _ = places.node_for(hub) }
  rows = roads.all().to_list()
  for done, ((from, to), minutes) in rows {
    invariant edges.size == done and costs.size == done
    invariant every e in 0..done {
      is_edge(places.names, edges[e], rows[e].0) and costs[e] == rows[e].1
    }

    start = places.node_for(from)
    edges.push((start, places.node_for(to)))
    costs.push(u32(minutes))
  }

  RoadMap { roads: proof_only(roads), places, edges, costs }
}

// No cutoff is this many minutes away, since that's two million years.
pub const too_far = 1 << 40

// Says what the graph library guarantees in terms of the edges that it was given.
fn search(node_count: Size, edges: [(Int, Int)], costs: [u32], start: Size) -> graph.ShortestPaths {
  require start < node_count, costs.size == edges.size
  claim result.cost(start) == some(0)
  claim every e, (from, to) in edges {
    if 0 <= from and 0 <= to and result.cost(from) is some(near) and near < too_far {
      result.cost(to) is some(far) and far <= near + costs[e]
    }
  }

  claim every node in 0..node_count {
    if node != start
        and result.cost(node) is some(far)
        and result.last_step(node) is some((previous, e)) {
      e < edges.size
        and edges[e].0 == previous
        and edges[e].1 == node
        and result.cost(previous) is some(near)
        and far == near + costs[e]
    }
  }

  network = graph.Network.from_edges(node_count, edges) else panic("every place has a node")
  network.shortest_paths([start], costs)
}

// Whether routes lead out from their hub, or home to it.
pub type Way = out | home

// The road between a place that's nearer the hub and one that's farther from it.
spec fn road(roads: Roads, way: Way, near: Text, far: Text) -> DriveMinutes? {
  roads.row(if way is :out { (near, far) } else { (far, near) })
}

pub type Routes {
  pub readonly map: Frozen<RoadMap>,
  pub readonly way: Way,
  pub readonly hub: Text,
  paths: graph.ShortestPaths,
}
  claim @map.places.nodes.get(@hub) is some(node) and @paths.cost(node) == some(0)

  // No road is a short cut.
  claim every near, from in @map.places.nodes {
    every far: Text {
      if road(@map.roads, @way, near, far) is some(minutes)
          and @paths.cost(from) is some(c)
          and c < too_far {
        @map.places.nodes.get(far) is some(to) and @paths.cost(to) is some(d) and d <= c + minutes
      }
    }
  }

  // Each step toward the hub is a road, and takes that road's time.
  claim every node, far in @map.places.names {
    if far != @hub
        and @paths.cost(node) is some(d)
        and @paths.last_step(node) is some((previous, _)) {
      previous < @map.places.names.size
        and @paths.cost(previous) is some(c)
        and road(@map.roads, @way, @map.places.names[previous], far) is some(minutes)
        and d == c + minutes
    }
  }

pub fn Routes.new(take map: Frozen<RoadMap>, way: Way, hub: Str) -> Routes {
  claim identical(result.map, old map) and result.way == way and result.hub == hub

  start = map.places.nodes.get(hub) else panic("a hub is on the map")
  edges = map.edges.map(((from, to)) => if way is :out { (from, to) } else { (to, from) })
  paths = search(map.places.names.size, edges, map.costs, start)
  Routes { map, way, hub, paths }
}

// Returns none if no recorded roads join the place to the hub.
pub fn Routes.minutes(self, place: Str) -> Int? { @paths.cost(try @map.places.nodes.get(place)) }

pub spec fn Routes.is_drive(self, route: [Text], place: Str, minutes: Int) -> Bool {
  match @way {
    :out => is_drive(@map.roads, route, @hub, place, minutes)
    :home => is_drive(@map.roads, route, place, @hub, minutes)
  }
}

spec fn Routes.is_step(self, near: Text, far: Text) -> Bool {
  @minutes(near) is some(c)
    and @minutes(far) is some(d)
    and road(@map.roads, @way, near, far) is some(minutes)
    and d == c + minutes
}

// Lists the places in the order that they're driven through, including both ends.
pub fn Routes.route(self, place: Str) -> List<Text>? {
  claim (result is none) == (@minutes(place) is none)
  claim if result is some(route) and @minutes(place) is some(minutes) {
    @is_drive(route, place, minutes)
  }

  var node = try @map.places.nodes.get(place)
  if @paths.cost(node) is none { return none }

  names = @map.places.names
  var route: List<Text> = [place]
  while names[node] != @hub {
    invariant node < names.size and @paths.cost(node) is not none
    invariant route.size > 0 and route[0] == place and route[route.size - 1] == names[node]
    invariant every i in 0..route.size - 1 { @is_step(route[i + 1], route[i]) }

    (previous, _) = @paths.last_step(node) else panic("a place in reach has a road to it")
    node = previous
    route.push(names[node])
  }

  if @way is :out { route.reverse() }
  proof steps_add_up(self, route, route.size - 1)
  route
}

proof fn steps_add_up(routes: Routes, route: [Text], legs: Int) {
  require 0 <= legs < route.size
  require every i in 0..route.size - 1 {
    if routes.way is :out {
      routes.is_step(route[i], route[i + 1])
    } else {
      routes.is_step(route[i + 1], route[i])
    }
  }

  claim if routes.minutes(route[0]) is some(first) and routes.minutes(route[legs]) is some(last) {
    driving_time(routes.map.roads, route, 0, legs)
      == if routes.way is :out { last - first } else { first - last }
  }

  if legs > 0 { steps_add_up(routes, route, legs - 1) }
}

pub proof fn no_drive_is_quicker(routes: Routes, route: [Text], place: Str, minutes: Int) {
  require routes.is_drive(route, place, minutes), minutes < too_far
  claim routes.minutes(place) is some(least) and least <= minutes

  if routes.way is :out {
    out_so_far(routes, route, route.size - 1)
  } else {
    home_from(routes, route, 0)
  }
}

proof fn out_so_far(routes: Routes, route: [Text], at: Int) {
  require routes.way is :out, 0 <= at < route.size, route[0] == routes.hub
  require every i in 0..route.size - 1 { leg_time(routes.map.roads, route, i) is not none }
  require driving_time(routes.map.roads, route, 0, at) < too_far
  claim routes.minutes(route[at]) is some(least)
    and least <= driving_time(routes.map.roads, route, 0, at)

  if at > 0 { out_so_far(routes, route, at - 1) }
}

proof fn home_from(routes: Routes, route: [Text], at: Int) {
  require routes.way is :home, 0 <= at < route.size, route[route.size - 1] == routes.hub
  require every i in 0..route.size - 1 { leg_time(routes.map.roads, route, i) is not none }
  require driving_time(routes.map.roads, route, at, route.size - 1) < too_far
  claim routes.minutes(route[at]) is some(least)
    and least <= driving_time(routes.map.roads, route, at, route.size - 1)
  decreases route.size - at

  if at < route.size - 1 { home_from(routes, route, at + 1) }
}
