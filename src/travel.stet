// The quickest routes over the recorded roads, and whether a visit ends in time.
import graph
import server/store

pub type DriveMinutes = Int where 1 <= it <= 1440

// The time from one place to another, in that direction. A site is the place that has its name.
pub type Roads = store.Table<(Text, Text), DriveMinutes>

// Where and when a crew sets out, and where it has to be by when.
pub data Shift { origin: Text, departs: Moment, base: Text, cutoff: Moment }

// The times of a visit to one site.
pub data Timetable { departs: Moment, minutes_out: u32, work_minutes: u32, minutes_home: u32 }

pub fn Timetable.arrives(self) -> Moment { @departs + 1m * @minutes_out }

pub fn Timetable.work_ends(self) -> Moment { @arrives() + 1m * @work_minutes }

pub fn Timetable.returns(self) -> Moment { @work_ends() + 1m * @minutes_home }

pub fn Timetable.ends_before(self, cutoff: Moment) -> Bool {
  claim if result {
    @departs.micros() + 60_000_000 * (@minutes_out + @work_minutes + @minutes_home)
      < cutoff.micros()
  }

  @returns() < cutoff
}

// Each route lists its places, including both ends.
pub data Trip { times: Timetable, route_out: List<Text>, route_home: List<Text> }

// Adds up a route's legs, or returns none if one of them isn't recorded.
fn recorded_minutes(roads: Roads, route: [Text]) -> Int? {
  var total = 0
  for i in 1..route.size { total += try roads.get((route[i - 1], route[i])) }
  total
}

// Checks a trip against the roads, without trusting the search that found it.
pub fn Trip.follows(self, roads: Roads, site: Str, base: Str) -> Bool {
  @route_out.last() == some(site)
    and @route_home.first() == some(site)
    and @route_home.last() == some(base)
    and recorded_minutes(roads, @route_out) == some(Int(@times.minutes_out))
    and recorded_minutes(roads, @route_home) == some(Int(@times.minutes_home))
}

// The quickest routes from a shift's origin to every place, and from every place to its base.
pub type Planner {
  pub readonly shift: Shift,
  nodes: Map<Text, Size>,
  places: List<Text>,
  outward: graph.ShortestPaths,
  homeward: graph.ShortestPaths,  // These run backward, from the base.
}

fn node_for(edit nodes: Map<Text, Size>, place: Str) -> Size {
  next = nodes.size
  nodes.get_or_insert(place, next)
}

pub fn Planner.new(roads: Roads, take shift: Shift) -> Planner {
  claim result.shift == old shift

  var nodes = Map<Text, Size>(), edges = List<(Int, Int)>(), costs = List<u32>()
  origin = node_for(edit nodes, shift.origin)
  base = node_for(edit nodes, shift.base)
  for road in roads.all() {
    (from, to) = road.key()
    start = node_for(edit nodes, from)
    edges.push((start, node_for(edit nodes, to)))
    costs.push(u32(road.value()))
  }

  network = graph.Network.from_edges(nodes.size, edges) else panic("every place has a node")
  Planner {
    shift,
    places: nodes.keys(),
    nodes,
    // allow(slow-guard): there's one start to check
    outward: network.shortest_paths([origin], costs),
    // allow(slow-guard): the same
    homeward: network.reversed().shortest_paths([base], costs),
  }
}

fn Planner.route(self, paths: graph.ShortestPaths, place: Str) -> List<Text>? {
  path = try paths.path(try @nodes.get(place))
  path.nodes.map<Text>(node => @places[node])
}

pub fn Planner.route_home(self, place: Str) -> List<Text>? {
  (try @route(@homeward, place)).reversed()
}

pub fn Planner.minutes_home(self, place: Str) -> u32? {
  u32(try @homeward.cost(try @nodes.get(place)))
}

// Returns none unless the crew can get to the site, do the work and be back before its cutoff.
pub fn Planner.timetable(self, site: Str, work_minutes: u32) -> Timetable? {
  claim if result is some(times) {
    times.departs == @shift.departs
      and times.work_minutes == work_minutes
      and times.ends_before(@shift.cutoff)
  }

  times = Timetable {
    departs: @shift.departs,
    minutes_out: u32(try @outward.cost(try @nodes.get(site))),
    work_minutes,
    minutes_home: try @minutes_home(site),
  }

  if times.ends_before(@shift.cutoff) { times } else { none }
}

// The same, with the routes.
pub fn Planner.trip(self, site: Str, work_minutes: u32) -> Trip? {
  claim result?.times == @timetable(site, work_minutes)

  Trip {
    times: try @timetable(site, work_minutes),
    route_out: @route(@outward, site) else panic("a timetable has a route out"),
    route_home: @route_home(site) else panic("a timetable has a route home"),
  }
}
