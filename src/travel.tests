fn roads_of(legs: [(Str, Str, DriveMinutes)]) -> Roads {
  var roads: Roads = store.Table()
  for (from, to, minutes) in legs { roads.put((from, to), minutes) }
  roads
}

fn planner(roads: Roads, origin: Str, base: Str, time_left: Duration) -> Planner {
  departs = Moment.epoch()
  Planner(roads, Shift { origin, departs, base, cutoff: departs + time_left })
}

test "the way home has its own times, and has to end before the cutoff" {
  roads = roads_of([
    ("base", "hill", 10),
    ("hill", "base", 50),
    ("hill", "ford", 5),
    ("ford", "base", 15),
  ])
  expect planner(roads, "base", "base", 120m).trip("hill", 90) is none

  trip = planner(roads, "base", "base", 120m + 1ms).trip("hill", 90) else panic("it fits")
  expect trip.route_out == ["base", "hill"] and trip.route_home == ["hill", "ford", "base"]
  expect trip.times.returns() == Moment.epoch() + 120m
}

test "a site needs a road there and a road back" {
  roads = roads_of([("base", "dead-end", 1), ("source", "base", 1)])
  expect planner(roads, "base", "base", 24h).trip(each("dead-end", "source", "island"), 30) is none
}

test "a trip that strays from the recorded roads is noticed" {
  roads = roads_of([("base", "hill", 10), ("hill", "base", 20)])
  trip = planner(roads, "base", "base", 24h).trip("hill", 30) else panic("it fits")
  expect trip.follows(roads, "hill", "base")
  expect not trip.follows(roads, "hill", "camp") and not trip.follows(roads, "ford", "base")
  expect not trip.follows(roads_of([("base", "hill", 10)]), "hill", "base")
  expect not trip.follows(roads_of([("base", "hill", 10), ("hill", "base", 21)]), "hill", "base")
  expect not trip.follows(roads_of([("base", "hill", 11), ("hill", "base", 20)]), "hill", "base")
}

type Place = a | b | c | d

// Tries every route of up to this many legs.
fn quickest(roads: Roads, from: Place, to: Place, legs: Int = 3) -> Int? {
  if from == to { return 0 }
  if legs == 0 { return none }
  Place.all
    .filter_map(
      next => (try roads.get((from.name, next.name))) + (try quickest(roads, next, to, legs - 1))
    )
    .min()
}

test "trips match a search of every route" (
  legs: List<(Place, Place, DriveMinutes)>,
  origin: Place,
  site: Place,
  base: Place,
  minutes_left: u16,
) {
  roads = roads_of(legs.map(((from, to, minutes)) => (from.name, to.name, minutes)))
  trip = planner(roads, origin.name, base.name, 1m * minutes_left).trip(site.name, 30)
  (some(out), some(home)) = (quickest(roads, origin, site), quickest(roads, site, base)) else {
    expect trip is none
    return
  }

  expect (trip is not none) == (out + 30 + home < minutes_left)
  if trip is some(found) {
    expect found.times.minutes_out == out and found.times.minutes_home == home
    expect found.route_out[0] == origin.name and found.follows(roads, site.name, base.name)
  }
}
