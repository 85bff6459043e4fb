const center = Position(0.0, 0.0)
const north = Position(0.2, 0.0)
const east = Position(0.0, 0.2)
const south = Position(-0.2, 0.0)
const west = Position(0.0, -0.2)

// Returns the name of the best site.
fn choose(epicenters: [Position], stations: [Position], sites: [(Str, Position, u32)]) -> Text? {
  candidates =
    sites.map(((name, position, minutes_out)) => Candidate { name, position, minutes_out })
  Coverage(epicenters, stations, none).best(candidates)?.name
}

test "the site that closes the gap beats a nearer one" {
  expect choose([center], [south], [("east", east, 5), ("north", north, 200)]) == "north"
}

test "the first station closes no gap, so it goes to the nearest site" {
  expect choose([center], [], [("east", east, 50), ("north", north, 20)]) == "north"
}

test "splitting one of two equal gaps beats doubling a station" {
  sites: List<(Str, Position, u32)> = [("behind", Position(0.3, 0.0), 5), ("west", west, 50)]
  expect choose([center], [north, south], sites) == "west"
}

test "each aftershock has its own gap" {
  gaps = Coverage([center, Position(0.0, 0.4)], [north, east, south, west], none).gaps()
  expect gaps[0].width == 90_00
  expect gaps[1] == Gap { start: 296_57, width: 306_86 }
}

test "an aftershock is surrounded only if it's inside the network" {
  expect Coverage([center, Position(0.0, 0.4)], [north, east, south, west], none).summary()
    == Summary { aftershocks: 2, surrounded: 1, mean_gap: 198_43, worst_gap: 306_86 }
  expect Coverage([center], [north, east, south], none).summary()?.surrounded == 0
  expect Coverage([], [north], none).summary() is none
}

test "a station right above an aftershock closes no gap" {
  expect Coverage([center], [center, south], none).gaps() == [Gap { start: 180_00, width: 360_00 }]
}

type Step = Int where -3 <= it <= 3

fn grid(points: [(Step, Step)]) -> List<Position> {
  points.map(((y, x)) => Position { north: 35_000_000 + y * 100_000, east: x * 100_000 })
}

// Measures from every station to every other, with no sorting.
fn plain_total_gap(epicenters: [Position], stations: [Position]) -> Int {
  epicenters.sum(epicenter => {
    bearings = stations.filter_map(station => epicenter.bearing_to(station))
    clear_arcs = bearings.map(from => {
      bearings.filter(to => to != from).map(to => (to - from + 360_00) % 360_00).min() else 360_00
    })

    clear_arcs.max() else 360_00
  })
}

test "no other site would leave narrower gaps" (
  shocks: List<(Step, Step)>,
  built: List<(Step, Step)>,
  offered: List<(Step, Step)>,
) {
  (epicenters, stations) = (grid(shocks.first_items(5)), grid(built.first_items(8)))
  candidates = grid(offered).map(position => Candidate { name: "", position, minutes_out: 0 })
  chosen = Coverage(epicenters, stations, none).best(candidates)
  expect chosen.map(it => plain_total_gap(epicenters, stations + [it.position]))
    == candidates.map(it => plain_total_gap(epicenters, stations + [it.position])).min()
}

test "the spread of stations counts around every aftershock" {
  // With the new site, the first has gaps of 90, 90 and 180 degrees. The second is right under a
  // station, and has two gaps of 45 and 315.
  coverage = Coverage([center, east], [north, east], none)
  rank = coverage.rank(Candidate { name: "", position: west, minutes_out: 0 })
  expect rank.total_gap == 180_00 + 315_00
  expect rank.unevenness == [90_00, 90_00, 180_00, 45_00, 315_00].sum(gap => gap * gap)
}

test "the summaries of a run of changes are those of each network in turn" (
  shocks: List<(Step, Step)>,
  built: List<(Step, Step)>,
  changed: List<((Step, Step), Bool)>,
) {
  (epicenters, staying) = (grid(shocks.first_items(5)), grid(built.first_items(3)))
  range_km: RangeKm? = if each(false, true) { 30 } else { none }
  changes = changed.map(((point, is_gain)) => Change { position: grid([point])[0], is_gain })
  expect Coverage(epicenters, staying, range_km).summaries(changes)
    == List.filled_by(changes.size + 1, done => {
      counting =
        changes[..done].filter(it => it.is_gain) + changes[done..].filter(it => not it.is_gain)
      Coverage(epicenters, staying + counting.map(it => it.position), range_km).summary()
    })
}

test "a station counts only for the aftershocks that have it in range" {
  // North and south are 22 km from the center, and 50 km from the other aftershock.
  gaps = Coverage([center, Position(0.0, 0.4)], [north, south, east], 30).gaps()
  expect gaps == [Gap { start: 180_00, width: 180_00 }, Gap { start: 270_00, width: 360_00 }]
}

test "a site that's out of an aftershock's range does nothing for its gap or its spread" {
  coverage = Coverage([center], [north, east], 30)
  rank = coverage.rank(Candidate { name: "", position: Position(-0.3, 0.0), minutes_out: 0 })
  expect rank.total_gap == 270_00 and rank.unevenness == 90_00 * 90_00 + 270_00 * 270_00
}

test "being in range of more aftershocks beats a better spread, but not a narrower gap" {
  // Only the site behind north is also in range of the second aftershock.
  epicenters = [center, Position(0.5, 0.0)]
  candidates = [
    Candidate { name: "west", position: west, minutes_out: 5 },
    Candidate { name: "behind", position: Position(0.25, 0.0), minutes_out: 50 },
  ]

  expect Coverage(epicenters, [north, south], 30).best(candidates)?.name == "behind"
  expect Coverage(epicenters, [north], 30).best(candidates)?.name == "west"
}
