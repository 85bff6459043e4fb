// How well a set of stations surrounds a cluster, and which site would improve on that the most.
import ./compass { Angle, Bearing, Compass, Gap, full_circle }
import ./geo { Position }

pub type RangeKm = Int where 1 <= it <= 1000

// With no range, everything is in range.
pub fn is_in_range(epicenter: Position, station: Position, range_km: RangeKm?) -> Bool {
  range_km is not some(km) or epicenter.meters_to(station) <= 1000 * km
}

// A station that's out of range closes no gap. Nor does one that's right above the aftershock,
// since it lies in no direction.
fn useful_bearing(epicenter: Position, station: Position, range_km: RangeKm?) -> Bearing? {
  if is_in_range(epicenter, station, range_km) { epicenter.bearing_to(station) } else { none }
}

pub spec fn bearings_from(
  epicenter: Position,
  stations: [Position],
  range_km: RangeKm?,
) -> [Bearing] {
  stations.filter_map(station => useful_bearing(epicenter, station, range_km))
}

// An aftershock's widest gap, by its definition.
pub spec fn gap_at(epicenter: Position, stations: [Position], range_km: RangeKm?) -> Int {
  compass.widest_turn(bearings_from(epicenter, stations, range_km))
}

pub spec fn total_gap(epicenters: [Position], stations: [Position], range_km: RangeKm?) -> Int {
  epicenters.sum(epicenter => gap_at(epicenter, stations, range_km))
}

pub spec fn count_in_range(epicenters: [Position], site: Position, range_km: RangeKm?) -> Int {
  epicenters.count(epicenter => is_in_range(epicenter, site, range_km))
}

// No station beyond the range changes an aftershock's gap, and nor does the stations' order.
pub proof fn only_near_stations_count(
  epicenter: Position,
  one: [Position],
  other: [Position],
  range_km: RangeKm?,
) {
  require every station: Position {
    one.has(station) == other.has(station)
      or (range_km is some(km) and epicenter.meters_to(station) > km * 1000)
  }

  claim gap_at(epicenter, one, range_km) == gap_at(epicenter, other, range_km)

  compass.order_is_ignored(
    bearings_from(epicenter, one, range_km),
    bearings_from(epicenter, other, range_km),
  )
}

// The stations as they're seen from one aftershock.
type Viewpoint { epicenter: Position, compass: Compass }

spec fn Viewpoint.sees(self, stations: [Position], range_km: RangeKm?) -> Bool {
  every bearing: Bearing {
    @compass.bearings.has(bearing) == bearings_from(@epicenter, stations, range_km).has(bearing)
  }
}

fn Viewpoint.add(edit self, station: Position, range_km: RangeKm?) {
  claim @epicenter == old @epicenter
  claim every bearing: Bearing {
    @compass.bearings.has(bearing)
      == ((old @compass).bearings.has(bearing)
        or useful_bearing(@epicenter, station, range_km) == some(bearing))
  }

  if useful_bearing(@epicenter, station, range_km) is some(bearing) { @compass.add(bearing) }
}

fn Viewpoint.new(epicenter: Position, stations: [Position], range_km: RangeKm?) -> Viewpoint {
  claim result.epicenter == epicenter and result.sees(stations, range_km)

  var viewpoint = Viewpoint { epicenter, compass: Compass() }
  for done, station in stations {
    invariant viewpoint.epicenter == epicenter and viewpoint.sees(stations[..done], range_km)

    viewpoint.add(station, range_km)
  }

  viewpoint
}

// Each aftershock has its own gap, since a long cluster can be surrounded at its middle and open at
// its ends.
pub type Coverage {
  pub readonly epicenters: ProofOnly<List<Position>>,
  pub readonly stations: ProofOnly<List<Position>>,
  pub readonly range_km: RangeKm?,
  viewpoints: List<Viewpoint>,
}
  claim @viewpoints.size == @epicenters.size
  claim every i, viewpoint in @viewpoints {
    viewpoint.epicenter == @epicenters[i] and viewpoint.sees(@stations, @range_km)
  }

pub fn Coverage.new(epicenters: [Position], stations: [Position], range_km: RangeKm?) -> Coverage {
  claim result.epicenters == epicenters
    and result.stations == stations
    and result.range_km == range_km

  Coverage {
    epicenters: proof_only(epicenters),
    stations: proof_only(stations),
    range_km,
    viewpoints: epicenters.map(epicenter => Viewpoint(epicenter, stations, range_km)),
  }
}

fn Coverage.add(edit self, station: Position) {
  claim @epicenters == old @epicenters and @stations == old @stations + [station]
  claim @range_km == old @range_km

  for edit viewpoint in @viewpoints { viewpoint.add(station, @range_km) }
  @stations = proof_only(@stations + [station])
}

// The widest gap of each epicenter, in their order.
pub fn Coverage.gaps(self) -> List<Gap> {
  claim result.size == @epicenters.size
  claim every i, gap in result { gap.width == gap_at(@epicenters[i], @stations, @range_km) } by {
    compass.widest_gap_is_widest_turn(
      @viewpoints[i].compass,
      bearings_from(@epicenters[i], @stations, @range_km),
    )
  }

  // No station is inside a gap.
  claim every i, gap in result {
    every bearing in bearings_from(@epicenters[i], @stations, @range_km) {
      compass.turn(gap.start, bearing) >= gap.width
    }
  }

  // Nor is a station ever passed over while it's within the range, or there's none.
  claim every i, gap in result {
    every station in @stations {
      (@range_km is some(km) and @epicenters[i].meters_to(station) > km * 1000)
        or @epicenters[i].bearing_to(station) is not some(bearing)
        or compass.turn(gap.start, bearing) >= gap.width
    }
  }

  @viewpoints.map(it => it.compass.widest_gap())
}

// An aftershock is surrounded if its gap is under 180 degrees, which puts it inside the network.
pub data Summary { aftershocks: Int, surrounded: Int, mean_gap: Angle, worst_gap: Angle }

// Whether the figures are those of these stations' gaps. With no aftershocks, there are none.
pub spec fn sums_up(
  figures: Summary?,
  epicenters: [Position],
  stations: [Position],
  range_km: RangeKm?,
) -> Bool {
  summary = figures else return epicenters.size == 0
  total = total_gap(epicenters, stations, range_km)
  summary.aftershocks == epicenters.size
    and summary.surrounded == epicenters.count(it => gap_at(it, stations, range_km) < 180_00)
    and (every it in epicenters { gap_at(it, stations, range_km) <= summary.worst_gap })
    and (any it in epicenters { gap_at(it, stations, range_km) == summary.worst_gap })
    and 2 * (summary.mean_gap * summary.aftershocks - total).abs() <= summary.aftershocks
}

pub fn Coverage.summary(self) -> Summary? {
  claim (result is none) == @epicenters.is_empty()
  claim sums_up(result, @epicenters, @stations, @range_km)

  widths = @gaps().map<Angle>(gap => gap.width)
  worst_gap = try widths.max()
  Summary {
    aftershocks: widths.size,
    surrounded: widths.count(width => width < full_circle / 2),
    mean_gap: (widths.sum() + widths.size / 2) / widths.size,
    worst_gap,
  }
}

// A station that starts or stops counting.
pub data Change { position: Position, is_gain: Bool }

fn Coverage.plus(self, changes: [Change], is_gain: Bool) -> Coverage {
  claim result.epicenters == @epicenters and result.range_km == @range_km
  claim every position: Position {
    result.stations.has(position)
      == (@stations.has(position) or changes.has(Change { position, is_gain }))
  }

  var larger = copy self
  for change in changes {
    if change.is_gain == is_gain { larger.add(change.position) }
  }

  larger
}

// Whether `network` has our stations, those gained in the first `done` changes and those still to
// be lost.
spec fn Coverage.becomes(self, changes: [Change], done: Int, network: [Position]) -> Bool {
  every position: Position {
    network.has(position)
      == (@stations.has(position) or any i, change in changes {
        change.position == position and change.is_gain == (i < done)
      })
  }
}

proof fn same_summary(
  summary: Summary?,
  epicenters: [Position],
  one: [Position],
  other: [Position],
  range_km: RangeKm?,
) {
  require every station: Position { one.has(station) == other.has(station) }
  require sums_up(summary, epicenters, one, range_km)
  claim sums_up(summary, epicenters, other, range_km)

  prove every it in epicenters { gap_at(it, one, range_km) == gap_at(it, other, range_km) } by {
    only_near_stations_count(it, one, other, range_km)
  }
}

// The summaries before the first change and after each one, where `self` has just the stations that
// stay throughout. Working each out afresh would take seconds for 200 changes, so each half of them
// shares the stations that count all through that half.
pub fn Coverage.summaries(self, changes: [Change]) -> List<Summary?> {
  claim terminates
  claim result.size == changes.size + 1
  claim every done: Size, network: List<Position> {
    if done <= changes.size and @becomes(changes, done, network) {
      sums_up(result[done], @epicenters, network, @range_km)
    }
  }

  if changes.is_empty() {
    summary = @summary()
    prove every network: List<Position> {
      if @becomes(changes, 0, network) { sums_up(summary, @epicenters, network, @range_km) }
    } by {
      if @becomes(changes, 0, network) {
        same_summary(summary, @epicenters, @stations, network, @range_km)
      }
    }

    return [summary]
  }

  middle = changes.size / 2
  earlier = @plus(changes[middle..], is_gain: false)
  later = @plus(changes[..middle + 1], is_gain: true)

  // Each step of ours is the same network as a step of one of the halves.
  prove every done: Size, network: List<Position> {
    if done <= middle and @becomes(changes, done, network) {
      earlier.becomes(changes[..middle], done, network)
    }
  }

  prove every done: Size, network: List<Position> {
    if done > middle and @becomes(changes, done, network) {
      later.becomes(changes[middle + 1..], done - middle - 1, network)
    }
  }

  // allow(deep-input): each call has at most half of the changes
  earlier.summaries(changes[..middle]) + later.summaries(changes[middle + 1..])
}

// A site that a crew can visit and return from in time.
pub data Candidate { name: Text, position: Position, minutes_out: u32 }

// Lower is better, and each field only breaks ties in those before it. `out_of_range` counts the
// aftershocks that are too far from the site.
pub data Rank is Ordered { total_gap: Int, out_of_range: Int, unevenness: Int, minutes_out: u32 }

pub fn Coverage.rank(self, candidate: Candidate) -> Rank {
  claim result.total_gap == total_gap(@epicenters, @stations + [candidate.position], @range_km)
  claim result.out_of_range
    == @epicenters.size - count_in_range(@epicenters, candidate.position, @range_km)
  claim result.minutes_out == candidate.minutes_out

  spec stations = @stations + [candidate.position]
  var gaps = 0, unevenness = 0
  for done, viewpoint in @viewpoints {
    invariant gaps == total_gap(@epicenters[..done], stations, @range_km)

    var trial = copy viewpoint
    trial.add(candidate.position, @range_km)
    proof compass.widest_gap_is_widest_turn(
      trial.compass,
      bearings_from(trial.epicenter, stations, @range_km),
    )
    gaps += trial.compass.widest_gap().width
    unevenness += trial.compass.unevenness()
  }

  in_range = @viewpoints.count(it => is_in_range(it.epicenter, candidate.position, @range_km))
  Rank {
    total_gap: gaps,
    out_of_range: @viewpoints.size - in_range,
    unevenness,
    minutes_out: candidate.minutes_out,
  }
}

pub fn Coverage.best(self, candidates: [Candidate]) -> Candidate? {
  claim (result is none) == candidates.is_empty()
  claim if result is some(chosen) {
    candidates.has(chosen) and every other in candidates { @rank(chosen) <= @rank(other) }
  }

  // Of those that tie, it's the first.
  claim if result is some(chosen) {
    any at in 0..candidates.size {
      candidates[at] == chosen and every i in 0..at { @rank(chosen) < @rank(candidates[i]) }
    }
  }

  ranks = candidates.map(candidate => @rank(candidate))
  candidates[try ranks.find_min_by(rank => rank)]
}
