// Sending crews to sites.
import error
import ./coverage { Candidate, Coverage, count_in_range, is_in_range, total_gap }
import ./state { Assignment, Crew, State }
import ./travel { Planner, Shift }

pub fn planner_for(state: State, crew: Crew, origin: Str, departs: Moment) -> Planner {
  claim identical(result.roads(), state.roads)
  claim result.shift == Shift { origin, departs, base: crew.base, cutoff: crew.cutoff }

  Planner(state.roads, Shift { origin, departs, base: crew.base, cutoff: crew.cutoff })
}

// Whether the crew could work at this site, as this candidate.
spec fn is_in_reach(state: State, planner: Planner, candidate: Candidate) -> Bool {
  state.sites.row(candidate.name) is some(site)
    and site.status is :open
    and site.position == candidate.position
    and state.assignments.row(candidate.name) is none
    and planner.timetable(candidate.name, u32(site.work_minutes))?.minutes_out
      == some(candidate.minutes_out)
}

// Whether the crew could be sent there.
spec fn is_on_offer(state: State, planner: Planner, candidate: Candidate) -> Bool {
  is_in_reach(state, planner, candidate) and any epicenter in state.epicenters() {
    is_in_range(epicenter, candidate.position, state.range_km)
  }
}

// The open sites that nobody holds, and that leave time to get home, in order of their names.
fn candidates(state: State, planner: Planner) -> List<Candidate> {
  claim every candidate: Candidate {
    result.has(candidate) == is_in_reach(state, planner, candidate)
  }

  claim every i in 0..result.size {
    every j in 0..i { result[j].name < result[i].name }
  }

  state.sites.all().to_list().filter_map(((name, site)) => {
    if site.status is not :open or state.assignments.has(name) { return none }
    times = try planner.timetable(name, u32(site.work_minutes))
    Candidate { name, position: site.position, minutes_out: times.minutes_out }
  })
}

// Expects the other crews to succeed, so that two of them don't set out to close the same gap.
fn expected_coverage(state: State) -> Coverage {
  claim result.epicenters == state.epicenters() and result.range_km == state.range_km
  claim every position in result.stations {
    (any (name, site) in state.sites.entries() {
      site.position == position
        and (site.status is :installed(_) or state.assignments.row(name) is not none)
    })
      or any (_, station) in state.permanent.entries() {
        station.position == position and station.answers.all_pass()
      }
  }

  claim every (name, site) in state.sites.entries() {
    if site.status is :installed(_) or state.assignments.row(name) is not none {
      result.stations.has(site.position)
    }
  }

  claim every (_, station) in state.permanent.entries() {
    if station.answers.all_pass() { result.stations.has(station.position) }
  }

  held = state.assignments.all().keys().map(name => state.held_site(name).position)
  Coverage(state.epicenters(), state.stations() + held, state.range_km)
}

// The order of preference in NOTES.md. Lower is better.
spec fn is_preferred(coverage: Coverage, chosen: Candidate, other: Candidate) -> Bool {
  gap = total_gap(coverage.epicenters, coverage.stations + [chosen.position], coverage.range_km)
  other_gap =
    total_gap(coverage.epicenters, coverage.stations + [other.position], coverage.range_km)
  near = count_in_range(coverage.epicenters, chosen.position, coverage.range_km)
  other_near = count_in_range(coverage.epicenters, other.position, coverage.range_km)
  gap < other_gap
    or (gap == other_gap and near > other_near)
    or (gap == other_gap
      and near == other_near
      and (coverage.rank(chosen).unevenness, chosen.minutes_out, chosen.name)
        <= (coverage.rank(other).unevenness, other.minutes_out, other.name))
}

fn best_site(state: State, planner: Planner) -> Candidate? {
  claim if result is some(chosen) { is_on_offer(state, planner, chosen) }
  claim every other: Candidate {
    if is_on_offer(state, planner, other) {
      result is some(chosen) and is_preferred(expected_coverage(state), chosen, other)
    }
  }

  epicenters = state.epicenters()
  offered = candidates(state, planner).filter(candidate => {
    epicenters.any(epicenter => is_in_range(epicenter, candidate.position, state.range_km))
  })

  prove every candidate: Candidate {
    offered.has(candidate) == is_on_offer(state, planner, candidate)
  }

  prove every i in 0..offered.size {
    every j in 0..i { offered[j].name < offered[i].name }
  }

  coverage = expected_coverage(state)
  chosen = try coverage.best(offered)
  prove every other in offered { is_preferred(coverage, chosen, other) }

  chosen
}

// No road leads from a mistyped place, so its crew would be sent home for nothing.
pub fn check_place(state: State, crew: Crew, place: Str) {
  if not state.knows_place(crew, place) {
    fail error.bad_request(
      "That place isn't a site, the crew's base or an end of a recorded road.",
      code: "unknown_place",
    )
  }
}

pub type Idle = no_aftershocks | no_site_in_reach | no_site_in_range | trip_expired

// Gives the crew the best site that it can reach from `origin`, or returns why there's none.
pub fn assign(edit state: State, crew_name: Str, origin: Str, now: Moment) -> Idle? {
  claim fails
    == ((old state).crews.row(crew_name) is not some(crew)
      or not (old state).knows_place(crew, origin)
      or (old state).assignment_of(crew_name) is not none)
  claim if succeeds and (old state).crews.row(crew_name) is some(crew) {
    if (old state).cluster().is_empty() {
      result == some(:no_aftershocks)
    } else if best_site(old state, planner_for(old state, crew, origin, now)) is some(best) {
      result is none and state.assignments.row(best.name)?.crew == some(crew_name)
    } else if candidates(old state, planner_for(old state, crew, origin, now)).is_empty() {
      result == some(:no_site_in_reach)
    } else {
      result == some(:no_site_in_range)
    }
  }

  // A crew that holds a site isn't given another.
  claim every site: Text {
    fails or (old state).assignments.row(site)?.crew != some(crew_name)
  }

  crew = error.found(state.crews.get(crew_name))
  check_place(state, crew, origin)
  if state.assignment_of(crew_name) is not none {
    fail error.conflict("The crew has to finish or release its site first.", code: "has_site")
  }

  if state.aftershocks.size() == 0 { return :no_aftershocks }

  planner = planner_for(state, crew, origin, now)
  chosen = best_site(state, planner) else {
    return if candidates(state, planner).is_empty() { :no_site_in_reach } else { :no_site_in_range }
  }

  site = state.sites.get(chosen.name) else panic("a candidate is a site")
  trip = planner.trip(chosen.name, u32(site.work_minutes)) else panic("a candidate is in reach")
  state.assignments.insert(chosen.name, Assignment { crew: crew_name, trip })
  none
}
