// Sending crews to sites.
import error
import ./coverage { Candidate, Coverage }
import ./state { Assignment, Crew, State }
import ./travel { Planner, Shift }

pub fn planner_for(state: State, crew: Crew, origin: Str, departs: Moment) -> Planner {
  Planner(state.roads, Shift { origin, departs, base: crew.base, cutoff: crew.cutoff })
}

// The open sites that nobody holds, and that leave time to get home.
fn candidates(state: State, planner: Planner) -> List<Candidate> {
  state.sites.all().to_list().filter_map(((name, site)) => {
    if site.status is not :open or state.assignments.has(name) { return none }
    times = try planner.timetable(name, u32(site.work_minutes))
    Candidate { name, position: site.position, minutes_out: times.minutes_out }
  })
}

// Expects the other crews to succeed, so that two of them don't set out to close the same gap.
fn expected_coverage(state: State) -> Coverage {
  held = state.assignments.all().keys().map(name => state.held_site(name).position)
  Coverage(state.epicenters(), state.stations() + held)
}

pub type Idle = no_aftershocks | no_site_in_reach

// Gives the crew the best site that it can reach from `origin`, or returns why there's none.
pub fn assign(edit state: State, crew_name: Str, origin: Str, now: Moment) -> Idle? {
  crew = error.found(state.crews.get(crew_name))
  if state.assignment_of(crew_name) is not none {
    fail error.conflict("The crew has to finish or release its site first.", code: "has_site")
  }

  if state.aftershocks.size() == 0 { return :no_aftershocks }

  planner = planner_for(state, crew, origin, now)
  chosen = expected_coverage(state).best(candidates(state, planner)) else return :no_site_in_reach
  site = state.sites.get(chosen.name) else panic("a candidate is a site")
  trip = planner.trip(chosen.name, u32(site.work_minutes)) else panic("a candidate is in reach")
  state.assignments.insert(chosen.name, Assignment { crew: crew_name, trip })
  none
}
