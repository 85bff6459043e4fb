// What a trip has to remember of the roads and the cutoff before they change.
//
// A trip expires as soon as its orders would say to turn back. Time alone never undoes that, and
// nor does closing a road, so it's only saved just before a change that could.
import ./routes { RoadMap, Routes }
import ./state { Assignment, State }

fn expire_if_over(edit state: State, map: Frozen<RoadMap>, site: Str, now: Moment) {
  is_over = state.assignments.read(site, held => {
    if held.is_expired { return false }
    crew = state.crews.get(held.crew) else panic("a crew that's out can't be deleted")
    minutes_home = Routes(map, :home, crew.base).minutes(site) else return true
    held.schedule(state.roads, crew.cutoff, minutes_home, now) is none
  })

  // The crew still holds the site, in case it's there.
  if is_over == some(true) {
    _ = state.assignments.update(site, held => { held.is_expired = true })
  }
}

// Saves the expiry of this crew's trip, if it has one that's over.
pub fn note_expiry(edit state: State, crew_name: Str, now: Moment) {
  crew = state.crews.get(crew_name) else return
  (site, _) = state.assignment_of(crew_name) else return
  expire_if_over(edit state, Frozen.of(RoadMap(state.roads, [crew.base])), site, now)
}

// The same, for every crew.
pub fn note_expiries(edit state: State, now: Moment) {
  sites = state.assignments.all().keys()
  if sites.is_empty() { return }

  // Making the map takes far longer than searching it, so the crews share one.
  crews = state.crews.all().values()
  map = Frozen.of(RoadMap(state.roads, crews.map(crew => crew.base[..])))
  for site in sites { expire_if_over(edit state, map, site, now) }
}

// Saves the times that are allowed on each route out, before any of its roads can get quicker.
pub fn note_longest_legs(edit state: State) {
  for site in state.assignments.all().keys() {
    changed = state.assignments.read(site, held => {
      if held.is_expired or held.has_answered() { return none }
      legs = held.legs_out(state.roads) else return none
      if legs == held.longest_legs { none } else { Assignment { ..held, longest_legs: legs } }
    })

    if changed is some(some(held)) { state.assignments.put(site, held) }
  }
}
