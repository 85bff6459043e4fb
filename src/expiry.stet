// A trip expires as soon as its orders would say to turn back. Time alone never undoes that, and
// nor does closing a road, so it's only saved just before a change that could.
import ./routes { RoadMap, Routes }
import ./state { State }

fn expire_if_over(edit state: State, map: Frozen<RoadMap>, site: Str, now: Moment) {
  is_over = state.assignments.read(site, held => {
    if held.is_expired { return false }
    crew = state.crews.get(held.crew) else panic("a crew that's out can't be deleted")
    minutes_home = Routes(map, :home, crew.base).minutes(site) else return true
    held.schedule(state.roads, crew.cutoff, minutes_home, now) is none
  })

  // The crew still holds the site, in case it's there.
  if is_over == some(true) {
    _ = state.assignments.update(site, held => { held.is_expired = true })
  }
}

// Saves the expiry of this crew's trip, if it has one that's over.
pub fn note_for(edit state: State, crew_name: Str, now: Moment) {
  crew = state.crews.get(crew_name) else return
  (site, _) = state.assignment_of(crew_name) else return
  expire_if_over(edit state, Frozen.of(RoadMap(state.roads, [crew.base])), site, now)
}

// The same, for every crew.
pub fn note_all(edit state: State, now: Moment) {
  sites = state.assignments.all().keys()
  if sites.is_empty() { return }

  // Making the map takes far longer than searching it, so the crews share one.
  crews = state.crews.all().values()
  map = Frozen.of(RoadMap(state.roads, crews.map(crew => crew.base[..])))
  for site in sites { expire_if_over(edit state, map, site, now) }
}
