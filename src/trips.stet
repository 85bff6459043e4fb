// What a trip has to remember of the roads and the cutoff before they change.
//
// A trip expires as soon as its orders would say to turn back. Time alone never undoes that, and
// nor does closing a road, so it's only saved just before a change that could.
import ./routes { RoadMap, Routes, is_drive }
import ./state { Assignment, Crew, State }
import ./travel { Roads }

// The site's row, with its expiry saved if its trip no longer fits.
pub spec fn noted(state: State, site: Str, now: Moment) -> Assignment? {
  Assignment { ..try state.assignments.row(site), is_expired: not state.is_working(site, now) }
}

// Every crew's base is on it.
fn map_for(state: State) -> Frozen<RoadMap> {
  claim identical(result.roads, state.roads)

  crews = state.crews.all().values()
  Frozen.of(RoadMap(state.roads, crews.map(crew => crew.base[..])))
}

fn fits(state: State, map: Frozen<RoadMap>, site: Str, held: Assignment, now: Moment) -> Bool {
  proved require identical(map.roads, state.roads)
  claim state.crews.row(held.crew) is some(crew)
    and result == held.fits(state.roads, site, crew, now)

  crew = state.crews.get(held.crew) else panic("a crew that's out can't be deleted")
  homeward = Routes(map, :home, crew.base)
  prove every home: List<Text>, minutes: u32 {
    if is_drive(state.roads, home, site, crew.base, minutes) {
      homeward.minutes(site) is some(least) and least <= minutes
    }
  } by {
    routes.no_drive_is_quicker(homeward, home, site, minutes)
  }

  // The route is only needed to prove that some drive really takes this long.
  (some(_), some(minutes_home)) = (homeward.route(site), homeward.minutes(site)) else return false
  held.schedule(state.roads, crew.cutoff, u32(minutes_home), now) is not none
}

fn expire_if_over(edit state: State, map: Frozen<RoadMap>, site: Str, now: Moment) {
  proved require identical(map.roads, state.roads)
  claim state.assignments.row(site) == noted(old state, site, now)
  claim state.assignments.differs_only_at((old state).assignments, site)

  is_over = state.assignments.read(
    site,
    held => not held.is_expired and not fits(state, map, site, held, now),
  )

  // The crew still holds the site, in case it's there.
  if is_over == some(true) {
    _ = state.assignments.update(site, held => { held.is_expired = true })
  }
}

// Saves the expiry of the trip to this site, if there's one that's over.
pub fn note_expiry(edit state: State, site: Str, now: Moment) {
  expire_if_over(edit state, map_for(state), site, now)
}

// The same, for every site.
pub fn note_expiries(edit state: State, now: Moment) {
  claim every site: Text { state.assignments.row(site) == noted(old state, site, now) }

  sites = state.assignments.all().keys()
  if sites.is_empty() { return }

  // Making the map takes far longer than searching it, so the crews share one.
  map = map_for(state)
  for done, site in sites {
    invariant every other: Text {
      state.assignments.row(other)
        == if sites[..done].has(other) {
          noted(old state, other, now)
        } else {
          (old state).assignments.row(other)
        }
    }

    expire_if_over(edit state, map, site, now)
  }
}

// Whether `saved` is the same row, but with its longest times up to date if its crew is on its way.
pub spec fn has_longest_legs(roads: Roads, row: Assignment?, saved: Assignment?) -> Bool {
  was = row else return saved is none
  saved is some(held)
    and held == Assignment { ..was, longest_legs: held.longest_legs }
    and (was.is_expired
      or was.has_answered()
      or not was.is_route_open(roads)
      or every i in 0..was.trip.route_out.size - 1 {
        (held.longest_legs.get(i) else 0) == was.leg(roads, i)
      })
}

// Saves the times that are allowed on each route out, before any of its roads can get quicker.
pub fn note_longest_legs(edit state: State) {
  claim every site: Text {
    has_longest_legs(state.roads, (old state).assignments.row(site), state.assignments.row(site))
  }

  sites = state.assignments.all().keys()
  for done, site in sites {
    invariant every other: Text {
      if sites[..done].has(other) {
        has_longest_legs(
          state.roads,
          (old state).assignments.row(other),
          state.assignments.row(other),
        )
      } else {
        state.assignments.row(other) == (old state).assignments.row(other)
      }
    }

    changed = state.assignments.read(site, held => {
      if held.is_expired or held.has_answered() { return none }
      legs = held.legs_out(state.roads) else return none
      if legs == held.longest_legs { none } else { Assignment { ..held, longest_legs: legs } }
    })

    if changed is some(some(held)) { state.assignments.put(site, held) }
  }
}
