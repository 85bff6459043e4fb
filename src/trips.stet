// A trip that's under way: its times by today's roads, and whether it has expired.
//
// A trip expires as soon as its orders would say to turn back. Time alone never undoes that, and
// nor does closing a road, so it's only saved by a change that could: new road times, a crew's new
// base or cutoff, or an answer. Until then `Assignment.is_expired` is out of date. So ask
// `has_expired`, or use the result of `note_expiry` or `note_expiries`.
import ./routes { RoadMap, Routes, driving_time, is_drive, leg_time }
import ./state { Assignment, Crew, State }
import ./travel { DriveMinutes, Roads }

// The drive out.

pub spec fn is_route_open(held: Assignment, roads: Roads) -> Bool {
  every i in 0..held.trip.route_out.size - 1 { leg_time(roads, held.trip.route_out, i) is not none }
}

// The longest time that this road of the route out has had, counting today's.
pub spec fn leg(held: Assignment, roads: Roads, i: Int) -> Int {
  max(leg_time(roads, held.trip.route_out, i) else 0, held.longest_legs.get(i) else 0)
}

pub spec fn minutes_out(held: Assignment, roads: Roads) -> Int {
  opaque

  claim result >= held.trip.times.minutes_out
  claim if not held.has_answered() {
    today = driving_time(roads, held.trip.route_out, 0, held.trip.route_out.size - 1)
    result >= today
      and if held.longest_legs.is_empty() { result == max(today, held.trip.times.minutes_out) }
  }

  if held.has_answered() { return held.trip.times.minutes_out }
  max(
    range_list(0, held.trip.route_out.size - 1).sum(i => leg(held, roads, i)),
    held.trip.times.minutes_out,
  )
}

// The minutes to allow for each road on the route out, or none if one has closed. The crew could be
// anywhere along it, so it can't take another route, or gain from a road that gets quicker.
fn legs_out(held: Assignment, roads: Roads) -> List<DriveMinutes>? {
  claim (result is not none) == is_route_open(held, roads)
  claim if result is some(legs) {
    legs.size == max(held.trip.route_out.size - 1, 0)
      and every i, minutes in legs { minutes == leg(held, roads, i) }
  }

  route = held.trip.route_out
  var legs = List<DriveMinutes>()
  for i in 0..route.size - 1 {
    today = try roads.get((route[i], route[i + 1]))
    legs.push(max(today, held.longest_legs.get(i) else today))
  }

  legs
}

// Whether `saved` is the same row, but with its longest times up to date if its crew is on its way.
pub spec fn has_longest_legs(roads: Roads, row: Assignment?, saved: Assignment?) -> Bool {
  was = row else return saved is none
  saved is some(held)
    and held == Assignment { ..was, longest_legs: held.longest_legs }
    and (was.is_expired
      or was.has_answered()
      or not is_route_open(was, roads)
      or every i in 0..was.trip.route_out.size - 1 {
        (held.longest_legs.get(i) else 0) == leg(was, roads, i)
      })
}

// Saves the times that are allowed on each route out, before any of its roads can get quicker.
pub fn note_longest_legs(edit state: State) {
  claim every site: Text {
    has_longest_legs(state.roads, (old state).assignments.row(site), state.assignments.row(site))
  }

  sites = state.assignments.all().keys()
  for done, site in sites {
    invariant every other: Text {
      if sites[..done].has(other) {
        has_longest_legs(
          state.roads,
          (old state).assignments.row(other),
          state.assignments.row(other),
        )
      } else {
        state.assignments.row(other) == (old state).assignments.row(other)
      }
    }

    changed = state.assignments.read(site, held => {
      if held.is_expired or held.has_answered() { return none }
      legs = legs_out(held, state.roads) else return none
      if legs == held.longest_legs { none } else { Assignment { ..held, longest_legs: legs } }
    })

    if changed is some(some(held)) { state.assignments.put(site, held) }
  }
}

// The whole trip.

// Whether the crew can get to its site, do the work, and be back in time by a drive this long.
pub spec fn has_time(
  held: Assignment,
  roads: Roads,
  cutoff: Moment,
  minutes_home: Int,
  now: Moment,
) -> Bool {
  minutes = minutes_out(held, roads) + held.trip.times.work_minutes
  leaves = max(now.micros(), held.trip.times.departs.micros() + 60_000_000 * minutes)
  not held.is_expired
    and (held.has_answered() or is_route_open(held, roads))
    and leaves + 60_000_000 * minutes_home < cutoff.micros()
}

pub data Schedule { arrives: Moment, work_ends: Moment, leave_before: Moment }

// The trip's times by today's roads, or none if the crew has to turn back.
pub fn schedule(
  held: Assignment,
  roads: Roads,
  cutoff: Moment,
  minutes_home: u32,
  now: Moment,
) -> Schedule? {
  claim (result is not none) == has_time(held, roads, cutoff, minutes_home, now)
  claim if result is some(times) {
    times.arrives == held.trip.times.departs + 1m * minutes_out(held, roads)
      and times.work_ends == times.arrives + 1m * held.trip.times.work_minutes
      and times.leave_before == cutoff - 1m * minutes_home
  }

  if held.is_expired { return none }
  driven = if held.has_answered() {
    0
  } else {
    (try legs_out(held, roads)).sum(minutes => Int(minutes))
  }

  arrives = max(held.trip.times.departs + 1m * driven, held.trip.times.arrives())
  work_ends = arrives + 1m * held.trip.times.work_minutes
  leave_before = cutoff - 1m * minutes_home
  if max(now, work_ends) >= leave_before { return none }
  Schedule { arrives, work_ends, leave_before }
}

// Expiry.

// Whether some way home leaves time for the trip. If not, its orders are to turn back.
pub spec fn fits(held: Assignment, roads: Roads, site: Str, crew: Crew, now: Moment) -> Bool {
  opaque

  claim if result {
    not held.is_expired
      and now < crew.cutoff
      and (held.has_answered() or is_route_open(held, roads))
  }

  any home: List<Text>, minutes: u32 {
    is_drive(roads, home, site, crew.base, minutes)
      and has_time(held, roads, crew.cutoff, minutes, now)
  }
}

// README.md promises that no wait brings a trip back, and that rests on this lemma, though nothing
// calls it. `State.rules` says the same of every request.
pub proof fn waiting_never_helps(
  held: Assignment,
  roads: Roads,
  site: Text,
  crew: Crew,
  now: Moment,
  later: Moment,
) {
  require now <= later
  claim if fits(held, roads, site, crew, later) { fits(held, roads, site, crew, now) }
}

// Whether a crew has orders to install at this site, though it may still be on its way. If it
// holds the site without them, its trip has expired.
pub spec fn has_orders_to_install(state: State, site: Str, now: Moment) -> Bool {
  state.assignments.row(site) is some(held)
    and state.crews.row(held.crew) is some(crew)
    and fits(held, state.roads, site, crew, now)
}

// The site's row, with its expiry saved if its trip no longer fits.
pub spec fn noted(state: State, site: Str, now: Moment) -> Assignment? {
  Assignment {
    ..try state.assignments.row(site),
    is_expired: not has_orders_to_install(state, site, now),
  }
}

// Every crew's base is on it.
fn map_for(state: State) -> Frozen<RoadMap> {
  claim identical(result.roads, state.roads)

  crews = state.crews.all().values()
  Frozen.of(RoadMap(state.roads, crews.map(crew => crew.base[..])))
}

fn has_run_out(
  state: State,
  map: Frozen<RoadMap>,
  site: Str,
  held: Assignment,
  now: Moment,
) -> Bool {
  proved require identical(map.roads, state.roads)
  claim state.crews.row(held.crew) is some(crew)
    and result != fits(held, state.roads, site, crew, now)

  crew = state.crews.get(held.crew) else panic("a crew that's out can't be deleted")
  homeward = Routes(map, :home, crew.base)
  prove every home: List<Text>, minutes: u32 {
    if is_drive(state.roads, home, site, crew.base, minutes) {
      homeward.minutes(site) is some(least) and least <= minutes
    }
  } by {
    routes.no_drive_is_quicker(homeward, home, site, minutes)
  }

  // The route is only needed to prove that some drive really takes this long.
  (some(_), some(minutes_home)) = (homeward.route(site), homeward.minutes(site)) else return true
  schedule(held, state.roads, crew.cutoff, u32(minutes_home), now) is none
}

// Whether the trip to this site is over by now, even if that hasn't been saved yet.
pub fn has_expired(state: State, site: Str, held: Assignment, now: Moment) -> Bool {
  proved require state.assignments.row(site) == some(held)
  claim result == not has_orders_to_install(state, site, now)

  held.is_expired or has_run_out(state, map_for(state), site, held, now)
}

// Returns the site's crew if it still has orders to install.
fn expire_if_over(edit state: State, map: Frozen<RoadMap>, site: Str, now: Moment) -> Text? {
  proved require identical(map.roads, state.roads)
  claim state.assignments.row(site) == noted(old state, site, now)
  claim state.assignments.differs_only_at((old state).assignments, site)
  claim result
    == if has_orders_to_install(old state, site, now) {
      (old state).assignments.row(site)?.crew
    } else {
      none
    }

  is_over = state.assignments.read(
    site,
    held => not held.is_expired and has_run_out(state, map, site, held, now),
  )

  // The crew still holds the site, in case it's there.
  if is_over == some(true) {
    _ = state.assignments.update(site, held => { held.is_expired = true })
  }

  try state.assignments.read(site, held => if held.is_expired { none } else { some(held.crew) })
}

// Saves the expiry of this crew's trip, if it's over. Returns whether it has orders to install.
pub fn note_expiry(edit state: State, crew: Str, now: Moment) -> Bool {
  (site, _) = state.assignment_of(crew) else return false
  expire_if_over(edit state, map_for(state), site, now) is not none
}

// The same, for every crew. Returns those that have orders to install.
pub fn note_expiries(edit state: State, now: Moment) -> Set<Text> {
  claim every site: Text { state.assignments.row(site) == noted(old state, site, now) }
  claim every crew: Text {
    result.has(crew) == any site: Text {
      (old state).assignments.row(site)?.crew == some(crew)
        and has_orders_to_install(old state, site, now)
    }
  }

  sites = state.assignments.all().keys()
  var with_orders = Set<Text>()
  if sites.is_empty() { return with_orders }

  // Making the map takes far longer than searching it, so the crews share one.
  map = map_for(state)
  for done, site in sites {
    invariant every other: Text {
      state.assignments.row(other)
        == if sites[..done].has(other) {
          noted(old state, other, now)
        } else {
          (old state).assignments.row(other)
        }
    }

    invariant every crew: Text {
      with_orders.has(crew) == any other in sites[..done] {
        (old state).assignments.row(other)?.crew == some(crew)
          and has_orders_to_install(old state, other, now)
      }
    }

    if expire_if_over(edit state, map, site, now) is some(crew) { with_orders.add(crew) }
  }

  with_orders
}
