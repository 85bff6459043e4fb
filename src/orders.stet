// What a crew is told to do.
import json { Json }
import ./checks { Answers, Check }
import ./dispatch { Idle }
import ./routes { driving_time, is_drive, leg_time }
import ./state { Assignment, Crew, State }
import ./travel { Planner, Trip }
import ./trips { Schedule }
import ./visits { Report, Verdict }

pub type Orders = install(Install) | turn_back(TurnBack) | go_home(GoHome)
pub Orders is Json { tag = :member("action") }

pub data Install {
  site: Text,
  latitude: F64,
  longitude: F64,
  round: Int,
  route_out: List<Text>,
  set_out_before: Moment?,  // none if there's no drive out
  arrives: Moment,
  work_ends: Moment,
  leave_before: Moment,
  way_home: WayHome,
  remedies: List<Remedy>,
  questions: List<Question>,
}

// The crew's trip has expired, is blocked or no longer fits. `way_home` starts at the site.
pub data TurnBack { site: Text, way_home: WayHome? }
pub data GoHome { reason: Idle, way_home: WayHome? }
pub data WayHome { route: List<Text>, minutes: Int }
pub data Remedy { check: Check, text: Text }
pub data Question { check: Check, text: Text, choices: List<Text> }

spec fn Install.sets_out(self, state: State, from: Str, departs: Moment) -> Bool {
  is_drive(
    state.roads,
    @route_out,
    from,
    @site,
    (@arrives.micros() - departs.micros()) / 60_000_000,
  )
}

// Whether the route out is open, and each of its roads is allowed the longest time that it has had.
spec fn Install.keeps_to(self, state: State, held: Assignment) -> Bool {
  (every i in 0..@route_out.size - 1 { leg_time(state.roads, @route_out, i) is not none })
    and @arrives == held.trip.times.departs + 1m * trips.minutes_out(held, state.roads)
}

spec fn WayHome.leads(self, state: State, from: Str, crew: Crew) -> Bool {
  is_drive(state.roads, @route, from, crew.base, @minutes)
}

spec fn Install.returns_in_time(self, state: State, crew: Crew) -> Bool {
  @way_home.leads(state, @site, crew) and @work_ends + 1m * @way_home.minutes < crew.cutoff
}

// Returns none if no recorded road leads to the base.
fn way_home(planner: Planner, from: Str) -> WayHome? {
  claim if result is some(way) {
    is_drive(planner.roads(), way.route, from, planner.shift.base, way.minutes)
      and u32.of(way.minutes) is not none
  }

  claim every route: List<Text>, minutes: u32 {
    if is_drive(planner.roads(), route, from, planner.shift.base, minutes) {
      result is some(way) and way.minutes <= minutes
    }
  }

  WayHome { minutes: try planner.minutes_home(from), route: try planner.route_home(from) }
}

// The orders of a crew that holds a site. The trip is timed again each time, since the roads or
// the cutoff may have changed, or the crew may be running late.
pub fn current(state: State, crew_name: Str, crew: Crew, now: Moment) -> Orders? {
  // They're for the site that the crew holds, and their routes and times are on today's roads.
  claim (result is none) == (state.assignment_of(crew_name) is none)
  claim if state.assignment_of(crew_name) is some((site, held)) {
    match result {
      some(:install(orders)) => orders.site == site
        and orders.round == held.round
        and orders.keeps_to(state, held)
        and orders.work_ends == orders.arrives + 1m * held.trip.times.work_minutes
        and orders.way_home.leads(state, site, crew)
      some(:turn_back(orders)) =>
        orders.site == site and (orders.way_home is not some(way) or way.leads(state, site, crew))
      else => false
    }
  }

  // Orders never count on driving that the crew wasn't told to do.
  claim if state.assignment_of(crew_name) is some((site, held))
      and result is some(:install(orders)) {
    orders.arrives >= held.trip.times.arrives()
      and if held.answers == (Answers {}) {
        orders.route_out == held.trip.route_out
      } else {
        orders.route_out == [site]
      }
  }

  // A crew is turned back exactly when its trip doesn't fit.
  claim if state.assignment_of(crew_name) is some((site, held)) {
    (result is some(:install(_))) == trips.fits(held, state.roads, site, crew, now)
  }

  // Only its way home can turn back a crew that has answered from its site.
  claim if state.assignment_of(crew_name) is some((_, held))
      and held.answers != (Answers {})
      and not held.is_expired
      and result is some(:turn_back(orders))
      and orders.way_home is some(way) {
    max(now, held.trip.times.work_ends()) + 1m * way.minutes >= crew.cutoff
  }

  // A trip that has just been given is ordered as it was planned.
  claim if state.assignment_of(crew_name) is some((site, held))
      and not held.is_expired
      and held.answers == (Answers {})
      and held.longest_legs.is_empty()
      and held.trip.times.departs == now
      and held.trip.times.ends_before(crew.cutoff)
      and held.trip.follows(state.roads, site, crew.base) {
    result is some(:install(orders)) and orders.arrives == held.trip.times.arrives()
  }

  // A crew that leaves its site when its orders say to is back before its cutoff.
  claim if result is some(:install(orders)) {
    now < orders.leave_before
      and orders.work_ends < orders.leave_before
      and orders.leave_before + 1m * orders.way_home.minutes <= crew.cutoff
      and orders.returns_in_time(state, crew)
  }

  // However long a crew waits, it's back in time if it sets out while its orders say that it may.
  claim every sets_out: Moment {
    if state.assignment_of(crew_name) is some((site, held))
        and result is some(:install(orders))
        and orders.route_out != [site]
        and (orders.set_out_before is not some(limit) or sets_out < limit) {
      drive = driving_time(state.roads, orders.route_out, 0, orders.route_out.size - 1)
      minutes = drive + held.trip.times.work_minutes + orders.way_home.minutes
      sets_out.micros() + 60_000_000 * minutes < crew.cutoff.micros()
    }
  }

  // It may wait for all the time that its trip has to spare.
  claim if state.assignment_of(crew_name) is some((site, held))
      and result is some(:install(orders)) {
    if orders.set_out_before is some(limit) {
      orders.route_out != [site]
        and limit - held.trip.times.departs
          == crew.cutoff - 1m * orders.way_home.minutes - orders.work_ends
    } else {
      orders.route_out == [site]
    }
  }

  (site, assignment) = try state.assignment_of(crew_name)
  given = assignment.trip
  route_out: List<Text> = if assignment.has_answered() { [site] } else { given.route_out }
  planner = dispatch.planner_for(state, crew, route_out[0], given.times.departs)
  home = way_home(planner, site)

  turn_back = Orders.turn_back(TurnBack { site, way_home: home })
  way = home else return turn_back
  Schedule { arrives, work_ends, leave_before } = trips.schedule(
    assignment,
    state.roads,
    crew.cutoff,
    u32(way.minutes),
    now,
  ) else return turn_back

  drive_and_work = work_ends - given.times.departs
  position = state.held_site(site).position
  :install(Install {
    site,
    latitude: position.latitude(),
    longitude: position.longitude(),
    round: assignment.round,
    route_out,
    set_out_before: if route_out == [site] { none } else { leave_before - drive_and_work },
    arrives,
    work_ends,
    leave_before,
    way_home: way,
    remedies: assignment.remedies.map(check => Remedy { check, text: checks.remedy(check) }),
    questions: assignment.answers.unanswered().map(check => {
      Question { check, text: checks.question(check), choices: checks.choices(check) }
    }),
  })
}

fn go_home(state: State, crew: Crew, origin: Str, now: Moment, reason: Idle) -> Orders {
  claim result is :go_home(orders)
    and (orders.way_home is not some(way) or way.leads(state, origin, crew))

  planner = dispatch.planner_for(state, crew, origin, now)
  :go_home(GoHome { reason, way_home: way_home(planner, origin) })
}

// Sends a crew on from `origin`, to a site or else home.
pub fn send_on(edit state: State, crew_name: Str, crew: Crew, origin: Str, now: Moment) -> Orders {
  claim if succeeds {
    match result {
      :install(orders) => orders.sets_out(state, origin, now)
        and orders.returns_in_time(state, crew)
        and state.sites.row(orders.site) is some(site)
        and orders.work_ends == orders.arrives + 1m * site.work_minutes
      :go_home(orders) => orders.way_home is not some(way) or way.leads(state, origin, crew)
      :turn_back(_) => state.crews.row(crew_name) != some(crew)
    }
  }

  if dispatch.assign(edit state, crew_name, origin, now) is some(reason) {
    return go_home(state, crew, origin, now, reason)
  }

  current(state, crew_name, crew, now) else panic("the crew was just given a site")
}

pub data Judged is Json { verdict: Verdict, poor: List<Check>, orders: Orders }

// Takes a report. A crew whose visit has ended is sent on at once, unless its trip has expired.
pub fn after_report(
  edit state: State,
  crew_name: Str,
  crew: Crew,
  sent: Report,
  now: Moment,
) -> Judged {
  // Whatever a crew is told next starts from where it is, and gets it back before its cutoff.
  claim if succeeds {
    place = sent.at else sent.site
    if result.verdict is :incomplete {
      place == sent.site
    } else {
      match result.orders {
        :install(orders) =>
          orders.sets_out(state, place, now) and orders.returns_in_time(state, crew)
        :go_home(orders) => orders.way_home is not some(way) or way.leads(state, place, crew)
        :turn_back(_) => state.crews.row(crew_name) != some(crew)
      }
    }
  }

  outcome = visits.report(edit state, crew_name, crew, sent, now)
  next = if outcome.verdict is :incomplete | :remedy {
    standing = current(state, crew_name, crew, now) else panic("the crew still holds its site")
    prove identical(state.roads, (old state).roads)
    prove if outcome.verdict is :remedy { state.assignment_of(crew_name)?.0 == some(sent.site) }
    standing
  } else if outcome.had_expired {
    go_home(state, crew, sent.place(), now, :trip_expired)
  } else {
    send_on(edit state, crew_name, crew, sent.place(), now)
  }

  Judged { verdict: outcome.verdict, poor: outcome.poor, orders: next }
}
