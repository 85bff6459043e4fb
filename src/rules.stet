// The rules that `State.rules` holds every change to, by subject. One with a `proved require` is
// also proved for every route. A change that breaks several is refused for the first.
import server/saved_state { Tx }
import ./access
import ./checks
import ./limits
import ./routes { leg_time }
import ./state { Assignment, Crew, State }
import ./trips

// Tests the work that a change gave out, along with its site's name and its crew. Another round is
// new work, even if its trip is the old one.
fn all_new_work(before: State, after: State, rule: fn(Str, Crew, Assignment) -> Bool) -> Bool {
  after.assignments.all_changes(before.assignments, (site, was, now) => {
    work = now else return true
    (was?.trip == some(work.trip) and was?.round == some(work.round))
      or (after.crews.get(work.crew) is some(crew) and rule(site, crew, work))
  })
}

pub inline fn for_new_work(before: State, after: State, edit tx: Tx) {
  in_time = all_new_work(before, after, (_, crew, work) => {
    work.trip.times.departs == tx.now and work.trip.times.ends_before(crew.cutoff)
  })

  kept_in_time = tx.keeps_rule("a trip ends before its crew's cutoff", in_time)
  proved require kept_in_time

  // A trip that allowed less would end in time only on paper.
  time_to_work = all_new_work(before, after, (name, _, work) => {
    allowed = Int(work.trip.times.work_minutes)
    if work.round == 1 {
      return after.sites.get(name) is some(site) and allowed == site.work_minutes
    }

    before.assignments.get(name)?.round == some(work.round - 1) and allowed == checks.remedy_minutes
  })

  kept_time_to_work = tx.keeps_rule("a trip allows the time that its work takes", time_to_work)
  proved require kept_time_to_work

  to_open_site = all_new_work(before, after, (name, _, work) => {
    work.round > 1 or after.sites.get(name)?.status is some(:open)
  })

  kept_to_open_site = tx.keeps_rule("a crew is only sent to an open site", to_open_site)
  proved require kept_to_open_site

  on_roads = all_new_work(before, after, (site, crew, work) => {
    work.trip.follows(after.roads, site, crew.base)
  })

  kept_on_roads = tx.keeps_rule("a trip's times are those of the recorded roads", on_roads)
  proved require kept_on_roads
}

pub inline fn for_expiry(before: State, after: State, edit tx: Tx) {
  // Otherwise, yesterday's trip would fit in today's cutoff.
  expires = after.crews.all_changes(before.crews, (name, was, now) => {
    (_, held) = after.assignment_of(name) else return true
    held.is_expired or now is none or was is not some(crew) or tx.now < crew.cutoff
  })

  kept_expires = tx.keeps_rule("a trip doesn't outlive a cutoff that has passed", expires)
  proved require kept_expires

  stays_expired = after.assignments.all_changes(before.assignments, (_, was, now) => {
    was?.is_expired != some(true) or now?.is_expired != some(false)
  })

  nothing_follows = all_new_work(before, after, (_, _, work) => {
    (_, held) = before.assignment_of(work.crew) else return true
    not held.is_expired
  })

  kept_expired =
    tx.keeps_rule("an expired trip leads to no more work", stays_expired and nothing_follows)
  proved require kept_expired
}

pub inline fn for_stations(before: State, after: State, edit tx: Tx) {
  // A station that was moved would count at a spot that nobody has checked.
  checked_there = after.sites.all_changes(before.sites, (name, was, now) => {
    site = now else return true
    site.status is not :installed(_)
      or (was?.position == some(site.position)
        and (was?.status == some(site.status) or before.assignments.has(name)))
  })

  kept_checked_there = tx.keeps_rule("a station is where its crew checked it", checked_there)
  proved require kept_checked_there

  stays_put = after.permanent.all_changes(before.permanent, (_, was, now) => {
    now is none or was?.is_counted() != some(true) or was?.position == now?.position
  })

  tx.guard_rule("a permanent station that counts isn't moved", stays_put)

  // The history gives a station of either kind by its name.
  sites_apart = after.sites.all_changes(before.sites, (name, _, now) => {
    now is none or not after.permanent.has(name)
  })

  permanent_apart = after.permanent.all_changes(before.permanent, (name, _, now) => {
    now is none or not after.sites.has(name)
  })

  tx.guard_rule(
    "a site and a permanent station don't share a name",
    sites_apart and permanent_apart,
  )
}

pub inline fn for_holds(before: State, after: State, edit tx: Tx) {
  one_crew = after.assignments.all_changes(before.assignments, (_, was, now) => {
    was is none or now is none or was?.crew == now?.crew
  })

  kept_one_crew = tx.keeps_rule("a site that one crew holds isn't given to another", one_crew)
  proved require kept_one_crew

  site_stays =
    after.sites.all_changes(before.sites, (name, _, _) => not after.assignments.has(name))
  tx.guard_rule("a held site stays as it is", site_stays, message: "A crew holds that site.")

  crew_stays = after.crews.all_changes(before.crews, (name, _, crew) => {
    crew is not none or after.assignment_of(name) is none
  })

  tx.guard_rule("a crew that's out stays", crew_stays, message: "That crew holds a site.")
}

pub inline fn for_sizes(after: State, edit tx: Tx) {
  few_sites = after.sites.size() <= limits.max_sites
  tx.guard_rule("few enough sites", few_sites, message: limits.too_many_sites)

  few_permanent = after.permanent.size() <= limits.max_permanent
  tx.guard_rule("few enough permanent stations", few_permanent, message: limits.too_many_permanent)

  few_roads = after.roads.size() <= limits.max_road_times
  tx.guard_rule("few enough roads", few_roads, message: limits.too_many_road_times)
}

pub inline fn for_access(before: State, after: State, edit tx: Tx) {
  // A new table won't compile until it's listed here.
  State { sites, permanent, range_km, roads, aftershocks, crews, assignments, history: _ } = after

  by_own_crew = assignments.all_changes(before.assignments, (_, was, now) => {
    crews.get(now?.crew else was?.crew else "") is some(crew) and access.speaks_for(tx, crew)
  })

  tx.guard_rule("only a crew's people or a coordinator speak for it", by_own_crew)

  // A crew's people change nothing but their assignment, and the status of the site that it's
  // for.
  is_fieldwork = roads.all_changes(before.roads, (_, _, _) => false)
    and aftershocks.all_changes(before.aftershocks, (_, _, _) => false)
    and crews.all_changes(before.crews, (_, _, _) => false)
    and sites.all_changes(before.sites, (name, was, now) => {
      before.assignments.has(name)
        and now is some(site)
        and was?.position == some(site.position)
        and was?.work_minutes == some(site.work_minutes)
    })

  by_coordinator = tx.role >= access.coordinator_role or is_fieldwork
  tx.guard_rule("only a coordinator enters sites, roads, aftershocks and crews", by_coordinator)

  is_untouched =
    permanent.all_changes(before.permanent, (_, _, _) => false) and range_km == before.range_km
  tx.guard_rule(
    "only a coordinator changes permanent stations or the range",
    tx.role >= access.coordinator_role or is_untouched,
  )
}

// The rest are proved, and never run.

// A trip that has been turned back stays turned back.
pub spec fn keeps_turned_back(before: State, after: State, now: Moment) -> Bool {
  every site: Text {
    if before.assignments.row(site) is some(was) and before.crews.row(was.crew) is not none {
      trips.has_orders_to_install(before, site, now)
        or not trips.has_orders_to_install(after, site, now)
    }
  }
}

// Nor is its crew sent on to another site.
pub spec fn sends_on_only_unexpired(before: State, after: State, now: Moment) -> Bool {
  every site: Text, left: Text {
    if after.assignments.row(site) is some(work)
        and before.assignments.row(site) is none
        and before.assignments.row(left)?.crew == some(work.crew) {
      trips.has_orders_to_install(before, left, now)
    }
  }
}

// A crew on its way out is allowed the longest time that each road has had.
pub spec fn keeps_longest_times(before: State, after: State, now: Moment) -> Bool {
  every site: Text {
    if before.assignments.row(site) is some(was)
        and after.assignments.row(site) is some(held)
        and held.trip.times.departs != now
        and not held.is_expired
        and not held.has_answered() {
      held.trip == was.trip and every i in 0..held.trip.route_out.size - 1 {
        if leg_time(after.roads, held.trip.route_out, i) is some(today) {
          trips.leg(held, after.roads, i) == max(trips.leg(was, before.roads, i), today)
        }
      }
    }
  }
}
