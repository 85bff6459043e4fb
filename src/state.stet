// The stored data, and the rules that every change to it has to pass.
import json { Json }
import server/saved_state { Tx }
import server/store
import ./access
import ./checks { Answers, Check, Round }
import ./coverage { Coverage, RangeKm, Summary }
import ./geo { Position }
import ./history
import ./routes { leg_time }
import ./travel { DriveMinutes, Roads, Trip }
import ./trips

// How long a crew needs at a site, from parking to finishing its first checks.
pub type WorkMinutes = Int where 30 <= it <= 1440

// How a crew left a site.
pub data Visit is Json { crew: Text, time: Moment, answers: Answers }
pub data Station { visit: Visit } where visit.answers.all_pass()
pub type Status = open | installed(Station) | rejected(Visit)

pub data Site { position: Position, work_minutes: WorkMinutes, status: Status = :open }

pub data SiteIndexes { position: store.Index<(Int, Int)> }

pub SiteIndexes is store.Indexes<Text, Site> {
  // If one spot could have two names, two crews could be sent to it.
  fn add_keys(edit self, _name: Text, site: Site) {
    @position.add_unique((site.position.north, site.position.east))
  }
}

// A station that someone else runs, with their latest answers to the checks.
pub data PermanentStation {
  position: Position,
  answers: Answers,
  order: Int = 0,  // its place in the request that last sent it, which the history follows
}

pub const max_permanent = 200

pub fn PermanentStation.is_counted(self) -> Bool { @answers.all_pass() }

pub data Aftershock { time: Moment, position: Position }
pub data AftershockIndexes { time: store.Index<Moment> }

pub AftershockIndexes is store.Indexes<Text, Aftershock> {
  fn add_keys(edit self, _id: Text, shock: Aftershock) { @time.add(shock.time) }
}

// The crew has to be back at `base`, a place on the roads, before `cutoff`.
pub data Crew { base: Text, cutoff: Moment, member_ids: List<Text> }

// A crew's hold on a site. The key is the site's name, so a site has room for only one.
pub data Assignment {
  crew: Text,
  trip: Trip,
  round: Round = 1,
  remedies: List<Check> = [],     // what this round has to mend
  answers: Answers = Answers {},  // this round's, so far

  // The crew has been turned back, so it could be anywhere. A trip may be over before this is
  // saved, so call a function in trips.stet before relying on it.
  is_expired: Bool = false,

  // The longest time that each road on the route out has had, up to the last change of road times.
  // It's empty before the first.
  longest_legs: List<DriveMinutes> = [],
}

// A crew that has answered is at its site, so it has no more roads to drive on its way out.
pub fn Assignment.has_answered(self) -> Bool { @answers != (Answers {}) }

pub data AssignmentIndexes { crew: store.Index<Text> }

pub AssignmentIndexes is store.Indexes<Text, Assignment> {
  fn add_keys(edit self, _site: Text, assignment: Assignment) { @crew.add_unique(assignment.crew) }
}

pub type Event = installed | retired

// Both summaries are for the cluster and the range as they were then, so that they differ only by
// this station.
pub data Milestone {
  time: Moment,
  site: Text,
  event: Event,
  stations: Int,
  before: Summary?,
  after: Summary?,
  is_permanent: Bool = false,
  range_km: RangeKm? = none,
}

pub type State {
  pub sites: store.Table<Text, Site, store.InMemory, SiteIndexes> = store.Table(),
  pub permanent: store.Table<Text, PermanentStation> = store.Table(),
  pub range_km: RangeKm? = none,
  pub roads: Roads = store.Table(),
  pub aftershocks: store.Table<Text, Aftershock, store.InMemory, AftershockIndexes> = store.Table(),
  pub crews: store.Table<Text, Crew> = store.Table(),
  pub assignments: store.Table<Text, Assignment, store.InMemory, AssignmentIndexes> = store.Table(),
  pub readonly history: store.Table<Text, Milestone> = store.Table(),
}

pub State is store.Tables

pub const database = saved_state.Database<State>.new()

const cluster_window = 72h
const cluster_size = 200

// The aftershocks to surround, newest first. The window ends at the newest one and not at the
// present, so that crews still have a target when the catalog falls behind.
pub fn State.cluster(self) -> List<(Text, Aftershock)> {
  claim result.size <= 200 and result.is_empty() == (@aftershocks.size() == 0)
  claim every i, (id, shock) in result {
    @aftershocks.row(id) == some(shock)
      and result[0].1.time - shock.time <= 72h
      and every j in 0..i { result[j].1.time >= shock.time }
  }

  // An aftershock is only left out if it's too old, or the cluster is full of later ones.
  claim every (id, shock) in @aftershocks.entries() {
    result.has((id, shock))
      or (result.size > 0 and result[0].1.time - shock.time > 72h)
      or (result.size == 200 and result[199].1.time >= shock.time)
  }

  latest = @aftershocks.all_by(it => it.time).reversed().limit(cluster_size).to_list()
  prove every i in 0..latest.size {
    every j in 0..i { latest[j].1.time >= latest[i].1.time }
  }

  prove every (id, shock) in @aftershocks.entries() {
    latest.has((id, shock)) or latest.size == 200
  }

  prove every (id, shock) in @aftershocks.entries() {
    latest.has((id, shock)) or (latest.size == 200 and latest[199].1.time >= shock.time)
  }

  (_, newest) = latest.first() else return []
  prove if latest.size == 200 and newest.time - latest[199].1.time <= 72h {
    every (_, shock) in latest { newest.time - shock.time <= 72h }
  }

  latest.filter(((_, shock)) => newest.time - shock.time <= cluster_window)
}

pub fn State.epicenters(self) -> List<Position> {
  claim result.size == @cluster().size
  claim every i, (_, shock) in @cluster() { result[i] == shock.position }

  @cluster().map(((_, shock)) => shock.position)
}

// The positions that count toward coverage.
pub fn State.stations(self) -> List<Position> {
  claim every position in result {
    (any site in @sites.all().values() {
      site.position == position
        and site.status is :installed(station)
        and station.visit.answers.all_pass()
    })
      or any station in @permanent.all().values() {
        station.position == position and station.answers.all_pass()
      }
  }

  claim every site in @sites.all().values() {
    if site.status is :installed(_) { result.has(site.position) }
  }

  claim every station in @permanent.all().values() {
    if station.answers.all_pass() { result.has(station.position) }
  }

  installed = @sites.all().values().filter(site => site.status is :installed(_))
  counted = @permanent.all().values().filter(station => station.is_counted())
  installed.map(site => site.position) + counted.map(station => station.position)
}

pub fn State.coverage(self) -> Coverage {
  claim result.epicenters == @epicenters() and result.stations == @stations()
  claim result.range_km == @range_km

  Coverage(@epicenters(), @stations(), @range_km)
}

// Returns the site's name too.
pub fn State.assignment_of(self, crew: Str) -> (Text, Assignment)? {
  @assignments.find(it => it.crew, crew)
}

// Whether the crew could be there: it's a site, its base or an end of a recorded road.
pub fn State.knows_place(self, crew: Crew, place: Str) -> Bool {
  @sites.has(place)
    or place == crew.base
    or @roads.all().keys().any(((from, to)) => from == place or to == place)
}

pub fn State.held_site(self, name: Str) -> Site {
  @sites.get(name) else panic("a held site can't be deleted")
}

// Tests the work that a change gave out, along with its site's name and its crew. Another round is
// new work, even if its trip is the old one.
fn State.all_new_work(self, before: State, rule: fn(Str, Crew, Assignment) -> Bool) -> Bool {
  @assignments.all_changes(before.assignments, (site, was, now) => {
    work = now else return true
    (was?.trip == some(work.trip) and was?.round == some(work.round))
      or (@crews.get(work.crew) is some(crew) and rule(site, crew, work))
  })
}

pub State is saved_state.Stored {
  keeps_members = true

  // Notes each station that's gained or lost, whichever route did it.
  fn add_to_change(before: State, edit after: State, edit tx: Tx) {
    milestones = history.milestones(before, after, tx.now)
    for milestone in milestones { after.history.insert(tx.new_id(), milestone) }
  }

  fn rules(before: State, after: State, edit tx: Tx) {
    // A new table won't compile until it's listed here.
    State { sites, permanent, range_km, roads, aftershocks, crews, assignments, history: _ } = after

    one_crew = assignments.all_changes(before.assignments, (_, was, now) => {
      was is none or now is none or was?.crew == now?.crew
    })

    kept_one_crew = tx.keeps_rule("a site that one crew holds isn't given to another", one_crew)
    proved require kept_one_crew

    in_time = after.all_new_work(before, (_, crew, work) => {
      work.trip.times.departs == tx.now and work.trip.times.ends_before(crew.cutoff)
    })

    kept_in_time = tx.keeps_rule("a trip ends before its crew's cutoff", in_time)
    proved require kept_in_time

    // A trip that allowed less would end in time only on paper.
    time_to_work = after.all_new_work(before, (name, _, work) => {
      allowed = Int(work.trip.times.work_minutes)
      if work.round == 1 {
        return sites.get(name) is some(site) and allowed == site.work_minutes
      }

      before.assignments.get(name)?.round == some(work.round - 1)
        and allowed == checks.remedy_minutes
    })

    kept_time_to_work = tx.keeps_rule("a trip allows the time that its work takes", time_to_work)
    proved require kept_time_to_work

    to_open_site = after.all_new_work(before, (name, _, work) => {
      work.round > 1 or sites.get(name)?.status is some(:open)
    })

    kept_to_open_site = tx.keeps_rule("a crew is only sent to an open site", to_open_site)
    proved require kept_to_open_site

    on_roads =
      after.all_new_work(before, (site, crew, work) => work.trip.follows(roads, site, crew.base))
    kept_on_roads = tx.keeps_rule("a trip's times are those of the recorded roads", on_roads)
    proved require kept_on_roads

    // Otherwise, yesterday's trip would fit in today's cutoff.
    expires = crews.all_changes(before.crews, (name, was, now) => {
      (_, held) = after.assignment_of(name) else return true
      held.is_expired or now is none or was is not some(crew) or tx.now < crew.cutoff
    })

    kept_expires = tx.keeps_rule("a trip doesn't outlive a cutoff that has passed", expires)
    proved require kept_expires

    stays_expired = assignments.all_changes(before.assignments, (_, was, now) => {
      was?.is_expired != some(true) or now?.is_expired != some(false)
    })

    nothing_follows = after.all_new_work(before, (_, _, work) => {
      (_, held) = before.assignment_of(work.crew) else return true
      not held.is_expired
    })

    kept_expired =
      tx.keeps_rule("an expired trip leads to no more work", stays_expired and nothing_follows)
    proved require kept_expired

    // These would have to time every trip again, so they're proved and never run.
    if not tx.skips_proof {
      // A trip that has been turned back stays turned back.
      proved require every site: Text {
        if before.assignments.row(site) is some(was) and before.crews.row(was.crew) is not none {
          trips.has_orders_to_install(before, site, tx.now)
            or not trips.has_orders_to_install(after, site, tx.now)
        }
      }

      // Nor is its crew sent on to another site.
      proved require every site: Text, left: Text {
        if assignments.row(site) is some(work)
            and before.assignments.row(site) is none
            and before.assignments.row(left)?.crew == some(work.crew) {
          trips.has_orders_to_install(before, left, tx.now)
        }
      }

      // A crew on its way out is allowed the longest time that each road has had.
      proved require every site: Text {
        if before.assignments.row(site) is some(was)
            and assignments.row(site) is some(held)
            and held.trip.times.departs != tx.now
            and not held.is_expired
            and not held.has_answered() {
          held.trip == was.trip and every i in 0..held.trip.route_out.size - 1 {
            if leg_time(roads, held.trip.route_out, i) is some(today) {
              trips.leg(held, roads, i) == max(trips.leg(was, before.roads, i), today)
            }
          }
        }
      }
    }

    // A station that was moved would count at a spot that nobody has checked.
    checked_there = sites.all_changes(before.sites, (name, was, now) => {
      site = now else return true
      site.status is not :installed(_)
        or (was?.position == some(site.position)
          and (was?.status == some(site.status) or before.assignments.has(name)))
    })

    kept_checked_there = tx.keeps_rule("a station is where its crew checked it", checked_there)
    proved require kept_checked_there

    stays_put = permanent.all_changes(before.permanent, (_, was, now) => {
      now is none or was?.is_counted() != some(true) or was?.position == now?.position
    })

    tx.guard_rule("a permanent station that counts isn't moved", stays_put)

    // The history gives a station of either kind by its name.
    names_apart = sites.all_changes(
      before.sites,
      (name, _, now) => now is none or not permanent.has(name),
    )
      and permanent.all_changes(
        before.permanent,
        (name, _, now) => now is none or not sites.has(name),
      )
    tx.guard_rule("a site and a permanent station don't share a name", names_apart)

    site_stays = sites.all_changes(before.sites, (name, _, _) => not assignments.has(name))
    tx.guard_rule("a held site stays as it is", site_stays, message: "A crew holds that site.")

    crew_stays = crews.all_changes(before.crews, (name, _, crew) => {
      crew is not none or after.assignment_of(name) is none
    })

    tx.guard_rule("a crew that's out stays", crew_stays, message: "That crew holds a site.")

    by_own_crew = assignments.all_changes(before.assignments, (_, was, now) => {
      crews.get(now?.crew else was?.crew else "") is some(crew) and access.speaks_for(tx, crew)
    })

    tx.guard_rule("only a crew's people or a coordinator speak for it", by_own_crew)

    // These keep the choice of a site quick enough to make inside one change.
    tx.guard_rule("few enough sites", sites.size() <= 500, message: "The limit is 500 sites.")
    tx.guard_rule(
      "few enough permanent stations",
      permanent.size() <= max_permanent,
      message: "The limit is 200 permanent stations.",
    )

    tx.guard_rule(
      "few enough roads",
      roads.size() <= 10_000,
      message: "The limit is 10,000 road times, counting each direction.",
    )

    // A crew's people change nothing but their assignment, and the status of the site that it's
    // for.
    is_fieldwork = roads.all_changes(before.roads, (_, _, _) => false)
      and aftershocks.all_changes(before.aftershocks, (_, _, _) => false)
      and crews.all_changes(before.crews, (_, _, _) => false)
      and sites.all_changes(before.sites, (name, was, now) => {
        before.assignments.has(name)
          and now is some(site)
          and was?.position == some(site.position)
          and was?.work_minutes == some(site.work_minutes)
      })

    by_coordinator = tx.role >= access.coordinator_role or is_fieldwork
    tx.guard_rule("only a coordinator enters sites, roads, aftershocks and crews", by_coordinator)

    is_untouched =
      permanent.all_changes(before.permanent, (_, _, _) => false) and range_km == before.range_km
    tx.guard_rule(
      "only a coordinator changes permanent stations or the range",
      tx.role >= access.coordinator_role or is_untouched,
    )
  }
}
