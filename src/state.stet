// The stored data, and the ways to look things up in it. Every change has to pass `State.rules`, at
// the end of this file.
import json { Json }
import server/saved_state { Tx }
import server/store
import ./checks { Answers, Check, Round }
import ./coverage { Coverage, RangeKm, Summary }
import ./geo { Position }
import ./history
import ./rules
import ./travel { DriveMinutes, Roads, Trip }

// How long a crew needs at a site, from parking to finishing its first checks.
pub type WorkMinutes = Int where 30 <= it <= 1440

// How a crew left a site.
pub data Visit is Json { crew: Text, time: Moment, answers: Answers }
pub data Station { visit: Visit } where visit.answers.all_pass()
pub type Status = open | installed(Station) | rejected(Visit)

pub data Site { position: Position, work_minutes: WorkMinutes, status: Status = :open }

pub data SiteIndexes { position: store.Index<(Int, Int)> }

pub SiteIndexes is store.Indexes<Text, Site> {
  // If one spot could have two names, two crews could be sent to it.
  fn add_keys(edit self, _name: Text, site: Site) {
    @position.add_unique((site.position.north, site.position.east))
  }
}

// A station that someone else runs, with their latest answers to the checks.
pub data PermanentStation {
  position: Position,
  answers: Answers,
  order: Int = 0,  // its place in the request that last sent it, which the history follows
}

pub fn PermanentStation.is_counted(self) -> Bool { @answers.all_pass() }

pub data Aftershock { time: Moment, position: Position }
pub data AftershockIndexes { time: store.Index<Moment> }

pub AftershockIndexes is store.Indexes<Text, Aftershock> {
  fn add_keys(edit self, _id: Text, shock: Aftershock) { @time.add(shock.time) }
}

// The crew has to be back at `base`, a place on the roads, before `cutoff`.
pub data Crew { base: Text, cutoff: Moment, member_ids: List<Text> }

// A crew's hold on a site. The key is the site's name, so a site has room for only one.
pub data Assignment {
  crew: Text,
  trip: Trip,
  round: Round = 1,
  remedies: List<Check> = [],     // what this round has to mend
  answers: Answers = Answers {},  // this round's, so far

  // The crew has been turned back, so it could be anywhere. A trip may be over before this is
  // saved, so ask `trips.has_expired`.
  is_expired: Bool = false,

  // The longest time that each road on the route out has had, up to the last change of road times.
  // It's empty before the first.
  longest_legs: List<DriveMinutes> = [],
}

// A crew that has answered is at its site, so it has no more roads to drive on its way out.
pub fn Assignment.has_answered(self) -> Bool { @answers != (Answers {}) }

pub data AssignmentIndexes { crew: store.Index<Text> }

pub AssignmentIndexes is store.Indexes<Text, Assignment> {
  fn add_keys(edit self, _site: Text, assignment: Assignment) { @crew.add_unique(assignment.crew) }
}

pub type Event = installed | retired

// Both summaries are for the cluster and the range as they were then, so that they differ only by
// this station.
pub data Milestone {
  time: Moment,
  site: Text,
  event: Event,
  stations: Int,
  before: Summary?,
  after: Summary?,
  is_permanent: Bool = false,
  range_km: RangeKm? = none,
}

pub type State {
  pub sites: store.Table<Text, Site, store.InMemory, SiteIndexes> = store.Table(),
  pub permanent: store.Table<Text, PermanentStation> = store.Table(),
  pub range_km: RangeKm? = none,
  pub roads: Roads = store.Table(),
  pub aftershocks: store.Table<Text, Aftershock, store.InMemory, AftershockIndexes> = store.Table(),
  pub crews: store.Table<Text, Crew> = store.Table(),
  pub assignments: store.Table<Text, Assignment, store.InMemory, AssignmentIndexes> = store.Table(),
  pub readonly history: store.Table<Text, Milestone> = store.Table(),
}

pub State is store.Tables

pub const database = saved_state.Database<State>.new()

const cluster_window = 72h
const cluster_size = 200

// The aftershocks to surround, newest first. The window ends at the newest one and not at the
// present, so that crews still have a target when the catalog falls behind.
pub fn State.cluster(self) -> List<(Text, Aftershock)> {
  claim result.size <= 200 and result.is_empty() == (@aftershocks.size() == 0)
  claim every i, (id, shock) in result {
    @aftershocks.row(id) == some(shock)
      and result[0].1.time - shock.time <= 72h
      and every j in 0..i { result[j].1.time >= shock.time }
  }

  // An aftershock is only left out if it's too old, or the cluster is full of later ones.
  claim every (id, shock) in @aftershocks.entries() {
    result.has((id, shock))
      or (result.size > 0 and result[0].1.time - shock.time > 72h)
      or (result.size == 200 and result[199].1.time >= shock.time)
  }

  latest = @aftershocks.all_by(it => it.time).reversed().limit(cluster_size).to_list()
  prove every i in 0..latest.size {
    every j in 0..i { latest[j].1.time >= latest[i].1.time }
  }

  prove every (id, shock) in @aftershocks.entries() {
    latest.has((id, shock)) or latest.size == 200
  }

  prove every (id, shock) in @aftershocks.entries() {
    latest.has((id, shock)) or (latest.size == 200 and latest[199].1.time >= shock.time)
  }

  (_, newest) = latest.first() else return []
  prove if latest.size == 200 and newest.time - latest[199].1.time <= 72h {
    every (_, shock) in latest { newest.time - shock.time <= 72h }
  }

  latest.filter(((_, shock)) => newest.time - shock.time <= cluster_window)
}

pub fn State.epicenters(self) -> List<Position> {
  claim result.size == @cluster().size
  claim every i, (_, shock) in @cluster() { result[i] == shock.position }

  @cluster().map(((_, shock)) => shock.position)
}

// The positions that count toward coverage.
pub fn State.stations(self) -> List<Position> {
  claim every position in result {
    (any site in @sites.all().values() {
      site.position == position
        and site.status is :installed(station)
        and station.visit.answers.all_pass()
    })
      or any station in @permanent.all().values() {
        station.position == position and station.answers.all_pass()
      }
  }

  claim every site in @sites.all().values() {
    if site.status is :installed(_) { result.has(site.position) }
  }

  claim every station in @permanent.all().values() {
    if station.answers.all_pass() { result.has(station.position) }
  }

  installed = @sites.all().values().filter(site => site.status is :installed(_))
  counted = @permanent.all().values().filter(station => station.is_counted())
  installed.map(site => site.position) + counted.map(station => station.position)
}

pub fn State.coverage(self) -> Coverage {
  claim result.epicenters == @epicenters() and result.stations == @stations()
  claim result.range_km == @range_km

  Coverage(@epicenters(), @stations(), @range_km)
}

// Returns the site's name too.
pub fn State.assignment_of(self, crew: Str) -> (Text, Assignment)? {
  @assignments.find(it => it.crew, crew)
}

// Whether the crew could be there: it's a site, its base or an end of a recorded road.
pub fn State.knows_place(self, crew: Crew, place: Str) -> Bool {
  @sites.has(place)
    or place == crew.base
    or @roads.all().keys().any(((from, to)) => from == place or to == place)
}

pub fn State.held_site(self, name: Str) -> Site {
  @sites.get(name) else panic("a held site can't be deleted")
}

pub State is saved_state.Stored {
  keeps_members = true

  // Notes each station that's gained or lost, whichever route did it.
  fn add_to_change(before: State, edit after: State, edit tx: Tx) {
    milestones = history.milestones(before, after, tx.now)
    for milestone in milestones { after.history.insert(tx.new_id(), milestone) }
  }

  fn rules(before: State, after: State, edit tx: Tx) {
    rules.for_new_work(before, after, edit tx)
    rules.for_expiry(before, after, edit tx)
    rules.for_stations(before, after, edit tx)
    rules.for_holds(before, after, edit tx)
    rules.for_sizes(after, edit tx)
    rules.for_access(before, after, edit tx)

    // These would have to time every trip again, so they're proved and never run.
    if not tx.skips_proof {
      proved require rules.keeps_turned_back(before, after, tx.now)
      proved require rules.sends_on_only_unexpired(before, after, tx.now)
      proved require rules.keeps_longest_times(before, after, tx.now)
    }
  }
}
