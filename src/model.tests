// A slow, plain version of the rules in NOTES.md, which random days compare with the server. It
// shares no code with the server but `bearing_to` and `meters_to`, which are tested by themselves.
// Times are whole minutes after 09:00 on the first day.
import ./geo { Position }

pub type Standing = open | assigned | installed | rejected
pub data Site { position: Position, work_minutes: Int, standing: Standing = :open }
pub data Permanent { position: Position, passes: Bool }
pub data Shock { position: Position, minute: Int }
pub data Crew { base: Text, cutoff: Int, site: Text? = none, round: Int = 1, trip: Trip = Trip {} }

// A crew's latest trip. Routes can tie, so `route` is the one that the server picked.
pub data Trip {
  route: List<Text> = [],
  departs: Int = 0,
  minutes_out: Int = 0,
  work_minutes: Int = 0,
  longest: Map<(Text, Text), Int> = Map(),  // for every road, since the trip was given
  has_answered: Bool = false,
  is_expired: Bool = false,
}

// An entry in the history. Its mean gaps are none if there were no aftershocks.
pub data Entry {
  name: Text,
  event: Text,
  is_permanent: Bool,
  stations: Int,
  range_km: Int?,
  before: Int?,
  after: Int?,
}

pub data Model {
  now: Int = 0,
  sites: Map<Text, Site> = Map(),
  roads: Map<(Text, Text), Int> = Map(),
  shocks: Map<Text, Shock> = Map(),
  crews: Map<Text, Crew> = Map(),
  permanent: Map<Text, Permanent> = Map(),
  range_km: Int? = none,
  history: List<Entry> = [],
}

pub fn Model.places(self, crew: Str) -> Set<Text> {
  var places = Set.of(@sites.keys())
  places.add(@crews[crew].base)
  for (from, to), _ in @roads { places.extend([from, to]) }
  places
}

// Tries every road again, until none gives a quicker way to anywhere.
pub fn Model.quickest(self, from: Str, to: Str) -> Int? {
  var best = Map<Text, Int>(), has_changed = true
  best[from] = 0
  while has_changed {
    has_changed = false
    for (start, end), minutes in @roads {
      total = (best.get(start) else continue) + minutes
      if best.get(end) is some(known) and known <= total { continue }
      best[end] = total
      has_changed = true
    }
  }

  best.get(to)
}

// Returns the drive out, if the crew can do that much work at the site and be home in time.
pub fn Model.drive_out(self, crew: Crew, from: Str, site: Str, work_minutes: Int) -> Int? {
  (out, home) = (try @quickest(from, site), try @quickest(site, crew.base))
  if @now + out + work_minutes + home < crew.cutoff { out } else { none }
}

pub fn Model.cluster(self) -> List<Position> {
  shocks = @shocks.values()
  recent = shocks.filter(shock => shocks.all(other => other.minute - shock.minute <= 72 * 60))
  recent.map(shock => shock.position)
}

// Those sites, and the permanent stations that count.
pub fn Model.positions(self, standings: [Standing]) -> List<Position> {
  @sites.values().filter(site => standings.has(site.standing)).map(site => site.position)
    + @permanent.values().filter(station => station.passes).map(station => station.position)
}

pub fn Model.in_range(self, epicenter: Position, stations: [Position]) -> List<Position> {
  km = @range_km else return copy stations
  stations.filter(station => F64(epicenter.meters_to(station)) / 1000.0 <= F64(km))
}

// The angle from each direction that has a station to the next one clockwise.
fn arcs(epicenter: Position, stations: [Position]) -> List<Int> {
  bearings = Set.of(stations.filter_map(station => epicenter.bearing_to(station))).keys()
  if bearings.size < 2 { return [360_00] }
  bearings.filter_map(from => {
    bearings.filter(to => to != from).map(to => (to - from + 360_00) % 360_00).min()
  })
}

pub fn widest_arc(epicenter: Position, stations: [Position]) -> Int {
  arcs(epicenter, stations).max() else panic("there's always an arc")
}

fn Model.mean_gap(self) -> Int? {
  (cluster, stations) = (@cluster(), @positions([:installed]))
  total = cluster.sum(epicenter => widest_arc(epicenter, @in_range(epicenter, stations)))
  (F64(total) / F64(cluster.size)).round().to_int()
}

// Adds to the history if a station has started or stopped counting since `earlier`.
fn Model.note(edit self, earlier: Model, name: Str, is_permanent: Bool) {
  (had, stations) = (earlier.positions([:installed]).size, @positions([:installed]).size)
  if had == stations { return }
  event = if stations > had { "installed" } else { "retired" }
  (before, after) = (earlier.mean_gap(), @mean_gap())
  @history.push(Entry { name, event, is_permanent, stations, range_km: @range_km, before, after })
}

pub fn Model.set_standing(edit self, site: Str, standing: Standing) {
  earlier = copy self
  @sites[site].standing = standing
  @note(earlier, site, is_permanent: false)
}

// Saves a permanent station, or with none deletes it.
pub fn Model.set_permanent(edit self, name: Str, station: Permanent?) {
  earlier = copy self
  @permanent.retain((other, _) => other != name)
  if station is some(saved) { @permanent[name] = saved }
  @note(earlier, name, is_permanent: true)
}

// Returns false if the request is refused.
pub fn Model.enter_permanent(edit self, sent: [(Text, Permanent)]) -> Bool {
  for (name, station) in sent {
    if @sites.has(name) or sent.count(other => other.0 == name) > 1 { return false }
    if @permanent.get(name) is some(was) and was.passes and was.position != station.position {
      return false
    }
  }

  for (name, station) in sent { @set_permanent(name, station) }
  true
}

pub fn Model.best_site(self, crew: Crew, from: Str) -> Text? {
  cluster = @cluster()
  if cluster.is_empty() { return none }

  scores = @sites.filter_map((name, site) => {
    if site.standing is not :open { return none }
    out = try @drive_out(crew, from, name, site.work_minutes)
    served = cluster.sum(epicenter => @in_range(epicenter, [site.position]).size)
    if served == 0 { return none }

    network = @positions([:installed, :assigned]) + [site.position]
    gaps = cluster.sum(epicenter => widest_arc(epicenter, @in_range(epicenter, network)))
    squares =
      cluster.sum(epicenter => arcs(epicenter, @in_range(epicenter, network)).sum(arc => arc * arc))
    (gaps, -served, squares, out, copy name)
  })

  (try scores.min()).4
}

// Why a crew that asked for a site got none.
pub fn Model.idle_reason(self, crew: Crew, from: Str) -> Text {
  if @cluster().is_empty() { return "no_aftershocks" }
  could_work = @sites.any((name, site) => {
    site.standing is :open and @drive_out(crew, from, name, site.work_minutes) is not none
  })

  if could_work { "no_site_in_range" } else { "no_site_in_reach" }
}

// Gives the crew the best site, if there's one in reach.
pub fn Model.send(edit self, crew: Str, from: Str) {
  site = @best_site(@crews[crew], from) else return
  @sites[site].standing = :assigned
  @crews[crew].site = site
  @crews[crew].round = 1
  @set_out(crew, from, site, @sites[site].work_minutes)
}

fn Model.set_out(edit self, crew: Str, from: Str, site: Str, work_minutes: Int) {
  minutes_out = @quickest(from, site) else panic("the site is in reach")
  @crews[crew].trip = Trip { departs: @now, minutes_out, work_minutes, longest: @roads }
}

// The minute at which a crew gets to its site, or none if it has to turn back.
pub fn Model.arrival(self, crew: Crew, site: Str) -> Int? {
  trip = crew.trip
  var driven = trip.minutes_out
  if not trip.has_answered {
    driven = 0
    for i in 1..trip.route.size {
      road = (copy trip.route[i - 1], copy trip.route[i])
      if not @roads.has(road) { return none }
      driven += trip.longest[road]
    }
  }

  arrives = trip.departs + driven
  returns = max(@now, arrives + trip.work_minutes) + try @quickest(site, crew.base)
  if returns < crew.cutoff and not trip.is_expired { arrives } else { none }
}

// The first minute at which it's too late to set out, or none if the crew has nowhere to drive.
pub fn Model.set_out_before(self, crew: Crew, site: Str) -> Int? {
  trip = crew.trip
  if trip.has_answered or trip.route.size == 1 { return none }
  drive_out = (try @arrival(crew, site)) - trip.departs
  crew.cutoff - (try @quickest(site, crew.base)) - trip.work_minutes - drive_out
}

// Follows every change, and every wait, as if each crew asked for its orders all the time.
fn Model.watch_trips(edit self) {
  for name in @crews.keys() {
    site = @crews[name].site else continue
    for road, minutes in @roads {
      edit longest = @crews[name].trip.longest.get_or_insert(road, minutes)
      longest = max(longest, minutes)
    }

    if @arrival(@crews[name], site) is none { @crews[name].trip.is_expired = true }
  }
}

pub fn Model.pass_time(edit self, minutes: Int) {
  @now += minutes
  @watch_trips()
}

// Gives these roads a time all at once, or with none closes them.
pub fn Model.change_roads(edit self, changes: [((Text, Text), Int?)]) {
  for (road, time) in changes {
    @roads.retain((other, _) => other != road)
    if time is some(minutes) { @roads[road] = minutes }
  }

  @watch_trips()
}

// Returns false if the change is refused.
pub fn Model.change_crew(edit self, name: Str, base: Str, cutoff: Int, is_extension: Bool) -> Bool {
  crew = copy (@crews.get(name) else Crew { base, cutoff })
  is_out = crew.site is not none and not crew.trip.is_expired
  if is_out and cutoff > crew.cutoff and not is_extension { return false }

  @crews[name] = Crew { ..crew, base, cutoff }
  @watch_trips()
  true
}

// Gives the cutoff to every crew that can be saved with it, and returns the others.
pub fn Model.set_cutoff(edit self, cutoff: Int, is_extension: Bool) -> List<Text> {
  var kept = List<Text>()
  for name, crew in copy @crews {
    if not @change_crew(name, crew.base, cutoff, is_extension) { kept.push(name) }
  }

  kept.sorted()
}

pub fn Model.leave(edit self, crew: Str, standing: Standing) {
  site = @crews[crew].site.take() else panic("the crew has a site")
  @set_standing(site, standing)
}

pub type Finding = good | fixable | hopeless

// Returns the verdict on a full round of answers, from a crew that's now at `from`.
pub fn Model.report(edit self, crew: Str, site: Str, finding: Finding, from: Str) -> Text {
  is_expired = @crews[crew].trip.is_expired
  (verdict, standing): (Text, Standing) = if finding is :good {
    ("installed", :installed)
  } else if finding is :hopeless or @crews[crew].round == 3 {
    ("rejected", :rejected)
  } else if is_expired or @drive_out(@crews[crew], from, site, 30) is none {
    ("out_of_time", :open)
  } else {
    @crews[crew].round += 1
    @set_out(crew, from, site, 30)
    return "remedy"
  }

  @leave(crew, standing)
  if not is_expired { @send(crew, from) }
  verdict
}
