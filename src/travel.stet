// The quickest routes over the recorded roads, and whether a visit ends in time.
import server/store
import ./routes { RoadMap, Routes, driving_time, is_drive, leg_time }

pub type DriveMinutes = Int where 1 <= it <= 1440

// The time from one place to another, in that direction. A site is the place that has its name.
pub type Roads = store.Table<(Text, Text), DriveMinutes>

// Where and when a crew sets out, and where it has to be by when.
pub data Shift { origin: Text, departs: Moment, base: Text, cutoff: Moment }

// The times of a visit to one site.
pub data Timetable { departs: Moment, minutes_out: u32, work_minutes: u32, minutes_home: u32 }

pub fn Timetable.arrives(self) -> Moment { @departs + 1m * @minutes_out }

pub fn Timetable.work_ends(self) -> Moment { @arrives() + 1m * @work_minutes }

pub fn Timetable.returns(self) -> Moment { @work_ends() + 1m * @minutes_home }

pub fn Timetable.ends_before(self, cutoff: Moment) -> Bool {
  claim result
    == (@departs.micros() + 60_000_000 * (@minutes_out + @work_minutes + @minutes_home)
      < cutoff.micros())

  @returns() < cutoff
}

// Each route lists its places, including both ends.
pub data Trip { times: Timetable, route_out: List<Text>, route_home: List<Text> }

// Adds up a route's legs, or returns none if one of them isn't recorded.
fn recorded_minutes(roads: Roads, route: [Text]) -> Int? {
  require not route.is_empty()
  claim (result is not none)
    == every i in 0..route.size - 1 { leg_time(roads, route, i) is not none }
  claim if result is some(total) { total == driving_time(roads, route, 0, route.size - 1) }

  var total = 0
  for i in 0..route.size - 1 {
    invariant total == driving_time(roads, route, 0, i)

    total += try roads.get((route[i], route[i + 1]))
  }

  total
}

// Checks a trip against the roads, without trusting the search that found it.
pub fn Trip.follows(self, roads: Roads, site: Str, base: Str) -> Bool {
  claim result
    == (@route_out.size > 0
      and is_drive(roads, @route_out, @route_out[0], site, @times.minutes_out)
      and is_drive(roads, @route_home, site, base, @times.minutes_home))

  @route_out.last() == some(site)
    and @route_home.first() == some(site)
    and @route_home.last() == some(base)
    and recorded_minutes(roads, @route_out) == some(Int(@times.minutes_out))
    and recorded_minutes(roads, @route_home) == some(Int(@times.minutes_home))
}

// The quickest routes from a shift's origin to every place, and from every place to its base.
pub type Planner { pub readonly shift: Shift, outward: Routes, homeward: Routes }
  claim @outward.way is :out and @outward.hub == @shift.origin
  claim @homeward.way is :home and @homeward.hub == @shift.base
  claim identical(@outward.map.roads, @homeward.map.roads)

pub spec fn Planner.roads(self) -> Roads { @outward.map.roads }

pub fn Planner.new(roads: Roads, take shift: Shift) -> Planner {
  claim result.shift == old shift and identical(result.roads(), roads)

  map = Frozen.of(RoadMap(roads, [shift.origin, shift.base]))
  Planner {
    outward: Routes(map, :out, shift.origin),
    homeward: Routes(map, :home, shift.base),
    shift,
  }
}

pub fn Planner.route_home(self, place: Str) -> List<Text>? { @homeward.route(place) }

pub fn Planner.minutes_home(self, place: Str) -> u32? {
  claim every home: List<Text>, minutes: u32 {
    if is_drive(@roads(), home, place, @shift.base, minutes) {
      result is some(least) and least <= minutes
    }
  } by {
    routes.no_drive_is_quicker(@homeward, home, place, minutes)
  }

  u32(try @homeward.minutes(place))
}

// Returns none unless the crew can get to the site, do the work and be back before its cutoff.
pub fn Planner.timetable(self, site: Str, work_minutes: u32) -> Timetable? {
  claim if result is some(times) {
    times.departs == @shift.departs
      and times.work_minutes == work_minutes
      and times.ends_before(@shift.cutoff)
  }

  // No recorded drive is quicker, and the site is only refused if none would be in time.
  claim every out: List<Text>, home: List<Text>, minutes_out: u32, minutes_home: u32 {
    if is_drive(@roads(), out, @shift.origin, site, minutes_out)
        and is_drive(@roads(), home, site, @shift.base, minutes_home) {
      if result is some(times) {
        times.minutes_out <= minutes_out and times.minutes_home <= minutes_home
      } else {
        @shift.departs.micros() + 60_000_000 * (minutes_out + work_minutes + minutes_home)
          >= @shift.cutoff.micros()
      }
    }
  } by {
    routes.no_drive_is_quicker(@outward, out, site, minutes_out)
  }

  times = Timetable {
    departs: @shift.departs,
    minutes_out: u32(try @outward.minutes(site)),
    work_minutes,
    minutes_home: try @minutes_home(site),
  }

  if times.ends_before(@shift.cutoff) { times } else { none }
}

// The same, with the routes.
pub fn Planner.trip(self, site: Str, work_minutes: u32) -> Trip? {
  claim result?.times == @timetable(site, work_minutes)
  claim if result is some(trip) {
    is_drive(@roads(), trip.route_out, @shift.origin, site, trip.times.minutes_out)
      and is_drive(@roads(), trip.route_home, site, @shift.base, trip.times.minutes_home)
  }

  Trip {
    times: try @timetable(site, work_minutes),
    route_out: @outward.route(site) else panic("a timetable has a route out"),
    route_home: @route_home(site) else panic("a timetable has a route home"),
  }
}
