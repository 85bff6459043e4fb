// These break each rule on purpose. The routes never do, so nothing else would notice if one were
// weakened.
import ./checks { Answers, Round }
import ./geo { Position }
import ./state { PermanentStation, Site, Station, Status, Visit, add_aftershock, empty_state }
import ./travel { Timetable, Trip }

fn assignment(crew: Str, site: Str, work_minutes: u32 = 90, minutes_home: u32 = 10) -> Assignment {
  times = Timetable { departs: Moment.epoch(), minutes_out: 10, work_minutes, minutes_home }
  Assignment { crew, trip: Trip { times, route_out: ["camp", site], route_home: [site, "camp"] } }
}

const passed = Status.installed(Station {
  visit: Visit {
    crew: "alpha",
    time: Moment.epoch(),
    answers: Answers { ground: :rock, noise: :quiet, sunlight: :open, recording: :clean },
  },
})

// Returns the rule that Ann breaks by this edit, or "". She's in the crews alpha and bravo, which
// have two hours left, and alpha holds the site "held".
fn broken_by(make_edit: fn(edit State), role: Int = 0) -> Text {
  broken_after(_ => {}, make_edit, role)
}

// The same, with something changed beforehand.
fn broken_after(prepare: fn(edit State), make_edit: fn(edit State), role: Int = 0) -> Text {
  var before = empty_state()
  sites = [("held", Status.open), ("free", Status.open), ("done", passed), ("quick", Status.open)]
  for i, (name, status) in sites {
    before.sites.put(name, Site {
      position: Position { north: i, east: 0 },
      work_minutes: if name == "quick" { 60 } else { 90 },
      status,
    })

    before.roads.put(("camp", name), 10)
    before.roads.put((name, "camp"), 10)
  }

  for (name, member) in [("alpha", "ann"), ("bravo", "ann"), ("other", "bo")] {
    before.crews.put(name, Crew { base: "camp", cutoff: Moment.epoch() + 2h, member_ids: [member] })
  }

  before.assignments.put("held", assignment("alpha", "held"))
  prepare(edit before)
  var after = copy before, tx = saved_state.fake_tx("ann", Moment.epoch(), role)
  make_edit(edit after)
  saved_state.run_rules(before, after, edit tx)
  tx.broken_rule.map(broken => "{broken.text()}") else ""
}

test "a site that one crew holds isn't given to another" {
  expect broken_by(state => state.assignments.put("free", assignment("bravo", "free"))) == ""
  expect broken_by(state => state.assignments.put("held", assignment("bravo", "held")))
    .contains("given to another")
}

test "a trip ends before the cutoff, by the recorded times" {
  expect broken_by(state => state.assignments.put("free", assignment("bravo", "free", 100)))
    .contains("cutoff")
  expect broken_by(state => state.assignments.put("held", assignment("alpha", "held", 100)))
    .contains("cutoff")
  expect broken_by(state => state.assignments.put("free", assignment("bravo", "free", 90, 9)))
    .contains("recorded roads")
}

// A round of remedies, for a crew that's already at the site.
fn remedy(crew: Str, site: Str, round: Round = 2, work_minutes: u32 = 30) -> Assignment {
  times = Timetable { departs: Moment.epoch(), minutes_out: 0, work_minutes, minutes_home: 10 }
  Assignment { crew, round, trip: Trip { times, route_out: [site], route_home: [site, "camp"] } }
}

test "a trip allows its site's work time, and only a remedy takes less" {
  expect broken_by(state => state.assignments.put("held", remedy("alpha", "held"))) == ""

  (site, too_short) = each(
    ("free", assignment("bravo", "free", 89)),
    ("free", remedy("bravo", "free")),
    ("held", remedy("alpha", "held", round: 1)),
    ("held", remedy("alpha", "held", round: 3)),
    ("held", remedy("alpha", "held", work_minutes: 29)),
    ("held", Assignment { ..assignment("alpha", "held"), round: 2 }),
  )

  expect broken_by(state => state.assignments.put(site, too_short)).contains("its work takes")
}

test "a crew that holds a site may set out from there or elsewhere, for a remedy or another site" {
  from_camp = Assignment { ..assignment("alpha", "held", 30), round: 2 }
  expect broken_by(state => state.assignments.put("held", from_camp)) == ""

  var onward = assignment("alpha", "quick", 60)
  expect broken_by(state => move_on(edit state, onward)) == ""

  onward.trip.route_out = ["held", "camp", "quick"]
  onward.trip.times.minutes_out = 20
  expect broken_by(state => move_on(edit state, onward)) == ""
}

fn move_on(edit state: State, onward: Assignment) {
  state.assignments.remove("held")
  state.assignments.put("quick", onward)
}

fn set_cutoff(edit state: State, left: Duration) {
  _ = state.crews.update("alpha", crew => { crew.cutoff = Moment.epoch() + left })
}

fn set_expired(edit state: State, is_expired: Bool) {
  _ = state.assignments.update("held", held => { held.is_expired = is_expired })
}

test "a trip doesn't outlive a cutoff that has passed" {
  (left, is_expired) = (each(0s, 1ms), each(false, true))
  broken = broken_after(
    state => set_cutoff(edit state, left),
    state => {
      set_cutoff(edit state, 24h)
      set_expired(edit state, is_expired)
    },
    access.coordinator_role,
  )

  expect if left == 0s and not is_expired { broken.contains("outlive") } else { broken == "" }
}

test "an expired trip leads to no more work" {
  var onward = assignment("alpha", "quick", 60)
  onward.trip.route_out = ["held", "camp", "quick"]
  onward.trip.times.minutes_out = 20
  which = each(0..3)
  broken = broken_after(
    state => set_expired(edit state, true),
    state => match which {
      0 => set_expired(edit state, false)
      1 => state.assignments.put("held", Assignment { ..remedy("alpha", "held"), is_expired: true })
      else => move_on(edit state, onward)
    },
  )

  expect broken.contains("no more work")
}

test "a crew isn't sent to a station" {
  expect broken_by(state => state.assignments.put("done", assignment("bravo", "done")))
    .contains("open site")
}

test "a station is where its crew checked it" {
  expect broken_by(state => {
    _ = state.sites.update("free", site => { site.status = passed })
  }).contains("checked it")

  expect broken_by(state => {
    _ = state.sites.update("done", site => { site.position.east = 1 })
  }).contains("checked it")
}

test "nobody speaks for another crew" {
  expect broken_by(state => state.assignments.put("free", assignment("other", "free")))
    .contains("speak for it")
}

fn enter(edit state: State, which: Int) {
  match which {
    0 => state.roads.put(("camp", "free"), 1)
    1 => state.roads.remove(("camp", "free"))
    2 => add_aftershock(edit state, "new", 0s)
    3 => state.crews.remove("other")
    4 => {
      _ = state.crews.update("alpha", crew => { crew.cutoff += 1h })
    }
    5 => state.sites.remove("free")
    6 => {
      _ = state.sites.update("done", site => { site.status = :open })
    }
    7 => {
      state.assignments.remove("held")
      _ = state.sites.update("held", site => { site.position.east = 1 })
    }
    else => {
      state.assignments.remove("held")
      _ = state.sites.update("held", site => { site.work_minutes = 30 })
    }
  }
}

test "only a coordinator enters sites, roads, aftershocks and crews" {
  which = each(0..=8)
  expect broken_by(state => enter(edit state, which)).contains("only a coordinator")
  expect broken_by(state => enter(edit state, which), access.coordinator_role) == ""
}

test "sites and roads are limited" {
  up_to_the_limits = broken_by(state => {
    for i in 4..500 {
      state.sites.put("{i}", Site { position: Position { north: i, east: 0 }, work_minutes: 90 })
    }

    for i in 8..10_000 { state.roads.put(("camp", "{i}"), 1) }
  }, access.coordinator_role)

  expect up_to_the_limits == ""
  expect broken_by(
    state => for i in 4..501 {
      state.sites.put("{i}", Site { position: Position { north: i, east: 0 }, work_minutes: 90 })
    }
  ).contains("500 sites")
  expect broken_by(state => for i in 8..10_001 { state.roads.put(("camp", "{i}"), 1) })
    .contains("10,000 road times")
}

fn add_permanent(edit state: State, name: Str) {
  state.permanent.put(name, PermanentStation { position: Position(0.0, 0.0), answers: Answers {} })
}

test "a site and a permanent station don't share a name" {
  expect broken_by(state => add_permanent(edit state, "free")).contains("share a name")
  expect broken_after(
    state => add_permanent(edit state, "old"),
    state => state.sites.put("old", Site { position: Position(1.0, 1.0), work_minutes: 90 }),
  ).contains("share a name")
}

test "only a coordinator changes permanent stations" {
  (role, is_removal) = (each(0, access.coordinator_role), each(false, true))
  broken = broken_after(
    state => add_permanent(edit state, "old"),
    state => if is_removal {
      state.permanent.remove("old")
    } else {
      add_permanent(edit state, "new")
    },
    role,
  )

  expect if role == 0 { broken.contains("only a coordinator") } else { broken == "" }
}

test "permanent stations are limited" {
  count = each(200, 201)
  broken = broken_by(
    state => for i in 0..count { add_permanent(edit state, "{i}") },
    access.coordinator_role,
  )
  expect if count == 200 { broken == "" } else { broken.contains("200 permanent stations") }
}

test "a permanent station that counts isn't moved, whatever its new answers" {
  good = Answers { ground: :rock, noise: :quiet, sunlight: :open, recording: :clean }
  (was, now) = (each(good, Answers {}), each(good, Answers {}))
  broken = broken_after(
    state => state.permanent.put("old", PermanentStation {
      position: Position(0.0, 0.0),
      answers: was,
    }),
    state => state.permanent.put("old", PermanentStation {
      position: Position(0.0, 1.0),
      answers: now,
    }),
    access.coordinator_role,
  )

  expect if was == good { broken.contains("isn't moved") } else { broken == "" }
}

test "only a coordinator changes the range" {
  expect broken_by(state => state.range_km = 60).contains("only a coordinator")
  expect broken_after(state => state.range_km = 60, state => state.range_km = none)
    .contains("only a coordinator")
  expect broken_by(state => state.range_km = 60, access.coordinator_role) == ""
}
