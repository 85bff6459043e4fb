// The history of the coverage, which has an entry for each station that's gained or lost.
import ./coverage { Change, Coverage }
import ./state { Milestone, State }

data StationEvent { name: Text, change: Change, is_permanent: Bool = false, order: Int = 0 }

// The stations that have started or stopped counting, in the order that they were sent.
fn station_events(before: State, after: State) -> List<StationEvent> {
  var events = List<StationEvent>()
  _ = after.sites.all_changes(before.sites, (name, was, now) => {
    (had, has) = (was?.status is some(:installed(_)), now?.status is some(:installed(_)))
    if had != has and (if has { now } else { was }) is some(site) {
      events.push(StationEvent { name, change: Change { position: site.position, is_gain: has } })
    }

    true
  })

  _ = after.permanent.all_changes(before.permanent, (name, was, now) => {
    (had, has) = (was?.is_counted() == some(true), now?.is_counted() == some(true))
    if had != has and (if has { now } else { was }) is some(station) {
      change = Change { position: station.position, is_gain: has }
      events.push(StationEvent { name, change, is_permanent: true, order: now?.order else 0 })
    }

    true
  })

  events.sorted_by(event => event.order)
}

// The history's entries for a change to the state, with one station gained or lost in each.
pub fn milestones(before: State, after: State, now: Moment) -> List<Milestone> {
  events = station_events(before, after)
  if events.is_empty() { return [] }

  changes = events.map(event => event.change)
  var staying = before.stations(), count = staying.size
  for lost in changes.filter(change => not change.is_gain) {
    _ = staying.remove(staying.find(lost.position) else panic("a station that's lost had counted"))
  }

  summaries = Coverage(after.epicenters(), staying, after.range_km).summaries(changes)
  var entries = List<Milestone>()
  for i, event in events {
    count += if event.change.is_gain { 1 } else { -1 }
    entries.push(Milestone {
      time: now,
      site: event.name,
      event: if event.change.is_gain { :installed } else { :retired },
      stations: count,
      before: summaries[i],
      after: summaries[i + 1],
      is_permanent: event.is_permanent,
      range_km: after.range_km,
    })
  }

  entries
}
