// Saving a crew, or a cutoff for all of them, while some may be out.
import error
import ./state { Crew, State }
import ./trips

// Whether this cutoff would give the crew longer for a trip that it still has orders for.
fn would_extend(crew: Crew, has_orders: Bool, cutoff: Moment) -> Bool {
  has_orders and cutoff > crew.cutoff
}

// Adds a crew, or replaces one that may be out.
pub fn save_crew(edit state: State, name: Str, saved: Crew, is_extension: Bool, now: Moment) {
  // A trip never gains time from a later cutoff, unless that was called an extension.
  claim if (old state).crews.row(name) is some(was)
      and (old state).assignment_of(name) is some((site, _))
      and not is_extension {
    (state.crews.row(name) is some(crew) and crew.cutoff <= was.cutoff)
      or state.assignments.row(site)?.is_expired == some(true)
  }

  // Nothing else is refused, and an extension never keeps a trip from expiring.
  claim if (old state).crews.row(name) is some(was)
      and (old state).assignment_of(name) is some((site, held)) {
    is_over = not trips.fits(held, (old state).roads, site, was, now)
    fails == (saved.cutoff > was.cutoff and not is_over and not is_extension)
      and state.assignments.row(site)?.is_expired == some(is_over)
  } else {
    succeeds
  }

  claim if succeeds { state.crews.row(name) == some(saved) } else { identical(state, old state) }

  has_orders = trips.note_expiry(edit state, name, now)
  if not is_extension
      and state.crews.get(name) is some(was)
      and would_extend(was, has_orders, saved.cutoff) {
    fail error.conflict(
      `The crew is out, so a later cutoff would extend its trip. To do that, send "is_extension":true.`,
      code: "crew_is_out",
    )
  }

  state.crews.put(name, saved)
}

// Gives every crew this cutoff, apart from those that couldn't be saved with it. Returns their
// names, in order.
pub fn set_cutoff(
  edit state: State,
  cutoff: Moment,
  is_extension: Bool,
  now: Moment,
) -> List<Text> {
  // Every other crew gets the cutoff, and they all keep their bases and people.
  claim every name: Text {
    state.crews.row(name) == (old state).crews.row(name).map(was => {
      if result.has(name) { was } else { Crew { ..was, cutoff } }
    })
  }

  // Only a crew whose trip would be extended keeps its own.
  claim every name in result {
    not is_extension
      and (old state).crews.row(name) is some(was)
      and was.cutoff < cutoff
      and any site: Text {
        (old state).assignments.row(site)?.crew == some(name)
          and trips.has_orders_to_install(old state, site, now)
      }
  }

  // No crew is left with a later one, so it can always be brought forward.
  claim every name: Text {
    if state.crews.row(name) is some(crew) { crew.cutoff <= cutoff }
  }

  // A trip never gains time from a later cutoff, unless that was called an extension.
  claim every name: Text {
    if (old state).crews.row(name) is some(was)
        and (old state).assignment_of(name) is some((site, _))
        and not is_extension {
      (state.crews.row(name) is some(crew) and crew.cutoff <= was.cutoff)
        or state.assignments.row(site)?.is_expired == some(true)
    }
  }

  // Each site is held as it was, with its crew, trip and answers. Just the trips that were over
  // are saved as expired, so whatever this is called, it brings none of them back.
  claim every site: Text {
    state.assignments.row(site) == trips.noted(old state, site, now)
  }

  with_orders = trips.note_expiries(edit state, now)
  crews = state.crews.all().to_list()
  var kept = List<Text>()
  for done, (name, crew) in crews {
    invariant every i in done..crews.size { state.crews.row(crews[i].0) == some(crews[i].1) }
    invariant every i in 0..done {
      state.crews.row(crews[i].0)
        == some(if kept.has(crews[i].0) { crews[i].1 } else { Crew { ..crews[i].1, cutoff } })
    }

    invariant every other in kept {
      any i in 0..done { crews[i].0 == other }
    }

    invariant every i in 0..done {
      kept.has(crews[i].0)
        == (not is_extension and would_extend(crews[i].1, with_orders.has(crews[i].0), cutoff))
    }

    if not is_extension and would_extend(crew, with_orders.has(name), cutoff) {
      kept.push(name)
    } else {
      state.crews.put(name, Crew { ..crew, cutoff })
    }
  }

  kept
}
