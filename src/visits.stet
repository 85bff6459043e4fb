// What follows from a crew's answers at its site.
import error
import json { Json }
import ./checks { Answers, Check, Round }
import ./dispatch
import ./state { Assignment, Crew, State, Station, Status, Visit }
import ./trips

// The first two keep the crew at its site. The others end its visit.
pub type Verdict = incomplete | remedy | installed | rejected | out_of_time

pub data Outcome {
  verdict: Verdict,
  poor: List<Check> = [],  // the checks that are behind a remedy, a rejection or a lack of time
  had_expired: Bool,       // whether the trip was already over, so that no work may follow
}

// The site and the round show which questions were answered. Without them, a report that was sent
// twice would count as a failed remedy, or pass the crew's next site unseen. `at` is where
// the crew is, if that isn't the site.
pub data Report is Json { site: Text, round: Round, answers: Answers, at: Text? = none }

pub fn Report.place(self) -> Text { @at else @site }

fn held_by(state: State, crew_name: Str, site: Str) -> Assignment {
  if state.assignments.get(site) is some(held) and held.crew == crew_name { return held }
  fail error.conflict("The crew doesn't hold that site.", code: "not_your_site")
}

fn end_visit(edit state: State, site: Str, take status: Status) {
  state.assignments.remove(site)
  _ = state.sites.update(site, it => { it.status = status })
}

pub fn report(edit state: State, crew_name: Str, crew: Crew, sent: Report, now: Moment) -> Outcome {
  // Only the site's own crew can report, and only on the round that it was asked about. From
  // elsewhere, it has to name a known place, and settle that round.
  claim succeeds
    == ((old state).assignments.row(sent.site) is some(held)
      and held.crew == crew_name
      and held.round == sent.round
      and (sent.at is not some(place) or (old state).knows_place(crew, place))
      and (sent.place() == sent.site
        or checks.judge(held.answers.updated_by(sent.answers), held.round) is not :ask(_)))
  claim if fails { identical(state, old state) }

  // The site becomes a station exactly when this round's answers pass, and no other site changes.
  claim if succeeds
      and (old state).assignments.row(sent.site) is some(held)
      and (old state).sites.row(sent.site)?.status is some(:open) {
    has_passed = held.answers.updated_by(sent.answers).all_pass()
    (state.sites.row(sent.site)?.status is some(:installed(_))) == has_passed
      and (result.verdict is :installed) == has_passed
  }

  claim every other: Text {
    other == sent.site or state.sites.row(other) == (old state).sites.row(other)
  }

  // A trip that has expired gets no remedy, and stays expired if its crew keeps the site.
  claim if succeeds and (old state).assignments.row(sent.site) is some(held) {
    answers = held.answers.updated_by(sent.answers)
    result.had_expired == not trips.has_orders_to_install(old state, sent.site, now)
      and match result.verdict {
        :incomplete => state.assignments.row(sent.site)
          == some(Assignment { ..held, answers, is_expired: result.had_expired })
        :remedy => not result.had_expired
        else => state.assignments.row(sent.site) is none
      }
  }

  claim state.assignments.differs_only_at((old state).assignments, sent.site)

  // No answer outlasts a remedy.
  claim if succeeds and result.verdict is :remedy {
    state.assignments.row(sent.site)?.answers == some(Answers {})
  }

  // A remedy starts now from the report's place, and includes the drive back to the site.
  claim if succeeds and result.verdict is :remedy {
    state.assignments.row(sent.site) is some(next)
      and next.crew == crew_name
      and not next.is_expired
      and next.trip.times.departs == now
      and next.trip.times.ends_before(crew.cutoff)
      and next.trip.route_out.first() == some(sent.place())
      and next.trip.follows(state.roads, sent.site, crew.base)
  }

  if sent.at is some(place) { dispatch.check_place(state, crew, place) }
  site = sent.site
  held = held_by(state, crew_name, site)
  if sent.round != held.round {
    fail error.conflict("Those answers are for another round.", code: "wrong_round")
  }

  had_expired = trips.has_expired(state, site, held, now)
  answers = held.answers.updated_by(sent.answers)
  visit = Visit { crew: crew_name, time: now, answers }
  match checks.judge(answers, held.round) {
    :pass => {
      end_visit(edit state, site, :installed(Station { visit }))
      Outcome { verdict: :installed, had_expired }
    }
    :reject(poor) => {
      end_visit(edit state, site, :rejected(visit))
      Outcome { verdict: :rejected, poor, had_expired }
    }
    :ask(_) => {
      // A saved answer shows that the crew is at its site, so its orders would skip the drive back.
      if sent.place() != site {
        fail error.conflict(
          "Answer the other questions too, or release the site and ask to be dispatched again.",
          code: "not_at_site",
        )
      }

      // The route out no longer counts once there's an answer, which mustn't bring the trip back.
      state.assignments.put(site, Assignment { ..held, answers, is_expired: had_expired })
      Outcome { verdict: :incomplete, had_expired }
    }
    :remedy(poor) => {
      // A remedy is more work, so it has to leave time to get home like any other.
      planner = dispatch.planner_for(state, crew, sent.place(), now)
      possible = if had_expired { none } else { planner.trip(site, checks.remedy_minutes) }
      trip = possible else {
        end_visit(edit state, site, :open)
        return Outcome { verdict: :out_of_time, poor, had_expired }
      }

      // Moving the sensor or the panel can spoil what was good, so no answer carries over.
      next_round = Assignment { crew: crew_name, trip, round: held.round + 1, remedies: poor }
      state.assignments.put(site, next_round)
      Outcome { verdict: :remedy, poor, had_expired }
    }
  }
}

// A site is unusable if no crew should try it again, as when its owner refuses.
pub data Release is Json { site: Text, is_unusable: Bool = false }

// Gives up a site without finishing its checks.
pub fn release(edit state: State, crew_name: Str, sent: Release, now: Moment) {
  held = held_by(state, crew_name, sent.site)
  visit = Visit { crew: crew_name, time: now, answers: held.answers }
  end_visit(edit state, sent.site, if sent.is_unusable { :rejected(visit) } else { :open })
}
