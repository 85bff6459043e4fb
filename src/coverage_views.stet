// The routes that show scientists the coverage, and how it has changed.
import json { Json }
import server/http { Request, SignedIn }
import server/verbs { Verbs }
import ./compass { to_degrees }
import ./coverage { RangeKm, Summary, is_in_range }
import ./paging { Wanted }
import ./state { database, Event }

pub fn add_routes(edit router: http.Router<Text>) {
  router.read("GET /coverage", show_coverage)
  router.read("GET /coverage/history", show_history)
}

// Angles are in degrees.
data SummaryView { aftershocks: Int, surrounded: Int, mean_gap: F64, worst_gap: F64 }

fn view(summary: Summary) -> SummaryView {
  SummaryView {
    aftershocks: summary.aftershocks,
    surrounded: summary.surrounded,
    mean_gap: to_degrees(summary.mean_gap),
    worst_gap: to_degrees(summary.worst_gap),
  }
}

// The gap runs clockwise from one bearing to the other.
data GapView { aftershock: Text, gap: F64, from: F64, to: F64, in_range: Int, nearest_km: F64? }

data CoverageView is Json {
  stations: Int,
  range_km: RangeKm?,
  summary: SummaryView?,
  gaps: List<GapView>,
}

fn show_coverage(_: SignedIn<Text>, request: Request) -> CoverageView {
  database.read(request, state => {
    (cluster, stations, current) = (state.cluster(), state.stations(), state.coverage())
    var gaps = List<GapView>()
    for i, gap in current.gaps() {
      (from, to) = (to_degrees(gap.start), to_degrees(gap.end()))
      (aftershock, shock) = cluster[i]
      nearest = stations.map(station => shock.position.meters_to(station)).min()
      gaps.push(GapView {
        aftershock,
        gap: to_degrees(gap.width),
        from,
        to,
        in_range: stations.count(station => is_in_range(shock.position, station, state.range_km)),
        nearest_km: nearest.map(meters => F64(meters) / 1000.0),
      })
    }

    CoverageView {
      stations: stations.size,
      range_km: state.range_km,
      summary: current.summary().map(it => view(it)),
      gaps,
    }
  })
}

data MilestoneView {
  time: Moment,
  site: Text,
  is_permanent: Bool,
  event: Event,
  stations: Int,
  range_km: RangeKm?,
  before: SummaryView?,
  after: SummaryView?,
}

data History is Json { history: List<MilestoneView>, next: Text? }

fn show_history(_: SignedIn<Text>, request: Request, wanted: Wanted) -> History {
  database.read(request, state => {
    page = state.history.all().page(wanted.cursor, wanted.limit, (_, milestone) => {
      MilestoneView {
        time: milestone.time,
        site: milestone.site,
        is_permanent: milestone.is_permanent,
        event: milestone.event,
        stations: milestone.stations,
        range_km: milestone.range_km,
        before: milestone.before.map(it => view(it)),
        after: milestone.after.map(it => view(it)),
      }
    })

    History { history: page.items, next: page.next }
  })
}
