// How well a set of stations surrounds a cluster, and which site would improve on that the most.
import ./compass { Angle, Compass, Gap, full_circle }
import ./geo { Position }

// The stations as they're seen from one aftershock.
type Viewpoint { epicenter: Position, compass: Compass }

// A station that's right above an aftershock lies in no direction, so it closes no gap.
fn Viewpoint.add(edit self, station: Position) {
  if @epicenter.bearing_to(station) is some(bearing) { @compass.add(bearing) }
}

// Each aftershock has its own gap, since a long cluster can be surrounded at its middle and open at
// its ends.
pub type Coverage { viewpoints: List<Viewpoint> }

pub fn Coverage.new(epicenters: [Position], stations: [Position]) -> Coverage {
  var viewpoints = epicenters.map(epicenter => Viewpoint { epicenter, compass: Compass() })
  for edit viewpoint in viewpoints {
    for station in stations { viewpoint.add(station) }
  }

  Coverage { viewpoints }
}

// The widest gap of each epicenter, in their order.
pub fn Coverage.gaps(self) -> List<Gap> { @viewpoints.map(it => it.compass.widest_gap()) }

// An aftershock is surrounded if its gap is under 180 degrees, which puts it inside the network.
pub data Summary { aftershocks: Int, surrounded: Int, mean_gap: Angle, worst_gap: Angle }

// Returns none if there are no aftershocks.
pub fn Coverage.summary(self) -> Summary? {
  widths = @gaps().map<Angle>(gap => gap.width)
  worst_gap = try widths.max()
  Summary {
    aftershocks: widths.size,
    surrounded: widths.count(width => width < full_circle / 2),
    mean_gap: (widths.sum() + widths.size / 2) / widths.size,
    worst_gap,
  }
}

// A site that a crew can visit and return from in time.
pub data Candidate { name: Text, position: Position, minutes_out: u32 }

// Lower is better, and each field only breaks ties in those before it.
pub data Rank is Ordered { total_gap: Int, unevenness: Int, minutes_out: u32 }

pub fn Coverage.rank(self, candidate: Candidate) -> Rank {
  var total_gap = 0, unevenness = 0
  for viewpoint in @viewpoints {
    var trial = copy viewpoint
    trial.add(candidate.position)
    total_gap += trial.compass.widest_gap().width
    unevenness += trial.compass.unevenness()
  }

  Rank { total_gap, unevenness, minutes_out: candidate.minutes_out }
}

pub fn Coverage.best(self, candidates: [Candidate]) -> Candidate? {
  claim (result is none) == candidates.is_empty()
  claim if result is some(chosen) {
    candidates.has(chosen) and every other in candidates { @rank(chosen) <= @rank(other) }
  }

  ranks = candidates.map(candidate => @rank(candidate))
  candidates[try ranks.find_min_by(rank => rank)]
}
