// The directions in which stations lie from one point, and the gaps between them. Angles are whole
// hundredths of a degree, clockwise from north.

pub const full_circle = 36_000

pub type Bearing = Int where 0 <= it < full_circle
pub type Angle = Int where 0 <= it <= full_circle

// The arc that begins at `start` and runs clockwise, through north if need be.
pub data Gap { start: Bearing, width: Angle }

pub fn Gap.end(self) -> Bearing { (@start + @width) % full_circle }

pub type Compass { pub readonly bearings: List<Bearing> = [] }
  claim every i in 0..@bearings.size {
    every j in i + 1..@bearings.size { @bearings[i] < @bearings[j] }
  }

pub fn Compass.new() -> Compass {
  claim result.bearings.is_empty()

  Compass {}
}

pub fn Compass.add(edit self, bearing: Bearing) {
  claim every other: Bearing {
    @bearings.has(other) == (other == bearing or (old @bearings).has(other))
  }

  at = @bearings.find_where(other => other >= bearing) else @bearings.size
  if at == @bearings.size or @bearings[at] != bearing { @bearings.insert(at, bearing) }
}

// How far you turn clockwise from one bearing until you next face the other. From a bearing to
// itself, that's all the way round.
pub spec fn turn(from: Int, to: Int) -> Int { (to - from - 1).floor_mod(full_circle) + 1 }

// The widest gap by its definition: the farthest that you can turn from one station without
// passing another. The bearings may come in any order, and may repeat.
pub spec fn widest_turn(bearings: [Bearing]) -> Int {
  if bearings.size == 0 { full_circle } else { widest_from(bearings, bearings) }
}

spec fn widest_from(starts: [Bearing], bearings: [Bearing]) -> Int {
  claim every from in starts { clear_turn(from, bearings) <= result }
  claim result == 0 or any from in starts { clear_turn(from, bearings) == result }

  last = starts.last() else return 0
  max(clear_turn(last, bearings), widest_from(starts[..starts.size - 1], bearings))
}

spec fn clear_turn(from: Bearing, bearings: [Bearing]) -> Int {
  claim result <= full_circle and every to in bearings { result <= turn(from, to) }
  claim result == full_circle or any to in bearings { result == turn(from, to) }

  last = bearings.last() else return full_circle
  min(turn(from, last), clear_turn(from, bearings[..bearings.size - 1]))
}

pub proof fn order_is_ignored(one: [Bearing], other: [Bearing]) {
  require every bearing: Bearing { one.has(bearing) == other.has(bearing) }
  claim widest_turn(one) == widest_turn(other)

  prove every from: Bearing { clear_turn(from, one) == clear_turn(from, other) }
  prove every from in one {
    other.has(from) and clear_turn(from, one) <= widest_from(other, other)
  }

  prove every from in other {
    one.has(from) and clear_turn(from, other) <= widest_from(one, one)
  }
}

// The gap between one station and the next one clockwise.
fn Compass.gap_after(self, at: Size) -> Gap {
  require at < @bearings.size
  claim result.start == @bearings[at]
  claim every other in @bearings { turn(result.start, other) >= result.width }
  claim turn(result.start, @bearings[(at + 1) % @bearings.size]) == result.width

  next = if at + 1 < @bearings.size { @bearings[at + 1] } else { @bearings[0] + full_circle }
  Gap { start: @bearings[at], width: next - @bearings[at] }
}

// What seismologists call the azimuthal gap.
pub fn Compass.widest_gap(self) -> Gap {
  claim if @bearings.is_empty() { result.width == full_circle } else { @bearings.has(result.start) }

  // No station is inside the gap.
  claim every other in @bearings { turn(result.start, other) >= result.width }

  // No gap is wider: from any station, you come to the next within that angle.
  claim every from in @bearings {
    any to in @bearings { turn(from, to) <= result.width }
  }

  if @bearings.is_empty() { return Gap { start: 0, width: full_circle } }

  var widest = @gap_after(0)
  for at in 1..@bearings.size {
    gap = @gap_after(at)
    if gap.width > widest.width { widest = gap }
  }

  widest
}

pub proof fn widest_gap_is_widest_turn(compass: Compass, bearings: [Bearing]) {
  require every bearing: Bearing { compass.bearings.has(bearing) == bearings.has(bearing) }
  claim compass.widest_gap().width == widest_turn(bearings)

  gap = compass.widest_gap()
  prove every from in bearings { clear_turn(from, bearings) <= gap.width }
  prove if bearings.size > 0 {
    bearings.has(gap.start) and clear_turn(gap.start, bearings) >= gap.width
  }
}

// The sum of the gaps' squares, which is least when the stations are evenly spread. It falls when
// any gap is split, even if the widest one stays as it was.
pub fn Compass.unevenness(self) -> Int {
  if @bearings.is_empty() { return full_circle * full_circle }

  var total = 0
  for at in 0..@bearings.size {
    width = @gap_after(at).width
    total += width * width
  }

  total
}

pub fn to_degrees(angle: Angle) -> F64 { F64(angle) / 100.0 }
