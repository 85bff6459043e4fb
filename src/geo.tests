import random

fn bearing(
  latitude: Latitude,
  longitude: Longitude,
  to_north: Latitude,
  to_east: Longitude,
) -> Bearing? {
  Position(latitude, longitude).bearing_to(Position(to_north, to_east))
}

// These were worked out to 50 digits with Python's mpmath, by vectors and not by this formula.
test bearing {
  // Around Ridgecrest, in each quarter and on either side of north
  35.77, -117.6, 35.9, -117.45           => 43_05
  35.77, -117.6, 35.6, -117.4            => 136_24
  35.77, -117.6, 35.52, -117.71          => 199_71
  35.77, -117.6, 35.81, -117.93          => 278_60
  35.77, -117.6, 36.1, -117.601          => 359_86
  35.77, -117.6, 36.1, -117.599          => 14
  35.77, -117.6, 35.77, -117.1           => 89_85

  // Around Kaikoura, in the south and east
  -42.69, 173.02, -42.4, 173.68          => 59_41
  -42.69, 173.02, -42.91, 173.27         => 140_26
  -42.69, 173.02, -43.53, 172.63         => 198_59
  -42.69, 173.02, -42.52, 172.83         => 320_49

  // Chile, Turkey, and Svalbard, where a degree of longitude is short
  -36.12, -72.9, -35.43, -71.66          => 55_92
  37.23, 37.01, 38.02, 36.49             => 332_62
  78.2, 15.6, 78.3, 16.6                 => 63_36

  // Across the date line, the equator, Greenwich and the pole
  51.4, 179.8, 51.9, -179.5              => 40_71
  -17.8, -179.7, -18.3, 179.6            => 232_98
  0.3, 98.1, -0.4, 97.6                  => 215_54
  43.1, -0.3, 42.8, 0.2                  => 129_17
  89.5, 10.0, 89.6, -150.0               => 351_12

  // Neighboring positions
  35.77, -117.6, 35.770001, -117.599999  => 39_05
  -42.69, 173.02, -42.690001, 173.019998 => 235_77
}

fn meters(latitude: Latitude, longitude: Longitude, to_north: Latitude, to_east: Longitude) -> Int {
  Position(latitude, longitude).meters_to(Position(to_north, to_east))
}

// These were worked out to 60 digits with Python's decimal, by chords and not by this formula.
test meters {
  // On either side of 60 km
  0.0, 0.0, 0.0, 0.539593          => 60_000
  0.0, 0.0, -0.539602, 0.0         => 60_001

  // Ridgecrest, Kaikoura, Chile and Svalbard
  35.77, -117.6, 35.9, -117.45     => 19_794
  -42.69, 173.02, -43.53, 172.63   => 98_623
  -36.12, -72.9, -35.43, -71.66    => 135_647
  78.2, 15.6, 78.3, 16.6           => 25_226

  // Across the date line and the pole, and from the pole
  51.4, 179.8, 51.9, -179.5        => 73_643
  89.5, 10.0, 89.6, -150.0         => 98_574
  -90.0, 0.0, -89.0, 77.0          => 111_195

  // The same point, near ones and opposite ones
  35.77, -117.6, 35.77, -117.6     => 0
  35.77, -117.6, 35.770004, -117.6 => 0
  35.77, -117.6, 35.770005, -117.6 => 1
  35.0, 45.0, 35.0, 135.0          => 7_871_769
  35.77, -117.6, -35.77, 62.4      => 20_015_087
}

type Vector = (F64, F64, F64)

fn vector(position: Position) -> Vector {
  (up, around) = (position.latitude().to_radians(), position.longitude().to_radians())
  (up.cos() * around.cos(), up.cos() * around.sin(), up.sin())
}

fn cross(a: Vector, b: Vector) -> Vector {
  (a.1 * b.2 - a.2 * b.1, a.2 * b.0 - a.0 * b.2, a.0 * b.1 - a.1 * b.0)
}

fn dot(a: Vector, b: Vector) -> F64 { a.0 * b.0 + a.1 * b.1 + a.2 * b.2 }

test "anywhere on Earth, a bearing points at its target" (seed: u64) {
  var rng = random.new(seed)
  (latitude, longitude) = (170.0 * rng.float() - 85.0, 360.0 * rng.float() - 180.0)
  reach = each(0.001, 0.1, 4.0)
  east_of = (longitude + reach * (2.0 * rng.float() - 1.0) + 540.0) % 360.0 - 180.0
  from = Position(latitude, longitude)
  to = Position(latitude + reach * (2.0 * rng.float() - 1.0), east_of)
  if from == to { return }

  east = cross((0.0, 0.0, 1.0), vector(from))
  north = cross(vector(from), east)
  exact = dot(vector(to), east).atan2(dot(vector(to), north)).to_degrees() * 100.0
  found = from.bearing_to(to) else panic("they're apart")

  // Rounding moves it by half a hundredth of a degree at most.
  expect [exact, exact + 360_00.0].any(it => (F64(found) - it).abs() < 0.501)
}

test "anywhere on Earth, a distance is the arc over its chord" (seed: u64) {
  var rng = random.new(seed)
  from = Position(180.0 * rng.float() - 90.0, 360.0 * rng.float() - 180.0)
  to = Position(180.0 * rng.float() - 90.0, 360.0 * rng.float() - 180.0)
  (a, b) = (vector(from), vector(to))
  chord = (a.0 - b.0, a.1 - b.1, a.2 - b.2)
  sum = (a.0 + b.0, a.1 + b.1, a.2 + b.2)
  exact = 2.0 * dot(chord, chord).sqrt().atan2(dot(sum, sum).sqrt()) * 6_371_000.0
  expect (F64(from.meters_to(to)) - exact).abs() < 0.501
}
