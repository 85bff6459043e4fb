// Positions on the Earth.

pub type Latitude = F64 where -90.0 <= it <= 90.0
pub type Longitude = F64 where -180.0 <= it <= 180.0

// In millionths of a degree, which is about 11 cm. Each point has only one Position, so that `==`
// says whether two are the same place.
pub data Position { north: Int, east: Int }
  where -90_000_000 <= north <= 90_000_000, -180_000_000 < east <= 180_000_000

fn to_millionths(degrees: F64) -> Int {
  (degrees * 1e6).round().to_int() else panic("a coordinate is a small number")
}

pub fn Position.new(latitude: Latitude, longitude: Longitude) -> Position {
  (north, east) = (to_millionths(latitude), to_millionths(longitude))
  if north.abs() == 90_000_000 { return Position { north, east: 0 } }
  Position { north, east: if east == -180_000_000 { 180_000_000 } else { east } }
}

pub fn Position.latitude(self) -> F64 { F64(@north) / 1e6 }

pub fn Position.longitude(self) -> F64 { F64(@east) / 1e6 }

test "a point has one position, however it's written" {
  expect Position(-17.5, 180.0) == Position(-17.5, -180.0)
  expect Position(90.0, 12.0) == Position(90.0, -70.0)
  expect Position(35.1234564, 0.0) == Position(35.123456, -0.0)
}
