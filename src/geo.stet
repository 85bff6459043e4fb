// Positions on the Earth, and the directions and distances between them.
import ./compass { Bearing, full_circle }

pub type Latitude = F64 where -90.0 <= it <= 90.0
pub type Longitude = F64 where -180.0 <= it <= 180.0

// In millionths of a degree, which is about 11 cm. Each point has only one Position, so that `==`
// says whether two are the same place.
pub data Position { north: Int, east: Int }
  where -90_000_000 <= north <= 90_000_000, -180_000_000 < east <= 180_000_000

fn to_millionths(degrees: F64) -> Int {
  (degrees * 1e6).round().to_int() else panic("a coordinate is a small number")
}

pub fn Position.new(latitude: Latitude, longitude: Longitude) -> Position {
  (north, east) = (to_millionths(latitude), to_millionths(longitude))
  if north.abs() == 90_000_000 { return Position { north, east: 0 } }
  Position { north, east: if east == -180_000_000 { 180_000_000 } else { east } }
}

pub fn Position.latitude(self) -> F64 { F64(@north) / 1e6 }

pub fn Position.longitude(self) -> F64 { F64(@east) / 1e6 }

// The direction in which the great circle to `target` sets out, on a sphere. A point has no
// direction from itself.
pub fn Position.bearing_to(self, target: Position) -> Bearing? {
  if self == target { return none }

  (from, to) = (@latitude().to_radians(), target.latitude().to_radians())
  apart = (target.longitude() - @longitude()).to_radians()
  east = apart.sin() * to.cos()
  north = from.cos() * to.sin() - from.sin() * to.cos() * apart.cos()
  hundredths = (east.atan2(north).to_degrees() * 100.0).round().to_int()
    else panic("an angle is a small number")
  hundredths.floor_mod(full_circle)
}

const earth_radius_meters = 6_371_000.0

// The distance along the great circle, on a sphere. This formula stays accurate both for
// neighboring points and for opposite ones.
pub fn Position.meters_to(self, target: Position) -> Int {
  (from, to) = (@latitude().to_radians(), target.latitude().to_radians())
  apart = (target.longitude() - @longitude()).to_radians()
  east = apart.sin() * to.cos()
  north = from.cos() * to.sin() - from.sin() * to.cos() * apart.cos()
  up = from.sin() * to.sin() + from.cos() * to.cos() * apart.cos()
  angle = (east * east + north * north).sqrt().atan2(up)
  (angle * earth_radius_meters).round().to_int() else panic("a distance is a small number")
}

test "bearings run clockwise from north" {
  origin = Position(0.0, 0.0)
  expect origin.bearing_to(Position(1.0, 0.0)) == 0
  expect origin.bearing_to(Position(0.0, 1.0)) == 90_00
  expect origin.bearing_to(Position(-1.0, 0.0)) == 180_00
  expect origin.bearing_to(Position(0.0, -1.0)) == 270_00
  expect origin.bearing_to(Position(1.0, -0.000001)) == 0  // This rounds up to a full circle.
  expect origin.bearing_to(origin) is none
}

test "bearings follow the globe, and cross the date line" {
  expect Position(35.0, 45.0).bearing_to(Position(35.0, 135.0)) == 60_16  // Baghdad to Osaka
  expect Position(0.0, 179.9).bearing_to(Position(0.0, -179.9)) == 90_00
  expect Position(0.0, -179.9).bearing_to(Position(0.0, 179.9)) == 270_00
}

test "a point has one position, however it's written" {
  expect Position(-17.5, 180.0) == Position(-17.5, -180.0)
  expect Position(90.0, 12.0) == Position(90.0, -70.0)
  expect Position(35.1234564, 0.0) == Position(35.123456, -0.0)
}
