fn compass_of(bearings: [Bearing]) -> Compass {
  var compass = Compass()
  for bearing in bearings { compass.add(bearing) }
  compass
}

test "the widest gap may span north" {
  gap = compass_of([200_00, 100_00, 150_00]).widest_gap()
  expect gap == Gap { start: 200_00, width: 260_00 } and gap.end() == 100_00
}

test "stations on either side of north are neighbors" {
  expect compass_of([350_00, 10_00]).widest_gap() == Gap { start: 10_00, width: 340_00 }
  expect compass_of([359_99, 0, 180_00]).widest_gap().width == 180_00
}

test "it takes two directions to close any of the circle" {
  expect compass_of([]).widest_gap().width == 360_00
  expect compass_of([90_00]).widest_gap().width == 360_00
  expect compass_of([90_00, 90_00]).widest_gap().width == 360_00
}

test "splitting one of two equal gaps makes the spread more even" {
  (before, after) = (compass_of([0, 180_00]), compass_of([0, 180_00, 270_00]))
  expect after.widest_gap().width == before.widest_gap().width
  expect after.unevenness() == 180_00 * 180_00 + 2 * 90_00 * 90_00
  expect after.unevenness() < before.unevenness()
}

test "where north is makes no difference" (bearings: List<Bearing>, rotation: Bearing) {
  plain = compass_of(bearings)
  rotated = compass_of(bearings.map<Bearing>(bearing => (bearing + rotation) % 360_00))
  expect rotated.widest_gap().width == plain.widest_gap().width
  expect rotated.unevenness() == plain.unevenness()
}

test "another station never widens the gap" (bearings: List<Bearing>, added: Bearing) {
  expect compass_of(bearings + [added]).widest_gap().width
    <= compass_of(bearings).widest_gap().width
}
