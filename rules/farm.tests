const origin = Point { east: 0, north: 0 }

test "sailing time is rounded up to a whole minute" {
  boat = Boat { seats: 12, knots: 20, wave_limit: 150 }
  expect boat.sailing_minutes(origin, origin) == 0
  expect boat.sailing_minutes(origin, Point { east: 0, north: -1 }) == 1
  expect boat.sailing_minutes(origin, Point { east: 37_040, north: 0 }) == 60
  expect boat.sailing_minutes(origin, Point { east: 37_040, north: 1 }) == 61
  expect boat.sailing_minutes(origin, Point { east: -3 * 7408, north: 4 * 7408 }) == 60
}

test "sailing time agrees with floating point" (boat: Boat, from: Point, to: Point) {
  meters = F64(to.east - from.east).hypot(F64(to.north - from.north))
  exact = meters / (F64(boat.knots) * 1852.0 / 60.0)
  minutes = F64(boat.sailing_minutes(from, to))

  // The distance is rounded up too, by under a meter, which takes under 0.04 minutes at one knot.
  expect exact - 0.000_001 <= minutes < exact + 1.04
}

test "a detour is never quicker" (boat: Boat, from: Point, via: Point, to: Point) {
  detour = boat.sailing_minutes(from, via) + boat.sailing_minutes(via, to)
  expect boat.sailing_minutes(from, to) <= detour
}
