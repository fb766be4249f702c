import ./places { Place, textbook_distance }

expect distance(Position(46.5, 8.0), Position(46.5, 8.0)) == 0

// A degree of a great circle is 111,195.080 m.
expect distance(Position(0.0, 0.0), Position(1.0, 0.0)) == 111_195_080
expect distance(Position(0.0, 179.5), Position(0.0, -179.5)) == 111_195_080
expect distance(Position(89.5, 0.0), Position(89.5, -180.0)) == 111_195_080
expect distance(Position(90.0, 10.0), Position(90.0, -120.0)) == 0
expect distance(Position(46.5, 8.0), Position(46.500001, 8.0)) == 111

fn position(place: Place) -> Position { Position(F64(place.north) / 1e6, F64(place.east) / 1e6) }

test "distances agree with another formula" (a: Place, b: Place) {
  expected = textbook_distance(a, b)

  // The haversine formula loses precision when the places are almost opposite each other.
  tolerance = if expected < 20_000e6 { 1.0 } else { 500.0 }
  expect (F64(distance(position(a), position(b))) - expected).abs() <= tolerance
}

test "opposite places are half the circumference apart" (place: Place) {
  east = if place.east < 0 { place.east + 180_000_000 } else { place.east - 180_000_000 }
  opposite = Place { north: -place.north, east }
  expect (distance(position(place), position(opposite)) - 20_015_114_442).abs() <= 500
}

test "any two coordinates have one distance, whichever comes first" (
  north: (Latitude, Latitude),
  east: (Longitude, Longitude),
) {
  (a, b) = (Position(north.0, east.0), Position(north.1, east.1))
  expect distance(a, a) == 0
  expect distance(a, b) == distance(b, a)
  expect distance(a, b) <= 20_015_114_442
}
