import math { pi }

expect distance(Position(46.5, 8.0), Position(46.5, 8.0)) == 0

// A degree of a great circle is 111,195.080 m.
expect distance(Position(0.0, 0.0), Position(1.0, 0.0)) == 111_195_080
expect distance(Position(0.0, 179.5), Position(0.0, -179.5)) == 111_195_080
expect distance(Position(89.5, 0.0), Position(89.5, -180.0)) == 111_195_080
expect distance(Position(90.0, 10.0), Position(90.0, -120.0)) == 0
expect distance(Position(46.5, 8.0), Position(46.500001, 8.0)) == 111

type MicroLatitude = Int where -90_000_000 <= it <= 90_000_000
type MicroLongitude = Int where -180_000_000 <= it <= 180_000_000
type Place { north: MicroLatitude, east: MicroLongitude }

fn Place.position(self) -> Position { Position(F64(@north) / 1e6, F64(@east) / 1e6) }

// Vincenty's formula for a sphere, which is accurate at every distance.
fn textbook_distance(a: Place, b: Place) -> F64 {
  radians = pi / 180e6
  (north_a, north_b) = (F64(a.north) * radians, F64(b.north) * radians)
  east = F64(b.east - a.east) * radians
  across = north_b.cos() * east.sin()
  along = north_a.cos() * north_b.sin() - north_a.sin() * north_b.cos() * east.cos()
  cosine = north_a.sin() * north_b.sin() + north_a.cos() * north_b.cos() * east.cos()
  6_371_008_800.0 * across.hypot(along).atan2(cosine)
}

test "distances agree with another formula" (a: Place, b: Place) {
  expected = textbook_distance(a, b)

  // The haversine formula loses precision when the places are almost opposite each other.
  tolerance = if expected < 20_000e6 { 1.0 } else { 500.0 }
  expect (F64(distance(a.position(), b.position())) - expected).abs() <= tolerance
}

test "opposite places are half the circumference apart" (place: Place) {
  east = if place.east < 0 { place.east + 180_000_000 } else { place.east - 180_000_000 }
  opposite = Place { north: -place.north, east }
  expect (distance(place.position(), opposite.position()) - 20_015_114_442).abs() <= 500
}
