// Places in whole millionths of a degree, and formulas that share nothing with the program's.
import math { pi }

pub type MicroLatitude = Int where -90_000_000 <= it <= 90_000_000
pub type MicroLongitude = Int where -180_000_000 <= it <= 180_000_000
pub data Place { north: MicroLatitude, east: MicroLongitude }

// Vincenty's formula for a sphere, which is accurate at every distance. It gives millimeters.
pub fn textbook_distance(a: Place, b: Place) -> F64 {
  radians = pi / 180e6
  (north_a, north_b) = (F64(a.north) * radians, F64(b.north) * radians)
  east = F64(b.east - a.east) * radians
  across = north_b.cos() * east.sin()
  along = north_a.cos() * north_b.sin() - north_a.sin() * north_b.cos() * east.cos()
  cosine = north_a.sin() * north_b.sin() + north_a.cos() * north_b.cos() * east.cos()
  6_371_008_800.0 * across.hypot(along).atan2(cosine)
}

// The direction from `a` to `b`, in radians clockwise from north.
pub fn textbook_bearing(a: Place, b: Place) -> F64 {
  radians = pi / 180e6
  (north_a, north_b) = (F64(a.north) * radians, F64(b.north) * radians)
  east = F64(b.east - a.east) * radians
  (north_b.cos() * east.sin()).atan2(
    north_a.cos() * north_b.sin() - north_a.sin() * north_b.cos() * east.cos()
  )
}
