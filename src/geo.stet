// Places on the Earth, and the distances between them.

pub type Latitude = F64 where -90.0 <= it <= 90.0
pub type Longitude = F64 where -180.0 <= it <= 180.0

// Lengths are whole millimeters, so that adding them up is exact.
pub type Millimeters = Int where it >= 0

// A distance as the card prints it.
pub fn hundredths_of_km(distance: Millimeters) -> Int {
  claim distance - 5000 < result * 10_000 <= distance + 5000

  distance.mul_div(1, 10_000, :half_up) else never
}

// A climb as the card prints it.
pub fn whole_meters(climb: Millimeters) -> Int {
  claim climb - 500 < result * 1000 <= climb + 500

  climb.mul_div(1, 1000, :half_up) else never
}

// The mean radius, as the IUGG defines it.
const earth_radius_mm = 6_371_008_800.0

type Component = F64 where -1.0 <= it <= 1.0

// A point on the unit sphere. In this form the poles and the 180th meridian need no special cases.
pub type Position { x: Component, y: Component, z: Component }

pub fn Position.new(latitude: Latitude, longitude: Longitude) -> Position {
  north = latitude.to_radians()
  east = longitude.to_radians()
  Position { x: north.cos() * east.cos(), y: north.cos() * east.sin(), z: north.sin() }
}

// Returns the great-circle distance. This is the haversine formula, written with the chord.
pub fn distance(a: Position, b: Position) -> Millimeters {
  (dx, dy, dz) = (a.x - b.x, a.y - b.y, a.z - b.z)

  // Rounding can make the chord between opposite points slightly longer than the diameter.
  half_chord = min((dx * dx + dy * dy + dz * dz).sqrt() / 2.0, 1.0)
  (2.0 * earth_radius_mm * half_chord.asin()).round().to_int(0)
    else panic("a distance on the Earth is finite")
}

// Returns how many millimeters past the middle of a step the place lies, in the step's direction.
// It's negative before the middle, and 0 if the step has no length. It works from distances that
// are rounded to a millimeter, so it's rough if the place is far from a short step.
pub fn past_middle_of_step(place: Position, from: Position, to: Position) -> Int {
  length = distance(from, to)
  if length == 0 { return 0 }

  (behind, ahead) = (distance(from, place), distance(place, to))
  (behind - ahead).mul_div(behind + ahead, 2 * length, :floor)
    else panic("the two distances differ by no more than the step's length")
}

// Returns how many millimeters past the end of a step the place lies, in the step's direction.
// It works from directions, so it's right to the millimeter, and places that are side by side tie.
// That's why it can't share a formula with `past_middle_of_step`: stops would change their order.
pub fn past_end_of_step(place: Position, from: Position, to: Position) -> Int {
  back = direction(to, from) else return 0
  angle = -dot(place.vector(), back).atan2(dot(place.vector(), to.vector()))
  (earth_radius_mm * angle).round().to_int() else panic("a distance on the Earth is finite")
}

// This is 10 degrees, with enough to spare that rounding can't leave out a turn of exactly that.
const turn_back_degrees = 10.000_001

// Whether the step out of `here` heads within 10 degrees of straight back along the step in.
pub fn turns_back(from: Position, here: Position, to: Position) -> Bool {
  (some(back), some(onward)) = (direction(here, from), direction(here, to)) else return false
  dot(back, onward) >= turn_back_degrees.to_radians().cos()
}

type Vector = (F64, F64, F64)

fn Position.vector(self) -> Vector { (@x, @y, @z) }

fn dot(a: Vector, b: Vector) -> F64 { a.0 * b.0 + a.1 * b.1 + a.2 * b.2 }

// Returns the level unit vector at `from` that points to `to`, or none if no one way leads there.
fn direction(from: Position, to: Position) -> Vector? {
  chord = (to.x - from.x, to.y - from.y, to.z - from.z)
  upward = dot(chord, from.vector())
  level = (chord.0 - upward * from.x, chord.1 - upward * from.y, chord.2 - upward * from.z)
  length = dot(level, level).sqrt()
  if length == 0.0 { return none }
  (level.0 / length, level.1 / length, level.2 / length)
}
