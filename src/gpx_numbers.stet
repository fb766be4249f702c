// Reads coordinates and elevations, which GPX writes as XML Schema decimals.
import decimal { Unbounded }
import ./geo { Latitude, Longitude }
import ./trail { Elevation }

// `problem` finishes a sentence that begins with the number.
pub table BadNumber | problem: Str {
  not_decimal       | "isn't a decimal number"
  latitude_range    | "is impossible: it has to be from -90 to 90"
  longitude_range   | "is impossible: it has to be at least -180 and less than 180"
  bounds_range      | "is impossible: it has to be from -180 to 180"
  elevation_range   | "is impossible: it has to be from -12000 to 100000 meters"
}

pub fn latitude(text: Str) -> Latitude {
  number = read_decimal(text)
  if compare(number, -90) < 0 or compare(number, 90) > 0 { fail BadNumber.latitude_range }
  nearest_float(number)
}

pub fn longitude(text: Str) -> Longitude {
  number = read_decimal(text)
  if compare(number, -180) < 0 or compare(number, 180) >= 0 { fail BadNumber.longitude_range }
  nearest_float(number)
}

// Unlike a point, a box can reach the edge of the map on either side.
pub fn bounds_longitude(text: Str) -> Longitude {
  number = read_decimal(text)
  if compare(number, -180) < 0 or compare(number, 180) > 0 { fail BadNumber.bounds_range }
  nearest_float(number)
}

// Returns none for the two numbers that elevation data uses for "no data".
pub fn elevation(text: Str) -> Elevation? {
  number = read_decimal(text)
  if number.int() is some(-9999 | -32768) { return none }

  meters = number.float() else fail BadNumber.elevation_range
  millimeters = (meters * 1000.0).round().to_int() else fail BadNumber.elevation_range
  some(Elevation.of(millimeters) else fail BadNumber.elevation_range)
}

// The number is kept exact, so that rounding can't move a coordinate into or out of its range.
fn read_decimal(text: Str) -> Unbounded {
  if text.has('e') or text.has('E') { fail BadNumber.not_decimal }
  Unbounded.read(text.trim()) else fail BadNumber.not_decimal
}

fn compare(number: Unbounded, limit: Int) -> Int { number.compare(Unbounded.of_int(limit)) }

fn nearest_float(degrees: Unbounded) -> F64 { degrees.float() else panic("its range was checked") }
