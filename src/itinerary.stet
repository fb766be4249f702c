// Works out what goes on the card: the stops, the legs between them, and what's left off.
import ./geo { Millimeters }
import ./gpx { Document, Warning, Waypoint }
import ./stops { Stop }
import ./trail { Measure, Point }

pub data Visit { name: Text, is_repeat: Bool }

// `legs[i]` leads from `visits[i]` to `visits[i + 1]`.
pub data Itinerary {
  title: Text?,
  visits: List<Visit>,
  legs: List<Measure>,
  distance_before: Millimeters,  // of track before the first stop
  distance_after: Millimeters,   // of track after the last stop
} where legs.size >= 1 and visits.size == legs.size + 1

pub table NoCard | reason: Str {
  no_track       | "it has no track points"
  too_few_stops  | "its track makes fewer than two stops at named waypoints"
}

// Adds a warning for each waypoint that's left off, even if it then fails with NoCard.
pub fn plan(document: Document, tolerance: Millimeters, edit warnings: List<Warning>) -> Itinerary {
  points = document.points
  if points.is_empty() { fail NoCard.no_track }

  waypoints = document.waypoints
  matching = stops.match_waypoints(points, waypoints, tolerance)
  for index in matching.left_off { warnings.push(left_off(waypoints[index], points, tolerance)) }

  [first, .., last] = matching.stops else fail NoCard.too_few_stops
  var visits = List<Visit>(), is_visited = List.filled(waypoints.size, false)
  for stop in matching.stops {
    name = waypoints[stop.waypoint].name else panic("only named waypoints are stops")
    visits.push(Visit { name, is_repeat: is_visited[stop.waypoint] })
    is_visited[stop.waypoint] = true
  }

  Itinerary {
    title: document.title,
    visits,
    legs: legs_between(matching.stops, points),
    distance_before: trail.measure(points[..=first.point]).distance,
    distance_after: trail.measure(points[last.point..]).distance,
  }
}

fn left_off(waypoint: Waypoint, points: [Point], tolerance: Millimeters) -> Warning {
  reason = why_left_off(waypoint, points, tolerance)
  Warning { place_in_file: waypoint.place_in_file, message: "{reason}, so it's left off the card" }
}

fn why_left_off(waypoint: Waypoint, points: [Point], tolerance: Millimeters) -> Text {
  name = waypoint.name else return "a waypoint has no name"
  away = stops.distance_to_track(points, waypoint.position) else panic("there are points")

  // Rounding up keeps the figure above the tolerance.
  how_far = "{away.ceil_div(1000).with_commas()} m from the nearest track point"
  "waypoint \"{name}\" is {how_far} (the tolerance is {(tolerance / 1000).with_commas()} m)"
}

fn legs_between(route: [Stop], points: [Point]) -> List<Measure> {
  proved require route.size >= 2 and stops.in_walking_order(route)
  proved require every stop in route { stop.point < points.size }
  claim result.size == route.size - 1
  claim every i, leg in result {
    trail.describes(leg, points[route[i].point..=route[i + 1].point])
  }

  // No stretch of the track between the first stop and the last is lost, or counted twice.
  claim result.sum(leg => leg.distance)
    == trail.walked(points[route[0].point..=route[route.size - 1].point])

  var legs = List<Measure>()
  for i in 1..route.size {
    proof trail.distance_adds_up(points, route[0].point, route[i - 1].point, route[i].point)
    legs.push(trail.measure(points[route[i - 1].point..=route[i].point]))
  }

  legs
}

pub fn total(legs: [Measure]) -> Measure {
  Measure {
    distance: legs.sum(leg => leg.distance),
    climb: legs.sum(leg => leg.climb),
    gaps: legs.sum(leg => leg.gaps),
    is_climb_incomplete: legs.any(leg => leg.is_climb_incomplete),
  }
}
