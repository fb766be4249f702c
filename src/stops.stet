// Matches waypoints to track points, and puts them in walking order.
import ./geo { Millimeters, Position }
import ./trail { Point }

// One visit to a waypoint. Both fields are indexes.
pub data Stop { point: Size, waypoint: Size }

// Returns the index of the nearest point in each pass that comes within `tolerance` of the place.
// A pass lasts until the track is more than twice that far away, so that a track which wobbles on
// the edge of the tolerance makes just one.
fn visits(points: [Point], place: Position, tolerance: Millimeters) -> List<Size> {
  claim every at in result {
    at < points.size and geo.distance(points[at].position, place) <= tolerance
  }

  claim result.is_empty() == not is_near(points, place, tolerance)

  var found = List<Size>()
  var nearest_in_pass: Millimeters? = none
  for at, point in points {
    invariant nearest_in_pass is none or not found.is_empty()

    away = geo.distance(point.position, place)
    if away > tolerance {
      if away - tolerance > tolerance { nearest_in_pass = none }
    } else if nearest_in_pass is not some(nearest) {
      found.push(at)
      nearest_in_pass = away
    } else if away < nearest {
      found[found.size - 1] = at
      nearest_in_pass = away
    }
  }

  found
}

pub spec fn is_near(points: [Point], place: Position, tolerance: Int) -> Bool {
  any point in points { geo.distance(point.position, place) <= tolerance }
}

pub spec fn in_walking_order(stops: [Stop]) -> Bool {
  every i in 1..stops.size { stops[i - 1].point <= stops[i].point }
}

pub data Matching {
  stops: List<Stop>,
  too_far: List<Size>,  // The indexes of the waypoints that have no stop.
}

// Stops at the same point stay in the order of their waypoints.
pub fn match_waypoints(points: [Point], waypoints: [Position], tolerance: Millimeters) -> Matching {
  claim in_walking_order(result.stops)
  claim every stop in result.stops {
    stop.point < points.size
      and stop.waypoint < waypoints.size
      and geo.distance(points[stop.point].position, waypoints[stop.waypoint]) <= tolerance
  }

  claim every waypoint, place in waypoints {
    if is_near(points, place, tolerance) {
      any stop in result.stops { stop.waypoint == waypoint }
    } else {
      result.too_far.has(waypoint)
    }
  }

  claim every waypoint in result.too_far {
    waypoint < waypoints.size and not is_near(points, waypoints[waypoint], tolerance)
  }

  var stops = List<Stop>(), too_far = List<Size>()
  for waypoint, place in waypoints {
    invariant every done in 0..waypoint {
      if is_near(points, waypoints[done], tolerance) {
        any stop in stops { stop.waypoint == done }
      } else {
        too_far.has(done)
      }
    }

    found = visits(points, place, tolerance)
    if found.is_empty() { too_far.push(waypoint) }
    stops.append(found.map(point => Stop { point, waypoint }))
  }

  stops.sort_by(stop => stop.point)
  Matching { stops, too_far }
}

// Returns none if there are no points.
pub fn distance_to_track(points: [Point], place: Position) -> Millimeters? {
  points.map(point => geo.distance(point.position, place)).min()
}
