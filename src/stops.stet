// Matches waypoints to track points, and puts them in walking order.
import ./geo { Millimeters, Position }
import ./trail { Point }

// One visit to a waypoint. Both fields are indexes.
pub data Stop { point: Size, waypoint: Size }

// Two points are in one pass of a place if the track between them is never more than twice the
// tolerance from it. So a track which wobbles on the edge of the tolerance makes just one pass.
spec fn in_one_pass(points: [Point], place: Position, tolerance: Int, a: Int, b: Int) -> Bool {
  every at, point in points {
    if a <= at <= b or b <= at <= a { how_far(point, place) <= 2 * tolerance }
  }
}

// Whether `other` is a better stop than `at` for its pass: it's nearer, or as near and earlier.
spec fn beats(points: [Point], place: Position, tolerance: Int, other: Int, at: Int) -> Bool {
  (some(rival), some(point)) = (points.get(other), points.get(at)) else return false
  in_one_pass(points, place, tolerance, at, other)
    and (how_far(rival, place) < how_far(point, place)
      or (how_far(rival, place) == how_far(point, place) and other < at))
}

pub spec fn is_stop(points: [Point], place: Position, tolerance: Int, at: Int) -> Bool {
  0 <= at < points.size
    and how_far(points[at], place) <= tolerance
    and every other in 0..points.size { not beats(points, place, tolerance, other, at) }
}

spec fn how_far(point: Point, place: Position) -> Int { geo.distance(point.position, place) }

// Each time that the track comes within the tolerance, there's a stop, which is no further away.
pub proof fn no_pass_is_dropped(points: [Point], place: Position, tolerance: Int, at: Int) {
  require 0 <= at < points.size and how_far(points[at], place) <= tolerance
  decreases (how_far(points[at], place), at)

  claim any stop in 0..points.size {
    is_stop(points, place, tolerance, stop)
      and in_one_pass(points, place, tolerance, at, stop)
      and how_far(points[stop], place) <= how_far(points[at], place)
  }

  better =
    range_list(0, points.size).first_where(other => beats(points, place, tolerance, other, at))
  if better is some(other) { no_pass_is_dropped(points, place, tolerance, other) }
}

// The walker has really been away between two stops at one place.
pub proof fn no_pass_is_listed_twice(
  points: [Point],
  place: Position,
  tolerance: Int,
  a: Int,
  b: Int,
) {
  require a < b, is_stop(points, place, tolerance, a), is_stop(points, place, tolerance, b)

  claim any at in a..b { how_far(points[at], place) > 2 * tolerance }
}

// Returns the index of the nearest point in each pass that comes within `tolerance` of the place.
fn visits(points: [Point], place: Position, tolerance: Millimeters) -> List<Size> {
  claim every at in result { is_stop(points, place, tolerance, at) }
  claim every at in 0..points.size {
    if is_stop(points, place, tolerance, at) { result.has(at) }
  }

  claim every j in 0..result.size {
    every i in 0..j { result[i] < result[j] }
  }

  claim result.is_empty() == not is_near(points, place, tolerance)

  var found = List<Size>()
  var nearest_in_pass: Millimeters? = none
  spec var pass_start = 0
  for at, point in points {
    invariant 0 <= pass_start <= at
    invariant pass_start == 0 or how_far(points[pass_start - 1], place) > 2 * tolerance
    invariant every i in pass_start..at { how_far(points[i], place) <= 2 * tolerance }
    invariant every i in found { i < at and how_far(points[i], place) <= tolerance }
    invariant every j in 0..found.size {
      every i in 0..j { found[i] < found[j] }
    }

    invariant every i in found {
      if i < pass_start { is_stop(points, place, tolerance, i) }
    }

    invariant every i in 0..pass_start {
      if is_stop(points, place, tolerance, i) { found.has(i) }
    }

    invariant if nearest_in_pass is some(nearest) {
      found.last() is some(best)
        and best >= pass_start
        and nearest == how_far(points[best], place)
        and (every i in 0..found.size - 1 { found[i] < pass_start })
        and (every i in pass_start..best { nearest < how_far(points[i], place) })
        and (every i in best..at { nearest <= how_far(points[i], place) })
    } else {
      (every i in found { i < pass_start })
        and (every i in pass_start..at { tolerance < how_far(points[i], place) })
    }

    away = geo.distance(point.position, place)
    if away > tolerance {
      if away - tolerance > tolerance {
        nearest_in_pass = none
        spec pass_start = at + 1
      }
    } else if nearest_in_pass is not some(nearest) {
      found.push(at)
      nearest_in_pass = away
    } else if away < nearest {
      found[found.size - 1] = at
      nearest_in_pass = away
    }
  }

  found
}

pub spec fn is_near(points: [Point], place: Position, tolerance: Int) -> Bool {
  any point in points { geo.distance(point.position, place) <= tolerance }
}

pub spec fn in_walking_order(stops: [Stop]) -> Bool {
  every i in 1..stops.size { stops[i - 1].point <= stops[i].point }
}

pub data Matching {
  stops: List<Stop>,
  too_far: List<Size>,  // The indexes of the waypoints that have no stop.
}

// Stops at the same point stay in the order of their waypoints.
pub fn match_waypoints(points: [Point], waypoints: [Position], tolerance: Millimeters) -> Matching {
  claim in_walking_order(result.stops)
  claim every stop in result.stops {
    stop.point < points.size
      and stop.waypoint < waypoints.size
      and geo.distance(points[stop.point].position, waypoints[stop.waypoint]) <= tolerance
  }

  claim every waypoint, place in waypoints {
    if is_near(points, place, tolerance) {
      any stop in result.stops { stop.waypoint == waypoint }
    } else {
      result.too_far.has(waypoint)
    }
  }

  claim every waypoint in result.too_far {
    waypoint < waypoints.size and not is_near(points, waypoints[waypoint], tolerance)
  }

  var stops = List<Stop>(), too_far = List<Size>()
  for waypoint, place in waypoints {
    invariant every done in 0..waypoint {
      if is_near(points, waypoints[done], tolerance) {
        any stop in stops { stop.waypoint == done }
      } else {
        too_far.has(done)
      }
    }

    found = visits(points, place, tolerance)
    if found.is_empty() { too_far.push(waypoint) }
    stops.append(found.map(point => Stop { point, waypoint }))
  }

  stops.sort_by(stop => stop.point)
  Matching { stops, too_far }
}

// Returns none if there are no points.
pub fn distance_to_track(points: [Point], place: Position) -> Millimeters? {
  points.map(point => geo.distance(point.position, place)).min()
}
