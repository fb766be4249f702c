// Matches waypoints to track points, and puts them in walking order.
import ./geo { Millimeters, Position }
import ./gpx { Waypoint }
import ./trail { Point }

// One pass of a waypoint, at its nearest track point. Both fields are indexes.
pub data Stop { point: Size, waypoint: Size }

// Two points are in one pass of a place if the track between them is never more than twice the
// tolerance from it. So a track which wobbles on the edge of the tolerance makes just one pass.
spec fn in_one_pass(points: [Point], place: Position, tolerance: Int, a: Int, b: Int) -> Bool {
  every at, point in points {
    if a <= at <= b or b <= at <= a { how_far(point, place) <= 2 * tolerance }
  }
}

// Whether `other` is a better stop than `at` for its pass: it's nearer, or as near and earlier.
spec fn beats(points: [Point], place: Position, tolerance: Int, other: Int, at: Int) -> Bool {
  (some(rival), some(point)) = (points.get(other), points.get(at)) else return false
  in_one_pass(points, place, tolerance, at, other)
    and (how_far(rival, place) < how_far(point, place)
      or (how_far(rival, place) == how_far(point, place) and other < at))
}

pub spec fn is_stop(points: [Point], place: Position, tolerance: Int, at: Int) -> Bool {
  0 <= at < points.size
    and how_far(points[at], place) <= tolerance
    and every other in 0..points.size { not beats(points, place, tolerance, other, at) }
}

spec fn how_far(point: Point, place: Position) -> Int { geo.distance(point.position, place) }

// Each time that the track comes within the tolerance, there's a stop, which is no further away.
pub proof fn no_pass_is_dropped(points: [Point], place: Position, tolerance: Int, at: Int) {
  require 0 <= at < points.size and how_far(points[at], place) <= tolerance
  decreases (how_far(points[at], place), at)

  claim any stop in 0..points.size {
    is_stop(points, place, tolerance, stop)
      and in_one_pass(points, place, tolerance, at, stop)
      and how_far(points[stop], place) <= how_far(points[at], place)
  }

  better =
    range_list(0, points.size).first_where(other => beats(points, place, tolerance, other, at))
  if better is some(other) { no_pass_is_dropped(points, place, tolerance, other) }
}

// The walker has really been away between two stops at one place.
pub proof fn no_pass_is_listed_twice(
  points: [Point],
  place: Position,
  tolerance: Int,
  a: Int,
  b: Int,
) {
  require a < b, is_stop(points, place, tolerance, a), is_stop(points, place, tolerance, b)

  claim any at in a..b { how_far(points[at], place) > 2 * tolerance }
}

// Returns the index of the nearest point in each pass that comes within `tolerance` of the place.
fn stop_points(points: [Point], place: Position, tolerance: Millimeters) -> List<Size> {
  claim every at in result { is_stop(points, place, tolerance, at) }
  claim every at in 0..points.size {
    if is_stop(points, place, tolerance, at) { result.has(at) }
  }

  claim every j in 0..result.size {
    every i in 0..j { result[i] < result[j] }
  }

  claim result.is_empty() == not is_near(points, place, tolerance)

  var found = List<Size>()
  var nearest_in_pass: Millimeters? = none
  spec var pass_start = 0
  for at, point in points {
    // The current pass began at `pass_start`, and the stops before it are final.
    invariant 0 <= pass_start <= at
    invariant pass_start == 0 or how_far(points[pass_start - 1], place) > 2 * tolerance
    invariant every i in pass_start..at { how_far(points[i], place) <= 2 * tolerance }
    invariant every i in found { i < at and how_far(points[i], place) <= tolerance }

    invariant every i in found {
      if i < pass_start { is_stop(points, place, tolerance, i) }
    }

    invariant every i in 0..pass_start {
      if is_stop(points, place, tolerance, i) { found.has(i) }
    }

    // If this pass has come within the tolerance, the last stop is its best point so far.
    invariant if nearest_in_pass is some(nearest) {
      found.last() is some(best)
        and best >= pass_start
        and nearest == how_far(points[best], place)
        and (every i in 0..found.size - 1 { found[i] < pass_start })
        and (every i in pass_start..best { nearest < how_far(points[i], place) })
        and (every i in best..at { nearest <= how_far(points[i], place) })
    } else {
      (every i in found { i < pass_start })
        and (every i in pass_start..at { tolerance < how_far(points[i], place) })
    }

    away = geo.distance(point.position, place)
    if away > tolerance {
      if away - tolerance > tolerance {
        nearest_in_pass = none
        spec pass_start = at + 1
      }
    } else if nearest_in_pass is not some(nearest) {
      found.push(at)
      nearest_in_pass = away
    } else if away < nearest {
      found[found.size - 1] = at
      nearest_in_pass = away
    }
  }

  found
}

pub spec fn is_near(points: [Point], place: Position, tolerance: Int) -> Bool {
  any point in points { geo.distance(point.position, place) <= tolerance }
}

// Of two stops at one point, the walker comes first to the one with less progress. Each rule here
// measures from its own origin, so the progress of stops at different points can't be compared.
fn progress(stop: Stop, points: [Point], waypoints: [Waypoint]) -> Int {
  (start, end) = (start_of_step_in(points, stop.point), end_of_step_out(points, stop.point))
  (from, here, to) = (points[start].position, points[stop.point].position, points[end].position)
  place = waypoints[stop.waypoint].position

  if geo.turns_back(from, here, to) {
    // The two steps would cancel, so the step in counts alone.
    geo.past_end_of_step(place, from, here)
  } else {
    // The steps count equally, whatever their lengths, so this holds around a corner too. But if
    // the stop is at a repeat of the point before it, the step in is left out. That's rare, since
    // the repeat has to be a hair nearer to the waypoint, but counting it would reorder such stops.
    along_in = if start == stop.point - 1 { geo.past_middle_of_step(place, from, here) } else { 0 }
    along_in + geo.past_middle_of_step(place, here, to)
  }
}

// Returns the index of the point that the walker came from, or `at` if its segment has none.
fn start_of_step_in(points: [Point], at: Size) -> Size {
  here = points[at]
  start = points[..at].find_last_where(point => not is_repeat(here, point)) else return at
  if points[start].segment == here.segment { start } else { at }
}

// Returns the index of the point that the walker went on to, or `at` if its segment has none.
fn end_of_step_out(points: [Point], at: Size) -> Size {
  here = points[at]
  ahead = points[at..].find_where(point => not is_repeat(here, point)) else return at
  if points[at + ahead].segment == here.segment { at + ahead } else { at }
}

// A walker who stands still may record the same position many times.
fn is_repeat(a: Point, b: Point) -> Bool { geo.distance(a.position, b.position) == 0 }

// Stops that tie are in the order of their waypoints, so no stop can be listed twice.
spec fn comes_before(a: Stop, b: Stop, points: [Point], waypoints: [Waypoint]) -> Bool {
  if a.point != b.point { return a.point < b.point }
  lead = progress(b, points, waypoints) - progress(a, points, waypoints)
  lead > 0 or (lead == 0 and a.waypoint < b.waypoint)
}

spec fn in_walking_order(stops: [Stop], points: [Point], waypoints: [Waypoint]) -> Bool {
  every j in 0..stops.size {
    every i in 0..j { comes_before(stops[i], stops[j], points, waypoints) }
  }
}

// Whether the walk makes this stop.
pub spec fn belongs(stop: Stop, points: [Point], waypoints: [Waypoint], tolerance: Int) -> Bool {
  waypoint = waypoints.get(stop.waypoint) else return false
  waypoint.name is not none and is_stop(points, waypoint.position, tolerance, stop.point)
}

// Whether the list has every stop of the walk, in order, and nothing else.
pub spec fn is_stop_list(
  stops: [Stop],
  points: [Point],
  waypoints: [Waypoint],
  tolerance: Int,
) -> Bool {
  in_walking_order(stops, points, waypoints)
    and (every stop in stops { belongs(stop, points, waypoints, tolerance) })
    and every stop: Stop {
      if belongs(stop, points, waypoints, tolerance) { stops.has(stop) }
    }
}

spec fn is_left_off(waypoint: Waypoint, points: [Point], tolerance: Int) -> Bool {
  waypoint.name is none or not is_near(points, waypoint.position, tolerance)
}

// The indexes of the waypoints that have no name, or no track point within the tolerance.
pub spec fn left_off_indexes(points: [Point], waypoints: [Waypoint], tolerance: Int) -> [Int] {
  range_list(0, waypoints.size).filter(index => is_left_off(waypoints[index], points, tolerance))
}

pub data Matching {
  stops: List<Stop>,
  left_off: List<Size>,  // The indexes of the waypoints that have no stop.
}

pub fn match_waypoints(points: [Point], waypoints: [Waypoint], tolerance: Millimeters) -> Matching {
  claim is_stop_list(result.stops, points, waypoints, tolerance)
  claim result.left_off == left_off_indexes(points, waypoints, tolerance)
  claim every index in 0..waypoints.size {
    result.left_off.has(index) or any stop in result.stops { stop.waypoint == index }
  }

  var stops = List<Stop>(), left_off = List<Size>()
  for index, waypoint in waypoints {
    invariant left_off
      == range_list(0, index).filter(done => is_left_off(waypoints[done], points, tolerance))
    invariant every done in 0..index {
      left_off.has(done) or any stop in stops { stop.waypoint == done }
    }

    invariant every stop in stops {
      stop.waypoint < index and belongs(stop, points, waypoints, tolerance)
    }

    invariant every stop: Stop {
      if stop.waypoint < index and belongs(stop, points, waypoints, tolerance) { stops.has(stop) }
    }

    invariant every j in 0..stops.size {
      every i in 0..j { stops[i] != stops[j] }
    }

    found = if waypoint.name is none {
      List<Size>()
    } else {
      stop_points(points, waypoint.position, tolerance)
    }

    if found.is_empty() { left_off.push(index) }
    added = found.map(point => Stop { point, waypoint: index })
    prove every stop: Stop {
      if stop.waypoint == index and belongs(stop, points, waypoints, tolerance) { added.has(stop) }
    }

    stops.append(added)
  }

  stops.sort_by(stop => (stop.point, progress(stop, points, waypoints), stop.waypoint))

  // The stops are still distinct, and the order follows from the key, one part at a time.
  prove every j in 0..stops.size {
    every i in 0..j { stops[i] != stops[j] }
  }

  prove every j in 0..stops.size {
    every i in 0..j { stops[i].point <= stops[j].point }
  }

  prove every j in 0..stops.size {
    every i in 0..j {
      stops[i].point < stops[j].point
        or progress(stops[i], points, waypoints) <= progress(stops[j], points, waypoints)
    }
  }

  prove in_walking_order(stops, points, waypoints)
  Matching { stops, left_off }
}

// Returns none if there are no points.
pub fn distance_to_track(points: [Point], place: Position) -> Millimeters? {
  points.map(point => geo.distance(point.position, place)).min()
}
