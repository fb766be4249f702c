// Works out what goes on the card: the stops, the legs between them, and what's left off.
import ./geo { Millimeters }
import ./gpx { Document, Warning, Waypoint }
import ./stops { Stop }
import ./trail { Measure, Point }
import ./waypoint_warnings { are_warnings_for, warning_for }

pub data Visit { stop: Stop, name: Text, is_repeat: Bool }

// `legs[i]` leads from `visits[i]` to `visits[i + 1]`.
pub data Itinerary {
  title: Text?,
  visits: List<Visit>,
  legs: List<Measure>,
  smoothing: Millimeters = 0,  // that the climbs were measured with
  track_before: Measure,       // up to the first stop
  track_after: Measure,        // from the last stop on
} where legs.size >= 1 and visits.size == legs.size + 1

// 5 m is the least that prints as 0.01 km, and half a meter the least that prints as 1 m.
spec fn is_negligible(leg: Measure) -> Bool {
  leg.distance < 5000 and leg.climb < 500 and leg.gaps == 0 and not leg.is_climb_incomplete
}

// A leg that would read just "0.00 km" and "0 m" has no row. One with a gap has to say so, since
// its stops may be far apart, and an incomplete climb never reads "0 m".
fn has_row(leg: Measure) -> Bool {
  claim result == not is_negligible(leg)

  geo.hundredths_of_km(leg.distance) > 0
    or geo.whole_meters(leg.climb) > 0
    or leg.gaps > 0
    or leg.is_climb_incomplete
}

// The legs that the card prints. `rows()[i]` leads from `lines()[i]` to `lines()[i + 1]`.
pub fn Itinerary.rows(self) -> List<Measure> {
  claim result == @legs.filter(leg => not is_negligible(leg))

  // No gap or incomplete climb is ever hidden.
  claim every leg in @legs {
    if leg.gaps > 0 or leg.is_climb_incomplete { result.has(leg) }
  }

  @legs.filter(leg => has_row(leg))
}

// The visits on each numbered line of the card. Those with no row between them share one.
pub fn Itinerary.lines(self) -> List<[Visit]> {
  claim result.size == @rows().size + 1

  // No stop is lost, repeated or moved.
  claim result.flat_map(line => line) == @visits

  // Each row is just after the stop that its leg leads from, and just before the one it leads to.
  claim every i, leg in @legs {
    row = rows_before(@legs, i)
    if not is_negligible(leg) {
      @rows()[row] == leg
        and result[row].last() == @visits[i]
        and result[row + 1].first() == @visits[i + 1]
    }
  }

  var lines = List<[Visit]>(), first = 0
  for index, leg in @legs {
    invariant 0 <= first <= index and lines.size == rows_before(@legs, index)

    // The finished lines hold all the visits before `first`, where the next line begins.
    invariant lines.flat_map(line => line) == @visits[..first]
    invariant every i in 0..index {
      row = rows_before(@legs, i)
      if not is_negligible(@legs[i]) {
        row < lines.size
          and lines[row].last() == @visits[i]
          and if row + 1 == lines.size {
            first == i + 1
          } else {
            lines[row + 1].first() == @visits[i + 1]
          }
      }
    }

    if has_row(leg) {
      lines.push(@visits[first..=index])
      first = index + 1
    }
  }

  lines.push(@visits[first..])
  lines
}

spec fn rows_before(legs: [Measure], index: Int) -> Int {
  legs[..index].count(leg => not is_negligible(leg))
}

pub table NoCard | reason: Str {
  no_track       | "it has no track points"
  too_few_stops  | "its track makes fewer than two stops at named waypoints"
}

// Adds a warning for each waypoint that's left off, even if it then fails with too few stops.
pub fn plan(
  document: Document,
  tolerance: Millimeters,
  smoothing: Millimeters,
  edit warnings: List<Warning>,
) -> Itinerary {
  claim if document.points.is_empty() {
    fails NoCard.no_track
  } else if has_two_lines(document, tolerance, smoothing) {
    succeeds and is_plan_for(result, document, tolerance, smoothing)
  } else {
    fails NoCard.too_few_stops
  }

  claim (old warnings).is_prefix_of(warnings)
  claim if not document.points.is_empty() {
    are_warnings_for(warnings[(old warnings).size..], document, tolerance)
  }

  // No waypoint vanishes: each is on the card under its own name, or gets a warning.
  claim if succeeds {
    every index, waypoint in document.waypoints {
      (any visit in result.visits { visit.stop.waypoint == index and waypoint.name == visit.name })
        or any warning in warnings[(old warnings).size..] {
          warning.place_in_file == waypoint.place_in_file
        }
    }
  }

  (points, waypoints) = (document.points, document.waypoints)
  if points.is_empty() { fail NoCard.no_track }

  matching = stops.match_waypoints(points, waypoints, tolerance)
  warnings.append(matching.left_off.map(index => warning_for(waypoints[index], points, tolerance)))

  [first, .., last] = matching.stops else fail NoCard.too_few_stops
  legs = legs_between(matching.stops, points, smoothing)

  // Stops that all share one line count as one.
  proof a_row_makes_two_lines(matching.stops, legs, document, tolerance, smoothing)
  if not legs.any(leg => has_row(leg)) { fail NoCard.too_few_stops }

  visits = label(matching.stops, waypoints)

  // A waypoint that got no warning above is on the card.
  prove every index, waypoint in waypoints {
    matching.left_off.has(index)
      or any visit in visits { visit.stop.waypoint == index and waypoint.name == visit.name }
  }

  Itinerary {
    title: document.title,
    visits,
    legs,
    smoothing,
    track_before: trail.measure(points[..=first.point], smoothing),
    track_after: trail.measure(points[last.point..], smoothing),
  }
}

spec fn is_plan_for(
  planned: Itinerary,
  document: Document,
  tolerance: Int,
  smoothing: Int,
) -> Bool {
  (points, route) = (document.points, planned.visits.map(visit => visit.stop))
  (start, end) = (route[0].point, route[route.size - 1].point)
  stops.is_route(route, points, document.waypoints, tolerance)
    and are_labeled(planned.visits, document.waypoints)
    and (every i, leg in planned.legs {
      trail.describes(leg, points[route[i].point..=route[i + 1].point], smoothing)
    })
    and trail.add_up_to(planned.legs, points[start..=end], smoothing)
    and planned.smoothing == smoothing
    and trail.describes(planned.track_before, points[..=start], smoothing)
    and trail.describes(planned.track_after, points[end..], smoothing)
    and planned.title == document.title
}

// Whether there's anything to print about the track from some stop to the next.
spec fn has_two_lines(document: Document, tolerance: Int, smoothing: Int) -> Bool {
  any a: Stop {
    any b: Stop {
      are_neighbors(a, b, document, tolerance)
        and is_worth_a_row(document.points[a.point..=b.point], smoothing)
    }
  }
}

// Whether the walk makes both stops, `b` at a later point, and none at a point between them.
spec fn are_neighbors(a: Stop, b: Stop, document: Document, tolerance: Int) -> Bool {
  (points, waypoints) = (document.points, document.waypoints)
  a.point < b.point
    and stops.belongs(a, points, waypoints, tolerance)
    and stops.belongs(b, points, waypoints, tolerance)
    and not any other: Stop {
      a.point < other.point < b.point and stops.belongs(other, points, waypoints, tolerance)
    }
}

// Whether a leg over these points isn't negligible.
spec fn is_worth_a_row(points: [Point], smoothing: Int) -> Bool {
  trail.walked(points) >= 5000
    or trail.smoothed_climb(points, smoothing) >= 500
    or trail.gap_count(points) > 0
    or trail.lacks_elevation(points)
}

proof fn a_row_makes_two_lines(
  route: [Stop],
  legs: [Measure],
  document: Document,
  tolerance: Int,
  smoothing: Int,
) {
  require stops.is_route(route, document.points, document.waypoints, tolerance)
  require route.size == legs.size + 1
  require every i, leg in legs {
    trail.describes(leg, document.points[route[i].point..=route[i + 1].point], smoothing)
  }

  claim has_two_lines(document, tolerance, smoothing) == any leg in legs { not is_negligible(leg) }

  prove every i, leg in legs {
    if not is_negligible(leg) { are_neighbors(route[i], route[i + 1], document, tolerance) }
  }

  prove every a: Stop {
    every b: Stop {
      if are_neighbors(a, b, document, tolerance) {
        any i in 0..legs.size { route[i].point == a.point and route[i + 1].point == b.point }
      }
    }
  } by {
    some_leg_leaves(route, a.point)
  }
}

// If there are stops on both sides of a point, a leg leads from one side to the other.
proof fn some_leg_leaves(route: [Stop], point: Int) {
  require route.size > 0

  claim if route[0].point <= point < route[route.size - 1].point {
    any i in 0..route.size - 1 { route[i].point <= point < route[i + 1].point }
  }

  if route.size > 1 { some_leg_leaves(route[..route.size - 1], point) }
}

// Each visit bears its own waypoint's name, and is a repeat just if that waypoint came earlier.
spec fn are_labeled(visits: [Visit], waypoints: [Waypoint]) -> Bool {
  every i, visit in visits {
    waypoints.get(visit.stop.waypoint) is some(waypoint)
      and waypoint.name == visit.name
      and visit.is_repeat
        == any earlier in 0..i { visits[earlier].stop.waypoint == visit.stop.waypoint }
  }
}

fn label(route: [Stop], waypoints: [Waypoint]) -> List<Visit> {
  claim result.map(visit => visit.stop) == route
  claim are_labeled(result, waypoints)

  var visits = List<Visit>(), is_visited = List.filled(waypoints.size, false)
  for done, stop in route {
    invariant visits.size == done and every i in 0..done { visits[i].stop == route[i] }
    invariant every index, is_seen in is_visited {
      is_seen == any i in 0..done { visits[i].stop.waypoint == index }
    }

    name = waypoints[stop.waypoint].name else panic("only named waypoints are stops")
    visits.push(Visit { stop, name, is_repeat: is_visited[stop.waypoint] })
    is_visited[stop.waypoint] = true
  }

  visits
}

fn legs_between(route: [Stop], points: [Point], smoothing: Millimeters) -> List<Measure> {
  proved require route.size >= 2
  proved require every j in 0..route.size {
    every i in 0..j { route[i].point <= route[j].point }
  }

  proved require every stop in route { stop.point < points.size }
  claim result.size == route.size - 1
  claim every i, leg in result {
    trail.describes(leg, points[route[i].point..=route[i + 1].point], smoothing)
  }

  claim trail.add_up_to(result, points[route[0].point..=route[route.size - 1].point], smoothing)

  var legs = List<Measure>()
  for i in 1..route.size {
    proof trail.legs_add_up(points, route[0].point, route[i - 1].point, route[i].point)
    legs.push(trail.measure(points[route[i - 1].point..=route[i].point], smoothing))
  }

  legs
}
