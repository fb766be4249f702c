// Plans what goes on the card: the stops, and the legs between them.
part shared_lines

import ./geo { Millimeters }
import ./gpx { Document, Warning, Waypoint }
import ./stops { Stop }
import ./trail { Measure, Point }
import ./waypoint_warnings { are_warnings_for, warning_for }

// A stop as the card names it. It's a repeat if its waypoint has had an earlier stop.
pub data Visit { stop: Stop, name: Text, is_repeat: Bool }

// `legs[i]` leads from `visits[i]` to `visits[i + 1]`. The card prints `rows()` and `lines()`,
// which are fewer if some stops share a line.
pub data Itinerary {
  title: Text?,
  visits: List<Visit>,
  legs: List<Measure>,
  smoothing: Millimeters = 0,  // that the climbs were measured with
  track_before: Measure,       // up to the first stop
  track_after: Measure,        // from the last stop on
} where legs.size >= 1 and visits.size == legs.size + 1

pub table NoCard | reason: Str {
  no_track       | "it has no track points"
  too_few_stops  | "its track makes fewer than two stops at named waypoints"
}

// Adds a warning for each waypoint that's left off, even if it then fails with too few stops.
pub fn plan(
  document: Document,
  tolerance: Millimeters,
  smoothing: Millimeters,
  edit warnings: List<Warning>,
) -> Itinerary {
  claim if document.points.is_empty() {
    fails NoCard.no_track
  } else if has_two_lines(document, tolerance, smoothing) {
    succeeds and is_plan_for(result, document, tolerance, smoothing)
  } else {
    fails NoCard.too_few_stops
  }

  claim (old warnings).is_prefix_of(warnings)
  claim if not document.points.is_empty() {
    are_warnings_for(warnings[(old warnings).size..], document, tolerance)
  }

  // No waypoint vanishes: each is on the card under its own name, or gets a warning.
  claim if succeeds {
    every index, waypoint in document.waypoints {
      (any visit in result.visits { visit.stop.waypoint == index and waypoint.name == visit.name })
        or any warning in warnings[(old warnings).size..] {
          warning.place_in_file == waypoint.place_in_file
        }
    }
  }

  (points, waypoints) = (document.points, document.waypoints)
  if points.is_empty() { fail NoCard.no_track }

  matching = stops.match_waypoints(points, waypoints, tolerance)
  warnings.append(matching.left_off.map(index => warning_for(waypoints[index], points, tolerance)))

  [first, .., last] = matching.stops else fail NoCard.too_few_stops
  legs = legs_between(matching.stops, points, smoothing)

  // Stops that all share one line count as one.
  proof a_row_makes_two_lines(matching.stops, legs, document, tolerance, smoothing)
  if not legs.any(leg => has_row(leg)) { fail NoCard.too_few_stops }

  visits = label(matching.stops, waypoints)

  // A waypoint that got no warning above is on the card.
  prove every index, waypoint in waypoints {
    matching.left_off.has(index)
      or any visit in visits { visit.stop.waypoint == index and waypoint.name == visit.name }
  }

  Itinerary {
    title: document.title,
    visits,
    legs,
    smoothing,
    track_before: trail.measure(points[..=first.point], smoothing),
    track_after: trail.measure(points[last.point..], smoothing),
  }
}

spec fn is_plan_for(
  planned: Itinerary,
  document: Document,
  tolerance: Int,
  smoothing: Int,
) -> Bool {
  (points, stop_list) = (document.points, planned.visits.map(visit => visit.stop))
  (start, end) = (stop_list[0].point, stop_list[stop_list.size - 1].point)
  stops.is_stop_list(stop_list, points, document.waypoints, tolerance)
    and are_labeled(planned.visits, document.waypoints)
    and (every i, leg in planned.legs {
      trail.describes(leg, points[stop_list[i].point..=stop_list[i + 1].point], smoothing)
    })
    and trail.add_up_to(planned.legs, points[start..=end], smoothing)
    and planned.smoothing == smoothing
    and trail.describes(planned.track_before, points[..=start], smoothing)
    and trail.describes(planned.track_after, points[end..], smoothing)
    and planned.title == document.title
}

// Each visit bears its own waypoint's name, and is a repeat just if that waypoint came earlier.
spec fn are_labeled(visits: [Visit], waypoints: [Waypoint]) -> Bool {
  every i, visit in visits {
    waypoints.get(visit.stop.waypoint) is some(waypoint)
      and waypoint.name == visit.name
      and visit.is_repeat
        == any earlier in 0..i { visits[earlier].stop.waypoint == visit.stop.waypoint }
  }
}

fn label(stop_list: [Stop], waypoints: [Waypoint]) -> List<Visit> {
  claim result.map(visit => visit.stop) == stop_list
  claim are_labeled(result, waypoints)

  var visits = List<Visit>(), is_visited = List.filled(waypoints.size, false)
  for done, stop in stop_list {
    invariant visits.size == done and every i in 0..done { visits[i].stop == stop_list[i] }
    invariant every index, is_seen in is_visited {
      is_seen == any i in 0..done { visits[i].stop.waypoint == index }
    }

    name = waypoints[stop.waypoint].name else panic("only named waypoints are stops")
    visits.push(Visit { stop, name, is_repeat: is_visited[stop.waypoint] })
    is_visited[stop.waypoint] = true
  }

  visits
}

fn legs_between(stop_list: [Stop], points: [Point], smoothing: Millimeters) -> List<Measure> {
  proved require stop_list.size >= 2
  proved require every j in 0..stop_list.size {
    every i in 0..j { stop_list[i].point <= stop_list[j].point }
  }

  proved require every stop in stop_list { stop.point < points.size }
  claim result.size == stop_list.size - 1
  claim every i, leg in result {
    trail.describes(leg, points[stop_list[i].point..=stop_list[i + 1].point], smoothing)
  }

  claim trail.add_up_to(
    result,
    points[stop_list[0].point..=stop_list[stop_list.size - 1].point],
    smoothing,
  )

  var legs = List<Measure>()
  for i in 1..stop_list.size {
    proof trail.legs_add_up(points, stop_list[0].point, stop_list[i - 1].point, stop_list[i].point)
    legs.push(trail.measure(points[stop_list[i - 1].point..=stop_list[i].point], smoothing))
  }

  legs
}
