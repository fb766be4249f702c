// Words the warning for a waypoint that's left off the card.
import ./geo { Millimeters }
import ./gpx { Document, Warning, Waypoint }
import ./stops
import ./trail { Point }

pub fn warning_for(waypoint: Waypoint, points: [Point], tolerance: Millimeters) -> Warning {
  reason = why_left_off(waypoint, points, tolerance)
  Warning { place_in_file: waypoint.place_in_file, message: "{reason}, so it's left off the card" }
}

fn why_left_off(waypoint: Waypoint, points: [Point], tolerance: Millimeters) -> Text {
  name = waypoint.name else return "a waypoint has no name"
  away = stops.distance_to_track(points, waypoint.position) else panic("there are points")

  // Rounding up keeps the figure above the tolerance.
  how_far = "{away.ceil_div(1000).with_commas()} m from the nearest track point"
  "waypoint \"{name}\" is {how_far} (the tolerance is {(tolerance / 1000).with_commas()} m)"
}

// There's one warning for each waypoint that's left off, and it points to that waypoint.
pub spec fn are_warnings_for(warnings: [Warning], document: Document, tolerance: Int) -> Bool {
  indexes = stops.left_off_indexes(document.points, document.waypoints, tolerance)
  warnings.size == indexes.size and every i, index in indexes {
    warnings[i].place_in_file == document.waypoints[index].place_in_file
  }
}
