import scan
import ./geo { Position }

const step = 111_195  // A thousandth of a degree, in millimeters.

fn north(steps: Int) -> Position { Position(F64(steps) / 1000.0, 0.0) }

// The track rises by a meter with each step north, and each waypoint is on a line of its own.
fn walk(track: [Int], waypoints: [(Str, Int)]) -> Document {
  var document = Document {}
  for steps in track {
    document.points.push(Point { position: north(steps), elevation: steps * 1000, segment: 0 })
  }

  for index, (name, steps) in waypoints {
    document.waypoints.push(Waypoint {
      name: if name.is_empty() { none } else { name },
      position: north(steps),
      place_in_file: scan.Position { line: index + 1, column: 1 },
    })
  }

  document
}

test "legs run from each stop to the next, and the ends of the track are kept apart" {
  var warnings = List<Warning>()
  planned =
    plan(walk([0, 1, 2, 3, 2, 1, 0, -1], [("Top", 3), ("Gate", 1)]), 50_000, 0, edit warnings)
  expect planned.visits.map(visit => (visit.name, visit.is_repeat))
    == [("Gate", false), ("Top", false), ("Gate", true)]
  expect planned.legs
    == [Measure { distance: 2 * step, climb: 2000 }, Measure { distance: 2 * step }]
  expect planned.track_before == Measure { distance: step, climb: 1000 }
  expect planned.track_after == Measure { distance: 2 * step }
  expect warnings.is_empty()
}

test "waypoints that are left off are reported, even if there's then no card" {
  var warnings = List<Warning>()
  expect plan(
    walk([0, 1], [("", 0), ("Gate", 1), ("Pub", 11)]),
    50_000,
    0,
    edit warnings,
  ) fails :too_few_stops
  expect warnings.map(warning => "{warning.place_in_file.line}: {warning.message}") == [
    "1: a waypoint has no name, so it's left off the card",
    "3: waypoint \"Pub\" is 1,112 m from the nearest track point (the tolerance is 50 m), "
      + "so it's left off the card",
  ]
}

test "a rise past a stop with no elevation is in neither leg, and both say so" {
  var document = walk([0, 1, 2], [("Gate", 0), ("Hut", 1), ("Top", 2)]), warnings = List<Warning>()
  document.points[1].elevation = none
  legs = plan(document, 50_000, 0, edit warnings).legs
  expect legs == List.filled(2, Measure { distance: step, is_climb_incomplete: true })
  expect trail.total(legs) == Measure { distance: 2 * step, is_climb_incomplete: true }
}

test "waypoints alone make no card" {
  var warnings = List<Warning>()
  expect plan(walk([], [("Gate", 0), ("Top", 1)]), 50_000, 0, edit warnings) fails :no_track
}

test has_row {
  Measure {}                             => false
  Measure { distance: 4999, climb: 499 } => false
  Measure { distance: 5000 }             => true
  Measure { climb: 500 }                 => true
  Measure { gaps: 1 }                    => true
  Measure { is_climb_incomplete: true }  => true
}

test "stops with no row between them share a line, at either end or in the middle" {
  var warnings = List<Warning>()
  waypoints = [("A", 0), ("B", 0), ("C", 1), ("D", 3), ("E", 3), ("F", 3), ("G", 6), ("H", 6)]
  planned = plan(walk([0, 1, 3, 6], waypoints), 50_000, 0, edit warnings)
  expect planned.lines().map(line => line.map(visit => visit.name).join(""))
    == ["AB", "C", "DEF", "GH"]
  expect planned.rows().map(row => row.climb) == [1000, 2000, 3000]
}
