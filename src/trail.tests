const step = 111_195  // A thousandth of a degree, in millimeters.

// A point on the prime meridian, `steps` north of the equator.
fn point(steps: Int, meters: Int?, segment: Size = 0) -> Point {
  Point {
    position: Position(F64(steps) / 1000.0, 0.0),
    elevation: if meters is some(known) { known * 1000 } else { none },
    segment,
  }
}

expect measure([]) == Measure {}
expect measure([point(0, none)]) == Measure {}

test "every rise counts, and descents don't cancel them" {
  expect measure([point(0, -20), point(1, 30), point(2, 0), point(1, 5)])
    == Measure { distance: 3 * step, climb: 55_000 }
}

test "nothing is counted across a gap" {
  expect measure([point(0, 100), point(1, 110), point(500, 900, 1), point(501, 905, 1)])
    == Measure { distance: 2 * step, climb: 15_000, gaps: 1 }
}

test "a missing elevation isn't zero, and the rise around it still counts" {
  expect measure([point(0, 100), point(1, none), point(2, 130)])
    == Measure { distance: 2 * step, climb: 30_000, is_climb_incomplete: true }
  expect measure([point(0, none), point(1, 100)])
    == Measure { distance: step, is_climb_incomplete: true }
  expect measure([point(0, -100), point(1, none)])
    == Measure { distance: step, is_climb_incomplete: true }
}

test "the last known elevation isn't carried over a gap" {
  expect measure([point(0, 100), point(9, none, 1), point(10, 900, 1)])
    == Measure { distance: step, gaps: 1, is_climb_incomplete: true }
}
