const step = 111_195  // A thousandth of a degree, in millimeters.

// A point on the prime meridian, `steps` north of the equator.
fn point(steps: Int, meters: Int?, segment: Size = 0) -> Point {
  Point {
    position: Position(F64(steps) / 1000.0, 0.0),
    elevation: if meters is some(known) { known * 1000 } else { none },
    segment,
  }
}

expect measure([]) == Measure {}
expect measure([point(0, none)]) == Measure {}

test "every rise counts, and descents don't cancel them" {
  expect measure([point(0, -20), point(1, 30), point(2, 0), point(1, 5)])
    == Measure { distance: 3 * step, climb: 55_000 }
}

test "nothing is counted across a gap" {
  expect measure([point(0, 100), point(1, 110), point(500, 900, 1), point(501, 905, 1)])
    == Measure { distance: 2 * step, climb: 15_000, gaps: 1 }
}

test "a missing elevation isn't zero, and the rise around it still counts" {
  expect measure([point(0, 100), point(1, none), point(2, 130)])
    == Measure { distance: 2 * step, climb: 30_000, is_climb_incomplete: true }
  expect measure([point(0, none), point(1, 100)])
    == Measure { distance: step, is_climb_incomplete: true }
  expect measure([point(0, -100), point(1, none)])
    == Measure { distance: step, is_climb_incomplete: true }
}

test "the last known elevation isn't carried over a gap" {
  expect measure([point(0, 100), point(9, none, 1), point(10, 900, 1)])
    == Measure { distance: step, gaps: 1, is_climb_incomplete: true }
}

fn smoothed(meters: [Int?], by: Int) -> Int {
  measure(List.filled_by(meters.size, i => point(i, meters[i])), by * 1000).climb / 1000
}

test "smoothing keeps a change of just its size, up or down, and drops a smaller one" {
  expect smoothed([100, 110, 100], 10) == 10
  expect smoothed([100, 109, 100], 10) == 0
  expect smoothed([100, 90, 100], 10) == 10
  expect smoothed([100, 91, 100], 10) == 0
}

test "smoothing goes by the last elevation kept, so small steps add up" {
  expect smoothed([100, 104, 108, 112, 100], 10) == 12
  expect smoothed([100, 108, none, 112, 100], 10) == 12
}

test "smoothing keeps the first and last known elevations of each stretch" {
  expect smoothed([none, 100, 108, 103, none], 10) == 3
  expect measure([point(0, 100), point(1, 104), point(5, 106, 1), point(6, 109, 1)], 10_000)
    == Measure { distance: 2 * step, climb: 7000, gaps: 1 }
}

test "the total keeps every leg's marks" {
  legs = [
    Measure { distance: 1, climb: 2, gaps: 1, is_climb_incomplete: true },
    Measure { distance: 10, climb: 20, gaps: 2 },
  ]
  expect total(legs) == Measure { distance: 11, climb: 22, gaps: 3, is_climb_incomplete: true }
}
