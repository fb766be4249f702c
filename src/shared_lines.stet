// Decides which legs have a row on the card, and so which stops share a line.
part of itinerary

// 5 m is the least that prints as 0.01 km, and half a meter the least that prints as 1 m.
spec fn is_negligible(leg: Measure) -> Bool {
  leg.distance < 5000 and leg.climb < 500 and leg.gaps == 0 and not leg.is_climb_incomplete
}

// A leg that would read just "0.00 km" and "0 m" has no row. One with a gap has to say so, since
// its stops may be far apart, and an incomplete climb never reads "0 m".
fn has_row(leg: Measure) -> Bool {
  claim result == not is_negligible(leg)

  geo.hundredths_of_km(leg.distance) > 0 or geo.whole_meters(leg.climb) > 0 or leg.may_be_more()
}

// The legs that the card prints. `rows()[i]` leads from `lines()[i]` to `lines()[i + 1]`.
pub fn Itinerary.rows(self) -> List<Measure> {
  claim result == @legs.filter(leg => not is_negligible(leg))

  // No gap or incomplete climb is ever hidden.
  claim every leg in @legs {
    if leg.gaps > 0 or leg.is_climb_incomplete { result.has(leg) }
  }

  @legs.filter(leg => has_row(leg))
}

// The visits on each numbered line of the card. Those with no row between them share one.
pub fn Itinerary.lines(self) -> List<[Visit]> {
  claim result.size == @rows().size + 1

  // No stop is lost, repeated or moved.
  claim result.flat_map(line => line) == @visits

  // Each row is just after the stop that its leg leads from, and just before the one it leads to.
  claim every i, leg in @legs {
    row = rows_before(@legs, i)
    if not is_negligible(leg) {
      @rows()[row] == leg
        and result[row].last() == @visits[i]
        and result[row + 1].first() == @visits[i + 1]
    }
  }

  var lines = List<[Visit]>(), first = 0
  for index, leg in @legs {
    invariant 0 <= first <= index and lines.size == rows_before(@legs, index)

    // The finished lines hold all the visits before `first`, where the next line begins.
    invariant lines.flat_map(line => line) == @visits[..first]
    invariant every i in 0..index {
      row = rows_before(@legs, i)
      if not is_negligible(@legs[i]) {
        row < lines.size
          and lines[row].last() == @visits[i]
          and if row + 1 == lines.size {
            first == i + 1
          } else {
            lines[row + 1].first() == @visits[i + 1]
          }
      }
    }

    if has_row(leg) {
      lines.push(@visits[first..=index])
      first = index + 1
    }
  }

  lines.push(@visits[first..])
  lines
}

spec fn rows_before(legs: [Measure], index: Int) -> Int {
  legs[..index].count(leg => not is_negligible(leg))
}

// Whether there's anything to print about the track from some stop to the next.
spec fn has_two_lines(document: Document, tolerance: Int, smoothing: Int) -> Bool {
  any a: Stop {
    any b: Stop {
      are_neighbors(a, b, document, tolerance)
        and is_worth_a_row(document.points[a.point..=b.point], smoothing)
    }
  }
}

// Whether the walk makes both stops, `b` at a later point, and none at a point between them.
spec fn are_neighbors(a: Stop, b: Stop, document: Document, tolerance: Int) -> Bool {
  (points, waypoints) = (document.points, document.waypoints)
  a.point < b.point
    and stops.belongs(a, points, waypoints, tolerance)
    and stops.belongs(b, points, waypoints, tolerance)
    and not any other: Stop {
      a.point < other.point < b.point and stops.belongs(other, points, waypoints, tolerance)
    }
}

// Whether a leg over these points isn't negligible.
spec fn is_worth_a_row(points: [Point], smoothing: Int) -> Bool {
  trail.walked(points) >= 5000
    or trail.smoothed_climb(points, smoothing) >= 500
    or trail.gap_count(points) > 0
    or trail.lacks_elevation(points)
}

proof fn a_row_makes_two_lines(
  stop_list: [Stop],
  legs: [Measure],
  document: Document,
  tolerance: Int,
  smoothing: Int,
) {
  require stops.is_stop_list(stop_list, document.points, document.waypoints, tolerance)
  require stop_list.size == legs.size + 1
  require every i, leg in legs {
    trail.describes(leg, document.points[stop_list[i].point..=stop_list[i + 1].point], smoothing)
  }

  claim has_two_lines(document, tolerance, smoothing) == any leg in legs { not is_negligible(leg) }

  prove every i, leg in legs {
    if not is_negligible(leg) {
      are_neighbors(stop_list[i], stop_list[i + 1], document, tolerance)
    }
  }

  prove every a: Stop {
    every b: Stop {
      if are_neighbors(a, b, document, tolerance) {
        any i in 0..legs.size {
          stop_list[i].point == a.point and stop_list[i + 1].point == b.point
        }
      }
    }
  } by {
    some_leg_leaves(stop_list, a.point)
  }
}

// If there are stops on both sides of a point, a leg leads from one side to the other.
proof fn some_leg_leaves(stop_list: [Stop], point: Int) {
  require stop_list.size > 0

  claim if stop_list[0].point <= point < stop_list[stop_list.size - 1].point {
    any i in 0..stop_list.size - 1 { stop_list[i].point <= point < stop_list[i + 1].point }
  }

  if stop_list.size > 1 { some_leg_leaves(stop_list[..stop_list.size - 1], point) }
}
