// The distance and climb along a run of track points.
import ./geo { Millimeters, Position }

// In millimeters, from below the deepest trench up to the edge of space.
pub type Elevation = Int where -12_000_000 <= it <= 100_000_000

// Neighboring points are joined by a walked step if they have the same `segment`, and otherwise
// there's a gap between them.
pub data Point { position: Position, elevation: Elevation?, segment: Size }

pub data Measure {
  distance: Millimeters = 0,
  climb: Millimeters = 0,
  gaps: Size = 0,
  is_climb_incomplete: Bool = false,
}

// Where elevations are missing, the climb is counted from the known one before them to the known
// one after them in the same segment, which is the least that the walker can have climbed.
pub fn measure(points: [Point]) -> Measure {
  var total = Measure {}
  var last_known: Elevation? = none
  for at, point in points {
    if at > 0 {
      previous = points[at - 1]
      if previous.segment == point.segment {
        total.distance += geo.distance(previous.position, point.position)
        if previous.elevation is none or point.elevation is none {
          total.is_climb_incomplete = true
        }
      } else {
        total.gaps += 1
        last_known = none
      }
    }

    if point.elevation is some(elevation) {
      if last_known is some(earlier) and elevation > earlier { total.climb += elevation - earlier }
      last_known = elevation
    }
  }

  total
}
