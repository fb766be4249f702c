// The distance and climb along a run of track points.
import ./geo { Millimeters, Position }

// In millimeters, from below the deepest trench up to the edge of space.
pub type Elevation = Int where -12_000_000 <= it <= 100_000_000

// Neighboring points are joined by a walked step if they have the same `segment`, and otherwise
// there's a gap between them.
pub data Point { position: Position, elevation: Elevation?, segment: Size }

pub data Measure {
  distance: Millimeters = 0,
  climb: Millimeters = 0,
  gaps: Size = 0,
  is_climb_incomplete: Bool = false,
}

// Whether the real walk may be longer, or climb more, than what was measured.
pub fn Measure.may_be_more(self) -> Bool { @gaps > 0 or @is_climb_incomplete }

// Where elevations are missing, the climb is counted from the known one before them to the known
// one after them in the same segment, which is the least that the walker can have climbed.
//
// A stretch is the part of the points in one segment. Its climb is counted between its first known
// elevation, each later one that's at least `smoothing` from the last one kept, and its last.
pub fn measure(points: [Point], smoothing: Millimeters = 0) -> Measure {
  claim describes(result, points, smoothing)

  var total = Measure {}
  var last_known: Elevation? = none, last_kept: Elevation? = none
  for at, point in points {
    invariant last_known == latest_elevation(points[..at])
    invariant last_kept == latest_kept(points[..at], smoothing)

    // The rise to a stretch's last known elevation is still owed, until the stretch ends.
    invariant total.climb + rise(last_kept, last_known) == smoothed_climb(points[..at], smoothing)

    if at > 0 {
      previous = points[at - 1]
      if previous.segment == point.segment {
        total.distance += geo.distance(previous.position, point.position)
        if previous.elevation is none or point.elevation is none {
          total.is_climb_incomplete = true
        }
      } else {
        total.gaps += 1
        total.climb += height_gained(last_kept, last_known)
        last_known = none
        last_kept = none
      }
    }

    if point.elevation is some(elevation) {
      last_known = elevation
      if last_kept is not some(kept) or (elevation - kept).abs() >= smoothing {
        total.climb += height_gained(last_kept, elevation)
        last_kept = elevation
      }
    }
  }

  total.climb += height_gained(last_kept, last_known)
  total
}

fn height_gained(from: Elevation?, to: Elevation?) -> Millimeters {
  if from is some(low) and to is some(high) and high > low { high - low } else { 0 }
}

pub spec fn describes(measured: Measure, points: [Point], smoothing: Int) -> Bool {
  measured.distance == walked(points)
    and measured.climb == smoothed_climb(points, smoothing)
    and measured.gaps == gap_count(points)
    and measured.is_climb_incomplete == lacks_elevation(points)
}

// Whether no stretch of the points is lost from the legs, or counted twice. If a stop has no
// elevation, the rise past it is in neither of its legs, so an incomplete climb may add up to less.
// So may a smoothed one.
pub spec fn add_up_to(legs: [Measure], points: [Point], smoothing: Int) -> Bool {
  legs.sum(leg => leg.distance) == walked(points)
    and legs.sum(leg => leg.gaps) == gap_count(points)
    and legs.any(leg => leg.is_climb_incomplete) == lacks_elevation(points)
    and legs.sum(leg => leg.climb) <= known_climb(points)
    and (smoothing > 0
      or lacks_elevation(points)
      or legs.sum(leg => leg.climb) == known_climb(points))
}

// The length of the steps that stay within a segment.
pub spec fn walked(points: [Point]) -> Int {
  [.., from, to] = points else return 0
  walked(points[..points.size - 1])
    + if from.segment == to.segment { geo.distance(from.position, to.position) } else { 0 }
}

pub spec fn gap_count(points: [Point]) -> Int {
  claim result >= 0
  claim (result == 0) == every i in 1..points.size { points[i - 1].segment == points[i].segment }

  [.., from, to] = points else return 0
  gap_count(points[..points.size - 1]) + if from.segment == to.segment { 0 } else { 1 }
}

// Whether a step within a segment has no elevation at one of its ends.
pub spec fn lacks_elevation(points: [Point]) -> Bool {
  [.., from, to] = points else return false
  lacks_elevation(points[..points.size - 1])
    or (from.segment == to.segment and (from.elevation is none or to.elevation is none))
}

// The last elevation that's known in the last segment.
spec fn latest_elevation(points: [Point]) -> Elevation? {
  last = try points.last()
  if last.elevation is not none { return last.elevation }
  [.., from, to] = points else return none
  if from.segment == to.segment { latest_elevation(points[..points.size - 1]) } else { none }
}

spec fn rise(from: Elevation?, to: Elevation?) -> Int {
  if from is some(low) and to is some(high) { max(high - low, 0) } else { 0 }
}

// The sum of the rises from each known elevation to the next known one in its segment.
pub spec fn known_climb(points: [Point]) -> Int {
  [.., from, to] = points else return 0
  earlier = points[..points.size - 1]
  known_climb(earlier)
    + if from.segment == to.segment { rise(latest_elevation(earlier), to.elevation) } else { 0 }
}

// The last elevation in the last segment that smoothing keeps, if the segment goes on.
spec fn latest_kept(points: [Point], smoothing: Int) -> Elevation? {
  claim (result is none) == (latest_elevation(points) is none)
  claim smoothing > 0 or result == latest_elevation(points)

  last = try points.last()
  [.., from, to] = points else return last.elevation
  if from.segment != to.segment { return to.elevation }
  kept = latest_kept(points[..points.size - 1], smoothing) else return to.elevation
  if to.elevation is some(next) and (next - kept).abs() >= smoothing { next } else { kept }
}

// The sum of the rises between the elevations that smoothing keeps. A stretch's last known one is
// always among them, so each new one takes the place of the one that was kept just for being last.
pub spec fn smoothed_climb(points: [Point], smoothing: Int) -> Int {
  // Smoothing never adds climb, and without it every rise counts.
  claim result <= known_climb(points)
  claim smoothing > 0 or result == known_climb(points)

  [.., from, to] = points else return 0
  earlier = points[..points.size - 1]
  if from.segment != to.segment or to.elevation is none {
    return smoothed_climb(earlier, smoothing)
  }

  kept = latest_kept(earlier, smoothing)
  smoothed_climb(earlier, smoothing)
    - rise(kept, latest_elevation(earlier))
    + rise(kept, to.elevation)
}

// Two runs of points with a gap between them measure just what they do apart, however far apart
// and at whatever heights they are.
pub proof fn a_gap_adds_nothing(before: [Point], after: [Point], smoothing: Int) {
  require before.size > 0, after.size > 0
  require before[before.size - 1].segment != after[0].segment

  claim walked(before + after) == walked(before) + walked(after)
  claim known_climb(before + after) == known_climb(before) + known_climb(after)
  claim gap_count(before + after) == gap_count(before) + 1 + gap_count(after)
  claim latest_elevation(before + after) == latest_elevation(after)
  claim latest_kept(before + after, smoothing) == latest_kept(after, smoothing)
  claim smoothed_climb(before + after, smoothing)
    == smoothed_climb(before, smoothing) + smoothed_climb(after, smoothing)

  if after.size > 1 {
    a_gap_adds_nothing(before, after[..after.size - 1], smoothing)
  }
}

// However it's smoothed, a stretch climbs at least from its first known elevation to its last. A
// leg's climb is the sum of its stretches', since a gap adds nothing.
pub proof fn smoothing_keeps_the_rise(stretch: [Point], smoothing: Int) {
  require gap_count(stretch) == 0

  spec known = stretch.filter_map(point => point.elevation)

  claim smoothed_climb(stretch, smoothing) >= rise(known.first(), known.last())

  // The induction needs these: the climb goes by way of the last elevation that was kept.
  claim latest_elevation(stretch) == known.last()
  claim smoothed_climb(stretch, smoothing)
    >= rise(known.first(), latest_kept(stretch, smoothing))
      + rise(latest_kept(stretch, smoothing), known.last())

  if stretch.size > 0 {
    smoothing_keeps_the_rise(stretch[..stretch.size - 1], smoothing)
  }
}

pub proof fn legs_add_up(points: [Point], from: Int, via: Int, to: Int) {
  require 0 <= from <= via <= to < points.size

  spec whole = points[from..=to]
  spec first = points[from..=via]
  spec second = points[via..=to]

  claim walked(whole) == walked(first) + walked(second)
  claim gap_count(whole) == gap_count(first) + gap_count(second)
  claim lacks_elevation(whole) == (lacks_elevation(first) or lacks_elevation(second))
  claim known_climb(whole) >= known_climb(first) + known_climb(second)
  claim lacks_elevation(second) or known_climb(whole) == known_climb(first) + known_climb(second)

  // The induction needs this.
  claim latest_elevation(second) is none or latest_elevation(second) == latest_elevation(whole)

  if via < to { legs_add_up(points, from, via, to - 1) }
}

// What a walker climbs within the segments, given the true height of every point.
spec fn true_climb(points: [Point], heights: [Elevation]) -> Int {
  [.., from, to] = points else return 0
  [.., low, high] = heights else return 0
  true_climb(points[..points.size - 1], heights[..heights.size - 1])
    + if from.segment == to.segment and high > low { high - low } else { 0 }
}

// Whatever the missing elevations really were, the climb is never more than the true one, and it's
// the true one unless it's marked incomplete.
pub proof fn climb_is_never_invented(points: [Point], heights: [Elevation]) {
  require heights.size == points.size
  require every i in 0..points.size {
    points[i].elevation is none or points[i].elevation == heights[i]
  }

  claim known_climb(points) <= true_climb(points, heights)
  claim lacks_elevation(points) or known_climb(points) == true_climb(points, heights)

  // The induction needs this: there's room for the rise since the last known elevation.
  claim known_climb(points) + rise(latest_elevation(points), heights.last())
    <= true_climb(points, heights)

  if points.size > 1 {
    climb_is_never_invented(points[..points.size - 1], heights[..heights.size - 1])
  }
}

pub fn total(legs: [Measure]) -> Measure {
  claim result.distance == legs.sum(leg => leg.distance)
  claim result.climb == legs.sum(leg => leg.climb)
  claim result.gaps == legs.sum(leg => leg.gaps)
  claim result.is_climb_incomplete == any leg in legs { leg.is_climb_incomplete }

  // A leg's mark is never missing from the total, which decides whether the card explains it.
  claim (result.gaps > 0) == any leg in legs { leg.gaps > 0 }

  Measure {
    distance: legs.sum(leg => leg.distance),
    climb: legs.sum(leg => leg.climb),
    gaps: legs.sum(leg => leg.gaps),
    is_climb_incomplete: legs.any(leg => leg.is_climb_incomplete),
  }
}
