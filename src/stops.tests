import scan

const tolerance = 50_000

fn north(meters: Int) -> Position { Position(F64(meters) / 111_195.080_2, 0.0) }

fn track(meters: [Int]) -> List<Point> {
  meters.map(each_one => Point { position: north(each_one), elevation: none, segment: 0 })
}

fn named(meters: [Int]) -> List<Waypoint> {
  place_in_file = scan.Position { line: 1, column: 1 }
  meters.map(each_one => Waypoint { name: "W", position: north(each_one), place_in_file })
}

fn visits_to_origin(meters: [Int]) -> List<Size> { visits(track(meters), north(0), tolerance) }

test "a pass stops at its nearest point, or the first of them if they tie" {
  expect visits_to_origin([-200, -40, -10, 20, 200]) == [2]
  expect visits_to_origin([-200, 10, 10, 200]) == [1]
}

test "the tolerance includes its limit" {
  expect visits_to_origin([50]) == [0]
  expect visits_to_origin([51]) == []
  expect visits_to_origin([]) == []
}

test "a second visit needs the track to go more than twice the tolerance away" {
  expect visits_to_origin([45, 55, 40, 100, 48]) == [2]
  expect visits_to_origin([45, 55, 40, 101, 48]) == [2, 4]
}

test "pausing the recording at a stop doesn't make two visits" {
  var points = track([-200, -10, 5, 200])
  for edit point in points[2..] { point.segment = 1 }
  expect visits(points, north(0), tolerance) == [2]
}

test "an out-and-back walk passes its stops in both directions" {
  matching = match_waypoints(track([0, 500, 1000, 505, 5]), named([1000, 9000, 504, 0]), tolerance)
  expect matching.stops.map(stop => (stop.point, stop.waypoint))
    == [(0, 3), (1, 2), (2, 0), (3, 2), (4, 3)]
  expect matching.left_off == [1]
}

test "waypoints at the same place keep the file's order" {
  matching = match_waypoints(track([0, 500]), named([520, 480, 520, 0]), tolerance)
  expect matching.stops.map(stop => stop.waypoint) == [3, 1, 0, 2]
}

test "a jump across a gap doesn't say which way the walker was going" {
  var points = track([9000, 0, 500, -9000])
  for edit point in points[1..] { point.segment = 1 }
  points[3].segment = 2
  matching = match_waypoints(points, named([520, 480, 20, -20]), tolerance)
  expect matching.stops.map(stop => stop.waypoint) == [3, 2, 1, 0]

  for index, edit point in points { point.segment = index }
  expect match_waypoints(points, named([20, -20, 10]), tolerance).stops.map(stop => stop.waypoint)
    == [0, 1, 2]
}

test "waypoints on either side of one point are met in order, there and back" {
  matching = match_waypoints(track([0, 500, 1000, 500, 0]), named([520, 480]), tolerance)
  expect matching.stops.map(stop => stop.waypoint) == [1, 0, 0, 1]
}

test "a change of longitude at the pole isn't a move" {
  var points = track([0, 0, 0]), waypoints = named([0, 0])
  (points[0].position, points[1].position) = (Position(90.0, 10.0), Position(90.0, 20.0))
  points[2].position = Position(89.99, 0.0)
  (waypoints[0].position, waypoints[1].position) = (Position(89.9997, 0.0), Position(90.0, 0.0))
  expect match_waypoints(points, waypoints, tolerance).stops.map(stop => stop.waypoint) == [1, 0]
}

test "a waypoint with no name is left off, even if it's on the track" {
  var waypoints = named([0, 500])
  waypoints[0].name = none
  expect match_waypoints(track([0, 500]), waypoints, tolerance)
    == Matching { stops: [Stop { point: 1, waypoint: 1 }], left_off: [0] }
}

expect distance_to_track(track([0, 500, 1000]), north(700)) == 200_000
expect distance_to_track([], north(0)) is none

// A walk of two straight stretches of 300 m, with a corner between them. It has a point at the
// start, the corner and the end, and perhaps one more, 100 m before or after the corner.
type Heading = Int where 0 <= it < 360
type Turn = Int where -160 <= it <= 160  // Any sharper, and the end would be a pass of the start.
type Repeats = Int where 1 <= it <= 3
type ExtraPoint = no_extra | before_corner | after_corner
type BentWalk { heading: Heading, turn: Turn, extra: ExtraPoint, repeats: Repeats }

// The place that's `meters` along the walk from its corner.
fn BentWalk.place(self, meters: Int) -> Position {
  heading = F64(if meters < 0 { @heading } else { @heading + @turn }).to_radians()
  degrees = F64(meters) / 111_195.080_2
  Position(degrees * heading.cos(), degrees * heading.sin())
}

fn BentWalk.points(self) -> List<Point> {
  marks: List<Int> = match @extra {
    :no_extra => [-300, 0, 300]
    :before_corner => [-300, -100, 0, 300]
    :after_corner => [-300, 0, 100, 300]
  }

  marks.flat_map(meters => List.filled(@repeats, Point {
    position: @place(meters),
    elevation: none,
    segment: 0,
  }))
}

type Offset = Int where -45 <= it <= 45
type NearPoint = start | corner | finish

test "waypoints on the path are in the order that the walker meets them" (
  walk: BentWalk,
  near: NearPoint,
  offsets: List<Offset>,
) {
  along = offsets.map(offset => (Int(near) - 1) * 300 + offset)
  place_in_file = scan.Position { line: 1, column: 1 }
  waypoints =
    along.map(meters => Waypoint { name: "W", position: walk.place(meters), place_in_file })
  route = match_waypoints(walk.points(), waypoints, tolerance).stops
  expect route.map(stop => along[stop.waypoint]) == along.sorted()
}
