import scan
import ./places { Place }

const tolerance = 50_000

fn north(meters: Int) -> Position { Position(F64(meters) / 111_195.080_2, 0.0) }

fn track(meters: [Int]) -> List<Point> {
  meters.map(each_one => Point { position: north(each_one), elevation: none, segment: 0 })
}

fn waypoint_at(position: Position) -> Waypoint {
  Waypoint { name: "W", position, place_in_file: scan.Position { line: 1, column: 1 } }
}

fn named(meters: [Int]) -> List<Waypoint> { meters.map(each_one => waypoint_at(north(each_one))) }

fn stops_at_origin(meters: [Int]) -> List<Size> { stop_points(track(meters), north(0), tolerance) }

test "a pass stops at its nearest point, or the first of them if they tie" {
  expect stops_at_origin([-200, -40, -10, 20, 200]) == [2]
  expect stops_at_origin([-200, 10, 10, 200]) == [1]
}

test "the tolerance includes its limit" {
  expect stops_at_origin([50]) == [0]
  expect stops_at_origin([51]) == []
  expect stops_at_origin([]) == []
}

test "a second visit needs the track to go more than twice the tolerance away" {
  expect stops_at_origin([45, 55, 40, 100, 48]) == [2]
  expect stops_at_origin([45, 55, 40, 101, 48]) == [2, 4]
}

test "pausing the recording at a stop doesn't make two visits" {
  var points = track([-200, -10, 5, 200])
  for edit point in points[2..] { point.segment = 1 }
  expect stop_points(points, north(0), tolerance) == [2]
}

test "an out-and-back walk passes its stops in both directions" {
  matching = match_waypoints(track([0, 500, 1000, 505, 5]), named([1000, 9000, 504, 0]), tolerance)
  expect matching.stops.map(stop => (stop.point, stop.waypoint))
    == [(0, 3), (1, 2), (2, 0), (3, 2), (4, 3)]
  expect matching.left_off == [1]
}

test "waypoints at the same place keep the file's order" {
  matching = match_waypoints(track([0, 500]), named([520, 480, 520, 0]), tolerance)
  expect matching.stops.map(stop => stop.waypoint) == [3, 1, 0, 2]
}

test "a jump across a gap doesn't say which way the walker was going" {
  var points = track([9000, 0, 500, -9000])
  for edit point in points[1..] { point.segment = 1 }
  points[3].segment = 2
  matching = match_waypoints(points, named([520, 480, 20, -20]), tolerance)
  expect matching.stops.map(stop => stop.waypoint) == [3, 2, 1, 0]

  for index, edit point in points { point.segment = index }
  expect match_waypoints(points, named([20, -20, 10]), tolerance).stops.map(stop => stop.waypoint)
    == [0, 1, 2]
}

test "waypoints on either side of one point are met in order, there and back" {
  matching = match_waypoints(track([0, 500, 1000, 500, 0]), named([520, 480]), tolerance)
  expect matching.stops.map(stop => stop.waypoint) == [1, 0, 0, 1]
}

test "a change of longitude at the pole isn't a move" {
  var points = track([0, 0, 0]), waypoints = named([0, 0])
  (points[0].position, points[1].position) = (Position(90.0, 10.0), Position(90.0, 20.0))
  points[2].position = Position(89.99, 0.0)
  (waypoints[0].position, waypoints[1].position) = (Position(89.9997, 0.0), Position(90.0, 0.0))
  expect match_waypoints(points, waypoints, tolerance).stops.map(stop => stop.waypoint) == [1, 0]
}

test "a waypoint with no name is left off, even if it's on the track" {
  var waypoints = named([0, 500])
  waypoints[0].name = none
  expect match_waypoints(track([0, 500]), waypoints, tolerance)
    == Matching { stops: [Stop { point: 1, waypoint: 1 }], left_off: [0] }
}

expect distance_to_track(track([0, 500, 1000]), north(700)) == 200_000
expect distance_to_track([], north(0)) is none

// A walk of two straight stretches of 300 m, with a corner between them. It has a point at the
// start, the corner and the end, and perhaps one more, 100 m before or after the corner.
type Heading = Int where 0 <= it < 360
type Turn = Int where -160 <= it <= 160  // Any sharper, and the end would be a pass of the start.
type Repeats = Int where 1 <= it <= 3
type ExtraPoint = no_extra | before_corner | after_corner
type BentWalk { heading: Heading, turn: Turn, extra: ExtraPoint, repeats: Repeats }

// The place that's `meters` along the walk from its corner.
fn BentWalk.place(self, meters: Int) -> Position {
  heading = F64(if meters < 0 { @heading } else { @heading + @turn }).to_radians()
  degrees = F64(meters) / 111_195.080_2
  Position(degrees * heading.cos(), degrees * heading.sin())
}

fn BentWalk.points(self) -> List<Point> {
  marks: List<Int> = match @extra {
    :no_extra => [-300, 0, 300]
    :before_corner => [-300, -100, 0, 300]
    :after_corner => [-300, 0, 100, 300]
  }

  marks.flat_map(meters => List.filled(@repeats, Point {
    position: @place(meters),
    elevation: none,
    segment: 0,
  }))
}

type Offset = Int where -45 <= it <= 45
type NearPoint = start | corner | finish

test "waypoints on the path are in the order that the walker meets them" (
  walk: BentWalk,
  near: NearPoint,
  offsets: List<Offset>,
) {
  along = offsets.map(offset => (Int(near) - 1) * 300 + offset)
  waypoints = along.map(meters => waypoint_at(walk.place(meters)))
  stop_list = match_waypoints(walk.points(), waypoints, tolerance).stops
  expect stop_list.map(stop => along[stop.waypoint]) == along.sorted()
}

// A walk that turns back, anywhere on the Earth, with steps from a centimeter to 10 km long.
type Skew = Int where -999 <= it <= 999   // hundredths of a degree from straight back
type PowerOfTen = Int where 1 <= it <= 7  // of millimeters

type Hairpin {
  turn: Place,
  heading: Heading,
  step_in: PowerOfTen,
  step_out: PowerOfTen,
  repeats: Repeats,
}

// The place that's so many millimeters ahead of the turn, and to the right, as the walker arrives.
fn Hairpin.place(self, ahead: F64, right: F64) -> Position {
  (on, aside) = (ahead / 6_371_008_800.0, right / 6_371_008_800.0)
  (up, forward) = (aside.cos() * on.cos(), aside.cos() * on.sin())
  (northward, eastward) = rotated(forward, aside.sin(), F64(@heading))
  (outward, poleward) = rotated(up, northward, F64(@turn.north) / 1e6)
  (x, y) = rotated(outward, eastward, F64(@turn.east) / 1e6)
  Position(poleward.atan2(x.hypot(y)).to_degrees(), y.atan2(x).to_degrees())
}

fn rotated(x: F64, y: F64, degrees: F64) -> (F64, F64) {
  angle = degrees.to_radians()
  (x * angle.cos() - y * angle.sin(), x * angle.sin() + y * angle.cos())
}

fn Hairpin.points(self, skew: Int) -> List<Point> {
  (ahead, right) = rotated(-F64(10.pow(@step_out)), 0.0, F64(skew) / 100.0)
  [@place(-F64(10.pow(@step_in)), 0.0), @place(0.0, 0.0), @place(ahead, right)].flat_map(
    position => List.filled(@repeats, Point { position, elevation: none, segment: 0 })
  )
}

// In millimeters from the turn, and so always within the tolerance of it.
type Spot { ahead: SpotOffset, right: SpotOffset = 0 }
type SpotOffset = Int where -35_000 <= it <= 35_000

// Returns the indexes of the spots that make a stop at that point, in the card's order.
fn Hairpin.order_at(self, points: [Point], point: Size, spots: [Spot]) -> List<Size> {
  waypoints = spots.map(spot => waypoint_at(@place(F64(spot.ahead), F64(spot.right))))
  stop_list = match_waypoints(points, waypoints, tolerance).stops
  stop_list.filter(stop => stop.point == point).map(stop => stop.waypoint)
}

test "where a walk turns back, stops are in the order of the way in, or else of the file" (
  walk: Hairpin,
  skew: Skew,
  spots: List<Spot>,
) {
  order = walk.order_at(walk.points(skew), walk.repeats, spots)
  expect order == order.sorted_by(index => (spots[index].ahead, index))

  // The others may be nearer to the far end of a short step.
  for index, spot in spots {
    if spot.ahead > spot.right.abs() { expect order.has(index) }
  }
}

test "stops that are side by side where a walk turns back keep the file's order" (
  drawn: Hairpin,
  skew: Skew,
  ahead: SpotOffset,
  rights: List<SpotOffset>,
) {
  // The steps are 100 m or more, so that every stop is at the turn.
  walk = Hairpin { ..drawn, step_in: max(drawn.step_in, 5), step_out: max(drawn.step_out, 5) }
  spots = rights.map(right => Spot { ahead, right })
  order = walk.order_at(walk.points(skew), walk.repeats, spots)
  expect order.size == spots.size and order.is_sorted()
}

test "a walk only turns back within 10 degrees of straight back" (turn: Place, heading: Heading) {
  walk = Hairpin { turn, heading, step_in: 6, step_out: 6, repeats: 1 }
  for side in [-1, 1] {
    // The first is on the step in. The second is on the step out, and further from the turn.
    spots = [Spot { ahead: -10_000 }, Spot { ahead: -30_000, right: -5290 * side }]
    expect walk.order_at(walk.points(1000 * side), 1, spots) == [1, 0]
    expect walk.order_at(walk.points(1001 * side), 1, spots) == [0, 1]
  }
}

const alpine_turn = Hairpin {
  turn: Place { north: 46_006_000, east: 7_000_000 },
  heading: 0,
  step_in: 6,
  step_out: 6,
  repeats: 1,
}

test "a jump across a gap isn't the step into a turn" {
  var points = alpine_turn.points(0)
  for edit point in points[1..] { point.segment = 1 }
  expect alpine_turn.order_at(points, 1, [Spot { ahead: -20_000 }, Spot { ahead: 0 }]) == [1, 0]
}

test "a repeat that's less than half a millimeter away doesn't hide the step into a turn" {
  var points = Hairpin { ..alpine_turn, repeats: 2 }.points(0)
  points[2].position = alpine_turn.place(0.3, 0.0)
  points[3].position = alpine_turn.place(0.7, 0.0)
  expect alpine_turn.order_at(points, 3, [Spot { ahead: 10_000 }, Spot { ahead: 20_000 }]) == [0, 1]
}

test "at a corner, a stop at such a repeat goes by the step out alone" {
  var points = Hairpin { ..alpine_turn, repeats: 2 }.points(9000)
  points[2].position = alpine_turn.place(0.3, 0.0)
  points[3].position = alpine_turn.place(0.7, 0.0)

  // The walk turns left. By both steps, the second of these would come first.
  spots = [Spot { ahead: 12_000, right: 5000 }, Spot { ahead: 4000, right: 3000 }]
  expect alpine_turn.order_at(points, 3, spots) == [0, 1]
  expect alpine_turn.order_at(points, 3, spots.reversed()) == [1, 0]
}
