// Compares all that the program prints with a plain model of README.md's and NOTES.md's rules, on
// generated walks.
import server/scenarios { CommandResult, run_command }
import ./geo { Position }
import ./main
import ./places { Place, textbook_bearing, textbook_distance }

// A walk stays on a small grid, so that it often comes back to a waypoint or ties with itself.
// The rows are 44.478 m apart, and the columns are from 30 m to 90 m apart. On the summit
// they're 4.448 m apart, so a leg of one step prints as 0.00 km, and a leg of two doesn't.
type Row = Int where 0 <= it <= 9
type Column = Int where -1 <= it <= 1
type Mark { row: Row, column: Column }

// In millionths of a degree: the place of row 0 and column 0, and the step to the next column.
table Region   | north: Int  | east: Int    | column_step: Int {
  equator      | -1600       | 0            | 400
  alps         | 46_500_000  | 8_000_000    | 400
  antimeridian | -16_800_000 | -180_000_000 | 700
  north_pole   | 89_996_400  | 30_000_000   | 13_000_000
  summit       | 0           | 0            | 40
}

// A way to write that there's no elevation, other than leaving the element out.
type NoData { is_32768: Bool, leading: Zeros, trailing: Zeros?, is_spaced: Bool }
type Zeros = Int where 0 <= it <= 3

// `no_data` is only written if there's no elevation, and it never changes the card.
type Fix { mark: Mark, elevation: Decimeters?, no_data: NoData? }
type Decimeters = Int where -30 <= it <= 60

type Segment { fixes: List<Fix>, starts_track: Bool }
type Label = unique_name | shared_name | blank_name | no_name
type Sign { mark: Mark, label: Label, no_data: NoData? }
type ToleranceMeters = Int where 0 <= it <= 250

// No two elevations are more than 9 m apart, so more smoothing than this would do the same.
type SmoothingMeters = Int where 0 <= it <= 10

// The stops' numbers are few, so that a rest often fits, and sometimes is at another's stop.
type StopNumber = Int where 0 <= it <= 6
type RestMinutes = Int where 1 <= it <= 1440
type Pause { stop: StopNumber, minutes: RestMinutes }
type Pauses = List<Pause> where it.size <= 2

type Hour = Int where 0 <= it <= 23
type Minute = Int where 0 <= it <= 59
type PaceTenths = Int where 5 <= it <= 200
type ClimbRate = Int where 100 <= it <= 2000
type Timing { hour: Hour, minute: Minute, pace: PaceTenths?, climb_rate: ClimbRate?, rests: Pauses }

type Walk {
  region: Region,
  segments: List<Segment>,
  waypoints: List<Sign>,
  tolerance: ToleranceMeters?,
  smooth: SmoothingMeters?,
  timing: Timing?,
}

fn Region.place(self, mark: Mark) -> Place {
  east = @east + mark.column * @column_step
  Place {
    north: @north + mark.row * 400,
    east: if east < -180_000_000 { east + 360_000_000 } else { east },
  }
}

fn Region.millimeters(self, a: Mark, b: Mark) -> Int {
  textbook_distance(@place(a), @place(b)).round().to_int() else panic("it's finite")
}

fn with_places(units: Int, places: Size) -> Text {
  (sign, scale) = (if units < 0 { "-" } else { "" }, 10.pow(places))
  "{sign}{units.abs() / scale}.{(units.abs() % scale).zero_pad(places)}"
}

fn Walk.coordinates(self, mark: Mark) -> Text {
  place = @region.place(mark)
  "lat='{with_places(place.north, 6)}' lon='{with_places(place.east, 6)}'"
}

fn Walk.name(self, waypoint: Int) -> Text? {
  match @waypoints[waypoint].label {
    :unique_name => "W{waypoint}"
    :shared_name => "Hut"
    :blank_name | :no_name => none
  }
}

fn NoData.element(self) -> Text {
  fraction = if @trailing is some(zeros) { "." + "0".repeat(zeros) } else { "" }
  number = "-{"0".repeat(@leading)}{if @is_32768 { 32768 } else { 9999 }}{fraction}"
  if @is_spaced { "^<ele> {number}\t</ele>" } else { "^<ele>{number}</ele>" }
}

// Each waypoint has a line to itself, from line 2 on. A ^ marks each no-data elevation.
fn Walk.marked_file(self) -> Text {
  var file = "<gpx version='1.1' creator='' xmlns='http://www.topografix.com/GPX/1/1'>\n"
  for index, sign in @waypoints {
    name = if sign.label is :no_name { "" } else { "<name>{@name(index) else " "}</name>" }
    file += "<wpt {@coordinates(sign.mark)}>{sign.no_data?.element() else ""}{name}</wpt>\n"
  }

  file += "<trk>"
  for segment in @segments {
    if segment.starts_track { file += "</trk><trk>" }
    file += "<trkseg>"
    for fix in segment.fixes {
      ele = match fix.elevation {
        some(height) => "<ele>{with_places(height, 1)}</ele>"
        none => fix.no_data?.element() else ""
      }

      file += "<trkpt {@coordinates(fix.mark)}>{ele}</trkpt>"
    }

    file += "</trkseg>"
  }

  file + "</trk></gpx>"
}

fn Walk.point_count(self) -> Int { @segments.sum(segment => segment.fixes.size) }

fn Walk.tolerance_meters(self) -> Int { @tolerance else 50 }

// How far each point of the track is from the waypoint.
fn Walk.distances_from(self, waypoint: Int) -> List<Int> {
  place = @waypoints[waypoint].mark
  @segments.flat_map(segment => segment.fixes.map(fix => @region.millimeters(fix.mark, place)))
}

// Whether the point is near the waypoint, and the first of the nearest in its pass.
fn is_stop(away: [Int], at: Int, tolerance: Int) -> Bool {
  var first = at, last = at
  while first > 0 and away[first - 1] <= 2 * tolerance { first -= 1 }
  while last + 1 < away.size and away[last + 1] <= 2 * tolerance { last += 1 }

  away[at] <= tolerance
    and away[first..at].all(other => other > away[at])
    and away[at..=last].all(other => other >= away[at])
}

// Both fields are indexes.
type Stop { point: Int, waypoint: Int }

fn Walk.stops(self) -> List<Stop> {
  var stops = List<Stop>()
  for waypoint in 0..@waypoints.size {
    if @name(waypoint) is none { continue }
    away = @distances_from(waypoint)
    for point in 0..away.size {
      if is_stop(away, point, @tolerance_meters() * 1000) { stops.push(Stop { point, waypoint }) }
    }
  }

  stops.sorted_by(stop => (stop.point, @progress(stop.point, stop.waypoint), stop.waypoint))
}

// How far the waypoint lies along the step into the point, plus how far along the next one that
// moves. Both are steps of the point's own segment. Where the walk turns back, just the first
// counts.
fn Walk.progress(self, point: Int, waypoint: Int) -> Int {
  var at = point
  for segment in @segments {
    if at >= segment.fixes.size {
      at -= segment.fixes.size
      continue
    }

    (marks, place) = (segment.fixes.map(fix => fix.mark), @waypoints[waypoint].mark)
    here = marks[at]
    next = marks[at..].first_where(mark => @region.millimeters(here, mark) > 0) else here
    previous = marks[max(at - 1, 0)]
    if @region.turns_back(previous, here, next) { return @region.beyond(place, previous, here) }
    return @region.along(place, previous, here) + @region.along(place, here, next)
  }

  panic("the point is in a segment")
}

// By the law of cosines, from the middle of the step.
fn Region.along(self, place: Mark, from: Mark, to: Mark) -> Int {
  length = @millimeters(from, to)
  if length == 0 { return 0 }
  (@millimeters(from, place).pow(2) - @millimeters(to, place).pow(2)).floor_div(2 * length)
}

// The cosine of the angle at `here` between the ways to `a` and to `b`.
fn Region.cosine(self, here: Mark, a: Mark, b: Mark) -> F64 {
  (textbook_bearing(@place(here), @place(a)) - textbook_bearing(@place(here), @place(b))).cos()
}

fn Region.turns_back(self, from: Mark, here: Mark, to: Mark) -> Bool {
  @millimeters(from, here) > 0
    and @millimeters(here, to) > 0
    and @cosine(here, from, to).acos().to_degrees() <= 10.0
}

// By Napier's rule for a right triangle on a sphere, from the end of the step.
fn Region.beyond(self, place: Mark, from: Mark, here: Mark) -> Int {
  radius = 6_371_008_800.0
  arc = textbook_distance(@place(here), @place(place)) / radius
  (-radius * (arc.tan() * @cosine(here, from, place)).atan()).round().to_int()
    else panic("it's finite")
}

type Figures {
  millimeters: Int = 0,
  decimeters: Int = 0,
  gaps: Int = 0,
  is_climb_incomplete: Bool = false,
}

// The points `from..=to`, counted through the whole file, in a piece for each segment that has any.
fn Walk.pieces(self, from: Int, to: Int) -> List<List<Fix>> {
  var pieces = List<List<Fix>>(), at = 0
  for segment in @segments {
    var piece = List<Fix>()
    for fix in segment.fixes {
      if from <= at <= to { piece.push(fix) }
      at += 1
    }

    if not piece.is_empty() { pieces.push(piece) }
  }

  pieces
}

// There's a gap between each piece and the next.
fn Walk.figures(self, from: Int, to: Int) -> Figures {
  pieces = @pieces(from, to)
  var sum = Figures { gaps: pieces.size - 1 }
  for piece in pieces {
    known = piece.filter_map(fix => fix.elevation)
    for i in 1..piece.size {
      sum.millimeters += @region.millimeters(piece[i - 1].mark, piece[i].mark)
    }

    var kept = List<Int>()
    for i, height in known {
      is_end = i == 0 or i == known.size - 1
      if is_end or (height - kept[kept.size - 1]).abs() >= (@smooth else 0) * 10 {
        kept.push(height)
      }
    }

    for i in 1..kept.size { sum.decimeters += max(kept[i] - kept[i - 1], 0) }
    if piece.size > 1 and known.size < piece.size { sum.is_climb_incomplete = true }
  }

  sum
}

fn Figures.kilometers(self) -> Text { "{with_places((@millimeters + 5000) / 10_000, 2)} km" }

fn Figures.is_doubtful(self) -> Bool { @gaps > 0 or @is_climb_incomplete }

// The fewest minutes that leave enough for the distance once the climb has had its share.
fn Timing.minutes_for(self, leg: Figures) -> Int {
  (along, up) = ((leg.millimeters + 5000) / 10_000 * 10, (leg.decimeters + 5) / 10)
  (along_per_hour, up_per_hour) = ((@pace else 40) * 100, @climb_rate else 600)
  var minutes = 0
  while (minutes * up_per_hour - up * 60) * along_per_hour < along * 60 * up_per_hour {
    minutes += 1
  }

  minutes
}

// `legs` are all those before the stop.
fn Timing.clock_line(self, legs: [Figures]) -> Text {
  stop = legs.size + 1
  rested = @rests.filter(rest => rest.stop < stop).sum(rest => rest.minutes)
  now = @hour * 60 + @minute + legs.sum(leg => @minutes_for(leg)) + rested
  later = if legs.any(leg => leg.is_doubtful()) { " or later" } else { "" }
  var line = "     {if stop == 1 { "leave" } else { "arrive" }} {clock(now)}{later}"
  if @rests.first_where(rest => rest.stop == stop) is some(rest) {
    line += ", rest {rest.minutes} min, leave {clock(now + rest.minutes)}{later}"
  }

  line + "\n"
}

fn clock(minutes: Int) -> Text {
  day = if minutes < 1440 { "" } else { " (day {minutes / 1440 + 1})" }
  "{(minutes / 60 % 24).zero_pad(2)}:{(minutes % 60).zero_pad(2)}{day}"
}

// The time column for some legs together, if the card has one.
fn Walk.time(self, legs: [Figures]) -> Text {
  timing = @timing else return ""
  minutes = legs.sum(leg => timing.minutes_for(leg))
  mark = if legs.any(leg => leg.is_doubtful()) { ">" } else { "" }
  "{mark}{minutes / 60}h{(minutes % 60).zero_pad(2)}".pad_start(10)
}

fn Figures.climb(self) -> Text {
  meters = (@decimeters + 5) / 10
  if @is_climb_incomplete and meters == 0 { "unknown" } else { "{meters} m" }
}

fn Figures.not_counted(self, place: Str) -> Text {
  if @millimeters < 5000 { return "" }
  "Not counted: {@kilometers()} of track {place}.\n{@climb_line()}"
}

// The second line of a "Not counted" note.
fn Figures.climb_line(self) -> Text {
  match @climb() {
    "0 m" => ""
    "unknown" => "  Its climb is unknown.\n"
    climb if @is_doubtful() => "  It climbs at least {climb}.\n"
    climb => "  It climbs {climb}.\n"
  }
}

fn Figures.row(self, label: Str, time: Str) -> Text {
  var row = label + @kilometers().pad_start(12) + @climb().pad_start(10) + time
  if @gaps == 1 { row += "  1 GAP" }
  if @gaps > 1 { row += "  {@gaps} GAPS" }
  if @is_climb_incomplete {
    row += if @gaps > 0 { ", CLIMB INCOMPLETE" } else { "  CLIMB INCOMPLETE" }
  }

  row + "\n"
}

// A row is left out if this is all that it would say.
fn Figures.is_left_out(self) -> Bool { @row("", "") == "     0.00 km       0 m\n" }

// A numbered line of the card, and the row below it, which the last line doesn't have.
type Line { names: List<Text>, onward: Figures? }

fn Walk.lines(self, stops: [Stop]) -> List<Line> {
  var lines = List<Line>(), names = List<Text>()
  for i, stop in stops {
    is_repeat = stops[..i].any(earlier => earlier.waypoint == stop.waypoint)
    name = @name(stop.waypoint) else panic("it's a stop")
    names.push(if is_repeat { "{name} (again)" } else { name })
    onward = stops.get(i + 1).map(next => @figures(stop.point, next.point))
    if onward is some(leg) and leg.is_left_out() { continue }
    lines.push(Line { names, onward })
    names = []
  }

  lines
}

// Only the climb is added up from the legs, since a rise isn't counted over a stop that has no
// elevation.
fn Walk.total(self, stops: [Stop]) -> Figures {
  var decimeters = 0
  for i in 1..stops.size {
    decimeters += @figures(stops[i - 1].point, stops[i].point).decimeters
  }

  Figures { ..@figures(stops[0].point, stops[stops.size - 1].point), decimeters }
}

// The card as far as its total.
fn Walk.card(self, lines: [Line], total: Figures) -> Text {
  var card = "Trail card\n==========\n\n         Distance     Climb", legs = List<Figures>()
  card += if @timing is none { "\n" } else { "      Time\n" }
  for i, line in lines {
    card += "{"{i + 1}".pad_start(3)}. {line.names.join(" / ")}\n"
    if @timing is some(timing) { card += timing.clock_line(legs) }
    if line.onward is some(leg) {
      card += leg.row("  |  ", @time([leg]))
      legs.push(leg)
    }
  }

  card + "-".repeat(if @timing is none { 27 } else { 37 }) + "\n" + total.row("Total", @time(legs))
}

fn Walk.notes(self, stops: [Stop]) -> Text {
  total = @total(stops)
  var notes = ""
  if total.gaps > 0 {
    notes += "GAP: the recording breaks off. No distance or climb is counted across\n"
    notes += "  the break, so the real leg may be longer and climb more.\n"
  }

  if total.is_climb_incomplete {
    notes += "CLIMB INCOMPLETE: some elevations are missing. The figure comes from\n"
    notes += "  the known ones alone, so the real climb may be more.\n"
  }

  (first, last) = (stops[0].point, stops[stops.size - 1].point)
  notes += @figures(0, first).not_counted("before the first stop")
  notes += @figures(last, @point_count() - 1).not_counted("after the last stop")

  if @smooth is some(meters) and meters > 0 {
    notes += "Climb is smoothed: changes of less than {meters} m may be left out.\n"
  }

  if @timing is some(timing) {
    notes += "Times allow {with_places(timing.pace else 40, 1)} km/h, "
    notes += "plus an hour for each {timing.climb_rate else 600} m of climb.\n"
    if total.is_doubtful() {
      notes += ">: the time leaves out a gap or unknown climb, so allow longer.\n"
    }
  }

  notes
}

type Warning { line: Int, column: Int, message: Text }

fn Walk.no_data_warnings(self) -> List<Warning> {
  file = @marked_file()
  (before, some(_)) = file.cut('^') else return []
  lines = before.split('\n').list()
  message = "elevations of -9999 and -32768 are taken as missing"
  [Warning { line: lines.size, column: lines[lines.size - 1].size + 1, message }]
}

// Returns none if the waypoint is on the card, or there's no track to compare it with.
fn Walk.why_left_off(self, waypoint: Int) -> Text? {
  least = try @distances_from(waypoint).min()
  name = @name(waypoint) else return "a waypoint has no name"
  if least <= @tolerance_meters() * 1000 { return none }
  "waypoint \"{name}\" is {(least + 999) / 1000} m from the nearest track point "
    + "(the tolerance is {@tolerance_meters()} m)"
}

fn Walk.printed_warnings(self) -> Text {
  var warnings = @no_data_warnings()
  for waypoint in 0..@waypoints.size {
    why = @why_left_off(waypoint) else continue
    warnings.push(Warning {
      line: waypoint + 2,
      column: 1,
      message: "{why}, so it's left off the card",
    })
  }

  warnings
    .sorted_by(w => (w.line, w.column))
    .map(w => "<stdin>:{w.line}:{w.column}: warning: {w.message}\n")
    .join("")
}

// Returns the error for the first rest that can't be used, if there is one.
fn rest_error(rests: [Pause], line_count: Int) -> Text? {
  rest = try rests.first_where(each_one => not (1 < each_one.stop < line_count))
  why = match rest.stop {
    1 => "is the first"
    stop if stop == line_count => "is the last"
    else => "isn't on the card"
  }

  "trailcard: --rest {rest.stop}={rest.minutes} can't be used, because stop {rest.stop} {why}\n"
}

fn Walk.expected(self) -> CommandResult {
  rests = if @timing is some(timing) { timing.rests } else { [] }
  if rests is [one, other] and one.stop == other.stop {
    stderr = "trailcard: --rest is given twice for one stop (see --help)\n"
    return CommandResult { exit_code: 2, stderr }
  }

  (warnings, stops) = (@printed_warnings(), @stops())
  lines = @lines(stops)
  if lines.size < 2 {
    why = if @point_count() == 0 {
      "it has no track points"
    } else {
      "its track makes fewer than two stops at named waypoints"
    }

    stderr = "{warnings}<stdin>: the file is valid, but there's no card, because {why}\n"
    return CommandResult { exit_code: 3, stderr }
  }

  if rest_error(rests, lines.size) is some(error) {
    return CommandResult { exit_code: 2, stderr: warnings + error }
  }

  notes = @notes(stops)
  stdout = @card(lines, @total(stops)) + if notes == "" { "" } else { "\n{notes}" }
  CommandResult { stdout, stderr: warnings }
}

fn Walk.arguments(self) -> Text {
  var arguments = "-"
  if @tolerance is some(meters) { arguments += " --tolerance {meters}" }
  if @smooth is some(meters) { arguments += " --smooth {meters}" }
  timing = @timing else return arguments
  arguments += " --start {timing.hour.zero_pad(2)}:{timing.minute.zero_pad(2)}"
  if timing.pace is some(tenths) { arguments += " --pace {with_places(tenths, 1)}" }
  if timing.climb_rate is some(meters) { arguments += " --climb-rate {meters}" }
  for rest in timing.rests { arguments += " --rest {rest.stop}={rest.minutes}" }
  arguments
}

fn fix_at(mark: Mark, elevation: Decimeters?) -> Fix { Fix { mark, elevation, no_data: none } }

fn one_track(runs: [List<Fix>]) -> List<Segment> {
  runs.map(fixes => Segment { fixes, starts_track: false })
}

fn signs_at(marks: [Mark]) -> List<Sign> {
  marks.map(mark => Sign { mark, label: :unique_name, no_data: none })
}

fn expect_as_modeled(walk: Walk) {
  scenarios.run(main.main, autostart: false, () => {
    expect run_command(walk.arguments(), input: walk.marked_file().replace("^", ""))
      == walk.expected()
  })
}

test "the card, the warnings and the exit code match the model" (walk: Walk) with scenarios {
  expect_as_modeled(walk)
}

// Few of those walks give a timed card with rests, and here all do. A walk up the whole grid
// comes first, so that there are always four stops or more.
test "a timed card matches the model" (
  walk: Walk,
  timing: Timing,
  at_2: RestMinutes,
  at_3: RestMinutes?,
) with scenarios {
  marks = [0, 3, 6, 9].map(row => Mark { row, column: 0 })
  fixes = marks.map(mark => fix_at(mark, mark.row * 5))
  var rests: List<Pause> = [Pause { stop: 2, minutes: at_2 }]
  if at_3 is some(minutes) { rests.insert(0, Pause { stop: 3, minutes }) }
  expect_as_modeled(Walk {
    ..walk,
    segments: one_track([fixes]) + walk.segments,
    waypoints: signs_at(marks) + walk.waypoints,
    timing: Timing { ..timing, rests },
  })
}

// Few of them have much track outside their stops. Here there are just two stops, side by side in
// the middle column, with any track in the outer columns before and after them.
test "the track before the first stop and after the last matches the model" (
  before: List<List<Fix>>,
  after: List<List<Fix>>,
  at_stops: (Decimeters?, Decimeters?),
  smooth: SmoothingMeters?,
) with scenarios {
  (gate, tarn) = (Mark { row: 4, column: 0 }, Mark { row: 5, column: 0 })
  var runs = in_column(before, -1), later = in_column(after, 1)
  var middle = runs.pop() else []
  middle.push(fix_at(gate, at_stops.0))
  middle.push(fix_at(tarn, at_stops.1))
  middle.append(later.pop() else [])
  runs.push(middle)

  (segments, waypoints) = (one_track(runs + later), signs_at([gate, tarn]))
  expect_as_modeled(Walk { region: :alps, segments, waypoints, tolerance: 0, smooth, timing: none })
}

fn in_column(runs: [List<Fix>], column: Column) -> List<List<Fix>> {
  runs.map(run => run.map(fix => Fix { ..fix, mark: Mark { row: fix.mark.row, column } }))
}

// Few of them turn back at a point with several stops. This walk goes to a place and returns.
test "an out-and-back walk matches the model" (
  region: Region,
  columns: (Column, Column),
  turn: Mark,
  marks: List<Mark>,
) with scenarios {
  (start, end) = (Mark { row: 0, column: columns.0 }, Mark { row: 0, column: columns.1 })
  expect_as_modeled(Walk {
    region,
    segments: one_track([[start, turn, end].map(mark => fix_at(mark, 0))]),
    waypoints: signs_at(marks + [start, turn]),
    tolerance: 150,
    smooth: none,
    timing: none,
  })
}

type Bump = Int where 0 <= it <= 7
type Shuffle { column: Column, elevation: Bump? }

fn Shuffle.fix(self) -> Fix { fix_at(Mark { row: 0, column: @column }, @elevation) }

// Few of them have legs that are only just too small for a row, or only just large enough. Here the
// walker shuffles among three waypoints that are a step apart, and stops at each.
test "stops that are a few meters apart match the model" (
  shuffles: List<List<Shuffle>>,
  smooth: SmoothingMeters?,
  timing: Timing?,
) with scenarios {
  segments = one_track(shuffles.map(steps => steps.map(step => step.fix())))
  waypoints = signs_at([-1, 0, 1].map(column => Mark { row: 0, column }))
  expect_as_modeled(Walk { region: :summit, segments, waypoints, tolerance: 0, smooth, timing })
}

fn grid() -> List<Mark> {
  List.filled_by(30, i => Mark { row: i / 3, column: i % 3 - 1 })
}

fn Region.position(self, mark: Mark) -> Position {
  place = @place(mark)
  Position(F64(place.north) / 1e6, F64(place.east) / 1e6)
}

// If the two formulas rounded any distance differently, the tests above would fail only now and
// then.
test "on the grid, the model's distances are the program's to the millimeter" {
  region = each(Region.all)
  for a in grid() {
    for b in grid() {
      expect geo.distance(region.position(a), region.position(b)) == region.millimeters(a, b)
    }
  }
}

test "on the grid, the model's turns are the program's to the millimeter" {
  region = each(Region.all)
  for here in grid() {
    for from in grid().filter(mark => region.millimeters(mark, here) > 0) {
      for other in grid() {
        (a, b, c) = (region.position(from), region.position(here), region.position(other))
        expect geo.past_end_of_step(c, a, b) == region.beyond(other, from, here)
        if region.millimeters(here, other) > 0 {
          expect geo.turns_back(a, b, c) == region.turns_back(from, here, other)
        }
      }
    }
  }
}
