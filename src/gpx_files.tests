// Tries the reader on generated files: valid ones, ones with a known fault, and damaged ones.
import scan
import ./geo { Position }
import ./gpx
import ./samples { header, ridge }

// What may come between two elements without changing the walk.
table Filler  | text: Str {
  space       | " \t"
  lf          | "\n"
  cr_lf       | "\r\n"
  cr          | "\r"
  comment     | "<!-- é🥾\n山 <trkpt lat='1' lon='1'/> -->"
  instruction | "<?app </trkseg> é?>"
}

// What a point may hold beside its own elevation.
table Extra  | text: Str {
  nothing    | ""
  time       | "<time>2020-01-01T00:00:00Z</time>"
  height     | "<geoidheight>47</geoidheight>"
  extensions | "<extensions><ele>999</ele><trkpt lat='99' lon='1'/></extensions>"
}

type North = Int where -90 <= it <= 90
type East = Int where -180 <= it < 180
type Meters = Int where -12_000 <= it <= 100_000
type Spot { before: List<Filler>, north: North, east: East, elevation: Meters?, extra: Extra }
type Segment { spots: List<Spot>, starts_track: Bool, has_extensions: Bool }

type File {
  has_mark: Bool,
  waypoints: List<Spot>,
  routes: List<List<Spot>>,
  segments: List<Segment>,
}

// `element` writes each waypoint, route point and track point, given its number and its tag. It may
// mark places in it with ^.
fn File.marked_text(self, element: fn(Int, Str, Spot) -> Text) -> Text {
  var text: Text = header, count = 0
  for spot in @waypoints {
    text += spot.padding() + element(count, "wpt", spot)
    count += 1
  }

  for route in @routes {
    text += "<rte><name>A plan</name><extensions><rtept lat='99' lon='1'/></extensions>"
    for spot in route {
      text += spot.padding() + element(count, "rtept", spot)
      count += 1
    }

    text += "</rte>"
  }

  text += "<trk><desc>A walk</desc>"
  for segment in @segments {
    text += if segment.starts_track { "</trk><trk><trkseg>" } else { "<trkseg>" }
    for spot in segment.spots {
      text += spot.padding() + element(count, "trkpt", spot)
      count += 1
    }

    if segment.has_extensions { text += "<extensions><trkpt lat='1' lon='1'/></extensions>" }
    text += "</trkseg>"
  }

  text + "</trk></gpx>"
}

fn File.with_metadata(self, content: Str) -> Text {
  @marked_text((_, name, spot) => spot.element(name))
    .replace(header, "{header}<metadata>{content}</metadata>")
}

fn File.read(self, marked: Str) -> gpx.Document {
  gpx.parse((if @has_mark { "\u{feff}" } else { "" }) + marked.replace("^", ""))
}

fn Spot.padding(self) -> Text { @before.map(filler => filler.text).join("") }

fn Spot.element(self, name: Str) -> Text {
  ele = if @elevation is some(meters) { "<ele>{meters}</ele>" } else { "" }
  "<{name} lat='{@north}' lon='{@east}'>{ele}{@padding()}{@extra.text}</{name}>"
}

fn Spot.millimeters(self) -> Int? {
  meters = try @elevation
  if meters == -9999 { none } else { meters * 1000 }
}

fn Spot.position(self) -> Position { Position(F64(@north), F64(@east)) }

// The line and column of each ^, as an editor would count them once the marks are taken out.
fn marked_places(marked: Str) -> List<scan.Position> {
  var places = List<scan.Position>(), line = 1, column = 1, previous = ' '
  for c in marked.chars {
    match c {
      '^' => places.push(scan.Position { line, column })
      '\n' if previous == '\r' => {}
      '\n' | '\r' => (line, column) = (line + 1, 1)
      else => column += 1
    }

    previous = c
  }

  places
}

test "a valid file gives its own points and waypoints, and nothing else" (file: File) {
  marked =
    file.marked_text((_, name, spot) => (if name == "wpt" { "^" } else { "" }) + spot.element(name))
  document = file.read(marked)
  expect document.waypoints.map(w => w.position) == file.waypoints.map(spot => spot.position())
  expect document.waypoints.map(w => w.place_in_file) == marked_places(marked)

  pieces = document.points.chunks_by(point => point.segment)
  segments = file.segments.filter(segment => not segment.spots.is_empty())
  expect pieces.map(
    piece => piece.map(point => (point.position, point.elevation.map(mm => Int(mm))))
  ) == segments.map(segment => segment.spots.map(spot => (spot.position(), spot.millimeters())))
}

// Each takes the place of a waypoint, or a point of a route or a track, whose name is $. The fault
// is at the ^.
table Fault       | text: Str                                       | message: Str {
  too_far_north   | "<$ lat='^90.0001' lon='0'/>"                   | "is impossible"
  too_far_south   | "<$ lon='0' lat='^-91'/>"                       | "is impossible"
  too_far_east    | "<$ lat='0'\r\n lon='^180'/>"                   | "is impossible"
  too_far_west    | "<$ lat='0' lon='^-180.5'/>"                    | "is impossible"
  not_a_number    | "<$ lat='^NaN' lon='0'/>"                       | "isn't a decimal"
  no_latitude     | "^<$ lon='0'/>"                                 | "has no lat"
  no_longitude    | "^<$ lat='0'/>"                                 | "has no lon"
  two_latitudes   | "<$ lat='0' lon='0' ^lat='1'/>"                 | "given twice"
  too_deep        | "<$ lat='0' lon='0'>^<ele>-32767</ele></$>"     | "is impossible"
  empty_elevation | "<$ lat='0' lon='0'>^<ele/></$>"                | "isn't a decimal"
  two_elevations  | "<$ lat='0' lon='0'><ele>1</ele>^<ele>2</ele></$>" | "only have one"
  unknown_child   | "<$ lat='0' lon='0'>^<alt>1</alt></$>"          | "isn't allowed in"
  stray_text      | "<$ lat='0' lon='0'/> ^é"                       | "can't hold text"
  wrong_end       | "<$ lat='0' lon='0'><time>^</$>"                | "doesn't match"
  bad_reference   | "<$ lat='0' lon='0'><desc>é ^&nbsp;</desc></$>" | "isn't a character"
  control         | "<$ lat='0' lon='0'><desc>é ^\u{1}</desc></$>"  | "isn't allowed in XML"
}

// In a route, only the coordinates and the XML are checked.
fn Fault.is_let_through_in_route(self) -> Bool {
  self is :too_deep | :empty_elevation | :two_elevations | :unknown_child | :stray_text
}

fn File.expect_refusal(self, marked: Str, reason: Str) {
  place = marked_places(marked)[0]
  expect @read(marked) fails scan.ParseError { line, column, message, .. }
    and scan.Position { line, column } == place
    and message.contains(reason)
}

test "a fault anywhere in a file is refused, at its own line and column" (file: File, choice: u16) {
  in_routes = file.routes.sum(route => route.size)
  spots = file.waypoints.size + in_routes + file.segments.sum(segment => segment.spots.size)
  if spots == 0 { return }

  chosen = Int(choice) % spots
  is_in_route = 0 <= chosen - file.waypoints.size < in_routes
  for fault in Fault.all {
    marked = file.marked_text((index, name, spot) => {
      if index == chosen { fault.text.replace("$", name) } else { spot.element(name) }
    })

    if is_in_route and fault.is_let_through_in_route() {
      expect file.read(marked) succeeds
    } else {
      file.expect_refusal(marked, fault.message)
    }
  }
}

type EdgeEast = Int where -180 <= it <= 180
type Bounds { minlat: North, minlon: EdgeEast, maxlat: North, maxlon: EdgeEast }

test "bounds are accepted just if each of their four coordinates is possible" (
  file: File,
  bounds: Bounds,
) {
  edges = [
    ("minlat", Int(bounds.minlat), 90),
    ("minlon", Int(bounds.minlon), 180),
    ("maxlat", Int(bounds.maxlat), 90),
    ("maxlon", Int(bounds.maxlon), 180),
  ]
  valid = "<bounds{edges.map(((name, degrees, _)) => "\n {name}='{degrees}'").join("")}/>"
  expect file.read(file.with_metadata(valid)) succeeds

  for (name, degrees, limit) in edges {
    attribute = "{name}='{degrees}'"
    absent = "^" + valid.replace(attribute, "")
    file.expect_refusal(file.with_metadata(absent), "has no {name} attribute")

    for sign in ["", "-"] {
      at_limit = valid.replace(attribute, "{name}='{sign}{limit}.0'")
      expect file.read(file.with_metadata(at_limit)) succeeds

      past_limit = valid.replace(attribute, "{name}='^{sign}{limit}.00000000000000000001'")
      file.expect_refusal(file.with_metadata(past_limit), "is impossible")

      no_number = valid.replace(attribute, "{name}='^{sign}INF'")
      file.expect_refusal(file.with_metadata(no_number), "isn't a decimal")
    }
  }
}

// Random bytes seldom get past the first check, so these are pieces of XML and GPX.
const scrap_list = "|<|>|/>|</|'|\"|=|:| |\r|é|🥾|\u{feff}|&|&#|&#x20;|;|-|.|99999999999999999999|"
  + "<!--|-->|<![CDATA[|<![CDATA[ é]]>|]]>|<?|?>|<?xml | xmlns=''| xmlns:p='p'|p:|"
  + "<trk>|</trk>|<trkseg>|</trkseg>|<trkseg/>|</gpx>|<ele>1</ele>|<name/>|<rte/>|<extensions/>|"
  + "<trkpt lat='0' lon='0'/>|<wpt lat='0' lon='0'/>"

type Cut = Int where 0 <= it <= 12
type Splice { position: u16, is_between_tags: Bool, cut: Cut, scrap: u8 }
type Splices = List<Splice> where it.size <= 4

test "spliced-in markup never crashes the reader, and any error is at a real place" (
  splices: Splices,
) {
  scraps = scrap_list.split('|').list()
  var file = copy ridge
  for splice in splices {
    var at = Int(splice.position) % file.size
    if splice.is_between_tags { at += file[at..].find_or_end('<') }
    end = if splice.is_between_tags { at } else { min(at + splice.cut, file.size) }
    file = concat([file[..at], scraps[Int(splice.scrap) % scraps.size], file[end..]])
  }

  _ = gpx.parse(file) catch e {
    lines = file.utf8_lossy()
      .replace("\r\n", "\n")
      .replace("\r", "\n")
      .split('\n')
      .map(line => line.char_count())
    expect 1 <= e.line <= lines.size and 1 <= e.column <= lines[e.line - 1] + 1
    return
  }
}
