// Reads and validates the waypoints and tracks of a GPX 1.1 file, and checks the coordinates of its
// routes and bounds.
import scan
import unicode
import ./geo { Latitude, Longitude, Position }
import ./gpx_numbers { BadNumber }
import ./trail { Elevation, Point }
import ./xml { Element }
import ./xml_text
import ./xml_tokens { Attribute }

const gpx_namespace = "http://www.topografix.com/GPX/1/1"

pub data Waypoint { name: Text?, position: Position, place_in_file: scan.Position }
pub data Warning { place_in_file: scan.Position, message: Text }

pub data Document {
  title: Text? = none,
  waypoints: List<Waypoint> = [],
  points: List<Point> = [],  // of every segment of every track, in the file's order
  warnings: List<Warning> = [],
}

// Fails with a `scan.ParseError` for the first fault in the file.
pub fn parse(file: [u8]) -> Document {
  text = xml_text.decode(file)
  var parser = Parser { text, reader: xml.Reader(text) }
  parser.read_gpx()
  take parser.document
}

// The elements whose children are checked against the schema.
type Parent = gpx | metadata | wpt | trk | trkseg | trkpt

// The children that the schema allows, in its order.
table allowed_children(parent: Parent) -> [Str] {
  :gpx           => ["metadata", "wpt", "rte", "trk", "extensions"]
  :metadata      => ["name", "desc", "author", "copyright", "link", "time", "keywords", "bounds", "extensions"]
  :trk           => ["name", "cmt", "desc", "src", "link", "number", "type", "extensions", "trkseg"]
  :trkseg        => ["trkpt", "extensions"]
  :wpt or :trkpt => [
    "ele", "time", "magvar", "geoidheight", "name", "cmt", "desc", "src", "link", "sym", "type",
    "fix", "sat", "hdop", "vdop", "pdop", "ageofdgpsdata", "dgpsid", "extensions",
  ]
}

fn can_repeat(name: Str) -> Bool { name is "wpt" | "rte" | "trk" | "trkseg" | "trkpt" | "link" }

type Parser {
  text: Str,
  reader: xml.Reader,
  document: Document = Document {},
  segment: Size = 0,
  located: (Size, scan.Position) = (0, scan.Position { line: 1, column: 1 }),
}

// Whether no point has the number that the next segment will get, or a later one.
spec fn Parser.is_between_segments(self) -> Bool {
  every point in @document.points { point.segment < @segment }
}

fn Parser.read_gpx(edit self) {
  proved require @reader.depth() == 0
  proved require @is_between_segments()

  root = @reader.read_root()
  @check_root(root)

  var title: Text? = none, first_track_name: Text? = none
  var children = Children { parent: :gpx }
  while @next_child(edit children) is some(child) {
    match child.local_name {
      "metadata" => title = @read_metadata(child)
      "wpt" => @read_waypoint(child)
      "rte" => @check_route(child)
      "trk" => {
        name = @read_track(child)
        if first_track_name is none { first_track_name = name }
      }
      else => @skip(child)
    }
  }

  @reader.finish()
  @document.title = title else first_track_name
}

fn Parser.check_root(self, root: Element) {
  if root.local_name != "gpx" {
    fail @reader.error_at(root.at, "this isn't GPX: the root element is <{root.name}>")
  }

  version = @required_attribute(root, "version")
  if version.value != "1.1" {
    fail @reader.error_at(version.value_at, "only GPX 1.1 is supported, not \"{version.value}\"")
  }

  if not @reader.is_named(root.namespace, gpx_namespace) {
    fail @reader.error_at(
      root.at,
      "<{root.name}> has to be in the namespace {gpx_namespace} (xmlns)",
    )
  }

  _ = @required_attribute(root, "creator")
  @check_attributes(root, ["version", "creator"])
}

// Returns the title, which is the metadata's <name>.
fn Parser.read_metadata(edit self, metadata: Element) -> Text? {
  proved require @reader.depth() > 0
  claim if succeeds { @reader.depth() == old @reader.depth() - 1 }

  @check_attributes(metadata, [])
  var name: Text? = none
  var children = Children { parent: :metadata }
  while @next_child(edit children) is some(child) {
    match child.local_name {
      "name" => name = @read_name(child)
      "bounds" => @check_bounds(child)
      else => @skip(child)
    }
  }

  name
}

// Only the four coordinates are checked, each by itself.
fn Parser.check_bounds(edit self, bounds: Element) {
  proved require @reader.depth() > 0
  claim if succeeds { @reader.depth() == old @reader.depth() - 1 }

  south_west = @find_coordinates(bounds, "minlat", "minlon")
  north_east = @find_coordinates(bounds, "maxlat", "maxlon")
  _ = @read_coordinates(south_west, gpx_numbers.bounds_longitude)
  _ = @read_coordinates(north_east, gpx_numbers.bounds_longitude)
  @reader.skip_element()
}

fn Parser.read_waypoint(edit self, waypoint: Element) {
  proved require @reader.depth() > 0
  claim if succeeds { @reader.depth() == old @reader.depth() - 1 }

  place_in_file = @locate(waypoint.at)
  (position, _, name) = @read_point(waypoint, :wpt)
  @document.waypoints.push(Waypoint { name, position, place_in_file })
}

// Only the coordinates of the route's points are checked, and nothing of it is kept.
fn Parser.check_route(edit self, route: Element) {
  proved require @reader.depth() > 0
  claim if succeeds { @reader.depth() == old @reader.depth() - 1 }

  @warn_once(route.at, "routes are ignored")
  loop {
    match @reader.next() {
      :end => return
      :text(_, _) => {}
      :start(child) => {
        if child.local_name == "rtept" and child.namespace == route.namespace {
          _ = @read_coordinates(@find_coordinates(child, "lat", "lon"), gpx_numbers.longitude)
        }

        @reader.skip_element()
      }
    }
  }
}

// Returns the track's name.
fn Parser.read_track(edit self, track: Element) -> Text? {
  proved require @reader.depth() > 0
  claim if succeeds { @reader.depth() == old @reader.depth() - 1 }
  proved require @is_between_segments()
  claim if succeeds { @is_between_segments() }

  @check_attributes(track, [])
  var name: Text? = none
  var children = Children { parent: :trk }
  while @next_child(edit children) is some(child) {
    match child.local_name {
      "name" => name = @read_name(child)
      "trkseg" => @read_segment(child)
      else => @skip(child)
    }
  }

  name
}

fn Parser.read_segment(edit self, segment: Element) {
  proved require @reader.depth() > 0
  claim if succeeds { @reader.depth() == old @reader.depth() - 1 }
  proved require @is_between_segments()
  claim if succeeds { @is_between_segments() }

  // The segment's points are all joined to each other, and none is joined to an earlier point.
  spec earlier = old @document.points
  claim if succeeds {
    @document.points.size >= earlier.size
      and identical(@document.points[..earlier.size], earlier)
      and every point in @document.points[earlier.size..] {
        point.segment == old @segment and every other in earlier { other.segment != point.segment }
      }
  }

  @check_attributes(segment, [])
  var children = Children { parent: :trkseg }
  while @next_child(edit children) is some(child) {
    if child.local_name == "trkpt" {
      (position, elevation, _) = @read_point(child, :trkpt)
      @document.points.push(Point { position, elevation, segment: @segment })
    } else {
      @skip(child)
    }
  }

  @segment += 1
}

// Reads a waypoint or a track point, and returns its position, elevation and name.
fn Parser.read_point(edit self, point: Element, kind: Parent) -> (Position, Elevation?, Text?) {
  proved require @reader.depth() > 0
  claim if succeeds { @reader.depth() == old @reader.depth() - 1 }

  coordinates = @find_coordinates(point, "lat", "lon")
  @check_attributes(point, ["lat", "lon"])
  (latitude, longitude) = @read_coordinates(coordinates, gpx_numbers.longitude)

  var elevation: Elevation? = none, name: Text? = none
  var children = Children { parent: kind }
  while @next_child(edit children) is some(child) {
    match child.local_name {
      "ele" => elevation = @read_elevation(child)
      "name" => name = @read_name(child)
      else => @skip(child)
    }
  }

  (Position(latitude, longitude), elevation, name)
}

// Finding a tag's coordinates is a separate step from reading them, because an absent or unknown
// attribute is reported before any bad value.
type Coordinates { latitude: read Attribute, longitude: read Attribute }

fn Parser.find_coordinates(self, element: Element, lat_name: Str, lon_name: Str) -> Coordinates {
  from element

  latitude = @required_attribute(element, lat_name)
  longitude = @required_attribute(element, lon_name)
  Coordinates { latitude, longitude }
}

// The caller says how to read the longitude, since only the bounds may have one of 180.
fn Parser.read_coordinates(
  self,
  coordinates: Coordinates,
  read_longitude: fn(Str) -> Longitude fails BadNumber,
) -> (Latitude, Longitude) {
  latitude = @read_degrees(coordinates.latitude, "latitude", gpx_numbers.latitude)
  longitude = @read_degrees(coordinates.longitude, "longitude", read_longitude)
  (latitude, longitude)
}

// `noun` is what an error calls the coordinate.
fn Parser.read_degrees<Degrees>(
  self,
  coordinate: Attribute,
  noun: Str,
  read_number: fn(Str) -> Degrees fails BadNumber,
) -> Degrees {
  read_number(coordinate.value) catch e {
    fail @reader.error_at(coordinate.value_at, "{noun} \"{coordinate.value}\" {e.problem}")
  }
}

fn Parser.read_elevation(edit self, element: Element) -> Elevation? {
  proved require @reader.depth() > 0
  claim if succeeds { @reader.depth() == old @reader.depth() - 1 }

  text = @read_text(element)
  elevation = gpx_numbers.elevation(text) catch e {
    fail @reader.error_at(element.at, "elevation \"{text.trim()}\" {e.problem}")
  }

  if elevation is none {
    @warn_once(element.at, "elevations of -9999 and -32768 are taken as missing")
  }

  elevation
}

// Returns the name on one line, or none if it's blank.
fn Parser.read_name(edit self, element: Element) -> Text? {
  proved require @reader.depth() > 0
  claim if succeeds { @reader.depth() == old @reader.depth() - 1 }

  name = unicode.words(@read_text(element)).join(" ")
  if name.is_blank() { none } else { name }
}

fn Parser.read_text(edit self, element: Element) -> Text {
  proved require @reader.depth() > 0
  claim if succeeds { @reader.depth() == old @reader.depth() - 1 }

  @check_attributes(element, [])
  var text = ""
  loop {
    match @reader.next() {
      :text(content, _) => text.add(content)
      :start(child) => fail @reader.error_at(child.at, "<{element.name}> can only hold text")
      :end => return text
    }
  }
}

// What's skipped only has to be well-formed XML.
fn Parser.skip(edit self, element: Element) {
  proved require @reader.depth() > 0
  claim if succeeds { @reader.depth() == old @reader.depth() - 1 }

  if element.local_name == "extensions" { @warn_once(element.at, "extensions are ignored") }
  @reader.skip_element()
}

fn Parser.required_attribute(self, element: Element, name: Str) -> read Attribute {
  from element

  element.attribute(name)
    else fail @reader.error_at(element.at, "<{element.name}> has no {name} attribute")
}

// Attributes of other schemas, such as xsi:schemaLocation, are let through. Call this before
// reading the element's content.
fn Parser.check_attributes(self, element: Element, allowed: [Str]) {
  for attribute in element.attributes {
    name = attribute.name
    is_allowed = match name.cut(':') {
      ("xmlns", _) => true
      (_, none) => allowed.has(name)
      (prefix, some(_)) => @reader.namespace_of(prefix, attribute.name_at) != element.namespace
    }

    if not is_allowed {
      fail @reader.error_at(attribute.name_at, "<{element.name}> can't have the attribute {name}")
    }
  }
}

// `seen` holds indexes into the parent's allowed children, and `latest` is that of the previous
// child.
type Children { parent: Parent, seen: List<Size> = [], latest: Size = 0 }

// Returns none at the parent's end. The caller has to read or skip each child.
fn Parser.next_child(edit self, edit children: Children) -> Element? {
  proved require @reader.depth() > 0
  claim if succeeds {
    @reader.depth() == old @reader.depth() + if result is none { -1 } else { 1 }
  }

  loop {
    match take @reader.next() {
      :end => return none
      :text(content, at) => if not content.trim_chars(xml_text.whitespace).is_empty() {
        start = @text.bytes.skip(at, xml_text.whitespace)
        fail @reader.error_at(start, "<{children.parent.name}> can't hold text")
      }
      :start(child) => {
        @check_child(edit children, child)
        return child
      }
    }
  }
}

fn Parser.check_child(edit self, edit children: Children, child: Element) {
  parent = children.parent.name
  allowed = allowed_children(children.parent)
  if not @reader.is_named(child.namespace, gpx_namespace) {
    fail @reader.error_at(
      child.at,
      "<{child.name}> isn't in GPX's namespace, so it belongs in <extensions>",
    )
  }

  rank = allowed.find_where(name => name == child.local_name)
    else fail @reader.error_at(child.at, "<{child.name}> isn't allowed in <{parent}>")
  if not children.seen.has(rank) {
    children.seen.push(rank)
  } else if not can_repeat(child.local_name) {
    fail @reader.error_at(child.at, "<{parent}> can only have one <{child.name}>")
  }

  if rank < children.latest {
    later = allowed[children.latest]
    @warn_once(child.at, "GPX 1.1 puts <{child.local_name}> before <{later}>")
  }

  children.latest = rank
}

fn Parser.warn_once(edit self, at: Size, message: Str) {
  if @document.warnings.any(warning => warning.message == message) { return }
  @document.warnings.push(Warning { place_in_file: @locate(at), message })
}

// Counts on from the last offset that was located, so that a long file is only counted once. That
// means that places have to be located in the file's order.
fn Parser.locate(edit self, at: Size) -> scan.Position {
  require at >= @located.0

  (last_at, last) = @located
  step = scan.position(@text[last_at..], at - last_at)
  column = if step.line == 1 { last.column + step.column - 1 } else { step.column }
  @located = (at, scan.Position { line: last.line + step.line - 1, column })
  @located.1
}
