import ./samples { header, ridge }

// The body begins on line 2.
fn document(body: Str) -> Document { parse("{header}\n{body}</gpx>") }

fn error_in(file: Str) -> Text {
  _ = parse(file) catch e { return "{e.line}:{e.column}: {e.message}" }
  "no error"
}

fn error_in_body(body: Str) -> Text { error_in("{header}\n{body}</gpx>") }

fn error_in_waypoint(content: Str) -> Text {
  error_in_body("<wpt lat='1' lon='2'>\n{content}</wpt>")
}

test "each segment of each track gets its own number" {
  points = document("""
    <trk>
      <trkseg><trkpt lat="1" lon="2"><ele>3.5</ele></trkpt><trkpt lon="5" lat="4"/></trkseg>
      <trkseg/>
      <trkseg><trkpt lat="6" lon="7"><ele>1<!-- -->0</ele></trkpt></trkseg>
    </trk>
    <trk><trkseg><trkpt lat="8" lon="9"/></trkseg></trk>
    """).points
  expect points.map(p => (p.elevation, p.segment)) == [(3500, 0), (none, 0), (10_000, 2), (none, 3)]
  expect geo.distance(points[1].position, Position(4.0, 5.0)) == 0
}

test "waypoints have tidy names, and know where they are in the file" {
  waypoints = document("""
    <wpt lat="1" lon="2"><name> Café
      &amp; <![CDATA[<bar>]]> </name></wpt><wpt lat="1" lon="2"/><wpt lat="1" lon="2"><name> </name></wpt>
    """).waypoints
  expect waypoints.map(w => (w.name else "none", w.place_in_file.line, w.place_in_file.column))
    == [("Café & <bar>", 2, 1), ("none", 3, 40), ("none", 3, 62)]
}

test "the title is the file's name, or else the first that a track has" {
  tracks = "<trk/><trk><name>B</name></trk><trk><name>C</name></trk>"
  expect document("<metadata><name>A</name></metadata>{tracks}").title == "A"
  expect document("<metadata><author><name>Ann</name></author></metadata>{tracks}").title == "B"
  expect document("").title is none
}

test "routes, extensions and elements out of order are reported once each" {
  read_in = document("""
    <rte><rtept lat="1" lon="2"/></rte><rte/>
    <wpt lat="1" lon="2"><link href="a"/><link href="b"/></wpt>
    <extensions><trk><trkseg><trkpt lat="1" lon="2"/></trkseg></trk></extensions>
    """)
  expect read_in.points.is_empty() and read_in.waypoints.size == 1
  expect read_in.warnings.map(w => "{w.place_in_file.line}: {w.message}")
    == ["2: routes are ignored", "3: GPX 1.1 puts <wpt> before <rte>", "4: extensions are ignored"]
}

test "GPX's namespace can have a prefix" {
  file =
    "<g:gpx version='1.1' creator='' xmlns:g='{gpx_namespace}'><g:wpt lat='1' lon='2'/></g:gpx>"
  expect parse(file).waypoints.size == 1
}

test "only GPX 1.1 is accepted" {
  expect error_in("<kml/>") == "1:1: this isn't GPX: the root element is <kml>"
  expect error_in("<gpx/>") == "1:1: <gpx> has no version attribute"
  expect error_in("<gpx version='1.0'/>") == `1:15: only GPX 1.1 is supported, not "1.0"`
  expect error_in("<gpx version='1.1'/>")
    == "1:1: <gpx> has to be in the namespace http://www.topografix.com/GPX/1/1 (xmlns)"
  expect error_in("<gpx version='1.1' xmlns='{gpx_namespace}'/>")
    == "1:1: <gpx> has no creator attribute"
  expect error_in("{header}</gpx>\n{header}</gpx>")
    == "2:1: only comments can follow the root element"
}

test "bad coordinates and elevations are located" {
  expect error_in_body("<wpt lat='91' lon='2'/>")
    == `2:11: latitude "91" is impossible: it has to be from -90 to 90`
  expect error_in_body("<trk><trkseg>\n<trkpt lat='1' lon='east'/></trkseg></trk>")
    == `3:21: longitude "east" isn't a decimal number`
  expect error_in_body("<wpt lat='1'/>") == "2:1: <wpt> has no lon attribute"
  expect error_in_waypoint(" <ele/>") == `3:2: elevation "" isn't a decimal number`
}

test "in a point's tag, an absent coordinate comes first, then an unknown attribute, then a value" {
  expect error_in_body("<wpt id='1' lat='91'/>") == "2:1: <wpt> has no lon attribute"
  expect error_in_body("<wpt lat='91' lon='2' id='1'/>")
    == "2:23: <wpt> can't have the attribute id"
}

test "a route point's coordinates get just the error that a track point's would" {
  lat = each("", " lat='90'", " lat='-90.1'", " lat='north'", " lat=''")
  lon = each("", " lon='-180'", " lon='180'", " lon='1e1'")
  attributes = each(lat + lon, lon + lat)
  expect error_in_body("<rte>\n<rtept{attributes}/></rte>")
    == error_in_body("<trk><trkseg>\n<trkpt{attributes}/></trkseg></trk>").replace("trkpt", "rtept")
}

test "a prefix doesn't hide a route point or the bounds" {
  prefix = "xmlns:g='{gpx_namespace}'"
  expect error_in_body("<rte {prefix}>\n<g:rtept lat='1'/></rte>")
    == "3:1: <g:rtept> has no lon attribute"
  expect error_in_body("<metadata {prefix}>\n<g:bounds/></metadata>")
    == "3:1: <g:bounds> has no minlat attribute"
}

test "an error in the bounds gives their own range, and an absent attribute comes first" {
  expect error_in_body("<metadata>\n<bounds minlat='0' minlon='0' maxlat='1' maxlon='181'/>")
    == `3:50: longitude "181" is impossible: it has to be from -180 to 180`
  expect error_in_body("<metadata>\n<bounds minlat='95' minlon='0' maxlat='1'/>")
    == "3:1: <bounds> has no maxlon attribute"
}

test "nothing else in a route or in the bounds is checked, or warned about" {
  read_in = document("""
    <metadata><bounds minlat="9" minlon="180" maxlat="-9" maxlon="0" lat="99">a<b/></bounds></metadata>
    <rte id="1">text<unknown><rtept/></unknown><rtept xmlns="urn:app" lat="99"/>
      <rtept lat="50" lon="50" id="1">text<ele>-9999</ele><ele/><rtept/><extensions/></rtept>
      <name>a<b/></name><name/><extensions><rtept lat="99"/><bounds/></extensions>
    </rte>
    """)
  expect read_in.points.is_empty() and read_in.waypoints.is_empty() and read_in.title is none
  expect read_in.warnings.map(w => w.message) == ["routes are ignored"]
}

test "what the schema doesn't allow is located" {
  expect error_in_body("<trk><trkpt lat='1' lon='2'/></trk>")
    == "2:6: <trkpt> isn't allowed in <trk>"
  expect error_in_body("<wpt lat='1' lon='2' ele='3'/>")
    == "2:22: <wpt> can't have the attribute ele"
  expect error_in_waypoint("<ele>1</ele><name/><ele>2</ele>")
    == "3:20: <wpt> can only have one <ele>"
  expect error_in_waypoint("  120") == "3:3: <wpt> can't hold text"
  expect error_in_waypoint("<name>a<b/></name>") == "3:8: <name> can only hold text"
  expect error_in_waypoint("<ele xmlns='other'>1</ele>")
    == "3:1: <ele> isn't in GPX's namespace, so it belongs in <extensions>"
  expect error_in_waypoint("<extensions><a></extensions>")
    == "3:16: </extensions> doesn't match the <a> on line 3"
}

test "only XML's whitespace can come between elements" {
  expect error_in_waypoint(" \t\r\n&#13;&#32;") == "no error"

  invisible = each("\u{85}", "\u{a0}", "\u{2003}", "\u{2028}", "\u{200b}", "\u{feff}", "&#160;")
  expect error_in_waypoint("  {invisible}") == "3:3: <wpt> can't hold text"
}

test "each element that's read refuses an unknown attribute" {
  expect error_in("{header.trim_suffix(">")}\n id='1'/>")
    == "2:2: <gpx> can't have the attribute id"

  (parents, name) = each(
    ("", "metadata"),
    ("", "trk"),
    ("<trk>", "trkseg"),
    ("<trk>", "name"),
    ("<wpt lat='1' lon='2'>", "ele"),
  )
  expect error_in_body("{parents}<{name}\n id='1'>") == "3:2: <{name}> can't have the attribute id"
}

test "GPX's own prefix doesn't hide an attribute from the checks" {
  expect error_in_body("<wpt lat='1' lon='2' g:lat='99' xmlns:g='{gpx_namespace}'/>")
    == "2:22: <wpt> can't have the attribute g:lat"
}

test "an extra attribute is let through just if it's in another schema's namespace" {
  (before, after) = each(
    ("<metadata", "/>"),
    ("<wpt lat='1' lon='2'", "/>"),
    ("<trk", "/>"),
    ("<trk><name", "/></trk>"),
    ("<trk><trkseg", "/></trk>"),
    ("<trk><trkseg><trkpt lat='1' lon='2'", "/></trkseg></trk>"),
    ("<wpt lat='1' lon='2'><ele", ">1</ele></wpt>"),
  )
  (prefix, name) = (each("p", "gpx", "xsi"), each("lat", "id", "xmlns"))
  namespace = each(gpx_namespace, "http://www.w3.org/2001/XMLSchema-instance", "urn:app")
  declaration = "xmlns:{prefix}='{namespace}'"
  (outer, inner): (Str, Str) = each((declaration, ""), ("", declaration))
  file = "{header.trim_suffix(">")} {outer}>{before}\n{prefix}:{name}='1' {inner}{after}</gpx>"
  if namespace == gpx_namespace {
    expect error_in(file).starts_with("2:1: ")
  } else {
    expect error_in(file) == "no error"
  }
}

test "any run of whitespace in a name is one space" {
  waypoints =
    document("<wpt lat='1' lon='2'><name>a&#13;\tb\u{a0}\u{2028}c\u{85}</name></wpt>").waypoints
  expect waypoints[0].name == "a b c"
}

test "a name of zero-width characters is blank, but a word keeps its own" {
  blank = "<name>{each("\u{200b}", "\u{feff}", "\u{2060} \u{200d}")}</name>"
  read_in = document("<metadata>{blank}</metadata><wpt lat='1' lon='2'>{blank}</wpt>")
  expect read_in.title is none and read_in.waypoints[0].name is none
  expect document("<trk><name>a\u{200c}b</name></trk>").title == "a\u{200c}b"
}

test "a file that's cut short anywhere is refused" {
  for size in 0..ridge.trim_end().size { expect parse(ridge[..size]) fails scan.ParseError { .. } }
}

test "wherever a character is put, an error quotes none that isn't in the file" {
  stray = each("é", "山", "🥾", "\u{a0}")
  valid = "<?xml version='1.0' encoding='UTF-8' standalone='no'?><?app x?>{header}"
    + "<metadata><bounds minlat='0' minlon='0' maxlat='1' maxlon='1'/></metadata>"
    + "<wpt lat='1' lon='2'><ele>3</ele><name>&amp;</name></wpt>"
    + "<rte><rtept lat='1' lon='2'/></rte></gpx>"
  for at in 0..=valid.size {
    message = error_in("{valid[..at]}{stray}{valid[at..]}")
    expect message.replace(stray, "").is_ascii()
  }
}

test "a damaged byte never crashes the reader, and any error is within the file" (
  position: u16,
  byte: u8,
) {
  var file = copy ridge
  file[Int(position) % file.size] = byte
  _ = parse(file) catch e {
    expect 1 <= e.line <= file.count(b => b is '\n' | '\r') + 1 and e.column >= 1
    return
  }
}
