// GPX files for the tests, and the parts that they're built from.

pub const ridge: [u8] = embed "../examples/ridge.gpx"
pub const header = `<gpx version="1.1" creator="test" xmlns="http://www.topografix.com/GPX/1/1">`

// The first part begins on line 3, and each of the others on a new line.
pub fn gpx_file(parts: [Text]) -> Text {
  "<?xml version=\"1.0\" encoding=\"UTF-8\"?>\n{header}\n{parts.join("\n")}\n</gpx>\n"
}

// Each waypoint is a latitude, a longitude and a name, and has a line to itself.
pub fn waypoints(places: [(Str, Str, Str)]) -> Text {
  places
    .map(((lat, lon, name)) => "<wpt lat='{lat}' lon='{lon}'><name>{name}</name></wpt>")
    .join("\n")
}

// Each point is a latitude, a longitude and an elevation, which is left out if it's empty. It has a
// line to itself, as do the tags of the track and of its segments.
pub fn track(segments: [List<(Str, Str, Str)>]) -> Text {
  var text = "<trk>\n"
  for segment in segments {
    text += "<trkseg>\n"
    for (lat, lon, elevation) in segment {
      ele = if elevation.is_empty() { "" } else { "<ele>{elevation}</ele>" }
      text += "<trkpt lat='{lat}' lon='{lon}'>{ele}</trkpt>\n"
    }

    text += "</trkseg>\n"
  }

  text + "</trk>"
}
