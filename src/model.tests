// Compares the whole program with a plain model of README.md's rules, on generated walks.
import server/scenarios { run_command }
import ./main

// Everything lies on one meridian, at marks that are 44.478 m apart. So a waypoint is within the
// tolerance of the next mark, and a pass ends three marks away.
type Mark = Int where 0 <= it <= 9
type Meters = Int where -3 <= it <= 6
type Fix { mark: Mark, elevation: Meters? }
type Segment { fixes: List<Fix>, starts_track: Bool }

fn coordinates(mark: Mark) -> Text { "lat='0.{(mark * 4).zero_pad(4)}' lon='0'" }

fn gpx_file(segments: [Segment], waypoints: [Mark]) -> Text {
  var file = "<gpx version='1.1' creator='' xmlns='http://www.topografix.com/GPX/1/1'>\n"
  for index, mark in waypoints {
    file += "<wpt {coordinates(mark)}><name>W{index}</name></wpt>\n"
  }

  file += "<trk>"
  for segment in segments {
    if segment.starts_track { file += "</trk><trk>" }
    file += "<trkseg>"
    for fix in segment.fixes {
      ele = if fix.elevation is some(meters) { "<ele>{meters}</ele>" } else { "" }
      file += "<trkpt {coordinates(fix.mark)}>{ele}</trkpt>"
    }

    file += "</trkseg>"
  }

  file + "</trk></gpx>"
}

// Whether the point is near the waypoint, and the first of the nearest in its pass.
fn is_stop(marks: [Mark], at: Int, waypoint: Mark) -> Bool {
  away = marks.map(mark => (mark - waypoint).abs())
  var first = at, last = at
  while first > 0 and away[first - 1] <= 2 { first -= 1 }
  while last + 1 < away.size and away[last + 1] <= 2 { last += 1 }

  away[at] <= 1
    and away[first..at].all(other => other > away[at])
    and away[at..=last].all(other => other >= away[at])
}

// The figures for the points `from..=to`, counted through the whole file, with single spaces.
fn leg_row(segments: [Segment], from: Int, to: Int) -> Text {
  var marks_walked = 0, climb = 0, pieces = 0, is_incomplete = false, at = 0
  for segment in segments {
    var piece = List<Fix>()
    for fix in segment.fixes {
      if from <= at <= to { piece.push(fix) }
      at += 1
    }

    if piece.is_empty() { continue }
    pieces += 1
    known = piece.filter_map(fix => fix.elevation)
    for i in 1..piece.size { marks_walked += (piece[i].mark - piece[i - 1].mark).abs() }
    for i in 1..known.size { climb += max(known[i] - known[i - 1], 0) }
    if piece.size > 1 and known.size < piece.size { is_incomplete = true }
  }

  hundredths = (marks_walked * 44_478 + 5000) / 10_000
  var row = "| {hundredths / 100}.{(hundredths % 100).zero_pad(2)} km "
  row += if is_incomplete and climb == 0 { "unknown" } else { "{climb} m" }
  if pieces == 2 { row += " 1 GAP" }
  if pieces > 2 { row += " {pieces - 1} GAPS" }
  if is_incomplete {
    row += if pieces > 1 { ", CLIMB INCOMPLETE" } else { " CLIMB INCOMPLETE" }
  }

  row
}

test "the card matches the model" (segments: List<Segment>, waypoints: List<Mark>) with scenarios {
  marks = segments.flat_map(segment => segment.fixes.map(fix => fix.mark))
  var rows = List<Text>(), visited = List<Int>(), previous = 0
  for at in 0..marks.size {
    for index, waypoint in waypoints {
      if not is_stop(marks, at, waypoint) { continue }
      if not visited.is_empty() { rows.push(leg_row(segments, previous, at)) }
      rows.push("{visited.size + 1}. W{index}{if visited.has(index) { " (again)" } else { "" }}")
      visited.push(index)
      previous = at
    }
  }

  scenarios.run(main.main, autostart: false, () => {
    run = run_command("-", input: gpx_file(segments, waypoints))
    for index in 0..waypoints.size {
      expect run.stderr.contains("\"W{index}\"") == (marks.size > 0 and not visited.has(index))
    }

    if visited.size < 2 {
      expect run.exit_code == 3 and run.stdout == ""
    } else {
      (above_total, _) = run.stdout.cut_text("\n---")
      expect run.exit_code == 0
      expect above_total.lines()[4..].map(line => line.words().list().join(" ")) == rows
    }
  })
}
