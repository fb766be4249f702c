// Tests the command as a whole: its example, its warnings and its exit codes. Each other subject
// has a main_*.tests of its own.
import server/scenarios { CommandResult, run_command, start_command }
import ./samples { gpx_file, header, track, waypoints }
import ./tool { with_tool }

test "the example gives a card, and reports what it leaves out" with scenarios {
  stdout = """
    Ridge Loop
    ==========

             Distance     Climb
      1. Car park
      |       0.95 km      36 m
      2. Footbridge
      |       1.65 km     514 m  CLIMB INCOMPLETE
      3. Summit cairn
      |       0.84 km       0 m  1 GAP
      4. Tarn
      |       1.72 km      12 m
      5. Car park (again)
    ---------------------------
    Total     5.16 km     562 m  1 GAP, CLIMB INCOMPLETE

    GAP: the recording breaks off. No distance or climb is counted across
      the break, so the real leg may be longer and climb more.
    CLIMB INCOMPLETE: some elevations are missing. The figure comes from
      the known ones alone, so the real climb may be more.

    """
  stderr = "ridge.gpx:6:3: warning: waypoint \"Fox & Hounds\" is 2,952 m from the nearest track "
    + "point (the tolerance is 50 m), so it's left off the card\n"
    + "ridge.gpx:27:3: warning: extensions are ignored\n"
  with_tool(() => {
    expect run_command("ridge.gpx") == CommandResult { stdout, stderr }
  })
}

test "the metadata gives the title, and a waypoint that's left off gets a located warning"
    with scenarios {
  input = gpx_file([
    "<metadata><name>Tarn &amp; back</name></metadata>",
    waypoints([("46", "7", "Gate"), ("46.02", "7", "Pub"), ("46.01", "7", "Tarn")]),
    track([[("46", "7", "1000"), ("46.01", "7", "1080")]]),
  ])
  stdout = """
    Tarn & back
    ===========

             Distance     Climb
      1. Gate
      |       1.11 km      80 m
      2. Tarn
    ---------------------------
    Total     1.11 km      80 m

    """
  stderr = "<stdin>:5:1: warning: waypoint \"Pub\" is 1,112 m from the nearest track point "
    + "(the tolerance is 50 m), so it's left off the card\n"
  with_tool(() => {
    expect run_command("-", input: input) == CommandResult { stdout, stderr }
  })
}

test "a valid file that makes no card says why" with scenarios {
  one_point = "<trk><trkseg><trkpt lat='0' lon='0'/></trkseg></trk>"
  why = "<stdin>: the file is valid, but there's no card, because"
  with_tool(() => {
    expect run_command("-", input: "{header}</gpx>")
      == CommandResult { exit_code: 3, stderr: "{why} it has no track points\n" }
    expect run_command("-", input: "{header}\n<wpt lat='0' lon='0'/>{one_point}</gpx>")
      == CommandResult {
        exit_code: 3,
        stderr: "<stdin>:2:1: warning: a waypoint has no name, so it's left off the card\n"
          + "{why} its track makes fewer than two stops at named waypoints\n",
      }
  })
}

test "two warnings about one place are both given" with scenarios {
  one_point = "<trk><trkseg><trkpt lat='0' lon='0'/></trkseg></trk>"
  with_tool(() => {
    expect run_command("-", input: "{header}{one_point}\n<wpt lat='0' lon='0'/></gpx>").stderr
      .starts_with(
        "<stdin>:2:1: warning: GPX 1.1 puts <wpt> before <trk>\n"
          + "<stdin>:2:1: warning: a waypoint has no name, so it's left off the card\n"
      )
  })
}

test "a missing file or a wrong command line exits with 2" with scenarios {
  with_tool(() => {
    expect run_command("x")
      == CommandResult { exit_code: 2, stderr: "trailcard: \"x\": no such file or folder\n" }
    expect run_command("").exit_code == 2
    expect run_command("ridge.gpx --tolerance=-1").exit_code == 2
  })
}

test "a reader that goes away ends the tool with 141" with scenarios {
  with_tool(() => {
    process = start_command("ridge.gpx")
    process.close_output()
    expect process.wait_for_exit(1m) == 141
  })
}
