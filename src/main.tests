// These tests run the real main on a simulated machine.
import server/scenarios { CommandResult, run_command, start_command }
import ./samples { gpx_file, header, track, waypoints }
import ./tool { with_tool }

test "the example gives a card, and reports what it leaves out" with scenarios {
  stdout = """
    Ridge Loop
    ==========

             Distance     Climb
      1. Car park
      |       0.95 km      36 m
      2. Footbridge
      |       1.65 km     514 m  CLIMB INCOMPLETE
      3. Summit cairn
      |       0.84 km       0 m  1 GAP
      4. Tarn
      |       1.72 km      12 m
      5. Car park (again)
    ---------------------------
    Total     5.16 km     562 m  1 GAP, CLIMB INCOMPLETE

    GAP: the recording breaks off. No distance or climb is counted across
      the break, so the real leg may be longer and climb more.
    CLIMB INCOMPLETE: some elevations are missing. The figure comes from
      the known ones alone, so the real climb may be more.

    """
  stderr = "ridge.gpx:6:3: warning: waypoint \"Fox & Hounds\" is 2,952 m from the nearest track "
    + "point (the tolerance is 50 m), so it's left off the card\n"
    + "ridge.gpx:27:3: warning: extensions are ignored\n"
  with_tool(() => {
    expect run_command("ridge.gpx") == CommandResult { stdout, stderr }
  })
}

test "the tolerance decides which waypoints are stops" with scenarios {
  with_tool(() => {
    expect run_command("ridge.gpx --tolerance 2952").stdout.contains("Fox & Hounds")
    expect not run_command("ridge.gpx --tolerance 2951").stdout.contains("Fox & Hounds")
  })
}

test "a valid file that makes no card says why" with scenarios {
  one_point = "<trk><trkseg><trkpt lat='0' lon='0'/></trkseg></trk>"
  why = "<stdin>: the file is valid, but there's no card, because"
  with_tool(() => {
    expect run_command("-", input: "{header}</gpx>")
      == CommandResult { exit_code: 3, stderr: "{why} it has no track points\n" }
    expect run_command("-", input: "{header}\n<wpt lat='0' lon='0'/>{one_point}</gpx>")
      == CommandResult {
        exit_code: 3,
        stderr: "<stdin>:2:1: warning: a waypoint has no name, so it's left off the card\n"
          + "{why} its track makes fewer than two stops at named waypoints\n",
      }
  })
}

test "two warnings about one place are both given" with scenarios {
  one_point = "<trk><trkseg><trkpt lat='0' lon='0'/></trkseg></trk>"
  with_tool(() => {
    expect run_command("-", input: "{header}{one_point}\n<wpt lat='0' lon='0'/></gpx>").stderr
      .starts_with(
        "<stdin>:2:1: warning: GPX 1.1 puts <wpt> before <trk>\n"
          + "<stdin>:2:1: warning: a waypoint has no name, so it's left off the card\n"
      )
  })
}

test "a missing file or a wrong command line exits with 2" with scenarios {
  with_tool(() => {
    expect run_command("x")
      == CommandResult { exit_code: 2, stderr: "trailcard: \"x\": no such file or folder\n" }
    expect run_command("").exit_code == 2
    expect run_command("ridge.gpx --tolerance=-1").exit_code == 2
  })
}

test "a reader that goes away ends the tool with 141" with scenarios {
  with_tool(() => {
    process = start_command("ridge.gpx")
    process.close_output()
    expect process.wait_for_exit(1m) == 141
  })
}

test "the climb after the last stop is in its note, and not in the total" with scenarios {
  input = gpx_file([
    waypoints([("46", "7", "Car park"), ("46.005", "7", "Hut"), ("46.00585", "7", "Lake")]),
    track([
      [
        ("46", "7", "1000"),
        ("46.005", "7", "1000"),
        ("46.00585", "7", "940"),
        ("46.005", "7", "1000"),
      ],
    ]),
  ])
  stdout = """
    Trail card
    ==========

             Distance     Climb
      1. Car park
      |       0.56 km       0 m
      2. Hut
      |       0.09 km       0 m
      3. Lake
    ---------------------------
    Total     0.65 km       0 m

    Not counted: 0.09 km of track after the last stop.
      It climbs 60 m.

    """
  with_tool(() => {
    expect run_command("-", input: input) == CommandResult { stdout }
  })
}

const gate_and_tarn = waypoints([("46.01", "7", "Gate"), ("46.02", "7", "Tarn")])

test "an uncounted climb that may be short says so, and marks nothing else" with scenarios {
  input = gpx_file([
    gate_and_tarn,
    track([
      [
        ("46", "7", "900"),
        ("46.005", "7", ""),
        ("46.01", "7", "1000"),
        ("46.02", "7", "1050"),
        ("46.025", "7", "1070"),
      ],
      [("46.04", "7", "1500"), ("46.045", "7", "1510")],
    ]),
  ])
  stdout = """
    Trail card
    ==========

             Distance     Climb      Time
      1. Gate
         leave 09:00
      |       1.11 km      50 m      0h22
      2. Tarn
         arrive 09:22
    -------------------------------------
    Total     1.11 km      50 m      0h22

    Not counted: 1.11 km of track before the first stop.
      It climbs at least 100 m.
    Not counted: 1.11 km of track after the last stop.
      It climbs at least 30 m.
    Times allow 4.0 km/h, plus an hour for each 600 m of climb.

    """
  with_tool(() => {
    expect run_command("- --start 09:00", input: input) == CommandResult { stdout }
  })
}

const gate_to_tarn = """
  Trail card
  ==========

           Distance     Climb
    1. Gate
    |       1.11 km      50 m
    2. Tarn
  ---------------------------
  Total     1.11 km      50 m

  """

test "an uncounted climb may be unknown, and one of 0 m has no line" with scenarios {
  input = gpx_file([
    gate_and_tarn,
    track([
      [("46", "7", ""), ("46.01", "7", "1000"), ("46.02", "7", "1050"), ("46.03", "7", "900")],
    ]),
  ])
  stdout = """
    {gate_to_tarn}
    Not counted: 1.11 km of track before the first stop.
      Its climb is unknown.
    Not counted: 1.11 km of track after the last stop.

    """
  with_tool(() => {
    expect run_command("-", input: input) == CommandResult { stdout }
  })
}

test "an uncounted climb is smoothed and rounded as a leg's is" with scenarios {
  input = gpx_file([
    gate_and_tarn,
    track([
      [
        ("46", "7", "980"),
        ("46.002", "7", "986"),
        ("46.004", "7", "981"),
        ("46.006", "7", "987"),
        ("46.008", "7", "982"),
        ("46.01", "7", "1000"),
        ("46.02", "7", "1050"),
        ("46.03", "7", "1050.4"),
      ],
    ]),
  ])
  stdout = """
    {gate_to_tarn}
    Not counted: 1.11 km of track before the first stop.
      It climbs 20 m.
    Not counted: 1.11 km of track after the last stop.
    Climb is smoothed: changes of less than 10 m may be left out.

    """
  with_tool(() => {
    expect run_command("- --smooth 10", input: input) == CommandResult { stdout }
  })
}

const car_park = ("46", "7", "Car park")
const trig_point = ("46.0061", "7.00005", "Trig point")

fn out_and_back_card(names: Str) -> Text {
  """
    Trail card
    ==========

             Distance     Climb
      1. Car park
      |       0.67 km     150 m
      2. {names}
      |       0.67 km       0 m
      3. Car park (again)
    ---------------------------
    Total     1.33 km     150 m

    """
}

test "a stop beyond the turn of an out-and-back walk comes last" with scenarios {
  cairn = (each("46.006", "46.0056"), "7", "Cairn")
  input = gpx_file([
    waypoints(each([car_park, cairn, trig_point], [car_park, trig_point, cairn])),
    track([[("46", "7", "1000"), ("46.006", "7", "1150"), ("46", "7", "1000")]]),
  ])
  stdout = out_and_back_card("Cairn / Trig point")
  with_tool(() => {
    expect run_command("-", input: input) == CommandResult { stdout }
  })
}

test "a walk turns back even after a halt, and by a shorter step" with scenarios {
  input = gpx_file([
    waypoints([
      car_park,
      trig_point,
      ("46.006", "7", "Shelter"),
      ("46.0056", "7", "Cairn"),
      ("46.0064", "7", "View"),
    ]),
    track([
      [
        ("46", "7", "1000"),
        ("46.006", "7", "1150"),
        ("46.006", "7", "1150"),
        ("46.002", "7", "1050"),
        ("46", "7", "1000"),
      ],
    ]),
  ])
  stdout = out_and_back_card("Cairn / Shelter / Trig point / View")
  with_tool(() => {
    expect run_command("-", input: input) == CommandResult { stdout }
  })
}

test "a step that's 6 degrees from straight back turns back" with scenarios {
  input = gpx_file([
    waypoints([car_park, trig_point, ("46.0056", "7", "Cairn"), ("46", "6.9991", "Bus stop")]),
    track([[("46", "7", "1000"), ("46.006", "7", "1150"), ("46", "6.9991", "1000")]]),
  ])
  stdout = """
    Trail card
    ==========

             Distance     Climb
      1. Car park
      |       0.67 km     150 m
      2. Cairn / Trig point
      |       0.67 km       0 m
      3. Bus stop
    ---------------------------
    Total     1.34 km     150 m

    """
  with_tool(() => {
    expect run_command("-", input: input) == CommandResult { stdout }
  })
}

test "at 30 degrees from straight back, a stop on the step out comes last" with scenarios {
  input = gpx_file([
    waypoints([
      car_park,
      ("46.00569", "6.99974", "Stile"),
      ("46.0059", "7", "Cairn"),
      ("46", "6.995", "Bus stop"),
    ]),
    track([[("46", "7", "1000"), ("46.006", "7", "1150"), ("46", "6.995", "1000")]]),
  ])
  stdout = """
    Trail card
    ==========

             Distance     Climb
      1. Car park
      |       0.67 km     150 m
      2. Cairn / Stile
      |       0.77 km       0 m
      3. Bus stop
    ---------------------------
    Total     1.44 km     150 m

    """
  with_tool(() => {
    expect run_command("-", input: input) == CommandResult { stdout }
  })
}
