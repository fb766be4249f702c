// Tests the notes about track before the first stop and after the last.
import server/scenarios { CommandResult, run_command }
import ./samples { gpx_file, track, waypoints }
import ./tool { with_tool }

const gate_and_tarn = waypoints([("46.01", "7", "Gate"), ("46.02", "7", "Tarn")])

const gate_to_tarn = """
  Trail card
  ==========

           Distance     Climb
    1. Gate
    |       1.11 km      50 m
    2. Tarn
  ---------------------------
  Total     1.11 km      50 m

  """

test "the climb after the last stop is in its note, and not in the total" with scenarios {
  input = gpx_file([
    waypoints([("46", "7", "Car park"), ("46.005", "7", "Hut"), ("46.00585", "7", "Lake")]),
    track([
      [
        ("46", "7", "1000"),
        ("46.005", "7", "1000"),
        ("46.00585", "7", "940"),
        ("46.005", "7", "1000"),
      ],
    ]),
  ])
  stdout = """
    Trail card
    ==========

             Distance     Climb
      1. Car park
      |       0.56 km       0 m
      2. Hut
      |       0.09 km       0 m
      3. Lake
    ---------------------------
    Total     0.65 km       0 m

    Not counted: 0.09 km of track after the last stop.
      It climbs 60 m.

    """
  with_tool(() => {
    expect run_command("-", input: input) == CommandResult { stdout }
  })
}

test "an uncounted climb that may be short says so, and marks nothing else" with scenarios {
  input = gpx_file([
    gate_and_tarn,
    track([
      [
        ("46", "7", "900"),
        ("46.005", "7", ""),
        ("46.01", "7", "1000"),
        ("46.02", "7", "1050"),
        ("46.025", "7", "1070"),
      ],
      [("46.04", "7", "1500"), ("46.045", "7", "1510")],
    ]),
  ])
  stdout = """
    Trail card
    ==========

             Distance     Climb      Time
      1. Gate
         leave 09:00
      |       1.11 km      50 m      0h22
      2. Tarn
         arrive 09:22
    -------------------------------------
    Total     1.11 km      50 m      0h22

    Not counted: 1.11 km of track before the first stop.
      It climbs at least 100 m.
    Not counted: 1.11 km of track after the last stop.
      It climbs at least 30 m.
    Times allow 4.0 km/h, plus an hour for each 600 m of climb.

    """
  with_tool(() => {
    expect run_command("- --start 09:00", input: input) == CommandResult { stdout }
  })
}

test "an uncounted climb may be unknown, and one of 0 m has no line" with scenarios {
  input = gpx_file([
    gate_and_tarn,
    track([
      [("46", "7", ""), ("46.01", "7", "1000"), ("46.02", "7", "1050"), ("46.03", "7", "900")],
    ]),
  ])
  stdout = """
    {gate_to_tarn}
    Not counted: 1.11 km of track before the first stop.
      Its climb is unknown.
    Not counted: 1.11 km of track after the last stop.

    """
  with_tool(() => {
    expect run_command("-", input: input) == CommandResult { stdout }
  })
}

test "an uncounted climb is smoothed and rounded as a leg's is" with scenarios {
  input = gpx_file([
    gate_and_tarn,
    track([
      [
        ("46", "7", "980"),
        ("46.002", "7", "986"),
        ("46.004", "7", "981"),
        ("46.006", "7", "987"),
        ("46.008", "7", "982"),
        ("46.01", "7", "1000"),
        ("46.02", "7", "1050"),
        ("46.03", "7", "1050.4"),
      ],
    ]),
  ])
  stdout = """
    {gate_to_tarn}
    Not counted: 1.11 km of track before the first stop.
      It climbs 20 m.
    Not counted: 1.11 km of track after the last stop.
    Climb is smoothed: changes of less than 10 m may be left out.

    """
  with_tool(() => {
    expect run_command("- --smooth 10", input: input) == CommandResult { stdout }
  })
}

test "under 5 m has no note even if it climbs, and a gap alone has no second line" with scenarios {
  input = gpx_file([
    waypoints([("46.00004", "7", "Gate"), ("46.01004", "7", "Tarn")]),
    track([
      [
        ("46", "7", "997"),
        ("46.00004", "7", "1000"),
        ("46.01004", "7", "1050"),
        ("46.015", "7", "1040"),
      ],
      [("46.03", "7", "1500"), ("46.035", "7", "1490")],
    ]),
  ])
  stdout = """
    Trail card
    ==========

             Distance     Climb
      1. Gate
      |       1.11 km      50 m
      2. Tarn
    ---------------------------
    Total     1.11 km      50 m

    Not counted: 1.11 km of track after the last stop.

    """
  with_tool(() => {
    expect run_command("-", input: input) == CommandResult { stdout }
  })
}
