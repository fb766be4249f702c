// Tests the climb on the card: missing elevations, gaps and smoothing.
import server/scenarios { CommandResult, run_command }
import ./samples { gpx_file, track, waypoints }
import ./tool { no_data_warning, usage_error, with_tool }

const gate_and_cairn = waypoints([("0", "0.00", "Gate"), ("0", "0.02", "Cairn")])

test "a no-data elevation adds no climb, and marks its leg" with scenarios {
  stdout = """
    Trail card
    ==========

             Distance     Climb
      1. Gate
      |       2.22 km      60 m  CLIMB INCOMPLETE
      2. Cairn
    ---------------------------
    Total     2.22 km      60 m  CLIMB INCOMPLETE

    CLIMB INCOMPLETE: some elevations are missing. The figure comes from
      the known ones alone, so the real climb may be more.

    """
  no_data = each("-9999", "-32768")
  input = gpx_file([
    gate_and_cairn,
    track([[("0", "0.00", "100"), ("0", "0.01", no_data), ("0", "0.02", "160")]]),
  ])
  with_tool(() => {
    expect run_command("-", input: input)
      == CommandResult { stdout, stderr: "<stdin>:8:27: {no_data_warning}" }
  })
}

test "a waypoint's no-data elevation gets the file's one warning" with scenarios {
  stops = """
    <wpt lat="0" lon="0.00"><name>Gate</name></wpt>
    <wpt lat="0" lon="0.02"><ele>-32768</ele><name>Hut</name></wpt>
    <wpt lat="0" lon="0.04"><name>Cairn</name></wpt>
    """
  input = gpx_file([
    stops,
    track([
      [
        ("0", "0.00", "100"),
        ("0", "0.01", "150"),
        ("0", "0.02", "-32768.0"),
        ("0", "0.03", "200"),
        ("0", "0.04", "230"),
      ],
    ]),
  ])
  stdout = """
    Trail card
    ==========

             Distance     Climb
      1. Gate
      |       2.22 km      50 m  CLIMB INCOMPLETE
      2. Hut
      |       2.22 km      30 m  CLIMB INCOMPLETE
      3. Cairn
    ---------------------------
    Total     4.45 km      80 m  CLIMB INCOMPLETE

    CLIMB INCOMPLETE: some elevations are missing. The figure comes from
      the known ones alone, so the real climb may be more.

    """
  with_tool(() => {
    expect run_command("-", input: input)
      == CommandResult { stdout, stderr: "<stdin>:4:25: {no_data_warning}" }
  })
}

test "an impossible elevation isn't guessed to mean no data" with scenarios {
  input = gpx_file([
    gate_and_cairn,
    track([[("0", "0.00", "100"), ("0", "0.01", "-32767"), ("0", "0.02", "160")]]),
  ])
  with_tool(() => {
    expect run_command("-", input: input) == CommandResult {
      exit_code: 1,
      stderr: "<stdin>:8:27: error: elevation \"-32767\" is impossible: "
        + "it has to be from -12000 to 100000 meters\n",
    }
  })
}

test "a rise past a stop with no elevation leaves both legs and the total unknown" with scenarios {
  input = gpx_file([
    waypoints([("46", "7", "Gate"), ("46.01", "7", "Hut"), ("46.02", "7", "Top")]),
    track([[("46", "7", "100"), ("46.01", "7", ""), ("46.02", "7", "900")]]),
  ])
  stdout = """
    Trail card
    ==========

             Distance     Climb
      1. Gate
      |       1.11 km   unknown  CLIMB INCOMPLETE
      2. Hut
      |       1.11 km   unknown  CLIMB INCOMPLETE
      3. Top
    ---------------------------
    Total     2.22 km   unknown  CLIMB INCOMPLETE

    CLIMB INCOMPLETE: some elevations are missing. The figure comes from
      the known ones alone, so the real climb may be more.

    """
  with_tool(() => {
    expect run_command("-", input: input) == CommandResult { stdout }
  })
}

test "gaps between segments and tracks add nothing, and an empty segment is no gap" with scenarios {
  input = gpx_file([
    waypoints([("46", "7", "Gate"), ("46.05", "7", "Hut")]),
    track([
      [("46", "7", "1000"), ("46.01", "7", "1010")],
      [],
      [("46.02", "7", "1200"), ("46.03", "7", "1220")],
    ]),
    track([[("46.04", "7", "1500"), ("46.05", "7", "1530")]])
      .replace("<trk>", "<trk><name>Day two</name>"),
  ])
  stdout = """
    Day two
    =======

             Distance     Climb
      1. Gate
      |       3.34 km      60 m  2 GAPS
      2. Hut
    ---------------------------
    Total     3.34 km      60 m  2 GAPS

    GAP: the recording breaks off. No distance or climb is counted across
      the break, so the real leg may be longer and climb more.

    """
  with_tool(() => {
    expect run_command("-", input: input) == CommandResult { stdout }
  })
}

test "smoothing leaves out small changes, and says so" with scenarios {
  input = gpx_file([
    waypoints([("0", "0", "Gate"), ("0", "0.008", "Cairn"), ("0", "0.012", "Hut")]),
    track([
      [
        ("0", "0", "100"),
        ("0", "0.001", "106"),
        ("0", "0.002", "101"),
        ("0", "0.003", "110"),
        ("0", "0.004", "100.1"),
        ("0", "0.005", "125"),
        ("0", "0.006", "115"),
        ("0", "0.007", "121"),
        ("0", "0.008", "118"),
        ("0", "0.009", "127"),
        ("0", "0.01", "119"),
        ("0", "0.011", "126"),
        ("0", "0.012", "117"),
      ],
    ]),
  ])
  stdout = """
    Trail card
    ==========

             Distance     Climb
      1. Gate
      |       0.89 km      28 m
      2. Cairn
      |       0.44 km       0 m
      3. Hut
    ---------------------------
    Total     1.33 km      28 m

    Climb is smoothed: changes of less than 10 m may be left out.

    """
  with_tool(() => {
    expect run_command("- --smooth 10", input: input) == CommandResult { stdout }
    expect run_command("- --smooth 0", input: input) == run_command("-", input: input)
    expect run_command("- --smooth 100", input: input).stdout.contains("1.33 km      18 m\n")
  })
}

test "smoothing is a whole number of meters, from 0 to 100" with scenarios {
  with_tool(() => {
    expect run_command("ridge.gpx --smooth 101") == usage_error("--smooth must be 0 to 100")
    expect run_command("ridge.gpx --smooth -1") == usage_error("--smooth must be 0 to 100")
    expect run_command("ridge.gpx --smooth 2.5") == usage_error("--smooth has to be an integer")
  })
}
