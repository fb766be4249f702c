// Tests timed cards, and the options that they take.
import server/scenarios { CommandResult, run_command }
import ./samples { gpx_file, header, track, waypoints }
import ./tool { no_data_warning, usage_error, with_tool }

test "a timed card goes by the smoothed climb, and marks all that follows a gap" with scenarios {
  stops = [("0", "0", "Gate"), ("0", "0.02", "Ford"), ("0", "0.04", "Col"), ("0", "0.05", "Hut")]
  input = gpx_file([
    waypoints(stops),
    track([
      [("0", "0", "100"), ("0", "0.004", "108"), ("0", "0.008", "104")],
      [
        ("0", "0.012", "400"),
        ("0", "0.016", "407"),
        ("0", "0.02", "403"),
        ("0", "0.025", "409"),
        ("0", "0.03", "-9999"),
        ("0", "0.04", "402"),
        ("0", "0.05", "502"),
      ],
    ]),
  ])
  stdout = """
    Trail card
    ==========

             Distance     Climb      Time
      1. Gate
         leave 08:15
      |       1.78 km       7 m     >0h28  1 GAP
      2. Ford
         arrive 08:43 or later
      |       2.22 km   unknown     >0h34  CLIMB INCOMPLETE
      3. Col
         arrive 09:17 or later
      |       1.11 km     100 m      0h27
      4. Hut
         arrive 09:44 or later
    -------------------------------------
    Total     5.11 km     107 m     >1h29  1 GAP, CLIMB INCOMPLETE

    GAP: the recording breaks off. No distance or climb is counted across
      the break, so the real leg may be longer and climb more.
    CLIMB INCOMPLETE: some elevations are missing. The figure comes from
      the known ones alone, so the real climb may be more.
    Climb is smoothed: changes of less than 10 m may be left out.
    Times allow 4.0 km/h, plus an hour for each 600 m of climb.
    >: the time leaves out a gap or unknown climb, so allow longer.

    """
  with_tool(() => {
    expect run_command("- --smooth 10 --start 08:15", input: input)
      == CommandResult { stdout, stderr: "<stdin>:18:27: {no_data_warning}" }
  })
}

test "a leg that's all gap takes no time, but is marked" with scenarios {
  input = gpx_file([
    waypoints([("46", "7", "Ferry"), ("46.045", "7", "Pier")]),
    track([[("46", "7", "400")], [("46.045", "7", "420")]]),
  ])
  stdout = """
    Trail card
    ==========

             Distance     Climb      Time
      1. Ferry
         leave 09:00
      |       0.00 km       0 m     >0h00  1 GAP
      2. Pier
         arrive 09:00 or later
    -------------------------------------
    Total     0.00 km       0 m     >0h00  1 GAP

    GAP: the recording breaks off. No distance or climb is counted across
      the break, so the real leg may be longer and climb more.
    Times allow 4.0 km/h, plus an hour for each 600 m of climb.
    >: the time leaves out a gap or unknown climb, so allow longer.

    """
  with_tool(() => {
    expect run_command("- --start 09:00", input: input) == CommandResult { stdout }
  })
}

test "a wrong start, pace, climb rate or rest is refused before the file is read" with scenarios {
  (arguments, message) = each(
    ("--start 24:00", "--start must be HH:MM, from 00:00 to 23:59"),
    ("--start 9:00", "--start must be HH:MM, from 00:00 to 23:59"),
    ("--start 09:00 --pace 0.4", "--pace must be 0.5 to 20, with one decimal place at most"),
    ("--start 09:00 --pace 4.25", "--pace must be 0.5 to 20, with one decimal place at most"),
    ("--start 09:00 --climb-rate 99", "--climb-rate must be 100 to 2000"),
    ("--start 09:00 --climb-rate 2001", "--climb-rate must be 100 to 2000"),
    ("--start 09:00 --climb-rate 600.0", "--climb-rate has to be an integer"),
    ("--pace 5", "--pace needs --start"),
    ("--pace 4", "--pace needs --start"),
    ("--climb-rate 600", "--climb-rate needs --start"),
    ("--rest 2=30", "--rest needs --start"),
    (
      "--start 09:00 --rest 2=0",
      "--rest must be STOP=MINUTES, a stop's number and 1 to 1440 whole minutes",
    ),
    ("--start 09:00 --rest 2=5 --rest 3=5 --rest 02=10", "--rest is given twice for one stop"),
    ("--start 09:00 --rest 2=5 --rest 2=5", "--rest is given twice for one stop"),
  )
  with_tool(() => {
    expect run_command("ridge.gpx {arguments}") == usage_error(message)
  })
}

fn summit_and_tarn() -> Text {
  gpx_file([
    waypoints([("0", "0", "Car park"), ("0", "0.01", "Summit"), ("0", "0.03", "Tarn")]),
    track([
      [("0", "0", "100"), ("0", "0.01", "250"), ("0", "0.015", "200")],
      [("0", "0.025", "300"), ("0", "0.03", "280")],
    ]),
  ])
}

test "a rest delays the next arrival, and the last stop can't have one" with scenarios {
  stdout = """
    Trail card
    ==========

             Distance     Climb      Time
      1. Car park
         leave 09:00
      |       1.11 km     150 m      0h32
      2. Summit
         arrive 09:32, rest 30 min, leave 10:02
      |       1.11 km       0 m     >0h17  1 GAP
      3. Tarn
         arrive 10:19 or later
    -------------------------------------
    Total     2.22 km     150 m     >0h49  1 GAP

    GAP: the recording breaks off. No distance or climb is counted across
      the break, so the real leg may be longer and climb more.
    Times allow 4.0 km/h, plus an hour for each 600 m of climb.
    >: the time leaves out a gap or unknown climb, so allow longer.

    """
  stderr = "trailcard: --rest 3=10 can't be used, because stop 3 is the last\n"
  with_tool(() => {
    expect run_command("- --start 09:00 --rest 2=30", input: summit_and_tarn())
      == CommandResult { stdout }
    expect run_command("- --start 09:00 --rest 3=10", input: summit_and_tarn())
      == CommandResult { exit_code: 2, stderr }
  })
}

test "a rest goes by the number on the card, and not by the waypoint" with scenarios {
  input = gpx_file([
    waypoints([("0", "0", "Car park"), ("0", "0.0099", "Bridge"), ("0", "0.0198", "Summit")]),
    track([
      [
        ("0", "0", "100"),
        ("0", "0.0099", "175"),
        ("0", "0.0198", "476"),
        ("0", "0.0099", "175"),
        ("0", "0", "100"),
      ],
    ]),
  ])
  stdout = """
    Trail card
    ==========

             Distance     Climb      Time
      1. Car park
         leave 10:00
      |       1.10 km      75 m      0h30
      2. Bridge
         arrive 10:30
      |       1.10 km     301 m      1h01
      3. Summit
         arrive 11:31, rest 45 min, leave 12:16
      |       1.10 km       0 m      0h20
      4. Bridge (again)
         arrive 12:36, rest 15 min, leave 12:51
      |       1.10 km       0 m      0h20
      5. Car park (again)
         arrive 13:11
    -------------------------------------
    Total     4.40 km     376 m      2h11

    Times allow 3.3 km/h, plus an hour for each 450 m of climb.

    """
  arguments = "- --start 10:00 --pace 3.3 --climb-rate 450 --rest 4=15 --rest 3=45"
  with_tool(() => {
    expect run_command(arguments, input: input) == CommandResult { stdout }
  })
}

test "the clock runs past midnight, and a rest keeps its arrival's mark" with scenarios {
  input = gpx_file([
    waypoints([
      ("0", "0.01", "Road"),
      ("0", "0.02", "Wall"),
      ("0", "0.04", "Hut"),
      ("0", "0.05", "Top"),
    ]),
    track([
      [
        ("0", "0", "50"),
        ("0", "0.01", "100"),
        ("0", "0.02", "130"),
        ("0", "0.03", ""),
        ("0", "0.04", "630"),
        ("0", "0.05", "700"),
      ],
    ]),
  ])
  stdout = """
    Trail card
    ==========

             Distance     Climb      Time
      1. Road
         leave 23:30
      |       1.11 km      30 m      0h20
      2. Wall
         arrive 23:50, rest 10 min, leave 00:00 (day 2)
      |       2.22 km     500 m     >1h24  CLIMB INCOMPLETE
      3. Hut
         arrive 01:24 (day 2) or later, rest 1440 min, leave 01:24 (day 3) or later
      |       1.11 km      70 m      0h24
      4. Top
         arrive 01:48 (day 3) or later
    -------------------------------------
    Total     4.45 km     600 m     >2h08  CLIMB INCOMPLETE

    CLIMB INCOMPLETE: some elevations are missing. The figure comes from
      the known ones alone, so the real climb may be more.
    Not counted: 1.11 km of track before the first stop.
      It climbs 50 m.
    Times allow 4.0 km/h, plus an hour for each 600 m of climb.
    >: the time leaves out a gap or unknown climb, so allow longer.

    """
  with_tool(() => {
    expect run_command("- --start 23:30 --rest 2=10 --rest 3=1440", input: input)
      == CommandResult { stdout }
  })
}

test "a misplaced rest is reported after the warnings, unless there's no card anyway"
    with scenarios {
  (stop, why) = each(
    (0, "isn't on the card"),
    (1, "is the first"),
    (5, "is the last"),
    (6, "isn't on the card"),
  )
  options = "--start 09:00 --rest 2=5 --rest {stop}=10"
  error = "trailcard: --rest {stop}=10 can't be used, because stop {stop} {why}\n"
  with_tool(() => {
    expect run_command("ridge.gpx {options}")
      == CommandResult { exit_code: 2, stderr: run_command("ridge.gpx").stderr + error }
    for input in [
      "<gpx",
      "{header}</gpx>",
      gpx_file([waypoints([("0", "0", "Gate")]), track([[("0", "0", "")]])]),
    ] {
      expect run_command("- {options}", input: input) == run_command("-", input: input)
    }
  })
}
