// Tests which legs have no row, so that their stops share a line.
import server/scenarios { CommandResult, run_command }
import ./samples { gpx_file, track, waypoints }
import ./tool { with_tool }

fn start_and_finish() -> Text {
  gpx_file([
    waypoints([("0", "0", "Start"), ("0", "0", "Finish"), ("0", "0.01", "Summit")]),
    track([[("0", "0", "100"), ("0", "0.01", "250"), ("0", "0", "100")]]),
  ])
}

const too_few_stops = "<stdin>: the file is valid, but there's no card, because "
  + "its track makes fewer than two stops at named waypoints\n"

test "stops at one spot share a line, and each keeps its own (again)" with scenarios {
  stdout = """
    Trail card
    ==========

             Distance     Climb
      1. Start / Finish
      |       1.11 km     150 m
      2. Summit
      |       1.11 km       0 m
      3. Start (again) / Finish (again)
    ---------------------------
    Total     2.22 km     150 m

    """
  with_tool(() => {
    expect run_command("-", input: start_and_finish()) == CommandResult { stdout }
  })
}

test "a shared line has one line of clock times, and rests go by its number" with scenarios {
  stdout = """
    Trail card
    ==========

             Distance     Climb      Time
      1. Start / Finish
         leave 09:00
      |       1.11 km     150 m      0h32
      2. Summit
         arrive 09:32, rest 30 min, leave 10:02
      |       1.11 km       0 m      0h17
      3. Start (again) / Finish (again)
         arrive 10:19
    -------------------------------------
    Total     2.22 km     150 m      0h49

    Times allow 4.0 km/h, plus an hour for each 600 m of climb.

    """
  with_tool(() => {
    expect run_command("- --start 09:00 --rest 2=30", input: start_and_finish())
      == CommandResult { stdout }
    for (stop, why) in [(1, "is the first"), (3, "is the last"), (4, "isn't on the card")] {
      stderr = "trailcard: --rest {stop}=30 can't be used, because stop {stop} {why}\n"
      expect run_command("- --start 09:00 --rest {stop}=30", input: start_and_finish())
        == CommandResult { exit_code: 2, stderr }
    }
  })
}

test "stops that all come to one line make no card" with scenarios {
  input = gpx_file([
    waypoints([("0", "0.01", "Cairn"), ("0", "0.01", "Trig point")]),
    track([[("0", "0", "100"), ("0", "0.01", "250"), ("0", "0.02", "100")]]),
  ])
  arguments = each("-", "- --start 09:00 --rest 1=5")
  with_tool(() => {
    expect run_command(arguments, input: input)
      == CommandResult { exit_code: 3, stderr: too_few_stops }
  })
}

test "a leg with a gap keeps its row, though it measures nothing" with scenarios {
  pier = each("0.01", "0.00001")
  input = gpx_file([
    waypoints([("0", "0", "Ferry"), ("0", pier, "Pier")]),
    track([[("0", "0", "100")], [("0", pier, "100")]]),
  ])
  stdout = """
    Trail card
    ==========

             Distance     Climb
      1. Ferry
      |       0.00 km       0 m  1 GAP
      2. Pier
    ---------------------------
    Total     0.00 km       0 m  1 GAP

    GAP: the recording breaks off. No distance or climb is counted across
      the break, so the real leg may be longer and climb more.

    """
  with_tool(() => {
    expect run_command("-", input: input) == CommandResult { stdout }
  })
}

test "several legs make one line, and their meters count only in the total" with scenarios {
  input = gpx_file([
    waypoints([
      ("0", "0", "Gate"),
      ("0", "0.01008", "Shelter"),
      ("0", "0.01", "Cairn"),
      ("0", "0.01004", "Trig point"),
      ("0", "0.02008", "Tarn"),
    ]),
    track([
      [
        ("0", "0", "100"),
        ("0", "0.01", "250"),
        ("0", "0.01004", "250.4"),
        ("0", "0.01008", "250.8"),
        ("0", "0.02008", "200"),
      ],
    ]),
  ])
  stdout = """
    Trail card
    ==========

             Distance     Climb
      1. Gate
      |       1.11 km     150 m
      2. Cairn / Trig point / Shelter
      |       1.11 km       0 m
      3. Tarn
    ---------------------------
    Total     2.23 km     151 m

    """
  with_tool(() => {
    expect run_command("-", input: input) == CommandResult { stdout }
  })
}

test "a leg of 0.01 km, or one that climbs 1 m, keeps its row" with scenarios {
  input = gpx_file([
    waypoints([
      ("0", "0", "Gate"),
      ("0", "0.000044", "Sign"),
      ("0", "0.00009", "Stile"),
      ("0", "0.0001", "Step"),
      ("0", "0.0101", "Hut"),
    ]),
    track([
      [
        ("0", "0", "100"),
        ("0", "0.000044", "100.499"),
        ("0", "0.00009", "100"),
        ("0", "0.0001", "100.5"),
        ("0", "0.0101", "160.5"),
      ],
    ]),
  ])
  stdout = """
    Trail card
    ==========

             Distance     Climb
      1. Gate / Sign
      |       0.01 km       0 m
      2. Stile
      |       0.00 km       1 m
      3. Step
      |       1.11 km      60 m
      4. Hut
    ---------------------------
    Total     1.12 km      61 m

    """
  with_tool(() => {
    expect run_command("-", input: input) == CommandResult { stdout }
  })
}

test "a repeat can share its line with a first visit" with scenarios {
  input = gpx_file([
    waypoints([("0", "0", "Car park"), ("0", "0.01", "Summit"), ("0", "-0.0006", "Cafe")]),
    track([[("0", "0", "100"), ("0", "0.01", "250"), ("0", "-0.0003", "100")]]),
  ])
  stdout = """
    Trail card
    ==========

             Distance     Climb
      1. Car park
      |       1.11 km     150 m
      2. Summit
      |       1.15 km       0 m
      3. Car park (again) / Cafe
    ---------------------------
    Total     2.26 km     150 m

    """
  with_tool(() => {
    expect run_command("-", input: input) == CommandResult { stdout }
  })
}

test "a short leg whose climb is unknown keeps its row" with scenarios {
  input = gpx_file([
    waypoints([("0", "0", "Gate"), ("0", "0", "Sign"), ("0", "0.00001", "Stile")]),
    track([[("0", "0", ""), ("0", "0.00001", "100")]]),
  ])
  with_tool(() => {
    expect run_command("-", input: input).stdout
      .contains("  1. Gate / Sign\n  |       0.00 km   unknown  CLIMB INCOMPLETE\n  2. Stile\n")
  })
}

test "the smoothed climb decides whether a leg has a row" with scenarios {
  input = gpx_file([
    waypoints([("0", "0", "Cairn"), ("0", "0.00002", "Trig point")]),
    track([[("0", "0", "100"), ("0", "0.00001", "103"), ("0", "0.00002", "100")]]),
  ])
  with_tool(() => {
    expect run_command("-", input: input).stdout.contains("  |       0.00 km       3 m\n")
    expect run_command("- --smooth 10", input: input)
      == CommandResult { exit_code: 3, stderr: too_few_stops }
  })
}
