// Tests which waypoints are stops, and their order on the card.
import server/scenarios { CommandResult, run_command }
import ./samples { gpx_file, track, waypoints }
import ./tool { with_tool }

const car_park = ("46", "7", "Car park")
const trig_point = ("46.0061", "7.00005", "Trig point")

fn out_and_back_card(names: Str) -> Text {
  """
    Trail card
    ==========

             Distance     Climb
      1. Car park
      |       0.67 km     150 m
      2. {names}
      |       0.67 km       0 m
      3. Car park (again)
    ---------------------------
    Total     1.33 km     150 m

    """
}

test "the tolerance decides which waypoints are stops" with scenarios {
  with_tool(() => {
    expect run_command("ridge.gpx --tolerance 2952").stdout.contains("Fox & Hounds")
    expect not run_command("ridge.gpx --tolerance 2951").stdout.contains("Fox & Hounds")
  })
}

test "a smaller tolerance lists a stop on both sides of a short side trip" with scenarios {
  input = gpx_file([
    waypoints([
      ("46", "7", "Car park"),
      ("46.01", "7", "Col"),
      ("46.0108", "7", "Top"),
      ("46.01", "7.01", "End"),
    ]),
    track([
      [
        ("46", "7", "1000"),
        ("46.00997", "7", "1200"),
        ("46.0108", "7", "1240"),
        ("46.01001", "7", "1200"),
        ("46.01", "7.01", "1100"),
      ],
    ]),
  ])
  stdout = """
    Trail card
    ==========

             Distance     Climb
      1. Car park
      |       1.11 km     200 m
      2. Col
      |       0.09 km      40 m
      3. Top
      |       0.09 km       0 m
      4. Col (again)
      |       0.77 km       0 m
      5. End
    ---------------------------
    Total     2.06 km     240 m

    """
  with_tool(() => {
    expect run_command("- --tolerance 30", input: input) == CommandResult { stdout }
  })
}

test "a stop beyond the turn of an out-and-back walk comes last" with scenarios {
  cairn = (each("46.006", "46.0056"), "7", "Cairn")
  input = gpx_file([
    waypoints(each([car_park, cairn, trig_point], [car_park, trig_point, cairn])),
    track([[("46", "7", "1000"), ("46.006", "7", "1150"), ("46", "7", "1000")]]),
  ])
  stdout = out_and_back_card("Cairn / Trig point")
  with_tool(() => {
    expect run_command("-", input: input) == CommandResult { stdout }
  })
}

test "a walk turns back even after a halt, and by a shorter step" with scenarios {
  input = gpx_file([
    waypoints([
      car_park,
      trig_point,
      ("46.006", "7", "Shelter"),
      ("46.0056", "7", "Cairn"),
      ("46.0064", "7", "View"),
    ]),
    track([
      [
        ("46", "7", "1000"),
        ("46.006", "7", "1150"),
        ("46.006", "7", "1150"),
        ("46.002", "7", "1050"),
        ("46", "7", "1000"),
      ],
    ]),
  ])
  stdout = out_and_back_card("Cairn / Shelter / Trig point / View")
  with_tool(() => {
    expect run_command("-", input: input) == CommandResult { stdout }
  })
}

test "a step that's 6 degrees from straight back turns back" with scenarios {
  input = gpx_file([
    waypoints([car_park, trig_point, ("46.0056", "7", "Cairn"), ("46", "6.9991", "Bus stop")]),
    track([[("46", "7", "1000"), ("46.006", "7", "1150"), ("46", "6.9991", "1000")]]),
  ])
  stdout = """
    Trail card
    ==========

             Distance     Climb
      1. Car park
      |       0.67 km     150 m
      2. Cairn / Trig point
      |       0.67 km       0 m
      3. Bus stop
    ---------------------------
    Total     1.34 km     150 m

    """
  with_tool(() => {
    expect run_command("-", input: input) == CommandResult { stdout }
  })
}

test "at 30 degrees from straight back, a stop on the step out comes last" with scenarios {
  input = gpx_file([
    waypoints([
      car_park,
      ("46.00569", "6.99974", "Stile"),
      ("46.0059", "7", "Cairn"),
      ("46", "6.995", "Bus stop"),
    ]),
    track([[("46", "7", "1000"), ("46.006", "7", "1150"), ("46", "6.995", "1000")]]),
  ])
  stdout = """
    Trail card
    ==========

             Distance     Climb
      1. Car park
      |       0.67 km     150 m
      2. Cairn / Stile
      |       0.77 km       0 m
      3. Bus stop
    ---------------------------
    Total     1.44 km     150 m

    """
  with_tool(() => {
    expect run_command("-", input: input) == CommandResult { stdout }
  })
}

test "a walk doesn't turn back at the first point after a gap" with scenarios {
  input = gpx_file([
    waypoints([("46", "7", "Car park"), ("46.0058", "7", "Cairn"), ("46.0061", "7", "Trig point")]),
    track([
      [("46", "7", "1000"), ("46.003", "7", "1070")],
      [("46.006", "7", "1150"), ("46", "7", "1000")],
    ]),
  ])
  stdout = """
    Trail card
    ==========

             Distance     Climb
      1. Car park
      |       0.33 km      70 m  1 GAP
      2. Trig point / Cairn
      |       0.67 km       0 m
      3. Car park (again)
    ---------------------------
    Total     1.00 km      70 m  1 GAP

    GAP: the recording breaks off. No distance or climb is counted across
      the break, so the real leg may be longer and climb more.

    """
  with_tool(() => {
    expect run_command("-", input: input) == CommandResult { stdout }
  })
}
