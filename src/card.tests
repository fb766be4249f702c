import ./stops { Stop }

// The card doesn't show where a stop is.
fn visit(name: Str, is_repeat: Bool = false) -> Visit {
  Visit { stop: Stop { point: 0, waypoint: 0 }, name, is_repeat }
}

fn one_leg(title: Text?, start: Str) -> Itinerary {
  Itinerary {
    title,
    visits: [visit(start), visit("Top")],
    legs: [Measure { distance: 1_205_000, climb: 45_499 }],
    track_before: Measure { distance: 4999 },
    track_after: Measure {},
  }
}

test "a card with nothing to explain has no notes" {
  expect render(one_leg(none, "Gate")) == """
    Trail card
    ==========

             Distance     Climb
      1. Gate
      |       1.21 km      45 m
      2. Top
    ---------------------------
    Total     1.21 km      45 m

    """
}

test "gaps, incomplete climbs, repeats and the ends of the track are marked" {
  card = render(Itinerary {
    title: "富士山",
    visits: [visit("Gate"), visit("Hut"), visit("Top"), visit("Gate", is_repeat: true)],
    legs: [
      Measure { distance: 500_000, gaps: 1 },
      Measure { distance: 12_000_000, climb: 1_310_000, is_climb_incomplete: true },
      Measure { distance: 40_000, climb: 499, gaps: 2, is_climb_incomplete: true },
    ],
    track_before: Measure { distance: 5000 },
    track_after: Measure { distance: 300_000 },
  })

  expect card == """
    富士山
    ======

             Distance     Climb
      1. Gate
      |       0.50 km       0 m  1 GAP
      2. Hut
      |      12.00 km    1310 m  CLIMB INCOMPLETE
      3. Top
      |       0.04 km   unknown  2 GAPS, CLIMB INCOMPLETE
      4. Gate (again)
    ---------------------------
    Total    12.54 km    1310 m  3 GAPS, CLIMB INCOMPLETE

    GAP: the recording breaks off. No distance or climb is counted across
      the break, so the real leg may be longer and climb more.
    CLIMB INCOMPLETE: some elevations are missing. The figure comes from
      the known ones alone, so the real climb may be more.
    Not counted: 0.01 km of track before the first stop.
    Not counted: 0.30 km of track after the last stop.

    """
}

test "a row is marked just when its leg has a gap or an incomplete climb" (leg: Measure) {
  row = figures("", leg)
  expect row.contains("GAP") == (leg.gaps > 0)
  expect row.contains("CLIMB INCOMPLETE") == leg.is_climb_incomplete
  expect not (leg.is_climb_incomplete and row.contains(" 0 m"))
}

test "a note gives its track's climb from half a meter up, if there's a note at all" {
  (track, line) = each(
    (Measure { climb: 499 }, ""),
    (Measure { climb: 499, gaps: 1 }, ""),
    (Measure { climb: 499, is_climb_incomplete: true }, "  Its climb is unknown.\n"),
    (Measure { gaps: 1, is_climb_incomplete: true }, "  Its climb is unknown.\n"),
    (Measure { climb: 500 }, "  It climbs 1 m.\n"),
    (Measure { climb: 500, gaps: 2 }, "  It climbs at least 1 m.\n"),
    (Measure { climb: 1_310_000, is_climb_incomplete: true }, "  It climbs at least 1310 m.\n"),
  )
  expect not_counted(Measure { ..track, distance: 4999 }, "here") == ""
  expect not_counted(Measure { ..track, distance: 5000 }, "here")
    == "Not counted: 0.01 km of track here.\n{line}"
}

test "a name can't send commands to the terminal, or turn the text around" {
  card = render(one_leg("a\u{9b}2J", "b\u{202e}c"))
  expect card.starts_with("a\u{fffd}2J\n") and card.contains("1. b\u{fffd}c\n")
}

test clock {
  Time { minutes: 0 }                       => "00:00"
  Time { minutes: 1439 }                    => "23:59"
  Time { minutes: 1440 }                    => "00:00 (day 2)"
  Time { minutes: 1460, may_be_more: true } => "00:20 (day 2) or later"
  Time { minutes: 14_400 + 65 }             => "01:05 (day 11)"
}

test duration {
  Time { minutes: 0 }                     => "0h00"
  Time { minutes: 59, may_be_more: true } => ">0h59"
  Time { minutes: 60 }                    => "1h00"
  Time { minutes: 1625 }                  => "27h05"
}

test "a time that overflows its column is still apart from the climb" {
  expect figures("", Measure {}, Time { minutes: 600_000_000 }).ends_with(" 0 m 10000000h00\n")
}
