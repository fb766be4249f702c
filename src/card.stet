// Lays out the trail card as plain text.
import decimal
import printf
import unicode
import ./geo { Millimeters }
import ./itinerary { Itinerary }
import ./trail { Measure }

const label_width = 5
const distance_width = 12
const climb_width = 10

const gap_note = """
  GAP: the recording breaks off. No distance or climb is counted across
    the break, so the real leg may be longer and climb more.

  """

const incomplete_note = """
  CLIMB INCOMPLETE: some elevations are missing. The figure comes from
    the known ones alone, so the real climb may be more.

  """

// Each name has a line to itself, so that a long one can't push the figures off the page.
pub fn render(planned: Itinerary) -> Text {
  title = printf.replace_control_chars(planned.title else "Trail card")
  var card = "{title}\n{"=".repeat(unicode.display_width(title))}\n\n"
  card.add(columns("", "Distance", "Climb") + "\n")
  for index, visit in planned.visits {
    again = if visit.is_repeat { " (again)" } else { "" }
    card.add("{"{index + 1}".pad_start(3)}. {printf.replace_control_chars(visit.name)}{again}\n")
    if planned.legs.get(index) is some(leg) { card.add(figures("  |", leg)) }
  }

  total = itinerary.total(planned.legs)
  card.add("-".repeat(label_width + distance_width + climb_width) + "\n")
  card.add(figures("Total", total))

  notes = footnotes(planned, total)
  if notes.is_empty() { card } else { "{card}\n{notes}" }
}

fn figures(label: Str, leg: Measure) -> Text {
  meters = leg.climb.mul_div(1, 1000, :half_up) else never

  // "0 m" would read as a flat walk.
  climb = if leg.is_climb_incomplete and meters == 0 { "unknown" } else { "{meters} m" }

  var marks = List<Text>()
  if leg.gaps > 0 { marks.push(leg.gaps.with_noun("GAP", "GAPS")) }
  if leg.is_climb_incomplete { marks.push("CLIMB INCOMPLETE") }

  row = columns(label, kilometers(leg.distance), climb)
  if marks.is_empty() { "{row}\n" } else { "{row}  {marks.join(", ")}\n" }
}

fn columns(label: Str, distance: Str, climb: Str) -> Text {
  label.pad_end(label_width)
    + " {distance}".pad_start(distance_width)
    + " {climb}".pad_start(climb_width)
}

fn footnotes(planned: Itinerary, total: Measure) -> Text {
  var notes = ""
  if total.gaps > 0 { notes.add(gap_note) }
  if total.is_climb_incomplete { notes.add(incomplete_note) }
  notes
    + not_counted(planned.distance_before, "before the first stop")
    + not_counted(planned.distance_after, "after the last stop")
}

fn not_counted(distance: Millimeters, place: Str) -> Text {
  if hundredths_of_km(distance) == 0 { return "" }
  "Not counted: {kilometers(distance)} of track {place}.\n"
}

fn kilometers(distance: Millimeters) -> Text { "{decimal.text(hundredths_of_km(distance), 2)} km" }

fn hundredths_of_km(distance: Millimeters) -> Int {
  distance.mul_div(1, 10_000, :half_up) else never
}
