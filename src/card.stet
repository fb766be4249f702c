// Lays out the trail card as plain text.
import decimal
import printf
import unicode
import ./geo { Millimeters, hundredths_of_km, whole_meters }
import ./itinerary { Itinerary, Visit }
import ./timetable { Time, TimeOfDay, Timetable, minutes_per_day }
import ./trail { Measure }

const label_width = 5
const distance_width = 12
const climb_width = 10
const time_width = 10

const gap_note = """
  GAP: the recording breaks off. No distance or climb is counted across
    the break, so the real leg may be longer and climb more.

  """

const incomplete_note = """
  CLIMB INCOMPLETE: some elevations are missing. The figure comes from
    the known ones alone, so the real climb may be more.

  """

const longer_note = ">: the time leaves out a gap or unknown climb, so allow longer.\n"

// The card is timed if there's a timetable.
pub fn render(planned: Itinerary, times: Timetable? = none) -> Text {
  require times is not some(timed) or timed.rows.size == planned.rows().size

  // Each row is on the card, between the lines that name its own two stops.
  claim every i, leg in planned.rows() {
    result.contains(
      stop_entry(planned.lines()[i], times, i)
        + figures("  |", leg, times?.rows[i])
        + stop_entry(planned.lines()[i + 1], times, i + 1)
    )
  }

  // The total is of all the legs, including those that have no row.
  claim result.contains(figures("Total", trail.total(planned.legs), times?.total()))
  claim if planned.legs.any(leg => leg.gaps > 0) { result.contains(gap_note) }
  claim if planned.legs.any(leg => leg.is_climb_incomplete) { result.contains(incomplete_note) }
  claim result.contains(not_counted(planned.track_before, "before the first stop"))
  claim result.contains(not_counted(planned.track_after, "after the last stop"))
  claim result.contains(smoothing_note(planned.smoothing))
  claim if has_marked_time(times) { result.contains(longer_note) }

  title = printf.replace_control_chars(planned.title else "Trail card")
  var card = "{title}\n{"=".repeat(unicode.display_width(title))}\n\n"
  heading = columns("", "Distance", "Climb") + if times is none { "" } else { time_column("Time") }
  card.add(heading + "\n")

  (lines, rows) = (planned.lines(), planned.rows())
  card.add(stop_entry(lines[0], times, 0))
  for index, leg in rows {
    invariant card.ends_with(stop_entry(lines[index], times, index))
    invariant every i in 0..index {
      card.contains(
        stop_entry(lines[i], times, i)
          + figures("  |", rows[i], times?.rows[i])
          + stop_entry(lines[i + 1], times, i + 1)
      )
    }

    card.add(figures("  |", leg, times?.rows[index]))
    card.add(stop_entry(lines[index + 1], times, index + 1))
  }

  total = trail.total(planned.legs)
  card.add("-".repeat(heading.size) + "\n")
  card.add(figures("Total", total, times?.total()))

  notes = footnotes(planned, total, times)
  if notes.is_empty() { card } else { "{card}\n{notes}" }
}

// A line of names, and its clock times if the card is timed. The visits are those that share the
// line, and `index` is its place in `Itinerary.lines()`.
fn stop_entry(visits: [Visit], times: Timetable?, index: Size) -> Text {
  claim result.starts_with(names_line(visits, index))
  claim if times is some(timed) { result.ends_with(clock_line(timed, index)) }

  names_line(visits, index) + if times is some(timed) { clock_line(timed, index) } else { "" }
}

// The names have a line to themselves, so that a long one can't push the figures off the page.
fn names_line(visits: [Visit], index: Size) -> Text {
  claim every visit in visits { result.contains(printf.replace_control_chars(visit.name)) }
  claim result.bytes.ends_with(". " + visits.map(visit => stop_name(visit)).join(" / ") + "\n")

  "{"{index + 1}".pad_start(3)}. {visits.map(visit => stop_name(visit)).join(" / ")}\n"
}

fn stop_name(visit: Visit) -> Text {
  claim result.starts_with(printf.replace_control_chars(visit.name))

  printf.replace_control_chars(visit.name) + if visit.is_repeat { " (again)" } else { "" }
}

spec fn clock_text(minutes: Int, may_be_later: Bool) -> [u8] {
  zero_padded(minutes / 60 % 24, 2)
    + ":"
    + zero_padded(minutes % 60, 2)
    + (if minutes >= 1440 { " (day " + signed_decimal(minutes / 1440 + 1) + ")" } else { "" })
    + (if may_be_later { " or later" } else { "" })
}

// The time to leave is the arrival plus the rest, and has the arrival's mark.
spec fn halt_text(halt: timetable.Halt, is_first: Bool) -> [u8] {
  arrive = "arrive " + clock_text(halt.arrival.minutes, halt.arrival.may_be_more)
  leave = "leave " + clock_text(halt.arrival.minutes + halt.rest, halt.arrival.may_be_more)
  if is_first { return leave }
  if halt.rest == 0 {
    arrive
  } else {
    arrive + ", rest " + signed_decimal(halt.rest) + " min, " + leave
  }
}

fn clock_line(times: Timetable, index: Size) -> Text {
  claim result.bytes == "     " + halt_text(times.halts[index], index == 0) + "\n"

  halt = times.halts[index]
  if index == 0 { return "     leave {clock(halt.departure())}\n" }
  if halt.rest == 0 { return "     arrive {clock(halt.arrival)}\n" }
  "     arrive {clock(halt.arrival)}, rest {halt.rest} min, leave {clock(halt.departure())}\n"
}

fn clock(time: Time) -> Text {
  claim result.bytes == clock_text(time.minutes, time.may_be_more)

  day = time.minutes / minutes_per_day + 1
  var text = TimeOfDay { minutes: time.minutes % minutes_per_day }.text()
  if day > 1 { text.add(" (day {day})") }
  if time.may_be_more { text.add(" or later") }
  text
}

fn duration(time: Time) -> Text {
  "{if time.may_be_more { ">" } else { "" }}{time.minutes / 60}h{(time.minutes % 60).zero_pad(2)}"
}

// The climb is to the nearest meter, and a climb that may be short never reads as flat.
spec fn climb_text(leg: Measure) -> [u8] {
  if leg.is_climb_incomplete and leg.climb < 500 { return "unknown" }
  signed_decimal((leg.climb + 500) / 1000) + " m"
}

spec fn marks_text(leg: Measure) -> [u8] {
  gaps = if leg.gaps == 1 {
    decimal_with_commas(1) + " GAP"
  } else {
    decimal_with_commas(leg.gaps) + " GAPS"
  }

  match (leg.gaps > 0, leg.is_climb_incomplete) {
    (false, false) => ""
    (false, true) => "  CLIMB INCOMPLETE"
    (true, false) => "  " + gaps
    (true, true) => "  " + gaps + ", CLIMB INCOMPLETE"
  }
}

fn figures(label: Str, leg: Measure, time: Time? = none) -> Text {
  claim result.contains(kilometers(leg.distance))
  claim result.bytes.ends_with(
    " " + climb_text(leg) + time_cell(time).bytes + marks_text(leg) + "\n"
  )

  climb = if printed_climb(leg) is some(meters) { "{meters} m" } else { "unknown" }

  var marks = List<Text>()
  if leg.gaps > 0 { marks.push(leg.gaps.with_noun("GAP", "GAPS")) }
  if leg.is_climb_incomplete { marks.push("CLIMB INCOMPLETE") }

  row = columns(label, kilometers(leg.distance), climb) + time_cell(time)
  if marks.is_empty() { "{row}\n" } else { "{row}  {marks.join(", ")}\n" }
}

// Returns whole meters, or none if the climb is unknown. That's an incomplete one that comes to
// "0 m", which would read as a flat walk.
fn printed_climb(measured: Measure) -> Int? {
  meters = whole_meters(measured.climb)
  if measured.is_climb_incomplete and meters == 0 { none } else { meters }
}

fn columns(label: Str, distance: Str, climb: Str) -> Text {
  label.pad_end(label_width)
    + " {distance}".pad_start(distance_width)
    + " {climb}".pad_start(climb_width)
}

spec fn duration_text(time: Time) -> [u8] {
  figure = signed_decimal(time.minutes / 60) + "h" + zero_padded(time.minutes % 60, 2)
  if time.may_be_more { ">" + figure } else { figure }
}

fn time_cell(time: Time?) -> Text {
  claim if time is some(taken) {
    result.bytes.ends_with(" " + duration_text(taken))
  } else {
    result == ""
  }

  if time is some(taken) { time_column(duration(taken)) } else { "" }
}

fn time_column(text: Str) -> Text { " {text}".pad_start(time_width) }

fn footnotes(planned: Itinerary, total: Measure, times: Timetable?) -> Text {
  claim if total.gaps > 0 { result.contains(gap_note) }
  claim if total.is_climb_incomplete { result.contains(incomplete_note) }
  claim result.contains(not_counted(planned.track_before, "before the first stop"))
  claim result.contains(not_counted(planned.track_after, "after the last stop"))
  claim result.contains(smoothing_note(planned.smoothing))
  claim if has_marked_time(times) { result.contains(longer_note) }

  var notes = ""
  if total.gaps > 0 { notes.add(gap_note) }
  if total.is_climb_incomplete { notes.add(incomplete_note) }

  // Without this step, the prover needs a long search to find the note in the middle of the result.
  prove if total.is_climb_incomplete { notes.contains(incomplete_note) }
  notes
    + not_counted(planned.track_before, "before the first stop")
    + not_counted(planned.track_after, "after the last stop")
    + smoothing_note(planned.smoothing)
    + time_notes(times)
}

fn smoothing_note(smoothing: Millimeters) -> Text {
  claim result.is_empty() == (smoothing == 0)

  if smoothing == 0 { return "" }
  "Climb is smoothed: changes of less than {smoothing / 1000} m may be left out.\n"
}

spec fn has_marked_time(times: Timetable?) -> Bool {
  times is some(timed) and any row in timed.rows { row.may_be_more }
}

fn time_notes(times: Timetable?) -> Text {
  claim if has_marked_time(times) { result.ends_with(longer_note) }

  timed = times else return ""
  (pace, rate) = (timed.speed.pace, timed.speed.climb_rate)
  "Times allow {pace} km/h, plus an hour for each {rate} m of climb.\n"
    + if timed.total().may_be_more { longer_note } else { "" }
}

// A note gives whatever climb a row for its track would, unless that's "0 m".
spec fn climb_line_text(track: Measure) -> [u8] {
  if track.climb < 500 {
    return if track.is_climb_incomplete { "  Its climb is unknown.\n" } else { "" }
  }

  if track.gaps == 0 and not track.is_climb_incomplete {
    "  It climbs " + climb_text(track) + ".\n"
  } else {
    "  It climbs at least " + climb_text(track) + ".\n"
  }
}

fn not_counted(track: Measure, place: Str) -> Text {
  claim result.is_empty() == (track.distance < 5000)
  claim result.is_empty() or result.bytes.ends_with(place.bytes + ".\n" + climb_line_text(track))

  if hundredths_of_km(track.distance) == 0 { return "" }
  "Not counted: {kilometers(track.distance)} of track {place}.\n{climb_line(track)}"
}

fn climb_line(track: Measure) -> Text {
  meters = printed_climb(track) else return "  Its climb is unknown.\n"
  if meters == 0 { return "" }
  "  It climbs {if track.may_be_more() { "at least " } else { "" }}{meters} m.\n"
}

fn kilometers(distance: Millimeters) -> Text { "{decimal.text(hundredths_of_km(distance), 2)} km" }
