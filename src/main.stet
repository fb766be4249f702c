// The trailcard command. The card goes to standard output, and everything else to standard error.
import cli
import io
import scan
import system { unquoted_line }
import ./card
import ./gpx
import ./itinerary
import ./timetable
import ./waypoint_warnings { are_warnings_for }

// No two places are much further apart than this.
type ToleranceMeters = Int where 0 <= it <= 20_000_000
type SmoothingMeters = Int where 0 <= it <= 100

// Validates a GPX 1.1 file, and prints the distance and climb from each named stop to the next.
data Options {
  file: cli.FileOrDash,              // the GPX file, or - for standard input
  tolerance: ToleranceMeters = 50,   // how far a waypoint may be from a track point
  smooth: SmoothingMeters = 0,       // ignore smaller changes of height; try 10 for a recording
  start: timetable.TimeOfDay?,       // when the group leaves the first stop, for a timed card
  pace: timetable.Pace?,             // its speed on the level (0.5 to 20) (4 by default)
  climb_rate: timetable.ClimbRate?,  // what it climbs in an hour, which is 600 by default
  rests: List<timetable.Rest>,       // rest for 1 to 1440 minutes at the stop with that number
}
  where start is not none or pace is none, "--pace needs --start",
    start is not none or climb_rate is none, "--climb-rate needs --start",
    start is not none or rests.is_empty(), "--rest needs --start",
    timetable.are_at_different_stops(rests), "--rest is given twice for one stop"

Options is cli.Cli {
  file as "FILE",
  tolerance as "-t --tolerance METERS",
  smooth as "--smooth METERS",
  start as "--start HH:MM",
  pace as "--pace KMH",
  climb_rate as "--climb-rate METERS",
  rests as "--rest STOP=MINUTES"
}

// Returns none if the card isn't timed.
fn Options.times_for(self, planned: itinerary.Itinerary) -> timetable.Timetable? {
  claim fails
    == (@start is not none and any rest in @rests { not (1 < rest.stop < planned.lines().size) })
  claim if succeeds {
    match (@start, result) {
      (some(start), some(times)) =>
        timetable.is_timetable_for(times, planned.rows(), start, @speed(), @rests)
      (none, none) => true
      else => false
    }
  }

  timetable.plan(planned.rows(), try @start, @speed(), @rests)
}

fn Options.speed(self) -> timetable.Speed {
  claim result.pace.tenths == (@pace?.tenths else 40)
  claim result.climb_rate == (@climb_rate else 600)

  timetable.Speed {
    pace: @pace else timetable.usual_speed.pace,
    climb_rate: @climb_rate else timetable.usual_speed.climb_rate,
  }
}

const invalid_file: u8 = 1
const io_failed: u8 = 2
const wrong_option: u8 = 2  // As cli.report returns.
const no_card: u8 = 3

fn main() -> u8 {
  // The card is made from the file that was read, with the tolerance and smoothing asked for.
  claim before gpx.parse(file) { io.Reader.read_all returned file }
  claim before itinerary.plan(document, tolerance, smoothing, _) {
    (any gpx.parse(_) returned parsed { identical(parsed, document) })
      and any cli.read<Options>(_, _, _, _, _) returned options {
        tolerance == options.tolerance * 1000 and smoothing == options.smooth * 1000
      }
  }

  claim before print_card(planned, _) { itinerary.plan returned planned }
  claim before print_card(planned, times) { Options.times_for(_, planned) returned times }
  claim before Options.times_for(asked, _) {
    any cli.read<Options>(_, _, _, _, _) returned options { identical(options, asked) }
  }

  claim never uses Stdout except [print_card, cli.read, cli.report]

  // Each step that succeeds leads to the next.
  claim cli.read called
  claim after cli.read<Options>(_, _, _, _, _) returned _ { io.reader_or_stdin called }
  claim after io.reader_or_stdin(_) returned _ { io.Reader.read_all called }
  claim after io.Reader.read_all(_, _) returned _ { gpx.parse called }
  claim after gpx.parse(_) returned _ { itinerary.plan called }
  claim after itinerary.plan(_, _, _, _) returned _ {
    print_card called
      or (print_warnings failed _ and result == io_failed)
      or (Options.times_for failed _ and result == wrong_option)
  }

  claim after print_card(_, _) returned _ { result == 0 }

  // If there's a track, every waypoint that's left off is reported, even if there's then no card.
  // There's only a card once those reports have been written.
  claim after gpx.parse(_) returned _ { print_warnings called }
  claim before print_card(_, _) { print_warnings returned _ }
  claim before print_warnings(_, warnings) {
    any cli.read<Options>(_, _, _, _, _) returned options {
      any gpx.parse(_) returned document {
        are_all_warnings(warnings, document, options.tolerance * 1000)
      }
    }
  }

  claim before Options.times_for(_, _) { print_warnings returned _ }
  claim after Options.times_for(_, _) failed _ { result == wrong_option }
  claim after print_card(_, _) failed _ { result == io_failed }
  claim after itinerary.plan(_, _, _, _) failed _ { result == no_card }
  claim after gpx.parse(_) failed scan.ParseError { line, column, .. } {
    result == invalid_file and print_located(place: scan.Position { line, column }) called
  }

  options = cli.read<Options>("trailcard") catch e { return cli.report(e) }
  name = if options.file.path() is none { "<stdin>" } else { options.file.text() }
  file = io.reader_or_stdin(options.file.path()).read_all() catch e {
    return io.report(io_failed, "trailcard: {e}")
  }

  document = gpx.parse(file) catch e {
    place = scan.Position { line: e.line, column: e.column }
    print_located(name, place, "error: {e.message}") catch _ {}  // The exit code still tells.
    return invalid_file
  }

  var warnings = copy document.warnings
  (tolerance, smoothing) = (options.tolerance * 1000, options.smooth * 1000)
  planned = itinerary.plan(document, tolerance, smoothing, edit warnings) catch e {
    print_warnings(name, warnings) catch _ {}  // There's no card to mislead anyone.
    message = "{name}: the file is valid, but there's no card, because {e.reason}"
    return io.report(no_card, "{unquoted_line(message)}")
  }

  // Without its warnings, a card that lacks a stop would look complete.
  print_warnings(name, warnings) catch _ { return io_failed }
  times = options.times_for(planned) catch e {
    message = "--rest {e.rest} can't be used, because stop {e.rest.stop} {e.reason.description}"
    return io.report(wrong_option, "trailcard: {unquoted_line(message)}")
  }

  print_card(planned, times) catch e {
    return io.report(io_failed, "trailcard: the card is incomplete: {e}")
  }

  0
}

fn print_card(planned: itinerary.Itinerary, times: timetable.Timetable?) {
  claim if succeeds { io.printed() == card.render(planned, times).bytes }

  io.with_stdout(print => print(card.render(planned, times)))
}

// The reader's warnings come first, and then one for each waypoint that's left off.
spec fn are_all_warnings(warnings: [gpx.Warning], document: gpx.Document, tolerance: Int) -> Bool {
  document.warnings.is_prefix_of(warnings)
    and (document.points.is_empty()
      or are_warnings_for(warnings[document.warnings.size..], document, tolerance))
}

fn print_warnings(file_name: Str, warnings: [gpx.Warning]) {
  claim if succeeds {
    every warning in warnings {
      print_located(file_name, warning.place_in_file, "warning: {warning.message}") returned _
    }
  } else {
    print_located failed _
  }

  for warning in warnings.sorted_by(w => (w.place_in_file.line, w.place_in_file.column)) {
    print_located(file_name, warning.place_in_file, "warning: {warning.message}")
  }
}

type StderrFailed {}

fn print_located(file_name: Str, place: scan.Position, message: Str) {
  claim if succeeds { Stderr.write returned :done } else { Stderr.write returned :failed(_) }

  line = unquoted_line("{file_name}:{place.line}:{place.column}: {message}")
  if Stderr.write("{line}\n") is not :done { fail StderrFailed {} }
}
