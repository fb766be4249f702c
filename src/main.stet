// The trailcard command. The card goes to standard output, and everything else to standard error.
import cli
import io
import scan
import system { unquoted_line }
import ./card
import ./gpx
import ./itinerary

// No two places are much further apart than this.
type ToleranceMeters = Int where 0 <= it <= 20_000_000

// Validates a GPX 1.1 file, and prints the distance and climb from each named stop to the next.
data Options {
  file: cli.FileOrDash,             // the GPX file, or - for standard input
  tolerance: ToleranceMeters = 50,  // how far a waypoint may be from a track point
}

Options is cli.Cli { file as "FILE", tolerance as "-t --tolerance METERS" }

const invalid_file: u8 = 1
const io_failed: u8 = 2  // A wrong command line gets this code too.
const no_card: u8 = 3

fn main() -> u8 {
  options = cli.read<Options>("trailcard") catch e { return cli.report(e) }
  name = if options.file.path() is none { "<stdin>" } else { options.file.text() }
  file = io.reader_or_stdin(options.file.path()).read_all() catch e {
    return io.report(io_failed, "trailcard: {e}")
  }

  document = gpx.parse(file) catch e {
    print_located(name, scan.Position { line: e.line, column: e.column }, "error: {e.message}")
    return invalid_file
  }

  var warnings = copy document.warnings
  planned = itinerary.plan(document, options.tolerance * 1000, edit warnings) catch e {
    print_warnings(name, warnings)
    message = "{name}: the file is valid, but there's no card, because {e.reason}"
    return io.report(no_card, "{unquoted_line(message)}")
  }

  print_warnings(name, warnings)
  io.with_stdout(print => print(card.render(planned))) catch e {
    return io.report(io_failed, "trailcard: the card is incomplete: {e}")
  }

  0
}

fn print_warnings(file_name: Str, warnings: [gpx.Warning]) {
  for warning in warnings.sorted_by(w => (w.place_in_file.line, w.place_in_file.column)) {
    print_located(file_name, warning.place_in_file, "warning: {warning.message}")
  }
}

fn print_located(file_name: Str, place: scan.Position, message: Str) {
  Log.line(unquoted_line("{file_name}:{place.line}:{place.column}: {message}"))
}
