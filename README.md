# trailcard

Validates a GPX 1.1 file, and prints a card of the distance and climb from each named stop to the next. Given a start time, it also says when you'll reach each one.

Build it with `stet release -o out/trailcard`, and then:

    $ out/trailcard examples/ridge.gpx
    examples/ridge.gpx:6:3: warning: waypoint "Fox & Hounds" is 2,952 m from the nearest track point (the tolerance is 50 m), so it's left off the card
    examples/ridge.gpx:27:3: warning: extensions are ignored
    Ridge Loop
    ==========

             Distance     Climb
      1. Car park
      |       0.95 km      36 m
      2. Footbridge
      |       1.65 km     514 m  CLIMB INCOMPLETE
      3. Summit cairn
      |       0.84 km       0 m  1 GAP
      4. Tarn
      |       1.72 km      12 m
      5. Car park (again)
    ---------------------------
    Total     5.16 km     562 m  1 GAP, CLIMB INCOMPLETE

    GAP: the recording breaks off. No distance or climb is counted across
      the break, so the real leg may be longer and climb more.
    CLIMB INCOMPLETE: some elevations are missing. The figure comes from
      the known ones alone, so the real climb may be more.

Only the card goes to standard output. Warnings and errors go to standard error, with their line and column. `-` reads standard input, and `--tolerance METERS` sets how far a waypoint may be from a track point.

| Exit code | Meaning |
|-|-|
| 0 | The card was printed, perhaps with warnings. |
| 1 | The file is malformed, invalid or of an unsupported kind. One fault is reported: the first, except that faults in the encoding, and characters that XML forbids, are looked for before any other. Within a tag, coordinates are checked in a fixed order, such as `lat` and then `lon`. |
| 2 | The command line is wrong, the file can't be read, or the card or its warnings can't be written. |
| 3 | The file is valid, but has no track or makes fewer than two stops. Stops that share a line count as one. |
| 141 | The card was sent to a pipe that nobody was reading any more. |

## Stops at the same spot
A leg that would print as `0.00 km` and `0 m` has no row, and its two stops share a line:

             Distance     Climb
      1. Start / Finish
      |       1.11 km     150 m
      2. Summit
      |       1.11 km       0 m
      3. Start (again) / Finish (again)

Each leg is judged by its own printed figures, and several in a row make one line. That line counts as one stop: it has one number, which `--rest` goes by, and one line of clock times. The few meters that are left out still count in the total, and in no other row.

**A leg with a gap, or a climb of `unknown`, always keeps its row,** so that its mark is seen, even if it's the only leg.

Stops at one track point are in the order that the walker comes to them, or else in the file's order. A walk *turns back* at a point if its step out heads within 10 degrees of straight back along its step in. There the stops go by the step in alone, **so a stop that was meant for the way back is listed as it's passed on the way in.**

## Track that isn't counted
Track before the first stop or after the last is in no leg, and not in the total or the times. If there's 5 m of it or more, a note gives its length and its climb:

    Not counted: 0.09 km of track after the last stop.
      It climbs 60 m.

That climb is measured, smoothed and rounded as a leg's is. If the track has a gap or an incomplete climb, the line is `It climbs at least 60 m.` Where a leg would show `unknown`, it's `Its climb is unknown.`, and where a leg would show `0 m`, there's no second line. These words bring no other footnote.

## A timed card
`--start HH:MM` adds each leg's time, and when the group is at each stop:

    $ out/trailcard examples/ridge.gpx --smooth 10 --start 09:00 --rest 3=30
    ...
             Distance     Climb      Time
      1. Car park
         leave 09:00
      |       0.95 km      36 m      0h18
      2. Footbridge
         arrive 09:18
      |       1.65 km     514 m     >1h17  CLIMB INCOMPLETE
      3. Summit cairn
         arrive 10:35 or later, rest 30 min, leave 11:05 or later
      |       0.84 km       0 m     >0h13  1 GAP
      4. Tarn
         arrive 11:18 or later
      |       1.72 km      12 m      0h27
      5. Car park (again)
         arrive 11:45 or later
    -------------------------------------
    Total     5.16 km     562 m     >2h15  1 GAP, CLIMB INCOMPLETE
    ...
    Climb is smoothed: changes of less than 10 m may be left out.
    Times allow 4.0 km/h, plus an hour for each 600 m of climb.
    >: the time leaves out a gap or unknown climb, so allow longer.

| Option | Meaning | Range | Default |
|-|-|-|-|
| `--start HH:MM` | When the group leaves the first stop. The other three need it. | 00:00 to 23:59 | |
| `--pace KMH` | Its speed on the level. | 0.5 to 20, to one decimal place | 4 |
| `--climb-rate METERS` | What it climbs in an hour. | whole, 100 to 2000 | 600 |
| `--rest STOP=MINUTES` | A rest at the stop with that number on the card. Give it once for each stop that has one, which can't be the first or the last. | whole, 1 to 1440 | |

- **A leg's time** is its distance at the pace, plus its climb at the climb rate. It uses the figures as they're printed, with `unknown` as 0, and the sum is rounded up to a whole minute. The total is the sum of those times, without rests.
- **A clock time** is the start, plus the legs and rests before it. Past midnight it reads `00:20 (day 2)`.
- **A leg with a gap or an incomplete climb may take longer.** Its time and the total begin with `>`, and every clock time after it ends with `or later`.

A rest at the first stop, the last or one that isn't on the card is reported after the file's warnings, with exit code 2. A file that gives no card anyway keeps its own code.

## How it measures
- **Distance** is the haversine distance on a sphere of radius 6,371.0088 km, which is within about 0.6% of the distance on the real Earth. Slope isn't added.
- **Climb** is the sum of all the rises. Noisy elevations overstate it, unless it's smoothed. Where elevations are missing, it's counted between the known ones on either side, within one leg and one segment, and marked incomplete. An incomplete climb that comes to 0 m is shown as `unknown`.
- **Smoothing** is off unless you give `--smooth METERS` (whole, 0 to 100). **Use `--smooth 10` for a recording** from a phone or a watch. In each stretch of a leg (its part in one segment), the climb is then counted between the first known elevation, each later one that differs from the last kept by that much or more, and the last known one. A footnote says so, and the marks don't change.
- **"No data."** An elevation of exactly -9999 or -32768, in a track point or a waypoint, is a missing one, however the decimal is written (`-9999.0` too). The file gets one warning, at the first. Only these two numbers are known: any other, such as -999, is taken as a real height, or refused if it's impossible.
- **Gaps** lie between segments, and between tracks. Both are walked in the file's order.
- **A stop** is the nearest track point, each time that the track comes within the tolerance (50 m by default) of a named waypoint. The track has to go more than twice that far away before it can make another stop there. Waypoints are matched to points, and not to the lines between them, so a sparse track may need a larger tolerance.

Every waypoint is compared with every point. A million points take about 1.5 s and 270 MB to read, and another second for each 40 waypoints, or for each 20 that are too far from the track.

## Where a card can mislead
- **A short side trip** that stays within twice the tolerance of a stop doesn't list that stop twice, so the card may show only the later visit: use a smaller `--tolerance` to get both.
- **A sparse track** can miss a visit, or put stops that are well apart on one line, so record it with more points, or add one wherever it passes a stop.
- **Drift during a halt** counts as distance and time, even with smoothing, so delete the halt's points from the file, and give it a `--rest` instead.
- **A receiver's zeros for "no fix",** in an elevation or a position, count as real, so delete each such `<ele>` from the file, or the whole point if it's the position.

## What's read, and what's left out
The whole file has to be well-formed XML 1.0 with namespaces, in UTF-8, ISO-8859-1 or US-ASCII. **A DOCTYPE, any other encoding (including UTF-16) and GPX 1.0 are refused.**

`gpx`, `metadata`, `wpt`, `trk`, `trkseg` and `trkpt` are checked for their attributes, and for unknown or repeated children. `lat`, `lon`, `ele` and `name` are read and checked. Children that are out of the schema's order only get a warning. Attributes in another namespace, such as `xsi:schemaLocation`, are ignored.

**In routes and `bounds`, only the coordinates are checked,** as a track point's are: `lat` and `lon` of each route point, and `minlat`, `minlon`, `maxlat` and `maxlon`. In the bounds alone, a longitude can be exactly 180. The bounds aren't compared with each other or with the points. A route adds nothing to the card, and gets a warning that routes are ignored.

**Extensions are ignored,** with a warning. So, without one, are the contents of the other elements, such as times, links and GPS accuracy. None of these is checked beyond being well-formed, so a bad date goes unnoticed.

## What's proved, and what's tested
**Proved,** for any points and waypoints that were read, and any options that were accepted:
- **Gaps.** A leg's distance and climb come only from within its segments, and a gap adds nothing to either. Its count of gaps is exact.
- **Climb.** Whatever the missing elevations really were, no leg or total has more climb than they would have given. Without smoothing, a climb that isn't marked incomplete is exact. A climb is marked incomplete exactly when one of its steps within a segment lacks an elevation.
- **Smoothing.** A leg's climb follows the rule under "How it measures". It's never more than the climb without smoothing, and no stretch counts for less than the rise from its first known elevation to its last.
- **Stops.** A pass of a named waypoint lasts until a track point is more than twice the tolerance away. Each pass that has a track point within the tolerance makes one stop, at its nearest point (the first, in a tie), and there are no other stops. Stops are in the order of their track points, and each has its own waypoint's name.
- **Waypoints.** If there's a card, every waypoint is on it or gets a warning. If there's a track, the waypoints that are left off with a warning are exactly those with no name, or no track point within the tolerance.
- **Legs and the total.** Each leg measures the track from its stop to the next. The total is the sum of the legs, with or without a row, and keeps their marks. Its distance and gaps are those of the track from the first stop to the last.
- **Track that isn't counted.** The track before the first stop and after the last is measured just as a leg is, so what's said above of gaps, climb and smoothing holds for it too. Each end that's 5 m long or more has its note on the card. The note ends with that climb, to the nearest meter, with `at least` just if there's a gap or an incomplete climb. Under half a meter, it says that an incomplete climb is unknown, and nothing of any other.
- **Shared lines.** A leg loses its row exactly when it's under 5 m long, climbs under half a meter, and has no gap or incomplete climb. Every other leg is a row with its own figures, from the last stop of one line to the first of the next. Together, the lines hold each stop once, in the same order.
- **Times.** These go by the lines, and the legs that have a row. A leg's time is the fewest whole minutes that are enough for its distance, to the nearest 10 m, and its climb, to the nearest meter. The total is the sum of those. Each clock time is the start plus the leg times and rests before it. A gap or an incomplete climb marks its leg's time, the total and every later clock time. No other time is marked.
- **The card.** Each row is between the lines with its two stops' names, and the total has a row too. A line has all its stops' names, in order, joined by ` / `. A row ends with its climb, to the nearest meter or `unknown`, its time if the card is timed, and exactly its own marks. Each mark's footnote is there, and that includes `>`. On a timed card, the line after each stop's name gives that stop's times and rest, with the day past midnight and `or later` if they're marked.
- **Exit codes.** A file that the reader refuses gives no card, and exits with 1. One whose stops come to fewer than two lines exits with 3. Any other gives a card, unless a rest is at the first line, the last or one that isn't on the card, which exits with 2 after the warnings.
- **Failed output.** The card is only printed once every warning has been written. If a warning can't be written, or the card can't be printed whole, the exit code isn't 0.

**Where the proofs stop:**
- They start from what the reader returns. Just two things are proved inside the reader: it reads each element up to its own end and no further, and it joins the points of a `trkseg` to each other and to no earlier point.
- They show that distances are added up rightly. The distance between two points, and the kilometers as they're printed, are only tested.
- They show that a warning or an error is written, but not what it says, or that it prints the right line and column.
- They show that each row is on the card with its two stops, but not that the rows are printed in order, or that nothing else is printed.
- They don't rule out a crash, or a run that never ends.

**Only tested:**
- Reading the file: its XML, names and numbers, that every segment and point is found, which elevations are missing, which files are refused (including those with an impossible coordinate), and the lines and columns. The tests include generated files with a known fault, and damaged ones.
- Reading the options: their forms and ranges, which of them need `--start`, two rests at one stop, and that an error names the option.
- That the file that's read is the one that you named, and the exit code if it can't be read or the command line is wrong.
- The distance formula, which is compared with another one.
- Which of two waypoints at the same track point the walker comes to first, and whether a walk turns back there. The tests include generated turns anywhere on the Earth and at any heading, with steps from 1 cm to 10 km.
- The rest of the text: the title, the columns, the rows' order, the stops' numbers, "(again)", the kilometers, the first line of a "Not counted" note, that such a note brings no other footnote, the footnotes that give the smoothing and the speeds, the footnotes' order, and the wording and order of warnings and errors.
- All of it together. On generated walks, the whole output and the exit code are compared with a plain model's. The walks lie at the equator, in the Alps, across the 180th meridian, at the pole and among stops a few meters apart, with tolerances from 0 to 250 m, and "no data" elevations in many spellings. They're run with and without smoothing, times and rests. Scripts also run a million-point track, a timed card of 200,000 legs, a line of a million stops, and files with very long names, which have to be read in a few seconds.

**Checked at run time:** the ranges of coordinates and elevations, as they're read. So are the indexes and sums that aren't proved safe, and the program stops if one of those fails.
