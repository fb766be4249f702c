# trailcard

trailcard prints a card for a hike leader, with the distance and climb from each named stop to the next. Given a start time, it also says when the group will reach each stop.

It reads a GPX 1.1 file, which has to have both of these:
- **A track,** which is the line of points that you recorded or planned. A GPX route won't do.
- **Named waypoints,** which mark the places that you want on the card.

A *stop* is where the track passes within 50 m of a named waypoint, and a *leg* is the track from one stop to the next. A waypoint that the track passes twice makes two stops. A track is made of *segments*, which are unbroken runs of points, and a *gap* is the break between two of them.

## Print a card
Build the program with `stet release -o out/trailcard`, and give it your file, or `-` to read standard input:

    $ out/trailcard examples/ridge.gpx
    examples/ridge.gpx:6:3: warning: waypoint "Fox & Hounds" is 2,952 m from the nearest track point (the tolerance is 50 m), so it's left off the card
    examples/ridge.gpx:27:3: warning: extensions are ignored
    Ridge Loop
    ==========

             Distance     Climb
      1. Car park
      |       0.95 km      36 m
      2. Footbridge
      |       1.65 km     514 m  CLIMB INCOMPLETE
      3. Summit cairn
      |       0.84 km       0 m  1 GAP
      4. Tarn
      |       1.72 km      12 m
      5. Car park (again)
    ---------------------------
    Total     5.16 km     562 m  1 GAP, CLIMB INCOMPLETE

    GAP: the recording breaks off. No distance or climb is counted across
      the break, so the real leg may be longer and climb more.
    CLIMB INCOMPLETE: some elevations are missing. The figure comes from
      the known ones alone, so the real climb may be more.

Only the card goes to standard output, so `> card.txt` saves it for printing. Warnings and errors go to standard error, with their line and column in the file.

**Add `--smooth 10` if the track was recorded by a phone or a watch.** Its elevations wobble by a few meters, and without smoothing every wobble counts as climb. The option takes whole meters from 0 to 100, and is off by default.

A waypoint that has no name, or is too far from the track, gets a warning and is left off the card. To allow more or less than 50 m, set the *tolerance* with `--tolerance METERS`.

## Print a timed card
Add `--start` to get each leg's time, and the clock time at each stop. This group leaves at 09:00, and rests for 30 minutes at stop 3:

    $ out/trailcard examples/ridge.gpx --smooth 10 --start 09:00 --rest 3=30
    examples/ridge.gpx:6:3: warning: waypoint "Fox & Hounds" is 2,952 m from the nearest track point (the tolerance is 50 m), so it's left off the card
    examples/ridge.gpx:27:3: warning: extensions are ignored
    Ridge Loop
    ==========

             Distance     Climb      Time
      1. Car park
         leave 09:00
      |       0.95 km      36 m      0h18
      2. Footbridge
         arrive 09:18
      |       1.65 km     514 m     >1h17  CLIMB INCOMPLETE
      3. Summit cairn
         arrive 10:35 or later, rest 30 min, leave 11:05 or later
      |       0.84 km       0 m     >0h13  1 GAP
      4. Tarn
         arrive 11:18 or later
      |       1.72 km      12 m      0h27
      5. Car park (again)
         arrive 11:45 or later
    -------------------------------------
    Total     5.16 km     562 m     >2h15  1 GAP, CLIMB INCOMPLETE

    GAP: the recording breaks off. No distance or climb is counted across
      the break, so the real leg may be longer and climb more.
    CLIMB INCOMPLETE: some elevations are missing. The figure comes from
      the known ones alone, so the real climb may be more.
    Climb is smoothed: changes of less than 10 m may be left out.
    Times allow 4.0 km/h, plus an hour for each 600 m of climb.
    >: the time leaves out a gap or unknown climb, so allow longer.

| Option | Meaning | Range | Default |
|-|-|-|-|
| `--start HH:MM` | This is when the group leaves the first stop. The other three need it. | 00:00 to 23:59 | |
| `--pace KMH` | This is its speed on the level. | 0.5 to 20, to one decimal place | 4 |
| `--climb-rate METERS` | This is what it climbs in an hour. | whole, 100 to 2000 | 600 |
| `--rest STOP=MINUTES` | It rests at the stop with that number, which can't be the first or the last. Give the option once for each such stop. | whole, 1 to 1440 | |

A leg with a gap or an incomplete climb may take longer than the card says. So its time and the total begin with `>`, and every clock time after it ends with `or later`.

## Where a card can mislead
- **A short side trip** that stays within twice the tolerance of a stop doesn't list that stop twice, so the card may show only the later visit. Use a smaller `--tolerance` to get both.
- **A sparse track** can miss a visit, or put stops that are well apart on one line, because waypoints are matched to its points and not to the lines between them. Add a point wherever it passes a stop, or use a larger tolerance for a missed one.
- **Drift during a halt** counts as distance and time, even with smoothing. Delete the halt's points from the file, and give it a `--rest` instead.
- **A receiver's zeros for "no fix"** count as real, and so does an elevation such as -999. Delete each such `<ele>`, or the whole point if its position is wrong.
- **Where a walk turns back,** a stop at the turn that was meant for the way back is listed as it's passed on the way in.

## What's proved, and what's only tested
**These are proved,** for any points and waypoints that were read, and any options that were accepted:
- **Stops.** Each pass that has a track point within the tolerance of a named waypoint makes one stop, at its nearest point, and there are no other stops. They're in the order of their track points, under their own names.
- **Waypoints.** If there's a track, the waypoints that are left off with a warning are exactly those with no name, or no track point within the tolerance. Any card has all the others.
- **Legs.** Each leg measures just the track from its stop to the next. A gap adds no distance or climb, and the count of gaps is exact. The total is the sum of all the legs, and keeps their marks.
- **Climb.** Whatever the missing elevations really were, no leg or total has more climb than they would have given. A climb is marked incomplete exactly when a step within a segment lacks an elevation. Without smoothing, any other climb is exact.
- **Smoothing.** It follows the rule below, and never adds climb. No stretch counts for less than the rise from its first known elevation to its last.
- **Shared lines.** A leg loses its row exactly when the rule below says so. Every other leg keeps its own figures, and the lines hold each stop once, in order.
- **Track that isn't counted.** It's measured just as a leg is. Each end that's 5 m or longer has a note, which gives its climb as described below.
- **Times.** Leg times, their total and clock times follow the rules below. A gap or an incomplete climb marks its leg's time, the total and every later clock time, and no others.
- **The card.** Each row is between the lines that name its two stops. It shows its own climb, time and marks, as does the total, and each mark has its footnote. On a timed card, each line of names is followed by its clock times and rest.
- **Exit codes.** A file that the reader refuses exits with 1, one with too few stops with 3, and a misplaced rest with 2. Anything else gives a card, once every warning has been written. If a warning or the card can't be written, the exit code isn't 0.

The proofs start from what the reader returns. Inside it, they show only that each element is read to its own end, and that a segment's points are joined to each other and to no earlier point. They don't rule out a crash, or a run that never ends. Ranges of numbers, and the indexes and sums that aren't proved safe, are checked as the program runs.

**These are only tested:**
- Reading the file is only tested. That includes finding every segment and point, which elevations are missing, and which files are refused.
- So are reading the options, opening the file that you named, and the exit code if either fails.
- So are the distance between two points, and the order of stops at one track point.
- So is the rest of the text: the title, the columns, the stops' numbers, "(again)", the kilometers, the other words of the notes, the order of rows and notes, and that nothing else is printed. That goes for the wording, order, lines and columns of warnings and errors too.

The tests include damaged files, and generated walks whose whole output is compared with a plain model's. The scripts in test/ run files of a million points. To check it all, run `stet prove --thorough` and then `stet test --thorough --scripts`.

## The fine points
### How it measures
- **Distance** is the haversine distance on a sphere of radius 6,371.0088 km, which is within about 0.6% of the real one. Slope isn't added.
- **Gaps** lie between segments, and between tracks. Both are walked in the file's order.
- **Climb** is the sum of the rises. Where elevations are missing, it's counted between the known ones on either side, within one leg and one segment, and marked incomplete. An incomplete climb that comes to 0 m is shown as `unknown`.
- **An elevation of exactly -9999 or -32768** is a missing one, in a track point or a waypoint, even if it's written as `-9999.0`. The file gets one warning, at the first.
- **Smoothing** works on each *stretch*, which is a leg's part in one segment. It counts the climb between the first known elevation, each later one that differs from the last kept by the given meters or more, and the last known one. It doesn't change the marks.
- **A leg's time** is its printed distance at the pace, plus its printed climb at the climb rate, with `unknown` as 0. That sum is rounded up to a whole minute. The total adds up those times, without rests.
- **A clock time** is the start, plus the legs and rests before it. Past midnight it reads `00:20 (day 2)`.

### Stops, and those that share a line
A *pass* of a waypoint lasts until a track point is more than twice the tolerance away. Its stop is at the nearest track point, or the first of them if they tie.

A leg that would print as `0.00 km` and `0 m` has no row, and its stops share a line, as in `1. Start / Finish`. Several such legs in a row make one line. That line counts as one stop, with one number for `--rest` and one line of clock times. The few meters that are left out count only in the total. A leg with a gap, or a climb of `unknown`, always keeps its row.

Stops at one track point are in the order that the walker comes to them, or else in the file's order. They go by the steps into and out of that point. But if the step out heads within 10 degrees of straight back, the walk *turns back*, and they go by the step in alone.

### Track that isn't counted
Track before the first stop or after the last isn't in the total or the times. If there's 5 m of it or more, a note gives its length and its climb:

    Not counted: 0.09 km of track after the last stop.
      It climbs 60 m.

That climb is measured, smoothed and rounded as a leg's is, and says `at least` if the track has a gap or an incomplete climb. Where a leg would show `unknown`, the line is `Its climb is unknown.`, and where a leg would show `0 m`, there's no second line. The note brings no other footnote.

### What's read, and what's left out
The whole file has to be well-formed XML 1.0 with namespaces, in UTF-8, ISO-8859-1 or US-ASCII. **A DOCTYPE, any other encoding (including UTF-16) and GPX 1.0 are refused.**

`gpx`, `metadata`, `wpt`, `trk`, `trkseg` and `trkpt` are checked for their attributes, and for unknown or repeated children. `lat`, `lon`, `ele` and `name` are read and checked. Children that are out of the schema's order only get a warning. Attributes in another namespace, such as `xsi:schemaLocation`, are ignored.

**Routes are ignored,** with a warning, but each route point's `lat` and `lon` are checked as a track point's are. So are the four coordinates of `bounds`, where a longitude can also be exactly 180. The bounds aren't compared with each other or with the points.

**Extensions are ignored,** with a warning. So, without one, are the contents of the other elements, such as times, links and GPS accuracy. They only have to be well-formed, so a bad date goes unnoticed.

A million points take about 1.5 s and 270 MB to read, and another second for each 40 waypoints, or for each 20 that are too far from the track.

### Exit codes
| Code | Meaning |
|-|-|
| 0 | The card was printed, perhaps with warnings. |
| 1 | The file is malformed, invalid or of an unsupported kind. |
| 2 | The command line is wrong, the file can't be read, or the card or its warnings can't be written. |
| 3 | The file is valid, but has no track or makes fewer than two stops. Stops that share a line count as one. |
| 141 | The card was sent to a pipe that nobody was reading any more. |

Only a file's first fault is reported, except that faults in the encoding, and characters that XML forbids, are looked for before any other. Within a tag, coordinates are checked in a fixed order, such as `lat` and then `lon`.

A rest at the first stop, the last or one that isn't on the card is reported after the file's warnings, with code 2. A file that gives no card anyway keeps its own code.
