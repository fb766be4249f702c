# Reviews

## 2027-01-06, at 7ed7f9e
**No bug found.**

### What was tried, on the built program
- Nearly 4,000 random walks, against a separate model in Python. They mixed gaps, missing elevations, shared lines, smoothing, paces, rests and the 180th meridian. The stops, rows, times, totals and exit codes all agreed.
- The example cut short at every byte, and 12,000 damaged copies of it, against expat. There was no crash and no card from a malformed file, and every error had a line and column. The one file that only expat refused has U+FEFF in a name, which XML's fifth edition allows.
- Odd numbers and names, three waypoints at one track point in every order, each kind of line ending, a byte-order mark and Latin-1.
- A GPX file inside another, in its extensions, in a comment and in CDATA. The same waypoint, segment and file twice.
- Wrong options, a link, a folder, a card piped back in, and full or closed outputs.
- Size: a million points with 40 waypoints took 4 s, and 100,000 points with 2,000 waypoints, nearly all too far, took 12 s. Files of 200,000 segments or 100,000 waypoints took under a second.

### For the owner to decide
Each of these follows README.md or NOTES.md, but could mislead a leader. The worst is first.

1. **A short side trip can put two stops in the wrong order, with no warning.** The track passes 3 m from "Col", climbs 40 m to "Top", 90 m away, and comes back 1 m from "Col". That's one pass of "Col", so the card reads Car park, Top, Col, End, though the group reaches the col first. `--tolerance 30` gives Col, Top, Col (again).
2. **The same rule can drop the last climb.** A walk reaches "Hut", goes 95 m on and 60 m down to "Lake", and returns. The card ends at "Lake" with a total climb of `0 m`. Its "Not counted" note gives 0.10 km, and nothing of the 60 m.
3. **A sparse track can lose a visit, with no warning.** Out by points at "A", "Mid" and "B", 500 m apart, and back to "A" in one step, gives A, Mid, B, A (again). The return passes straight through "Mid".
4. **Other "no data" numbers count as real heights.** Elevations of 1000, -999 and 1000 give `1999 m` of climb, with no mark or warning. 32767 is accepted too.
5. **Without elevations, stops 2 m apart don't share a line** if they match different track points. A loop then opens with "1. Start", a row of `0.00 km` and `unknown`, and "2. Finish", which is much what the ticket wanted gone.

The open question in NOTES.md still stands: "Ferry" and "Pier", 5 km apart across a gap, keep a row of `0.00 km`, `0 m` and `1 GAP`. That looks right, since SPEC.md says that a leg with a gap says so.

## 2027-01-06, at 2586425
**One bug found.** It's a small one: it changes the order of the names on a line, and no figure or time.

### Bug: where a walk turns back, two stops at one track point can be in the wrong order
With no options:

    <gpx version="1.1" creator="x" xmlns="http://www.topografix.com/GPX/1/1">
      <wpt lat="46" lon="7"><name>Car park</name></wpt>
      <wpt lat="46.006" lon="7"><name>Cairn</name></wpt>
      <wpt lat="46.0061" lon="7.00005"><name>Trig point</name></wpt>
      <trk><trkseg>
        <trkpt lat="46" lon="7"><ele>1000</ele></trkpt>
        <trkpt lat="46.006" lon="7"><ele>1150</ele></trkpt>
        <trkpt lat="46" lon="7"><ele>1000</ele></trkpt>
      </trkseg></trk>
    </gpx>

- **The right answer** is `2. Cairn / Trig point`. NOTES.md says that waypoints at one track point are in the order that the walker comes to them, or else in the file's order. Both put "Cairn" first: it's on the track, and "Trig point" is 12 m beyond where the walk turns back.
- **The program prints** `2. Trig point / Cairn`, with no warning, whichever of the two is first in the file.
- With `46.005` for each `46.006`, the same layout comes out right. Of 400 random walks that return by the same points, as a planned route does, 208 had these two names reversed.
- It also happens to a stop on the way up. With "Cairn" at `46.0056`, on the path 44 m before the turn, it still comes second. At `46.0057` it comes first.

### What else was tried, on the built program, with no fault
- The exact line and column of every warning and error in 1,000 generated files, with tabs, accents, emoji, byte-order marks and each line ending.
- The example with a prefix on every element, with references in its coordinates, and with its elevations split by comments and CDATA. Each gave the same card.
- Gaps within a pass and after the last stop, segments of one point, and a stop with no elevation on a timed card.
- Names that look like the card's own text, joiners and direction marks, Unicode spaces and digits in numbers, and 25 odd command lines.
- Slow and non-blocking pipes in and out, and file names with a line break, a leading dash or bytes that aren't UTF-8.
- Size: numbers of a million digits, a million nested elements, 20,000 rests and 200,000 legs between antipodes each took under a second. 200 waypoints around 500,000 identical points took 6 s.

### For the owner to decide
These follow README.md or NOTES.md, but could mislead a leader. The worst is first.

1. **A halt in a recording counts as walking, even with `--smooth 10`,** which smooths only the climb. A simulated half hour at "Lunch", with a fix each second drifting a few meters, took a walk from 2.22 km and 0h34 to 3.11 km and 0h48. README.md warns of noise only in elevations.
2. **A receiver's "no fix" zeros count as real, with no mark or warning.** Elevations of 0, 1500 and 1500 give `1500 m` of climb, and 3h04 for a level 2.22 km. One point at `lat="0" lon="0"` makes that leg 10323.54 km.
3. **Stops that aren't at the same spot can share a line.** "Bridge" and "Gate", 89 m apart along a sparse track, match one point and print as `Bridge / Gate`. So do the top and foot of a 60 m drop that's 3 m long, since a descent has no climb.
