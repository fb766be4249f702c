# Reviews

## 2027-01-06, at 7ed7f9e
**No bug found.**

### What was tried, on the built program
- Nearly 4,000 random walks, against a separate model in Python. They mixed gaps, missing elevations, shared lines, smoothing, paces, rests and the 180th meridian. The stops, rows, times, totals and exit codes all agreed.
- The example cut short at every byte, and 12,000 damaged copies of it, against expat. There was no crash and no card from a malformed file, and every error had a line and column. The one file that only expat refused has U+FEFF in a name, which XML's fifth edition allows.
- Odd numbers and names, three waypoints at one track point in every order, each kind of line ending, a byte-order mark and Latin-1.
- A GPX file inside another, in its extensions, in a comment and in CDATA. The same waypoint, segment and file twice.
- Wrong options, a link, a folder, a card piped back in, and full or closed outputs.
- Size: a million points with 40 waypoints took 4 s, and 100,000 points with 2,000 waypoints, nearly all too far, took 12 s. Files of 200,000 segments or 100,000 waypoints took under a second.

### For the owner to decide
Each of these follows README.md or NOTES.md, but could mislead a leader. The worst is first.

1. **A short side trip can put two stops in the wrong order, with no warning.** The track passes 3 m from "Col", climbs 40 m to "Top", 90 m away, and comes back 1 m from "Col". That's one pass of "Col", so the card reads Car park, Top, Col, End, though the group reaches the col first. `--tolerance 30` gives Col, Top, Col (again).
2. **The same rule can drop the last climb.** A walk reaches "Hut", goes 95 m on and 60 m down to "Lake", and returns. The card ends at "Lake" with a total climb of `0 m`. Its "Not counted" note gives 0.10 km, and nothing of the 60 m.
3. **A sparse track can lose a visit, with no warning.** Out by points at "A", "Mid" and "B", 500 m apart, and back to "A" in one step, gives A, Mid, B, A (again). The return passes straight through "Mid".
4. **Other "no data" numbers count as real heights.** Elevations of 1000, -999 and 1000 give `1999 m` of climb, with no mark or warning. 32767 is accepted too.
5. **Without elevations, stops 2 m apart don't share a line** if they match different track points. A loop then opens with "1. Start", a row of `0.00 km` and `unknown`, and "2. Finish", which is much what the ticket wanted gone.

The open question in NOTES.md still stands: "Ferry" and "Pier", 5 km apart across a gap, keep a row of `0.00 km`, `0 m` and `1 GAP`. That looks right, since SPEC.md says that a leg with a gap says so.
