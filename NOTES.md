# Notes

## Open questions
- **A track can pass a waypoint more than once,** on a loop or an out-and-back walk, and the spec doesn't say which pass counts. Each pass is a stop, so that a loop ends at the car park where it began. The cost is that separate "Start" and "Finish" waypoints in one car park both appear at both ends.
- **How strict should validation be?** Elements that are merely out of the schema's order get a warning and not an error, since their meaning is plain. Any other fault in the parts that are read is an error.

## Rules that must always hold
1. No distance or climb is ever counted across a gap between segments, and a leg with a gap says so.
2. A missing elevation is never treated as zero: the card never shows climb that the walk didn't have, and a climb that may be short is marked incomplete.
3. Stops are in walking order, and each leg covers exactly the track from one stop to the next.
4. A waypoint that's too far from the track is reported and left off the card. No waypoint vanishes silently.
5. A malformed file or an impossible coordinate never gives a card or a crash, but an error with its line and column.

## Other rules
- A waypoint with no name, or a blank one, isn't a stop. It's reported and left off the card.
- If a warning can't be written, no card is printed.
- A file with no track points gets one message that says so, and no warning for each waypoint.
- Waypoints that match the same track point are in the order that the walker comes to them, going by the steps into and out of that point within its segment. If that doesn't tell them apart, they keep the file's order. The leg between them is 0.00 km.
- A pause in the recording doesn't end a pass, so a hut where one segment ends and the next begins is one stop.
- If two points of a pass are equally near its waypoint, the stop is at the first.
- An empty segment adds no gap.
- Track before the first stop or after the last is in no leg and not in the total. A footnote gives its length, from 5 m up.
- A longitude of exactly 180 is refused, as the GPX schema says. So is a number with an exponent, and an empty `<ele/>`.
- An elevation below -12,000 m or above 100,000 m is refused as impossible.
- Each step and each elevation is rounded to a millimeter. The total is added up before it's rounded for the card, so it can differ slightly from the sum of the printed legs.
- The title is the name in the metadata, or else the first name that a track has, or else "Trail card".
- In a name, each run of whitespace becomes one space, and control characters are shown as U+FFFD.
- A warning about routes, extensions or the order of two elements is given once, at the first place.
