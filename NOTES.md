# Notes

## Open questions
- **A track can pass a waypoint more than once,** on a loop or an out-and-back walk, and the spec doesn't say which pass counts. Each pass is a stop, so that a loop ends at the car park where it began. The cost is that separate "Start" and "Finish" waypoints in one car park both appear at both ends.
- **How strict should validation be?** Elements that are merely out of the schema's order get a warning and not an error, since their meaning is plain. Any other fault in the parts that are read is an error.

## Rules that must always hold
1. No distance or climb is ever counted across a gap between segments, and a leg with a gap says so.
2. A missing elevation is never treated as zero: the card never shows climb that the walk didn't have, and a climb that may be short is marked incomplete.
3. Stops are in walking order, and each leg covers exactly the track from one stop to the next.
4. A waypoint that's too far from the track is reported and left off the card. No waypoint vanishes silently.
5. A malformed file or an impossible coordinate never gives a card or a crash, but an error with its line and column.
