# Notes

## Open questions
None.

## Rules that must always hold
1. No distance or climb is ever counted across a gap between segments, in a leg or in a note, and a leg with a gap says so.
2. A missing elevation, which includes one of -9999 or -32768, is never treated as zero or as any other height. The card never shows climb that the walk didn't have, and a climb that may be short for want of an elevation is marked incomplete. One that's short only by smoothing isn't.
3. Every stop is named on the card in walking order, whether or not it shares a line. Where a walk turns back, that's the order of the way in, wherever the walk is and whichever way it heads.
4. Each leg covers exactly the track from one stop to the next. Sharing a line never changes the total, or the figures of a row that's printed.
5. A waypoint that's too far from the track is reported and left off the card. No waypoint vanishes silently.
6. A malformed file, or one with an impossible coordinate in a waypoint, a track, a route or the bounds, never gives a card or a crash and is never called valid. It gets an error with the line and column.
7. Each clock time is the start plus the printed leg times and rests before it.
8. A time that depends on a gap or an incomplete climb is always marked, however many stops later it comes.
9. Smoothing never shows more climb than the card without it, nor less than the rise from a stretch's first known elevation to its last.
10. A "Not counted" note never leaves out climb that a leg over the same track would show.

## Other rules
- A blank name counts as no name, and zero-width characters count as blank.
- A file with no track points gets one message that says so, and no warning for each waypoint. It still gets the warnings that are given once for a file, such as those about routes and "no data".
- The steps that order the stops at one track point are those within its segment, and repeats of the point are skipped. Where the walk turns back, the stops are compared to the nearest millimeter.
- Stops at one track point share a line, even if that point has no elevation.
- It's the smoothed climb that decides whether a leg has a row, so `--smooth` can change the stops' numbers, or leave no card.
- A name that comes twice on one line is printed twice, as in `Hut / Hut (again)`.
- Each pass of a waypoint is a stop, so separate "Start" and "Finish" waypoints in one car park both appear at both ends of a loop.
- A large tolerance can cost a short loop its last leg, which is then "Not counted".
- A pause in the recording doesn't end a pass, so a hut where one segment ends and the next begins is one stop.
- An empty segment adds no gap.
- A rise past a stop with no elevation is in neither leg, and so not in the total. So 100 m, then a stop with none, then 900 m gives a total of `unknown`, marked incomplete.
- Under 5 m of track before the first stop or after the last gets no note, even if it climbs. A note whose track climbs `0 m` has no second line, even if that track has a gap.
- A point's longitude of exactly 180 is refused, as the GPX schema says. The bounds may have it, so an error there gives the range as "from -180 to 180".
- A number with an exponent is refused, even `-9.999e3`, and so is an empty `<ele/>`.
- A route's points are the `rtept` elements directly inside it, in GPX's namespace. Their elevations aren't read, so -9999 gets no warning there.
- An elevation below -12,000 m or above 100,000 m is refused as impossible, unless it's exactly -32768.
- Each step and each elevation is rounded to a millimeter. The total is added up before it's rounded for the card, so it can differ slightly from the sum of the printed legs.
- The title is the name in the metadata, or else the first name that a track has, or else "Trail card".
- In a name, each run of whitespace becomes one space, and control characters and direction marks are shown as U+FFFD.
- An encoding's name that isn't all ASCII isn't quoted. The error says that it has to be ASCII.
- A warning about routes, extensions or the order of two elements is given once, at the first place.
- Smoothing compares elevations to the millimeter, and starts afresh at each stop and after each gap, but not after a missing elevation. An incomplete climb that it takes down to 0 m is shown as `unknown`.
- A pace is digits, with or without a point and one more digit. So `4` and `04.5` are read, and `4.`, `.5`, `4.50` and `+4` are refused. The two numbers of a rest are just digits.
- `--pace` and `--climb-rate` need `--start` even if they're given their default values.
- If an option other than `--rest` is repeated, only its last value is read.
- A rest at stop 0 is at a stop that isn't on the card, so it's reported after the file's warnings. A stop's number that's negative, or too large for 64 bits, is refused before the file is read. If several rests are misplaced, the first on the command line is reported.
- A leg's time and the total stay in hours and minutes past a day, as in `27h05`.
