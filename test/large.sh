#!/bin/sh
# Runs the built program, $PROGRAM, on files that are very long or very deep.
set -eu

header='<gpx version="1.1" creator="test" xmlns="http://www.topografix.com/GPX/1/1">'

# A million points on one line, due north over 40 degrees, rising a meter at every other point.
awk -v header="$header" 'BEGIN {
  printf "%s", header
  for (i = 0; i <= 40; i++) printf "<wpt lat=\"%d\" lon=\"8\"><name>W%d</name></wpt>", i, i
  printf "<trk><trkseg>"
  for (i = 0; i <= 1000000; i++) {
    printf "<trkpt lat=\"%d.%05d\" lon=\"8\"><ele>%d</ele></trkpt>", i / 25000, i % 25000 * 4, i % 2
  }
  printf "</trkseg></trk></gpx>"
}' | tee long.gpx | "$PROGRAM" - > card
tail -n 1 card
[ "$(grep -c '111.20 km   12500 m$' card)" = 40 ]
grep -q '^Total  4448.00 km  500000 m$' card

# Smoothing takes all of that climb away. Each leg is then 222h24 at the slowest pace, and there's
# a day's rest at every stop that can have one.
rests=$(awk 'BEGIN { for (i = 2; i <= 40; i++) printf " --rest %d=1440", i }')
"$PROGRAM" long.gpx --smooth 100 --start 23:59 --pace 0.5 --climb-rate 100 $rests > card
[ "$(grep -c '111.20 km       0 m    222h24$' card)" = 40 ]
grep -q '^     arrive 15:59 (day 411)$' card
grep -q '^Total  4448.00 km       0 m   8896h00$' card

# With just the stops at 10 and 11 degrees, nearly all of that climb is in the notes.
awk -v header="$header" '{
  printf "%s", header
  for (i = 10; i <= 11; i++) printf "<wpt lat=\"%d\" lon=\"8\"><name>W%d</name></wpt>", i, i
  print substr($0, index($0, "<trk>"))
}' long.gpx | "$PROGRAM" - > card
[ "$(tail -n 4 card)" = "Not counted: 1112.00 km of track before the first stop.
  It climbs 125000 m.
Not counted: 3224.80 km of track after the last stop.
  It climbs 362500 m." ]

# 200,000 legs, each between opposite sides of the Earth, and every other one up the whole range of
# elevations. Each is 20,015,114,442 mm long. At these speeds, a leg down takes 2,401,814 minutes,
# and a leg up 67,200 more.
awk -v header="$header" 'BEGIN {
  printf "%s<wpt lat=\"0\" lon=\"0\"><name>Low</name></wpt>", header
  printf "<wpt lat=\"0\" lon=\"-180\"><name>High</name></wpt><trk><trkseg>"
  for (i = 0; i <= 200000; i++) {
    printf "<trkpt lat=\"0\" lon=\"%d\">", i % 2 * -180
    printf "<ele>%d</ele></trkpt>", i % 2 * 112000 - 12000
  }
  printf "</trkseg></trk></gpx>"
}' > far.gpx
rests=$(awk 'BEGIN { for (i = 2; i <= 5001; i++) printf " --rest %d=1", i }')
(ulimit -t 20; exec "$PROGRAM" far.gpx --start 00:00 --pace 0.5 --climb-rate 100 $rests) > card
grep -q '^Total 4003022888.40 km 11200000000 m 8118046666h40$' card
grep -q '^     arrive 22:00 (day 338251948)$' card

# A million stops that share one line, with a step of 1,112 mm from each to the next, and then one
# leg that has a row. The steps count only in the total's distance.
awk -v header="$header" 'BEGIN {
  printf "%s<wpt lat=\"0\" lon=\"0\"><name>A</name></wpt>", header
  printf "<wpt lat=\"0\" lon=\"0.00001\"><name>B</name></wpt>"
  printf "<wpt lat=\"0\" lon=\"0.01001\"><name>C</name></wpt><trk><trkseg>"
  for (i = 0; i < 1000000; i++) {
    printf "<trkpt lat=\"0\" lon=\"0.0000%d\"><ele>0</ele></trkpt>", i % 2
  }
  printf "<trkpt lat=\"0\" lon=\"0.01001\"><ele>0</ele></trkpt></trkseg></trk></gpx>"
}' > near.gpx
(ulimit -t 20; exec "$PROGRAM" near.gpx --tolerance 0 --start 09:00) > card
[ "$(grep '^  1\. A / B / A (again) / B (again) / ' card | tr -cd / | wc -c)" -eq 999999 ]
grep -q '^  |       1.11 km       0 m      0h17$' card
grep -q '^  2\. C$' card
grep -q '^Total  1113.11 km       0 m      0h17$' card

# A million nested elements that are never closed.
code=0
awk -v header="$header" 'BEGIN {
  print header "<extensions>"
  for (i = 0; i < 1000000; i++) printf "<a xmlns:p%d=\"n\">", i
}' | "$PROGRAM" - 2> err || code=$?
[ "$code" = 1 ]
grep -q 'error: the file ends before the <a> on line 2 is closed' err

# Half a million elements in a namespace whose name is 2 MB long.
awk -v header="$header" 'BEGIN {
  printf "%s<extensions><a xmlns=\"", header
  for (i = 0; i < 200000; i++) printf "0123456789"
  printf "\">"
  for (i = 0; i < 500000; i++) printf "<b/>"
  printf "</a></extensions></gpx>"
}' > namespace.gpx
code=0
(ulimit -t 10; exec "$PROGRAM" namespace.gpx) 2> err || code=$?
[ "$code" = 3 ] || { echo "a long namespace gave exit code $code"; exit 1; }
