#!/bin/sh
# Runs the built program, $PROGRAM, on files that are very long or very deep.
set -eu

header='<gpx version="1.1" creator="test" xmlns="http://www.topografix.com/GPX/1/1">'

# A million points on one line, due north over 40 degrees, rising a meter at every other point.
awk -v header="$header" 'BEGIN {
  printf "%s", header
  for (i = 0; i <= 40; i++) printf "<wpt lat=\"%d\" lon=\"8\"><name>W%d</name></wpt>", i, i
  printf "<trk><trkseg>"
  for (i = 0; i <= 1000000; i++) {
    printf "<trkpt lat=\"%d.%05d\" lon=\"8\"><ele>%d</ele></trkpt>", i / 25000, i % 25000 * 4, i % 2
  }
  printf "</trkseg></trk></gpx>"
}' | "$PROGRAM" - > card
tail -n 1 card
[ "$(grep -c '111.20 km   12500 m$' card)" = 40 ]
grep -q '^Total  4448.00 km  500000 m$' card

# A million nested elements that are never closed.
code=0
awk -v header="$header" 'BEGIN {
  print header "<extensions>"
  for (i = 0; i < 1000000; i++) printf "<a xmlns:p%d=\"n\">", i
}' | "$PROGRAM" - 2> err || code=$?
[ "$code" = 1 ]
grep -q 'error: the file ends before the <a> on line 2 is closed' err

# Half a million elements in a namespace whose name is 2 MB long.
awk -v header="$header" 'BEGIN {
  printf "%s<extensions><a xmlns=\"", header
  for (i = 0; i < 200000; i++) printf "0123456789"
  printf "\">"
  for (i = 0; i < 500000; i++) printf "<b/>"
  printf "</a></extensions></gpx>"
}' > namespace.gpx
code=0
(ulimit -t 10; exec "$PROGRAM" namespace.gpx) 2> err || code=$?
[ "$code" = 3 ] || { echo "a long namespace gave exit code $code"; exit 1; }
