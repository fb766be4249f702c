#!/bin/sh
# Tests the output and exit codes of the built program, $PROGRAM. It runs in an empty folder.
set -eu

# Runs a command, saves what it prints in the files out and err, and checks its exit code.
expect_exit() {
  expected_code=$1
  shift
  code=0
  "$@" > out 2> err || code=$?
  if [ "$code" != "$expected_code" ]; then
    echo "$*: expected exit code $expected_code, but got $code: $(cat err)"
    exit 1
  fi
}

expect_text() {
  grep -qF -- "$2" "$1" || { echo "expected '$2' in $1, but got: $(cat "$1")"; exit 1; }
}

cat > walk.gpx <<'END'
<gpx version="1.1" creator="test" xmlns="http://www.topografix.com/GPX/1/1">
<wpt lat="0.01" lon="0"><name>Top</name></wpt>
<wpt lat="0" lon="0"><name>Gate</name></wpt>
<trk><trkseg>
<trkpt lat="0" lon="0"><ele>10</ele></trkpt>
<trkpt lat="0.01" lon="0"><ele>55</ele></trkpt>
</trkseg></trk>
</gpx>
END
expect_exit 0 "$PROGRAM" walk.gpx
expect_text out '  |       1.11 km      45 m'

sed 's/lat="0.01"/lat="90.01"/' walk.gpx | expect_exit 1 "$PROGRAM" -
expect_text err '<stdin>:2:11: error: latitude "90.01" is impossible'

grep -v Top walk.gpx | expect_exit 3 "$PROGRAM" -
expect_text err 'fewer than two stops'

expect_exit 2 "$PROGRAM" missing
expect_text err 'no such file or folder'

if [ -c /dev/full ]; then
  expect_exit 2 sh -c '"$PROGRAM" walk.gpx > /dev/full'
  expect_text err 'the card is incomplete'

  # A waypoint is left off, and there's nowhere to say so.
  sed 's|<trk>|<wpt lat="5" lon="5"><name>Far</name></wpt>&|' walk.gpx > far.gpx
  expect_exit 2 sh -c '"$PROGRAM" far.gpx 2> /dev/full'
  [ ! -s out ]
  expect_exit 0 sh -c '"$PROGRAM" walk.gpx 2> /dev/full'
fi

expect_exit 0 "$PROGRAM" --help
expect_text out usage
