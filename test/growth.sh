#!/bin/sh
# Reading a file has to take time in proportion to its size. So what's written once, however long
# it is, mustn't be paid for again by each thing that follows it.
set -eu

# Writes a valid file from three parts, and reads it. In the first and last, each @ becomes 2 MB of
# letters. The middle is repeated 300,000 times, with its count for any #. That takes under a
# second, and would take minutes if a long text were copied or searched for each repeat.
expect_quick() {
  awk -v before="$1" -v repeated="$2" -v after="$3" '
    function print_long(text,    parts, count, i, j) {
      count = split(text, parts, "@")
      for (i = 1; i <= count; i++) {
        if (i > 1) for (j = 0; j < 100000; j++) printf "abcdefghijklmnopqrst"
        printf "%s", parts[i]
      }
    }

    BEGIN {
      printf "<gpx version=\"1.1\" xmlns=\"http://www.topografix.com/GPX/1/1\""
      print_long(" creator=\"@\" xmlns:p=\"@\" xmlns:@=\"n\"><metadata><name>@</name></metadata>")
      print_long(before)
      is_counted = split(repeated, halves, "#") > 1
      for (n = 0; n < 300000; n++) printf "%s", is_counted ? halves[1] n halves[2] : repeated
      print_long(after "</gpx>")
    }' > file.gpx

  # None of the files makes a card.
  code=0
  (ulimit -t 10; exec "$PROGRAM" file.gpx) 2> err || code=$?
  [ "$code" = 3 ] || { echo "repeating $2 gave exit code $code"; exit 1; }
}

for repeated in '<b/>' '<p:b/>' '<b p:x=""/>' '<b xmlns=""/>' '<b xmlns:p="n#"/>' \
  '<b xmlns:q#="n"/>' 'a&amp;' '<![CDATA[a]]>' '<!--a-->' '<?a?>'; do
  expect_quick '<extensions><@ xmlns="@" x="@">' "$repeated" '</@></extensions>'
done

for repeated in ' x#=""' ' p:x#=""' ' xmlns:q#="n"'; do
  expect_quick '<extensions><@ xmlns="@" x="@"' "$repeated" '/></extensions>'
done

expect_quick '' '<wpt lat="0" lon="0" p:x=""/>' ''
expect_quick '' '<rte/><trk/>' ''
expect_quick '<rte x="@"><name>@</name>' '<rtept lat="0" lon="0" p:x=""/><p:rtept/>' '</rte>'
expect_quick '<trk><name>@</name>' '<trkseg><trkpt lat="0" lon="0" p:x=""/></trkseg>' '</trk>'
expect_quick '<trk><name>@' 'a<!---->' '</name></trk>'
