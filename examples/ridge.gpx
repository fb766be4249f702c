<?xml version="1.0" encoding="UTF-8"?>
<gpx version="1.1" creator="hand" xmlns="http://www.topografix.com/GPX/1/1">
  <metadata><name>Ridge Loop</name></metadata>
  <wpt lat="54.4700" lon="-3.0300"><name>Summit cairn</name></wpt>
  <wpt lat="54.4500" lon="-3.0201"><name>Car park</name></wpt>
  <wpt lat="54.4300" lon="-2.9900"><name>Fox &amp; Hounds</name></wpt>
  <wpt lat="54.4601" lon="-3.0400"><name>Tarn</name></wpt>
  <wpt lat="54.4580" lon="-3.0150"><name>Footbridge</name></wpt>
  <trk>
    <trkseg>
      <trkpt lat="54.4500" lon="-3.0200"><ele>70</ele></trkpt>
      <trkpt lat="54.4540" lon="-3.0170"><ele>105.5</ele></trkpt>
      <trkpt lat="54.4580" lon="-3.0150"><ele>98</ele></trkpt>
      <trkpt lat="54.4620" lon="-3.0190"><ele>240</ele></trkpt>
      <trkpt lat="54.4660" lon="-3.0240"/>
      <trkpt lat="54.4700" lon="-3.0300"><ele>612</ele></trkpt>
      <trkpt lat="54.4680" lon="-3.0350"><ele>560</ele></trkpt>
    </trkseg>
    <trkseg>
      <trkpt lat="54.4640" lon="-3.0390"><ele>575</ele></trkpt>
      <trkpt lat="54.4600" lon="-3.0400"><ele>410</ele></trkpt>
      <trkpt lat="54.4560" lon="-3.0340"><ele>422</ele></trkpt>
      <trkpt lat="54.4520" lon="-3.0270"><ele>180</ele></trkpt>
      <trkpt lat="54.4501" lon="-3.0201"><ele>70</ele></trkpt>
    </trkseg>
  </trk>
  <extensions><app:color xmlns:app="urn:example:app">red</app:color></extensions>
</gpx>
