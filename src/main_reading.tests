// Tests which files the command refuses, and how it says so.
import server/scenarios { CommandResult, run_command }
import ./samples { gpx_file, header, track, waypoints }
import ./tool { with_tool }

const shore_and_spring = waypoints([("0", "0.00", "Shore"), ("0", "0.02", "Spring")])

const below_sea_level =
  track([[("0", "0.00", "-430"), ("0", "0.01", "-400"), ("0", "0.02", "-410")]])

fn refusal(place: Str, message: Str) -> CommandResult {
  CommandResult { exit_code: 1, stderr: "<stdin>:{place}: error: {message}\n" }
}

test "an invalid file gives a located error and no card" with scenarios {
  with_tool(() => {
    expect run_command("-", input: "{header}\n<wpt lat='4\u{9b}5' lon='0'/></gpx>")
      == CommandResult {
        exit_code: 1,
        stderr: "<stdin>:2:11: error: latitude \"4\\xc2\\x9b5\" isn't a decimal number\n",
      }
  })
}

test "a point's latitude is reported before its longitude, wherever they're written"
    with scenarios {
  input = gpx_file([
    waypoints([("46", "7", "Gate"), ("46.01", "7", "Tarn")]),
    "<trk>\n<trkseg>\n<trkpt lat='46' lon='7'><ele>1000</ele></trkpt>",
    "<trkpt lon='181' lat='91'><ele>1080</ele></trkpt>\n</trkseg>\n</trk>",
  ])
  with_tool(() => {
    expect run_command("-", input: input)
      == refusal("8:23", `latitude "91" is impossible: it has to be from -90 to 90`)
  })
}

test "a file with an impossible point in a route isn't called valid" with scenarios {
  routes = """
    <rte>
    <rtept lat="0" lon="0"/>
    </rte>
    <rte>
    <rtept lat="0" lon="0"/>
    <rtept lat="999" lon="0"/>
    </rte>
    """
  with_tool(() => {
    expect run_command("-", input: gpx_file([shore_and_spring, routes]))
      == refusal("10:13", `latitude "999" is impossible: it has to be from -90 to 90`)
  })
}

test "a file with impossible or incomplete bounds gets no card" with scenarios {
  impossible = "<metadata>\n<bounds minlat='95' minlon='0' maxlat='1' maxlon='1'/>\n</metadata>"
  incomplete = "<metadata>\n<bounds minlat='0' minlon='0' maxlat='1'/>\n</metadata>"
  with_tool(() => {
    expect run_command("-", input: gpx_file([impossible, shore_and_spring, below_sea_level]))
      == refusal("4:17", `latitude "95" is impossible: it has to be from -90 to 90`)
    expect run_command("-", input: gpx_file([incomplete, shore_and_spring, below_sea_level]))
      == refusal("4:1", "<bounds> has no maxlon attribute")
  })
}

test "the whole map's bounds and a route add nothing to the card" with scenarios {
  metadata =
    "<metadata>\n<bounds minlat='-90' minlon='-180' maxlat='90' maxlon='180'/>\n</metadata>"
  route = "<rte>\n<rtept lat='10' lon='10'><ele>high</ele>"
    + "<extensions><x:rpt xmlns:x='urn:x' lat='999' lon='0'/></extensions></rtept>\n</rte>"
  input = gpx_file([metadata, shore_and_spring, route, below_sea_level])
  stdout = """
    Trail card
    ==========

             Distance     Climb
      1. Shore
      |       2.22 km      30 m
      2. Spring
    ---------------------------
    Total     2.22 km      30 m

    """
  with_tool(() => {
    expect run_command("-", input: input)
      == CommandResult { stdout, stderr: "<stdin>:8:1: warning: routes are ignored\n" }
  })
}

test "an encoding's name isn't quoted unless it's ASCII" with scenarios {
  input = gpx_file([shore_and_spring, below_sea_level]).replace("UTF-8", "UTF-é8")
  with_tool(() => {
    expect run_command("-", input: input)
      == refusal("1:31", "the name of an encoding has to be ASCII")
  })
}
