// Runs the real main on a simulated machine, for main.tests and the main_*.tests beside it.
import server/scenarios { CommandResult }
import ./main
import ./samples { ridge }

// The machine has one file, which is ridge.gpx.
pub fn with_tool(scene: fn()) {
  scenarios.run(main.main, autostart: false, files: [("ridge.gpx", ridge.utf8_lossy())], scene)
}

pub fn usage_error(message: Str) -> CommandResult {
  CommandResult { exit_code: 2, stderr: "trailcard: {message} (see --help)\n" }
}

pub const no_data_warning = "warning: elevations of -9999 and -32768 are taken as missing\n"
