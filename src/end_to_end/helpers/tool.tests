// Runs the real main on a simulated machine, which has a file named "oval".
import server/scenarios { CommandResult }
import /src/main

// Around (3, 0), these are at (5, 0), (0, 4), (-5, 0), (0, -4) and (4.5, 0).
pub const oval =
  "# an oval\nangle,radius\n0,8\n53.13010235415598,5\n180,2\n-53.13010235415598,5\n360,7.5\n"

pub const slight_oval = "0 25.002\n90 25\n180 25.002\n270 25\n"

pub fn with_tool(scene: fn()) {
  scenarios.run(main.main, autostart: false, files: [("oval", oval)], scene)
}

// Lets a long file be written with several readings to a row.
pub fn unpacked(rows: Str) -> Text { rows.replace("; ", "\n") + "\n" }

pub fn refused(lines: [Str]) -> CommandResult {
  CommandResult { exit_code: 3, stderr: "roundness: refused: {lines.join("\n")}\n" }
}
