// The line on which the owner's worked examples are set. The files beside this one have them by
// subject, and run each through the real main.
import server/scenarios { CommandResult, read_file, run_command }
import ../main

// It has a station at each `km`. Down calls at them all, and so does Up if it runs.
pub data Kawa {
  km: List<F64>,
  windows: Int = 3,
  names: List<Text> = ["A", "B", "C", "D", "E", "F"],
  bands: List<(Int, Int)> = [(3, 180), (6, 250), (9, 330), (12, 420), (15, 520)],
  groups: List<(Text, Text)> = [],
  special_fares: Text = "",
  round: Text = "up",
  min_child_yen: Text? = none,
  runs_up: Bool = true,
}

fn Kawa.file(self) -> Text {
  stops = @names[..@km.size].map(name => "\"{name}\"")
  stations = List.filled_by(@km.size, at => "\{\"name\": {stops[at]}, \"km\": {@km[at]}}")
  bands = @bands.map(((km, yen)) => "\{\"up_to_km\": {km}, \"yen\": {yen}}")
  groups = @groups.map(((from, to)) => "\{\"from\": \"{from}\", \"to\": \"{to}\"}")
  minimum = if @min_child_yen is some(yen) { "\"min_child_yen\": {yen}," } else { "" }
  up = ", \{\"name\": \"Up\", \"stops\": [{stops.reversed().join(", ")}]}"
  """
    \{"name": "Kawa Line", "windows": {@windows}, "stations": [{stations.join(", ")}],
    "bands": [{bands.join(", ")}],
    "special_fares": [{@special_fares}],
    "fare_groups": [{groups.join(", ")}],
    "child_rounding": \{"round": "{@round}", "to_yen": 10}, {minimum}
    "services": [\{"name": "Down", "stops": [{stops.join(", ")}]}{if @runs_up { up } else { "" }}]}
    """
}

pub fn Kawa.expect_result(self, command: Str, expected: CommandResult) {
  expect_result_for(@file(), command, expected)
}

// `file` is the text of line.json.
pub fn expect_result_for(file: Str, command: Str, expected: CommandResult) {
  scenarios.run(main.main, autostart: false, files: [("line.json", file)], () => {
    expect run_command(command) == expected
    if command.starts_with("build") { expect read_file("fares/report.txt") == expected.stdout }
  })
}
