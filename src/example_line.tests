// Runs the real main on a simulated machine, with the example's line in line.json.
import server/scenarios
import ./main

pub const example: Str = embed "../examples/yamabuki.json"

pub fn with_tool(scene: fn()) {
  scenarios.run(main.main, autostart: false, files: [("line.json", example)], scene)
}
