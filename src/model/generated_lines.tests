// Runs the real main on generated lines, and compares all that it prints and saves with the model.
import server/scenarios { CommandResult, read_file, run_command, write_file }
import ../main
import ./drawing { Place, line_json, short_line, with_groups }
import ./file_checks { expect_files, saved }
import ./report_checks { expect_anomalies, expect_groups, expect_minimum_notice, expect_refusals }
import ./world { FarPlace, Few, Special, Stop, Tariff, World }

// Builds the line, and returns whether it fitted the board.
fn build(world: World) -> Bool {
  result = run_command("build line.json out")
  expect_anomalies(world, result.stdout)
  expect_minimum_notice(world, result.stdout)
  expect_groups(world, result.stdout)
  if result.exit_code == 0 {
    expect saved("report.txt") == result.stdout
    expect_files(world)
    return true
  }

  expect result.exit_code == 1 and read_file("out/board.csv") is none
  needed = expect_refusals(world, result.stdout)
  expect needed > world.windows

  // A board of the size that the report asks for is enough.
  larger = World { ..world, windows: needed }
  write_file("line.json", line_json(larger))
  expect run_command("build line.json out").exit_code == 0
  expect_files(larger)
  false
}

fn expect_proposal(world: World) {
  proposal = world.proposal()
  entries = proposal.groups.map(span => "\{\"from\": \"S{span.first}\", \"to\": \"S{span.last}\"}")
  advice = if world.fits() {
    "Every service already fits."
  } else {
    "\"fare_groups\": [{entries.join(", ")}]"
  }

  scenarios.run(main.main, autostart: false, files: [("given.json", line_json(world))], () => {
    result = run_command("fit given.json")
    write_file("line.json", line_json(proposal))
    expect build(proposal)
    expect result == CommandResult { stdout: "{advice}\n\n{saved("report.txt")}" }
  })
}

test "the board, the posters, the cards and the report agree with the model" (
  stops: [Stop; 8],
  missing_stations: Place,
  specials: [Special?; 3],
  tariff: Tariff,
  extra_windows: Place,
) with scenarios {
  world = short_line(stops[..max(2, 8 - missing_stations)], specials, tariff, 1 + extra_windows)
  scenarios.run(main.main, autostart: false, files: [("line.json", line_json(world))], () => {
    expect build(world) == world.fits()
  })
}

test "so do those of a line with fare groups" (
  stops: [Stop; 8],
  missing_stations: Few,
  specials: [Special?; 6],
  tariff: Tariff,
  extra_windows: Few,
  groups: [(Place, Few); 3],
) with scenarios {
  plain = short_line(stops[..8 - missing_stations], specials, tariff, 1 + extra_windows)
  world = with_groups(plain, groups)
  scenarios.run(main.main, autostart: false, files: [("line.json", line_json(world))], () => {
    expect build(world) == world.fits()
  })
}

// There are too many numberings to try here. But the files show that a line fits, and the stops
// that a refusal names show that it can't.
test "so do those of a line whose cards have two or three sheets" (
  stops: [Stop; 24],
  missing_stations: [Few; 4],
  specials: [Special; 6],
  tariff: Tariff,
  missing_windows: FarPlace,
) with scenarios {
  set_time_limit(120s)
  world = World {
    stops: copy stops[..24 - missing_stations.sum()],
    specials: copy specials[..],
    tariff,
    windows: 24 - missing_windows,
  }

  scenarios.run(main.main, autostart: false, files: [("line.json", line_json(world))], () => {
    _ = build(world)
  })
}

test "fit proposes the model's groups, and prints the report of a file that has them" (
  stops: [Stop; 8],
  missing_stations: Few,
  specials: [Special?; 6],
  tariff: Tariff,
  extra_windows: Few,
  groups: [(Place, Few)?; 2],
) with scenarios {
  plain = short_line(stops[..8 - missing_stations], specials, tariff, 1 + extra_windows)
  expect_proposal(with_groups(plain, groups.filter_map(drawn => drawn)))
}
