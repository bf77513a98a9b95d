// These tests run the real main on a simulated machine.
import server/scenarios {
  CommandResult, check_all_or_nothing, check_concurrent, read_file, run_command, write_file,
}
import ./example_line { example, with_tool }

const example_report: Str = embed "../examples/yamabuki-report.txt"

fn example_with(part: Str, replacement: Str) -> Text {
  expect example.contains(part)
  example.replace(part, replacement)
}

test "check prints the example's report" with scenarios {
  with_tool(() => {
    expect run_command("check line.json") == CommandResult { stdout: example_report }
  })
}

test "a board that's too small is an error, and the rest is still reported" with scenarios {
  with_tool(() => {
    write_file("small.json", example_with(`"windows": 6`, `"windows": 3`))
    result = run_command("check small.json")
    expect result.exit_code == 1
    problem = "the board has too few windows for 普通 下り Local down, 普通 上り Local up"
    expect result.stderr == "fareboard: {problem}. Try `fareboard fit` for fare groups\n"
    expect result.stdout.contains("Too few windows for 普通 下り Local down: it needs 5\n")
    expect result.stdout.contains("can share a number: 山吹, 桜田, 川原, 杉沢, 滝見\n")
    expect result.stdout.contains("Too few windows for 普通 上り Local up: it needs 6\n")
    expect result.stdout.contains("Slip numbers for 快速 下り Rapid down\n")
    expect result.stdout.contains("Journeys that cost more than a longer one\n")
  })
}

test "a mistake in the file exits with 1, and a file that can't be read with 2" with scenarios {
  with_tool(() => {
    write_file("typo.json", example_with(`"yen": 250`, `"yen": 250.5`))
    command = each("check", "fit")
    expect run_command("{command} typo.json") == CommandResult {
      exit_code: 1,
      stderr: "fareboard: line 17: \"bands[1].yen\": must be a whole number\n",
    }

    expect run_command("{command} missing.json") == CommandResult {
      exit_code: 2,
      stderr: "fareboard: \"missing.json\": no such file or folder\n",
    }

    expect run_command("").exit_code == 2
  })
}

test "build prints the report, saves it, and replaces an earlier build" with scenarios {
  with_tool(() => {
    expect run_command("build line.json out") == CommandResult { stdout: example_report }
    expect read_file("out/report.txt") == example_report
    expect (read_file("out/board.csv") else "").contains("Rapid down,2,桜田,2,adult,250,,,,,\r\n")
    write_file("dearer.json", example_with(`"yen": 250`, `"yen": 260`))
    expect run_command("build dearer.json out/").exit_code == 0
    expect (read_file("out/board.csv") else "").contains("Rapid down,2,桜田,2,adult,260,,,,,\r\n")
  })
}

test "the longest distance and the largest fare are written exactly" with scenarios {
  with_tool(() => {
    km = "9223372036854775.807"
    far = example_with(`"km": 23.5`, "\"km\": {km}")
    write_file("far.json", far.replace(`25, "yen": 730`, "{km}, \"yen\": {Int.max_value()}"))
    expect run_command("build far.json out").exit_code == 0
    expect (read_file("out/board.csv") else "").contains("奥山温泉,,adult,9223372036854775807,450,")
    for page in ["posters.html", "driver-cards.html"] {
      text = read_file("out/{page}") else ""
      expect text.contains("9,223,372,036,854,775,807<")
        and text.contains("4,611,686,018,427,387,910<")
    }

    expect (read_file("out/posters.html") else "").contains(">{km}<")
  })
}

test "a total cut that's larger than any fare can be is written exactly" with scenarios {
  with_tool(() => {
    grouped =
      example_with(`"windows"`, `"fare_groups": [{"from": "山吹", "to": "奥山温泉"}], "windows"`)
    dear = """
      "special_fares": [\{"between": ["山吹", "桜田"], "yen": {Int.max_value()}},
      \{"between": ["山吹", "川原"], "yen": {Int.max_value()}},
      """
    write_file("dear.json", grouped.replace(`"special_fares": [`, dear))
    expect run_command("check dear.json").stdout
      .contains("groups: ¥18,446,744,073,709,561,344 in all\n")
  })
}

test "nothing is written while a service doesn't fit" with scenarios {
  with_tool(() => {
    write_file("small.json", example_with(`"windows": 6`, `"windows": 5`))
    expect run_command("build small.json out").exit_code == 1
    expect read_file("out/report.txt") is none
    expect run_command("build line.json out").exit_code == 0
    expect run_command("build small.json out").exit_code == 1
    expect read_file("out/report.txt") == example_report
  })
}

test "whatever fails, the folder has all the old fares or all the new" with scenarios {
  with_tool(() => {
    write_file("dearer.json", example_with(`"yen": 250`, `"yen": 260`))
    if each(false, true) { expect run_command("build line.json out").exit_code == 0 }
    check_all_or_nothing("build dearer.json out")
  })
}

test "two builds at once act as if one ran after the other" with scenarios {
  with_tool(() => {
    write_file("dearer.json", example_with(`"yen": 250`, `"yen": 260`))
    if each(false, true) { expect run_command("build line.json out").exit_code == 0 }
    check_concurrent("build line.json out", "build dearer.json out", busy: ["it's busy"])
  })
}
