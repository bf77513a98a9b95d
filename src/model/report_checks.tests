// Compares the sections of a printed report with the model.
import ./world { Cut, World, minimums }

fn describe(world: World, from: Int, to: Int, who: Int) -> Text {
  "¥{world.fares(from, to)[who]} to S{to} ({world.km(from, to)} km)"
}

pub fn expect_anomalies(world: World, report: Str) {
  var expected = List<Text>()
  for from in 0..world.size() {
    for who, passenger in ["adult", "child"] {
      for to in 0..world.size() {
        if to == from { continue }
        further = world.cheaper_and_further(from, to, who) else continue
        journeys = "{describe(world, from, to, who)}, but {describe(world, from, further, who)}"
        expected.push("  From S{from}, {passenger}: {journeys}")
      }
    }
  }

  expect report.lines().filter(line => line.contains("From S")).join("\n") == expected.join("\n")
  expect report.contains("No journey costs more than a longer one.") == expected.is_empty()
}

// The section on journeys where a child pays the adult's fare, if there are any.
fn minimum_notice(world: World) -> Text? {
  minimum = minimums[try world.tariff.minimum]
  journeys = world.full_fares(minimum)
  if journeys == 0 { return none }
  "With a minimum of ¥{minimum.with_commas()}, a child pays the adult's fare on {journeys} journeys."
}

// It comes just before the last section, and nothing else mentions the minimum.
pub fn expect_minimum_notice(world: World, report: Str) {
  expect report.count("minimum") == if minimum_notice(world) is none { 0 } else { 1 }
  sections = report.split_text("\n\n")
  if minimum_notice(world) is some(notice) { expect sections[sections.size - 2] == notice }
}

fn describe_cut(cut: Cut) -> Text {
  change = "adult ¥{cut.was[0]} to ¥{cut.now[0]}, child ¥{cut.was[1]} to ¥{cut.now[1]}"
  "  Between S{cut.from} and S{cut.to}: {change}\n"
}

// If there's any group, the two sections come just before the last, or the one on the minimum.
pub fn expect_groups(world: World, report: Str) {
  if world.groups.is_empty() {
    expect not report.lower_ascii().contains("groups")
    return
  }

  sections = report.split_text("\n\n")
  end = sections.size - if minimum_notice(world) is none { 1 } else { 2 }
  names = world.groups.map(span => "\n  S{span.first} to S{span.last}").join("")
  cuts = world.cuts().map(cut => describe_cut(cut)).join("")
  heading = "Fares cut by groups: ¥{world.total_cut().with_commas()} in all"
  expect sections[end - 2] == "Fare groups{names}"
  expect "{sections[end - 1]}\n"
    == if cuts.is_empty() { "Groups cut no fare.\n" } else { "{heading}\n{cuts}" }
}

// A refusal names more stops than there are windows, and no two of them may share. Returns the
// most windows that any service is said to need.
pub fn expect_refusals(world: World, report: Str) -> Int {
  lines = report.lines()
  var most_needed = 0
  for (name, stops) in world.services() {
    at = lines.find_where(line => line.starts_with("Too few windows for {name}:")) else continue
    names = lines[at + 1].trim_prefix("  No two of these can share a number: ").split_text(", ")
    apart = names.map(station => stops.find_where(to => station == "S{to}") else panic("no stop"))
    expect apart.size > world.windows and lines[at].ends_with("it needs {apart.size}")
    for later, b in apart {
      expect b < stops.size - 1 and apart[..later].all(a => not world.may_share(stops, a, b))
    }

    most_needed = max(most_needed, apart.size)
  }

  most_needed
}
