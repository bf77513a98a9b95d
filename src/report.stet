// The report for the company: which slip each station issues, and what needs its attention.
import json
import ./anomalies { Anomaly, Journey, are_anomalies_on }
import ./board { Board, is_right }
import ./cuts { Cut, are_cuts_on, total_cut }
import ./fares { Passenger, km_text, yen_text }
import ./groups { list_groups }
import ./line { Line, Service, has_real_stops }
import ./plan { Misfit, Plan, is_plan_for }
import ./slips { outnumber_windows }

pub fn report(line: Line, plan: Plan) -> Text {
  proved require is_plan_for(plan, line)
  claim never panics except [journey_count]

  stations = line.stations.size
  journeys = journey_count(stations).with_commas()
  windows = line.windows.with_noun("window", "windows")
  var sections: List<Text> = ["{line.name}\n{stations} stations, {journeys} journeys, {windows}\n"]
  for board in plan.boards { sections.push(slip_numbers(line, board)) }
  for misfit in plan.misfits { sections.push(why_it_does_not_fit(line, misfit)) }
  if line.joins.has(true) {
    sections.append([name_groups(line), list_cuts(line, plan.cuts)])
  }

  if plan.full_fare_count > 0 { sections.push(minimum_notice(line, plan.full_fare_count)) }
  sections.push(list_anomalies(line, plan.anomalies))
  sections.join("\n")
}

// The line's groups on one line, to paste into its file.
pub fn groups_field(line: Line) -> Text {
  entries = list_groups(line.joins).map(group => {
    from = json.quote(line.stations[group.first].name)
    to = json.quote(line.stations[group.last].name)
    "\{\"from\": {from}, \"to\": {to}}"
  })

  "\"fare_groups\": [{entries.join(", ")}]"
}

// This would overflow on a line of three billion stations.
pub fn journey_count(stations: Size) -> Int { stations * (stations - 1) }

fn stop_names(line: Line, service: Service, stops: [Size]) -> Text {
  proved require has_real_stops(service, line.stations.size)
  proved require every stop in stops { stop < service.stops.size }

  stops.map(stop => line.stations[service.stops[stop]].name).join(", ")
}

fn slip_numbers(line: Line, board: Board) -> Text {
  proved require is_right(board, line)

  var text = "Slip numbers for {board.service.name}\n"
  for number in 1..=board.window_count() {
    names = stop_names(line, board.service, board.stops_issuing(number))
    text.add(" {"{number}".pad_start(2)}  {names}\n")
  }

  text
}

fn why_it_does_not_fit(line: Line, misfit: Misfit) -> Text {
  proved require outnumber_windows(line, misfit.service, misfit.apart)

  need = "Too few windows for {misfit.service.name}: it needs {misfit.apart.size}"
  "{need}\n  No two of these can share a number: {stop_names(line, misfit.service, misfit.apart)}\n"
}

fn name_groups(line: Line) -> Text {
  var text = "Fare groups\n"
  for group in list_groups(line.joins) {
    text.add("  {line.stations[group.first].name} to {line.stations[group.last].name}\n")
  }

  text
}

fn list_cuts(line: Line, cuts: [Cut]) -> Text {
  proved require are_cuts_on(cuts, line)

  if cuts.is_empty() { return "Groups cut no fare.\n" }
  var text = "Fares cut by groups: {yen_text(total_cut(cuts))} in all\n"
  for cut in cuts {
    pair = "{line.stations[cut.earlier].name} and {line.stations[cut.later].name}"
    adult = "{yen_text(cut.ungrouped.adult)} to {yen_text(cut.grouped.adult)}"
    child = "{yen_text(cut.ungrouped.child)} to {yen_text(cut.grouped.child)}"
    text.add("  Between {pair}: adult {adult}, child {child}\n")
  }

  text
}

// A fare is the same in both directions, so there's never just one journey.
fn minimum_notice(line: Line, count: i128) -> Text {
  minimum = yen_text(line.rules.min_child_yen)
  journeys = count.text().with_commas()
  "With a minimum of {minimum}, a child pays the adult's fare on {journeys} journeys.\n"
}

fn list_anomalies(line: Line, anomalies: [Anomaly]) -> Text {
  proved require are_anomalies_on(anomalies, line)

  if anomalies.is_empty() { return "No journey costs more than a longer one.\n" }
  var text = "Journeys that cost more than a longer one\n"
  for anomaly in anomalies {
    origin = line.stations[anomaly.from].name
    journey = describe(line, anomaly.journey, anomaly.passenger)
    longer = describe(line, anomaly.longer, anomaly.passenger)
    text.add("  From {origin}, {anomaly.passenger.name}: {journey}, but {longer}\n")
  }

  text
}

fn describe(line: Line, journey: Journey, passenger: Passenger) -> Text {
  proved require journey.to < line.stations.size

  price = yen_text(journey.fare.paid_by(passenger))
  "{price} to {line.stations[journey.to].name} ({km_text(journey.km)} km)"
}
