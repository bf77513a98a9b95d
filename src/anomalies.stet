// Finds the journeys that cost more than a longer one from the same station.
import ./fares { Fare, Km, Passenger }
import ./line { Line }

// One of the journeys from a station.
pub data Journey { to: Size, km: Km, fare: Fare }

// `longer` is the cheapest of the longer journeys, and the first along the line if several tie.
pub data Anomaly { from: Size, passenger: Passenger, journey: Journey, longer: Journey }

// Each journey that costs more than a longer one is listed once, and no other is.
pub spec fn are_anomalies_on(anomalies: [Anomaly], line: Line) -> Bool {
  (every found in anomalies { is_anomaly_on(found, line) })
    and (every from in 0..line.stations.size { lists_all_anomalies_from(anomalies, line, from) })
    and lists_no_anomaly_twice(anomalies)
}

pub fn find_anomalies(line: Line) -> List<Anomaly> {
  claim are_anomalies_on(result, line)

  var found = List<Anomaly>()
  for from in 0..line.stations.size {
    invariant every anomaly in found { is_anomaly_on(anomaly, line) }
    invariant every done in 0..from { lists_all_anomalies_from(found, line, done) }
    invariant lists_no_anomaly_twice(found) and every anomaly in found { anomaly.from < from }

    journeys = journeys_from(line, from)
    found.append(anomalies_among(journeys, from, :adult))
    found.append(anomalies_among(journeys, from, :child))
  }

  found
}

// Both journeys are real, and the longer one costs less. No longer journey costs less still.
spec fn is_anomaly_on(found: Anomaly, line: Line) -> Bool {
  is_journey(line, found.from, found.journey)
    and is_journey(line, found.from, found.longer)
    and undercuts(found.longer, found.journey, found.passenger)
    and every to in 0..line.stations.size {
      if line.distance(found.from, to) > found.journey.km {
        line.fare(found.from, to).paid_by(found.passenger)
          >= found.longer.fare.paid_by(found.passenger)
      }
    }
}

// Each journey from this station that costs more than a longer one is among the anomalies.
spec fn lists_all_anomalies_from(anomalies: [Anomaly], line: Line, from: Int) -> Bool {
  require 0 <= from < line.stations.size

  every to in 0..line.stations.size {
    every further in 0..line.stations.size {
      every passenger: Passenger {
        if to != from
            and further != from
            and line.distance(from, to) < line.distance(from, further)
            and line.fare(from, to).paid_by(passenger)
              > line.fare(from, further).paid_by(passenger) {
          any found in anomalies {
            found.from == from and found.journey.to == to and found.passenger == passenger
          }
        }
      }
    }
  }
}

spec fn lists_no_anomaly_twice(anomalies: [Anomaly]) -> Bool {
  every b, later in anomalies {
    every a in 0..b {
      anomalies[a].from != later.from
        or anomalies[a].journey.to != later.journey.to
        or anomalies[a].passenger != later.passenger
    }
  }
}

// It goes from one of the line's stations to another, and has that journey's length and fare.
spec fn is_journey(line: Line, from: Size, journey: Journey) -> Bool {
  from < line.stations.size
    and journey.to < line.stations.size
    and journey.to != from
    and journey.km == line.distance(from, journey.to)
    and journey.fare == line.fare(from, journey.to)
}

spec fn undercuts(longer: Journey, journey: Journey, passenger: Passenger) -> Bool {
  longer.km > journey.km and longer.fare.paid_by(passenger) < journey.fare.paid_by(passenger)
}

spec fn is_cheapest_longer(
  longer: Journey,
  journey: Journey,
  journeys: [Journey],
  passenger: Passenger,
) -> Bool {
  journeys.has(longer) and undercuts(longer, journey, passenger) and every other in journeys {
    if other.km > journey.km {
      other.fare.paid_by(passenger) >= longer.fare.paid_by(passenger)
    }
  }
}

// Their destinations are in the line's order.
spec fn are_journeys_in_order(journeys: [Journey]) -> Bool {
  every b in 0..journeys.size {
    every a in 0..b { journeys[a].to < journeys[b].to }
  }
}

fn anomalies_among(journeys: [Journey], from: Size, passenger: Passenger) -> List<Anomaly> {
  claim every found in result {
    found.from == from
      and found.passenger == passenger
      and journeys.has(found.journey)
      and is_cheapest_longer(found.longer, found.journey, journeys, passenger)
  }

  claim if are_journeys_in_order(journeys) { lists_no_anomaly_twice(result) }

  claim every journey in journeys {
    if any longer in journeys { undercuts(longer, journey, passenger) } {
      any found in result {
        found.from == from and found.journey == journey and found.passenger == passenger
      }
    }
  }

  var found = List<Anomaly>()
  for at, journey in journeys {
    invariant every anomaly in found { journeys[..at].has(anomaly.journey) }

    if cheaper_and_longer(journeys, journey, passenger) is some(longer) {
      found.push(Anomaly { from, passenger, journey, longer })
    }
  }

  found
}

fn cheaper_and_longer(journeys: [Journey], journey: Journey, passenger: Passenger) -> Journey? {
  claim match result {
    some(longer) => is_cheapest_longer(longer, journey, journeys, passenger)
    none => every other in journeys { not undercuts(other, journey, passenger) }
  }

  price = journey.fare.paid_by(passenger)
  journeys
    .filter(other => other.km > journey.km and other.fare.paid_by(passenger) < price)
    .min_by(other => other.fare.paid_by(passenger))
}

fn journeys_from(line: Line, from: Size) -> List<Journey> {
  require from < line.stations.size
  claim are_journeys_in_order(result)
    and every journey in result { is_journey(line, from, journey) }
  claim every to in 0..line.stations.size {
    if to != from {
      result.has(Journey { to, km: line.distance(from, to), fare: line.fare(from, to) })
    }
  }

  var journeys = List<Journey>()
  for to in 0..line.stations.size {
    if to == from { continue }
    journeys.push(Journey { to, km: line.distance(from, to), fare: line.fare(from, to) })
  }

  journeys
}
