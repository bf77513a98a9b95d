// Finds the journeys that cost more than a longer one from the same station.
import ./fares { Fare, Km, Passenger }
import ./line { Line }

// One of the journeys from a station.
pub data Journey { to: Size, km: Km, fare: Fare }

// `longer` is the cheapest of the longer journeys, and the first along the line if several tie.
pub data Anomaly { from: Size, passenger: Passenger, journey: Journey, longer: Journey }

pub fn find_anomalies(line: Line) -> List<Anomaly> {
  var found = List<Anomaly>()
  for from in 0..line.stations.size {
    journeys = journeys_from(line, from)
    for journey in journeys {
      for passenger in Passenger.all {
        if cheaper_and_longer(journeys, journey, passenger) is some(longer) {
          found.push(Anomaly { from, passenger, journey, longer })
        }
      }
    }
  }

  found
}

fn cheaper_and_longer(journeys: [Journey], journey: Journey, passenger: Passenger) -> Journey? {
  var cheapest: Journey? = none, lowest = journey.fare.paid_by(passenger)
  for other in journeys {
    if other.km > journey.km and other.fare.paid_by(passenger) < lowest {
      cheapest = other
      lowest = other.fare.paid_by(passenger)
    }
  }

  cheapest
}

fn journeys_from(line: Line, from: Size) -> List<Journey> {
  var journeys = List<Journey>()
  for to in 0..line.stations.size {
    if to == from { continue }
    journeys.push(Journey { to, km: line.distance(from, to), fare: line.fare(from, to) })
  }

  journeys
}
