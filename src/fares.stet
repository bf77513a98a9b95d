// Yen and kilometres, what a journey of a given length costs, and how a fare is halved.
import json { Json }

pub type Yen = Int where it >= 0, "can't be negative"

// Distances are exact to the metre, so a journey on the edge of a band never falls in the next one.
pub type Distance = Decimal(3)
pub type Km = Distance where it >= 0, "can't be negative"

pub data Fare { adult: Yen, child: Yen }
pub type Passenger = adult | child

// The fare of every journey, as `table[from][to]`.
pub type FareTable = List<List<Fare>>

pub spec fn is_square(table: [List<Fare>], size: Int) -> Bool {
  table.size == size and every row in table { row.size == size }
}

pub fn Fare.paid_by(self, passenger: Passenger) -> Yen {
  claim result == if passenger is :child { @child } else { @adult }

  match passenger {
    :adult => @adult
    :child => @child
  }
}

// Covers the journeys that are too long for the band before it, up to and including `up_to_km`.
pub data Band is Json { up_to_km: Km, yen: Yen }

pub type Rounding = up | down | nearest
pub type RoundingUnit = Int where it >= 1, "must be at least 1 yen"

// How half of an adult's fare is rounded to a multiple of `to_yen`.
pub data ChildRounding is Json { round: Rounding, to_yen: RoundingUnit }

pub fn yen_text(yen: i128) -> Text { "¥{yen.text().with_commas()}" }

// Writes at least one decimal place, as railways do, and any others that aren't zero.
pub fn km_text(km: Distance) -> Text { km.text().trim_suffix("0").trim_suffix("0") }

// Returns the adult fare of the first band that reaches this far, or none if no band does.
pub fn band_fare(bands: [Band], km: Km) -> Yen? {
  claim (result is none) == every band in bands { band.up_to_km < km }
  claim every at, band in bands {
    if km <= band.up_to_km and (every earlier in 0..at { bands[earlier].up_to_km < km }) {
      result == band.yen
    }
  }

  band = try bands.first_where(band => km <= band.up_to_km)
  band.yen
}

// Half of `adult`, rounded. An exact tie goes up under `nearest`.
spec fn ChildRounding.rounded_half(self, adult: Int) -> Int {
  @to_yen * match @round {
    :down => adult / (2 * @to_yen)
    :up => (adult + 2 * @to_yen - 1) / (2 * @to_yen)
    :nearest => (adult + @to_yen) / (2 * @to_yen)
  }
}

// The rounded half, before any minimum. What a child pays is `FareRules.child_fare`.
pub fn ChildRounding.half_fare(self, adult: Yen) -> Yen {
  claim result == min(@rounded_half(adult), adult)

  // It's never more than an adult pays, nor a whole unit more or less than half.
  claim result <= adult
  claim adult - 2 * @to_yen < 2 * result < adult + 2 * @to_yen

  rounded_down = adult / 2 / @to_yen * @to_yen
  twice_the_remainder = adult - 2 * rounded_down
  goes_up = match @round {
    :down => false
    :up => twice_the_remainder > 0
    :nearest => twice_the_remainder >= @to_yen
  }

  // Half of 5 yen, rounded up to 10, would be more than the adult pays.
  if goes_up { rounded_down + min(@to_yen, adult - rounded_down) } else { rounded_down }
}
