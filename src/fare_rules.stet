// The company's rules for what a journey costs, before any groups.
import ./fares { Band, ChildRounding, Yen }

// Without a child's fare of its own, a child pays half as usual. With one, no minimum applies.
pub data SpecialFare { adult: Yen, child: Yen? = none } where (child else adult) <= adult

pub data FareRules {
  bands: List<Band>,
  special_fares: Map<(Size, Size), SpecialFare>,  // keyed by `station_pair`
  child_rounding: ChildRounding,
  min_child_yen: Yen,
}

// A special fare applies in both directions, so its key has the lower position first.
pub fn station_pair(a: Size, b: Size) -> (Size, Size) {
  if a <= b { (a, b) } else { (b, a) }
}

// What a child pays where an adult pays this much, unless a special fare has a child's of its own.
// It's the rounded half, raised to the company's minimum, but never past the adult's fare.
pub fn FareRules.child_fare(self, adult: Yen) -> Yen {
  spec half = @child_rounding.half_fare(adult)
  claim result
    == if half >= @min_child_yen {
      half
    } else if @min_child_yen <= adult {
      @min_child_yen
    } else {
      adult
    }

  // However high the minimum is, a child pays no less than without it, and no more than an adult.
  claim half <= result <= adult

  max(@child_rounding.half_fare(adult), min(@min_child_yen, adult))
}
