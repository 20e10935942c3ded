// Adds up chances with no rounding. Floats would tie all the ranges that are nearly sure, or very
// unlikely.

import big { Integer, power }

// Returns the total of the chances before each start, and then of them all.
pub fn exact_totals(chances: [F64]) -> List<Integer> {
  claim result.size == chances.size + 1
  claim every start, total in result { total.value() == total_before(chances, start) }

  var totals = List.filled(chances.size + 1, Integer.from_int(0))
  for start, chance in chances { totals[start + 1] = totals[start].add(in_units(chance)) }

  totals
}

// Returns a chance as a whole number of the smallest floats, which loses nothing.
pub fn in_units(chance: F64) -> Integer {
  claim result.value() == units(chance)

  exponent = Int(chance.bits() >> 52)
  fraction = Int(chance.bits() & ((1 << 52) - 1))
  if exponent == 0 { return Integer.from_int(fraction) }
  Integer.from_int(fraction + (1 << 52)).shl(exponent - 1)
}

pub spec fn total_within(chances: [F64], first: Int, last: Int) -> Int {
  total_before(chances, last + 1) - total_before(chances, first)
}

pub spec fn total_before(chances: [F64], start: Int) -> Int {
  if not 1 <= start <= chances.size { return 0 }
  total_before(chances, start - 1) + units(chances[start - 1])
}

pub proof fn totals_rise(chances: [F64], first: Int, last: Int) {
  require 0 <= first <= last < chances.size, chances[first] > 0.0

  claim every later in first + 1..=last {
    total_before(chances, first) < total_before(chances, later)
  }

  if first < last { totals_rise(chances, first, last - 1) }
}

pub proof fn total_holds_each_start(chances: [F64], last: Int) {
  require 0 <= last < chances.size

  claim every start in 0..=last { units(chances[start]) <= total_within(chances, 0, last) }

  if last > 0 { total_holds_each_start(chances, last - 1) }
}

// A float that isn't negative is this many times 2 to the power -1074, by IEEE 754.
pub spec fn units(chance: F64) -> Int {
  claim result >= 0 and (result > 0 or not chance > 0.0)

  (exponent, fraction) = (Int(chance.bits()) / (1 << 52), Int(chance.bits()) % (1 << 52))
  if exponent == 0 { fraction } else { ((1 << 52) + fraction) * power(2, exponent - 1) }
}
