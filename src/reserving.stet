// Finds the highest level of payout that a fund can keep up if every estimate comes true.

import ./amounts { Margin, Money, Name, whole }
import ./households { Household, Level, percent_at, rate }

// A class of claims, with the allowance for its losses that nobody has reported yet.
pub data Class { name: Name, allowance: Money, margin: Margin = 0 }

// What a household will have cost in the end, in parts. Money that it has above its share isn't
// coming back, so it can't be counted on for anybody else.
pub spec fn final_cost(household: Household, level: Int) -> Int {
  max(
    household.paid.units * whole,
    household.worth(level, :assessed) + household.worth(level, :open),
  )
}

pub spec fn known_cost(households: Map<Name, Household>, level: Int) -> Int {
  households.values().sum(household => final_cost(household, level))
}

pub spec fn unreported_cost(classes: [Class], level: Int) -> Int {
  range_list(0, classes.size).sum(rank => classes[rank].allowance.units * rate(level, rank))
}

// What the fund has to hold, in parts, to bring everybody up to this level. Nothing is rounded, so
// that it doesn't matter how the allowance is later split into claims.
pub spec fn total_cost(households: Map<Name, Household>, classes: [Class], level: Int) -> Int {
  known_cost(households, level) + unreported_cost(classes, level)
}

pub fn cost_in_parts(households: Map<Name, Household>, classes: [Class], level: Level) -> i128 {
  claim result == total_cost(households, classes, level)

  var known: i128 = 0
  for _, household in households {
    known += max(
      i128(household.paid.units) * whole,
      household.parts(level, :assessed) + household.parts(level, :open),
    )
  }

  known + unreported_in_parts(classes, level)
}

pub fn unreported_in_parts(classes: [Class], level: Level) -> i128 {
  claim result == unreported_cost(classes, level)

  var total: i128 = 0
  for rank, class in classes {
    total += i128(class.allowance.units) * percent_at(level, rank).units
  }

  total
}

pub fn safe_level(cap: Money, households: Map<Name, Household>, classes: [Class]) -> Level {
  proved require households.values().sum(household => household.paid.units) <= cap.units

  // The fund can afford this level, and can't afford any higher one.
  claim result <= classes.size * whole
  claim total_cost(households, classes, result) <= cap.units * whole
  claim every higher in result + 1..=classes.size * whole {
    total_cost(households, classes, higher) > cap.units * whole
  } by {
    cost_rises(households, classes, result + 1, higher)
  }

  proof level_zero_costs_what_was_paid(households, classes)
  var affordable: Level = 0, too_high = classes.size * whole + 1
  while too_high - affordable > 1 {
    // The cost only rises with the level, so the answer stays between these two.
    invariant total_cost(households, classes, affordable) <= cap.units * whole
    invariant too_high > classes.size * whole
      or total_cost(households, classes, too_high) > cap.units * whole

    middle = affordable + (too_high - affordable) / 2
    if cost_in_parts(households, classes, middle) <= i128(cap.units) * whole {
      affordable = middle
    } else {
      too_high = middle
    }
  }

  affordable
}

proof fn level_zero_costs_what_was_paid(households: Map<Name, Household>, classes: [Class]) {
  claim total_cost(households, classes, 0)
    == households.values().sum(household => household.paid.units) * whole
}

pub proof fn cost_rises(households: Map<Name, Household>, classes: [Class], low: Int, high: Int) {
  require low <= high
  claim total_cost(households, classes, low) <= total_cost(households, classes, high)

  prove every household in households.values() {
    final_cost(household, low) <= final_cost(household, high)
  }
}
