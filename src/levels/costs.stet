// What a level would cost the fund, counting the money that it has already paid.
//
//                    with the margins   without them
//   nothing rounded  exact_grains       expected_parts
//   as in a balance  rounded_cents      rounded_expected_cents
//
// Each name ends in its unit, and amounts.stet explains those. A `count_` function is the code that
// adds up the spec function of the same name.

import ../amounts { Money, Name, grains_in_cent, whole }
import ../households { Household, Level, rate }
import ../reserving {
  Class, count_padded_grains, count_unreported_grains, margin_grains, padded_grains,
  unreported_grains,
}

// What a household may have cost in the end, in grains. Money that it has above its share isn't
// coming back, so it can't be counted on for anybody else.
pub spec fn final_grains(household: Household, classes: [Class], level: Int) -> Int {
  max(household.paid.units * grains_in_cent, padded_grains(household, classes, level))
}

pub spec fn known_grains(households: Map<Name, Household>, classes: [Class], level: Int) -> Int {
  households.values().sum(household => final_grains(household, classes, level))
}

// What the fund has to hold, in grains, to bring everybody up to this level. Nothing is rounded, so
// that it doesn't matter how the allowance is later split into claims.
pub spec fn exact_grains(households: Map<Name, Household>, classes: [Class], level: Int) -> Int {
  known_grains(households, classes, level) + unreported_grains(classes, level)
}

// What it has to hold, in parts, if every estimate and allowance comes true.
pub spec fn expected_parts(households: Map<Name, Household>, classes: [Class], level: Int) -> Int {
  households.values().sum(
    household => max(
      household.paid.units * whole,
      household.worth(level, :assessed) + household.worth(level, :open),
    )
  ) + range_list(0, classes.size).sum(rank => classes[rank].allowance.units * rate(level, rank))
}

// The money paid, the payments due and the reserves for open claims, in cents, rounded as a balance
// rounds them.
pub spec fn rounded_cents(households: Map<Name, Household>, classes: [Class], level: Int) -> Int {
  households.values().sum(household => final_grains(household, classes, level) / grains_in_cent)
}

// The same without the margins.
pub spec fn rounded_expected_cents(households: Map<Name, Household>, level: Int) -> Int {
  households.values().sum(
    household => max(
      household.paid.units,
      (household.worth(level, :assessed) + household.worth(level, :open)) / whole,
    )
  )
}

pub spec fn costs_the_same(
  now: Map<Name, Household>,
  before: Map<Name, Household>,
  classes: [Class],
  level: Int,
) -> Bool {
  known_grains(now, classes, level) == known_grains(before, classes, level)
    and rounded_cents(now, classes, level) == rounded_cents(before, classes, level)
}

pub fn count_final_grains(household: Household, classes: [Class], level: Level) -> i128 {
  claim result == final_grains(household, classes, level)

  max(in_grains(household.paid), count_padded_grains(household, classes, level))
}

pub fn count_exact_grains(
  households: Map<Name, Household>,
  classes: [Class],
  level: Level,
) -> i128 {
  claim result == exact_grains(households, classes, level)

  var known: i128 = 0
  for _, household in households { known += count_final_grains(household, classes, level) }
  known + count_unreported_grains(classes, level)
}

pub fn count_rounded_cents(
  households: Map<Name, Household>,
  classes: [Class],
  level: Level,
) -> i128 {
  claim result == rounded_cents(households, classes, level)

  var total: i128 = 0
  for _, household in households {
    total += count_final_grains(household, classes, level) / grains_in_cent
  }

  total
}

pub fn in_grains(amount: Money) -> i128 {
  claim result == amount.units * grains_in_cent

  i128(amount.units) * grains_in_cent
}

pub proof fn level_zero_costs_what_was_paid(households: Map<Name, Household>, classes: [Class]) {
  claim exact_grains(households, classes, 0)
    == households.values().sum(household => household.paid.units) * grains_in_cent
}

pub proof fn exact_cost_rises(
  households: Map<Name, Household>,
  classes: [Class],
  low: Int,
  high: Int,
) {
  require low <= high
  claim exact_grains(households, classes, low) <= exact_grains(households, classes, high)

  prove every household in households.values() {
    final_grains(household, classes, low) <= final_grains(household, classes, high)
  }
}

pub proof fn rounded_cost_rises(
  households: Map<Name, Household>,
  classes: [Class],
  low: Int,
  high: Int,
) {
  require low <= high
  claim rounded_cents(households, classes, low) <= rounded_cents(households, classes, high)

  prove every household in households.values() {
    final_grains(household, classes, low) <= final_grains(household, classes, high)
  }
}

pub proof fn rounding_only_saves(households: Map<Name, Household>, classes: [Class], level: Int) {
  claim rounded_cents(households, classes, level) * grains_in_cent
    <= exact_grains(households, classes, level)
}

pub proof fn bare_cost_is_expected(
  households: Map<Name, Household>,
  classes: [Class],
  bare: [Class],
  level: Int,
) {
  require bare.size == classes.size
  require every rank, class in bare {
    class.margin == 0 and class.allowance == classes[rank].allowance
  }

  claim exact_grains(households, bare, level) == expected_parts(households, classes, level) * 100

  prove every household in households.values() { margin_grains(household, bare, level) == 0 }
}

pub proof fn rounded_bare_cost_is_expected(
  households: Map<Name, Household>,
  bare: [Class],
  level: Int,
) {
  require every class in bare { class.margin == 0 }
  claim rounded_cents(households, bare, level) == rounded_expected_cents(households, level)

  prove every household in households.values() { margin_grains(household, bare, level) == 0 }
}

pub proof fn dues_are_part_of_the_cost(
  households: Map<Name, Household>,
  classes: [Class],
  level: Int,
) {
  claim households.values().sum(household => household.paid.units)
      + households.values().sum(household => max(household.share(level) - household.paid.units, 0))
    <= rounded_cents(households, classes, level)
}
