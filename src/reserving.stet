// Finds the highest level of payout that a fund can keep up if every estimate and allowance is
// too low by its whole margin, and the one that it can expect if they come true.

import ./amounts { Margin, Money, Name, grains_in_cent, whole }
import ./households { Household, Level, percent_at, rate }
import ./levels/search { Search }

// A class of claims, with the allowance for its losses that nobody has reported yet.
pub data Class { name: Name, allowance: Money, margin: Margin = 0 }

pub fn without_margins(classes: [Class]) -> List<Class> {
  classes.map(class => Class { ..class, margin: 0 })
}

pub spec fn margin_at(classes: [Class], rank: Int) -> Int {
  if classes.get(rank) is some(class) { class.margin } else { 0 }
}

// What the margins add to the worth of a household's open claims, in grains.
pub spec fn margin_grains(household: Household, classes: [Class], level: Int) -> Int {
  claim result >= 0

  household.losses.values().sum(loss => if loss.status == :open {
    loss.amount.units * margin_at(classes, loss.rank) * rate(level, loss.rank)
  } else {
    0
  })
}

// What all of a household's claims are worth with the margins, in grains.
pub spec fn padded_grains(household: Household, classes: [Class], level: Int) -> Int {
  (household.worth(level, :assessed) + household.worth(level, :open)) * 100
    + margin_grains(household, classes, level)
}

// What a household may have cost in the end, in grains. Money that it has above its share isn't
// coming back, so it can't be counted on for anybody else.
pub spec fn final_grains(household: Household, classes: [Class], level: Int) -> Int {
  max(household.paid.units * grains_in_cent, padded_grains(household, classes, level))
}

pub spec fn known_grains(households: Map<Name, Household>, classes: [Class], level: Int) -> Int {
  households.values().sum(household => final_grains(household, classes, level))
}

pub spec fn unreported_grains(classes: [Class], level: Int) -> Int {
  range_list(0, classes.size)
    .sum(rank => classes[rank].allowance.units * (100 + classes[rank].margin) * rate(level, rank))
}

// What the fund has to hold, in grains, to bring everybody up to this level. Nothing is rounded, so
// that it doesn't matter how the allowance is later split into claims.
pub spec fn exact_grains(households: Map<Name, Household>, classes: [Class], level: Int) -> Int {
  known_grains(households, classes, level) + unreported_grains(classes, level)
}

// What it has to hold, in parts, if every estimate and allowance comes true.
pub spec fn expected_parts(households: Map<Name, Household>, classes: [Class], level: Int) -> Int {
  households.values().sum(
    household => max(
      household.paid.units * whole,
      household.worth(level, :assessed) + household.worth(level, :open),
    )
  ) + range_list(0, classes.size).sum(rank => classes[rank].allowance.units * rate(level, rank))
}

pub fn count_exact_grains(
  households: Map<Name, Household>,
  classes: [Class],
  level: Level,
) -> i128 {
  claim result == exact_grains(households, classes, level)

  var known: i128 = 0
  for _, household in households { known += count_final_grains(household, classes, level) }
  known + count_unreported_grains(classes, level)
}

pub fn count_final_grains(household: Household, classes: [Class], level: Level) -> i128 {
  claim result == final_grains(household, classes, level)

  max(in_grains(household.paid), count_padded_grains(household, classes, level))
}

fn in_grains(amount: Money) -> i128 {
  claim result == amount.units * grains_in_cent

  i128(amount.units) * grains_in_cent
}

pub fn count_padded_grains(household: Household, classes: [Class], level: Level) -> i128 {
  claim result == padded_grains(household, classes, level)

  var total: i128 = 0
  for _, loss in household.losses {
    margin = if loss.status is :open { classes[loss.rank].margin } else { 0 }
    grains_each = (100 + margin) * percent_at(level, loss.rank).units
    total += i128(loss.amount.units) * grains_each
  }

  total
}

pub fn count_unreported_grains(classes: [Class], level: Level) -> i128 {
  claim result == unreported_grains(classes, level)

  var total: i128 = 0
  for rank, class in classes {
    total += i128(class.allowance.units) * (100 + class.margin) * percent_at(level, rank).units
  }

  total
}

// The level that a round sets, and the one that it would set if every margin were 0.
pub data Levels { safe: Level, expected: Level }

spec fn brackets_the_cap(
  search: Search,
  cap: Money,
  households: Map<Name, Household>,
  classes: [Class],
) -> Bool {
  search.affordable < search.too_high <= classes.size * whole + 1
    and exact_grains(households, classes, search.affordable) <= cap.units * grains_in_cent
    and (search.too_high > classes.size * whole
      or exact_grains(households, classes, search.too_high) > cap.units * grains_in_cent)
}

// The highest levels that the cap covers with nothing rounded.
pub fn find_levels(cap: Money, households: Map<Name, Household>, classes: [Class]) -> Levels {
  proved require households.values().sum(household => household.paid.units) <= cap.units

  // The fund can afford this level, and can't afford any higher one.
  claim result.safe <= classes.size * whole
  claim exact_grains(households, classes, result.safe) <= cap.units * grains_in_cent
  claim every higher in result.safe + 1..=classes.size * whole {
    exact_grains(households, classes, higher) > cap.units * grains_in_cent
  } by {
    exact_cost_rises(households, classes, result.safe + 1, higher)
  }

  // The same goes for the expected level, without the margins.
  claim result.expected <= classes.size * whole
  claim expected_parts(households, classes, result.expected) <= cap.units * whole
  claim every higher in result.expected + 1..=classes.size * whole {
    expected_parts(households, classes, higher) > cap.units * whole
  }

  bare = without_margins(classes)
  proof level_zero_costs_what_was_paid(households, classes)
  var safe = Search { affordable: 0, too_high: classes.size * whole + 1 }, expected = copy safe
  while not (safe.is_done() and expected.is_done()) {
    invariant brackets_the_cap(safe, cap, households, classes)
    invariant brackets_the_cap(expected, cap, households, bare)

    (cost, bare_cost) =
      count_exact_grains_twice(households, classes, safe.middle(), bare, expected.middle())
    safe.narrow(cost <= in_grains(cap))
    expected.narrow(bare_cost <= in_grains(cap))
  }

  proof bare_cost_is_expected(households, classes, bare, expected.affordable)
  prove every higher in expected.affordable + 1..=classes.size * whole {
    expected_parts(households, classes, higher) > cap.units * whole
  } by {
    exact_cost_rises(households, bare, expected.affordable + 1, higher)
    bare_cost_is_expected(households, classes, bare, higher)
  }

  Levels { safe: safe.affordable, expected: expected.affordable }
}

// Most of a search's time goes on fetching the households, so the two searches share each pass.
fn count_exact_grains_twice(
  households: Map<Name, Household>,
  classes: [Class],
  level: Level,
  bare: [Class],
  bare_level: Level,
) -> (i128, i128) {
  claim result.0 == exact_grains(households, classes, level)
  claim result.1 == exact_grains(households, bare, bare_level)

  var known: i128 = 0, bare_known: i128 = 0
  for _, household in households {
    known += count_final_grains(household, classes, level)
    bare_known += count_final_grains(household, bare, bare_level)
  }

  (
    known + count_unreported_grains(classes, level),
    bare_known + count_unreported_grains(bare, bare_level),
  )
}

pub proof fn bare_cost_is_expected(
  households: Map<Name, Household>,
  classes: [Class],
  bare: [Class],
  level: Int,
) {
  require bare.size == classes.size
  require every rank, class in bare {
    class.margin == 0 and class.allowance == classes[rank].allowance
  }

  claim exact_grains(households, bare, level) == expected_parts(households, classes, level) * 100

  prove every household in households.values() { margin_grains(household, bare, level) == 0 }
}

proof fn level_zero_costs_what_was_paid(households: Map<Name, Household>, classes: [Class]) {
  claim exact_grains(households, classes, 0)
    == households.values().sum(household => household.paid.units) * grains_in_cent
}

pub proof fn exact_cost_rises(
  households: Map<Name, Household>,
  classes: [Class],
  low: Int,
  high: Int,
) {
  require low <= high
  claim exact_grains(households, classes, low) <= exact_grains(households, classes, high)

  prove every household in households.values() {
    final_grains(household, classes, low) <= final_grains(household, classes, high)
  }
}
