// Finds the safe level, and the expected one, which is what it would be with no margins. Each is
// found with nothing rounded, and then raised to any level that may be kept.

import ../amounts { Money, Name, grains_in_cent, whole }
import ../households { Household, Level, rate }
import ../reserving { Class, without_margins }
import ../rounds { Round }
import ./costs {
  costs_the_same, rounded_bare_cost_is_expected, rounded_cents, rounded_expected_cents,
  rounding_only_saves,
}
import ./exact { find_exact_levels }
import ./keeping { grains_to_set, highest_kept, keepable_levels, parts_to_expect }

// The cap covers this level, and no higher one.
pub spec fn is_safe_level(
  level: Int,
  cap: Money,
  households: Map<Name, Household>,
  classes: [Class],
  earlier: [Round],
) -> Bool {
  level <= classes.size * whole
    and grains_to_set(households, classes, earlier, level) <= cap.units * grains_in_cent
    and every higher in level + 1..=classes.size * whole {
      grains_to_set(households, classes, earlier, higher) > cap.units * grains_in_cent
    }
}

// The same without the margins.
pub spec fn is_expected_level(
  level: Int,
  cap: Money,
  households: Map<Name, Household>,
  classes: [Class],
  earlier: [Round],
) -> Bool {
  level <= classes.size * whole
    and parts_to_expect(households, classes, earlier, level) <= cap.units * whole
    and every higher in level + 1..=classes.size * whole {
      parts_to_expect(households, classes, earlier, higher) > cap.units * whole
    }
}

pub data SafeAndExpected { safe: Level, expected: Level }

pub fn find_safe_and_expected(
  cap: Money,
  households: Map<Name, Household>,
  classes: [Class],
  earlier: [Round],
) -> SafeAndExpected {
  proved require households.values().sum(household => household.paid.units) <= cap.units

  claim is_safe_level(result.safe, cap, households, classes, earlier)
  claim is_expected_level(result.expected, cap, households, classes, earlier)

  exact = find_exact_levels(cap, households, classes)
  keepable = keepable_levels(classes, earlier)
  bare = without_margins(classes)
  safe = highest_kept(exact.padded, keepable, cap, households, classes)
  expected = highest_kept(exact.bare, keepable, cap, households, bare)

  proof rounding_only_saves(households, classes, safe)
  prove every level: Int {
    rounded_cents(households, bare, level) == rounded_expected_cents(households, level)
  } by {
    rounded_bare_cost_is_expected(households, bare, level)
  }

  SafeAndExpected { safe, expected }
}

// A round sets no level above its own, and its payments add nothing to the cost of one that high.
pub proof fn paying_keeps_the_level(
  level: Level,
  cap: Money,
  before: Map<Name, Household>,
  after: Map<Name, Household>,
  classes: [Class],
  earlier: [Round],
  round: Round,
) {
  require is_safe_level(level, cap, before, classes, earlier)
  require every rank, shown in round.percentages { shown.percent.units == rate(level, rank) }
  require every higher: Level {
    if higher >= level { costs_the_same(after, before, classes, higher) }
  }

  claim every next: Level {
    if is_safe_level(next, cap, after, classes, earlier + [round]) { next == level }
  } by {
    rounding_only_saves(before, classes, level)
  }
}
