// Finds the highest levels that the cap covers with nothing rounded.

import ../amounts { Money, Name, grains_in_cent, whole }
import ../households { Household, Level }
import ../reserving { Class, count_unreported_grains, without_margins }
import ./costs {
  bare_cost_is_expected, count_final_grains, exact_cost_rises, exact_grains, expected_parts,
  in_grains, level_zero_costs_what_was_paid,
}
import ./search { Search }

// One is with the margins, and the other without. A round may keep higher ones, as safe.stet says.
pub data ExactLevels { padded: Level, bare: Level }

pub fn find_exact_levels(
  cap: Money,
  households: Map<Name, Household>,
  classes: [Class],
) -> ExactLevels {
  proved require households.values().sum(household => household.paid.units) <= cap.units

  // The fund can afford this level, and can't afford any higher one.
  claim result.padded <= classes.size * whole
  claim exact_grains(households, classes, result.padded) <= cap.units * grains_in_cent
  claim every higher in result.padded + 1..=classes.size * whole {
    exact_grains(households, classes, higher) > cap.units * grains_in_cent
  } by {
    exact_cost_rises(households, classes, result.padded + 1, higher)
  }

  // The same goes for the other level, without the margins.
  claim result.bare <= classes.size * whole
  claim expected_parts(households, classes, result.bare) <= cap.units * whole
  claim every higher in result.bare + 1..=classes.size * whole {
    expected_parts(households, classes, higher) > cap.units * whole
  }

  bare = without_margins(classes)
  proof level_zero_costs_what_was_paid(households, classes)
  var safe = Search { affordable: 0, too_high: classes.size * whole + 1 }, expected = copy safe
  while not (safe.is_done() and expected.is_done()) {
    invariant brackets_the_cap(safe, cap, households, classes)
    invariant brackets_the_cap(expected, cap, households, bare)

    (cost, bare_cost) =
      count_exact_grains_twice(households, classes, safe.middle(), bare, expected.middle())
    safe.narrow(cost <= in_grains(cap))
    expected.narrow(bare_cost <= in_grains(cap))
  }

  proof bare_cost_is_expected(households, classes, bare, expected.affordable)
  prove every higher in expected.affordable + 1..=classes.size * whole {
    expected_parts(households, classes, higher) > cap.units * whole
  } by {
    exact_cost_rises(households, bare, expected.affordable + 1, higher)
    bare_cost_is_expected(households, classes, bare, higher)
  }

  ExactLevels { padded: safe.affordable, bare: expected.affordable }
}

spec fn brackets_the_cap(
  search: Search,
  cap: Money,
  households: Map<Name, Household>,
  classes: [Class],
) -> Bool {
  search.affordable < search.too_high <= classes.size * whole + 1
    and exact_grains(households, classes, search.affordable) <= cap.units * grains_in_cent
    and (search.too_high > classes.size * whole
      or exact_grains(households, classes, search.too_high) > cap.units * grains_in_cent)
}

// Most of a search's time goes on fetching the households, so the two searches share each pass.
fn count_exact_grains_twice(
  households: Map<Name, Household>,
  classes: [Class],
  level: Level,
  bare: [Class],
  bare_level: Level,
) -> (i128, i128) {
  claim result.0 == exact_grains(households, classes, level)
  claim result.1 == exact_grains(households, bare, bare_level)

  var known: i128 = 0, bare_known: i128 = 0
  for _, household in households {
    known += count_final_grains(household, classes, level)
    bare_known += count_final_grains(household, bare, bare_level)
  }

  (
    known + count_unreported_grains(classes, level),
    bare_known + count_unreported_grains(bare, bare_level),
  )
}
