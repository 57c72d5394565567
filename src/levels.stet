// The five levels of a round. A `Level` is one number that gives every class its percentage.
//
// - The safe level is the one that the round sets, and that its reserves are held at. It's the
//   highest that the cap covers, counting the money already paid, and every open estimate and
//   allowance with its margin. Rounding may let it stay at one that an earlier round set.
// - The expected level is what the safe one would be if every margin were 0. It's never lower.
// - The even level is the highest that the cap would cover if nothing had been paid, with no
//   margins. README.md calls it the even split.
// - The fair level is the one that an excess is measured from, since neither caution nor an empty
//   fund makes a payment too large. It's the even level, unless rounding has kept the expected one
//   higher.
// - The payable level is the one that households are brought up to. It's the safe level, or the
//   highest below it whose payments fit the round's limit.
//
// The files in levels/ find them, and costs.stet there says what a level costs.

import ./amounts { Money, Name }
import ./households { Household, Level }
import ./levels/even { find_even_level, is_even_level }
import ./levels/payable { find_payable_level, is_payable_level }
import ./levels/safe { SafeAndExpected, find_safe_and_expected, is_expected_level, is_safe_level }
import ./reserving { Class }
import ./rounds { Round }

pub data Levels { safe: Level, expected: Level, even: Level, fair: Level, payable: Level }

pub fn find_levels(
  cap: Money,
  households: Map<Name, Household>,
  classes: [Class],
  earlier: [Round],
  limit: Money?,
) -> Levels {
  proved require households.values().sum(household => household.paid.units) <= cap.units

  claim is_safe_level(result.safe, cap, households, classes, earlier)
  claim is_expected_level(result.expected, cap, households, classes, earlier)
  claim is_even_level(result.even, cap, households, classes)
  claim result.fair == max(result.even, result.expected)
  claim is_payable_level(result.payable, limit, households, result.safe)

  SafeAndExpected { safe, expected } = find_safe_and_expected(cap, households, classes, earlier)
  even = find_even_level(cap, households, classes)
  Levels {
    safe,
    expected,
    even,
    fair: max(even, expected),
    payable: find_payable_level(limit, households, safe),
  }
}
