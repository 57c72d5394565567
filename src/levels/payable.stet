// Finds the payable level, which keeps a round's payments within its limit.

import ../amounts { Money, Name }
import ../households { Household, Level }
import ./search { Search }

// What it takes to bring every household up to its share at this level, in cents.
pub spec fn due_cents(households: Map<Name, Household>, level: Int) -> Int {
  households.values().sum(household => max(household.share(level) - household.paid.units, 0))
}

pub spec fn is_payable_level(
  level: Int,
  limit: Money?,
  households: Map<Name, Household>,
  safe: Int,
) -> Bool {
  cash = limit else return level == safe
  level <= safe
    and due_cents(households, level) <= cash.units
    and every higher in level + 1..=safe { due_cents(households, higher) > cash.units }
}

// The highest level, up to `safe`, whose payments fit the limit. Cutting each payment in proportion
// would move a household that's ahead higher still, while another was behind.
pub fn find_payable_level(limit: Money?, households: Map<Name, Household>, safe: Level) -> Level {
  claim is_payable_level(result, limit, households, safe)

  cash = limit else return safe
  if total_due(households, safe) <= cash { return safe }

  var search = Search { affordable: 0, too_high: safe }
  while not search.is_done() {
    invariant search.affordable < search.too_high <= safe
    invariant due_cents(households, search.affordable) <= cash.units
    invariant due_cents(households, search.too_high) > cash.units

    search.narrow(total_due(households, search.middle()) <= cash)
  }

  prove every higher in search.affordable + 1..=safe {
    due_cents(households, higher) > cash.units
  } by {
    due_rises(households, search.too_high, higher)
  }

  search.affordable
}

fn total_due(households: Map<Name, Household>, level: Level) -> Money {
  claim result.units == due_cents(households, level)

  var total: Money = 0
  for _, household in households { total += household.due(level) }
  total
}

pub proof fn due_rises(households: Map<Name, Household>, low: Int, high: Int) {
  require low <= high
  claim every household in households.values() { household.share(low) <= household.share(high) }
  claim due_cents(households, low) <= due_cents(households, high)
}
