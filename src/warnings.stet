// Finds where earlier payments were more than the fund can now match. Nothing is taken back, so
// these are only for the administrator to know.

import ./amounts { Amount, Money, Name, Percent, whole }
import ./households { Household, Level, percent_at }
import ./reserving { Class, cost_in_parts }
import ./rounds { Round }

pub data Warnings {
  // The classes whose percentage is below one that an earlier round set.
  fallen: List<Fall> = [],
  // How far earlier rounds took each household above the share that it can now expect.
  overpaid: Map<Name, Money> = Map(),
  // How much further its advances did.
  over_advanced: Map<Name, Money> = Map(),
}

pub data Fall {
  class: Name,
  // The first round that set the class's highest percentage, and that percentage.
  round: Size,
  percent: Percent,
  // How much larger the cap has to be to get back there, or none if no amount is that large.
  shortfall: Money?,
}

pub spec fn amount_for(amounts: Map<Name, Money>, name: Name) -> Int {
  if amounts.get(name) is some(amount) { amount.units } else { 0 }
}

pub fn warnings_at(
  cap: Money,
  households: Map<Name, Household>,
  classes: [Class],
  earlier: [Round],
  level: Level,
) -> Warnings {
  claim every name, household in households { is_warned_of(result, name, household, level) }

  var overpaid = Map<Name, Money>(), over_advanced = Map<Name, Money>()
  for name, household in households {
    invariant every other, _ in overpaid { households.has(other) and not _rest.has(other) }
    invariant every other, _ in over_advanced { households.has(other) and not _rest.has(other) }
    invariant every other, done in households {
      _rest.has(other) or is_warned_of(Warnings { overpaid, over_advanced }, other, done, level)
    }

    share = household.expected_share(level)
    by_rounds = max(household.raised_to - share, 0)
    by_advances = household.paid - share - by_rounds
    if by_rounds > 0 { overpaid[name] = by_rounds }
    if by_advances > 0 { over_advanced[name] = by_advances }
  }

  var fallen = List<Fall>()
  for rank, class in classes {
    (round, percent) = highest_percent(earlier, rank) else continue
    if percent <= percent_at(level, rank) { continue }
    cost = cost_in_parts(households, classes, rank * whole + percent.units)
    cents = Int.of((cost + whole - 1) / whole - cap.units)
    fallen.push(Fall {
      class: class.name,
      round,
      percent,
      shortfall: cents.map(units => Amount.units(units)),
    })
  }

  Warnings { fallen, overpaid, over_advanced }
}

// Every cent that the household has above its expected share is reported, and no more.
pub spec fn is_warned_of(warnings: Warnings, name: Name, household: Household, level: Int) -> Bool {
  share = (household.worth(level, :assessed) + household.worth(level, :open)) / whole
  amount_for(warnings.overpaid, name) + amount_for(warnings.over_advanced, name)
      == max(household.paid.units - share, 0)
    and amount_for(warnings.overpaid, name) == max(household.raised_to.units - share, 0)
}

// A round in which the class had no assessed damage is left out, since it paid nobody at that
// percentage.
fn highest_percent(earlier: [Round], rank: Size) -> (Size, Percent)? {
  var highest: (Size, Percent)? = none
  for round in earlier {
    set = round.percentages[rank]
    if set.assessed_claims > 0 and set.percent > (highest?.1 else 0) {
      highest = (round.number, set.percent)
    }
  }

  highest
}
