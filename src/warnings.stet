// Finds where a percentage has fallen, somebody has had more than an even split, or a margin looks
// too small. Nothing is taken back, so these are only for the administrator to know.

import ./amounts { Amount, Money, Name, Percent, grains_in_cent, whole }
import ./households { Household, Level, percent_at, rate }
import ./levels/keeping { count_grains_to_restore, grains_to_restore }
import ./overruns { Overrun, lists_overruns, overruns_in }
import ./reserving { Class, has_distinct_names }
import ./rounds { Round, is_numbered, paid_above }

pub data Warnings {
  // The classes that have been assessed above their estimates by more than their margin.
  overruns: Map<Name, Overrun> = Map(),
  // The classes whose percentage is below one that an earlier round set.
  fallen: List<Fall> = [],
  // What earlier rounds paid each household above its share of an even split.
  overpaid: Map<Name, Money> = Map(),
  // What its advances did.
  over_advanced: Map<Name, Money> = Map(),
}

pub data Fall {
  class: Name,
  // The first round that set the class's highest percentage, and that percentage.
  round: Size,
  percent: Percent,
  // How much larger the cap has to be to get back there, or none if no amount is that large.
  shortfall: Money?,
}

pub spec fn amount_for(amounts: Map<Name, Money>, name: Name) -> Int {
  if amounts.get(name) is some(amount) { amount.units } else { 0 }
}

// Nobody is named for an excess of 0, and nor is anybody that the fund doesn't know.
pub spec fn are_real(excesses: Map<Name, Money>, households: Map<Name, Household>) -> Bool {
  every name, excess in excesses { excess > 0 and households.has(name) }
}

// They give every excess over the fair level, every percentage that's above the safe one and every
// margin that was too small, and nothing else.
pub spec fn are_warnings_of(
  warnings: Warnings,
  cap: Money,
  households: Map<Name, Household>,
  classes: [Class],
  earlier: [Round],
  safe: Int,
  fair: Int,
) -> Bool {
  (every name, household in households { is_warned_of(warnings, name, household, earlier, fair) })
    and are_real(warnings.overpaid, households)
    and are_real(warnings.over_advanced, households)
    and lists_falls(warnings.fallen, cap, households, classes, earlier, safe)
    and lists_overruns(warnings.overruns, households, classes)
}

pub fn warnings_at(
  cap: Money,
  households: Map<Name, Household>,
  classes: [Class],
  earlier: [Round],
  safe: Level,
  fair: Level,
) -> Warnings {
  proved require is_numbered(earlier), has_distinct_names(classes)
  proved require every name, household in households {
    every share: Int {
      paid_above(earlier, name, share) <= max(household.paid.units - share, 0)
    }
  }

  claim are_warnings_of(result, cap, households, classes, earlier, safe, fair)

  var overpaid = Map<Name, Money>(), over_advanced = Map<Name, Money>()
  for name, household in households {
    invariant are_real(overpaid, households) and are_real(over_advanced, households)
    invariant every other, _ in overpaid { not _rest.has(other) }
    invariant every other, _ in over_advanced { not _rest.has(other) }
    invariant every other, done in households {
      _rest.has(other)
        or is_warned_of(Warnings { overpaid, over_advanced }, other, done, earlier, fair)
    }

    share = household.share_with_estimates(fair)
    if household.paid <= share { continue }
    by_rounds = excess_from_rounds(earlier, name, share)
    by_advances = household.paid - share - by_rounds
    if by_rounds > 0 { overpaid[name] = by_rounds }
    if by_advances > 0 { over_advanced[name] = by_advances }
  }

  Warnings {
    overruns: overruns_in(households, classes),
    fallen: falls_at(cap, households, classes, earlier, safe),
    overpaid,
    over_advanced,
  }
}

// Advances may lie between the payments, so each payment is placed by its own total to date.
fn excess_from_rounds(earlier: [Round], name: Name, share: Money) -> Money {
  claim result.units == paid_above(earlier, name, share.units)

  var excess: Money = 0
  for round in earlier {
    payment = round.payments.get(name) else continue
    if payment.to_date > share { excess += min(payment.to_date - share, payment.amount) }
  }

  excess
}

fn falls_at(
  cap: Money,
  households: Map<Name, Household>,
  classes: [Class],
  earlier: [Round],
  level: Level,
) -> List<Fall> {
  proved require is_numbered(earlier)
  claim lists_falls(result, cap, households, classes, earlier, level)

  var fallen = List<Fall>()
  for rank, class in classes {
    invariant fallen.size == fallen_ranks(earlier, rank, level).size
    invariant every at, done in fallen_ranks(earlier, rank, level) {
      is_fall_of(fallen[at], done, cap, households, classes, earlier)
    }

    (round, percent) = highest_percent(earlier, rank) else continue
    if percent <= percent_at(level, rank) { continue }
    cost = count_grains_to_restore(households, classes, rank * whole + percent.units)
    cents = Int.of((cost + grains_in_cent - 1) / grains_in_cent - cap.units)
    fallen.push(Fall {
      class: class.name,
      round,
      percent,
      shortfall: cents.map(units => Amount.units(units)),
    })
  }

  fallen
}

// Every cent that the household has above its share at this level is reported, and no more.
pub spec fn is_warned_of(
  warnings: Warnings,
  name: Name,
  household: Household,
  earlier: [Round],
  level: Int,
) -> Bool {
  share = (household.worth(level, :assessed) + household.worth(level, :open)) / whole
  amount_for(warnings.overpaid, name) + amount_for(warnings.over_advanced, name)
      == max(household.paid.units - share, 0)
    and amount_for(warnings.overpaid, name) == paid_above(earlier, name, share)
}

// The steps that a round set for a class. If the class had no assessed damage they count as 0,
// since nobody was paid at that percentage.
pub spec fn precedent(round: Round, rank: Int) -> Int {
  if round.percentages.get(rank) is some(set) and set.assessed_claims > 0 {
    set.percent.units
  } else {
    0
  }
}

pub spec fn has_fallen(earlier: [Round], rank: Int, level: Int) -> Bool {
  any round in earlier { precedent(round, rank) > rate(level, rank) }
}

pub spec fn fallen_ranks(earlier: [Round], class_count: Int, level: Int) -> [Int] {
  range_list(0, class_count).filter(rank => has_fallen(earlier, rank, level))
}

// There's one entry for each class that has fallen, in order, and no others.
pub spec fn lists_falls(
  fallen: [Fall],
  cap: Money,
  households: Map<Name, Household>,
  classes: [Class],
  earlier: [Round],
  level: Int,
) -> Bool {
  ranks = fallen_ranks(earlier, classes.size, level)
  fallen.size == ranks.size and every at, rank in ranks {
    is_fall_of(fallen[at], rank, cap, households, classes, earlier)
  }
}

pub spec fn is_fall_of(
  fall: Fall,
  rank: Int,
  cap: Money,
  households: Map<Name, Household>,
  classes: [Class],
  earlier: [Round],
) -> Bool {
  classes.get(rank)?.name == fall.class
    and is_first_peak(earlier, rank, fall.round, fall.percent.units)
    and is_shortfall(
      fall.shortfall,
      cap,
      grains_to_restore(households, classes, rank * whole + fall.percent.units),
    )
}

// The round with this number set these steps, none before it set as many, and none set more.
pub spec fn is_first_peak(earlier: [Round], rank: Int, number: Int, steps: Int) -> Bool {
  1 <= number <= earlier.size
    and steps > 0
    and precedent(earlier[number - 1], rank) == steps
    and (every at in 0..number - 1 { precedent(earlier[at], rank) < steps })
    and (every round in earlier { precedent(round, rank) <= steps })
}

// With the shortfall, the cap covers this cost in grains, and with a cent less it doesn't.
pub spec fn is_shortfall(shortfall: Money?, cap: Money, cost: Int) -> Bool {
  if shortfall is some(more) {
    (cap.units + more.units - 1) * grains_in_cent
      < cost
      <= (cap.units + more.units) * grains_in_cent
  } else {
    cost > (cap.units + Int.max_value()) * grains_in_cent
  }
}

fn highest_percent(earlier: [Round], rank: Size) -> (Size, Percent)? {
  proved require is_numbered(earlier)
  claim if result is some((number, percent)) {
    is_first_peak(earlier, rank, number, percent.units)
  } else {
    every round in earlier { precedent(round, rank) == 0 }
  }

  var highest: (Size, Percent)? = none
  for round in earlier {
    set = round.percentages[rank]
    if set.assessed_claims > 0 and set.percent > (highest?.1 else 0) {
      highest = (round.number, set.percent)
    }
  }

  highest
}
