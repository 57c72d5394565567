// Finds the even level, which splits the cap as if nothing had been paid.

import ../amounts { Money, Name, whole }
import ../households { Household, Level, percent_at, rate }
import ../reserving { Class }
import ./search { Search }

// What the fund would have to hold, in parts, if nothing had been paid and there were no margins.
pub spec fn even_parts(households: Map<Name, Household>, classes: [Class], level: Int) -> Int {
  households.values()
      .sum(household => household.worth(level, :assessed) + household.worth(level, :open))
    + range_list(0, classes.size).sum(rank => classes[rank].allowance.units * rate(level, rank))
}

// The cap would cover this level if nothing had been paid, and no higher one.
pub spec fn is_even_level(
  level: Int,
  cap: Money,
  households: Map<Name, Household>,
  classes: [Class],
) -> Bool {
  level <= classes.size * whole
    and even_parts(households, classes, level) <= cap.units * whole
    and every higher in level + 1..=classes.size * whole {
      even_parts(households, classes, higher) > cap.units * whole
    }
}

pub fn find_even_level(cap: Money, households: Map<Name, Household>, classes: [Class]) -> Level {
  claim is_even_level(result, cap, households, classes)

  damages = damage_by_rank(households, classes)
  var search = Search { affordable: 0, too_high: classes.size * whole + 1 }
  while not search.is_done() {
    invariant search.affordable < search.too_high <= classes.size * whole + 1
    invariant even_parts(households, classes, search.affordable) <= cap.units * whole
    invariant search.too_high > classes.size * whole
      or even_parts(households, classes, search.too_high) > cap.units * whole

    search.narrow(count_damages_parts(damages, search.middle()) <= i128(cap.units) * whole)
  }

  prove every higher in search.affordable + 1..=classes.size * whole {
    even_parts(households, classes, higher) > cap.units * whole
  } by {
    even_cost_rises(households, classes, search.too_high, higher)
  }

  search.affordable
}

// What each class's damage is worth at this level, in parts.
spec fn damages_parts(damages: [i128], level: Int) -> Int {
  range_list(0, damages.size).sum(rank => damages[rank] * rate(level, rank))
}

fn count_damages_parts(damages: [i128], level: Level) -> i128 {
  claim result == damages_parts(damages, level)

  var total: i128 = 0
  for rank, damage in damages { total += damage * percent_at(level, rank).units }
  total
}

// Each class's claims and allowance, in cents.
fn damage_by_rank(households: Map<Name, Household>, classes: [Class]) -> List<i128> {
  claim every level: Int {
    damages_parts(result, level) == even_parts(households, classes, level)
  }

  var damages = classes.map(class => i128(class.allowance.units))
  for _, household in households {
    invariant every level: Int {
      damages_parts(damages, level) + _rest.entry_list()
          .sum(each => each.value.worth(level, :assessed) + each.value.worth(level, :open))
        == even_parts(households, classes, level)
    }

    add_losses(edit damages, household)
  }

  damages
}

fn add_losses(edit damages: List<i128>, household: Household) {
  claim every level: Int {
    damages_parts(damages, level)
      == damages_parts(old damages, level)
        + household.worth(level, :assessed)
        + household.worth(level, :open)
  }

  for _, loss in household.losses {
    invariant every level: Int {
      damages_parts(damages, level)
          + _rest.entry_list().sum(each => each.value.amount.units * rate(level, each.value.rank))
        == damages_parts(old damages, level)
          + household.worth(level, :assessed)
          + household.worth(level, :open)
    }

    spec before = damages
    damages[loss.rank] += loss.amount.units
    prove every level: Int {
      damages_parts(damages, level)
        == damages_parts(before, level) + loss.amount.units * rate(level, loss.rank)
    } by {
      one_damage_rises(before, damages, loss.rank, loss.amount.units, level)
    }
  }
}

proof fn one_damage_rises(before: [i128], after: [i128], rank: Size, cents: Int, level: Int) {
  require after.size == before.size
  require every at, was in before {
    after[at] == was + if at == rank { cents } else { 0 }
  }

  claim damages_parts(after, level)
    == damages_parts(before, level) + if rank < before.size { cents * rate(level, rank) } else { 0 }

  if before.size > 0 {
    last = before.size - 1
    one_damage_rises(before[..last], after[..last], rank, cents, level)
  }
}

proof fn even_cost_rises(households: Map<Name, Household>, classes: [Class], low: Int, high: Int) {
  require low <= high
  claim even_parts(households, classes, low) <= even_parts(households, classes, high)

  prove every household in households.values() {
    household.worth(low, :assessed) + household.worth(low, :open)
      <= household.worth(high, :assessed) + household.worth(high, :open)
  }
}
