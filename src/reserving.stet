// A class of claims, and what its margin and its allowance add to the money that a fund reserves.

import ./amounts { Margin, Money, Name }
import ./households { Household, Level, percent_at, rate }

// A class of claims, with the allowance for its losses that nobody has reported yet.
pub data Class { name: Name, allowance: Money, margin: Margin = 0 }

pub spec fn has_distinct_names(classes: [Class]) -> Bool {
  every rank, class in classes {
    every ahead in 0..rank { classes[ahead].name != class.name }
  }
}

pub fn without_margins(classes: [Class]) -> List<Class> {
  classes.map(class => Class { ..class, margin: 0 })
}

pub spec fn margin_at(classes: [Class], rank: Int) -> Int {
  if classes.get(rank) is some(class) { class.margin } else { 0 }
}

// What the margins add to the worth of a household's open claims, in grains.
pub spec fn margin_grains(household: Household, classes: [Class], level: Int) -> Int {
  claim result >= 0

  household.losses.values().sum(loss => if loss.status == :open {
    loss.amount.units * margin_at(classes, loss.rank) * rate(level, loss.rank)
  } else {
    0
  })
}

// What all of a household's claims are worth with the margins, in grains.
pub spec fn padded_grains(household: Household, classes: [Class], level: Int) -> Int {
  (household.worth(level, :assessed) + household.worth(level, :open)) * 100
    + margin_grains(household, classes, level)
}

pub spec fn unreported_grains(classes: [Class], level: Int) -> Int {
  range_list(0, classes.size)
    .sum(rank => classes[rank].allowance.units * (100 + classes[rank].margin) * rate(level, rank))
}

pub fn count_padded_grains(household: Household, classes: [Class], level: Level) -> i128 {
  claim result == padded_grains(household, classes, level)

  var total: i128 = 0
  for _, loss in household.losses {
    margin = if loss.status is :open { classes[loss.rank].margin } else { 0 }
    grains_each = (100 + margin) * percent_at(level, loss.rank).units
    total += i128(loss.amount.units) * grains_each
  }

  total
}

pub fn count_unreported_grains(classes: [Class], level: Level) -> i128 {
  claim result == unreported_grains(classes, level)

  var total: i128 = 0
  for rank, class in classes {
    total += i128(class.allowance.units) * (100 + class.margin) * percent_at(level, rank).units
  }

  total
}
