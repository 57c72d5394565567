// Finds the classes whose estimates have turned out too low by more than their margin.

import json
import ./amounts { Name }
import ./households { Household, Loss }
import ./reserving { Class, has_distinct_names }

// How far a class has been assessed above its estimates, as a percentage that's rounded up. Over an
// estimate of a cent, that may not fit in an Int.
pub data Overrun { percent: i128 }

// JSON would put an i128 in quotes.
pub Overrun is StandIn {
  rejection = "must be a whole number"

  fn stand_in(self) -> json.Number {
    json.Number.of("{@percent}") else panic("an integer is a JSON number")
  }

  fn from_stand_in(take number: json.Number) -> Overrun? {
    percent = i128.parse(number.source) catch _ { return none }
    Overrun { percent }
  }
}

// It's one of the class's assessed claims that had an estimate.
spec fn is_compared(loss: Loss, rank: Int) -> Bool {
  loss.rank == rank and loss.status == :assessed and loss.last_estimate is not none
}

spec fn total_estimated(households: Map<Name, Household>, rank: Int) -> Int {
  households.values()
    .sum(household => household.losses.values()
      .sum(loss => if is_compared(loss, rank) { loss.last_estimate?.units else 0 } else { 0 }))
}

spec fn total_assessed(households: Map<Name, Household>, rank: Int) -> Int {
  households.values()
    .sum(household => household.losses.values()
      .sum(loss => if is_compared(loss, rank) { loss.amount.units } else { 0 }))
}

spec fn total_open(households: Map<Name, Household>, rank: Int) -> Int {
  households.values()
    .sum(
      household => household.losses.values()
        .sum(loss => if loss.rank == rank and loss.status == :open { loss.amount.units } else { 0 })
    )
}

// There's an overrun exactly when the margin hasn't been enough and still has something to cover.
// It's the lowest margin that would have been enough.
spec fn is_overrun_of(
  overrun: Overrun?,
  class: Class,
  estimated: Int,
  assessed: Int,
  open: Int,
) -> Bool {
  is_due = estimated > 0
    and assessed * 100 > estimated * (100 + class.margin)
    and (open > 0 or class.allowance > 0)
  if overrun is some(found) {
    is_due
      and estimated * (99 + found.percent) < assessed * 100 <= estimated * (100 + found.percent)
  } else {
    not is_due
  }
}

// Each class has the overrun that it should, and nothing else is named.
pub spec fn lists_overruns(
  overruns: Map<Name, Overrun>,
  households: Map<Name, Household>,
  classes: [Class],
) -> Bool {
  (every name, _ in overruns {
    any class in classes { class.name == name }
  })
    and every rank, class in classes {
      is_overrun_of(
        overruns.get(class.name),
        class,
        total_estimated(households, rank),
        total_assessed(households, rank),
        total_open(households, rank),
      )
    }
}

// A class's totals, in cents. The first two are over its assessed claims that had an estimate.
data Totals { estimated: i128 = 0, assessed: i128 = 0, open: i128 = 0 }

// The classes are in order of priority.
pub fn overruns_in(households: Map<Name, Household>, classes: [Class]) -> Map<Name, Overrun> {
  proved require has_distinct_names(classes)
  claim lists_overruns(result, households, classes)

  totals = totals_by_rank(households, classes.size)
  var overruns = Map<Name, Overrun>()
  for rank, class in classes {
    if overrun_of(class, totals[rank]) is some(overrun) { overruns[class.name] = overrun }
  }

  overruns
}

fn totals_by_rank(households: Map<Name, Household>, class_count: Size) -> List<Totals> {
  claim result.size == class_count
  claim every rank, each in result {
    each.estimated == total_estimated(households, rank)
      and each.assessed == total_assessed(households, rank)
      and each.open == total_open(households, rank)
  }

  var totals = List.filled(class_count, Totals {})
  for _, household in households {
    for _, loss in household.losses {
      if loss.status is :open {
        totals[loss.rank].open += loss.amount.units
      } else if loss.last_estimate is some(estimate) {
        totals[loss.rank].estimated += estimate.units
        totals[loss.rank].assessed += loss.amount.units
      }
    }
  }

  totals
}

fn overrun_of(class: Class, totals: Totals) -> Overrun? {
  claim is_overrun_of(result, class, totals.estimated, totals.assessed, totals.open)

  is_uncertain = totals.open > 0 or class.allowance > 0
  if not is_uncertain or not 0 < totals.estimated < totals.assessed { return none }
  excess = (totals.assessed - totals.estimated) * 100
  percent = (excess + totals.estimated - 1) / totals.estimated
  if percent > class.margin { Overrun { percent } } else { none }
}
