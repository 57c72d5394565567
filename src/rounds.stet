// Works out a round of payments. Nothing here changes a fund.

import json { Json }
import ./amounts { Amount, Margin, Money, Name, Percent, grains_in_cent }
import ./households { Household, Level, percent_at, rate }
import ./reserving {
  Class, count_padded_grains, count_unreported_grains, padded_grains, unreported_grains,
}
import ./warnings { Warnings }

pub data Round {
  number: Size,                   // The first round is 1.
  percentages: List<Percentage>,  // There's one for each class, in order of priority.
  payments: Map<Name, Payment>,   // A household that's due nothing has no entry.
  balance: Balance,
  warnings: Warnings,
}

pub data Percentage {
  class: Name,
  percent: Percent,
  assessed_claims: Size,  // This leaves out those that were assessed at 0.
  margin: Margin,
  expected: Percent,  // What the round would have set if every margin were 0.
}

pub Percentage is Json {
  version = 2

  fn upgrade(take old: PercentageV1) -> Percentage {
    Percentage {
      class: old.class,
      percent: old.percent,
      assessed_claims: old.assessed_claims,
      margin: 0,
      expected: old.percent,
    }
  }
}

// A percentage as it was saved before there were margins.
data PercentageV1 { class: Name, percent: Percent, assessed_claims: Size }

pub PercentageV1 is Json

// `to_date` is all that the household has had, including this payment and its advances.
pub data Payment { amount: Money, to_date: Money }

// Where the whole cap stands after a round.
pub data Balance {
  paid_before: Money,
  paid_now: Money,
  waiting: Money = 0,  // What the round's limit cut from its payments. It isn't a debt.
  reserved_for_open: Money,
  reserved_for_unreported: Money,
  unallocated: Money,
}

pub spec fn is_numbered(rounds: [Round]) -> Bool {
  every at, round in rounds { round.number == at + 1 }
}

// What the round pays this household, in cents.
pub spec fn payment_to(payments: Map<Name, Payment>, name: Name) -> Int {
  if payments.get(name) is some(payment) { payment.amount.units } else { 0 }
}

// What the household had, with its advances, just after the last of these rounds that paid it.
pub spec fn last_to_date(rounds: [Round], name: Name) -> Int {
  last = rounds.last() else return 0
  if last.payments.get(name) is some(payment) {
    payment.to_date.units
  } else {
    last_to_date(rounds[..rounds.size - 1], name)
  }
}

// How much of what these rounds paid the household lies above its first `share` cents. A payment
// took it from `to_date - amount` up to `to_date`.
pub spec fn paid_above(rounds: [Round], name: Name, share: Int) -> Int {
  claim result >= 0

  rounds.sum(round => if round.payments.get(name) is some(payment) {
    min(max(payment.to_date.units - share, 0), payment.amount.units)
  } else {
    0
  })
}

pub spec fn total_of(payments: Map<Name, Payment>) -> Int {
  payments.values().sum(payment => payment.amount.units)
}

// How many of the class's claims are assessed at more than 0.
pub spec fn assessed_in(households: Map<Name, Household>, rank: Int) -> Int {
  households.values().sum(
    household => household.losses.values()
      .count(loss => loss.rank == rank and loss.status == :assessed and loss.amount.units > 0)
  )
}

// Each class is shown with the level that's set, its assessed claims, its margin and the level
// that's expected.
pub spec fn lists_percentages(
  percentages: [Percentage],
  households: Map<Name, Household>,
  classes: [Class],
  level: Int,
  expected: Int,
) -> Bool {
  percentages.size == classes.size and every rank, shown in percentages {
    shown.class == classes[rank].name
      and shown.percent.units == rate(level, rank)
      and shown.assessed_claims == assessed_in(households, rank)
      and shown.margin == classes[rank].margin
      and shown.expected.units == rate(expected, rank)
  }
}

pub fn percentages_at(
  households: Map<Name, Household>,
  classes: [Class],
  level: Level,
  expected: Level,
) -> List<Percentage> {
  claim lists_percentages(result, households, classes, level, expected)

  var counts = List<Size>.filled(classes.size, 0)
  for _, household in households {
    for _, loss in household.losses {
      if loss.status is :assessed and loss.amount > 0 { counts[loss.rank] += 1 }
    }
  }

  List.filled_by(classes.size, rank => Percentage {
    class: classes[rank].name,
    percent: percent_at(level, rank),
    assessed_claims: counts[rank],
    margin: classes[rank].margin,
    expected: percent_at(expected, rank),
  })
}

// It's a payment to a known household, and shows all that the household will then have had.
pub spec fn is_payment_to(payment: Payment, households: Map<Name, Household>, name: Name) -> Bool {
  households.get(name) is some(household)
    and payment.amount > 0
    and payment.to_date.units == household.paid.units + payment.amount.units
}

// Each household is brought up to its share at this level and no further, counting all that it has
// had, and nobody else is paid.
pub spec fn pays_up_to(
  payments: Map<Name, Payment>,
  households: Map<Name, Household>,
  level: Int,
) -> Bool {
  (every name, household in households {
    household.paid.units + payment_to(payments, name)
      == max(household.paid.units, household.share(level))
  }) and every name, payment in payments { is_payment_to(payment, households, name) }
}

pub fn payments_at(households: Map<Name, Household>, level: Level) -> Map<Name, Payment> {
  claim pays_up_to(result, households, level)
  claim total_of(result)
    == households.values().sum(household => max(household.share(level) - household.paid.units, 0))

  var payments = Map<Name, Payment>()
  for name, household in households {
    invariant every other, payment in payments {
      is_payment_to(payment, households, other) and not _rest.has(other)
    }

    invariant every other, done in households {
      _rest.has(other) or payment_to(payments, other) == max(done.share(level) - done.paid.units, 0)
    }

    amount = household.due(level)
    if amount > 0 {
      payments[name] = Payment { amount, to_date: household.paid + amount }
    }
  }

  payments
}

// What the household's open claims and their margins would add to all that it has after a round,
// in cents.
pub spec fn reserve_for(household: Household, classes: [Class], level: Int) -> Int {
  padded = padded_grains(household, classes, level) / grains_in_cent
  max(padded - max(household.paid.units, household.share(level)), 0)
}

// Each line is what it says, and together they account for the whole cap.
pub spec fn is_balance_of(
  balance: Balance,
  cap: Money,
  households: Map<Name, Household>,
  classes: [Class],
  level: Int,
  payments: Map<Name, Payment>,
) -> Bool {
  all = households.values()
  balance.paid_before.units == all.sum(household => household.paid.units)
    and balance.paid_now.units == total_of(payments)
    and balance.paid_now.units + balance.waiting.units
      == all.sum(household => max(household.share(level) - household.paid.units, 0))
    and balance.reserved_for_open.units
      == all.sum(household => reserve_for(household, classes, level))
    and balance.reserved_for_unreported.units == unreported_grains(classes, level) / grains_in_cent
    and cap.units
      == balance.paid_before.units
        + balance.paid_now.units
        + balance.waiting.units
        + balance.reserved_for_open.units
        + balance.reserved_for_unreported.units
        + balance.unallocated.units
}

// The fund has to be able to afford this level, and the payments can't be more than is due at it.
pub fn balance_at(
  cap: Money,
  households: Map<Name, Household>,
  classes: [Class],
  level: Level,
  payments: Map<Name, Payment>,
) -> Balance {
  claim is_balance_of(result, cap, households, classes, level, payments)

  var paid_now: Money = 0
  for _, payment in payments { paid_now += payment.amount }

  var paid_before: Money = 0, all_due: Money = 0, reserved_for_open: Money = 0
  for _, household in households {
    due = household.due(level)
    paid_before += household.paid
    all_due += due
    padded = Amount.units(Int(count_padded_grains(household, classes, level) / grains_in_cent))
    reserved_for_open += max(padded - household.paid - due, 0)
  }

  reserved_for_unreported =
    Amount.units(Int(count_unreported_grains(classes, level) / grains_in_cent))
  unallocated = cap - paid_before - all_due - reserved_for_open - reserved_for_unreported
  waiting = all_due - paid_now
  Balance {
    paid_before,
    paid_now,
    waiting,
    reserved_for_open,
    reserved_for_unreported,
    unallocated,
  }
}
