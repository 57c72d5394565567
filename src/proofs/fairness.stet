// Proofs of what a round's payments and percentages can never do to a household, stated without the
// way that it works them out. They hold whatever the round's limit is.

import ../amounts { Money, Name, whole }
import ../fund { Fund, paid_to }
import ../households { Household, Loss, rate }
import ../levels/costs { rounded_cents }
import ../levels/keeping { may_keep }
import ../rounds { Round, payment_to, reserve_for }

spec fn assessed_cents(loss: Loss) -> Int {
  if loss.status is :assessed { loss.amount.units } else { 0 }
}

// The household's assessed damage, in cents.
spec fn damage(household: Household) -> Int {
  claim result >= 0

  household.losses.values().sum(loss => assessed_cents(loss))
}

spec fn damage_in(household: Household, rank: Int) -> Int {
  claim result >= 0

  household.losses.values().sum(loss => if loss.rank == rank { assessed_cents(loss) } else { 0 })
}

spec fn damage_ahead(household: Household, rank: Int) -> Int {
  claim result >= 0

  household.losses.values().sum(loss => if loss.rank < rank { assessed_cents(loss) } else { 0 })
}

// How much of the household's damage in a class these cents cover. Its money goes to its classes
// in order of priority.
spec fn covered(household: Household, cents: Int, rank: Int) -> Int {
  min(max(cents - damage_ahead(household, rank), 0), damage_in(household, rank))
}

// What the household has had once the round is paid, in cents.
spec fn paid_after(fund: Fund, round: Round, name: Name) -> Int {
  paid_to(fund.households, name) + payment_to(round.payments, name)
}

// If a round pays one household anything, then in each class no other ends with a smaller fraction
// of its damage covered, beyond the fraction of a cent that's rounded away.
pub proof fn nobody_is_overtaken(fund: Fund, limit: Money?, payee: Name, other: Name, rank: Int) {
  require fund.households.has(payee) and damage_in(fund.households[payee], rank) > 0
  require fund.households.has(other)
  claim if fund.plan_round(limit) returns round {
    if payment_to(round.payments, payee) > 0 {
      covered(fund.households[payee], paid_after(fund, round, payee), rank)
          * damage_in(fund.households[other], rank)
        < (covered(fund.households[other], paid_after(fund, round, other), rank) + 1)
          * damage_in(fund.households[payee], rank)
    }
  }

  if fund.plan_round(limit) returns round and fund.payable_level(limit) returns level {
    shares_keep_order(
      fund.households[payee],
      fund.households[other],
      level,
      rank,
      paid_after(fund, round, payee),
      paid_after(fund, round, other),
    )
  }
}

// A round pays nothing toward a class until everybody's damage in those ahead of it is covered.
pub proof fn no_class_jumps_the_queue(
  fund: Fund,
  limit: Money?,
  payee: Name,
  other: Name,
  rank: Int,
) {
  require fund.households.has(payee), fund.households.has(other)
  claim if fund.plan_round(limit) returns round {
    if payment_to(round.payments, payee) > 0
        and paid_after(fund, round, payee) > damage_ahead(fund.households[payee], rank) {
      paid_after(fund, round, other) >= damage_ahead(fund.households[other], rank)
    }
  }

  if fund.payable_level(limit) returns level {
    worth_around_class(fund.households[payee], level, rank)
    worth_around_class(fund.households[other], level, rank)
  }
}

// No round takes a household past its assessed damage.
pub proof fn nobody_profits(fund: Fund, limit: Money?, name: Name) {
  require fund.households.has(name)
  claim if fund.plan_round(limit) returns round {
    if payment_to(round.payments, name) > 0 {
      paid_after(fund, round, name) <= damage(fund.households[name])
    }
  }

  if fund.payable_level(limit) returns level {
    worth_is_at_most_damage(fund.households[name], level)
  }
}

// No claim counts toward two households' shares.
pub proof fn no_claim_is_shared(fund: Fund, one: Name, other: Name, reference: Name) {
  require fund.households.has(one) and fund.households[one].losses.has(reference)
  require fund.households.has(other) and fund.households[other].losses.has(reference)
  claim one == other
}

// Once every allowance is 0, a class keeps any percentage that an earlier round set for it, if the
// cap covers the money paid, the payments due and the reserves that a balance would show there.
pub proof fn no_fall_is_needless(fund: Fund, limit: Money?, earlier: Round, rank: Size) {
  require fund.rounds.has(earlier), rank < fund.classes.size, rank < earlier.percentages.size
  require every class in fund.classes { class.allowance == 0 }

  spec then = earlier.percentages[rank].percent
  spec level = rank * whole + then.units
  spec balance_cents = fund.households.values().sum(
    household => max(household.paid.units, household.share(level))
      + reserve_for(household, fund.classes, level)
  )
  claim if fund.plan_round(limit) returns round {
    if balance_cents <= fund.cap.units { round.percentages[rank].percent >= then }
  }

  prove balance_cents == rounded_cents(fund.households, fund.classes, level)
  if then > 0 { prove may_keep(fund.classes, fund.rounds, level) }
}

proof fn shares_keep_order(
  a: Household,
  b: Household,
  level: Int,
  rank: Int,
  a_has: Int,
  b_has: Int,
) {
  require damage_in(a, rank) > 0
  claim if a_has <= a.share(level) and b_has >= b.share(level) {
    covered(a, a_has, rank) * damage_in(b, rank)
      < (covered(b, b_has, rank) + 1) * damage_in(a, rank)
  }

  // Both shares cover the same rate of their household's damage in the class.
  share_covers_rate(a, level, rank)
  share_covers_rate(b, level, rank)
  same_rate(
    damage_in(a, rank),
    damage_in(b, rank),
    rate(level, rank),
    covered(a, a_has, rank),
    covered(b, b_has, rank),
  )
}

proof fn share_covers_rate(household: Household, level: Int, rank: Int) {
  claim covered(household, household.share(level), rank)
    == damage_in(household, rank) * rate(level, rank) / whole

  worth_around_class(household, level, rank)
}

// Once a class has anything, those ahead have everything. Until it has everything, those behind it
// have nothing.
proof fn worth_around_class(household: Household, level: Int, rank: Int) {
  spec up_to_class =
    damage_ahead(household, rank) * whole + damage_in(household, rank) * rate(level, rank)
  claim if rate(level, rank) > 0 { household.worth(level, :assessed) >= up_to_class }
  claim if rate(level, rank) < whole { household.worth(level, :assessed) <= up_to_class }

  sum_in_class(household.losses.values(), rank, rate(level, rank))
}

proof fn sum_in_class(losses: [Loss], rank: Int, steps: Int) {
  claim losses.sum(loss => if loss.rank == rank { assessed_cents(loss) * steps } else { 0 })
    == losses.sum(loss => if loss.rank == rank { assessed_cents(loss) } else { 0 }) * steps

  if losses.size > 0 { sum_in_class(losses[..losses.size - 1], rank, steps) }
}

proof fn worth_is_at_most_damage(household: Household, level: Int) {
  claim household.worth(level, :assessed) <= damage(household) * whole
}

proof fn same_rate(damage_a: Int, damage_b: Int, steps: Int, a_has: Int, b_has: Int) {
  require damage_a >= 0, damage_b >= 0, steps >= 0
  claim if 0 < a_has <= damage_a * steps / whole and b_has >= damage_b * steps / whole {
    a_has * damage_b < (b_has + 1) * damage_a
  }

  if 0 < a_has <= damage_a * steps / whole and b_has >= damage_b * steps / whole {
    // Both sides are compared with the product of the two damages and the rate.
    prove a_has * whole * damage_b <= damage_a * steps * damage_b
  }
}
