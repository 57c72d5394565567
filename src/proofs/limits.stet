// Proofs of what a limit on a round's payments promises, and what it can never do to a household.

import ../amounts { Money, Name }
import ../fund { Fund, paid_to, share_of }
import ../households { Household }
import ../levels/costs { exact_grains, rounded_cents }
import ../levels/keeping { grains_to_set, may_keep }
import ../levels/payable { due_cents }
import ../reserving { Class }
import ../rounds { payment_to, total_of }

// No more than the limit leaves the fund.
pub fn a_round_keeps_to_its_limit(before: Fund, limit: Money) -> ProofOnly<Bool> {
  claim succeeds and result

  var fund = before
  _ = fund.pay_round(fund.rounds.size + 1, limit)
  proof_only(fund.paid.units <= before.paid.units + limit.units)
}

// After a round with a limit and then one with none, a household has exactly what one round with no
// limit would have left it with.
pub fn a_limit_only_delays(before: Fund, limit: Money, name: Name) -> ProofOnly<Bool> {
  claim succeeds and result

  level = before.level()
  spec in_full = max(paid_to(before.households, name), share_of(before.households, name, level))

  var prompt = before, delayed = before
  _ = prompt.pay_round(prompt.rounds.size + 1)

  _ = delayed.pay_round(delayed.rounds.size + 1, limit)
  next_level = delayed.level()
  prove next_level == level
  prove paid_to(delayed.households, name) <= in_full

  _ = delayed.pay_round(delayed.rounds.size + 1)
  prove paid_to(delayed.households, name) == in_full
  proof_only(paid_to(delayed.households, name) == paid_to(prompt.households, name))
}

pub proof fn a_limit_that_fits_changes_nothing(fund: Fund, limit: Money) {
  claim if fund.plan_round(limit) returns round and fund.plan_round() returns uncut {
    if total_of(uncut.payments) <= limit.units { identical(round, uncut) }
  }
}

// A limit only moves money from the round's payments to what's waiting.
pub proof fn a_limit_changes_only_payments(fund: Fund, limit: Money, name: Name) {
  claim if fund.plan_round(limit) returns round and fund.plan_round() returns uncut {
    identical(round.percentages, uncut.percentages)
      and identical(round.warnings, uncut.warnings)
      and round.balance.paid_before == uncut.balance.paid_before
      and round.balance.reserved_for_open == uncut.balance.reserved_for_open
      and round.balance.reserved_for_unreported == uncut.balance.reserved_for_unreported
      and round.balance.unallocated == uncut.balance.unallocated
      and round.balance.waiting.units == total_of(uncut.payments) - total_of(round.payments)
      and uncut.balance.waiting == 0
      and payment_to(round.payments, name) <= payment_to(uncut.payments, name)
  }
}

// The funds have the same households, under any names and in any order, and their rounds set the
// same percentages. Whichever has the same claims and has had the same money is paid the same.
pub proof fn names_and_order_decide_nothing(
  fund: Fund,
  other: Fund,
  limit: Money?,
  name: Name,
  other_name: Name,
) {
  require fund.cap == other.cap, identical(fund.classes, other.classes)
  require is_permutation(fund.households.values(), other.households.values())
  require fund.rounds.size == other.rounds.size
  require every at, round in fund.rounds {
    identical(round.percentages, other.rounds[at].percentages)
  }

  require fund.households.has(name), other.households.has(other_name)
  require identical(fund.households[name], other.households[other_name])
  claim if fund.plan_round(limit) returns round and other.plan_round(limit) returns other_round {
    payment_to(round.payments, name) == payment_to(other_round.payments, other_name)
  }

  prove every level: Int {
    grains_to_set(fund.households, fund.classes, fund.rounds, level)
        == grains_to_set(other.households, other.classes, other.rounds, level)
      and due_cents(fund.households, level) == due_cents(other.households, level)
  } by {
    totals_ignore_order(fund.households, other.households, fund.classes, level)
    prove may_keep(fund.classes, fund.rounds, level) == may_keep(other.classes, other.rounds, level)
  }

  if fund.level() returns level and other.level() returns other_level {
    prove level == other_level
    if fund.payable_level(limit) returns payable
        and other.payable_level(limit) returns other_payable {
      prove payable == other_payable
    }
  }
}

proof fn totals_ignore_order(
  one: Map<Name, Household>,
  other: Map<Name, Household>,
  classes: [Class],
  level: Int,
) {
  require is_permutation(one.values(), other.values())
  claim exact_grains(one, classes, level) == exact_grains(other, classes, level)
  claim rounded_cents(one, classes, level) == rounded_cents(other, classes, level)
  claim due_cents(one, level) == due_cents(other, level)
}
