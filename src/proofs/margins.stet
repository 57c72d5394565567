// Proofs of what a safety margin promises, and what it can never do to a household.

import ../amounts { Money, Name, grains_in_cent, whole }
import ../fund { Fund }
import ../households { Household, Loss, rate }
import ../levels/costs {
  bare_cost_is_expected, exact_grains, expected_parts, final_grains, rounded_bare_cost_is_expected,
  rounded_cents, rounded_expected_cents,
}
import ../levels/even { even_parts }
import ../levels/keeping { grains_to_set, has_no_allowance, may_keep, parts_to_expect }
import ../reserving { Class, margin_at, margin_grains, padded_grains }
import ../rounds { payment_to }
import ../warnings { amount_for, is_warned_of }

// The second amount is higher than the first by no more than this many percent.
spec fn is_within(cents: Int, later_cents: Int, percent: Int) -> Bool {
  later_cents * 100 <= cents * (100 + percent)
}

// An open claim has risen by no more than its margin, and may have been assessed. An assessed one
// hasn't risen.
spec fn is_covered_loss(loss: Loss, later: Loss, classes: [Class]) -> Bool {
  margin = if loss.status is :open { margin_at(classes, loss.rank) } else { 0 }
  later.rank == loss.rank and is_within(loss.amount.units, later.amount.units, margin)
}

spec fn are_covered_losses(losses: [Loss], later: [Loss], classes: [Class]) -> Bool {
  later.size == losses.size
    and every at, loss in losses { is_covered_loss(loss, later[at], classes) }
}

spec fn are_covered_households(
  households: [Household],
  later: [Household],
  classes: [Class],
) -> Bool {
  later.size == households.size and every at, household in households {
    later[at].paid == household.paid
      and are_covered_losses(household.losses.values(), later[at].losses.values(), classes)
  }
}

spec fn are_covered_allowances(classes: [Class], later: [Class]) -> Bool {
  later.size == classes.size and every rank, class in classes {
    is_within(class.allowance.units, later[rank].allowance.units, class.margin)
  }
}

// The fund is `before` once its next round is paid. In `later`, any of its open estimates and
// allowances have turned out too low, by as much as their whole margin. It can still pay the
// round's percentages on all of them. Rounding is counted on only if they were set before.
pub fn a_round_outlasts_low_estimates(before: Fund, limit: Money?, later: Fund) -> ProofOnly<Bool> {
  claim succeeds and result

  level = before.level()
  var fund = before
  _ = fund.pay_round(fund.rounds.size + 1, limit)
  proof covered_costs_no_more(fund, later, level)
  proof_only(
    if later.cap == fund.cap
        and are_covered_households(
          fund.households.values(),
          later.households.values(),
          fund.classes,
        )
        and are_covered_allowances(fund.classes, later.classes) {
      if may_keep(before.classes, before.rounds, level) {
        has_no_allowance(later.classes)
          and rounded_expected_cents(later.households, level) <= later.cap.units
      } else {
        expected_parts(later.households, later.classes, level) <= later.cap.units * whole
      }
    }
  )
}

// The funds have the same money, claims, allowances and rounds, as they do before and after
// `set_margin`.
spec fn differ_only_in_margins(one: Fund, other: Fund) -> Bool {
  one.cap == other.cap
    and identical(one.households, other.households)
    and identical(one.rounds, other.rounds)
    and one.classes.size == other.classes.size
    and every rank, class in one.classes { class.allowance == other.classes[rank].allowance }
}

spec fn is_settled(fund: Fund) -> Bool {
  (every class in fund.classes { class.allowance == 0 })
    and every household in fund.households.values() {
      every loss in household.losses.values() { loss.status is :assessed }
    }
}

// Once no claim is open and no allowance is left, a household is paid the same whatever the margins
// are, so it gets what it would with none.
pub proof fn a_settled_fund_holds_nothing_back(fund: Fund, other: Fund, limit: Money?, name: Name) {
  require differ_only_in_margins(fund, other), is_settled(fund)
  claim if fund.plan_round(limit) returns round and other.plan_round(limit) returns other_round {
    payment_to(round.payments, name) == payment_to(other_round.payments, name)
  }

  expected_level_ignores_margins(fund, other)
  settled_pays_what_it_expects(fund)
  settled_pays_what_it_expects(other)
}

// The margins don't change whether a household is reported as above its share, or by how much.
pub proof fn a_margin_blames_nobody(fund: Fund, other: Fund, limit: Money?, name: Name) {
  require differ_only_in_margins(fund, other)
  claim if fund.plan_round(limit) returns round and other.plan_round(limit) returns other_round {
    amount_for(round.warnings.overpaid, name) == amount_for(other_round.warnings.overpaid, name)
      and amount_for(round.warnings.over_advanced, name)
        == amount_for(other_round.warnings.over_advanced, name)
  }

  expected_level_ignores_margins(fund, other)
  even_level_ignores_margins(fund, other)
  excess_is_at_fair_level(fund, limit, name)
  excess_is_at_fair_level(other, limit, name)
}

// A margin never raises a payout, and where there are none, the payouts are what's expected.
pub proof fn a_margin_only_holds_back(fund: Fund, limit: Money?, rank: Size) {
  require rank < fund.classes.size
  claim if fund.plan_round(limit) returns round {
    round.percentages[rank].percent <= round.percentages[rank].expected
      and if fund.classes.all(class => class.margin == 0) {
        round.percentages[rank].percent == round.percentages[rank].expected
      }
  }

  if fund.level() returns level and fund.expected_level() returns expected {
    margins_only_add(fund.households, fund.classes, level)
    margins_only_add(fund.households, fund.classes, expected)
  }
}

proof fn excess_is_at_fair_level(fund: Fund, limit: Money?, name: Name) {
  claim if fund.plan_round(limit) returns round
      and fund.even_level() returns even
      and fund.expected_level() returns expected {
    if fund.households.get(name) is some(household) {
      is_warned_of(round.warnings, name, household, fund.rounds, max(even, expected))
    } else {
      amount_for(round.warnings.overpaid, name) == 0
        and amount_for(round.warnings.over_advanced, name) == 0
    }
  }
}

proof fn margins_only_add(households: Map<Name, Household>, classes: [Class], level: Int) {
  claim exact_grains(households, classes, level) >= expected_parts(households, classes, level) * 100
  claim rounded_cents(households, classes, level) >= rounded_expected_cents(households, level)
  claim if classes.all(class => class.margin == 0) {
    exact_grains(households, classes, level) == expected_parts(households, classes, level) * 100
      and rounded_cents(households, classes, level) == rounded_expected_cents(households, level)
  }

  if classes.all(class => class.margin == 0) {
    rounded_bare_cost_is_expected(households, classes, level)
    bare_cost_is_expected(households, classes, classes, level)
  }
}

proof fn expected_level_ignores_margins(fund: Fund, other: Fund) {
  require differ_only_in_margins(fund, other)
  claim if fund.expected_level() returns level and other.expected_level() returns other_level {
    level == other_level
  }

  prove has_no_allowance(fund.classes) == has_no_allowance(other.classes)
  prove every level: Int {
    parts_to_expect(fund.households, fund.classes, fund.rounds, level)
      == parts_to_expect(other.households, other.classes, other.rounds, level)
  } by {
    prove expected_parts(fund.households, fund.classes, level)
      == expected_parts(other.households, other.classes, level)
  }
}

proof fn even_level_ignores_margins(fund: Fund, other: Fund) {
  require differ_only_in_margins(fund, other)
  claim if fund.even_level() returns level and other.even_level() returns other_level {
    level == other_level
  }

  prove every level: Int {
    even_parts(fund.households, fund.classes, level)
      == even_parts(other.households, other.classes, level)
  }
}

proof fn settled_pays_what_it_expects(fund: Fund) {
  require is_settled(fund)
  claim if fund.level() returns level and fund.expected_level() returns expected {
    level == expected
  }

  prove every level: Int {
    grains_to_set(fund.households, fund.classes, fund.rounds, level)
      == parts_to_expect(fund.households, fund.classes, fund.rounds, level) * 100
  } by {
    prove every household in fund.households.values() {
      margin_grains(household, fund.classes, level) == 0
    }

    prove exact_grains(fund.households, fund.classes, level)
      == expected_parts(fund.households, fund.classes, level) * 100
    prove rounded_cents(fund.households, fund.classes, level)
      == rounded_expected_cents(fund.households, level)
  }
}

proof fn covered_costs_no_more(fund: Fund, later: Fund, level: Int) {
  claim if are_covered_households(fund.households.values(), later.households.values(), fund.classes)
      and are_covered_allowances(fund.classes, later.classes) {
    expected_parts(later.households, later.classes, level) * 100
        <= exact_grains(fund.households, fund.classes, level)
      and rounded_expected_cents(later.households, level)
        <= rounded_cents(fund.households, fund.classes, level)
  }

  if are_covered_households(fund.households.values(), later.households.values(), fund.classes)
      and are_covered_allowances(fund.classes, later.classes) {
    households_cost_no_more(
      fund.households.values(),
      later.households.values(),
      fund.classes,
      level,
    )
    prove every rank, class in fund.classes {
      later.classes[rank].allowance.units * rate(level, rank) * 100
        <= class.allowance.units * (100 + class.margin) * rate(level, rank)
    }
  }
}

proof fn households_cost_no_more(
  households: [Household],
  later: [Household],
  classes: [Class],
  level: Int,
) {
  require are_covered_households(households, later, classes)
  claim later.sum(
    household => max(
      household.paid.units * whole,
      household.worth(level, :assessed) + household.worth(level, :open),
    )
  ) * 100 <= households.sum(household => final_grains(household, classes, level))
  claim later.sum(
    household => max(
      household.paid.units,
      (household.worth(level, :assessed) + household.worth(level, :open)) / whole,
    )
  ) <= households.sum(household => final_grains(household, classes, level) / grains_in_cent)

  if households.size > 0 {
    last = households.size - 1
    households_cost_no_more(households[..last], later[..last], classes, level)
    losses_cost_no_more(
      households[last].losses.values(),
      later[last].losses.values(),
      classes,
      level,
    )
    prove (later[last].worth(level, :assessed) + later[last].worth(level, :open)) * 100
      <= padded_grains(households[last], classes, level)
  }
}

proof fn losses_cost_no_more(losses: [Loss], later: [Loss], classes: [Class], level: Int) {
  require are_covered_losses(losses, later, classes)
  claim later.sum(loss => loss.amount.units * rate(level, loss.rank)) * 100 <= losses.sum(
    loss => loss.amount.units
      * (100 + if loss.status is :open { margin_at(classes, loss.rank) } else { 0 })
      * rate(level, loss.rank)
  )

  if losses.size > 0 {
    last = losses.size - 1
    losses_cost_no_more(losses[..last], later[..last], classes, level)
  }
}
