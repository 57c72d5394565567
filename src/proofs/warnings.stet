// Proofs of what a round's warnings promise, stated without the way that it works them out. They
// hold whatever the round's limit is.

import ../amounts { Money, Name, whole }
import ../fund { Fund, advanced_to, paid_in, paid_to }
import ../households { rate }
import ../levels/costs { exact_cost_rises, rounded_cost_rises, rounding_only_saves }
import ../levels/keeping { has_set }
import ../rounds { Round, last_to_date, paid_above }
import ../warnings { amount_for, fallen_ranks, has_fallen, precedent }

// Take any percentages that the cap would cover if nothing had been paid. A household is never
// reported for money that they would have given it.
pub proof fn an_even_share_is_never_blamed(fund: Fund, limit: Money?, name: Name, level: Int) {
  require fund.households.has(name), level <= fund.classes.size * whole
  require fund.households.values()
        .sum(each => each.worth(level, :assessed) + each.worth(level, :open))
      + range_list(0, fund.classes.size)
        .sum(rank => fund.classes[rank].allowance.units * rate(level, rank))
    <= fund.cap.units * whole

  spec household = fund.households[name]
  spec even_share = (household.worth(level, :assessed) + household.worth(level, :open)) / whole
  claim if fund.plan_round(limit) returns round {
    amount_for(round.warnings.overpaid, name) + amount_for(round.warnings.over_advanced, name)
      <= max(household.paid.units - even_share, 0)
  }

  if fund.even_level() returns even and fund.expected_level() returns expected {
    prove level <= even
    prove household.worth(level, :assessed) <= household.worth(max(even, expected), :assessed)
    prove household.worth(level, :open) <= household.worth(max(even, expected), :open)
  }
}

// The rounds are blamed only after all that was advanced since they last paid the household, and
// always if the excess is more than that.
pub proof fn the_latest_money_is_blamed_first(fund: Fund, limit: Money?, name: Name) {
  require fund.households.has(name)

  spec advanced_since = paid_to(fund.households, name) - last_to_date(fund.rounds, name)
  claim advanced_since <= advanced_to(fund.advances, name)
  claim if fund.plan_round(limit) returns round {
    if amount_for(round.warnings.overpaid, name) > 0 {
      amount_for(round.warnings.over_advanced, name) >= advanced_since
        and paid_in(fund.rounds, name) > 0
    } else {
      amount_for(round.warnings.over_advanced, name) <= advanced_since
    }
  }
}

// Neither the rounds nor the advances are blamed for more than they paid the household.
pub proof fn blame_is_within_what_was_paid(fund: Fund, limit: Money?, name: Name) {
  require fund.households.has(name)
  claim if fund.plan_round(limit) returns round {
    amount_for(round.warnings.overpaid, name) <= paid_in(fund.rounds, name)
      and amount_for(round.warnings.over_advanced, name) <= advanced_to(fund.advances, name)
  }

  prove every share: Int {
    paid_above(fund.rounds, name, share) <= paid_in(fund.rounds, name)
  }
}

// If an earlier round showed a class with assessed claims at a higher percentage, there's a
// warning.
pub proof fn no_fall_is_missed(fund: Fund, limit: Money?, earlier: Round, rank: Size) {
  require fund.rounds.has(earlier), rank < fund.classes.size
  claim if fund.plan_round(limit) returns round and earlier.percentages.get(rank) is some(then) {
    if then.assessed_claims > 0 and then.percent > round.percentages[rank].percent {
      any fall in round.warnings.fallen {
        fall.class == fund.classes[rank].name and fall.percent >= then.percent
      }
    }
  }

  if fund.plan_round(limit) returns round and fund.level() returns level {
    ranks = fallen_ranks(fund.rounds, fund.classes.size, level)
    if precedent(earlier, rank) > rate(level, rank) {
      prove has_fallen(fund.rounds, rank, level)
      prove range_list(0, fund.classes.size)[rank] == rank
      if ranks.find(rank) is some(at) {
        prove round.warnings.fallen[at].percent.units >= precedent(earlier, rank)
      }
    }
  }
}

// Raising the cap by a warning's shortfall brings its percentage back, and nothing less does.
pub proof fn the_shortfall_restores(
  fund: Fund,
  limit: Money?,
  topped_up: Fund,
  next_limit: Money?,
  at: Size,
  rank: Size,
) {
  require identical(topped_up.households, fund.households),
    identical(topped_up.classes, fund.classes),
    identical(topped_up.rounds, fund.rounds)
  require rank < fund.classes.size
  claim if fund.plan_round(limit) returns round and topped_up.plan_round(next_limit) returns next {
    if round.warnings.fallen.get(at) is some(fall) and fall.class == fund.classes[rank].name {
      (next.percentages[rank].percent >= fall.percent)
        == (fall.shortfall is some(more) and topped_up.cap.units >= fund.cap.units + more.units)
    }
  }

  if fund.plan_round(limit) returns round
      and fund.level() returns level
      and topped_up.level() returns raised {
    if round.warnings.fallen.get(at) is some(fall) and fall.class == fund.classes[rank].name {
      prove fallen_ranks(fund.rounds, fund.classes.size, level)[at] == rank
      restored = rank * whole + fall.percent.units
      prove has_set(fund.rounds[fall.round - 1], restored)
      if restored <= raised {
        exact_cost_rises(fund.households, fund.classes, restored, raised)
        rounded_cost_rises(fund.households, fund.classes, restored, raised)
        rounding_only_saves(fund.households, fund.classes, raised)
      }
    }
  }
}
