// A capped fund: what its administrator has told it, and what it has paid. This file has its rules
// and the calls that its users make, and the parts in fund/ do the work.
//
//   Start one          new
//   Change its terms   set_cap, set_allowance, set_margin
//   Record             estimate, assess, advance
//   Pay                plan_round, pay_round
//   Look ahead         left, level, expected_level, even_level, payable_level (see levels.stet)
//   Save and load      to_json, from_json (in fund/saving.stet)

part fund/lemmas, fund/paying, fund/recording, fund/saving, fund/specs

import json { Json }
import ./amounts { Margin, Money, Name, grains_in_cent }
import ./households { Household, Level, Loss, Status }
import ./levels { Levels, find_levels }
import ./levels/costs { costs_the_same, dues_are_part_of_the_cost, rounding_only_saves }
import ./levels/even { find_even_level, is_even_level }
import ./levels/keeping { grains_to_set }
import ./levels/payable { due_cents, due_rises, find_payable_level, is_payable_level }
import ./levels/safe {
  find_safe_and_expected, is_expected_level, is_safe_level, paying_keeps_the_level,
}
import ./lookalikes { Origin, Spellings, adds_no_lookalike, is_unambiguous }
import ./refusals { Refusal }
import ./reserving { Class, has_distinct_names }
import ./rounds {
  Payment, Round, balance_at, is_balance_of, is_numbered, last_to_date, lists_percentages,
  paid_above, payment_to, payments_at, pays_up_to, percentages_at, total_of,
}
import ./warnings { are_warnings_of, warnings_at }

pub data Advance { household: Name, amount: Money }

pub type Fund {
  pub readonly cap: Money,
  pub readonly classes: List<Class>,
  pub readonly households: Map<Name, Household> = Map(),
  pub readonly advances: Map<Name, Advance> = Map(),
  pub readonly rounds: List<Round> = [],
  pub readonly paid: Money = 0,
  claimants: Map<Name, Name> = Map(),  // The household that each claim belongs to.
  household_spellings: Spellings = Spellings.new(:household),
  claim_spellings: Spellings = Spellings.new(:claim),
  advance_spellings: Spellings = Spellings.new(:advance),
}
  // What has been paid out never exceeds the cap.
  claim @paid <= @cap
  claim @paid.units
    == @advances.values().sum(advance => advance.amount.units)
      + @rounds.sum(round => total_of(round.payments))
  claim @paid.units == @households.values().sum(household => household.paid.units)
  // It never counts less as paid than one of its rounds did.
  claim every round in @rounds {
    round.balance.paid_before.units + round.balance.paid_now.units <= @paid.units
  }
  // A household is charged with exactly what was paid to it.
  claim every name: Name {
    paid_to(@households, name) == advanced_to(@advances, name) + paid_in(@rounds, name)
  }
  // A household knows what the last round to pay it left it with.
  claim every name: Name { raised_to(@households, name) == last_to_date(@rounds, name) }
  // That includes all that the rounds paid it, and is 0 if they paid it nothing.
  claim every name: Name {
    raised_to(@households, name) >= paid_in(@rounds, name)
      and (raised_to(@households, name) == 0 or paid_in(@rounds, name) > 0)
  }
  // Its payments don't overlap, so those above any share fit above it, and the rest fit below.
  claim every name: Name, share: Int {
    paid_above(@rounds, name, share) <= max(raised_to(@households, name) - share, 0)
      and paid_in(@rounds, name) - paid_above(@rounds, name, share) <= max(share, 0)
  }
  // The last of them lies above any share that's less than it left the household with.
  claim every name: Name, share: Int {
    if 0 <= share < raised_to(@households, name) { paid_above(@rounds, name, share) > 0 }
  }
  // A number picks out one round, and a name picks out one class.
  claim is_numbered(@rounds)
  claim has_distinct_names(@classes)
  // A reference belongs to one household only, which is the one that `claimants` names.
  claim every name: Name, reference: Name {
    (loss_of(@households, name, reference) is not none) == (@claimants.get(reference) == name)
  }
  claim @household_spellings.is_index_of(@households)
  claim @claim_spellings.is_index_of(@claimants)
  claim @advance_spellings.is_index_of(@advances)
  // No call adds a household whose name looks like another's.
  claim every pub method { adds_no_lookalike(@households, old @households) }
  // Nor a claim whose reference looks like another claim's, nor such an advance.
  claim every pub method { adds_no_lookalike(@claimants, old @claimants) }
  claim every pub method { adds_no_lookalike(@advances, old @advances) }
  // Only recording a claim changes any claim.
  claim every pub method except [estimate, assess] { has_same_losses(@households, old @households) }
  // Once a claim is recorded, it stays with its household and in its class.
  claim every pub method {
    every name: Name, reference: Name {
      if loss_of(old @households, name, reference) is some(was) {
        loss_of(@households, name, reference)?.rank == was.rank
      }
    }
  }
  // No advance or paid round is ever changed or withdrawn.
  claim every pub method {
    (every reference, advance in old @advances { @advances.get(reference) == advance })
      and (old @rounds).size <= @rounds.size
      and identical(@rounds[..(old @rounds).size], old @rounds)
  }
  // The cap, the allowances and the margins change only when the administrator sets them.
  claim every pub method except [set_cap] { @cap == old @cap }
  claim every pub method except [set_allowance, set_margin] { identical(@classes, old @classes) }
  // Nothing takes money back from a household.
  claim every pub method {
    every name: Name { paid_to(@households, name) >= paid_to(old @households, name) }
  }

// The classes are in order of priority.
pub fn Fund.new(cap: Money, classes: [Class]) -> Fund fails Refusal {
  claim if succeeds {
    result.cap == cap
      and result.classes == classes
      and result.households.is_empty()
      and result.advances.is_empty()
      and result.rounds.is_empty()
  }

  if classes.is_empty() { fail :no_classes }
  var names = Set<Name>()
  for class in classes {
    if not names.add(class.name) { fail :repeated_class(class.name) }
  }

  Fund { cap, classes: copy classes }
}

pub fn Fund.set_cap(edit self, cap: Money) fails Refusal {
  claim fails == (cap < @paid)
  claim identical(self, if fails { old self } else { Fund { ..old self, cap } })

  if cap < @paid { fail :cap_below_paid(@paid) }
  @cap = cap
}

// Replaces the allowance for a class's unreported losses. Like an estimate, it's the amount of the
// damage, and not of what would be paid on it.
pub fn Fund.set_allowance(edit self, class: Name, allowance: Money) fails Refusal {
  claim succeeds == (old @classes).any(each => each.name == class)
  claim identical(self, Fund { ..old self, classes: @classes })
    and @classes.size == old @classes.size
  claim every at, was in old @classes {
    @classes[at] == if was.name == class { Class { ..was, allowance } } else { was }
  }

  rank = @rank_of(class)
  @classes[rank].allowance = allowance
}

// Replaces a class's safety margin. The estimates and the allowance stay as they were recorded.
pub fn Fund.set_margin(edit self, class: Name, margin: Margin) fails Refusal {
  claim succeeds == (old @classes).any(each => each.name == class)
  claim identical(self, Fund { ..old self, classes: @classes })
    and @classes.size == old @classes.size
  claim every at, was in old @classes {
    @classes[at] == if was.name == class { Class { ..was, margin } } else { was }
  }

  rank = @rank_of(class)
  @classes[rank].margin = margin
}

// Opens a claim that hasn't been assessed yet, or revises its estimate.
pub fn Fund.estimate(edit self, reference: Name, household: Name, class: Name, amount: Money)
    fails Refusal {
  claim succeeds == (old self).can_record(reference, household, class, :open)
  claim if fails {
    identical(self, old self)
  } else {
    any rank, each in @classes {
      each.name == class
        and @has_recorded(old self, reference, household, Loss { rank, status: :open, amount })
    }
  }

  rank = @rank_of(class)
  @record_claim(reference, household, Loss { rank, status: :open, amount }, :entered)
}

// Records a claim's assessment, which replaces its estimate or its earlier assessment, if it has
// one. The last estimate is kept beside it. To reject a claim, assess it at 0.
pub fn Fund.assess(edit self, reference: Name, household: Name, class: Name, amount: Money)
    fails Refusal {
  claim succeeds == (old self).can_record(reference, household, class, :assessed)
  claim if fails {
    identical(self, old self)
  } else {
    any rank, each in @classes {
      each.name == class and @has_recorded(old self, reference, household, Loss {
        rank,
        status: :assessed,
        amount,
        last_estimate: (old self).last_estimate_of(household, reference),
      })
    }
  }

  rank = @rank_of(class)
  last_estimate = @estimate_to_keep(reference, household)
  loss = Loss { rank, status: :assessed, amount, last_estimate }
  @record_claim(reference, household, loss, :entered)
}

// Records an emergency advance. The household needn't have a claim yet. Recording the same advance
// again changes nothing, so it's safe to retry.
pub fn Fund.advance(edit self, reference: Name, household: Name, amount: Money) fails Refusal {
  spec is_new = not (old @advances).has(reference)

  claim if is_new {
    succeeds
      == (amount <= old @cap - old @paid
        and is_unambiguous(old @households, household)
        and is_unambiguous(old @advances, reference))
  }

  claim if succeeds { @advances.get(reference) == Advance { household, amount } }
  claim if fails or not is_new { identical(self, old self) }
  claim if succeeds and is_new { @paid == old @paid + amount }

  @record_advance(reference, Advance { household, amount }, :entered)
}

// What the next round would pay, as things stand. The limit is the most that its payments may
// total, and changes none of its percentages, reserves or warnings.
pub fn Fund.plan_round(self, limit: Money? = none) -> Round {
  spec safe = @level()
  spec expected = @expected_level()
  spec fair = max(@even_level(), expected)
  spec payable = @payable_level(limit)

  claim result.number == @rounds.size + 1
  claim lists_percentages(result.percentages, @households, @classes, safe, expected)
  claim pays_up_to(result.payments, @households, payable)
  claim is_balance_of(result.balance, @cap, @households, @classes, safe, result.payments)
  claim are_warnings_of(result.warnings, @cap, @households, @classes, @rounds, safe, fair)

  // The payments fit the cap and the limit, and add nothing to what the safe level costs.
  claim total_of(result.payments) == result.balance.paid_now.units
  claim @paid.units + total_of(result.payments) <= @cap.units
  claim if limit is some(cash) { total_of(result.payments) <= cash.units }
  claim stays_within_shares(result.payments, @households, safe)

  levels = find_levels(@cap, @households, @classes, @rounds, limit)
  payments = payments_at(@households, levels.payable)
  balance = balance_at(@cap, @households, @classes, levels.safe, payments)
  proof payments_fit(self, levels, payments)
  Round {
    number: @rounds.size + 1,
    percentages: percentages_at(@households, @classes, levels.safe, levels.expected),
    payments,
    balance,
    warnings: warnings_at(@cap, @households, @classes, @rounds, levels.safe, levels.fair),
  }
}

// Records the planned round as paid, and returns it. The caller names the round, so that a retry
// can't start another one.
pub fn Fund.pay_round(edit self, number: Int, limit: Money? = none) -> Round fails Refusal {
  claim fails == (number != old @rounds.size + 1)
  claim if fails { identical(self, old self) }
  claim if succeeds {
    identical(result, (old self).plan_round(limit)) and identical(@rounds, old @rounds + [result])
  }

  claim if succeeds {
    every name: Name {
      paid_to(@households, name)
        == paid_to(old @households, name) + payment_to(result.payments, name)
    }
  }

  // What's left still covers the same percentages of every estimate and allowance, with their
  // margins.
  claim if succeeds {
    grains_to_set(@households, @classes, old @rounds, (old self).level())
      <= @cap.units * grains_in_cent
  }

  // Paying changes neither the level nor anybody's share, so the next round can make up what's cut.
  claim if @level() returns level and (old self).level() returns before { level == before }
  claim has_same_shares(@households, old @households)

  if number != @rounds.size + 1 { fail :wrong_round(@rounds.size + 1) }
  round = @plan_round(limit)
  @record_round(round)
  proof paying_keeps_the_level(
    (old self).level(),
    @cap,
    old @households,
    @households,
    @classes,
    old @rounds,
    round,
  )
  round
}

// The money that hasn't been paid out, including what's reserved.
pub fn Fund.left(self) -> Money { @cap - @paid }

// The level that the next round would set.
pub fn Fund.level(self) -> Level {
  claim is_safe_level(result, @cap, @households, @classes, @rounds)

  find_safe_and_expected(@cap, @households, @classes, @rounds).safe
}

// The level that the next round would set if every margin were 0.
pub fn Fund.expected_level(self) -> Level {
  claim is_expected_level(result, @cap, @households, @classes, @rounds)

  find_safe_and_expected(@cap, @households, @classes, @rounds).expected
}

// The highest level that the cap would cover if nothing had been paid, and every margin were 0.
pub fn Fund.even_level(self) -> Level {
  claim is_even_level(result, @cap, @households, @classes)

  find_even_level(@cap, @households, @classes)
}

// The level that the next round would bring households up to, with this limit.
pub fn Fund.payable_level(self, limit: Money?) -> Level {
  claim is_payable_level(result, limit, @households, @level())

  find_payable_level(limit, @households, @level())
}
