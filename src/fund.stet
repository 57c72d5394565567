// A capped fund: what its administrator has told it, and what it has paid.

import ./amounts { Money, Name }
import ./households { Household, Loss, Status }
import ./refusals { Refusal }
import ./reserving { Class }

pub data Advance { household: Name, amount: Money }

pub type Fund {
  pub readonly cap: Money,
  pub readonly classes: List<Class>,
  pub readonly households: Map<Name, Household> = Map(),
  pub readonly advances: Map<Name, Advance> = Map(),
  pub readonly paid: Money = 0,
  claimants: Map<Name, Name> = Map(),  // The household that each claim belongs to.
}
  // What has been paid out never exceeds the cap.
  claim @paid <= @cap
  claim @paid.units == @advances.values().sum(advance => advance.amount.units)
  claim @paid.units == @households.values().sum(household => household.paid.units)
  // A household is charged with exactly what was paid to it.
  claim every name: Name { paid_to(@households, name) == advanced_to(@advances, name) }
  // Nothing takes money back from a household.
  claim every pub method {
    every name: Name { paid_to(@households, name) >= paid_to(old @households, name) }
  }

pub spec fn paid_to(households: Map<Name, Household>, name: Name) -> Int {
  if households.get(name) is some(household) { household.paid.units } else { 0 }
}

spec fn advanced_to(advances: Map<Name, Advance>, name: Name) -> Int {
  advances.values().sum(advance => if advance.household == name { advance.amount.units } else { 0 })
}

// The classes are in order of priority.
pub fn Fund.new(cap: Money, classes: [Class]) -> Fund fails Refusal {
  if classes.is_empty() { fail :no_classes }
  var names = Set<Name>()
  for class in classes {
    if not names.add(class.name) { fail :repeated_class(class.name) }
  }

  Fund { cap, classes: copy classes }
}

// The money that hasn't been paid out, including what's reserved.
pub fn Fund.left(self) -> Money { @cap - @paid }

pub fn Fund.set_cap(edit self, cap: Money) fails Refusal {
  claim fails == (cap < @paid)
  claim identical(self, if fails { old self } else { Fund { ..old self, cap } })

  if cap < @paid { fail :cap_below_paid(@paid) }
  @cap = cap
}

// Replaces the allowance for a class's unreported losses. Like an estimate, it's the amount of the
// damage, and not of what would be paid on it.
pub fn Fund.set_allowance(edit self, class: Name, allowance: Money) fails Refusal {
  rank = @rank_of(class)
  @classes[rank].allowance = allowance
}

// Opens a claim that hasn't been assessed yet, or revises its estimate.
pub fn Fund.estimate(edit self, reference: Name, household: Name, class: Name, amount: Money)
    fails Refusal {
  @record_loss(reference, household, Loss { rank: @rank_of(class), status: :open, amount })
}

// Records a claim's assessment, which replaces its estimate or its earlier assessment, if it has
// one. To reject a claim, assess it at 0.
pub fn Fund.assess(edit self, reference: Name, household: Name, class: Name, amount: Money)
    fails Refusal {
  @record_loss(reference, household, Loss { rank: @rank_of(class), status: :assessed, amount })
}

// Records an emergency advance. The household needn't have a claim yet. Recording the same advance
// again changes nothing, so it's safe to retry.
pub fn Fund.advance(edit self, reference: Name, household: Name, amount: Money) fails Refusal {
  spec is_new = not (old @advances).has(reference)

  claim if is_new { fails == (amount > old @cap - old @paid) }
  claim if succeeds { @advances.get(reference) == Advance { household, amount } }
  claim if fails or not is_new { identical(self, old self) }

  advance = Advance { household, amount }
  if @advances.get(reference) is some(earlier) {
    if earlier != advance { fail :different_advance(reference) }
    return
  }

  if amount > @left() { fail :not_enough_left(@left()) }
  @advances[reference] = advance
  @households.get_or_insert(household, Household {}).paid += amount
  @paid += amount
}

fn Fund.rank_of(self, class: Name) -> Size fails Refusal {
  @classes.find_where(each => each.name == class) else fail :unknown_class(class)
}

fn Fund.record_loss(edit self, reference: Name, household: Name, loss: Loss) fails Refusal {
  claim if fails { identical(self, old self) }
  claim if succeeds {
    @households.get(household) is some(owner) and owner.losses.get(reference) == loss
  }

  // A claim that could move would be paid twice, once to each household.
  if @claimants.get(reference) is some(owner) and owner != household {
    fail :other_claimant(reference, owner)
  }

  // A stale estimate would otherwise stop the payments on an assessed claim.
  if loss.status is :open and @status_of(reference, household) == :assessed {
    fail :already_assessed(reference)
  }

  @claimants[reference] = household
  @households.get_or_insert(household, Household {}).losses[reference] = loss
}

fn Fund.status_of(self, reference: Name, household: Name) -> Status? {
  (try @households.get(household)).losses.get(reference)?.status
}
