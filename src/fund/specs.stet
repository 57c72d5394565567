// The terms that a fund's claims are stated in. None of this runs.

part of fund

pub spec fn paid_to(households: Map<Name, Household>, name: Name) -> Int {
  if households.get(name) is some(household) { household.paid.units } else { 0 }
}

spec fn raised_to(households: Map<Name, Household>, name: Name) -> Int {
  if households.get(name) is some(household) { household.raised_to.units } else { 0 }
}

pub spec fn share_of(households: Map<Name, Household>, name: Name, level: Int) -> Int {
  if households.get(name) is some(household) { household.share(level) } else { 0 }
}

pub spec fn paid_in(rounds: [Round], name: Name) -> Int {
  rounds.sum(round => payment_to(round.payments, name))
}

pub spec fn advanced_to(advances: Map<Name, Advance>, name: Name) -> Int {
  advances.values().sum(advance => if advance.household == name { advance.amount.units } else { 0 })
}

spec fn loss_of(households: Map<Name, Household>, name: Name, reference: Name) -> Loss? {
  (try households.get(name)).losses.get(reference)
}

spec fn has_same_names(now: Map<Name, Household>, before: Map<Name, Household>) -> Bool {
  every name: Name { now.has(name) == before.has(name) }
}

spec fn has_same_losses(now: Map<Name, Household>, before: Map<Name, Household>) -> Bool {
  every name: Name, reference: Name {
    loss_of(now, name, reference) == loss_of(before, name, reference)
  }
}

spec fn has_same_shares(now: Map<Name, Household>, before: Map<Name, Household>) -> Bool {
  every name: Name, level: Int { share_of(now, name, level) == share_of(before, name, level) }
}

// No payment takes its household past its share at this level.
spec fn is_within_shares(
  payments: Map<Name, Payment>,
  households: Map<Name, Household>,
  level: Int,
) -> Bool {
  every name, payment in payments {
    households.get(name) is some(household)
      and (payment.amount == 0
        or household.paid.units + payment.amount.units <= household.share(level))
  }
}

// The same at this level and every higher one.
spec fn stays_within_shares(
  payments: Map<Name, Payment>,
  households: Map<Name, Household>,
  level: Int,
) -> Bool {
  every higher: Level {
    if higher >= level { is_within_shares(payments, households, higher) }
  }
}

spec fn Fund.last_estimate_of(self, household: Name, reference: Name) -> Money? {
  loss = try loss_of(@households, household, reference)
  if loss.status is :assessed { loss.last_estimate } else { loss.amount }
}

// The class is known, and neither the name nor the reference is in the way.
spec fn Fund.can_record(
  self,
  reference: Name,
  household: Name,
  class: Name,
  status: Status,
) -> Bool {
  @classes.find_where(each => each.name == class) is some(rank)
    and is_unambiguous(@households, household)
    and is_unambiguous(@claimants, reference)
    and @is_free_for(reference, household, rank, status)
}

// No other household has the reference, its class is the same, and no assessment is being undone.
spec fn Fund.is_free_for(
  self,
  reference: Name,
  household: Name,
  rank: Int,
  status: Status,
) -> Bool {
  (every other: Name {
    other == household or loss_of(@households, other, reference) is none
  })
    and if loss_of(@households, household, reference) is some(earlier) {
      earlier.rank == rank and not (status is :open and earlier.status is :assessed)
    }
}

// The household has this claim, and every other claim and all the money are as they were.
spec fn Fund.has_recorded(
  self,
  before: Fund,
  reference: Name,
  household: Name,
  loss: Loss,
) -> Bool {
  loss_of(@households, household, reference) == loss
    and (every name: Name, other: Name {
      (name == household and other == reference)
        or loss_of(@households, name, other) == loss_of(before.households, name, other)
    })
    and @cap == before.cap
    and identical(@classes, before.classes)
    and identical(@advances, before.advances)
    and identical(@rounds, before.rounds)
}
