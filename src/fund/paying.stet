// Stores a round, whether it's newly paid or loaded, and charges each household with its payment.

part of fund

fn Fund.record_round(edit self, round: Round) {
  proved require @paid.units + total_of(round.payments) <= @cap.units
  proved require round.number == @rounds.size + 1
  proved require round.balance.paid_before <= @paid,
    round.balance.paid_now.units == total_of(round.payments)
  proved require every name, payment in round.payments {
    payment.amount > 0
      and payment.to_date.units >= raised_to(@households, name) + payment.amount.units
  }

  claim identical(@rounds, old @rounds + [round])
  claim @cap == old @cap
    and identical(@classes, old @classes)
    and identical(@advances, old @advances)
  claim has_same_names(@households, old @households)
  claim has_same_losses(@households, old @households)
  claim has_same_shares(@households, old @households)
  claim every level: Level {
    if is_within_shares(round.payments, old @households, level) {
      costs_the_same(@households, old @households, @classes, level)
    }
  }

  claim every name: Name {
    paid_to(@households, name) == paid_to(old @households, name) + payment_to(round.payments, name)
  }

  @paid += credit(edit @households, round.payments)
  @rounds.push(round)
}

// Adds each payment to its household, and returns their total.
fn credit(edit households: Map<Name, Household>, payments: Map<Name, Payment>) -> Money {
  claim result.units == total_of(payments)
  claim has_same_names(households, old households)
  claim has_same_losses(households, old households)
  claim has_same_shares(households, old households)
  claim households.values().sum(household => household.paid.units)
    == (old households).values().sum(household => household.paid.units) + result.units
  claim every name: Name {
    paid_to(households, name) == paid_to(old households, name) + payment_to(payments, name)
  }

  claim every name: Name {
    raised_to(households, name)
      == (payments.get(name)?.to_date.units else raised_to(old households, name))
  }

  claim every classes: List<Class>, level: Level {
    if is_within_shares(payments, old households, level) {
      costs_the_same(households, old households, classes, level)
    }
  }

  var total: Money = 0
  for name, payment in payments {
    invariant has_same_names(households, old households)
    invariant has_same_losses(households, old households)
    invariant has_same_shares(households, old households)
    invariant every other: Name {
      if _rest.has(other) {
        identical(households.get(other), (old households).get(other))
      }
    }

    invariant every other: Name {
      _rest.has(other)
        or paid_to(households, other)
          == paid_to(old households, other) + payment_to(payments, other)
    }

    invariant every other: Name {
      _rest.has(other)
        or raised_to(households, other)
          == (payments.get(other)?.to_date.units else raised_to(old households, other))
    }

    invariant every classes: List<Class>, level: Level {
      if is_within_shares(payments, old households, level) {
        costs_the_same(households, old households, classes, level)
      }
    }

    edit household = households[name]
    household.paid += payment.amount
    household.raised_to = payment.to_date
    total += payment.amount
  }

  total
}
