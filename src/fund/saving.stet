// A fund as JSON, to keep between rounds. Only the facts are saved, and the totals are added up
// again when it's loaded. A past round is kept as it was paid, and is never worked out again.

part of fund

data SavedFund {
  cap: Money,
  classes: List<Class>,
  claims: Map<Name, Map<Name, SavedClaim>>,  // By household, and then by reference.
  advances: Map<Name, Advance>,
  rounds: List<Round>,
}

data SavedClaim { class: Name, status: Status, amount: Money, last_estimate: Money? }

SavedFund is Json { is_saved = true }

pub fn Fund.to_json(self) -> Text {
  var claims = Map<Name, Map<Name, SavedClaim>>()
  for name, household in @households {
    edit saved = claims.get_or_insert(name, Map())
    for reference, loss in household.losses {
      saved[reference] = SavedClaim {
        class: @classes[loss.rank].name,
        status: loss.status,
        amount: loss.amount,
        last_estimate: loss.last_estimate,
      }
    }
  }

  json.encode(SavedFund {
    cap: @cap,
    classes: @classes,
    claims,
    advances: @advances,
    rounds: @rounds,
  })
}

pub fn Fund.from_json(text: [u8]) -> Fund fails json.Error | Refusal {
  saved = json.decode_saved<SavedFund>(text)
  var fund = Fund.new(saved.cap, saved.classes)
  for household, claims in saved.claims {
    // This keeps a household that has only advances in its place in the order.
    fund.record_household(household, :loaded)
    for reference, each in claims {
      loss = Loss {
        rank: fund.rank_of(each.class),
        status: each.status,
        amount: each.amount,
        last_estimate: each.last_estimate,
      }

      fund.record_claim(reference, household, loss, :loaded)
    }
  }

  for reference, advance in saved.advances { fund.record_advance(reference, advance, :loaded) }
  for round in saved.rounds { fund.restore_round(round) }
  fund
}

fn Fund.restore_round(edit self, round: Round) fails Refusal {
  number = @rounds.size + 1
  var total: i128 = 0
  for name, payment in round.payments {
    // Each payment so far is one that `record_round` accepts.
    invariant every other, done in round.payments {
      _rest.has(other)
        or (done.amount > 0
          and done.to_date.units >= raised_to(@households, other) + done.amount.units)
    }

    household = @households.get(name) else fail :damaged_round(number)

    // Before this payment, the household had what the last one left it with, and perhaps more of
    // its advances, which are all loaded by now.
    had = payment.to_date - payment.amount
    is_possible = payment.amount > 0 and household.raised_to <= had <= household.paid
    if not is_possible { fail :damaged_round(number) }
    total += payment.amount.units
  }

  prove total == total_of(round.payments)
  is_sound = round.number == number
    and round.percentages.map(each => each.class) == @classes.map(class => class.name)
    and round.balance.paid_before <= @paid
    and total == round.balance.paid_now.units
    and total <= @left().units
  if not is_sound { fail :damaged_round(number) }
  @record_round(round)
}
