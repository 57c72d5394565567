// Runs whole histories through a fund, and audits each round from a plain list of what happened.

import ./amounts { Money }
import ./reserving { Class }
import ./warnings { Warnings }

// There are few of everything, so that steps often meet.
type Person = ann | bob | cy
type Kind = homes | contents
type Slot = first | second
type Cents = Int where 0 <= it <= 5000

type Step =
  | estimate(Person, Slot, Kind, Cents)
  | assess(Person, Slot, Kind, Cents)
  | allow(Kind, Cents)
  | advance(Person, Cents)
  | cap(Cents)
  | round

data Damage { person: Person, slot: Slot, kind: Kind, cents: Int, is_assessed: Bool }

data Audit {
  cap: Int,
  allowances: [Int; 2] = [0, 0],
  damages: List<Damage> = [],
  payouts: List<(Person, Int)> = [],
}

const hundred_percent = 100_000_000

fn Audit.total(self) -> Int { @payouts.sum(payout => payout.1) }

fn Audit.had(self, person: Person) -> Int {
  @payouts.filter(payout => payout.0 == person).sum(payout => payout.1)
}

// In cents, times `hundred_percent`.
fn Audit.entitled(self, person: Person, rates: [Int], with_open: Bool) -> Int {
  @damages
    .filter(each => each.person == person and (each.is_assessed or with_open))
    .sum(each => each.cents * rates[Int(each.kind)])
}

fn Audit.can_afford(self, rates: [Int]) -> Bool {
  known =
    Person.all.sum(person => max(@had(person) * hundred_percent, @entitled(person, rates, true)))
  known + @allowances[0] * rates[0] + @allowances[1] * rates[1] <= @cap * hundred_percent
}

fn Audit.check_round(edit self, round: Round) {
  rates = round.percentages.map(each => each.percent.units)
  expect rates[0] == hundred_percent or rates[1] == 0
  expect @can_afford(rates)
  if rates[0] < hundred_percent {
    expect not @can_afford([rates[0] + 1, 0])
  } else if rates[1] < hundred_percent {
    expect not @can_afford([hundred_percent, rates[1] + 1])
  }

  paid_before = @total()
  var reserved = 0
  for person in Person.all {
    due = max(@entitled(person, rates, false) / hundred_percent - @had(person), 0)
    @payouts.push((person, due))
    expect round.payments.get(person.name)
        .map(payment => (payment.amount.units, payment.to_date.units))
      == if due > 0 { (due, @had(person)) } else { none }

    expected = @entitled(person, rates, true) / hundred_percent
    reserved += max(expected - @had(person), 0)
    warned = (round.warnings.overpaid.get(person.name) else 0)
      + (round.warnings.over_advanced.get(person.name) else 0)
    expect warned.units == max(@had(person) - expected, 0)
  }

  unreported = (@allowances[0] * rates[0] + @allowances[1] * rates[1]) / hundred_percent
  expect round.balance.paid_before.units == paid_before
  expect round.balance.paid_now.units == @total() - paid_before
  expect round.balance.reserved_for_open.units == reserved
  expect round.balance.reserved_for_unreported.units == unreported
  expect round.balance.unallocated.units == @cap - @total() - reserved - unreported
}

fn Audit.report(edit self, edit fund: Fund, new: Damage) {
  reference = "{new.person} {new.slot}"
  amount = Money.units(new.cents)
  earlier = @damages.find_where(each => each.person == new.person and each.slot == new.slot)
  if new.is_assessed {
    fund.assess(reference, new.person.name, new.kind.name, amount)
  } else if earlier is some(at) and @damages[at].is_assessed {
    expect fund.estimate(reference, new.person.name, new.kind.name, amount) fails :already_assessed(
      _
    )
    return
  } else {
    fund.estimate(reference, new.person.name, new.kind.name, amount)
  }

  if earlier is some(at) { @damages[at] = new } else { @damages.push(new) }
}

fn new_fund(cap: Cents) -> Fund {
  Fund.new(Money.units(cap), Kind.all.map(kind => Class { name: kind.name, allowance: 0 }))
}

fn audited(cap: Cents, steps: [Step]) -> Fund {
  var fund = new_fund(cap), audit = Audit { cap }
  for at, step in steps {
    match step {
      :estimate(person, slot, kind, cents) =>
        audit.report(edit fund, Damage { person, slot, kind, cents, is_assessed: false })
      :assess(person, slot, kind, cents) =>
        audit.report(edit fund, Damage { person, slot, kind, cents, is_assessed: true })
      :allow(kind, cents) => {
        fund.set_allowance(kind.name, Money.units(cents))
        audit.allowances[Int(kind)] = cents
      }
      :advance(person, cents) => if audit.total() + cents > audit.cap {
        expect fund.advance("{at}", person.name, Money.units(cents)) fails :not_enough_left(_)
      } else {
        fund.advance("{at}", person.name, Money.units(cents))
        audit.payouts.push((person, cents))
      }
      :cap(cents) => if cents < audit.total() {
        expect fund.set_cap(Money.units(cents)) fails :cap_below_paid(_)
      } else {
        fund.set_cap(Money.units(cents))
        audit.cap = cents
      }
      :round => audit.check_round(fund.pay_round(fund.rounds.size + 1))
    }

    expect fund.paid.units == audit.total() and audit.total() <= audit.cap
  }

  audit.check_round(fund.pay_round(fund.rounds.size + 1))
  fund
}

test "every round of any history passes an audit" (cap: Cents, steps: List<Step>) {
  _ = audited(cap, steps)
}

test "a fund loads as it was saved" (cap: Cents, steps: List<Step>) {
  saved = audited(cap, steps)
  loaded = Fund.from_json(saved.to_json())
  expect loaded == saved
  expect loaded.households.keys() == saved.households.keys()
}

// A loss is first covered by the allowance, then estimated, and then assessed, each time lower or
// the same.
data Arrival {
  person: Person,
  kind: Kind,
  assessed: Cents,
  over_estimate: Cents,
  over_allowance: Cents,
}

test "if no estimate or allowance was too low, no round is ever too generous" (
  cap: Cents,
  arrivals: List<Arrival>,
) {
  var fund = new_fund(cap), allowances: [Int; 2] = [0, 0], level = 0
  for each in arrivals {
    allowances[Int(each.kind)] += each.assessed + each.over_estimate + each.over_allowance
  }

  for kind in Kind.all {
    fund.set_allowance(kind.name, Money.units(allowances[Int(kind)]))
  }

  for at, each in arrivals {
    allowances[Int(each.kind)] -= each.assessed + each.over_estimate + each.over_allowance
    fund.set_allowance(each.kind.name, Money.units(allowances[Int(each.kind)]))
    fund.estimate(
      "{at}",
      each.person.name,
      each.kind.name,
      Money.units(each.assessed + each.over_estimate),
    )
    if at > 0 {
      last = arrivals[at - 1]
      fund.assess("{at - 1}", last.person.name, last.kind.name, Money.units(last.assessed))
    }

    expect fund.level() >= level
    level = fund.level()
    expect fund.pay_round(at + 1).warnings == Warnings {}
  }
}
