// Runs whole histories through a fund, and audits each round from a plain list of what happened.

import ../amounts { Margin, Money }
import ../fund { Fund }
import ../households { Loss, Status }
import ../rounds { Round }
import ../warnings { Fall, Warnings }
import ./helpers { pay, two_class_fund }

// There are few of everything, so that steps often meet.
pub type Person = ann | bob | cy
pub type Kind = homes | contents
type Slot = first | second
pub type Cents = Int where 0 <= it <= 5000
type Spare = Int where 0 <= it <= 2

type Step =
  | estimate(Person, Slot, Kind, Cents)
  | assess(Person, Slot, Kind, Cents)
  | take_over(Person, Status, claim_at: u8)
  | allow(Kind, Cents)
  | margin(Kind, Margin)
  | advance(Person, Cents)
  | cap(Cents)
  | give_back(keep: Spare)
  | round
  | limited_round(Cents)

data Damage { person: Person, slot: Slot, kind: Kind, cents: Int, is_assessed: Bool }

fn Damage.reference(self) -> Text { "{@person} {@slot}" }

data Payout { person: Person, cents: Int, is_advance: Bool }

// A percentage that a round set for a class that had assessed damage.
data Precedent { round: Int, kind: Kind, rate: Int }

data Audit {
  cap: Int,
  allowances: [Int; 2] = [0, 0],
  margins: [Int; 2] = [0, 0],
  damages: List<Damage> = [],
  estimates: Map<Text, Int> = Map(),  // The last for each reference.
  payouts: List<Payout> = [],
  precedents: List<Precedent> = [],
  set_rates: List<List<Int>> = [],  // Each percentage that a round set, with those ahead of it.
  unallocated: Int = 0,             // By the last round.
  rounds: Int = 0,
}

const hundred_percent = 100_000_000

fn Audit.total(self) -> Int { @payouts.sum(payout => payout.cents) }

fn Audit.had(self, person: Person) -> Int {
  @payouts.filter(payout => payout.person == person).sum(payout => payout.cents)
}

// In cents, times `hundred_percent`.
fn Audit.entitled(self, person: Person, rates: [Int], with_open: Bool) -> Int {
  @damages
    .filter(each => each.person == person and (each.is_assessed or with_open))
    .sum(each => each.cents * rates[Int(each.kind)])
}

// In hundredths of a cent, times `hundred_percent`.
fn Audit.padded(self, person: Person, rates: [Int]) -> Int {
  @damages.filter(each => each.person == person).sum(each => {
    rank = Int(each.kind)
    each.cents * rates[rank] * if each.is_assessed { 100 } else { 100 + @margins[rank] }
  })
}

fn Audit.padded_allowances(self, rates: [Int]) -> Int {
  [0, 1].sum(rank => @allowances[rank] * (100 + @margins[rank]) * rates[rank])
}

const padded_cent = 100 * hundred_percent

fn Audit.can_afford(self, rates: [Int], extra: Int = 0) -> Bool {
  if @allowances == [0, 0] and @set_rates.any(set => set == rates) {
    return Person.all.sum(person => max(@had(person), @padded(person, rates) / padded_cent))
      <= @cap + extra
  }

  known = Person.all.sum(person => max(@had(person) * padded_cent, @padded(person, rates)))
  known + @padded_allowances(rates) <= (@cap + extra) * padded_cent
}

fn Audit.check_highest(self, rates: [Int]) {
  expect rates[0] == hundred_percent or rates[1] == 0
  expect @can_afford(rates)
  expect not @set_rates.any(set => set[..] > rates and @can_afford(set))
  if rates[0] < hundred_percent {
    expect not @can_afford([rates[0] + 1, 0])
  } else if rates[1] < hundred_percent {
    expect not @can_afford([hundred_percent, rates[1] + 1])
  }
}

// What each class in turn would get if nothing had been paid.
fn Audit.even_rates(self) -> List<Int> {
  var rates = List<Int>(), left = @cap
  for rank, kind in Kind.all {
    damage = @allowances[rank] + @damages.filter(each => each.kind == kind).sum(each => each.cents)
    rates.push(
      if damage <= left {
        hundred_percent
      } else if left <= 0 {
        0
      } else {
        left * hundred_percent / damage
      }
    )
    left -= damage
  }

  rates
}

// The latest money is the first to be blamed.
fn Audit.check_excess(self, warnings: Warnings, person: Person, excess: Int) {
  var by_advances = 0, by_rounds = 0
  for payout in @payouts.filter(each => each.person == person).reversed() {
    blamed = min(payout.cents, excess - by_advances - by_rounds)
    if payout.is_advance { by_advances += blamed } else { by_rounds += blamed }
  }

  expect warnings.overpaid.get(person.name)?.units == if by_rounds > 0 { by_rounds } else { none }
  expect warnings.over_advanced.get(person.name)?.units
    == if by_advances > 0 { by_advances } else { none }
}

fn Audit.check_falls(self, falls: [Fall], rates: [Int]) {
  peaks = Kind.all.filter_map(kind => {
    higher = @precedents.filter(each => each.kind == kind and each.rate > rates[Int(kind)])
    higher.sorted_by(each => (-each.rate, each.round)).first()
  })

  expect falls.map(fall => (fall.class[..], Int(fall.round), fall.percent.units))
    == peaks.map(peak => (peak.kind.name, peak.round, peak.rate))
  for at, peak in peaks {
    restored = if peak.kind is :homes { [peak.rate, 0] } else { [hundred_percent, peak.rate] }
    shortfall = falls[at].shortfall else panic("these amounts are small")
    expect @can_afford(restored, extra: shortfall.units)
    expect not @can_afford(restored, extra: shortfall.units - 1)
  }
}

fn Audit.check_overruns(self, warnings: Warnings) {
  var named = List<Text>()
  for rank, kind in Kind.all {
    all = @damages.filter(each => each.kind == kind)
    compared = all.filter(each => each.is_assessed and @estimates.has(each.reference()))
    assessed = compared.sum(each => each.cents)
    estimated = compared.sum(each => @estimates[each.reference()])
    is_uncertain = @allowances[rank] > 0 or all.any(each => not each.is_assessed and each.cents > 0)
    if is_uncertain
        and estimated > 0
        and (assessed - estimated) * 100 > estimated * @margins[rank] {
      named.push(kind.name)
      expect warnings.overruns.get(kind.name)?.percent
        == i128((assessed * 100).ceil_div(estimated) - 100)
    }
  }

  expect warnings.overruns.map((name, _) => "{name}") == named
}

// What each person is paid of their due. Every cent has a place in the queue, which is the class
// that it covers and the percentage that first earns it. Cents in the same place are cut together.
fn Audit.cut_back(self, dues: [Int], limit: Cents?) -> List<Int> {
  cash = limit else return copy dues
  places = Person.all.map(person => {
    homes = @entitled(person, [1, 0], false)
    contents = @entitled(person, [0, 1], false)
    first = @had(person) + 1
    List.filled_by(dues[Int(person)], at => if first + at <= homes {
      (0, ((first + at) * hundred_percent).ceil_div(homes))
    } else {
      (1, ((first + at - homes) * hundred_percent).ceil_div(contents))
    })
  })

  first_cut = places.flat_map(each => each).sorted().get(cash) else return copy dues
  places.map(each => each.count(place => place < first_cut))
}

fn Audit.check_round(edit self, round: Round, limit: Cents? = none) {
  rates = round.percentages.map(each => each.percent.units)
  expected_rates = round.percentages.map(each => each.expected.units)
  expect round.percentages.map(each => Int(each.margin)) == @margins
  @check_highest(rates)
  Audit { ..self, margins: [0, 0] }.check_highest(expected_rates)

  @rounds += 1
  expect round.number == @rounds
  @check_overruns(round.warnings)
  @check_falls(round.warnings.fallen, rates)
  for rank, kind in Kind.all {
    assessed = @damages.count(each => each.kind == kind and each.is_assessed and each.cents > 0)
    expect round.percentages[rank].assessed_claims == assessed
    if assessed > 0 {
      @precedents.push(Precedent { round: @rounds, kind, rate: rates[rank] })
    }
  }

  @set_rates.push([rates[0], 0])
  @set_rates.push(rates)

  paid_before = @total()
  dues = Person.all.map(
    person => max(@entitled(person, rates, false) / hundred_percent - @had(person), 0)
  )
  payments = @cut_back(dues, limit)
  waiting = dues.sum() - payments.sum()
  var reserved = 0
  for at, person in Person.all {
    reserved += max(@padded(person, rates) / padded_cent - @had(person) - dues[at], 0)
    cents = payments[at]
    if cents > 0 { @payouts.push(Payout { person, cents, is_advance: false }) }

    expect round.payments.get(person.name)
        .map(payment => (payment.amount.units, payment.to_date.units))
      == if cents > 0 { (cents, @had(person)) } else { none }

    fair = max(@entitled(person, @even_rates(), true), @entitled(person, expected_rates, true))
    @check_excess(round.warnings, person, max(@had(person) - fair / hundred_percent, 0))
  }

  unreported = @padded_allowances(rates) / padded_cent
  expect round.balance.paid_before.units == paid_before
  expect round.balance.paid_now.units == @total() - paid_before
  expect round.balance.waiting.units == waiting
  expect round.balance.reserved_for_open.units == reserved
  expect round.balance.reserved_for_unreported.units == unreported
  @unallocated = @cap - @total() - waiting - reserved - unreported
  expect round.balance.unallocated.units == @unallocated
}

fn record(edit fund: Fund, damage: Damage) {
  amount = Money.units(damage.cents)
  if damage.is_assessed {
    fund.assess(damage.reference(), damage.person.name, damage.kind.name, amount)
  } else {
    fund.estimate(damage.reference(), damage.person.name, damage.kind.name, amount)
  }
}

fn Audit.report(edit self, edit fund: Fund, new: Damage) {
  earlier = @damages.find_where(each => each.person == new.person and each.slot == new.slot)
  if earlier is some(at) and @damages[at].kind != new.kind {
    expect record(edit fund, new) fails :other_class(_, class) and class == @damages[at].kind.name
  } else if earlier is some(at) and @damages[at].is_assessed and not new.is_assessed {
    expect record(edit fund, new) fails :already_assessed(_)
  } else {
    record(edit fund, new)
    if earlier is some(at) { @damages[at] = new } else { @damages.push(new) }
    if not new.is_assessed { @estimates[new.reference()] = new.cents }
  }
}

// The person reports a claim under a reference that's somebody else's.
fn Audit.try_taking_over(self, edit fund: Fund, person: Person, status: Status, claim_at: u8) {
  others = @damages.filter(each => each.person != person)
  if others.is_empty() { return }
  target = others[Int(claim_at) % others.size]
  reference = target.reference()
  match status {
    :open => expect fund.estimate(reference, person.name, "homes", 1) fails :other_claimant(_, _)
    :assessed => expect fund.assess(reference, person.name, "homes", 1) fails :other_claimant(_, _)
  }
}

fn Audit.check_claims(self, fund: Fund) {
  expect fund.households.values().sum(household => household.losses.size) == @damages.size
  for each in @damages {
    estimate = @estimates.get(each.reference()).map(cents => Money.units(cents))
    expect fund.households[each.person.name].losses.get(each.reference()) == Loss {
      rank: Int(each.kind),
      status: if each.is_assessed { :assessed } else { :open },
      amount: Money.units(each.cents),
      last_estimate: if each.is_assessed { estimate } else { none },
    }
  }
}

fn audited(cap: Cents, steps: [Step]) -> Fund {
  var fund = two_class_fund(Money.units(cap)), audit = Audit { cap }
  for at, step in steps {
    match step {
      :estimate(person, slot, kind, cents) =>
        audit.report(edit fund, Damage { person, slot, kind, cents, is_assessed: false })
      :assess(person, slot, kind, cents) =>
        audit.report(edit fund, Damage { person, slot, kind, cents, is_assessed: true })
      :take_over(person, status, claim_at) =>
        audit.try_taking_over(edit fund, person, status, claim_at)
      :allow(kind, cents) => {
        fund.set_allowance(kind.name, Money.units(cents))
        audit.allowances[Int(kind)] = cents
      }
      :margin(kind, margin) => {
        fund.set_margin(kind.name, margin)
        audit.margins[Int(kind)] = margin
      }
      :advance(person, cents) => if audit.total() + cents > audit.cap {
        expect fund.advance("{at}", person.name, Money.units(cents)) fails :not_enough_left(_)
      } else {
        fund.advance("{at}", person.name, Money.units(cents))
        audit.payouts.push(Payout { person, cents, is_advance: true })
      }
      :cap(cents) => if cents < audit.total() {
        expect fund.set_cap(Money.units(cents)) fails :cap_below_paid(_)
      } else {
        fund.set_cap(Money.units(cents))
        audit.cap = cents
      }
      :give_back(keep) => {
        audit.cap = max(audit.cap - audit.unallocated + keep, audit.total())
        fund.set_cap(Money.units(audit.cap))
      }
      :round => audit.check_round(pay(edit fund))
      :limited_round(limit) => audit.check_round(pay(edit fund, Money.units(limit)), limit)
    }

    expect fund.paid.units == audit.total() and audit.total() <= audit.cap
    audit.check_claims(fund)
  }

  audit.check_round(pay(edit fund))
  fund
}

test "every round of any history passes an audit" (cap: Cents, steps: List<Step>) {
  _ = audited(cap, steps)
}

// Percentages rise and fall far more often in these.
test "a history with a round after every step passes an audit" (cap: Cents, steps: List<Step>) {
  _ = audited(cap, steps.flat_map(step => [step, :round]))
}

// Random steps seldom assess a claim that has an estimate, so each of these does.
test "a history of claims that are estimated and then assessed passes an audit" (
  cap: Cents,
  claims: List<(Person, Slot, Kind, Cents, Cents, Step)>,
) {
  fund = audited(cap, claims.flat_map(((person, slot, kind, estimated, assessed, other)) => [
    Step.estimate(person, slot, kind, estimated),
    other,
    :round,
    :assess(person, slot, kind, assessed),
    :round,
  ]))
  expect Fund.from_json(fund.to_json()) == fund
}

// Random limits seldom cut anything, so these are small, and each follows an assessment.
test "a history of rounds that are short of cash passes an audit" (
  cap: Cents,
  claims: List<(Person, Slot, Kind, Cents, Step, u8)>,
) {
  fund = audited(cap, claims.flat_map(((person, slot, kind, assessed, other, limit)) => [
    Step.assess(person, slot, kind, assessed),
    other,
    :limited_round(limit),
  ]))
  expect Fund.from_json(fund.to_json()) == fund
}

// A random cap is seldom within rounding of what a percentage needs, so these are cut down to that.
test "a history in which unallocated money is given back passes an audit" (
  cap: Cents,
  claims: List<(Person, Slot, Kind, Cents)>,
  changes: List<(Spare, Step)>,
) {
  assessments = claims.map(((person, slot, kind, cents)) => Step.assess(person, slot, kind, cents))
  _ = audited(
    cap,
    assessments + changes.flat_map(((keep, other)) => [Step.round, :give_back(keep), other]),
  )
}

test "a fund loads as it was saved" (cap: Cents, steps: List<Step>) {
  saved = audited(cap, steps)
  loaded = Fund.from_json(saved.to_json())
  expect loaded == saved
  expect loaded.households.keys() == saved.households.keys()
}

// A fund with a history, and new claims that its next round has to pay.
fn with_claims(cap: Cents, steps: [Step], claims: [(Person, Kind, Cents)]) -> Fund {
  var fund = audited(cap, steps)
  fund.set_cap(fund.cap + Money.units(cap))
  for at, (person, kind, cents) in claims {
    fund.assess("new {at}", person.name, kind.name, Money.units(cents))
  }

  fund
}

test "any number of limits only delay the money" (
  cap: Cents,
  steps: List<Step>,
  claims: List<(Person, Kind, Cents)>,
  limits: List<u8>,
) {
  var delayed = with_claims(cap, steps, claims), prompt = copy delayed
  _ = pay(edit prompt)
  for limit in limits { _ = pay(edit delayed, Money.units(limit)) }

  _ = pay(edit delayed)
  expect delayed.households == prompt.households
}
