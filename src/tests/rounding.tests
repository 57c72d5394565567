// Keeping a percentage that a round has set, on what rounding the shares down has left.

import ../amounts { Money, Percent }
import ../fund { Fund }
import ../warnings { Fall, Warnings }
import ./helpers {
  expected_percents, homes_fund, pay_either_way, payments, percents, plan_either_way, reserves,
  two_class_fund,
}

// The round leaves 0.02, since each share is rounded down.
fn paid_out_but_for_rounding() -> Fund {
  var fund = homes_fund(100_000)
  fund.assess("C1", "Ann", "homes", 200_000)
  fund.assess("C2", "Ben", "homes", 100_000)
  fund.assess("C3", "Chen", "homes", 50)
  first = pay_either_way(edit fund)
  expect percents(first) == [33.327778] and first.balance.unallocated == 0.02
  fund
}

test "a fund that's closed at what it has paid keeps its percentage" {
  var fund = paid_out_but_for_rounding()
  fund.set_cap(99_999.98)
  for _ in 2..=3 {
    round = pay_either_way(edit fund)
    expect percents(round) == [33.327778] and expected_percents(round) == [33.327778]
    expect payments(round) == [] and round.warnings == Warnings {}
    expect round.balance.unallocated == 0
  }
}

test "a late claim needs only its rounded share to keep the percentage" {
  var fund = paid_out_but_for_rounding()
  fund.assess("C4", "Dai", "homes", 30)
  fall = Fall { class: "homes", round: 1, percent: 33.327778, shortfall: 9.97 }
  plan = plan_either_way(fund)
  expect percents(plan) == [0.066666] and payments(plan) == [("Dai", 0.01)]
  expect plan.warnings.fallen == [fall]

  fund.set_cap(100_009.97)
  enough = plan_either_way(fund)
  expect percents(enough) == [33.327778] and payments(enough) == [("Dai", 9.99)]
  expect enough.warnings == Warnings {}

  fund.set_cap(100_009.96)
  short = plan_either_way(fund)
  expect percents(short) == [33.266666]
  expect short.warnings.fallen == [Fall { ..fall, shortfall: 0.01 }]
}

test "while any class has an allowance, a percentage is costed with nothing rounded" {
  var fund = two_class_fund(100)
  for name in ["Ann", "Ben", "Chen"] { fund.assess(name, name, "homes", 100) }
  expect percents(pay_either_way(edit fund)) == [33.333333, 0]
  fund.set_cap(99.99)
  expect percents(plan_either_way(fund)) == [33.333333, 0]

  fund.set_allowance("contents", 0.01)
  plan = plan_either_way(fund)
  expect percents(plan) == [33.33, 0] and expected_percents(plan) == [33.33, 0]
  expect plan.warnings.fallen
    == [Fall { class: "homes", round: 1, percent: 33.333333, shortfall: 0.01 }]
}

test "a class keeps its 100% though a later class falls" {
  var fund = two_class_fund(150)
  fund.assess("C1", "Ann", "homes", 100)
  fund.assess("C2", "Ben", "contents", 100)
  expect percents(pay_either_way(edit fund, limit: 0)) == [100, 50]

  // With its margin, this needs a cent and a half.
  fund.estimate("C3", "Chen", "homes", 0.01)
  fund.set_margin("homes", 50)
  fund.set_cap(100.01)
  plan = plan_either_way(fund)
  expect percents(plan) == [100, 0] and reserves(plan) == [0.01, 0, 0]
  expect plan.warnings.fallen == [Fall { class: "contents", round: 1, percent: 50, shortfall: 50 }]
}

test "a margin can lower a payout while the expected percentage is kept" {
  var fund = homes_fund(100)
  fund.assess("C1", "Ann", "homes", 200)
  fund.estimate("C2", "Ben", "homes", 100)
  expect reserves(pay_either_way(edit fund)) == [33.33, 0, 0.01]
  fund.set_cap(99.99)
  fund.set_margin("homes", 100)
  plan = plan_either_way(fund)
  expect percents(plan) == [16.665] and expected_percents(plan) == [33.333333]
  expect plan.warnings == Warnings {
    fallen: [Fall { class: "homes", round: 1, percent: 33.333333, shortfall: 33.33 }],
  }
}

test "a percentage that was set with no assessed damage is kept" {
  (cap, percent, each_gets): (Money, Percent, Money) = each((99.99, 33.333333, 33.33), (90, 30, 30))
  var fund = homes_fund(100)
  for name in ["Ann", "Ben", "Chen"] { fund.estimate(name, name, "homes", 100) }
  first = pay_either_way(edit fund)
  expect percents(first) == [33.333333] and payments(first) == []

  for name in ["Ann", "Ben", "Chen"] { fund.assess(name, name, "homes", 100) }
  fund.set_cap(cap)
  plan = plan_either_way(fund)
  expect percents(plan) == [percent] and plan.warnings == Warnings {}
  expect payments(plan) == [("Ann", each_gets), ("Ben", each_gets), ("Chen", each_gets)]
}

test "a percentage that was only expected isn't kept" {
  var fund = homes_fund(100)
  fund.set_margin("homes", 100)
  fund.assess("C1", "Ann", "homes", 200)
  fund.estimate("C2", "Ben", "homes", 100)
  first = pay_either_way(edit fund)
  expect percents(first) == [25] and expected_percents(first) == [33.333333]
  expect payments(first) == [("Ann", 50)]

  fund.set_cap(99.99)
  plan = plan_either_way(fund)
  expect percents(plan) == [24.995] and expected_percents(plan) == [33.33]
  expect plan.warnings
    == Warnings { fallen: [Fall { class: "homes", round: 1, percent: 25, shortfall: 0.01 }] }
}

test "an even split can leave a small household with exactly its share" {
  var fund = paid_out_but_for_rounding()
  fund.assess("C4", "Dai", "homes", 30)
  expect plan_either_way(fund).warnings == Warnings {
    fallen: [Fall { class: "homes", round: 1, percent: 33.327778, shortfall: 9.97 }],
    overpaid: Map.of_pairs([("Ann", 6.66), ("Ben", 3.33)]),
  }
}
