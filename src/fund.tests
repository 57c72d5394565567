import ./amounts { Percent }
import ./tests/helpers {
  expected_percents, homes_fund, pay, pay_either_way, payments, percents, plan_either_way, reserves,
  two_class_fund,
}
import ./warnings { Fall, Warnings }

// The round leaves 0.02, since each share is rounded down.
fn paid_out_but_for_rounding() -> Fund {
  var fund = homes_fund(100_000)
  fund.assess("C1", "Ann", "homes", 200_000)
  fund.assess("C2", "Ben", "homes", 100_000)
  fund.assess("C3", "Chen", "homes", 50)
  first = pay_either_way(edit fund)
  expect percents(first) == [33.327778] and first.balance.unallocated == 0.02
  fund
}

test "a fund that's closed at what it has paid keeps its percentage" {
  var fund = paid_out_but_for_rounding()
  fund.set_cap(99_999.98)
  for _ in 2..=3 {
    round = pay_either_way(edit fund)
    expect percents(round) == [33.327778] and expected_percents(round) == [33.327778]
    expect payments(round) == [] and round.warnings == Warnings {}
    expect round.balance.unallocated == 0
  }
}

test "a late claim needs only its rounded share to keep the percentage" {
  var fund = paid_out_but_for_rounding()
  fund.assess("C4", "Dai", "homes", 30)
  fall = Fall { class: "homes", round: 1, percent: 33.327778, shortfall: 9.97 }
  plan = plan_either_way(fund)
  expect percents(plan) == [0.066666] and payments(plan) == [("Dai", 0.01)]
  expect plan.warnings.fallen == [fall]

  fund.set_cap(100_009.97)
  enough = plan_either_way(fund)
  expect percents(enough) == [33.327778] and payments(enough) == [("Dai", 9.99)]
  expect enough.warnings == Warnings {}

  fund.set_cap(100_009.96)
  short = plan_either_way(fund)
  expect percents(short) == [33.266666]
  expect short.warnings.fallen == [Fall { ..fall, shortfall: 0.01 }]
}

test "while any class has an allowance, a percentage is costed with nothing rounded" {
  var fund = two_class_fund(100)
  for name in ["Ann", "Ben", "Chen"] { fund.assess(name, name, "homes", 100) }
  expect percents(pay_either_way(edit fund)) == [33.333333, 0]
  fund.set_cap(99.99)
  expect percents(plan_either_way(fund)) == [33.333333, 0]

  fund.set_allowance("contents", 0.01)
  plan = plan_either_way(fund)
  expect percents(plan) == [33.33, 0] and expected_percents(plan) == [33.33, 0]
  expect plan.warnings.fallen
    == [Fall { class: "homes", round: 1, percent: 33.333333, shortfall: 0.01 }]
}

test "a class keeps its 100% though a later class falls" {
  var fund = two_class_fund(150)
  fund.assess("C1", "Ann", "homes", 100)
  fund.assess("C2", "Ben", "contents", 100)
  expect percents(pay_either_way(edit fund, limit: 0)) == [100, 50]

  // With its margin, this needs a cent and a half.
  fund.estimate("C3", "Chen", "homes", 0.01)
  fund.set_margin("homes", 50)
  fund.set_cap(100.01)
  plan = plan_either_way(fund)
  expect percents(plan) == [100, 0] and reserves(plan) == [0.01, 0, 0]
  expect plan.warnings.fallen == [Fall { class: "contents", round: 1, percent: 50, shortfall: 50 }]
}

test "a margin can lower a payout while the expected percentage is kept" {
  var fund = homes_fund(100)
  fund.assess("C1", "Ann", "homes", 200)
  fund.estimate("C2", "Ben", "homes", 100)
  expect reserves(pay_either_way(edit fund)) == [33.33, 0, 0.01]
  fund.set_cap(99.99)
  fund.set_margin("homes", 100)
  plan = plan_either_way(fund)
  expect percents(plan) == [16.665] and expected_percents(plan) == [33.333333]
  expect plan.warnings == Warnings {
    fallen: [Fall { class: "homes", round: 1, percent: 33.333333, shortfall: 33.33 }],
  }
}

test "an even split can leave a small household with exactly its share" {
  var fund = paid_out_but_for_rounding()
  fund.assess("C4", "Dai", "homes", 30)
  expect plan_either_way(fund).warnings == Warnings {
    fallen: [Fall { class: "homes", round: 1, percent: 33.327778, shortfall: 9.97 }],
    overpaid: Map.of_pairs([("Ann", 6.66), ("Ben", 3.33)]),
  }
}

fn saved_example() -> Text {
  var fund = homes_fund(100, allowance: 50)
  fund.assess("c1", "ann", "homes", 150)
  fund.advance("a1", "ann", 10)
  _ = fund.pay_round(1)
  fund.to_json()
}

test "a saved fund whose rounds don't add up is refused" {
  (from, to) = each(
    (`"cap":100.00`, `"cap":74.99`),
    (`"number":1`, `"number":2`),
    (`"amount":65.00`, `"amount":66.00`),
    (`"a1":{"household":"ann"`, `"a1":{"household":"bob"`),
    (`"payments":{"ann"`, `"payments":{"bob"`),
    (`"class":"homes","percent"`, `"class":"boats","percent"`),
  )
  expect Fund.from_json(saved_example().replace(from, to)) fails Refusal.damaged_round(1)
}

test "a saved fund that has lost an advance which a round counted is refused" {
  var fund = homes_fund(1000)
  fund.advance("a1", "bob", 400)
  fund.assess("c1", "ann", "homes", 2000)
  expect payments(pay(edit fund)) == [("ann", 600)]

  damaged = fund.to_json().replace(`"a1":{"household":"bob","amount":400.00}`, "")
  expect Fund.from_json(damaged) fails Refusal.damaged_round(1)
}

test "a saved fund in which two households have the same claim is refused" {
  copied = `"claims":{"bob":{"c1":{"class":"homes","status":"assessed","amount":150.00}},`
  expect Fund.from_json(saved_example().replace(`"claims":{`, copied)) fails Refusal.other_claimant(
    "c1",
    "bob",
  )
}

// Each of these would move the blame for an excess between the rounds and the advances.
test "a saved fund is refused if a household's totals to date don't follow its payments" {
  var fund = homes_fund(100, allowance: 50)
  fund.assess("c1", "ann", "homes", 150)
  fund.advance("a1", "ann", 10)
  fund.advance("a2", "bob", 0.01)
  fund.set_cap(100.01)
  _ = pay(edit fund)
  fund.set_allowance("homes", 0)
  fund.set_cap(120.01)
  _ = pay(edit fund)

  (from, to, number) = each(
    (`"to_date":75.00`, `"to_date":64.99`, 1),
    (`"to_date":75.00`, `"to_date":75.01`, 1),
    (`"to_date":120.00`, `"to_date":119.99`, 2),
    (`"to_date":120.00}`, `"to_date":120.00},"bob":{"amount":0.00,"to_date":0.01}`, 2),
  )
  expect Fund.from_json(fund.to_json()) == fund
  expect Fund.from_json(fund.to_json().replace(from, to)) fails Refusal.damaged_round(at)
    and at == number
}

test "a damaged file is refused, or gives a fund that can plan a round" (position: u16, byte: u8?) {
  var text = saved_example().into_bytes()
  at = Int(position) % text.size
  if byte is some(new) { text[at] = new } else { text.truncate(at) }
  fund = Fund.from_json(text) catch _ { return }
  expect fund.plan_round().balance.paid_now <= fund.left()
}

test "a percentage that was set with no assessed damage is kept" {
  (cap, percent, each_gets): (Money, Percent, Money) = each((99.99, 33.333333, 33.33), (90, 30, 30))
  var fund = homes_fund(100)
  for name in ["Ann", "Ben", "Chen"] { fund.estimate(name, name, "homes", 100) }
  first = pay_either_way(edit fund)
  expect percents(first) == [33.333333] and payments(first) == []

  for name in ["Ann", "Ben", "Chen"] { fund.assess(name, name, "homes", 100) }
  fund.set_cap(cap)
  plan = plan_either_way(fund)
  expect percents(plan) == [percent] and plan.warnings == Warnings {}
  expect payments(plan) == [("Ann", each_gets), ("Ben", each_gets), ("Chen", each_gets)]
}

test "a percentage that was only expected isn't kept" {
  var fund = homes_fund(100)
  fund.set_margin("homes", 100)
  fund.assess("C1", "Ann", "homes", 200)
  fund.estimate("C2", "Ben", "homes", 100)
  first = pay_either_way(edit fund)
  expect percents(first) == [25] and expected_percents(first) == [33.333333]
  expect payments(first) == [("Ann", 50)]

  fund.set_cap(99.99)
  plan = plan_either_way(fund)
  expect percents(plan) == [24.995] and expected_percents(plan) == [33.33]
  expect plan.warnings
    == Warnings { fallen: [Fall { class: "homes", round: 1, percent: 25, shortfall: 0.01 }] }
}
