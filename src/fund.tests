import ./amounts { Percent }
import ./tests/helpers {
  expected_percents, homes_fund, pay, pay_either_way, payments, percents, plan_either_way, reserves,
  three_claims, totals_to_date, two_class_fund,
}
import ./warnings { Fall, Warnings }

test "a limit cuts the payments back, and later rounds make them up" {
  var fund = three_claims()
  first = pay_either_way(edit fund, limit: 800)
  expect payments(first) == [("Ann", 200), ("Ben", 600)] and totals_to_date(first) == [200, 600]
  expect first.balance.waiting == 1200

  second = pay_either_way(edit fund, limit: 400)
  expect payments(second) == [("Ann", 100), ("Ben", 300)] and second.balance.waiting == 800

  third = pay_either_way(edit fund)
  expect payments(third) == [("Ann", 200), ("Ben", 600)] and totals_to_date(third) == [500, 1500]
  expect third.balance.waiting == 0

  expect Fund.from_json(fund.to_json()).rounds == [first, second, third]
  for round in fund.rounds {
    expect percents(round) == [50] and reserves(round) == [500, 500, 0]
    expect round.warnings == Warnings {}
  }
}

test "a limit that the payments fit changes nothing" {
  var fund = three_claims()
  round = pay_either_way(edit fund, limit: each(2000, 5000))
  expect round == three_claims().plan_round()
  expect payments(round) == [("Ann", 500), ("Ben", 1500)] and round.balance.waiting == 0
}

test "a round with a limit of 0 pays nothing, and still counts" {
  var fund = three_claims()
  round = pay_either_way(edit fund, limit: 0)
  expect payments(round) == [] and round.balance.waiting == 2000
  expect plan_either_way(fund).number == 2
}

test "a cent of the limit that can't be split evenly goes to nobody" {
  var fund = homes_fund(3000)
  for name in ["Ann", "Ben", "Chen"] { fund.assess(name, name, "homes", 1000) }
  round = pay_either_way(edit fund, limit: 100)
  expect percents(round) == [100] and round.balance.waiting == 2900.01
  expect payments(round) == [("Ann", 33.33), ("Ben", 33.33), ("Chen", 33.33)]
}

test "a limit is used to the cent if the rounded payments can reach it" {
  var fund = homes_fund(3000)
  fund.assess("C1", "Ann", "homes", 100)
  fund.assess("C2", "Ben", "homes", 200)
  expect payments(fund.plan_round(limit: 200)) == [("Ann", 66.66), ("Ben", 133.33)]
  expect payments(fund.plan_round(limit: 100)) == [("Ann", 33.33), ("Ben", 66.67)]
  expect payments(fund.plan_round(limit: 0.01)) == [("Ben", 0.01)]
}

test "a limit cuts the last class first" {
  var fund = two_class_fund(2000)
  fund.assess("C1", "Ann", "homes", 600)
  fund.assess("C2", "Ben", "contents", 1000)
  fund.assess("C3", "Chen", "contents", 1000)
  plan = plan_either_way(fund, limit: 1000)
  expect percents(plan) == [100, 70] and plan.balance.waiting == 1000
  expect payments(plan) == [("Ann", 600), ("Ben", 200), ("Chen", 200)]

  round = pay_either_way(edit fund, limit: 450)
  expect percents(round) == [100, 70] and round.balance.waiting == 1550
  expect payments(round) == [("Ann", 450)]
}

test "what's waiting isn't a debt, and nobody is overpaid for it" {
  var fund = three_claims()
  _ = pay_either_way(edit fund, limit: 800)
  fund.assess("C4", "Dai", "homes", 4000)
  round = pay_either_way(edit fund)
  expect percents(round) == [30]
  expect payments(round) == [("Ann", 100), ("Ben", 300), ("Dai", 1200)]
  expect round.balance.waiting == 0 and reserves(round) == [300, 300, 0]
  expect round.warnings
    == Warnings { fallen: [Fall { class: "homes", round: 1, percent: 50, shortfall: 2000 }] }
}

test "a limit leaves a margin's percentages and reserves as they are" {
  var fund = three_claims()
  fund.set_margin("homes", 100)
  round = pay_either_way(edit fund, limit: 800)
  expect percents(round) == [37.5] and expected_percents(round) == [50]
  expect payments(round) == [("Ann", 200), ("Ben", 600)]
  expect round.balance.waiting == 700 and reserves(round) == [750, 750, 0]
}

test "under a limit, whoever is behind catches up before anybody moves higher" {
  var fund = three_claims()
  fund.advance("A1", "Ann", 300)
  plan = plan_either_way(fund, limit: 600)
  expect payments(plan) == [("Ben", 600)] and plan.warnings == Warnings {}

  round = pay_either_way(edit fund, limit: 1300)
  expect payments(round) == [("Ann", 100), ("Ben", 1200)] and totals_to_date(round) == [400, 1200]
  expect round.balance.waiting == 400
}

test "a limit can cut the largest amounts" {
  most = Money.units(Int.max_value())
  var fund = homes_fund(most)
  fund.assess("C1", "Ann", "homes", most)
  fund.assess("C2", "Ben", "homes", most)
  expect plan_either_way(fund, limit: most) == fund.plan_round()

  quarter = Money.units(Int.max_value() / 4)
  round = pay_either_way(edit fund, limit: quarter * 2)
  expect payments(round) == [("Ann", quarter), ("Ben", quarter)]
}

// The round leaves 0.02, since each share is rounded down.
fn paid_out_but_for_rounding() -> Fund {
  var fund = homes_fund(100_000)
  fund.assess("C1", "Ann", "homes", 200_000)
  fund.assess("C2", "Ben", "homes", 100_000)
  fund.assess("C3", "Chen", "homes", 50)
  first = pay_either_way(edit fund)
  expect percents(first) == [33.327778] and first.balance.unallocated == 0.02
  fund
}

test "a fund that's closed at what it has paid keeps its percentage" {
  var fund = paid_out_but_for_rounding()
  fund.set_cap(99_999.98)
  for _ in 2..=3 {
    round = pay_either_way(edit fund)
    expect percents(round) == [33.327778] and expected_percents(round) == [33.327778]
    expect payments(round) == [] and round.warnings == Warnings {}
    expect round.balance.unallocated == 0
  }
}

test "a late claim needs only its rounded share to keep the percentage" {
  var fund = paid_out_but_for_rounding()
  fund.assess("C4", "Dai", "homes", 30)
  fall = Fall { class: "homes", round: 1, percent: 33.327778, shortfall: 9.97 }
  plan = plan_either_way(fund)
  expect percents(plan) == [0.066666] and payments(plan) == [("Dai", 0.01)]
  expect plan.warnings.fallen == [fall]

  fund.set_cap(100_009.97)
  enough = plan_either_way(fund)
  expect percents(enough) == [33.327778] and payments(enough) == [("Dai", 9.99)]
  expect enough.warnings == Warnings {}

  fund.set_cap(100_009.96)
  short = plan_either_way(fund)
  expect percents(short) == [33.266666]
  expect short.warnings.fallen == [Fall { ..fall, shortfall: 0.01 }]
}

test "while any class has an allowance, a percentage is costed with nothing rounded" {
  var fund = two_class_fund(100)
  for name in ["Ann", "Ben", "Chen"] { fund.assess(name, name, "homes", 100) }
  expect percents(pay_either_way(edit fund)) == [33.333333, 0]
  fund.set_cap(99.99)
  expect percents(plan_either_way(fund)) == [33.333333, 0]

  fund.set_allowance("contents", 0.01)
  plan = plan_either_way(fund)
  expect percents(plan) == [33.33, 0] and expected_percents(plan) == [33.33, 0]
  expect plan.warnings.fallen
    == [Fall { class: "homes", round: 1, percent: 33.333333, shortfall: 0.01 }]
}

test "a class keeps its 100% though a later class falls" {
  var fund = two_class_fund(150)
  fund.assess("C1", "Ann", "homes", 100)
  fund.assess("C2", "Ben", "contents", 100)
  expect percents(pay_either_way(edit fund, limit: 0)) == [100, 50]

  // With its margin, this needs a cent and a half.
  fund.estimate("C3", "Chen", "homes", 0.01)
  fund.set_margin("homes", 50)
  fund.set_cap(100.01)
  plan = plan_either_way(fund)
  expect percents(plan) == [100, 0] and reserves(plan) == [0.01, 0, 0]
  expect plan.warnings.fallen == [Fall { class: "contents", round: 1, percent: 50, shortfall: 50 }]
}

test "a margin can lower a payout while the expected percentage is kept" {
  var fund = homes_fund(100)
  fund.assess("C1", "Ann", "homes", 200)
  fund.estimate("C2", "Ben", "homes", 100)
  expect reserves(pay_either_way(edit fund)) == [33.33, 0, 0.01]
  fund.set_cap(99.99)
  fund.set_margin("homes", 100)
  plan = plan_either_way(fund)
  expect percents(plan) == [16.665] and expected_percents(plan) == [33.333333]
  expect plan.warnings == Warnings {
    fallen: [Fall { class: "homes", round: 1, percent: 33.333333, shortfall: 33.33 }],
  }
}

test "an even split can leave a small household with exactly its share" {
  var fund = paid_out_but_for_rounding()
  fund.assess("C4", "Dai", "homes", 30)
  expect plan_either_way(fund).warnings == Warnings {
    fallen: [Fall { class: "homes", round: 1, percent: 33.327778, shortfall: 9.97 }],
    overpaid: Map.of_pairs([("Ann", 6.66), ("Ben", 3.33)]),
  }
}

fn saved_example() -> Text {
  var fund = homes_fund(100, allowance: 50)
  fund.assess("c1", "ann", "homes", 150)
  fund.advance("a1", "ann", 10)
  _ = fund.pay_round(1)
  fund.to_json()
}

test "a saved fund whose rounds don't add up is refused" {
  (from, to) = each(
    (`"cap":100.00`, `"cap":74.99`),
    (`"number":1`, `"number":2`),
    (`"amount":65.00`, `"amount":66.00`),
    (`"a1":{"household":"ann"`, `"a1":{"household":"bob"`),
    (`"payments":{"ann"`, `"payments":{"bob"`),
    (`"class":"homes","percent"`, `"class":"boats","percent"`),
  )
  expect Fund.from_json(saved_example().replace(from, to)) fails Refusal.damaged_round(1)
}

test "a saved fund that has lost an advance which a round counted is refused" {
  var fund = homes_fund(1000)
  fund.advance("a1", "bob", 400)
  fund.assess("c1", "ann", "homes", 2000)
  expect payments(pay(edit fund)) == [("ann", 600)]

  damaged = fund.to_json().replace(`"a1":{"household":"bob","amount":400.00}`, "")
  expect Fund.from_json(damaged) fails Refusal.damaged_round(1)
}

test "a saved fund in which two households have the same claim is refused" {
  copied = `"claims":{"bob":{"c1":{"class":"homes","status":"assessed","amount":150.00}},`
  expect Fund.from_json(saved_example().replace(`"claims":{`, copied)) fails Refusal.other_claimant(
    "c1",
    "bob",
  )
}

// Each of these would move the blame for an excess between the rounds and the advances.
test "a saved fund is refused if a household's totals to date don't follow its payments" {
  var fund = homes_fund(100, allowance: 50)
  fund.assess("c1", "ann", "homes", 150)
  fund.advance("a1", "ann", 10)
  fund.advance("a2", "bob", 0.01)
  fund.set_cap(100.01)
  _ = pay(edit fund)
  fund.set_allowance("homes", 0)
  fund.set_cap(120.01)
  _ = pay(edit fund)

  (from, to, number) = each(
    (`"to_date":75.00`, `"to_date":64.99`, 1),
    (`"to_date":75.00`, `"to_date":75.01`, 1),
    (`"to_date":120.00`, `"to_date":119.99`, 2),
    (`"to_date":120.00}`, `"to_date":120.00},"bob":{"amount":0.00,"to_date":0.01}`, 2),
  )
  expect Fund.from_json(fund.to_json()) == fund
  expect Fund.from_json(fund.to_json().replace(from, to)) fails Refusal.damaged_round(at)
    and at == number
}

test "a damaged file is refused, or gives a fund that can plan a round" (position: u16, byte: u8?) {
  var text = saved_example().into_bytes()
  at = Int(position) % text.size
  if byte is some(new) { text[at] = new } else { text.truncate(at) }
  fund = Fund.from_json(text) catch _ { return }
  expect fund.plan_round().balance.paid_now <= fund.left()
}

test "a percentage that was set with no assessed damage is kept" {
  (cap, percent, each_gets): (Money, Percent, Money) = each((99.99, 33.333333, 33.33), (90, 30, 30))
  var fund = homes_fund(100)
  for name in ["Ann", "Ben", "Chen"] { fund.estimate(name, name, "homes", 100) }
  first = pay_either_way(edit fund)
  expect percents(first) == [33.333333] and payments(first) == []

  for name in ["Ann", "Ben", "Chen"] { fund.assess(name, name, "homes", 100) }
  fund.set_cap(cap)
  plan = plan_either_way(fund)
  expect percents(plan) == [percent] and plan.warnings == Warnings {}
  expect payments(plan) == [("Ann", each_gets), ("Ben", each_gets), ("Chen", each_gets)]
}

test "a percentage that was only expected isn't kept" {
  var fund = homes_fund(100)
  fund.set_margin("homes", 100)
  fund.assess("C1", "Ann", "homes", 200)
  fund.estimate("C2", "Ben", "homes", 100)
  first = pay_either_way(edit fund)
  expect percents(first) == [25] and expected_percents(first) == [33.333333]
  expect payments(first) == [("Ann", 50)]

  fund.set_cap(99.99)
  plan = plan_either_way(fund)
  expect percents(plan) == [24.995] and expected_percents(plan) == [33.33]
  expect plan.warnings
    == Warnings { fallen: [Fall { class: "homes", round: 1, percent: 25, shortfall: 0.01 }] }
}

test "a limited round keeps no cash for an earlier class's reserve" {
  var fund = two_class_fund(2000)
  fund.estimate("C1", "Ann", "homes", 1000)
  fund.assess("C2", "Ben", "contents", 1000)
  round = pay_either_way(edit fund, limit: 1000)
  expect percents(round) == [100, 100] and payments(round) == [("Ben", 1000)]
  expect reserves(round) == [1000, 0, 0] and round.balance.waiting == 0
}
