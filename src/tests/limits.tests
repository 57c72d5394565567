// A limit on a round's payments.

import server/scenarios { run_command, write_file }
import ../amounts { Money }
import ../fund { Fund }
import ../warnings { Fall, Warnings }
import ./helpers {
  expect_bad_command_line, expected_percents, homes_fund, json_part, pay_either_way, payments,
  percents, plan_either_way, printed, reserves, run_without_change, saved_before_limits, saved_fund,
  three_claims, totals_to_date, two_class_fund, with_fund,
}

const uncut_round = """
  Class  Payout  Assessed claims
  homes     50%                2

  Household   Payment  Paid to date
  Ann          500.00        500.00
  Ben        1,500.00      1,500.00

  Paid before, with advances          0.00
  Paid in this round              2,000.00
  Reserved for open claims          500.00
  Reserved for unreported losses    500.00
  Unallocated                         0.00
  """

const uncut_balance = `{"paid_before":0.00,"paid_now":2000.00,"waiting":0.00,`
  + `"reserved_for_open":500.00,"reserved_for_unreported":500.00,"unallocated":0.00}`

const cut_round = """
  Class  Payout  Assessed claims
  homes     50%                2

  Household  Payment  Paid to date
  Ann         200.00        200.00
  Ben         600.00        600.00

  Paid before, with advances          0.00
  Paid in this round                800.00
  Waiting for cash                1,200.00
  Reserved for open claims          500.00
  Reserved for unreported losses    500.00
  Unallocated                         0.00
  """

const round_without_cash = """
  Class  Payout  Assessed claims
  homes     50%                2

  No payments.

  Paid before, with advances          0.00
  Paid in this round                  0.00
  Waiting for cash                2,000.00
  Reserved for open claims          500.00
  Reserved for unreported losses    500.00
  Unallocated                         0.00
  """

test "a limit cuts the payments back, and later rounds make them up" {
  var fund = three_claims()
  first = pay_either_way(edit fund, limit: 800)
  expect payments(first) == [("Ann", 200), ("Ben", 600)] and totals_to_date(first) == [200, 600]
  expect first.balance.waiting == 1200

  second = pay_either_way(edit fund, limit: 400)
  expect payments(second) == [("Ann", 100), ("Ben", 300)] and second.balance.waiting == 800

  third = pay_either_way(edit fund)
  expect payments(third) == [("Ann", 200), ("Ben", 600)] and totals_to_date(third) == [500, 1500]
  expect third.balance.waiting == 0

  expect Fund.from_json(fund.to_json()).rounds == [first, second, third]
  for round in fund.rounds {
    expect percents(round) == [50] and reserves(round) == [500, 500, 0]
    expect round.warnings == Warnings {}
  }
}

test "a limit that the payments fit changes nothing" {
  var fund = three_claims()
  round = pay_either_way(edit fund, limit: each(2000, 5000))
  expect round == three_claims().plan_round()
  expect payments(round) == [("Ann", 500), ("Ben", 1500)] and round.balance.waiting == 0
}

test "a round with a limit of 0 pays nothing, and still counts" {
  var fund = three_claims()
  round = pay_either_way(edit fund, limit: 0)
  expect payments(round) == [] and round.balance.waiting == 2000
  expect plan_either_way(fund).number == 2
}

test "a cent of the limit that can't be split evenly goes to nobody" {
  var fund = homes_fund(3000)
  for name in ["Ann", "Ben", "Chen"] { fund.assess(name, name, "homes", 1000) }
  round = pay_either_way(edit fund, limit: 100)
  expect percents(round) == [100] and round.balance.waiting == 2900.01
  expect payments(round) == [("Ann", 33.33), ("Ben", 33.33), ("Chen", 33.33)]
}

test "a limit is used to the cent if the rounded payments can reach it" {
  var fund = homes_fund(3000)
  fund.assess("C1", "Ann", "homes", 100)
  fund.assess("C2", "Ben", "homes", 200)
  expect payments(fund.plan_round(limit: 200)) == [("Ann", 66.66), ("Ben", 133.33)]
  expect payments(fund.plan_round(limit: 100)) == [("Ann", 33.33), ("Ben", 66.67)]
  expect payments(fund.plan_round(limit: 0.01)) == [("Ben", 0.01)]
}

test "a limit cuts the last class first" {
  var fund = two_class_fund(2000)
  fund.assess("C1", "Ann", "homes", 600)
  fund.assess("C2", "Ben", "contents", 1000)
  fund.assess("C3", "Chen", "contents", 1000)
  plan = plan_either_way(fund, limit: 1000)
  expect percents(plan) == [100, 70] and plan.balance.waiting == 1000
  expect payments(plan) == [("Ann", 600), ("Ben", 200), ("Chen", 200)]

  round = pay_either_way(edit fund, limit: 450)
  expect percents(round) == [100, 70] and round.balance.waiting == 1550
  expect payments(round) == [("Ann", 450)]
}

test "a limited round keeps no cash for an earlier class's reserve" {
  var fund = two_class_fund(2000)
  fund.estimate("C1", "Ann", "homes", 1000)
  fund.assess("C2", "Ben", "contents", 1000)
  round = pay_either_way(edit fund, limit: 1000)
  expect percents(round) == [100, 100] and payments(round) == [("Ben", 1000)]
  expect reserves(round) == [1000, 0, 0] and round.balance.waiting == 0
}

test "what's waiting isn't a debt, and nobody is overpaid for it" {
  var fund = three_claims()
  _ = pay_either_way(edit fund, limit: 800)
  fund.assess("C4", "Dai", "homes", 4000)
  round = pay_either_way(edit fund)
  expect percents(round) == [30]
  expect payments(round) == [("Ann", 100), ("Ben", 300), ("Dai", 1200)]
  expect round.balance.waiting == 0 and reserves(round) == [300, 300, 0]
  expect round.warnings
    == Warnings { fallen: [Fall { class: "homes", round: 1, percent: 50, shortfall: 2000 }] }
}

test "a limit leaves a margin's percentages and reserves as they are" {
  var fund = three_claims()
  fund.set_margin("homes", 100)
  round = pay_either_way(edit fund, limit: 800)
  expect percents(round) == [37.5] and expected_percents(round) == [50]
  expect payments(round) == [("Ann", 200), ("Ben", 600)]
  expect round.balance.waiting == 700 and reserves(round) == [750, 750, 0]
}

test "under a limit, whoever is behind catches up before anybody moves higher" {
  var fund = three_claims()
  fund.advance("A1", "Ann", 300)
  plan = plan_either_way(fund, limit: 600)
  expect payments(plan) == [("Ben", 600)] and plan.warnings == Warnings {}

  round = pay_either_way(edit fund, limit: 1300)
  expect payments(round) == [("Ann", 100), ("Ben", 1200)] and totals_to_date(round) == [400, 1200]
  expect round.balance.waiting == 400
}

test "a limit can cut the largest amounts" {
  most = Money.units(Int.max_value())
  var fund = homes_fund(most)
  fund.assess("C1", "Ann", "homes", most)
  fund.assess("C2", "Ben", "homes", most)
  expect plan_either_way(fund, limit: most) == fund.plan_round()

  quarter = Money.units(Int.max_value() / 4)
  round = pay_either_way(edit fund, limit: quarter * 2)
  expect payments(round) == [("Ann", quarter), ("Ben", quarter)]
}

test "a limit holds for one round, which keeps what was waiting" with scenarios {
  with_fund(three_claims(), () => {
    expect run_without_change("plan fund --limit 800")
      == printed("Plan for round 1 (not paid)", cut_round)
    expect run_command("pay fund 1 --limit 800") == printed("Round 1", cut_round)

    expect json_part("pay fund 2 --limit=400.00", "balance")
      == `{"paid_before":800.00,"paid_now":400.00,"waiting":800.00,`
        + `"reserved_for_open":500.00,"reserved_for_unreported":500.00,"unallocated":0.00}`
    expect json_part("pay fund 3", "payments")
      == `{"Ann":{"amount":200.00,"to_date":500.00},"Ben":{"amount":600.00,"to_date":1500.00}}`
    expect not run_command("show fund 3").stdout.contains("Waiting")
    expect run_command("show fund 1") == printed("Round 1", cut_round)
  })
}

test "a round that fits its limit is printed like one with none" with scenarios {
  options = each("", " --limit 2000", " --limit 5000")
  with_fund(three_claims(), () => {
    expect json_part("plan fund{options}", "balance") == uncut_balance
    expect run_command("pay fund 1{options}") == printed("Round 1", uncut_round)
  })
}

test "a limit may be 0" with scenarios {
  with_fund(three_claims(), () => {
    expect run_command("pay fund 1 --limit 0") == printed("Round 1", round_without_cash)
    expect run_command("plan fund") == printed("Plan for round 2 (not paid)", uncut_round)
  })
}

test "a limit that isn't an amount is a bad command line" with scenarios {
  command = each("plan fund", "pay fund 1")
  limit = each(" -1", " 0.001", " abc", " 1,000", " 92233720368547758.08", "", "=")
  with_fund(three_claims(), () => expect_bad_command_line("{command} --limit{limit}"))
}

test "the last limit wins, and an earlier one isn't checked" with scenarios {
  first = each("1", "1.000")
  with_fund(three_claims(), () => {
    expect run_command("pay fund 1 --limit {first} --limit 800") == printed("Round 1", cut_round)
  })
}

test "`show` takes no limit" with scenarios {
  with_fund(three_claims(), () => {
    expect run_command("pay fund 1").exit_code == 0
    expect_bad_command_line("show fund 1 --limit 800")
  })
}

test "a round that was saved before limits has nothing waiting" with scenarios {
  with_fund(three_claims(), () => {
    expect run_command("pay fund 1") == printed("Round 1", uncut_round)
    expect Fund.from_json(saved_before_limits) == saved_fund()

    write_file("fund", saved_before_limits)
    expect run_command("show fund 1") == printed("Round 1", uncut_round)
    expect json_part("show fund 1", "balance") == uncut_balance
  })
}
