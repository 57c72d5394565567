// Planning, paying and showing rounds.

import json
import server/scenarios { run_command, start_command }
import ../amounts { Money }
import ../rounds { Payment }
import ./helpers {
  aroha_and_ben, expect_recorded, homes_fund, march, pay, payments, percents, printed, refused,
  two_class_fund, with_fund,
}

const first_round = """
  Class  Payout  Assessed claims
  homes     40%                1

  Household  Payment  Paid to date
  Aroha       300.00        400.00

  Paid before, with advances      100.00
  Paid in this round              300.00
  Reserved for open claims        200.00
  Reserved for unreported losses  400.00
  Unallocated                       0.00
  """

const second_round = """
  Class  Payout  Assessed claims
  homes     20%                3

  Household  Payment  Paid to date
  Ben         300.00        300.00
  Chen        300.00        300.00

  Paid before, with advances      430.00
  Paid in this round              600.00
  Reserved for open claims          0.00
  Reserved for unreported losses    0.00
  Unallocated                       0.00

  Warning: round 1 set homes at 40%, which now needs 600.00 more.
  Warning: earlier rounds put Aroha 142.50 above its share.
  Warning: advances put Dev 30.00 above its share.
  """

test "early and late claimants end at the same percentage" {
  var fund = homes_fund(1000, allowance: 1000)
  fund.assess("c1", "ann", "homes", 1000)
  fund.estimate("c2", "bob", "homes", 500)
  fund.advance("a1", "ann", 100)
  first = pay(edit fund)
  expect percents(first) == [40]
  expect first.payments["ann"] == Payment { amount: 300, to_date: 400 }
  expect first.balance == rounds.Balance {
    paid_before: 100,
    paid_now: 300,
    reserved_for_open: 200,
    reserved_for_unreported: 400,
    unallocated: 0,
  }

  fund.assess("c2", "bob", "homes", 400)
  fund.assess("c3", "cy", "homes", 600)
  fund.set_allowance("homes", 0)
  second = pay(edit fund)
  expect percents(second) == [50]
  expect payments(second) == [("ann", 100), ("bob", 200), ("cy", 300)]
  expect fund.left() == 0
}

test "when the fund can't match an earlier round, only those behind are paid" {
  var fund = homes_fund(1000, allowance: 1000)
  fund.assess("c1", "ann", "homes", 1000)
  expect payments(pay(edit fund)) == [("ann", 500)]

  fund.assess("c2", "bob", "homes", 1500)
  fund.assess("c3", "cy", "homes", 500)
  fund.set_allowance("homes", 0)
  expect payments(pay(edit fund)) == [("bob", 375), ("cy", 125)]

  // New money goes to them first.
  fund.set_cap(1400)
  expect payments(pay(edit fund)) == [("bob", 300), ("cy", 100)]
  fund.set_cap(1800)
  expect payments(pay(edit fund)) == [("ann", 100), ("bob", 225), ("cy", 75)]
}

test "households with claims in both classes catch up in homes first, and then in contents" {
  var fund = two_class_fund(150)
  fund.assess("c1", "ann", "homes", 100)
  fund.assess("c2", "ann", "contents", 100)
  expect payments(pay(edit fund)) == [("ann", 150)]

  fund.assess("c3", "bob", "homes", 200)
  fund.assess("c4", "bob", "contents", 40)
  fund.assess("c5", "cy", "contents", 60)
  fund.set_cap(350)
  expect payments(pay(edit fund)) == [("bob", 200)]
  fund.set_cap(400)
  expect payments(pay(edit fund)) == [("bob", 20), ("cy", 30)]
  fund.set_cap(420)
  expect payments(pay(edit fund)) == [("ann", 10), ("bob", 4), ("cy", 6)]
}

test "a cent that can't be split evenly stays in the fund" {
  var fund = homes_fund(100)
  for name in ["ann", "bob", "cy"] { fund.assess(name, name, "homes", 100) }
  round = pay(edit fund)
  expect payments(round) == [("ann", 33.33), ("bob", 33.33), ("cy", 33.33)]
  expect round.balance.unallocated == 0.01
  expect payments(pay(edit fund)) == []
}

test "a round can't be paid twice or out of turn" {
  var fund = homes_fund(100)
  _ = fund.pay_round(1)
  expect fund.pay_round(each(0, 1, 3)) fails :wrong_round(2)
}

test "a round is planned, paid once, and shown later as it was paid" with scenarios {
  with_fund(aroha_and_ben(), () => {
    expect run_command("plan fund") == printed("Plan for round 1 (not paid)", first_round)
    expect run_command("show fund 1") == refused("round 1 hasn't been paid")
    expect run_command("pay fund 1") == printed("Round 1", first_round)
    expect run_command("pay fund 1") == refused("the next round to pay is 2")
    expect run_command("plan fund").stdout.contains("No payments.")

    expect_recorded(march)
    expect run_command("pay fund 2") == printed("Round 2", second_round)
    expect run_command("show fund 1") == printed("Round 1", first_round)
    expect run_command("show fund 2") == printed("Round 2", second_round)
  })
}

test "JSON says whether the round was paid" with scenarios {
  with_fund(aroha_and_ben(), () => {
    plan = run_command("plan fund --json").stdout
    paid = run_command("pay fund 1 --json").stdout
    expect paid == plan.replace(`"is_paid": false`, `"is_paid": true`) and paid != plan
    expect json.parse(paid).at("round").at("payments").at("Aroha").at("amount").decode<Money>()
      == 300
  })
}

test "a round whose report was lost can be shown" with scenarios {
  with_fund(aroha_and_ben(), () => {
    process = start_command("pay fund 1")
    process.close_output()
    expect process.wait_for_exit(1m) == 1
    expect run_command("show fund 1") == printed("Round 1", first_round)
  })
}
