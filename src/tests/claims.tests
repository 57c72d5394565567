// Recording claims, and what can't change about one.

import server/scenarios
import ../amounts { Money }
import ../fund { Fund }
import ../households { Loss }
import ../warnings { Fall, Warnings }
import ./helpers {
  expect_recorded, expect_refused, header, homes_fund, pay_either_way, payments, percents,
  plan_either_way, planned, two_class_fund, with_fund,
}

test "an assessment replaces the estimate, and an estimate can't replace an assessment" {
  var fund = homes_fund(100)
  fund.estimate("c1", "ann", "homes", 80)
  fund.assess("c1", "ann", "homes", 60)
  expect fund.estimate("c1", "ann", "homes", 80) fails :already_assessed("c1")
  expect fund.households["ann"].losses.values()
    == [Loss { rank: 0, status: :assessed, amount: 60, last_estimate: 80 }]
}

test "a claim keeps its last estimate through any reassessment, if it had one" {
  var fund = homes_fund(100)
  fund.estimate("c1", "ann", "homes", 80)
  fund.estimate("c1", "ann", "homes", 0)
  for amount in [60, 0, 70] {
    fund.assess("c1", "ann", "homes", Money.units(amount))
    fund.assess("c2", "ann", "homes", Money.units(amount))
    fund = Fund.from_json(fund.to_json())
    losses = fund.households["ann"].losses
    expect losses["c1"].last_estimate == 0 and losses["c2"].last_estimate is none
  }
}

test "a claim stays with its household, and needs a known class" {
  var fund = homes_fund(100)
  fund.estimate("c1", "ann", "homes", 80)
  expect fund.assess("c1", "anne", "homes", 60) fails :other_claimant("c1", "ann")
  expect fund.assess("c2", "bob", "boats", 60) fails :unknown_class("boats")
  expect fund.set_allowance("boats", 5) fails :unknown_class("boats")
  expect fund.households.keys() == ["ann"]
}

test "a claim stays in its class, even at 0 and after it's saved" {
  var saved = two_class_fund(100)
  amount: Money = each(0, 80)
  if each(false, true) {
    saved.assess("c1", "ann", "contents", amount)
  } else {
    saved.estimate("c1", "ann", "contents", amount)
  }

  var fund = Fund.from_json(saved.to_json())
  expect fund.estimate("c1", "ann", "homes", 60) fails :other_class("c1", "contents")
  expect fund.assess("c1", "ann", "homes", 60) fails :other_class("c1", "contents")
  expect fund == saved
}

test "classes are compared exactly" {
  var fund = homes_fund(100)
  expect fund.assess("c2", "ann", "Homes", 10) fails :unknown_class("Homes")
}

test "a paid claim that's moved to another household is paid again" {
  var fund = homes_fund(1000)
  fund.assess("C1", "Anne", "homes", 1000)
  fund.assess("C2", "Ben", "homes", 1000)
  expect payments(pay_either_way(edit fund, limit: 400)) == [("Anne", 200), ("Ben", 200)]

  fund.assess("C1", "Anne", "homes", 0)
  fund.assess("C3", "Ann", "homes", 1000)
  plan = plan_either_way(fund)
  expect percents(plan) == [40] and payments(plan) == [("Ben", 200), ("Ann", 400)]
  expect plan.warnings == Warnings {
    fallen: [Fall { class: "homes", round: 1, percent: 50, shortfall: 200 }],
    overpaid: Map.of_pairs([("Anne", 200)]),
  }
}

test "a claim for contents doesn't wipe out the claim for the home" with scenarios {
  (first, amount, second) = each(
    ("assessment", 1000, "assessment"),
    ("estimate", 1000, "assessment"),
    ("estimate", 1000, "estimate"),
    ("assessment", 0, "assessment"),
  )
  input = "{header}{second},C1,Ann,contents,100\nassessment,C2,Ben,homes,1000\n"
  with_fund(two_class_fund(1000), () => {
    expect_recorded("{header}{first},C1,Ann,homes,{amount}\n")
    expect_refused(input, "line 2: claim C1 belongs to class homes")
  })
}

test "a claim is moved by assessing it at 0 and using a new reference" with scenarios {
  input = """
    kind,reference,household,class,amount
    assessment,C1,Ann,homes,0
    assessment,C3,Ann,contents,1000
    assessment,C2,Ben,homes,600
    """
  with_fund(two_class_fund(1000), () => {
    expect_recorded("{header}assessment,C1,Ann,homes,1000\n")
    expect_recorded(input)
    expect planned() == "homes 100%, contents 40%, Ann 400.00, Ben 600.00"
  })
}
