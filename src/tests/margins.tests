// Safety margins, and the expected percentages beside them.

import server/scenarios { run_command, write_file }
import ../amounts { Money }
import ../fund { Fund }
import ../reserving { Class }
import ../warnings { Fall, Warnings }
import ./helpers {
  ann_and_ben, expect_recorded, expect_refused, expected_percents, header, homes_fund, json_part,
  pay_either_way, payments, percents, plan_either_way, planned, printed, reserves,
  saved_before_margins, saved_fund, two_class_fund, with_fund,
}

const cautious_round = """
  Class  Payout  Assessed claims  Margin  Expected
  homes     30%                1     50%       40%

  Household  Payment  Paid to date
  Ann         300.00        300.00

  Paid before, with advances        0.00
  Paid in this round              300.00
  Reserved for open claims        450.00
  Reserved for unreported losses  450.00
  Unallocated                       0.00
  """

const round_without_margin = """
  Class  Payout  Assessed claims
  homes     40%                1

  Household  Payment  Paid to date
  Ann         400.00        400.00

  Paid before, with advances        0.00
  Paid in this round              400.00
  Reserved for open claims        400.00
  Reserved for unreported losses  400.00
  Unallocated                       0.00
  """

const plan_after_new_margin = """
  Class      Payout  Assessed claims  Margin  Expected
  homes  26.666666%                1     50%       40%

  No payments.

  Paid before, with advances      400.00
  Paid in this round                0.00
  Reserved for open claims        399.99
  Reserved for unreported losses  399.99
  Unallocated                       0.02

  Warning: round 1 set homes at 40%, which now needs 400.00 more.
  """

test "a margin belongs to one class, and outlasts a new allowance" {
  var fund = two_class_fund(100)
  fund.set_margin("contents", 25)
  fund.set_allowance("contents", 5)
  expect fund.set_margin("boats", 5) fails :unknown_class("boats")
  expect fund.classes
    == [Class { name: "homes", allowance: 0 }, Class { name: "contents", allowance: 5, margin: 25 }]
}

test "a margin holds the percentage when estimates turn out too low by all of it" {
  var fund = ann_and_ben(50)
  first = pay_either_way(edit fund)
  expect percents(first) == [30] and expected_percents(first) == [40]
  expect payments(first) == [("Ann", 300)] and reserves(first) == [450, 450, 0]

  fund.assess("C2", "Ben", "homes", 1500)
  fund.assess("C3", "Chen", "homes", 1500)
  fund.set_allowance("homes", 0)
  second = pay_either_way(edit fund)
  expect percents(second) == [30] and expected_percents(second) == [30]
  expect payments(second) == [("Ben", 450), ("Chen", 450)] and second.warnings == Warnings {}
}

test "a margin that wasn't needed is paid out" {
  var fund = ann_and_ben(50)
  _ = pay_either_way(edit fund)
  fund.assess("C2", "Ben", "homes", 1000)
  fund.set_allowance("homes", 0)
  second = pay_either_way(edit fund)
  expect percents(second) == [60]
  expect payments(second) == [("Ann", 300), ("Ben", 600)]
}

test "a new margin can make a percentage fall, but puts nobody above their share" {
  var fund = ann_and_ben()
  expect payments(pay_either_way(edit fund)) == [("Ann", 400)]
  fund.set_margin("homes", 50)
  plan = plan_either_way(fund)
  expect percents(plan) == [26.666666] and expected_percents(plan) == [40]
  expect payments(plan) == [] and reserves(plan) == [399.99, 399.99, 0.02]
  expect plan.warnings
    == Warnings { fallen: [Fall { class: "homes", round: 1, percent: 40, shortfall: 400 }] }
}

test "an advance that's within the expected share isn't a warning" {
  var fund = ann_and_ben(50)
  fund.advance("A1", "Ann", 350)
  plan = plan_either_way(fund)
  expect percents(plan) == [28.333333] and expected_percents(plan) == [40]
  expect payments(plan) == [] and plan.warnings == Warnings {}
}

test "a margin doesn't justify an advance" {
  var fund = ann_and_ben(50)
  fund.advance("A1", "Ben", 600)
  plan = plan_either_way(fund)
  expect percents(plan) == [24] and expected_percents(plan) == [30]
  expect payments(plan) == [("Ann", 240)] and reserves(plan) == [0, 360, 0]
  expect plan.warnings == Warnings { over_advanced: Map.of_pairs([("Ben", 200)]) }
}

test "a class's margin comes before later classes, and assessed claims get none" {
  var fund = two_class_fund(1200)
  fund.assess("C1", "Ann", "homes", 600)
  fund.estimate("C2", "Ben", "homes", 400)
  fund.assess("C3", "Chen", "contents", 1000)
  fund.set_margin("homes", 25)
  fund.set_margin("contents", 1000)
  plan = plan_either_way(fund)
  expect percents(plan) == [100, 10] and expected_percents(plan) == [100, 20]
  expect payments(plan) == [("Ann", 600), ("Chen", 100)] and reserves(plan) == [500, 0, 0]

  fund.set_margin("homes", 100)
  cautious = plan_either_way(fund)
  expect percents(cautious) == [85.714285, 0] and expected_percents(cautious) == [100, 20]
  expect payments(cautious) == [("Ann", 514.28)]
}

test "a margin of half a cent isn't rounded" {
  var fund = homes_fund(1)
  fund.set_margin("homes", 50)
  fund.assess("C1", "Ann", "homes", 1.97)
  fund.estimate("C2", "Ben", "homes", 0.01)
  fund.estimate("C3", "Chen", "homes", 0.01)
  plan = plan_either_way(fund)
  expect percents(plan) == [50] and expected_percents(plan) == [50.251256]
  expect payments(plan) == [("Ann", 0.98)]
}

test "the largest margin can be held on the largest amounts" {
  most = Money.units(Int.max_value())
  var fund = homes_fund(most, allowance: most)
  fund.assess("C1", "Ann", "homes", most)
  fund.estimate("C2", "Ben", "homes", most)
  expect percents(pay_either_way(edit fund)) == [33.333333]
  fund.set_margin("homes", 1000)
  round = pay_either_way(edit fund)
  expect percents(round) == [3.030303] and expected_percents(round) == [33.333333]
  expect round.warnings
    == Warnings { fallen: [Fall { class: "homes", round: 1, percent: 33.333333, shortfall: none }] }
}

test "a margin row replaces the margin, and leaves the estimates and the allowance" with scenarios {
  (typed, margin) = each(("0", 0), ("50.00", 50), ("1000", 1000))
  with_fund(ann_and_ben(), () => {
    before = saved_fund()
    expect before.classes[0].margin == 0
    expect_recorded("{header}margin,,,homes,7\n")
    expect_recorded("{header}margin,,,homes,{typed}\n")
    expect saved_fund().classes == [Class { name: "homes", allowance: 1000, margin }]
    expect saved_fund().households == before.households
  })
}

test "a bad margin row keeps the whole file out" with scenarios {
  bad_amount = "line 3: a margin is a whole percentage from 0 to 1000, such as 25 for 25%"
  bad_cells = "line 3: the kind margin takes a class, and no reference or household"
  (row, message) = each(
    ("margin,,,homes,0.25", bad_amount),
    ("margin,,,homes,50.01", bad_amount),
    ("margin,,,homes,1001", bad_amount),
    ("margin,,,homes,-1", "amount: must be at least 0, on line 3"),
    ("margin,,,homes,50%", "amount: must be a number with at most 2 decimal places, on line 3"),
    ("margin,,,boats,50", "line 3: the fund has no class boats"),
    ("margin,,,,50", bad_cells),
    ("margin,C1,,homes,50", bad_cells),
    ("margin,,Ann,homes,50", bad_cells),
  )
  with_fund(ann_and_ben(), () => expect_refused("{header}margin,,,homes,10\n{row}\n", message))
}

test "a paid round keeps its margin and what it expected" with scenarios {
  with_fund(ann_and_ben(), () => {
    expect_recorded("{header}margin,,,homes,50\n")
    expect run_command("pay fund 1") == printed("Round 1", cautious_round)
    expect_recorded("{header}assessment,C2,Ben,homes,1000\nallowance,,,homes,0\n")
    expect planned() == "homes 60%, Ann 300.00, Ben 600.00"
    expect run_command("pay fund 2").exit_code == 0
    expect_recorded("{header}margin,,,homes,0\n")
    expect run_command("show fund 1") == printed("Round 1", cautious_round)
  })
}

test "one class's margin adds the columns for all of them" with scenarios {
  with_fund(two_class_fund(1000), () => {
    expect_recorded("{header}estimate,C1,Ann,contents,1000\nmargin,,,contents,1000\n")
    expect run_command("plan fund").stdout.lines()[2..5] == [
      "Class        Payout  Assessed claims  Margin  Expected",
      "homes          100%                0      0%      100%",
      "contents  9.090909%                0   1000%      100%",
    ]
  })
}

test "JSON always has the margin and the expected percentage" with scenarios {
  (margin, percent) = each((0, "40.000000"), (50, "30.000000"))
  with_fund(ann_and_ben(), () => {
    expect_recorded("{header}margin,,,homes,{margin}\n")
    expect json_part("pay fund 1", "percentages")
      == `[{"class":"homes","percent":`
        + percent
        + `,"assessed_claims":1,`
        + `"margin":`
        + "{margin}"
        + `,"expected":40.000000}]`
  })
}

test "a round that was saved before margins is like one that had none" with scenarios {
  is_old = each(false, true)
  with_fund(ann_and_ben(), () => {
    expect run_command("pay fund 1") == printed("Round 1", round_without_margin)
    expect Fund.from_json(saved_before_margins) == saved_fund()
    if is_old { write_file("fund", saved_before_margins) }

    expect_recorded("{header}margin,,,homes,50\n")
    expect run_command("plan fund") == printed("Plan for round 2 (not paid)", plan_after_new_margin)
    expect run_command("show fund 1") == printed("Round 1", round_without_margin)
  })
}
