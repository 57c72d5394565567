// The warnings that a percentage has fallen, or that a household is above its share.

import server/scenarios { run_command, write_file }
import ../amounts { Money }
import ../rounds { Percentage }
import ../warnings { Fall, Warnings }
import ./helpers {
  aroha_and_ben, expect_recorded, header, homes_fund, pay, pay_either_way, payments, percents,
  plan_either_way, saved_before_even_split, two_class_fund, warnings_of, with_fund,
}

test "a round warns when an earlier one was too generous, until the fund catches up" {
  var fund = homes_fund(1000, allowance: 1000)
  fund.assess("c1", "ann", "homes", 1000)
  expect pay(edit fund).warnings == Warnings {}

  fund.assess("c2", "bob", "homes", 2000)
  fund.set_allowance("homes", 0)
  expected = Warnings {
    fallen: [Fall { class: "homes", round: 1, percent: 50, shortfall: 500 }],
    overpaid: Map.of_pairs([("ann", 166.67)]),
  }

  expect pay(edit fund).warnings == expected
  expect pay(edit fund).warnings == expected

  fund.set_cap(1499.99)
  expect fund.plan_round().warnings.fallen[0].shortfall == 0.01
  fund.set_cap(1500)
  expect pay(edit fund).warnings == Warnings {}
}

test "a percentage that was set before any assessment wasn't too generous" {
  var fund = homes_fund(100)
  expect percents(pay(edit fund)) == [100]
  fund.assess("c1", "ann", "homes", 400)
  expect pay(edit fund).warnings == Warnings {}
}

test "a class whose claims were all rejected sets no percentage to fall from" {
  var fund = homes_fund(100)
  fund.assess("c1", "ann", "homes", 0)
  expect pay(edit fund).percentages
    == [Percentage { class: "homes", percent: 100, assessed_claims: 0, margin: 0, expected: 100 }]
  fund.assess("c2", "bob", "homes", 400)
  expect pay(edit fund).warnings == Warnings {}
}

test "a fall is measured from the highest percentage, and names the first round that set it" {
  var fund = homes_fund(600, allowance: 1400)
  fund.assess("c1", "ann", "homes", 100)
  expect percents(pay(edit fund)) == [40]
  fund.set_allowance("homes", 900)
  expect percents(pay(edit fund)) == [60]
  expect percents(pay(edit fund)) == [60]

  fund.set_allowance("homes", 1080)
  round = pay(edit fund)
  expect percents(round) == [50]
  expect round.warnings.fallen == [Fall { class: "homes", round: 2, percent: 60, shortfall: 108 }]
}

test "a shortfall restores the percentage, and is rounded up while there's an allowance" {
  (allowance, shortfall): (Money, Money) = each((0.01, 25.01), (0, 25))
  var fund = two_class_fund(100)
  fund.set_allowance("contents", allowance)
  fund.assess("c1", "ann", "homes", 400)
  expect percents(pay(edit fund)) == [25, 0]
  fund.assess("c2", "bob", "homes", 100.01)
  expect fund.plan_round().warnings.fallen[0].shortfall == shortfall

  fund.set_cap(99.99 + shortfall)
  expect percents(fund.plan_round())[0] < 25
  fund.set_cap(100 + shortfall)
  expect percents(fund.plan_round())[0] >= 25
}

test "each class has its own fall, and a later one's shortfall covers those ahead of it" {
  var fund = two_class_fund(150)
  fund.assess("c1", "ann", "homes", 100)
  expect percents(pay(edit fund)) == [100, 100]
  fund.assess("c2", "ann", "contents", 100)
  second = pay(edit fund)
  expect percents(second) == [100, 50] and second.warnings == Warnings {}

  fund.assess("c3", "bob", "homes", 20)
  contents = Fall { class: "contents", round: 2, percent: 50, shortfall: 20 }
  expect percents(fund.plan_round()) == [0, 0]
  expect fund.plan_round().warnings.fallen
    == [Fall { class: "homes", round: 1, percent: 100, shortfall: 20 }, contents]

  fund.set_cap(200)
  fund.assess("c4", "cy", "contents", 100)
  expect percents(fund.plan_round()) == [100, 30]
  expect fund.plan_round().warnings.fallen == [contents]
}

test "a shortfall that's too large for an amount doesn't stop the round" {
  var fund = homes_fund(100)
  fund.assess("c1", "ann", "homes", 10)
  _ = pay(edit fund)
  for name in ["bob", "cy"] {
    fund.assess(name, name, "homes", Money.units(Int.max_value()))
  }

  expect pay(edit fund).warnings.fallen
    == [Fall { class: "homes", round: 1, percent: 100, shortfall: none }]
}

test "a lower assessment is a warning even if the percentage holds" {
  var fund = homes_fund(1000)
  fund.assess("c1", "ann", "homes", 300)
  _ = pay(edit fund)
  fund.assess("c1", "ann", "homes", 200)
  round = pay(edit fund)
  expect payments(round) == []
  expect round.warnings == Warnings { overpaid: Map.of_pairs([("ann", 100)]) }
}

test "a round isn't blamed for an advance, and an estimate can justify one" {
  var fund = homes_fund(1000)
  fund.assess("c1", "ann", "homes", 300)
  _ = pay(edit fund)
  fund.advance("a1", "ann", 50)
  fund.advance("a2", "bob", 70)
  expect fund.plan_round().warnings
    == Warnings { over_advanced: Map.of_pairs([("ann", 50), ("bob", 70)]) }

  fund.estimate("c2", "bob", "homes", 70)
  fund.assess("c1", "ann", "homes", 280)
  expect fund.plan_round().warnings == Warnings {
    overpaid: Map.of_pairs([("ann", 20)]),
    over_advanced: Map.of_pairs([("ann", 50)]),
  }
}

test "a round isn't blamed for an advance that came before it" {
  var fund = homes_fund(1000)
  fund.advance("a1", "ann", 100)
  fund.assess("c1", "ann", "homes", 101)
  expect payments(pay(edit fund)) == [("ann", 1)]

  fund.assess("c1", "ann", "homes", 0)
  expect fund.plan_round().warnings == Warnings {
    overpaid: Map.of_pairs([("ann", 1)]),
    over_advanced: Map.of_pairs([("ann", 100)]),
  }
}

test "an excess is split among the advances and payments that it's made of" {
  var fund = homes_fund(1000)
  fund.advance("a1", "ann", 100)
  fund.assess("c1", "ann", "homes", 150)
  expect payments(pay(edit fund)) == [("ann", 50)]
  fund.advance("a2", "ann", 40)
  fund.assess("c1", "ann", "homes", 250)
  expect payments(pay(edit fund)) == [("ann", 60)]

  fund.assess("c1", "ann", "homes", 120)
  expect fund.plan_round().warnings == Warnings {
    overpaid: Map.of_pairs([("ann", 90)]),
    over_advanced: Map.of_pairs([("ann", 40)]),
  }
}

test "a late claim on an empty fund puts others above their shares only by what it lacks" {
  var fund = homes_fund(1000)
  fund.assess("C1", "Ann", "homes", 1000)
  fund.assess("C2", "Ben", "homes", 1000)
  _ = pay_either_way(edit fund)
  fund.assess("C3", "Chen", "homes", 10)
  plan = plan_either_way(fund)
  expect percents(plan) == [0] and payments(plan) == []
  expect plan.warnings == Warnings {
    fallen: [Fall { class: "homes", round: 1, percent: 50, shortfall: 5 }],
    overpaid: Map.of_pairs([("Ann", 2.49), ("Ben", 2.49)]),
  }
}

test "a round isn't blamed when an advance spends what it reserved" {
  var fund = homes_fund(1000)
  fund.assess("C1", "Ann", "homes", 1000)
  fund.estimate("C2", "Ben", "homes", 1000)
  expect payments(pay_either_way(edit fund)) == [("Ann", 500)]
  fund.advance("A1", "Ann", 500)
  fund.assess("C2", "Ben", "homes", 1000)
  plan = plan_either_way(fund)
  expect percents(plan) == [0]
  expect plan.warnings == Warnings {
    fallen: [Fall { class: "homes", round: 1, percent: 50, shortfall: 500 }],
    over_advanced: Map.of_pairs([("Ann", 500)]),
  }
}

test "each class's fall is printed, in the order of the --class options" with scenarios {
  most = Money.units(Int.max_value())
  with_fund(two_class_fund(150), () => {
    expect_recorded("{header}assessment,C-1,Aroha,homes,100\nassessment,C-2,Ben,contents,100\n")
    expect warnings_of("plan fund") == []
    expect run_command("pay fund 1").exit_code == 0

    expect_recorded("{header}estimate,C-3,Chen,homes,20\n")
    expect warnings_of("plan fund").first_items(2) == [
      "Warning: round 1 set homes at 100%, which now needs 20.00 more.",
      "Warning: round 1 set contents at 50%, which now needs 20.00 more.",
    ]

    expect_recorded("{header}allowance,,,homes,{most}\n")
    expect warnings_of("plan fund").first_items(2) == [
      "Warning: round 1 set homes at 100%, which no cap can now cover.",
      "Warning: round 1 set contents at 50%, which no cap can now cover.",
    ]
  })
}

test "an excess is measured against the even split, but a paid round keeps its own" with scenarios {
  rows = "assessment,C-2,Ben,homes,1500\nassessment,C-3,Chen,homes,1500\nallowance,,,homes,0\n"
  with_fund(aroha_and_ben(), () => {
    expect run_command("pay fund 1").exit_code == 0
    expect_recorded("{header}{rows}")
    now = run_command("pay fund 2").stdout
    expect now.ends_with("Warning: earlier rounds put Aroha 150.00 above its share.\n")

    write_file("fund", saved_before_even_split)
    expect run_command("show fund 2").stdout == now.replace("Aroha 150.00", "Aroha 200.00")
  })
}
