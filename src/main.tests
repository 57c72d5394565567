// These tests run the real main on a simulated machine.

import server/scenarios {
  check_all_or_nothing, check_concurrent, read_file, run_command, write_file,
}
import ./tests/helpers {
  ann_and_ben, aroha_and_ben, expect_bad_command_line, expect_recorded, expect_refused, header,
  json_part, march, planned, printed, refused, run_without_change, saved_before_limits,
  saved_before_margins, saved_fund, three_claims, two_class_fund, warnings_of, with_fund,
}

test "a fund is never overwritten, made by accident or read from something else" with scenarios {
  with_fund(aroha_and_ben(), () => {
    write_file("march", march)
    expect run_without_change("new fund --cap 5 --class homes=0")
      == refused(`"fund": it already exists`)
    expect run_command("record other march") == refused(`"other": no such file or folder`)
    expect run_command("record march fund")
      == refused("march: not a sound fund: must be JSON, but has a syntax error at byte 0")
    expect read_file("other") is none
  })
}

table Concurrent | arguments: Str {
  record         | "record fund march"
  plan           | "plan fund"
  pay            | "pay fund 1"
  pay_part       | "pay fund 1 --limit 100"
}

test "two commands at once act as if one ran after the other" with scenarios {
  first = each(Concurrent.all)
  second = each(Concurrent.all)
  with_fund(aroha_and_ben(), () => {
    write_file("march", march)
    check_concurrent(first.arguments, second.arguments)
  })
}

test "whatever fails, the fund is the old one or the new one" with scenarios {
  command = each("record fund march", "pay fund 1", "pay fund 1 --limit 100")
  with_fund(aroha_and_ben(), () => {
    write_file("march", march)
    check_all_or_nothing(command, reads: ["plan fund", "show fund 1"])
  })
}

test "a margin row replaces the margin, and leaves the estimates and the allowance" with scenarios {
  (typed, margin) = each(("0", 0), ("50.00", 50), ("1000", 1000))
  with_fund(ann_and_ben(), () => {
    before = saved_fund()
    expect before.classes[0].margin == 0
    expect_recorded("{header}margin,,,homes,7\n")
    expect_recorded("{header}margin,,,homes,{typed}\n")
    expect saved_fund().classes == [Class { name: "homes", allowance: 1000, margin }]
    expect saved_fund().households == before.households
  })
}

test "a bad margin row keeps the whole file out" with scenarios {
  bad_amount = "line 3: a margin is a whole percentage from 0 to 1000, such as 25 for 25%"
  bad_cells = "line 3: the kind margin takes a class, and no reference or household"
  (row, message) = each(
    ("margin,,,homes,0.25", bad_amount),
    ("margin,,,homes,50.01", bad_amount),
    ("margin,,,homes,1001", bad_amount),
    ("margin,,,homes,-1", "amount: must be at least 0, on line 3"),
    ("margin,,,homes,50%", "amount: must be a number with at most 2 decimal places, on line 3"),
    ("margin,,,boats,50", "line 3: the fund has no class boats"),
    ("margin,,,,50", bad_cells),
    ("margin,C1,,homes,50", bad_cells),
    ("margin,,Ann,homes,50", bad_cells),
  )
  with_fund(ann_and_ben(), () => expect_refused("{header}margin,,,homes,10\n{row}\n", message))
}

const cautious_round = """
  Class  Payout  Assessed claims  Margin  Expected
  homes     30%                1     50%       40%

  Household  Payment  Paid to date
  Ann         300.00        300.00

  Paid before, with advances        0.00
  Paid in this round              300.00
  Reserved for open claims        450.00
  Reserved for unreported losses  450.00
  Unallocated                       0.00
  """

test "a paid round keeps its margin and what it expected" with scenarios {
  with_fund(ann_and_ben(), () => {
    expect_recorded("{header}margin,,,homes,50\n")
    expect run_command("pay fund 1") == printed("Round 1", cautious_round)
    expect_recorded("{header}assessment,C2,Ben,homes,1000\nallowance,,,homes,0\n")
    expect planned() == "homes 60%, Ann 300.00, Ben 600.00"
    expect run_command("pay fund 2").exit_code == 0
    expect_recorded("{header}margin,,,homes,0\n")
    expect run_command("show fund 1") == printed("Round 1", cautious_round)
  })
}

test "one class's margin adds the columns for all of them" with scenarios {
  with_fund(two_class_fund(1000), () => {
    expect_recorded("{header}estimate,C1,Ann,contents,1000\nmargin,,,contents,1000\n")
    expect run_command("plan fund").stdout.lines()[2..5] == [
      "Class        Payout  Assessed claims  Margin  Expected",
      "homes          100%                0      0%      100%",
      "contents  9.090909%                0   1000%      100%",
    ]
  })
}

test "JSON always has the margin and the expected percentage" with scenarios {
  (margin, percent) = each((0, "40.000000"), (50, "30.000000"))
  with_fund(ann_and_ben(), () => {
    expect_recorded("{header}margin,,,homes,{margin}\n")
    expect json_part("pay fund 1", "percentages")
      == `[{"class":"homes","percent":`
        + percent
        + `,"assessed_claims":1,`
        + `"margin":`
        + "{margin}"
        + `,"expected":40.000000}]`
  })
}

const round_without_margin = """
  Class  Payout  Assessed claims
  homes     40%                1

  Household  Payment  Paid to date
  Ann         400.00        400.00

  Paid before, with advances        0.00
  Paid in this round              400.00
  Reserved for open claims        400.00
  Reserved for unreported losses  400.00
  Unallocated                       0.00
  """

const plan_after_new_margin = """
  Class      Payout  Assessed claims  Margin  Expected
  homes  26.666666%                1     50%       40%

  No payments.

  Paid before, with advances      400.00
  Paid in this round                0.00
  Reserved for open claims        399.99
  Reserved for unreported losses  399.99
  Unallocated                       0.02

  Warning: round 1 set homes at 40%, which now needs 400.00 more.
  """

test "a round that was saved before margins is like one that had none" with scenarios {
  is_old = each(false, true)
  with_fund(ann_and_ben(), () => {
    expect run_command("pay fund 1") == printed("Round 1", round_without_margin)
    expect Fund.from_json(saved_before_margins) == saved_fund()
    if is_old { write_file("fund", saved_before_margins) }

    expect_recorded("{header}margin,,,homes,50\n")
    expect run_command("plan fund") == printed("Plan for round 2 (not paid)", plan_after_new_margin)
    expect run_command("show fund 1") == printed("Round 1", round_without_margin)
  })
}

fn expect_overruns(command: Str, overruns: Str) {
  expect json_part(command, "warnings").starts_with(`{"overruns":` + overruns + ",")
}

test "a round warns once assessments pass their estimates by more than the margin" with scenarios {
  warning = "Warning: homes has been assessed 51% above its estimates, and its margin is 50%."
  with_fund(ann_and_ben(), () => {
    for row in [
      "margin,,,homes,50",
      "estimate,C2,Ben,homes,500",
      "estimate,C3,Chen,homes,100",
      "assessment,C2,Ben,homes,900",
      "assessment,C3,Chen,homes,0",
    ] {
      expect_recorded("{header}{row}\n")
    }

    expect warnings_of("plan fund") == []
    expect_overruns("plan fund", `{}`)

    expect_recorded("{header}assessment,C2,Ben,homes,900.01\n")
    expect warnings_of("plan fund") == [warning]
    expect_overruns("pay fund 1", `{"homes":51}`)

    expect_recorded("{header}allowance,,,homes,0\n")
    expect_overruns("plan fund", `{}`)
    expect_recorded("{header}margin,,,homes,60\n")
    expect warnings_of("show fund 1") == [warning]
  })
}

test "overruns come before other warnings, in order of priority" with scenarios {
  input = """
    kind,reference,household,class,amount
    estimate,C2,Ben,contents,100
    assessment,C2,Ben,contents,300
    estimate,C3,Ben,homes,1000
    assessment,C3,Ben,homes,1100
    allowance,,,homes,100
    allowance,,,contents,100
    margin,,,contents,25
    """
  with_fund(two_class_fund(1000), () => {
    expect_recorded("{header}assessment,C1,Ann,homes,100\n")
    expect run_command("pay fund 1").exit_code == 0
    expect_recorded(input)
    expect warnings_of("plan fund") == [
      "Warning: homes has been assessed 10% above its estimates, and its margin is 0%.",
      "Warning: contents has been assessed 200% above its estimates, and its margin is 25%.",
      "Warning: round 1 set homes at 100%, which now needs 300.00 more.",
      "Warning: earlier rounds put Ann 23.08 above its share.",
    ]

    expect_overruns("plan fund", `{"homes":10,"contents":200}`)
  })
}

test "an overrun that's too large for an Int is printed and saved in full" with scenarios {
  most = Money.units(Int.max_value())
  with_fund(ann_and_ben(), () => {
    expect_recorded("{header}estimate,C2,Ben,homes,0.01\nassessment,C2,Ben,homes,{most}\n")
    expect warnings_of("pay fund 1")[0].contains(" 922337203685477580600% above")
    expect_overruns("show fund 1", `{"homes":922337203685477580600}`)
  })
}

test "of the claims that were saved before margins, only open ones have estimates" with scenarios {
  with_fund(ann_and_ben(), () => {
    write_file("fund", saved_before_margins)
    expect_overruns("show fund 1", `{}`)
    expect_recorded("{header}assessment,C1,Ann,homes,5000\n")
    expect_overruns("plan fund", `{}`)
    expect_recorded("{header}assessment,C2,Ben,homes,1200\n")
    expect_overruns("plan fund", `{"homes":20}`)
  })
}

const uncut_round = """
  Class  Payout  Assessed claims
  homes     50%                2

  Household   Payment  Paid to date
  Ann          500.00        500.00
  Ben        1,500.00      1,500.00

  Paid before, with advances          0.00
  Paid in this round              2,000.00
  Reserved for open claims          500.00
  Reserved for unreported losses    500.00
  Unallocated                         0.00
  """

const uncut_balance = `{"paid_before":0.00,"paid_now":2000.00,"waiting":0.00,`
  + `"reserved_for_open":500.00,"reserved_for_unreported":500.00,"unallocated":0.00}`

test "a round that was saved before limits has nothing waiting" with scenarios {
  with_fund(three_claims(), () => {
    expect run_command("pay fund 1") == printed("Round 1", uncut_round)
    expect Fund.from_json(saved_before_limits) == saved_fund()

    write_file("fund", saved_before_limits)
    expect run_command("show fund 1") == printed("Round 1", uncut_round)
    expect json_part("show fund 1", "balance") == uncut_balance
  })
}

const cut_round = """
  Class  Payout  Assessed claims
  homes     50%                2

  Household  Payment  Paid to date
  Ann         200.00        200.00
  Ben         600.00        600.00

  Paid before, with advances          0.00
  Paid in this round                800.00
  Waiting for cash                1,200.00
  Reserved for open claims          500.00
  Reserved for unreported losses    500.00
  Unallocated                         0.00
  """

test "a limit holds for one round, which keeps what was waiting" with scenarios {
  with_fund(three_claims(), () => {
    expect run_without_change("plan fund --limit 800")
      == printed("Plan for round 1 (not paid)", cut_round)
    expect run_command("pay fund 1 --limit 800") == printed("Round 1", cut_round)

    expect json_part("pay fund 2 --limit=400.00", "balance")
      == `{"paid_before":800.00,"paid_now":400.00,"waiting":800.00,`
        + `"reserved_for_open":500.00,"reserved_for_unreported":500.00,"unallocated":0.00}`
    expect json_part("pay fund 3", "payments")
      == `{"Ann":{"amount":200.00,"to_date":500.00},"Ben":{"amount":600.00,"to_date":1500.00}}`
    expect not run_command("show fund 3").stdout.contains("Waiting")
    expect run_command("show fund 1") == printed("Round 1", cut_round)
  })
}

test "a round that fits its limit is printed like one with none" with scenarios {
  options = each("", " --limit 2000", " --limit 5000")
  with_fund(three_claims(), () => {
    expect json_part("plan fund{options}", "balance") == uncut_balance
    expect run_command("pay fund 1{options}") == printed("Round 1", uncut_round)
  })
}

const round_without_cash = """
  Class  Payout  Assessed claims
  homes     50%                2

  No payments.

  Paid before, with advances          0.00
  Paid in this round                  0.00
  Waiting for cash                2,000.00
  Reserved for open claims          500.00
  Reserved for unreported losses    500.00
  Unallocated                         0.00
  """

test "a limit may be 0" with scenarios {
  with_fund(three_claims(), () => {
    expect run_command("pay fund 1 --limit 0") == printed("Round 1", round_without_cash)
    expect run_command("plan fund") == printed("Plan for round 2 (not paid)", uncut_round)
  })
}

test "a limit that isn't an amount is a bad command line" with scenarios {
  command = each("plan fund", "pay fund 1")
  limit = each(" -1", " 0.001", " abc", " 1,000", " 92233720368547758.08", "", "=")
  with_fund(three_claims(), () => expect_bad_command_line("{command} --limit{limit}"))
}

test "the last limit wins, and an earlier one isn't checked" with scenarios {
  first = each("1", "1.000")
  with_fund(three_claims(), () => {
    expect run_command("pay fund 1 --limit {first} --limit 800") == printed("Round 1", cut_round)
  })
}

test "`show` takes no limit" with scenarios {
  with_fund(three_claims(), () => {
    expect run_command("pay fund 1").exit_code == 0
    expect_bad_command_line("show fund 1 --limit 800")
  })
}
