// These tests run the real main on a simulated machine.

import server/scenarios {
  check_all_or_nothing, check_concurrent, read_file, run_command, write_file,
}
import ./tests/helpers {
  aroha_and_ben, expect_bad_command_line, json_part, march, printed, refused, run_without_change,
  saved_before_limits, saved_fund, three_claims, with_fund,
}

test "a fund is never overwritten, made by accident or read from something else" with scenarios {
  with_fund(aroha_and_ben(), () => {
    write_file("march", march)
    expect run_without_change("new fund --cap 5 --class homes=0")
      == refused(`"fund": it already exists`)
    expect run_command("record other march") == refused(`"other": no such file or folder`)
    expect run_command("record march fund")
      == refused("march: not a sound fund: must be JSON, but has a syntax error at byte 0")
    expect read_file("other") is none
  })
}

table Concurrent | arguments: Str {
  record         | "record fund march"
  plan           | "plan fund"
  pay            | "pay fund 1"
  pay_part       | "pay fund 1 --limit 100"
}

test "two commands at once act as if one ran after the other" with scenarios {
  first = each(Concurrent.all)
  second = each(Concurrent.all)
  with_fund(aroha_and_ben(), () => {
    write_file("march", march)
    check_concurrent(first.arguments, second.arguments)
  })
}

test "whatever fails, the fund is the old one or the new one" with scenarios {
  command = each("record fund march", "pay fund 1", "pay fund 1 --limit 100")
  with_fund(aroha_and_ben(), () => {
    write_file("march", march)
    check_all_or_nothing(command, reads: ["plan fund", "show fund 1"])
  })
}

const uncut_round = """
  Class  Payout  Assessed claims
  homes     50%                2

  Household   Payment  Paid to date
  Ann          500.00        500.00
  Ben        1,500.00      1,500.00

  Paid before, with advances          0.00
  Paid in this round              2,000.00
  Reserved for open claims          500.00
  Reserved for unreported losses    500.00
  Unallocated                         0.00
  """

const uncut_balance = `{"paid_before":0.00,"paid_now":2000.00,"waiting":0.00,`
  + `"reserved_for_open":500.00,"reserved_for_unreported":500.00,"unallocated":0.00}`

test "a round that was saved before limits has nothing waiting" with scenarios {
  with_fund(three_claims(), () => {
    expect run_command("pay fund 1") == printed("Round 1", uncut_round)
    expect Fund.from_json(saved_before_limits) == saved_fund()

    write_file("fund", saved_before_limits)
    expect run_command("show fund 1") == printed("Round 1", uncut_round)
    expect json_part("show fund 1", "balance") == uncut_balance
  })
}

const cut_round = """
  Class  Payout  Assessed claims
  homes     50%                2

  Household  Payment  Paid to date
  Ann         200.00        200.00
  Ben         600.00        600.00

  Paid before, with advances          0.00
  Paid in this round                800.00
  Waiting for cash                1,200.00
  Reserved for open claims          500.00
  Reserved for unreported losses    500.00
  Unallocated                         0.00
  """

test "a limit holds for one round, which keeps what was waiting" with scenarios {
  with_fund(three_claims(), () => {
    expect run_without_change("plan fund --limit 800")
      == printed("Plan for round 1 (not paid)", cut_round)
    expect run_command("pay fund 1 --limit 800") == printed("Round 1", cut_round)

    expect json_part("pay fund 2 --limit=400.00", "balance")
      == `{"paid_before":800.00,"paid_now":400.00,"waiting":800.00,`
        + `"reserved_for_open":500.00,"reserved_for_unreported":500.00,"unallocated":0.00}`
    expect json_part("pay fund 3", "payments")
      == `{"Ann":{"amount":200.00,"to_date":500.00},"Ben":{"amount":600.00,"to_date":1500.00}}`
    expect not run_command("show fund 3").stdout.contains("Waiting")
    expect run_command("show fund 1") == printed("Round 1", cut_round)
  })
}

test "a round that fits its limit is printed like one with none" with scenarios {
  options = each("", " --limit 2000", " --limit 5000")
  with_fund(three_claims(), () => {
    expect json_part("plan fund{options}", "balance") == uncut_balance
    expect run_command("pay fund 1{options}") == printed("Round 1", uncut_round)
  })
}

const round_without_cash = """
  Class  Payout  Assessed claims
  homes     50%                2

  No payments.

  Paid before, with advances          0.00
  Paid in this round                  0.00
  Waiting for cash                2,000.00
  Reserved for open claims          500.00
  Reserved for unreported losses    500.00
  Unallocated                         0.00
  """

test "a limit may be 0" with scenarios {
  with_fund(three_claims(), () => {
    expect run_command("pay fund 1 --limit 0") == printed("Round 1", round_without_cash)
    expect run_command("plan fund") == printed("Plan for round 2 (not paid)", uncut_round)
  })
}

test "a limit that isn't an amount is a bad command line" with scenarios {
  command = each("plan fund", "pay fund 1")
  limit = each(" -1", " 0.001", " abc", " 1,000", " 92233720368547758.08", "", "=")
  with_fund(three_claims(), () => expect_bad_command_line("{command} --limit{limit}"))
}

test "the last limit wins, and an earlier one isn't checked" with scenarios {
  first = each("1", "1.000")
  with_fund(three_claims(), () => {
    expect run_command("pay fund 1 --limit {first} --limit 800") == printed("Round 1", cut_round)
  })
}

test "`show` takes no limit" with scenarios {
  with_fund(three_claims(), () => {
    expect run_command("pay fund 1").exit_code == 0
    expect_bad_command_line("show fund 1 --limit 800")
  })
}
