// The warning that a class has been assessed above its estimates by more than its margin.

import server/scenarios { run_command, write_file }
import ../amounts { Money, Name }
import ../fund { Fund }
import ./helpers {
  ann_and_ben, expect_recorded, header, json_part, saved_before_margins, two_class_fund,
  warnings_of, with_fund,
}

fn Fund.overruns(self) -> List<(Name, i128)> {
  @plan_round().warnings.overruns.map((class, overrun) => (class, overrun.percent))
}

fn expect_overruns(command: Str, overruns: Str) {
  expect json_part(command, "warnings").starts_with(`{"overruns":` + overruns + ",")
}

test "an overrun counts only its class's claims that had an estimate, even one of 0" {
  var fund = two_class_fund(1000)
  fund.set_allowance("homes", 1)
  fund.set_allowance("contents", 1)
  fund.assess("c1", "ann", "homes", 500)
  fund.estimate("c2", "ann", "homes", 0)
  fund.assess("c2", "ann", "homes", 10)
  expect fund.overruns() == []

  fund.estimate("c3", "bob", "homes", 100)
  expect fund.overruns() == []
  fund.assess("c3", "bob", "homes", 100)
  expect fund.overruns() == [("homes", 10)]
}

test "an overrun is a warning only while its class has an estimate or allowance above 0" {
  var fund = two_class_fund(1000)
  fund.estimate("c1", "ann", "homes", 100)
  fund.assess("c1", "ann", "homes", 100.01)
  fund.estimate("c2", "bob", "homes", 0)
  fund.estimate("c3", "bob", "contents", 5)
  fund.set_allowance("contents", 5)
  expect fund.overruns() == []

  if each(false, true) {
    fund.set_allowance("homes", 0.01)
  } else {
    fund.estimate("c2", "bob", "homes", 0.01)
  }

  expect fund.overruns() == [("homes", 1)]
  fund.set_margin("homes", 1)
  expect fund.overruns() == []
}

test "a round warns once assessments pass their estimates by more than the margin" with scenarios {
  warning = "Warning: homes has been assessed 51% above its estimates, and its margin is 50%."
  with_fund(ann_and_ben(), () => {
    for row in [
      "margin,,,homes,50",
      "estimate,C2,Ben,homes,500",
      "estimate,C3,Chen,homes,100",
      "assessment,C2,Ben,homes,900",
      "assessment,C3,Chen,homes,0",
    ] {
      expect_recorded("{header}{row}\n")
    }

    expect warnings_of("plan fund") == []
    expect_overruns("plan fund", `{}`)

    expect_recorded("{header}assessment,C2,Ben,homes,900.01\n")
    expect warnings_of("plan fund") == [warning]
    expect_overruns("pay fund 1", `{"homes":51}`)

    expect_recorded("{header}allowance,,,homes,0\n")
    expect_overruns("plan fund", `{}`)
    expect_recorded("{header}margin,,,homes,60\n")
    expect warnings_of("show fund 1") == [warning]
  })
}

test "overruns come before other warnings, in order of priority" with scenarios {
  input = """
    kind,reference,household,class,amount
    estimate,C2,Ben,contents,100
    assessment,C2,Ben,contents,300
    estimate,C3,Ben,homes,1000
    assessment,C3,Ben,homes,1100
    allowance,,,homes,100
    allowance,,,contents,100
    margin,,,contents,25
    """
  with_fund(two_class_fund(1000), () => {
    expect_recorded("{header}assessment,C1,Ann,homes,100\n")
    expect run_command("pay fund 1").exit_code == 0
    expect_recorded(input)
    expect warnings_of("plan fund") == [
      "Warning: homes has been assessed 10% above its estimates, and its margin is 0%.",
      "Warning: contents has been assessed 200% above its estimates, and its margin is 25%.",
      "Warning: round 1 set homes at 100%, which now needs 300.00 more.",
      "Warning: earlier rounds put Ann 23.08 above its share.",
    ]

    expect_overruns("plan fund", `{"homes":10,"contents":200}`)
  })
}

test "an overrun that's too large for an Int is printed and saved in full" with scenarios {
  most = Money.units(Int.max_value())
  with_fund(ann_and_ben(), () => {
    expect_recorded("{header}estimate,C2,Ben,homes,0.01\nassessment,C2,Ben,homes,{most}\n")
    expect warnings_of("pay fund 1")[0].contains(" 922337203685477580600% above")
    expect_overruns("show fund 1", `{"homes":922337203685477580600}`)
  })
}

test "of the claims that were saved before margins, only open ones have estimates" with scenarios {
  with_fund(ann_and_ben(), () => {
    write_file("fund", saved_before_margins)
    expect_overruns("show fund 1", `{}`)
    expect_recorded("{header}assessment,C1,Ann,homes,5000\n")
    expect_overruns("plan fund", `{}`)
    expect_recorded("{header}assessment,C2,Ben,homes,1200\n")
    expect_overruns("plan fund", `{"homes":20}`)
  })
}
