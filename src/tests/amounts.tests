// How an amount may be typed, in a row or in an option.

import server/scenarios { CommandResult, read_file, run_command }
import ./helpers {
  expect_bad_command_line, expect_recorded, expect_refused, header, homes_fund, saved_fund,
  three_claims, with_fund,
}

const too_many_places = "an amount can't have more than two digits after its point"

// Everywhere that an amount can be typed.
table Field  | command: Str                        | row: Str {
  cap_option | "new other --cap # --class homes=0" | ""
  class      | "new other --cap 0 --class homes=#" | ""
  limit      | "pay fund 1 --limit #"              | ""
  estimate   | "record fund -"                     | "estimate,C2,Ben,homes,#"
  assessment | "record fund -"                     | "assessment,C2,Ben,homes,#"
  advance    | "record fund -"                     | "advance,A1,Ben,,#"
  allowance  | "record fund -"                     | "allowance,,,homes,#"
  margin     | "record fund -"                     | "margin,,,homes,#"
  cap        | "record fund -"                     | "cap,,,,#"
}

fn Field.recorded_cents(self) -> Int {
  fund = saved_fund(if self is :cap_option | :class { "other" } else { "fund" })
  match self {
    :cap_option | :cap => fund.cap.units
    :class | :allowance => fund.classes[0].allowance.units
    :limit | :advance => fund.paid.units
    :estimate | :assessment => fund.households["Ben"].losses["C2"].amount.units
    :margin => fund.classes[0].margin * 100
  }
}

// Zeros are what a reader may pass over, so half of the digits are 0.
type Digit = Int where 0 <= it <= 1
type Fraction = List<Digit> where it.size <= 6

test "a row's amount can't have more than two digits after its point" with scenarios {
  row = each(
    "assessment,C1,Ann,homes,1.500",
    "estimate,C1,Ann,homes, 0.000 ",
    "advance,A1,Ann,,\"1.500\"",
    "allowance,,,homes,250.000",
    "margin,,,homes,50.000",
    "cap,,,,1.0000",
  )
  with_fund(homes_fund(1000), () => {
    expect_refused("{header}advance,A0,Ben,,0.5\n{row}\n", "line 3: {too_many_places}")
  })
}

test "an option's amount can't have more than two digits after its point" with scenarios {
  command = each(
    "new other --cap 1.000 --class homes=0",
    "new other --cap 1000 --class homes=250.000",
    "plan fund --limit 1.500",
    "pay fund 1 --limit 1.500",
    "pay fund 1 --limit 1.500e3",
  )
  with_fund(three_claims(), () => {
    expect_bad_command_line(command)
    expect read_file("other") is none
  })
}

test "an option's amount may have an exponent, and a row's may not" with scenarios {
  with_fund(homes_fund(1000), () => {
    expect run_command("new other --cap 1.2E+2 --class homes=0") == CommandResult {}
    expect saved_fund("other").cap == 120
    expect_refused(
      "{header}cap,,,,1.2E+2\n",
      "amount: must be a number with at most 2 decimal places, on line 2",
    )
  })
}

test "wherever it's typed, an amount is read as it's written, or refused for its places" (
  field: Field,
  dollars: u8,
  digits: Fraction,
) with scenarios {
  fraction = digits.map(digit => "{digit * 5}").join("")
  typed = if fraction.is_empty() { "{dollars}" } else { "{dollars}.{fraction}" }
  with_fund(homes_fund(1000), () => {
    expect_recorded("{header}assessment,C1,Ann,homes,1000\n")
    input = "{header}{field.row.replace("#", typed)}\n"
    result = run_command(field.command.replace("#", typed), input: input)
    if digits.size > 2 or (field is :margin and digits.has(1)) {
      expect result.exit_code == if field.row.is_empty() { 2 } else { 1 }
    } else {
      expect result.exit_code == 0
      expect "{dollars}{fraction.pad_end(2, '0')}".to_int() == field.recorded_cents()
    }
  })
}
