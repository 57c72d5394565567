// A fund's cap and classes, and the advances that count against the cap.

import server/scenarios { CommandResult, run_command }
import ../fund { Fund }
import ../reserving { Class }
import ./helpers {
  aroha_and_ben, expect_bad_command_line, expect_recorded, header, homes_fund, refused, saved_fund,
  with_fund,
}

test "a fund needs classes, each named once" {
  homes = Class { name: "homes", allowance: 0 }
  expect Fund.new(100, []) fails :no_classes
  expect Fund.new(100, [homes, homes]) fails :repeated_class("homes")
}

test "the cap can't drop below what has been paid" {
  var fund = homes_fund(100)
  fund.advance("a1", "ann", 60)
  expect fund.set_cap(59.99) fails :cap_below_paid(60)
  fund.set_cap(60)
  expect fund.left() == 0
}

test "advances stop at the cap, to the cent" {
  var fund = homes_fund(100)
  fund.advance("a1", "ann", 60)
  expect fund.advance("a2", "bob", 40.01) fails :not_enough_left(40)
  fund.advance("a2", "bob", 40)
  expect fund.left() == 0
}

test "an advance that's recorded twice counts once" {
  var fund = homes_fund(100)
  fund.advance("a1", "ann", 60)
  fund.advance("a1", "ann", 60)
  expect fund.advance("a1", "ann", 10) fails :different_advance("a1")
  expect fund.advance("a1", "bob", 60) fails :different_advance("a1")
  expect fund.paid == 60
}

test "a fund needs a cap, a class and an allowance" with scenarios {
  with_fund(aroha_and_ben(), () => {
    expect run_command("new other --cap 5") == refused("a fund needs at least one class")
    for options in ["--class homes=0", "--cap 5 --class homes", "--cap 5 --class homes=-1"] {
      expect_bad_command_line("new other {options}")
    }
  })
}

test "the last cap wins, and an earlier one isn't checked" with scenarios {
  with_fund(homes_fund(1000), () => {
    expect run_command("new other --cap 1.000 --cap 5 --class homes=0") == CommandResult {}
    expect saved_fund("other").cap == 5
  })
}

test "a later file may repeat an advance" with scenarios {
  with_fund(homes_fund(1000), () => {
    for _ in 0..2 { expect_recorded("{header}advance,A1,Ann,,10\n") }
    expect saved_fund().paid == 10
  })
}
