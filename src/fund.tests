fn homes_fund(cap: Money, allowance: Money = 0) -> Fund {
  Fund.new(cap, [Class { name: "homes", allowance }])
}

test "a fund needs classes, each named once" {
  homes = Class { name: "homes", allowance: 0 }
  expect Fund.new(100, []) fails :no_classes
  expect Fund.new(100, [homes, homes]) fails :repeated_class("homes")
}

test "an assessment replaces the estimate, and an estimate can't replace an assessment" {
  var fund = homes_fund(100)
  fund.estimate("c1", "ann", "homes", 80)
  fund.assess("c1", "ann", "homes", 60)
  expect fund.estimate("c1", "ann", "homes", 80) fails :already_assessed("c1")
  expect fund.households["ann"].losses.values() == [Loss { rank: 0, status: :assessed, amount: 60 }]
}

test "a claim stays with its household, and needs a known class" {
  var fund = homes_fund(100)
  fund.estimate("c1", "ann", "homes", 80)
  expect fund.assess("c1", "anne", "homes", 60) fails :other_claimant("c1", "ann")
  expect fund.assess("c2", "bob", "boats", 60) fails :unknown_class("boats")
  expect fund.set_allowance("boats", 5) fails :unknown_class("boats")
  expect fund.households.keys() == ["ann"]
}

test "advances stop at the cap, to the cent" {
  var fund = homes_fund(100)
  fund.advance("a1", "ann", 60)
  expect fund.advance("a2", "bob", 40.01) fails :not_enough_left(40)
  fund.advance("a2", "bob", 40)
  expect fund.left() == 0
}

test "an advance that's recorded twice counts once" {
  var fund = homes_fund(100)
  fund.advance("a1", "ann", 60)
  fund.advance("a1", "ann", 60)
  expect fund.advance("a1", "ann", 10) fails :different_advance("a1")
  expect fund.advance("a1", "bob", 60) fails :different_advance("a1")
  expect fund.paid == 60
}

test "the cap can't drop below what has been paid" {
  var fund = homes_fund(100)
  fund.advance("a1", "ann", 60)
  expect fund.set_cap(59.99) fails :cap_below_paid(60)
  fund.set_cap(60)
  expect fund.left() == 0
}
