// No round is too generous while the estimates and allowances are good enough.

import ../amounts { Margin, Money }
import ../warnings { Warnings }
import ./audit { Cents, Kind, Person }
import ./helpers { two_class_fund }

// A loss is first covered by the allowance, then estimated, and then assessed. Each is in cents.
data Arrival { person: Person, kind: Kind, allowed: Int, estimated: Int, assessed: Int }

// Each round estimates one loss and assesses the one before it.
fn expect_never_too_generous(cap: Cents, margins: [Margin; 2], arrivals: [Arrival]) {
  var fund = two_class_fund(Money.units(cap)), allowances: [Int; 2] = [0, 0], level = 0
  for each in arrivals { allowances[Int(each.kind)] += each.allowed }
  for rank, kind in Kind.all {
    fund.set_margin(kind.name, margins[rank])
    fund.set_allowance(kind.name, Money.units(allowances[rank]))
  }

  for at, each in arrivals {
    allowances[Int(each.kind)] -= each.allowed
    fund.set_allowance(each.kind.name, Money.units(allowances[Int(each.kind)]))
    fund.estimate("{at}", each.person.name, each.kind.name, Money.units(each.estimated))
    if at > 0 {
      last = arrivals[at - 1]
      fund.assess("{at - 1}", last.person.name, last.kind.name, Money.units(last.assessed))
    }

    expect fund.level() >= level
    level = fund.level()
    expect fund.pay_round(at + 1).warnings == Warnings {}
  }
}

test "if no estimate or allowance was too low, no round is ever too generous" (
  cap: Cents,
  losses: List<(Person, Kind, Cents, Cents, Cents)>,
) {
  arrivals = losses.map(((person, kind, assessed, over_estimate, over_allowance)) => {
    estimated = assessed + over_estimate
    Arrival { person, kind, allowed: estimated + over_allowance, estimated, assessed }
  })

  expect_never_too_generous(cap, [0, 0], arrivals)
}

test "if nothing was too low by more than its margin, no round is ever too generous" (
  cap: Cents,
  margins: [Margin; 2],
  losses: List<(Person, Kind, Cents)>,
) {
  arrivals = losses.map(((person, kind, assessed)) => {
    lowest_covered = (assessed * 100).ceil_div(100 + margins[Int(kind)])
    Arrival { person, kind, allowed: lowest_covered, estimated: lowest_covered, assessed }
  })

  expect_never_too_generous(cap, margins, arrivals)
}
