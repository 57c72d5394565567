const half = whole / 2

fn household(paid: Money, losses: [Loss]) -> Household {
  var made = Household { paid }
  for at, loss in losses { made.losses["claim {at}"] = loss }
  made
}

fn assessed(amount: Money, rank: Size = 0) -> Loss { Loss { rank, status: :assessed, amount } }

test "a class gets nothing until the ones ahead of it have 100%" {
  expect [0, 1, 2].map(rank => percent_at(half, rank)) == [50, 0, 0]
  expect [0, 1, 2].map(rank => percent_at(whole, rank)) == [100, 0, 0]
  expect [0, 1, 2].map(rank => percent_at(whole + 1, rank)) == [100, 0.000001, 0]
}

test "what was paid counts toward the share, and is never asked back" {
  expect household(0, [assessed(100)]).due(half) == 50
  expect household(20, [assessed(100)]).due(half) == 30
  expect household(70, [assessed(100)]).due(half) == 0
}

test "an open estimate isn't paid" {
  expect household(0, [assessed(10), Loss { rank: 0, status: :open, amount: 100 }]).due(half) == 5
}

test "a share covers all of a household's claims, and is rounded down once" {
  expect household(0, [assessed(100), assessed(40, rank: 1)]).due(whole + half) == 120
  expect household(0, [assessed(0.01), assessed(0.01), assessed(0.01)]).due(half) == 0.01
}
