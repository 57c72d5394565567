import ../amounts { Percent }
import ../households { Loss, Status, percent_at }

// Each row is a household with one claim: its class, its status, its amount and what it was paid.
fn percents(
  cap: Money,
  allowances: [Money],
  rows: [(Size, Status, Money, Money)],
) -> List<Percent> {
  var all = Map<Name, Household>()
  for at, (rank, status, amount, paid) in rows {
    var household = Household { paid }
    household.losses["damage"] = Loss { rank, status, amount }
    all["household {at}"] = household
  }

  classes = allowances.map(allowance => Class { name: "any", allowance })
  level = find_exact_levels(cap, all, classes).padded
  List.filled_by(classes.size, rank => percent_at(level, rank))
}

test "estimates and the allowance are reserved for like assessed claims" {
  expect percents(100, [0], [(0, :assessed, 200, 0)]) == [50]
  expect percents(100, [0], [(0, :assessed, 200, 0), (0, :open, 200, 0)]) == [25]
  expect percents(100, [100], [(0, :assessed, 200, 0), (0, :open, 200, 0)]) == [20]
}

test "the percentage is rounded down, and stops at 100" {
  expect percents(200, [0], [(0, :assessed, 300, 0)]) == [66.666666]
  expect percents(each(300, 900), [0], [(0, :assessed, 300, 0)]) == [100]
  expect percents(0, [0], [(0, :assessed, 300, 0)]) == [0]
  expect percents(0, [0], []) == [100]
}

test "money paid above a share lowers everybody else's percentage" {
  expect percents(100, [0], [(0, :assessed, 100, 50), (0, :assessed, 100, 0)]) == [50]
  expect percents(100, [0], [(0, :assessed, 100, 70), (0, :assessed, 100, 0)]) == [30]
}

test "a later class gets what's left after the earlier one's reserves" {
  expect percents(100, [20, 0], [(0, :assessed, 50, 0), (1, :assessed, 60, 0)]) == [100, 50]
  expect percents(100, [75, 0], [(0, :assessed, 50, 0), (1, :assessed, 60, 0)]) == [80, 0]
}

test "losses may add up to more than an amount can hold" {
  most = Money.units(Int.max_value())
  expect percents(most, [most], [(0, :assessed, most, 0), (0, :open, most, 0)]) == [33.333333]
}
