// A household's claims, and what they're worth at a level of payout.

import ./amounts { Amount, Money, Name, Percent, whole }

// How far the fund reaches down the classes, in steps of a percentage. The first `whole` steps take
// the first class from 0% to 100%, the next `whole` take the second, and so on.
pub type Level = Int where it >= 0

// The steps that the class with this rank gets. The first class has rank 0.
pub spec fn rate(level: Int, rank: Int) -> Int { min(max(level - rank * whole, 0), whole) }

pub fn percent_at(level: Level, rank: Size) -> Percent {
  claim result.units == rate(level, rank)

  if rank < level / whole {
    100
  } else if rank == level / whole {
    Percent.units(level % whole)
  } else {
    0
  }
}

// An open claim has only an estimate, which is reserved for and never paid.
pub type Status = open | assessed

// One claim on the fund.
pub data Loss {
  rank: Size,
  status: Status,
  amount: Money,
  last_estimate: Money? = none,  // Once it's assessed, this is the estimate that it had, if any.
}

pub data Household {
  losses: Map<Name, Loss> = Map(),
  paid: Money = 0,       // This includes its advances.
  raised_to: Money = 0,  // What `paid` was just after the last round that paid it.
} where raised_to <= paid

// What the claims with this status are worth, in parts.
pub spec fn Household.worth(self, level: Int, status: Status) -> Int {
  claim result >= 0

  @losses.values()
    .sum(loss => if loss.status == status { loss.amount.units * rate(level, loss.rank) } else { 0 })
}

// The household's share of the fund, in cents.
pub spec fn Household.share(self, level: Int) -> Int { @worth(level, :assessed) / whole }

pub fn Household.parts(self, level: Level, status: Status) -> i128 {
  claim result == @worth(level, status)

  var total: i128 = 0
  for _, loss in @losses {
    if loss.status == status {
      total += i128(loss.amount.units) * percent_at(level, loss.rank).units
    }
  }

  total
}

// What brings the household up to its share. The share has to fit in an amount, as it does at any
// level that a fund can afford.
pub fn Household.due(self, level: Level) -> Money {
  claim @paid.units + result.units == max(@paid.units, @share(level))

  share = Amount.units(Int(@parts(level, :assessed) / whole))
  max(share - @paid, 0)
}

// The household's share at this level, counting its open claims as they're estimated.
pub fn Household.share_with_estimates(self, level: Level) -> Money {
  claim result.units == (@worth(level, :assessed) + @worth(level, :open)) / whole

  Amount.units(Int((@parts(level, :assessed) + @parts(level, :open)) / whole))
}
