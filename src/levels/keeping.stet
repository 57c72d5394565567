// When a round may keep a level that an earlier one set. A new level has to fit the cap with
// nothing rounded. But shares are rounded down, so one that has been set may be kept for a little
// less.

import ../amounts { Money, Name, grains_in_cent, whole }
import ../households { Household, Level }
import ../reserving { Class }
import ../rounds { Round }
import ./costs {
  count_exact_grains, count_rounded_cents, exact_grains, expected_parts, rounded_cents,
  rounded_cost_rises, rounded_expected_cents,
}

// The round set the percentage that this level gives the last class that it reaches.
pub spec fn has_set(round: Round, level: Int) -> Bool {
  rank = (level - 1) / whole
  level > 0 and round.percentages.get(rank)?.percent.units == level - rank * whole
}

// Rounding can't be counted on while there's an allowance, which may turn into any claims.
pub fn has_no_allowance(classes: [Class]) -> Bool {
  claim result == every class in classes { class.allowance == 0 }

  classes.all(class => class.allowance == 0)
}

pub spec fn may_keep(classes: [Class], earlier: [Round], level: Int) -> Bool {
  has_no_allowance(classes) and any round in earlier { has_set(round, level) }
}

// What the cap has to be, in grains, for a round to set this level.
pub spec fn grains_to_set(
  households: Map<Name, Household>,
  classes: [Class],
  earlier: [Round],
  level: Int,
) -> Int {
  if may_keep(classes, earlier, level) {
    rounded_cents(households, classes, level) * grains_in_cent
  } else {
    exact_grains(households, classes, level)
  }
}

// What it has to be, in parts, for a round to expect this level.
pub spec fn parts_to_expect(
  households: Map<Name, Household>,
  classes: [Class],
  earlier: [Round],
  level: Int,
) -> Int {
  if may_keep(classes, earlier, level) {
    rounded_expected_cents(households, level) * whole
  } else {
    expected_parts(households, classes, level)
  }
}

// What the cap has to be, in grains, to get back to a level that a round has set.
pub spec fn grains_to_restore(
  households: Map<Name, Household>,
  classes: [Class],
  level: Int,
) -> Int {
  if has_no_allowance(classes) {
    rounded_cents(households, classes, level) * grains_in_cent
  } else {
    exact_grains(households, classes, level)
  }
}

pub fn count_grains_to_restore(
  households: Map<Name, Household>,
  classes: [Class],
  level: Level,
) -> i128 {
  claim result == grains_to_restore(households, classes, level)

  if has_no_allowance(classes) {
    count_rounded_cents(households, classes, level) * grains_in_cent
  } else {
    count_exact_grains(households, classes, level)
  }
}

// The levels that may be kept, from the lowest to the highest.
pub fn keepable_levels(classes: [Class], earlier: [Round]) -> List<Level> {
  claim result.is_sorted()
  claim every level: Level {
    result.has(level) == (level <= classes.size * whole and may_keep(classes, earlier, level))
  }

  var levels = List<Level>()
  if not has_no_allowance(classes) { return levels }
  for at, round in earlier {
    for rank in 0..classes.size {
      invariant every level: Level {
        levels.has(level)
          == ((level <= classes.size * whole and may_keep(classes, earlier[..at], level))
            or (level <= rank * whole and has_set(round, level)))
      }

      steps = round.percentages[rank].percent.units
      if steps > 0 { levels.push(rank * whole + steps) }
    }
  }

  levels.sorted()
}

// The highest of these levels that the cap covers once it's rounded, if that's above `found`.
pub fn highest_kept(
  found: Level,
  keepable: [Level],
  cap: Money,
  households: Map<Name, Household>,
  classes: [Class],
) -> Level {
  proved require keepable.is_sorted()
  claim result == found
    or (result > found
      and keepable.has(result)
      and rounded_cents(households, classes, result) <= cap.units)
  claim every level in keepable {
    level <= result or rounded_cents(households, classes, level) > cap.units
  }

  var kept = found
  for level in keepable {
    if level <= kept { continue }
    if count_rounded_cents(households, classes, level) > cap.units {
      prove every higher in keepable {
        higher < level or rounded_cents(households, classes, higher) > cap.units
      } by {
        if higher >= level { rounded_cost_rises(households, classes, level, higher) }
      }

      break
    }

    kept = level
  }

  kept
}
