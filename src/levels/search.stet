// A binary search for the highest level that some amount of money covers.

import ../households { Level }

// A cost only rises with the level, so the answer stays between these two.
pub data Search { affordable: Level, too_high: Level }

pub fn Search.is_done(self) -> Bool { @too_high - @affordable <= 1 }

pub fn Search.middle(self) -> Level { @affordable + (@too_high - @affordable) / 2 }

pub fn Search.narrow(edit self, can_afford_middle: Bool) {
  if can_afford_middle { @affordable = @middle() } else { @too_high = @middle() }
}
