// The values that everything else is counted in.

import unicode

pub type Amount = Decimal(2)
pub type Money = Amount where it >= 0

// Whether a typed amount has more than two digits after its point. `Amount.read` lets zeros through
// there, but 250.000 may well mean a quarter of a million.
pub fn has_extra_places(text: Str) -> Bool {
  (_, some(fraction)) = text.cut('.') else return false
  fraction.size > 2 and fraction.bytes[..3].all(byte => byte.is_digit())
}

expect has_extra_places(each("1.500", ".000", "1.500e3"))
expect not has_extra_places(each("1500", "1.", "1.5", "1.50", "1.5e3", "1.50E+10"))

pub type Millionths = Decimal(6)
pub type Percent = Millionths where 0 <= it <= 100

// How many percent too low a class's estimates and allowance may turn out to be.
pub type Margin = Int where 0 <= it <= 1000

// The number of steps from 0% to 100%. An amount in cents times a percentage in steps is a whole
// number of "parts", with this many to the cent, so shares add up with no rounding.
pub const whole = 100_000_000

// A margin adds hundredths of a part, which are "grains", so it needs no rounding either.
pub const grains_in_cent = 100 * whole

// The name of a household, a claim, an advance or a class. A stray space would make a second
// household, whose share would miss the first one's advances.
pub type Name = Text
  where is_name(it), "must not be empty, have a space at either end, or have a control character"

fn is_name(text: Str) -> Bool {
  not text.is_empty()
    and unicode.trim(text) == text
    and not text.chars.any(c => c.is_unsafe_to_print())
}

expect Name.of("12 Rue d'Aubé") is not none
expect Name.of(each("", " ann", "ann\u{a0}", "a\nb")) is none
