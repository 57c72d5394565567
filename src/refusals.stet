// The reasons why a fund refuses something. A refusal leaves the fund as it was.

import ./amounts { Money, Name }

pub type Refusal =
  | no_classes
  | repeated_class(class: Name)
  | unknown_class(class: Name)
  | cap_below_paid(paid: Money)
  | lookalike(existing: Name)
  | lookalike_claim(existing: Name)
  | lookalike_advance(existing: Name)
  | other_claimant(reference: Name, household: Name)
  | other_class(reference: Name, class: Name)
  | already_assessed(reference: Name)
  | different_advance(reference: Name)
  | not_enough_left(left: Money)
  | wrong_round(next: Size)
  | damaged_round(number: Size)

pub Refusal is Shown {
  fn text(self) -> Text {
    match self {
      :no_classes => "a fund needs at least one class"
      :repeated_class(class) => "the class {class} is listed twice"
      :unknown_class(class) => "the fund has no class {class}"
      :cap_below_paid(paid) => "the cap can't be less than the {paid} that has been paid"
      :lookalike(existing) =>
        "a new household's name can't look like \"{existing}\", which the fund already has"
      :lookalike_claim(existing) =>
        "a new claim's reference can't look like \"{existing}\", which the fund already has"
      :lookalike_advance(existing) =>
        "a new advance's reference can't look like \"{existing}\", which the fund already has"
      :other_claimant(reference, household) => "claim {reference} belongs to household {household}"
      :other_class(reference, class) => "claim {reference} belongs to class {class}"
      :already_assessed(reference) =>
        "claim {reference} is assessed, and can't go back to an estimate"
      :different_advance(reference) =>
        "advance {reference} was recorded with another household or amount"
      :not_enough_left(left) => "the fund has only {left} left"
      :wrong_round(next) => "the next round to pay is {next}"
      :damaged_round(number) => "round {number} doesn't agree with the rest of the fund"
    }
  }
}
