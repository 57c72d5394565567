// The reasoning behind the claims of `plan_round`.

part of fund

proof fn payments_fit(fund: Fund, levels: Levels, payments: Map<Name, Payment>) {
  require is_safe_level(levels.safe, fund.cap, fund.households, fund.classes, fund.rounds)
  require levels.payable <= levels.safe
  require pays_up_to(payments, fund.households, levels.payable)
  require total_of(payments) == due_cents(fund.households, levels.payable)

  claim fund.paid.units + total_of(payments) <= fund.cap.units
  claim stays_within_shares(payments, fund.households, levels.safe)

  // A limit only lowers the payments.
  due_rises(fund.households, levels.payable, levels.safe)

  // Even in full, they're only a part of the level's cost, which the cap covers.
  dues_are_part_of_the_cost(fund.households, fund.classes, levels.safe)

  // The cap covers the rounded cost whenever it covers the exact one.
  rounding_only_saves(fund.households, fund.classes, levels.safe)
  prove every higher: Level {
    if higher >= levels.safe { is_within_shares(payments, fund.households, higher) }
  } by {
    if higher >= levels.safe { due_rises(fund.households, levels.payable, higher) }
  }
}
