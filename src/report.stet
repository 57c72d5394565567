// Prints a round, for a person or for a program.

import json { Json }
import unicode
import ./amounts { Amount, Percent }
import ./rounds { Balance, Round }
import ./warnings { Warnings }

// A plan has to look different from a paid round, or somebody might send its payments.
pub data Report { is_paid: Bool, round: Round }

Report is Json

pub fn Report.to_json(self) -> Text { "{json.pretty(json.encode(self))}\n" }

pub fn Report.to_text(self) -> Text {
  title = if @is_paid {
    "Round {@round.number}"
  } else {
    "Plan for round {@round.number} (not paid)"
  }

  sections = [
    "{title}\n",
    percentage_table(@round),
    payment_table(@round),
    balance_table(@round.balance),
    overrun_lines(@round) + warning_lines(@round.warnings),
  ]

  sections.filter(section => not section.is_empty()).join("\n")
}

fn percentage_table(round: Round) -> Text {
  var rows: List<List<Text>> = [["Class", "Payout", "Assessed claims", "Margin", "Expected"]]
  for each in round.percentages {
    rows.push([
      each.class,
      percent_text(each.percent),
      each.assessed_claims.with_commas(),
      "{each.margin}%",
      percent_text(each.expected),
    ])
  }

  // Without a margin, the last two columns would say nothing new.
  if round.percentages.all(each => each.margin == 0) {
    for edit row in rows { row.truncate(3) }
  }

  unicode.format_table(rows, [:left, :right, :right, :right, :right])
}

fn payment_table(round: Round) -> Text {
  if round.payments.is_empty() { return "No payments.\n" }
  var rows: List<List<Text>> = [["Household", "Payment", "Paid to date"]]
  for name, payment in round.payments {
    rows.push([name, money_text(payment.amount), money_text(payment.to_date)])
  }

  unicode.format_table(rows, [:left, :right, :right])
}

fn balance_table(balance: Balance) -> Text {
  var rows: List<List<Text>> = [
    ["Paid before, with advances", money_text(balance.paid_before)],
    ["Paid in this round", money_text(balance.paid_now)],
    ["Reserved for open claims", money_text(balance.reserved_for_open)],
    ["Reserved for unreported losses", money_text(balance.reserved_for_unreported)],
    ["Unallocated", money_text(balance.unallocated)],
  ]

  if balance.waiting > 0 {
    rows.insert(2, ["Waiting for cash", money_text(balance.waiting)])
  }

  unicode.format_table(rows, [:left, :right])
}

fn overrun_lines(round: Round) -> Text {
  var lines = ""
  for each in round.percentages {
    overrun = round.warnings.overruns.get(each.class) else continue
    lines.add("Warning: {each.class} has been assessed {overrun.percent}% above its estimates, ")
    lines.add("and its margin is {each.margin}%.\n")
  }

  lines
}

fn warning_lines(warnings: Warnings) -> Text {
  var lines = ""
  for fall in warnings.fallen {
    remedy = if fall.shortfall is some(more) {
      "which now needs {money_text(more)} more"
    } else {
      "which no cap can now cover"
    }

    lines.add(
      "Warning: round {fall.round} set {fall.class} at {percent_text(fall.percent)}, {remedy}.\n"
    )
  }

  for name, excess in warnings.overpaid {
    lines.add("Warning: earlier rounds put {name} {money_text(excess)} above its share.\n")
  }

  for name, excess in warnings.over_advanced {
    lines.add("Warning: advances put {name} {money_text(excess)} above its share.\n")
  }

  lines
}

fn money_text(amount: Amount) -> Text { amount.text().with_commas() }

fn percent_text(percent: Percent) -> Text { "{percent.text().without_trailing_zeros()}%" }
