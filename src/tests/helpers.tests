// The funds and the helpers that the tests share. The other files here have a subject each, with
// the library's tests first. Those that say `with scenarios` run the real main on a simulated
// machine.

import json
import server/scenarios { CommandResult, read_file, run_command, write_file }
import ../amounts { Margin, Money, Name, Percent }
import ../fund { Fund }
import ../main
import ../reserving { Class }
import ../rounds { Round }

// Funds to start from

pub fn homes_fund(cap: Money, allowance: Money = 0) -> Fund {
  Fund.new(cap, [Class { name: "homes", allowance }])
}

pub fn two_class_fund(cap: Money) -> Fund {
  Fund.new(cap, [Class { name: "homes", allowance: 0 }, Class { name: "contents", allowance: 0 }])
}

// README.md's example, before its first round.
pub fn aroha_and_ben() -> Fund {
  var fund = homes_fund(1000, allowance: 1000)
  fund.advance("A-1", "Aroha", 100)
  fund.assess("C-1", "Aroha", "homes", 1000)
  fund.estimate("C-2", "Ben", "homes", 500)
  fund
}

// A later file for that fund.
pub const march = """
  kind,reference,household,class,amount
  assessment,C-2,Ben,homes,1500
  assessment,C-3,Chen,homes,1500
  advance,A-2,Dev,,30
  allowance,,,homes,0
  cap,,,,1030
  """

pub fn ann_and_ben(margin: Margin = 0) -> Fund {
  var fund = homes_fund(1200, allowance: 1000)
  fund.assess("C1", "Ann", "homes", 1000)
  fund.estimate("C2", "Ben", "homes", 1000)
  fund.set_margin("homes", margin)
  fund
}

pub fn three_claims() -> Fund {
  var fund = homes_fund(3000, allowance: 1000)
  fund.assess("C1", "Ann", "homes", 1000)
  fund.assess("C2", "Ben", "homes", 3000)
  fund.estimate("C3", "Chen", "homes", 1000)
  fund
}

// Funds as older versions saved them

// `ann_and_ben` after one round.
pub const saved_before_margins: [u8] = embed "old_funds/before_margins.json"

// `three_claims` after one round.
pub const saved_before_limits: [u8] = embed "old_funds/before_limits.json"

// README.md's example after both of its rounds.
pub const saved_before_even_split: [u8] = embed "old_funds/before_even_split.json"

// "ann" has an advance of 200, and "Ann" and Ben are each assessed at 1000, under a cap of 1000.
pub const saved_with_lookalike_names: [u8] = embed "old_funds/with_lookalike_names.json"

// Ann's C1 and c1 and Ben's C2 are each assessed at 1000, under a cap of 900.
pub const saved_with_lookalike_references: [u8] = embed "old_funds/with_lookalike_references.json"

// Using the library

pub fn pay(edit fund: Fund, limit: Money? = none) -> Round {
  fund.pay_round(fund.rounds.size + 1, limit) catch e { panic("{e}") }
}

// The plan, which has to be the same if the fund is saved and loaded first.
pub fn plan_either_way(fund: Fund, limit: Money? = none) -> Round {
  loaded = Fund.from_json(fund.to_json())
  expect loaded == fund and loaded.plan_round(limit) == fund.plan_round(limit)
  fund.plan_round(limit)
}

pub fn pay_either_way(edit fund: Fund, limit: Money? = none) -> Round {
  plan = plan_either_way(fund, limit)
  expect pay(edit fund, limit) == plan
  plan
}

pub fn percents(round: Round) -> List<Percent> { round.percentages.map(each => each.percent) }

pub fn expected_percents(round: Round) -> List<Percent> {
  round.percentages.map(each => each.expected)
}

pub fn payments(round: Round) -> List<(Name, Money)> {
  round.payments.map((name, payment) => (name, payment.amount))
}

pub fn totals_to_date(round: Round) -> List<Money> {
  round.payments.map((_, payment) => payment.to_date)
}

// For open claims, for unreported losses, and what's unallocated.
pub fn reserves(round: Round) -> List<Money> {
  balance = round.balance
  [balance.reserved_for_open, balance.reserved_for_unreported, balance.unallocated]
}

// Using the command

pub const header = "kind,reference,household,class,amount\n"

// Makes this fund again with `new` and `record`, in a file called "fund", and then runs the scene.
pub fn with_fund(fund: Fund, scene: fn()) {
  classes = fund.classes.map(class => "--class {class.name}={class.allowance}").join(" ")
  scenarios.run(main.main, autostart: false, files: [("rows", rows_of(fund))], () => {
    expect run_command("new fund --cap {fund.cap} {classes}") == CommandResult {}
    expect run_command("record fund rows") == CommandResult {}
    expect saved_fund() == fund
    scene()
  })
}

fn rows_of(fund: Fund) -> Text {
  var rows = "{header}"
  for reference, advance in fund.advances {
    rows.add("advance,{reference},{advance.household},,{advance.amount}\n")
  }

  for name, household in fund.households {
    for reference, loss in household.losses {
      kind = if loss.status is :open { "estimate" } else { "assessment" }
      rows.add("{kind},{reference},{name},{fund.classes[loss.rank].name},{loss.amount}\n")
    }
  }

  rows
}

pub fn saved_fund(file: Str = "fund") -> Fund { Fund.from_json(read_file(file) else "") }

// Runs a command that mustn't change the fund.
pub fn run_without_change(command: Str, input: [u8] = []) -> CommandResult {
  before = read_file("fund")
  result = run_command(command, input: input)
  expect read_file("fund") == before
  result
}

pub fn printed(title: Str, body: Str) -> CommandResult {
  CommandResult { stdout: "{title}\n\n{body}\n" }
}

pub fn refused(message: Str) -> CommandResult {
  CommandResult { exit_code: 1, stderr: "quakefund: {message}\n" }
}

pub fn expect_recorded(input: Str) {
  expect run_command("record fund -", input: input) == CommandResult {}
}

pub fn expect_refused(input: Str, message: Str) {
  expect run_without_change("record fund -", input) == refused(message)
}

pub fn expect_bad_command_line(command: Str) {
  result = run_without_change(command)
  expect result.exit_code == 2 and result.stdout == ""
}

// The percentages and then the payments that `plan` prints, as in "homes 50%, Ann 500.00".
pub fn planned() -> Text {
  plan = run_command("plan fund")
  expect plan.exit_code == 0
  var rows = List<Text>()
  for section in plan.stdout.split_text("\n\n").list()[1..3] {
    for line in section.lines()[1..] { rows.push(line.words().list()[..2].join(" ")) }
  }

  rows.join(", ")
}

pub fn warnings_of(command: Str) -> List<Text> {
  report = run_command(command)
  expect report.exit_code == 0
  report.stdout.lines().filter(line => line.starts_with("Warning")).map(line => "{line}")
}

// The part of a round's JSON with this name, without its spaces.
pub fn json_part(command: Str, name: Str) -> Text {
  json.parse(run_command("{command} --json").stdout)
    .at("round")
    .at(name)
    .json()
    .words()
    .list()
    .join("")
}
