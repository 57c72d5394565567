// The quakefund command, which keeps a fund in a file.

import cli
import io
import system
import ./amounts { Amount, Money, Name, has_extra_places }
import ./entries
import ./fund { Fund }
import ./report { Report }
import ./reserving { Class }

// Sets safe interim payments from a capped earthquake fund.
type Command =
  | new(fund: cli.File, Terms)  // start a fund, in a new file
  | record(fund: cli.File, entries: cli.FileOrDash)  // add a CSV file's rows: all of them, or none
  | plan(fund: cli.File, RoundOptions)  // print what the next round would pay, and change nothing
  | pay(fund: cli.File, round: Int, RoundOptions)  // record the next round as paid, and print it
  | show(fund: cli.File, round: Int, Output)  // print a round that was paid

data Terms {
  cap: MoneyOption,  // the most that the fund may ever pay (at least 0)
  // a class and its allowance for unreported losses, in order of priority
  classes: List<ClassOption>,
}

data RoundOptions {
  limit: MoneyOption?,  // the most that this round's payments may total (at least 0)
  json: Bool,           // print JSON
}

data Output {
  json: Bool,  // print JSON
}

Command is cli.Cli
Output is cli.Cli
RoundOptions is cli.Cli { limit as "--limit AMOUNT" }
Terms is cli.Cli { cap as "--cap AMOUNT", classes as "--class NAME=ALLOWANCE" }

data MoneyOption { amount: Money }

MoneyOption is Shown, FromText {
  misfit = "must be a number that's at least 0, with at most two digits after its point"

  fn text(self) -> Text { @amount.text() }

  fn read(text: Str) -> MoneyOption? {
    if has_extra_places(text) { return none }
    MoneyOption { amount: try Money.of(try Amount.read(text)) }
  }
}

// The allowance has no default, since a forgotten one would let the first round empty the fund.
data ClassOption { class: Class }

ClassOption is Shown, FromText {
  fn text(self) -> Text { "{@class.name}={@class.allowance}" }

  fn read(text: Str) -> ClassOption? {
    (name, allowance) = text.cut_last('=')
    ClassOption {
      class: Class {
        name: try Name.of(name),
        allowance: (try MoneyOption.read(try allowance)).amount,
      },
    }
  }
}

type Failure =
  | unreadable(file: Text, reason: Text)
  | not_paid(round: Int)
  | lost_report(round: Int, reason: Text)

Failure is Shown {
  fn text(self) -> Text {
    match self {
      :unreadable(file, reason) => "{file}: {reason}"
      :not_paid(round) => "round {round} hasn't been paid"
      :lost_report(round, reason) =>
        "round {round} is recorded as paid, so use `show` to print it: {reason}"
    }
  }
}

fn load(file: cli.File, saved: [u8]) -> Fund {
  Fund.from_json(saved) catch e {
    fail Failure.unreadable(file.text(), "not a sound fund: {e}")
  }
}

// Returns the fund as it was saved. Other runs wait meanwhile, and the file is left as it was if
// `change` fails.
fn update<E>(file: cli.File, change: pure fn(edit Fund) fails E) -> Fund {
  var changed: Fund? = none
  io.update(file.path(), saved => {
    var fund = load(file, saved else fail io.error(file.path(), :missing))
    change(edit fund)
    contents = fund.to_json().into_bytes()
    changed = fund
    contents
  })

  changed else panic("an update that succeeds has run its closure")
}

fn print(report: Report, as_json: Bool) {
  io.write_stdout(if as_json { report.to_json() } else { report.to_text() })
}

fn record(file: cli.File, source: cli.FileOrDash) {
  text = io.reader_or_stdin(source.path()).read_all().into_text()
    else fail Failure.unreadable(source.text(), "not UTF-8")
  _ = update(file, (edit fund) => entries.record_all(edit fund, text))
}

// The round is saved before it's printed, so nobody is sent money that the fund has forgotten.
fn pay(file: cli.File, number: Int, options: RoundOptions) {
  claim before print(_, _) { io.update returned _ }

  fund = update(file, (edit fund) => { _ = fund.pay_round(number, options.limit?.amount) })
  print(paid_round(fund, number), options.json) catch io.Error(e) {
    fail Failure.lost_report(number, "{e}")
  }
}

fn paid_round(fund: Fund, number: Int) -> Report {
  round = fund.rounds.first_where(each => each.number == number) else fail Failure.not_paid(number)
  Report { is_paid: true, round }
}

fn run(command: Command) {
  match command {
    :new(file, terms) => {
      fund = Fund.new(terms.cap.amount, terms.classes.map(each => each.class))
      io.save_new(file.path(), fund.to_json())
    }
    :record(file, source) => record(file, source)
    :plan(file, options) => {
      fund = load(file, io.read(file.path()))
      print(Report { is_paid: false, round: fund.plan_round(options.limit?.amount) }, options.json)
    }
    :pay(file, number, options) => pay(file, number, options)
    :show(file, number, output) =>
      print(paid_round(load(file, io.read(file.path())), number), output.json)
  }
}

// This is pub so that the tests in tests/ can run it.
pub fn main() -> u8 {
  command = cli.read<Command>("quakefund") catch e { return cli.report(e) }
  run(command) catch e {
    return io.report(1, "quakefund: {system.unquoted_line("{e}")}")
  }

  0
}
