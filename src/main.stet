// The quakefund command, which keeps a fund in a file.

import cli
import io
import system
import ./amounts { Amount, Money, Name }
import ./entries
import ./fund { Fund }
import ./reserving { Class }

// Sets safe interim payments from a capped earthquake fund.
type Command =
  | new(fund: cli.File, Terms)                       // start a fund, in a new file
  | record(fund: cli.File, entries: cli.FileOrDash)  // add a CSV file's rows: all of them, or none

data Terms {
  cap: Money,  // the most that the fund may ever pay
  // a class and its allowance for unreported losses, in order of priority
  classes: List<ClassOption>,
}

Command is cli.Cli
Terms is cli.Cli { cap as "--cap AMOUNT", classes as "--class NAME=ALLOWANCE" }

// The allowance has no default, since a forgotten one would let the first round empty the fund.
data ClassOption { class: Class }

ClassOption is Shown, FromText {
  fn text(self) -> Text { "{@class.name}={@class.allowance}" }

  fn read(text: Str) -> ClassOption? {
    (name, allowance) = text.cut_last('=')
    ClassOption {
      class: Class {
        name: try Name.of(name),
        allowance: try Money.of(try Amount.read(try allowance)),
      },
    }
  }
}

data Unreadable { file: Text, reason: Text }

Unreadable is Shown {
  fn text(self) -> Text { "{@file}: {@reason}" }
}

fn load(file: cli.File, saved: [u8]) -> Fund {
  Fund.from_json(saved) catch e {
    fail Unreadable { file: file.text(), reason: "not a sound fund: {e}" }
  }
}

// Other runs wait meanwhile, and the file is left as it was if `change` fails.
fn update<E>(file: cli.File, change: pure fn(edit Fund) fails E) {
  io.update(file.path(), saved => {
    var fund = load(file, saved else fail io.error(file.path(), :missing))
    change(edit fund)
    fund.to_json().into_bytes()
  })
}

fn run(command: Command) {
  match command {
    :new(file, terms) =>
      io.save_new(file.path(), Fund.new(terms.cap, terms.classes.map(each => each.class)).to_json())
    :record(file, source) => {
      text = io.reader_or_stdin(source.path()).read_all().into_text()
        else fail Unreadable { file: source.text(), reason: "not UTF-8" }
      update(file, (edit fund) => entries.record_all(edit fund, text))
    }
  }
}

fn main() -> u8 {
  command = cli.read<Command>("quakefund") catch e { return cli.report(e) }
  run(command) catch e {
    return io.report(1, "quakefund: {system.unquoted_line("{e}")}")
  }

  0
}
