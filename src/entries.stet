// Reads what the administrator supplies, as rows of CSV, into a fund.

import csv
import ./amounts { Money, Name }
import ./fund { Fund }
import ./refusals { Refusal }

// Each kind of row, and the cells that it fills in beside its amount.
table Kind   | cells: Str {
  estimate   | "a reference, a household and a class"
  assessment | "a reference, a household and a class"
  advance    | "a reference and a household, and no class"
  allowance  | "a class, and no reference or household"
  cap        | "no reference, household or class"
}

data Entry { kind: Kind, reference: Name?, household: Name?, class: Name?, amount: Money }

Entry is csv.Csv

pub data BadEntry { line: Int, reason: Text }

pub BadEntry is Shown {
  fn text(self) -> Text { "line {@line}: {@reason}" }
}

// Records the rows in order. If one is bad, those before it stay recorded, so don't save the fund.
pub fn record_all(edit fund: Fund, text: Str) fails BadEntry | csv.ParseError | csv.RecordError {
  var rows = csv.named_reader(text, ',')
  rows.rename_columns(name => name.trim())

  // Without this, a lone row would be taken for the header, and silently dropped.
  columns = csv.column_names<Entry>()
  if not columns.all(column => rows.names.has(column)) {
    fail BadEntry { line: 1, reason: "the header needs the columns {columns.join(",")}" }
  }

  while rows.next() {
    if has_split_amount(rows) {
      fail BadEntry {
        line: rows.line,
        reason: "a column with no name has a value, perhaps from a comma in an amount",
      }
    }

    entry = rows.decode<Entry>(csv.RecordOptions { trim_cells: true })
    record(edit fund, entry) catch e {
      fail BadEntry {
        line: rows.line,
        reason: match e {
          Refusal(refusal) => refusal.text()
          Kind(kind) => "the kind {kind} takes {kind.cells}"
        },
      }
    }
  }
}

// If the header has a spare column after the amount, a row with 1,500 has the right number of
// cells, and would be read as 1.
fn has_split_amount(rows: csv.Reader) -> Bool {
  next = (rows.names.find("amount") else panic("the header was checked")) + 1
  next < rows.names.size and rows.names[next].is_empty() and not rows.row[next].is_blank()
}

fn record(edit fund: Fund, entry: Entry) fails Refusal | Kind {
  match (entry.kind, entry.reference, entry.household, entry.class) {
    (:estimate, some(reference), some(household), some(class)) =>
      fund.estimate(reference, household, class, entry.amount)
    (:assessment, some(reference), some(household), some(class)) =>
      fund.assess(reference, household, class, entry.amount)
    (:advance, some(reference), some(household), none) =>
      fund.advance(reference, household, entry.amount)
    (:allowance, none, none, some(class)) => fund.set_allowance(class, entry.amount)
    (:cap, none, none, none) => fund.set_cap(entry.amount)
    else => fail entry.kind
  }
}
