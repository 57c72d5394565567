// Reads what the administrator supplies, as rows of CSV, into a fund.

import csv
import unicode
import ./amounts { Margin, Money, Name, has_extra_places }
import ./fund { Fund }
import ./refusals { Refusal }

// Each kind of row, and the cells that it fills in beside its amount.
table Kind   | cells: Str {
  estimate   | "a reference, a household and a class"
  assessment | "a reference, a household and a class"
  advance    | "a reference and a household, and no class"
  allowance  | "a class, and no reference or household"
  margin     | "a class, and no reference or household"
  cap        | "no reference, household or class"
}

data Entry { kind: Kind, reference: Name?, household: Name?, class: Name?, amount: Money }

Entry is csv.Csv

pub data BadEntry { line: Int, reason: Text }

pub BadEntry is Shown {
  fn text(self) -> Text { "line {@line}: {@reason}" }
}

// What can be wrong with a row that CSV itself accepts.
type RowFault =
  | nameless_value
  | extra_places
  | repeated(kind: Kind, reference: Name, earlier_line: Size)
  | wrong_cells(kind: Kind)
  | bad_margin

RowFault is Shown {
  fn text(self) -> Text {
    match self {
      :nameless_value => "a column with no name has a value, perhaps from a comma in an amount"
      :extra_places => "an amount can't have more than two digits after its point"
      :repeated(kind, reference, line) => "{kind} {reference} is also on line {line}"
      :wrong_cells(kind) => "the kind {kind} takes {kind.cells}"
      :bad_margin => "a margin is a whole percentage from 0 to 1000, such as 25 for 25%"
    }
  }
}

// The line that each kind and reference has been seen on.
type Lines = Map<(Kind, Name), Size>

// Records the rows in order. If one is bad, those before it stay recorded, so don't save the fund.
pub fn record_all(edit fund: Fund, text: Str) fails BadEntry | csv.ParseError | csv.RecordError {
  var rows = csv.named_reader(text, ',')
  rows.rename_columns(name => name.trim())
  check_header(rows.names)

  var lines = Lines()
  while rows.next() {
    record(edit fund, read_entry(rows, edit lines)) catch e {
      match e {
        RowFault(fault) => fail BadEntry { line: rows.line, reason: fault.text() }
        Refusal(refusal) => fail BadEntry { line: rows.line, reason: refusal.text() }
        csv.RecordError(error) => fail error  // This gives its own line.
      }
    }
  }
}

// Reads the current row. The order of the checks decides which fault it's refused for.
fn read_entry(rows: csv.Reader, edit lines: Lines) -> Entry fails RowFault | csv.RecordError {
  if has_nameless_value(rows) { fail RowFault.nameless_value }
  entry = rows.decode<Entry>(csv.RecordOptions { trim_cells: true })
  amount = rows.get("amount") else panic("the header has been checked")
  if has_extra_places(amount) { fail RowFault.extra_places }

  // The fund would take the second row for a revision or a retry, and count only one of them.
  if entry.reference is some(reference)
      and lines.put((entry.kind, reference), rows.line) is some(earlier) {
    fail RowFault.repeated(entry.kind, reference, earlier)
  }

  entry
}

fn check_header(names: [Text]) fails BadEntry {
  // Without this, a lone row would be taken for the header, and silently dropped.
  columns = csv.column_names<Entry>()
  if not columns.all(column => names.has(column)) {
    fail BadEntry { line: 1, reason: "the header needs the columns {columns.join(",")}" }
  }

  // A column that isn't read could hide the 500 of 1,500, or whole rows between two stray quotes.
  if names.first_where(name => not name.is_empty() and not columns.has(name)) is some(extra) {
    fail BadEntry { line: 1, reason: "the column \"{extra}\" isn't one of {columns.join(",")}" }
  }
}

// A spreadsheet may save spare columns, which hide nothing so long as they have only spaces.
fn has_nameless_value(rows: csv.Reader) -> Bool {
  for at, name in rows.names {
    if name.is_empty() and not is_spaces(rows.row[at]) { return true }
  }

  false
}

fn is_spaces(cell: Str) -> Bool {
  cell.chars.all(c => c == '\t' or unicode.category(c) is :space_separator)
}

fn record(edit fund: Fund, entry: Entry) fails Refusal | RowFault {
  match (entry.kind, entry.reference, entry.household, entry.class) {
    (:estimate, some(reference), some(household), some(class)) =>
      fund.estimate(reference, household, class, entry.amount)
    (:assessment, some(reference), some(household), some(class)) =>
      fund.assess(reference, household, class, entry.amount)
    (:advance, some(reference), some(household), none) =>
      fund.advance(reference, household, entry.amount)
    (:allowance, none, none, some(class)) => fund.set_allowance(class, entry.amount)
    (:margin, none, none, some(class)) => fund.set_margin(class, to_margin(entry.amount))
    (:cap, none, none, none) => fund.set_cap(entry.amount)
    else => fail RowFault.wrong_cells(entry.kind)
  }
}

// A fraction isn't rounded, since 0.25 is probably a slip for 25.
fn to_margin(amount: Money) -> Margin fails RowFault {
  claim succeeds == (amount.units % 100 == 0 and amount <= 1000)
  claim if succeeds { result * 100 == amount.units }

  if amount.units % 100 != 0 { fail :bad_margin }
  Margin.of(amount.units / 100) else fail :bad_margin
}
