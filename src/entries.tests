import random
import ./fund { Advance }
import ./reserving { Class }

type Dollars = Int where 0 <= it <= 9_999_999
type Place = Int where 0 <= it <= 4
type Spare = Int where 0 <= it <= 2

fn new_fund() -> Fund {
  Fund.new(10_000_000, [Class { name: "homes", allowance: 0 }])
}

// The other cells in their usual order, with this one put among them and some empty ones after it.
fn line_with(others: [Text], cell: Str, place: Place, spare: Spare) -> Text {
  var cells = copy others
  cells.insert(place, "{cell}{",".repeat(spare)}")
  "{cells.join(",")}\n"
}

test "a row's amount is recorded whole or not at all, whatever spare columns there are" (
  dollars: Dollars,
  place: Place,
  spare_in_header: Spare,
  spare_in_row: Spare,
) {
  typed = each("{dollars}", dollars.with_commas())
  text = line_with(["kind", "reference", "household", "class"], "amount", place, spare_in_header)
    + line_with(["advance", "A-1", "Aroha", ""], typed, place, spare_in_row)

  var fund = new_fund()
  record_all(edit fund, text) catch _ {
    expect typed.has(',') or spare_in_row != spare_in_header
    expect fund.paid == 0
    return
  }

  expect fund.paid.units == dollars * 100
}

type Column = kind | reference | household | class | amount | note | nameless
type Thousands = Int where 1000 <= it <= 9999

// A comma in the amount pushes out one of the row's empty cells, and a ditto mark replaces a cell.
type Slip = comma(empty_cell: u8) | ditto

data Row { dollars: Thousands, slip: Slip? }
type Rows = List<Row> where it.size <= 4

fn Row.line(self, number: Int, columns: [Column], ditto_at: Size) -> Text {
  var cells: List<Text> = columns.map(column => match column {
    :kind => "advance"
    :reference => "A{number}"
    :household => "H{number}"
    :amount => if @slip is some(:comma(_)) { @dollars.with_commas() } else { "{@dollars}" }
    :class | :note | :nameless => ""
  })

  match @slip {
    some(:comma(empty_cell)) => {
      empty = List.filled_by(cells.size, at => at).filter(at => cells[at].is_empty())
      _ = cells.remove(empty[Int(empty_cell) % empty.size])
    }
    some(:ditto) => cells[ditto_at] = `"`
    none => {}
  }

  "{cells.join(",")}\n"
}

test "a file is refused, or every row is recorded with its whole amount, whatever its columns" (
  rows: Rows,
  notes: Bool,
  nameless: Spare,
  seed: u32,
) {
  var columns: List<Column> = [:kind, :reference, :household, :class, :amount]
  if notes { columns.push(:note) }
  columns.grow_by(nameless, :nameless)
  var rng = random.new(seed)
  rng.shuffle(edit columns)
  ditto_at = rng.below(columns.size)

  var text =
    "{columns.map(column => if column is :nameless { "" } else { column.name }).join(",")}\n"
  for at, row in rows { text.add(row.line(at, columns, ditto_at)) }

  var fund = new_fund()
  record_all(edit fund, text) catch _ {
    expect notes or rows.any(row => row.slip is not none)
    return
  }

  expect fund.advances.values().map(advance => advance.amount.units)
    == rows.map(row => row.dollars * 100)
}

// There are few kinds and references, so that rows often meet.
type Recorded = estimate | assessment | advance
type Reference = roof | chimney | wall

data Item { kind: Recorded, reference: Reference, cents: u16 }

// The later row would replace the earlier one, or be taken for a retry of it.
fn Item.clashes_with(self, later: Item) -> Bool {
  @reference == later.reference
    and (@kind == later.kind or (@kind is :assessment and later.kind is :estimate))
}

fn items_in(fund: Fund) -> List<(Text, Text, Int)> {
  var items: List<(Text, Text, Int)> =
    fund.advances.map((reference, advance) => ("advance", "{reference}", advance.amount.units))
  for _, household in fund.households {
    for reference, loss in household.losses {
      items.push(
        (if loss.status is :open { "estimate" } else { "assessment" }, reference, loss.amount.units)
      )
      if loss.last_estimate is some(amount) { items.push(("estimate", reference, amount.units)) }
    }
  }

  items
}

test "every row of a file can be found in the fund, unless two clash and it's refused" (
  items: List<Item>,
) {
  var text = "kind,reference,household,class,amount\n"
  for item in items {
    class = if item.kind is :advance { "" } else { "homes" }
    text.add("{item.kind},{item.reference},Ann,{class},{Money.units(item.cents)}\n")
  }

  var fund = new_fund()
  record_all(edit fund, text) catch BadEntry(bad) {
    expect items[..bad.line - 2].any(earlier => earlier.clashes_with(items[bad.line - 2]))
    return
  }

  expect items_in(fund).sorted()
    == items.map(item => ("{item.kind}", "{item.reference}", Int(item.cents))).sorted()
}

test "the first extra column is named, wherever it is" {
  header = line_with(["kind", "reference", "household", "class"], ", Amount ", each(0..=4), 0)
  var fund = new_fund()
  expect record_all(edit fund, "{header.trim_end()},amount,note") fails BadEntry {
    line: 1,
    reason: `the column "Amount" isn't one of kind,reference,household,class,amount`,
  }
}

fn with_nameless_column(cell: Str, place: Size) -> Text {
  var header: List<Text> = ["kind", "reference", "household", "class", "amount"]
  var row: List<Text> = ["advance", "A-1", "Ben", "", "10"]
  header.insert(place, " ")
  row.insert(place, cell)
  "{header.join(",")}\n{row.join(",")}\n"
}

test "a nameless column is allowed anywhere, if it has only spaces" {
  var fund = new_fund()
  record_all(edit fund, with_nameless_column(each("", `""`, " \t ", "\u{a0}"), each(0..=5)))
  expect fund.paid == 10
}

test "a row with more than spaces in a nameless column is refused" {
  text = with_nameless_column(each("0", " tarp ", "\u{200b}", "\"\n\""), each(0..=5))
  var fund = new_fund()
  expect record_all(edit fund, text) fails BadEntry { line: 2, .. }
  expect fund.paid == 0
}

test "spaces are dropped around any cell, even in the header, but refused outside quotes" {
  space = each("", " ", "\t ")
  quote = each("", `"`)
  rows: List<List<Text>> = [
    ["kind", "reference", "household", "class", "amount"],
    ["advance", "A-1", "Aroha Smith", "", "10"],
  ]
  padded_row = each(0..2)
  padded_cell = each(0..5)
  var text = ""
  for at, row in rows {
    var cells = copy row
    if at == padded_row {
      cells[padded_cell] = "{space}{quote}{row[padded_cell]}{quote}{space}"
    }

    text.add("{cells.join(",")}\n")
  }

  var fund = new_fund()
  if space != "" and quote != "" {
    expect record_all(edit fund, text) fails csv.ParseError { kind: :bare_quote, .. }
    return
  }

  record_all(edit fund, text)
  expect fund.advances == Map.of_pairs([("A-1", Advance { household: "Aroha Smith", amount: 10 })])
}

// If a quote after a space opened a cell, these two would make one note of the second row.
test "ditto marks after a space don't swallow a row" {
  text = """
    kind, reference, household, class, amount,
    advance, A-1, Aroha, , 10, "
    advance, A-2, Ben, , 10, "
    """
  var fund = new_fund()
  expect record_all(edit fund, text) fails csv.ParseError { line: 2, kind: :bare_quote }
}
