import ./fund { Advance }
import ./reserving { Class }

type Dollars = Int where 0 <= it <= 9_999_999
type Place = Int where 0 <= it <= 4
type Spare = Int where 0 <= it <= 2

fn new_fund() -> Fund {
  Fund.new(10_000_000, [Class { name: "homes", allowance: 0 }])
}

// The other cells in their usual order, with this one put among them and some empty ones after it.
fn line_with(others: [Text], cell: Str, place: Place, spare: Spare) -> Text {
  var cells = copy others
  cells.insert(place, "{cell}{",".repeat(spare)}")
  "{cells.join(",")}\n"
}

test "a row's amount is recorded whole or not at all, whatever spare columns there are" (
  dollars: Dollars,
  place: Place,
  spare_in_header: Spare,
  spare_in_row: Spare,
) {
  typed = each("{dollars}", dollars.with_commas())
  text = line_with(["kind", "reference", "household", "class"], "amount", place, spare_in_header)
    + line_with(["advance", "A-1", "Aroha", ""], typed, place, spare_in_row)

  var fund = new_fund()
  record_all(edit fund, text) catch _ {
    expect typed.has(',') or spare_in_row != spare_in_header
    expect fund.paid == 0
    return
  }

  expect fund.paid.units == dollars * 100
}

test "other columns are ignored, even one of row numbers with no name" {
  var fund = new_fund()
  record_all(edit fund, ",kind,reference,household,class,amount,note\n0,advance,A-1,Ben,,10,tarp\n")
  expect fund.paid == 10
}

test "spaces are dropped around any cell, even in the header, but refused outside quotes" {
  space = each("", " ", "\t ")
  quote = each("", `"`)
  rows: List<List<Text>> = [
    ["kind", "reference", "household", "class", "amount"],
    ["advance", "A-1", "Aroha Smith", "", "10"],
  ]
  padded_row = each(0..2)
  padded_cell = each(0..5)
  var text = ""
  for at, row in rows {
    var cells = copy row
    if at == padded_row {
      cells[padded_cell] = "{space}{quote}{row[padded_cell]}{quote}{space}"
    }

    text.add("{cells.join(",")}\n")
  }

  var fund = new_fund()
  if space != "" and quote != "" {
    expect record_all(edit fund, text) fails csv.ParseError { kind: :bare_quote, .. }
    return
  }

  record_all(edit fund, text)
  expect fund.advances == Map.of_pairs([("A-1", Advance { household: "Aroha Smith", amount: 10 })])
}

// If a quote after a space opened a cell, these two would make one note of the second row.
test "ditto marks after a space don't swallow a row" {
  text = """
    kind, reference, household, class, amount, note
    advance, A-1, Aroha, , 10, "
    advance, A-2, Ben, , 10, "
    """
  var fund = new_fund()
  expect record_all(edit fund, text) fails csv.ParseError { line: 2, kind: :bare_quote }
}
