// Recording a CSV file. entries.tests tries generated files on the reader itself.

import server/scenarios { write_file }
import ../fund { Fund }
import ../reserving { Class }
import ./helpers {
  aroha_and_ben, expect_recorded, expect_refused, header, homes_fund, march, planned, refused,
  run_without_change, saved_fund, two_class_fund, with_fund,
}

test "each kind of row reaches the fund" with scenarios {
  var expected = Fund.new(1030, [Class { name: "homes", allowance: 0 }])
  expected.advance("A-1", "Aroha", 100)
  expected.advance("A-2", "Dev", 30)
  expected.assess("C-1", "Aroha", "homes", 1000)
  expected.estimate("C-2", "Ben", "homes", 500)
  expected.assess("C-2", "Ben", "homes", 1500)
  expected.assess("C-3", "Chen", "homes", 1500)
  expected.estimate("C-4", "Chen", "homes", 0.5)
  with_fund(aroha_and_ben(), () => {
    expect_recorded(march)
    expect_recorded("{header}estimate, C-4, Chen , homes, 0.5\r\n")
    expect saved_fund() == expected
  })
}

test "one bad row keeps the whole file out" with scenarios {
  (row, message) = each(
    ("advance,A-9,Ben,,890.01", "line 3: the fund has only 890.00 left"),
    (
      "advance,A-9,Ben,homes,1",
      "line 3: the kind advance takes a reference and a household, and no class",
    ),
    ("assessment,C-2,Benn,homes,1", "line 3: claim C-2 belongs to household Ben"),
    (
      "estimate,C-1,Aroha,homes,1",
      "line 3: claim C-1 is assessed, and can't go back to an estimate",
    ),
    ("assessment,C-9,Ben,boats,1", "line 3: the fund has no class boats"),
    ("advance,A-1,Ben,,100", "line 3: advance A-1 was recorded with another household or amount"),
    ("cap,,,,109.99", "line 3: the cap can't be less than the 110.00 that has been paid"),
    ("assessment,C-9,Ben,homes,-1", "amount: must be at least 0, on line 3"),
    (
      "assessment,C-9,Ben,homes,1.005",
      "amount: must be a number with at most 2 decimal places, on line 3",
    ),
    (
      "assessment,C-9,Ben,homes,",
      "amount: is empty, but must be a number with at most 2 decimal places, on line 3",
    ),
    (
      "assessment,C-9,Ben,homes,1,000",
      "a row has a different number of cells than the header, on line 3",
    ),
    (
      "refund,C-9,Ben,homes,1",
      "kind: must be one of the allowed values (estimate, assessment, advance, allowance, margin, cap), on line 3",
    ),
  )
  with_fund(aroha_and_ben(), () => expect_refused("{header}advance,A-8,Ben,,10\n{row}\n", message))
}

test "a file with several faults is refused for the first" with scenarios {
  good = "assessment,C1,Ann,homes,1\n"
  (rows, message) = each(
    ("assessment,C2,Ben,boats,1\n{good}", "line 3: the fund has no class boats"),
    (
      "assessment,C1,Ann,boats,1.500\n",
      "line 3: an amount can't have more than two digits after its point",
    ),
    ("assessment,C1,Ann,boats,1.50\n", "line 3: assessment C1 is also on line 2"),
  )
  with_fund(homes_fund(1000), () => expect_refused("{header}{good}{rows}", message))
}

test "a file in which two rows have the same kind and reference is refused" with scenarios {
  (kind, reference, class, first, second) = each(
    ("assessment", "C1", "homes", 900, 100),
    ("assessment", "C1", "homes", 900, 900),
    ("estimate", "C1", "homes", 900, 100),
    ("advance", "A1", "", 10, 10),
    ("advance", "A1", "", 10, 20),
  )
  row = "{kind},{reference},Ann,{class}"
  with_fund(
    homes_fund(1000),
    () => expect_refused(
      "{header}{row},{first}\nassessment,C2,Ben,homes,500\n{row},{second}\n",
      "line 4: {kind} {reference} is also on line 2",
    ),
  )
}

test "one file may estimate and then assess a claim, and a later one may revise it" with scenarios {
  input = """
    kind,reference,household,class,amount
    estimate,C1,Ann,homes,900
    assessment,C2,Ben,homes,500
    assessment,C1,Ann,homes,100
    """
  with_fund(homes_fund(1000), () => {
    expect_recorded(input)
    expect planned() == "homes 100%, Ann 100.00, Ben 500.00"
    expect_recorded("{header}assessment,C1,Ann,homes,200\n")
    expect planned() == "homes 100%, Ann 200.00, Ben 500.00"
  })
}

test "a file's last allowance, margin and cap win" with scenarios {
  with_fund(homes_fund(1000), () => {
    rows =
      [9, 5].map(amount => "allowance,,,homes,{amount}\nmargin,,,homes,{amount}\ncap,,,,{amount}\n")
    expect_recorded("{header}{rows.join("")}")
    expect saved_fund() == Fund.new(5, [Class { name: "homes", allowance: 5, margin: 5 }])
  })
}

test "a file with no header is refused" with scenarios {
  input = each("", "advance,A-8,Ben,,10\n")
  message = "line 1: the header needs the columns kind,reference,household,class,amount"
  with_fund(aroha_and_ben(), () => expect_refused(input, message))
}

test "a header with a column of notes is refused" with scenarios {
  rows = each(
    "assessment,C1,Ann,homes,1,500\n",
    "assessment,C1,Ann,homes,1000,\"\nassessment,C2,Ben,homes,1000,\"\n",
    "",
  )
  with_fund(
    two_class_fund(1000),
    () => expect_refused(
      "kind,reference,household,class,amount,note\n{rows}",
      `line 1: the column "note" isn't one of kind,reference,household,class,amount`,
    ),
  )
}

test "columns may come in any order, and those with no name have to be empty" with scenarios {
  with_fund(two_class_fund(1000), () => {
    expect_refused(
      ",{header}7,assessment,C1,Ann,homes,1500\n",
      "line 2: a column with no name has a value, perhaps from a comma in an amount",
    )
    expect_recorded("amount,class,household,reference,kind,,\n1500,homes,Ann,C1,assessment,,\n")
    expect planned() == "homes 66.666666%, contents 0%, Ann 999.99"
  })
}

test "an amount that's split at a comma is refused, though the header has room for it"
    with scenarios {
  input = "kind,reference,household,class,amount,\nassessment,C-2,Ben,homes,1,500\n"
  message = "line 2: a column with no name has a value, perhaps from a comma in an amount"
  with_fund(aroha_and_ben(), () => expect_refused(input, message))
}

test "a file that isn't UTF-8 is refused" with scenarios {
  with_fund(homes_fund(1000), () => {
    write_file("latin", concat([
      "{header}assessment,C1,Ann,homes,1\nassessment,C2,Ren",
      [0xe9],
      ",homes,1\n",
    ]))
    expect run_without_change("record fund latin") == refused("latin: not UTF-8")
  })
}

test "a name can't have a mark that changes the direction of text" with scenarios {
  with_fund(
    homes_fund(1000),
    () => expect_refused(
      "{header}assessment,C1,A\u{202e}nn,homes,1\n",
      "household: must not be empty, have a space at either end, or have a control character, on line 2",
    ),
  )
}
