// Refusing a name or a reference that looks like a known one.

import server/scenarios { write_file }
import ../amounts { Name }
import ../fund { Fund }
import ./helpers {
  expect_recorded, expect_refused, header, homes_fund, payments, plan_either_way, planned,
  saved_fund, saved_with_lookalike_names, saved_with_lookalike_references, two_class_fund,
  with_fund,
}

fn looks_like(line: Int, household: Str) -> Text {
  "line {line}: a new household's name can't look like \"{household}\", which the fund already has"
}

fn reference_looks_like(kind: Str, reference: Str) -> Text {
  "line 2: a new {kind}'s reference can't look like \"{reference}\", which the fund already has"
}

test "a name that looks like a known household's is refused, and changes nothing" {
  name: Name = each("ann lee", "Ann  Lee", "Ann\u{a0}Lee", "Ann Lee\u{200b}", "ANN LEE \u{200b}")
  var fund = two_class_fund(1000)
  match each(0..3) {
    0 => fund.advance("a1", "Ann Lee", 10)
    1 => fund.estimate("c1", "Ann Lee", "homes", 10)
    else => fund.assess("c1", "Ann Lee", "homes", 10)
  }

  before = fund
  expect fund.estimate("c2", name, "homes", 10) fails :lookalike("Ann Lee")
  expect fund.assess("c2", name, "homes", 10) fails :lookalike("Ann Lee")
  expect fund.advance("a2", name, 10) fails :lookalike("Ann Lee")
  expect fund == before
}

test "an entry that's refused doesn't take its spelling" {
  var fund = homes_fund(100)
  fund.assess("c1", "bob", "homes", 10)
  expect fund.advance("a1", "ann", 101) fails :not_enough_left(_)
  expect fund.assess("c1", "ann", "homes", 10) fails :other_claimant(_, _)
  expect fund.estimate("c2", "ann", "boats", 10) fails :unknown_class(_)
  fund.advance("a1", "Ann", 10)
  expect fund.households.keys() == ["bob", "Ann"]
}

test "a reference that looks like a known claim's is refused, and changes nothing" {
  reference: Name = each("c1", "C1\u{200b}")
  household: Name = each("Ann", "Ben", "Chen")
  var fund = homes_fund(900)
  if each(false, true) { fund.estimate("C1", "Ann", "homes", 1000) }
  fund.assess("C1", "Ann", "homes", 1000)
  fund.assess("C2", "Ben", "homes", 1000)

  before = fund
  expect fund.estimate(reference, household, "homes", 1000) fails :lookalike_claim("C1")
  expect fund.assess(reference, household, "homes", 1000) fails :lookalike_claim("C1")
  expect fund == before
  expect payments(plan_either_way(fund)) == [("Ann", 450), ("Ben", 450)]

  fund.assess("C-1", household, "homes", 1000)
  fund.advance("c1", household, 10)
  advanced = fund
  expect fund.advance("C1", household, each(10, 900)) fails :lookalike_advance("c1")
  expect fund == advanced
}

test "an entry that's refused doesn't take its reference's spelling" {
  var fund = homes_fund(100)
  fund.advance("a0", "Ann", 10)
  expect fund.advance("a1", "Ann", 91) fails :not_enough_left(_)
  expect fund.advance("a1", "ann", 10) fails :lookalike(_)
  expect fund.assess("c1", "ann", "homes", 10) fails :lookalike(_)
  expect fund.estimate("c1", "Ann", "boats", 10) fails :unknown_class(_)
  fund.advance("A1", "Ann", 10)
  fund.assess("C1", "Ann", "homes", 10)
}

test "a saved fund keeps advances with lookalike references apart, and takes no more" {
  var saved = homes_fund(100)
  saved.advance("A1", "Ann", 10)
  saved.advance("A2", "Ben", 20)
  var fund = Fund.from_json(saved.to_json().replace("A2", "a1"))
  fund.advance("A1", "Ann", 10)
  fund.advance("a1", "Ben", 20)
  expect fund.advance("a1\u{200b}", "Ben", 20) fails :lookalike_advance("A1")
  expect fund.paid == 30 and Fund.from_json(fund.to_json()) == fund
}

test "a saved fund loads with a lookalike that only its advances name" {
  var fund = homes_fund(100)
  fund.assess("c1", "Ann", "homes", 100)
  fund.advance("a1", "Ann", 10)
  loaded = Fund.from_json(fund.to_json().replace(`"household":"Ann"`, `"household":"ann"`))
  expect loaded.households.map((name, household) => (name, household.paid))
    == [("Ann", 0), ("ann", 10)]
}

test "an advance isn't paid again because an accent was typed another way" with scenarios {
  (spelling, other) = each(("Ta\u{304}ne", "T\u{101}ne"), ("T\u{101}ne", "Ta\u{304}ne"))
  start = "{header}advance,A1,{spelling},,200\n"
  ben = "assessment,C2,Ben,homes,1000\n"
  with_fund(two_class_fund(1000), () => {
    expect_refused("{start}assessment,C1,{other},homes,1000\n{ben}", looks_like(3, spelling))
    expect_recorded("{start}assessment,C1,{spelling},homes,1000\n{ben}")
    expect planned() == "homes 50%, contents 0%, {spelling} 300.00, Ben 500.00"
  })
}

test "no kind of row adds a household whose name looks like another's" with scenarios {
  name = each("ann lee", "Ann  Lee", "Ann\u{a0}Lee", "Ann Lee\u{200b}", "ANN LEE \u{200b}")
  with_fund(two_class_fund(1000), () => {
    expect_recorded("{header}advance,A1,Ann Lee,,10\n")
    expect_refused("{header}estimate,C1,{name},homes,10\n", looks_like(2, "Ann Lee"))
    expect_refused("{header}assessment,C1,{name},homes,10\n", looks_like(2, "Ann Lee"))
    expect_refused("{header}advance,A2,{name},,10\n", looks_like(2, "Ann Lee"))
  })
}

test "names that differ by a letter, an accent or a missing space are separate" with scenarios {
  (kind, class) = each(("estimate", "homes"), ("assessment", "homes"), ("advance", ""))
  with_fund(two_class_fund(1000), () => {
    expect_recorded("{header}advance,A1,Ann Lee,,10\n")
    for at, name in ["Anne Lee", "AnnLee", "Änn Lee"] {
      expect_recorded("{header}{kind},R{at},{name},{class},10\n")
    }

    expect saved_fund().households.keys() == ["Ann Lee", "Anne Lee", "AnnLee", "Änn Lee"]
  })
}

test "a claim isn't paid twice because its reference was typed another way" with scenarios {
  row =
    "{each("estimate", "assessment")},{each("c1", "C1\u{200b}")},{each("Ann", "Ben")},homes,1000"
  with_fund(homes_fund(900), () => {
    expect_recorded("{header}assessment,C1,Ann,homes,1000\nassessment,C2,Ben,homes,1000\n")
    expect_refused("{header}{row}\n", reference_looks_like("claim", "C1"))
    expect planned() == "homes 45%, Ann 450.00, Ben 450.00"
    expect_recorded("{header}assessment,C-1,Ann,homes,1000\n")
  })
}

test "an advance's reference may look like a claim's, but not like another advance's"
    with scenarios {
  with_fund(homes_fund(900), () => {
    expect_recorded("{header}assessment,C1,Ann,homes,1000\nadvance,c1,Ann,,10\n")
    expect_refused("{header}advance,C1,Ann,,10\n", reference_looks_like("advance", "c1"))
  })
}

test "a row with several faults is refused for its household's name last" with scenarios {
  (row, message) = each(
    ("assessment,c1,ann,boats,1", "line 2: the fund has no class boats"),
    ("assessment,c1,ann,homes,1", reference_looks_like("claim", "C1")),
    ("assessment,C1,ann,homes,1", "line 2: claim C1 belongs to household Ann"),
    ("advance,a1,ann,,91", reference_looks_like("advance", "A1")),
    ("advance,A2,ann,,91", "line 2: the fund has only 90.00 left"),
    ("advance,A2,ann,,90", looks_like(2, "Ann")),
  )
  with_fund(homes_fund(100), () => {
    expect_recorded("{header}assessment,C1,Ann,homes,100\nadvance,A1,Ann,,10\n")
    expect_refused("{header}{row}\n", message)
  })
}

test "a fund that was saved with lookalikes keeps them apart, and takes no more" with scenarios {
  with_fund(two_class_fund(1000), () => {
    write_file("fund", saved_with_lookalike_names)
    expect planned() == "homes 40%, contents 0%, Ann 400.00, Ben 400.00"
    expect_recorded("{header}advance,A2,ann,,10\n")
    expect_recorded("{header}advance,A3,Ann,,10\n")
    expect planned() == "homes 39.5%, contents 0%, Ann 385.00, Ben 395.00"
    expect_refused("{header}advance,A4,ANN,,10\n", looks_like(2, "ann"))
  })
}

test "a fund that was saved with lookalike references takes each exact spelling" with scenarios {
  with_fund(homes_fund(900), () => {
    write_file("fund", saved_with_lookalike_references)
    expect planned() == "homes 30%, Ann 600.00, Ben 300.00"
    expect_recorded("{header}assessment,c1,Ann,homes,0\nassessment,C1,Ann,homes,1000\n")
    expect planned() == "homes 45%, Ann 450.00, Ben 450.00"
    expect_refused("{header}estimate,c1\u{200b},Ann,homes,1\n", reference_looks_like("claim", "C1"))
  })
}
