// The saved fund: what loading refuses, and what other commands or a crash do to the file.

import server/scenarios {
  check_all_or_nothing, check_concurrent, read_file, run_command, write_file,
}
import ../fund { Fund }
import ../refusals { Refusal }
import ./helpers {
  aroha_and_ben, homes_fund, march, pay, payments, refused, run_without_change, with_fund,
}

fn saved_example() -> Text {
  var fund = homes_fund(100, allowance: 50)
  fund.assess("c1", "ann", "homes", 150)
  fund.advance("a1", "ann", 10)
  _ = fund.pay_round(1)
  fund.to_json()
}

table Concurrent | arguments: Str {
  record         | "record fund march"
  plan           | "plan fund"
  pay            | "pay fund 1"
  pay_part       | "pay fund 1 --limit 100"
}

test "a saved fund whose rounds don't add up is refused" {
  (from, to) = each(
    (`"cap":100.00`, `"cap":74.99`),
    (`"number":1`, `"number":2`),
    (`"amount":65.00`, `"amount":66.00`),
    (`"a1":{"household":"ann"`, `"a1":{"household":"bob"`),
    (`"payments":{"ann"`, `"payments":{"bob"`),
    (`"class":"homes","percent"`, `"class":"boats","percent"`),
  )
  expect Fund.from_json(saved_example().replace(from, to)) fails Refusal.damaged_round(1)
}

test "a saved fund that has lost an advance which a round counted is refused" {
  var fund = homes_fund(1000)
  fund.advance("a1", "bob", 400)
  fund.assess("c1", "ann", "homes", 2000)
  expect payments(pay(edit fund)) == [("ann", 600)]

  damaged = fund.to_json().replace(`"a1":{"household":"bob","amount":400.00}`, "")
  expect Fund.from_json(damaged) fails Refusal.damaged_round(1)
}

test "a saved fund in which two households have the same claim is refused" {
  copied = `"claims":{"bob":{"c1":{"class":"homes","status":"assessed","amount":150.00}},`
  expect Fund.from_json(saved_example().replace(`"claims":{`, copied)) fails Refusal.other_claimant(
    "c1",
    "bob",
  )
}

// Each of these would move the blame for an excess between the rounds and the advances.
test "a saved fund is refused if a household's totals to date don't follow its payments" {
  var fund = homes_fund(100, allowance: 50)
  fund.assess("c1", "ann", "homes", 150)
  fund.advance("a1", "ann", 10)
  fund.advance("a2", "bob", 0.01)
  fund.set_cap(100.01)
  _ = pay(edit fund)
  fund.set_allowance("homes", 0)
  fund.set_cap(120.01)
  _ = pay(edit fund)

  (from, to, number) = each(
    (`"to_date":75.00`, `"to_date":64.99`, 1),
    (`"to_date":75.00`, `"to_date":75.01`, 1),
    (`"to_date":120.00`, `"to_date":119.99`, 2),
    (`"to_date":120.00}`, `"to_date":120.00},"bob":{"amount":0.00,"to_date":0.01}`, 2),
  )
  expect Fund.from_json(fund.to_json()) == fund
  expect Fund.from_json(fund.to_json().replace(from, to)) fails Refusal.damaged_round(at)
    and at == number
}

test "a damaged file is refused, or gives a fund that can plan a round" (position: u16, byte: u8?) {
  var text = saved_example().into_bytes()
  at = Int(position) % text.size
  if byte is some(new) { text[at] = new } else { text.truncate(at) }
  fund = Fund.from_json(text) catch _ { return }
  expect fund.plan_round().balance.paid_now <= fund.left()
}

test "a fund is never overwritten, made by accident or read from something else" with scenarios {
  with_fund(aroha_and_ben(), () => {
    write_file("march", march)
    expect run_without_change("new fund --cap 5 --class homes=0")
      == refused(`"fund": it already exists`)
    expect run_command("record other march") == refused(`"other": no such file or folder`)
    expect run_command("record march fund")
      == refused("march: not a sound fund: must be JSON, but has a syntax error at byte 0")
    expect read_file("other") is none
  })
}

test "two commands at once act as if one ran after the other" with scenarios {
  first = each(Concurrent.all)
  second = each(Concurrent.all)
  with_fund(aroha_and_ben(), () => {
    write_file("march", march)
    check_concurrent(first.arguments, second.arguments)
  })
}

test "whatever fails, the fund is the old one or the new one" with scenarios {
  command = each("record fund march", "pay fund 1", "pay fund 1 --limit 100")
  with_fund(aroha_and_ben(), () => {
    write_file("march", march)
    check_all_or_nothing(command, reads: ["plan fund", "show fund 1"])
  })
}
