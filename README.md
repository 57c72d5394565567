# Capped earthquake fund payments

An earthquake fund may be too small to cover all the damage, yet households need money before the
total is known. This library and its command, `quakefund`, work out what the fund's administrator
can safely pay while claims are still arriving.

Money goes out in rounds. Each round finds the highest percentage that the fund could pay on every
assessed claim, every open estimate and an allowance for losses that nobody has reported yet. That
percentage of a household's assessed damage is its **share**, and the round pays what it still
lacks. If the estimates were too low, the percentage falls, only those who are behind are paid, and
the round warns you. Money is never taken back.

## Paying a round

Build the command with `stet release -o out/quakefund`, and put out/ on your PATH. This example
starts a fund of 1000, allows 1000 for unreported damage to homes, and pays the first round.

```sh
quakefund new fund.json --cap 1000 --class homes=1000
quakefund record fund.json - <<END
kind,reference,household,class,amount
advance,A-1,Aroha,,100
assessment,C-1,Aroha,homes,1000
estimate,C-2,Ben,homes,500
END
quakefund pay fund.json 1
```
```text
Round 1

Class  Payout  Assessed claims
homes     40%                1

Household  Payment  Paid to date
Aroha       300.00        400.00

Paid before, with advances      100.00
Paid in this round              300.00
Reserved for open claims        200.00
Reserved for unreported losses  400.00
Unallocated                       0.00
```

The fund covers 40% of the 2500 of damage that it expects. Aroha has had an advance of 100, so she
gets 300.00 more, and Ben's money is reserved until he's assessed. **The command moves no money,**
so send the payments that `pay` prints.

The damage then turns out to be worse, and the second round pays only those who are behind.

```sh
quakefund record fund.json - <<END
kind,reference,household,class,amount
assessment,C-2,Ben,homes,1500
assessment,C-3,Chen,homes,1500
allowance,,,homes,0
END
quakefund pay fund.json 2
```
```text
Round 2

Class  Payout  Assessed claims
homes     20%                3

Household  Payment  Paid to date
Ben         300.00        300.00
Chen        300.00        300.00

Paid before, with advances      400.00
Paid in this round              600.00
Reserved for open claims          0.00
Reserved for unreported losses    0.00
Unallocated                       0.00

Warning: round 1 set homes at 40%, which now needs 600.00 more.
Warning: earlier rounds put Aroha 150.00 above its share.
```

The last warning compares Aroha with an **even split**, which is the highest percentage that the cap
would cover if nothing had been paid. That's 25% here, or 250.00 for her.

Run `quakefund plan fund.json` to see the next round without recording it, and
`quakefund show fund.json 1` to print a paid round again. Add `--json` to `plan`, `pay` or `show` to
get JSON. The command exits with 0 even if there are warnings, with 1 for a refusal or a failure,
and with 2 for a bad command line.

## What you can record

`record` reads a CSV file, or standard input if you give it `-`. It records every row or none.

| Kind | Cells beside the amount | What the row does |
|-|-|-|
| `estimate` | reference, household, class | It opens a claim, or revises its estimate. |
| `assessment` | reference, household, class | It assesses or reassesses a claim, and 0 rejects it. |
| `advance` | reference, household | It records an emergency advance. |
| `allowance` | class | It replaces the allowance. Lower it yourself as losses are reported. |
| `margin` | class | It replaces the safety margin, a whole percentage from 0 to 1000. |
| `cap` | none | It replaces the cap, which can't go below what has been paid. |

Write amounts with no separator between the thousands, and at most two digits after the point. Give
each claim and each advance its own reference.

**Classes are an order of priority.** If you give `new` several, a class gets nothing until those
ahead of it are covered in full, reserves included.

**A margin holds money back in case estimates are low.** With a margin of 50, a round counts the
class's open estimates and allowance as 50% larger, and later rounds pay out what isn't needed. The
report then also shows the `Expected` percentage, which is what it would set with no margins. It
warns you if assessments overrun their estimates by more than the margin.

**A limit keeps a round within the cash that has arrived.** Leave the cap as it was promised, and
give `plan` or `pay` an option such as `--limit 800`. The round sets its usual percentages, but cuts
the last class first, and within a class pays those who are furthest behind first. It shows what was
cut as `Waiting for cash`.

[NOTES.md](NOTES.md) has the finer rules, such as those on rounding.

## What can go wrong

When you record a file:
- **Recording an old file again brings back its figures.** The last row wins, so it can undo later
  changes to claims, allowances, margins and the cap, with no warning.
- A CSV file that's cut inside its last amount is recorded with the shorter amount.
- A claim's household and class are fixed. To move one, assess it at 0 and use a new reference. But
  **moving a paid claim to another household pays it again.**
- A new name or reference is refused if it differs from a known one only in case, spacing, invisible
  characters or how an accent was typed. Other slips get through, so **`C-1` and `C1` are two
  claims,** and both are paid.
- An advance under one name doesn't count toward the share of another. O'Neil and O’Neil are two
  households, and so are `007` and `7`. Use household numbers if you can, but remember that
  spreadsheets drop those zeros.
- An advance is limited only by the cap. It can put a household ahead of its class, or spend what a
  round reserved, and it can't be corrected even if it was mistyped.

When you pay:
- The percentages are only as safe as your estimates and allowances, so set a margin if they may be
  low. The warning of an overrun can't tell you that an allowance is too low.
- **A margin doesn't cover a claim that's reassessed upward.** An estimate or allowance that you
  revise upward gets its whole margin again, so the next round may still fall.
- A high estimate can hide an overpayment on another of that household's claims.
- **What's waiting for cash isn't a debt.** The next round works out the shares afresh, and has no
  limit unless you give it one.
- A limited round keeps no cash for an earlier class's reserve.
- A right-to-left name may swap a row's two amounts on a screen. JSON labels them.
- **Never edit the fund's file, and never pay from an older or a second copy,** even a hard link.
  Loading refuses some contradictions and believes the rest, so money may be paid again.
- An older `quakefund` may refuse a fund once this one has saved it.

## The library

`Fund` uses no files or clock, and the top of src/fund.stet lists its calls. This program, saved in
src/, pays the same first round. Save a fund with `to_json` before you send a round's payments.

```stet
import ./fund { Fund }
import ./reserving { Class }

fn main() {
  var fund = Fund.new(1000, [Class { name: "homes", allowance: 1000 }])
  fund.advance("A-1", "Aroha", 100)
  fund.assess("C-1", "Aroha", "homes", 1000)
  fund.estimate("C-2", "Ben", "homes", 500)

  round = fund.pay_round(1)
  for household, payment in round.payments { Console.print("{household} {payment.amount}") }
}
```

## What's proved

These rules are proved for every fund in memory, including one that was loaded from a file. The
exact claims are in src/fund.stet and src/proofs/.

- **The cap holds.** Advances and payments never add up to more than the cap. What a household has
  had is exactly its advances and payments, and no call changes or withdraws one.
- **Your records stay as you gave them.** A claim belongs to one household and one class for good.
  Recording it changes no other claim, and a refusal changes nothing. The cap, the allowances and
  the margins change only when you set them.
- **No call adds a lookalike** household, claim or advance, though loading keeps any that the file
  has. Which spellings look alike is only tested.
- **A round sets the highest percentages that the cap covers,** counting the money already paid, and
  every estimate and allowance with its margin. Once no allowance is left, it keeps an earlier
  round's percentage if the cap covers it with each household's total rounded down to the cent. Its
  reserves are right, and its balance adds up to the cap.
- **Everybody gets their share.** A round with no limit brings each household that's below its share
  exactly up to it, and pays the others nothing. No round takes one past its assessed damage.
- **Nobody is overtaken.** A household that a round pays doesn't end up ahead of another in a class
  that they share, to within a cent. Nothing is paid toward a class until all the assessed damage in
  those ahead of it is covered. Renaming or reordering the households changes nobody's payment.
- **A margin does its job.** If open estimates and allowances turn out too low by up to their
  margin, and nothing else changes, the cap still covers the last round's percentages on them,
  counting on rounding if that round kept an earlier one. Margins never raise the next round's
  percentages or change the excesses that it reports. They hold nothing back once no claim is open
  and no allowance is left.
- **A limit only delays money.** A round pays up to the highest percentages that fit its limit, and
  never more than the limit. Its reserves and warnings are unchanged. If nothing else changes, a
  next round with no limit leaves each household with exactly what it would have had.
- **The warnings are exact.** A round reports what each household has had above the even split, or
  above the expected percentages if they're higher, and whether rounds or advances paid it. It
  reports each overrun, and each fall from a percentage that was set while the class had assessed
  damage. If nothing else changes, raising the cap by what a fall needs restores the percentage, and
  raising it by less doesn't.
- **`pay` prints a round only after it has been saved.**

The proofs take each spelling of a name or a reference to be a different one. They don't rule out a
panic. The program checks as it runs that sums don't overflow, that no line of a balance is
negative, and that every claim and earlier round fits the fund's classes.

## What's only tested

- A fund loads as it was saved, even by an older version. The command loads and saves the fund
  between rounds, so even its promise to keep within the cap relies on this.
- Rows and options reach the fund as they were given, and a file is recorded whole or not at all.
- The reports show the round that was asked for, with its warnings in order.
- Two commands at once, a crash or a failing disk leave the old fund or the new one.
- Several limited rounds in a row only delay the money, as one does.
- No round is too generous while an allowance turns into claims, so long as nothing was too low by
  more than its margin. That assumes no advances or reassessments, and a fixed cap and margins.
- A round can be planned without a panic, even with the largest amounts.

The tests in src/tests/ also audit generated histories against a plain model, and the scripts in
test/ pay up to 100,000 households. With a million households and two million claims, a round took
about 5 seconds and 1.9 GB.
