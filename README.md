# Capped earthquake fund payments

A library that sets safe interim payments from a capped fund while claims are still arriving, and a
small command, `quakefund`, that drives it.

Each round finds the highest percentage that the fund could pay on every assessed claim, every open
estimate and the allowance for unreported losses, counting money already paid as gone. It then pays
each household what it lacks of that percentage of its assessed claims, after its advances. If
estimates were too low, the percentage falls, only those below it are paid, and the round warns. A
[safety margin](#safety-margins) holds money back against that, and a [limit](#limits) keeps a round
within the cash that has arrived.

Classes of claim are listed in order of priority, and each has a percentage, allowance and margin.
[NOTES.md](NOTES.md) has the choices that were made where [SPEC.md](SPEC.md) is silent.

## The command

Build it with `stet release -o out/quakefund`, and put out/ on your PATH.

```sh
quakefund new fund.json --cap 1000 --class homes=1000   # 1000 is allowed for unreported losses
quakefund record fund.json - <<END
kind,reference,household,class,amount
advance,A-1,Aroha,,100
assessment,C-1,Aroha,homes,1000
estimate,C-2,Ben,homes,500
END
quakefund plan fund.json    # shows the next round, and changes nothing
quakefund pay fund.json 1   # records round 1 as paid: 40%, which is 300.00 more for Aroha

quakefund record fund.json - <<END
kind,reference,household,class,amount
assessment,C-2,Ben,homes,1500
assessment,C-3,Chen,homes,1500
allowance,,,homes,0
END
quakefund pay fund.json 2
```
```text
Round 2

Class  Payout  Assessed claims
homes     20%                3

Household  Payment  Paid to date
Ben         300.00        300.00
Chen        300.00        300.00

Paid before, with advances      400.00
Paid in this round              600.00
Reserved for open claims          0.00
Reserved for unreported losses    0.00
Unallocated                       0.00

Warning: round 1 set homes at 40%, which now needs 600.00 more.
Warning: earlier rounds put Aroha 150.00 above its share.
```

An excess is measured against the **even split**: the highest percentages that the cap would cover
if nothing had been paid, counting every claim and allowance with no margin. That's 25% here, or
250.00 for Aroha. If [rounding](#rounding) keeps the expected percentages higher, they're used
instead. A paid round keeps the warnings that it was paid with.

`record` takes a CSV file, or `-` for standard input, and records all of its rows or none. The
header has the five columns above, in any order, and may name no others. A column with no name is
allowed, but a row that has more than spaces in one is refused.

| kind | Cells beside the amount | What it does |
|-|-|-|
| `estimate` | reference, household, class | Opens a claim, or revises its estimate |
| `assessment` | reference, household, class | Assesses or reassesses a claim. 0 rejects it |
| `advance` | reference, household | Records an advance. The same row in a later file changes nothing |
| `allowance` | class | Replaces the allowance. Lower it as losses are reported |
| `margin` | class | Replaces the margin, a whole percentage from 0 to 1000. It's 0 at first |
| `cap` | none | Replaces the cap, which can't go below what has been paid |

An amount, in a row or an option, has no separator between its thousands and at most two digits
after its point. So `250.000` is refused, and isn't read as 250.00.

A claim's household and class are fixed, even if it stands at 0. To move a claim, assess it at 0 and
use a new reference.

A file is refused if two of its rows have the same kind and reference, whatever their amounts, so
give the roof and the chimney a reference each, or add them up. One file may estimate a claim and
then assess it, and may repeat an allowance, a margin or the cap.

**The last row wins, so recording an old file again brings back its figures.** Without a warning, it
can undo any later change to those claims' amounts, those allowances and margins, and the cap.

Estimates and allowances are amounts of damage, and the percentages are only as safe as they are,
so set a margin if they may be low. The command moves no money: send the payments that `pay` prints.
`quakefund show fund.json 1` prints a paid round again, and `plan`, `pay` and `show` take `--json`.
It exits with 0 even if there are warnings, 1 for a refusal or a failure, and 2 for a bad command
line.

### Rounding

Shares are rounded down to the cent, so a round usually leaves a little unallocated. A new
percentage has to fit the cap with nothing rounded. But once every allowance is 0, a class keeps a
percentage that an earlier round set, so long as the cap covers the money paid, the payments due and
the reserves as the balance rounds them. So you can lower the cap by what's unallocated, or pay a
small late claim from it, with no fall. What a fall "now needs" is then counted that way, and so are
the expected percentages, without margins.

### Safety margins

A round counts each open estimate and allowance as larger by its class's margin, and pays the
highest percentages that it can then afford. Your records stay as you gave them.

```sh
quakefund new cautious.json --cap 1200 --class homes=1000
quakefund record cautious.json - <<END
kind,reference,household,class,amount
assessment,C1,Ann,homes,1000
estimate,C2,Ben,homes,1000
margin,,,homes,50
END
quakefund pay cautious.json 1
```
```text
Round 1

Class  Payout  Assessed claims  Margin  Expected
homes     30%                1     50%       40%

Household  Payment  Paid to date
Ann         300.00        300.00

Paid before, with advances        0.00
Paid in this round              300.00
Reserved for open claims        450.00
Reserved for unreported losses  450.00
Unallocated                       0.00
```

Everybody can still have 30% if Ben's claim and the unreported losses come to 1500 each. What turns
out not to be needed is paid in later rounds. `Expected` is what the round would set if every margin
were 0. The two columns are printed if any class has a margin, and JSON always has `margin` and
`expected`. Whether a household is above its share is judged without the margins.

**A margin doesn't cover a claim that's reassessed upward,** since assessed claims get none.

A claim keeps its last estimate once it's assessed. If a class's claims that had estimates, rejected
ones included, are in total assessed above them by more than the margin, a round warns:

```text
Warning: homes has been assessed 51% above its estimates, and its margin is 50%.
```

The number is rounded up, so it's the lowest margin that would have covered those claims, and JSON
has it in `overruns`. There's no warning if those estimates total 0, or once the class has no open
estimate or allowance above 0. It can't tell you that an allowance is too low.

A fund that was saved before there were margins loads with margins of 0, and its assessed claims
count as never estimated. Once it's saved again, an older `quakefund` refuses it.

### Limits

If the cash arrives in instalments, leave the cap as it was promised, and give `plan` and `pay` a
`--limit`. It's the most that this round's payments may total, and it may be 0.

```sh
quakefund new promised.json --cap 3000 --class homes=1000
quakefund record promised.json - <<END
kind,reference,household,class,amount
assessment,C1,Ann,homes,1000
assessment,C2,Ben,homes,3000
estimate,C3,Chen,homes,1000
END
quakefund pay promised.json 1 --limit 800
```
```text
Round 1

Class  Payout  Assessed claims
homes     50%                2

Household  Payment  Paid to date
Ann         200.00        200.00
Ben         600.00        600.00

Paid before, with advances          0.00
Paid in this round                800.00
Waiting for cash                1,200.00
Reserved for open claims          500.00
Reserved for unreported losses    500.00
Unallocated                         0.00
```

The round sets 50%, as it would with no limit, and has the same reserves and warnings. But it pays
only up to the highest percentage whose payments fit, which is 20% here. So the last class is cut
first, and within a class, those who are furthest behind are paid first. That percentage has six
decimal places and shares are whole cents, so a little of the limit may go unused.

`Waiting for cash` is what was cut. It's printed if it's above 0, and JSON always has `waiting`.
**It isn't a debt.** The next round works out the shares afresh, and has no limit unless you give it
one. If nothing has changed, `quakefund pay promised.json 2` pays Ann 300.00 and Ben 900.00.

A round that was saved before there were limits has nothing waiting. Once a fund with a paid round
is saved again, an older `quakefund` refuses it.

### Names and references

Use household numbers for names if you can, since an advance that's recorded under one name doesn't
count toward the share of another.

The command and the library refuse a new household whose name looks like one that the fund has, and
give the existing spelling. Names look alike if they differ only in any mix of:
- case, by Unicode's default rules, which pair ß with SS, and I with i but not with Turkish ı;
- an accent typed as one character or two;
- invisible characters (Unicode's default ignorable ones);
- the kind or number of spaces between words, or spaces at an end once invisible characters are
  dropped.

Nothing else counts, so "Tane" and "Tāne" are two households, as are "AnnLee" and "Ann Lee". Names
are kept as typed, and classes are compared exactly.

By the same rule, a new claim is refused if its reference looks like that of any claim in the fund,
and a new advance if its reference looks like another advance's. So `c1` is refused beside `C1`, but
**`C-1` and `C1` are two claims,** and both are paid. An advance may have a claim's reference.

If a fund was saved with lookalike names or references, they stay separate, and each exact spelling
is accepted.

## The library

`Fund`, in src/fund.stet, uses no files or clock. From a module beside it:

```stet
import ./fund { Fund }
import ./reserving { Class }

fn main() {
  var fund = Fund.new(1000, [Class { name: "homes", allowance: 1000 }])
  fund.advance("A-1", "Aroha", 100)
  fund.assess("C-1", "Aroha", "homes", 1000)
  fund.estimate("C-2", "Ben", "homes", 500)

  round = fund.pay_round(1)
  for household, payment in round.payments { Console.print("{household} {payment.amount}") }
}
```

It also has `set_cap`, `set_allowance`, `set_margin`, `plan_round`, `to_json` and `from_json`. For a
limit, write `plan_round(limit: 800)` or `pay_round(1, limit: 800)`. Save the fund before you send a
round's payments. A round's fields are in src/rounds.stet and src/warnings.stet.

## What's proved

These hold for every fund in memory, including one that was loaded from a file. A household's share
is its assessed damage at a round's percentages, rounded down to the cent.

Money
- Advances and the payments of all rounds never add up to more than the cap.
- What a household has had is exactly its advances and payments, and that total never goes down.
- No call changes or withdraws a recorded advance or a paid round.
- The fund's total paid is never below what an earlier round's balance shows as paid.

Households
- A new household's name is refused exactly when it looks like one that the fund has. Loading keeps
  any lookalikes that the file has. Which names look alike is only tested.

Claims
- A claim's reference belongs to one household only.
- No call adds a claim whose reference looks like another claim's, or an advance whose reference
  looks like another advance's. Loading keeps any that the file has.
- No call changes a recorded claim's household or class.
- `estimate` and `assess` record the claim as it was given, and leave every other claim and all the
  money as they were. They refuse only an unknown class, a new lookalike name or reference, another
  household's reference, another class for a known reference, or an estimate for an assessed claim,
  and then change nothing. No other call changes a claim.
- An assessed claim keeps the last estimate that it had, if any, however often it's reassessed.
- The cap, the allowances and the margins change only when they're set, and then to the amount that
  was given.

Rounds
- A round with no limit brings each household that's below its share exactly up to it, at the
  percentages that it announces, and pays the others nothing.
- No round takes a household past its assessed damage, as it stands at the time.
- A household that a round pays doesn't end up ahead of another in a class that they share: the
  other has at least the same percentage of its assessed damage there, to within a cent. A
  household's money counts toward its classes in order of priority, and its claims in one class
  count together.
- A round pays nothing toward a class until all assessed damage in those ahead of it is covered.
- A round sets the highest percentages that the cap can cover, counting the money already paid and
  every estimate and allowance with its margin, as [Rounding](#rounding) says. The cap still covers
  them once the round is paid.
- Once every allowance is 0, no class is below a percentage that an earlier round set for it, if the
  lines of a balance at that percentage would fit the cap.
- A round's counts of assessed claims, totals to date and reserves are right, and its balance adds
  up to the cap.
- `pay` prints a round only after its save has succeeded.

Margins
- If open estimates and allowances turn out too low by up to their whole margin, and nothing else
  changes, the cap still covers the last round's percentages on them. If that round kept an earlier
  percentage, this counts on each share being rounded down. An allowance that turns into new claims
  is only tested. **The next round may still set less, and warn of a fall,** since an estimate or
  allowance that you revise upward gets its whole margin again.
- Once no claim is open and no allowance is left, the next round pays the same whatever the margins
  are. What earlier rounds paid may still have depended on them.
- The margins never change whether the next round reports a household as above its share, or by how
  much.
- A round reports each class's margin and expected percentage, which is the highest that the cap
  could cover with no margins. No payout is above it, and with no margins the two are equal.

Limits
- A round never pays more than its limit.
- If nothing else changes, a round with a limit and then one with none leave each household with
  exactly what one round with no limit would have.
- If the payments fit, the limit changes nothing. Otherwise households are brought up to the highest
  percentages, to six decimal places, whose payments fit. Nobody gets more than with no limit.
- A round's percentages, reserves, unallocated money and warnings are those that it would have had
  with no limit, and what's waiting is exactly what was cut.
- Renaming or reordering the households changes nobody's payment.
- The rules under Rounds, Margins and Warnings hold with any limit, unless they say "with no limit".
  There, a round's percentages are those that it sets, even if its limit lets it pay nothing.

Warnings
- A round reports exactly what each household has had above its share of the even split, or of the
  expected percentages if they're higher. Its open claims count as estimated, so a high estimate can
  hide an overpayment on another of its claims.
- No household is reported for money that it would have had at any percentages, to six decimal
  places, that the cap could cover if nothing had been paid.
- That excess is the last money that the household had, and is put down to the rounds or advances
  that paid it. Neither is blamed for more than it paid the household.
- The warning that a class has been assessed above its estimates comes exactly when
  [Safety margins](#safety-margins) says, with that number. The order of these is only tested.
- A class is reported as fallen exactly when it's below a percentage that an earlier round set
  while the class had assessed damage. The warning has the highest such percentage, and the first
  round that set it.
- If nothing else changes, raising the cap by what that warning says is needed brings the percentage
  back, and raising it by less doesn't.

### Where the proofs stop

- They don't rule out a panic. The program checks as it runs that sums don't overflow, that no line
  of a balance is negative, and that every claim and earlier round fits the fund's classes.
- They don't cover the CSV, the options, the saved file or the printed reports. The command loads
  and saves the fund between rounds, so even its promise to keep within the cap relies on saving and
  loading, which are only tested.
- A household is its name, exactly as it's spelled. An advance doesn't count toward its share if
  it's under a spelling that doesn't look alike, or under a lookalike that the file already had.
- A claim or an advance is its reference, exactly as it's spelled. It counts twice if it's also
  under a reference that doesn't look alike, or under a lookalike that the file already had.
- The rules on who is ahead bind the rounds. An advance is limited only by the cap, and can spend
  what a round reserved.
- A loaded fund knows only what's in the file, so never edit it, and never pay from an older or a
  second copy, even a hard link. Loading refuses some contradictions, and believes the rest. If a
  round or an advance is missing, its money may be paid again. Other edits can change payments,
  reports and warnings.

## What's only tested

- That CSV rows and options reach the fund as they were given, and that a fund loads as it was
  saved, even from before there were margins or limits.
- That several limited rounds in a row only delay the money, as one does.
- That a file's rows are all recorded, each with its whole amount, or none is. That includes
  refusing a repeated reference, and an amount with more than two digits after its point.
- Which names and references look alike, and that a refusal gives the existing spelling.
- That no round is too generous as long as no estimate or allowance was too low by more than its
  margin, in a fund with no advances, a fixed cap and fixed margins. A later advance, a lower cap or
  a reassessment can make one so. Raising a margin, an estimate or an allowance can make a
  percentage fall.
- That a round can be planned without a panic, on generated histories and with the largest amounts.
- The printed reports, and that `pay` and `show` print the round that was asked for.
- That two commands at once, a crash or a failing disk leave the old fund or the new one.

Generated histories are audited against a plain model, which checks the claims after every step and
each round's payments, balance and warnings. test/large.sh pays 100,000 households, and finds a
lookalike among 200,000. test/margin.sh takes 20,000 through estimates that are 30% low,
test/limit.sh pays 20,000 in instalments, and test/late.sh adds a late claim once 20,000 are paid.
With a million households and two million claims, a round took about 5 seconds and 1.9 GB, and a
limit added up to a second.
