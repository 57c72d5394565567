# Capped earthquake fund payments

A library that sets safe interim payments from a capped fund while claims are still arriving, and a
small command, `quakefund`, that drives it.

Each round finds the highest percentage that the fund could pay on every assessed claim, every open
estimate and the allowance for unreported losses, counting money already paid as gone. It then pays
each household what it lacks of that percentage of its assessed claims, after its advances. If
estimates were too low, the percentage falls, only those below it are paid, and the round warns.

Classes of claim are listed in order of priority, and each has its own percentage and allowance.
[NOTES.md](NOTES.md) has the choices that were made where [SPEC.md](SPEC.md) is silent.

## The command

Build it with `stet release -o out/quakefund`, and put out/ on your PATH.

```sh
quakefund new fund.json --cap 1000 --class homes=1000   # 1000 is allowed for unreported losses
quakefund record fund.json - <<END
kind,reference,household,class,amount
advance,A-1,Aroha,,100
assessment,C-1,Aroha,homes,1000
estimate,C-2,Ben,homes,500
END
quakefund plan fund.json    # shows the next round, and changes nothing
quakefund pay fund.json 1   # records round 1 as paid: 40%, which is 300.00 more for Aroha

quakefund record fund.json - <<END
kind,reference,household,class,amount
assessment,C-2,Ben,homes,1500
assessment,C-3,Chen,homes,1500
allowance,,,homes,0
END
quakefund pay fund.json 2
```
```text
Round 2

Class  Payout  Assessed claims
homes     20%                3

Household  Payment  Paid to date
Ben         300.00        300.00
Chen        300.00        300.00

Paid before, with advances      400.00
Paid in this round              600.00
Reserved for open claims          0.00
Reserved for unreported losses    0.00
Unallocated                       0.00

Warning: round 1 set homes at 40%, which now needs 600.00 more.
Warning: earlier rounds put Aroha 200.00 above its share.
```

`record` takes a CSV file, or `-` for standard input, and records all of its rows or none. The
header has the five columns above, in any order, and may name no others. A column with no name is
allowed, but a row that has more than spaces in one is refused.

| kind | Cells beside the amount | What it does |
|-|-|-|
| `estimate` | reference, household, class | Opens a claim, or revises its estimate |
| `assessment` | reference, household, class | Assesses or reassesses a claim. 0 rejects it |
| `advance` | reference, household | Records an advance. The same row again changes nothing |
| `allowance` | class | Replaces the allowance. Lower it as losses are reported |
| `cap` | none | Replaces the cap, which can't go below what has been paid |

A claim's household and class are fixed, even if it stands at 0. To move a claim, assess it at 0 and
use a new reference.

**The last row wins, so recording an old file again brings back its figures.** Without a warning, it
can undo any later change to those claims' amounts, those allowances and the cap.

Estimates and allowances are amounts of damage, and the percentages are only as safe as they are,
so err on the high side. The command moves no money: send the payments that `pay` prints.
`quakefund show fund.json 1` prints a paid round again, and `plan`, `pay` and `show` take `--json`.
It exits with 0 even if there are warnings, 1 for a refusal or a failure, and 2 for a bad command
line.

### Household names

Use household numbers for names if you can, since an advance that's recorded under one name doesn't
count toward the share of another.

The command and the library refuse a new household whose name looks like one that the fund has, and
give the existing spelling. Names look alike if they differ only in any mix of:
- case, by Unicode's default rules, which pair ß with SS, and I with i but not with Turkish ı;
- an accent typed as one character or two;
- invisible characters (Unicode's default ignorable ones);
- the kind or number of spaces between words, or spaces at an end once invisible characters are
  dropped.

Nothing else counts, so "Tane" and "Tāne" are two households, as are "AnnLee" and "Ann Lee". Names
are kept as typed, and references and classes are compared exactly. If a fund was saved with
lookalikes, they stay separate households, and each exact spelling is accepted.

## The library

`Fund`, in src/fund.stet, uses no files or clock. From a module beside it:

```stet
import ./fund { Fund }
import ./reserving { Class }

fn main() {
  var fund = Fund.new(1000, [Class { name: "homes", allowance: 1000 }])
  fund.advance("A-1", "Aroha", 100)
  fund.assess("C-1", "Aroha", "homes", 1000)
  fund.estimate("C-2", "Ben", "homes", 500)

  round = fund.pay_round(1)
  for household, payment in round.payments { Console.print("{household} {payment.amount}") }
}
```

It also has `set_cap`, `set_allowance`, `plan_round`, `to_json` and `from_json`. Save the fund before
you send a round's payments. A round's fields are in src/rounds.stet and src/warnings.stet.

## What's proved

These hold for every fund, including one that's loaded from a file, on the claims and the earlier
rounds that it holds.

Money
- Advances and the payments of all rounds never add up to more than the cap.
- A household is charged with exactly its advances and payments, and that total never goes down.
- No call changes or withdraws a recorded advance or a paid round.
- A fund never counts less as paid than one of its rounds did.

Households
- No call adds a household whose name looks like another's, and a name is refused only if it would.
  Loading keeps any lookalikes that the file has. Which names look alike is only tested.

Claims
- A claim's reference belongs to one household only.
- No call changes a recorded claim's household or class.
- `estimate` and `assess` record the claim as it was given, and leave every other claim and all the
  money as they were. They refuse only an unknown class, a new lookalike name, another household's
  reference, another class for a known reference, or an estimate for an assessed claim, and then
  change nothing. No other call changes a claim.
- The cap and the allowances change only when they're set, and then to the amount that was given.

Rounds
- A round brings each household that's below its share exactly up to it, at the percentages that it
  announces, and pays the others nothing. It takes nobody past their assessed damage.
- If a round pays a household, then in each of its classes no other is left with a smaller fraction
  of its assessed damage covered, to within a cent. A household's money counts toward its classes
  in order of priority, and its claims in one class count together.
- A round pays nothing toward a class until all assessed damage in those ahead of it is covered.
- After a round, the fund can still pay those percentages on every estimate and allowance, and it
  couldn't have covered a higher one.
- A round's counts of assessed claims, totals to date and reserves are right, and its balance adds
  up to the cap.
- `pay` prints a round only after its save has succeeded.

Warnings
- Every cent that a household has above the share that it can expect is in the round's warnings,
  and no more. The rounds are blamed for the part of their payments that lies above that share, and
  advances for the rest. Neither is blamed for more than it paid the household.
- A class is reported as fallen exactly when it's below a percentage that an earlier round set
  while the class had assessed damage. The warning has the highest such percentage, and the first
  round that set it.
- Raising the cap by a shortfall brings that percentage back, and raising it by less doesn't.

### Where the proofs stop

- They're about calls that return. That sums don't overflow, that no line of a balance is negative,
  and that every claim and earlier round fits the fund's classes are checked at run time.
- They're about a `Fund` in memory and the `Round` that it returns, and not the CSV, the JSON or the
  printed text.
- A household is its name, exactly as it's spelled. An advance doesn't count toward its share if
  it's under a spelling that doesn't look alike, or under a lookalike that the file already had.
- The rules on who is ahead bind the rounds. An advance is limited only by the cap, and can spend
  what a round reserved.
- A loaded fund knows only what's in the file, so never edit it or go back to an older copy. Loading
  refuses some contradictions, but if a round or an advance is missing, its money may be paid again.
  It also believes a round's percentages, counts and reserves, and any total to date that advances
  could explain. An edit to those changes reports and warnings, though not payments.

## What's only tested

- That CSV rows and options reach the fund as they were given, and that a fund loads as it was
  saved.
- That a file's rows are all recorded, each with its whole amount, or none is.
- Which names look alike, and that a refusal gives the existing spelling.
- That no round is too generous as long as no estimate or allowance was too low, in a fund with no
  advances and a fixed cap. A later advance, a lower cap or a lower reassessment can make one so.
- That a round can be planned without a panic, on generated histories and with the largest amounts.
- The printed reports, and that `pay` and `show` print the round that was asked for.
- That two commands at once, a crash or a failing disk leave the old fund or the new one.

Generated histories are audited against a plain model, which checks the claims after every step and
each round's payments, balance and warnings. test/large.sh pays 100,000 households, and finds a
lookalike among 200,000. With a million households and two million claims, a round took about
6 seconds and 1.8 GB.
