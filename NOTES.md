# Notes

## Rules that must always hold
1. Advances and payments together never exceed the fund, to the cent.
2. My advances count toward my share: a round pays me only what I still lack.
3. Money that I've been paid is never demanded back.
4. No round moves anybody to a higher percentage while my assessed claim of the same class is
   behind, however late I claimed.
5. A round sets the highest percentages that it could still pay if every open estimate and allowance
   were too low by its whole margin. Their cost is counted with nothing rounded, with one exception.
   Once every allowance is 0, a class doesn't fall below a percentage that an earlier round set for
   it, if the cap covers the money paid, the payments due and the reserves at that percentage,
   rounded as the balance rounds them.
6. I'm reported as above my share only for money that an even split wouldn't have given me, and the
   administrator is told of all such money, unless rule 5 keeps an expected percentage that covers
   it. Setting a margin never changes whether, or by how much, the next round reports me.
7. My claim counts toward my share and nobody else's. Recording another claim never changes it, and
   nothing changes its household or its class.
8. No advance misses my share, and no claim or advance counts twice, because a name or a reference
   was newly entered in a way that looks the same.
9. A file's rows are all recorded, each with its whole amount, or none is.
10. Once no claim is open and no allowance is left, a margin holds back none of my money.
11. A round never pays more than its limit, and a limit only delays my money: if nothing else
    changes, a next round with no limit leaves me with exactly what I'd have had without it.

## Other rules

### Shares and rounding
- A share is per household, across all its claims and classes. So what it got too much on one claim
  counts toward its others. To compare households within a class, each one's money covers its
  classes in order of priority.
- A percentage has six decimal places and is rounded down, even in the even split or under a limit.
  A share is rounded down to the cent once, over all the household's claims. What rounding leaves
  stays in the fund, since only a name or a place in the list could break a tie.
- A margin is 0 at first, and is added with nothing rounded. The two reserves include it, and are
  rounded down to the cent: the one for open claims once for each household, and the other once in
  all.
- Rule 5 keeps any percentage that a round set, even while the class had no assessed damage. It
  doesn't keep one that a round only expected. The expected percentages are kept at the same
  earlier payouts, and costed without the margins.

### Rounds
- Rounds are paid in order, by number. One with no payments still counts, even if its limit was 0,
  and sets percentages that a later one can fall from.
- A paid round keeps its margins, expected percentages, warnings and what was waiting for cash, but
  not its limit.
- The text report has margins and expected percentages only if some class has a margin, and what's
  waiting only if it's above 0. JSON always has `margin`, `expected`, `waiting` and `overruns`.

### Warnings
- Warnings repeat in each round for as long as they're true. Overruns come first, in order of
  priority.
- An overrun compares the totals of a class's assessed claims that had an estimate, including
  rejected ones and estimates of 0. A claim keeps its last estimate, however often it's reassessed.
  There's no warning if those estimates total 0, or once the class has no open estimate or allowance
  above 0. Its number is rounded up, and is given in full, however large it is.
- A fall is measured from the highest percentage that an earlier round set while the class had
  assessed damage, and names the first round that set it. Its shortfall is costed as rule 5 says,
  and rounded up to the cent.
- The even split counts every claim and allowance, with no margins. An excess is the last money that
  the household had, and each cent of it is blamed on the round or the advance that paid it.

### Claims, advances and names
- An assessed claim can't go back to an estimate. Further damage is a new claim.
- Recording the same advance in a later file changes nothing, and it's refused with another
  household or amount. An advance may have a claim's reference.
- Names and references can't be empty, or have a control character or a space at either end. A mark
  that changes the direction of text counts as a control character. They're kept as typed, and
  classes are compared exactly.
- Lookalikes go by Unicode's default rules for case, which pair ß with SS, and I with i but not with
  Turkish ı. Invisible characters are its default ignorable ones. Only the kind and number of spaces
  between words is ignored, along with any at an end once invisible characters are dropped. So
  "AnnLee" and "Ann Lee" are two households, as are "Tane" and "Tāne".
- A lookalike's refusal gives the existing spelling, which is the first in the saved fund if there
  are several.

### Files and options
- A CSV header has the five columns in any order, and may name no others. A column with no name is
  allowed, but a row that has more than spaces in one is refused. There a tab counts as a space, and
  a line break or an invisible character doesn't.
- A file has to be UTF-8. Spaces around a cell are dropped, in the header too, but a space outside a
  cell's quotes is refused.
- A file is refused if two of its rows have the same kind and reference, whatever their amounts. It
  may estimate a claim and then assess it, and may repeat an allowance, a margin or the cap.
- A file that has several faults is refused for its first bad row, and a repeat is bad on its second
  line. A row is refused for its digits before it's refused as a repeat, and the fund's own refusals
  come after both. Of those, an unknown class is first, then a lookalike reference, and a lookalike
  household is last.
- An amount can't be negative, and `250.000` is refused and not read as 250.00. An option's amount
  may have an exponent, as in `1.2E+2`, and a row's may not. `1.500e3` is refused for its three
  digits after the point.
- If `--limit` or `--cap` is given twice, the last one counts, and the other isn't checked.

### Saved funds
- A saved fund is refused if a round in it has a payment of 0, has a total to date that doesn't fit
  the household's payments and advances, or counts more as already paid than the file can account
  for.
- If a fund was saved with lookalikes, they stay separate, and each exact spelling is accepted.
- A fund from before there were margins has margins of 0, and its assessed claims count as never
  estimated. Its rounds have no overruns, and expect what they set. A round from before there were
  limits has nothing waiting.
