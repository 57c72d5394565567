# Notes

## Rules that must always hold
1. Advances and payments together never exceed the fund, to the cent.
2. My advances count toward my share: a round pays me only what I still lack.
3. Money that I've been paid is never demanded back.
4. No round moves anybody to a higher percentage while my assessed claim of the same class is
   behind, however late I claimed.
5. A round sets the highest percentages that it could still pay if every open estimate and allowance
   were too low by its whole margin. Their cost is counted with nothing rounded, with one exception.
   Once every allowance is 0, a class doesn't fall below a percentage that an earlier round set for
   it, if the cap covers the money paid, the payments due and the reserves at that percentage,
   rounded as the balance rounds them.
6. I'm reported as above my share only for money that an even split wouldn't have given me, and the
   administrator is told of all such money, unless rule 5 keeps an expected percentage that covers
   it. Setting a margin never changes whether, or by how much, the next round reports me.
7. My claim counts toward my share and nobody else's. Recording another claim never changes it, and
   nothing changes its household or its class.
8. No advance misses my share, and no claim or advance counts twice, because a name or a reference
   was newly entered in a way that looks the same.
9. A file's rows are all recorded, each with its whole amount, or none is.
10. Once no claim is open and no allowance is left, a margin holds back none of my money.
11. A round never pays more than its limit, and a limit only delays my money: if nothing else
    changes, a next round with no limit leaves me with exactly what I'd have had without it.

## Other rules
- Classes are an order of priority: a class gets nothing until those ahead of it are covered in
  full, reserves included. For one percentage for everybody, use one class.
- A share is per household, across all its claims and classes. So what it got too much on one claim
  counts toward its others. To compare households within a class, each one's money covers its
  classes in order of priority.
- Only the cap limits an advance, since the fund must count money that has gone out. So one may put
  a household ahead of its class, or spend what a round reserved. Rounds warn of any above a share.
- A recorded advance can't be corrected or withdrawn, even if it was mistyped. Nor can a paid round.
- A new claim doesn't lower the allowance. Until the administrator does, it's reserved twice.
- A file that has several faults is refused for its first bad row, and a repeat is bad on its second
  line.
- If `--limit` or `--cap` is given twice, the last one counts, and the other isn't checked.
- A percentage has six decimal places and is rounded down. A household's share is rounded down to
  the cent once, over all its claims. What rounding leaves stays in the fund.
- Rule 5 keeps any percentage that a round set, even while the class had no assessed damage. It
  doesn't keep one that a round only expected. The expected percentages are kept at the same
  earlier payouts, and costed without the margins.
- A margin is added with nothing rounded. The two reserves include it, and are rounded down to the
  cent: the one for open claims once for each household, and the other once in all.
- A round that's over its limit pays as if its percentages were lower, the last class's first, and
  takes the highest whose payments fit. So those who are furthest behind are paid first, as rule 4
  needs. Those percentages and the shares are rounded as usual, and what that leaves of the limit
  goes to nobody, since only a name or a place in the list could break a tie.
- The even split's percentages have six decimal places too, and a share of it is rounded down to the
  cent. An excess is the last money that the household had, and each cent of it is blamed on the
  round or the advance that paid it.
- A fallen percentage is a payout that's below the highest that an earlier round set while the class
  had assessed damage, and names the first round that set it. Its shortfall includes the margins,
  and while there's an allowance it's rounded up to the cent. Warnings repeat in each round for as
  long as they're true.
- A round sets its percentages even if its limit lets it pay nothing, so a later one can fall from
  them.
- Overruns are the first warnings, in order of priority, and each is given in full, however large it
  is. A claim that was estimated at 0 counts as having had an estimate.
- A paid round keeps its margins and expected percentages. One that was saved before there were
  margins has no overruns, and expects what it paid.
- A paid round keeps what was waiting for cash, and not its limit.
- Names and references can't be empty, or have a control character or a space at either end. A mark
  that changes the direction of text counts as a control character.
- If a saved fund has several spellings that a new name or reference looks like, the refusal gives
  the first in the file.
- Spaces around a CSV cell are dropped, in the header too. A space outside a cell's quotes is refused.
- A saved fund is refused if a round in it has a payment of 0, has a total to date that doesn't fit
  the household's payments and advances, or counts more as already paid than the file can account for.
- An assessed claim can't go back to an estimate. Further damage is a new claim.
- Rounds are paid in order, by number, and a round with no payments still counts.
- An amount can't be negative, and one with a fraction of a cent is refused and not rounded.
- An option's amount may have an exponent, as in `1.2E+2`, and a row's may not. `1.500e3` is refused
  for its three digits after the point.
- In a nameless CSV column, a tab counts as a space, and a line break or an invisible character
  doesn't.
