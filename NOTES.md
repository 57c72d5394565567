# Notes

## Open questions about the spec
- **What is a class?** The spec doesn't say how classes relate. Here they are an order of priority:
  a class gets nothing until those ahead of it are covered in full, reserves included. For one
  percentage for everybody, use one class.
- **May an advance put a household ahead of its class?** Here it may, since it's an emergency. It
  may also use money that the last round reserved, and only the cap limits it. The rule that nobody
  moves ahead binds the rounds, and each round warns of advances that are above a share. So an
  advance of all that's left, to a household that has 50%, leaves a later claimant with nothing.
- **Is a share per claim or per household?** Here it's per household, across all its claims and
  classes. So what it got too much on one claim counts toward its others, though it never repays.
  To compare households within a class, each one's money covers its classes in order of priority.
- **Does a new claim use up the allowance?** Not by itself, since only the administrator knows
  whether it was one of the losses allowed for. Until the allowance is lowered it's reserved twice.
- **How is a mistaken advance corrected?** Here it can't be, even if its name or amount was mistyped.
  A correcting entry would allow that, and would also be a way to hide money that was paid.
- **Should a row that replaces an earlier one have to say so?** Here the last row wins, silently.
  Recording an old file again brings back its assessments, allowances and cap.

## Rules that must always hold
1. Advances and payments together never exceed the fund, to the cent.
2. My advances count toward my share: a round pays me only what I still lack.
3. Money that I've been paid is never demanded back.
4. No round moves anybody to a higher percentage while my assessed claim of the same class is
   behind, however late I claimed.
5. A round leaves enough to pay its percentage on every open estimate and on the allowance, and it
   pays the highest percentage that does.
6. When earlier rounds have paid somebody more than the fund can now match, the administrator is
   told.
7. My claim counts toward my share and nobody else's, and recording another claim never changes it.
8. My advance never misses my share because my name was newly entered in a way that looks the same.
9. A file's rows are all recorded, each with its whole amount, or none is.
10. Once my claim is recorded, nothing changes its household or its class.

## Other rules
- A percentage has six decimal places and is rounded down. A household's share is rounded down to
  the cent once, over all its claims. What rounding leaves stays in the fund.
- A household is reported as overpaid only when it's above the share that it would have if its open
  claims were assessed as estimated. The excess is the last money that it had, and each cent of it
  is blamed on the round or the advance that paid it.
- A fallen percentage is compared with the highest that an earlier round set while the class had
  assessed damage, and names the first round that set it. Its shortfall is rounded up to the cent.
  Warnings repeat in each round for as long as they're true.
- Names and references can't be empty, or have a control character or a space at either end. A mark
  that changes the direction of text counts as a control character.
- If a saved fund has several households that a new name looks like, the refusal gives the first.
- Spaces around a CSV cell are dropped, in the header too. A space outside a cell's quotes is refused.
- A claim's reference is unique in the fund.
- A saved fund is refused if a round in it has a payment of 0, has a total to date that doesn't fit
  the household's payments and advances, or counts more as already paid than the file can account for.
- An assessed claim can't go back to an estimate. Further damage is a new claim.
- A recorded advance or a paid round can't be changed or withdrawn.
- Rounds are paid in order, by number, and a round with no payments still counts.
- An amount can't be negative, and one with a fraction of a cent is refused and not rounded.
- In a nameless CSV column, a tab counts as a space, and a line break or an invisible character
  doesn't.
