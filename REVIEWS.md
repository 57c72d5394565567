# Reviews

## 2027-01-09, at e7d40a4

**No bug was found.**

### What was tried
- 9,100 rounds of 2,000 random funds, through the command, against a separate model in exact
  fractions. They had up to three classes, advances, margins, limits and amounts from a cent to the
  largest. Every figure and warning agreed in `plan`, `pay` and `show`.
- Odd amounts, limits and names, ditto marks in the first and last columns, a repeated header, and
  the program's own output as input. Lookalikes agreed with Python's Unicode 14 tables.
- A fund file cut at every byte, doubled, reached by a symbolic link, replaced during `pay`, and
  saved by the builds from before margins and limits. 80 commands at once, 56 runs of `pay` with a
  timed kill, and a full or closed output. No round was lost or paid twice.
- A million households (under 4 s a round), 200,000 claims in one household, 2,000 classes, and 52
  limited rounds for 50,000 tied households. README.md's library example, with limits and reloads.

### Gaps that could hurt a user, for the owner to decide
Each was seen, and follows from the rules as they're written. Unless it says otherwise, the fund has
a cap of 1000 and `homes=0`. These give no warning:

1. **A second copy of the fund pays the same round again.** So does a hard link, since a save parts
   it from the original: `pay 2` succeeded under each name, and each printed 100.00 for Ann. A file
   whose rounds were deleted, or whose claim was edited from 3000 to 9000, loads and plans payments.
2. **The last row wins, even within one file.** Assess C1 at 900, reject it, and record the first
   file again: Ann is due 900.00. Two rows for Ann's C1, of 900 and 100, count as 100. Two advances
   with the same reference, household and amount count as one.
3. **A CSV file that's cut inside its last amount is recorded.** `assessment,C9,Zed,homes,15` with no
   line ending is accepted, though it may have been 1500. A quoted `"1,500"` is refused, but `1.500`
   is 1.50, as an amount or a limit.
4. **An open estimate hides an overpayment.** With a cap of 1500, Ann assessed at 1000 and Ben
   estimated at 2000, round 1 pays Ann 500.00. Reject her claim, and open another for her with an
   estimate of 1000: nothing is reported, though she has 500.00 and no assessed damage.

These are warned of, but the money can't be got back:

5. **An advance can spend another household's reserve, and can't be corrected.** Ann is assessed and
   Ben estimated at 1000, and round 1 pays her 500.00. An advance of 500 to her is accepted, and Ben
   gets nothing once he's assessed. The owner has already chosen this rule.
6. **Moving a paid claim to another household pays it again.** "Anne" and Ben are assessed at 1000,
   and a round with `--limit 400` pays each 200.00. Assess Anne's claim at 0 and enter it for "Ann",
   as README.md says to. Ann is due her whole 400.00, and Anne is reported as 200.00 overpaid.
7. **A curly apostrophe makes a second household.** Advance 200 to O'Neil, and assess O’Neil and Ben
   at 1000 each. Both are due 400.00, so O'Neil ends with 60% and Ben with 40%. Word processors and
   phones make that change unasked.
8. **A margin doesn't cover a reassessment.** With a margin of 50, Ann and Ben are each paid 500.00
   of 1000. Reassess Ben at 1250, and he stays at 40% while she has 50%.

These could mislead or hinder the administrator:

9. **An estimate that's revised upward gets its whole margin again.** After README.md's margin
   example, revise Ben's estimate from 1000 to 1400, which is within the margin of 50. The payout
   falls from 30% to 25%, with a warning that 30% "now needs 180.00 more", though 35.294117% is
   expected. README.md read as if that couldn't happen.
10. **A round can warn of a fall from a percentage that nobody was paid.** Assess Ann at 1000, pay
    round 1 with `--limit 0`, and assess Ben at 1000. Both are due 500.00, with a warning that round
    1's 100% "now needs 1,000.00 more".
11. **The library can only be imported from a module beside it.** `stet add` of this folder fails
    with "The source has no `fund.stet`".
