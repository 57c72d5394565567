# Reviews

## 2027-01-09, at e7d40a4

**No bug was found.**

### What was tried
- 9,100 rounds of 2,000 random funds, through the command, against a separate model in exact
  fractions. They had up to three classes, advances, margins, limits and amounts from a cent to the
  largest. Every figure and warning agreed in `plan`, `pay` and `show`.
- Odd amounts, limits and names, ditto marks in the first and last columns, a repeated header, and
  the program's own output as input. Lookalikes agreed with Python's Unicode 14 tables.
- A fund file cut at every byte, doubled, reached by a symbolic link, replaced during `pay`, and
  saved by the builds from before margins and limits. 80 commands at once, 56 runs of `pay` with a
  timed kill, and a full or closed output. No round was lost or paid twice.
- A million households (under 4 s a round), 200,000 claims in one household, 2,000 classes, and 52
  limited rounds for 50,000 tied households. README.md's library example, with limits and reloads.

### Gaps that could hurt a user, for the owner to decide
Each was seen, and follows from the rules as they're written. Unless it says otherwise, the fund has
a cap of 1000 and `homes=0`. These give no warning:

1. **A second copy of the fund pays the same round again.** So does a hard link, since a save parts
   it from the original: `pay 2` succeeded under each name, and each printed 100.00 for Ann. A file
   whose rounds were deleted, or whose claim was edited from 3000 to 9000, loads and plans payments.
2. **The last row wins, even within one file.** Assess C1 at 900, reject it, and record the first
   file again: Ann is due 900.00. Two rows for Ann's C1, of 900 and 100, count as 100. Two advances
   with the same reference, household and amount count as one.
3. **A CSV file that's cut inside its last amount is recorded.** `assessment,C9,Zed,homes,15` with no
   line ending is accepted, though it may have been 1500. A quoted `"1,500"` is refused, but `1.500`
   is 1.50, as an amount or a limit.
4. **An open estimate hides an overpayment.** With a cap of 1500, Ann assessed at 1000 and Ben
   estimated at 2000, round 1 pays Ann 500.00. Reject her claim, and open another for her with an
   estimate of 1000: nothing is reported, though she has 500.00 and no assessed damage.

These are warned of, but the money can't be got back:

5. **An advance can spend another household's reserve, and can't be corrected.** Ann is assessed and
   Ben estimated at 1000, and round 1 pays her 500.00. An advance of 500 to her is accepted, and Ben
   gets nothing once he's assessed. The owner has already chosen this rule.
6. **Moving a paid claim to another household pays it again.** "Anne" and Ben are assessed at 1000,
   and a round with `--limit 400` pays each 200.00. Assess Anne's claim at 0 and enter it for "Ann",
   as README.md says to. Ann is due her whole 400.00, and Anne is reported as 200.00 overpaid.
7. **A curly apostrophe makes a second household.** Advance 200 to O'Neil, and assess O’Neil and Ben
   at 1000 each. Both are due 400.00, so O'Neil ends with 60% and Ben with 40%. Word processors and
   phones make that change unasked.
8. **A margin doesn't cover a reassessment.** With a margin of 50, Ann and Ben are each paid 500.00
   of 1000. Reassess Ben at 1250, and he stays at 40% while she has 50%.

These could mislead or hinder the administrator:

9. **An estimate that's revised upward gets its whole margin again.** After README.md's margin
   example, revise Ben's estimate from 1000 to 1400, which is within the margin of 50. The payout
   falls from 30% to 25%, with a warning that 30% "now needs 180.00 more", though 35.294117% is
   expected. README.md read as if that couldn't happen.
10. **A round can warn of a fall from a percentage that nobody was paid.** Assess Ann at 1000, pay
    round 1 with `--limit 0`, and assess Ben at 1000. Both are due 500.00, with a warning that round
    1's 100% "now needs 1,000.00 more".
11. **The library can only be imported from a module beside it.** `stet add` of this folder fails
    with "The source has no `fund.stet`".

## 2027-01-09, at 8565bb9

**One bug was found.** It gives false warnings, and no payment was wrong in the cases below.

### Bug: a fund in which everybody has exactly their share is reported as fallen and overpaid

**Input A.** Take a cap of 100000 and `homes=0`, and assess Ann at 200000, Ben at 100000 and Chen at
50. Round 1 sets 33.327778%, pays them 66,655.55, 33,327.77 and 16.66, and leaves 0.02 unallocated.
Close the fund at what it has paid, with the row `cap,,,,99999.98`, and run `plan`.

- **The right answer** has no warning. A share is rounded down to the cent, so each household has
  exactly its share at 33.327778%, and the cap covers all three. SPEC.md warns of rounds that "have
  proved too generous", and NOTES.md's rule 5 sets the highest percentage that the fund can pay.
- **The program** drops the payout to 33.32%, and warns as below, again in the next round. Nobody
  would be paid the 0.02.

  ```text
  Warning: round 1 set homes at 33.327778%, which now needs 0.02 more.
  Warning: earlier rounds put Ann 15.55 above its share.
  Warning: earlier rounds put Ben 7.77 above its share.
  ```

**Input B, with no change of cap.** Take a cap of 300000000 and `homes=0`, and for each i from 1 to
20,000, assess household Hi at 100 + 5i. Round 1 sets 29.938625%, and leaves 108.12 unallocated.
Assess one late claim at 300, and run `plan`.

- **The right answer** pays it 89.81, its whole share at 29.938625%, and leaves 18.31 unallocated,
  with no warning. Everybody then has round 1's percentage, and there's money to spare.
- **The program** pays the 89.81 and shows the 18.31. But it drops the payout to 29.938606%, warns
  that round 1's percentage "now needs 81.63 more", and names 14,761 households as overpaid.

If that fund is instead closed at what it has paid, as in A, all 20,000 households are reported as
overpaid, by 82,078.37 in all. The claims allow these answers, since they measure a percentage's cost
before shares are rounded. Neither README.md nor NOTES.md says that of assessed claims.

### What was tried
I looked where the first review didn't, and didn't repeat its model or its races.
- What follows a round that empties the fund: a late claim, small or large, and a cap that's lowered
  by what was unallocated. Also claims in an earlier class after a later one was paid, and small
  limits on 40 billion of damage.
- A long history: a million households and two million claims through 27 rounds, 25 of them limited.
  The file grew by 48 MB a round to 1.3 GB, and `pay` slowed from 6 s to 25 s. An old round was still
  shown as it was paid. Another fund, with very long names, was paid until its file was 5 GB.
- A fund given as /dev/stdin, a descriptor or a pipe, a save that passes the limit on a file's size,
  closed or non-blocking streams, and a signal while `record` reads. None recorded part of a change,
  or printed an unsaved round as paid. A private file stayed private.
- An empty, misspelled or misplaced `--limit`, which never became "no limit", and odd round numbers.
- Names that mean something to CSV or JSON, such as `null`, `\N` and `stet_version`, as households,
  references and classes. Amounts and files as spreadsheets write them: exponents, currency signs,
  byte-order marks, UTF-16, semicolons and rows of bare commas. Each was read exactly, or refused.

### More gaps that could hurt a user, for the owner to decide
Each was seen, and follows from the rules as they're written. Each fund has `homes=0`.

12. **A reference that's typed another way pays the claim twice, with no warning.** With a cap of
    900, assess Ann's C1 and Ben's C2 at 1000, and then Ann's again as `c1`, or as `C1` with an
    invisible character after it. She's due 600.00 and he 300.00, where each should have 450.00.
13. **One late claim on an empty fund calls all the money overpaid.** With a cap of 1000, pay Ann
    and Ben 500.00 each of 1000, and assess a late claim at 10. The payout is 0%, and each is
    reported "500.00 above its share", though 5.00 more would put all three at 50%, and an even
    split would have given each 497.51. On input B's fund, a late claim of 1000 needs 291.20
    more, and reports 191,658,343.88 as overpaid. Such figures could be taken for real excesses.
14. **A limited round keeps no cash for an earlier class's reserve.** With a cap of 2000 and
    `contents=0`, estimate Ann's home and assess Ben's contents at 1000. `--limit 1000` pays Ben all
    of it. Once Ann is assessed, her home waits for the next instalment, if that ever comes.
15. **A Hebrew or Arabic name can swap the two amounts on screen.** Its row is printed in the usual
    order, but Unicode's rules for direction (tried with FriBidi) lay it out as `400.00  300.00  name`
    for a payment of 300.00 and 400.00 to date. Somebody who reads the first amount as the payment,
    as in the other rows, would send too much. JSON labels each amount.
16. **A household number that loses its leading zeros is a second household.** README.md recommends
    numbers, and spreadsheets drop those zeros. With a cap of 1000, advance 200 to `007`, and assess
    `7` and `8` at 1000. Both are due 400.00, as in gap 7, with a warning about `007`'s advance.
