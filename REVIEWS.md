# Reviews

## 2027-01-06, at 72cd3dc: no bug found

### What was tried
- 6,000 random plans with openings, splitters, spares and clashing colors, against a model written
  for this review. Splices, customers, warnings, loose and passing fibers (with `--short` and without),
  totals, margins, the check's lists, loops and exit codes all agreed.
- Colors with accents, in other scripts, of one letter, with no letters, or named like another's code.
  Odd spaces, numbers at their limits, and options that are repeated or misplaced.
- The same file twice, a link, a pipe, an empty file, UTF-16, Latin-1, CR and CR LF, a report fed
  back in, and a full disk.
- A 3,456-fiber cable with 1,000 openings, 27,648 customers behind 100 closures in a row, a path of
  90,000 splices, 45,000 loops and 180,000 double assignments. None took over 2 seconds.

### For the owner to decide
Each of these follows README.md or NOTES.md, but could hurt someone. The lines are added to
examples/street.plan.

1. **A `#` in an unquoted name drops the rest of the line, so a customer who is over can pass.**

       premises Unit #4
       cable U from End to Unit length 50m fibers 1 per-tube 1 colors TIA
       splice D1:3 to U:1 at End
       customer Kim on U:1 at Unit #4 limit 1dB

   Kim's 1.968 dB is `ok` against the default of 28 dB, and the exit code is 0. Should a `#` that's
   directly followed by a digit be refused?
2. **A wrong cut gets no warning if its far end is spliced.** With `splice D1:far:1 to R1:2 at Birch`
   and `customer Zed on R1:2 at Mill`, the cut takes Eve's light. Birch's sheet has no warning, and
   calls the splice "(dark)". It's the ticket's mistake with a drop cable in between. Standard error
   and the exit code do report it, but the technician has only the sheet. Likewise,
   `splice D1:3 to D1:4 at End` makes a loop that End's sheet doesn't mention. Should every sheet
   say so when the plan has problems?
3. **One splice missing from the plan makes a customer's fiber look unused.** Change Hub's splice to
   `F1:2-6 to D1:2-6`. Ash's sheet then says that Eve's D1:1 isn't in use, with no warning. If that
   splice exists in the field, the fiber is live. Should it read something other than "no"?
4. **Curly or single quotes shift a color sequence.** `colors X “Light Blue” Orange Green` is read as
   four colors, so fiber 3 is printed as Orange where Green was meant, and the exit code is 0. The
   only sign is `“Light` and `Blue”` in the rows of fibers 1 and 2. Should such quotes be refused?
5. **BL can mean Black and Blue in one row.** With `colors X Black White`, a cable that has
   `per-tube 2 colors X tube-colors TIA` shows its first fiber, Blue/Black, as `BL BL`. That fits only
   one fiber of the cable, but someone who reads BL as Blue would look for the wrong color, and the
   sheet has no key. This belongs with the open question in NOTES.md.
6. **Codes from two alphabets can look the same.** In `colors X Cиний Сиреневый`, where the first
   letter was typed as a Latin C, the full names are easy to tell apart. `--short` prints `CИ` and
   `СИ` for two fibers of one tube.
7. **Connectors add no loss,** so every total is low by their loss unless the planner takes it off
   the limit. README.md doesn't say so. Should a plan be able to give one?
