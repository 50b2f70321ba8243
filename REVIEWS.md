# Reviews

## 2027-01-06, at 72cd3dc: no bug found

### What was tried
- 6,000 random plans with openings, splitters, spares and clashing colors, against a model written
  for this review. Splices, customers, warnings, loose and passing fibers (with `--short` and without),
  totals, margins, the check's lists, loops and exit codes all agreed.
- Colors with accents, in other scripts, of one letter, with no letters, or named like another's code.
  Odd spaces, numbers at their limits, and options that are repeated or misplaced.
- The same file twice, a link, a pipe, an empty file, UTF-16, Latin-1, CR and CR LF, a report fed
  back in, and a full disk.
- A 3,456-fiber cable with 1,000 openings, 27,648 customers behind 100 closures in a row, a path of
  90,000 splices, 45,000 loops and 180,000 double assignments. None took over 2 seconds.

### For the owner to decide
Each of these follows README.md or NOTES.md, but could hurt someone. The lines are added to
examples/street.plan.

1. **A `#` in an unquoted name drops the rest of the line, so a customer who is over can pass.**

       premises Unit #4
       cable U from End to Unit length 50m fibers 1 per-tube 1 colors TIA
       splice D1:3 to U:1 at End
       customer Kim on U:1 at Unit #4 limit 1dB

   Kim's 1.968 dB is `ok` against the default of 28 dB, and the exit code is 0. Should a `#` that's
   directly followed by a digit be refused?
2. **A wrong cut gets no warning if its far end is spliced.** With `splice D1:far:1 to R1:2 at Birch`
   and `customer Zed on R1:2 at Mill`, the cut takes Eve's light. Birch's sheet has no warning, and
   calls the splice "(dark)". It's the ticket's mistake with a drop cable in between. Standard error
   and the exit code do report it, but the technician has only the sheet. Likewise,
   `splice D1:3 to D1:4 at End` makes a loop that End's sheet doesn't mention. Should every sheet
   say so when the plan has problems?
3. **One splice missing from the plan makes a customer's fiber look unused.** Change Hub's splice to
   `F1:2-6 to D1:2-6`. Ash's sheet then says that Eve's D1:1 isn't in use, with no warning. If that
   splice exists in the field, the fiber is live. Should it read something other than "no"?
4. **Curly or single quotes shift a color sequence.** `colors X “Light Blue” Orange Green` is read as
   four colors, so fiber 3 is printed as Orange where Green was meant, and the exit code is 0. The
   only sign is `“Light` and `Blue”` in the rows of fibers 1 and 2. Should such quotes be refused?
5. **BL can mean Black and Blue in one row.** With `colors X Black White`, a cable that has
   `per-tube 2 colors X tube-colors TIA` shows its first fiber, Blue/Black, as `BL BL`. That fits only
   one fiber of the cable, but someone who reads BL as Blue would look for the wrong color, and the
   sheet has no key. This belongs with the open question in NOTES.md.
6. **Codes from two alphabets can look the same.** In `colors X Cиний Сиреневый`, where the first
   letter was typed as a Latin C, the full names are easy to tell apart. `--short` prints `CИ` and
   `СИ` for two fibers of one tube.
7. **Connectors add no loss,** so every total is low by their loss unless the planner takes it off
   the limit. README.md doesn't say so. Should a plan be able to give one?

## 2027-01-06, at 9fc8872: one bug found

This review looked where the one above didn't.

### Bug: with Hebrew or Arabic colors, a sheet shows the tube and the fiber the wrong way round
**Input.** Run `sheets --closure Hub` on this plan. Its first color, כחול, is blue, and its second,
כתום, is orange. Copy the text and don't retype it, since a viewer shows the first one on the right.

    colors T כחול כתום
    office CO
    closure Hub
    closure End
    defaults attenuation 0.35dB/km splice-loss 0.1dB
    cable F1 from CO to Hub length 1km fibers 4 per-tube 2 colors T
    cable D1 from Hub to End length 1km fibers 1 per-tube 1 colors T
    splice F1:2 to D1:1 at Hub

**The right answer.** F1:2 is the orange fiber of the blue tube, so blue has to be under "Tube" and
orange under "Fiber", or else the plan has to be refused. SPEC.md lets the planner supply the colors
and says that they must be right, as does rule 1 of NOTES.md.

**What it did.** The exit code is 0, and the row is drawn like this, with the colors translated:

    Part  No.  Tube    Fiber       Part  No.  Tube  Fiber  Carries
    F1      2  orange  blue   <->  D1      1  blue  blue   (no customer)

Those are the colors of F1:3, so a technician who goes by the headings takes the wrong fiber.

- The bytes are in the right order. The swap shows where text is laid out by Unicode's rules for
  right-to-left scripts. I saw it in a picture of the sheet that Pango drew, and FriBidi gives the
  same order. A terminal that ignores those rules wouldn't swap them.
- It also happens with `--short`, and with the Arabic colors أزرق and برتقالي. In "Leave unspliced",
  "Tube" and "Through" change places.
- Other names move too. If Eve in examples/street.plan is named שרה, her budget's row has 5000 under
  "Customer", and her name under "Length".
- The planner can't mend it with a left-to-right mark, which is refused as a control character.

### What else was tried
- 4,000 random plans, shuffled over two files, against a new model of parts that are only tested:
  every row of `paths`, where a path breaks, a budget's columns up to the total, "Runs between", the
  tables of cables and splitters, and "Spare". All agreed. A second shuffle never changed the exit
  code or the count of problems, and 3,808 planted double assignments each named both lines.
- 18,000 plans with words swapped, damaged or repeated. None crashed or printed a report with an error.
- Ten kinds of terminal, closed streams, a limit on file size, a pipe that doesn't block, a reader
  and a writer that stall for over a minute, a folder, file names that aren't UTF-8, a file cut short
  at every byte, and 22 ways to write a length.
- 50,000 cables in one closure, a list of 100,000 color pairs, 300 splitters in a row, 864 fibers
  spliced at 200 openings, 110,592 warnings, 300,000 errors and 20,000 files. None took over 2 seconds.

### For the owner to decide
1. **If the file of customers is left out, live splices look unused.** `sheets examples/network.plan`
   prints "(no customer)" on the Clinic's splice, with exit code 0, and nothing on a sheet says which
   files it came from. A file that's cut short at the end of a line passes too. Should a sheet name
   its files, or say that the plan has no customers?
2. **A dot between thousands makes a cable 1,000 times too short.** In examples/street.plan, give F1
   `length 80000m`, and all three customers are `OVER`. Write `80.000m`, as in much of Europe, and it's
   80 m, Eve is `ok` and the exit code is 0. A comma there is refused. Should this form be too?
3. **A sheet says "Spare: yes" for a fiber that a customer depends on.** With examples/faults.plan,
   Oak's sheet lists D1:8 among the spares to leave, though Mill is waiting for it. `check` and the
   exit code report it, but not the sheet. This belongs with gaps 2 and 3 of the review above.
4. **A terminal of 8 or 16 colors gets no swatches,** as with `TERM=xterm`, `screen` or `linux`, though
   README.md promises them "on a terminal". The names are still printed, and `--color` adds the swatches.
