# splicesheet

Traces optical fibers from the central office through closures and splitters. It prints a
color-coded splice sheet for every closure and a loss budget for every customer, and finds doubly
assigned fiber ends, stranded fibers and splicing loops.

## Running it

    stet build && cp tmp/main tmp/splicesheet
    tmp/splicesheet report examples/network.plan examples/customers.plan
    tmp/splicesheet check examples/network.plan examples/customers.plan examples/faults.plan
    tmp/splicesheet report examples/street.plan

| Command | Prints |
|-|-|
| `sheets FILE... [--closure NAME] [--short]` | each closure's splice sheet |
| `paths FILE... [--customer NAME]` | each customer's path, with the loss after every step |
| `budgets FILE...` | each customer's losses, total, limit and margin |
| `check FILE...` | the problems, and then the idle fibers, the declared spares and the dead pieces |
| `report FILE...` | the sheets, the budgets and the check |

Here's part of a sheet, where tubes of 12 meet tubes of 6. On a terminal, or with `--color`, the
usual English color names also get a swatch.

    Splices
      Part  No.  Tube    Fiber        Part  No.  Tube    Fiber  Carries
      F1     11  Blue    Rose    <->  D1      4  Blue    Brown  2 customers
      F1     12  Blue    Aqua    <->  D1      5  Blue    Slate  (no customer)
      F1     13  Orange  Blue    <->  D1      6  Blue    White  (no customer)
      F1     14  Orange  Orange  <->  D1      7  Orange  Blue   Clinic

With `--short`, a sheet shows each color by its code, which is its first two letters in capitals. If
two tubes of a cable would have one code, or two of its fibers' colors would, those keep their full
names. Here F1 has both Blue and Black fibers, so neither is called BL. D1 has no Black one.

    Splices
      Part  No.  Tube  Fiber       Part  No.  Tube  Fiber  Carries
      F1     11  BL    RO     <->  D1      4  BL    BR     2 customers
      F1     12  BL    AQ     <->  D1      5  BL    SL     (no customer)
      F1     13  OR    Blue   <->  D1      6  BL    WH     (no customer)
      F1     14  OR    OR     <->  D1      7  OR    BL     Clinic

| Exit code | Meaning |
|-|-|
| 0 | The plan has no problems. |
| 1 | The output is complete, but the plan has a stranded fiber, a loop, a spare in use, or a customer who has no path or is over the limit. |
| 2 | The command line or the plan is wrong, as when an end is assigned twice. Only the errors are printed. |
| 3 | The output couldn't be written. |

## Writing a plan

A plan is UTF-8 text with one statement on each line. Files, lines and the fields after a
statement's first name can come in any order. A `#` at the start of a line or after a space begins
a comment, and double quotes go around a name that has spaces or a `#`. Brackets below mark what's
optional.

    colors SEQUENCE COLOR...
    defaults [attenuation 0.35dB/km] [splice-loss 0.1dB] [limit 28dB]
    office NAME
    closure NAME
    premises NAME
    cable NAME from PLACE to PLACE length 4.2km fibers 24 per-tube 12 colors SEQUENCE [tube-colors SEQUENCE] [attenuation 0.4dB/km]
    opening CABLE at CLOSURE distance 250m
    splitter NAME at CLOSURE outputs 8 loss 10.5dB
    splice ENDS to ENDS at CLOSURE [loss 0.05dB]
    customer NAME on END at PLACE [limit 25dB]
    spare FIBERS

- Fibers are numbered from 1, and fill one tube after another. `colors` is the sequence of the
  fibers in a tube, and also of the tubes unless there's a `tube-colors`.
- `F1:7` is a fiber, `F1:1-12` a range, `F1:Blue` a whole tube and `F1:Blue/Red` the red fiber in the
  blue tube. Commas make a list, as in `F1:1-4,9,Green`. A splitter has `S1:in`, and outputs such as
  `S1:1-8`.
- A `splice` joins the first end on its left to the first on its right, and so on.
- A customer is on one fiber end or splitter output, at premises or in a closure.
- Lengths are in `m` or `km`. A loss or a limit comes from its own line, or else from `defaults`.
  The tool has no built-in losses or colors.

A fiber is *stranded* if it has no path to the office and isn't declared spare. It's *idle*, which
isn't a problem, if it has a path but no customer. A *loop* is a closed ring, perhaps through
splitters, or a run whose two ends are both at the office or at splitter outputs. Each loop is
listed once, fiber by fiber.

## Opening a cable in mid-span

An `opening` lets a cable run past a closure that cuts only some of its fibers, as in
examples/street.plan. Its distance is from the cable's `from` end, and a cable can have any number.

    cable D1 from Hub to End length 1km fibers 8 per-tube 4 colors TIA
    opening D1 at Ash distance 250m
    splice D1:2 to S1:in at Ash
    splice S1:2 to D1:far:2 at Ash

- At an opening, `D1:2` is the end toward the cable's `from` place, and `D1:far:2` the end toward its
  `to` place. Ranges, colors and lists work with both. The sheet calls them `D1 toward Hub` and
  `D1 toward End`.
- A fiber is cut there exactly when a splice or a customer uses either end. The others add no splice
  and no loss. The sheet lists them under "Pass through, do not cut", and says which are in use.
- Cuts divide a fiber into *pieces*, such as `D1 (Ash to End)`. Each is traced and counted as a fiber
  of its own length, and `spare` covers them all.
- A piece of a cut fiber is *dead* if it has no path, isn't spare and has no splice or customer on
  either end. That's normal, so it isn't stranded and isn't a problem.
- If a customer's way back stops at an unspliced end of a cut, even one that has another customer on
  it, that closure's sheet begins with a warning.

## What's proved, and what's only tested

The proofs about a network start once the plan's lines have been turned into cables, openings,
splitters and assignments of ends. They stop at lists and at the cells of tables, before those are
laid out as text.

| Proved | Where the proof stops, and only tests go on |
|-|-|
| **Colors.** Each side of a splice's row, and each customer's row, has the colors reached by counting through that fiber's own cable. So do the first and last fibers of a run, which never leaves its tube. No other fiber of the cable has the same pair, and that pair finds the fiber. | Giving a cable the sequences and tube size that its line names. The colors in paths, loops and messages. That colors which are typed differently but print alike count as one. Letters of two alphabets that look alike aren't caught. |
| **Short codes.** No two fibers of a cable have the same pair under `--short`, even ignoring case. A color's cell is marked for its code exactly when that code reads like no other code or name among that cable's tubes or, for a fiber's color, its fibers. | Which letters make up a code, and that the page prints the marked codes with `--short` and the full names without. That the rows and the exit code are the same either way. |
| **Double assignments.** A list of assignments is refused exactly when an end comes twice, and every repeat is paired with an earlier assignment of that end. In a plan that's accepted, no end has two mates or two customers, or one of each. | The message that names both assignments, and that nothing else is printed. |
| **Wiring.** In a plan that's accepted, a splice has the same mate and loss from both of its ends. The splices that are traced are exactly those that are listed for the sheets. | That the office is connected to just the fibers that end in it, and that a splice's ends are in one closure. |
| **Cuts.** A fiber is cut in mid-span exactly where one of its ends is assigned. Each piece runs from one cut or end of the cable to the next, and no piece that's traced runs across a cut. | That a line's `at` and `far` pick the right distance and side, and that a bad opening is refused. |
| **Openings.** A fiber is listed to pass through exactly when neither of its ends there is used. "In use" says yes exactly when a customer's light runs along the listed piece, and light that passes there can be in no other piece of that fiber. In the rows of splices, customers and loose ends, an end at an opening is named by the cable's own end on that side. | Which customers and ends a warning lists. It's only proved that each such customer has no path, and each such end has no splice. |
| **Paths.** An end is said to reach the office exactly when light gets from there to it, along fibers or their pieces, across splices and from a splitter's input to its outputs. It has only one route. | Saying where a path breaks, and "Runs between". |
| **Sheets.** Each splice and customer is sorted into its own place, in the plan's order. "Carries" names or counts exactly the customers whose light crosses the splice, and otherwise says whether light reaches either end. It never reads "(dark)" or "(no customer)" for a splice that carries one, whatever their name. "Leave unspliced" has exactly the fiber ends there that are free, so never one with a splice or a customer. | Giving each closure its own tables. The tables of cables and splitters, the "Spare" column, and the order of runs. |
| **Budgets.** Each piece, splice and splitter of a customer's route counts once, and a piece counts just the distance between its two ends, whatever openings it passes. The total is their exact sum rounded up to 0.001 dB. The result is `OVER` exactly when the unrounded sum is over the limit, and `NO PATH` exactly when there's no route. | The other columns, the running totals of a path, and writing the numbers. |
| **Stranded fibers and spares.** A fiber or piece is stranded exactly when it has no path and is neither spare nor dead. It's dead exactly when it's less than its whole fiber, isn't spare and has nothing on either end. A spare is in use exactly when it's on a customer's way back. | The lists of idle fibers, unused spares and dead pieces, which list goes under which heading, and the names and order of pieces. |
| **Loops.** At least one loop is found exactly when there is one. | That every loop is listed, once, with its own fibers. |
| **Problems.** The customers without a path, and those over their limits, are found exactly. A plan is never found to have no problems if it has such a customer, a stranded fiber, a spare in use or a loop. | The wording, and the exit code. |
| **Finishing.** Reading a plan's text, tracing it and writing each report never go on forever, whatever loops it has. | How long they take, and that they don't panic. |

Also only tested: that a correct plan is accepted and none of its lines is lost, splitting lines into
words, reading numbers, names and ranges, the command line, and the layout and swatches.

Besides examples, an independent model sends light forward through small random networks, with
openings and without. It's compared with every table of the sheets, in full names and in codes, each
budget and path, the status of each piece and the pieces of each loop. Its limits are within 0.001 dB
of the losses. Scripts run the built program on a full disk, the largest cables, a sequence of 100,000
colors, a long ring, a cable with 50,000 openings and a city of 92,160 customers, which takes about 2
seconds and 310 MB.

Indexes, overflow and a few assumptions, such as that every fiber has been traced, are checked at
run time. If one failed, the tool would stop before it printed any report.
