# splicesheet

Traces optical fibers from the central office through closures and splitters. It prints a
color-coded splice sheet for every closure and a loss budget for every customer, and finds doubly
assigned fiber ends, stranded fibers and splicing loops.

## Running it

    stet build && cp tmp/main tmp/splicesheet
    tmp/splicesheet report examples/network.plan examples/customers.plan
    tmp/splicesheet check examples/network.plan examples/customers.plan examples/faults.plan
    tmp/splicesheet report examples/street.plan

| Command | Prints |
|-|-|
| `sheets FILE... [--closure NAME] [--short]` | each closure's splice sheet |
| `paths FILE... [--customer NAME]` | each customer's path, with the loss after every step |
| `budgets FILE...` | each customer's losses, total, limit and margin |
| `check FILE...` | the problems, and then the idle fibers, the declared spares and the dead pieces |
| `report FILE...` | the sheets, the budgets and the check |

Here's part of a sheet, where tubes of 12 meet tubes of 6. On a terminal, or with `--color`, the
usual English color names also get a swatch.

    Splices
      Part  No.  Tube    Fiber        Part  No.  Tube    Fiber  Carries
      F1     11  Blue    Rose    <->  D1      4  Blue    Brown  2 customers
      F1     12  Blue    Aqua    <->  D1      5  Blue    Slate  (no customer)
      F1     13  Orange  Blue    <->  D1      6  Blue    White  (no customer)
      F1     14  Orange  Orange  <->  D1      7  Orange  Blue   Clinic

With `--short`, a sheet shows each color by its code, which is its first two letters in capitals. If
two tubes of a cable would have one code, or two of its fibers' colors would, those keep their full
names. Here F1 has both Blue and Black fibers, so neither is called BL. D1 has no Black one.

    Splices
      Part  No.  Tube  Fiber       Part  No.  Tube  Fiber  Carries
      F1     11  BL    RO     <->  D1      4  BL    BR     2 customers
      F1     12  BL    AQ     <->  D1      5  BL    SL     (no customer)
      F1     13  OR    Blue   <->  D1      6  BL    WH     (no customer)
      F1     14  OR    OR     <->  D1      7  OR    BL     Clinic

A name, a color or a code that has a right-to-left character or an Arabic-Indic digit, as Hebrew and
Arabic ones do, is printed between two left-to-right marks (U+200E). They take no width, and keep it
under its heading. Plans and options take names without the marks, and errors have none.

| Exit code | Meaning |
|-|-|
| 0 | The plan has no problems. |
| 1 | The output is complete, but the plan has a stranded fiber, a loop, a spare in use, or a customer who has no path or is over the limit. |
| 2 | The command line or the plan is wrong, as when an end is assigned twice. Only the errors are printed. |
| 3 | The output couldn't be written. |

Whenever the exit code is 1, every sheet has a warning like this under its title. The counts are those
of `check`, for the whole plan, even with `--closure`.

    Warning: the plan has 1 customer without a path, 1 stranded fiber. Ask the planner before you cut.

## Writing a plan

A plan is UTF-8 text with one statement on each line. Files, lines and the fields after a
statement's first name can come in any order. A `#` at the start of a line or after a space begins
a comment, and double quotes go around a name that has spaces or a `#`. Brackets below mark what's
optional.

    colors SEQUENCE COLOR...
    defaults [attenuation 0.35dB/km] [splice-loss 0.1dB] [limit 28dB]
    office NAME
    closure NAME
    premises NAME
    cable NAME from PLACE to PLACE length 4.2km fibers 24 per-tube 12 colors SEQUENCE [tube-colors SEQUENCE] [attenuation 0.4dB/km]
    opening CABLE at CLOSURE distance 250m
    splitter NAME at CLOSURE outputs 8 loss 10.5dB
    splice ENDS to ENDS at CLOSURE [loss 0.05dB]
    customer NAME on END at PLACE [limit 25dB]
    spare FIBERS

- Fibers are numbered from 1, and fill one tube after another. `colors` is the sequence of the
  fibers in a tube, and also of the tubes unless there's a `tube-colors`.
- `F1:7` is a fiber, `F1:1-12` a range, `F1:Blue` a whole tube and `F1:Blue/Red` the red fiber in the
  blue tube. Commas make a list, as in `F1:1-4,9,Green`. A splitter has `S1:in`, and outputs such as
  `S1:1-8`.
- A `splice` joins the first end on its left to the first on its right, and so on.
- A customer is on one fiber end or splitter output, at premises or in a closure.
- Lengths are in `m` or `km`. A loss or a limit comes from its own line, or else from `defaults`.
  The tool has no built-in losses or colors.

These forms are refused, because they could be misread without any sign of it:

- **A word that begins with any quotation mark but the straight double one,** such as ' ‘ ’ “ ” „ or «.
  Write `"Light Blue"` and `"'s-Hertogenbosch"`. Such a mark is fine later in a word, as in `O'Brien`,
  and inside straight double quotes or a comment. Signs that aren't quotation marks, such as a
  backtick, ´ or ″, are ordinary characters, so they don't hold a name together and aren't refused.
- **A `#` with a digit directly after it, where it would begin a comment after a statement's words,**
  as in `at Unit #4 limit 1dB`. Write `"Unit #4"` for a name, or `# 4 spare` for a comment. A line
  that holds only a comment can begin with `#4`, and `#old` is fine anywhere. So `Unit #B` still begins
  a comment, and the rest of its line is lost unless you quote it.
- **A length or a distance in `m` with one to three digits, the first not 0, then a dot and exactly
  three digits.** `80.000m` could be 80 m or 80 km, so write `0.08km` or `80m` for one, and `80km` or
  `80000m` for the other. In every other form the dot is a decimal point, as in `4.250km`, `4.25m`,
  `0.250m` and `1250.500m`, and in every loss.

A fiber is *stranded* if it has no path to the office and isn't declared spare. It's *idle*, which
isn't a problem, if it has a path but no customer. A *loop* is a closed ring, perhaps through
splitters, or a run whose two ends are both at the office or at splitter outputs. Each loop is
listed once, fiber by fiber.

## Opening a cable in mid-span

An `opening` lets a cable run past a closure that cuts only some of its fibers, as in
examples/street.plan. Its distance is from the cable's `from` end, and a cable can have any number.

    cable D1 from Hub to End length 1km fibers 8 per-tube 4 colors TIA
    opening D1 at Ash distance 250m
    splice D1:2 to S1:in at Ash
    splice S1:2 to D1:far:2 at Ash

- At an opening, `D1:2` is the end toward the cable's `from` place, and `D1:far:2` the end toward its
  `to` place. Ranges, colors and lists work with both. The sheet calls them `D1 toward Hub` and
  `D1 toward End`.
- A fiber is cut there exactly when a splice or a customer uses either end. The others add no splice
  and no loss. The sheet lists them under "Pass through, do not cut", and says which are in use.
- Cuts divide a fiber into *pieces*, such as `D1 (Ash to End)`. Each is traced and counted as a fiber
  of its own length, and `spare` covers them all.
- A piece of a cut fiber is *dead* if it has no path, isn't spare and has no splice or customer on
  either end. That's normal, so it isn't stranded and isn't a problem.
- If a customer's way back stops at an unspliced end of a cut, even one that has another customer on
  it, that closure's sheet has a second warning, which names them.

## What's proved, and what's only tested

The proofs cover the middle of the job. These steps before and after it are only tested, for every
rule below:

- **Reading the plan:** that a correct plan is accepted, that no line is lost, and that each cable,
  opening, splitter, splice, customer and spare gets the ends, colors, lengths, losses and limit that
  its line gives. Also that the quotes, `#` and lengths that could be misread are refused.
- **Printing:** that each list of results is printed in full, under the right heading and on the right
  closure's sheet. Also the layout, swatches, left-to-right marks, messages, command line and,
  except as a row says, the exit code.

A customer's *way back* is what you follow from their end toward the office, as far as the splices go.

| Proved | Only tested |
|-|-|
| **Colors.** In a row for a splice or a customer, each fiber has the colors that you reach by counting through its own cable. A row for several fibers stays in one tube, and has the right colors for its first and last. No two fibers of a cable have the same pair of colors, and naming a pair in a plan picks that fiber. | The colors in warnings, paths, loops and messages. That names which differ only in case, spacing or how they were typed count as one color. |
| **Short codes.** No two fibers of a cable have the same pair of colors under `--short`. A tube's color keeps its full name exactly when its code would also fit another tube of that cable, and likewise a fiber's color among the fibers. | Which letters make a code, and that codes are printed just when `--short` is given. That the rows and the exit code are the same either way. |
| **Double assignments.** An end that's assigned twice is always found, and paired with an earlier assignment of it. No other end is reported. In an accepted plan, no end is joined to two different things. | That the error names both lines, and that no sheet is printed. |
| **Wiring.** The splices that are traced are exactly those that are listed for the sheets. A splice joins the same two ends, with the same loss, in both directions. | That the office is connected to just the fibers that end in it, and that a splice's ends are in one closure. |
| **Cuts.** A fiber is cut in mid-span exactly where a splice or a customer uses one of its ends. Each piece runs from one cut or end of the cable to the next. | That a bad opening is refused. |
| **Openings.** A fiber is listed to pass through exactly when it isn't cut there. "In use" says yes exactly when a customer's light passes along it there. Each end of a cut has the right direction, as in `D1 toward Hub`. | |
| **Warnings about the plan.** If a problem is found, there are as many such warnings as sheets, and otherwise there are none. The exit code is then 1 if a problem was found and 0 if none was, or else it's 3. | That each sheet's warning is directly under its title, and its words and counts. That the exit code is 3 only if output was lost. |
| **Warnings about a cut.** A customer in such a warning really has no path, and the end that's listed has no splice. | That no customer is missed, and that the end is the one where their way back stops. |
| **Paths.** A fiber or a customer is said to reach the office exactly when the office's light gets to it: along fibers, across splices, and from a splitter's input to its outputs. A customer never has two paths. | The rows that `paths` prints, where a path is said to break, and "Runs between". |
| **Sheets.** Each splice and customer is listed for the place that it's in, in the plan's order. "Carries" names or counts exactly the customers whose light crosses the splice. It reads "(dark)" or "(no customer)" only if there are none, and "(dark)" exactly when neither end has light. "Leave unspliced" has exactly the fiber ends there that have nothing on them. | The tables of cables and splitters, the "Spare" column, and the order of the rows that list several fibers. |
| **Budgets.** Each piece, splice and splitter on a customer's path counts once, and a piece counts just the distance between its two ends. The total is their exact sum, rounded up to 0.001 dB. The result is `OVER` exactly when the unrounded sum is over the limit, and `NO PATH` exactly when there's no path. | The other columns, and the running totals that `paths` prints. |
| **Stranded fibers and spares.** A fiber or piece is stranded exactly when it has no path and is neither spare nor dead. It's dead exactly when it's a piece of a cut fiber, isn't spare and has nothing on either end. A spare is in use exactly when it's on a customer's way back. | The lists of idle fibers, unused spares and dead pieces, and the names and order of pieces. |
| **Loops.** If the plan has any loop, at least one is found. If it has none, none is. | That every loop is listed, once, with its own fibers. |
| **Problems.** Every customer who has no path or is over the limit is found, and no other. A plan is never called free of problems if it has such a customer, a stranded fiber, a spare in use or a loop. | |
| **Finishing.** Reading a plan's text, tracing it and writing each report never go on forever, whatever loops it has. | How long they take, and that they don't crash. |

These rules promise less than you might expect in two ways:

- A customer who has no path has no light, so "Carries" and "In use" leave them out. If the plan
  lacks one of their splices, the rest of their fibers can look unused. Every sheet then warns that
  the plan has problems, but doesn't say which fibers those are.
- Colors and codes are only told apart within one cable's tubes, or within its fibers. So BL can be
  Blue in one column and Black in the next. Letters of two alphabets that look alike count as
  different, in names and in codes.

Besides examples, an independent model sends light forward through small random networks, with
openings and without. It's compared with every table of the sheets, in full names and in codes, each
budget and path, the status of each piece and the pieces of each loop. Its limits are within 0.001 dB
of the losses. The same networks are printed with their names in other scripts, and a small model of a
viewer checks that no value changes columns. Scripts run the built program on a full disk, the largest
cables, a sequence of 100,000 colors, a long ring, a cable with 50,000 openings and a city of 92,160
customers, which takes about 2 seconds and 310 MB, or 3 seconds with Hebrew names.

Indexes, overflow and a few assumptions, such as that every fiber has been traced, are checked at
run time. If one failed, the tool would stop before it printed any report.
