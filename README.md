# splicesheet

This command is for people who plan fiber networks. You describe the cables, splices and customers in
a text file, called a *plan*. The program traces each fiber from the central office, tells the
technician which colors to join, and works out whether enough light reaches each customer. It also
finds fiber ends that are assigned twice, fibers that have no path to the office, and loops.

These words are used throughout:

- A *cable* holds tubes of fibers. Each fiber is known by the color of its tube and by its own color.
- A *splice* joins two fibers end to end.
- A *closure* is a sealed box where cables meet and their fibers are spliced. Its *splice sheet* tells
  the technician what to join there, and what to leave alone.
- A *splitter* sits in a closure, and divides the light from one input among several outputs.
- A customer's *loss budget* adds up the light that's lost on the way from the office, in fibers,
  splices and splitters. It compares that total, in decibels (dB), with an allowed limit.

## A first plan

This plan is in examples/small.plan. One fiber from the office is split between two customers.

    colors Std Blue Orange Green Brown
    defaults attenuation 0.35dB/km splice-loss 0.1dB limit 28dB
    office CO
    closure Oak
    premises Farm
    cable F1 from CO to Oak length 2km fibers 4 per-tube 4 colors Std
    cable D1 from Oak to Farm length 400m fibers 4 per-tube 2 colors Std
    splitter S1 at Oak outputs 2 loss 3.5dB
    splice F1:1 to S1:in at Oak
    splice S1:1-2 to D1:3-4 at Oak
    customer Ann on D1:3 at Farm
    customer Bo on D1:4 at Farm
    spare F1:2-4
    spare D1:1-2

From the top of this project, build the program and ask it for a report:

    stet build && cp tmp/main tmp/splicesheet
    tmp/splicesheet report examples/small.plan

It prints the closure's sheet, the customers' budgets and a check for problems:

    Splice sheet: Oak
    =================

    Cables
      Cable  Goes to  Length  Fibers  Per tube
      F1     CO       2000 m       4         4
      D1     Farm      400 m       4         2

    Splitters
      Splitter  Split  Loss (dB)  Free outputs
      S1        1x2        3.500             0

    Splices
      Part  No.  Tube  Fiber       Part  No.  Tube    Fiber   Carries
      F1      1  Blue  Blue   <->  S1     in  -       -       2 customers
      S1      1  -     -      <->  D1      3  Orange  Blue    Ann
      S1      2  -     -      <->  D1      4  Orange  Orange  Bo

    Leave unspliced
      Cable  Fibers  Tube  From    Through  Spare
      F1        2-4  Blue  Orange  Brown    yes
      D1        1-2  Blue  Blue    Orange   yes

    Loss budgets
    ============

    Losses are in dB, with counts in parentheses
      Customer  Length  Fiber    Splices  Splitters  Total   Limit  Margin  Result
      Ann       2400 m  0.840  (2) 0.200  (1) 3.500  4.540  28.000  23.460  ok
      Bo        2400 m  0.840  (2) 0.200  (1) 3.500  4.540  28.000  23.460  ok

    Problems
    ========

    None

    Fibers
    ======

    3 in service, 0 idle, 5 spare, 0 stranded

    Declared spares
      Cable  Fibers  Tube  From    Through  Runs between
      F1        2-4  Blue  Orange  Brown    the office and Oak
      D1        1-2  Blue  Blue    Orange   Oak and Farm

The last splice tells the technician to join the splitter's second output to the orange fiber in D1's
orange tube, and says that Bo depends on it.

## Running it

Each command reads one plan, which may be spread over several files.

| Command | Prints |
|-|-|
| `sheets FILE... [--closure NAME] [--short]` | each closure's splice sheet |
| `paths FILE... [--customer NAME]` | each customer's path, with the loss after every step |
| `budgets FILE...` | each customer's losses, total, limit and margin |
| `check FILE...` | the problems, and then the idle fibers, the declared spares and the dead pieces |
| `report FILE...` | the sheets, the budgets and the check |

There are larger plans to try. The first of these commands reads a plan in two files, the second adds
a file with each kind of problem, and the third reads a street whose cable is opened along its way.

    tmp/splicesheet report examples/network.plan examples/customers.plan
    tmp/splicesheet check examples/network.plan examples/customers.plan examples/faults.plan
    tmp/splicesheet report examples/street.plan

On a terminal of 256 colors, or with `--color`, the usual English color names also get a *swatch*,
which is a block of that color.

With `--short`, a sheet shows each color by its code, which is its first two letters in capitals, so
Orange is OR. If two tubes of a cable would have one code, or two of its fibers' colors would, those
keep their full names. So Blue is spelled out in a cable that also has Black fibers, and is BL in one
that doesn't.

A name, a color or a code that has a right-to-left character or an Arabic-Indic digit, as Hebrew and
Arabic ones do, is printed between two left-to-right marks (U+200E). They take no width, and keep it
under its heading. Plans and options take names without the marks, and errors have none.

The exit code says whether the plan is sound.

| Exit code | Meaning |
|-|-|
| 0 | The plan has no problems. |
| 1 | The output is complete, but the plan has a stranded fiber, a loop, a spare in use, or a customer who has no path or is over the limit. |
| 2 | The command line or the plan is wrong, as when an end is assigned twice. Only the errors are printed. |
| 3 | The output couldn't be written. |

Whenever the exit code is 1, every sheet has a warning like this under its title. The counts are those
of `check`. They and the exit code are about the whole plan, even with `--closure` or `--customer`.

    Warning: the plan has 1 customer without a path, 1 stranded fiber. Ask the planner before you cut.

## Limits to keep in mind

- Connectors add no loss, so the planner has to allow for them in the limit.
- Swatches need a terminal of 256 colors, or `--color`. The colors' names or codes are always printed.
- A file that's left off the command line may go unnoticed. Without the file of customers, live
  splices read "(no customer)", and the exit code can be 0.

## Writing a plan

A plan is UTF-8 text with one statement on each line. Files, lines and the fields after a
statement's first name can come in any order. A `#` at the start of a line or after a space begins
a comment, and double quotes go around a name that has spaces or a `#`. Brackets below mark what's
optional.

    colors SEQUENCE COLOR...
    defaults [attenuation 0.35dB/km] [splice-loss 0.1dB] [limit 28dB]
    office NAME
    closure NAME
    premises NAME
    cable NAME from PLACE to PLACE length 4.2km fibers 24 per-tube 12 colors SEQUENCE [tube-colors SEQUENCE] [attenuation 0.4dB/km]
    opening CABLE at CLOSURE distance 250m
    splitter NAME at CLOSURE outputs 8 loss 10.5dB
    splice ENDS to ENDS at CLOSURE [loss 0.05dB]
    customer NAME on END at PLACE [limit 25dB]
    spare FIBERS

- Fibers are numbered from 1, and fill one tube after another. `colors` is the sequence of the
  fibers in a tube, and also of the tubes unless there's a `tube-colors`.
- `F1:7` is a fiber, `F1:1-12` a range, `F1:Blue` a whole tube and `F1:Blue/Red` the red fiber in the
  blue tube. Commas make a list, as in `F1:1-4,9,Green`. A splitter has `S1:in`, and outputs such as
  `S1:1-8`.
- A `splice` joins the first end on its left to the first on its right, and so on.
- A customer is on one fiber end or splitter output, at premises or in a closure.
- Lengths are in `m` or `km`. A loss or a limit comes from its own line, or else from `defaults`.
  The tool has no built-in losses or colors.

These forms are refused, because they could be misread without any sign of it:

- **A word that begins with any quotation mark but the straight double one,** such as ' ‘ ’ “ ” „ or «.
  Write `"Light Blue"` and `"'s-Hertogenbosch"`. Such a mark is fine later in a word, as in `O'Brien`,
  and inside straight double quotes or a comment. Signs that aren't quotation marks, such as a
  backtick, ´ or ″, are ordinary characters, so they don't hold a name together and aren't refused.
- **A `#` with a digit directly after it, where it would begin a comment after a statement's words,**
  as in `at Unit #4 limit 1dB`. Write `"Unit #4"` for a name, or `# 4 spare` for a comment. A line
  that holds only a comment can begin with `#4`, and `#old` is fine anywhere. So `Unit #B` still begins
  a comment, and the rest of its line is lost unless you quote it.
- **A length or a distance in `m` with one to three digits, the first not 0, then a dot and exactly
  three digits.** `80.000m` could be 80 m or 80 km, so write `0.08km` or `80m` for one, and `80km` or
  `80000m` for the other. In every other form the dot is a decimal point, as in `4.250km`, `4.25m`,
  `0.250m` and `1250.500m`, and in every loss.

A fiber is *stranded* if it has no path to the office and isn't declared spare. It's *idle*, which
isn't a problem, if it has a path but no customer. A *loop* is a closed ring, perhaps through
splitters, or a run whose two ends are both at the office or at splitter outputs. Each loop is
listed once, fiber by fiber.

## Opening a cable in mid-span

An `opening` lets a cable run past a closure that cuts only some of its fibers, as in
examples/street.plan. Its distance is from the cable's `from` end, and a cable can have any number.

    cable D1 from Hub to End length 1km fibers 8 per-tube 4 colors TIA
    opening D1 at Ash distance 250m
    splice D1:2 to S1:in at Ash
    splice S1:2 to D1:far:2 at Ash

- At an opening, `D1:2` is the end toward the cable's `from` place, and `D1:far:2` the end toward its
  `to` place. Ranges, colors and lists work with both. The sheet calls them `D1 toward Hub` and
  `D1 toward End`.
- A fiber is cut there exactly when a splice or a customer uses either end. The others add no splice
  and no loss. The sheet lists them under "Pass through, do not cut", and says which are in use.
- Cuts divide a fiber into *pieces*, such as `D1 (Ash to End)`. Each is traced and counted as a fiber
  of its own length, and `spare` covers them all.
- A piece of a cut fiber is *dead* if it has no path, isn't spare and has no splice or customer on
  either end. That's normal, so it isn't stranded and isn't a problem.
- If a customer's way back stops at an unspliced end of a cut, even one that has another customer on
  it, that closure's sheet has a second warning, which names them.

## What's proved, and what's only tested

A rule that's *proved* has been checked by the compiler for every possible input. One that's *only
tested* has been tried on examples, and often on random plans too.

The proofs cover the middle of the job. These steps before and after it are only tested, for every
rule below:

- **Reading the plan:** that a correct plan is accepted, that no line is lost, and that each cable,
  opening, splitter, splice, customer and spare gets the ends, colors, lengths, losses and limit that
  its line gives. Also that the quotes, `#` and lengths that could be misread are refused.
- **Printing:** that each list of results is printed in full, under the right heading and on the right
  closure's sheet. Also the layout, swatches, left-to-right marks, messages, command line and,
  except as stated below, the exit code.

A customer's *way back* is what you follow from their end toward the office, as far as the splices go.

### The sheets

**Colors**
- In a row for a splice or a customer, each fiber is proved to have the colors that you reach by
  counting through its own cable.
- A row for several fibers is proved to stay in one tube, and to have the right colors for its first
  and last.
- It's proved that no two fibers of a cable have the same pair of colors, and that naming a pair in a
  plan picks that fiber.
- The colors in warnings, paths, loops and messages are only tested. So is the rule that names which
  differ only in case, spacing or how they were typed count as one color.

**Short codes**
- It's proved that no two fibers of a cable have the same pair of colors under `--short`.
- It's proved that a tube's color keeps its full name exactly when its code would also fit another
  tube of that cable. The same goes for a fiber's color among the fibers.
- It's only tested which letters make a code, that codes are printed just when `--short` is given, and
  that the rows and the exit code are the same either way.

**What a sheet lists**
- Each splice and customer is proved to be listed for the place that it's in, in the plan's order.
- "Carries" is proved to name or count exactly the customers whose light crosses the splice. It reads
  "(dark)" or "(no customer)" only if there are none, and "(dark)" exactly when neither end has light.
- "Leave unspliced" is proved to have exactly the fiber ends there that have nothing on them.
- The tables of cables and splitters, the "Spare" column, and the order of the rows that list several
  fibers are only tested.

**Cuts and openings**
- A fiber is proved to be cut in mid-span exactly where a splice or a customer uses one of its ends.
  Each piece runs from one cut or end of the cable to the next.
- A fiber is proved to be listed as passing through exactly when it isn't cut there. "In use" says yes
  exactly when a customer's light passes along it there.
- Each end of a cut is proved to have the right direction, as in `D1 toward Hub`.
- It's only tested that a bad opening is refused.

**Warnings about the plan**
- It's proved that there are as many such warnings as sheets if a problem is found, and none otherwise.
  The exit code is then 1 if a problem was found and 0 if none was, or else it's 3.
- A warning's words, its counts and its place directly under the title are only tested. So is the rule
  that the exit code is 3 only if output was lost.

**Warnings about a cut**
- It's proved that a customer in such a warning really has no path, and that the end that's listed has
  no splice.
- It's only tested that no customer is missed, and that the end is the one where their way back stops.

### Paths and budgets

**Wiring**
- It's proved that the splices that are traced are exactly those that are listed for the sheets. A
  splice joins the same two ends, with the same loss, in both directions.
- It's only tested that the office is connected to just the fibers that end in it, and that a splice's
  ends are in one closure.

**Paths**
- It's proved that a fiber or a customer is said to reach the office exactly when the office's light
  gets to it. Light goes along fibers, across splices, and from a splitter's input to its outputs.
- It's proved that a customer never has two paths.
- The rows that `paths` prints, where a path is said to break, and "Runs between" are only tested.

**Budgets**
- Each piece, splice and splitter on a customer's path is proved to count once, and a piece counts just
  the distance between its two ends. The total is their exact sum, rounded up to 0.001 dB.
- The result is proved to be `OVER` exactly when the unrounded sum is over the limit, and `NO PATH`
  exactly when there's no path.
- The other columns, and the running totals that `paths` prints, are only tested.

### Errors and problems

**Double assignments**
- It's proved that an end that's assigned twice is always found, and paired with an earlier assignment
  of it. No other end is reported.
- It's proved that no end in an accepted plan is joined to two different things.
- It's only tested that the error names both lines, and that no sheet is printed.

**Stranded fibers and spares**
- A fiber or piece is proved to be stranded exactly when it has no path and is neither spare nor dead.
  It's dead exactly when it's a piece of a cut fiber, isn't spare and has nothing on either end.
- A spare is proved to be in use exactly when it's on a customer's way back.
- The lists of idle fibers, unused spares and dead pieces are only tested, as are the names and order
  of pieces.

**Loops**
- It's proved that at least one loop is found if the plan has any, and that none is if it has none.
- It's only tested that every loop is listed, once, with its own fibers.

**Problems**
- It's proved that every customer who has no path or is over the limit is found, and no other.
- It's proved that a plan is never called free of problems if it has such a customer, a stranded fiber,
  a spare in use or a loop.

**Finishing**
- It's proved that reading a plan's text, tracing it and writing each report never go on forever,
  whatever loops it has.
- It's only tested how long they take, and that they don't crash.

### Gaps, tests and run-time checks

The proved rules promise less than you might expect in two ways:

- A customer who has no path has no light, so "Carries" and "In use" leave them out. If the plan
  lacks one of their splices, the rest of their fibers can look unused. Every sheet then warns that
  the plan has problems, but doesn't say which fibers those are.
- Colors and codes are only told apart within one cable's tubes, or within its fibers. So BL can be
  Blue in one column and Black in the next. Letters of two alphabets that look alike count as
  different, in names and in codes.

Besides examples, an independent model sends light forward through small random networks, with
openings and without. It's compared with every table of the sheets, in full names and in codes, each
budget and path, the status of each piece and the pieces of each loop. Its limits are within 0.001 dB
of the losses. The same networks are printed with their names in other scripts, and a small model of a
viewer checks that no value changes columns. Scripts run the built program on a full disk, the largest
cables, a sequence of 100,000 colors, a long ring, a cable with 50,000 openings and a city of 92,160
customers, which takes about 2 seconds and 310 MB, or 3 seconds with Hebrew names.

Indexes, overflow and a few assumptions, such as that every fiber has been traced, are checked at
run time. If one failed, the tool would stop before it printed any report.
