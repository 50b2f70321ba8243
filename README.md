# splicesheet

Traces optical fibers from the central office through closures and splitters. It prints a
color-coded splice sheet for every closure and a loss budget for every customer, and finds doubly
assigned fiber ends, stranded fibers and splicing loops.

## Running it

    stet build && cp tmp/main tmp/splicesheet
    tmp/splicesheet report examples/network.plan examples/customers.plan
    tmp/splicesheet check examples/network.plan examples/customers.plan examples/faults.plan

| Command | Prints |
|-|-|
| `sheets FILE... [--closure NAME]` | each closure's splice sheet |
| `paths FILE... [--customer NAME]` | each customer's path, with the loss after every step |
| `budgets FILE...` | each customer's losses, total, limit and margin |
| `check FILE...` | the problems, and then the idle fibers and the declared spares |
| `report FILE...` | the sheets, the budgets and the check |

Here's part of a sheet, where tubes of 12 meet tubes of 6. On a terminal, or with `--color`, the
usual English color names also get a swatch.

    Splices
      Part  No.  Tube    Fiber        Part  No.  Tube    Fiber  Carries
      F1     11  Blue    Rose    <->  D1      4  Blue    Brown  2 customers
      F1     12  Blue    Aqua    <->  D1      5  Blue    Slate  (no customer)
      F1     13  Orange  Blue    <->  D1      6  Blue    White  (no customer)
      F1     14  Orange  Orange  <->  D1      7  Orange  Blue   Clinic

| Exit code | Meaning |
|-|-|
| 0 | The plan has no problems. |
| 1 | The output is complete, but the plan has a stranded fiber, a loop, a spare in use, or a customer who has no path or is over the limit. |
| 2 | The command line or the plan is wrong, as when an end is assigned twice. Only the errors are printed. |
| 3 | The output couldn't be written. |

## Writing a plan

A plan is UTF-8 text with one statement on each line. Files, lines and the fields after a
statement's first name can come in any order. `#` begins a comment, and double quotes go around a
name that has spaces. Brackets below mark what's optional.

    colors SEQUENCE COLOR...
    defaults [attenuation 0.35dB/km] [splice-loss 0.1dB] [limit 28dB]
    office NAME
    closure NAME
    premises NAME
    cable NAME from PLACE to PLACE length 4.2km fibers 24 per-tube 12 colors SEQUENCE [tube-colors SEQUENCE] [attenuation 0.4dB/km]
    splitter NAME at CLOSURE outputs 8 loss 10.5dB
    splice ENDS to ENDS at CLOSURE [loss 0.05dB]
    customer NAME on END at PLACE [limit 25dB]
    spare FIBERS

- Fibers are numbered from 1, and fill one tube after another. `colors` is the sequence of the
  fibers in a tube, and also of the tubes unless there's a `tube-colors`.
- `F1:7` is a fiber, `F1:1-12` a range, `F1:Blue` a whole tube and `F1:Blue/Red` the red fiber in the
  blue tube. Commas make a list, as in `F1:1-4,9,Green`. A splitter has `S1:in`, and outputs such as
  `S1:1-8`.
- A `splice` joins the first end on its left to the first on its right, and so on.
- A customer is on one fiber end or splitter output, at premises or in a closure.
- Lengths are in `m` or `km`. A loss or a limit comes from its own line, or else from `defaults`.
  The tool has no built-in losses or colors.

A fiber is *stranded* if it has no path to the office and isn't declared spare. It's *idle*, which
isn't a problem, if it has a path but no customer. A *loop* is a closed ring, perhaps through
splitters, or a run whose two ends are both at the office or at splitter outputs. Each loop is
listed once, fiber by fiber.

## What's proved, and what's only tested

Proved, for every network that has been read:

- A fiber's two colors are the ones reached by counting through its own cable's tubes, and no other
  fiber of that cable has the same pair.
- A list of assignments is refused exactly when an end comes twice in it. Every repeat is paired
  with an earlier assignment of that end, and an accepted list loses none.
- The search for which ends reach the office always finishes, even with loops. It says that an end
  does exactly when stepping back from joint to joint gets there. A route is a chain of those steps.
- The list of stranded fibers has exactly the fibers that have no such path and aren't spare.
- Given the lengths, splices and splitters on a path, the total is their exact sum rounded up to
  0.001 dB, and it passes exactly when the unrounded sum is within the limit.

Only tested: reading a plan (including finding fibers by color, and turning lines into assignments),
the rule for one step back through a fiber or splitter, listing the losses along a route, finding
loops and spares in use (and that those walks finish), and all that's printed. Besides examples, the
printed splices, totals, verdicts, stranded fibers, spares and number of loops are compared with an
independent model on random networks. A city of 92,160 customers takes about 2 seconds and 300 MB.

Indexes and overflow are checked at run time.
