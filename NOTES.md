# Notes

## Open questions about the spec
- **Which fibers are "meant for service"?** Every fiber that isn't declared spare. So a fiber that
  the planner forgot is reported as stranded, even if nothing is spliced to it.
- **Is splicing a spare a double assignment?** No, since spares are often spliced through ahead of
  need. But a spare that a customer depends on is reported as a problem.
- **Do connectors add loss?** The spec lists distance, splices and splitters, so only those do. A
  joint at a splitter's input or output is a splice. The office's end and the customer's add nothing.
- **Should a splice on a customer's broken path name that customer?** It doesn't. It reads "(dark)",
  so a technician might reuse it. The customer is only reported as having no path.
- **Should a sheet warn that its plan has problems?** It doesn't. The warning goes to standard error,
  with exit code 1, so a sheet on paper can ask for a splice that makes a loop and not say so.
- **Should `#` after a space always begin a comment?** It does, so if `Unit #4` is always written
  without quotes, the place is `Unit`, and `at Unit #4 limit 12dB` loses its limit. Asking for a space
  after the `#` too would catch that, but would refuse comments such as `#todo`.

## Rules that must always hold
1. The tube and fiber colors on a sheet are the right ones in each cable, whatever size of tube the
   other cable has, and they never fit two fibers of one cable.
2. A fiber end that's assigned twice is always an error that names both assignments, and no sheet is
   printed from such a plan.
3. A fiber or a customer is said to reach the office exactly when the splices lead there.
4. A loss budget counts every length, splice and splitter on the path once, and a customer who is
   over the limit never passes, by however little.
5. Every fiber without a path is reported as stranded unless it's declared spare, and a spare is
   never reported as stranded.
6. A splicing loop is reported, and never hangs the tool.
7. A sheet never says that a splice is dark or has no customer if a customer's light crosses it,
   whichever way round it's written, and never lists a fiber that's in use there as one to leave.

## Other rules
- A plan has exactly one office and at most one `defaults` line. Every fiber that ends in the office
  is taken to be connected there.
- Light passes a splitter only from its input to its outputs, and all outputs have the same loss.
- Splices and splitters are only in closures. Premises get no sheet.
- A cable's two ends are in different places, and it can only be opened at those. A cable that's
  opened midway is written as two cables, and the fibers that pass through as splices of `0dB`.
- A color sequence never wraps around, so one that's too short for a cable is an error. Give striped
  tubes names of their own, such as `Blue-Black`.
- In a plan, names are the same if they differ only in invisible characters, in the kind or amount of
  space around their words, or in how an accent was typed. Colors also match whatever their case.
  `--closure` and `--customer` take a name exactly as it was declared.
- A color can't begin with a digit, or have a comma, a slash or a colon. No name can have a control
  character.
- Places, customers and color sequences each have their own names. Cables and splitters share theirs.
- Lines end in LF or CR LF. Any other line break between two pieces of text, such as a lone CR, is
  an error, even in a comment.
- A `#` that touches the word before it, outside quotes, is an error.
- A range has to rise. Declaring a fiber spare twice is harmless.
- Counts go up to 100,000, lengths to 10,000 km, losses to 1,000 dB and attenuations to 1,000 dB/km,
  so that sums can't overflow. A loss with over three decimals, or a length finer than a millimeter,
  is refused and not rounded.
- A total that equals the limit passes.
- Errors come in rounds: the form of lines, then colors and places, then cables and splitters, then
  splices, customers and spares. Only the first round that has any is reported.
- Sheets, splices and customers are printed in the plan's order, and a splice keeps its left and right.
- "Carries" only counts customers who have a path, so a splice on a broken path reads "(dark)".
- In "Carries", a name that begins with a parenthesis or ends in " customers" comes after
  "1 customer:", so that it can't be taken for "(dark)" or a count.
- A spare that a customer depends on is reported as that, and not as stranded, even if it's dark.
- A loop is reported even if it's dark or its fibers are spare.
- The exit code is about the whole plan, even with `--closure` or `--customer`.
