# Notes

## Open questions about the spec
- **Which fibers are "meant for service"?** Every fiber that isn't declared spare. So a fiber that
  the planner forgot is reported as stranded, even if nothing is spliced to it.
- **Is splicing a spare a double assignment?** No, since spares are often spliced through ahead of
  need. But a spare that a customer depends on is reported as a problem.
- **Do connectors add loss?** The spec lists distance, splices and splitters, so only those do. A
  joint at a splitter's input or output is a splice. The office's end and the customer's add nothing.

## Rules that must always hold
1. The tube and fiber colors on a sheet are the right ones in each cable, whatever size of tube the
   other cable has, and they never fit two fibers of one cable.
2. A fiber end that's assigned twice is always an error that names both assignments, and no sheet is
   printed from such a plan.
3. A fiber or a customer is said to reach the office exactly when the splices lead there.
4. A loss budget counts every length, splice and splitter on the path once, and a customer who is
   over the limit never passes, by however little.
5. Every fiber without a path is reported as stranded unless it's declared spare, and a spare is
   never reported as stranded.
6. A splicing loop is reported, and never hangs the tool.
