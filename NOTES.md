# Notes

## Rules that must always hold
1. The tube and fiber colors on a sheet are the right ones in each cable, whatever size of tube the
   other cable has, and they never fit two fibers of one cable, even as short codes.
2. A fiber end that's assigned twice is always an error that names both assignments, and no sheet is
   printed from such a plan.
3. A fiber or a customer is said to reach the office exactly when the splices lead there.
4. A loss budget counts exactly the distance that the light travels, and each splice and splitter on
   its path once, so openings that cut nothing on that path never change it. A customer who is over
   the limit never passes, by however little.
5. Every fiber or piece without a path is reported as stranded unless it's declared spare or is dead,
   and a spare is never reported as stranded. Only a piece of a cut fiber can be dead, and only if it
   has no splice or customer on either end.
6. A splicing loop is always reported, even if it's dark or its fibers are spare, and it never hangs
   the tool.
7. A sheet never makes something look unused if a customer's light passes it there. Such a splice
   never reads as dark or as having no customer, whichever way round it's written. Such a fiber is
   never listed as one to leave, or as passing through and not in use.
8. A fiber is cut at an opening exactly when a splice or a customer there uses either of its ends.
   Every fiber there is either cut or listed to pass through, never both. Light crosses a cut only by
   splices.
9. `--short` changes only what a sheet calls the colors, and never its rows, their order or the exit
   code. Without it, every color has its full name.
10. Every sheet warns that the plan has problems exactly when the exit code is 1.
11. In a viewer that follows Unicode's right-to-left rules, a row's values stand in the order of their
    headings, whatever script the names are in.

## Other rules

### Reading a plan
- Lines end in LF or CR LF. Any other line break between two pieces of text, such as a lone CR, is
  an error, even in a comment.
- A `#` that touches the word before it, outside quotes, is an error.
- The quotation marks that can't begin a word are those with Unicode's Quotation_Mark property, and the
  ornaments that are named as one, such as ❝. The digit in the refused `Unit #4` can be of any script.
  Invisible characters hide neither.
- `+80.000m` and `"80.000m"` are refused as lengths, like `80.000m`.
- Counts go up to 100,000, lengths to 10,000 km, losses to 1,000 dB and attenuations to 1,000 dB/km,
  so that sums can't overflow. A loss with over three decimals, or a length finer than a millimeter,
  is refused and not rounded. A range has to rise.
- Errors come in rounds: the form of lines, then colors and places, then cables and splitters, then
  openings, then splices, customers and spares. Only the first round that has any is reported.

### Names and colors
- In a plan, names are the same if they differ only in invisible characters, in the kind or amount of
  space around their words, or in how an accent was typed. Colors also match whatever their case.
  `--closure` and `--customer` take a name exactly as it was declared.
- Places, customers and color sequences each have their own names. Cables and splitters share theirs.
- A color can't begin with a digit, or have a comma, a slash or a colon. No name can have a control
  character.
- A color sequence never wraps around, so one that's too short for a cable is an error. Give striped
  tubes names of their own, such as `Blue-Black`.
- A color's code is its first two letters as they look on paper, each made a capital if it has one.
  Digits count as letters, and spaces and signs are skipped, so `t1` is T1 and `B-W` is BW. A name
  with no letters is its own code. A plan can't give a color its own code.
- A color keeps its full name under `--short` if its code reads like the code or the name of another
  of the cable's tubes or, for a fiber's color, of its fibers. Colors of the sequence that the cable
  doesn't reach don't count.
- A name, a color or a code gets left-to-right marks if it has a character of Unicode's bidirectional
  class R, AL or AN. Persian digits such as ۳ are drawn as 0 to 9 are, so they don't count. A code goes
  by its own letters, and not by the rest of its color's name.

### The network
- A plan has exactly one office and at most one `defaults` line. Every fiber that ends in the office
  is taken to be connected there.
- Splices and splitters are only in closures. Premises get no sheet.
- A cable's two ends are in different places. An opening is in a closure that's neither of them,
  strictly between zero and the cable's length. No two openings of a cable share a closure or a
  distance, and the error is on the later line.
- `far` is an error except in a splice or a customer at an opening of that cable, so also in `spare`.
  A part that's really named `D1:far` keeps its meaning, even at an opening of `D1`.
- A spare may be spliced or declared twice, and neither is a double assignment. One that a customer
  depends on is reported as a spare in use, even if it's dark.
- A joint at a splitter's input or output is a splice, and the office's end and the customer's add no
  loss. All of a splitter's outputs have the same loss.

### Reports
- Sheets, splices and customers are printed in the plan's order, and a splice keeps its left and right.
- At an opening, "Cables" and "Leave unspliced" have the side toward the cable's `from` place first.
  The sheets at a cable's own ends name it plainly, wherever its fibers are cut.
- The warning about a cut comes after the one about the whole plan. Two customers on the two cut ends
  of one piece are each listed in that warning on the other's sheet.
- In "Carries", a name that begins with a parenthesis or ends in " customers" comes after
  "1 customer:", so that it can't be taken for "(dark)" or a count.
- The check names a piece in its cable's direction. Within a cable, its lists go by where a piece
  starts, then where it ends, then number, and only pieces of one name share a row. Dead pieces are
  only counted if there are any.
- The error for an end that's assigned twice says `D1:far:3` for a far end. Paths, loops and the
  reasons for having no path name just the fiber and the places.
