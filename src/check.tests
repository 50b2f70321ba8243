import ./helpers { network_of, squeezed_lines }

// The squeezed lines of the check.
fn check_lines(text: Str) -> List<Text> {
  found = Survey(network_of(text))
  var out = Page()
  add(edit out, found, Findings(found))
  squeezed_lines(out.text)
}

test "stranded fibers say how far their splices lead, even into a ring" {
  lines = check_lines("""
    cable D from Oak to Elm length 1km fibers 3 per-tube 3 colors Std
    splice D:1 to D:2 at Oak
    splice D:1 to D:2 at Elm
    """)
  expect lines.has(each("D 1-2 Blue Blue Orange a loop and a loop", "D 3 Blue Green Oak and Elm"))
}

test "pieces go by start, then end, then number, and only those of one name share a row" {
  lines = check_lines("""
    closure Yew
    closure Ash
    cable D from Oak to Elm length 1km fibers 6 per-tube 6 colors Std
    opening D at Ash distance 900m
    opening D at Yew distance 80m
    splice D:2,6 to D:far:2,6 at Ash
    splice D:3-4,6 to D:far:3-4,6 at Yew
    spare D:1-6
    """)
  expect lines.has("0 in service, 0 idle, 11 spare, 0 stranded")
  expect lines.filter(line => line.starts_with("D ")).map(line => line.cut_text(" Blue").0) == [
    "D (Oak to Yew) 3-4", "D (Oak to Yew) 6", "D (Oak to Ash) 2", "D 1", "D 5", "D (Yew to Ash) 6",
    "D (Yew to Elm) 3-4", "D (Ash to Elm) 2", "D (Ash to Elm) 6",
  ]
}

test "dead pieces are counted and listed last, and aren't a problem" {
  lines = check_lines("""
    cable F from Elm to CO length 1km fibers 2 per-tube 2 colors Std
    opening F at Oak distance 300m
    customer Ann on F:far:1 at Oak
    spare F:2
    """)
  expect lines[3] == "None" and lines.has("1 in service, 0 idle, 1 spare, 0 stranded, 1 dead")
  expect lines.last_items(3) == [
    "Dead: cut off, with nothing on either end",
    "Cable Fibers Tube From Through Runs between",
    "F (Elm to Oak) 1 Blue Blue Elm and Oak",
  ]
}
