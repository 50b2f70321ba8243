import ./helpers { network_of }

test "stranded fibers say how far their splices lead, even into a ring" {
  found = Survey(network_of("""
    cable D from Oak to Elm length 1km fibers 3 per-tube 3 colors Std
    splice D:1 to D:2 at Oak
    splice D:1 to D:2 at Elm
    """))
  var out = Page()
  add(edit out, found, Findings(found))
  lines = out.text.lines().map(line => line.words().list().join(" "))
  expect lines.has(each("D 1-2 Blue Blue Orange a loop and a loop", "D 3 Blue Green Oak and Elm"))
}
