import ./helpers { network_of }

table Break  | extra: Str                  | explanation: Str {
  open_fiber | ""                          | "D:1 (Blue/Blue) isn't spliced at Oak"
  open_input | "splice D:1 to S:1 at Oak"  | "S:in isn't spliced at Oak"
  into_input | "splice D:1 to S:in at Oak" | "it leads into a splitter's input, S:in at Oak"
  neighbor   | "customer Bo on D:1 at Oak" | "it leads to customer Bo at Oak"
  ring       | "splice D:1 to S:1 at Oak\nsplice S:2 to S:in at Oak" | "it leads into a loop through S:2 at Oak"
}

test "a customer without a path is told where it breaks, and gets no total" {
  case = each(Break.all)
  found = Survey(network_of("""
    cable D from Oak to Home length 50m fibers 1 per-tube 1 colors Std
    splitter S at Oak outputs 2 loss 3dB
    customer Ann on D:1 at Home
    {case.extra}
    """))
  var out = Page()
  add_paths(edit out, found, "Ann")
  expect out.text.ends_with("\nAnn, at Home\n  No path: {case.explanation}\n")
  expect budget_row(found, found.network.customers[0]).last() == Cell.text("NO PATH")
}
