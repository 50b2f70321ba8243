import ./helpers { network_of }

fn loops_in(splices: Str) -> List<Text> {
  found = Survey(network_of("""
    cable F from CO to Oak length 2km fibers 2 per-tube 2 colors Std
    cable D from Oak to Elm length 1km fibers 2 per-tube 2 colors Std
    splitter S at Oak outputs 4 loss 7dB
    {splices}
    """))
  find(found).map(each => "{each.kind.name}: {each.lines(found.network).join("; ")}")
}

test "a working network has no loops" {
  expect loops_in("splice F:1 to S:in at Oak\nsplice S:1-2 to D:1-2 at Oak").is_empty()
}

test "a ring of fibers is reported once" {
  expect loops_in("splice D:1 to D:2 at Oak\nsplice D:1 to D:2 at Elm") == [
    "ring: D:1 (Blue/Blue) from Elm to Oak; D:2 (Blue/Orange) from Oak to Elm; "
      + "then spliced to D:1 (Blue/Blue) at Elm",
  ]
}

test "a splitter that feeds itself is one ring, however much hangs from it" {
  expect loops_in("splice S:1-2 to D:1-2 at Oak\nsplice S:3 to S:in at Oak")
    == ["ring: splitter output S:3 at Oak; then spliced to S:in at Oak"]
}

test "a path back to the office is reported once" {
  expect loops_in("splice F:1 to F:2 at Oak")
    == ["back_to_office: F:2 (Blue/Orange) from CO to Oak; F:1 (Blue/Blue) from Oak to CO"]
}

test "the office spliced to a splitter's output is reported once, lit or not" {
  expect loops_in("splice F:2 to S:1 at Oak")
    == ["into_output: F:2 (Blue/Orange) from CO to Oak; then spliced to S:1 at Oak"]
  expect loops_in("splice F:2 to S:1 at Oak\nsplice F:1 to S:in at Oak").size == 1
}

test "each pair of outputs that are spliced together is one loop, lit or not" {
  expect loops_in("{each("", "splice F:1 to S:in at Oak")}\nsplice S:1,3 to S:2,4 at Oak") == [
    "into_output: splitter output S:1 at Oak; then spliced to S:2 at Oak",
    "into_output: splitter output S:3 at Oak; then spliced to S:4 at Oak",
  ]
}

test "each piece is one step of a loop, however many openings it passes" {
  expect loops_in("""
    closure Ash
    closure Yew
    opening D at Ash distance 100m
    opening D at Yew distance 200m
    splice D:far:1 to D:far:2 at Ash
    splice D:1 to D:2 at Elm
    """)
    == [
      "ring: D:1 (Blue/Blue) from Elm to Ash; D:2 (Blue/Orange) from Ash to Elm; "
        + "then spliced to D:1 (Blue/Blue) at Elm",
    ]
}
