import ./helpers { mistakes_in, network_of }

const feeder = "cable F from CO to Oak length 2km fibers 12 per-tube 6 colors Std"

fn mistake_alone(text: Str) -> Text {
  _ = read_network([File { name: "plan", text }]) catch rejected {
    return rejected.mistakes.map(mistake => mistake.text()).join("\n")
  }

  ""
}

test "a cable takes the plan's attenuation unless it has its own, and can name a later line" {
  cables = network_of("""
    {feeder}
    cable D from Oak to Elm length 80m fibers 4 per-tube 2 colors Std tube-colors T attenuation 1dB/km
    colors T Red Black
    """).cables
  expect cables[0].length == 2000 and cables[0].attenuation == 0.4
  expect cables[1].length == 80 and cables[1].attenuation == 1
  expect cables[1].code.colors(3).tube == "Black" and cables[1].code.colors(3).fiber == "Blue"
}

table BadLine   | text: Str                              | message: Str {
  no_colors     | "colors T"                             | "list the colors after the sequence's name"
  same_color    | "colors T Red RED"                     | "the color `RED` comes twice in this sequence"
  number_color  | "colors T 2nd"                         | "the color `2nd` can't begin with a digit or have , / or :"
  slash_color   | "colors T Red/Black"                   | "the color `Red/Black` can't begin with a digit or have , / or :"
  unknown_place | "splitter S at Ash outputs 2 loss 3dB" | "there's no place named `Ash`"
  not_closure   | "splitter S at CO outputs 2 loss 3dB"  | "a splitter has to be in a closure, and `CO` isn't one"
  no_outputs    | "splitter S at Oak outputs 0 loss 3dB" | "`0` isn't a whole number from 1 to 100000"
  same_ends     | "cable D from Oak to Oak"              | "a cable's two ends have to be in different places"
}

test "a bad declaration is refused" {
  line = each(BadLine.all)
  expect mistakes_in(line.text) == ["plan:1: {line.message}"]
}

test "a cable needs enough colors" {
  expect mistakes_in(feeder.replace("per-tube 6", "per-tube 7"))
    == ["plan:1: `Std` has too few colors for 7 fibers in a tube"]
  expect mistakes_in(feeder.replace("fibers 12", "fibers 37"))
    == ["plan:1: `Std` has too few colors for 7 tubes"]
}

test "nothing is declared twice" {
  expect mistakes_in("{feeder}\nsplitter F at Oak outputs 2 loss 3dB")
    == ["plan:2: there's already a cable or splitter named `F`, at plan:1"]
  expect mistakes_in("premises Oak") == ["places:4: there's already a place named `Oak`, at plan:1"]
  expect mistakes_in("office Other") == ["places:3: there's already an office, at plan:1"]
  expect mistakes_in("defaults limit 1dB")
    == ["places:2: there's already a `defaults` line, at plan:1"]
}

test "the planner has to supply the office and the losses" {
  expect mistake_alone("") == "the plan has no `office` line"
  expect mistake_alone("office CO\nclosure Oak\n{feeder}")
    == "plan:3: this cable needs `attenuation`, or `attenuation` in a `defaults` line"
  expect mistake_alone("office CO\ndefaults limit 28") == "plan:2: `28` isn't {units.loss_form}"
}
