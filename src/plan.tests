import ./helpers { mistakes_in, network_of }

const feeder = "cable F from CO to Oak length 2km fibers 12 per-tube 6 colors Std"

test "a cable takes the plan's attenuation unless it has its own, and can name a later line" {
  cables = network_of("""
    {feeder}
    cable D from Oak to Elm length 80m fibers 4 per-tube 2 colors Std tube-colors T attenuation 1dB/km
    colors T Red Black
    """).cables
  expect cables[0].length == 2000 and cables[0].attenuation == 0.4
  expect cables[1].length == 80 and cables[1].attenuation == 1
  expect cables[1].code.colors(3).tube == "Black" and cables[1].code.colors(3).fiber == "Blue"
}

table BadLine   | text: Str                              | message: Str {
  no_colors     | "colors T"                             | "list the colors after the sequence's name"
  same_color    | "colors T Red RED"                     | "the color `RED` comes twice in this sequence"
  number_color  | "colors T 2nd"                         | "the color `2nd` can't begin with a digit or have , / or :"
  slash_color   | "colors T Red/Black"                   | "the color `Red/Black` can't begin with a digit or have , / or :"
  comma_color   | "colors T Red,Black"                   | "the color `Red,Black` can't begin with a digit or have , / or :"
  colon_color   | "colors T Red:Black"                   | "the color `Red:Black` can't begin with a digit or have , / or :"
  unknown_place | "splitter S at Ash outputs 2 loss 3dB" | "there's no place named `Ash`"
  not_closure   | "splitter S at CO outputs 2 loss 3dB"  | "a splitter has to be in a closure, and `CO` isn't one"
  no_outputs    | "splitter S at Oak outputs 0 loss 3dB" | "`0` isn't a whole number from 1 to 100000"
  same_ends     | "cable D from Oak to Oak"              | "a cable's two ends have to be in different places"
}

test "a bad declaration is refused" {
  line = each(BadLine.all)
  expect mistakes_in(line.text) == ["plan:1: {line.message}"]
}

test "a cable needs enough colors" {
  expect mistakes_in(feeder.replace("per-tube 6", "per-tube 7"))
    == ["plan:1: `Std` has too few colors for 7 fibers in a tube"]
  expect mistakes_in(feeder.replace("fibers 12", "fibers 37"))
    == ["plan:1: `Std` has too few colors for 7 tubes"]
}

test "nothing is declared twice" {
  expect mistakes_in("{feeder}\nsplitter F at Oak outputs 2 loss 3dB")
    == ["plan:2: there's already a cable or splitter named `F`, at plan:1"]
  expect mistakes_in("premises Oak") == ["places:4: there's already a place named `Oak`, at plan:1"]
  expect mistakes_in("office Other") == ["places:3: there's already an office, at plan:1"]
  expect mistakes_in("defaults limit 1dB")
    == ["places:2: there's already a `defaults` line, at plan:1"]
  expect mistakes_in("colors Std Red")
    == ["places:1: there's already a color sequence named `Std`, at plan:1"]
  expect mistakes_in("{feeder}\ncustomer Ann on F:1 at Oak\ncustomer Ann on F:2 at Oak")
    == ["plan:3: there's already a customer named `Ann`, at plan:2"]
}

test "the planner has to supply the office and the losses" {
  (text, mistake) = each(
    ("", "the plan has no `office` line"),
    (
      "office CO\nclosure Oak\n{feeder}",
      "plan:3: this cable needs `attenuation`, or `attenuation` in a `defaults` line",
    ),
    ("office CO\ndefaults limit 28", "plan:2: `28` isn't {units.loss_form}"),
    ("office CO\ndefaults splice-loss 1", "plan:2: `1` isn't {units.loss_form}"),
    ("office CO\ndefaults attenuation 1dB", "plan:2: `1dB` isn't {units.attenuation_form}"),
  )
  expect mistakes_in(text, beside: "") == [mistake]
}

test "only the first round of errors is reported" {
  rounds: List<Text> = [
    "office",
    "colors T",
    "splitter S at Ash outputs 2 loss 3dB",
    "opening X at Oak distance 1m",
    "spare X:1",
  ]
  first = each(0..rounds.size)
  expect mistakes_in(rounds[first..].join("\n")) == mistakes_in(rounds[first])
  expect mistakes_in(rounds[first]).size == 1
}

test "every fiber that ends in the office is connected there, and at no other end" {
  (places, side) = each(("from CO to Oak", wiring.Side.from), ("from Oak to CO", wiring.Side.to))
  net = network_of("cable F {places} length 2km fibers 36 per-tube 6 colors Std")
  expect net.wiring.targets
    == Map.of(net.pieces(), piece => (End.fiber(piece, side), wiring.Target.office))
}

const equipment = """
  cable F from CO to Oak length 2km fibers 12 per-tube 6 colors Std
  cable D from Oak to Elm length 1km fibers 12 per-tube 4 colors Std
  splitter S at Oak outputs 4 loss 7dB
  """

table BadUse     | text: Str                      | message: Str {
  uneven         | "splice F:1-3 to D:1-2 at Oak" | "can't splice 3 ends to 2"
  uneven_right   | "splice F:1 to D:1-2 at Oak"   | "can't splice 1 end to 2"
  at_premises    | "splice F:1 to D:1 at Home"    | "a splice has to be in a closure, and `Home` isn't one"
  wrong_closure  | "splice F:1 to D:1 at Elm"     | "cable `F` doesn't end at `Elm`"
  far_splitter   | "splice D:1 to S:in at Elm"    | "splitter `S` isn't at `Elm`"
  in_office      | "splice F:1 to F:2 at CO"      | "a splice has to be in a closure, and `CO` isn't one"
  unknown_part   | "splice F:1 to X:1 at Oak"     | "there's no cable or splitter named `X`"
  no_output      | "splice S:5 to D:1 at Oak"     | "splitter `S` has no output `5`: its ports are `in` and 1-4"
  two_fibers     | "customer Ann on D:1-2 at Elm" | "a customer is on exactly one fiber or splitter output"
  on_input       | "customer Ann on S:in at Oak"  | "a customer can't be on a splitter's input"
  at_office      | "customer Ann on F:1 at CO"    | "a customer has to be at premises or a closure, and not the office"
  spare_splitter | "spare S:1"                    | "only fibers can be spare"
}

test "a bad splice, customer or spare is refused" {
  line = each(BadUse.all)
  expect mistakes_in("{equipment}\n{line.text}") == ["plan:4: {line.message}"]
}

test "an end that's assigned twice is an error that names both assignments" {
  expect mistakes_in(
    "{equipment}\nsplice F:5-6 to D:4-5 at Oak\ncustomer Ann on D:Orange/Blue at Oak"
  )
    == [
      """
        plan:5: D:5 (Orange/Blue) is assigned twice at Oak:
          plan:4: spliced to F:6 (Blue/White)
          plan:5: serves customer Ann
        """,
    ]
}

// Each way to assign an end. The two lines that a test makes share no other end.
fn assigning(end: Str, line: Int) -> (Text, Text) {
  other = "F:{line} (Blue/{if line == 4 { "Brown" } else { "Slate" }})"
  each(
    ("splice {end} to F:{line} at Oak", "spliced to {other}"),
    ("splice F:{line} to {end} at Oak", "spliced to {other}"),
    ("splice F:{line + 4},{line} to D:{line + 4},{end[2..]} at Oak", "spliced to {other}"),
    ("customer C{line} on {end} at Oak", "serves customer C{line}"),
  )
}

test "any two ways of assigning one end clash, however each of them names it" {
  (first, first_purpose) = assigning(each("D:5", "D:Orange/Blue"), 4)
  (second, second_purpose) = assigning(each("D:5-5", "D:orange/BLUE"), 5)
  expect mistakes_in("{equipment}\n{first}\n{second}") == [
    """
      plan:5: D:5 (Orange/Blue) is assigned twice at Oak:
        plan:4: {first_purpose}
        plan:5: {second_purpose}
      """,
  ]
}

test "an end that's listed twice on one line is assigned twice" {
  expect mistakes_in("{equipment}\nsplice S:1,1 to D:1-2 at Oak") == [
    """
      plan:4: S:1 is assigned twice at Oak:
        plan:4: spliced to D:1 (Blue/Blue)
        plan:4: spliced to D:2 (Blue/Orange)
      """,
  ]
}

test "a double assignment doesn't hide the round's other mistakes" {
  lines = "spare X:1\ncustomer Ann on S:1 at Oak\ncustomer Bo on S:1 at Oak"
  expect mistakes_in("{equipment}\n{lines}").map(message => message.lines()[0][..]).join("; ")
    == "plan:4: there's no cable or splitter named `X`; plan:6: S:1 is assigned twice at Oak:"
}

test "every repeat is reported, even of an end whose first splice was itself a repeat" {
  splices = "splice F:1 to S:in at Oak\nsplice F:2 to S:in at Oak\nsplice F:2 to D:1 at Oak"
  expect mistakes_in("{equipment}\n{splices}").map(message => message.lines()[0][..]).join("; ")
    == "plan:5: S:in is assigned twice at Oak:; plan:6: F:2 (Blue/Orange) is assigned twice at Oak:"
}

test "an end can't be spliced to itself, but a fiber's two ends are assigned separately" {
  expect mistakes_in("{equipment}\nsplice D:1 to D:1 at Oak").size == 1
  expect mistakes_in("{equipment}\nsplice D:1 to D:2 at Oak\nsplice D:1 to D:2 at Elm").is_empty()
}

test "a color can't come twice by hiding a character that doesn't show" {
  expect mistakes_in("colors T Blue Red Blue\u{200b}")
    == ["plan:1: the color `Blue\u{200b}` comes twice in this sequence"]
  expect mistakes_in("colors T \"Light Blue\" \"Light\u{a0}Blue\"")
    == ["plan:1: the color `Light\u{a0}Blue` comes twice in this sequence"]
}

// Each way to type "Café Oak" that a reader couldn't tell from the plain one.
fn disguised() -> Text {
  hidden: List<Str> = ["\u{ad}", "\u{200b}", "\u{200d}", "\u{2060}", "\u{fe0f}", "\u{feff}"]
  spaces: List<Str> = [" ", "\u{a0}", "\u{2009}", "\u{202f}", "\u{3000}"]
  var forms: List<Text> = ["Cafe\u{301} Oak"]
  for extra in hidden {
    forms.extend(["Caf{extra}é Oak", "Cafe{extra}\u{301} Oak", "Café {extra} Oak"])
  }

  for space in spaces {
    forms.extend(["Café{space}{space}Oak", "Café{space}\u{200b}Oak"])
  }

  for edge in hidden + spaces { forms.extend(["{edge}Café Oak", "Café Oak{edge}"]) }
  each(forms)
}

// Each way to declare two things of one kind.
fn declaring(a: Str, b: Str) -> Text {
  cable = "from Oak to Elm length 1m fibers 1 per-tube 1 colors Std"
  each(
    "colors T \"{a}\" \"{b}\"",
    "colors \"{a}\" Red\ncolors \"{b}\" Red",
    "closure \"{a}\"\npremises \"{b}\"",
    "cable \"{a}\" {cable}\ncable \"{b}\" {cable}",
    "cable \"{a}\" {cable}\nsplitter \"{b}\" at Oak outputs 2 loss 3dB",
    "{equipment}\ncustomer \"{a}\" on F:1 at Oak\ncustomer \"{b}\" on F:2 at Oak",
  )
}

test "two names of one kind are refused if they print alike" {
  expect mistakes_in(declaring("Café Oak", disguised())).size == 1
}

test "names that a reader can tell apart are all accepted" {
  expect mistakes_in(declaring("Café Oak", each("Cafe Oak", "CaféOak", "Café-Oak"))).is_empty()
}

test "a name or a color is found by any spelling that prints like it" {
  (declared, used) = each(("Café Oak", disguised()), (disguised(), "Café Oak"))
  net = network_of("""
    colors T Red "{declared}"
    premises "{declared}"
    cable D from Oak to "{used}" length 1m fibers 4 per-tube 2 colors T
    spare "D:{used}/{used}"
    """)
  expect net.spares.keys().map(fiber => fiber.number) == [4]
}

test "what doesn't show can't be a whole color, or hide that one begins with a digit" {
  expect mistakes_in("colors T Red \"{each("\u{ad}", "\u{fe0f} ", " 2", "\u{200b}2")}\"").size == 1
}

// D runs past Ash, and may be opened at Yew too.
const street = """
  {equipment}
  closure Ash
  closure Yew
  opening D at Ash distance 250m
  """

table BadOpening | text: Str                          | message: Str {
  unknown_cable  | "opening X at Yew distance 1m"     | "there's no cable or splitter named `X`"
  splitter       | "opening S at Yew distance 1m"     | "only a cable can be opened"
  unknown_place  | "opening D at Fir distance 1m"     | "there's no place named `Fir`"
  at_premises    | "opening D at Home distance 1m"    | "an opening has to be in a closure, and `Home` isn't one"
  at_office      | "opening D at CO distance 1m"      | "an opening has to be in a closure, and `CO` isn't one"
  at_from_end    | "opening D at Oak distance 1m"     | "cable `D` ends at `Oak`, so it can't have an opening there"
  at_to_end      | "opening D at Elm distance 1m"     | "cable `D` ends at `Elm`, so it can't have an opening there"
  no_distance    | "opening D at Yew"                 | "this opening needs `distance`"
  at_zero        | "opening D at Yew distance 0m"     | "the distance has to be over 0 m and under the cable's 1000 m"
  at_length      | "opening D at Yew distance 1000m"  | "the distance has to be over 0 m and under the cable's 1000 m"
  past_length    | "opening D at Yew distance 2km"    | "the distance has to be over 0 m and under the cable's 1000 m"
  same_closure   | "opening D at Ash distance 1m"     | "cable `D` is already opened in `Ash`, at plan:6"
  same_distance  | "opening D at Yew distance 0.25km" | "cable `D` is already opened at that distance, at plan:6"
}

test "a bad opening is refused" {
  line = each(BadOpening.all)
  expect mistakes_in("{street}\n{line.text}") == ["plan:7: {line.message}"]
}

test "an opening can be a millimeter from another or from an end, and can come before its cable" {
  distance = each("0.001m", "0.249999km", "0.250001km", "0.999999km")
  expect mistakes_in("opening D at Yew distance {distance}\n{street}").is_empty()
}

test "two cables can be opened in one closure, at the same distance" {
  expect mistakes_in("{street}\nopening F at Ash distance 250m").is_empty()
}

// Each piece of D:1, from one distance to another.
fn pieces_left(lines: Str) -> Text {
  net = network_of("{street}\nopening D at Yew distance 100m\n{lines}")
  pieces = net.pieces().filter(piece => Int(piece.fiber.cable) == 1 and piece.fiber.number == 1)
  pieces.map(piece => "{piece.from.units / 1000}-{piece.to.units / 1000}").join(" ")
}

test "a fiber is cut at just the openings where either of its ends is used" {
  end = each("D:1", "D:far:1")
  use = each(
    "customer Ann on {end}",
    "splice {end} to D:2",
    "splice D:far:2 to {end}",
    "splice D:1 to D:far:1",
  )
  expect pieces_left("{use} at Ash") == "0-250 250-1000"
  expect pieces_left("{use} at Ash\ncustomer Bo on {end} at Yew") == "0-100 100-250 250-1000"
  expect pieces_left("splice D:2 to D:far:2 at Ash\nspare D:1\ncustomer Ann on D:1 at Elm")
    == "0-1000"
}

test "ranges, colors and lists select far ends too" {
  net = network_of("{street}\nsplice D:1-8 to D:far:2-3,Green,Orange/Blue,1 at Ash")
  expect net.splices.map(splice => {
    :fiber(piece, :from) = splice.right else return 0
    piece.fiber.number
  }) == [2, 3, 9, 10, 11, 12, 5, 1]
}

table BadFar  | text: Str                            | message: Str {
  at_to_end   | "customer Ann on D:far:1 at Elm"     | "cable `D` has no opening at `Elm`, so it has no `far` ends there"
  at_from_end | "splice F:1 to D:far:1 at Oak"       | "cable `D` has no opening at `Oak`, so it has no `far` ends there"
  other_cable | "splice D:1 to F:far:1 at Ash"       | "cable `F` has no opening at `Ash`, so it has no `far` ends there"
  splitter    | "splice S:far:1 to D:1 at Oak"       | "splitter `S` has no `far` ends"
  spare       | "spare D:far:1"                      | "a spare is a whole fiber, so it can't be `far`"
  twice       | "customer Ann on D:far:far:1 at Ash" | "there's no cable or splitter named `D:far:far`"
  unknown     | "customer Ann on X:far:1 at Ash"     | "there's no cable or splitter named `X:far`"
}

test "`far` is refused except at an opening of that cable" {
  line = each(BadFar.all)
  expect mistakes_in("{street}\n{line.text}") == ["plan:7: {line.message}"]
}

test "a part that's really named D:far keeps its meaning, and can have far ends of its own" {
  net = network_of("""
    {street}
    cable D:far from Ash to Elm length 9m fibers 2 per-tube 2 colors Std
    opening D:far at Yew distance 1m
    customer Ann on D:far:1 at Ash
    customer Bo on D:far:far:2 at Yew
    spare D:far:2
    """)
  expect net.customers.map(customer => net.label(customer.end))
    == ["D:far:1 (Blue/Blue)", "D:far:2 (Blue/Orange)"]
  expect net.customers[1].end is :fiber(piece, :from) and piece.from == 1
  expect net.spares.keys().map(fiber => Int(fiber.cable)) == [2]
}

test "each end of a cut is assigned once, and the error says which end it is" {
  (end, mate) = each(("D", "D:far"), ("D:far", "D"))
  lines = "splice {end}:1 to {mate}:1 at Ash\ncustomer Ann on {end}:Blue/Blue at Ash"
  expect mistakes_in("{street}\n{lines}") == [
    """
      plan:8: {end}:1 (Blue/Blue) is assigned twice at Ash:
        plan:7: spliced to {mate}:1 (Blue/Blue)
        plan:8: serves customer Ann
      """,
  ]
}

// The millimeters that a word gives as a cable's length or an opening's distance, unless it's
// refused for having two readings.
fn millimeters_in(word: Str) -> Int? {
  is_distance = each(false, true)
  text = "cable F from CO to Oak fibers 1 per-tube 1 colors Std length "
    + if is_distance { "10000km\nopening F at Elm distance {word}" } else { word }
  if mistakes_in(text) is [mistake] {
    expect mistake.starts_with("plan:{text.lines().size}: `{word}` can be read two ways")
    return none
  }

  cable = network_of(text).cables[0]
  if is_distance { cable.openings.keys()[0].units } else { cable.length.units }
}

type Kilometers = Int where 1 <= it <= 999
type Remainder = Int where 0 <= it <= 999

test "meters with a dot between thousands are refused" (thousands: Kilometers, rest: Remainder) {
  expect millimeters_in("{each("", "+")}{thousands}.{rest.zero_pad(3)}m") is none
}

test "every other way to write a length keeps its meaning" (whole: Kilometers, rest: Remainder) {
  decimals = rest.zero_pad(3)
  exact = whole * 1000 + rest
  (word, millimeters) = each(
    ("{whole}{decimals}m", exact * 1000),
    ("{whole}.{decimals}km", exact * 1000),
    ("{whole}.{decimals}0m", exact),
    ("{whole}.{decimals[..2]}m", exact - rest % 10),
    ("{whole}.{decimals[..1]}e0m", exact - rest % 100),
    ("0{whole % 100}.{decimals[..2]}1m", whole % 100 * 1000 + rest - rest % 10 + 1),
    (".{whole.zero_pad(3)}m", whole),
    ("{1000 + whole}.{decimals}m", 1_000_000 + exact),
  )
  expect millimeters_in(word) == millimeters
}

test "a length with two readings is an error in the first round, and a name like it is none" {
  mistakes = mistakes_in("colors T\nclosure\n{feeder.replace("2km", "2.000m")}")
  expect mistakes.map(mistake => mistake.cut(' ').0) == ["plan:2:", "plan:3:"]
  expect mistakes_in("closure 2.000m\n{feeder.replace("Oak", "2.000m")}").is_empty()
}
