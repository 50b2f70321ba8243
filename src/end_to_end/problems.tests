// The check's lists of problems and of fibers.
import server/scenarios { CommandResult }
import ../main { run_on, with_tool }
import ./plans { example, example_faults, files_of }

test "the check lists each kind of problem, and stranded fibers apart from spares" with scenarios {
  report = """
    Problems
    ========

    1 customer without a path, 1 customer over the limit, 1 splicing loop, 1 spare in use, 4 stranded fibers

    No path to the office
      Customer  Going back toward the office
      Mill      D1:8 (Orange/Orange) isn't spliced at Oak

    Over the loss limit
      Customer  Total (dB)  Limit (dB)
      Kiosk         12.468      12.000

    Splicing loop 1: Light would return to the office
      F1:13 (Orange/Blue) from CO to Oak
      D1:6 (Blue/White) from Oak to Elm
      D1:5 (Blue/Slate) from Elm to Oak
      F1:12 (Blue/Aqua) from Oak to CO

    Declared spare, but a customer depends on them
      Cable  Fibers  Tube    From    Through  Customer
      D1          8  Orange  Orange           Mill

    Stranded: not spare, and no path to the office
      Cable  Fibers  Tube    From    Through  Runs between
      Drop3       1  Blue    Blue             Oak and Mill
      Drop3       2  Blue    Orange           Elm and Mill
      Drop3     3-4  Orange  Blue    Orange   Elm and Mill

    Fibers
    ======

    7 in service, 4 idle, 29 spare, 4 stranded

    Idle: a path to the office, but no customer
      Cable  Fibers  Tube    From   Through  Runs between
      F1         12  Blue    Aqua            the office and the office
      F1         13  Orange  Blue            the office and the office
      D1        5-6  Blue    Slate  White    the office and the office

    Declared spares
      Cable  Fibers  Tube    From    Through  Runs between
      F1       1-10  Blue    Blue    Violet   the office and Oak
      F1      15-24  Orange  Green   Aqua     the office and Oak
      D1        1-3  Blue    Blue    Green    Oak and Elm
      D1       9-12  Orange  Green   White    Oak and Elm
      Drop2       2  Blue    Orange           Elm and Clinic
    """
  with_tool(() => {
    stderr = "splicesheet: the plan has {report.lines()[3]}\n"
    expect run_on("check", example(example_faults))
      == CommandResult { exit_code: 1, stdout: "{report}\n", stderr }
  })
}

test "a ring of spares and light that would enter an output are both loops" with scenarios {
  text = """
    colors TIA Blue Orange Green Brown Slate White Red Black Yellow Violet Rose Aqua
    defaults attenuation 0.35dB/km splice-loss 0.1dB limit 28dB
    office CO
    closure Hub
    closure End
    cable F1 from CO to Hub length 2km fibers 1 per-tube 1 colors TIA
    cable D1 from Hub to End length 1km fibers 2 per-tube 2 colors TIA
    splitter S1 at Hub outputs 2 loss 3dB
    splice F1:1 to S1:2 at Hub
    splice D1:1 to D1:2 at Hub
    splice D1:1 to D1:2 at End
    spare D1:1-2
    """
  printed = """
    Problems
    ========

    2 splicing loops

    Splicing loop 1: Light would enter a splitter by an output
      F1:1 (Blue/Blue) from CO to Hub
      then spliced to S1:2 at Hub

    Splicing loop 2: A closed ring, which light can't enter
      D1:1 (Blue/Blue) from End to Hub
      D1:2 (Blue/Orange) from Hub to End
      then spliced to D1:1 (Blue/Blue) at End

    Fibers
    ======

    0 in service, 1 idle, 2 spare, 0 stranded

    Idle: a path to the office, but no customer
      Cable  Fibers  Tube  From  Through  Runs between
      F1          1  Blue  Blue           the office and Hub

    Declared spares
      Cable  Fibers  Tube  From  Through  Runs between
      D1        1-2  Blue  Blue  Orange   a loop and a loop
    """
  stderr = "splicesheet: the plan has 2 splicing loops\n"
  with_tool(() => {
    expect run_on("check", files_of(text))
      == CommandResult { exit_code: 1, stdout: "{printed}\n", stderr }
  })
}
