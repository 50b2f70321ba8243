// The check's lists of problems and of fibers.
import server/scenarios { CommandResult }
import ../main { run_on, with_tool }
import ./plans { example, example_faults }

test "the check lists each kind of problem, and stranded fibers apart from spares" with scenarios {
  report = """
    Problems
    ========

    1 customer without a path, 1 customer over the limit, 1 splicing loop, 1 spare in use, 4 stranded fibers

    No path to the office
      Customer  Going back toward the office
      Mill      D1:8 (Orange/Orange) isn't spliced at Oak

    Over the loss limit
      Customer  Total (dB)  Limit (dB)
      Kiosk         12.468      12.000

    Splicing loop 1: Light would return to the office
      F1:13 (Orange/Blue) from CO to Oak
      D1:6 (Blue/White) from Oak to Elm
      D1:5 (Blue/Slate) from Elm to Oak
      F1:12 (Blue/Aqua) from Oak to CO

    Declared spare, but a customer depends on them
      Cable  Fibers  Tube    From    Through  Customer
      D1          8  Orange  Orange           Mill

    Stranded: not spare, and no path to the office
      Cable  Fibers  Tube    From    Through  Runs between
      Drop3       1  Blue    Blue             Oak and Mill
      Drop3       2  Blue    Orange           Elm and Mill
      Drop3     3-4  Orange  Blue    Orange   Elm and Mill

    Fibers
    ======

    7 in service, 4 idle, 29 spare, 4 stranded

    Idle: a path to the office, but no customer
      Cable  Fibers  Tube    From   Through  Runs between
      F1         12  Blue    Aqua            the office and the office
      F1         13  Orange  Blue            the office and the office
      D1        5-6  Blue    Slate  White    the office and the office

    Declared spares
      Cable  Fibers  Tube    From    Through  Runs between
      F1       1-10  Blue    Blue    Violet   the office and Oak
      F1      15-24  Orange  Green   Aqua     the office and Oak
      D1        1-3  Blue    Blue    Green    Oak and Elm
      D1       9-12  Orange  Green   White    Oak and Elm
      Drop2       2  Blue    Orange           Elm and Clinic
    """
  with_tool(() => {
    stderr = "splicesheet: the plan has {report.lines()[3]}\n"
    expect run_on("check", example(example_faults))
      == CommandResult { exit_code: 1, stdout: "{report}\n", stderr }
  })
}
