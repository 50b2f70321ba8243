// The tables of a splice sheet, where no cable is opened.
import server/scenarios { CommandResult }
import ../helpers
import ../main { run_on, with_tool }
import ./plans { example }

test "a sheet has each cable's own colors where tubes of 12 meet tubes of 6" with scenarios {
  sheet = """
    Splice sheet: Oak
    =================

    Cables
      Cable  Goes to  Length  Fibers  Per tube
      F1     CO       4200 m      24        12
      D1     Elm       850 m      12         6

    Splices
      Part  No.  Tube    Fiber        Part  No.  Tube    Fiber  Carries
      F1     11  Blue    Rose    <->  D1      4  Blue    Brown  2 customers
      F1     12  Blue    Aqua    <->  D1      5  Blue    Slate  (no customer)
      F1     13  Orange  Blue    <->  D1      6  Blue    White  (no customer)
      F1     14  Orange  Orange  <->  D1      7  Orange  Blue   Clinic

    Leave unspliced
      Cable  Fibers  Tube    From    Through  Spare
      F1       1-10  Blue    Blue    Violet   yes
      F1      15-24  Orange  Green   Aqua     yes
      D1        1-3  Blue    Blue    Green    yes
      D1       8-12  Orange  Orange  White    yes
    """
  with_tool(() => {
    expect run_on("sheets --closure Oak", example()) == CommandResult { stdout: "{sheet}\n" }
  })
}

test "every closure gets a sheet, with its splitters and customers" with scenarios {
  with_tool(() => {
    extra = "closure Ash\ncustomer Kiosk on S1:8 at Elm\nsplice D1:1 to Drop2:2 at Elm"
    lines = helpers.squeezed_lines(run_on("sheets", example(extra)).stdout)
    expect lines.filter(line => line.starts_with("Splice sheet:"))
      == ["Splice sheet: Oak", "Splice sheet: Elm", "Splice sheet: Ash"]
    expect lines.has(
      each(
        "S1 1x8 10.500 5",
        "D1 4 Blue Brown <-> S1 in - - 3 customers",
        "S1 2 - - <-> Drop1 2 Blue Orange Bo Chen",
        "D1 1 Blue Blue <-> Drop2 2 Blue Orange (dark)",
        "S1 8 - - Kiosk",
        "D1 5-6 Blue Slate White no",
        "No splices",
      )
    )
  })
}
