// A sheet's two warnings: that the plan has problems, and that a cut leaves someone without a path.
import random
import server/scenarios { CommandResult }
import ../helpers
import ../main { run_on, with_tool }
import ../model
import ./expected { changed, street_report, street_sheets, warned }
import ./plans { example, example_street, files_of, problem_lines, street, tapped_street }

test "a sheet warns of a wrong cut whose far end is spliced" with scenarios {
  sheet = """
    Splice sheet: Birch
    ===================

    Warning: the plan has 2 customers without a path, 1 spare in use, 1 stranded fiber. Ask the planner before you cut.

    Cables
      Cable  Goes to  Length  Fibers  Per tube
      D1     Hub       700 m       8         4
      D1     End       300 m       8         4
      R1     Mill       60 m       2         2

    Splices
      Part           No.  Tube    Fiber       Part  No.  Tube  Fiber   Carries
      D1 toward Hub    5  Orange  Blue   <->  R1      1  Blue  Blue    Mill
      D1 toward End    1  Blue    Blue   <->  R1      2  Blue  Orange  (dark)

    Leave unspliced
      Cable          Fibers  Tube    From  Through  Spare
      D1 toward Hub       1  Blue    Blue           no
      D1 toward End       5  Orange  Blue           no

    Pass through, do not cut
      Cable  Fibers  Tube    From    Through  In use
      D1        2-4  Blue    Orange  Brown    no
      D1        6-8  Orange  Orange  Brown    no
    """
  more = "splice D1:far:1 to R1:2 at Birch\ncustomer Zed on R1:2 at Mill"
  stderr =
    "splicesheet: the plan has 2 customers without a path, 1 spare in use, 1 stranded fiber\n"
  with_tool(() => {
    expect run_on("sheets --closure Birch", street(more))
      == CommandResult { exit_code: 1, stdout: "{sheet}\n", stderr }
  })
}

test "every sheet warns if a missing splice makes a customer's fiber look unused" with scenarios {
  printed = changed(street_sheets, """
      Splice sheet: Hub
      Splices
    -   F1      1  Blue  Blue    <->  D1      1  Blue    Blue    Eve
      Leave unspliced
        Cable  Fibers  Tube    From   Through  Spare
    +   F1          1  Blue    Blue            no
        F1       7-12  Blue    Red    Aqua     yes
    +   D1          1  Blue    Blue            no
      Splice sheet: Ash
      Pass through, do not cut
    -   D1          1  Blue    Blue             yes
    +   D1          1  Blue    Blue             no
      Splice sheet: Birch
      Pass through, do not cut
    -   D1          1  Blue    Blue             yes
    -   D1        2-4  Blue    Orange  Brown    no
    +   D1        1-4  Blue    Blue    Brown    no
    """)
  problems = "1 customer without a path, 1 stranded fiber"
  text = example_street.replace("F1:1-6 to D1:1-6", "F1:2-6 to D1:2-6")
  with_tool(() => {
    expect run_on("sheets", files_of(text)) == warned(printed, problems)
  })
}

// The exit code is 1, and each sheet begins with a warning of them, just if there are problems.
fn expect_warned(run: CommandResult, problems: [Text]) {
  expect run.exit_code == if problems.is_empty() { 0 } else { 1 }

  paragraphs = run.stdout.split_text("\n\n").list()
  var openings = List<Str>()
  for index, paragraph in paragraphs {
    if paragraph.starts_with("Splice sheet: ") { openings.push(paragraphs[index + 1]) }
  }

  warning = "Warning: the plan has {problems.join(", ")}. Ask the planner before you cut."
  warnings = paragraphs.filter(paragraph => paragraph.starts_with("Warning: the plan"))
  expect not openings.is_empty()
  if problems.is_empty() {
    expect warnings.is_empty()
  } else {
    expect warnings == openings and warnings.all(each => each == warning)
  }
}

fn any_sheet_command() -> Str {
  each("report", "sheets", "sheets --short --color", "sheets --closure Ash")
}

test "whatever mix of problems a plan has, even an empty closure's sheet warns" with scenarios {
  command = any_sheet_command()
  var extra = "closure Ash\n", problems = List<Text>()
  for (lines, problem) in problem_lines {
    if each(false, true) {
      extra.add("{lines}\n")
      problems.push("1 {problem}")
    }
  }

  with_tool(() => expect_warned(run_on(command, example(extra)), problems))
}

test "every sheet of a random network warns of the problems that the model finds" (seed: u64)
    with scenarios {
  command = any_sheet_command()
  var rng = random.new(seed)
  world = model.random_world(edit rng)
  with_tool(() => {
    expect_warned(run_on(command, files_of("{helpers.places}\n{world.text}")), world.problems())
  })
}

test "a report warns of a tap on a fiber that serves someone farther along" with scenarios {
  report = changed(street_report, """
      Splice sheet: Hub
      Splices
    -   F1      5  Blue  Slate   <->  D1      5  Orange  Blue    Mill
    +   F1      5  Blue  Slate   <->  D1      5  Orange  Blue    Kiosk
      Splice sheet: Ash
      =================
    +
    + Warning: a cut here leaves a customer without a path
    +   Part           No.  Tube    Fiber  Customer
    +   D1 toward End    5  Orange  Blue   Mill
      Customers connected here
    -   Part  No.  Tube  Fiber  Customer
    -   S1      1  -     -      Ann
    +   Part           No.  Tube    Fiber  Customer
    +   S1               1  -       -      Ann
    +   D1 toward Hub    5  Orange  Blue   Kiosk
    +   D1 toward Hub    7  Orange  Green  Fay
      Leave unspliced
    -   Cable          Fibers  Tube  From    Through  Spare
    -   D1 toward End       2  Blue  Orange           no
    +   Cable          Fibers  Tube    From    Through  Spare
    +   D1 toward End       2  Blue    Orange           no
    +   D1 toward End       5  Orange  Blue             no
    +   D1 toward End       7  Orange  Green            yes
      Pass through, do not cut
    -   D1          5  Orange  Blue             yes
    -   D1        6-8  Orange  Orange  Brown    no
    +   D1          6  Orange  Orange           no
    +   D1          8  Orange  Brown            no
      Splice sheet: Birch
      Splices
    -   D1 toward Hub    5  Orange  Blue   <->  R1      1  Blue  Blue   Mill
    +   D1 toward Hub    5  Orange  Blue   <->  R1      1  Blue  Blue   (dark)
      Loss budgets
      Losses are in dB, with counts in parentheses
    -   Mill      4760 m  1.666  (2) 0.200  (0) 0.000  1.866  28.000  26.134  ok
    +   Mill           -      -          -          -      -  28.000       -  NO PATH
        Eve       5000 m  1.750  (1) 0.100  (0) 0.000  1.850  28.000  26.150  ok
    +   Kiosk     4250 m  1.488  (1) 0.100  (0) 0.000  1.588  28.000  26.412  ok
    +   Fay            -      -          -          -      -  28.000       -  NO PATH
      Problems
    - None
    + 2 customers without a path, 1 spare in use, 2 stranded fibers
    +
    + No path to the office
    +   Customer  Going back toward the office
    +   Mill      D1:5 (Orange/Blue) isn't spliced at Ash
    +   Fay       D1:7 (Orange/Green) isn't spliced at Hub
    +
    + Declared spare, but a customer depends on them
    +   Cable            Fibers  Tube    From   Through  Customer
    +   D1 (Hub to Ash)       7  Orange  Green           Fay
    +
    + Stranded: not spare, and no path to the office
    +   Cable              Fibers  Tube    From  Through  Runs between
    +   D1 (Ash to Birch)       5  Orange  Blue           Ash and Mill
    +   R1                      1  Blue    Blue           Ash and Mill
      Fibers
    - 7 in service, 6 idle, 9 spare, 0 stranded, 2 dead
    + 6 in service, 6 idle, 10 spare, 2 stranded, 2 dead
      Declared spares
    -   Cable  Fibers  Tube    From    Through  Runs between
    -   F1       7-12  Blue    Red     Aqua     the office and Hub
    -   D1        7-8  Orange  Green   Brown    Hub and End
    -   R1          2  Blue    Orange           Birch and Mill
    +   Cable            Fibers  Tube    From    Through  Runs between
    +   F1                 7-12  Blue    Red     Aqua     the office and Hub
    +   D1                    8  Orange  Brown            Hub and End
    +   D1 (Ash to End)       7  Orange  Green            Ash and End
    +   R1                    2  Blue    Orange           Birch and Mill
    """)
  problems = "2 customers without a path, 1 spare in use, 2 stranded fibers"
  taps = "customer Kiosk on D1:5 at Ash\ncustomer Fay on D1:7 at Ash"
  with_tool(() => {
    expect run_on("report", street(taps)) == warned(report, problems)
  })
}

test "a sheet warns of a customer whose way back stops at another customer's end" with scenarios {
  sheet = """
    Splice sheet: Ash
    =================

    Warning: the plan has 2 customers without a path, 1 stranded fiber. Ask the planner before you cut.

    Warning: a cut here leaves a customer without a path
      Part           No.  Tube  Fiber  Customer
      D1 toward End    1  Blue  Blue   Eve

    Cables
      Cable  Goes to  Length  Fibers  Per tube
      D1     Hub       250 m       8         4
      D1     End       750 m       8         4

    Splitters
      Splitter  Split  Loss (dB)  Free outputs
      S1        1x4        7.200             3

    Splices
      Part           No.  Tube  Fiber        Part  No.  Tube  Fiber  Carries
      D1 toward Hub    2  Blue  Orange  <->  S1     in  -     -      Ann

    Customers connected here
      Part           No.  Tube  Fiber  Customer
      S1               1  -     -      Ann
      D1 toward End    1  Blue  Blue   Zed

    Leave unspliced
      Cable          Fibers  Tube  From    Through  Spare
      D1 toward Hub       1  Blue  Blue             no
      D1 toward End       2  Blue  Orange           no

    Pass through, do not cut
      Cable  Fibers  Tube    From   Through  In use
      D1        3-4  Blue    Green  Brown    no
      D1        5-8  Orange  Blue   Brown    no
    """
  stderr = "splicesheet: the plan has 2 customers without a path, 1 stranded fiber\n"
  with_tool(() => {
    expect run_on(
      "sheets --closure Ash",
      files_of(tapped_street, "customer Zed on D1:far:1 at Ash"),
    ) == CommandResult { exit_code: 1, stdout: "{sheet}\n", stderr }
  })
}
