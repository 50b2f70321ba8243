// These tests run the real main on a simulated machine.
import random
import server/scenarios { CommandResult, run_command, write_file }
import ./helpers
import ./model
import ./plan { File }
import ./writing { Script }

const example_network: Str = embed "../examples/network.plan"
const example_customers: Str = embed "../examples/customers.plan"
const example_faults: Str = embed "../examples/faults.plan"

// A street whose cable is opened in mid-span.
const example_street: Str = embed "../examples/street.plan"

// More lines for the street. One far end is fed from a splitter, and one fiber is cut and rejoined.
const far_ends = """
  splice S1:2 to D1:far:Blue/Orange at Ash
  customer Bo on D1:2 at Birch limit 9.145dB
  splice D1:3 to D1:far:3 at Ash loss 0.05dB
  customer Cy on D1:3 at End
  """

// A shorter street, with one opening, and with colors that all have their own codes.
const tapped_street = """
  colors Six Blue Orange Green Brown Slate White
  defaults attenuation 0.35dB/km splice-loss 0.1dB limit 28dB
  office CO
  closure Hub
  closure Ash
  closure End
  cable F1 from CO to Hub length 4km fibers 12 per-tube 6 colors Six
  cable D1 from Hub to End length 1km fibers 8 per-tube 4 colors Six
  opening D1 at Ash distance 250m
  splitter S1 at Ash outputs 4 loss 7.2dB
  splice F1:3-8 to D1:1-6 at Hub
  splice D1:Blue/Orange to S1:in at Ash
  customer Ann on S1:1 at Ash
  customer Eve on D1:1 at End
  spare F1:9-12
  spare D1:7-8
  """

// The example's network and customers, with `extra` as a third file.
fn example(extra: Str = "") -> List<File> {
  [
    File { name: "customers", text: example_customers },
    File { name: "network", text: example_network },
    File { name: "extra", text: extra },
  ]
}

// The street, with `more` as a second file.
fn street(more: Str = "") -> List<File> {
  [File { name: "street.plan", text: example_street }, File { name: "more.plan", text: more }]
}

// Puts `text` in a.plan, and `more` in b.plan if it's given.
fn files_of(text: Str, more: Str? = none) -> List<File> {
  var files: List<File> = [File { name: "a.plan", text }]
  if more is some(second) { files.push(File { name: "b.plan", text: second }) }
  files
}

fn with_tool(scene: fn()) { scenarios.run(main, autostart: false, scene) }

// Writes the files, and runs the command with their names after it.
fn run_on(command: Str, files: [File]) -> CommandResult {
  for file in files { write_file(file.name, file.text) }
  run_command("{command} {files.map(file => file.name).join(" ")}")
}

test "a sheet has each cable's own colors where tubes of 12 meet tubes of 6" with scenarios {
  sheet = """
    Splice sheet: Oak
    =================

    Cables
      Cable  Goes to  Length  Fibers  Per tube
      F1     CO       4200 m      24        12
      D1     Elm       850 m      12         6

    Splices
      Part  No.  Tube    Fiber        Part  No.  Tube    Fiber  Carries
      F1     11  Blue    Rose    <->  D1      4  Blue    Brown  2 customers
      F1     12  Blue    Aqua    <->  D1      5  Blue    Slate  (no customer)
      F1     13  Orange  Blue    <->  D1      6  Blue    White  (no customer)
      F1     14  Orange  Orange  <->  D1      7  Orange  Blue   Clinic

    Leave unspliced
      Cable  Fibers  Tube    From    Through  Spare
      F1       1-10  Blue    Blue    Violet   yes
      F1      15-24  Orange  Green   Aqua     yes
      D1        1-3  Blue    Blue    Green    yes
      D1       8-12  Orange  Orange  White    yes
    """
  with_tool(() => {
    expect run_on("sheets --closure Oak", example()) == CommandResult { stdout: "{sheet}\n" }
  })
}

test "every closure gets a sheet, with its splitters and customers" with scenarios {
  with_tool(() => {
    extra = "closure Ash\ncustomer Kiosk on S1:8 at Elm\nsplice D1:1 to Drop2:2 at Elm"
    lines = helpers.squeezed_lines(run_on("sheets", example(extra)).stdout)
    expect lines.filter(line => line.starts_with("Splice sheet:"))
      == ["Splice sheet: Oak", "Splice sheet: Elm", "Splice sheet: Ash"]
    expect lines.has(
      each(
        "S1 1x8 10.500 5",
        "D1 4 Blue Brown <-> S1 in - - 3 customers",
        "S1 2 - - <-> Drop1 2 Blue Orange Bo Chen",
        "D1 1 Blue Blue <-> Drop2 2 Blue Orange (dark)",
        "S1 8 - - Kiosk",
        "D1 5-6 Blue Slate White no",
        "No splices",
      )
    )
  })
}

test "no sheet is printed if an end is assigned twice, even in two files" with scenarios {
  message = """
    error: extra:1: D1:7 (Orange/Blue) is assigned twice at Oak:
      network:17: spliced to F1:14 (Orange/Orange)
      extra:1: spliced to F1:1 (Blue/Blue)
    """
  command = each("report", "sheets", "paths", "budgets", "check")
  with_tool(() => {
    expect run_on(command, example("splice F1:1 to D1:7 at Oak"))
      == CommandResult { exit_code: 2, stderr: "{message}\n" }
  })
}

test "a missing file or closure exits with 2" with scenarios {
  with_tool(() => {
    expect run_command("sheets x")
      == CommandResult { exit_code: 2, stderr: "splicesheet: \"x\": no such file or folder\n" }
    expect run_on("sheets --closure CO", example())
      == CommandResult { exit_code: 2, stderr: "splicesheet: there's no closure named `CO`\n" }
    expect run_command("sheets").exit_code == 2
  })
}

test "each customer's budget is compared with their limit" with scenarios {
  budgets = """
    Loss budgets
    ============

    Losses are in dB, with counts in parentheses
      Customer  Length  Fiber    Splices   Splitters   Total   Limit  Margin  Result
      Ann Lee   5110 m  1.789  (3) 0.300  (1) 10.500  12.589  28.000  15.411  ok
      Bo Chen   5110 m  1.789  (3) 0.300  (1) 10.500  12.589  28.000  15.411  ok
      Clinic    5170 m  1.810  (2) 0.150   (0) 0.000   1.960  12.000  10.040  ok
      Kiosk     5050 m  1.768  (2) 0.200  (1) 10.500  12.468  12.467  -0.001  OVER
      Mill           -      -          -           -       -  28.000       -  NO PATH
    """
  extra = "customer Kiosk on S1:8 at Elm limit 12.467dB\ncustomer Mill on D1:12 at Elm"
  with_tool(() => {
    expect run_on("budgets", example(extra)).stdout == "{budgets}\n"
  })
}

test "a path lists every step from the office" with scenarios {
  path = """
    Paths from the office
    =====================

    Ann Lee, at 12 Elm St
      Step      Part   No.  Tube  Fiber  Where                   Loss so far (dB)
      fiber     F1      11  Blue  Rose   CO to Oak, 4200 m                  1.470
      splice                             Oak                                1.570
      fiber     D1       4  Blue  Brown  Oak to Elm, 850 m                  1.868
      splice                             Elm                                1.968
      splitter  S1       1  -     -      Elm                               12.468
      splice                             Elm                               12.568
      fiber     Drop1    1  Blue  Blue   Elm to 12 Elm St, 60 m            12.589
    """
  with_tool(() => {
    expect run_on(`paths --customer "Ann Lee"`, example()) == CommandResult { stdout: "{path}\n" }
    expect run_on("paths --customer Zed", example())
      == CommandResult { exit_code: 2, stderr: "splicesheet: there's no customer named `Zed`\n" }
  })
}

test "the check lists each kind of problem, and stranded fibers apart from spares" with scenarios {
  report = """
    Problems
    ========

    1 customer without a path, 1 customer over the limit, 1 splicing loop, 1 spare in use, 4 stranded fibers

    No path to the office
      Customer  Going back toward the office
      Mill      D1:8 (Orange/Orange) isn't spliced at Oak

    Over the loss limit
      Customer  Total (dB)  Limit (dB)
      Kiosk         12.468      12.000

    Splicing loop 1: Light would return to the office
      F1:13 (Orange/Blue) from CO to Oak
      D1:6 (Blue/White) from Oak to Elm
      D1:5 (Blue/Slate) from Elm to Oak
      F1:12 (Blue/Aqua) from Oak to CO

    Declared spare, but a customer depends on them
      Cable  Fibers  Tube    From    Through  Customer
      D1          8  Orange  Orange           Mill

    Stranded: not spare, and no path to the office
      Cable  Fibers  Tube    From    Through  Runs between
      Drop3       1  Blue    Blue             Oak and Mill
      Drop3       2  Blue    Orange           Elm and Mill
      Drop3     3-4  Orange  Blue    Orange   Elm and Mill

    Fibers
    ======

    7 in service, 4 idle, 29 spare, 4 stranded

    Idle: a path to the office, but no customer
      Cable  Fibers  Tube    From   Through  Runs between
      F1         12  Blue    Aqua            the office and the office
      F1         13  Orange  Blue            the office and the office
      D1        5-6  Blue    Slate  White    the office and the office

    Declared spares
      Cable  Fibers  Tube    From    Through  Runs between
      F1       1-10  Blue    Blue    Violet   the office and Oak
      F1      15-24  Orange  Green   Aqua     the office and Oak
      D1        1-3  Blue    Blue    Green    Oak and Elm
      D1       9-12  Orange  Green   White    Oak and Elm
      Drop2       2  Blue    Orange           Elm and Clinic
    """
  with_tool(() => {
    stderr = "splicesheet: the plan has {report.lines()[3]}\n"
    expect run_on("check", example(example_faults))
      == CommandResult { exit_code: 1, stdout: "{report}\n", stderr }
  })
}

// Each of these gives the example plan one problem, and they're in the order of the summary.
const problem_lines: List<(Str, Str)> = [
  (
    "customer Mill on S2:1 at Oak\nsplitter S2 at Oak outputs 2 loss 3dB",
    "customer without a path",
  ),
  ("customer Kiosk on S1:8 at Elm limit 12dB", "customer over the limit"),
  ("splice D1:5 to D1:6 at Elm", "splicing loop"),
  ("spare F1:11", "spare in use"),
  ("cable X from Oak to Elm length 1m fibers 1 per-tube 1 colors TIA", "stranded fiber"),
]

test "every command exits with 1 for any one problem, and with 0 for none" with scenarios {
  // The exit code is about the whole plan, even if only a sound part of it is printed.
  command = each(
    "report",
    "sheets",
    "paths",
    "budgets",
    "check",
    "sheets --closure Oak",
    "paths --customer Clinic",
  )
  (extra, problem) = each(("", ""), each(problem_lines))
  with_tool(() => {
    run = run_on(command, example(extra))
    expect run.exit_code == if problem == "" { 0 } else { 1 }
    expect run.stderr == if problem == "" { "" } else { "splicesheet: the plan has 1 {problem}\n" }
  })
}

test "a report is the sheets, the budgets and the check" with scenarios {
  with_tool(() => {
    parts = ["sheets", "budgets", "check"].map(command => run_on(command, example()).stdout)
    expect run_on("report", example()) == CommandResult { stdout: parts.join("\n") }
  })
}

test "a damaged plan is refused or reported, and never crashes" (position: u16, new_byte: u8?) {
  var input = each(
    concat([example_network, example_customers, example_faults]),
    concat([example_street, far_ends]),
  )
  index = Int(position) % input.size
  if new_byte is some(byte) { input[index] = byte } else { _ = input.remove(index) }
  net = plan.read_network([File { name: "plan", text: input.utf8_lossy() }]) catch rejected {
    expect not rejected.mistakes.is_empty()
    return
  }

  found = Survey(net)
  var out = Page()
  sheets.add(edit out, found, Findings(found), none)
  customers.add_paths(edit out, found, none)
  customers.add_budgets(edit out, found)
  check.add(edit out, found, Findings(found))
}

test "--color adds swatches to piped output" with scenarios {
  with_tool(() => {
    expect run_on("sheets --color", example()).stdout.contains("\u{1b}[38;5;218m██\u{1b}[0m Rose")
  })
}

test "a file whose lines end in CR is refused, and not taken for one comment" with scenarios {
  message = "error: extra:1: U+000d splits this line in two: end each line with LF or CR LF\n"
  with_tool(() => {
    expect run_on("sheets", example("# Repairs\rsplice F1:1 to D1:7 at Oak\r"))
      == CommandResult { exit_code: 2, stderr: message }
  })
}

test "a # in a name doesn't silently drop the customer's own limit" with scenarios {
  extra = """
    premises Unit#4
    cable Drop4 length 9m fibers 1 per-tube 1 colors TIA from Elm to Unit#4
    splice S1:3 to Drop4:1 at Elm
    customer Dee on Drop4:1 at Unit#4 limit 12dB
    """
  message =
    "`Unit` runs into a #: put quotes around a name that has one, or a space before a comment"
  with_tool(() => {
    stderr = [1, 2, 4].map(line => "error: extra:{line}: {message}\n").join("")
    expect run_on("budgets", example(extra)) == CommandResult { exit_code: 2, stderr }
    expect run_on("budgets", example(extra.replace("Unit#4", `"Unit#4"`))).stderr
      == "splicesheet: the plan has 1 customer over the limit\n"
  })
}

const street_sheets = """
  Splice sheet: Hub
  =================

  Cables
    Cable  Goes to  Length  Fibers  Per tube
    F1     CO       4000 m      12        12
    D1     End      1000 m       8         4

  Splices
    Part  No.  Tube  Fiber        Part  No.  Tube    Fiber   Carries
    F1      1  Blue  Blue    <->  D1      1  Blue    Blue    Eve
    F1      2  Blue  Orange  <->  D1      2  Blue    Orange  Ann
    F1      3  Blue  Green   <->  D1      3  Blue    Green   (no customer)
    F1      4  Blue  Brown   <->  D1      4  Blue    Brown   (no customer)
    F1      5  Blue  Slate   <->  D1      5  Orange  Blue    Mill
    F1      6  Blue  White   <->  D1      6  Orange  Orange  (no customer)

  Leave unspliced
    Cable  Fibers  Tube    From   Through  Spare
    F1       7-12  Blue    Red    Aqua     yes
    D1        7-8  Orange  Green  Brown    yes

  Splice sheet: Ash
  =================

  Cables
    Cable  Goes to  Length  Fibers  Per tube
    D1     Hub       250 m       8         4
    D1     End       750 m       8         4

  Splitters
    Splitter  Split  Loss (dB)  Free outputs
    S1        1x4        7.200             3

  Splices
    Part           No.  Tube  Fiber        Part  No.  Tube  Fiber  Carries
    D1 toward Hub    2  Blue  Orange  <->  S1     in  -     -      Ann

  Customers connected here
    Part  No.  Tube  Fiber  Customer
    S1      1  -     -      Ann

  Leave unspliced
    Cable          Fibers  Tube  From    Through  Spare
    D1 toward End       2  Blue  Orange           no

  Pass through, do not cut
    Cable  Fibers  Tube    From    Through  In use
    D1          1  Blue    Blue             yes
    D1        3-4  Blue    Green   Brown    no
    D1          5  Orange  Blue             yes
    D1        6-8  Orange  Orange  Brown    no

  Splice sheet: Birch
  ===================

  Cables
    Cable  Goes to  Length  Fibers  Per tube
    D1     Hub       700 m       8         4
    D1     End       300 m       8         4
    R1     Mill       60 m       2         2

  Splices
    Part           No.  Tube    Fiber       Part  No.  Tube  Fiber  Carries
    D1 toward Hub    5  Orange  Blue   <->  R1      1  Blue  Blue   Mill

  Leave unspliced
    Cable          Fibers  Tube    From    Through  Spare
    D1 toward End       5  Orange  Blue             no
    R1                  2  Blue    Orange           yes

  Pass through, do not cut
    Cable  Fibers  Tube    From    Through  In use
    D1          1  Blue    Blue             yes
    D1        2-4  Blue    Orange  Brown    no
    D1        6-8  Orange  Orange  Brown    no

  Splice sheet: End
  =================

  Cables
    Cable  Goes to  Length  Fibers  Per tube
    D1     Hub      1000 m       8         4

  No splices

  Customers connected here
    Part  No.  Tube  Fiber  Customer
    D1      1  Blue  Blue   Eve

  Leave unspliced
    Cable  Fibers  Tube    From    Through  Spare
    D1        2-4  Blue    Orange  Brown    no
    D1        5-6  Orange  Blue    Orange   no
    D1        7-8  Orange  Green   Brown    yes
  """

const street_budgets_and_check = """
  Loss budgets
  ============

  Losses are in dB, with counts in parentheses
    Customer  Length  Fiber    Splices  Splitters  Total   Limit  Margin  Result
    Ann       4250 m  1.488  (2) 0.200  (1) 7.200  8.888  28.000  19.112  ok
    Mill      4760 m  1.666  (2) 0.200  (0) 0.000  1.866  28.000  26.134  ok
    Eve       5000 m  1.750  (1) 0.100  (0) 0.000  1.850  28.000  26.150  ok

  Problems
  ========

  None

  Fibers
  ======

  7 in service, 6 idle, 9 spare, 0 stranded, 2 dead

  Idle: a path to the office, but no customer
    Cable  Fibers  Tube    From    Through  Runs between
    F1        3-4  Blue    Green   Brown    the office and End
    F1          6  Blue    White            the office and End
    D1        3-4  Blue    Green   Brown    the office and End
    D1          6  Orange  Orange           the office and End

  Declared spares
    Cable  Fibers  Tube    From    Through  Runs between
    F1       7-12  Blue    Red     Aqua     the office and Hub
    D1        7-8  Orange  Green   Brown    Hub and End
    R1          2  Blue    Orange           Birch and Mill

  Dead: cut off, with nothing on either end
    Cable              Fibers  Tube    From    Through  Runs between
    D1 (Ash to End)         2  Blue    Orange           Ash and End
    D1 (Birch to End)       5  Orange  Blue             Birch and End
  """

const street_report: Text = "{street_sheets}\n\n{street_budgets_and_check}"

// Applies changes that are written as in a diff. A line that begins with a space or a - skips ahead
// to the next line like it, and keeps or removes that. One that begins with a + is added there.
fn changed(original: Str, changes: Str) -> Text {
  lines = original.lines()
  var result_lines = List<Str>(), done = 0
  for change in changes.lines() {
    line = change[min(2, change.size)..]
    if not change.starts_with("+") {
      skipped = lines[done..].find(line) else panic("the original has no more of `{line}`")
      result_lines.extend(lines[done..done + skipped])
      done += skipped + 1
    }

    if not change.starts_with("-") { result_lines.push(line) }
  }

  result_lines.extend(lines[done..])
  result_lines.join("\n")
}

expect changed("a\nb\nc\nb\nd", "  c\n- b\n+ x\n+") == "a\nb\nc\nx\n\nd"

// How a run ends if it prints `report` for a plan that has these problems: with a warning under the
// title of each sheet.
fn warned(report: Str, problems: Str) -> CommandResult {
  warning = "Warning: the plan has {problems}. Ask the planner before you cut."
  paragraphs = report.split_text("\n\n").map(paragraph => {
    if paragraph.starts_with("Splice sheet: ") { "{paragraph}\n\n{warning}" } else { "{paragraph}" }
  })

  stderr = "splicesheet: the plan has {problems}\n"
  CommandResult { exit_code: 1, stdout: "{paragraphs.join("\n\n")}\n", stderr }
}

test "a street's report has only the splices that someone should make" with scenarios {
  with_tool(() => {
    expect run_on("report", street()) == CommandResult { stdout: "{street_report}\n" }
  })
}

test "each piece is one step of a path, with its own length" with scenarios {
  paths = """
    Paths from the office
    =====================

    Ann, at Ash
      Step      Part  No.  Tube  Fiber   Where              Loss so far (dB)
      fiber     F1      2  Blue  Orange  CO to Hub, 4000 m             1.400
      splice                             Hub                           1.500
      fiber     D1      2  Blue  Orange  Hub to Ash, 250 m             1.588
      splice                             Ash                           1.688
      splitter  S1      1  -     -       Ash                           8.888

    Mill, at Mill
      Step    Part  No.  Tube    Fiber  Where                Loss so far (dB)
      fiber   F1      5  Blue    Slate  CO to Hub, 4000 m               1.400
      splice                            Hub                             1.500
      fiber   D1      5  Orange  Blue   Hub to Birch, 700 m             1.745
      splice                            Birch                           1.845
      fiber   R1      1  Blue    Blue   Birch to Mill, 60 m             1.866

    Eve, at End
      Step    Part  No.  Tube  Fiber  Where               Loss so far (dB)
      fiber   F1      1  Blue  Blue   CO to Hub, 4000 m              1.400
      splice                          Hub                            1.500
      fiber   D1      1  Blue  Blue   Hub to End, 1000 m             1.850

    Bo, at Birch
      Step      Part  No.  Tube  Fiber   Where                Loss so far (dB)
      fiber     F1      2  Blue  Orange  CO to Hub, 4000 m               1.400
      splice                             Hub                             1.500
      fiber     D1      2  Blue  Orange  Hub to Ash, 250 m               1.588
      splice                             Ash                             1.688
      splitter  S1      2  -     -       Ash                             8.888
      splice                             Ash                             8.988
      fiber     D1      2  Blue  Orange  Ash to Birch, 450 m             9.145

    Cy, at End
      Step    Part  No.  Tube  Fiber  Where              Loss so far (dB)
      fiber   F1      3  Blue  Green  CO to Hub, 4000 m             1.400
      splice                          Hub                           1.500
      fiber   D1      3  Blue  Green  Hub to Ash, 250 m             1.588
      splice                          Ash                           1.638
      fiber   D1      3  Blue  Green  Ash to End, 750 m             1.900
    """
  with_tool(() => {
    expect run_on("paths", street(far_ends)) == CommandResult { stdout: "{paths}\n" }
  })
}

test "a report shows what the far ends of cuts are joined to" with scenarios {
  report = changed(street_report, """
      Splice sheet: Hub
      Splices
    -   F1      2  Blue  Orange  <->  D1      2  Blue    Orange  Ann
    -   F1      3  Blue  Green   <->  D1      3  Blue    Green   (no customer)
    +   F1      2  Blue  Orange  <->  D1      2  Blue    Orange  2 customers
    +   F1      3  Blue  Green   <->  D1      3  Blue    Green   Cy
      Splice sheet: Ash
      Splitters
    -   S1        1x4        7.200             3
    +   S1        1x4        7.200             2
      Splices
    -   Part           No.  Tube  Fiber        Part  No.  Tube  Fiber  Carries
    -   D1 toward Hub    2  Blue  Orange  <->  S1     in  -     -      Ann
    +   Part           No.  Tube  Fiber        Part           No.  Tube  Fiber   Carries
    +   D1 toward Hub    2  Blue  Orange  <->  S1              in  -     -       2 customers
    +   S1               2  -     -       <->  D1 toward End    2  Blue  Orange  Bo
    +   D1 toward Hub    3  Blue  Green   <->  D1 toward End    3  Blue  Green   Cy
    - Leave unspliced
    -   Cable          Fibers  Tube  From    Through  Spare
    -   D1 toward End       2  Blue  Orange           no
    -
      Pass through, do not cut
    -   D1        3-4  Blue    Green   Brown    no
    +   D1          4  Blue    Brown            no
      Splice sheet: Birch
        D1 toward Hub    5  Orange  Blue   <->  R1      1  Blue  Blue   Mill
    +
    + Customers connected here
    +   Part           No.  Tube  Fiber   Customer
    +   D1 toward Hub    2  Blue  Orange  Bo
      Leave unspliced
        Cable          Fibers  Tube    From    Through  Spare
    +   D1 toward End       2  Blue    Orange           no
      Pass through, do not cut
    -   D1        2-4  Blue    Orange  Brown    no
    +   D1          3  Blue    Green            yes
    +   D1          4  Blue    Brown            no
      Splice sheet: End
      Customers connected here
        D1      1  Blue  Blue   Eve
    +   D1      3  Blue  Green  Cy
      Leave unspliced
    -   D1        2-4  Blue    Orange  Brown    no
    +   D1          2  Blue    Orange           no
    +   D1          4  Blue    Brown            no
      Loss budgets
      Losses are in dB, with counts in parentheses
        Eve       5000 m  1.750  (1) 0.100  (0) 0.000  1.850  28.000  26.150  ok
    +   Bo        4700 m  1.645  (3) 0.300  (1) 7.200  9.145   9.145   0.000  ok
    +   Cy        5000 m  1.750  (2) 0.150  (0) 0.000  1.900  28.000  26.100  ok
      Fibers
    - 7 in service, 6 idle, 9 spare, 0 stranded, 2 dead
    + 11 in service, 4 idle, 9 spare, 0 stranded, 2 dead
      Idle: a path to the office, but no customer
    -   F1        3-4  Blue    Green   Brown    the office and End
    +   F1          4  Blue    Brown            the office and End
    -   D1        3-4  Blue    Green   Brown    the office and End
    +   D1          4  Blue    Brown            the office and End
      Dead: cut off, with nothing on either end
    -   D1 (Ash to End)         2  Blue    Orange           Ash and End
    +   D1 (Birch to End)       2  Blue    Orange           Birch and End
    """)
  with_tool(() => {
    expect run_on("report", street(far_ends)) == CommandResult { stdout: "{report}\n" }
  })
}

test "a report warns of a tap on a fiber that serves someone farther along" with scenarios {
  report = changed(street_report, """
      Splice sheet: Hub
      Splices
    -   F1      5  Blue  Slate   <->  D1      5  Orange  Blue    Mill
    +   F1      5  Blue  Slate   <->  D1      5  Orange  Blue    Kiosk
      Splice sheet: Ash
      =================
    +
    + Warning: a cut here leaves a customer without a path
    +   Part           No.  Tube    Fiber  Customer
    +   D1 toward End    5  Orange  Blue   Mill
      Customers connected here
    -   Part  No.  Tube  Fiber  Customer
    -   S1      1  -     -      Ann
    +   Part           No.  Tube    Fiber  Customer
    +   S1               1  -       -      Ann
    +   D1 toward Hub    5  Orange  Blue   Kiosk
    +   D1 toward Hub    7  Orange  Green  Fay
      Leave unspliced
    -   Cable          Fibers  Tube  From    Through  Spare
    -   D1 toward End       2  Blue  Orange           no
    +   Cable          Fibers  Tube    From    Through  Spare
    +   D1 toward End       2  Blue    Orange           no
    +   D1 toward End       5  Orange  Blue             no
    +   D1 toward End       7  Orange  Green            yes
      Pass through, do not cut
    -   D1          5  Orange  Blue             yes
    -   D1        6-8  Orange  Orange  Brown    no
    +   D1          6  Orange  Orange           no
    +   D1          8  Orange  Brown            no
      Splice sheet: Birch
      Splices
    -   D1 toward Hub    5  Orange  Blue   <->  R1      1  Blue  Blue   Mill
    +   D1 toward Hub    5  Orange  Blue   <->  R1      1  Blue  Blue   (dark)
      Loss budgets
      Losses are in dB, with counts in parentheses
    -   Mill      4760 m  1.666  (2) 0.200  (0) 0.000  1.866  28.000  26.134  ok
    +   Mill           -      -          -          -      -  28.000       -  NO PATH
        Eve       5000 m  1.750  (1) 0.100  (0) 0.000  1.850  28.000  26.150  ok
    +   Kiosk     4250 m  1.488  (1) 0.100  (0) 0.000  1.588  28.000  26.412  ok
    +   Fay            -      -          -          -      -  28.000       -  NO PATH
      Problems
    - None
    + 2 customers without a path, 1 spare in use, 2 stranded fibers
    +
    + No path to the office
    +   Customer  Going back toward the office
    +   Mill      D1:5 (Orange/Blue) isn't spliced at Ash
    +   Fay       D1:7 (Orange/Green) isn't spliced at Hub
    +
    + Declared spare, but a customer depends on them
    +   Cable            Fibers  Tube    From   Through  Customer
    +   D1 (Hub to Ash)       7  Orange  Green           Fay
    +
    + Stranded: not spare, and no path to the office
    +   Cable              Fibers  Tube    From  Through  Runs between
    +   D1 (Ash to Birch)       5  Orange  Blue           Ash and Mill
    +   R1                      1  Blue    Blue           Ash and Mill
      Fibers
    - 7 in service, 6 idle, 9 spare, 0 stranded, 2 dead
    + 6 in service, 6 idle, 10 spare, 2 stranded, 2 dead
      Declared spares
    -   Cable  Fibers  Tube    From    Through  Runs between
    -   F1       7-12  Blue    Red     Aqua     the office and Hub
    -   D1        7-8  Orange  Green   Brown    Hub and End
    -   R1          2  Blue    Orange           Birch and Mill
    +   Cable            Fibers  Tube    From    Through  Runs between
    +   F1                 7-12  Blue    Red     Aqua     the office and Hub
    +   D1                    8  Orange  Brown            Hub and End
    +   D1 (Ash to End)       7  Orange  Green            Ash and End
    +   R1                    2  Blue    Orange           Birch and Mill
    """)
  problems = "2 customers without a path, 1 spare in use, 2 stranded fibers"
  taps = "customer Kiosk on D1:5 at Ash\ncustomer Fay on D1:7 at Ash"
  with_tool(() => {
    expect run_on("report", street(taps)) == warned(report, problems)
  })
}

test "a cable that runs toward the office is tapped by its far ends" with scenarios {
  back = """
    colors DIN Red Green Blue Yellow
    defaults attenuation 0.4dB/km splice-loss 0.1dB limit 28dB
    office CO
    closure Gate
    closure Yard
    cable B1 from Yard to CO length 2km fibers 4 per-tube 2 colors DIN
    opening B1 at Gate distance 500m
    customer Gil on B1:far:Green/Red at Gate
    customer Hal on B1:1 at Yard
    """
  report = """
    Splice sheet: Gate
    ==================

    Cables
      Cable  Goes to  Length  Fibers  Per tube
      B1     Yard      500 m       4         2
      B1     CO       1500 m       4         2

    No splices

    Customers connected here
      Part          No.  Tube   Fiber  Customer
      B1 toward CO    3  Green  Red    Gil

    Leave unspliced
      Cable           Fibers  Tube   From  Through  Spare
      B1 toward Yard       3  Green  Red            no

    Pass through, do not cut
      Cable  Fibers  Tube   From   Through  In use
      B1          1  Red    Red             yes
      B1          2  Red    Green           no
      B1          4  Green  Green           no

    Splice sheet: Yard
    ==================

    Cables
      Cable  Goes to  Length  Fibers  Per tube
      B1     CO       2000 m       4         2

    No splices

    Customers connected here
      Part  No.  Tube  Fiber  Customer
      B1      1  Red   Red    Hal

    Leave unspliced
      Cable  Fibers  Tube   From   Through  Spare
      B1          2  Red    Green           no
      B1        3-4  Green  Red    Green    no

    Loss budgets
    ============

    Losses are in dB, with counts in parentheses
      Customer  Length  Fiber    Splices  Splitters  Total   Limit  Margin  Result
      Gil       1500 m  0.600  (0) 0.000  (0) 0.000  0.600  28.000  27.400  ok
      Hal       2000 m  0.800  (0) 0.000  (0) 0.000  0.800  28.000  27.200  ok

    Problems
    ========

    None

    Fibers
    ======

    2 in service, 2 idle, 0 spare, 0 stranded, 1 dead

    Idle: a path to the office, but no customer
      Cable  Fibers  Tube   From   Through  Runs between
      B1          2  Red    Green           Yard and the office
      B1          4  Green  Green           Yard and the office

    Dead: cut off, with nothing on either end
      Cable              Fibers  Tube   From  Through  Runs between
      B1 (Yard to Gate)       3  Green  Red            Yard and Gate
    """
  with_tool(() => {
    expect run_on("report", files_of(back)) == CommandResult { stdout: "{report}\n" }
  })
}

test "a wrong opening or far end exits with 2, and prints only the error" with scenarios {
  (more, error) = each(
    (
      "splice S1:2 to D1:far:2 at Ash\ncustomer Bo on D1:far:Blue/Orange at Ash",
      "more.plan:2: D1:far:2 (Blue/Orange) is assigned twice at Ash:",
    ),
    (
      "closure Cedar\nopening D1 at Cedar distance 700m",
      "more.plan:2: cable `D1` is already opened at that distance",
    ),
    ("customer Bo on D1:far:3 at End", "more.plan:1: cable `D1` has no opening at `End`"),
  )
  with_tool(() => {
    run = run_on("check", street(more))
    expect run.exit_code == 2 and run.stdout == "" and run.stderr.starts_with("error: {error}")
  })
}

test "a sheet warns of a customer whose way back stops at another customer's end" with scenarios {
  sheet = """
    Splice sheet: Ash
    =================

    Warning: the plan has 2 customers without a path, 1 stranded fiber. Ask the planner before you cut.

    Warning: a cut here leaves a customer without a path
      Part           No.  Tube  Fiber  Customer
      D1 toward End    1  Blue  Blue   Eve

    Cables
      Cable  Goes to  Length  Fibers  Per tube
      D1     Hub       250 m       8         4
      D1     End       750 m       8         4

    Splitters
      Splitter  Split  Loss (dB)  Free outputs
      S1        1x4        7.200             3

    Splices
      Part           No.  Tube  Fiber        Part  No.  Tube  Fiber  Carries
      D1 toward Hub    2  Blue  Orange  <->  S1     in  -     -      Ann

    Customers connected here
      Part           No.  Tube  Fiber  Customer
      S1               1  -     -      Ann
      D1 toward End    1  Blue  Blue   Zed

    Leave unspliced
      Cable          Fibers  Tube  From    Through  Spare
      D1 toward Hub       1  Blue  Blue             no
      D1 toward End       2  Blue  Orange           no

    Pass through, do not cut
      Cable  Fibers  Tube    From   Through  In use
      D1        3-4  Blue    Green  Brown    no
      D1        5-8  Orange  Blue   Brown    no
    """
  stderr = "splicesheet: the plan has 2 customers without a path, 1 stranded fiber\n"
  with_tool(() => {
    expect run_on(
      "sheets --closure Ash",
      files_of(tapped_street, "customer Zed on D1:far:1 at Ash"),
    ) == CommandResult { exit_code: 1, stdout: "{sheet}\n", stderr }
  })
}

test "--short shows the colors of every table by their codes" with scenarios {
  printed = """
    Splice sheet: Hub
    =================

    Cables
      Cable  Goes to  Length  Fibers  Per tube
      F1     CO       4000 m      12         6
      D1     End      1000 m       8         4

    Splices
      Part  No.  Tube  Fiber       Part  No.  Tube  Fiber  Carries
      F1      3  BL    GR     <->  D1      1  BL    BL     Eve
      F1      4  BL    BR     <->  D1      2  BL    OR     Ann
      F1      5  BL    SL     <->  D1      3  BL    GR     (no customer)
      F1      6  BL    WH     <->  D1      4  BL    BR     (no customer)
      F1      7  OR    BL     <->  D1      5  OR    BL     (no customer)
      F1      8  OR    OR     <->  D1      6  OR    OR     (no customer)

    Leave unspliced
      Cable  Fibers  Tube  From  Through  Spare
      F1        1-2  BL    BL    OR       no
      F1       9-12  OR    GR    WH       yes
      D1        7-8  OR    GR    BR       yes

    Splice sheet: Ash
    =================

    Cables
      Cable  Goes to  Length  Fibers  Per tube
      D1     Hub       250 m       8         4
      D1     End       750 m       8         4

    Splitters
      Splitter  Split  Loss (dB)  Free outputs
      S1        1x4        7.200             3

    Splices
      Part           No.  Tube  Fiber       Part  No.  Tube  Fiber  Carries
      D1 toward Hub    2  BL    OR     <->  S1     in  -     -      Ann

    Customers connected here
      Part  No.  Tube  Fiber  Customer
      S1      1  -     -      Ann

    Leave unspliced
      Cable          Fibers  Tube  From  Through  Spare
      D1 toward End       2  BL    OR             no

    Pass through, do not cut
      Cable  Fibers  Tube  From  Through  In use
      D1          1  BL    BL             yes
      D1        3-4  BL    GR    BR       no
      D1        5-8  OR    BL    BR       no

    Splice sheet: End
    =================

    Cables
      Cable  Goes to  Length  Fibers  Per tube
      D1     Hub      1000 m       8         4

    No splices

    Customers connected here
      Part  No.  Tube  Fiber  Customer
      D1      1  BL    BL     Eve

    Leave unspliced
      Cable  Fibers  Tube  From  Through  Spare
      D1        2-4  BL    OR    BR       no
      D1        5-6  OR    BL    OR       no
      D1        7-8  OR    GR    BR       yes
    """
  with_tool(() => {
    expect run_on("sheets --short", files_of(tapped_street))
      == CommandResult { stdout: "{printed}\n" }
  })
}

test "--short works with --closure, in a warning too, and keeps the exit code" with scenarios {
  sheet = """
    Splice sheet: Ash
    =================

    Warning: the plan has 1 customer without a path, 1 stranded fiber. Ask the planner before you cut.

    Warning: a cut here leaves a customer without a path
      Part           No.  Tube  Fiber  Customer
      D1 toward End    1  BL    BL     Eve

    Cables
      Cable  Goes to  Length  Fibers  Per tube
      D1     Hub       250 m       8         4
      D1     End       750 m       8         4

    Splitters
      Splitter  Split  Loss (dB)  Free outputs
      S1        1x4        7.200             3

    Splices
      Part           No.  Tube  Fiber       Part  No.  Tube  Fiber  Carries
      D1 toward Hub    2  BL    OR     <->  S1     in  -     -      Ann

    Customers connected here
      Part           No.  Tube  Fiber  Customer
      S1               1  -     -      Ann
      D1 toward Hub    1  BL    BL     Zed

    Leave unspliced
      Cable          Fibers  Tube  From  Through  Spare
      D1 toward End     1-2  BL    BL    OR       no

    Pass through, do not cut
      Cable  Fibers  Tube  From  Through  In use
      D1        3-4  BL    GR    BR       no
      D1        5-8  OR    BL    BR       no
    """
  stderr = "splicesheet: the plan has 1 customer without a path, 1 stranded fiber\n"
  with_tool(() => {
    expect run_on(
      "sheets --short --closure Ash",
      files_of(tapped_street, "customer Zed on D1:1 at Ash"),
    ) == CommandResult { exit_code: 1, stdout: "{sheet}\n", stderr }
  })
}

test "--short leaves alone a place, a cable or a customer that's named like a color"
    with scenarios {
  text = """
    colors Tubes Écru X
    colors Fibers rouge JAUNE Grün
    defaults attenuation 0.35dB/km splice-loss 0.1dB limit 28dB
    office CO
    closure Orange
    cable Green from CO to Orange length 2km fibers 6 per-tube 3 colors Fibers tube-colors Tubes
    customer Brown on Green:X/jaune at Orange
    """
  sheet = """
    Splice sheet: Orange
    ====================

    Cables
      Cable  Goes to  Length  Fibers  Per tube
      Green  CO       2000 m       6         3

    No splices

    Customers connected here
      Part   No.  Tube  Fiber  Customer
      Green    5  X     JA     Brown

    Leave unspliced
      Cable  Fibers  Tube  From  Through  Spare
      Green     1-3  ÉC    RO    GR       no
      Green       4  X     RO             no
      Green       6  X     GR             no
    """
  with_tool(() => {
    expect run_on("sheets --short", files_of(text)) == CommandResult { stdout: "{sheet}\n" }
  })
}

test "a code has its color's swatch" with scenarios {
  swatches = [27, 208, 34, 94, 245, 231].map(code => "\u{1b}[38;5;{code}m██\u{1b}[0m")
  [bl, og, gr, br, sl, wh] = swatches else panic("there are six")
  sheet = """
    Splice sheet: Hub
    =================

    Cables
      Cable  Goes to  Length  Fibers  Per tube
      F1     CO       4000 m      12         6
      D1     End      1000 m       8         4

    Splices
      Part  No.  Tube   Fiber       Part  No.  Tube   Fiber  Carries
      F1      3  {bl} BL  {gr} GR  <->  D1      1  {bl} BL  {bl} BL  Eve
      F1      4  {bl} BL  {br} BR  <->  D1      2  {bl} BL  {og} OR  Ann
      F1      5  {bl} BL  {sl} SL  <->  D1      3  {bl} BL  {gr} GR  (no customer)
      F1      6  {bl} BL  {wh} WH  <->  D1      4  {bl} BL  {br} BR  (no customer)
      F1      7  {og} OR  {bl} BL  <->  D1      5  {og} OR  {bl} BL  (no customer)
      F1      8  {og} OR  {og} OR  <->  D1      6  {og} OR  {og} OR  (no customer)

    Leave unspliced
      Cable  Fibers  Tube   From   Through  Spare
      F1        1-2  {bl} BL  {bl} BL  {og} OR    no
      F1       9-12  {og} OR  {gr} GR  {wh} WH    yes
      D1        7-8  {og} OR  {gr} GR  {br} BR    yes
    """
  with_tool(() => {
    expect run_on("sheets --short --color --closure Hub", files_of(tapped_street))
      == CommandResult { stdout: "{sheet}\n" }
  })
}

test "the other commands refuse --short like any unknown option" with scenarios {
  command = each("report", "paths", "budgets", "check")
  with_tool(() => {
    stderr =
      run_on("{command} --bogus", files_of(tapped_street)).stderr.replace("--bogus", "--short")
    expect stderr.contains("--short")
    expect run_on("{command} --short", files_of(tapped_street))
      == CommandResult { exit_code: 2, stderr }
  })
}

test "with --short, plans and errors still use the full names" with scenarios {
  more = each("splice F1:1 to D1:2 at Hub", "spare D1:OR")
  with_tool(() => {
    run = run_on("sheets --short", files_of(tapped_street, more))
    expect run.exit_code == 2 and run == run_on("sheets", files_of(tapped_street, more))
  })
}

test "with --short, Blue is spelled out among the fibers of a cable that has Black" with scenarios {
  splices = """
    Splices
      Part  No.  Tube  Fiber       Part  No.  Tube  Fiber  Carries
      F1     11  BL    RO     <->  D1      4  BL    BR     2 customers
      F1     12  BL    AQ     <->  D1      5  BL    SL     (no customer)
      F1     13  OR    Blue   <->  D1      6  BL    WH     (no customer)
      F1     14  OR    OR     <->  D1      7  OR    BL     Clinic
      F1     20  OR    Black  <->  D1      1  BL    BL     (no customer)
    """
  with_tool(() => {
    run = run_on("sheets --short --closure Oak", example("splice F1:20 to D1:1 at Oak"))
    expect run.exit_code == 0 and run.stdout.split_text("\n\n").has(splices)
  })
}

test "a sheet warns of a wrong cut whose far end is spliced" with scenarios {
  sheet = """
    Splice sheet: Birch
    ===================

    Warning: the plan has 2 customers without a path, 1 spare in use, 1 stranded fiber. Ask the planner before you cut.

    Cables
      Cable  Goes to  Length  Fibers  Per tube
      D1     Hub       700 m       8         4
      D1     End       300 m       8         4
      R1     Mill       60 m       2         2

    Splices
      Part           No.  Tube    Fiber       Part  No.  Tube  Fiber   Carries
      D1 toward Hub    5  Orange  Blue   <->  R1      1  Blue  Blue    Mill
      D1 toward End    1  Blue    Blue   <->  R1      2  Blue  Orange  (dark)

    Leave unspliced
      Cable          Fibers  Tube    From  Through  Spare
      D1 toward Hub       1  Blue    Blue           no
      D1 toward End       5  Orange  Blue           no

    Pass through, do not cut
      Cable  Fibers  Tube    From    Through  In use
      D1        2-4  Blue    Orange  Brown    no
      D1        6-8  Orange  Orange  Brown    no
    """
  more = "splice D1:far:1 to R1:2 at Birch\ncustomer Zed on R1:2 at Mill"
  stderr =
    "splicesheet: the plan has 2 customers without a path, 1 spare in use, 1 stranded fiber\n"
  with_tool(() => {
    expect run_on("sheets --closure Birch", street(more))
      == CommandResult { exit_code: 1, stdout: "{sheet}\n", stderr }
  })
}

test "every sheet warns if a missing splice makes a customer's fiber look unused" with scenarios {
  printed = changed(street_sheets, """
      Splice sheet: Hub
      Splices
    -   F1      1  Blue  Blue    <->  D1      1  Blue    Blue    Eve
      Leave unspliced
        Cable  Fibers  Tube    From   Through  Spare
    +   F1          1  Blue    Blue            no
        F1       7-12  Blue    Red    Aqua     yes
    +   D1          1  Blue    Blue            no
      Splice sheet: Ash
      Pass through, do not cut
    -   D1          1  Blue    Blue             yes
    +   D1          1  Blue    Blue             no
      Splice sheet: Birch
      Pass through, do not cut
    -   D1          1  Blue    Blue             yes
    -   D1        2-4  Blue    Orange  Brown    no
    +   D1        1-4  Blue    Blue    Brown    no
    """)
  problems = "1 customer without a path, 1 stranded fiber"
  text = example_street.replace("F1:1-6 to D1:1-6", "F1:2-6 to D1:2-6")
  with_tool(() => {
    expect run_on("sheets", files_of(text)) == warned(printed, problems)
  })
}

// The exit code is 1, and each sheet begins with a warning of them, just if there are problems.
fn expect_warned(run: CommandResult, problems: [Text]) {
  expect run.exit_code == if problems.is_empty() { 0 } else { 1 }

  paragraphs = run.stdout.split_text("\n\n").list()
  var openings = List<Str>()
  for index, paragraph in paragraphs {
    if paragraph.starts_with("Splice sheet: ") { openings.push(paragraphs[index + 1]) }
  }

  warning = "Warning: the plan has {problems.join(", ")}. Ask the planner before you cut."
  warnings = paragraphs.filter(paragraph => paragraph.starts_with("Warning: the plan"))
  expect not openings.is_empty()
  if problems.is_empty() {
    expect warnings.is_empty()
  } else {
    expect warnings == openings and warnings.all(each => each == warning)
  }
}

fn any_sheet_command() -> Str {
  each("report", "sheets", "sheets --short --color", "sheets --closure Ash")
}

test "whatever mix of problems a plan has, even an empty closure's sheet warns" with scenarios {
  command = any_sheet_command()
  var extra = "closure Ash\n", problems = List<Text>()
  for (lines, problem) in problem_lines {
    if each(false, true) {
      extra.add("{lines}\n")
      problems.push("1 {problem}")
    }
  }

  with_tool(() => expect_warned(run_on(command, example(extra)), problems))
}

test "every sheet of a random network warns of the problems that the model finds" (seed: u64)
    with scenarios {
  command = any_sheet_command()
  var rng = random.new(seed)
  world = model.random_world(edit rng)
  with_tool(() => {
    expect_warned(run_on(command, files_of("{helpers.places}\n{world.text}")), world.problems())
  })
}

// The tests write a bar for each left-to-right mark, which can't be seen.
fn with_marks(text: Str) -> Text { text.replace("|", "\u{200e}") }

const hebrew_plan = """
  colors T כחול כתום
  defaults attenuation 0.35dB/km splice-loss 0.1dB limit 28dB
  office CO
  closure צומת
  closure End
  cable F1 from CO to צומת length 1km fibers 4 per-tube 2 colors T
  cable D1 from צומת to End length 1km fibers 1 per-tube 1 colors T
  splice F1:2 to D1:1 at צומת
  customer שרה on D1:1 at End
  """

test "Hebrew colors, places and customers stay under their headings" with scenarios {
  report = """
    Splice sheet: |צומת|
    ==================

    Cables
      Cable  Goes to  Length  Fibers  Per tube
      F1     CO       1000 m       4         2
      D1     End      1000 m       1         1

    Splices
      Part  No.  Tube  Fiber       Part  No.  Tube  Fiber  Carries
      F1      2  |כחול|  |כתום|   <->  D1      1  |כחול|  |כחול|   |שרה|

    Leave unspliced
      Cable  Fibers  Tube  From  Through  Spare
      F1          1  |כחול|  |כחול|           no
      F1        3-4  |כתום|  |כחול|  |כתום|     no

    Splice sheet: End
    =================

    Cables
      Cable  Goes to  Length  Fibers  Per tube
      D1     |צומת|     1000 m       1         1

    No splices

    Customers connected here
      Part  No.  Tube  Fiber  Customer
      D1      1  |כחול|  |כחול|   |שרה|

    Loss budgets
    ============

    Losses are in dB, with counts in parentheses
      Customer  Length  Fiber    Splices  Splitters  Total   Limit  Margin  Result
      |שרה|       2000 m  0.700  (1) 0.100  (0) 0.000  0.800  28.000  27.200  ok

    Problems
    ========

    None

    Fibers
    ======

    2 in service, 3 idle, 0 spare, 0 stranded

    Idle: a path to the office, but no customer
      Cable  Fibers  Tube  From  Through  Runs between
      F1          1  |כחול|  |כחול|           the office and |צומת|
      F1        3-4  |כתום|  |כחול|  |כתום|     the office and |צומת|
    """
  with_tool(() => {
    expect run_on("report", files_of(hebrew_plan))
      == CommandResult { stdout: with_marks("{report}\n") }
  })
}

test "Arabic short codes stay under their headings" with scenarios {
  text = """
    colors T أزرق برتقالي
    defaults attenuation 0.35dB/km splice-loss 0.1dB limit 28dB
    office CO
    closure Hub
    closure End
    cable F1 from CO to Hub length 1km fibers 4 per-tube 2 colors T
    cable D1 from Hub to End length 1km fibers 2 per-tube 2 colors T
    splice F1:2 to D1:1 at Hub
    customer Eve on D1:1 at End
    """
  sheet = """
    Splice sheet: Hub
    =================

    Warning: the plan has 1 stranded fiber. Ask the planner before you cut.

    Cables
      Cable  Goes to  Length  Fibers  Per tube
      F1     CO       1000 m       4         2
      D1     End      1000 m       2         2

    Splices
      Part  No.  Tube  Fiber       Part  No.  Tube  Fiber  Carries
      F1      2  |أز|    |بر|     <->  D1      1  |أز|    |أز|     Eve

    Leave unspliced
      Cable  Fibers  Tube  From  Through  Spare
      F1          1  |أز|    |أز|             no
      F1        3-4  |بر|    |أز|    |بر|       no
      D1          2  |أز|    |بر|             no
    """
  stderr = "splicesheet: the plan has 1 stranded fiber\n"
  with_tool(() => {
    expect run_on("sheets --short --closure Hub", files_of(text))
      == CommandResult { exit_code: 1, stdout: with_marks("{sheet}\n"), stderr }
  })
}

// Draws a script for each name in a random network. The colors and their codes share one, so that
// the same codes clash.
fn random_scripts(world: model.World, edit rng: random.Rng) -> Map<Text, Script> {
  var scripts = Map<Text, Script>()
  names = "CO Oak Elm Ash Yew F D E S T".words().map(name => "{name}")
    + List.filled_by(world.customers.size, index => "C{index}")
  for name in names { scripts[name] = Script.all[rng.below(Script.all.size)] }

  for_colors = Script.all[rng.below(Script.all.size)]
  for color in model.palette {
    scripts[color] = for_colors
    scripts[color[..2].upper_ascii()] = for_colors
  }

  scripts
}

test "in any script, each report keeps its columns, and differs only by the marks" (seed: u64)
    with scenarios {
  command = each("report", "paths", "sheets --short")
  var rng = random.new(seed)
  world = model.random_world(edit rng)
  scripts = random_scripts(world, edit rng)
  text = "{helpers.places}\n{world.text}"
  with_tool(() => {
    latin = run_on(command, files_of(text))
    other = run_on(command, files_of(writing.respell(text, scripts, "")))
    for line in other.stdout.lines() { expect writing.keeps_columns(line) }
    expect other.exit_code != 2
    expect other
      == CommandResult { ..latin, stdout: writing.respell(latin.stdout, scripts, "\u{200e}") }
  })
}

test "options take a right-to-left name without marks" with scenarios {
  (option, name) = each(("sheets --closure", "צומת"), ("paths --customer", "שרה"))
  with_tool(() => {
    run = run_on("{option} {name}", files_of(hebrew_plan))
    expect run.exit_code == 0 and run.stdout.contains(with_marks("|{name}|"))
    expect run_on(with_marks("{option} |{name}|"), files_of(hebrew_plan)).exit_code == 2
  })
}

test "errors have no marks" with scenarios {
  more = """
    splitter מפצל at צומת outputs 2 loss 3dB
    cable כבל from צומת to End length 1km fibers 1 per-tube 1 colors T
    customer דן on כבל:1 at צומת
    splice כבל:1 to מפצל:1 at צומת
    splice כבל:9 to F1:1 at צומת
    splice מפצל:9 to F1:1 at צומת
    splice כבל:far:1 to F1:1 at צומת
    """
  errors = """
    error: b.plan:5: cable `כבל` has no `9`: its fibers are 1-1, 1 to a tube
    error: b.plan:6: splitter `מפצל` has no output `9`: its ports are `in` and 1-2
    error: b.plan:7: cable `כבל` has no opening at `צומת`, so it has no `far` ends there
    error: b.plan:4: כבל:1 (כחול/כחול) is assigned twice at צומת:
      b.plan:3: serves customer דן
      b.plan:4: spliced to מפצל:1
    """
  with_tool(() => {
    expect run_on("check", files_of(hebrew_plan, more))
      == CommandResult { exit_code: 2, stderr: "{errors}\n" }
  })
}

test "curly quotes are refused, and don't shift the colors after them" with scenarios {
  text = """
    colors X “Light Blue” Orange Green
    defaults attenuation 0.35dB/km splice-loss 0.1dB limit 28dB
    office CO
    closure Hub
    cable F1 from CO to Hub length 1km fibers 3 per-tube 3 colors X
    customer Ann on F1:3 at Hub
    """
  stderr = "error: a.plan:1: a word can't begin with “: use straight double quotes (\")\n"
  with_tool(() => {
    expect run_on("sheets", files_of(text)) == CommandResult { exit_code: 2, stderr }
  })
}

test "a unit's number isn't taken for a comment that hides the customer's limit" with scenarios {
  more = """
    premises Unit #4
    cable U from End to Unit length 50m fibers 1 per-tube 1 colors TIA
    splice D1:3 to U:1 at End
    customer Kim on U:1 at Unit #4 limit 1dB
    """
  message = "a # before a digit may be part of a name: quote the name, or put a space after the #"
  with_tool(() => {
    stderr = [1, 4].map(line => "error: more.plan:{line}: {message}\n").join("")
    expect run_on("budgets", street(more)) == CommandResult { exit_code: 2, stderr }
    expect run_on("budgets", street(more.replace(" #4", "").replace("Unit", `"Unit #4"`))).stderr
      == "splicesheet: the plan has 1 customer over the limit\n"
  })
}

test "80.000m is refused, and doesn't pass a customer who is 80 km away" with scenarios {
  stderr = "error: a.plan:10: `80.000m` can be read two ways, as a dot may separate thousands: "
    + "write it in `km`, or without the dot\n"
  with_tool(() => {
    expect run_on("budgets", files_of(example_street.replace("4km", "80.000m")))
      == CommandResult { exit_code: 2, stderr }
    expect run_on(
      "budgets",
      files_of(example_street.replace("4km", each("80.000km", "80000m"))),
    ).stderr == "splicesheet: the plan has 3 customers over the limit\n"
  })
}

test "what only resembles a refused quote, # or length keeps its meaning" with scenarios {
  text = """
    #1 feeder, 80.000m away from “the old one”
      #2 is a comment too
    colors X "Light Blue" Orange Green # 3 colors, 'as supplied'
    defaults attenuation 0.35dB/km splice-loss 0.1dB limit 28dB
    office CO
    closure "'s-Hertogenbosch" #old
    closure Ash
    premises "Unit #4"
    cable F1 from CO to "'s-Hertogenbosch" length 4.250km fibers 3 per-tube 3 colors X
    cable D1 from "'s-Hertogenbosch" to "Unit #4" length 1250.500m fibers 1 per-tube 1 colors X
    opening F1 at Ash distance 4.25m
    closure Elm
    opening D1 at Elm distance 0.250m
    splice F1:3 to D1:1 at "'s-Hertogenbosch"
    customer O'Brien on D1:1 at "Unit #4" limit 2dB
    """
  paths = """
    Paths from the office
    =====================

    O'Brien, at Unit #4
      Step    Part  No.  Tube        Fiber       Where                                  Loss so far (dB)
      fiber   F1      3  Light Blue  Green       CO to 's-Hertogenbosch, 4250 m                    1.488
      splice                                     's-Hertogenbosch                                  1.588
      fiber   D1      1  Light Blue  Light Blue  's-Hertogenbosch to Unit #4, 1250.5 m             2.026
    """
  stderr = "splicesheet: the plan has 1 customer over the limit\n"
  with_tool(() => {
    expect run_on("paths", files_of(text))
      == CommandResult { exit_code: 1, stdout: "{paths}\n", stderr }
  })
}
