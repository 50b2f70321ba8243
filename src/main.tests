// These tests run the real main on a simulated machine.
import server/scenarios { CommandResult, run_command, write_file }

const example_network: [u8] = embed "../examples/network.plan"
const example_customers: [u8] = embed "../examples/customers.plan"
const example_faults: Str = embed "../examples/faults.plan"

// Runs a command on the example plan, with `extra` as a third file.
fn run_example(command: Str, extra: Str = "") -> CommandResult {
  write_file("network", example_network)
  write_file("customers", example_customers)
  write_file("extra", extra)
  run_command("{command} customers network extra")
}

fn with_tool(scene: fn()) { scenarios.run(main, autostart: false, scene) }

test "a sheet has each cable's own colors where tubes of 12 meet tubes of 6" with scenarios {
  sheet = """
    Splice sheet: Oak
    =================

    Cables
      Cable  Goes to  Length  Fibers  Per tube
      F1     CO       4200 m      24        12
      D1     Elm       850 m      12         6

    Splices
      Part  No.  Tube    Fiber        Part  No.  Tube    Fiber  Carries
      F1     11  Blue    Rose    <->  D1      4  Blue    Brown  2 customers
      F1     12  Blue    Aqua    <->  D1      5  Blue    Slate  (no customer)
      F1     13  Orange  Blue    <->  D1      6  Blue    White  (no customer)
      F1     14  Orange  Orange  <->  D1      7  Orange  Blue   Clinic

    Leave unspliced
      Cable  Fibers  Tube    From    Through  Spare
      F1       1-10  Blue    Blue    Violet   yes
      F1      15-24  Orange  Green   Aqua     yes
      D1        1-3  Blue    Blue    Green    yes
      D1       8-12  Orange  Orange  White    yes
    """
  with_tool(() => {
    expect run_example("sheets --closure Oak") == CommandResult { stdout: "{sheet}\n" }
  })
}

test "every closure gets a sheet, with its splitters and customers" with scenarios {
  with_tool(() => {
    extra = "closure Ash\ncustomer Kiosk on S1:8 at Elm\nsplice D1:1 to Drop2:2 at Elm"
    lines = run_example("sheets", extra).stdout.lines().map(line => line.words().list().join(" "))
    expect lines.filter(line => line.starts_with("Splice sheet:"))
      == ["Splice sheet: Oak", "Splice sheet: Elm", "Splice sheet: Ash"]
    expect lines.has(
      each(
        "S1 1x8 10.500 5",
        "D1 4 Blue Brown <-> S1 in - - 3 customers",
        "S1 2 - - <-> Drop1 2 Blue Orange Bo Chen",
        "D1 1 Blue Blue <-> Drop2 2 Blue Orange (dark)",
        "S1 8 - - Kiosk",
        "D1 5-6 Blue Slate White no",
        "No splices",
      )
    )
  })
}

test "no sheet is printed if an end is assigned twice, even in two files" with scenarios {
  message = """
    error: extra:1: D1:7 (Orange/Blue) is assigned twice at Oak:
      network:17: spliced to F1:14 (Orange/Orange)
      extra:1: spliced to F1:1 (Blue/Blue)
    """
  command = each("report", "sheets", "paths", "budgets", "check")
  with_tool(() => {
    expect run_example(command, "splice F1:1 to D1:7 at Oak")
      == CommandResult { exit_code: 2, stderr: "{message}\n" }
  })
}

test "a missing file or closure exits with 2" with scenarios {
  with_tool(() => {
    expect run_command("sheets x")
      == CommandResult { exit_code: 2, stderr: "splicesheet: \"x\": no such file or folder\n" }
    expect run_example("sheets --closure CO")
      == CommandResult { exit_code: 2, stderr: "splicesheet: there's no closure named `CO`\n" }
    expect run_command("sheets").exit_code == 2
  })
}

test "each customer's budget is compared with their limit" with scenarios {
  budgets = """
    Loss budgets
    ============

    Losses are in dB, with counts in parentheses
      Customer  Length  Fiber    Splices   Splitters   Total   Limit  Margin  Result
      Ann Lee   5110 m  1.789  (3) 0.300  (1) 10.500  12.589  28.000  15.411  ok
      Bo Chen   5110 m  1.789  (3) 0.300  (1) 10.500  12.589  28.000  15.411  ok
      Clinic    5170 m  1.810  (2) 0.150   (0) 0.000   1.960  12.000  10.040  ok
      Kiosk     5050 m  1.768  (2) 0.200  (1) 10.500  12.468  12.467  -0.001  OVER
      Mill           -      -          -           -       -  28.000       -  NO PATH
    """
  extra = "customer Kiosk on S1:8 at Elm limit 12.467dB\ncustomer Mill on D1:12 at Elm"
  with_tool(() => { expect run_example("budgets", extra).stdout == "{budgets}\n" })
}

test "a path lists every step from the office" with scenarios {
  path = """
    Paths from the office
    =====================

    Ann Lee, at 12 Elm St
      Step      Part   No.  Tube  Fiber  Where                   Loss so far (dB)
      fiber     F1      11  Blue  Rose   CO to Oak, 4200 m                  1.470
      splice                             Oak                                1.570
      fiber     D1       4  Blue  Brown  Oak to Elm, 850 m                  1.868
      splice                             Elm                                1.968
      splitter  S1       1  -     -      Elm                               12.468
      splice                             Elm                               12.568
      fiber     Drop1    1  Blue  Blue   Elm to 12 Elm St, 60 m            12.589
    """
  with_tool(() => {
    expect run_example(`paths --customer "Ann Lee"`) == CommandResult { stdout: "{path}\n" }
    expect run_example("paths --customer Zed")
      == CommandResult { exit_code: 2, stderr: "splicesheet: there's no customer named `Zed`\n" }
  })
}

test "the check lists each kind of problem, and stranded fibers apart from spares" with scenarios {
  report = """
    Problems
    ========

    1 customer without a path, 1 customer over the limit, 1 splicing loop, 1 spare in use, 4 stranded fibers

    No path to the office
      Customer  Going back toward the office
      Mill      D1:8 (Orange/Orange) isn't spliced at Oak

    Over the loss limit
      Customer  Total (dB)  Limit (dB)
      Kiosk         12.468      12.000

    Splicing loop 1: Light would return to the office
      F1:13 (Orange/Blue) from CO to Oak
      D1:6 (Blue/White) from Oak to Elm
      D1:5 (Blue/Slate) from Elm to Oak
      F1:12 (Blue/Aqua) from Oak to CO

    Declared spare, but a customer depends on them
      Cable  Fibers  Tube    From    Through  Customer
      D1          8  Orange  Orange           Mill

    Stranded: not spare, and no path to the office
      Cable  Fibers  Tube    From    Through  Runs between
      Drop3       1  Blue    Blue             Oak and Mill
      Drop3       2  Blue    Orange           Elm and Mill
      Drop3     3-4  Orange  Blue    Orange   Elm and Mill

    Fibers
    ======

    7 in service, 4 idle, 29 spare, 4 stranded

    Idle: a path to the office, but no customer
      Cable  Fibers  Tube    From   Through  Runs between
      F1         12  Blue    Aqua            the office and the office
      F1         13  Orange  Blue            the office and the office
      D1        5-6  Blue    Slate  White    the office and the office

    Declared spares
      Cable  Fibers  Tube    From    Through  Runs between
      F1       1-10  Blue    Blue    Violet   the office and Oak
      F1      15-24  Orange  Green   Aqua     the office and Oak
      D1        1-3  Blue    Blue    Green    Oak and Elm
      D1       9-12  Orange  Green   White    Oak and Elm
      Drop2       2  Blue    Orange           Elm and Clinic
    """
  with_tool(() => {
    stderr = "splicesheet: the plan has {report.lines()[3]}\n"
    expect run_example("check", example_faults)
      == CommandResult { exit_code: 1, stdout: "{report}\n", stderr }
  })
}

test "every command exits with 1 for any one problem, and with 0 for none" with scenarios {
  // The exit code is about the whole plan, even if only a sound part of it is printed.
  command = each(
    "report",
    "sheets",
    "paths",
    "budgets",
    "check",
    "sheets --closure Oak",
    "paths --customer Clinic",
  )
  (extra, problem) = each(
    ("", ""),
    (
      "customer Mill on S2:1 at Oak\nsplitter S2 at Oak outputs 2 loss 3dB",
      "customer without a path",
    ),
    ("customer Kiosk on S1:8 at Elm limit 12dB", "customer over the limit"),
    ("splice D1:5 to D1:6 at Elm", "splicing loop"),
    ("spare F1:11", "spare in use"),
    ("cable X from Oak to Elm length 1m fibers 1 per-tube 1 colors TIA", "stranded fiber"),
  )
  with_tool(() => {
    run = run_example(command, extra)
    expect run.exit_code == if problem == "" { 0 } else { 1 }
    expect run.stderr == if problem == "" { "" } else { "splicesheet: the plan has 1 {problem}\n" }
  })
}

test "a report is the sheets, the budgets and the check" with scenarios {
  with_tool(() => {
    parts = ["sheets", "budgets", "check"].map(command => run_example(command).stdout)
    expect run_example("report") == CommandResult { stdout: parts.join("\n") }
  })
}

test "a damaged plan is refused or reported, and never crashes" (position: u16, new_byte: u8?) {
  var input = concat([example_network, example_customers, example_faults])
  index = Int(position) % input.size
  if new_byte is some(byte) { input[index] = byte } else { _ = input.remove(index) }
  net = plan.read_network([plan.File { name: "plan", text: input.utf8_lossy() }]) catch rejected {
    expect not rejected.mistakes.is_empty()
    return
  }

  found = Survey(net)
  var out = Page()
  sheets.add(edit out, found, none)
  customers.add_paths(edit out, found, none)
  customers.add_budgets(edit out, found)
  check.add(edit out, found, Findings(found))
}

test "--color adds swatches to piped output" with scenarios {
  with_tool(() => {
    expect run_example("sheets --color").stdout.contains("\u{1b}[38;5;218m██\u{1b}[0m Rose")
  })
}

test "a file whose lines end in CR is refused, and not taken for one comment" with scenarios {
  message = "error: extra:1: U+000d splits this line in two: end each line with LF or CR LF\n"
  with_tool(() => {
    expect run_example("sheets", "# Repairs\rsplice F1:1 to D1:7 at Oak\r")
      == CommandResult { exit_code: 2, stderr: message }
  })
}

test "a # in a name doesn't silently drop the customer's own limit" with scenarios {
  extra = """
    premises Unit#4
    cable Drop4 length 9m fibers 1 per-tube 1 colors TIA from Elm to Unit#4
    splice S1:3 to Drop4:1 at Elm
    customer Dee on Drop4:1 at Unit#4 limit 12dB
    """
  message =
    "`Unit` runs into a #: put quotes around a name that has one, or a space before a comment"
  with_tool(() => {
    stderr = [1, 2, 4].map(line => "error: extra:{line}: {message}\n").join("")
    expect run_example("budgets", extra) == CommandResult { exit_code: 2, stderr }
    expect run_example("budgets", extra.replace("Unit#4", `"Unit#4"`)).stderr
      == "splicesheet: the plan has 1 customer over the limit\n"
  })
}
