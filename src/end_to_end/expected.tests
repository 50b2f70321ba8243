// The street's report, and helpers that give an expected output by how it differs from another.
import server/scenarios { CommandResult }

pub const street_sheets = """
  Splice sheet: Hub
  =================

  Cables
    Cable  Goes to  Length  Fibers  Per tube
    F1     CO       4000 m      12        12
    D1     End      1000 m       8         4

  Splices
    Part  No.  Tube  Fiber        Part  No.  Tube    Fiber   Carries
    F1      1  Blue  Blue    <->  D1      1  Blue    Blue    Eve
    F1      2  Blue  Orange  <->  D1      2  Blue    Orange  Ann
    F1      3  Blue  Green   <->  D1      3  Blue    Green   (no customer)
    F1      4  Blue  Brown   <->  D1      4  Blue    Brown   (no customer)
    F1      5  Blue  Slate   <->  D1      5  Orange  Blue    Mill
    F1      6  Blue  White   <->  D1      6  Orange  Orange  (no customer)

  Leave unspliced
    Cable  Fibers  Tube    From   Through  Spare
    F1       7-12  Blue    Red    Aqua     yes
    D1        7-8  Orange  Green  Brown    yes

  Splice sheet: Ash
  =================

  Cables
    Cable  Goes to  Length  Fibers  Per tube
    D1     Hub       250 m       8         4
    D1     End       750 m       8         4

  Splitters
    Splitter  Split  Loss (dB)  Free outputs
    S1        1x4        7.200             3

  Splices
    Part           No.  Tube  Fiber        Part  No.  Tube  Fiber  Carries
    D1 toward Hub    2  Blue  Orange  <->  S1     in  -     -      Ann

  Customers connected here
    Part  No.  Tube  Fiber  Customer
    S1      1  -     -      Ann

  Leave unspliced
    Cable          Fibers  Tube  From    Through  Spare
    D1 toward End       2  Blue  Orange           no

  Pass through, do not cut
    Cable  Fibers  Tube    From    Through  In use
    D1          1  Blue    Blue             yes
    D1        3-4  Blue    Green   Brown    no
    D1          5  Orange  Blue             yes
    D1        6-8  Orange  Orange  Brown    no

  Splice sheet: Birch
  ===================

  Cables
    Cable  Goes to  Length  Fibers  Per tube
    D1     Hub       700 m       8         4
    D1     End       300 m       8         4
    R1     Mill       60 m       2         2

  Splices
    Part           No.  Tube    Fiber       Part  No.  Tube  Fiber  Carries
    D1 toward Hub    5  Orange  Blue   <->  R1      1  Blue  Blue   Mill

  Leave unspliced
    Cable          Fibers  Tube    From    Through  Spare
    D1 toward End       5  Orange  Blue             no
    R1                  2  Blue    Orange           yes

  Pass through, do not cut
    Cable  Fibers  Tube    From    Through  In use
    D1          1  Blue    Blue             yes
    D1        2-4  Blue    Orange  Brown    no
    D1        6-8  Orange  Orange  Brown    no

  Splice sheet: End
  =================

  Cables
    Cable  Goes to  Length  Fibers  Per tube
    D1     Hub      1000 m       8         4

  No splices

  Customers connected here
    Part  No.  Tube  Fiber  Customer
    D1      1  Blue  Blue   Eve

  Leave unspliced
    Cable  Fibers  Tube    From    Through  Spare
    D1        2-4  Blue    Orange  Brown    no
    D1        5-6  Orange  Blue    Orange   no
    D1        7-8  Orange  Green   Brown    yes
  """

const street_budgets_and_check = """
  Loss budgets
  ============

  Losses are in dB, with counts in parentheses
    Customer  Length  Fiber    Splices  Splitters  Total   Limit  Margin  Result
    Ann       4250 m  1.488  (2) 0.200  (1) 7.200  8.888  28.000  19.112  ok
    Mill      4760 m  1.666  (2) 0.200  (0) 0.000  1.866  28.000  26.134  ok
    Eve       5000 m  1.750  (1) 0.100  (0) 0.000  1.850  28.000  26.150  ok

  Problems
  ========

  None

  Fibers
  ======

  7 in service, 6 idle, 9 spare, 0 stranded, 2 dead

  Idle: a path to the office, but no customer
    Cable  Fibers  Tube    From    Through  Runs between
    F1        3-4  Blue    Green   Brown    the office and End
    F1          6  Blue    White            the office and End
    D1        3-4  Blue    Green   Brown    the office and End
    D1          6  Orange  Orange           the office and End

  Declared spares
    Cable  Fibers  Tube    From    Through  Runs between
    F1       7-12  Blue    Red     Aqua     the office and Hub
    D1        7-8  Orange  Green   Brown    Hub and End
    R1          2  Blue    Orange           Birch and Mill

  Dead: cut off, with nothing on either end
    Cable              Fibers  Tube    From    Through  Runs between
    D1 (Ash to End)         2  Blue    Orange           Ash and End
    D1 (Birch to End)       5  Orange  Blue             Birch and End
  """

pub const street_report: Text = "{street_sheets}\n\n{street_budgets_and_check}"

// Applies changes that are written as in a diff. A line that begins with a space or a - skips ahead
// to the next line like it, and keeps or removes that. One that begins with a + is added there.
pub fn changed(original: Str, changes: Str) -> Text {
  lines = original.lines()
  var result_lines = List<Str>(), done = 0
  for change in changes.lines() {
    line = change[min(2, change.size)..]
    if not change.starts_with("+") {
      skipped = lines[done..].find(line) else panic("the original has no more of `{line}`")
      result_lines.extend(lines[done..done + skipped])
      done += skipped + 1
    }

    if not change.starts_with("-") { result_lines.push(line) }
  }

  result_lines.extend(lines[done..])
  result_lines.join("\n")
}

expect changed("a\nb\nc\nb\nd", "  c\n- b\n+ x\n+") == "a\nb\nc\nx\n\nd"

// How a run ends if it prints `report` for a plan that has these problems: with a warning under the
// title of each sheet.
pub fn warned(report: Str, problems: Str) -> CommandResult {
  warning = "Warning: the plan has {problems}. Ask the planner before you cut."
  paragraphs = report.split_text("\n\n").map(paragraph => {
    if paragraph.starts_with("Splice sheet: ") { "{paragraph}\n\n{warning}" } else { "{paragraph}" }
  })

  stderr = "splicesheet: the plan has {problems}\n"
  CommandResult { exit_code: 1, stdout: "{paragraphs.join("\n\n")}\n", stderr }
}
