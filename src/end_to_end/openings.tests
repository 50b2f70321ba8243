// Reports on cables that are opened in mid-span.
import server/scenarios { CommandResult }
import ../main { run_on, with_tool }
import ./expected { changed, street_report }
import ./plans { far_ends, files_of, street }

test "a street's report has only the splices that someone should make" with scenarios {
  with_tool(() => {
    expect run_on("report", street()) == CommandResult { stdout: "{street_report}\n" }
  })
}

test "a report shows what the far ends of cuts are joined to" with scenarios {
  report = changed(street_report, """
      Splice sheet: Hub
      Splices
    -   F1      2  Blue  Orange  <->  D1      2  Blue    Orange  Ann
    -   F1      3  Blue  Green   <->  D1      3  Blue    Green   (no customer)
    +   F1      2  Blue  Orange  <->  D1      2  Blue    Orange  2 customers
    +   F1      3  Blue  Green   <->  D1      3  Blue    Green   Cy
      Splice sheet: Ash
      Splitters
    -   S1        1x4        7.200             3
    +   S1        1x4        7.200             2
      Splices
    -   Part           No.  Tube  Fiber        Part  No.  Tube  Fiber  Carries
    -   D1 toward Hub    2  Blue  Orange  <->  S1     in  -     -      Ann
    +   Part           No.  Tube  Fiber        Part           No.  Tube  Fiber   Carries
    +   D1 toward Hub    2  Blue  Orange  <->  S1              in  -     -       2 customers
    +   S1               2  -     -       <->  D1 toward End    2  Blue  Orange  Bo
    +   D1 toward Hub    3  Blue  Green   <->  D1 toward End    3  Blue  Green   Cy
    - Leave unspliced
    -   Cable          Fibers  Tube  From    Through  Spare
    -   D1 toward End       2  Blue  Orange           no
    -
      Pass through, do not cut
    -   D1        3-4  Blue    Green   Brown    no
    +   D1          4  Blue    Brown            no
      Splice sheet: Birch
        D1 toward Hub    5  Orange  Blue   <->  R1      1  Blue  Blue   Mill
    +
    + Customers connected here
    +   Part           No.  Tube  Fiber   Customer
    +   D1 toward Hub    2  Blue  Orange  Bo
      Leave unspliced
        Cable          Fibers  Tube    From    Through  Spare
    +   D1 toward End       2  Blue    Orange           no
      Pass through, do not cut
    -   D1        2-4  Blue    Orange  Brown    no
    +   D1          3  Blue    Green            yes
    +   D1          4  Blue    Brown            no
      Splice sheet: End
      Customers connected here
        D1      1  Blue  Blue   Eve
    +   D1      3  Blue  Green  Cy
      Leave unspliced
    -   D1        2-4  Blue    Orange  Brown    no
    +   D1          2  Blue    Orange           no
    +   D1          4  Blue    Brown            no
      Loss budgets
      Losses are in dB, with counts in parentheses
        Eve       5000 m  1.750  (1) 0.100  (0) 0.000  1.850  28.000  26.150  ok
    +   Bo        4700 m  1.645  (3) 0.300  (1) 7.200  9.145   9.145   0.000  ok
    +   Cy        5000 m  1.750  (2) 0.150  (0) 0.000  1.900  28.000  26.100  ok
      Fibers
    - 7 in service, 6 idle, 9 spare, 0 stranded, 2 dead
    + 11 in service, 4 idle, 9 spare, 0 stranded, 2 dead
      Idle: a path to the office, but no customer
    -   F1        3-4  Blue    Green   Brown    the office and End
    +   F1          4  Blue    Brown            the office and End
    -   D1        3-4  Blue    Green   Brown    the office and End
    +   D1          4  Blue    Brown            the office and End
      Dead: cut off, with nothing on either end
    -   D1 (Ash to End)         2  Blue    Orange           Ash and End
    +   D1 (Birch to End)       2  Blue    Orange           Birch and End
    """)
  with_tool(() => {
    expect run_on("report", street(far_ends)) == CommandResult { stdout: "{report}\n" }
  })
}

test "a cable that runs toward the office is tapped by its far ends" with scenarios {
  back = """
    colors DIN Red Green Blue Yellow
    defaults attenuation 0.4dB/km splice-loss 0.1dB limit 28dB
    office CO
    closure Gate
    closure Yard
    cable B1 from Yard to CO length 2km fibers 4 per-tube 2 colors DIN
    opening B1 at Gate distance 500m
    customer Gil on B1:far:Green/Red at Gate
    customer Hal on B1:1 at Yard
    """
  report = """
    Splice sheet: Gate
    ==================

    Cables
      Cable  Goes to  Length  Fibers  Per tube
      B1     Yard      500 m       4         2
      B1     CO       1500 m       4         2

    No splices

    Customers connected here
      Part          No.  Tube   Fiber  Customer
      B1 toward CO    3  Green  Red    Gil

    Leave unspliced
      Cable           Fibers  Tube   From  Through  Spare
      B1 toward Yard       3  Green  Red            no

    Pass through, do not cut
      Cable  Fibers  Tube   From   Through  In use
      B1          1  Red    Red             yes
      B1          2  Red    Green           no
      B1          4  Green  Green           no

    Splice sheet: Yard
    ==================

    Cables
      Cable  Goes to  Length  Fibers  Per tube
      B1     CO       2000 m       4         2

    No splices

    Customers connected here
      Part  No.  Tube  Fiber  Customer
      B1      1  Red   Red    Hal

    Leave unspliced
      Cable  Fibers  Tube   From   Through  Spare
      B1          2  Red    Green           no
      B1        3-4  Green  Red    Green    no

    Loss budgets
    ============

    Losses are in dB, with counts in parentheses
      Customer  Length  Fiber    Splices  Splitters  Total   Limit  Margin  Result
      Gil       1500 m  0.600  (0) 0.000  (0) 0.000  0.600  28.000  27.400  ok
      Hal       2000 m  0.800  (0) 0.000  (0) 0.000  0.800  28.000  27.200  ok

    Problems
    ========

    None

    Fibers
    ======

    2 in service, 2 idle, 0 spare, 0 stranded, 1 dead

    Idle: a path to the office, but no customer
      Cable  Fibers  Tube   From   Through  Runs between
      B1          2  Red    Green           Yard and the office
      B1          4  Green  Green           Yard and the office

    Dead: cut off, with nothing on either end
      Cable              Fibers  Tube   From  Through  Runs between
      B1 (Yard to Gate)       3  Green  Red            Yard and Gate
    """
  with_tool(() => {
    expect run_on("report", files_of(back)) == CommandResult { stdout: "{report}\n" }
  })
}
