// Sheets that show colors by their codes, under --short.
import server/scenarios { CommandResult }
import ../main { run_on, with_tool }
import ./plans { example, files_of, tapped_street }

test "--short shows the colors of every table by their codes" with scenarios {
  printed = """
    Splice sheet: Hub
    =================

    Cables
      Cable  Goes to  Length  Fibers  Per tube
      F1     CO       4000 m      12         6
      D1     End      1000 m       8         4

    Splices
      Part  No.  Tube  Fiber       Part  No.  Tube  Fiber  Carries
      F1      3  BL    GR     <->  D1      1  BL    BL     Eve
      F1      4  BL    BR     <->  D1      2  BL    OR     Ann
      F1      5  BL    SL     <->  D1      3  BL    GR     (no customer)
      F1      6  BL    WH     <->  D1      4  BL    BR     (no customer)
      F1      7  OR    BL     <->  D1      5  OR    BL     (no customer)
      F1      8  OR    OR     <->  D1      6  OR    OR     (no customer)

    Leave unspliced
      Cable  Fibers  Tube  From  Through  Spare
      F1        1-2  BL    BL    OR       no
      F1       9-12  OR    GR    WH       yes
      D1        7-8  OR    GR    BR       yes

    Splice sheet: Ash
    =================

    Cables
      Cable  Goes to  Length  Fibers  Per tube
      D1     Hub       250 m       8         4
      D1     End       750 m       8         4

    Splitters
      Splitter  Split  Loss (dB)  Free outputs
      S1        1x4        7.200             3

    Splices
      Part           No.  Tube  Fiber       Part  No.  Tube  Fiber  Carries
      D1 toward Hub    2  BL    OR     <->  S1     in  -     -      Ann

    Customers connected here
      Part  No.  Tube  Fiber  Customer
      S1      1  -     -      Ann

    Leave unspliced
      Cable          Fibers  Tube  From  Through  Spare
      D1 toward End       2  BL    OR             no

    Pass through, do not cut
      Cable  Fibers  Tube  From  Through  In use
      D1          1  BL    BL             yes
      D1        3-4  BL    GR    BR       no
      D1        5-8  OR    BL    BR       no

    Splice sheet: End
    =================

    Cables
      Cable  Goes to  Length  Fibers  Per tube
      D1     Hub      1000 m       8         4

    No splices

    Customers connected here
      Part  No.  Tube  Fiber  Customer
      D1      1  BL    BL     Eve

    Leave unspliced
      Cable  Fibers  Tube  From  Through  Spare
      D1        2-4  BL    OR    BR       no
      D1        5-6  OR    BL    OR       no
      D1        7-8  OR    GR    BR       yes
    """
  with_tool(() => {
    expect run_on("sheets --short", files_of(tapped_street))
      == CommandResult { stdout: "{printed}\n" }
  })
}

test "--short works with --closure, in a warning too, and keeps the exit code" with scenarios {
  sheet = """
    Splice sheet: Ash
    =================

    Warning: the plan has 1 customer without a path, 1 stranded fiber. Ask the planner before you cut.

    Warning: a cut here leaves a customer without a path
      Part           No.  Tube  Fiber  Customer
      D1 toward End    1  BL    BL     Eve

    Cables
      Cable  Goes to  Length  Fibers  Per tube
      D1     Hub       250 m       8         4
      D1     End       750 m       8         4

    Splitters
      Splitter  Split  Loss (dB)  Free outputs
      S1        1x4        7.200             3

    Splices
      Part           No.  Tube  Fiber       Part  No.  Tube  Fiber  Carries
      D1 toward Hub    2  BL    OR     <->  S1     in  -     -      Ann

    Customers connected here
      Part           No.  Tube  Fiber  Customer
      S1               1  -     -      Ann
      D1 toward Hub    1  BL    BL     Zed

    Leave unspliced
      Cable          Fibers  Tube  From  Through  Spare
      D1 toward End     1-2  BL    BL    OR       no

    Pass through, do not cut
      Cable  Fibers  Tube  From  Through  In use
      D1        3-4  BL    GR    BR       no
      D1        5-8  OR    BL    BR       no
    """
  stderr = "splicesheet: the plan has 1 customer without a path, 1 stranded fiber\n"
  with_tool(() => {
    expect run_on(
      "sheets --short --closure Ash",
      files_of(tapped_street, "customer Zed on D1:1 at Ash"),
    ) == CommandResult { exit_code: 1, stdout: "{sheet}\n", stderr }
  })
}

test "--short leaves alone a place, a cable or a customer that's named like a color"
    with scenarios {
  text = """
    colors Tubes Écru X
    colors Fibers rouge JAUNE Grün
    defaults attenuation 0.35dB/km splice-loss 0.1dB limit 28dB
    office CO
    closure Orange
    cable Green from CO to Orange length 2km fibers 6 per-tube 3 colors Fibers tube-colors Tubes
    customer Brown on Green:X/jaune at Orange
    """
  sheet = """
    Splice sheet: Orange
    ====================

    Cables
      Cable  Goes to  Length  Fibers  Per tube
      Green  CO       2000 m       6         3

    No splices

    Customers connected here
      Part   No.  Tube  Fiber  Customer
      Green    5  X     JA     Brown

    Leave unspliced
      Cable  Fibers  Tube  From  Through  Spare
      Green     1-3  ÉC    RO    GR       no
      Green       4  X     RO             no
      Green       6  X     GR             no
    """
  with_tool(() => {
    expect run_on("sheets --short", files_of(text)) == CommandResult { stdout: "{sheet}\n" }
  })
}

test "with --short, Blue is spelled out among the fibers of a cable that has Black" with scenarios {
  splices = """
    Splices
      Part  No.  Tube  Fiber       Part  No.  Tube  Fiber  Carries
      F1     11  BL    RO     <->  D1      4  BL    BR     2 customers
      F1     12  BL    AQ     <->  D1      5  BL    SL     (no customer)
      F1     13  OR    Blue   <->  D1      6  BL    WH     (no customer)
      F1     14  OR    OR     <->  D1      7  OR    BL     Clinic
      F1     20  OR    Black  <->  D1      1  BL    BL     (no customer)
    """
  with_tool(() => {
    run = run_on("sheets --short --closure Oak", example("splice F1:20 to D1:1 at Oak"))
    expect run.exit_code == 0 and run.stdout.split_text("\n\n").has(splices)
  })
}

test "a code has its color's swatch" with scenarios {
  swatches = [27, 208, 34, 94, 245, 231].map(code => "\u{1b}[38;5;{code}m██\u{1b}[0m")
  [bl, og, gr, br, sl, wh] = swatches else panic("there are six")
  sheet = """
    Splice sheet: Hub
    =================

    Cables
      Cable  Goes to  Length  Fibers  Per tube
      F1     CO       4000 m      12         6
      D1     End      1000 m       8         4

    Splices
      Part  No.  Tube   Fiber       Part  No.  Tube   Fiber  Carries
      F1      3  {bl} BL  {gr} GR  <->  D1      1  {bl} BL  {bl} BL  Eve
      F1      4  {bl} BL  {br} BR  <->  D1      2  {bl} BL  {og} OR  Ann
      F1      5  {bl} BL  {sl} SL  <->  D1      3  {bl} BL  {gr} GR  (no customer)
      F1      6  {bl} BL  {wh} WH  <->  D1      4  {bl} BL  {br} BR  (no customer)
      F1      7  {og} OR  {bl} BL  <->  D1      5  {og} OR  {bl} BL  (no customer)
      F1      8  {og} OR  {og} OR  <->  D1      6  {og} OR  {og} OR  (no customer)

    Leave unspliced
      Cable  Fibers  Tube   From   Through  Spare
      F1        1-2  {bl} BL  {bl} BL  {og} OR    no
      F1       9-12  {og} OR  {gr} GR  {wh} WH    yes
      D1        7-8  {og} OR  {gr} GR  {br} BR    yes
    """
  with_tool(() => {
    expect run_on("sheets --short --color --closure Hub", files_of(tapped_street))
      == CommandResult { stdout: "{sheet}\n" }
  })
}

test "the other commands refuse --short like any unknown option" with scenarios {
  command = each("report", "paths", "budgets", "check")
  with_tool(() => {
    stderr =
      run_on("{command} --bogus", files_of(tapped_street)).stderr.replace("--bogus", "--short")
    expect stderr.contains("--short")
    expect run_on("{command} --short", files_of(tapped_street))
      == CommandResult { exit_code: 2, stderr }
  })
}

test "with --short, plans and errors still use the full names" with scenarios {
  more = each("splice F1:1 to D1:2 at Hub", "spare D1:OR")
  with_tool(() => {
    run = run_on("sheets --short", files_of(tapped_street, more))
    expect run.exit_code == 2 and run == run_on("sheets", files_of(tapped_street, more))
  })
}

test "with --short, one cable spells out Blue and Black while the other uses BL" with scenarios {
  text = """
    colors TIA Blue Orange Green Brown Slate White Red Black Yellow Violet Rose Aqua
    defaults attenuation 0.35dB/km splice-loss 0.1dB limit 28dB
    office CO
    closure Hub
    closure End
    cable F1 from CO to Hub length 2km fibers 12 per-tube 12 colors TIA
    cable D1 from Hub to End length 1km fibers 8 per-tube 4 colors TIA
    splice F1:1-8 to D1:1-8 at Hub
    customer Eve on D1:8 at End
    spare F1:9-12
    """
  printed = """
    Splice sheet: Hub
    =================

    Cables
      Cable  Goes to  Length  Fibers  Per tube
      F1     CO       2000 m      12        12
      D1     End      1000 m       8         4

    Splices
      Part  No.  Tube  Fiber       Part  No.  Tube  Fiber  Carries
      F1      1  BL    Blue   <->  D1      1  BL    BL     (no customer)
      F1      2  BL    OR     <->  D1      2  BL    OR     (no customer)
      F1      3  BL    GR     <->  D1      3  BL    GR     (no customer)
      F1      4  BL    BR     <->  D1      4  BL    BR     (no customer)
      F1      5  BL    SL     <->  D1      5  OR    BL     (no customer)
      F1      6  BL    WH     <->  D1      6  OR    OR     (no customer)
      F1      7  BL    RE     <->  D1      7  OR    GR     (no customer)
      F1      8  BL    Black  <->  D1      8  OR    BR     Eve

    Leave unspliced
      Cable  Fibers  Tube  From  Through  Spare
      F1       9-12  BL    YE    AQ       yes
    """
  with_tool(() => {
    expect run_on("sheets --short --closure Hub", files_of(text))
      == CommandResult { stdout: "{printed}\n" }
  })
}
