// Names and colors in right-to-left scripts, and their marks.
import random
import server/scenarios { CommandResult }
import ../helpers
import ../main { run_on, with_tool }
import ../model
import ../writing { Script }
import ./plans { files_of }

// The tests write a bar for each left-to-right mark, which can't be seen.
fn with_marks(text: Str) -> Text { text.replace("|", "\u{200e}") }

const hebrew_plan = """
  colors T כחול כתום
  defaults attenuation 0.35dB/km splice-loss 0.1dB limit 28dB
  office CO
  closure צומת
  closure End
  cable F1 from CO to צומת length 1km fibers 4 per-tube 2 colors T
  cable D1 from צומת to End length 1km fibers 1 per-tube 1 colors T
  splice F1:2 to D1:1 at צומת
  customer שרה on D1:1 at End
  """

test "Hebrew colors, places and customers stay under their headings" with scenarios {
  report = """
    Splice sheet: |צומת|
    ==================

    Cables
      Cable  Goes to  Length  Fibers  Per tube
      F1     CO       1000 m       4         2
      D1     End      1000 m       1         1

    Splices
      Part  No.  Tube  Fiber       Part  No.  Tube  Fiber  Carries
      F1      2  |כחול|  |כתום|   <->  D1      1  |כחול|  |כחול|   |שרה|

    Leave unspliced
      Cable  Fibers  Tube  From  Through  Spare
      F1          1  |כחול|  |כחול|           no
      F1        3-4  |כתום|  |כחול|  |כתום|     no

    Splice sheet: End
    =================

    Cables
      Cable  Goes to  Length  Fibers  Per tube
      D1     |צומת|     1000 m       1         1

    No splices

    Customers connected here
      Part  No.  Tube  Fiber  Customer
      D1      1  |כחול|  |כחול|   |שרה|

    Loss budgets
    ============

    Losses are in dB, with counts in parentheses
      Customer  Length  Fiber    Splices  Splitters  Total   Limit  Margin  Result
      |שרה|       2000 m  0.700  (1) 0.100  (0) 0.000  0.800  28.000  27.200  ok

    Problems
    ========

    None

    Fibers
    ======

    2 in service, 3 idle, 0 spare, 0 stranded

    Idle: a path to the office, but no customer
      Cable  Fibers  Tube  From  Through  Runs between
      F1          1  |כחול|  |כחול|           the office and |צומת|
      F1        3-4  |כתום|  |כחול|  |כתום|     the office and |צומת|
    """
  with_tool(() => {
    expect run_on("report", files_of(hebrew_plan))
      == CommandResult { stdout: with_marks("{report}\n") }
  })
}

test "Arabic short codes stay under their headings" with scenarios {
  text = """
    colors T أزرق برتقالي
    defaults attenuation 0.35dB/km splice-loss 0.1dB limit 28dB
    office CO
    closure Hub
    closure End
    cable F1 from CO to Hub length 1km fibers 4 per-tube 2 colors T
    cable D1 from Hub to End length 1km fibers 2 per-tube 2 colors T
    splice F1:2 to D1:1 at Hub
    customer Eve on D1:1 at End
    """
  sheet = """
    Splice sheet: Hub
    =================

    Warning: the plan has 1 stranded fiber. Ask the planner before you cut.

    Cables
      Cable  Goes to  Length  Fibers  Per tube
      F1     CO       1000 m       4         2
      D1     End      1000 m       2         2

    Splices
      Part  No.  Tube  Fiber       Part  No.  Tube  Fiber  Carries
      F1      2  |أز|    |بر|     <->  D1      1  |أز|    |أز|     Eve

    Leave unspliced
      Cable  Fibers  Tube  From  Through  Spare
      F1          1  |أز|    |أز|             no
      F1        3-4  |بر|    |أز|    |بر|       no
      D1          2  |أز|    |بر|             no
    """
  stderr = "splicesheet: the plan has 1 stranded fiber\n"
  with_tool(() => {
    expect run_on("sheets --short --closure Hub", files_of(text))
      == CommandResult { exit_code: 1, stdout: with_marks("{sheet}\n"), stderr }
  })
}

// Draws a script for each name in a random network. The colors and their codes share one, so that
// the same codes clash.
fn random_scripts(world: model.World, edit rng: random.Rng) -> Map<Text, Script> {
  var scripts = Map<Text, Script>()
  names = "CO Oak Elm Ash Yew F D E S T".words().map(name => "{name}")
    + List.filled_by(world.customers.size, index => "C{index}")
  for name in names { scripts[name] = Script.all[rng.below(Script.all.size)] }

  for_colors = Script.all[rng.below(Script.all.size)]
  for color in model.palette {
    scripts[color] = for_colors
    scripts[color[..2].upper_ascii()] = for_colors
  }

  scripts
}

test "in any script, each report keeps its columns, and differs only by the marks" (seed: u64)
    with scenarios {
  command = each("report", "paths", "sheets --short")
  var rng = random.new(seed)
  world = model.random_world(edit rng)
  scripts = random_scripts(world, edit rng)
  text = "{helpers.places}\n{world.text}"
  with_tool(() => {
    latin = run_on(command, files_of(text))
    other = run_on(command, files_of(writing.respell(text, scripts, "")))
    for line in other.stdout.lines() { expect writing.keeps_columns(line) }
    expect other.exit_code != 2
    expect other
      == CommandResult { ..latin, stdout: writing.respell(latin.stdout, scripts, "\u{200e}") }
  })
}

test "options take a right-to-left name without marks" with scenarios {
  (option, name) = each(("sheets --closure", "צומת"), ("paths --customer", "שרה"))
  with_tool(() => {
    run = run_on("{option} {name}", files_of(hebrew_plan))
    expect run.exit_code == 0 and run.stdout.contains(with_marks("|{name}|"))
    expect run_on(with_marks("{option} |{name}|"), files_of(hebrew_plan)).exit_code == 2
  })
}

test "errors have no marks" with scenarios {
  more = """
    splitter מפצל at צומת outputs 2 loss 3dB
    cable כבל from צומת to End length 1km fibers 1 per-tube 1 colors T
    customer דן on כבל:1 at צומת
    splice כבל:1 to מפצל:1 at צומת
    splice כבל:9 to F1:1 at צומת
    splice מפצל:9 to F1:1 at צומת
    splice כבל:far:1 to F1:1 at צומת
    """
  errors = """
    error: b.plan:5: cable `כבל` has no `9`: its fibers are 1-1, 1 to a tube
    error: b.plan:6: splitter `מפצל` has no output `9`: its ports are `in` and 1-2
    error: b.plan:7: cable `כבל` has no opening at `צומת`, so it has no `far` ends there
    error: b.plan:4: כבל:1 (כחול/כחול) is assigned twice at צומת:
      b.plan:3: serves customer דן
      b.plan:4: spliced to מפצל:1
    """
  with_tool(() => {
    expect run_on("check", files_of(hebrew_plan, more))
      == CommandResult { exit_code: 2, stderr: "{errors}\n" }
  })
}

const opened_hebrew_cable = """
  colors T Red כתום
  defaults attenuation 0.35dB/km splice-loss 0.1dB limit 28dB
  office CO
  closure צומת
  closure קצה
  cable כבל from CO to קצה length 1km fibers 4 per-tube 2 colors T
  opening כבל at צומת distance 400m
  splice כבל:2 to כבל:far:2 at צומת
  customer שרה on כבל:2 at קצה
  """

test "each name at an opening has its own marks, and a color's come after its swatch"
    with scenarios {
  red = "\u{1b}[38;5;196m██\u{1b}[0m"
  printed = """
    Splice sheet: |צומת|
    ==================

    Cables
      Cable  Goes to  Length  Fibers  Per tube
      |כבל|    CO        400 m       4         2
      |כבל|    |קצה|       600 m       4         2

    Splices
      Part           No.  Tube    Fiber         Part            No.  Tube    Fiber    Carries
      |כבל| toward CO    2  {red} Red     |כתום|  <->  |כבל| toward |קצה|    2  {red} Red     |כתום|  |שרה|

    Pass through, do not cut
      Cable  Fibers  Tube     From    Through  In use
      |כבל|         1  {red} Red   {red} Red           no
      |כבל|       3-4     |כתום|  {red} Red     |כתום|  no
    """
  with_tool(() => {
    expect run_on("sheets --color --closure צומת", files_of(opened_hebrew_cable))
      == CommandResult { stdout: with_marks("{printed}\n") }
  })
}

test "the error for a far end that's assigned twice says `far`, and has no marks" with scenarios {
  error = """
    error: b.plan:1: כבל:far:2 (Red/כתום) is assigned twice at צומת:
      a.plan:8: spliced to כבל:2 (Red/כתום)
      b.plan:1: serves customer דן
    """
  more = "customer דן on כבל:far:Red/כתום at צומת"
  with_tool(() => {
    expect run_on("check", files_of(opened_hebrew_cable, more))
      == CommandResult { exit_code: 2, stderr: "{error}\n" }
  })
}
