// Plans that are wrong or could be misread, for which only the errors are printed.
import server/scenarios { CommandResult }
import ../main { run_on, with_tool }
import ./plans { example, example_street, farm_and_mill, files_of, street }

test "no sheet is printed if an end is assigned twice, even in two files" with scenarios {
  message = """
    error: extra:1: D1:7 (Orange/Blue) is assigned twice at Oak:
      network:17: spliced to F1:14 (Orange/Orange)
      extra:1: spliced to F1:1 (Blue/Blue)
    """
  command = each("report", "sheets", "paths", "budgets", "check")
  with_tool(() => {
    expect run_on(command, example("splice F1:1 to D1:7 at Oak"))
      == CommandResult { exit_code: 2, stderr: "{message}\n" }
  })
}

test "a wrong opening or far end exits with 2, and prints only the error" with scenarios {
  (more, error) = each(
    (
      "splice S1:2 to D1:far:2 at Ash\ncustomer Bo on D1:far:Blue/Orange at Ash",
      "more.plan:2: D1:far:2 (Blue/Orange) is assigned twice at Ash:",
    ),
    (
      "closure Cedar\nopening D1 at Cedar distance 700m",
      "more.plan:2: cable `D1` is already opened at that distance",
    ),
    ("customer Bo on D1:far:3 at End", "more.plan:1: cable `D1` has no opening at `End`"),
  )
  with_tool(() => {
    run = run_on("check", street(more))
    expect run.exit_code == 2 and run.stdout == "" and run.stderr.starts_with("error: {error}")
  })
}

test "a file whose lines end in CR is refused, and not taken for one comment" with scenarios {
  message = "error: extra:1: U+000d splits this line in two: end each line with LF or CR LF\n"
  with_tool(() => {
    expect run_on("sheets", example("# Repairs\rsplice F1:1 to D1:7 at Oak\r"))
      == CommandResult { exit_code: 2, stderr: message }
  })
}

test "a # in a name doesn't silently drop the customer's own limit" with scenarios {
  extra = """
    premises Unit#4
    cable Drop4 length 9m fibers 1 per-tube 1 colors TIA from Elm to Unit#4
    splice S1:3 to Drop4:1 at Elm
    customer Dee on Drop4:1 at Unit#4 limit 12dB
    """
  message =
    "`Unit` runs into a #: put quotes around a name that has one, or a space before a comment"
  with_tool(() => {
    stderr = [1, 2, 4].map(line => "error: extra:{line}: {message}\n").join("")
    expect run_on("budgets", example(extra)) == CommandResult { exit_code: 2, stderr }
    expect run_on("budgets", example(extra.replace("Unit#4", `"Unit#4"`))).stderr
      == "splicesheet: the plan has 1 customer over the limit\n"
  })
}

test "a unit's number isn't taken for a comment that hides the customer's limit" with scenarios {
  more = """
    premises Unit #4
    cable U from End to Unit length 50m fibers 1 per-tube 1 colors TIA
    splice D1:3 to U:1 at End
    customer Kim on U:1 at Unit #4 limit 1dB
    """
  message = "a # before a digit may be part of a name: quote the name, or put a space after the #"
  with_tool(() => {
    stderr = [1, 4].map(line => "error: more.plan:{line}: {message}\n").join("")
    expect run_on("budgets", street(more)) == CommandResult { exit_code: 2, stderr }
    expect run_on("budgets", street(more.replace(" #4", "").replace("Unit", `"Unit #4"`))).stderr
      == "splicesheet: the plan has 1 customer over the limit\n"
  })
}

test "curly quotes are refused, and don't shift the colors after them" with scenarios {
  text = """
    colors X “Light Blue” Orange Green
    defaults attenuation 0.35dB/km splice-loss 0.1dB limit 28dB
    office CO
    closure Hub
    cable F1 from CO to Hub length 1km fibers 3 per-tube 3 colors X
    customer Ann on F1:3 at Hub
    """
  stderr = "error: a.plan:1: a word can't begin with “: use straight double quotes (\")\n"
  with_tool(() => {
    expect run_on("sheets", files_of(text)) == CommandResult { exit_code: 2, stderr }
  })
}

test "80.000m is refused, and doesn't pass a customer who is 80 km away" with scenarios {
  stderr = "error: a.plan:10: `80.000m` can be read two ways, as a dot may separate thousands: "
    + "write it in `km`, or without the dot\n"
  with_tool(() => {
    expect run_on("budgets", files_of(example_street.replace("4km", "80.000m")))
      == CommandResult { exit_code: 2, stderr }
    expect run_on(
      "budgets",
      files_of(example_street.replace("4km", each("80.000km", "80000m"))),
    ).stderr == "splicesheet: the plan has 3 customers over the limit\n"
  })
}

test "what only resembles a refused quote, # or length keeps its meaning" with scenarios {
  text = """
    #1 feeder, 80.000m away from “the old one”
      #2 is a comment too
    colors X "Light Blue" Orange Green # 3 colors, 'as supplied'
    defaults attenuation 0.35dB/km splice-loss 0.1dB limit 28dB
    office CO
    closure "'s-Hertogenbosch" #old
    closure Ash
    premises "Unit #4"
    cable F1 from CO to "'s-Hertogenbosch" length 4.250km fibers 3 per-tube 3 colors X
    cable D1 from "'s-Hertogenbosch" to "Unit #4" length 1250.500m fibers 1 per-tube 1 colors X
    opening F1 at Ash distance 4.25m
    closure Elm
    opening D1 at Elm distance 0.250m
    splice F1:3 to D1:1 at "'s-Hertogenbosch"
    customer O'Brien on D1:1 at "Unit #4" limit 2dB
    """
  paths = """
    Paths from the office
    =====================

    O'Brien, at Unit #4
      Step    Part  No.  Tube        Fiber       Where                                  Loss so far (dB)
      fiber   F1      3  Light Blue  Green       CO to 's-Hertogenbosch, 4250 m                    1.488
      splice                                     's-Hertogenbosch                                  1.588
      fiber   D1      1  Light Blue  Light Blue  's-Hertogenbosch to Unit #4, 1250.5 m             2.026
    """
  stderr = "splicesheet: the plan has 1 customer over the limit\n"
  with_tool(() => {
    expect run_on("paths", files_of(text))
      == CommandResult { exit_code: 1, stdout: "{paths}\n", stderr }
  })
}

test "a length with two readings is reported before a repeated color" with scenarios {
  text = """
    colors TIA Blue Orange Green Brown Slate White Red Black Yellow Violet Rose Aqua
    defaults attenuation 0.35dB/km splice-loss 0.1dB limit 28dB
    office CO
    colors T Red RED
    closure Hub
    cable F1 from CO to Hub length 2.000m fibers 1 per-tube 1 colors TIA
    """
  stderr = "error: a.plan:6: `2.000m` can be read two ways, as a dot may separate thousands: write it in `km`, or without the dot\n"
  with_tool(() => {
    expect run_on("check", files_of(text)) == CommandResult { exit_code: 2, stderr }
  })
}

test "premises have no sheet to ask for" with scenarios {
  stderr = "splicesheet: there's no closure named `Farm`\n"
  with_tool(() => {
    expect run_on("sheets --closure Farm", files_of(farm_and_mill))
      == CommandResult { exit_code: 2, stderr }
  })
}
