// Runs the real main on a simulated machine, and tests its command line and exit codes. The tests
// of what it prints are in end_to_end/, with a file for each subject.
import server/scenarios { CommandResult, run_command, write_file }
import ./end_to_end/plans {
  example, example_customers, example_faults, example_network, example_street, far_ends,
  problem_lines,
}
import ./plan { File }

pub fn with_tool(scene: fn()) { scenarios.run(main, autostart: false, scene) }

// Writes the files, and runs the command with their names after it.
pub fn run_on(command: Str, files: [File]) -> CommandResult {
  for file in files { write_file(file.name, file.text) }
  run_command("{command} {files.map(file => file.name).join(" ")}")
}

test "a missing file or closure exits with 2" with scenarios {
  with_tool(() => {
    expect run_command("sheets x")
      == CommandResult { exit_code: 2, stderr: "splicesheet: \"x\": no such file or folder\n" }
    expect run_on("sheets --closure CO", example())
      == CommandResult { exit_code: 2, stderr: "splicesheet: there's no closure named `CO`\n" }
    expect run_command("sheets").exit_code == 2
  })
}

test "every command exits with 1 for any one problem, and with 0 for none" with scenarios {
  // The exit code is about the whole plan, even if only a sound part of it is printed.
  command = each(
    "report",
    "sheets",
    "paths",
    "budgets",
    "check",
    "sheets --closure Oak",
    "paths --customer Clinic",
  )
  (extra, problem) = each(("", ""), each(problem_lines))
  with_tool(() => {
    run = run_on(command, example(extra))
    expect run.exit_code == if problem == "" { 0 } else { 1 }
    expect run.stderr == if problem == "" { "" } else { "splicesheet: the plan has 1 {problem}\n" }
  })
}

test "a report is the sheets, the budgets and the check" with scenarios {
  with_tool(() => {
    parts = ["sheets", "budgets", "check"].map(command => run_on(command, example()).stdout)
    expect run_on("report", example()) == CommandResult { stdout: parts.join("\n") }
  })
}

test "--color adds swatches to piped output" with scenarios {
  with_tool(() => {
    expect run_on("sheets --color", example()).stdout.contains("\u{1b}[38;5;218m██\u{1b}[0m Rose")
  })
}

test "a damaged plan is refused or reported, and never crashes" (position: u16, new_byte: u8?) {
  var input = each(
    concat([example_network, example_customers, example_faults]),
    concat([example_street, far_ends]),
  )
  index = Int(position) % input.size
  if new_byte is some(byte) { input[index] = byte } else { _ = input.remove(index) }
  net = plan.read_network([File { name: "plan", text: input.utf8_lossy() }]) catch rejected {
    expect not rejected.mistakes.is_empty()
    return
  }

  found = Survey(net)
  var out = Page()
  sheets.add(edit out, found, Findings(found), none)
  customers.add_paths(edit out, found, none)
  customers.add_budgets(edit out, found)
  check.add(edit out, found, Findings(found))
}
