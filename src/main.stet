import cli
import io
import system
import terminal
import ./check { Findings }
import ./customers
import ./page { Page }
import ./plan
import ./sheets
import ./survey { Survey }

// Traces the fibers of a network plan, which may be spread over several files.
data Options {
  color: Bool,  // show color swatches even if the output isn't a terminal
  command: Command,
}

type Command =
  | report(files: Files)                // print the sheets, the budgets and the check
  | sheets(files: Files, SheetOptions)  // print each closure's splice sheet
  | paths(files: Files, PathOptions)    // print each customer's path from the office
  | budgets(files: Files)               // print each customer's loss budget
  | check(files: Files)                 // list problems, and stranded, idle and spare fibers

type Files = List<cli.File> where it.size > 0

data SheetOptions {
  closure: Text?,  // only this closure
  short: Bool,     // show colors by their codes, such as OR for Orange
}

data PathOptions {
  customer: Text?,  // only this customer
}

Options is cli.Cli { command as "COMMAND" }
SheetOptions is cli.Cli { closure as "--closure NAME" }
PathOptions is cli.Cli { customer as "--customer NAME" }

const exit_problems: u8 = 1
const exit_bad_input: u8 = 2
const exit_output_lost: u8 = 3

// The command line names something that isn't in the plan.
data NotInPlan { noun: Text, name: Text }

fn load(files: [cli.File]) -> Survey {
  var texts = List<plan.File>()
  for file in files {
    texts.push(plan.File { name: file.text(), text: io.read_text(file.path()) })
  }

  Survey(plan.read_network(texts))
}

fn write_report(options: Options, found: Survey, findings: Findings) -> Page {
  net = found.network
  has_swatches = options.color or terminal.palette(:output) is :ansi256 | :true_color
  has_short_colors = options.command is :sheets(_, sheet_options) and sheet_options.short
  var out = Page(has_swatches, has_short_colors)
  match options.command {
    :report(_) => {
      sheets.add(edit out, found, findings, none)
      customers.add_budgets(edit out, found)
      check.add(edit out, found, findings)
    }
    :sheets(_, sheet_options) => {
      if sheet_options.closure is some(name)
          and not net.places.any(place => place.kind == :closure and place.name.written == name) {
        fail NotInPlan { noun: "closure", name }
      }

      sheets.add(edit out, found, findings, sheet_options.closure)
    }
    :paths(_, path_options) => {
      if path_options.customer is some(name)
          and not net.customers.any(each => each.name.written == name) {
        fail NotInPlan { noun: "customer", name }
      }

      customers.add_paths(edit out, found, path_options.customer)
    }
    :budgets(_) => customers.add_budgets(edit out, found)
    :check(_) => check.add(edit out, found, findings)
  }

  out
}

fn Command.files(self) -> [cli.File] {
  match self {
    :report(files) | :sheets(files, _) | :paths(files, _) | :budgets(files) | :check(files) => files
  }
}

fn complain(exit_code: u8, message: Str) -> u8 {
  io.report(exit_code, "splicesheet: {system.unquoted_line(message)}")
}

fn main() -> u8 {
  // If sheets were written, the exit code is 1 for just the findings that they warn of.
  claim every sheets.add(_, _, given, _) returned _ {
    result == exit_output_lost or result == if given.is_empty() { 0 } else { exit_problems }
  }

  options = cli.read<Options>("splicesheet") catch e { return cli.report(e) }
  found = load(options.command.files()) catch e {
    match e {
      io.Error(reason) => return complain(exit_bad_input, "{reason}")
      plan.Rejected(rejected) => {
        for mistake in rejected.mistakes { io.print_error("error: {mistake}") }
        return exit_bad_input
      }
    }
  }

  findings = Findings(found)
  out = write_report(options, found, findings) catch missing {
    return complain(exit_bad_input, "there's no {missing.noun} named `{missing.name}`")
  }

  io.write_stdout(out.text) catch e { return complain(exit_output_lost, "output was lost: {e}") }

  // Whatever was printed, nobody should take it for the report of a sound plan.
  problems = findings.problems() else return 0
  complain(exit_problems, "the plan has {problems}")
}
