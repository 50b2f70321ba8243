// README.md's first plan has to run as it's shown there.
import server/scenarios
import ../main { run_on, with_tool }
import ./plans { files_of }

const readme: Str = embed "../../README.md"
const small_plan: Str = embed "../../examples/small.plan"

// README.md shows `text` as a whole indented block.
fn is_shown(text: Str) -> Bool {
  block = text.lines().map(line => if line.is_empty() { "" } else { "    {line}" }).join("\n")
  readme.contains("\n\n{block}\n\n") and not readme.contains("{block}\n\n ")
}

test "README.md shows the small plan, and all that its report prints" with scenarios {
  with_tool(() => {
    run = run_on("report", files_of(small_plan))
    expect run.exit_code == 0 and run.stderr == ""
    expect is_shown(small_plan) and is_shown(run.stdout)
  })
}
