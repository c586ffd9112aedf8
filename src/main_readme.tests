// The examples in README.md, which have to run as they're shown.
import server/scenarios { run_command }
import ./main { with_tool }
import ./samples { truss_json }

const readme: Str = embed "../README.md"

test "the README shows the job that it runs" { expect readme.contains("```json\n{truss_json}```") }

// An example that begins with "..." only shows the end of what's printed.
test "each command in the README prints what's shown below it" with scenarios {
  examples = readme.split_text("```\n$ tmp/main examples/").list()[1..]
  expect not examples.is_empty()
  with_tool(() => {
    for example in examples {
      (arguments, some(shown)) = example.cut_text("```").0.cut('\n') else panic("it has no output")
      printed = run_command(arguments).stdout
      if shown.strip_prefix("...\n") is some(ending) {
        expect printed.ends_with("\n{ending}")
      } else {
        expect printed == shown
      }
    }
  })
}
