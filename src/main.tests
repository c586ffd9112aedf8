// These tests run the real main on a simulated machine.
import server/scenarios { CommandResult, run_command }
import ./samples { frame_json }

fn with_tool(scene: fn()) {
  scenarios.run(main, autostart: false, files: [("frame.json", frame_json)], scene)
}

fn refusal(message: Str) -> CommandResult {
  CommandResult { exit_code: 2, stderr: "worktree: {message}\n" }
}

test "a job is read from a file or from standard input" with scenarios {
  with_tool(() => {
    expect run_command("frame.json") == CommandResult { stdout: "The root is frame.\n" }
    expect run_command("-", input: frame_json) == run_command("frame.json")
  })
}

test "a job that's missing or wrong is refused with the reason" with scenarios {
  with_tool(() => {
    expect run_command("x") == refusal(`"x": no such file or folder`)
    expect run_command("-", input: frame_json.replace(`"name": "elm"`, `"name": "ash"`))
      == refusal("the name ash is used twice")
    expect run_command("-", input: frame_json.replace(`"rows": 400`, `"rows": 0`))
      == refusal(`"pieces[0].rows": must be 1 to 1000000000000`)
  })
}
