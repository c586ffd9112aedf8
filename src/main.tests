// These tests run the real main on a simulated machine.
import server/scenarios { CommandResult, run_command }
import ./samples { frame_json }

fn with_tool(scene: fn()) {
  scenarios.run(main, autostart: false, files: [("frame.json", frame_json)], scene)
}

fn refusal(message: Str) -> CommandResult {
  CommandResult { exit_code: 2, stderr: "worktree: {message}\n" }
}

test "a job is read from a file or from standard input" with scenarios {
  with_tool(() => {
    expect run_command("frame.json").stdout.starts_with("Solved frame at tick ")
    expect run_command("-", input: frame_json) == run_command("frame.json")
  })
}

test "a job that's missing or wrong is refused with the reason" with scenarios {
  with_tool(() => {
    expect run_command("x") == refusal(`"x": no such file or folder`)
    expect run_command("-", input: frame_json.replace(`"name": "elm"`, `"name": "ash"`))
      == refusal("the name ash is used twice")
    expect run_command("-", input: frame_json.replace(`"rows": 400`, `"rows": 0`))
      == refusal(`"pieces[0].rows": must be 1 to 1000000000000`)
  })
}

test "an option that's wrong is refused" with scenarios {
  with_tool(() => {
    expect run_command("frame.json --crash oak@5") == refusal("--crash: oak isn't a workstation")
    for option in [
      "--loss 101", "--max-delay 0", "--crash ash", "--crash ash@-1", "--crash ash@1+0",
    ] {
      expect run_command("frame.json {option}").exit_code == 2
    }
  })
}
