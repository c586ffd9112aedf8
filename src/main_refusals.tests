// The jobs and options that the command refuses.
import json
import server/scenarios { CommandResult, run_command }
import ./drafts { piece, station }
import ./job { Draft, DraftPiece }
import ./main { with_tool }
import ./samples { frame_json }

fn refusal(message: Str) -> CommandResult {
  CommandResult { exit_code: 2, stderr: "worktree: {message}\n" }
}

test "a job that's missing or wrong is refused with the reason" with scenarios {
  with_tool(() => {
    expect run_command("x") == refusal(`"x": no such file or folder`)
    expect run_command("-", input: frame_json.replace(`"name": "elm"`, `"name": "ash"`))
      == refusal("the name ash is used twice")
    expect run_command("-", input: frame_json.replace(`"rows": 400`, `"rows": 0`))
      == refusal(`"pieces[0].rows": must be 1 to 1000000000000`)
  })
}

test "a misspelt input is named" with scenarios {
  pieces: List<DraftPiece> = [
    piece("top", 10, 10, ["lge", "beam"]),
    piece("beam", 10, 10, ["fot"]),
    piece("leg", 10, 10),
    piece("foot", 10, 10),
  ]

  with_tool(() => {
    expect run_command("-", input: frame_json.replace(`["left", `, `["lfet", `))
      == refusal("the input lfet isn't a piece")
    expect run_command("-", input: json.encode(Draft {
      workstations: [station("ash", 100)],
      pieces,
    })) == refusal("the input lge isn't a piece")
  })
}

test "a piece is refused if it would only fit with a row split in two" with scenarios {
  draft = Draft {
    workstations: [station("ash", 10), station("birch", 10)],
    pieces: [piece("deck", 5, row_memory: 4)],
  }

  with_tool(() => {
    expect run_command("-", input: json.encode(draft))
      == refusal("the rows of deck don't fit in all the workstations together")
  })
}

test "an option that's wrong is refused" with scenarios {
  with_tool(() => {
    expect run_command("frame.json --crash oak@5") == refusal("--crash: oak isn't a workstation")
    for option in [
      "--loss 101", "--max-delay 0", "--crash ash", "--crash ash@-1", "--crash ash@1+0",
    ] {
      expect run_command("frame.json {option}").exit_code == 2
    }
  })
}

test "a name to avoid has to be a workstation's" with scenarios {
  with_tool(() => {
    for name in ["oak", "Ash", "frame", "ash,elm"] {
      expect run_command("frame.json --trace --avoid ash --avoid {name} --avoid yew")
        == refusal("--avoid: {name} isn't a workstation")
    }

    expect run_command("--help").stdout.contains("--avoid NAME")
  })
}
