// What the command says of a run that it gives up on.
import server/scenarios { run_command }
import ./drafts { piece, station }
import ./job { Draft }
import ./main { expect_report, with_tool }

test "a run that stalls exits with 1, and says why" with scenarios {
  with_tool(() => {
    crashed = run_command("frame.json --crash ash@9")
    expect crashed.exit_code == 1 and crashed.stdout.contains("ash is down for good.")
    expect crashed.stdout.contains("can hold {900 / 7 + 800 / 7 + 600 / 7} of its 400 rows.")

    cut_off = run_command("frame.json --loss 100")
    expect cut_off.exit_code == 1
    expect cut_off.stdout.contains("elm can't finish left: it can't get a team together")
  })
}

// Cedar owns the root, and gets `left` before ash crashes. While cedar is down, elm stands in, and
// asks birch to solve `left` again.
test "a stall names the piece that the root lacks, and not one that was delivered" with scenarios {
  draft = Draft {
    workstations: [
      station("ash", 400),
      station("birch", 100),
      station("cedar", 100),
      station("elm", 100),
    ],
    pieces: [
      piece("top", 10, 10, ["left", "right", "tie"]),
      piece("left", 99, 1000, row_memory: 4),
      piece("right", 80, 100, ["pin"], row_memory: 4),
      piece("pin", 10, 2500),
      piece("tie", 10, 3000),
    ],
  }

  report = """
    Gave up on top at tick 22481.
    Messages: 22864 sent, 0 lost.

    Workstation  Peak memory  Solved  Helped  Refused  Spilled  Crashes
    ash           396 of 400       1       0        0        0        1
    birch          10 of 100       1       0        0        1        0
    cedar          11 of 100       1       0        0        1        1
    elm            10 of 100       0       0        0        0        0

    What held up the root:
      ash is down for good.
      birch can't finish right: the workstations that are left can hold 75 of its 80 rows.
    """
  expect_report(draft, "--crash ash@1200 --crash cedar@1500+300", report, exit_code: 1)
}
