// What the command says of a run that it gives up on.
import server/scenarios { run_command }
import ./drafts { piece, station }
import ./job { Draft }
import ./main { expect_report, with_tool }

test "a run that stalls exits with 1, and says why" with scenarios {
  with_tool(() => {
    crashed = run_command("frame.json --crash ash@9")
    expect crashed.exit_code == 1 and crashed.stdout.contains("ash is down for good.")
    expect crashed.stdout.contains("can hold {900 / 7 + 800 / 7 + 600 / 7} of its 400 rows.")

    cut_off = run_command("frame.json --loss 100")
    expect cut_off.exit_code == 1
    expect cut_off.stdout.contains("elm can't finish left: it can't get a team together")
  })
}

// Cedar owns the root, and gets `left` before ash crashes. While cedar is down, elm stands in, and
// asks birch to solve `left` again.
test "a stall names the piece that the root lacks, and not one that was delivered" with scenarios {
  draft = Draft {
    workstations: [
      station("ash", 400),
      station("birch", 100),
      station("cedar", 100),
      station("elm", 100),
    ],
    pieces: [
      piece("top", 10, 10, ["left", "right", "tie"]),
      piece("left", 99, 1000, row_memory: 4),
      piece("right", 80, 100, ["pin"], row_memory: 4),
      piece("pin", 10, 2500),
      piece("tie", 10, 3000),
    ],
  }

  report = """
    Gave up on top at tick 22481.
    Messages: 22864 sent, 0 lost.

    Workstation  Peak memory  Solved  Helped  Refused  Spilled  Crashes
    ash           396 of 400       1       0        0        0        1
    birch          10 of 100       1       0        0        1        0
    cedar          11 of 100       1       0        0        1        1
    elm            10 of 100       0       0        0        0        0

    What held up the root:
      ash is down for good.
      birch can't finish right: the workstations that are left can hold 75 of its 80 rows.
    """
  expect_report(draft, "--crash ash@1200 --crash cedar@1500+300", report, exit_code: 1)
}

test "a piece that's too large isn't named while it lacks an input" with scenarios {
  draft = Draft {
    workstations: [station("ash", 100), station("birch", 100), station("cedar", 100)],
    pieces: [piece("top", 250, 10, ["leg"]), piece("leg", 150, 100)],
  }

  report = """
    Gave up on top at tick 16690.
    Messages: 6692 sent, 6692 lost.

    Workstation  Peak memory  Solved  Helped  Refused  Spilled  Crashes
    ash            75 of 100       0       0        0        0        0
    birch           0 of 100       0       0        0        0        0
    cedar           0 of 100       0       0        0        0        1

    What held up the root:
      cedar is down for good.
      ash can't finish leg: it can't get a team together and keep in touch with it.
      birch can't finish leg: it can't get a team together and keep in touch with it.
    """
  expect_report(draft, "--loss 100 --crash cedar@0 --max-delay 1", report, exit_code: 1)
}

test "a run ends as soon as everyone is down for good" with scenarios {
  draft = Draft {
    workstations: [station("ash", 100), station("birch", 100)],
    pieces: [piece("deck", 150, 300)],
  }

  report = """
    Gave up on deck at tick 35.
    Messages: 15 sent, 0 lost.

    Workstation  Peak memory  Solved  Helped  Refused  Spilled  Crashes
    ash            75 of 100       0       0        0        0        1
    birch          75 of 100       0       0        0        0        1

    What held up the root:
      ash is down for good.
      birch is down for good.
    """
  expect_report(
    draft,
    "--max-delay 1 --crash ash@25 --crash birch@35 --crash ash@500+10",
    report,
    exit_code: 1,
  )
}
