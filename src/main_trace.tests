// What the command prints with --trace.
import json
import server/scenarios { CommandResult, run_command }
import ./drafts { piece, station }
import ./job { Draft, Job }
import ./main { expect_report, frame_report, with_tool }
import ./samples
import ./setup { Setup }
import ./simulation { Faults }

test "a trace comes before the report, and doesn't change the run" with scenarios {
  with_tool(() => {
    output = run_command("frame.json --trace").stdout
    expect output.ends_with("   485  birch solves frame\n{frame_report}")
    expect output.lines().count(line => line.ends_with(": birch refused")) == 1

    troubled = run_command("frame.json --trace --loss 20 --crash ash@150+300").stdout
    for words in ["150  ash crashes", "450  ash restarts", "elm presumes that ash is down"] {
      expect troubled.contains(words)
    }

    expect troubled.contains(" sent, {troubled.count(" loses a message ")} lost.")
  })
}

fn json_of(job: Job) -> Text {
  pieces = job.pieces.map(each => {
    inputs = each.inputs.map(input => job.pieces[input].name)
    piece(each.name, each.rows, each.work, inputs, each.row_memory, each.summary)
  })

  json.encode(Draft { workstations: job.workstations, pieces })
}

fn options_of(setup: Setup, faults: Faults) -> Text {
  tuning = setup.tuning
  var options = "--seed {faults.seed} --loss {faults.loss} --max-delay {tuning.max_delay}"
  options += " --report-every {tuning.report_every} --missed-reports {tuning.missed_reports}"
  options += " --rows-per-helper {tuning.rows_per_helper}"
  for crash in faults.crashes {
    options += " --crash {setup.job.workstations[crash.station].name}@{crash.at}"
    if crash.downtime is some(ticks) { options += "+{ticks}" }
  }

  options
}

test "a traced run has the same report" (seed: u32) with scenarios {
  (setup, faults) = samples.draw_run(seed, each(false, true))
  (input, options) = (json_of(setup.job), options_of(setup, faults))
  with_tool(() => {
    plain = run_command("- {options}", input: input)
    traced = run_command("- {options} --trace", input: input)
    expect plain.exit_code != 2 and traced.stdout.ends_with("\n{plain.stdout}")
    expect CommandResult { ..traced, stdout: plain.stdout } == plain
  })
}

// `beam` is the first piece, but `leg` reaches ash first.
test "summaries are spilled in the order that memory has them" with scenarios {
  draft = Draft {
    workstations: [station("ash", 100), station("birch", 100)],
    pieces: [
      piece("top", 95, 20, ["beam", "leg"]),
      piece("beam", 10, 34, summary: 20),
      piece("leg", 10, 30, summary: 10),
    ],
  }

  report = """
         0  ash takes on top
         0  ash takes on beam
         0  ash is ready for beam
         0  ash recruits for beam@0: ash 1-10
         0  ash reserves 10 for beam@0
         0  ash starts beam@0
         1  birch takes on leg
         1  birch is ready for leg
         1  birch recruits for leg@1: birch 1-10
         1  birch reserves 10 for leg@1
         1  birch starts leg@1
        31  birch finishes its rows of leg@1, begun at 1
        31  birch solves leg
        32  ash receives leg from birch
        34  ash finishes its rows of beam@0, begun at 0
        34  ash solves beam
        34  ash is ready for top
        34  ash waits for room for top
        40  ash spills leg to disk
        40  ash spills beam to disk
        40  ash recruits for top@40: ash 1-95
        40  ash reserves 95 for top@40
        40  ash starts top@40
        90  ash finishes its rows of top@40, begun at 40
        90  ash solves top
    Solved top at tick 90, on ash.
    Messages: 24 sent, 0 lost.

    Workstation  Peak memory  Solved  Helped  Refused  Spilled  Crashes
    ash            95 of 100       2       0        0        2        0
    birch          10 of 100       1       0        0        0        0

    Critical path  Owner  Solved at  Computing  No room  Disk
    beam           ash           34         34        0     0
    top            ash           90         20        6    30
    Total                                   54        6    30

    The root was held up most by reading summaries back from disk, above all at top.
    """
  expect_report(draft, "--trace --max-delay 1", report)
}

test "a stand-in takes on every piece, and drops them when the owner is back" with scenarios {
  draft = Draft {
    workstations: [station("ash", 100), station("birch", 100)],
    pieces: [piece("top", 10, 10, ["leg"]), piece("leg", 10, 100)],
  }

  report = """
         0  ash takes on top
         0  ash takes on leg
         0  ash is ready for leg
         0  ash crashes
       170  birch presumes that ash is down
       170  birch takes on top
       170  birch takes on leg
       170  birch is ready for leg
       170  birch recruits for leg@170: birch 1-10
       170  birch reserves 10 for leg@170
       170  birch starts leg@170
       200  ash restarts
       200  ash takes on top
       200  ash takes on leg
       200  ash is ready for leg
       200  ash recruits for leg@200: ash 1-10
       200  ash reserves 10 for leg@200
       200  ash starts leg@200
       210  birch hears from ash again
       210  birch drops top
       210  birch drops leg
       210  birch releases everyone from leg@170: it's no longer needed
       300  ash finishes its rows of leg@200, begun at 200
       300  ash solves leg
       300  ash is ready for top
       300  ash recruits for top@300: ash 1-10
       300  ash reserves 10 for top@300
       300  ash starts top@300
       310  ash finishes its rows of top@300, begun at 300
       310  ash solves top
    Solved top at tick 310, on ash.
    Messages: 42 sent, 0 lost.

    Workstation  Peak memory  Solved  Helped  Refused  Spilled  Crashes
    ash            11 of 100       2       0        0        0        1
    birch          10 of 100       0       0        0        0        0

    Critical path  Owner  Solved at  Computing  Outages
    leg            ash          300        100      200
    top            ash          310         10        0
    Total                                  110      200

    The root was held up most by workstations that were down or silent, above all at leg.
    """
  expect_report(draft, "--trace --max-delay 1 --crash ash@0+200", report)
}

test "crashes that overlap or touch are traced as one outage" with scenarios {
  draft = Draft { workstations: [station("ash", 100)], pieces: [piece("deck", 10, 40)] }

  report = """
         0  ash takes on deck
         0  ash is ready for deck
         0  ash recruits for deck@0: ash 1-10
         0  ash reserves 10 for deck@0
         0  ash starts deck@0
        10  ash crashes
        40  ash restarts
        40  ash takes on deck
        40  ash is ready for deck
        40  ash recruits for deck@40: ash 1-10
        40  ash reserves 10 for deck@40
        40  ash starts deck@40
        80  ash finishes its rows of deck@40, begun at 40
        80  ash solves deck
    Solved deck at tick 80, on ash.
    Messages: 0 sent, 0 lost.

    Workstation  Peak memory  Solved  Helped  Refused  Spilled  Crashes
    ash            10 of 100       1       0        0        0        1

    Critical path  Owner  Solved at  Computing  Outages
    deck           ash           80         40       40
    Total                                   40       40

    The root was held up most by workstations that were down or silent, above all at deck.
    """
  expect_report(draft, "--trace --crash ash@30+10 --crash ash@10+20 --crash ash@15+5", report)
}
