// These tests run the real main on a simulated machine.
import json
import server/scenarios { CommandResult, run_command }
import ./drafts { piece, station }
import ./job { Amount, Draft, DraftPiece, Workstation }
import ./samples { frame_json }
import ./setup { Tuning }
import ./simulation { Crash, Faults }

const frame_report: Str = embed "../examples/frame.report"

fn with_tool(scene: fn()) {
  scenarios.run(main, autostart: false, files: [("frame.json", frame_json)], scene)
}

fn refusal(message: Str) -> CommandResult {
  CommandResult { exit_code: 2, stderr: "worktree: {message}\n" }
}

test "a job is read from a file or from standard input" with scenarios {
  with_tool(() => {
    expect run_command("frame.json").stdout.starts_with("Solved frame at tick ")
    expect run_command("-", input: frame_json) == run_command("frame.json")
  })
}

test "a job that's missing or wrong is refused with the reason" with scenarios {
  with_tool(() => {
    expect run_command("x") == refusal(`"x": no such file or folder`)
    expect run_command("-", input: frame_json.replace(`"name": "elm"`, `"name": "ash"`))
      == refusal("the name ash is used twice")
    expect run_command("-", input: frame_json.replace(`"rows": 400`, `"rows": 0`))
      == refusal(`"pieces[0].rows": must be 1 to 1000000000000`)
  })
}

test "a misspelt input is named" with scenarios {
  pieces: List<DraftPiece> = [
    piece("top", 10, 10, ["lge", "beam"]),
    piece("beam", 10, 10, ["fot"]),
    piece("leg", 10, 10),
    piece("foot", 10, 10),
  ]

  with_tool(() => {
    expect run_command("-", input: frame_json.replace(`["left", `, `["lfet", `))
      == refusal("the input lfet isn't a piece")
    expect run_command("-", input: json.encode(Draft {
      workstations: [station("ash", 100)],
      pieces,
    })) == refusal("the input lge isn't a piece")
  })
}

test "an option that's wrong is refused" with scenarios {
  with_tool(() => {
    expect run_command("frame.json --crash oak@5") == refusal("--crash: oak isn't a workstation")
    for option in [
      "--loss 101", "--max-delay 0", "--crash ash", "--crash ash@-1", "--crash ash@1+0",
    ] {
      expect run_command("frame.json {option}").exit_code == 2
    }
  })
}

test "the report on the frame" with scenarios {
  with_tool(() => {
    expect run_command("frame.json") == CommandResult { stdout: frame_report }
  })
}

test "every option reaches the run" with scenarios {
  tuning = Tuning { report_every: 7, max_delay: 3, missed_reports: 9, rows_per_helper: 25 }
  crashes: List<Crash> = [
    Crash { station: samples.elm, at: 60, downtime: none },
    Crash { station: samples.ash, at: 150, downtime: 30 },
  ]

  setup = Setup(samples.frame(), tuning)
  var simulation = Simulation(setup, Faults { seed: 4, loss: 15, crashes })
  var report = Report(setup.job)
  ending = simulation.run(event => report.record(event))
  expected = report.render(simulation, ending)
  with_tool(() => {
    timing = "--report-every 7 --max-delay 3 --missed-reports 9 --rows-per-helper 25"
    faults = "--seed 4 --loss 15 --crash elm@60 --crash ash@150+30"
    expect run_command("frame.json {timing} {faults}") == CommandResult { stdout: expected }
  })
}

test "the report blames a crash that mattered" with scenarios {
  with_tool(() => {
    expect run_command("frame.json --loss 10 --crash elm@100 --crash ash@150+30").stdout
      .ends_with("by workstations that were down or silent, above all at right-rafter.\n")
  })
}

test "a run that stalls exits with 1, and says why" with scenarios {
  with_tool(() => {
    crashed = run_command("frame.json --crash ash@9")
    expect crashed.exit_code == 1 and crashed.stdout.contains("ash is down for good.")
    expect crashed.stdout.contains("can hold {900 / 7 + 800 / 7 + 600 / 7} of its 400 rows.")

    cut_off = run_command("frame.json --loss 100")
    expect cut_off.exit_code == 1
    expect cut_off.stdout.contains("elm can't finish left: it can't get a team together")
  })
}

test "a trace comes before the report, and doesn't change the run" with scenarios {
  with_tool(() => {
    output = run_command("frame.json --trace").stdout
    expect output.ends_with("   485  birch solves frame\n{frame_report}")
    expect output.lines().count(line => line.ends_with(": birch refused")) == 1

    troubled = run_command("frame.json --trace --loss 20 --crash ash@150+300").stdout
    for words in ["150  ash crashes", "450  ash restarts", "elm presumes that ash is down"] {
      expect troubled.contains(words)
    }

    expect troubled.contains(" sent, {troubled.count(" loses a message ")} lost.")
  })
}

fn expect_report(draft: Draft, options: Str, report: Str, exit_code: u8 = 0) {
  with_tool(() => {
    expect run_command("- {options}".trim(), input: json.encode(draft))
      == CommandResult { exit_code, stdout: "{report}\n" }
  })
}

test "reading spilled summaries back isn't reported as computing" with scenarios {
  pieces: List<DraftPiece> = [
    piece("top", 20, 7, ["leg", "beam"], row_memory: 4),
    piece("leg", 10, 7, row_memory: 4, summary: 1500),
    piece("beam", 10, 7, row_memory: 4, summary: 1500),
  ]

  report = """
    Solved top at tick 3021, on ash.
    Messages: 0 sent, 0 lost.

    Workstation  Peak memory  Solved  Helped  Refused  Spilled  Crashes
    ash            80 of 109       3       0        0        2        0

    Critical path  Owner  Solved at  Computing  Queued  Disk
    beam           ash           14          7       7     0
    top            ash         3021          7       0  3000
    Total                                   14       7  3000

    The root was held up most by reading summaries back from disk, above all at top.
    """
  expect_report(Draft { workstations: [station("ash", 109)], pieces }, "", report)
}

fn expect_frame_report(options: Str, report: Str) {
  expect_report(json.decode_strict<Draft>(frame_json), options, report)
}

test "a wait for a dead helper's memory isn't reported as a lack of room" with scenarios {
  report = """
    Solved frame at tick 656, on birch.
    Messages: 940 sent, 0 lost.

    Workstation   Peak memory  Solved  Helped  Refused  Spilled  Crashes
    ash          1196 of 1200       4       2        0        0        0
    birch          868 of 900       5       0        1        2        0
    cedar          786 of 800       3       3        0        0        0
    elm            588 of 600       3       1        0        0        1

    Critical path  Owner  Solved at  Computing  Queued  No room  Disk  Refused  Messages  Outages
    left-rafter    cedar         74         40      30        0     0        0         4        0
    left-beam      cedar        124         50       0        0     0        0         0        0
    left           ash          324        105       0       57     0       25        13        0
    frame          birch        656        149       0        0    13        0        17      153
    Total                                  344      30       57    13       25        34      153

    The root was held up most by workstations that were down or silent, above all at frame.
    """
  expect_frame_report("--crash elm@300", report)
}

test "nor is it when nobody presumes that the helper is down" with scenarios {
  report = """
    Solved frame at tick 5463, on birch.
    Messages: 5339 sent, 0 lost.

    Workstation   Peak memory  Solved  Helped  Refused  Spilled  Crashes
    ash          1196 of 1200       4       2        0        0        0
    birch          866 of 900       5       0        1        0        0
    cedar          786 of 800       3       3        0        0        0
    elm            588 of 600       3       2        0        0        1

    Critical path  Owner  Solved at  Computing  Queued  No room  Refused  Messages  Outages
    left-rafter    cedar         74         40      30        0        0         4        0
    left-beam      cedar        124         50       0        0        0         0        0
    left           ash          324        105       0       57       25        13        0
    frame          birch       5463        135       0       10        0        21     4973
    Total                                  330      30       67       25        38     4973

    The root was held up most by workstations that were down or silent, above all at frame.
    """
  expect_frame_report("--missed-reports 1000 --crash elm@300+5000", report)
}

test "room held for a crashed owner is an outage, even after it restarts" with scenarios {
  draft = Draft {
    workstations: [station("ash", 200), station("birch", 100)],
    pieces: [
      piece("top", 10, 100, ["leg", "beam"]),
      piece("leg", 200, 600, ["foot"]),
      piece("beam", 200, 300),
      piece("foot", 10, 10),
    ],
  }

  report = """
    Solved top at tick 782, on ash.
    Messages: 305 sent, 0 lost.

    Workstation  Peak memory  Solved  Helped  Refused  Spilled  Crashes
    ash           143 of 200       3       1        2        0        0
    birch          67 of 100       1       1        2        0        1

    Critical path  Owner  Solved at  Computing  No room  Refused  Messages  Outages
    foot           ash           10         10        0        0         0        0
    leg            ash          682        399      201       58         2       12
    top            ash          782        100        0        0         0        0
    Total                                  509      201       58         2       12

    The root was held up most by waiting for room, above all at leg.
    """
  expect_report(draft, "--max-delay 1 --crash birch@20+10", report)
}

test "a piece that isn't shared can't blame a crash of another workstation" with scenarios {
  draft = Draft {
    workstations: [station("ash", 200), station("birch", 200)],
    pieces: [
      piece("top", 50, 100, ["leg", "beam"]),
      piece("leg", 150, 10),
      piece("beam", 100, 100),
    ],
  }

  report = """
    Solved top at tick 210, on ash.
    Messages: 23 sent, 0 lost.

    Workstation  Peak memory  Solved  Helped  Refused  Spilled  Crashes
    ash           151 of 200       3       0        0        0        0
    birch           0 of 200       0       0        0        0        1

    Critical path  Owner  Solved at  Computing  No room
    leg            ash          110         10      100
    top            ash          210        100        0
    Total                                  110      100

    The root was held up most by waiting for room, above all at leg.
    """
  expect_report(draft, "--max-delay 1 --crash birch@20", report)
}

test "a piece that has been set aside waits as queued" with scenarios {
  report = """
    Solved top at tick 1076, on ash.
    Messages: 236 sent, 0 lost.

    Workstation  Peak memory  Solved  Helped  Refused  Spilled  Crashes
    ash           100 of 100       2       1        1        1        1
    birch         100 of 100       1       0        0        0        0

    Critical path  Owner  Solved at  Computing  Queued  No room  Disk  Refused  Messages  Outages
    leg            birch        774         50       1      309     0        8         5      401
    top            ash         1076        300       0        0     1        0         1        0
    Total                                  350       1      309     1        8         6      401

    The root was held up most by workstations that were down or silent, above all at leg.
    """
  expect_report(samples.lopsided_fork(), "--max-delay 1 --crash ash@5+400", report)
}

test "--usage only adds to the end of what's printed" with scenarios {
  with_tool(() => {
    for faults in ["--seed 2", "--loss 20 --crash ash@150+300", "--crash ash@9"] {
      plain = run_command("frame.json --trace {faults}")
      detailed = run_command("frame.json --trace {faults} --usage")
      expect detailed.stdout.starts_with("{plain.stdout}\nTime of ")
      expect CommandResult { ..detailed, stdout: plain.stdout } == plain
    }
  })
}

test "the usage of the frame" with scenarios {
  report = """
    Solved frame at tick 485, on birch.
    Messages: 862 sent, 0 lost.

    Workstation   Peak memory  Solved  Helped  Refused  Spilled  Crashes
    ash          1196 of 1200       4       2        0        0        0
    birch          866 of 900       5       0        1        0        0
    cedar          786 of 800       3       3        0        0        0
    elm            588 of 600       3       2        0        0        0

    Critical path  Owner  Solved at  Computing  Queued  No room  Refused  Messages
    left-rafter    cedar         74         40      30        0        0         4
    left-beam      cedar        124         50       0        0        0         0
    left           ash          323        105       0       57       25        12
    frame          birch        485        135       0       15        0        12
    Total                                  330      30       72       25        28

    The root was held up most by waiting for room, above all at left.

    Time of  Own  Helping  Wasted  Waiting  Idle  Down  Paced
    ash      154      215       0       91    25     0    135
    birch    266        0       0      108   111     0      0
    cedar    120      274       0       38    53     0    225
    elm      120      163       0       30   172     0      0

    Peak of  Largest item   Its size  Reserved  Summaries  At tick
    ash      rows of right       714      1026        170      210
    birch    rows of right       696       696        170      124
    cedar    rows of left        396       786          0      131
    elm      rows of left        588       588          0      211

    Spread evenly, the work would end at tick 326.
    The pace was set most by cedar.
    """
  expect_frame_report("--usage", report)
}

test "a slow helper is shown to set the pace" with scenarios {
  draft = Draft {
    workstations: [station("fast", 1000, speed: 100), station("slow", 4000)],
    pieces: [piece("deck", 200, 100_000, row_memory: 4, summary: 10)],
  }

  report = """
    Solved deck at tick 80004, on fast.
    Messages: 32007 sent, 0 lost.

    Workstation  Peak memory  Solved  Helped  Refused  Spilled  Crashes
    fast         160 of 1000       1       0        0        0        0
    slow         640 of 4000       0       1        0        0        0

    Critical path  Owner  Solved at  Computing  Messages
    deck           fast       80004      80000         4
    Total                                80000         4

    The root was held up most by slow or lost messages, above all at deck.

    Time of  Own  Helping  Wasted  Waiting  Idle  Down  Paced
    fast     200        0       0    79804     0     0      0
    slow       0    80000       0        3     1     0  80000

    Peak of  Largest item  Its size  Reserved  Summaries  At tick
    fast     rows of deck       160       160          0        0
    slow     rows of deck       640       640          0        1

    Spread evenly, the work would end at tick 991.
    The pace was set most by slow.
    """
  expect_report(draft, "--usage --max-delay 1", report)
}

test "work that crashes cut short is wasted" with scenarios {
  report = """
    Solved frame at tick 767, on birch.
    Messages: 1027 sent, 0 lost.

    Workstation   Peak memory  Solved  Helped  Refused  Spilled  Crashes
    ash          1155 of 1200       7       2        0        0        1
    birch          868 of 900       5       1        0        2        0
    cedar          777 of 800       3       4        0        0        0
    elm            390 of 600       2       0        0        0        1

    Critical path  Owner  Solved at  Computing  Queued  No room  Disk  Messages  Outages
    right-rafter   ash          418         32      24        0     0         0      362
    right-beam     ash          458         40       0        0     0         0        0
    right          birch        571         91       0        0     0        22        0
    frame          birch        767        149       0       15    13        15        4
    Total                                  312      24       15    13        37      366

    The root was held up most by workstations that were down or silent, above all at right-rafter.

    Time of  Own  Helping  Wasted  Waiting  Idle  Down  Paced
    ash      300      236      16       91    94    30    258
    birch    296       57      54      148   212     0      0
    cedar    120      298      41       98   210     0     91
    elm        0        0      98        0     2   667      0

    Peak of  Largest item        Its size  Reserved  Summaries  At tick
    ash      rows of frame           1155      1155          0      591
    birch    rows of frame            868       868          0      590
    cedar    rows of frame            777       777          0      594
    elm      rows of right-beam       320       320         70       72

    Spread evenly, the work would end at tick 326.
    The pace was set most by ash.
    """
  expect_frame_report("--usage --crash elm@100 --crash ash@150+30", report)
}

test "a share that waits its turn is paced by its helper" with scenarios {
  draft = Draft {
    workstations: [station("ash", 300), station("birch", 600, speed: 2)],
    pieces: [
      piece("top", 4, 10, ["span", "pier"], row_memory: 10, summary: 5),
      piece("span", 60, 120, ["a", "b"], row_memory: 10, summary: 10),
      piece("a", 5, 10, row_memory: 2, summary: 5),
      piece("b", 5, 10, row_memory: 2, summary: 5),
      piece("pier", 5, 50, row_memory: 2, summary: 5),
    ],
  }

  report = """
    Solved top at tick 77, on ash.
    Messages: 36 sent, 0 lost.

    Workstation  Peak memory  Solved  Helped  Refused  Spilled  Crashes
    ash           215 of 300       4       0        0        0        0
    birch         410 of 600       1       1        0        0        0

    Critical path  Owner  Solved at  Computing  Queued  Messages
    b              ash           20         10      10         0
    span           ash           67         40       3         4
    top            ash           77         10       0         0
    Total                                   60      13         4

    The root was held up most by waiting behind other work, above all at b.

    Time of  Own  Helping  Wasted  Waiting  Idle  Down  Paced
    ash       70        0       0        7     0     0     30
    birch     25       40       0        2    10     0     43

    Peak of  Largest item  Its size  Reserved  Summaries  At tick
    ash      rows of span       200       200         15       27
    birch    rows of span       400       410          0       21

    Spread evenly, the work would end at tick 67.
    The pace was set most by birch.
    """
  expect_report(draft, "--usage --max-delay 1 --rows-per-helper 10", report)
}

test "of two equal summaries at a peak, the first by name is given" with scenarios {
  draft = Draft {
    workstations: [station("ash", 200)],
    pieces: [
      piece("top", 2, 20, ["web", "cap", "rib"], row_memory: 5, summary: 5),
      piece("web", 10, 10, summary: 60),
      piece("cap", 10, 10, summary: 60),
      piece("rib", 10, 30, row_memory: 2, summary: 10),
    ],
  }

  report = """
    Solved top at tick 70, on ash.
    Messages: 0 sent, 0 lost.

    Workstation  Peak memory  Solved  Helped  Refused  Spilled  Crashes
    ash           140 of 200       4       0        0        0        0

    Critical path  Owner  Solved at  Computing  Queued
    rib            ash           50         30      20
    top            ash           70         20       0
    Total                                   50      20

    The root was held up most by waiting behind other work, above all at rib.

    Time of  Own  Helping  Wasted  Waiting  Idle  Down  Paced
    ash       70        0       0        0     0     0     70

    Peak of  Largest item    Its size  Reserved  Summaries  At tick
    ash      summary of cap        60        20        120       20

    Spread evenly, the work would end at tick 70.
    The pace was set most by ash.
    """
  expect_report(draft, "--usage", report)
}

test "a peak from before a crash is given, and rows win a tie with a summary" with scenarios {
  draft = Draft {
    workstations: [station("ash", 200)],
    pieces: [
      piece("top", 10, 20, ["base"], row_memory: 5, summary: 5),
      piece("base", 10, 10, row_memory: 2, summary: 50),
    ],
  }

  report = """
    Solved top at tick 95, on ash.
    Messages: 0 sent, 0 lost.

    Workstation  Peak memory  Solved  Helped  Refused  Spilled  Crashes
    ash           100 of 200       2       0        0        0        1

    Critical path  Owner  Solved at  Computing  Disk  Outages
    base           ash           10         10     0        0
    top            ash           95         20    50       15
    Total                                   30    50       15

    The root was held up most by reading summaries back from disk, above all at top.

    Time of  Own  Helping  Wasted  Waiting  Idle  Down  Paced
    ash       80        0       5        0     0    10     80

    Peak of  Largest item  Its size  Reserved  Summaries  At tick
    ash      rows of top         50        50         50       10

    Spread evenly, the work would end at tick 30.
    The pace was set most by ash.
    """
  expect_report(draft, "--usage --crash ash@15+10", report)
}

test "a run that's given up on has its usage, but no pace" with scenarios {
  draft = Draft {
    workstations: [station("ash", 100), station("birch", 100), station("cedar", 5)],
    pieces: [piece("deck", 20, 200, row_memory: 10, summary: 5)],
  }

  report = """
    Gave up on deck at tick 16890.
    Messages: 6790 sent, 0 lost.

    Workstation  Peak memory  Solved  Helped  Refused  Spilled  Crashes
    ash           100 of 100       0       0        0        0        0
    birch         100 of 100       0       0        0        0        1
    cedar             0 of 5       0       0        0        0        0

    What held up the root:
      birch is down for good.
      ash can't finish deck: the workstations that are left can hold 10 of its 20 rows.

    Time of  Own  Helping  Wasted  Waiting   Idle   Down
    ash        0        0     100    16790      0      0
    birch      0        0      37        2      1  16850
    cedar      0        0       0        0  16890      0

    Peak of  Largest item  Its size  Reserved  Summaries  At tick
    ash      rows of deck       100       100          0        0
    birch    rows of deck       100       100          0        1
    cedar    nothing              0         0          0        0

    Spread evenly, the work would end at tick 67.
    """
  expect_report(draft, "--usage --max-delay 1 --crash birch@40", report, exit_code: 1)
}

test "the usage of a run with few events and many ticks" with scenarios {
  draft = Draft {
    workstations: [station("ash", 100)],
    pieces: [piece("dam", 10, 1_000_000_000_000, row_memory: 10, summary: 5)],
  }

  report = """
    Solved dam at tick 1000000000000, on ash.
    Messages: 0 sent, 0 lost.

    Workstation  Peak memory  Solved  Helped  Refused  Spilled  Crashes
    ash           100 of 100       1       0        0        0        0

    Critical path  Owner      Solved at      Computing
    dam            ash    1000000000000  1000000000000
    Total                                1000000000000

    Nothing held up the root but computing.

    Time of            Own  Helping  Wasted  Waiting  Idle  Down          Paced
    ash      1000000000000        0       0        0     0     0  1000000000000

    Peak of  Largest item  Its size  Reserved  Summaries  At tick
    ash      rows of dam        100       100          0        0

    Spread evenly, the work would end at tick 1000000000000.
    The pace was set most by ash.
    """
  expect_report(draft, "--usage --report-every 100000000000", report)
}

test "a name to avoid has to be a workstation's" with scenarios {
  with_tool(() => {
    for name in ["oak", "Ash", "frame", "ash,elm"] {
      expect run_command("frame.json --trace --avoid ash --avoid {name} --avoid yew")
        == refusal("--avoid: {name} isn't a workstation")
    }

    expect run_command("--help").stdout.contains("--avoid NAME")
  })
}

// Returns the teams that are recruited for a deck whose rows take 4 each. It has to get solved.
fn deck_teams(workstations: List<Workstation>, rows: Amount, options: Str) -> List<Text> {
  draft = Draft { workstations, pieces: [piece("deck", rows, 2000, row_memory: 4)] }
  var teams = List<Text>()
  with_tool(() => {
    run = run_command("- --trace {options}", input: json.encode(draft))
    expect run.exit_code == 0
    for line in run.stdout.lines() {
      if line.contains(" recruits ") and line.cut_text(": ").1 is some(team) { teams.push(team) }
    }
  })

  teams
}

test "avoided workstations help only if the others lack the memory, and as few as will do"
    with scenarios {
  workstations: List<Workstation> = [
    station("ash", 400),
    station("birch", 400),
    station("old", 1200),
    station("older", 1600),
  ]
  options = "--avoid old --avoid older --rows-per-helper {each(1, 1000)}"
  expect deck_teams(workstations, 200, options) == ["ash 1-100, birch 101-200"]
  expect deck_teams(workstations, 201, options) == ["ash 1-100, birch 101-200, older 201-201"]
  expect deck_teams(workstations, 600, options) == ["older 1-400, ash 401-500, birch 501-600"]
  expect deck_teams(workstations, 601, options)
    == ["older 1-400, ash 401-500, birch 501-600, old 601-601"]
}

test "an avoided workstation stands in for memory that has crashed" with scenarios {
  workstations: List<Workstation> = [
    station("ash", 400),
    station("birch", 400),
    station("old", 1200),
  ]
  expect deck_teams(workstations, 200, "--avoid old --crash birch@20").last()
    == "ash 1-100, old 101-200"
}

test "an avoided workstation takes over the pieces of one that's presumed down" with scenarios {
  draft = Draft {
    workstations: [station("ash", 800), station("old", 4000), station("birch", 800)],
    pieces: [piece("deck", 200, 2000, row_memory: 4)],
  }

  with_tool(() => {
    output = run_command("- --trace --avoid old --crash ash@0", input: json.encode(draft)).stdout
    expect output.contains("old recruits for deck@180: birch 1-200\n")
    expect output.contains("old solves deck\n")
  })
}

test "the root is solved even if everyone is avoided" with scenarios {
  workstations: List<Workstation> = [station("ash", 800), station("birch", 800)]
  expect deck_teams(workstations, 200, "--avoid birch --avoid ash") == ["ash 1-200"]
  expect deck_teams(workstations, 300, "--avoid birch --avoid ash") == ["ash 1-200, birch 201-300"]
}

test "the fast workstation alone solves a piece that the slow one has more room for"
    with scenarios {
  draft = Draft {
    workstations: [station("fast", 1000, 100), station("slow", 4000, 1)],
    pieces: [piece("deck", 200, 100000, row_memory: 4, summary: 10)],
  }

  report = """
    Solved deck at tick 1000, on fast.
    Messages: 200 sent, 0 lost.

    Workstation  Peak memory  Solved  Helped  Refused  Spilled  Crashes
    fast         800 of 1000       1       0        0        0        0
    slow           0 of 4000       0       0        0        0        0

    Critical path  Owner  Solved at  Computing
    deck           fast        1000       1000
    Total                                 1000

    Nothing held up the root but computing.

    Time of   Own  Helping  Wasted  Waiting  Idle  Down  Paced
    fast     1000        0       0        0     0     0   1000
    slow        0        0       0        0  1000     0      0

    Peak of  Largest item  Its size  Reserved  Summaries  At tick
    fast     rows of deck       800       800          0        0
    slow     nothing              0         0          0        0

    Spread evenly, the work would end at tick 991.
    The pace was set most by fast.
    """
  expect_report(draft, "--avoid slow --usage --max-delay 1", report)
}

test "a team is picked from the others by the usual rules, and a name may be given twice"
    with scenarios {
  draft = Draft {
    workstations: [
      station("ash", 600, 10),
      station("birch", 5000, 1),
      station("cedar", 1200, 10),
      station("elm", 3000, 1),
      station("fir", 300, 10),
    ],
    pieces: [piece("deck", 180, 1800, row_memory: 4, summary: 10)],
  }

  report = """
         0  ash takes on deck
         0  ash is ready for deck
         0  ash recruits for deck@0: cedar 1-120, ash 121-180
         0  ash reserves 240 for deck@0
         1  cedar reserves 480 for deck@0
         2  ash starts deck@0
        62  ash finishes its rows of deck@0, begun at 2
       123  cedar finishes its rows of deck@0, begun at 3
       124  ash solves deck
    Solved deck at tick 124, on ash.
    Messages: 289 sent, 0 lost.

    Workstation  Peak memory  Solved  Helped  Refused  Spilled  Crashes
    ash           240 of 600       1       0        0        0        0
    birch          0 of 5000       0       0        0        0        0
    cedar        480 of 1200       0       1        0        0        0
    elm            0 of 3000       0       0        0        0        0
    fir             0 of 300       0       0        0        0        0

    Critical path  Owner  Solved at  Computing  Messages
    deck           ash          124        120         4
    Total                                  120         4

    The root was held up most by slow or lost messages, above all at deck.
    """
  expect_report(draft, "--avoid elm --avoid birch --avoid elm --trace --max-delay 1", report)
}

test "an avoided owner passes over itself, and still runs the attempt" with scenarios {
  draft = Draft {
    workstations: [station("ash", 4000, 1), station("birch", 900, 10), station("cedar", 300, 10)],
    pieces: [piece("deck", 200, 2000, row_memory: 4, summary: 10)],
  }

  report = """
         0  ash takes on deck
         0  ash is ready for deck
         0  ash recruits for deck@0: birch 1-150, cedar 151-200
         1  birch reserves 600 for deck@0
         1  cedar reserves 200 for deck@0
         2  ash starts deck@0
        53  cedar finishes its rows of deck@0, begun at 3
       153  birch finishes its rows of deck@0, begun at 3
       154  ash solves deck
    Solved deck at tick 154, on ash.
    Messages: 146 sent, 0 lost.

    Workstation  Peak memory  Solved  Helped  Refused  Spilled  Crashes
    ash            0 of 4000       1       0        0        0        0
    birch         600 of 900       0       1        0        0        0
    cedar         200 of 300       0       1        0        0        0

    Critical path  Owner  Solved at  Computing  Messages
    deck           ash          154        150         4
    Total                                  150         4

    The root was held up most by slow or lost messages, above all at deck.
    """
  expect_report(draft, "--avoid ash --trace --max-delay 1", report)
}

test "an avoided workstation does its own pieces that aren't shared" with scenarios {
  draft = Draft {
    workstations: [station("ash", 1000, 5), station("birch", 2000, 5)],
    pieces: [
      piece("frame", 200, 1000, ["left", "right"], row_memory: 4, summary: 10),
      piece("left", 50, 200, row_memory: 2, summary: 20),
      piece("right", 50, 200, row_memory: 2, summary: 20),
    ],
  }

  report = """
         0  ash takes on frame
         0  ash takes on left
         0  ash is ready for left
         0  ash recruits for left@0: ash 1-50
         0  ash reserves 100 for left@0
         0  ash starts left@0
         1  birch takes on right
         1  birch is ready for right
         1  birch recruits for right@1: birch 1-50
         1  birch reserves 100 for right@1
         1  birch starts right@1
        40  ash finishes its rows of left@0, begun at 0
        40  ash solves left
        41  birch finishes its rows of right@1, begun at 1
        41  birch solves right
        42  ash receives right from birch
        42  ash is ready for frame
        42  ash recruits for frame@42: ash 1-200
        42  ash reserves 800 for frame@42
        42  ash starts frame@42
       242  ash finishes its rows of frame@42, begun at 42
       242  ash solves frame
    Solved frame at tick 242, on ash.
    Messages: 57 sent, 0 lost.

    Workstation  Peak memory  Solved  Helped  Refused  Spilled  Crashes
    ash          840 of 1000       2       0        0        0        0
    birch        100 of 2000       1       0        0        0        0

    Critical path  Owner  Solved at  Computing  Messages
    right          birch         41         40         1
    frame          ash          242        200         1
    Total                                  240         2

    The root was held up most by slow or lost messages, above all at right.
    """
  expect_report(draft, "--avoid birch --trace --max-delay 1", report)
}

test "an owner waits for the others' room, though an avoided workstation is empty" with scenarios {
  draft = Draft {
    workstations: [station("ash", 1000, 10), station("birch", 100, 10), station("slow", 9000, 1)],
    pieces: [
      piece("frame", 10, 10, ["left", "right"], summary: 10),
      piece("left", 200, 600, row_memory: 4, summary: 20),
      piece("right", 200, 600, row_memory: 4, summary: 20),
    ],
  }

  report = """
         0  ash takes on frame
         0  ash takes on left
         0  ash is ready for left
         0  ash recruits for left@0: ash 1-181, birch 182-200
         0  ash reserves 724 for left@0
         1  birch takes on right
         1  birch is ready for right
         1  birch recruits for right@1: ash 1-181, birch 182-200
         1  birch reserves 76 for right@1
         1  birch refuses 76 for left@0, with room for 24
         2  ash refuses 724 for right@1, with room for 276
         2  ash releases everyone from left@0: birch refused
         3  birch releases everyone from right@1: ash refused
         9  birch waits for room for right
        17  ash recruits for left@17: ash 1-181, birch 182-200
        17  ash reserves 724 for left@17
        18  birch reserves 76 for left@17
        18  birch recruits for right@18: ash 1-195, birch 196-200
        18  birch reserves 20 for right@18
        19  ash starts left@17
        19  ash refuses 780 for right@18, with room for 276
        20  birch releases everyone from right@18: ash refused
        26  birch finishes its rows of left@17, begun at 20
        62  birch waits for room for right
        74  ash finishes its rows of left@17, begun at 19
        74  ash solves left
        90  birch recruits for right@90: ash 1-181, birch 182-200
        90  birch reserves 76 for right@90
        91  ash reserves 724 for right@90
        92  birch starts right@90
        98  birch finishes its rows of right@90, begun at 92
       148  ash finishes its rows of right@90, begun at 93
       149  birch solves right
       150  ash receives right from birch
       150  ash is ready for frame
       150  ash recruits for frame@150: ash 1-10
       150  ash reserves 10 for frame@150
       150  ash starts frame@150
       151  ash finishes its rows of frame@150, begun at 150
       151  ash solves frame
    Solved frame at tick 151, on ash.
    Messages: 144 sent, 0 lost.

    Workstation  Peak memory  Solved  Helped  Refused  Spilled  Crashes
    ash          744 of 1000       2       1        2        0        0
    birch          96 of 100       1       1        1        0        0
    slow           0 of 9000       0       0        0        0        0

    Critical path  Owner  Solved at  Computing  No room  Refused  Messages
    right          birch        149         55       37       52         5
    frame          ash          151          1        0        0         1
    Total                                   56       37       52         6

    The root was held up most by refused reservations, above all at right.
    """
  expect_report(draft, "--avoid slow --trace --max-delay 1", report)
}

test "a crashed helper's place doesn't go to an avoided workstation while the others will do"
    with scenarios {
  draft = Draft {
    workstations: [
      station("ash", 1000, 10),
      station("birch", 1000, 10),
      station("cedar", 900, 10),
      station("slow", 4000, 1),
    ],
    pieces: [piece("deck", 200, 2000, row_memory: 4, summary: 10)],
  }

  report = """
         0  ash takes on deck
         0  ash is ready for deck
         0  ash recruits for deck@0: ash 1-100, birch 101-200
         0  ash reserves 400 for deck@0
         1  birch reserves 400 for deck@0
         2  ash starts deck@0
        20  birch crashes
       102  ash finishes its rows of deck@0, begun at 2
       180  ash presumes that birch is down
       180  ash takes on deck
       180  ash is ready for deck
       180  ash releases everyone from deck@0: birch is silent or has lost its rows
       180  cedar presumes that birch is down
       180  slow presumes that birch is down
       195  ash recruits for deck@195: ash 1-105, cedar 106-200
       195  ash reserves 420 for deck@195
       196  cedar reserves 380 for deck@195
       197  ash starts deck@195
       293  cedar finishes its rows of deck@195, begun at 198
       302  ash finishes its rows of deck@195, begun at 197
       302  ash solves deck
    Solved deck at tick 302, on ash.
    Messages: 332 sent, 0 lost.

    Workstation  Peak memory  Solved  Helped  Refused  Spilled  Crashes
    ash          420 of 1000       1       0        0        0        0
    birch        400 of 1000       0       0        0        0        1
    cedar         380 of 900       0       1        0        0        0
    slow           0 of 4000       0       0        0        0        0

    Critical path  Owner  Solved at  Computing  Messages  Outages
    deck           ash          302        105         2      195
    Total                                  105         2      195

    The root was held up most by workstations that were down or silent, above all at deck.
    """
  expect_report(draft, "--avoid slow --crash birch@20 --trace --max-delay 1", report)
}

// Fast can hold all but one of the deck's rows, and is busy with `tie` until tick 31.
fn deck_behind_tie() -> Draft {
  Draft {
    workstations: [station("fast", 1000, 100), station("slow", 4000, 1)],
    pieces: [
      piece("top", 1, 1, ["deck", "tie"]),
      piece("deck", 101, 100_000, ["pin"], row_memory: 10),
      piece("pin", 1, 20),
      piece("tie", 100, 3000, row_memory: 10),
    ],
  }
}

test "an avoided workstation doesn't get the rows of one that's busy for now" with scenarios {
  report = """
    Solved top at tick 1046, on slow.
    Messages: 419 sent, 0 lost.

    Workstation   Peak memory  Solved  Helped  Refused  Spilled  Crashes
    fast         1000 of 1000       1       1        0        0        0
    slow           12 of 4000       3       0        0        0        0

    Critical path  Owner  Solved at  Computing  No room  Messages
    pin            slow          20         20        0         0
    deck           slow        1045        991       30         4
    top            slow        1046          1        0         0
    Total                                 1012       30         4

    The root was held up most by waiting for room, above all at deck.
    """
  expect_report(deck_behind_tie(), "--avoid slow --max-delay 1", report)
}

test "an avoided workstation gets one row if the others are one row short" with scenarios {
  draft = Draft {
    workstations: [station("fast", 1000, 100), station("slow", 4000, 1)],
    pieces: [piece("deck", 251, 100_000, row_memory: 4)],
  }

  report = """
    Solved deck at tick 999, on fast.
    Messages: 285 sent, 0 lost.

    Workstation   Peak memory  Solved  Helped  Refused  Spilled  Crashes
    fast         1000 of 1000       1       0        0        0        0
    slow            4 of 4000       0       1        0        0        0

    Critical path  Owner  Solved at  Computing  Messages
    deck           fast         999        997         2
    Total                                  997         2

    The root was held up most by slow or lost messages, above all at deck.
    """
  expect_report(draft, "--avoid slow --max-delay 1", report)
}

test "each avoided workstation is filled before the next gets any rows" with scenarios {
  draft = Draft {
    workstations: [station("fast", 1000, 100), station("older", 2000, 1), station("old", 4000, 50)],
    pieces: [piece("deck", 1300, 130_000, row_memory: 4)],
  }

  report = """
    Solved deck at tick 5004, on fast.
    Messages: 4416 sent, 0 lost.

    Workstation   Peak memory  Solved  Helped  Refused  Spilled  Crashes
    fast         1000 of 1000       1       0        0        0        0
    older         200 of 2000       0       1        0        0        0
    old          4000 of 4000       0       1        0        0        0

    Critical path  Owner  Solved at  Computing  Messages
    deck           fast        5004       5000         4
    Total                                 5000         4

    The root was held up most by slow or lost messages, above all at deck.
    """
  expect_report(draft, "--avoid older --avoid old --max-delay 1", report)
}

test "an avoided workstation's spare room doesn't hide an outage" with scenarios {
  report = """
    Solved top at tick 1116, on slow.
    Messages: 442 sent, 0 lost.

    Workstation   Peak memory  Solved  Helped  Refused  Spilled  Crashes
    fast         1000 of 1000       1       1        1        0        1
    slow           12 of 4000       3       0        0        0        0

    Critical path  Owner  Solved at  Computing  No room  Refused  Messages  Outages
    pin            slow          20         20        0        0         0        0
    deck           slow        1115        991       42        8         4       50
    top            slow        1116          1        0        0         0        0
    Total                                 1012       42        8         4       50

    The root was held up most by workstations that were down or silent, above all at deck.
    """
  expect_report(deck_behind_tie(), "--avoid slow --max-delay 1 --crash fast@25+50", report)
}

test "a summary that takes the room of a helper who has to be filled is spilled" with scenarios {
  draft = Draft {
    workstations: [station("fast", 1000, 100), station("slow", 4000, 1)],
    pieces: [piece("deck", 251, 2000, ["pin"], row_memory: 4), piece("pin", 1, 1, summary: 8)],
  }

  with_tool(() => {
    output = run_command("- --trace --avoid slow", input: json.encode(draft)).stdout
    expect output.contains("fast spills pin to disk\n")
    expect output.contains(": fast 1-250, slow 251-251\n") and output.contains("Solved deck")
  })
}

// Ash and birch each compute half of it, for 10,000 ticks.
fn long_deck() -> Draft {
  Draft {
    workstations: [station("ash", 1000), station("birch", 1000)],
    pieces: [piece("deck", 200, 20_000, row_memory: 4, summary: 10)],
  }
}

test "a reservation that lapses after lost messages isn't an outage" with scenarios {
  report = """
    Solved deck at tick 12734, on ash.
    Messages: 5097 sent, 988 lost.

    Workstation  Peak memory  Solved  Helped  Refused  Spilled  Crashes
    ash          400 of 1000       1       0        0        0        0
    birch        400 of 1000       0       1        0        0        0

    Critical path  Owner  Solved at  Computing  Messages
    deck           ash        12734      10000      2734
    Total                                10000      2734

    The root was held up most by slow or lost messages, above all at deck.
    """
  expect_report(long_deck(), "--loss 20 --missed-reports 5 --seed 14", report)
}

test "a helper that's presumed down is an outage, though it never crashed" with scenarios {
  report = """
    Solved deck at tick 23020, on ash.
    Messages: 9211 sent, 1926 lost.

    Workstation  Peak memory  Solved  Helped  Refused  Spilled  Crashes
    ash          400 of 1000       1       0        0        0        0
    birch        400 of 1000       0       1        0        0        0

    Critical path  Owner  Solved at  Computing  Messages  Outages
    deck           ash        23020      10000      5056     7964
    Total                                10000      5056     7964

    The root was held up most by workstations that were down or silent, above all at deck.
    """
  expect_report(long_deck(), "--loss 20 --missed-reports 5 --seed 60", report)
}

test "rows that are lost in a short crash are an outage" with scenarios {
  report = """
    Solved deck at tick 10141, on ash.
    Messages: 4062 sent, 0 lost.

    Workstation  Peak memory  Solved  Helped  Refused  Spilled  Crashes
    ash          400 of 1000       1       0        0        0        0
    birch        400 of 1000       0       1        0        0        1

    Critical path  Owner  Solved at  Computing  Messages  Outages
    deck           ash        10141      10000         4      137
    Total                                10000         4      137

    The root was held up most by workstations that were down or silent, above all at deck.
    """
  expect_report(long_deck(), "--crash birch@100+20 --max-delay 1", report)
}

// Cedar owns the root, and gets `left` before ash crashes. While cedar is down, elm stands in, and
// asks birch to solve `left` again.
test "a stall names the piece that the root lacks, and not one that was delivered" with scenarios {
  draft = Draft {
    workstations: [
      station("ash", 400),
      station("birch", 100),
      station("cedar", 100),
      station("elm", 100),
    ],
    pieces: [
      piece("top", 10, 10, ["left", "right", "tie"]),
      piece("left", 99, 1000, row_memory: 4),
      piece("right", 80, 100, ["pin"], row_memory: 4),
      piece("pin", 10, 2500),
      piece("tie", 10, 3000),
    ],
  }

  report = """
    Gave up on top at tick 22481.
    Messages: 22864 sent, 0 lost.

    Workstation  Peak memory  Solved  Helped  Refused  Spilled  Crashes
    ash           396 of 400       1       0        0        0        1
    birch          10 of 100       1       0        0        1        0
    cedar          11 of 100       1       0        0        1        1
    elm            10 of 100       0       0        0        0        0

    What held up the root:
      ash is down for good.
      birch can't finish right: the workstations that are left can hold 75 of its 80 rows.
    """
  expect_report(draft, "--crash ash@1200 --crash cedar@1500+300", report, exit_code: 1)
}
