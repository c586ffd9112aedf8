// What the command prints with --usage.
import server/scenarios { CommandResult, run_command }
import ./drafts { piece, station }
import ./job { Draft }
import ./main { expect_frame_report, expect_report, frame_report, with_tool }

test "--usage only adds to the end of what's printed" with scenarios {
  with_tool(() => {
    for faults in ["--seed 2", "--loss 20 --crash ash@150+300", "--crash ash@9"] {
      plain = run_command("frame.json --trace {faults}")
      detailed = run_command("frame.json --trace {faults} --usage")
      expect detailed.stdout.starts_with("{plain.stdout}\nTime of ")
      expect CommandResult { ..detailed, stdout: plain.stdout } == plain
    }
  })
}

test "the usage of the frame" with scenarios {
  usage = """
    Time of  Own  Helping  Wasted  Waiting  Idle  Down  Paced
    ash      154      215       0       91    25     0    135
    birch    266        0       0      108   111     0      0
    cedar    120      274       0       38    53     0    225
    elm      120      163       0       30   172     0      0

    Peak of  Largest item   Its size  Reserved  Summaries  At tick
    ash      rows of right       714      1026        170      210
    birch    rows of right       696       696        170      124
    cedar    rows of left        396       786          0      131
    elm      rows of left        588       588          0      211

    Spread evenly, the work would end at tick 326.
    The pace was set most by cedar.
    """
  expect_frame_report("--usage", "{frame_report}\n{usage}")
}

test "work that crashes cut short is wasted" with scenarios {
  report = """
    Solved frame at tick 767, on birch.
    Messages: 1027 sent, 0 lost.

    Workstation   Peak memory  Solved  Helped  Refused  Spilled  Crashes
    ash          1155 of 1200       7       2        0        0        1
    birch          868 of 900       5       1        0        2        0
    cedar          777 of 800       3       4        0        0        0
    elm            390 of 600       2       0        0        0        1

    Critical path  Owner  Solved at  Computing  Queued  No room  Disk  Messages  Outages
    right-rafter   ash          418         32      24        0     0         0      362
    right-beam     ash          458         40       0        0     0         0        0
    right          birch        571         91       0        0     0        22        0
    frame          birch        767        149       0       15    13        15        4
    Total                                  312      24       15    13        37      366

    The root was held up most by workstations that were down or silent, above all at right-rafter.

    Time of  Own  Helping  Wasted  Waiting  Idle  Down  Paced
    ash      300      236      16       91    94    30    258
    birch    296       57      54      148   212     0      0
    cedar    120      298      41       98   210     0     91
    elm        0        0      98        0     2   667      0

    Peak of  Largest item        Its size  Reserved  Summaries  At tick
    ash      rows of frame           1155      1155          0      591
    birch    rows of frame            868       868          0      590
    cedar    rows of frame            777       777          0      594
    elm      rows of right-beam       320       320         70       72

    Spread evenly, the work would end at tick 326.
    The pace was set most by ash.
    """
  expect_frame_report("--usage --crash elm@100 --crash ash@150+30", report)
}

test "a run that's given up on has its usage, but no pace" with scenarios {
  draft = Draft {
    workstations: [station("ash", 100), station("birch", 100), station("cedar", 5)],
    pieces: [piece("deck", 20, 200, row_memory: 10, summary: 5)],
  }

  report = """
    Gave up on deck at tick 16890.
    Messages: 6790 sent, 0 lost.

    Workstation  Peak memory  Solved  Helped  Refused  Spilled  Crashes
    ash           100 of 100       0       0        0        0        0
    birch         100 of 100       0       0        0        0        1
    cedar             0 of 5       0       0        0        0        0

    What held up the root:
      birch is down for good.
      ash can't finish deck: the workstations that are left can hold 10 of its 20 rows.

    Time of  Own  Helping  Wasted  Waiting   Idle   Down
    ash        0        0     100    16790      0      0
    birch      0        0      37        2      1  16850
    cedar      0        0       0        0  16890      0

    Peak of  Largest item  Its size  Reserved  Summaries  At tick
    ash      rows of deck       100       100          0        0
    birch    rows of deck       100       100          0        1
    cedar    nothing              0         0          0        0

    Spread evenly, the work would end at tick 67.
    """
  expect_report(draft, "--usage --max-delay 1 --crash birch@40", report, exit_code: 1)
}

test "the usage of a run with few events and many ticks" with scenarios {
  draft = Draft {
    workstations: [station("ash", 100)],
    pieces: [piece("dam", 10, 1_000_000_000_000, row_memory: 10, summary: 5)],
  }

  report = """
    Solved dam at tick 1000000000000, on ash.
    Messages: 0 sent, 0 lost.

    Workstation  Peak memory  Solved  Helped  Refused  Spilled  Crashes
    ash           100 of 100       1       0        0        0        0

    Critical path  Owner      Solved at      Computing
    dam            ash    1000000000000  1000000000000
    Total                                1000000000000

    Nothing held up the root but computing.

    Time of            Own  Helping  Wasted  Waiting  Idle  Down          Paced
    ash      1000000000000        0       0        0     0     0  1000000000000

    Peak of  Largest item  Its size  Reserved  Summaries  At tick
    ash      rows of dam        100       100          0        0

    Spread evenly, the work would end at tick 1000000000000.
    The pace was set most by ash.
    """
  expect_report(draft, "--usage --report-every 100000000000", report)
}

test "a slow helper is shown to set the pace" with scenarios {
  draft = Draft {
    workstations: [station("fast", 1000, speed: 100), station("slow", 4000)],
    pieces: [piece("deck", 200, 100_000, row_memory: 4, summary: 10)],
  }

  report = """
    Solved deck at tick 80004, on fast.
    Messages: 32007 sent, 0 lost.

    Workstation  Peak memory  Solved  Helped  Refused  Spilled  Crashes
    fast         160 of 1000       1       0        0        0        0
    slow         640 of 4000       0       1        0        0        0

    Critical path  Owner  Solved at  Computing  Messages
    deck           fast       80004      80000         4
    Total                                80000         4

    The root was held up most by slow or lost messages, above all at deck.

    Time of  Own  Helping  Wasted  Waiting  Idle  Down  Paced
    fast     200        0       0    79804     0     0      0
    slow       0    80000       0        3     1     0  80000

    Peak of  Largest item  Its size  Reserved  Summaries  At tick
    fast     rows of deck       160       160          0        0
    slow     rows of deck       640       640          0        1

    Spread evenly, the work would end at tick 991.
    The pace was set most by slow.
    """
  expect_report(draft, "--usage --max-delay 1", report)
}

test "a share that waits its turn is paced by its helper" with scenarios {
  draft = Draft {
    workstations: [station("ash", 300), station("birch", 600, speed: 2)],
    pieces: [
      piece("top", 4, 10, ["span", "pier"], row_memory: 10, summary: 5),
      piece("span", 60, 120, ["a", "b"], row_memory: 10, summary: 10),
      piece("a", 5, 10, row_memory: 2, summary: 5),
      piece("b", 5, 10, row_memory: 2, summary: 5),
      piece("pier", 5, 50, row_memory: 2, summary: 5),
    ],
  }

  report = """
    Solved top at tick 77, on ash.
    Messages: 36 sent, 0 lost.

    Workstation  Peak memory  Solved  Helped  Refused  Spilled  Crashes
    ash           215 of 300       4       0        0        0        0
    birch         410 of 600       1       1        0        0        0

    Critical path  Owner  Solved at  Computing  Queued  Messages
    b              ash           20         10      10         0
    span           ash           67         40       3         4
    top            ash           77         10       0         0
    Total                                   60      13         4

    The root was held up most by waiting behind other work, above all at b.

    Time of  Own  Helping  Wasted  Waiting  Idle  Down  Paced
    ash       70        0       0        7     0     0     30
    birch     25       40       0        2    10     0     43

    Peak of  Largest item  Its size  Reserved  Summaries  At tick
    ash      rows of span       200       200         15       27
    birch    rows of span       400       410          0       21

    Spread evenly, the work would end at tick 67.
    The pace was set most by birch.
    """
  expect_report(draft, "--usage --max-delay 1 --rows-per-helper 10", report)
}

test "of two equal summaries at a peak, the first by name is given" with scenarios {
  draft = Draft {
    workstations: [station("ash", 200)],
    pieces: [
      piece("top", 2, 20, ["web", "cap", "rib"], row_memory: 5, summary: 5),
      piece("web", 10, 10, summary: 60),
      piece("cap", 10, 10, summary: 60),
      piece("rib", 10, 30, row_memory: 2, summary: 10),
    ],
  }

  report = """
    Solved top at tick 70, on ash.
    Messages: 0 sent, 0 lost.

    Workstation  Peak memory  Solved  Helped  Refused  Spilled  Crashes
    ash           140 of 200       4       0        0        0        0

    Critical path  Owner  Solved at  Computing  Queued
    rib            ash           50         30      20
    top            ash           70         20       0
    Total                                   50      20

    The root was held up most by waiting behind other work, above all at rib.

    Time of  Own  Helping  Wasted  Waiting  Idle  Down  Paced
    ash       70        0       0        0     0     0     70

    Peak of  Largest item    Its size  Reserved  Summaries  At tick
    ash      summary of cap        60        20        120       20

    Spread evenly, the work would end at tick 70.
    The pace was set most by ash.
    """
  expect_report(draft, "--usage", report)
}

test "a peak from before a crash is given, and rows win a tie with a summary" with scenarios {
  draft = Draft {
    workstations: [station("ash", 200)],
    pieces: [
      piece("top", 10, 20, ["base"], row_memory: 5, summary: 5),
      piece("base", 10, 10, row_memory: 2, summary: 50),
    ],
  }

  report = """
    Solved top at tick 95, on ash.
    Messages: 0 sent, 0 lost.

    Workstation  Peak memory  Solved  Helped  Refused  Spilled  Crashes
    ash           100 of 200       2       0        0        0        1

    Critical path  Owner  Solved at  Computing  Disk  Outages
    base           ash           10         10     0        0
    top            ash           95         20    50       15
    Total                                   30    50       15

    The root was held up most by reading summaries back from disk, above all at top.

    Time of  Own  Helping  Wasted  Waiting  Idle  Down  Paced
    ash       80        0       5        0     0    10     80

    Peak of  Largest item  Its size  Reserved  Summaries  At tick
    ash      rows of top         50        50         50       10

    Spread evenly, the work would end at tick 30.
    The pace was set most by ash.
    """
  expect_report(draft, "--usage --crash ash@15+10", report)
}
