// What the command says held up the root.
import server/scenarios { run_command }
import ./drafts { piece, station }
import ./job { Draft, DraftPiece }
import ./main { expect_frame_report, expect_report, with_tool }
import ./samples

// Ash and birch each compute half of it, for 10,000 ticks.
fn long_deck() -> Draft {
  Draft {
    workstations: [station("ash", 1000), station("birch", 1000)],
    pieces: [piece("deck", 200, 20_000, row_memory: 4, summary: 10)],
  }
}

test "reading spilled summaries back isn't reported as computing" with scenarios {
  pieces: List<DraftPiece> = [
    piece("top", 20, 7, ["leg", "beam"], row_memory: 4),
    piece("leg", 10, 7, row_memory: 4, summary: 1500),
    piece("beam", 10, 7, row_memory: 4, summary: 1500),
  ]

  report = """
    Solved top at tick 3021, on ash.
    Messages: 0 sent, 0 lost.

    Workstation  Peak memory  Solved  Helped  Refused  Spilled  Crashes
    ash            80 of 109       3       0        0        2        0

    Critical path  Owner  Solved at  Computing  Queued  Disk
    beam           ash           14          7       7     0
    top            ash         3021          7       0  3000
    Total                                   14       7  3000

    The root was held up most by reading summaries back from disk, above all at top.
    """
  expect_report(Draft { workstations: [station("ash", 109)], pieces }, "", report)
}

test "a piece that has been set aside waits as queued" with scenarios {
  report = """
    Solved top at tick 1076, on ash.
    Messages: 236 sent, 0 lost.

    Workstation  Peak memory  Solved  Helped  Refused  Spilled  Crashes
    ash           100 of 100       2       1        1        1        1
    birch         100 of 100       1       0        0        0        0

    Critical path  Owner  Solved at  Computing  Queued  No room  Disk  Refused  Messages  Outages
    leg            birch        774         50       1      309     0        8         5      401
    top            ash         1076        300       0        0     1        0         1        0
    Total                                  350       1      309     1        8         6      401

    The root was held up most by workstations that were down or silent, above all at leg.
    """
  expect_report(samples.lopsided_fork(), "--max-delay 1 --crash ash@5+400", report)
}

test "the report blames a crash that mattered" with scenarios {
  with_tool(() => {
    expect run_command("frame.json --loss 10 --crash elm@100 --crash ash@150+30").stdout
      .ends_with("by workstations that were down or silent, above all at right-rafter.\n")
  })
}

test "a wait for a dead helper's memory isn't reported as a lack of room" with scenarios {
  report = """
    Solved frame at tick 656, on birch.
    Messages: 940 sent, 0 lost.

    Workstation   Peak memory  Solved  Helped  Refused  Spilled  Crashes
    ash          1196 of 1200       4       2        0        0        0
    birch          868 of 900       5       0        1        2        0
    cedar          786 of 800       3       3        0        0        0
    elm            588 of 600       3       1        0        0        1

    Critical path  Owner  Solved at  Computing  Queued  No room  Disk  Refused  Messages  Outages
    left-rafter    cedar         74         40      30        0     0        0         4        0
    left-beam      cedar        124         50       0        0     0        0         0        0
    left           ash          324        105       0       57     0       25        13        0
    frame          birch        656        149       0        0    13        0        17      153
    Total                                  344      30       57    13       25        34      153

    The root was held up most by workstations that were down or silent, above all at frame.
    """
  expect_frame_report("--crash elm@300", report)
}

test "a wait for a dead helper's memory is an outage, though nobody notices" with scenarios {
  report = """
    Solved frame at tick 5463, on birch.
    Messages: 5339 sent, 0 lost.

    Workstation   Peak memory  Solved  Helped  Refused  Spilled  Crashes
    ash          1196 of 1200       4       2        0        0        0
    birch          866 of 900       5       0        1        0        0
    cedar          786 of 800       3       3        0        0        0
    elm            588 of 600       3       2        0        0        1

    Critical path  Owner  Solved at  Computing  Queued  No room  Refused  Messages  Outages
    left-rafter    cedar         74         40      30        0        0         4        0
    left-beam      cedar        124         50       0        0        0         0        0
    left           ash          324        105       0       57       25        13        0
    frame          birch       5463        135       0       10        0        21     4973
    Total                                  330      30       67       25        38     4973

    The root was held up most by workstations that were down or silent, above all at frame.
    """
  expect_frame_report("--missed-reports 1000 --crash elm@300+5000", report)
}

test "room held for a crashed owner is an outage, even after it restarts" with scenarios {
  draft = Draft {
    workstations: [station("ash", 200), station("birch", 100)],
    pieces: [
      piece("top", 10, 100, ["leg", "beam"]),
      piece("leg", 200, 600, ["foot"]),
      piece("beam", 200, 300),
      piece("foot", 10, 10),
    ],
  }

  report = """
    Solved top at tick 782, on ash.
    Messages: 305 sent, 0 lost.

    Workstation  Peak memory  Solved  Helped  Refused  Spilled  Crashes
    ash           143 of 200       3       1        2        0        0
    birch          67 of 100       1       1        2        0        1

    Critical path  Owner  Solved at  Computing  No room  Refused  Messages  Outages
    foot           ash           10         10        0        0         0        0
    leg            ash          682        399      201       58         2       12
    top            ash          782        100        0        0         0        0
    Total                                  509      201       58         2       12

    The root was held up most by waiting for room, above all at leg.
    """
  expect_report(draft, "--max-delay 1 --crash birch@20+10", report)
}

test "a piece that isn't shared can't blame a crash of another workstation" with scenarios {
  draft = Draft {
    workstations: [station("ash", 200), station("birch", 200)],
    pieces: [
      piece("top", 50, 100, ["leg", "beam"]),
      piece("leg", 150, 10),
      piece("beam", 100, 100),
    ],
  }

  report = """
    Solved top at tick 210, on ash.
    Messages: 23 sent, 0 lost.

    Workstation  Peak memory  Solved  Helped  Refused  Spilled  Crashes
    ash           151 of 200       3       0        0        0        0
    birch           0 of 200       0       0        0        0        1

    Critical path  Owner  Solved at  Computing  No room
    leg            ash          110         10      100
    top            ash          210        100        0
    Total                                  110      100

    The root was held up most by waiting for room, above all at leg.
    """
  expect_report(draft, "--max-delay 1 --crash birch@20", report)
}

test "a reservation that lapses after lost messages isn't an outage" with scenarios {
  report = """
    Solved deck at tick 12734, on ash.
    Messages: 5097 sent, 988 lost.

    Workstation  Peak memory  Solved  Helped  Refused  Spilled  Crashes
    ash          400 of 1000       1       0        0        0        0
    birch        400 of 1000       0       1        0        0        0

    Critical path  Owner  Solved at  Computing  Messages
    deck           ash        12734      10000      2734
    Total                                10000      2734

    The root was held up most by slow or lost messages, above all at deck.
    """
  expect_report(long_deck(), "--loss 20 --missed-reports 5 --seed 14", report)
}

test "a helper that's presumed down is an outage, though it never crashed" with scenarios {
  report = """
    Solved deck at tick 23020, on ash.
    Messages: 9211 sent, 1926 lost.

    Workstation  Peak memory  Solved  Helped  Refused  Spilled  Crashes
    ash          400 of 1000       1       0        0        0        0
    birch        400 of 1000       0       1        0        0        0

    Critical path  Owner  Solved at  Computing  Messages  Outages
    deck           ash        23020      10000      5056     7964
    Total                                10000      5056     7964

    The root was held up most by workstations that were down or silent, above all at deck.
    """
  expect_report(long_deck(), "--loss 20 --missed-reports 5 --seed 60", report)
}

test "rows that are lost in a short crash are an outage" with scenarios {
  report = """
    Solved deck at tick 10141, on ash.
    Messages: 4062 sent, 0 lost.

    Workstation  Peak memory  Solved  Helped  Refused  Spilled  Crashes
    ash          400 of 1000       1       0        0        0        0
    birch        400 of 1000       0       1        0        0        1

    Critical path  Owner  Solved at  Computing  Messages  Outages
    deck           ash        10141      10000         4      137
    Total                                10000         4      137

    The root was held up most by workstations that were down or silent, above all at deck.
    """
  expect_report(long_deck(), "--crash birch@100+20 --max-delay 1", report)
}

test "a long path leaves out its quickest pieces, wherever they are" with scenarios {
  pieces = List.filled_by(23, at => {
    piece("p{at + 1}", 1, (at + 1) * 7 % 23 + 1, if at == 0 { [] } else { ["p{at}"] })
  })

  report = """
    Solved p23 at tick 276, on ash.
    Messages: 0 sent, 0 lost.

    Workstation  Peak memory  Solved  Helped  Refused  Spilled  Crashes
    ash             2 of 100      23       0        0        0        0

    Critical path  Owner  Solved at  Computing
    p1             ash            8          8
    p2             ash           23         15
    p3             ash           45         22
    p4             ash           51          6
    p5             ash           64         13
    p6             ash           84         20
    p7             ash           88          4
    p8             ash           99         11
    p9             ash          117         18
    p11            ash          128          9
    p12            ash          144         16
    p13            ash          167         23
    p14            ash          174          7
    p15            ash          188         14
    p16            ash          209         21
    p17            ash          214          5
    p18            ash          226         12
    p19            ash          245         19
    p21            ash          258         10
    p22            ash          275         17
    (3 more)                                 6
    Total                                  276

    Nothing held up the root but computing.
    """
  expect_report(Draft { workstations: [station("ash", 100)], pieces }, "", report)
}
