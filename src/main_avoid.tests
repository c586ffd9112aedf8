// What the command does with --avoid. The tests go from when the others have the memory, to when
// they lack it, to when one of them crashes.
import json
import server/scenarios { run_command }
import ./drafts { piece, station }
import ./job { Amount, Draft, Workstation }
import ./main { expect_report, with_tool }

// Returns the teams that are recruited for a deck whose rows take 4 each. It has to get solved.
fn deck_teams(workstations: List<Workstation>, rows: Amount, options: Str) -> List<Text> {
  draft = Draft { workstations, pieces: [piece("deck", rows, 2000, row_memory: 4)] }
  var teams = List<Text>()
  with_tool(() => {
    run = run_command("- --trace {options}", input: json.encode(draft))
    expect run.exit_code == 0
    for line in run.stdout.lines() {
      if line.contains(" recruits ") and line.cut_text(": ").1 is some(team) { teams.push(team) }
    }
  })

  teams
}

// Fast can hold all but one of the deck's rows, and is busy with `tie` until tick 31.
fn deck_behind_tie() -> Draft {
  Draft {
    workstations: [station("fast", 1000, 100), station("slow", 4000, 1)],
    pieces: [
      piece("top", 1, 1, ["deck", "tie"]),
      piece("deck", 101, 100_000, ["pin"], row_memory: 10),
      piece("pin", 1, 20),
      piece("tie", 100, 3000, row_memory: 10),
    ],
  }
}

test "the fast workstation alone solves a piece that the slow one has more room for"
    with scenarios {
  draft = Draft {
    workstations: [station("fast", 1000, 100), station("slow", 4000, 1)],
    pieces: [piece("deck", 200, 100000, row_memory: 4, summary: 10)],
  }

  report = """
    Solved deck at tick 1000, on fast.
    Messages: 200 sent, 0 lost.

    Workstation  Peak memory  Solved  Helped  Refused  Spilled  Crashes
    fast         800 of 1000       1       0        0        0        0
    slow           0 of 4000       0       0        0        0        0

    Critical path  Owner  Solved at  Computing
    deck           fast        1000       1000
    Total                                 1000

    Nothing held up the root but computing.

    Time of   Own  Helping  Wasted  Waiting  Idle  Down  Paced
    fast     1000        0       0        0     0     0   1000
    slow        0        0       0        0  1000     0      0

    Peak of  Largest item  Its size  Reserved  Summaries  At tick
    fast     rows of deck       800       800          0        0
    slow     nothing              0         0          0        0

    Spread evenly, the work would end at tick 991.
    The pace was set most by fast.
    """
  expect_report(draft, "--avoid slow --usage --max-delay 1", report)
}

test "a team is picked from the others by the usual rules, and a name may be given twice"
    with scenarios {
  draft = Draft {
    workstations: [
      station("ash", 600, 10),
      station("birch", 5000, 1),
      station("cedar", 1200, 10),
      station("elm", 3000, 1),
      station("fir", 300, 10),
    ],
    pieces: [piece("deck", 180, 1800, row_memory: 4, summary: 10)],
  }

  report = """
         0  ash takes on deck
         0  ash is ready for deck
         0  ash recruits for deck@0: cedar 1-120, ash 121-180
         0  ash reserves 240 for deck@0
         1  cedar reserves 480 for deck@0
         2  ash starts deck@0
        62  ash finishes its rows of deck@0, begun at 2
       123  cedar finishes its rows of deck@0, begun at 3
       124  ash solves deck
    Solved deck at tick 124, on ash.
    Messages: 289 sent, 0 lost.

    Workstation  Peak memory  Solved  Helped  Refused  Spilled  Crashes
    ash           240 of 600       1       0        0        0        0
    birch          0 of 5000       0       0        0        0        0
    cedar        480 of 1200       0       1        0        0        0
    elm            0 of 3000       0       0        0        0        0
    fir             0 of 300       0       0        0        0        0

    Critical path  Owner  Solved at  Computing  Messages
    deck           ash          124        120         4
    Total                                  120         4

    The root was held up most by slow or lost messages, above all at deck.
    """
  expect_report(draft, "--avoid elm --avoid birch --avoid elm --trace --max-delay 1", report)
}

test "an avoided owner passes over itself, and still runs the attempt" with scenarios {
  draft = Draft {
    workstations: [station("ash", 4000, 1), station("birch", 900, 10), station("cedar", 300, 10)],
    pieces: [piece("deck", 200, 2000, row_memory: 4, summary: 10)],
  }

  report = """
         0  ash takes on deck
         0  ash is ready for deck
         0  ash recruits for deck@0: birch 1-150, cedar 151-200
         1  birch reserves 600 for deck@0
         1  cedar reserves 200 for deck@0
         2  ash starts deck@0
        53  cedar finishes its rows of deck@0, begun at 3
       153  birch finishes its rows of deck@0, begun at 3
       154  ash solves deck
    Solved deck at tick 154, on ash.
    Messages: 146 sent, 0 lost.

    Workstation  Peak memory  Solved  Helped  Refused  Spilled  Crashes
    ash            0 of 4000       1       0        0        0        0
    birch         600 of 900       0       1        0        0        0
    cedar         200 of 300       0       1        0        0        0

    Critical path  Owner  Solved at  Computing  Messages
    deck           ash          154        150         4
    Total                                  150         4

    The root was held up most by slow or lost messages, above all at deck.
    """
  expect_report(draft, "--avoid ash --trace --max-delay 1", report)
}

test "an avoided workstation does its own pieces that aren't shared" with scenarios {
  draft = Draft {
    workstations: [station("ash", 1000, 5), station("birch", 2000, 5)],
    pieces: [
      piece("frame", 200, 1000, ["left", "right"], row_memory: 4, summary: 10),
      piece("left", 50, 200, row_memory: 2, summary: 20),
      piece("right", 50, 200, row_memory: 2, summary: 20),
    ],
  }

  report = """
         0  ash takes on frame
         0  ash takes on left
         0  ash is ready for left
         0  ash recruits for left@0: ash 1-50
         0  ash reserves 100 for left@0
         0  ash starts left@0
         1  birch takes on right
         1  birch is ready for right
         1  birch recruits for right@1: birch 1-50
         1  birch reserves 100 for right@1
         1  birch starts right@1
        40  ash finishes its rows of left@0, begun at 0
        40  ash solves left
        41  birch finishes its rows of right@1, begun at 1
        41  birch solves right
        42  ash receives right from birch
        42  ash is ready for frame
        42  ash recruits for frame@42: ash 1-200
        42  ash reserves 800 for frame@42
        42  ash starts frame@42
       242  ash finishes its rows of frame@42, begun at 42
       242  ash solves frame
    Solved frame at tick 242, on ash.
    Messages: 57 sent, 0 lost.

    Workstation  Peak memory  Solved  Helped  Refused  Spilled  Crashes
    ash          840 of 1000       2       0        0        0        0
    birch        100 of 2000       1       0        0        0        0

    Critical path  Owner  Solved at  Computing  Messages
    right          birch         41         40         1
    frame          ash          242        200         1
    Total                                  240         2

    The root was held up most by slow or lost messages, above all at right.
    """
  expect_report(draft, "--avoid birch --trace --max-delay 1", report)
}

test "an owner waits for the others' room, though an avoided workstation is empty" with scenarios {
  draft = Draft {
    workstations: [station("ash", 1000, 10), station("birch", 100, 10), station("slow", 9000, 1)],
    pieces: [
      piece("frame", 10, 10, ["left", "right"], summary: 10),
      piece("left", 200, 600, row_memory: 4, summary: 20),
      piece("right", 200, 600, row_memory: 4, summary: 20),
    ],
  }

  report = """
         0  ash takes on frame
         0  ash takes on left
         0  ash is ready for left
         0  ash recruits for left@0: ash 1-181, birch 182-200
         0  ash reserves 724 for left@0
         1  birch takes on right
         1  birch is ready for right
         1  birch recruits for right@1: ash 1-181, birch 182-200
         1  birch reserves 76 for right@1
         1  birch refuses 76 for left@0, with room for 24
         2  ash refuses 724 for right@1, with room for 276
         2  ash releases everyone from left@0: birch refused
         3  birch releases everyone from right@1: ash refused
         9  birch waits for room for right
        17  ash recruits for left@17: ash 1-181, birch 182-200
        17  ash reserves 724 for left@17
        18  birch reserves 76 for left@17
        18  birch recruits for right@18: ash 1-195, birch 196-200
        18  birch reserves 20 for right@18
        19  ash starts left@17
        19  ash refuses 780 for right@18, with room for 276
        20  birch releases everyone from right@18: ash refused
        26  birch finishes its rows of left@17, begun at 20
        62  birch waits for room for right
        74  ash finishes its rows of left@17, begun at 19
        74  ash solves left
        90  birch recruits for right@90: ash 1-181, birch 182-200
        90  birch reserves 76 for right@90
        91  ash reserves 724 for right@90
        92  birch starts right@90
        98  birch finishes its rows of right@90, begun at 92
       148  ash finishes its rows of right@90, begun at 93
       149  birch solves right
       150  ash receives right from birch
       150  ash is ready for frame
       150  ash recruits for frame@150: ash 1-10
       150  ash reserves 10 for frame@150
       150  ash starts frame@150
       151  ash finishes its rows of frame@150, begun at 150
       151  ash solves frame
    Solved frame at tick 151, on ash.
    Messages: 144 sent, 0 lost.

    Workstation  Peak memory  Solved  Helped  Refused  Spilled  Crashes
    ash          744 of 1000       2       1        2        0        0
    birch          96 of 100       1       1        1        0        0
    slow           0 of 9000       0       0        0        0        0

    Critical path  Owner  Solved at  Computing  No room  Refused  Messages
    right          birch        149         55       37       52         5
    frame          ash          151          1        0        0         1
    Total                                   56       37       52         6

    The root was held up most by refused reservations, above all at right.
    """
  expect_report(draft, "--avoid slow --trace --max-delay 1", report)
}

test "avoided workstations help only if the others lack the memory, and as few as will do"
    with scenarios {
  workstations: List<Workstation> = [
    station("ash", 400),
    station("birch", 400),
    station("old", 1200),
    station("older", 1600),
  ]
  options = "--avoid old --avoid older --rows-per-helper {each(1, 1000)}"
  expect deck_teams(workstations, 200, options) == ["ash 1-100, birch 101-200"]
  expect deck_teams(workstations, 201, options) == ["ash 1-100, birch 101-200, older 201-201"]
  expect deck_teams(workstations, 600, options) == ["older 1-400, ash 401-500, birch 501-600"]
  expect deck_teams(workstations, 601, options)
    == ["older 1-400, ash 401-500, birch 501-600, old 601-601"]
}

test "an avoided workstation gets one row if the others are one row short" with scenarios {
  draft = Draft {
    workstations: [station("fast", 1000, 100), station("slow", 4000, 1)],
    pieces: [piece("deck", 251, 100_000, row_memory: 4)],
  }

  report = """
    Solved deck at tick 999, on fast.
    Messages: 285 sent, 0 lost.

    Workstation   Peak memory  Solved  Helped  Refused  Spilled  Crashes
    fast         1000 of 1000       1       0        0        0        0
    slow            4 of 4000       0       1        0        0        0

    Critical path  Owner  Solved at  Computing  Messages
    deck           fast         999        997         2
    Total                                  997         2

    The root was held up most by slow or lost messages, above all at deck.
    """
  expect_report(draft, "--avoid slow --max-delay 1", report)
}

test "each avoided workstation is filled before the next gets any rows" with scenarios {
  draft = Draft {
    workstations: [station("fast", 1000, 100), station("older", 2000, 1), station("old", 4000, 50)],
    pieces: [piece("deck", 1300, 130_000, row_memory: 4)],
  }

  report = """
    Solved deck at tick 5004, on fast.
    Messages: 4416 sent, 0 lost.

    Workstation   Peak memory  Solved  Helped  Refused  Spilled  Crashes
    fast         1000 of 1000       1       0        0        0        0
    older         200 of 2000       0       1        0        0        0
    old          4000 of 4000       0       1        0        0        0

    Critical path  Owner  Solved at  Computing  Messages
    deck           fast        5004       5000         4
    Total                                 5000         4

    The root was held up most by slow or lost messages, above all at deck.
    """
  expect_report(draft, "--avoid older --avoid old --max-delay 1", report)
}

test "an avoided workstation doesn't get the rows of one that's busy for now" with scenarios {
  report = """
    Solved top at tick 1046, on slow.
    Messages: 419 sent, 0 lost.

    Workstation   Peak memory  Solved  Helped  Refused  Spilled  Crashes
    fast         1000 of 1000       1       1        0        0        0
    slow           12 of 4000       3       0        0        0        0

    Critical path  Owner  Solved at  Computing  No room  Messages
    pin            slow          20         20        0         0
    deck           slow        1045        991       30         4
    top            slow        1046          1        0         0
    Total                                 1012       30         4

    The root was held up most by waiting for room, above all at deck.
    """
  expect_report(deck_behind_tie(), "--avoid slow --max-delay 1", report)
}

test "a summary that takes the room of a helper who has to be filled is spilled" with scenarios {
  draft = Draft {
    workstations: [station("fast", 1000, 100), station("slow", 4000, 1)],
    pieces: [piece("deck", 251, 2000, ["pin"], row_memory: 4), piece("pin", 1, 1, summary: 8)],
  }

  with_tool(() => {
    output = run_command("- --trace --avoid slow", input: json.encode(draft)).stdout
    expect output.contains("fast spills pin to disk\n")
    expect output.contains(": fast 1-250, slow 251-251\n") and output.contains("Solved deck")
  })
}

test "the root is solved even if everyone is avoided" with scenarios {
  workstations: List<Workstation> = [station("ash", 800), station("birch", 800)]
  expect deck_teams(workstations, 200, "--avoid birch --avoid ash") == ["ash 1-200"]
  expect deck_teams(workstations, 300, "--avoid birch --avoid ash") == ["ash 1-200, birch 201-300"]
}

test "a crashed helper's place doesn't go to an avoided workstation while the others will do"
    with scenarios {
  draft = Draft {
    workstations: [
      station("ash", 1000, 10),
      station("birch", 1000, 10),
      station("cedar", 900, 10),
      station("slow", 4000, 1),
    ],
    pieces: [piece("deck", 200, 2000, row_memory: 4, summary: 10)],
  }

  report = """
         0  ash takes on deck
         0  ash is ready for deck
         0  ash recruits for deck@0: ash 1-100, birch 101-200
         0  ash reserves 400 for deck@0
         1  birch reserves 400 for deck@0
         2  ash starts deck@0
        20  birch crashes
       102  ash finishes its rows of deck@0, begun at 2
       180  ash presumes that birch is down
       180  ash takes on deck
       180  ash is ready for deck
       180  ash releases everyone from deck@0: birch is silent or has lost its rows
       180  cedar presumes that birch is down
       180  slow presumes that birch is down
       195  ash recruits for deck@195: ash 1-105, cedar 106-200
       195  ash reserves 420 for deck@195
       196  cedar reserves 380 for deck@195
       197  ash starts deck@195
       293  cedar finishes its rows of deck@195, begun at 198
       302  ash finishes its rows of deck@195, begun at 197
       302  ash solves deck
    Solved deck at tick 302, on ash.
    Messages: 332 sent, 0 lost.

    Workstation  Peak memory  Solved  Helped  Refused  Spilled  Crashes
    ash          420 of 1000       1       0        0        0        0
    birch        400 of 1000       0       0        0        0        1
    cedar         380 of 900       0       1        0        0        0
    slow           0 of 4000       0       0        0        0        0

    Critical path  Owner  Solved at  Computing  Messages  Outages
    deck           ash          302        105         2      195
    Total                                  105         2      195

    The root was held up most by workstations that were down or silent, above all at deck.
    """
  expect_report(draft, "--avoid slow --crash birch@20 --trace --max-delay 1", report)
}

test "an avoided workstation stands in for memory that has crashed" with scenarios {
  workstations: List<Workstation> = [
    station("ash", 400),
    station("birch", 400),
    station("old", 1200),
  ]
  expect deck_teams(workstations, 200, "--avoid old --crash birch@20").last()
    == "ash 1-100, old 101-200"
}

test "an avoided workstation takes over the pieces of one that's presumed down" with scenarios {
  draft = Draft {
    workstations: [station("ash", 800), station("old", 4000), station("birch", 800)],
    pieces: [piece("deck", 200, 2000, row_memory: 4)],
  }

  with_tool(() => {
    output = run_command("- --trace --avoid old --crash ash@0", input: json.encode(draft)).stdout
    expect output.contains("old recruits for deck@180: birch 1-200\n")
    expect output.contains("old solves deck\n")
  })
}

test "an avoided workstation's spare room doesn't hide an outage" with scenarios {
  report = """
    Solved top at tick 1116, on slow.
    Messages: 442 sent, 0 lost.

    Workstation   Peak memory  Solved  Helped  Refused  Spilled  Crashes
    fast         1000 of 1000       1       1        1        0        1
    slow           12 of 4000       3       0        0        0        0

    Critical path  Owner  Solved at  Computing  No room  Refused  Messages  Outages
    pin            slow          20         20        0        0         0        0
    deck           slow        1115        991       42        8         4       50
    top            slow        1116          1        0        0         0        0
    Total                                 1012       42        8         4       50

    The root was held up most by workstations that were down or silent, above all at deck.
    """
  expect_report(deck_behind_tie(), "--avoid slow --max-delay 1 --crash fast@25+50", report)
}

// Slow has the memory for all of `deck`, but may take only one row, so `deck` needs fast.
test "an avoided workstation's limit applies to a piece's wait for its turn" with scenarios {
  draft = Draft {
    workstations: [station("slow", 4000), station("fast", 1000, 100)],
    pieces: [
      piece("top", 1, 1, ["tie", "pin", "deck"]),
      piece("tie", 1, 1000),
      piece("pin", 1, 1000),
      piece("deck", 101, 1010, row_memory: 10),
    ],
  }

  report = """
    Solved top at tick 1015, on slow.
    Messages: 212 sent, 0 lost.

    Workstation   Peak memory  Solved  Helped  Refused  Spilled  Crashes
    slow           12 of 4000       3       0        0        0        0
    fast         1000 of 1000       1       1        0        0        1

    Critical path  Owner  Solved at  Computing  Queued  Messages  Outages
    deck           slow        1014         10     950         4       50
    top            slow        1015          1       0         0        0
    Total                                   11     950         4       50

    The root was held up most by waiting behind other work, above all at deck.
    """
  expect_report(draft, "--avoid slow --max-delay 1 --crash fast@100+50", report)
}
