// These tests run the real main on a simulated machine. This file has the command line, and the
// helpers for the main_*.tests files, each of which has one subject.
import json
import server/scenarios { CommandResult, run_command }
import ./job { Draft }
import ./samples { frame_json, truss_json }
import ./setup { Tuning }
import ./simulation { Crash, Faults }

pub const frame_report: Str = embed "../examples/frame.report"

pub fn with_tool(scene: fn()) {
  scenarios.run(
    main,
    autostart: false,
    files: [("frame.json", frame_json), ("truss.json", truss_json)],
    scene,
  )
}

pub fn expect_report(draft: Draft, options: Str, report: Str, exit_code: u8 = 0) {
  with_tool(() => {
    expect run_command("- {options}".trim(), input: json.encode(draft))
      == CommandResult { exit_code, stdout: "{report}\n" }
  })
}

pub fn expect_frame_report(options: Str, report: Str) {
  expect_report(json.decode_strict<Draft>(frame_json), options, report)
}

test "a job is read from a file or from standard input" with scenarios {
  with_tool(() => {
    expect run_command("frame.json").stdout.starts_with("Solved frame at tick ")
    expect run_command("-", input: frame_json) == run_command("frame.json")
  })
}

test "the report on the frame" with scenarios {
  with_tool(() => {
    expect run_command("frame.json") == CommandResult { stdout: frame_report }
  })
}

test "every option reaches the run" with scenarios {
  tuning = Tuning { report_every: 7, max_delay: 3, missed_reports: 9, rows_per_helper: 25 }
  crashes: List<Crash> = [
    Crash { station: samples.elm, at: 60, downtime: none },
    Crash { station: samples.ash, at: 150, downtime: 30 },
  ]

  setup = Setup(samples.frame(), tuning)
  var simulation = Simulation(setup, Faults { seed: 4, loss: 15, crashes })
  var report = Report(setup.job)
  ending = simulation.run(event => report.record(event))
  expected = report.conclude(simulation, ending).text
  with_tool(() => {
    timing = "--report-every 7 --max-delay 3 --missed-reports 9 --rows-per-helper 25"
    faults = "--seed 4 --loss 15 --crash elm@60 --crash ash@150+30"
    expect run_command("frame.json {timing} {faults}") == CommandResult { stdout: expected }
  })
}
