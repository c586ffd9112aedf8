// What the command prints with --trace.
import server/scenarios { run_command }
import ./main { frame_report, with_tool }

test "a trace comes before the report, and doesn't change the run" with scenarios {
  with_tool(() => {
    output = run_command("frame.json --trace").stdout
    expect output.ends_with("   485  birch solves frame\n{frame_report}")
    expect output.lines().count(line => line.ends_with(": birch refused")) == 1

    troubled = run_command("frame.json --trace --loss 20 --crash ash@150+300").stdout
    for words in ["150  ash crashes", "450  ash restarts", "elm presumes that ash is down"] {
      expect troubled.contains(words)
    }

    expect troubled.contains(" sent, {troubled.count(" loses a message ")} lost.")
  })
}
