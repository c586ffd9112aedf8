// The worktree command. Only this module reads or prints anything.
import cli
import io
import system
import ./event { Detail }
import ./job { Job }
import ./narration { Narrator }
import ./options { Options }
import ./report { Conclusion, Report }
import ./setup { Setup }
import ./simulation { Simulation }
import ./usage { Usage }

fn read_job(file: cli.FileOrDash) -> Job { Job.parse(io.reader_or_stdin(file.path()).read_all()) }

fn refuse(message: Str) -> u8 { io.report(2, "worktree: {system.unquoted_line(message)}") }

fn main() -> u8 {
  options = cli.read<Options>("worktree") catch e { return cli.report(e) }
  job = read_job(options.job) catch e { return refuse("{e}") }
  faults = options.faults(job) catch e { return refuse("--crash: {e.name} isn't a workstation") }
  avoided = options.avoided(job) catch e { return refuse("--avoid: {e.name} isn't a workstation") }
  setup = Setup(job, options.tuning(), avoided)

  detail: Detail = if options.usage { :detailed } else { :basic }
  var simulation = Simulation(setup, faults, detail: detail)
  var narrator = Narrator(setup), report = Report(setup.job), usage = Usage(setup.job)
  ending = simulation.run(event => {
    if options.trace { narrator.tell(event, line => Console.print(line)) }
    report.record(event)
    if options.usage { usage.record(event) }
  })

  Conclusion { text, path } = report.conclude(simulation, ending)
  Console.print(text.trim_end())
  if options.usage {
    Console.print("\n{usage.render(simulation.now, path).trim_end()}")
  }

  if ending is :solved(_) { 0 } else { 1 }
}
