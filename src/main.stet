// The worktree command. Only this module reads or prints anything.
import cli
import io
import system
import ./job { Job }

// Simulates workstations that solve a tree of calculations.
data Options { job: cli.FileOrDash }

Options is cli.Cli { job as "JOB" }

fn read_job(file: cli.FileOrDash) -> Job { Job.parse(io.reader_or_stdin(file.path()).read_all()) }

fn refuse(message: Str) -> u8 { io.report(2, "worktree: {system.unquoted_line(message)}") }

fn main() -> u8 {
  options = cli.read<Options>("worktree") catch e { return cli.report(e) }
  job = read_job(options.job) catch e { return refuse("{e}") }
  Console.print("The root is {job.pieces[job.root()].name}.")
  0
}
