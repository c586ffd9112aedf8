// The command line.
import cli
import ./job { Amount, Job, Name, StationId }
import ./network { Percent }
import ./setup { MissedReports, Tuning }
import ./simulation { Crash, Faults }

const defaults = Tuning {}

// Simulates workstations that solve a tree of calculations. JOB is a JSON file, or - for standard
// input.
pub data Options {
  job: cli.FileOrDash,
  trace: Bool,  // print each event as it happens
  usage: Bool,  // show where each workstation's time and memory went
  seed: Int = 1,  // the same seed gives the same run
  loss: Percent = 0,  // how many messages in 100 are lost
  crash: List<CrashOption>,  // ash@50 crashes ash at tick 50, and ash@50+20 restarts it 20 later
  max_delay: Amount = defaults.max_delay,  // the longest that a message takes
  report_every: Amount = defaults.report_every,  // the time between memory reports
  // how many mean that a workstation is down
  missed_reports: MissedReports = defaults.missed_reports,
  rows_per_helper: Amount = defaults.rows_per_helper,  // a joint seeks a helper for every N rows
  avoid: List<Text>,  // leave this workstation out of any team that can do without it
}

pub Options is cli.Cli {
  job as "JOB"
  loss as "--loss PERCENT"
  crash as "--crash CRASH"
  max_delay as "--max-delay TICKS"
  report_every as "--report-every TICKS"
  avoid as "--avoid NAME"
}

pub data CrashOption { station: Name, at: Size, downtime: Amount? }

CrashOption is Shown {
  fn text(self) -> Text {
    if @downtime is some(ticks) { "{@station}@{@at}+{ticks}" } else { "{@station}@{@at}" }
  }
}

pub CrashOption is FromText {
  misfit = "must be NAME@TICK or NAME@TICK+DOWNTIME"

  fn read(text: Str) -> CrashOption? {
    (name, times) = text.cut('@')
    (start, length) = (try times).cut('+')
    downtime: Amount? = if length is some(ticks) { try Amount.of(try ticks.to_u64()) } else { none }
    CrashOption { station: try Name.of(name), at: try Size.of(try start.to_u64()), downtime }
  }
}

pub data UnknownStation { name: Text }

pub fn Options.tuning(self) -> Tuning {
  Options { report_every, max_delay, missed_reports, rows_per_helper, .. } = self
  Tuning { report_every, max_delay, missed_reports, rows_per_helper }
}

pub fn Options.avoided(self, job: Job) -> Set<StationId> {
  Set.of(@avoid.map(name => job.find_station(name) else fail UnknownStation { name }))
}

pub fn Options.faults(self, job: Job) -> Faults {
  crashes = @crash.map(crash => {
    station = job.find_station(crash.station) else fail UnknownStation { name: crash.station }
    Crash { station, at: crash.at, downtime: crash.downtime }
  })

  Faults { seed: @seed, loss: @loss, crashes }
}
