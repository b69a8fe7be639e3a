// The command line.
import cli
import io
import unix { FileInfo }
import ./analysis { Candidate }
import ./jobs { JobFile }
import ./pacer { Speedup }
import ./plans { Plan }
import ./targets { Target }
import ./trial { Timing }
import ./workload { Member }

type Percent = Int where 1 <= it <= 99, "has to be from 1 to 99"
type Rounds = Int where it >= 2, "has to be at least 2, to show how much runs vary"
type Length = Duration where it > 0s, "has to be more than 0s"
type WarmUp = Duration where it >= 0s, "can't be negative"

// Predicts how many more jobs a workload would complete if one of its processes were faster.
pub data Options {
  run: List<(Text, Text)>,  // one of the workload's processes, as a shell command
  job_log: cli.File?,       // a file that gets a line for each completed job
  job_counter: cli.File?,   // or a file that holds the number of completed jobs
  only: List<Text>,         // try speeding up just this process
  helpers: List<Text>,      // this process starts short-lived ones (which can hide a restart)
  speedup: List<Percent>,   // imagine this much less running time (25, 50 and 75 by default)
  plan: List<Text>,         // imagine several processes faster at once, as in api=50,db=20
  target: Target?,          // name the least work that reaches this many jobs per second
  rounds: Rounds = 3,       // how often to repeat each trial
  trial: Length = 2s,       // how long each trial counts jobs
  warm_up: WarmUp = 1s,     // how long after the first job the counting starts
  patience: Length = 30s,   // how long to wait for a job
  svg: cli.File?,           // also save the chart as a picture
}

pub Options is cli.Cli {
  run as "-r --run NAME=COMMAND"
  only as "--only NAME"
  helpers as "--helpers NAME"
  speedup as "-s --speedup PERCENT"
  plan as "--plan PLAN"
  target as "--target RATE"
}

pub fn read() -> Options {
  options = cli.read<Options>("whatif")
  if options.mistake() is some(message) { fail cli.invalid("whatif", message) }
  if options.picture_mistake() is some(message) { fail cli.invalid("whatif", message) }
  options
}

fn Options.names(self) -> List<Text> { @run.map(((name, _)) => name) }

fn Options.mistake(self) -> LogLine? {
  names = @names()
  if names.size < 2 { return "give --run for each of at least two processes" }
  if (@job_log is none) == (@job_counter is none) {
    return "give either --job-log or --job-counter"
  }

  for (name, command) in @run {
    if name.is_blank() or command.is_blank() { return "--run needs a name and a command" }
    if names.count(other => other == name) > 1 { return "two processes are named {name}" }
  }

  for name in @only + @helpers {
    if not names.has(name) { return "no process is named {name}" }
  }

  for text in @plan {
    _ = plans.parse(text, names) catch mistake { return mistake.message() }
  }

  none
}

pub fn Options.picture(self) -> Path? { @svg?.path() }

// A path that can't be examined is reported when it's used.
fn Options.picture_mistake(self) -> LogLine? {
  (some(picture), some(jobs)) = (@picture(), @job_log else @job_counter) else return none
  stat = io.stat(picture) catch _ { none }
  if stat?.kind == :folder or "{picture}".ends_with("/") { return "--svg names a folder" }

  // Unlike a look at the folder itself, this needs no access beyond the picture.
  if FileInfo.open_parent(picture, :read) is :failed(:missing | :not_folder) {
    return "--svg needs a folder that exists"
  }

  if io.is_same_file(picture, jobs.path()) catch _ { false } {
    return "--svg names the file that counts the jobs"
  }

  none
}

pub fn Options.members(self) -> List<Member> {
  @run.map(((name, command)) => Member { name, command, has_helpers: @helpers.has(name) })
}

// Returns the plans in the order given, each once.
pub fn Options.plans(self) -> List<Plan> {
  var distinct = List<Plan>()
  for text in @plan {
    plan = plans.parse(text, @names()) catch _ { panic("`read` has checked the plans") }
    distinct.push_unique(plan)
  }

  distinct
}

// Returns the members to try speeding up alone. Each part of a plan is tried alone too.
pub fn Options.candidates(self) -> List<Candidate> {
  parts = @plans().flat_map(plan => plan.parts)
  var candidates = List<Candidate>()
  for member, (process, _) in @run {
    var speedups = @speedups_asked_of(process)
    for part in parts {
      if part.member == member { speedups.push(part.speedup) }
    }

    speedups.sort()
    speedups.dedup()
    if not speedups.is_empty() { candidates.push(Candidate { member, process, speedups }) }
  }

  candidates
}

fn Options.speedups_asked_of(self, process: Str) -> List<Speedup> {
  if not @only.is_empty() and not @only.has(process) { return [] }
  if not @speedup.is_empty() { return @speedup.map(percent => Speedup(percent)) }
  if @only.is_empty() and not @plan.is_empty() { [] } else { [25, 50, 75] }
}

pub fn Options.timing(self) -> Timing {
  Timing { patience: @patience, warm_up: @warm_up, length: @trial }
}

pub fn Options.open_job_file(self) -> JobFile {
  if @job_log is some(log) { return JobFile.open(log.path(), :log) }
  counter = @job_counter else panic("`read` has checked that there's a job file")
  JobFile.open(counter.path(), :counter)
}
