// Adds up a process's running time from looks at it.
import ./pauses { Micros }

// /proc rounds each process's user time and system time down to 10 ms each.
const cpu_rounding: Micros = 20_000

// Linux has no more pids than this.
type ProcessCount = Int where 0 <= it <= 1 << 22

// One look at the chosen process.
pub data Activity {
  cpu: Micros,       // The CPU time that it has used since it started.
  is_running: Bool,  // Whether any of its threads is on a CPU or waiting for one.
  // How many processes `cpu` was added up from.
  processes: ProcessCount = 1,
  // One of them may end without being waited for, and its part of `cpu` is then lost.
  loses_cpu: Bool = false,
}

// Takes looks at several processes for one look at them all, as if they were one's threads.
pub fn together(seen: [Activity]) -> Activity {
  claim result.is_running == any activity in seen { activity.is_running }
  claim if seen is [only] {
    result == Activity { ..only, loses_cpu: only.is_running and only.loses_cpu }
  }

  Activity {
    cpu: seen.sum(activity => activity.cpu),
    is_running: seen.any(activity => activity.is_running),
    processes: seen.sum(activity => activity.processes),
    loses_cpu: seen.any(activity => activity.is_running and activity.loses_cpu),
  }
}

// What a look saw, and the time since the one before it.
pub data Look { elapsed: Micros, activity: Activity }

spec fn time_seen_running(looks: [Look]) -> Int {
  looks.sum(look => if look.activity.is_running { look.elapsed } else { 0 })
}

spec fn time_losing_cpu(looks: [Look]) -> Int {
  looks.sum(look => if look.activity.is_running and look.activity.loses_cpu {
    look.elapsed
  } else {
    0
  })
}

// Allows 20 ms for the rounding of each process's time.
spec fn highest_cpu(first_cpu: Int, looks: [Look]) -> Int {
  last = looks.last() else return first_cpu
  max(
    highest_cpu(first_cpu, looks[..looks.size - 1]),
    last.activity.cpu + 20_000 * last.activity.processes,
  )
}

// The running time that the looks show: the time that the process was seen to run, or the most CPU
// time that it can have gained if that's smaller.
pub spec fn running_time_in(first_cpu: Int, looks: [Look]) -> Int {
  min(time_seen_running(looks), highest_cpu(first_cpu, looks) - first_cpu + time_losing_cpu(looks))
}

pub type Stopwatch {
  pub readonly seen_running: Size = 0,
  losing_cpu: Size = 0,  // The part of `seen_running` that /proc may keep no record of.
  pub readonly first_cpu: Micros,
  latest_cpu: Size,  // Rounded up.
  pub readonly looks: ProofOnly<List<Look>> = proof_only([]),
}
  claim @seen_running == time_seen_running(@looks)
  claim @losing_cpu == time_losing_cpu(@looks)
  claim @latest_cpu == highest_cpu(@first_cpu, @looks)
  claim @latest_cpu >= @first_cpu

pub fn Stopwatch.new(cpu: Micros) -> Stopwatch {
  claim result.first_cpu == cpu and result.looks.is_empty() and result.seen_running == 0

  Stopwatch { first_cpu: cpu, latest_cpu: cpu }
}

// Takes in a look, `elapsed` after the last one.
pub fn Stopwatch.observe(edit self, elapsed: Micros, activity: Activity) {
  claim @first_cpu == old @first_cpu and @looks == old @looks + [Look { elapsed, activity }]
  claim @seen_running == old @seen_running + if activity.is_running { elapsed } else { 0 }
  claim @running_time() >= (old self).running_time()

  @looks = proof_only(@looks + [Look { elapsed, activity }])
  if activity.is_running {
    @seen_running += elapsed
    if activity.loses_cpu { @losing_cpu += elapsed }
  }

  // The total dips for a moment when a helper exits, until its time passes to its parent.
  @latest_cpu = max(@latest_cpu, activity.cpu + cpu_rounding * activity.processes)
}

// Each measure alone can be too high. CPU time counts threads that run side by side twice, and
// being seen to run includes waiting for a CPU.
pub fn Stopwatch.running_time(self) -> Size {
  claim result == running_time_in(@first_cpu, @looks) and result <= @seen_running

  min(@seen_running, @latest_cpu - @first_cpu + @losing_cpu)
}
