// Decides, from one look at the chosen process to the next, whether its partners should be paused.
//
// To imitate a process that needs 30% less time, its partners stand still for 30% of the time that
// it runs. That has to happen while it runs: a pause while it's idle only freezes the whole
// workload, and subtracting that pause predicts nothing.
import ./pauses { Micros }

// The percentage of its running time that a process is imagined to save.
pub type Speedup = Int where 0 <= it <= 99

// /proc rounds each process's user time and system time down to 10 ms each.
const cpu_rounding: Micros = 20_000

// Partners take a moment to wake, which no pause measures, so very short pauses aren't worth it.
const shortest_pause: Micros = 1000

// A crowd takes longer, so it's left running until this much is owed for each of its threads.
// What's owed is then mostly paid as a burst starts, where a late end to the pause does no harm.
const wait_per_thread = 30

// Linux has no more pids than this.
type ProcessCount = Int where 0 <= it <= 1 << 22

// One look at the chosen process.
pub data Activity {
  cpu: Micros,       // The CPU time that it has used since it started.
  is_running: Bool,  // Whether any of its threads is on a CPU or waiting for one.
  // How many processes `cpu` was added up from.
  processes: ProcessCount = 1,
  // One of them may end without being waited for, and its part of `cpu` is then lost.
  loses_cpu: Bool = false,
}

// What a look saw, and the time since the one before it.
pub data Look { elapsed: Micros, activity: Activity }

spec fn time_seen_running(looks: [Look]) -> Int {
  looks.sum(look => if look.activity.is_running { look.elapsed } else { 0 })
}

spec fn time_losing_cpu(looks: [Look]) -> Int {
  looks.sum(look => if look.activity.is_running and look.activity.loses_cpu {
    look.elapsed
  } else {
    0
  })
}

// Allows 20 ms for the rounding of each process's time.
spec fn highest_cpu(first_cpu: Int, looks: [Look]) -> Int {
  last = looks.last() else return first_cpu
  max(
    highest_cpu(first_cpu, looks[..looks.size - 1]),
    last.activity.cpu + 20_000 * last.activity.processes,
  )
}

// The running time that the looks show: the time that the process was seen to run, or the most CPU
// time that it can have gained if that's smaller.
pub spec fn running_time_in(first_cpu: Int, looks: [Look]) -> Int {
  min(time_seen_running(looks), highest_cpu(first_cpu, looks) - first_cpu + time_losing_cpu(looks))
}

spec fn longest_look(looks: [Look]) -> Int {
  last = looks.last() else return 0
  max(longest_look(looks[..looks.size - 1]), last.elapsed)
}

pub type Pacer {
  pub readonly speedup: Speedup,
  pub readonly is_pausing: Bool = false,
  pub readonly paused: Size = 0,
  paused_while_idle: Size = 0,  // The part of `paused` that ended with the chosen process idle.
  // Stays on while the process is idle, so that an unfinished pause goes on at the start of its
  // next burst. Otherwise pauses drift to the ends of bursts, where they're most often wasted.
  is_repaying: Bool = false,
  seen_running: Size = 0,
  losing_cpu: Size = 0,  // The part of `seen_running` that /proc may keep no record of.
  pub readonly first_cpu: Micros,
  latest_cpu: Size,  // Rounded up.
  pub readonly looks: ProofOnly<List<Look>> = proof_only([]),
}
  claim @seen_running == time_seen_running(@looks)
  claim @losing_cpu == time_losing_cpu(@looks)
  claim @latest_cpu == highest_cpu(@first_cpu, @looks)

  // A pause starts or goes on only if the share isn't used up.
  claim if @is_pausing {
    100 * @paused < @speedup * running_time_in(@first_cpu, @looks)
  }

  // So however the process behaves, the pauses never exceed their share by more than one look.
  claim 100 * (@paused - longest_look(@looks)) <= @speedup * running_time_in(@first_cpu, @looks)

pub fn Pacer.new(speedup: Speedup, cpu: Micros) -> Pacer {
  claim result.speedup == speedup and result.first_cpu == cpu
  claim result.looks.is_empty() and result.paused == 0 and not result.is_pausing

  Pacer { speedup, first_cpu: cpu, latest_cpu: cpu }
}

// Takes in a look at the chosen process, `elapsed` after the last one, and sets `is_pausing`.
// `crowd` is the number of threads in the partners, and `signaling` is the part of `elapsed` that
// it took to start a pause.
pub fn Pacer.observe(
  edit self,
  elapsed: Micros,
  activity: Activity,
  crowd: Size = 0,
  signaling: Micros = 0,
) {
  require signaling <= elapsed
  claim @speedup == old @speedup and @first_cpu == old @first_cpu
  claim @looks == old @looks + [Look { elapsed, activity }]
  claim @paused == old @paused + (if old @is_pausing { elapsed - signaling } else { 0 })

  // A pause starts or goes on only while the process runs.
  claim if @is_pausing { activity.is_running and @speedup > 0 }

  // While it runs, the pauses don't fall more than a millisecond behind, or 30 us for each thread.
  claim if activity.is_running and not @is_pausing {
    100 * (@paused + max(1000, 30 * crowd)) > @speedup * running_time_in(@first_cpu, @looks)
  }

  @looks = proof_only(@looks + [Look { elapsed, activity }])

  was_pausing = replace(edit @is_pausing, false)
  if was_pausing {
    @paused += elapsed - signaling
    if not activity.is_running { @paused_while_idle += elapsed - signaling }
  }

  if activity.is_running {
    @seen_running += elapsed
    if activity.loses_cpu { @losing_cpu += elapsed }
  }

  // The total dips for a moment when a helper exits, until its time passes to its parent.
  @latest_cpu = max(@latest_cpu, activity.cpu + cpu_rounding * activity.processes)

  owed = @running_time() * @speedup / 100 - @paused
  overdue = if activity.is_running {
    max(shortest_pause, wait_per_thread * crowd)
  } else {
    shortest_pause
  }

  @is_repaying = if @is_repaying { owed > 0 } else { owed >= overdue }
  @is_pausing = activity.is_running and @is_repaying
}

// Each measure alone can be too high. CPU time counts threads that run side by side twice, and
// being seen to run includes waiting for a CPU.
pub fn Pacer.running_time(self) -> Int {
  min(@seen_running, @latest_cpu - @first_cpu + @losing_cpu)
}

// Returns true if over a fifth of the pausing came too late, because the process runs in bursts
// that last only a few looks. The gain is then understated.
pub fn Pacer.has_missed_bursts(self) -> Bool { 5 * @paused_while_idle > @paused }
