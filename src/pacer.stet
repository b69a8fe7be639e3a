// Decides, from one look at the chosen process to the next, whether its partners should be paused.
//
// To imitate a process that needs 30% less time, its partners stand still for 30% of the time that
// it runs. That has to happen while it runs: a pause while it's idle only freezes the whole
// workload, and subtracting that pause predicts nothing.
import ./pauses { Micros }
import ./stopwatch { Activity, Look, Stopwatch }

// The percentage of its running time that a process is imagined to save.
pub type Speedup = Int where 0 <= it <= 99

// Partners take a moment to wake, which no pause measures, so very short pauses aren't worth it.
const shortest_pause: Micros = 1000

// A crowd takes longer, so it's left running until this much is owed for each of its threads.
// What's owed is then mostly paid as a burst starts, where a late end to the pause does no harm.
const wait_per_thread = 30

spec fn longest_look(looks: [Look]) -> Int {
  last = looks.last() else return 0
  max(longest_look(looks[..looks.size - 1]), last.elapsed)
}

pub type Pacer {
  pub readonly speedup: Speedup,
  pub readonly is_pausing: Bool = false,
  pub readonly paused: Size = 0,
  paused_while_idle: Size = 0,  // The part of `paused` that ended with the chosen process idle.
  // Stays on while the process is idle, so that an unfinished pause goes on at the start of its
  // next burst. Otherwise pauses drift to the ends of bursts, where they're most often wasted.
  is_repaying: Bool = false,
  pub readonly watch: Stopwatch,
}
  // A pause starts or goes on only if the share isn't used up.
  claim if @is_pausing { 100 * @paused < @speedup * @watch.running_time() }

  // So however the process behaves, the pauses never exceed their share by more than one look.
  claim 100 * (@paused - longest_look(@watch.looks)) <= @speedup * @watch.running_time()

pub fn Pacer.new(speedup: Speedup, cpu: Micros) -> Pacer {
  claim result.speedup == speedup and result.watch.first_cpu == cpu
  claim result.watch.looks.is_empty() and result.paused == 0 and not result.is_pausing

  Pacer { speedup, watch: Stopwatch.new(cpu) }
}

// Takes in a look at the chosen process, `elapsed` after the last one, and sets `is_pausing`.
// `crowd` is the number of threads in the partners, and `signaling` is the part of `elapsed` that
// it took to start a pause.
pub fn Pacer.observe(
  edit self,
  elapsed: Micros,
  activity: Activity,
  crowd: Size = 0,
  signaling: Micros = 0,
) {
  require signaling <= elapsed
  claim @speedup == old @speedup and @watch.first_cpu == old @watch.first_cpu
  claim @watch.looks == old @watch.looks + [Look { elapsed, activity }]
  claim @paused == old @paused + (if old @is_pausing { elapsed - signaling } else { 0 })

  // A pause starts or goes on only while the process runs.
  claim if @is_pausing { activity.is_running and @speedup > 0 }

  // While it runs, the pauses don't fall more than a millisecond behind, or 30 us for each thread.
  claim if activity.is_running and not @is_pausing {
    100 * (@paused + max(1000, 30 * crowd)) > @speedup * @watch.running_time()
  }

  was_pausing = replace(edit @is_pausing, false)
  if was_pausing {
    @paused += elapsed - signaling
    if not activity.is_running { @paused_while_idle += elapsed - signaling }
  }

  @watch.observe(elapsed, activity)
  owed = @watch.running_time() * @speedup / 100 - @paused
  overdue = if activity.is_running {
    max(shortest_pause, wait_per_thread * crowd)
  } else {
    shortest_pause
  }

  @is_repaying = if @is_repaying { owed > 0 } else { owed >= overdue }
  @is_pausing = activity.is_running and @is_repaying
}

// Returns true if over a fifth of the pausing came too late, because the process runs in bursts
// that last only a few looks. The gain is then understated.
pub fn Pacer.has_missed_bursts(self) -> Bool { 5 * @paused_while_idle > @paused }
