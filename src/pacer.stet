// Decides, from one look at the chosen processes to the next, whether others should be paused.
//
// To imitate a process that needs 30% less time, its partners stand still for 30% of the time that
// it runs. That has to happen while it runs: a pause while it's idle only freezes the whole
// workload, and subtracting that pause predicts nothing.
//
// While several chosen processes run, the largest speedup sets the pace. If that's 75%, the clock
// goes at a quarter of its speed, so any process that runs freely seems four times as fast. One
// that should save only 25% needs 75 ms on that clock for 100 ms of work, which is 300 ms of real
// time. So it stands still for (75 - 25) / (100 - 25) of the time. A partner's own speedup is 0%.
import ./pauses { Micros }
import ./stopwatch { Activity, Look, Stopwatch }

// The percentage of its running time that a process is imagined to save.
pub type Speedup = Int where 0 <= it <= 99

// Partners take a moment to wake, which no pause measures, so very short pauses aren't worth it.
const shortest_pause: Micros = 1000

// A crowd takes longer, so it's left running until this much is owed for each of its threads.
// What's owed is then mostly paid as a burst starts, where a late end to the pause does no harm.
const wait_per_thread = 30

// A look at each of the chosen processes, and the time since the one before.
pub data Sweep { elapsed: Micros, seen: List<Activity> }

// The first few of the chosen processes, timed as if they were one, and the percentage that they
// all save beyond the rest. With speedups of 75% and 25%, that's 50% for the first and 25% for
// both.
pub data Layer { step: Speedup, watch: Stopwatch }

fn is_largest_first(speedups: [Speedup]) -> Bool {
  every at in 0..speedups.size {
    every earlier in 0..at { speedups[earlier] >= speedups[at] }
  }
}

spec fn longest_sweep(sweeps: [Sweep]) -> Int {
  last = sweeps.last() else return 0
  max(longest_sweep(sweeps[..sweeps.size - 1]), last.elapsed)
}

// A hundred times the running time that's imagined to be saved.
spec fn saved_in(layers: [Layer]) -> Int {
  layers.sum(
    layer => layer.step * stopwatch.running_time_in(layer.watch.first_cpu, layer.watch.looks)
  )
}

// The same, if all the time that the processes were seen to run were running time.
spec fn most_saved_in(layers: [Layer]) -> Int {
  layers.sum(layer => layer.step * layer.watch.seen_running)
}

// The largest speedup among the processes that are running, or 0.
spec fn largest_running(speedups: [Speedup], seen: [Activity]) -> Int {
  claim result >= 0
  claim every at, activity in seen {
    not activity.is_running or result >= (speedups.get(at) else 0)
  }

  claim result == 0
    or any at, activity in seen { activity.is_running and speedups.get(at) == result }

  last = seen.last() else return 0
  speedup = if last.is_running { speedups.get(seen.size - 1) else 0 } else { 0 }
  max(largest_running(speedups, seen[..seen.size - 1]), speedup)
}

// A hundred times the time that's saved if each moment counts once, at the largest speedup then.
spec fn saved_by_largest(speedups: [Speedup], own: Speedup, sweeps: [Sweep]) -> Int {
  sweeps.sum(sweep => sweep.elapsed * max(largest_running(speedups, sweep.seen) - own, 0))
}

pub type Pacer {
  pub readonly speedups: List<Speedup>,  // Those of the chosen processes, with the largest first.
  pub readonly own: Speedup,             // That of the processes that this pacer pauses.
  pub readonly layers: List<Layer>,
  pub readonly is_pausing: Bool = false,
  pub readonly paused: Size = 0,
  paused_while_idle: Size = 0,  // The part of `paused` that ended with the faster ones idle.
  // Stays on while they're idle, so that an unfinished pause goes on at the start of the
  // next burst. Otherwise pauses drift to the ends of bursts, where they're most often wasted.
  is_repaying: Bool = false,
  pub readonly sweeps: ProofOnly<List<Sweep>> = proof_only([]),
}
  claim is_largest_first(@speedups)
  claim most_saved_in(@layers) == saved_by_largest(@speedups, @own, @sweeps)
  claim @layers.size == @speedups.size and every at, layer in @layers {
    layer.step == max(@speedups[at], @own) - max(@speedups.get(at + 1) else 0, @own)
  }

  // A pause starts or goes on only if the share isn't used up.
  claim if @is_pausing { (100 - @own) * @paused < saved_in(@layers) }

  // So however the processes behave, the pauses never exceed their share by more than one look.
  claim (100 - @own) * (@paused - longest_sweep(@sweeps)) <= saved_in(@layers)

  // Savings never add up.
  claim (100 - @own) * (@paused - longest_sweep(@sweeps))
    <= saved_by_largest(@speedups, @own, @sweeps)

// `cpus` has the CPU time that each of the chosen processes has used so far.
pub fn Pacer.new(speedups: [Speedup], cpus: [Micros], own: Speedup = 0) -> Pacer {
  require cpus.size == speedups.size and is_largest_first(speedups)
  claim result.speedups == speedups and result.own == own
  claim result.sweeps.is_empty() and result.paused == 0 and not result.is_pausing
  claim every at, layer in result.layers {
    layer.watch.first_cpu == cpus[..=at].sum() and layer.watch.looks.is_empty()
  }

  layers = List.filled_by(speedups.size, at => {
    next = if at + 1 < speedups.size { speedups[at + 1] } else { 0 }
    Layer { step: max(speedups[at], own) - max(next, own), watch: Stopwatch.new(cpus[..=at].sum()) }
  })

  Pacer { speedups: copy speedups, own, layers }
}

// Takes in a look at each chosen process, `elapsed` after the last ones, and sets `is_pausing`.
// `crowd` is the number of threads that a pause stops, and `signaling` is the part of `elapsed`
// that it took to start one.
pub fn Pacer.observe(
  edit self,
  elapsed: Micros,
  seen: [Activity],
  crowd: Size = 0,
  signaling: Micros = 0,
) {
  require signaling <= elapsed and seen.size == @speedups.size
  claim @speedups == old @speedups and @own == old @own
  claim @sweeps == old @sweeps + [Sweep { elapsed, seen: copy seen }]
  claim @paused == old @paused + (if old @is_pausing { elapsed - signaling } else { 0 })
  claim every at, layer in @layers {
    before = (old @layers)[at].watch
    layer.watch.first_cpu == before.first_cpu
      and layer.watch.looks
        == before.looks + [Look { elapsed, activity: stopwatch.together(seen[..=at]) }]
  }

  // A pause starts or goes on only while a process with a larger speedup runs.
  claim if @is_pausing {
    any at, activity in seen { activity.is_running and @speedups[at] > @own }
  }

  // While one runs, the pauses don't fall more than a millisecond behind, or 30 us for each thread.
  claim every at, activity in seen {
    if activity.is_running and @speedups[at] > @own and not @is_pausing {
      (100 - @own) * (@paused + max(1000, 30 * crowd)) > saved_in(@layers)
    }
  }

  is_outrun = @is_outrun(seen)
  @sweeps = proof_only(@sweeps + [Sweep { elapsed, seen: copy seen }])

  was_pausing = replace(edit @is_pausing, false)
  if was_pausing {
    @paused += elapsed - signaling
    if not is_outrun { @paused_while_idle += elapsed - signaling }
  }

  spec earlier = @layers
  advance(edit @layers, elapsed, seen)
  proof one_share(earlier, @layers, @speedups, @own, elapsed, seen, seen.size)
  proof sum_le(
    @layers,
    layer => layer.step * stopwatch.running_time_in(layer.watch.first_cpu, layer.watch.looks),
    layer => layer.step * layer.watch.seen_running,
  )

  owed = saved(@layers) / (100 - @own) - @paused
  overdue = if is_outrun { max(shortest_pause, wait_per_thread * crowd) } else { shortest_pause }
  @is_repaying = if @is_repaying { owed > 0 } else { owed >= overdue }
  @is_pausing = is_outrun and @is_repaying
}

spec fn has_advanced(layer: Layer, earlier: Layer, elapsed: Micros, seen: [Activity]) -> Bool {
  layer.step == earlier.step
    and layer.watch.seen_running
      == earlier.watch.seen_running
        + if seen.any(activity => activity.is_running) { elapsed } else { 0 }
}

fn advance(edit layers: List<Layer>, elapsed: Micros, seen: [Activity]) {
  require seen.size == layers.size
  claim layers.size == old layers.size and saved_in(layers) >= saved_in(old layers)
  claim every at, layer in layers { has_advanced(layer, (old layers)[at], elapsed, seen[..=at]) }
  claim every at, layer in layers {
    before = (old layers)[at].watch
    layer.watch.first_cpu == before.first_cpu
      and layer.watch.looks
        == before.looks + [Look { elapsed, activity: stopwatch.together(seen[..=at]) }]
  }

  for at, edit layer in layers {
    layer.watch.observe(elapsed, stopwatch.together(seen[..=at]))
  }
}

fn saved(layers: [Layer]) -> Int {
  claim result == saved_in(layers) and result >= 0

  layers.sum(layer => layer.step * layer.watch.running_time())
}

// The steps of the layers that ran add up to the largest speedup that did.
proof fn one_share(
  earlier: [Layer],
  layers: [Layer],
  speedups: [Speedup],
  own: Speedup,
  elapsed: Micros,
  seen: [Activity],
  count: Size,
) {
  require count <= layers.size
    and layers.size == earlier.size
    and layers.size == seen.size
    and layers.size == speedups.size
  require is_largest_first(speedups)
  require every at, layer in layers {
    has_advanced(layer, earlier[at], elapsed, seen[..=at])
      and layer.step == max(speedups[at], own) - max(speedups.get(at + 1) else 0, own)
  }

  decreases count
  claim most_saved_in(layers[..count]) - most_saved_in(earlier[..count])
    == elapsed
      * max(largest_running(speedups, seen[..count]) - max(speedups.get(count) else 0, own), 0)

  if count > 0 {
    one_share(earlier, layers, speedups, own, elapsed, seen, count - 1)
    at = count - 1
    ran = seen[..count].any(activity => activity.is_running)
    before = max(largest_running(speedups, seen[..at]) - max(speedups[at], own), 0)
    after = max(largest_running(speedups, seen[..count]) - max(speedups.get(count) else 0, own), 0)
    prove if ran { largest_running(speedups, seen[..count]) >= speedups[at] }
    prove if not ran { largest_running(speedups, seen[..count]) == 0 }
    prove max(largest_running(speedups, seen[..count]), speedups[at])
      == max(largest_running(speedups, seen[..at]), speedups[at])
    prove after == before + if ran { layers[at].step } else { 0 }
    prove has_advanced(layers[at], earlier[at], elapsed, seen[..count])
    prove most_saved_in(layers[..count])
      == most_saved_in(layers[..at]) + layers[at].step * layers[at].watch.seen_running
    prove most_saved_in(earlier[..count])
      == most_saved_in(earlier[..at]) + earlier[at].step * earlier[at].watch.seen_running
  }
}

// Returns true if a process with a larger speedup is running.
fn Pacer.is_outrun(self, seen: [Activity]) -> Bool {
  for at, activity in seen {
    if activity.is_running and @speedups[at] > @own { return true }
  }

  false
}

// Returns true if over a fifth of the pausing came too late, because the process runs in bursts
// that last only a few looks. The gain is then understated.
pub fn Pacer.has_missed_bursts(self) -> Bool { 5 * @paused_while_idle > @paused }
