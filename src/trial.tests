import ./analysis
import ./report
import ./samples { plan_of }
import ./simulated { Life, SignalLag, Simulated }

const timing = Timing { patience: 1s, warm_up: 500ms, length: 3s }

fn run(edit workload: Simulated, treatment: Treatment) -> Measurement {
  members = workload.members()
  measure(edit workload, members, treatment, timing)
}

fn jobs_per_second(costs_ms: [Int], jobs_in_flight: Int, treatment: Treatment) -> F64 {
  var workload = Simulated.new(costs_ms, jobs_in_flight)
  measured = run(edit workload, treatment)
  F64(measured.jobs) * 1e6 / F64(measured.elapsed - measured.delay)
}

test "the prediction is within 3% of what a real speedup gives" {
  costs_ms = each([40, 20, 10], [20, 30, 20])
  jobs_in_flight = each(1, 8)  // The stages take turns, or work side by side.
  chosen = each(0..3)
  speedup = each(20, 50, 90)

  var faster = copy costs_ms
  faster[chosen] = costs_ms[chosen] * (100 - speedup) / 100

  truth = jobs_per_second(faster, jobs_in_flight, :control)
  predicted = jobs_per_second(costs_ms, jobs_in_flight, :speed_up(chosen, speedup))
  expect (predicted / truth - 1).abs() < 0.03
}

test "a placebo pauses every member, and predicts no change" {
  var workload = Simulated.new([20, 30], 1)
  measured = run(edit workload, :placebo)
  expect measured.elapsed - measured.delay == measured.jobs * 50_000
  expect 100 * measured.delay / measured.elapsed is 49..=50
}

test "a control run pauses nothing" {
  var workload = Simulated.new([20, 30], 1)
  expect run(edit workload, :control) == Measurement { jobs: 61, elapsed: 3_050_000, delay: 0 }
  expect workload.stages.all(stage => stage.pause_count == 0)
}

test "only the partners are paused, and they're running again at the end" {
  var workload = Simulated.new([20, 30, 10], 4)
  _ = run(edit workload, :speed_up(1, 50))
  expect workload.stages.map(stage => stage.pause_count > 0) == [true, false, true]
  expect workload.stages.all(stage => not stage.is_paused)
}

// Returns how long at least one stage really stood still while the measured jobs were counted.
fn true_delay(workload: Simulated, measured: Measurement) -> Int {
  by_job = workload.paused_ms_by_job
  last = by_job.size - 1
  1000 * (by_job[last] - by_job[last - measured.jobs])
}

test "the delay is the time that partners really stood still, even if looks come late" {
  var workload = Simulated { ..Simulated.new([20, 30, 10], 4), look_lag: each(0ms, 7ms) }
  measured = run(edit workload, :speed_up(1, 50))
  expect measured.delay == true_delay(workload, measured)
}

test "pauses that begin and end at different moments are subtracted exactly, and once" {
  var workload = Simulated {
    ..Simulated.new([20, 30, 10, 10], 4),
    pause_lag: SignalLag { before: each(0ms, 1ms, 3ms) },
    resume_lag: SignalLag { after: each(0ms, 1ms, 3ms) },
  }

  measured = run(edit workload, each(Treatment.placebo, :speed_up(1, 50), :speed_up(0, 20)))
  expect measured.delay > 0
  expect measured.delay == true_delay(workload, measured)
}

test "the time that it takes to signal a partner isn't part of its share" {
  var workload = Simulated {
    ..Simulated.new([20, 30], 1),
    pause_lag: SignalLag { before: each(0ms, 1ms, 3ms) },
  }

  measured = run(edit workload, :speed_up(1, 50))
  expect measured.delay / measured.jobs is 14_000..=16_000
}

type LagMs = Int where 0 <= it <= 4

test "time in which every partner ran is never subtracted, however signals are held up" (
  lags_ms: [LagMs; 4],
  speedup: Speedup,
) {
  lags = lags_ms.map(ms => Duration.from_ms(ms))
  var workload = Simulated {
    ..Simulated.new([20, 30, 10], 4),
    pause_lag: SignalLag { before: lags[0], after: lags[1] },
    resume_lag: SignalLag { before: lags[2], after: lags[3] },
  }

  measured = run(edit workload, :speed_up(1, speedup))
  expect measured.delay <= true_delay(workload, measured)
}

test "a workload that never starts, or stalls, is discarded" {
  var workload = Simulated { ..Simulated.new([20, 30], 1), stalls_at_ms: each(0, 200, 2000) }
  expect run(edit workload, :speed_up(0, 50)) fails Discard.no_jobs
}

test "a stall that outlasts the patience is discarded, even if jobs come again" {
  var workload = Simulated { ..Simulated.new([20, 30], 1), stalls_at_ms: 1000, stall_ms: 2000 }
  expect run(edit workload, :control) fails Discard.no_jobs
}

type StallStartMs = Int where 100 <= it <= 3500
type StallMs = Int where 0 <= it <= 2000

test "a trial is kept just when no two jobs are further apart than the patience" (
  stalls_at_ms: StallStartMs,
  drawn_ms: StallMs,
) {
  // Jobs are 50 ms apart otherwise, but the first isn't seen until 60 ms.
  usual_gap_ms = if stalls_at_ms <= 100 { 40 } else { 50 }
  stall_ms: Int = each(drawn_ms, 950, 951)
  var workload = Simulated { ..Simulated.new([20, 30], 1), stalls_at_ms, stall_ms }
  if usual_gap_ms + stall_ms <= timing.patience.ms() {
    expect run(edit workload, :control) succeeds
  } else {
    expect run(edit workload, :control) fails Discard.no_jobs
  }
}

test "a count may go back before the first job, but not after" {
  var early = Simulated { ..Simulated.new([20, 30], 1), count_resets_at_ms: 10 }
  expect run(edit early, :control).jobs == 61

  var late = Simulated { ..Simulated.new([20, 30], 1), count_resets_at_ms: each(200, 2000) }
  expect run(edit late, :control) fails Discard.count_went_back
}

test "a trial is discarded if a command ends, at any point" {
  var workload = Simulated.new([20, 30], 1)
  member = each(0, 1)
  workload.stages[member].command_ends_at_ms = each(0, 200, 2000)
  workload.stages[member].has_helpers = each(false, true)
  expect run(edit workload, each(Treatment.control, :speed_up(0, 50))) fails Discard.death(
    :command_ended("stage{member}")
  )
}

test "a command that ends just after it was surveyed isn't taken for one of its helpers" {
  end_ms = each(200..230)
  lives: List<Life> = [Life { stage: 1, to_ms: end_ms }]
  var workload = Simulated { ..Simulated.new([20, 30], 1), lives, survey_lag: 2ms }
  workload.stages[1].command_ends_at_ms = end_ms
  expect run(edit workload, :control) fails Discard.death(:command_ended("stage1"))
}

test "a trial is discarded if a supervisor restarts its child, even at the last moment" {
  var undisturbed = Simulated.new([20, 30], 1)
  _ = run(edit undisturbed, :control)

  restart_ms = each(200, 2000, undisturbed.age_ms)
  lives: List<Life> = [Life { stage: 1, to_ms: restart_ms }, Life { stage: 1, from_ms: restart_ms }]
  var workload = Simulated { ..Simulated.new([20, 30], 1), lives }
  expect run(edit workload, :control) fails Discard.death(:process_ended("stage1", "process0"))
}

test "a process may end while the workload starts" {
  var workload = Simulated { ..Simulated.new([20, 30], 1), lives: [Life { stage: 0, to_ms: 10 }] }
  expect run(edit workload, :control).jobs == 61
}

test "short-lived processes are deaths unless the member has helpers" {
  from_ms = each(0, 400, 2000)
  lives: List<Life> = [Life { stage: 0, from_ms, to_ms: from_ms + 300 }]

  var strict = Simulated { ..Simulated.new([20, 30], 1), lives }
  expect run(edit strict, :control) fails Discard.death(:process_ended("stage0", "process0"))

  var lenient = Simulated { ..Simulated.new([20, 30], 1), lives }
  lenient.stages[0].has_helpers = true
  expect run(edit lenient, :control).jobs == 61
}

test "a process that outlasts the warm-up is no helper" {
  var workload = Simulated { ..Simulated.new([20, 30], 1), lives: [Life { stage: 0, to_ms: 2000 }] }
  workload.stages[0].has_helpers = true
  expect run(edit workload, :control) fails Discard.death(:process_ended("stage0", "process0"))
}

// With this timing, a control run of the stages below sees its first job at 60 ms, ends its warm-up
// at 160 ms and counts its last job at 450 ms.
const brief = Timing { patience: 1s, warm_up: 100ms, length: 220ms }

fn measure_among(lives: [Life], has_helpers: [Bool; 2]) -> Measurement? {
  var workload = Simulated { ..Simulated.new([20, 30], 1), lives: copy lives }
  for at in 0..2 { workload.stages[at].has_helpers = has_helpers[at] }
  members = workload.members()
  measure(edit workload, members, :control, brief) catch Discard.death(_) { return none }
}

fn is_kept(lives: [Life], has_helpers: [Bool; 2]) -> Bool {
  measure_among(lives, has_helpers) is not none
}

// Returns what a chart says if all of its control runs went like this one.
fn remarks_on(measured: Measurement) -> Text {
  records = List.filled(3, Record { treatment: :control, outcome: :kept(measured) })
  analyzed = analysis.analyze(records, [], ["stage0", "stage1"]) else panic("three controls")
  report.remarks(analyzed).join("\n")
}

// The rule as NOTES.md gives it.
fn is_death(life: Life, has_helpers: Bool) -> Bool {
  if has_helpers { life.from_ms <= 60 and 160 < life.to_ms <= 450 } else { 60 < life.to_ms <= 450 }
}

test "a process's end discards a trial just when the rule says, at every moment" {
  (has_helpers, from_ms) = (each(false, true), each(0, 60, 61, 160, 161, 425))
  for to_ms in from_ms + 21..=460 {
    life = Life { stage: 1, from_ms, to_ms }
    expect is_kept([life], [not has_helpers, has_helpers]) == not is_death(life, has_helpers)
  }
}

// The roster is checked every 20 ms, so it's sure to see a process that lives for longer.
fn lives_from(drawn: [(Bool, u8, u8)]) -> List<Life> {
  drawn.map(((is_last, from, length)) => Life {
    stage: Int(is_last),
    from_ms: 2 * Int(from),
    to_ms: 2 * Int(from) + 21 + 2 * Int(length),
  })
}

test "among any processes, one death is enough and nothing else is" (
  drawn: List<(Bool, u8, u8)>,
  has_helpers: [Bool; 2],
) {
  lives = lives_from(drawn)
  expect is_kept(lives, has_helpers)
    == not lives.any(life => is_death(life, has_helpers[life.stage]))
}

test "the chart names a member just when its trial was kept thanks to --helpers" (
  drawn: List<(Bool, u8, u8)>,
) {
  lives = lives_from(drawn).filter(life => not is_death(life, has_helpers: true))
  measured = measure_among(lives, [true, true]) else panic("only helpers have ended")
  for at in 0..2 {
    expect remarks_on(measured).contains("Caution: processes of stage{at} ended during kept trials")
      == not is_kept(lives, [at != 0, at != 1])
  }
}

test "a worker that keeps being restarted is noticed, unless its member has helpers" {
  period_ms = each(3, 15, 90)
  lives = List.filled_by(200, at => Life {
    stage: 1,
    from_ms: at * period_ms,
    to_ms: (at + 1) * period_ms,
  })

  expect not is_kept(lives, [true, false])
  expect is_kept(lives, [false, true])
}

test "with helpers, a replacement that starts in the warm-up may die unnoticed" {
  lives: List<Life> = [Life { stage: 1, to_ms: 100 }, Life { stage: 1, from_ms: 100, to_ms: 400 }]
  expect not is_kept(lives, [true, false])
  expect is_kept(lives, [false, true])
}

test "a trial is discarded if this program is held up" {
  var workload = Simulated { ..Simulated.new([20, 30], 1), look_lag: 600ms }
  expect run(edit workload, :speed_up(0, 50)) fails Discard.held_up
}

test "a gap of half a second between looks is the longest that's allowed" {
  var allowed = Simulated { ..Simulated.new([20, 30], 1), look_lag: 499ms }
  expect run(edit allowed, :control) succeeds

  var too_long = Simulated { ..Simulated.new([20, 30], 1), look_lag: 500ms }
  expect run(edit too_long, :control) fails Discard.held_up
}

test "a trial that was paused from end to end has no rate" {
  var workload = Simulated.new([1, 1], 1000)
  workload.stages[1].queue = 1000
  members = workload.members()
  instant = Timing { patience: 1s, warm_up: 10ms, length: 1ms }
  expect measure(edit workload, members, :speed_up(1, 99), instant) fails Discard.always_paused
}

test "a measurement says if the chosen process's bursts were missed" {
  (cost_ms, is_missed) = each((1, true), (20, false))
  var workload = Simulated.new([cost_ms, 5], 1)
  expect run(edit workload, :speed_up(0, 50)).missed_bursts == is_missed
}

type Threads = Size where 1 <= it <= 2000

test "whatever the crowd, a gain is within a fifth of the truth or the crowd gets the blame" (
  drawn: Threads,
  is_in_first: Bool,
) {
  (crowded, threads) = (if is_in_first { 0 } else { 1 }, each(Size(drawn), 200, 250, 251))
  (chosen, true_gain) = each((0, 0.417), (1, 0.259))
  var workload = Simulated.new([10, 7], 1)
  workload.stages[crowded].threads = threads
  measured = run(edit workload, :speed_up(chosen, 50))

  for at in 0..2 {
    expect remarks_on(measured).contains("Caution: stage{at} has too many threads or processes")
      == (at == crowded and threads > 250)
  }

  gain = F64(measured.jobs) * 17_000 / F64(measured.elapsed - measured.delay) - 1
  if threads > 250 {
    expect not measured.missed_bursts
  } else {
    expect (gain / true_gain - 1).abs() < 0.2
  }
}

type FewThreads = Size where 1 <= it <= 32

test "with at most 33 threads between the partners, the pauses stay within a millisecond" (
  drawn: FewThreads,
) {
  var workload = Simulated.new([1, 20, 1], 1000)
  workload.stages[0].threads = drawn
  workload.stages[1].threads = each(1, 250)  // The chosen process's own crowd doesn't matter.
  workload.stages[2].threads = each(1, 33 - drawn)
  speedup = each(10, 50, 90)
  _ = run(edit workload, :speed_up(1, speedup))

  // The chosen process never rests. Its first job is seen at 40 ms, and then the pacing begins.
  for at, paused_ms in workload.paused_ms_by_age[40..] {
    expect at * speedup / 100 - paused_ms <= 1
  }
}

test "a plan's prediction is within 3% of what its real speedups give" {
  costs_ms = each([10, 40, 40, 20], [20, 60, 20, 40], [30, 20, 60, 60])
  jobs_in_flight = each(1, 2, 12)  // The stages take turns, overlap in part, or work side by side.
  speedups: [Speedup; 4] =
    each([0, 50, 50, 0], [0, 75, 25, 0], [0, 10, 90, 0], [0, 80, 50, 20], [40, 0, 60, 60])

  faster = List.filled_by(4, at => costs_ms[at] * (100 - speedups[at]) / 100)
  truth = settled_rate(faster, jobs_in_flight, :control)
  predicted = settled_rate(costs_ms, jobs_in_flight, :plan(plan_of(speedups)))
  expect (predicted / truth - 1).abs() < 0.03
}

// Where two stages are nearly equal limits, the queues take a while to move to the slower one.
fn settled_rate(costs_ms: [Int], jobs_in_flight: Int, treatment: Treatment) -> F64 {
  var workload = Simulated.new(costs_ms, jobs_in_flight)
  members = workload.members()
  measured = measure(edit workload, members, treatment, Timing { ..timing, warm_up: 3s })
  F64(measured.rate()) / 1e6
}

test "two limits, a smaller saving that's the limit, and taking turns" {
  // The ticket's times are four times as long here, since the simulation's step is a millisecond.
  (costs_ms, jobs_in_flight, api, db, truth) = each(
    ([8, 40, 40], 8, 50, 50, 200.0),
    ([8, 40, 40], 8, 75, 25, 133.3),
    ([12, 40, 28], 1, 60, 40, 89.3),
  )

  predicted = 4 * settled_rate(costs_ms, jobs_in_flight, :plan(plan_of([0, api, db])))
  expect (predicted / truth - 1).abs() < 0.03
}

type Saving = Speedup where it > 0

// Every stage has more work than it can get through in a trial.
fn all_busy() -> Simulated {
  var workload = Simulated.new([20, 20, 20, 20], 1000)
  for edit stage in workload.stages { stage.queue = 1000 }
  workload
}

test "side by side, the clock loses the largest saving, and each process saves only its own" (
  savings: [Saving; 3],
) {
  speedups: [Speedup; 4] = [0, savings[0], savings[1], each(savings[2], savings[0])]
  largest = speedups.max() else never
  var workload = all_busy()
  members = workload.members()
  patient = Timing { ..timing, patience: 10s }
  measured = measure(edit workload, members, :plan(plan_of(speedups)), patient)
  expect (measured.delay - measured.elapsed * largest / 100).abs() <= 2000

  // The pacing began at 20 ms.
  on_clock_ms = F64((workload.age_ms - 20) * (100 - largest)) / 100
  for at, stage in workload.stages {
    expect (F64(stage.worked_ms - 20) - on_clock_ms * 100 / F64(100 - speedups[at])).abs() <= 2
    expect not stage.is_paused
    if speedups[at] == largest { expect stage.pause_count == 0 }
  }
}

test "a planned process isn't paused while the larger saving is idle" {
  var workload = Simulated { ..Simulated.new([20, 20, 30], each(1, 2, 8)), keeps_history: true }
  _ = run(edit workload, :plan(plan_of([0, 75, 25])))
  expect workload.history.any(stages => stages[2].is_paused)
  expect workload.history.all(stages => stages[1].queue > 0 or not stages[2].is_paused)
}

test "a plan's delay is exactly the time that its partners stood still, with overlaps counted once" {
  var workload = Simulated {
    ..Simulated.new([20, 30, 30, 10], 4),
    pause_lag: SignalLag { before: each(0ms, 1ms, 3ms) },
    resume_lag: SignalLag { after: each(0ms, 1ms, 3ms) },
  }

  for at in 1..=2 { workload.stages[at].is_planned = true }
  measured = run(edit workload, :plan(plan_of([0, 75, 25])))
  expect workload.stages.map(stage => stage.pause_count > 0) == [true, false, true, true]
  expect measured.delay == true_delay(workload, measured)
}

test "deaths, crowds and helpers count in a plan's trial as in any other" {
  (plan, member) = (Treatment.plan(plan_of([0, 75, 25])), each(0..3))
  lives: List<Life> = [Life { stage: member, from_ms: 1000, to_ms: 1300 }]
  var strict = Simulated { ..Simulated.new([20, 30, 10], 4), lives }
  expect run(edit strict, plan) fails Discard.death(:process_ended("stage{member}", "process0"))

  var lenient = Simulated { ..Simulated.new([20, 30, 10], 4), lives }
  lenient.stages[member].has_helpers = true
  lenient.stages[member].threads = 251
  measured = run(edit lenient, plan)
  expect measured.excused.keys() == ["stage{member}"] and measured.crowded == measured.excused
}
