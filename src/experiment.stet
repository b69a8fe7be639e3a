// Runs all the trials, each on a workload that's started afresh.
import io
import random
import tasks
import ./analysis { Candidate }
import ./local { LocalWorkload }
import ./options { Options }
import ./pacer { Pacer }
import ./pauses
import ./plans { Plan }
import ./roster { Roster }
import ./trial { Discard, Outcome, Record, Treatment }
import ./workload { Member }

// Every gain is judged against the control runs, so there are more of them than of any other trial.
const controls_per_round = 2

// If this many trials are discarded before one is kept, the workload is taken to be broken.
const false_starts = 3

// Returns one round's trials in a random order, so that a machine that's getting busier or warmer
// favors none of them.
fn plan_round(candidates: [Candidate], plans: [Plan], edit rng: random.Rng) -> List<Treatment> {
  var round = List.filled(controls_per_round, Treatment.control)
  round.push(:placebo)
  for candidate in candidates {
    for speedup in candidate.speedups { round.push(:speed_up(candidate.member, speedup)) }
  }

  for plan in plans { round.push(:plan(plan)) }

  rng.shuffle(edit round)
  round
}

// The trials that were completed, which are fewer than planned after an interruption or an error,
// or if the workload is broken.
pub data Results { records: List<Record>, ended_in_error: Bool = false }

pub fn run(options: Options) -> Results {
  // Each outcome is filed under the treatment that it came from, and a trial that fails has none.
  claim every record in result.records {
    any run_trial(_, _, treatment) returned outcome { record == Record { treatment, outcome } }
  }

  // No completed trial is left out, even after an interruption or an error.
  claim every run_trial(_, _, treatment) returned outcome {
    result.records.has(Record { treatment, outcome })
  }

  members = options.members()
  var records = List<Record>(), rng = random.new(Random.below(1 << 62))

  for _ in 0..options.rounds {
    round = plan_round(options.candidates(), options.plans(), edit rng)
    for treatment in round {
      outcome = run_trial(options, members, treatment) catch e {
        // After Ctrl-C, whichever call comes next fails.
        if tasks.is_canceled() { return Results { records } }
        Log.line("error: {e}")
        return Results { records, ended_in_error: true }
      }

      records.push(Record { treatment, outcome })

      position = "{records.size}/{i128(options.rounds) * round.size}"
      io.print_error("[{position}] {title(treatment, members)}: {describe(outcome)}")
      if is_broken(records) { return Results { records } }
    }
  }

  Results { records }
}

fn is_broken(records: [Record]) -> Bool {
  records.size >= false_starts and records.all(record => record.outcome is :discarded(_))
}

fn run_trial(options: Options, members: [Member], treatment: Treatment) -> Outcome {
  // Nobody is paused in a control run, and the chosen process never is. Nor is a planned one,
  // unless another has a larger saving.
  claim before LocalWorkload.pause(_, member) {
    match treatment {
      :control => false
      :placebo => true
      :speed_up(chosen, _) => member != chosen
      :plan(plan) => every part in plan.parts {
        part.member != member or any other in plan.parts { other.speedup > part.speedup }
      }
    }
  }

  // A speedup is paced by looks at the chosen process, and at the share that was asked for.
  claim before LocalWorkload.activity(_, member) {
    if treatment is :speed_up(chosen, _) { member == chosen }
  }

  claim before Pacer.new(shares, cpus, own) {
    if treatment is :speed_up(_, speedup) {
      shares == [speedup]
        and own == 0
        and last LocalWorkload.activity returned seen
        and cpus == [seen.cpu]
    }
  }

  claim before Pacer.observe(_, _, seen) {
    if treatment is :speed_up(_, _) {
      last LocalWorkload.activity returned activity and seen == [activity]
    }
  }

  // A plan is paced by the latest look at each of its processes, with the saving asked for.
  claim before Pacer.observe(pacer, _, seen) {
    last trial.activities_of(_, watched) returned seen
      and trial.is_paced_by(treatment, watched, pacer.speedups)
  }

  // The pauses are never paced for a larger crowd than the threads of those that they stop.
  claim before Pacer.observe(pacer, _, _, crowd) {
    last trial.threads_in(_, counted) returned threads
      and crowd <= threads
      and every member in counted { trial.is_paused_as(treatment, member, pacer.own) }
  }

  // Nobody is paused unless a pacer for its own saving has just said so.
  claim before LocalWorkload.pause(_, member) {
    last Pacer.observe(paced, _, _) returned _
      and paced.is_pausing
      and trial.is_paused_as(treatment, member, paced.own)
  }

  // A trial is kept only if the roster passed every check, including one after the last job.
  claim if succeeds and result is :kept(_) {
    Roster.check never failed
      and Roster.begin.calls.size == 1
      and after LocalWorkload.progress returned _ { Roster.check returned _ }
  }

  // What the roster let pass is reported with the measurement.
  claim if succeeds and result is :kept(measured) {
    last Roster.check(checked, _) returned _ and measured.excused == checked.excused
  }

  claim before Roster.begin(_, listed) { listed == members }

  // The delay that's subtracted is the one that was worked out, and for the same stretch of time.
  claim if succeeds and result is :kept(measured) {
    last pauses.delay_within(_, window) returned delay
      and measured.delay == delay
      and measured.elapsed == window.to - window.from
  }

  // However the trial ends, the workload is stopped.
  claim after LocalWorkload.start returned _ { LocalWorkload.stop called }

  var workload = LocalWorkload.start(members, options.open_job_file())
  measured = trial.measure(edit workload, members, treatment, options.timing()) catch e {
    workload.stop()
    if e is Discard(reason) { return :discarded(reason) } else { fail e }
  }

  workload.stop()
  :kept(measured)
}

fn title(treatment: Treatment, members: [Member]) -> Text {
  match treatment {
    :control => "control"
    :placebo => "placebo"
    :speed_up(member, speedup) => "{members[member].name} in {speedup}% less time"
    :plan(plan) => plan.title()
  }
}

fn describe(outcome: Outcome) -> Text {
  match outcome {
    :kept(measured) => {
      clock = "{measured.elapsed / 1000} ms - {measured.delay / 1000} ms paused"
      "{trial.per_second(measured.rate())} jobs/s ({measured.jobs} in {clock})"
    }
    :discarded(reason) => "discarded: {explain(reason)}"
  }
}

fn explain(reason: Discard) -> Text {
  match reason {
    :death(:command_ended(member)) => "{member} exited"
    :death(:process_ended(member, process)) =>
      "{member}'s process {process} died or restarted (if it's meant to be brief, see --helpers)"
    :death(:process_restarted(member, process)) => "{member}'s process {process} restarted itself"
    :death(:child_ended(member, parent)) =>
      "{member}'s process {parent} had a child that died (if it's meant to be brief, see --helpers)"
    :no_jobs => "no job was completed within --patience"
    :count_went_back => "the count of jobs went back, as if something had restarted"
    :always_paused => "the pauses left no time on the clock"
    :held_up => "whatif itself was suspended or starved of CPU"
  }
}
