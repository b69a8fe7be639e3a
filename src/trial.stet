// Measures a running workload once, with or without pauses.
import clock { Timer }
import ./pacer { Pacer, Speedup }
import ./pauses { Micros, Span }
import ./plans { Plan }
import ./roster { Death, Roster }
import ./stopwatch { Activity }
import ./workload { Member, Workload }

const look_interval = 100us
const roster_interval = 20ms

// After a longer gap between looks, as from Ctrl-Z, the pauses no longer follow the running time.
const longest_gap = 500ms

// With more threads than this in a member, looks and signals are too slow to follow the work.
const largest_crowd = 250

pub type Treatment =
  | control
  | speed_up(member: Size, speedup: Speedup)
  | plan(Plan)
  // Pauses every member, for half of the time. That imitates no speedup, so any change that it
  // shows is the method's own error on this workload.
  | placebo

pub data Timing {
  patience: Duration,  // How long the workload may go without completing a job.
  warm_up: Duration,
  length: Duration,
}

pub data Measurement {
  jobs: Size,
  elapsed: Micros,
  delay: Micros,
  missed_bursts: Bool = false,
  crowded: Set<Text> = Set(),  // The members that had too many threads to follow.
  // The members in which an end or a restart was let pass, because they have helpers.
  excused: Set<Text> = Set(),
} where jobs > 0 and delay < elapsed

// Jobs per million seconds, so that rates can be compared exactly.
pub type Rate = i128 where 1 <= it <= 1 << 96

// Returns the rate on a clock from which the delay has been removed, rounded up.
pub fn Measurement.rate(self) -> Rate {
  claim (result - 1) * (@elapsed - @delay)
    < @jobs * 1_000_000_000_000
    <= result * (@elapsed - @delay)

  (i128(@jobs) * 1_000_000_000_000 - 1) / (@elapsed - @delay) + 1
}

pub fn per_second(rate: Rate) -> Text {
  jobs = F64(rate) / 1e6
  jobs.to_fixed(if jobs < 10 { 3 } else { 1 })
}

// Why a trial can't be used.
pub type Discard = death(Death) | no_jobs | count_went_back | always_paused | held_up

pub type Outcome = kept(Measurement) | discarded(Discard)
pub data Record { treatment: Treatment, outcome: Outcome }

pub data Interrupted {}

// Members that are paused together.
type Group {
  members: List<Size>,
  pacer: Pacer,
  // When each of `members` was paused. It's empty while they run.
  paused_at: List<Micros> = [],
  signaling: Micros = 0,  // How long the latest look took to start a pause.
  pauses: List<Span> = [],
}

type Trial {
  watched: List<Size?>,
  partners: Group,
  // Each planned member that saves less than another. Its pauses only keep it from seeming faster
  // than planned, so they aren't taken off the clock.
  held_back: List<Group>,
  roster: Roster,
  roster_checked: Micros,
  patience: Duration,
  treatment: ProofOnly<Treatment>,
  // As of the latest look.
  now: Micros,
  jobs: Size = 0,
  latest_job: Micros,
}
  claim is_paced_by(@treatment, @watched, @partners.pacer.speedups)
  claim @partners.pacer.own == 0 and @partners.belongs_in(@treatment)
  claim every group in @held_back {
    @treatment is :plan(_)
      and group.pacer.speedups == @partners.pacer.speedups
      and group.belongs_in(@treatment)
  }

// The trial looks at just the processes that are to be faster, and each goes with its own speedup.
pub spec fn is_paced_by(treatment: Treatment, watched: [Size?], speedups: [Speedup]) -> Bool {
  watched.size == speedups.size and match treatment {
    :control | :placebo => true
    :speed_up(member, speedup) => watched == [some(member)] and speedups == [speedup]
    :plan(plan) => watched.size == plan.parts.size
      and every at, member in watched {
        any part in plan.parts { member == part.member and speedups[at] == part.speedup }
      }
      and every part in plan.parts {
        any at, member in watched { member == part.member and speedups[at] == part.speedup }
      }
  }
}

// The member is a partner, which saves nothing, or it's planned to save `own` and another saves
// more.
pub spec fn is_paused_as(treatment: Treatment, member: Size, own: Speedup) -> Bool {
  (own == 0 and is_partner_in(treatment, member))
    or (treatment is :plan(plan)
      and any part in plan.parts { part.member == member and part.speedup == own }
      and any part in plan.parts { part.speedup > own })
}

spec fn Group.belongs_in(self, treatment: Treatment) -> Bool {
  every member in @members { is_paused_as(treatment, member, @pacer.own) }
}

table is_partner_in(treatment: Treatment, member: Size) -> Bool {
  :control             | _ => false
  :speed_up(chosen, _) | _ => member != chosen
  :plan(plan)          | _ => not plan.includes(member)
  :placebo             | _ => true
}

fn partners_of(treatment: Treatment, member_count: Size) -> List<Size> {
  // A control run pauses nobody, and a speedup pauses all but the chosen process. A plan's partners
  // are all that it doesn't name.
  claim if treatment is :control { result.is_empty() }
  claim if treatment is :speed_up(chosen, _) {
    every member: Size {
      result.has(member) == (member != chosen and member < member_count)
    }
  }

  claim if treatment is :plan(plan) {
    every member: Size {
      result.has(member) == (not plan.includes(member) and member < member_count)
    }
  }

  var partners = List<Size>()
  for member in 0..member_count {
    if is_partner_in(treatment, member) { partners.push(member) }
  }

  partners
}

// Returns the members whose running time sets the pace, with the largest speedup first.
fn pacesetters_of(treatment: Treatment) -> List<(Size?, Speedup)> {
  claim is_paced_by(treatment, result.map(pair => pair.0), result.map(pair => pair.1))
  claim treatment is :plan(_) or result.size == 1

  match treatment {
    // A control run is watched too, so that it bears the cost of being looked at.
    :control => [(0, 0)]
    :placebo => [(none, 50)]
    :speed_up(member, speedup) => [(member, speedup)]
    :plan(plan) =>
      plan.parts.sorted_by(part => -part.speedup).map(part => (some(part.member), part.speedup))
  }
}

// Takes a workload that has just been started. It may be left paused, so stop it afterward.
pub fn measure<W: Workload>(
  edit workload: W,
  members: [Member],
  treatment: Treatment,
  timing: Timing,
) -> Measurement {
  run_trial(edit workload, members, treatment, timing) catch Death(death) {
    fail Discard.death(death)
  }
}

fn run_trial<W: Workload>(
  edit workload: W,
  members: [Member],
  treatment: Treatment,
  timing: Timing,
) -> Measurement {
  wait_for_first_job(edit workload, members, timing.patience)

  pacesetters = pacesetters_of(treatment)
  watched = pacesetters.map(((member, _)) => member)
  speedups = pacesetters.map(((_, speedup)) => speedup)

  start = Clock.monotonic_micros()
  cpus = activities_of(edit workload, watched).map(activity => activity.cpu)
  var held_back = List<Group>()
  for pacesetter in pacesetters {
    invariant every group in held_back {
      treatment is :plan(_) and group.pacer.speedups == speedups and group.belongs_in(treatment)
    }

    if pacesetter is (some(member), own) and own < speedups[0] {
      held_back.push(Group { members: [member], pacer: Pacer.new(speedups, cpus, own) })
    }
  }

  var trial = Trial {
    watched,
    partners: Group {
      members: partners_of(treatment, members.size),
      pacer: Pacer.new(speedups, cpus),
    },
    held_back,
    roster: Roster.begin(edit workload, members),
    roster_checked: start,
    patience: timing.patience,
    treatment: proof_only(treatment),
    now: start,
    latest_job: start,
  }

  // The warm-up has pauses too, so that queues settle at the lengths that they'd have.
  trial.run_for(edit workload, timing.warm_up)
  trial.roster.end_warm_up(workload)

  // The window opens and closes just as a job completes, so it holds no part of an uncounted job.
  trial.run_to_next_job(edit workload)
  (from, earlier_jobs) = (trial.now, trial.jobs)
  trial.run_for(edit workload, timing.length)
  trial.run_to_next_job(edit workload)
  trial.partners.resume(edit workload)
  for edit group in trial.held_back { group.resume(edit workload) }
  trial.roster.check(edit workload)

  elapsed = trial.now - from
  delay = pauses.delay_within(trial.partners.pauses, Span { from, to: trial.now })
  if delay == elapsed { fail Discard.always_paused }

  crowded = crowded_members(workload, members)
  Measurement {
    jobs: trial.jobs - earlier_jobs,
    elapsed,
    delay,
    // Beside such a crowd, even long bursts are missed.
    missed_bursts: crowded.is_empty() and trial.partners.pacer.has_missed_bursts(),
    crowded,
    excused: trial.roster.excused,
  }
}

fn crowded_members<W: Workload>(workload: W, members: [Member]) -> Set<Text> {
  var crowded = Set<Text>()
  for at, member in members {
    if workload.crowd(at) > largest_crowd { crowded.add(member.name) }
  }

  crowded
}

fn activities_of<W: Workload>(edit workload: W, watched: [Size?]) -> List<Activity> {
  require watched.size > 0
  claim if succeeds {
    result.size == watched.size
      and every at, activity in result { activity_of(_, watched[at]) returned activity }
  }

  // The largest speedup is looked at last, since a stale look at it would misplace the most pauses.
  var seen = watched[1..].map(member => activity_of(edit workload, member))
  prove every at, activity in seen { activity_of(_, watched[at + 1]) returned activity }
  seen.insert(0, activity_of(edit workload, watched[0]))

  seen
}

// A placebo watches no member, and is paced as if by one that never stops running.
fn activity_of<W: Workload>(edit workload: W, watched: Size?) -> Activity {
  member = watched else return Activity { cpu: Clock.monotonic_micros(), is_running: true }
  workload.activity(member)
}

fn wait_for(time: Duration) {
  if Timer.sleep(time) is not :woke { fail Interrupted {} }
}

// A workload may well reset its count as it starts.
fn wait_for_first_job<W: Workload>(edit workload: W, members: [Member], patience: Duration) {
  deadline = Clock.monotonic() + patience
  while workload.progress() is :went_back | :completed(0) {
    if Clock.monotonic() >= deadline { fail Discard.no_jobs }
    roster.check_commands(edit workload, members)
    wait_for(roster_interval)
  }
}

fn Trial.run_for<W: Workload>(edit self, edit workload: W, length: Duration) {
  start = @now
  while @now - start < length.micros() { @look(edit workload) }
}

fn Trial.run_to_next_job<W: Workload>(edit self, edit workload: W) {
  jobs = @jobs
  while @jobs == jobs { @look(edit workload) }
}

fn Trial.look<W: Workload>(edit self, edit workload: W) {
  claim @treatment == old @treatment

  // The pacer is given each stretch of time once, and all the partners then do as it says.
  claim if succeeds {
    @partners.pacer.sweeps.size == old @partners.pacer.sweeps.size + 1
      and @partners.pacer.sweeps.last()?.elapsed == @now - old @now
  }

  claim if succeeds {
    @partners.paused_at.size == if @partners.pacer.is_pausing { @partners.members.size } else { 0 }
  }

  wait_for(look_interval)

  if @now - @roster_checked >= roster_interval.micros() {
    @roster.check(edit workload)
    @roster_checked = @now
  }

  :completed(jobs) = workload.progress() else fail Discard.count_went_back
  @jobs += jobs
  before = replace(edit @now, Clock.monotonic_micros())
  if @now - before > longest_gap.micros() { fail Discard.held_up }
  if jobs > 0 { @latest_job = @now }
  if @now - @latest_job >= @patience.micros() { fail Discard.no_jobs }

  seen = activities_of(edit workload, @watched)
  prove if @treatment is :speed_up(member, _) {
    @watched.size == 1 and @watched[0] == some(member) and seen == [seen[0]]
  }

  @partners.follow(edit workload, @now - before, seen)
  for edit group in @held_back {
    invariant every other in @held_back {
      other.pacer.speedups == @partners.pacer.speedups and other.belongs_in(@treatment)
    }

    group.follow(edit workload, @now - before, seen)
  }
}

fn Group.follow<W: Workload>(edit self, edit workload: W, elapsed: Micros, seen: [Activity]) {
  claim @members == old @members
    and @pacer.speedups == old @pacer.speedups
    and @pacer.own == old @pacer.own

  crowd = min(threads_in(workload, @members), largest_crowd)
  signaling = replace(edit @signaling, 0)
  @pacer.observe(elapsed, seen, crowd, signaling)
  if @pacer.is_pausing { @pause(edit workload) } else { @resume(edit workload) }
}

fn threads_in<W: Workload>(workload: W, members: [Size]) -> Int {
  members.sum(member => workload.crowd(member))
}

// The clock is read after pausing and before resuming, so that if this program is held up around a
// signal, the time that the member ran meanwhile isn't taken for a pause.
fn Group.pause<W: Workload>(edit self, edit workload: W) {
  for member in @members[@paused_at.size..] {
    asked_at = Clock.monotonic_micros()
    workload.pause(member)
    paused_at = Clock.monotonic_micros()
    if @paused_at.is_empty() { @signaling = paused_at - asked_at }
    @paused_at.push(paused_at)
  }
}

fn Group.resume<W: Workload>(edit self, edit workload: W) {
  for at, from in @paused_at {
    @pauses.push(Span { from, to: Clock.monotonic_micros() })
    workload.resume(@members[at])
  }

  @paused_at.clear()
}
