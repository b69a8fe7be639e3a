// Made-up trials, for the tests of what's concluded and shown.
import ./analysis { Analysis, Candidate }
import ./pacer { Speedup }
import ./plans { Part, Plan }
import ./trial { Measurement, Record, Treatment }

// A trial that took two seconds, of which one was paused.
pub fn kept(treatment: Treatment, jobs_per_second: Size) -> Record {
  measured = Measurement { jobs: jobs_per_second, elapsed: 2_000_000, delay: 1_000_000 }
  Record { treatment, outcome: :kept(measured) }
}

pub fn discarded(treatment: Treatment) -> Record {
  Record { treatment, outcome: :discarded(:death(:command_ended("api"))) }
}

pub fn all_kept(treatment: Treatment, jobs_per_second: [Size]) -> List<Record> {
  jobs_per_second.map(jobs => kept(treatment, jobs))
}

pub fn tried(member: Size, process: Str, speedups: [Speedup]) -> Candidate {
  Candidate { member, process, speedups: copy speedups }
}

// Takes a speedup for each of load, api, db and cache, where 0 leaves that process out.
pub fn plan_of(speedups: [Speedup]) -> Plan {
  names: List<Text> = ["load", "api", "db", "cache"]
  var parts = List<Part>()
  for member, speedup in speedups {
    if speedup > 0 { parts.push(Part { member, process: names[member], speedup }) }
  }

  Plan { parts }
}

// The worker is the bottleneck, the api gains nothing, and one of its trials was discarded.
pub fn two_processes() -> Analysis {
  records = all_kept(:control, [103, 98, 100])
    + all_kept(:placebo, [99, 101])
    + all_kept(:speed_up(0, 25), [104, 102])
    + [kept(:speed_up(0, 50), 100), discarded(:speed_up(0, 50))]
    + all_kept(:speed_up(0, 75), [90, 92])
    + all_kept(:speed_up(1, 25), [130, 134])
    + all_kept(:speed_up(1, 50), [150, 150])
    + all_kept(:speed_up(1, 75), [149, 147])
  analysis.analyze(records, [tried(0, "api", [25, 50, 75]), tried(1, "worker", [25, 50, 75])])
    else panic("three controls")
}

// Neither api nor db gains much alone. The plans are a gain, no clear effect, a loss and too few
// runs.
pub fn four_plans() -> Analysis {
  plans: List<Plan> = [
    plan_of([0, 50, 50]),
    plan_of([0, 50, 20, 10]),
    plan_of([5, 0, 20]),
    plan_of([5, 50]),
  ]
  records = all_kept(:control, [103, 98, 100])
    + all_kept(:placebo, [99, 101])
    + all_kept(:speed_up(1, 50), [120, 120])
    + all_kept(:speed_up(2, 50), [100, 102])
    + all_kept(:plan(plans[0]), [190, 200, 900])
    + all_kept(:plan(plans[1]), [104, 102])
    + all_kept(:plan(plans[2]), [90, 92])
    + [kept(:plan(plans[3]), 300), discarded(:plan(plans[3]))]
  analysis.analyze(records, [tried(1, "api", [50]), tried(2, "db", [50])], plans: plans)
    else panic("three controls")
}
