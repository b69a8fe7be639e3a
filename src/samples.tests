// Made-up trials, for the tests of what's concluded and shown.
import ./trial { Measurement, Record, Treatment }

// A trial that took two seconds, of which one was paused.
pub fn kept(treatment: Treatment, jobs_per_second: Size) -> Record {
  measured = Measurement { jobs: jobs_per_second, elapsed: 2_000_000, delay: 1_000_000 }
  Record { treatment, outcome: :kept(measured) }
}

pub fn discarded(treatment: Treatment) -> Record {
  Record { treatment, outcome: :discarded(:death(:command_ended("api"))) }
}

pub fn all_kept(treatment: Treatment, jobs_per_second: [Size]) -> List<Record> {
  jobs_per_second.map(jobs => kept(treatment, jobs))
}
