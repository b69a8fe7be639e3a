// What a trial needs from a running workload.
import io
import ./jobs { NotACount, Progress }
import ./procfs { Process, ProcessId }
import ./stopwatch { Activity }

// One of the cooperating processes, together with whatever it starts.
pub data Member {
  name: Text,
  command: Text,
  // It starts short-lived processes as part of its work, so their ends aren't deaths.
  has_helpers: Bool = false,
}

// Members are named by their position in the list that the workload was started from.
pub trait Workload {
  activity(edit self, member: Size) -> Activity fails io.Error
  pause(edit self, member: Size) fails io.Error
  resume(edit self, member: Size) fails io.Error

  // Returns the member's live processes, or none if its command has ended.
  survey(edit self, member: Size) -> List<Process>? fails io.Error

  // Returns the most threads that a survey has found in the member. Each process has at least one.
  crowd(self, member: Size) -> Size

  is_alive(self, id: ProcessId) -> Bool fails io.Error
  progress(edit self) -> Progress fails io.Error | NotACount
}
