// What a trial needs from a running workload.
import io
import ./jobs { NotACount, Progress }
import ./pacer { Activity }

// One of the cooperating processes, together with whatever it starts.
pub data Member { name: Text, command: Text }

// Members are named by their position in the list that the workload was started from.
pub trait Workload {
  activity(self, member: Size) -> Activity fails io.Error
  pause(edit self, member: Size) fails io.Error
  resume(edit self, member: Size) fails io.Error
  progress(edit self) -> Progress fails io.Error | NotACount
}
