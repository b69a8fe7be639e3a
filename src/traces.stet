// Finds the traces that a death or a restart leaves between one listing and the next.
import ./procfs { Process, ProcessId }

pub type Trace = restarted | child_ended

// How a process looked when it was last listed. It's settled once two listings show one program.
data Sighting { process: Process, is_settled: Bool }

pub type Traces { latest: Map<ProcessId, Sighting> = Map() }

pub fn Traces.new() -> Traces { Traces {} }

// Returns what has happened to the process since it was last listed, or else since it started.
pub fn Traces.update(edit self, process: Process) -> Trace? {
  earlier = @latest.get(process.id)
  trace: Trace? = if earlier is some(sighting) and has_restarted(sighting, process) {
    :restarted
  } else if process.children_faults != (earlier?.process.children_faults else 0) {
    :child_ended
  } else {
    none
  }

  // In the middle of an exec there's no program, and the old one mustn't be forgotten.
  if earlier is none or process.stack is not none {
    is_settled = earlier is some(sighting) and sighting.process.stack == process.stack
    @latest[process.id] = Sighting { process, is_settled }
  }

  trace
}

// A wrapper such as `env` loads a program too, but soon after it starts, and under another name.
fn has_restarted(earlier: Sighting, now: Process) -> Bool {
  (some(old_stack), some(new_stack)) = (earlier.process.stack, now.stack) else return false
  new_stack != old_stack and (earlier.is_settled or earlier.process.name == now.name)
}
