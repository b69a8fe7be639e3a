// Finds the traces that a death leaves between one listing of the processes and the next.
import ./procfs { Process, ProcessId }

pub type Trace = child_ended

// How each process looked when it was last listed.
pub type Traces { latest: Map<ProcessId, Process> = Map() }

pub fn Traces.new() -> Traces { Traces {} }

// Returns what has happened to the process since it was last listed, or else since it started.
pub fn Traces.update(edit self, process: Process) -> Trace? {
  earlier_faults = @latest.get(process.id)?.children_faults else 0
  @latest[process.id] = process
  if process.children_faults != earlier_faults { :child_ended } else { none }
}
