// Reads processes and their descendants from /proc.
import io
import ./pauses { Micros }
import ./proc_files { Name, ProcFiles, unless_vanished }

// Linux reports CPU time in hundredths of a second, whatever the kernel's own tick.
const micros_per_tick = 10_000

// SIGCHLD is signal 17.
const child_signal_bit = 1 << 16

// With its start time, a pid names one process even after the number has been reused.
pub data ProcessId { pid: Int, start_time: Int }

pub data Process {
  id: ProcessId,
  name: Text,
  parent: Int,
  group: Int,
  threads: Int,
  cpu: Micros,           // Includes all its threads, and the children that it has waited for.
  running_thread: Int?,  // One that's on a CPU or waiting for one.
  has_ended: Bool,       // Still listed, but only because its parent hasn't waited for it.
  // It ignores SIGCHLD, so its children vanish as they end, and their CPU time goes with them.
  ignores_children: Bool,
  // The page faults of the children that it has waited for. Even the briefest child has some.
  children_faults: Int,
  // Where its program's stack starts, which is chosen at random by each exec.
  stack: Int?,
}

// Parses the `stat` file of a process or a thread, whose fields proc(5) numbers from 1.
fn parse_stat(line: [u8]) -> Process? {
  // The name can hold any bytes, including spaces and parentheses.
  (head, some(tail)) = line.cut_last(')') else return none
  (pid, some(name)) = head.cut('(') else return none
  fields = tail.words().list()
  state = try fields.first()
  threads = try field(fields, 20)

  var ticks = 0
  for number in 14..=17 { ticks = try ticks.checked_add(try field(fields, number)) }

  // The code's address is 0 while there's no program, and 1 if addresses are hidden.
  has_program = (try field(fields, 26)) > 1

  id = ProcessId { pid: try pid.trim().to_int(), start_time: try field(fields, 22) }
  Process {
    id,
    name: name.utf8_lossy(),
    parent: try field(fields, 4),
    group: try field(fields, 5),
    threads,
    cpu: try Micros.of(try ticks.checked_mul(micros_per_tick)),
    running_thread: if state == "R" { id.pid } else { none },
    // A process whose first thread has exited shows as a zombie while the others go on.
    has_ended: (state == "Z" or state == "X") and threads <= 1,
    ignores_children: (try field(fields, 33)) & child_signal_bit != 0,
    children_faults: try field(fields, 11),
    stack: if has_program { try field(fields, 28) } else { none },
  }
}

fn field(after_name: [[u8]], number: Int) -> Int? { (try after_name.get(number - 3)).to_int() }

fn read_stat(edit files: ProcFiles, name: Name) -> Process? {
  line = try files.read(name)
  parse_stat(line) else fail io.error(name.path(), :invalid)
}

fn read_process(edit files: ProcFiles, pid: Int) -> Process? {
  claim if succeeds and result is some(process) { process.id.pid == pid }

  process = try read_stat(edit files, :stat(pid))
  if process.id.pid != pid { fail io.error(Name.stat(pid).path(), :invalid) }
  process
}

// Returns none if there's no such process. Only its first thread counts for `running_thread`.
pub fn find(pid: Int) -> Process? {
  claim if succeeds and result is some(process) { process.id.pid == pid }

  var files = ProcFiles.new(room: 0)
  read_process(edit files, pid)
}

pub fn is_alive(id: ProcessId) -> Bool {
  find(id.pid) is some(process) and process.id == id and not process.has_ended
}

fn threads_of(process: Process) -> List<Int> {
  if process.threads == 1 { return [process.id.pid] }

  folder: Path = "/proc/{process.id.pid}/task"
  names = unless_vanished(folder, () => io.list_names(folder)) else return []
  names.filter_map(name => name.to_int())
}

// Tries the newest threads first, since one that was started for a single job is soon gone.
fn find_running_thread(edit files: ProcFiles, process: Process) -> Int? {
  for thread in reverse threads_of(process) {
    if is_running(edit files, process.id.pid, thread) { return thread }
  }

  none
}

pub fn is_running(edit files: ProcFiles, pid: Int, thread: Int) -> Bool {
  read_stat(edit files, :thread_stat(pid, thread))?.running_thread is not none
}

// Each process but the first is a child of an earlier one, so all descend from the first.
pub spec fn is_one_family(processes: [Process]) -> Bool {
  every at in 1..processes.size {
    any earlier in processes[..at] { earlier.id.pid == processes[at].parent }
  }
}

// Returns the process `root` and all its descendants. One that starts or ends meanwhile may be
// missed, and so may its siblings, so ask `is_alive` before concluding that one is gone.
pub fn family(edit files: ProcFiles, root: Int) -> List<Process> {
  claim if succeeds { is_one_family(result) }

  var found = List<Process>(), waiting: List<Int> = [root]
  var pids = Set<Int>(), threads = Set<Int>()
  while waiting.pop() is some(pid) {
    invariant every known in pids {
      any process in found { process.id.pid == known }
    }

    if pids.has(pid) { continue }
    var process = read_process(edit files, pid) else continue

    // A child may have ended since it was listed, and its pid may be a stranger's by now.
    if not found.is_empty() and not pids.has(process.parent) { continue }

    for thread in threads_of(process) {
      threads.add(thread)
      children = files.read(:children(pid, thread)) else continue
      waiting.append(children.words().filter_map(word => word.to_int()))
    }

    // This goes stale quickest, so it's read last.
    if process.threads > 1 {
      process.running_thread = find_running_thread(edit files, process)
    }

    pids.add(pid)
    found.push(process)
  }

  files.close_all_but(threads)
  found
}

// Kernels that were built without CONFIG_PROC_CHILDREN don't.
pub fn lists_children() -> Bool { io.exists("/proc/thread-self/children") }
