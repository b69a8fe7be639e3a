import system { FakeDisk }

// Fields 25 to 52 of a real process.
const rest = "18446744073709551615 94454958141440 94454958161321 140720892247264 0 0 0 0 65536 0 0 0 0 17 3 0 0 0 0 0 94454958177328 94454958178944 94455015596032 140720892254719 140720892254760 140720892254760 140720892256235 0"

fn stat_line(pid: Int, state: Str, name: Str = "app", threads: Int = 1, parent: Int = 7) -> Text {
  "{pid} ({name}) {state} {parent} 8 9 0 -1 4194304 103 56 0 0 100 20 3 4 20 0 {threads} 0 8218 3133440 382 {rest}\n"
}

test "a stat line is read, whatever the process calls itself" {
  name = each("app", "", "a b", "x) S 1 (y", "\n")
  expect parse_stat(stat_line(42, "R", name).bytes) == Process {
    id: ProcessId { pid: 42, start_time: 8218 },
    name,
    parent: 7,
    group: 8,
    threads: 1,
    cpu: 1_270_000,
    running_thread: 42,
    has_ended: false,
    ignores_children: true,
    children_faults: 56,
    stack: 140720892247264,
  }
}

test "a stat line that's cut short is refused" {
  line = stat_line(42, "S")
  expect parse_stat(line[..each(0..60)].bytes) is none
}

// Process 10 has two threads. The second is running and started 12, which started the zombie 13.
// The first lists the child 11, which has since gone. Process 20 is unrelated.
fn machine() -> FakeDisk {
  var disk = FakeDisk.new()
  for (path, text) in [
    ("10/stat", stat_line(10, "Z", threads: 2)),
    ("10/task/10/children", "11 "),
    ("10/task/15/stat", stat_line(15, "R")),
    ("10/task/15/children", "12 "),
    ("12/stat", stat_line(12, "S", parent: 10)),
    ("12/task/12/children", "13 "),
    ("13/stat", stat_line(13, "Z", parent: 12)),
    ("20/stat", stat_line(20, "R")),
  ] {
    disk.files["/proc/{path}"] = copy text.bytes
  }

  disk
}

with Fs, Disk, FileInfo, FileControl = machine()

fn family_of(root: Int) -> List<Process> {
  var files = ProcFiles.new(room: 100)
  family(edit files, root)
}

test "a family has the descendants of every thread" {
  expect family_of(10).map(process => (process.id.pid, process.running_thread))
    == [(10, some(15)), (12, none), (13, none)]
  expect family_of(11).is_empty()
}

test "a zombie, a missing process and a reused pid aren't alive" {
  expect is_alive(ProcessId { pid: 12, start_time: 8218 })
  expect not is_alive(ProcessId { pid: 12, start_time: 8217 })
  expect not is_alive(ProcessId { pid: 11, start_time: 8218 })
  expect not is_alive(ProcessId { pid: 13, start_time: 8218 })
}

test "a process lives on after its first thread exits" {
  expect is_alive(ProcessId { pid: 10, start_time: 8218 })
}

test "a stat file that names another process is refused" {
  io.save("/proc/13/stat", stat_line(1, "S", parent: 12))
  expect family_of(10) fails io.Error { reason: :invalid, .. }
}
