// These tests run one member on a made-up machine, where a process can change at an exact moment.
import exec { FakeChildren, FakeExec, FakeStreams, Script, Scripts }
import sim
import system { FakeDisk }
import unix { Children, FakeProcess }
import ./roster { Death, Roster }
import ./stopwatch { Stopwatch }

with Fs, Disk, FileInfo, FileControl = FakeDisk.new()
with Exec, Scripts = FakeExec.new(), Net = FakeStreams.new(), Children = FakeChildren.new()
with unix.Process, ProcessControl = FakeProcess.new()

const keeper = 100
const shell = unix.first_child_pid

data Task {
  parent: Int,
  group: Int,
  start_time: Int = 1,
  name: Text = "app",
  threads: Int = 1,
  stack: Int = 0x7ffc_0000_0000,  // It moves when a program is loaded.
  is_loading: Bool = false,
  cpu_ms: Int = 0,
  // The totals of the children that it has waited for.
  children_cpu_ms: Int = 0,
  children_faults: Int = 0,
  ignores_children: Bool = false,
  is_running: Bool = false,
  is_zombie: Bool = false,
  is_stopped: Bool = false,
  signals: List<SignalKind> = [],
}

data Machine {
  tasks: Map<Int, Task>,
  deaths: Int = 0,  // Among the member's processes.
}

// Adds the keeper and the shell to `others`, and starts a member that has them.
fn start_among(others: [(Int, Task)], ignores_signals: Bool = false) -> (Machine, LocalWorkload) {
  var machine = Machine { tasks: Map.of_pairs(copy others) }
  machine.tasks[keeper] = Task { parent: unix.Process.pid(), group: keeper }
  machine.tasks[shell] = Task { parent: keeper, group: shell }
  machine.publish()

  Exec.register("/bin/sh", Script { steps: [:sleep(1h)], ignores_signals })
  members: List<Member> = [Member { name: "api", command: "serve" }]
  (machine, LocalWorkload.start(members, JobFile.open("jobs", :log)))
}

// Shows the machine's processes in /proc. A file that's still open has nothing to read once its
// process has gone.
fn Machine.publish(self) {
  io.make_folders("/proc")
  for pid in io.list_names("/proc").filter_map(name => name.to_int()) {
    if @tasks.has(pid) { continue }
    rewrite_stat(pid, "")
    list_children(pid, [])
    io.remove_tree("/proc/{pid}")
  }

  ProcessControl.live_pids = @tasks.keys()
  for pid, task in @tasks {
    ProcessControl.start_times[pid] = task.start_time
    io.make_folders("/proc/{pid}/task/{pid}")
    rewrite_stat(pid, task.stat_line(pid))
    list_children(pid, @tasks.keys().filter(other => @tasks[other].parent == pid))
  }
}

fn rewrite_stat(pid: Int, line: Str) {
  rewrite("/proc/{pid}/stat", line)
  rewrite("/proc/{pid}/task/{pid}/stat", line)
}

fn rewrite(path: Path, text: Str) {
  file = io.open_to_write(path)
  file.resize(0)
  file.write_at(0, text)
}

// The fields are numbered as in proc(5).
fn Task.stat_line(self, pid: Int) -> Text {
  state = if @is_zombie { "Z" } else if @is_running { "R" } else { "S" }
  var fields = List.filled(53, 0)
  fields[4] = @parent
  fields[5] = @group
  fields[11] = @children_faults
  fields[14] = @cpu_ms / 10
  fields[16] = @children_cpu_ms / 10
  fields[20] = @threads
  fields[22] = @start_time
  fields[26] = if @is_loading { 0 } else { 0x40_0000 }
  fields[28] = @stack
  fields[33] = if @ignores_children { 0x1_1000 } else { 0x1000 }  // SIGCHLD and SIGPIPE.
  "{pid} ({@name}) {state} {fields[4..].map(field => "{field}").join(" ")}"
}

fn list_children(parent: Int, children: [Int]) {
  rewrite("/proc/{parent}/task/{parent}/children", children.map(pid => "{pid}").join(" "))
}

// Delivers the signals that have been sent since the last call.
fn Machine.deliver(edit self) {
  for kind in Exec.signals {
    for pid in @tasks.keys() {
      if @tasks[pid].group == shell { @tasks[pid].receive(kind) }
    }
  }

  for sent in ProcessControl.sent_signals { @tasks[sent.pid].receive(sent.what) }
  Exec.signals = []
  ProcessControl.sent_signals = []
}

fn Task.receive(edit self, kind: SignalKind) {
  @signals.push(kind)
  if kind is :stop | :cont { @is_stopped = kind is :stop }
}

fn Machine.stopped(edit self) -> List<Int> {
  @deliver()
  @tasks.keys().filter(pid => @tasks[pid].is_stopped).sorted()
}

// A child in the shell's group, a child in a group of its own, and an orphan in another.
const child = 11
const stray = 12
const orphan = 13

// A short-lived process, which a test starts when it needs one.
const helper = 14

// A process that has nothing to do with the workload.
const stranger = 50

fn descendants() -> List<(Int, Task)> {
  [
    (child, Task { parent: shell, group: shell }),
    (stray, Task { parent: shell, group: stray }),
    (orphan, Task { parent: keeper, group: orphan }),
  ]
}

test "each pause and each resume reaches all of a member's processes, in any group" {
  var (machine, workload) = start_among(descendants())
  for _ in 0..3 {
    _ = workload.survey(0)
    workload.pause(0)
    expect machine.stopped() == [child, stray, orphan, shell]
    workload.resume(0)
    expect machine.stopped() == []
  }
}

test "a member that's stopped during a pause is woken, with SIGTERM waiting for it" {
  var (machine, workload) = start_among(descendants())
  _ = workload.survey(0)
  workload.pause(0)
  workload.stop()
  expect machine.stopped() == []
  expect machine.tasks[child].signals[..3] == [:stop, :term, :cont]
}

test "a process that leaves the group during a pause is woken by the next survey" {
  var (machine, workload) = start_among(descendants())
  workload.pause(0)
  expect machine.stopped().has(child)

  machine.tasks[child].group = child
  machine.publish()
  workload.resume(0)
  _ = workload.survey(0)
  expect machine.stopped() == []
}

test "a stray that one survey misses during a pause is still resumed" {
  var (machine, workload) = start_among(descendants())
  _ = workload.survey(0)
  workload.pause(0)

  // /proc can skip a child when one of its siblings ends.
  list_children(shell, [child])
  _ = workload.survey(0)
  workload.resume(0)
  expect machine.stopped() == []
}

test "a stray that's first found during a pause joins it" {
  var (machine, workload) = start_among(descendants())
  workload.pause(0)
  _ = workload.survey(0)
  expect machine.stopped() == [child, stray, orphan, shell]
  workload.resume(0)
  expect machine.stopped() == []
}

test "a helper that a stray started since the last survey is paused too" {
  var (machine, workload) = start_among(descendants())
  machine.change(:fork(stray, helper), now: 2)
  _ = workload.survey(0)
  machine.deliver()
  machine.change(:exit(helper), now: 3)
  _ = workload.survey(0)

  machine.change(:fork(stray, helper), now: 4)
  workload.pause(0)
  expect machine.stopped() == [child, stray, orphan, helper, shell]
  workload.resume(0)
  expect machine.stopped() == []
}

test "a stray that has ended is forgotten" {
  var (machine, workload) = start_among(descendants())
  _ = workload.survey(0)
  _ = machine.tasks.swap_remove(stray)
  machine.publish()
  _ = workload.survey(0)
  expect workload.trees[0].strays.map(id => id.pid) == [orphan]
}

test "a member's CPU time is the sum of its processes', and it runs if any of them does" {
  var (machine, workload) = start_among(descendants() + [(stranger, Task { parent: 1, group: 1 })])

  // The keeper holds the time of the orphans that have ended.
  for (pid, ticks) in [
    (shell, 1),
    (child, 2),
    (stray, 4),
    (orphan, 8),
    (keeper, 16),
    (stranger, 32),
  ] {
    machine.tasks[pid].cpu_ms = 10 * ticks
  }

  running = each(shell, child, stray, orphan, stranger)
  machine.tasks[running].is_running = true
  machine.publish()
  expect workload.activity(0)
    == Activity { cpu: 310_000, is_running: running != stranger, processes: 5 }
}

test "CPU time is lost only if a process that ignores SIGCHLD has a child" {
  var (machine, workload) = start_among(descendants())
  pid = each(shell, child)
  machine.tasks[pid].ignores_children = true
  machine.publish()
  expect workload.activity(0).loses_cpu == (pid == shell)
}

test "a survey lists a member's processes until its command ends" {
  var (machine, workload) = start_among(descendants())
  found = workload.survey(0) else panic("the shell is alive")
  expect found.map(process => process.id.pid).sorted() == [child, stray, orphan, shell]

  if each(false, true) {
    machine.tasks[shell].start_time += 1
  } else {
    _ = machine.tasks.swap_remove(shell)
  }

  machine.publish()
  expect workload.survey(0) is none
}

test "a process that has ended is dead even if nobody has waited for it" {
  var (machine, workload) = start_among(descendants())
  id = ProcessId { pid: child, start_time: 1 }
  expect workload.is_alive(id)

  machine.tasks[child].is_zombie = true
  machine.publish()
  expect not workload.is_alive(id)
  expect workload.survey(0)?.size == 3

  machine.tasks[shell].is_zombie = true
  machine.publish()
  expect workload.survey(0) is none
}

test "a refused signal is an error, so that no pause is counted that didn't happen" {
  var (_, workload) = start_among(descendants())
  _ = workload.survey(0)
  if each(false, true) {
    Exec.signal.answer_next(:failed(:denied))
  } else {
    ProcessControl.signal_exact.answer_next(:failed(:denied))
  }

  expect workload.pause(0) fails io.Error { reason: :denied, .. }
}

test "a stray that ends just before its signal doesn't keep it from the others" {
  var (machine, workload) = start_among(descendants())
  _ = workload.survey(0)
  machine.deliver()
  _ = machine.tasks.swap_remove(each(stray, orphan))
  machine.publish()
  workload.pause(0)
  expect machine.stopped().size == 3
}

test "a command that ignores SIGTERM is killed two seconds later" {
  sim.set_max_delay(0ms)
  (_, workload) = start_among([], ignores_signals: true)
  began = Clock.monotonic()
  workload.stop()
  expect Clock.monotonic() - began == 2s
  expect Exec.signals[..3] == [:term, :cont, :kill]
}

test "a stranger that takes a listed child's pid isn't signaled" {
  var (machine, workload) = start_among([(stranger, Task { parent: 1, group: 1 })])
  list_children(shell, [stranger])
  _ = workload.survey(0)
  workload.pause(0)
  expect machine.stopped() == [shell]
  expect machine.tasks[stranger].signals == []
}

test "a keeper's pid that has passed to a stranger leads to nobody" {
  var (machine, workload) = start_among([(child, Task { parent: keeper, group: child })])
  machine.tasks[keeper] = Task { parent: 1, group: keeper, start_time: 2 }
  machine.tasks[shell].parent = 1
  machine.publish()
  expect workload.survey(0) is none
  workload.stop()
  machine.deliver()
  expect machine.tasks[child].signals == []
}

type Pid = Int where 11 <= it <= 14

type Step =
  | fork(parent: Pid, child: Pid)  // From the shell, if there's no such parent.
  | fork_and_exit(parent: Pid, child: Pid)
  | start_stranger(Pid)
  | leave_group(Pid)
  | exit(Pid)
  | survey
  | pause
  | resume

type Steps = List<Step> where it.size <= 24

// A stranger is in group 1, and a member's processes never are.
fn Machine.change(edit self, step: Step, now: Int) {
  match step {
    :fork(from, pid) => if not @tasks.has(pid) {
      parent: Int = if @tasks.has(from) { from } else { shell }
      @tasks[pid] = Task { parent, group: @tasks[parent].group, start_time: now }
    }
    :fork_and_exit(from, pid) => if not @tasks.has(pid) {
      @change(:fork(from, pid), now)
      @change(:exit(pid), now)
    }
    :start_stranger(pid) => if not @tasks.has(pid) {
      @tasks[pid] = Task { parent: 1, group: 1, start_time: now }
    }
    :leave_group(pid) => if edit @tasks.get(pid) is some(task) and task.group != 1 {
      task.group = pid
    }
    :exit(pid) => if @tasks.swap_remove(pid) is some(ended) {
      if ended.group != 1 { @deaths += 1 }
      if edit @tasks.get(ended.parent) is some(parent) { parent.children_faults += 20 }
      for other in @tasks.keys() {
        if @tasks[other].parent == pid {
          @tasks[other].parent = if ended.group == 1 { 1 } else { keeper }
        }
      }
    }
    :survey | :pause | :resume => return
  }

  @publish()
}

fn Machine.play(edit self, step: Step, edit workload: LocalWorkload, now: Int) {
  @change(step, now)
  if step is :survey { _ = workload.survey(0) }
  if step is :pause { workload.pause(0) }
  if step is :resume { workload.resume(0) }
  @deliver()
}

fn Machine.is_just_the_member_stopped(self) -> Bool {
  @tasks.all((pid, task) => task.is_stopped == (task.group != 1 and pid != keeper))
}

test "as pids are reused, no stranger is signaled and nobody is left frozen" (steps: Steps) {
  var (machine, workload) = start_among(descendants())
  for at, step in steps + [:pause, :survey, :resume] {
    machine.play(step, edit workload, now: at + 2)
    expect machine.tasks.all(
      (pid, task) => task.signals.is_empty() or (task.group != 1 and pid != keeper)
    )
  }

  expect machine.stopped() == []

  // By now every one of the member's processes is known.
  workload.pause(0)
  machine.deliver()
  expect machine.is_just_the_member_stopped()
}

test "once strays are known to come and go, a pause stops every process, listed or not" (
  steps: Steps,
) {
  var (machine, workload) = start_among(descendants())
  for at, step in [Step.survey, :exit(orphan), :survey] + steps + [:pause] {
    machine.play(step, edit workload, now: at + 2)
    if step is :pause { expect machine.is_just_the_member_stopped() }
  }
}

test "without its keeper, a stop still kills every listed process and no stranger" (steps: Steps) {
  var (machine, workload) = start_among(descendants())
  for at, step in steps + [:survey] { machine.play(step, edit workload, now: at + 2) }

  // The shell dies with the keeper, and its group can't be signaled any more.
  for pid in [keeper, shell] { _ = machine.tasks.swap_remove(pid) }
  machine.publish()
  expect workload.survey(0) is none
  workload.stop()
  Exec.signals = []

  machine.deliver()
  expect machine.tasks.all((_, task) => task.signals.has(:kill) == (task.group != 1))
}

// A process works for a few milliseconds, and then may end. If it isn't there, the shell starts it.
data Turn { pid: Int, ms: Int, ends: Bool }

// What the shell does about its children's ends. /proc doesn't show SA_NOCLDWAIT.
type Reaping = waits | ignores_sigchld | sets_nocldwait

// Returns the running time that's found by a look at the end of each turn, in milliseconds.
fn running_ms_in(turns: [Turn], reaping: Reaping) -> Int {
  var (machine, workload) = start_among([])
  machine.tasks[shell].ignores_children = reaping is :ignores_sigchld
  var watch = Stopwatch.new(workload.activity(0).cpu)
  for at, turn in turns {
    edit task =
      machine.tasks.get_or_insert(turn.pid, Task { parent: shell, group: shell, start_time: at })
    task.cpu_ms += turn.ms
    task.is_running = true
    machine.publish()
    watch.observe(1000 * turn.ms, workload.activity(0))

    machine.tasks[turn.pid].is_running = false
    if turn.ends and machine.tasks.swap_remove(turn.pid) is some(ended) and reaping is :waits {
      machine.tasks[shell].children_faults += 20
      machine.tasks[shell].children_cpu_ms += ended.cpu_ms
    }
  }

  watch.running_time() / 1000
}

test "the work of children that nobody waits for is running time" {
  turns = List.filled(10, Turn { pid: helper, ms: 30, ends: true })
  expect running_ms_in(turns, each(:ignores_sigchld, :sets_nocldwait)) == 300
}

test "work that's spread over many processes is running time, though /proc rounds it away" {
  turns = List.filled_by(20, at => Turn { pid: 200 + at, ms: 9, ends: false })
  expect running_ms_in(turns, :waits) == 180
}

type TurnMs = Int where 1 <= it <= 40
type Turns = List<(u8, TurnMs, Bool)> where it.size <= 16

test "all of a member's work is running time, whoever does it and however they end" (
  drawn: Turns,
  reaping: Reaping,
) {
  turns = drawn.map(((worker, ms, ends)) => Turn { pid: 200 + Int(worker), ms, ends })
  expect running_ms_in(turns, reaping) == turns.sum(turn => turn.ms)
}

fn begin_roster(edit workload: LocalWorkload, has_helpers: Bool) -> Roster {
  Roster.begin(edit workload, [Member { name: "api", command: "serve", has_helpers }])
}

test "a child that starts and dies between two checks is a death" {
  var (machine, workload) = start_among(descendants())
  var listed = begin_roster(edit workload, has_helpers: false)
  machine.tasks[child].children_faults += 20
  machine.publish()
  expect listed.check(edit workload) fails Death
}

test "a process that loads its program again has restarted" {
  var (machine, workload) = start_among(descendants())
  var listed = begin_roster(edit workload, has_helpers: false)
  machine.tasks[child].stack += 4096
  machine.publish()
  expect listed.check(edit workload) fails Death
}

test "a check in the middle of an exec leaves the restart to the next one" {
  var (machine, workload) = start_among(descendants())
  var listed = begin_roster(edit workload, has_helpers: false)
  machine.tasks[child] = Task { parent: shell, group: shell, stack: 4096, is_loading: true }
  machine.publish()
  expect listed.check(edit workload) succeeds

  machine.tasks[child].is_loading = false
  machine.publish()
  expect listed.check(edit workload) fails Death.process_restarted("api", "app")
}

test "a check fails just when one of the member's processes has ended, however brief" (
  steps: Steps,
) {
  var (machine, workload) = start_among(descendants())

  // This one ended before the first job.
  machine.change(:exit(child), now: 1)
  var listed = begin_roster(edit workload, has_helpers: false)
  for at, step in steps + [:survey] {
    machine.change(step, now: at + 2)
    if step is not :survey { continue }
    if machine.deaths > 1 {
      expect listed.check(edit workload) fails Death
      return
    }

    expect listed.check(edit workload) succeeds
  }
}

test "with helpers, a member is excused just when one of its processes has ended" (steps: Steps) {
  var (machine, workload) = start_among(descendants())

  // This one ended before the first job.
  machine.change(:exit(child), now: 1)
  var listed = begin_roster(edit workload, has_helpers: true)
  for at, step in steps + [:survey] {
    machine.change(step, now: at + 2)
    if step is not :survey { continue }
    listed.check(edit workload)
    expect listed.excused.has("api") == (machine.deaths > 1)
  }
}

test "with helpers, a restart in the warm-up and an end that nobody waits for are excused" {
  var (machine, workload) = start_among(descendants())
  var listed = begin_roster(edit workload, has_helpers: true)
  if each(false, true) {
    machine.tasks[child].stack += 4096
  } else {
    _ = machine.tasks.swap_remove(child)
  }

  machine.publish()
  listed.check(edit workload)
  expect listed.excused.has("api")
}

// What a process does between two checks.
type Turnover = nothing | rename | load_same_program | load_other_program

type Turnovers = List<Turnover> where it.size <= 8

test "a process that must last has restarted just when it has loaded a program" (
  turnovers: Turnovers,
  has_helpers: Bool,
) {
  var (machine, workload) = start_among(descendants())
  pid = each(shell, child, orphan)
  var listed = begin_roster(edit workload, has_helpers)
  listed.check(edit workload)
  listed.end_warm_up(workload)

  for turnover in turnovers {
    is_restart = turnover is :load_same_program | :load_other_program
    if is_restart { machine.tasks[pid].stack += 4096 }
    if turnover is :rename | :load_other_program { machine.tasks[pid].name += "+" }
    machine.publish()

    if is_restart {
      expect listed.check(edit workload) fails Death
      return
    }

    expect listed.check(edit workload) succeeds
  }
}

test "a new process may pass through a wrapper on the way to its program" {
  var (machine, workload) = start_among([])
  var listed = begin_roster(edit workload, has_helpers: false)
  for at, name in ["sh", "env", "worker"] {
    machine.tasks[child] = Task { parent: shell, group: shell, name, stack: 4096 * (at + 1) }
    machine.publish()
    expect listed.check(edit workload) succeeds
  }
}

type CrowdSize = Size where it <= 40

fn idle_children(count: Size) -> List<(Int, Task)> {
  List.filled_by(count, at => (200 + at, Task { parent: shell, group: shell }))
}

// Opening a file in /proc takes several times as long as reading it.
fn files_opened() -> Int {
  Fs.read.calls.size + Fs.list.calls.size + Disk.open.calls.size
}

test "looks and checks open no file for a process that has been listed" (count: CrowdSize) {
  var (_, workload) = start_among(idle_children(count))
  var listed = begin_roster(edit workload, has_helpers: each(false, true))
  before = files_opened()
  _ = workload.activity(0)
  listed.check(edit workload)

  // Each of the two asks whether the command is still alive.
  expect files_opened() - before == 2
}

test "a member's crowd is the most threads that its processes have had together" (
  count: CrowdSize,
) {
  var (machine, workload) = start_among(idle_children(count))
  for (pid, _) in idle_children(count) { machine.tasks[pid].is_zombie = pid % 2 == 0 }
  for threads in [300, 1] {
    machine.tasks[shell].threads = threads
    machine.publish()
    _ = workload.survey(0)
    expect workload.crowd(0) == 300 + count
  }
}

type Runners = List<(Pid, Bool)> where it.size <= 8

test "a look at a crowd finds it running just when one of its processes is" (runners: Runners) {
  var (machine, workload) = start_among(descendants())
  machine.tasks[shell].threads = 200
  _ = workload.survey(0)
  for at, (pid, is_running) in runners {
    machine.change(:fork(child, pid), now: at + 2)
    machine.tasks[pid].is_running = is_running
    if pid == helper and not is_running { machine.change(:exit(pid), now: at + 2) }
    machine.publish()
    expect workload.activity(0).is_running == machine.tasks.any((_, task) => task.is_running)
  }
}

test "while one process of a crowd runs, a look reads only that one, and a survey adds up the CPU time" {
  var (machine, workload) = start_among(idle_children(40))
  machine.tasks[shell].is_running = true
  machine.tasks[200].cpu_ms = 70
  machine.publish()
  _ = workload.survey(0)

  before = Disk.read_at.calls.size
  expect workload.activity(0) == Activity { cpu: 70_000, is_running: true, processes: 42 }
  expect Disk.read_at.calls.size - before == 1
}

test "a look at a paused member reads nothing, and still has its CPU time" {
  var (machine, workload) = start_among(idle_children(40))
  machine.tasks[shell].is_running = true
  machine.tasks[200].cpu_ms = 70
  machine.publish()
  _ = workload.survey(0)

  workload.pause(0)
  before = Disk.read_at.calls.size
  expect workload.activity(0) == Activity { cpu: 70_000, is_running: false, processes: 42 }
  expect Disk.read_at.calls.size == before

  workload.resume(0)
  expect workload.activity(0).is_running
}

test "no CPU time is taken to be lost while every child that ends is waited for" (steps: Steps) {
  var (machine, workload) = start_among(descendants())
  for at, step in steps {
    machine.play(step, edit workload, now: at + 2)
    expect not workload.activity(0).loses_cpu
  }
}
