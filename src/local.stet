// Runs the workload as real processes on this machine, and pauses them with SIGSTOP.
import error
import exec { Exec }
import io
import system
import tasks
import unix { ProcessControl, SignalKind }
import ./jobs { JobFile, Progress }
import ./proc_files { ProcFiles }
import ./procfs { Process, ProcessId }
import ./stopwatch { Activity }
import ./workload { Member, Workload }

// How long a process gets to exit after SIGTERM.
pub const grace = 2s

// A thread has two files in /proc that are read, so this is plenty for any crowd that can be
// followed.
const most_open_files = 1024

// Up to this many threads can be listed at every look.
const small_crowd = 32

// A member's command, and everything that it has started.
type Tree {
  child: exec.Child,
  // The command's shell, which leads a process group. It's none if the command ended at once.
  shell: Process?,
  files: ProcFiles,
  // The live processes that surveys have found.
  known: Set<ProcessId> = Set(),
  // Those outside the shell's group, which need their own signals.
  strays: Set<ProcessId> = Set(),
  has_brief_strays: Bool = false,  // One of them has ended.
  is_paused: Bool = false,
  crowd: Size = 0,
  listing: List<Process> = [],   // The latest.
  has_lost_child: Bool = false,  // One has ended without being waited for.
  runner: (Int, Int)? = none,    // The process and the thread that were last seen running.
}

pub type LocalWorkload { trees: List<Tree>, job_file: JobFile }

// Whatever becomes of this program, even SIGKILL, each tree's keeper then kills the whole tree. The
// keeper is the shell's parent, and adopts the tree's orphans.
pub fn LocalWorkload.start(members: [Member], take job_file: JobFile) -> LocalWorkload {
  options = exec.Start { error: :inherit, group: :tree(0s), ends_group: :after(grace) }
  var trees = List<Tree>()
  for member in members {
    child = match exec.start(exec.any_shell("/bin/sh", member.command), options) {
      :started(started) => started
      :not_runnable => fail error.other("/bin/sh can't be run")
      :failed(cause) => fail error.other("couldn't start {member.name}: {cause}")
    }

    shell = procfs.find(Exec.pid(child))
    trees.push(Tree { child, shell, files: ProcFiles.new(room_for_files(members.size)) })
  }

  LocalWorkload { trees, job_file }
}

// The members share half of the files that this program may have open.
fn room_for_files(member_count: Size) -> Int {
  :ok(allowed, _) = unix.Process.resource_limit(:files) else return 0
  min(allowed / 2 / member_count, most_open_files)
}

// Returns once all the processes are gone, so that the next trial finds their ports and files free.
pub fn LocalWorkload.stop(take self) {
  // All are told at once, so that none complains that another has gone. One that can't be signaled
  // is left to its keeper.
  for tree in @trees { _ = Exec.signal(tree.child, :term, true) }
  for edit tree in @trees {
    tree.resume() catch _ {}
  }

  tasks.uncanceled(grace, () => {
    for tree in @trees { _ = exec.wait_for_end(tree.child) }
  })

  for tree in @trees {
    _ = exec.stop(tree.child, :kill, 0s)
    tree.kill_leftovers()
  }
}

// There are none unless the keeper was killed.
fn Tree.kill_leftovers(self) {
  claim never uses ProcessControl except [ProcessControl.signal_exact]
  claim before ProcessControl.signal_exact(pid, start_time, _) {
    @known.has(ProcessId { pid, start_time })
  }

  for id in @known {
    _ = ProcessControl.signal_exact(id.pid, id.start_time, :kill)
  }
}

// Returns the keeper and then its descendants, or none once the command has ended.
fn Tree.family(edit self) -> List<Process>? {
  // They all descend from this program.
  claim if succeeds and result is some(processes) {
    procfs.is_one_family(processes)
      and processes.size > 0
      and any unix.Process.pid returned own { processes[0].parent == own }
  }

  shell = try @shell
  family = procfs.family(edit @files, shell.parent)

  // If the keeper was killed, that pid may be a stranger's, or that of whoever adopted the shell.
  if family.first()?.parent != unix.Process.pid() { return none }
  if not procfs.is_alive(shell.id) { return none }

  @take_note_of(family)
  family
}

fn Tree.take_note_of(edit self, family: [Process]) {
  for process in family {
    if process.running_thread is some(thread) { @runner = (process.id.pid, thread) }
  }

  if not @has_lost_child { @has_lost_child = has_lost_child(@listing, family) }
  @listing = copy family
}

// /proc doesn't show that a parent has set SA_NOCLDWAIT. But a child that was waited for adds to
// its parent's count of page faults, which was read before the child was listed.
fn has_lost_child(earlier: [Process], now: [Process]) -> Bool {
  still_listed = Set.of(now.map(process => process.id))
  for child in earlier {
    if child.has_ended or still_listed.has(child.id) { continue }
    parent = earlier.first_where(process => process.id.pid == child.parent) else continue
    if parent.ignores_children or procfs.find(child.id.pid)?.id == child.id { continue }

    // The parent is read again, since it may have waited for the child during the listing.
    since = procfs.find(parent.id.pid) else continue
    if since.id == parent.id
        and not since.has_ended
        and since.children_faults == parent.children_faults {
      return true
    }
  }

  false
}

fn Tree.listed_activity(self) -> Activity {
  Activity {
    cpu: @listing.sum(process => process.cpu),
    is_running: @listing.any(process => process.running_thread is not none),
    processes: @listing.size,
    loses_cpu: @has_lost_child
      or @listing.any(
        parent => parent.ignores_children and @listing.any(child => child.parent == parent.id.pid)
      ),
  }
}

fn Tree.look(edit self) -> Activity {
  // Listing a paused crowd would find nothing new, and would make its pause end late.
  if @is_paused { return Activity { ..@listed_activity(), is_running: false } }

  // In a crowd, one running thread settles it, and the surveys keep the CPU time up to date.
  if @crowd > small_crowd
      and @runner is some((pid, thread))
      and procfs.is_running(edit @files, pid, thread) {
    return Activity { ..@listed_activity(), is_running: true }
  }

  if @family() is none { return Activity { cpu: 0, is_running: false } }
  @listed_activity()
}

fn Tree.signal(self, kind: SignalKind) {
  claim never uses ProcessControl except [ProcessControl.signal_exact]
  claim before ProcessControl.signal_exact(pid, start_time, _) {
    @strays.has(ProcessId { pid, start_time })
  }

  // Every stray gets the signal.
  claim if succeeds {
    every stray in @strays {
      ProcessControl.signal_exact(stray.pid, stray.start_time, kind) called
    }
  }

  if Exec.signal(@child, kind, true) is :failed(cause) { check_signal(Exec.pid(@child), cause) }
  for stray in @strays { signal_stray(stray, kind) }
}

fn signal_stray(stray: ProcessId, kind: SignalKind) {
  if ProcessControl.signal_exact(stray.pid, stray.start_time, kind) is :failed(cause) {
    check_signal(stray.pid, cause)
  }
}

// A process that has gone is left for the roster to notice.
fn check_signal(pid: Int, cause: system.FsError) {
  if cause is not :missing {
    fail io.Error { path: "signaling process {pid}", reason: cause }
  }
}

fn Tree.pause(edit self) {
  @is_paused = true
  @signal(:stop)

  // Strays that come and go could do all their work between surveys. This one comes last, so that
  // their parents can't start more. Other trees are spared it, since its time isn't subtracted.
  if @has_brief_strays { _ = @survey() }
}

fn Tree.resume(edit self) {
  @is_paused = false
  @signal(:cont)
}

spec fn was_in_family(id: ProcessId) -> Bool {
  any Tree.family returned some(family) { family.any(process => process.id == id) }
}

fn Tree.survey(edit self) -> List<Process>? {
  // Only a descendant is signaled, or is noted for later signals.
  claim never uses ProcessControl except [ProcessControl.signal_exact]
  claim before ProcessControl.signal_exact(pid, start_time, _) {
    was_in_family(ProcessId { pid, start_time })
  }

  claim every stray in @strays { (old @strays).has(stray) or was_in_family(stray) }
  claim every id in @known { (old @known).has(id) or was_in_family(id) }

  shell = try @shell
  family = try @family()
  own = family.filter(process => process.id.pid != shell.parent)
  live = own.filter(process => not process.has_ended)

  // A survey can miss a live process, and one that was forgotten during a pause would stay frozen.
  listed = Set.of(live.map(process => process.id))
  @known.retain(id => listed.has(id) or procfs.is_alive(id))
  stray_count = @strays.size
  @strays.retain(stray => @known.has(stray))
  if @strays.size < stray_count { @has_brief_strays = true }

  for process in live {
    @known.add(process.id)
    if process.group == shell.id.pid or @strays.has(process.id) { continue }

    // It may have missed the group's latest signal, whichever that was.
    @strays.add(process.id)
    signal_stray(process.id, if @is_paused { :stop } else { :cont })
  }

  // Even a process that has ended has to be listed, until it's waited for.
  @crowd = max(@crowd, own.sum(process => process.threads))
  live
}

pub LocalWorkload is Workload {
  fn activity(edit self, member: Size) -> Activity { @trees[member].look() }
  fn pause(edit self, member: Size) { @trees[member].pause() }
  fn resume(edit self, member: Size) { @trees[member].resume() }
  fn survey(edit self, member: Size) -> List<Process>? { @trees[member].survey() }
  fn crowd(self, member: Size) -> Size { @trees[member].crowd }
  fn is_alive(self, id: ProcessId) -> Bool { procfs.is_alive(id) }

  fn progress(edit self) -> Progress { @job_file.progress() }
}
