// Notices when a process dies or restarts. A restart is a death too, since the old program is gone.
import ./procfs { Process, ProcessId }
import ./traces { Traces }
import ./workload { Member, Workload }

pub type Death =
  | command_ended(member: Text)
  | process_ended(member: Text, process: Text)
  | process_restarted(member: Text, process: Text)  // By exec, so its pid is the same.
  | child_ended(member: Text, parent: Text)         // It was too brief to be listed.

data Resident { member: Text, process: Process }

pub type Roster {
  members: List<Member>,
  // The processes that have to last to the end of the trial.
  required: Map<ProcessId, Resident> = Map(),
  // The first processes of members that have helpers. Those that outlast the warm-up are required.
  on_probation: Map<ProcessId, Resident> = Map(),
  // The listed processes that may end, until they're found to have.
  helpers: Map<ProcessId, Resident> = Map(),
  // The members in which an end or a restart was let pass.
  pub readonly excused: Set<Text> = Set(),
  traces: Traces = Traces.new(),
}

spec fn has_all(list: Map<ProcessId, Resident>, some_of: Map<ProcessId, Resident>) -> Bool {
  every id, _ in some_of { list.has(id) }
}

spec fn has_surveyed(members: [Member]) -> Bool {
  every at in 0..members.size { residents(_, at, members[at]) returned _ }
}

// A survey lists only live processes.
spec fn was_listed(id: ProcessId) -> Bool {
  any residents returned found { found.has(id) }
}

// Fails if a member's command has ended. Other processes may come and go while a workload starts.
pub fn check_commands<W: Workload>(edit workload: W, members: [Member]) {
  for at, member in members {
    if workload.survey(at) is none { fail Death.command_ended(member.name) }
  }
}

pub fn Roster.begin<W: Workload>(edit workload: W, members: [Member]) -> Roster {
  claim if succeeds { result.members == members and has_surveyed(members) }
  claim if succeeds {
    every residents(_, _, member) returned found {
      has_all(if member.has_helpers { result.on_probation } else { result.required }, found)
    }
  }

  var roster = Roster { members: copy members }
  for at, member in members {
    found = residents(edit workload, at, member)
    for _, resident in found { _ = roster.traces.update(resident.process) }
    if member.has_helpers {
      add_all(edit roster.on_probation, found)
      add_all(edit roster.helpers, found)
    } else {
      add_all(edit roster.required, found)
    }
  }

  roster
}

pub fn Roster.end_warm_up<W: Workload>(edit self, workload: W) {
  claim @members == old @members and has_all(@required, old @required)
  claim @excused == old @excused
  claim if succeeds {
    every id, _ in old @on_probation { @required.has(id) or is_alive(_, id) returned false }
  }

  for id, resident in @on_probation {
    if is_alive(workload, id) { @required[id] = resident }
  }
}

// Fails if a required process has ended or restarted, and takes note of new ones.
pub fn Roster.check<W: Workload>(edit self, edit workload: W) {
  // No process is ever let off, and each that's seen is required unless its member has helpers.
  claim @members == old @members and has_all(@required, old @required)
  claim if succeeds { has_surveyed(@members) }
  claim if succeeds {
    every residents(_, _, member) returned found { member.has_helpers or has_all(@required, found) }
  }

  claim if succeeds {
    every id, _ in @required { was_listed(id) or is_alive(_, id) returned true }
  }

  // An end or a restart that's noticed never passes without a record, and no record is lost.
  claim @excused.has_all(old @excused)
  claim if succeeds and @excused.is_empty() {
    is_alive never returned false and Traces.update never returned some(_)
  }

  var death: Death? = none, listed = Set<ProcessId>()
  for at, member in @members {
    invariant every id in listed { was_listed(id) }

    found = residents(edit workload, at, member)
    if member.has_helpers { add_all(edit @helpers, found) } else { add_all(edit @required, found) }
    for id, resident in found {
      invariant if death is none and @excused.is_empty() { Traces.update never returned some(_) }

      listed.add(id)
      name = resident.process.name
      match @traces.update(resident.process) {
        some(:restarted) if @required.has(id) => death = :process_restarted(member.name, name)
        some(:child_ended) if not member.has_helpers => death = :child_ended(member.name, name)
        some(_) => @excused.add(member.name)
        none => {}
      }
    }
  }

  @check_helpers(workload, listed)
  for id, resident in @required {
    invariant if death is none and @excused.is_empty() {
      is_alive never returned false and Traces.update never returned some(_)
    }

    if not listed.has(id) and not is_alive(workload, id) {
      death = :process_ended(resident.member, resident.process.name)
    }
  }

  cause = death else return

  // A command that has ended since its survey takes its processes with it, and is the real cause.
  check_commands(edit workload, @members)
  fail cause
}

fn Roster.check_helpers<W: Workload>(edit self, workload: W, listed: Set<ProcessId>) {
  claim @members == old @members and identical(@required, old @required)
  claim @excused.has_all(old @excused)
  claim if succeeds and @excused.is_empty() { is_alive never returned false }

  // A helper is let go only once its member has been excused.
  claim if succeeds {
    every id, helper in old @helpers {
      @required.has(id) or @helpers.has(id) or @excused.has(helper.member)
    }
  }

  for id, resident in replace(edit @helpers, Map()) {
    if @required.has(id) { continue }
    if listed.has(id) or is_alive(workload, id) {
      @helpers[id] = resident
    } else {
      @excused.add(resident.member)
    }
  }
}

fn add_all(edit list: Map<ProcessId, Resident>, found: Map<ProcessId, Resident>) {
  claim has_all(list, old list) and has_all(list, found)

  for id, resident in found { list[id] = resident }
}

// The claims name this, since they can't name a trait's member.
fn is_alive<W: Workload>(workload: W, id: ProcessId) -> Bool { workload.is_alive(id) }

fn residents<W: Workload>(edit workload: W, at: Size, member: Member) -> Map<ProcessId, Resident> {
  processes = workload.survey(at) else fail Death.command_ended(member.name)
  Map.of(processes, process => (process.id, Resident { member: member.name, process }))
}
