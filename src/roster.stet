// Notices when a process dies or restarts. A restart is a death too, since the old process is gone.
import ./procfs { ProcessId }
import ./workload { Member, Workload }

pub type Death = command_ended(member: Text) | process_ended(member: Text, process: Text)

data Resident { member: Text, process: Text }

pub type Roster {
  members: List<Member>,
  // The processes that have to last to the end of the trial.
  required: Map<ProcessId, Resident> = Map(),
  // The first processes of members that have helpers. Those that outlast the warm-up are required.
  on_probation: Map<ProcessId, Resident> = Map(),
}

// Fails if a member's command has ended. Other processes may come and go while a workload starts.
pub fn check_commands<W: Workload>(edit workload: W, members: [Member]) {
  for at, member in members {
    if workload.survey(at) is none { fail Death.command_ended(member.name) }
  }
}

pub fn Roster.begin<W: Workload>(edit workload: W, members: [Member]) -> Roster {
  var roster = Roster { members: copy members }
  for at, member in members {
    edit list = if member.has_helpers { roster.on_probation } else { roster.required }
    for id, resident in residents(edit workload, at, member) { list[id] = resident }
  }

  roster
}

pub fn Roster.end_warm_up<W: Workload>(edit self, workload: W) {
  for id, resident in @on_probation {
    if workload.is_alive(id) { @required[id] = resident }
  }
}

// Fails if a required process has ended, and takes note of new ones.
pub fn Roster.check<W: Workload>(edit self, edit workload: W) {
  for at, member in @members {
    found = residents(edit workload, at, member)
    if member.has_helpers { continue }
    for id, resident in found { @required[id] = resident }
  }

  for id, resident in @required {
    if workload.is_alive(id) { continue }

    // A command that has ended since its survey takes its processes with it, and is the real cause.
    check_commands(edit workload, @members)
    fail Death.process_ended(resident.member, resident.process)
  }
}

fn residents<W: Workload>(edit workload: W, at: Size, member: Member) -> Map<ProcessId, Resident> {
  processes = workload.survey(at) else fail Death.command_ended(member.name)
  Map.of(
    processes,
    process => (process.id, Resident { member: member.name, process: process.name }),
  )
}
