// A workload in simulated time, whose true speed is known. Jobs go through its stages in order,
// each stage has a CPU of its own, and a new job enters when one is completed.
import clock { Timer }
import ./jobs { Progress }
import ./procfs { Process, ProcessId }
import ./stopwatch { Activity }
import ./workload { Member, Workload }

pub data Stage {
  cost_ms: Int,
  queue: Int = 0,
  worked_ms: Int = 0,
  is_paused: Bool = false,
  pause_count: Int = 0,
  is_planned: Bool = false,
  // A signal has to reach all of them, so the stage goes on a millisecond late for every 200.
  threads: Size = 1,
  wakes_at_ms: Int = 0,
  has_helpers: Bool = false,
  command_ends_at_ms: Int? = none,
}

// A process that a stage's command starts. Its pid is its position in the list.
pub data Life { stage: Int, from_ms: Int = 0, to_ms: Int = Int.max_value() }

// How long this program is held up on each side of the moment when a signal takes effect.
pub data SignalLag { before: Duration = 0s, after: Duration = 0s }

pub data Simulated {
  stages: List<Stage>,
  lives: List<Life> = [],
  started: MonotonicTime,
  age_ms: Int = 0,
  unreported_jobs: Int = 0,
  // How long at least one stage that isn't planned has really been paused.
  paused_ms: Int = 0,
  paused_ms_by_job: List<Int> = [],   // What that was when each job was reported.
  paused_ms_by_age: List<Int> = [0],  // And after each millisecond, apart from stalls.
  keeps_history: Bool = false,
  history: List<List<Stage>> = [],  // The stages as each millisecond began.
  look_lag: Duration = 0s,
  survey_lag: Duration = 0s,  // How old a survey's answer is when it arrives.
  pause_lag: SignalLag = SignalLag {},
  resume_lag: SignalLag = SignalLag {},
  stalls_at_ms: Int? = none,
  stall_ms: Int = Int.max_value(),
  count_resets_at_ms: Int? = none,
}

pub fn Simulated.new(costs_ms: [Int], jobs_in_flight: Int) -> Simulated {
  var stages = costs_ms.map(cost_ms => Stage { cost_ms })
  stages[0].queue = jobs_in_flight
  Simulated { stages, started: Clock.monotonic() }
}

pub fn Simulated.members(self) -> List<Member> {
  List.filled_by(@stages.size, at => Member {
    name: "stage{at}",
    command: "",
    has_helpers: @stages[at].has_helpers,
  })
}

fn Simulated.catch_up(edit self) {
  while @age_ms < (Clock.monotonic() - @started).ms() {
    @age_ms += 1
    if @stalls_at_ms is some(time) and 0 <= @age_ms - time < @stall_ms { continue }
    if @stages.any(stage => stage.is_paused and not stage.is_planned) { @paused_ms += 1 }
    @paused_ms_by_age.push(@paused_ms)
    if @keeps_history { @history.push(@stages) }

    is_working =
      @stages.map(stage => stage.queue > 0 and not stage.is_paused and @age_ms > stage.wakes_at_ms)
    for at, works in is_working {
      if works { @work(at) }
    }
  }
}

fn Simulated.pass(edit self, time: Duration) {
  if time > 0s { _ = Timer.sleep(time) }
  @catch_up()
}

fn Simulated.work(edit self, at: Int) {
  @stages[at].worked_ms += 1
  if @stages[at].worked_ms % @stages[at].cost_ms != 0 { return }

  @stages[at].queue -= 1
  @stages[(at + 1) % @stages.size].queue += 1
  if at == @stages.size - 1 { @unreported_jobs += 1 }
}

pub Simulated is Workload {
  fn activity(edit self, member: Size) -> Activity {
    if @look_lag > 0s { _ = Timer.sleep(@look_lag) }

    // /proc shows a paused process as stopped, even if it has work to do.
    stage = @stages[member]
    Activity {
      cpu: stage.worked_ms / 10 * 10_000,
      is_running: stage.queue > 0 and not stage.is_paused,
    }
  }

  fn pause(edit self, member: Size) {
    @pass(@pause_lag.before)
    @stages[member].is_paused = true
    @stages[member].pause_count += 1
    @pass(@pause_lag.after)
  }

  fn resume(edit self, member: Size) {
    @pass(@resume_lag.before)
    @stages[member].is_paused = false
    @stages[member].wakes_at_ms = @age_ms + @stages[member].threads / 200
    @pass(@resume_lag.after)
  }

  fn survey(edit self, member: Size) -> List<Process>? {
    if @stages[member].command_ends_at_ms is some(time) and @age_ms >= time { return none }

    var processes = List<Process>()
    for pid, life in @lives {
      id = ProcessId { pid, start_time: life.from_ms }
      if life.stage != member or not @is_alive(id) { continue }
      processes.push(Process {
        id,
        name: "process{pid}",
        parent: 0,
        group: 0,
        threads: 1,
        cpu: 0,
        running_thread: none,
        has_ended: false,
        ignores_children: false,
        children_faults: 0,
        stack: none,
      })
    }

    @pass(@survey_lag)
    processes
  }

  fn crowd(self, member: Size) -> Size { @stages[member].threads }

  fn is_alive(self, id: ProcessId) -> Bool {
    @lives[id.pid].from_ms <= @age_ms < @lives[id.pid].to_ms
  }

  fn progress(edit self) -> Progress {
    @catch_up()
    if @count_resets_at_ms is some(time) and @age_ms >= time {
      @count_resets_at_ms = none
      return :went_back
    }

    @paused_ms_by_job.grow_by(@unreported_jobs, @paused_ms)
    :completed(replace(edit @unreported_jobs, 0))
  }
}
