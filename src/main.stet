// whatif: predicts what speeding up each process of a workload would gain.
import cli
import io
import sockets { Signals }
import unix
import ./analysis
import ./chart
import ./experiment { Results }
import ./local
import ./options { Options }
import ./procfs
import ./report

// Only three functions signal a process by its pid, and the claims of each say whom it may signal.
claim never uses unix.ProcessControl except [
  local.Tree.signal,
  local.Tree.survey,
  local.Tree.kill_leftovers,
]

fn run(given: Options) -> u8 {
  // The trials that were run are analyzed, each under the name that the user gave its process.
  claim before analysis.analyze(records, candidates, members, ended_in_error, plans) {
    experiment.run returned Results { records, ended_in_error }
      and every candidate in candidates { given.run.get(candidate.member)?.0 == candidate.process }
      and plans == given.plans()
      and every command in given.run { members.has(command.0) }
  }

  // Nothing that happens after a trial keeps it from being analyzed.
  claim after experiment.run_trial returned _ { analysis.analyze called }

  // Once there are results, each chart is attempted, whatever becomes of the other.
  claim after analysis.analyze returned some(_) {
    io.write_stdout called and (given.svg is none or io.save called)
  }

  // Both charts answer the target that was given.
  claim before report.text(_, target) { target == given.target }
  claim before chart.svg(_, target) { target == given.target }

  if not procfs.lists_children() {
    return io.report(1, "whatif: this kernel's /proc doesn't list a process's children")
  }

  Results { records, ended_in_error } = experiment.run(given)
  names = given.members().map(member => member.name)
  analyzed = analysis.analyze(records, given.candidates(), names, ended_in_error, given.plans())
    else return io.report(
      1,
      "whatif: nothing can be predicted from fewer than {analysis.fewest_controls} kept control runs",
    )

  // After Ctrl-C, this still shows what the completed trials found.
  as_cleanup(() => {
    var exit_code: u8 = if ended_in_error { 1 } else { 0 }
    io.write_stdout(report.text(analyzed, given.target)) catch e {
      exit_code = io.report(1, "whatif: {e}")
    }

    if given.picture() is some(path) { io.save(path, chart.svg(analyzed, given.target)) }
    exit_code
  })
}

fn main() -> u8 {
  given = options.read() catch e { return cli.report(e) }
  (exit_code, received) = sockets.until_signal([:int, :term, :hup], 5s, () => run(given))

  // Shells expect a program to end by the signal that it received.
  if received is some(signal) { Signals.exit_with_signal(signal) }
  exit_code
}
