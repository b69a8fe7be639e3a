// whatif: predicts what speeding up each process of a workload would gain.
import cli
import io
import sockets { Signals }
import ./local { LocalWorkload }
import ./options { Options }
import ./procfs
import ./trial { Interrupted }

fn run(given: Options) -> u8 {
  if not procfs.lists_children() {
    return io.report(1, "whatif: this kernel's /proc doesn't list a process's children")
  }

  members = given.members()
  var workload = LocalWorkload.start(members, given.open_job_file())
  measured = trial.measure(edit workload, members, :control, given.timing()) catch e {
    workload.stop()
    if e is Interrupted(_) { return 1 } else { fail e }
  }

  workload.stop()
  Console.print("{measured.jobs} jobs in {measured.elapsed * 1us}")
  0
}

fn main() -> u8 {
  given = options.read() catch e { return cli.report(e) }
  (exit_code, received) = sockets.until_signal([:int, :term, :hup], 5s, () => run(given))

  // Shells expect a program to end by the signal that it received.
  if received is some(signal) { Signals.exit_with_signal(signal) }
  exit_code
}
