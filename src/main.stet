// whatif: predicts what speeding up each process of a workload would gain.
import cli
import io
import sockets { Signals }
import ./experiment
import ./options { Options }
import ./procfs

fn run(given: Options) -> u8 {
  if not procfs.lists_children() {
    return io.report(1, "whatif: this kernel's /proc doesn't list a process's children")
  }

  records = experiment.run(given)
  if records.any(record => record.outcome is :kept(_)) { 0 } else { 1 }
}

fn main() -> u8 {
  given = options.read() catch e { return cli.report(e) }
  (exit_code, received) = sockets.until_signal([:int, :term, :hup], 5s, () => run(given))

  // Shells expect a program to end by the signal that it received.
  if received is some(signal) { Signals.exit_with_signal(signal) }
  exit_code
}
