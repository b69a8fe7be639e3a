// These tests change the job file between the file operations of a look.
import file_details
import io
import sim
import server/scenarios { run_command, write_file }
import ./jobs { Format, JobFile }

// A look takes fewer file operations than this, and at least one.
const operations = 20

// Only a simulated process can be paused, so this stands in for both the tool and its workload.
fn stand_in() -> u8 {
  {
    if Format.from_name(Env.args()[0]) is some(format) {
      var file = JobFile.open("jobs", format)
      for _ in 0..operations { _ = file.progress() }
    } else {
      file_details.make_pipe("pipe", 0x180)
      io.rename("pipe", "jobs")
    }
  } catch e {
    return io.report(1, "{e}")
  }

  0
}

test "a file that becomes a pipe during a look is refused, and not waited for" with scenarios {
  scenarios.run(stand_in, autostart: false, () => {
    write_file("jobs", "1\n")
    format = each(Format.all)
    operation = each(1..=operations)
    (result, swap) = sim.pause_at_file_operation(
      operation,
      1m,
      () => run_command(format.name),
      _ => run_command("swap"),
    )

    expect swap?.exit_code == 0
    expect result.exit_code == 1 and result.stderr.contains("it's a pipe")
  })
}
