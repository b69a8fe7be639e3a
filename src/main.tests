// These tests run the real main on a simulated machine. The scripts in test/ use real processes.
import server/scenarios { main_host, run_command, write_file }

test "a mistake on the command line is explained, and nothing is run" with scenarios {
  two = "-r a=x -r b=y"
  mistakes: List<(Text, Text)> = [
    ("-r a=x --job-log j", "give --run for each of at least two processes"),
    (two, "give either --job-log or --job-counter"),
    ("{two} --job-log j --job-counter k", "give either --job-log or --job-counter"),
    ("{two} -r a=z --job-log j", "two processes are named a"),
    ("{two} -r c= --job-log j", "--run needs a name and a command"),
    ("{two} --job-log j --only c", "no process is named c"),
    ("{two} --job-log j --helpers c", "no process is named c"),
    ("{two} --job-log j -s 0", "from 1 to 99"),
    ("{two} --job-log j -s 100", "from 1 to 99"),
    ("{two} --job-log j --rounds 1", "has to be at least 2"),
    ("{two} --job-log j --trial 0s", "has to be more than 0s"),
  ]

  scenarios.run(main, autostart: false, () => {
    for (arguments, message) in mistakes {
      result = run_command(arguments)
      expect (result.exit_code, result.stdout) == (2, "")
      expect result.stderr.contains(message)
    }
  })
}

test "the picture may not replace the job file, however that's spelled" with scenarios {
  scenarios.run(main, autostart: false, () => {
    write_file("jobs", "7\n")
    for option in ["--job-log", "--job-counter"] {
      result = run_command("-r a=x -r b=y {option} jobs --svg ./jobs")
      expect result.exit_code == 2
      expect result.stderr.contains("--svg names the file that counts the jobs")
    }
  })
}

test "a picture that has nowhere to go is refused before anything is run" with scenarios {
  scenarios.run(main, autostart: false, () => {
    write_file("out/keep", "x\n")
    write_file("notes", "x\n")
    for path in ["nope/x.svg", "out", "notes/x.svg"] {
      result = run_command("-r a=x -r b=y --job-log jobs --svg {path}")
      expect (result.exit_code, result.stdout) == (2, "")
      expect result.stderr.contains("--svg")
    }
  })
}

type Name = out | notes | nope
type Names = List<Name> where 1 <= it.size <= 3

test "a picture is refused just when it couldn't be saved, and the check changes no file" (
  names: Names,
  ends_in_slash: Bool,
) with scenarios {
  path = names.map(name => name.name).join("/") + if ends_in_slash { "/" } else { "" }
  can_be_saved = ["notes", "nope", "out/out", "out/notes", "out/nope"].has(path)

  scenarios.run(main, autostart: false, () => {
    for file in ["notes", "out/notes"] { write_file(file, "x\n") }
    before = main_host().edit_disk(disk => (disk.files, disk.folders))

    // This machine has no /proc, so a run that's accepted ends there.
    result = run_command("-r a=x -r b=y --job-log jobs --svg {path}")
    expect result.exit_code == if can_be_saved { 1 } else { 2 }
    expect result.stderr.contains(if can_be_saved { "/proc" } else { "--svg" })
    expect main_host().edit_disk(disk => (disk.files, disk.folders)) == before
  })
}

test "a wrong plan is refused before anything is run" with scenarios {
  scenarios.run(main, autostart: false, () => {
    for plan in ["api=50,cache=20", "api=50,api=20", "load=10,api=50,db=20", "api=50", "api,db"] {
      result = run_command("-r load=x -r api=y -r db=z --job-log j --plan api=1,db=1 --plan {plan}")
      expect (result.exit_code, result.stdout) == (2, "")
      expect result.stderr.contains("--plan")
    }
  })
}

test "a wrong target is refused before anything is run" with scenarios {
  scenarios.run(main, autostart: false, () => {
    for rate in ["0.000", "30%", "1e3", "1.2345", "1000000000.001", "-5", ".5", "5.", ""] {
      result = run_command("-r api=x -r db=y --job-log jobs --target {rate}")
      expect (result.exit_code, result.stdout) == (2, "")
      expect result.stderr.contains("--target")
    }
  })
}
