import ./samples { tried }

fn defaults() -> Options {
  Options {
    run: [("a", "x"), ("b", "y"), ("c", "z")],
    job_log: none,
    job_counter: none,
    only: [],
    helpers: [],
    speedup: [],
    svg: none,
  }
}

test "by default, every process is tried at three speedups" {
  expect defaults().candidates()
    == [tried(0, "a", [25, 50, 75]), tried(1, "b", [25, 50, 75]), tried(2, "c", [25, 50, 75])]
}

test "options choose the processes and the speedups" {
  options = Options { ..defaults(), only: ["c", "a"], helpers: ["b"], speedup: [9, 5, 9] }
  expect options.candidates() == [tried(0, "a", [5, 9]), tried(2, "c", [5, 9])]
  expect options.members().map(member => member.has_helpers) == [false, true, false]
}

test "each timing comes from its own option" {
  options = Options { ..defaults(), trial: 3s, warm_up: 4s, patience: 5s }
  expect options.timing() == Timing { length: 3s, warm_up: 4s, patience: 5s }
}
