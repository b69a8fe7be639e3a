import ./samples { tried }

fn defaults() -> Options {
  Options {
    run: [("a", "x"), ("b", "y"), ("c", "z")],
    job_log: none,
    job_counter: none,
    only: [],
    helpers: [],
    speedup: [],
    plan: [],
    target: none,
    svg: none,
  }
}

test "by default, every process is tried at three speedups" {
  expect defaults().candidates()
    == [tried(0, "a", [25, 50, 75]), tried(1, "b", [25, 50, 75]), tried(2, "c", [25, 50, 75])]
}

test "options choose the processes and the speedups" {
  options = Options { ..defaults(), only: ["c", "a"], helpers: ["b"], speedup: [9, 5, 9] }
  expect options.candidates() == [tried(0, "a", [5, 9]), tried(2, "c", [5, 9])]
  expect options.members().map(member => member.has_helpers) == [false, true, false]
}

test "each timing comes from its own option" {
  options = Options { ..defaults(), trial: 3s, warm_up: 4s, patience: 5s }
  expect options.timing() == Timing { length: 3s, warm_up: 4s, patience: 5s }
}

test "plans with the same parts count once, in the order given" {
  options = Options { ..defaults(), plan: ["c=20,b=50", "a=1,c=99", "b=50,c=20", "b=20,c=50"] }
  expect options.plans().map(plan => plan.title())
    == ["plan b=50,c=20", "plan a=1,c=99", "plan b=20,c=50"]
}

test "the parts of plans are the only single rows, unless --only or -s asks for more" {
  options = Options { ..defaults(), plan: ["b=50,c=20", "c=20,b=30"] }
  expect options.candidates() == [tried(1, "b", [30, 50]), tried(2, "c", [20])]
  expect Options { ..options, only: ["b"], speedup: [50] }.candidates() == options.candidates()
  expect Options { ..options, only: ["b"] }.candidates()
    == [tried(1, "b", [25, 30, 50, 75]), tried(2, "c", [20])]
  expect Options { ..options, only: ["a"] }.candidates()
    == [tried(0, "a", [25, 50, 75]), tried(1, "b", [30, 50]), tried(2, "c", [20])]
  expect Options { ..options, speedup: [40] }.candidates()
    == [tried(0, "a", [40]), tried(1, "b", [30, 40, 50]), tried(2, "c", [20, 40])]
}
