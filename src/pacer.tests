// Looks at a process every 100 us for a second. It runs in the first `busy_ms` of every 10 ms, and
// meanwhile uses `cpu_percent` of a CPU.
fn paused_ms(speedup: Speedup, busy_ms: Int, cpu_percent: Int = 100) -> Int {
  var pacer = Pacer.new([speedup], cpus: [5_000_000]), cpu = 5_000_000
  for look in 0..10_000 {
    is_running = look % 100 < busy_ms * 10
    if is_running { cpu += cpu_percent }
    pacer.observe(100, [Activity { cpu: cpu - cpu % 10_000, is_running }])
  }

  pacer.paused / 1000
}

test "partners are paused in proportion to the running time" {
  expect paused_ms(50, busy_ms: 10) is 499..=500
  expect paused_ms(10, busy_ms: 10) is 99..=100
  expect paused_ms(50, busy_ms: 4) is 199..=200
  expect paused_ms(99, busy_ms: 4) is 395..=396
}

test "nothing is paused for an idle process, or without a speedup" {
  expect paused_ms(50, busy_ms: 0) == 0
  expect paused_ms(0, busy_ms: 10) == 0
}

test "threads that run side by side count once" {
  expect paused_ms(50, busy_ms: 4, cpu_percent: 400) is 199..=200
}

test "waiting for a CPU isn't running time" {
  expect paused_ms(50, busy_ms: 10, cpu_percent: 20) is 100..=110
}

test "bursts that are too short to follow are noticed" {
  (looks_per_burst, is_missed) = each((1, true), (3, true), (10, false), (100, false))
  var pacer = Pacer.new([50], cpus: [0])
  for look in 0..10_000 {
    pacer.observe(100, [Activity { cpu: look * 50, is_running: look / looks_per_burst % 2 == 0 }])
  }

  expect pacer.has_missed_bursts() == is_missed
}

test "a pause that ran long is made up for" {
  var pacer = Pacer.new([50], cpus: [0])
  pacer.observe(2000, [Activity { cpu: 0, is_running: true }])
  expect pacer.is_pausing

  pacer.observe(10_000, [Activity { cpu: 10_000, is_running: true }])
  pacer.observe(8000, [Activity { cpu: 20_000, is_running: true }])
  expect not pacer.is_pausing
  expect pacer.paused == 10_000
}

test "a crowd gets its share in fewer pauses, one for each burst at most" {
  var pacer = Pacer.new([50], cpus: [0]), pauses = 0
  for look in 0..17_000 {
    was_pausing = pacer.is_pausing
    is_running = look % 170 < 70
    pacer.observe(100, [Activity { cpu: look * 100, is_running }], crowd: 200)
    if pacer.is_pausing and not was_pausing { pauses += 1 }
  }

  expect pacer.paused / 1000 is 344..=350
  expect pauses <= 100
}

// Looks at some processes every 100 us for a second. Each runs for a stretch of every 10 ms, and
// meanwhile uses `cpu_percent` of a CPU.
fn paused_ms_among(parts: [(Speedup, Int, Int)], own: Speedup = 0, cpu_percent: Int = 100) -> Int {
  var cpus = List.filled(parts.size, Micros(0))
  var pacer = Pacer.new(parts.map(part => part.0), cpus, own)
  for look in 0..10_000 {
    var seen = List<Activity>()
    for at, (_, from_ms, to_ms) in parts {
      is_running = from_ms <= look / 10 % 10 < to_ms
      if is_running { cpus[at] += cpu_percent }
      seen.push(Activity { cpu: cpus[at] - cpus[at] % 10_000, is_running })
    }

    pacer.observe(100, seen)
  }

  pacer.paused / 1000
}

test "processes that run side by side cost the clock only the largest saving" {
  expect paused_ms_among([(50, 0, 10), (50, 0, 10)]) is 499..=500
  expect paused_ms_among([(75, 0, 10), (25, 0, 10), (20, 0, 10)]) is 749..=750
}

test "a process that runs alone costs the clock its own saving" {
  expect paused_ms_among([(60, 0, 5), (40, 5, 8)]) is 419..=420
  expect paused_ms_among([(80, 0, 5), (20, 3, 10)]) is 499..=500
}

test "processes that wait for one CPU between them each save a share of their own CPU time" {
  expect paused_ms_among([(50, 0, 10), (50, 0, 10)], cpu_percent: 50) is 499..=500
  expect paused_ms_among([(75, 0, 10), (25, 0, 10)], cpu_percent: 50) is 499..=510
}

test "a process with a smaller saving stands still for just long enough to save only that" {
  expect paused_ms_among([(75, 0, 10), (25, 0, 10)], own: 25) is 665..=666
  expect paused_ms_among([(80, 0, 5), (50, 0, 10), (20, 0, 10)], own: 50) is 299..=300
  expect paused_ms_among([(80, 0, 5), (50, 0, 10), (20, 0, 10)], own: 20) is 561..=562
}

test "a process isn't paused for an equal or a smaller saving, or for a larger one that's idle" {
  expect paused_ms_among([(50, 0, 10), (50, 0, 10), (20, 0, 10)], own: 50) == 0
  expect paused_ms_among([(75, 0, 0), (25, 0, 10)], own: 25) == 0
}
