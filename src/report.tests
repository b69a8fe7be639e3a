import ./samples { all_kept, four_plans, plan_of, tried, two_processes }

test "the chart shows each verdict beside the control runs" {
  expect text(two_processes()) == """
    process    time saved  runs  jobs/s   predicted gain
    (control)           -     3   100.0            ±5.0%  ░░░
    api               25%     2   103.0  no clear effect
    api               50%     1       -     too few runs
    api               75%     2    91.0            -9.0%
    worker            25%     2   132.0           +32.0%  ███████████████████
    worker            50%     2   150.0           +50.0%  ██████████████████████████████
    worker            75%     2   148.0           +48.0%  █████████████████████████████

    Largest gain: 50.0% more jobs if worker needed 50% less running time.
    Control runs ranged from 98.0 to 103.0 jobs/s, so a change has to exceed that spread.
    A negative gain is usually just the cost of the pausing itself.
    Discarded: 1 trial.

    """
}

test "no process is recommended on an unclear gain" {
  records = all_kept(:control, [90, 100, 110]) + all_kept(:speed_up(0, 50), [119, 121])
  analyzed = analysis.analyze(records, [tried(0, "api", [50])]) else panic("three controls")
  expect remarks(analyzed)[0] == "No process showed a clear gain."
  expect not text(analyzed).contains("█")
}

test "a chart with no prediction doesn't say that nothing would help" {
  records = all_kept(:control, [90, 100, 110]) + all_kept(:speed_up(0, 50), [200])
  analyzed = analysis.analyze(records, [tried(0, "api", [50])]) else panic("three controls")
  expect remarks(analyzed)[0] == "Too few trials were kept to predict anything."
}

type TrialCount = Size where it <= 3

test "the conclusion says no more than the rows do" (drawn: [(TrialCount, Bool); 4]) {
  var records = all_kept(:control, [90, 100, 110]) + all_kept(:placebo, [100, 100])
  for at, (count, is_faster) in drawn {
    jobs: Size = if is_faster { 200 } else { 100 }
    records.append(all_kept(:speed_up(at / 2, 25 + at % 2 * 25), List.filled(count, jobs)))
  }

  analyzed = analysis.analyze(records, [tried(0, "api", [25, 50]), tried(1, "db", [25, 50])])
    else panic("three controls")
  shown = text(analyzed)
  has_gain = shown.contains("+100.0%")
  is_empty = shown.count("too few runs") == 4
  expect shown.contains("Largest gain") == has_gain
  expect shown.contains("No process showed a clear gain.") == (not has_gain and not is_empty)
  expect shown.contains("Too few trials were kept to predict anything.") == is_empty
}

test "a process whose bursts were mostly missed gets a caution" {
  measured = trial.Measurement {
    jobs: 100,
    elapsed: 2_000_000,
    delay: 1_000_000,
    missed_bursts: true,
  }

  missed = trial.Record { treatment: :speed_up(0, 50), outcome: :kept(measured) }
  count = each(1, 2)
  records = all_kept(:control, [90, 100, 110])
    + all_kept(:speed_up(0, 50), [100])
    + List.filled(count, missed)
    + all_kept(:speed_up(1, 50), [100, 100, 100])
  analyzed = analysis.analyze(records, [tried(0, "api", [50]), tried(1, "db", [50])])
    else panic("three controls")
  expect text(analyzed).contains("Caution: api runs in bursts too short") == (count == 2)
  expect not text(analyzed).contains("Caution: db")
}

test "each member that --helpers let off is named once, in the order of the commands" {
  by_trial: List<List<Text>> = [["db"], ["db", "api"], []]
  records = by_trial.map(excused => trial.Record {
    treatment: :control,
    outcome: :kept(trial.Measurement { jobs: 1, elapsed: 1, delay: 0, excused: Set.of(excused) }),
  })

  analyzed = analysis.analyze(records, [], ["api", "cache", "db"]) else panic("three controls")
  expect remarks(analyzed).filter(line => line.contains("--helpers")) == [
    "Caution: processes of api ended during kept trials, and --helpers may have hidden a restart.",
    "Caution: processes of db ended during kept trials, and --helpers may have hidden a restart.",
  ]
}

test "a run gets a caution just when an error stopped it" {
  ended_in_error = each(false, true)
  analyzed = analysis.analyze(all_kept(:control, [90, 100, 110]), [], [], ended_in_error)
    else panic("three controls")
  expect remarks(analyzed).has("Caution: an error stopped the run early.") == ended_in_error
}

fn caution_for(controls: [Size], placebos: [Size]) -> Text {
  records = all_kept(:control, controls) + all_kept(:placebo, placebos)
  analyzed = analysis.analyze(records, []) else panic("three controls")
  placebo_caution(analyzed) else ""
}

test "a placebo that shows a clear and sizable change gets a caution" {
  expect caution_for([100, 100, 100], [180, 180]).contains("showed +80.0%. A timer")
  expect caution_for([100, 100, 100], [80, 80]).contains("showed -20.0%. Pausing is costly")
  expect caution_for([100, 100, 100], [100]).contains("too few placebo runs")
  expect caution_for([100, 100, 100], [97, 97]) == ""
  expect caution_for([80, 100, 120], [120, 120]) == ""
}

test "plans follow the single rows, and all bars share one scale" {
  expect text(four_plans()) == """
    process        time saved  runs  jobs/s   predicted gain
    (control)               -     3   100.0            ±5.0%  ░░
    api                   50%     2   120.0           +20.0%  ██████
    db                    50%     2   101.0  no clear effect
    api,db            50%,50%     3   200.0          +100.0%  ██████████████████████████████
    api,db,cache  50%,20%,10%     2   103.0  no clear effect
    load,db            5%,20%     2    91.0            -9.0%
    load,api           5%,50%     1       -     too few runs

    Largest gain: 20.0% more jobs if api needed 50% less running time.
    Best plan: 100.0% more jobs if api needed 50% and db 50% less running time.
    Control runs ranged from 98.0 to 103.0 jobs/s, so a change has to exceed that spread.
    A negative gain is usually just the cost of the pausing itself.
    Discarded: 1 trial.

    """
}

test "the best plan is the largest clear gain, and the first on a tie" {
  plans: List<Plan> = [plan_of([0, 75, 25]), plan_of([0, 50, 20, 10]), plan_of([0, 50, 20])]
  (last_rate, expected) = each(
    (125, "25.0% more jobs if api needed 50%, db 20% and cache 10%"),
    (126, "26.0% more jobs if api needed 50% and db 20%"),
  )

  var records = all_kept(:control, [100, 100, 100])
  for at, rate in [110, 125, last_rate] { records.append(all_kept(:plan(plans[at]), [rate, rate])) }
  analyzed = analysis.analyze(records, [], plans: plans) else panic("three controls")
  expect remarks(analyzed)[0] == "Best plan: {expected} less running time."
}

test "single rows and plans each get their own conclusion, if any has a prediction" {
  choices: List<List<Size>> = [[200], [100, 100], [50, 50], [200, 200]]
  (single, planned, plan) = (each(0..4), each(0..4), plan_of([0, 50, 20]))
  records = all_kept(:control, [90, 100, 110])
    + all_kept(:speed_up(1, 50), choices[single])
    + all_kept(:plan(plan), choices[planned])
  analyzed =
    analysis.analyze(records, [tried(1, "api", [50])], plans: [plan]) else panic("three controls")

  var expected = List<Text>()
  if single is 1 | 2 { expected.push("No process showed a clear gain.") }
  if single == 3 {
    expected.push("Largest gain: 100.0% more jobs if api needed 50% less running time.")
  }

  if planned is 1 | 2 { expected.push("No plan showed a clear gain.") }
  if planned == 3 {
    expected.push("Best plan: 100.0% more jobs if api needed 50% and db 20% less running time.")
  }

  if expected.is_empty() {
    expected.push("Too few trials were kept to predict anything.")
  }

  lines = remarks(analyzed)
  expect lines[..expected.size] == expected and lines[expected.size].starts_with("Control runs")
  expect text(analyzed).contains("A negative gain") == (single == 2 or planned == 2)
  expect text(analyzed).contains("░") == (single == 3 or planned == 3)
}

test "a plan's trial counts for the cautions about crowds and --helpers, but not about bursts" {
  plan = plan_of([0, 50, 20])
  measured = trial.Measurement {
    jobs: 100,
    elapsed: 1,
    delay: 0,
    missed_bursts: true,
    crowded: Set.of(["db"]),
    excused: Set.of(["load"]),
  }

  records = all_kept(:control, [90, 100, 110])
    + [trial.Record { treatment: :plan(plan), outcome: :kept(measured) }]
  analyzed = analysis.analyze(records, [tried(1, "api", [50])], ["load", "api", "db"], plans: [
    plan,
  ]) else panic("three controls")
  shown = text(analyzed)
  expect shown.contains(each("Caution: db has too many", "Caution: processes of load ended"))
  expect not shown.contains("bursts")
}

test "a target gets one line, after the best plan, and changes nothing else" {
  (typed, line) = each(
    ("100", "Target: 100 jobs/s is already reached."),
    ("0110.50", "Target: 0110.50 jobs/s is reached if api needed 50% less running time."),
    ("180", "Target: 180 jobs/s is reached if api needed 50% and db 50% less running time."),
    ("250.0", "Target: no change was found that reaches 250.0 jobs/s."),
  )

  expect text(four_plans(), targets.parse(typed))
    == text(four_plans()).replace("Control runs ranged", "{line}\nControl runs ranged")
}

test "a target doesn't send the user after a row that shows no clear effect" {
  records = all_kept(:control, [90, 100, 110]) + all_kept(:speed_up(0, 50), [119, 121])
  analyzed = analysis.analyze(records, [tried(0, "api", [50])]) else panic("three controls")
  expect remarks(analyzed, targets.parse("115"))[..2]
    == ["No process showed a clear gain.", "Target: no change was found that reaches 115 jobs/s."]
}

test "a target gets its line even if the run stopped before any prediction" {
  analyzed = analysis.analyze(all_kept(:control, [90, 100, 110]), [tried(0, "api", [50])], [], true)
    else panic("three controls")
  (typed, line) = each(
    ("95", "Target: 95 jobs/s is already reached."),
    ("105", "Target: no change was found that reaches 105 jobs/s."),
  )

  lines = remarks(analyzed, targets.parse(typed))
  expect lines[0].starts_with("Too few trials") and lines[2].starts_with("Control runs")
  expect lines[1] == line
}
