import ./samples { plan_of, tried }

test "a round has two control runs, a placebo and each speedup of each candidate" (seed: u32) {
  var rng = random.new(seed)
  round = plan_round([tried(0, "a", [10, 50]), tried(2, "c", [10, 50])], [], edit rng)
  expect round.size == 7
  expect round.has(:placebo)
  expect round.count(treatment => treatment is :control) == 2
  expect round.has(:speed_up(each(0, 2), each(10, 50)))
}

test "a round has each plan once, at any place among the other trials" {
  plans: List<Plan> = [plan_of([0, 50, 20]), plan_of([0, 30, 20])]
  var rng = random.new(1), places = Set<Int>()
  for _ in 0..100 {
    round = plan_round([tried(1, "api", [50])], plans, edit rng)
    expect round.size == 6 and plans.all(plan => round.has(:plan(plan)))
    places.add(round.find(:plan(plans[0])) else never)
  }

  expect places.size == 6
}

test "a plan's line has its parts for a title" {
  expect title(:plan(plan_of([0, 50, 20])), []) == "plan api=50,db=20"
}

test "rounds differ in their order" {
  var rng = random.new(1)
  candidates = List.filled_by(3, member => tried(member, "p{member}", [25, 50, 75]))
  first = plan_round(candidates, [], edit rng)
  expect plan_round(candidates, [], edit rng) != first
}

test "a trial's line shows the clock that its rate is on" {
  measured = trial.Measurement { jobs: 300, elapsed: 2_000_000, delay: 500_000 }
  expect describe(:kept(measured)) == "200.0 jobs/s (300 in 2000 ms - 500 ms paused)"
}

test "the tool gives up only if its first three trials are all discarded" {
  (good, bad) = (samples.kept(:control, 100), samples.discarded(:control))
  expect is_broken([bad, bad, bad])
  expect not is_broken([bad, bad])
  expect not is_broken([bad, bad, good])
  expect not is_broken([good, bad, bad, bad])
}
