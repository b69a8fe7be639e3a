import ./plans { Plan }
import ./samples { all_kept, four_plans, plan_of, tried, two_processes }
import ./trial { Measurement, Record, Treatment }

test "a target is read exactly, and keeps its spelling" {
  (text, rate) = each(
    ("130", 130_000_000),
    ("53.50", 53_500_000),
    ("0.001", 1_000),
    ("0.1", 100_000),
    ("1.05", 1_050_000),
    ("000000000000000000000000007.0", 7_000_000),
    ("999999999.999", 999_999_999_999_000),
    ("1000000000", 1_000_000_000_000_000),
    ("1000000000.000", 1_000_000_000_000_000),
  )
  expect parse(text) == Target { text, rate }
}

test "a target outside 0.001 to 1000000000 is refused" {
  expect parse(each("0", "0.000", "1000000000.001", "1000000001")) is none
  expect parse(each("9223372036854775807", "99999999999999999999")) is none
}

test "a target that isn't plain digits is refused" {
  expect parse(each("", "30%", "1e3", "+5", "-5", " 5", "5 ", "1,000", "1_000", "inf", "５"))
    is none
}

test "a point needs a digit before it and one to three after it" {
  expect parse(each(".", ".5", "5.", "1.2345", "1.0000", "1.2.3", "1..2", "1.+5", "1.é")) is none
}

type Thousandths = Int where 1 <= it <= 1_000_000_000_000

test "every rate in the range can be asked for" (thousandths: Thousandths) {
  text = "{thousandths / 1000}.{(thousandths % 1000).zero_pad(3)}"
  expect parse(each(text, text.without_trailing_zeros()))?.rate == i128(thousandths) * 1000
}

fn answer_to(text: Str, analyzed: Analysis) -> Answer {
  (parse(text) else panic("a valid target")).answer(analyzed)
}

test "a target is already reached just when the controls' median is at least that" {
  // The controls did 98, 100 and 103 jobs/s.
  expect answer_to(each("0.001", "99", "100"), two_processes()) == :already_reached
  expect answer_to("100.001", two_processes()) != :already_reached
}

test "the least work is chosen, and not the largest gain" {
  expect answer_to(each("110", "132"), two_processes()) == :reached_by(:single("worker", 25))
  expect answer_to(each("132.001", "150"), two_processes()) == :reached_by(:single("worker", 50))
  expect answer_to("150.001", two_processes()) == :not_found
}

test "a row with no clear effect is passed over, even if its rate is at least the target" {
  // Anything up to 120 jobs/s is within these controls' variation.
  records = all_kept(:control, [90, 100, 110])
    + all_kept(:speed_up(0, 25), [103, 103])
    + all_kept(:speed_up(0, 50), [120, 120])
  is_clear = each(false, true)
  largest = all_kept(:speed_up(0, 75), if is_clear { [121, 121] } else { [119, 119] })
  analyzed = analysis.analyze(records + largest, [tried(0, "api", [25, 50, 75])])
    else panic("three controls")
  expect answer_to(each("102", "115"), analyzed)
    == if is_clear { Answer.reached_by(:single("api", 75)) } else { :not_found }
}

test "neither a row with too few runs nor the placebo reaches a target" {
  // The only trial of the last plan did 300 jobs/s, and one of the first plan's did 900.
  expect answer_to("250", four_plans()) == :not_found

  records = all_kept(:control, [100, 100, 100]) + all_kept(:placebo, [200, 200])
  expect answer_to("150", analysis.analyze(records, []) else panic("three controls")) == :not_found
}

test "a plan's work is the sum of its percentages, and a tie goes by rate and then by place" {
  (planned, rate, is_chosen) = each(
    (plan_of([0, 30, 29]), 130, true),
    (plan_of([0, 30, 31]), 200, false),
    (plan_of([20, 20, 21]), 200, false),
    (plan_of([0, 30, 30]), 141, true),
    (plan_of([0, 30, 30]), 140, false),
  )

  records = all_kept(:control, [100, 100, 100])
    + all_kept(:speed_up(0, 60), [135, 135])
    + all_kept(:speed_up(1, 60), [140, 140])
    + all_kept(:speed_up(2, 60), [140, 140])
    + all_kept(:plan(planned), [rate, rate])
  candidates = [tried(0, "load", [60]), tried(1, "api", [60]), tried(2, "db", [60])]
  analyzed = analysis.analyze(records, candidates, plans: [planned]) else panic("three controls")
  expect answer_to("130", analyzed)
    == :reached_by(if is_chosen { :plan(planned) } else { :single("api", 60) })
}

test "rates are compared before they're rounded" {
  // Both of these are shown as 130.0 jobs/s.
  (jobs, is_enough) = each((129_999, false), (130_001, true))
  outcome = trial.Outcome.kept(Measurement { jobs, elapsed: 1_000_000_000, delay: 0 })

  controls = List.filled(3, Record { treatment: :control, outcome })
  unchanged = analysis.analyze(controls, []) else panic("three controls")
  expect answer_to("130", unchanged) == if is_enough { Answer.already_reached } else { :not_found }

  records = all_kept(:control, [100, 100, 100])
    + List.filled(2, Record { treatment: :speed_up(0, 50), outcome })
  faster = analysis.analyze(records, [tried(0, "api", [50])]) else panic("three controls")
  expect (answer_to("130", faster) is :reached_by(_)) == is_enough
}

// With so few rates, ties are common, and so are rates at the target or the edge of the variation.
type Jobs = Size where 1 <= it <= 8
type Runs = Size where it <= 3

test "the answer agrees with a plain model" (controls: [Jobs; 3], drawn: [(Runs, Jobs); 7]) {
  plans: List<Plan> = [plan_of([0, 25, 25]), plan_of([10, 10, 5]), plan_of([0, 10, 10])]
  chart: List<(Treatment, Change, Int)> = [
    (:speed_up(1, 25), :single("api", 25), 25),
    (:speed_up(1, 50), :single("api", 50), 50),
    (:speed_up(2, 25), :single("db", 25), 25),
    (:speed_up(2, 50), :single("db", 50), 50),
    (:plan(plans[0]), :plan(plans[0]), 50),
    (:plan(plans[1]), :plan(plans[1]), 25),
    (:plan(plans[2]), :plan(plans[2]), 20),
  ]

  var records = all_kept(:control, controls.map(jobs => Size(jobs)))
  for at, (runs, jobs) in drawn {
    records.append(all_kept(chart[at].0, List.filled(runs, jobs)))
  }

  candidates = [tried(1, "api", [25, 50]), tried(2, "db", [25, 50])]
  analyzed = analysis.analyze(records, candidates, plans: plans) else panic("three controls")

  [slowest, typical, fastest] = controls.sorted() else panic("three controls")
  for target in 1..=9 {
    var enough = List<(Int, Int, Int)>()
    for at, (runs, jobs) in drawn {
      if runs >= 2 and jobs >= target and jobs - typical > fastest - slowest {
        enough.push((chart[at].2, -jobs, at))
      }
    }

    expect answer_to("{target}", analyzed) == match enough.sorted().first() {
      _ if typical >= target => Answer.already_reached
      some((_, _, at)) => :reached_by(chart[at].1)
      none => :not_found
    }
  }
}
