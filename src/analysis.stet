// Compares the trials with the control runs.
import ./pacer { Speedup }
import ./plans { Plan }
import ./trial { Measurement, Rate, Record, Treatment }

// With fewer kept runs than these, chance would often pass for an effect.
pub const fewest_controls = 3
const fewest_trials = 2

// A process that's tried alone, with its position among the commands.
pub data Candidate { member: Size, process: Text, speedups: List<Speedup> }

pub type Verdict = gain | loss | no_clear_effect

pub data Estimate { rate: Rate, verdict: Verdict }

// The kept trials of one treatment. There's no estimate if they're too few.
pub data Finding { rates: List<Rate>, estimate: Estimate? }

pub data Prediction { speedup: Speedup, finding: Finding }
pub data Curve { process: Text, predictions: List<Prediction>, has_short_bursts: Bool }
pub data PlanPrediction { plan: Plan, finding: Finding }

pub type Change = single(process: Text, speedup: Speedup) | plan(Plan)
pub data Row { change: Change, finding: Finding }

pub type Baseline { pub readonly rates: List<Rate> } where rates.size >= fewest_controls

pub data Analysis {
  baseline: Baseline,
  placebo: Finding,
  curves: List<Curve>,
  plans: List<PlanPrediction>,
  crowded: List<Text>,  // The members that had too many threads to follow in a kept trial.
  excused: List<Text>,  // The members in which --helpers let an end pass in a kept trial.
  discarded: Size,
  ended_in_error: Bool,
}

// The rates of the trials of `treatment` that weren't discarded, each once and in order.
spec fn rates_in(records: [Record], treatment: Treatment) -> [Rate] {
  records.filter_map(record => match record.outcome {
    :kept(measured) if record.treatment == treatment => some(measured.rate())
    else => none
  })
}

fn kept_rates(records: [Record], treatment: Treatment) -> List<Rate> {
  claim result == rates_in(records, treatment)
  claim result.size
    == records.count(record => record.treatment == treatment and record.outcome is :kept(_))
  claim every rate in result {
    any record in records {
      record.treatment == treatment
        and record.outcome is :kept(measured)
        and measured.rate() == rate
    }
  }

  var rates = List<Rate>()
  for record in records {
    if record.treatment == treatment and record.outcome is :kept(measured) {
      rates.push(measured.rate())
    }
  }

  rates
}

spec fn is_median(middle: Rate, rates: [Rate]) -> Bool {
  2 * rates.count(rate => rate < middle) <= rates.size
    and 2 * rates.count(rate => rate > middle) <= rates.size
}

fn median(rates: [Rate]) -> Rate {
  require rates.size > 0
  claim rates.any(rate => rate <= result) and rates.any(rate => rate >= result)
  claim is_median(result, rates)

  in_order = rates.sorted()
  (in_order[(rates.size - 1) / 2] + in_order[rates.size / 2]) / 2
}

pub fn Baseline.typical(self) -> Rate {
  claim is_median(result, @rates)

  median(@rates)
}

pub fn Baseline.slowest(self) -> Rate { @rates.min() else never }

pub fn Baseline.fastest(self) -> Rate {
  claim @rates.has(result) and every rate in @rates { rate <= result }

  @rates.max() else never
}

fn Baseline.judge(self, rate: Rate) -> Verdict {
  // An effect is clear just when it's larger than the difference between any two control runs.
  claim (result is :gain) == every a in @rates {
    every b in @rates { rate - @typical() > a - b }
  }

  claim (result is :loss) == every a in @rates {
    every b in @rates { @typical() - rate > a - b }
  }

  // Nobody is sent after a gain that an unpaused run matched, or warned of such a loss.
  claim if result is :gain {
    every control in @rates { rate > control }
  }

  claim if result is :loss {
    every control in @rates { rate < control }
  }

  change = rate - @typical()
  variation = @fastest() - @slowest()
  if change.abs() <= variation { :no_clear_effect } else if change > 0 { :gain } else { :loss }
}

pub fn Baseline.gain_percent(self, rate: Rate) -> F64 { @as_percent(rate - @typical()) }
pub fn Baseline.variation_percent(self) -> F64 { @as_percent(@fastest() - @slowest()) }

fn Baseline.as_percent(self, difference: i128) -> F64 { 100 * F64(difference) / F64(@typical()) }

// A finding is the verdict on the median of its treatment's kept trials, if there are two or more.
spec fn Baseline.supports(self, finding: Finding, records: [Record], treatment: Treatment) -> Bool {
  finding.rates == rates_in(records, treatment) and match finding.estimate {
    some(estimate) => finding.rates.size >= 2
      and is_median(estimate.rate, finding.rates)
      and estimate.verdict == @judge(estimate.rate)
    none => finding.rates.size < 2
  }
}

fn Baseline.finding(self, records: [Record], treatment: Treatment) -> Finding {
  claim @supports(result, records, treatment)

  // One lucky trial never makes a gain: at least half have to beat every control run.
  claim if result.estimate?.verdict == :gain {
    2 * result.rates.count(rate => rate > @fastest()) >= result.rates.size
  }

  rates = kept_rates(records, treatment)
  if rates.size < fewest_trials { return Finding { rates, estimate: none } }

  rate = median(rates)
  proof above_or_below(rates, @fastest(), rate)
  Finding { rates, estimate: Estimate { rate, verdict: @judge(rate) } }
}

proof fn above_or_below(rates: [Rate], low: Rate, high: Rate) {
  claim if low < high {
    rates.count(rate => rate > low) + rates.count(rate => rate < high) >= rates.size
  }

  if rates.size > 0 { above_or_below(rates[..rates.size - 1], low, high) }
}

// Returns true if most of the member's kept trials couldn't follow its bursts of work.
fn has_short_bursts(records: [Record], member: Size) -> Bool {
  var missed = List<Bool>()
  for record in records {
    if record.treatment is :speed_up(chosen, _)
        and chosen == member
        and record.outcome is :kept(measured) {
      missed.push(measured.missed_bursts)
    }
  }

  2 * missed.count(is_missed => is_missed) > missed.size
}

fn any_kept(records: [Record], is_wanted: fn(Measurement) -> Bool) -> Bool {
  records.any(record => record.outcome is :kept(measured) and is_wanted(measured))
}

// Returns the single rows and then the plans, as in the chart.
pub fn Analysis.rows(self) -> List<Row> {
  singles = @curves.flat_map(curve => curve.predictions.map(prediction => Row {
    change: :single(curve.process, prediction.speedup),
    finding: prediction.finding,
  }))

  singles
    + @plans.map(prediction => Row { change: :plan(prediction.plan), finding: prediction.finding })
}

pub fn Analysis.findings(self) -> List<Finding> { @rows().map(row => row.finding) }

// `members` has the names of all the processes. Returns none if too few control runs were kept.
pub fn analyze(
  records: [Record],
  candidates: [Candidate],
  members: [Text] = [],
  ended_in_error: Bool = false,
  plans: [Plan] = [],
) -> Analysis? {
  claim (result is none) == (rates_in(records, :control).size < 3)
  claim if result is some(analysis) {
    analysis.baseline.rates == rates_in(records, :control)
      and analysis.baseline.supports(analysis.placebo, records, :placebo)
  }

  // Each process's name goes with its own trials.
  claim if result is some(analysis) {
    analysis.curves.size == candidates.size and every at, curve in analysis.curves {
      curve.process == candidates[at].process
        and curve.predictions.map(prediction => prediction.speedup) == candidates[at].speedups
        and every prediction in curve.predictions {
          analysis.baseline.supports(
            prediction.finding,
            records,
            :speed_up(candidates[at].member, prediction.speedup),
          )
        }
    }
  }

  // So does each plan, and it's judged against the same controls.
  claim if result is some(analysis) {
    analysis.plans.size == plans.size and every at, prediction in analysis.plans {
      prediction.plan == plans[at]
        and analysis.baseline.supports(prediction.finding, records, :plan(plans[at]))
    }
  }

  // A member is named just when a kept trial excused it.
  claim if result is some(analysis) {
    every member in members {
      analysis.excused.has(member) == any record in records {
        record.outcome is :kept(measured) and measured.excused.has(member)
      }
    }
  }

  controls = kept_rates(records, :control)
  if controls.size < fewest_controls { return none }

  baseline = Baseline { rates: controls }
  curves = candidates.map(candidate => Curve {
    process: candidate.process,
    predictions: candidate.speedups.map(speedup => Prediction {
      speedup,
      finding: baseline.finding(records, :speed_up(candidate.member, speedup)),
    }),
    has_short_bursts: has_short_bursts(records, candidate.member),
  })

  Analysis {
    baseline,
    placebo: baseline.finding(records, :placebo),
    curves,
    plans: plans.map(plan => PlanPrediction {
      plan,
      finding: baseline.finding(records, :plan(plan)),
    }),
    crowded: members.filter(member => any_kept(records, measured => measured.crowded.has(member))),
    excused: members.filter(member => any_kept(records, measured => measured.excused.has(member))),
    discarded: records.count(record => record.outcome is :discarded(_)),
    ended_in_error,
  }
}
