// Compares the trials with the control runs.
import ./pacer { Speedup }
import ./trial { Rate, Record, Treatment }

// With fewer kept runs than these, chance would often pass for an effect.
pub const fewest_controls = 3
const fewest_trials = 2

pub type Verdict = gain | loss | no_clear_effect

pub data Estimate { rate: Rate, verdict: Verdict }

// The kept trials of one treatment. There's no estimate if they're too few.
pub data Finding { rates: List<Rate>, estimate: Estimate? }

pub data Prediction { speedup: Speedup, finding: Finding }
pub data Curve { process: Text, predictions: List<Prediction>, has_short_bursts: Bool }

pub type Baseline { pub readonly rates: List<Rate> } where rates.size >= fewest_controls

pub data Analysis { baseline: Baseline, placebo: Finding, curves: List<Curve>, discarded: Size }

// Returns the rates of the trials of `treatment` that weren't discarded.
fn kept_rates(records: [Record], treatment: Treatment) -> List<Rate> {
  claim result.size
    == records.count(record => record.treatment == treatment and record.outcome is :kept(_))
  claim every rate in result {
    any record in records {
      record.treatment == treatment
        and record.outcome is :kept(measured)
        and measured.rate() == rate
    }
  }

  var rates = List<Rate>()
  for record in records {
    if record.treatment == treatment and record.outcome is :kept(measured) {
      rates.push(measured.rate())
    }
  }

  rates
}

fn median(rates: [Rate]) -> Rate {
  require rates.size > 0
  claim rates.any(rate => rate <= result) and rates.any(rate => rate >= result)
  claim 2 * rates.count(rate => rate < result) <= rates.size
  claim 2 * rates.count(rate => rate > result) <= rates.size

  in_order = rates.sorted()
  (in_order[(rates.size - 1) / 2] + in_order[rates.size / 2]) / 2
}

pub fn Baseline.typical(self) -> Rate { median(@rates) }
pub fn Baseline.slowest(self) -> Rate { @rates.min() else never }
pub fn Baseline.fastest(self) -> Rate { @rates.max() else never }

fn Baseline.judge(self, rate: Rate) -> Verdict {
  // An effect is clear just when it's larger than the difference between any two control runs.
  claim (result is :gain) == every a in @rates {
    every b in @rates { rate - @typical() > a - b }
  }

  claim (result is :loss) == every a in @rates {
    every b in @rates { @typical() - rate > a - b }
  }

  // Nobody is sent after a gain that an unpaused run matched, or warned of such a loss.
  claim if result is :gain {
    every control in @rates { rate > control }
  }

  claim if result is :loss {
    every control in @rates { rate < control }
  }

  change = rate - @typical()
  variation = @fastest() - @slowest()
  if change.abs() <= variation { :no_clear_effect } else if change > 0 { :gain } else { :loss }
}

pub fn Baseline.gain_percent(self, rate: Rate) -> F64 { @as_percent(rate - @typical()) }
pub fn Baseline.variation_percent(self) -> F64 { @as_percent(@fastest() - @slowest()) }

fn Baseline.as_percent(self, difference: i128) -> F64 { 100 * F64(difference) / F64(@typical()) }

fn Baseline.finding(self, records: [Record], treatment: Treatment) -> Finding {
  rates = kept_rates(records, treatment)
  if rates.size < fewest_trials { return Finding { rates, estimate: none } }

  rate = median(rates)
  Finding { rates, estimate: Estimate { rate, verdict: @judge(rate) } }
}

// Returns true if most of the member's kept trials couldn't follow its bursts of work.
fn has_short_bursts(records: [Record], member: Size) -> Bool {
  var missed = List<Bool>()
  for record in records {
    if record.treatment is :speed_up(chosen, _)
        and chosen == member
        and record.outcome is :kept(measured) {
      missed.push(measured.missed_bursts)
    }
  }

  2 * missed.count(is_missed => is_missed) > missed.size
}

// `candidates` has the position and the name of each process that was tried. Returns none if too
// few control runs were kept.
pub fn analyze(records: [Record], candidates: [(Size, Text)], speedups: [Speedup]) -> Analysis? {
  controls = kept_rates(records, :control)
  if controls.size < fewest_controls { return none }

  baseline = Baseline { rates: controls }
  curves = candidates.map(((member, process)) => Curve {
    process,
    predictions: speedups.map(speedup => Prediction {
      speedup,
      finding: baseline.finding(records, :speed_up(member, speedup)),
    }),
    has_short_bursts: has_short_bursts(records, member),
  })

  Analysis {
    baseline,
    placebo: baseline.finding(records, :placebo),
    curves,
    discarded: records.count(record => record.outcome is :discarded(_)),
  }
}
