// A target is a rate that the user wants to reach.
import ./analysis { Analysis, Change, Estimate, Finding, Row }
import ./trial { Rate }

// These are in a Rate's units, of a millionth of a job per second.
const lowest = 1_000
const highest = 1_000_000_000_000_000

// `text` is the target as the user typed it.
pub data Target { text: Text, rate: Rate }

pub Target is Shown {
  fn text(self) -> Text { @text }
}

pub Target is FromText {
  misfit = "has to be from 0.001 to 1000000000, with at most three decimals, as in 130 or 0.25"
  fn read(text: Str) -> Target? { parse(text) }
}

// Reads jobs per second, such as "130" or "53.50".
pub fn parse(text: Str) -> Target? {
  (whole, after_point) = text.cut('.')
  decimals = after_point else "0"
  if decimals.size is not 1..=3 { return none }

  millionths = try decimals.pad_end(6, '0').parse_digits(10)
  rate = i128(try whole.parse_digits(10)) * 1_000_000 + millionths
  if lowest <= rate <= highest { Target { text, rate } } else { none }
}

pub type Answer = already_reached | reached_by(Change) | not_found

// The percentages of running time that a change has to save, added up.
spec fn percentages_in(change: Change) -> Int {
  match change {
    :single(_, speedup) => speedup
    :plan(plan) => plan.parts.sum(part => part.speedup)
  }
}

spec fn is_enough(finding: Finding, target: Rate) -> Bool {
  finding.estimate is some(estimate) and estimate.verdict is :gain and estimate.rate >= target
}

pub fn Target.answer(self, analysis: Analysis) -> Answer {
  claim (result is :already_reached) == (analysis.baseline.typical() >= @rate)

  // Nobody is sent after a change that's predicted to fall short, or that shows no clear gain.
  claim if result is :reached_by(:single(process, speedup)) {
    any curve in analysis.curves {
      curve.process == process and any prediction in curve.predictions {
        prediction.speedup == speedup and is_enough(prediction.finding, @rate)
      }
    }
  }

  claim if result is :reached_by(:plan(plan)) {
    any prediction in analysis.plans {
      prediction.plan == plan and is_enough(prediction.finding, @rate)
    }
  }

  // If a change would do, nobody is told that there's none, or sent after more work.
  claim every curve in analysis.curves {
    every prediction in curve.predictions {
      if is_enough(prediction.finding, @rate) { takes_at_most(result, prediction.speedup) }
    }
  }

  claim every prediction in analysis.plans {
    if is_enough(prediction.finding, @rate) {
      takes_at_most(result, percentages_in(:plan(prediction.plan)))
    }
  }

  if analysis.baseline.typical() >= @rate { return :already_reached }

  rows = analysis.rows()
  (at, _) = least_work(rows, @rate) else return :not_found
  :reached_by(rows[at].change)
}

spec fn takes_at_most(answer: Answer, percentages: Int) -> Bool {
  match answer {
    :already_reached => true
    :reached_by(change) => percentages_in(change) <= percentages
    :not_found => false
  }
}

// Returns the position of the row that reaches `target` with the least work, and its rate. A row
// with no clear effect doesn't count, since its rate may be that high only by chance.
fn least_work(rows: [Row], target: Rate) -> (Size, Rate)? {
  claim if result is some((at, rate)) {
    at < rows.size
      and rows[at].finding.estimate == Estimate { rate, verdict: :gain }
      and rate >= target
  }

  // A row that would do is passed over only for less work, or on a tie for a higher rate, or else
  // for an earlier row.
  claim every other, row in rows {
    if is_enough(row.finding, target) and row.finding.estimate is some(estimate) {
      result is some((at, rate))
        and percentages_in(rows[at].change) <= percentages_in(row.change)
        and if percentages_in(rows[at].change) == percentages_in(row.change) {
          rate > estimate.rate or (rate == estimate.rate and at <= other)
        }
    }
  }

  var best: (Size, Rate)? = none
  for at, row in rows {
    some(Estimate { rate, verdict: :gain }) = row.finding.estimate else continue
    if rate < target { continue }
    if best is some((best_at, best_rate))
        and (work(rows[best_at].change), -best_rate) <= (work(row.change), -rate) {
      continue
    }

    best = (at, rate)
  }

  best
}

fn work(change: Change) -> Int {
  match change {
    :single(_, speedup) => speedup
    :plan(plan) => plan.parts.sum(part => part.speedup)
  }
}
