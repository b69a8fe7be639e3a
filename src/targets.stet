// A target is a rate that the user wants to reach.
import ./analysis { Analysis, Change, Estimate, Row }
import ./trial { Rate }

// These are in a Rate's units, of a millionth of a job per second.
const lowest = 1_000
const highest = 1_000_000_000_000_000

// `text` is the target as the user typed it.
pub data Target { text: Text, rate: Rate }

pub Target is Shown {
  fn text(self) -> Text { @text }
}

pub Target is FromText {
  misfit = "has to be from 0.001 to 1000000000, with at most three decimals, as in 130 or 0.25"
  fn read(text: Str) -> Target? { parse(text) }
}

// Reads jobs per second, such as "130" or "53.50".
pub fn parse(text: Str) -> Target? {
  (whole, after_point) = text.cut('.')
  decimals = after_point else "0"
  if decimals.size is not 1..=3 { return none }

  millionths = try decimals.pad_end(6, '0').parse_digits(10)
  rate = i128(try whole.parse_digits(10)) * 1_000_000 + millionths
  if lowest <= rate <= highest { Target { text, rate } } else { none }
}

pub type Answer = already_reached | reached_by(Change) | not_found

pub fn Target.answer(self, analysis: Analysis) -> Answer {
  if analysis.baseline.typical() >= @rate { return :already_reached }

  rows = analysis.rows()
  (at, _) = least_work(rows, @rate) else return :not_found
  :reached_by(rows[at].change)
}

// Returns the position of the row that reaches `target` with the least work, and its rate. A row
// with no clear effect doesn't count, since its rate may be that high only by chance.
fn least_work(rows: [Row], target: Rate) -> (Size, Rate)? {
  var best: (Size, Rate)? = none
  for at, row in rows {
    some(Estimate { rate, verdict: :gain }) = row.finding.estimate else continue
    if rate < target { continue }
    if best is some((best_at, best_rate))
        and (work(rows[best_at].change), -best_rate) <= (work(row.change), -rate) {
      continue
    }

    best = (at, rate)
  }

  best
}

fn work(change: Change) -> Int {
  match change {
    :single(_, speedup) => speedup
    :plan(plan) => plan.parts.sum(part => part.speedup)
  }
}
