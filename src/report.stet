// Shows the predictions as a bar chart in plain text.
import unicode
import ./analysis { Analysis, Baseline, Curve, Estimate, Finding, PlanPrediction }
import ./pacer { Speedup }
import ./plans { Plan }
import ./targets { Target }
import ./trial { Rate, per_second }

const longest_bar = 30

// Pausing always has some cost, and an error below this percentage isn't worth a caution.
const tolerable_error = 5.0

pub fn text(analysis: Analysis, target: Target? = none) -> Text {
  baseline = analysis.baseline
  variation = baseline.variation_percent()
  best = analysis.findings().filter_map(clear_gain).max()
  full_scale = best.map(rate => baseline.gain_percent(rate)) else variation

  var rows: List<List<Text>> = [["process", "time saved", "runs", "jobs/s", "predicted gain"]]
  rows.push([
    "(control)",
    "-",
    "{baseline.rates.size}",
    per_second(baseline.typical()),
    "±{variation.to_fixed(1)}%",
    if best is none { "" } else { bar("░", variation, full_scale) },
  ])

  for curve in analysis.curves {
    for prediction in curve.predictions {
      rows.push(
        row(curve.process, "{prediction.speedup}%", prediction.finding, baseline, full_scale)
      )
    }
  }

  for PlanPrediction { plan, finding } in analysis.plans {
    rows.push(row(plan.processes(), plan.percentages(), finding, baseline, full_scale))
  }

  chart = unicode.format_table(rows, [:left, :right, :right, :right, :right])
  "{chart}\n{remarks(analysis, target).join("\n")}\n"
}

fn row(name: Str, saved: Str, finding: Finding, baseline: Baseline, full_scale: F64) -> List<Text> {
  [
    name,
    saved,
    "{finding.rates.size}",
    finding.estimate.map(estimate => per_second(estimate.rate)) else "-",
    verdict_text(baseline, finding),
    gain_bar(baseline, finding, full_scale),
  ]
}

// Returns the predicted rate, if it's a clear gain.
fn clear_gain(finding: Finding) -> Rate? {
  some(Estimate { rate, verdict: :gain }) = finding.estimate else return none
  rate
}

pub fn verdict_text(baseline: Baseline, finding: Finding) -> Text {
  // No figure is given for a change that the control runs could account for.
  claim if finding.estimate is some(estimate) and estimate.verdict is :no_clear_effect {
    result == "no clear effect"
  }

  estimate = finding.estimate else return "too few runs"
  percent = baseline.gain_percent(estimate.rate).to_fixed(1)
  match estimate.verdict {
    :gain => "+{percent}%"
    :loss => "{percent}%"
    :no_clear_effect => "no clear effect"
  }
}

fn gain_bar(baseline: Baseline, finding: Finding, full_scale: F64) -> Text {
  rate = clear_gain(finding) else return ""
  bar("█", baseline.gain_percent(rate), full_scale)
}

fn bar(block: Str, percent: F64, full_scale: F64) -> Text {
  block.repeat((percent / full_scale * F64(longest_bar)).round().to_int_clamped(1, longest_bar))
}

data Gain { process: Text, speedup: Speedup, percent: F64 }

fn largest_gain(analysis: Analysis) -> Gain? {
  // Only a clear gain is ever recommended.
  claim if result is some(best) {
    any curve in analysis.curves {
      curve.process == best.process and any prediction in curve.predictions {
        prediction.speedup == best.speedup and prediction.finding.estimate?.verdict == :gain
      }
    }
  }

  var gains = List<Gain>()
  for curve in analysis.curves {
    for prediction in curve.predictions {
      some(Estimate { rate, verdict: :gain }) = prediction.finding.estimate else continue
      percent = analysis.baseline.gain_percent(rate)
      gains.push(Gain { process: curve.process, speedup: prediction.speedup, percent })
    }
  }

  copy gains.max_by(gain => gain.percent)
}

// Returns the position of the plan with the largest clear gain, and its rate.
fn best_plan(predictions: [PlanPrediction]) -> (Size, Rate)? {
  claim if result is some((at, rate)) {
    at < predictions.size and predictions[at].finding.estimate == Estimate { rate, verdict: :gain }
  }

  // No clear gain is passed over, unless for a larger one or for an equal one that comes earlier.
  claim every other, prediction in predictions {
    if prediction.finding.estimate is some(estimate) and estimate.verdict is :gain {
      result is some((at, rate))
        and (rate > estimate.rate or (rate == estimate.rate and at <= other))
    }
  }

  var best: (Size, Rate)? = none
  for at, prediction in predictions {
    rate = clear_gain(prediction.finding) else continue
    if best is some((_, highest)) and rate <= highest { continue }
    best = (at, rate)
  }

  best
}

// Returns words such as "api needed 50%, db 20% and cache 10%".
fn savings_text(plan: Plan) -> Text {
  var words = ""
  for at, part in plan.parts {
    if at > 0 {
      words.add(if at == plan.parts.size - 1 { " and " } else { ", " })
    }

    words.add("{part.process}{if at == 0 { " needed" } else { "" }} {part.speedup}%")
  }

  words
}

fn target_line(analysis: Analysis, target: Target) -> Text {
  rate = "{target.text} jobs/s"
  match target.answer(analysis) {
    :already_reached => "Target: {rate} is already reached."
    :reached_by(:single(process, speedup)) =>
      "Target: {rate} is reached if {process} needed {speedup}% less running time."
    :reached_by(:plan(plan)) =>
      "Target: {rate} is reached if {savings_text(plan)} less running time."
    :not_found => "Target: no change was found that reaches {rate}."
  }
}

// Returns the sentences that go below a chart.
pub fn remarks(analysis: Analysis, target: Target? = none) -> List<Text> {
  claim every member in analysis.excused { result.has(helpers_caution(member)) }

  // A target adds its own line, and leaves the others as they were.
  claim result == match target {
    some(wanted) => conclusions(analysis) + [target_line(analysis, wanted)] + caveats(analysis)
    none => conclusions(analysis) + caveats(analysis)
  }

  var lines = conclusions(analysis)
  if target is some(wanted) { lines.push(target_line(analysis, wanted)) }
  lines + caveats(analysis)
}

fn conclusions(analysis: Analysis) -> List<Text> {
  var lines = List<Text>()
  if largest_gain(analysis) is some(best) {
    gain = "{best.percent.to_fixed(1)}% more jobs"
    lines.push("Largest gain: {gain} if {best.process} needed {best.speedup}% less running time.")
  } else if analysis.curves.any(has_estimate) {
    lines.push("No process showed a clear gain.")
  }

  if best_plan(analysis.plans) is some((at, rate)) {
    gain = "{analysis.baseline.gain_percent(rate).to_fixed(1)}% more jobs"
    lines.push("Best plan: {gain} if {savings_text(analysis.plans[at].plan)} less running time.")
  } else if analysis.plans.any(prediction => prediction.finding.estimate is not none) {
    lines.push("No plan showed a clear gain.")
  }

  if analysis.findings().all(finding => finding.estimate is none) {
    lines.push("Too few trials were kept to predict anything.")
  }

  lines
}

fn caveats(analysis: Analysis) -> List<Text> {
  claim every member in analysis.excused { result.has(helpers_caution(member)) }

  var lines = List<Text>()
  range = "{per_second(analysis.baseline.slowest())} to {per_second(analysis.baseline.fastest())}"
  lines.push("Control runs ranged from {range} jobs/s, so a change has to exceed that spread.")

  if analysis.findings().any(finding => finding.estimate?.verdict == :loss) {
    lines.push("A negative gain is usually just the cost of the pausing itself.")
  }

  if placebo_caution(analysis) is some(caution) { lines.push(caution) }

  for curve in analysis.curves {
    if curve.has_short_bursts {
      lines.push(
        "Caution: {curve.process} runs in bursts too short to follow, so its gain is understated."
      )
    }
  }

  for member in analysis.crowded {
    lines.push(
      "Caution: {member} has too many threads or processes to follow, so gains may be understated."
    )
  }

  for member in analysis.excused { lines.push(helpers_caution(member)) }

  if analysis.ended_in_error { lines.push("Caution: an error stopped the run early.") }

  if analysis.discarded > 0 {
    lines.push("Discarded: {analysis.discarded.with_noun("trial", "trials")}.")
  }

  lines
}

fn helpers_caution(member: Str) -> Text {
  "Caution: processes of {member} ended during kept trials, and --helpers may have hidden a restart."
}

fn has_estimate(curve: Curve) -> Bool {
  curve.predictions.any(prediction => prediction.finding.estimate is not none)
}

fn placebo_caution(analysis: Analysis) -> Text? {
  estimate = analysis.placebo.estimate
    else return "Caution: too few placebo runs were kept to check the method."
  error = analysis.baseline.gain_percent(estimate.rate)
  if error.abs() < tolerable_error { return none }

  shown = "Caution: pausing every process should change nothing, but showed {verdict_text(analysis.baseline, analysis.placebo)}."
  match estimate.verdict {
    :no_clear_effect => none
    :gain => "{shown} A timer, a disk or an unlisted process goes on during pauses, so gains may be overstated."
    :loss => "{shown} Pausing is costly here, so gains may be understated."
  }
}
