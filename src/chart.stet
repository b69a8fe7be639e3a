// Draws the predictions as an SVG picture, with a panel for each process and each plan, and one
// scale for all.
import markup
import ./analysis { Analysis, Baseline, Curve, PlanPrediction }
import ./report
import ./targets { Target }
import ./trial { Rate }

const columns = 3
const panel_width = 320
const panel_height = 290
const header_height = 74
const line_height = 18
const margin = 20

// The plot's place within its panel.
const plot_left = 56
const plot_top = 50
const plot_width = 244
const plot_height = 190
const below_plot = plot_top + plot_height + line_height

const accent = "#1769aa"
const gray = "#6b7280"

// The vertical axis, in percent. It runs from `first * step` to `last * step`.
data Scale { step: F64, first: Int, last: Int }

pub fn svg(analysis: Analysis, target: Target? = none) -> Text {
  scale = Scale.covering(extent(analysis))
  panels = analysis.curves.map(curve => panel(curve, analysis.baseline, scale))
    + analysis.plans.map(prediction => plan_panel(prediction, analysis.baseline, scale))

  var parts = List<Html>()
  for at, drawn in panels {
    (x, y) = (at % columns * panel_width, header_height + at / columns * panel_height)
    parts.push("<g transform='translate({x} {y})'>{drawn}</g>")
  }

  width = panels.size.clamp(2, columns) * panel_width + margin
  var bottom = header_height + panels.size.ceil_div(columns) * panel_height
  for remark in report.remarks(analysis, target) {
    for line in wrap(remark, width / 7) {
      bottom += line_height
      parts.push("<text x='{margin}' y='{bottom}'>{line}</text>")
    }
  }

  height = bottom + margin
  picture: Html = """
    <svg xmlns="http://www.w3.org/2000/svg" width="{width}" height="{height}" viewBox="0 0 {width} {height}"
      font-family="sans-serif" font-size="12" fill="#111827">
    <rect width="{width}" height="{height}" fill="white"/>
    <text x="{margin}" y="30" font-size="18" font-weight="bold">Predicted gain in jobs per second</text>
    <text x="{margin}" y="50" fill="{gray}">Small dots are single runs, with the unpaused controls at 0%. Rings show no clear effect,</text>
    <text x="{margin}" y="66" fill="{gray}">since they're inside the gray band, which is the variation of the controls.</text>
    {parts}
    </svg>
    """
  picture.xml()
}

// Returns the lowest and the highest percentage that's drawn, and always includes 0 to 10.
fn extent(analysis: Analysis) -> (F64, F64) {
  variation = analysis.baseline.variation_percent()
  var low = -variation, high = max(variation, 10)
  for finding in analysis.findings() {
    for rate in finding.rates {
      low = min(low, analysis.baseline.gain_percent(rate))
      high = max(high, analysis.baseline.gain_percent(rate))
    }
  }

  (low, high)
}

fn Scale.covering(range: (F64, F64)) -> Scale {
  (low, high) = range
  var power = 1.0
  loop {
    for factor in [1.0, 2.0, 5.0] {
      step = factor * power
      if (high - low) / step > 6 { continue }

      first = (low / step).floor().to_int() else panic("the range includes 0, and is six steps")
      last = (high / step).ceil().to_int() else panic("the range includes 0, and is six steps")
      return Scale { step, first, last }
    }

    power *= 10
  }
}

fn Scale.y(self, percent: F64) -> F64 {
  share = (F64(@last) - percent / @step) / F64(@last - @first)
  ((F64(plot_top) + share * F64(plot_height)) * 10).round() / 10
}

fn x_of(speedup: Int) -> Int { plot_left + speedup * plot_width / 100 }

fn panel(curve: Curve, baseline: Baseline, scale: Scale) -> Html {
  var line = "{x_of(0)},{scale.y(0)}"
  var marks = dots(0, baseline.rates, gray, baseline, scale)
  for prediction in curve.predictions {
    (x, finding) = (x_of(prediction.speedup), prediction.finding)
    marks.append(dots(prediction.speedup, finding.rates, accent, baseline, scale))
    estimate = finding.estimate else continue

    is_clear = estimate.verdict is not :no_clear_effect
    label = if is_clear { report.verdict_text(baseline, finding) } else { "" }
    y = scale.y(baseline.gain_percent(estimate.rate))
    line.add(" {x},{y}")
    marks.push(marker(x, y, is_clear, label))
  }

  var ticks = List<Html>()
  for speedup in 0..=100 by 25 { ticks.push(tick_label(speedup, "{speedup}%")) }

  """
    <text x="{plot_left}" y="26" font-size="14" font-weight="bold">{curve.process}</text>
    <text x="{x_of(100)}" y="26" text-anchor="end" fill="{gray}">{note(curve)}</text>
    {band(baseline, scale)}
    {axes(scale, ticks)}
    <polyline points="{line}" fill="none" stroke="{accent}" stroke-width="2"/>
    {marks}
    """
}

// A plan has no one percentage, so its runs are drawn in the middle.
fn plan_panel(prediction: PlanPrediction, baseline: Baseline, scale: Scale) -> Html {
  PlanPrediction { plan, finding } = prediction
  verdict = report.verdict_text(baseline, finding)
  outcome: Html = if finding.estimate is some(estimate) {
    y = scale.y(baseline.gain_percent(estimate.rate))
    marker(x_of(50), y, estimate.verdict is not :no_clear_effect, verdict)
  } else {
    "<text x='{x_of(50)}' y='{plot_top - 6}' text-anchor='middle' fill='{gray}'>{verdict}</text>"
  }

  (name, saved) = (plan.processes(), plan.percentages())
  tick: Html = "<g font-size='{size_to_fit(saved, 12)}'>{tick_label(50, saved)}</g>"
  """
    <title>{plan.title()}</title>
    <text x="{plot_left}" y="26" font-size="{size_to_fit(name, 14)}" font-weight="bold">{name}</text>
    {band(baseline, scale)}
    {axes(scale, [tick])}
    {dots(0, baseline.rates, gray, baseline, scale)}
    {dots(50, finding.rates, accent, baseline, scale)}
    {outcome}
    """
}

// Returns a font size at which the text is about as wide as a plot, if it's wider at the usual one.
fn size_to_fit(text: Str, usual: F64) -> Text {
  min(usual, 1.5 * F64(plot_width) / F64(text.char_count())).to_fixed(1)
}

fn band(baseline: Baseline, scale: Scale) -> Html {
  variation = baseline.variation_percent()
  height = (scale.y(-variation) - scale.y(variation)).to_fixed(1)
  """
    <rect x="{plot_left}" y="{scale.y(variation)}" width="{plot_width}" height="{height}" fill="#e0e3e8"/>
    """
}

fn marker(x: Int, y: F64, is_clear: Bool, label: Str) -> Html {
  fill = if is_clear { accent } else { "white" }
  """
    <circle cx="{x}" cy="{y}" r="4.5" fill="{fill}" stroke="{accent}" stroke-width="1.5"/>
    <text x="{x}" y="{(y - 10).round()}" text-anchor="middle" fill="{accent}">{label}</text>
    """
}

fn note(curve: Curve) -> Text {
  verdicts = curve.predictions.filter_map(prediction => prediction.finding.estimate?.verdict)
  if verdicts.is_empty() { return "too few runs" }
  if verdicts.all(verdict => verdict is :no_clear_effect) { "no clear effect" } else { "" }
}

fn dots(speedup: Int, rates: [Rate], color: Str, baseline: Baseline, scale: Scale) -> List<Html> {
  var circles = List<Html>()
  for rate in rates {
    y = scale.y(baseline.gain_percent(rate))
    circles.push(
      "<circle cx='{x_of(speedup)}' cy='{y}' r='2.5' fill='{color}' fill-opacity='0.5'/>"
    )
  }

  circles
}

fn tick_label(speedup: Int, label: Str) -> Html {
  "<text x='{x_of(speedup)}' y='{below_plot}' text-anchor='middle' fill='{gray}'>{label}</text>"
}

fn axes(scale: Scale, tick_labels: [Html]) -> List<Html> {
  var parts = List<Html>()
  for tick in scale.first..=scale.last {
    percent = F64(tick) * scale.step
    (y, opacity) = (scale.y(percent), if tick == 0 { 0.8 } else { 0.2 })
    parts.push("""
      <line x1="{x_of(0)}" y1="{y}" x2="{x_of(100)}" y2="{y}" stroke="{gray}" stroke-opacity="{opacity}"/>
      <text x="{plot_left - 8}" y="{y}" dy="4" text-anchor="end" fill="{gray}">{percent}%</text>
      """)
  }

  parts.extend(tick_labels)
  parts.push(
    "<text x='{x_of(50)}' y='{below_plot + line_height}' text-anchor='middle' fill='{gray}'>running time saved</text>"
  )
  parts
}

// SVG doesn't wrap text itself.
fn wrap(text: Str, width: Int) -> List<Text> {
  var lines = List<Text>(), line = ""
  for word in text.words() {
    if not line.is_empty() and line.char_count() + word.char_count() >= width {
      lines.push(replace(edit line, ""))
    }

    line.add(if line.is_empty() { word } else { " {word}" })
  }

  lines.push(line)
  lines
}
