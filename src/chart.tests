import ./plans { Part, Plan }
import ./samples { all_kept, four_plans, plan_of, tried, two_processes }

test "the picture has each clear change, and a ring for an unclear one" {
  picture = svg(two_processes())
  expect picture.contains(each(">+32.0%<", ">+50.0%<", ">+48.0%<", ">-9.0%<", "Discarded: 1 trial"))
  expect picture.count(`r="4.5" fill="white"`) == 1
  expect not picture.contains("3.0%")
}

test "a panel says so if none of its changes is clear" {
  expect two_processes().curves.map(curve => note(curve)) == ["", ""]

  (trials, expected) = each((1, "too few runs"), (2, "no clear effect"))
  records =
    all_kept(:control, [90, 100, 110]) + all_kept(:speed_up(0, 50), List.filled(trials, 120))
  analyzed = analysis.analyze(records, [tried(0, "api", [50])]) else panic("three controls")
  expect svg(analyzed).contains(">{expected}</text>")
  expect not svg(analyzed).contains("20.0%")
}

test "a ring is inside the band of the controls' variation, and a clear change is outside it" {
  analyzed = two_processes()
  scale = Scale { step: 10, first: -1, last: 9 }
  api = panel(analyzed.curves[0], analyzed.baseline, scale).xml()

  // A percent is 1.9 pixels, and 0% is at 221. The band is 5% each way, and the changes +3%
  // and -9%.
  expect api.contains(`y="211.5" width="244" height="19.0"`)
  expect api.contains(`cy="215.3" r="4.5" fill="white"`)
  expect api.contains(`cy="238.1" r="4.5" fill="#1769aa"`)
}

test "a process's name can't add markup" {
  analyzed = analysis.analyze(all_kept(:control, [1, 1, 1]), [tried(0, "<b>&", [50])])
    else panic("three controls")
  expect svg(analyzed).contains(">&lt;b&gt;&amp;<")
}

type Jobs = Size where it > 0

test "every run is drawn inside its plot" (a: Jobs, b: Jobs, c: Jobs, trials: List<Jobs>) {
  records =
    all_kept(:control, [a, b, c]) + all_kept(:speed_up(0, 50), trials.map(jobs => Size(jobs)))
  analyzed = analysis.analyze(records, [tried(0, "api", [50])]) else panic("three controls")
  scale = Scale.covering(extent(analyzed))
  for rate in analyzed.baseline.rates + analyzed.curves[0].predictions[0].finding.rates {
    expect F64(plot_top)
      <= scale.y(analyzed.baseline.gain_percent(rate))
      <= F64(plot_top + plot_height)
  }

  expect not svg(analyzed).contains("NaN")
}

test "long remarks are wrapped between words" {
  expect wrap("one two three four", 9) == ["one two", "three", "four"]
}

test "each plan has a panel with its name, its runs, its verdict and the controls' band" {
  (at, name, saved, runs, verdict) = each(
    (0, "api,db", "50%,50%", 3, "+100.0%"),
    (1, "api,db,cache", "50%,20%,10%", 2, "no clear effect"),
    (2, "load,db", "5%,20%", 2, "-9.0%"),
    (3, "load,api", "5%,50%", 1, "too few runs"),
  )

  panels = svg(four_plans()).split_text("<g transform").list()[1..].map(drawn => copy drawn)
  expect panels.size == 6
  drawn = panels[2 + at]
  expect [name, saved, verdict].all(words => drawn.contains(">{words}</text>"))
  expect drawn.count("r='2.5' fill='{accent}'") == runs
    and drawn.count("r='2.5' fill='{gray}'") == 3
  expect drawn.contains(`fill="#e0e3e8"`)
  expect drawn.contains(`r="4.5" fill="white"`) == (verdict == "no clear effect")
}

test "the picture has room for the plans, and names the best" {
  picture = svg(four_plans())
  expect picture.contains(`width="980" height="764"`)
  expect picture.contains(
    ">Best plan: 100.0% more jobs if api needed 50% and db 50% less running time.<"
  )
}

test "every run of a plan is drawn inside its plot" (control: Jobs, trials: List<Jobs>) {
  plan = plan_of([0, 50, 20])
  records = all_kept(:control, [control, control, control])
    + all_kept(:plan(plan), trials.map(jobs => Size(jobs)))
  analyzed = analysis.analyze(records, [], plans: [plan]) else panic("three controls")
  scale = Scale.covering(extent(analyzed))
  for rate in analyzed.plans[0].finding.rates {
    y = scale.y(analyzed.baseline.gain_percent(rate))
    expect F64(plot_top) <= y <= F64(plot_top + plot_height)
  }
}

test "a plan's name can't add markup, and a long one is made smaller" {
  parts = List.filled_by(10, member => Part { member, process: "<b>&{member}", speedup: 50 })
  analyzed = analysis.analyze(all_kept(:control, [1, 1, 1]), [], plans: [Plan { parts }])
    else panic("three controls")
  expect not svg(analyzed).contains("<b>")
  expect svg(analyzed).contains(`font-size="6.2" font-weight="bold">&lt;b&gt;&amp;0,`)
}

test "the picture has the target's line just before the controls' range, and the same panels" {
  (plain, picture) = (svg(four_plans()), svg(four_plans(), targets.parse("180")))
  line = "Target: 180 jobs/s is reached if api needed 50% and db 50% less running time."
  expect picture.contains(">{line}</text><text x='20' y='726'>Control runs ranged from")
  expect picture.contains(`width="980" height="782"`)
  expect panels_in(picture) == panels_in(plain)
}

fn panels_in(picture: Str) -> Text {
  (_, some(rest)) = picture.cut_text("<g transform") else panic("there's a panel")
  rest.cut_text("Largest gain").0
}
