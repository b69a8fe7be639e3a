import ./samples { all_kept, two_processes }

test "the picture has each clear change, and a ring for an unclear one" {
  picture = svg(two_processes())
  expect picture.contains(each(">+32.0%<", ">+50.0%<", ">+48.0%<", ">-9.0%<", "Discarded: 1 trial"))
  expect picture.count(`r="4.5" fill="white"`) == 1
  expect not picture.contains("3.0%")
}

test "a process's name can't add markup" {
  analyzed = analysis.analyze(all_kept(:control, [1, 1, 1]), [(0, "<b>&")], [50])
    else panic("three controls")
  expect svg(analyzed).contains(">&lt;b&gt;&amp;<")
}

type Jobs = Size where it > 0

test "every run is drawn inside its plot" (a: Jobs, b: Jobs, c: Jobs, trials: List<Jobs>) {
  records =
    all_kept(:control, [a, b, c]) + all_kept(:speed_up(0, 50), trials.map(jobs => Size(jobs)))
  analyzed = analysis.analyze(records, [(0, "api")], [50]) else panic("three controls")
  scale = Scale.covering(extent(analyzed))
  for rate in analyzed.baseline.rates + analyzed.curves[0].predictions[0].finding.rates {
    expect F64(plot_top)
      <= scale.y(analyzed.baseline.gain_percent(rate))
      <= F64(plot_top + plot_height)
  }

  expect not svg(analyzed).contains("NaN")
}

test "long remarks are wrapped between words" {
  expect wrap("one two three four", 9) == ["one two", "three", "four"]
}
