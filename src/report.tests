import ./samples { all_kept, two_processes }

test "the chart shows each verdict beside the control runs" {
  expect text(two_processes()) == """
    process    time saved  runs  jobs/s   predicted gain
    (control)           -     3   100.0            ±5.0%  ░░░
    api               25%     2   103.0  no clear effect
    api               50%     1       -     too few runs
    api               75%     2    91.0            -9.0%
    worker            25%     2   132.0           +32.0%  ███████████████████
    worker            50%     2   150.0           +50.0%  ██████████████████████████████
    worker            75%     2   148.0           +48.0%  █████████████████████████████

    Largest gain: 50.0% more jobs if worker needed 50% less running time.
    Control runs ranged from 98.0 to 103.0 jobs/s, so a change has to exceed that spread.
    Discarded: 1 trial.

    """
}

test "no process is recommended on an unclear gain" {
  records = all_kept(:control, [90, 100, 110]) + all_kept(:speed_up(0, 50), [119, 121])
  analyzed = analysis.analyze(records, [(0, "api")], [50]) else panic("three controls")
  expect remarks(analyzed)[0] == "No process showed a clear gain."
  expect not text(analyzed).contains("█")
}
