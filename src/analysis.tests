import ./samples { all_kept, discarded, tried }

fn finding_in(records: [Record]) -> Finding? {
  (try analyze(records, [tried(0, "api", [50])])).curves[0].predictions[0].finding
}

fn verdict_on(controls: [Size], trials: [Size]) -> Verdict? {
  (try finding_in(
    all_kept(:control, controls) + all_kept(:speed_up(0, 50), trials)
  )).estimate?.verdict
}

test median {
  [7]           => 7
  [9, 1, 5]     => 5
  [8, 2, 90, 4] => 6
}

test "a change has to exceed the range of the control runs" {
  controls: List<Size> = [103, 98, 100]
  expect verdict_on(controls, [105, 105]) == :no_clear_effect
  expect verdict_on(controls, [106, 106]) == :gain
  expect verdict_on(controls, [95, 95]) == :no_clear_effect
  expect verdict_on(controls, [94, 94]) == :loss
}

test "identical runs show no effect" {
  expect verdict_on([100, 100, 100], [100, 100]) == :no_clear_effect
}

test "one lucky trial makes no gain" {
  expect verdict_on([103, 98, 100], [99, 900, 101]) == :no_clear_effect
}

test "too few runs give no verdict, and discarded ones don't make up the number" {
  expect verdict_on([100, 100], [200, 200]) is none
  expect verdict_on([100, 100, 100], [200]) is none
  expect finding_in(all_kept(:control, [100, 100]) + [discarded(:control)]) is none
}

test "discarded trials change no finding" (spoils_control: List<Bool>) {
  records = all_kept(:control, [103, 98, 100]) + all_kept(:speed_up(0, 50), [150, 140])
  spoiled = spoils_control.map(
    is_control => discarded(if is_control { :control } else { :speed_up(0, 50) })
  )
  expect finding_in(spoiled + records + spoiled) == finding_in(records)
  expect finding_in(records)?.estimate == Estimate { rate: 145_000_000, verdict: :gain }
}
