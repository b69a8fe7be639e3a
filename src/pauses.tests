fn delay_of(pauses: [(Micros, Micros)]) -> Int {
  delay_within(pauses.map(((from, to)) => Span { from, to }), Span { from: 100, to: 200 })
}

test "overlapping pauses count once" {
  expect delay_of([(110, 130), (120, 140)]) == 30
  expect delay_of([(110, 150), (120, 130), (110, 150)]) == 40
}

test "separate pauses add up, in any order" {
  expect delay_of([]) == 0
  expect delay_of([(160, 170), (110, 120), (120, 125)]) == 25
}

test "only the part inside the window counts" {
  expect delay_of([(0, 50), (90, 105), (195, 300), (400, 500)]) == 10
  expect delay_of([(0, 1000)]) == 100
}
