// Works out how much delay a trial's pauses inserted.

// A reading of the monotonic clock, or a length of time, in microseconds.
pub type Micros = Int where 0 <= it <= 1 << 53

// The time from `from` up to, but not including, `to`. It's empty unless `from < to`.
pub data Span { from: Micros, to: Micros }

spec fn is_paused(pauses: [Span], moment: Int) -> Bool {
  any pause in pauses { pause.from <= moment < pause.to }
}

// Counts the microseconds in `from..to` during which anything was paused, one at a time.
pub spec fn paused_micros(pauses: [Span], from: Int, to: Int) -> Int {
  decreases max(to - from, 0)

  if to <= from { return 0 }
  paused_micros(pauses, from, to - 1) + Int(is_paused(pauses, to - 1))
}

// Returns how much of `window` at least one of the pauses covers.
pub fn delay_within(pauses: [Span], window: Span) -> Micros {
  require window.from <= window.to
  claim result == paused_micros(pauses, window.from, window.to)
  claim result <= window.to - window.from

  in_order = pauses.sorted_by(pause => pause.from)
  var delay = 0, counted_to = window.from
  for at, pause in in_order {
    invariant window.from <= counted_to <= window.to
    invariant 0 <= delay <= counted_to - window.from
    invariant delay == paused_micros(pauses, window.from, counted_to)
    invariant every done in in_order[..at] { min(done.to, window.to) <= max(done.from, counted_to) }

    from = max(pause.from, counted_to)
    to = min(pause.to, window.to)
    if from < to {
      proof skip_gap(pauses, window.from, counted_to, from)
      proof add_pause(pauses, window.from, from, to)
      delay += to - from
      counted_to = to
    }
  }

  proof skip_gap(pauses, window.from, counted_to, window.to)
  delay
}

proof fn skip_gap(pauses: [Span], start: Int, from: Int, to: Int) {
  require start <= from <= to
  decreases to - from
  require every pause in pauses { max(pause.from, from) >= min(pause.to, to) }
  claim paused_micros(pauses, start, to) == paused_micros(pauses, start, from)

  if from < to { skip_gap(pauses, start, from, to - 1) }
}

proof fn add_pause(pauses: [Span], start: Int, from: Int, to: Int) {
  require start <= from <= to
  decreases to - from
  require any pause in pauses { pause.from <= from and to <= pause.to }
  claim paused_micros(pauses, start, to) == paused_micros(pauses, start, from) + to - from

  if from < to { add_pause(pauses, start, from, to - 1) }
}
