fn axes_of(day_count: Int) -> Axes {
  first = time.Date { year: 2026, month: 1, day: 30 }
  Axes {
    first,
    last: first.plus_days(day_count - 1) else panic("it's before 9999"),
    pixels_per_percent: 8.0,
  }
}

test "ticks name days or months" {
  expect axes_of(3).ticks().map(tick => "{tick.label} at {tick.x}")
    == ["30 Jan at 80", "31 Jan at 440", "1 Feb at 800"]
  expect axes_of(92).ticks().map(tick => tick.label)
    == ["Feb 2026", "Mar 2026", "Apr 2026", "May 2026"]
}

test "ticks never crowd each other" {
  ticks = axes_of(each(1, 13, 14, 91, 92, 366, 400, 4000, 2_000_000)).ticks()
  expect ticks.size > 0
  for i in 1..ticks.size { expect ticks[i].x - ticks[i - 1].x >= 70.0 }
}
