import ./helpers { at, is_near }

// Tracks a row that was washed in the night before each of the `washed` days.
fn tracked(capacities: [F64], washed: [Int] = []) -> Performance {
  days = List.filled_by(capacities.size, day => Day {
    measured: Period { start: at(day, 8), end: at(day, 16) },
    capacity_kw: capacities[day],
  })

  track(days, washed.map(day => Period { start: at(day, 2), end: at(day, 2) }))
}

fn Performance.is_rated(self, kw: F64) -> Bool { @clean_kw is some(found) and is_near(found, kw) }

test "the reference is the top of the teeth, even if the records begin with dirty panels" {
  performance = tracked(List.filled_by(25, day => 50.0 - 0.2 * F64((day + 5) % 10)), [5, 15])
  expect performance.is_rated(50.0)
  expect is_near(performance.sawtooth.points[0].percent, 98.0)
}

test "a week with a dirty light sensor doesn't raise the reference" {
  capacities = List.filled_by(100, day => if 40 <= day < 47 { 53.0 } else { 50.0 })
  expect tracked(capacities, washed: List.filled_by(100, day => day)).is_rated(50.0)
}

test "one odd day is left out" {
  performance = tracked([50.0, 50.0, 50.0, each(1.0, 30.0, 55.0, 500.0), 50.0, 50.0, 50.0])
  expect performance.is_rated(50.0)
  expect performance.odd_days == 1
  expect performance.sawtooth.teeth.size == 1
}

test "a storm just before a wash, or just after one, is kept" {
  expect tracked([50.0, 50.0, 50.0, 45.0, 50.0, 50.0], washed: [4]).odd_days == 0
  expect tracked([50.0, 49.0, 48.0, 47.0, 50.0, 45.0, 44.0], washed: [4]).odd_days == 0
}

test "no days give no reference, and one day is its own" {
  expect tracked([]).clean_kw is none
  expect tracked([42.0]).is_rated(42.0)
}

test "a spike on the first or the last day doesn't become the reference" {
  spike = each(0, 9)
  expect tracked(List.filled_by(10, day => if day == spike { 55.0 } else { 50.0 }), [5])
    .is_rated(50.0)
}
