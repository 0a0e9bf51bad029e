import ./farm { Kilowatts }
import ./helpers { at, days_of, is_near, row_of }

// Tracks a row that was cleaned in the night before each of the `cleaned` days.
fn tracked(capacities: [F64], cleaned: [Int] = [], rated_kw: Kilowatts? = none) -> Performance {
  row = Row { ..row_of("A", [], passed: cleaned), clean_kw: rated_kw }
  track(days_of(capacities), row, CleaningLog.of(row, rain: []), drift: none)
}

fn Performance.is_rated(self, kw: F64) -> Bool { @clean_kw() is some(found) and is_near(found, kw) }

test "the reference is the top of the teeth, even if the records begin with dirty panels" {
  performance = tracked(List.filled_by(25, day => 50.0 - 0.2 * F64((day + 5) % 10)), [5, 15])
  expect performance.is_rated(50.0)
  expect is_near(performance.sawtooth.points[0].percent, 98.0)
}

test "one odd day is left out" {
  performance = tracked([50.0, 50.0, 50.0, each(1.0, 30.0, 55.0, 500.0), 50.0, 50.0, 50.0])
  expect performance.is_rated(50.0)
  expect performance.odd_days == [time.date(at(3, 0))]
  expect performance.sawtooth.teeth.size == 1
}

test "a storm just before a cleaning, or just after one, is kept" {
  expect tracked([50.0, 50.0, 50.0, 45.0, 50.0, 50.0], cleaned: [4]).odd_days.size == 0
  expect tracked([50.0, 49.0, 48.0, 47.0, 50.0, 45.0, 44.0], cleaned: [4]).odd_days.size == 0
}

test "no days give no reference, and one day is its own" {
  expect tracked([]).clean_kw() is none
  expect tracked([42.0]).is_rated(42.0)
}

test "a day is odd outside 20% to 125% of the reference, or if it's a lone 1.5 points off" {
  (kw, odd_days) = each((19.9, 3), (20.0, 0), (125.0, 0), (125.1, 3))
  expect tracked([kw; 3], rated_kw: 100.0).odd_days.size == odd_days

  (offset, is_odd) = each((-1.6, true), (-1.4, false), (1.4, false), (1.6, true))
  capacities = List.filled_by(20, day => if day == 10 { 100.0 + offset } else { 100.0 })
  expect (tracked(capacities).odd_days.size == 1) == is_odd
}
