import ./helpers { at, is_near }

fn days_of(capacities: [F64]) -> List<Day> {
  List.filled_by(capacities.size, day => Day {
    measured: Period { start: at(day, 8), end: at(day, 16) },
    capacity_kw: capacities[day],
  })
}

// Tracks a row that was cleaned in the night before each of the `cleaned` days.
fn tracked(capacities: [F64], cleaned: [Int] = []) -> Performance {
  track(days_of(capacities), cleaned.map(day => Period { start: at(day, 2), end: at(day, 2) }))
}

fn Performance.is_rated(self, kw: F64) -> Bool { @clean_kw is some(found) and is_near(found, kw) }

test "the reference is the top of the teeth, even if the records begin with dirty panels" {
  performance = tracked(List.filled_by(25, day => 50.0 - 0.2 * F64((day + 5) % 10)), [5, 15])
  expect performance.is_rated(50.0)
  expect is_near(performance.sawtooth.points[0].percent, 98.0)
}

test "a week with a dirty light sensor doesn't raise the reference" {
  capacities = List.filled_by(100, day => if 40 <= day < 47 { 53.0 } else { 50.0 })
  expect tracked(capacities, cleaned: List.filled_by(100, day => day)).is_rated(50.0)
}

test "one odd day is left out" {
  performance = tracked([50.0, 50.0, 50.0, each(1.0, 30.0, 55.0, 500.0), 50.0, 50.0, 50.0])
  expect performance.is_rated(50.0)
  expect performance.odd_days == [time.date(at(3, 0))]
  expect performance.sawtooth.teeth.size == 1
}

test "a storm just before a cleaning, or just after one, is kept" {
  expect tracked([50.0, 50.0, 50.0, 45.0, 50.0, 50.0], cleaned: [4]).odd_days.size == 0
  expect tracked([50.0, 49.0, 48.0, 47.0, 50.0, 45.0, 44.0], cleaned: [4]).odd_days.size == 0
}

test "no days give no reference, and one day is its own" {
  expect tracked([]).clean_kw is none
  expect tracked([42.0]).is_rated(42.0)
}

test "a spike on the first or the last day doesn't become the reference" {
  spike = each(0, 9)
  expect tracked(List.filled_by(10, day => if day == spike { 55.0 } else { 50.0 }), [5])
    .is_rated(50.0)
}

// Tracks a row that's cleaned every night, and falls from 100 kW by `fall_kw` before two high days.
// Then it's at 90 kW, so that the high days are well under a tenth of all.
fn falls_then_reads_high(days: Size, fall_kw: F64) -> Performance {
  decline = List.filled_by(days, day => 100.0 - fall_kw * F64(day) / F64(days - 1))
  capacities = decline + List.filled(2, 106.0) + List.filled(20, 90.0)
  tracked(capacities, cleaned: List.filled_by(capacities.size, day => day))
}

test "a row is held flat by 14 days without a clear fall of one point" {
  expect falls_then_reads_high(days: 14, fall_kw: 0.0).is_rated(100.0)
  expect falls_then_reads_high(days: 13, fall_kw: 0.0).is_rated(106.0)

  days = each(30, 300)
  expect falls_then_reads_high(days, fall_kw: 0.9).clean_kw?.round() == 100.0
  expect falls_then_reads_high(days, fall_kw: 1.2).clean_kw?.round() == 106.0
}

// Returns the days that follow a cleaning, if there's one every so many nights. With 0, there's
// none.
fn cleaned_every(nights: Int, days: Size) -> List<Int> {
  List.filled_by(days, day => day).filter(day => nights > 0 and day % nights == 0)
}

test "a single high day never sets a flat row's reference, however short the record" {
  days = each(2..20)
  cleaned = cleaned_every(each(0, 1, 3), days)
  for high_day in 0..days {
    for high_kw in [100.5, 101.0, 102.0, 103.0, 106.0, 124.0, 200.0, 1000.0] {
      capacities = List.filled_by(days, day => if day == high_day { high_kw } else { 100.0 })
      expect tracked(capacities, cleaned).is_rated(100.0)
    }
  }
}

test "a decline keeps its first day as the reference, and a single high day doesn't move that" {
  days = each(3..20)
  daily_kw = each(0.1, 0.3, 1.0)
  cleaned = cleaned_every(each(0, 1, 3), days)
  decline = List.filled_by(days, day => 100.0 - daily_kw * F64(day))
  expect tracked(decline, cleaned).is_rated(100.0)
  for high_day in 0..days {
    for high_kw in [100.5, 101.0, 102.0, 103.0, 106.0, 124.0, 200.0, 1000.0] {
      capacities = List.filled_by(days, day => if day == high_day { high_kw } else { decline[day] })

      // If it's the first day that reads high, the second may be the best that's left.
      least_kw = if high_day == 0 { decline[1] } else { 100.0 }
      clean_kw = tracked(capacities, cleaned).clean_kw else panic("it has days")
      expect least_kw - 0.000001 <= clean_kw <= 100.000001
    }
  }
}

test "a decline's first day isn't a high day, even before a dip or a long calm" {
  decline = List.filled_by(10, day => 100.0 - F64(day))
  expect find_high_day(days_of(decline + List.filled(30, 91.0))) is none
  expect find_high_day(days_of([100.0, each(1.0, 80.0)] + decline[2..])) is none
}

test "a day is odd outside 20% to 125% of the reference, or if it's a lone 1.5 points off" {
  (kw, odd_days) = each((19.9, 3), (20.0, 0), (125.0, 0), (125.1, 3))
  expect track(days_of([kw; 3]), [], rated_kw: 100.0).odd_days.size == odd_days

  (offset, is_odd) = each((-1.6, true), (-1.4, false), (1.4, false), (1.6, true))
  capacities = List.filled_by(20, day => if day == 10 { 100.0 + offset } else { 100.0 })
  expect (tracked(capacities).odd_days.size == 1) == is_odd
}
