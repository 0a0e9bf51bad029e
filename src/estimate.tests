import ./helpers { at, days_of, is_near }

// Estimates a row that was cleaned in the night before each of the `cleaned` days.
fn estimated(capacities: [F64], cleaned: [Int]) -> F64 {
  clean_kw(days_of(capacities), cleaned.map(day => Period { start: at(day, 2), end: at(day, 2) }))
}

test "a week with a dirty light sensor doesn't raise the reference" {
  capacities = List.filled_by(100, day => if 40 <= day < 47 { 53.0 } else { 50.0 })
  expect is_near(estimated(capacities, cleaned: List.filled_by(100, day => day)), 50.0)
}

test "a spike on the first or the last day doesn't become the reference" {
  spike = each(0, 9)
  expect is_near(
    estimated(List.filled_by(10, day => if day == spike { 55.0 } else { 50.0 }), [5]),
    50.0,
  )
}

// The row is cleaned every night, and falls from 100 kW by `fall_kw` before two high days.
// Then it's at 90 kW, so that the high days are well under a tenth of all.
fn falls_then_reads_high(days: Size, fall_kw: F64) -> F64 {
  decline = List.filled_by(days, day => 100.0 - fall_kw * F64(day) / F64(days - 1))
  capacities = decline + List.filled(2, 106.0) + List.filled(20, 90.0)
  estimated(capacities, cleaned: List.filled_by(capacities.size, day => day))
}

test "a row is held flat by 14 days without a clear fall of one point" {
  expect is_near(falls_then_reads_high(days: 14, fall_kw: 0.0), 100.0)
  expect is_near(falls_then_reads_high(days: 13, fall_kw: 0.0), 106.0)

  days = each(30, 300)
  expect falls_then_reads_high(days, fall_kw: 0.9).round() == 100.0
  expect falls_then_reads_high(days, fall_kw: 1.2).round() == 106.0
}

// Returns the days that follow a cleaning, if there's one every so many nights. With 0, there's
// none.
fn cleaned_every(nights: Int, days: Size) -> List<Int> {
  List.filled_by(days, day => day).filter(day => nights > 0 and day % nights == 0)
}

test "a single high day never sets a flat row's reference, however short the record" {
  days = each(2..20)
  cleaned = cleaned_every(each(0, 1, 3), days)
  for high_day in 0..days {
    for high_kw in [100.5, 101.0, 102.0, 103.0, 106.0, 124.0, 200.0, 1000.0] {
      capacities = List.filled_by(days, day => if day == high_day { high_kw } else { 100.0 })
      expect is_near(estimated(capacities, cleaned), 100.0)
    }
  }
}

test "a decline keeps its first day as the reference, and a single high day doesn't move that" {
  days = each(3..20)
  daily_kw = each(0.1, 0.3, 1.0)
  cleaned = cleaned_every(each(0, 1, 3), days)
  decline = List.filled_by(days, day => 100.0 - daily_kw * F64(day))
  expect is_near(estimated(decline, cleaned), 100.0)
  for high_day in 0..days {
    for high_kw in [100.5, 101.0, 102.0, 103.0, 106.0, 124.0, 200.0, 1000.0] {
      capacities = List.filled_by(days, day => if day == high_day { high_kw } else { decline[day] })

      // If it's the first day that reads high, the second may be the best that's left.
      least_kw = if high_day == 0 { decline[1] } else { 100.0 }
      expect least_kw - 0.000001 <= estimated(capacities, cleaned) <= 100.000001
    }
  }
}

test "a decline's first day isn't a high day, even before a dip or a long calm" {
  decline = List.filled_by(10, day => 100.0 - F64(day))
  expect find_high_day(days_of(decline + List.filled(30, 91.0))) is none
  expect find_high_day(days_of([100.0, each(1.0, 80.0)] + decline[2..])) is none
}
