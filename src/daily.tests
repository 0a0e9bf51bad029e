import ./farm { Reading }
import ./helpers { at, is_near }

fn made(energy_kwh: F64, sunlight: F64 = 1000.0, panel_celsius: F64 = 25.0) -> Reading {
  :producing(Output { energy_kwh, sunlight, panel_celsius })
}

// Measures these readings, of which the first is at 08:00.
fn measured(readings: [Reading], cleanings: [Period] = []) -> List<Day> {
  measure(
    List.filled_by(readings.size, i => Hour { start: at(0, 8 + i), reading: readings[i] }),
    cleanings,
    0.4,
  )
}

test "haze and heat aren't dust" {
  days = measured([made(50.0, sunlight: 500.0), made(84.0, panel_celsius: 65.0)])
  expect is_near(days[0].capacity_kw, 100.0)
}

test "limited, idle, missing and dim hours say nothing" {
  unusable: Reading = each(:limited, :idle, :missing, made(19.0, sunlight: 199.0))
  expect is_near(
    measured([made(97.0), unusable, unusable, unusable, made(97.0)])[0].capacity_kw,
    97.0,
  )
  expect measured([made(97.0), unusable, unusable]).is_empty()
}

test "a passing shadow is left out" {
  expect is_near(measured([made(96.0), made(60.0), made(98.0)])[0].capacity_kw, 97.0)
}

test "a day with a pass is measured on its sunnier side" {
  readings = [made(97.0), made(97.0), made(100.0), made(100.0), made(100.0)]
  days = measured(readings, [Period { start: at(0, 10), end: at(0, 10) }])
  expect days == [Day { measured: Period { start: at(0, 10), end: at(0, 13) }, capacity_kw: 100.0 }]
}

type HalfHour = Int where 0 <= it <= 100

test "no measurement spans a cleaning" (given: List<(HalfHour, Bool)>) {
  cleanings = given.map(((start, lasts)) => {
    moment = at(0, 0) + 30m * start
    Period { start: moment, end: if lasts { moment + 1h } else { moment } }
  })

  for day in measured(List.filled(40, made(100.0)), cleanings) {
    expect cleanings.all(
      cleaning => cleaning.end <= day.measured.start or cleaning.start >= day.measured.end
    )
  }
}

test "an hour counts from 200 W/m², and within 5% of the day's median" {
  expect measured(List.filled(2, made(20.0, sunlight: 200.0))).size == 1
  expect is_near(measured([made(100.0), made(100.0), made(95.2)])[0].capacity_kw, 98.4)
  expect is_near(measured([made(100.0), made(100.0), made(94.8)])[0].capacity_kw, 100.0)
}

// Returns each day's capacity, from its readings, of which the first is at 08:00.
fn capacities(days: [List<Reading>], cleanings: [Period] = []) -> List<F64> {
  var hours = List<Hour>()
  for day, readings in days {
    for i, reading in readings { hours.push(Hour { start: at(day, 8 + i), reading }) }
  }

  measure(hours, cleanings, 0.4).map(day => day.capacity_kw)
}

fn free_day(first_kw: F64 = 90.0) -> List<Reading> {
  [made(first_kw), made(100.0), made(100.0), made(90.0)]
}

fn limited_day(first_kw: F64 = 90.0) -> List<Reading> {
  [made(first_kw), :limited, :limited, made(90.0)]
}

test "a shadow on a limited day, or on a day that it's compared with, doesn't move it" {
  shaded = each(0..6)
  days = List.filled_by(6, day => {
    first_kw = if day == shaded { 70.0 } else { 90.0 }
    if day == 1 { limited_day(first_kw) } else { free_day(first_kw) }
  })

  expect is_near(capacities(days[..each(3, 6)])[1], 100.0)
}

test "an hour with nothing to compare it with is left out of a limited day" {
  var free = free_day()
  free[0] = each(:missing, made(0.001))
  expect is_near(capacities([free, limited_day(first_kw: 93.0)])[1], 100.0)
}

test "a limited day is measured as it is, if none of its hours can be compared" {
  free: List<Reading> = [:missing, made(100.0), made(100.0), :missing]
  expect is_near(capacities([free, limited_day()])[1], 90.0)
}

test "the dust that a pass by day removed isn't taken for low sun" {
  cleaned: List<Reading> = [made(72.0), made(100.0), made(100.0), made(90.0)]
  pass = Period { start: at(0, 9), end: at(0, 9) }
  expect is_near(capacities([cleaned, limited_day()], [pass])[1], 100.0)
}

test "a day with missing hours is measured as it is, if no other day has them" {
  holed: List<Reading> = [made(97.0), :missing, made(100.0), :idle]
  expect capacities(List.filled(each(1, 3), holed)).all(kw => is_near(kw, 98.5))
}

test "missing hours don't move a day of a row that's always limited" {
  full: List<Reading> = [made(96.0), made(100.0), :limited, made(100.0), made(96.0)]
  holed: List<Reading> = [made(96.0), :missing, each(:limited, :missing), :missing, made(96.0)]
  expect capacities([full, holed, full]).all(kw => is_near(kw, 98.0))
}

test "an hour that's missing for a long time doesn't spoil those days for comparing with" {
  early: List<Reading> = [made(100.0), made(100.0), made(100.0), made(100.0), made(100.0)]
  late: List<Reading> = [:missing, made(90.0), made(100.0), made(100.0), made(90.0)]
  hole: Reading = each(:limited, :missing)
  holed: List<Reading> = [:missing, made(90.0), hole, hole, made(90.0)]
  days = [early] + List.filled(5, late) + [holed] + List.filled(5, late)
  expect capacities(days).all(kw => is_near(kw, 100.0))
}

test "with a pass every noon, the dust that just one of them removed isn't taken for the sun" {
  clean = [made(98.0), made(98.0), made(102.0), made(102.0)]
  stormy = [made(94.08), made(94.08), made(102.0), made(102.0)]
  passes = List.filled_by(5, day => Period { start: at(day, 10), end: at(day, 10) })
  found = capacities([clean, clean, stormy, clean, clean].map(day => copy day[..]), passes)
  for day, kw in found {
    expect is_near(kw, if day == 2 { 96.0 } else { 100.0 })
  }
}
