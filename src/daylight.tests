import ./farm { Reading }
import ./helpers { at }

fn lit(sunlight: F64) -> Reading {
  :producing(Output { energy_kwh: 1.0, sunlight, panel_celsius: 25.0 })
}

// Takes each day's reading at 06:00, and returns whether that day is missing the hour.
fn misses_dawn(dawns: [Reading]) -> List<Bool> {
  days = List.filled_by(dawns.size, day => [Hour { start: at(day, 6), reading: dawns[day] }])
  missing_hours(days.map(day => day[..])).map(hours => hours == [6])
}

test "an hour is missing if it was bright before or after, even across a cloudy spell" {
  dawns = [lit(200.0)] + List.filled(each(0, 4), lit(199.0)) + List.filled(30, Reading.idle)
  expected = dawns.map(dawn => dawn is :idle)
  expect misses_dawn(dawns) == expected and misses_dawn(dawns.reversed()) == expected.reversed()
}

test "an hour that fades with the season isn't missing, and nor is night or a limit" {
  autumn = [lit(200.0)] + List.filled(5, lit(199.0))
  expect not misses_dawn(autumn + List.filled(30, Reading.idle) + autumn.reversed()).has(true)
  expect not misses_dawn([:idle, :missing]).has(true)
  expect not misses_dawn([lit(200.0), :limited]).has(true)
}
