import ./helpers { at, daily_points }
import ./teeth

const sunny: Reading =
  :producing(Output { energy_kwh: 90.0, sunlight: 1000.0, panel_celsius: 25.0 })

// Returns the loss on this day, for a row of 100 kW that was at `percent` from day 0 to day 2.
fn loss_on(day: Int, readings: [Reading], percent: F64 = 90.0) -> DayLoss {
  tracked = Performance {
    reference: :steady(100.0),
    drift: none,
    sawtooth: teeth.fit(daily_points([percent; 3])),
    odd_days: [],
  }

  hours = List.filled_by(readings.size, i => Hour { start: at(day, 8 + i), reading: readings[i] })
  of_row(hours, tracked, 0.35).days[0]
}

test "dust takes its share of each producing hour, and of no other" {
  day = loss_on(each(0, 1, 2), [sunny, :limited, :limited, :idle, :missing, sunny])
  expect day.loss == Loss { clean_wh: 200_000, lost_wh: 20_000 }
  expect day.limited_hours == 2
}

test "a row above its reference loses nothing" {
  expect loss_on(0, [sunny], percent: 101.0).loss == Loss { clean_wh: 100_000, lost_wh: 0 }
}

test "a day that no tooth covers isn't counted" {
  expect loss_on(each(-1, 3), [sunny]).loss.percent() is none
}
