import time
import ./helpers { at, daily_points }
import ./losses { Loss }
import ./performance { Performance }

// Returns the corners of each shaded area. There are four days of 270 pixels, each with ten hours
// of sun, and 100% is at y = 44, with 10 pixels for each point below.
fn shaded(percents: [F64], limited_hours: [Int]) -> List<Text> {
  days = List.filled_by(4, day => DayLoss {
    date: time.date(at(day, 0)),
    loss: Loss { clean_wh: 10 - limited_hours[day] },
    limited_hours: limited_hours[day],
    producing_hours: 10 - limited_hours[day],
  })

  tracked = Performance { clean_kw: 1.0, sawtooth: teeth.fit(daily_points(percents)), odd_days: [] }
  row = RowAudit {
    name: "A",
    performance: tracked,
    declines: tracked.sawtooth.teeth,
    recoveries: [],
    passes: [],
    days,
    loss: Loss {},
  }

  scales = Axes { first: days[0].date, last: days[3].date, pixels_per_percent: 10.0 }
  Frame { axes: scales, low: 80.0, high: 100.0 }.dust(row)
    .map(shape => "{shape.text().split('"').list()[1]}")
}

test "dust is shaded from the line up to the reference" {
  expect shaded([95.0; 4], [0; 4]) == ["80,44 80,94 1160,94 1160,44"]
}

test "limited hours aren't shaded" {
  expect shaded([95.0; 4], [0, 5, 10, 0])
    == ["80,44 80,94 485,94 485,44", "890,44 890,94 1160,94 1160,44"]
}

test "nothing is shaded above the reference" {
  expect shaded([101.5, 100.5, 99.5, 98.5], [0; 4]) == ["620,44 620,44 1160,64 1160,44"]
  expect shaded([101.0; 4], [0; 4]).is_empty()
}
