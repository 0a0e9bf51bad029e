import time
import ./farm { Farm, Row }
import ./helpers { at, daily_points, defaults, is_near, row_of }
import ./losses { Loss }
import ./performance { Performance }
import ./ranges { DateRange }

// Returns the corners of each shaded area. There are four days of 270 pixels, each with ten hours
// of sun, and 100% is at y = 44, with 10 pixels for each point below.
fn shaded(percents: [F64], limited_hours: [Int]) -> List<Text> {
  days = List.filled_by(4, day => DayLoss {
    date: time.date(at(day, 0)),
    loss: Loss { clean_wh: 10 - limited_hours[day] },
    limited_hours: limited_hours[day],
    producing_hours: 10 - limited_hours[day],
  })

  tracked = Performance {
    reference: :steady(1.0),
    drift: none,
    sawtooth: teeth.fit(daily_points(percents)),
    odd_days: [],
  }

  row = RowAudit {
    name: "A",
    performance: tracked,
    declines: tracked.sawtooth.teeth,
    recoveries: [],
    passes: [],
    days,
    loss: Loss {},
  }

  scales = Axes { first: days[0].date, last: days[3].date, pixels_per_percent: 10.0 }
  Frame { axes: scales, low: 80.0, high: 100.0 }.dust(row)
    .map(shape => "{shape.text().split('"').list()[1]}")
}

test "dust is shaded from the line up to the reference" {
  expect shaded([95.0; 4], [0; 4]) == ["80,44 80,94 1160,94 1160,44"]
}

test "limited hours aren't shaded" {
  expect shaded([95.0; 4], [0, 5, 10, 0])
    == ["80,44 80,94 485,94 485,44", "890,44 890,94 1160,94 1160,44"]
}

test "nothing is shaded above the reference" {
  expect shaded([101.5, 100.5, 99.5, 98.5], [0; 4]) == ["620,44 620,44 1160,64 1160,44"]
  expect shaded([101.0; 4], [0; 4]).is_empty()
}

// A row of 100 kW loses 2 points a day, and is cleaned before day 10. Day 8 has too few hours to be
// measured.
fn reported(first: Int, last: Int) -> RowAudit {
  capacities = List.filled_by(20, day => 100.0 - 2.0 * F64(day % 10))
  var row = Row { ..row_of("A", capacities, passed: [10]), clean_kw: 100.0 }
  row.hours.retain(hour => hour.start != at(8, 12))
  range = DateRange { from: time.date(at(first, 0)), to: time.date(at(last, 0)) }
  audit.audit(Farm { rows: [row], rain: [] }, audit.Settings { ..defaults, range }).rows[0]
}

test "a plot is as deep as its days, its first recovery and its last shading, and no deeper" {
  expect is_near(extent(reported(11, 14)).0, 92.0 - 1.0)
  expect is_near(extent(reported(10, 14)).0, 81.0 - 1.0)
  expect is_near(extent(reported(each(5, 8), 8)).0, 83.0 - 1.0)
}

test "an unmeasured day at the end of a range is shaded, though no line is drawn" {
  row = reported(8, 8)
  date = time.date(at(8, 0))
  frame = Frame {
    axes: Axes { first: date, last: date, pixels_per_percent: 10.0 },
    low: 80.0,
    high: 100.0,
  }

  expect frame.dust(row).map(shape => "{shape.text().split('"').list()[1]}")
    == ["80,44 80,194 1160,214 1160,44"]
  expect frame.declines(row) == [svg.dots([], 3.0, :muted)]
}
