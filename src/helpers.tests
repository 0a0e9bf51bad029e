import ./audit { Audit, RowAudit, Settings }
import ./daily { Day }
import ./farm { Hour, Output, Pass, Period, Row }
import ./gaps { Gap, Percent }
import ./teeth { Point }

pub const defaults = Settings { heat_loss: 0.35, min_rain_mm: 1.0, clean_within: 2.0 }

pub fn row_named(name: Str, found: Audit) -> RowAudit {
  found.rows.first_where(row => row.name == name) else panic("each row is audited")
}

// Returns this hour of a day, where day 0 is 1970-01-01.
pub fn at(day: Int, hour: Int) -> Moment { Moment.epoch() + 24h * day + 1h * hour }

pub fn is_near(actual: F64, expected: F64, tolerance: F64 = 0.000001) -> Bool {
  (actual - expected).abs() <= tolerance
}

// Returns a point for each day from day 0. A cleaning comes just before each of the `cleaned` days.
pub fn daily_points(percents: [F64], cleaned: [Int] = []) -> List<Point> {
  List.filled_by(percents.size, day => Point {
    measured: Period { start: at(day, 8), end: at(day, 16) },
    percent: percents[day],
    follows_cleaning: cleaned.has(day),
  })
}

// Returns a dry night in which these robots passed, and performance went from `before` to `after`.
pub fn night(before: Percent, after: Percent, robots: [Str] = ["R1"]) -> Gap {
  Gap {
    during: Period { start: at(0, 16), end: at(1, 8) },
    passes: Frozen.of(robots.map(robot => Pass { at: at(0, 22), robot })),
    has_rain: false,
    is_step: before != after,
    before,
    after,
    day_before: before,
    day_after: after,
    margin: 0.4,
  }
}

// Returns a row that makes these kW for two hours a day. Its own robot, which has the same name,
// passes in the night before each of the `passed` days.
pub fn row_of(name: Str, capacities: [F64], passed: [Int] = []) -> Row {
  var row = Row { name, passes: passed.map(day => Pass { at: at(day, 2), robot: name }) }
  for day, kw in capacities {
    output = Output { energy_kwh: kw, sunlight: 1000.0, panel_celsius: 25.0 }
    for hour in 11..13 {
      row.hours.push(Hour { start: at(day, hour), reading: :producing(output) })
    }
  }

  row
}

// Returns a day that has each of these capacities, from day 0.
pub fn days_of(capacities: [F64]) -> List<Day> {
  List.filled_by(capacities.size, day => Day {
    measured: Period { start: at(day, 8), end: at(day, 16) },
    capacity_kw: capacities[day],
  })
}
