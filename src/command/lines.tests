// Makes up the lines of a farm's files. Day 0 is 1 March 2026.
import time
import ../times { format_time }

pub fn time_on(day: Int, hour: Int) -> Text {
  first_date = time.Date { year: 2026, month: 3, day: 1 }
  format_time(first_date.start_of_day() + 24h * day + 1h * hour)
}

pub fn falling(from_kw: F64, daily_kw: F64, days: Size) -> List<F64> {
  List.filled_by(days, day => from_kw - daily_kw * F64(day))
}

// Returns each of these kW for its number of days.
pub fn spells(runs: [(F64, Size)]) -> List<F64> {
  runs.flat_map(((kw, days)) => List.filled(days, kw))
}

// An hour of the clock, in which the panels make `efficiency` of what their sunlight should give.
pub data SunnyHour { hour: Int, sunlight: F64, efficiency: F64 }

pub fn sunny(hours: [Int], sunlight: F64 = 1000.0, efficiency: F64 = 1.0) -> List<SunnyHour> {
  hours.map(hour => SunnyHour { hour, sunlight, efficiency })
}

const two_hours = sunny([11, 12])

// Returns the readings of a row that has these capacities, in kW, on the days from day 0.
pub fn readings_of(row: Str, capacities: [F64], each_day: [SunnyHour] = two_hours) -> Text {
  var text = ""
  for day, kw in capacities {
    for lit in each_day.sorted_by(lit => lit.hour) {
      kwh = kw * lit.sunlight / 1000.0 * lit.efficiency
      text.add("{time_on(day, lit.hour)},{row},{kwh.to_fixed(4)},{lit.sunlight},25,false\n")
    }
  }

  text
}

// Returns twelve days of readings, with full sun from 10:00 to 15:00.
pub fn twelve_days(row: Str, kw_on: fn(Int) -> Int) -> Text {
  readings_of(row, List.filled_by(12, day => F64(kw_on(day))), sunny([10, 11, 12, 13, 14]))
}

// In these hours of these days, puts `cells` in place of all that follows the row's name. If it's
// none, those hours get no line.
pub fn with_cells(readings: Str, days: [Int], hours: [Int], cells: Str?) -> Text {
  times = days.flat_map(day => hours.map(hour => time_on(day, hour)))
  var text = ""
  for line in readings.lines() {
    [start, row, ..] = line.split(',').list() else panic("a reading has a time and a row")
    if not times.any(chosen => chosen == start) {
      text.add("{line}\n")
    } else if cells is some(changed) {
      text.add("{start},{row},{changed}\n")
    }
  }

  text
}

pub fn passes_by(robot: Str, row: Str, days: [Int], hour: Int = 22) -> Text {
  days.map(day => "{time_on(day, hour)},{robot},{row}\n").join("")
}

// Returns the days of this many passes, each of which ends a run of `every_days`.
pub fn schedule(passes: Size, every_days: Int = 1) -> List<Int> {
  List.filled_by(passes, pass => (pass + 1) * every_days - 1)
}
