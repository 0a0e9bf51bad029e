import ./farm { Row }
import ./helpers { at, is_near, row_of }

fn wash_at(day: Int, hour: Int) -> Period { Period { start: at(day, hour), end: at(day, hour) } }

fn dates(first: Int, last: Int) -> Period { Period { start: at(first, 0), end: at(last + 1, 0) } }

const first_night = Period { start: at(0, 2), end: at(0, 2) }

// Returns the level of a wash, for a row that makes these kW from 11:00 to 13:00. A day that makes
// nothing isn't measured. A pass or rain comes in the night before each of its days.
fn level_of(
  capacities: [F64],
  wash: Period = first_night,
  storms: List<Period> = [],
  passed: [Int] = [],
  rained: [Int] = [],
) -> F64? {
  days = List.filled_by(capacities.size, day => Day {
    measured: Period { start: at(day, 11), end: at(day, 13) },
    capacity_kw: capacities[day],
  })

  row = Row { ..row_of("A", [], passed), diary: Diary { hand_washes: [wash], storms } }
  rain = rained.map(day => Period { start: at(day, 3), end: at(day, 4) })
  find(days.filter(day => day.capacity_kw > 0.0), CleaningLog.of(row, rain), row.diary).first()?.kw
}

fn is_100(level: F64?) -> Bool { level is some(kw) and is_near(kw, 100.0) }

test "a level is the first day's kW, and no single high or low day sets it" {
  (days, daily_kw) = (each(3..8), each(0.0, 0.1, 0.5))
  passed: List<Int> = each([], [1], [2], [1, 2, 3, 4, 5, 6])
  decline = List.filled_by(days, day => 100.0 - daily_kw * F64(day))
  expect is_100(level_of(decline, passed: passed))
  for odd_day in 0..days {
    for error_kw in [-90.0, -6.0, -3.0, 3.0, 6.0, 900.0] {
      made = List.filled_by(days, day => decline[day] + if day == odd_day { error_kw } else { 0.0 })
      expect is_100(level_of(made, passed: passed))
    }
  }
}

// Returns a week of losing 0.5 kW a day, and getting it all back before each of the `cleaned` days.
fn sawtooth_week(cleaned: [Int]) -> List<F64> {
  List.filled_by(7, day => 100.0 - 0.5 * F64(day - (cleaned.last_where(it => it <= day) else 0)))
}

test "a pass or rain that cleans the row again that week doesn't move its level" (
  nights: [Bool; 6],
) {
  cleaned = [1, 2, 3, 4, 5, 6].filter(day => nights[day - 1])
  made = sawtooth_week(cleaned)
  expect is_100(level_of(made, passed: cleaned))
  expect is_100(level_of(made, passed: [1, 2, 3, 4, 5, 6], rained: cleaned))
}

test "no day after the week, or from a logged storm on, goes into a level" {
  expect is_100(level_of([100.0, 0.0, 0.0, 0.0, 0.0, 100.0, 100.0] + [80.0; 9]))
  expect is_100(level_of([100.0, 99.0, 98.0, 90.0, 80.0, 70.0, 60.0], storms: [dates(3, 3)]))
}

test "a level needs three days in the week" {
  expect level_of([100.0, 100.0]) is none
  expect level_of([100.0, 0.0, 0.0, 0.0, 0.0, 0.0, 100.0, 100.0, 100.0]) is none
}

test "its first day has to be within 72 hours of the wash, or of the end of its date" {
  made = [0.0, 0.0, 0.0, 100.0, 100.0, 100.0]
  expect is_100(level_of(made, each(wash_at(0, 11), dates(0, 0))))
  expect level_of(made, each(wash_at(0, 10), dates(-1, -1))) is none
}

test "a logged storm from the wash's date to its third day leaves it no level" {
  stormy = each(-2..5)
  level = level_of([100.0; 7], each(wash_at(-1, 20), dates(-1, -1)), [dates(stormy, stormy)])
  expect (level is none) == (-1 <= stormy <= 2)
}

type Kilowatts = Int where 1 <= it <= 1000
type Week = List<Kilowatts?> where it.size <= 7

test "whatever the days read, a level is above the lowest" (week_kw: Week, nights: [Bool; 6]) {
  made = week_kw.map(kw => F64(kw else 0))
  level = level_of(made, passed: [1, 2, 3, 4, 5, 6].filter(day => nights[day - 1])) else return
  expect made.count(kw => 0.0 < kw <= level) >= 2
}

test "the reference runs straight between levels, and is flat outside them" {
  levels = [(10, 0.0), (10, 100.0), (30, 0.0), (30, 90.0), (34, 98.0)].map(((day, kw)) => {
    Level { hand_wash: first_night, date: time.date(at(day, 0)), kw }
  })

  (day, kw) =
    each((0, 100.0), (10, 100.0), (11, 99.5), (30, 90.0), (33, 96.0), (34, 98.0), (99, 98.0))
  expect is_near(kw_on(levels, time.date(at(day, 0))), kw)
}
