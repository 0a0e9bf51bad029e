// Draws rows that do better at some hours than at others, and holds the findings from part days
// against those from whole ones.
import time
import ./audit { RowAudit, Settings }
import ./daily
import ./farm { Farm, Hour, Output, Pass, Period, Reading, Row }
import ./helpers { at, defaults, is_near, row_named }

const day_count = 20
const first_hour = 7
const hour_count = 10

type DayNumber = Int where 0 <= it < day_count
type BrightHour = Int where first_hour <= it < first_hour + hour_count
type HourPercent = Int where 70 <= it <= 100

// Each way that an hour can have no output to measure.
type Absence = limited | blank | zero | no_line

// It covers the hours between its two, on the days between its two.
data Hole { days: (DayNumber, DayNumber), hours: (BrightHour, BrightHour), absence: Absence }
type Holes = List<Hole> where it.size <= 4

// `shape` is what each bright hour makes of its sunlight. No hole applies on `free_day`. With
// `has_dropouts`, no day is whole, since each hour is blank in turn. A robot passes every day, at
// `pass_hour` or else by night.
data Plan {
  shape: [HourPercent; hour_count],
  holes: Holes,
  free_day: DayNumber,
  has_dropouts: Bool,
  pass_hour: BrightHour?,
}

fn is_between(value: Int, ends: (Int, Int)) -> Bool {
  min(ends.0, ends.1) <= value <= max(ends.0, ends.1)
}

fn Plan.absence(self, day: Int, hour: Int) -> Absence? {
  if @has_dropouts {
    if hour == first_hour + day % hour_count { return :blank }
    if day == (@free_day + 1) % day_count { return none }  // It has the hour that `free_day` lacks.
  }

  if day == @free_day { return none }
  @holes.first_where(hole => is_between(day, hole.days) and is_between(hour, hole.hours))?.absence
}

fn Plan.with_whole_days(self) -> Plan {
  Plan { ..self, holes: [], has_dropouts: false, pass_hour: none }
}

fn Plan.has_two_hours(self, day: Int) -> Bool {
  left = List.filled_by(hour_count, i => first_hour + i).filter(hour => @absence(day, hour) is none)
  before_pass = left.count(hour => hour < (@pass_hour else 0))
  max(before_pass, left.size - before_pass) >= 2
}

fn made(kw: F64) -> Reading {
  :producing(Output { energy_kwh: kw / 2.0, sunlight: 500.0, panel_celsius: 25.0 })
}

fn Plan.row(self, name: Str, daily_dust: F64, clean_kw: F64? = none) -> Row {
  var row = Row { name, clean_kw }
  for day in 0..day_count {
    row.passes.push(Pass { at: at(day, @pass_hour else 22), robot: name })
    for i, percent in @shape {
      hour = first_hour + i

      // The tenth keeps an hour from being exactly 5% from the day's median. Rounding would then
      // leave it out on some days, and there would be no steady days to compare with.
      kw = (100.0 - daily_dust * F64(day)) * (F64(percent) - 0.1) / 100.0
      reading: Reading = match @absence(day, hour) {
        none => made(kw)
        some(:limited) => :limited
        some(:blank) => :missing
        some(:zero) => :idle
        some(:no_line) => continue
      }

      row.hours.push(Hour { start: at(day, hour), reading })
    }
  }

  row
}

// Audits the first of these rows. The second, if there is one, is the clean row.
fn audit_first(rows: [Row]) -> RowAudit {
  settings = Settings { ..defaults, clean_row: rows.get(1)?.name }
  row_named(rows[0].name, audit.audit(Farm { rows, rain: [] }, settings))
}

fn percent_on(day: Int, row: RowAudit) -> F64? {
  row.performance.sawtooth.points.first_where(
    point => time.date(point.measured.start) == time.date(at(day, 0))
  )?.percent
}

test "no hole or pass by day moves a day's performance, on the row or on the clean row" (
  plan: Plan,
  is_on_clean_row: Bool,
) {
  whole = plan.with_whole_days()
  (found, expected) = if is_on_clean_row {
    dusty = whole.row("A1", 0.5, clean_kw: 100.0)
    (
      audit_first([dusty, plan.row("REF", 0.0, clean_kw: 100.0)]),
      audit_first([dusty, whole.row("REF", 0.0, clean_kw: 100.0)]),
    )
  } else {
    (
      audit_first([plan.row("A1", 0.5, clean_kw: 100.0)]),
      audit_first([whole.row("A1", 0.5, clean_kw: 100.0)]),
    )
  }

  // A day with no other to compare it with is measured on its side of a pass, as it is.
  is_lone_side = plan.pass_hour is not none and found.performance.sawtooth.points.size == 1
  for day in 0..day_count {
    expect (percent_on(day, found) is not none) == plan.has_two_hours(day)
    if percent_on(day, found) is some(percent) and not is_lone_side {
      expect percent_on(day, expected) is some(unmoved) and is_near(percent, unmoved)
    }
  }
}

test "no hole costs a clean row energy, fails its passes, or credits a dead robot" (plan: Plan) {
  clean = audit_first([plan.row("A1", 0.0)])
  expect clean.loss.lost_wh == 0 and clean.failures() == 0
  expect audit_first([plan.row("A1", 0.5)]).recoveries.is_empty()
}

// A pass or a hand wash is a moment, on the hour or at half past, and rain lasts for an hour.
data Cleaning { day: DayNumber, hour: BrightHour, is_half_past: Bool, is_rain: Bool, works: Bool }

fn Cleaning.during(self) -> Period {
  start = at(@day, @hour) + if @is_half_past { 30m } else { 0s }
  Period { start, end: if @is_rain { start + 1h } else { start } }
}

// Each night brings a point of dust, and a cleaning that works removes it all.
fn clean_share_at(moment: Moment, cleanings: [Cleaning]) -> F64 {
  last = cleanings
    .filter(cleaning => cleaning.works and cleaning.during().end <= moment)
    .max_by(cleaning => cleaning.day)
  1.0 - 0.01 * F64(time.days_between(time.date(at(last?.day else 0, 0)), time.date(moment)))
}

// Each measured day has to show the dust on its measured side, and nothing else.
fn Plan.check_sides(self, cleanings: [Cleaning]) {
  whole = @with_whole_days().row("A1", 0.0)
  clean_kw = daily.measure(whole.hours, [], 0.35)[0].capacity_kw
  hours = @row("A1", 0.0).hours.map(hour => {
    :producing(output) = hour.reading else return hour
    Hour { ..hour, reading: made(2.0 * output.energy_kwh * clean_share_at(hour.start, cleanings)) }
  })

  days = daily.measure(hours, cleanings.map(cleaning => cleaning.during()), 0.35)
  if days.size == 1 { return }  // It has no other day to compare with.
  for day in days {
    expect is_near(day.capacity_kw, clean_kw * clean_share_at(day.measured.start, cleanings))
  }
}

test "a day that's measured on one side of a cleaning shows just that side's dust" (
  plan: Plan,
  cleanings: List<Cleaning>,
) {
  Plan { ..plan, has_dropouts: false }.check_sides(
    cleanings.filter(cleaning => cleaning.day != plan.free_day)
  )
}

test "cleanings that do nothing move no day's performance, even if no day is whole" (
  plan: Plan,
  pass_hours: [BrightHour; day_count],
) {
  plan.check_sides(List.filled_by(day_count, day => {
    Cleaning { day, hour: pass_hours[day], is_half_past: true, is_rain: false, works: false }
  }))
}

type LowSunPercent = Int where 85 <= it <= 94
type SeasonDay = Int where 5 <= it < 115

test "a limit or an outage can last while the season changes what low sun makes" (
  low_sun: (LowSunPercent, LowSunPercent),
  holed_days: (SeasonDay, SeasonDay),
  is_limit: Bool,
) {
  hole: Reading = if is_limit { :limited } else { :missing }
  var row = Row { name: "A1", clean_kw: 100.0 }
  for day in 0..120 {
    row.passes.push(Pass { at: at(day, 22), robot: "Falcon" })
    low_kw = F64(low_sun.0) + F64((low_sun.1 - low_sun.0) * day) / 120.0
    midday = if is_between(day, holed_days) { hole } else { made(100.0) }
    for (hour, reading) in [(9, made(low_kw)), (11, midday), (12, midday), (14, made(low_kw))] {
      row.hours.push(Hour { start: at(day, hour), reading })
    }
  }

  // Low sun changes by up to 9 points in all, and may be followed a few days late.
  found = audit_first([row])
  for day in 0..120 {
    expect percent_on(day, found) is some(percent) and is_near(percent, 100.0, 0.25)
  }

  expect found.recoveries.is_empty() and found.failures() == 0
}
