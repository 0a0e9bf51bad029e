import ./audit { Audit }
import ./farm { Diary, Farm, Period, Row }
import ./helpers { at, daily_points, defaults, night, row_of }

test "it takes a drop in a fifth of the rows" {
  row_count = each(5, 6)
  rows = List.filled_by(
    row_count,
    row => List.filled(1, night(98.0, if row == 0 { 93.0 } else { 98.0 })),
  )
  measured = List.filled(row_count, daily_points([98.0, 98.0]))
  expect find(rows, measured).has(time.date(at(1, 0))) == (row_count == 5)
}

test "only the storm's own night is marked" {
  day = each(0, 1, 2)
  expect mark([night(95.0, 95.0)], [time.date(at(day, 0))], [])[0].has_storm == (day == 1)
}

test "a logged storm marks the nights on both sides of its dates" {
  day = each(-1, 0, 1, 2)
  logged = [Period { start: at(day, 0), end: at(day + 1, 0) }]
  expect mark([night(95.0, 95.0)], [], logged)[0].has_storm == (day == 0 or day == 1)
}

test "a drop across a long gap isn't a storm" {
  long = Gap { ..night(98.0, 93.0), during: Period { start: at(0, 16), end: at(3, 17) } }
  points = daily_points([98.0, 98.0, 98.0, 98.0, 93.0])
  expect find([List.filled(1, long)], [points[..1] + points[4..]]).is_empty()
}

// The days that are missing from a row's 30, around a storm in the night before day 10.
table Hole        | first: Int | end: Int {
  nothing         | 0          | 0
  day_before      | 9          | 10
  day_after       | 10         | 11
  both_days       | 9          | 11
  two_days_after  | 10         | 12
  week            | 7          | 14
  until_the_storm | 0          | 10
  from_the_storm  | 10         | 30
  everything      | 0          | 30
}

type ShortHole = Hole where it.end - it.first <= 2
type OtherHoles = List<Hole> where it.size <= 20
type StormDust = Int where 2 <= it <= 9

// Every row gathers 0.8 points a day, and the storm's dust. Robot Good cleans its row just before
// the storm, and again ten days later, when robot Dead passes too. Dead's row shows the storm.
data StormyFarm { storm: StormDust, dead_row: ShortHole, other_rows: OtherHoles }

fn StormyFarm.audit(self) -> Audit {
  good = List.filled_by(30, day => {
    100.0 - 0.8 * F64(day % 10) - (if 10 <= day < 20 { F64(@storm) } else { 0.0 })
  })

  var rows: List<Row> = [row_of("Good", good, [10, 20]), @uncleaned_row("Dead", @dead_row, [20])]
  for i, hole in @other_rows { rows.push(@uncleaned_row("Other {i}", hole, [])) }
  audit.audit(Farm { rows, rain: [] }, defaults)
}

fn StormyFarm.uncleaned_row(self, name: Str, hole: Hole, passed: [Int]) -> Row {
  made = List.filled_by(30, day => {
    100.0 - 0.8 * F64(day) - (if day >= 10 { F64(@storm) } else { 0.0 })
  })

  var row = row_of(name, made, passed)
  row.hours.retain(hour => not (at(hole.first, 0) <= hour.start < at(hole.end, 0)))
  row
}

test "only the dead robot fails, whichever rows weren't measured around a storm" (
  stormy: StormyFarm,
) {
  for standing in stormy.audit().robots {
    expect standing.failures() == if standing.robot == "Dead" { 1 } else { 0 }
  }
}

test "a robot that removes all the dust scores 100%, whatever a storm puts back" (
  stormy: StormyFarm,
) {
  [worst, best] = stormy.audit().robots else panic("there are two robots")
  expect (worst.robot, best.robot) == ("Dead", "Good") and best.removed == 100.0
}

// A rated row is at 90%, until a logged storm adds dust on each of its days.
test "a dead robot gets no recovery from a logged storm, and fails on just the other nights" {
  (first, storm_days, calm_days) = (each(3, 10), each(1, 2, 3, 5), each(0, 1, 6))
  daily_dust = each(0.5, 1.0, 2.0, 4.0)
  made = List.filled_by(first + storm_days + calm_days, day => {
    90.0 - daily_dust * F64((day + 1 - first).clamp(0, storm_days))
  })

  diary = Diary { storms: [Period { start: at(first, 0), end: at(first + storm_days, 0) }] }
  for day in 1..made.size {
    row = Row { ..row_of("Dead", made, [day]), clean_kw: 100.0, diary }
    found = audit.audit(Farm { rows: [row], rain: [] }, defaults).rows[0]
    expect found.recoveries.is_empty()
    expect (found.failures() == 0) == (first <= day <= first + storm_days)
  }
}
