// Days with limited hours, with missing ones or with a pass in them, on rows that do better at some
// hours than at others.
import server/scenarios
import ./folder { Folder }
import ./lines { SunnyHour, falling, passes_by, readings_of, schedule, sunny, time_on, with_cells }

with scenarios

// The row has full sun at 11:00 and 12:00, and is held back then on the `limited` days. For each
// unit of sunlight, it makes `low_sun` as much at 09:00 and 14:00.
fn limited_row(row: Str, capacities: [F64], limited: [Int], low_sun: F64 = 0.92) -> Text {
  each_day = sunny([11, 12]) + sunny([9, 14], 400.0, efficiency: low_sun)
  with_cells(readings_of(row, capacities, each_day), limited, [11, 12], "30,1000,25,true")
}

test "a midday limit isn't dust, and fails no pass over clean panels" {
  (low_sun, clean_kw) = each((0.92, "100.00"), (0.96, "98.86"))
  farm = Folder {
    readings: limited_row("A1", [100.0; 12], limited: [4, 5, 6, 7], low_sun),
    robots: passes_by("Falcon", "A1", schedule(11)),
  }

  days = farm.list("days")
  expect days.size == 12 and days.all(line => line.ends_with(",100.00,100.00"))
  expect farm.list("rows") == ["A1,{clean_kw},0.0,0.00,0,8,0"]
}

test "a dead robot gets no recovery when a midday limit ends" {
  farm = Folder {
    readings: limited_row("A1", falling(99.0, 1.0, days: 16), limited: [4, 5, 11, 12]),
    robots: passes_by("Oryx", "A1", schedule(15)),
    ratings: "A1,100\n",
  }

  expect farm.list("recoveries").is_empty()
  expect farm.list("rows") == ["A1,100.00,308.8,8.39,13,8,0"]
}

test "a limit on the clean row moves no other row's days" {
  dusty = limited_row("A1", falling(100.0, 1.0, days: 12), limited: [])
  robots = passes_by("Oryx", "A1", schedule(11))
  free = Folder { readings: dusty + limited_row("REF", [100.0; 12], limited: []), robots }
  limited = Folder { readings: dusty + limited_row("REF", [100.0; 12], limited: [4, 5, 6]), robots }
  expect limited.list("days", "--clean-row REF") == free.list("days", "--clean-row REF")
}

test "a row that's limited every midday is still judged" {
  farm = Folder {
    readings: limited_row("A1", falling(99.0, 1.0, days: 10), List.filled_by(10, day => day)),
    robots: passes_by("Oryx", "A1", schedule(9)),
    ratings: "A1,100\n",
  }

  expect farm.list("rows") == ["A1,100.00,104.5,13.06,9,20,0"]
}

const midday = [10, 11, 12, 13, 14]
const long_day = sunny(midday) + sunny([8, 9, 15], 500.0, efficiency: 0.92)

test "missing middays aren't dust, whether they're blank, read 0 or have no line" {
  hole: Str? = each(",1000,25,no", "100,,25,no", "100,1000,,no", "0,1000,25,no", "0,0,0,no", none)
  farm = Folder {
    readings: with_cells(readings_of("A1", [100.0; 14], long_day), [5, 6, 7, 8], midday, hole),
    robots: passes_by("Falcon", "A1", schedule(13)),
  }

  expect farm.list("rows") == ["A1,100.00,0.0,0.00,0,0,0"]
  expect farm.list("days").size == 14 and farm.list("recoveries").is_empty()
}

test "an export that stops in the morning doesn't fail last night's pass" {
  tooth = falling(100.0, 1.0, days: 10)
  farm = Folder {
    readings: readings_of("A1", tooth + tooth + [100.0], long_day).cut_text(time_on(20, 10)).0,
    robots: passes_by("Falcon", "A1", schedule(2, every_days: 10)),
    ratings: "A1,100\n",
  }

  expect farm.list("robots") == ["Falcon,100.00,2,2,0,0,0"]
}

test "missing hours on the clean row don't excuse a dead robot on another" {
  holed = with_cells(readings_of("REF", [100.0; 14], long_day), [5, 6, 7, 8], midday, ",1000,25,no")
  farm = Folder {
    readings: readings_of("A1", [90.0; 14], long_day) + holed,
    robots: passes_by("Oryx", "A1", schedule(13)),
    ratings: "A1,100\nREF,100\n",
  }

  expect farm.list("robots", "--clean-row REF") == ["Oryx,0.00,13,0,0,13,0"]
}

// A day from 09:00 to 15:00 that reads this percentage high from noon, and that much low before.
fn slanted(percent: F64, first_and_last_sunlight: F64 = 900.0) -> List<SunnyHour> {
  hours = sunny([10, 11, 12, 13]) + sunny([9, 14], first_and_last_sunlight)
  hours.map(lit => {
    SunnyHour { ..lit, efficiency: 1.0 + (if lit.hour < 12 { -percent } else { percent }) / 100.0 }
  })
}

// Over 27 days, robots Kite and Oryx pass at noon each week, on rows that slant opposite ways.
fn slanted_farm(first_kw: F64, daily_kw: F64) -> Folder {
  capacities = falling(first_kw, daily_kw, days: 27)
  weekly = schedule(3, every_days: 7)
  Folder {
    readings: readings_of("A1", capacities, slanted(1.5))
      + readings_of("B1", capacities, slanted(-1.5)),
    robots: passes_by("Kite", "A1", weekly, hour: 12) + passes_by("Oryx", "B1", weekly, hour: 12),
  }
}

test "a dead robot's noon passes fail, and bring no recovery, whichever way a row slants" {
  expect slanted_farm(100.0, daily_kw: 0.25).list("recoveries").is_empty()

  dusty = Folder { ..slanted_farm(90.0, daily_kw: 0.0), ratings: "A1,100\nB1,100\n" }
  expect dusty.list("robots") == ["Kite,0.00,3,0,0,3,0", "Oryx,0.00,3,0,0,3,0"]
}

test "a pass every noon fails over dusty panels, and not over clean ones" {
  (kw, robot) = each((100.0, "Kite,,12,0,0,0,11"), (96.0, "Kite,0.00,12,0,0,11,0"))
  farm = Folder {
    readings: readings_of("A1", [kw; 12], slanted(each(2.4, -2.4))),
    robots: passes_by("Kite", "A1", schedule(12), hour: 12),
    ratings: "A1,100\n",
  }

  expect farm.list("robots") == [robot]
}

test "of two robots that pass every noon, just the one on a dusty row fails and has a score" {
  each_day = slanted(2.4, first_and_last_sunlight: 1000.0)
  farm = Folder {
    readings: readings_of("A1", [100.0; 12], each_day) + readings_of("B1", [95.0; 12], each_day),
    robots: passes_by("Kite", "A1", schedule(12), hour: 12)
      + passes_by("Oryx", "B1", schedule(12), hour: 12),
    ratings: "A1,100\nB1,100\n",
  }

  expect farm.list("robots") == ["Oryx,0.00,12,0,0,11,0", "Kite,,12,0,0,0,11"]
}
