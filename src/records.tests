const one_reading = "2026-03-01 09:00,A,30,700,45,false\n"

fn records(readings: Str = one_reading, robots: Str = "", rain: Str = "") -> Records {
  Records {
    readings: "time,row,energy_kwh,sunlight_w_m2,panel_temp_c,limited\n{readings}",
    robots: "time,robot,row\n{robots}",
    rain: "time,rain_mm\n{rain}",
  }
}

fn reading_of(cells: Str) -> Reading {
  records("2026-03-01 09:00,A,{cells}").parse().rows[0].hours[0].reading
}

fn problem(given: Records) -> Text {
  _ = given.parse() catch e { return "{e.source.file_name}: {e.problem}" }
  "accepted"
}

test "an hour is producing, limited, idle or missing" {
  expect reading_of("30.5, 700 ,45,false")
    == :producing(Output { energy_kwh: 30.5, sunlight: 700.0, panel_celsius: 45.0 })
  expect reading_of("{each("30,700,45", "0,700,45", ",,")},{each("true", "TRUE", "1", "yes")}")
    == :limited
  expect reading_of(each("0,700,45,0", "-0.02,-3,18,no", "5e-324,2000,0,no")) == :idle
  expect reading_of(each(",700,45,0", "30,,45,0", "30,700,,0")) == :missing
}

test "lines may come in any order" {
  parsed = records(
    "2026-03-02T09:00:00,A,1,1,1,0\n2026-03-01 09:00,B,1,1,1,0\n2026-03-01 10:00,A,1,1,1,0",
    robots: "2026-03-05 22:10,R2,A\n2026-03-01 22:10,R1,A",
  ).parse()
  expect parsed.rows[0].hours.map(hour => format_time(hour.start))
    == ["2026-03-01 10:00", "2026-03-02 09:00"]
  expect parsed.rows[0].passes.map(pass => pass.robot) == ["R1", "R2"]
}

test "a pass over a row with no readings is kept" {
  parsed = records(robots: "2026-03-01 22:10,R1,Z").parse()
  expect parsed.rows.map(row => "{row.name} {row.hours.size} {row.passes.size}")
    == ["A 1 0", "Z 0 1"]
}

test "rain covers an hour or a day, and a dry record is no rain" {
  rain = records(rain: "2026-03-04,6\n2026-03-02 14:00,0.4\n2026-03-03,0").parse().rain
  expect rain.map(fall => (fall.during.end - fall.during.start, fall.mm)) == [(1h, 0.4), (24h, 6.0)]
}

test "a bad record is refused, with its place" {
  expect problem(records("")) == "readings.csv: there are no readings"
  expect problem(records(one_reading + one_reading))
    == "readings.csv: row A has two readings for 2026-03-01 09:00"
  expect problem(records("2026-03-01 09:15,A,1,1,1,0"))
    == "readings.csv: line 2: a reading covers one hour, so its time must be on the hour"
  expect problem(
    records(robots: "{each("2026-03-01", "2026-02-30 09:00", "2026-03-01T09:00:00Z")},R1,A")
  ) == "robots.csv: line 2: the time must be local, and look like 2026-03-01 09:00"
  expect problem(records(rain: "2026-03-01,2\n2026-03-01,3"))
    == "rain.csv: there are two records for 2026-03-01 00:00"
}

test "a number that no instrument gives is refused, and so is an hour that may have been limited" {
  expect problem(records("2026-03-01 09:00,A,1,{each("-9999", "NaN", "2001")},1,0"))
    == "readings.csv: sunlight_w_m2: must be from -50 to 2,000, on line 2"
  expect problem(records("2026-03-01 09:00,A,1,1,1,"))
    == "readings.csv: limited: is empty, but must be true or false, on line 2"
}

test "a file without its header isn't taken for an empty one" {
  expect problem(Records { ..records(), rain: each("", "2026-03-01,5") })
    == "rain.csv: the first line must name the column time"
}

test "a rating has to be for a known row, and its only one" {
  expect problem(Records { ..records(), ratings: "row,clean_kw\nZ,50" })
    == "ratings.csv: line 2: no other file names this row"
  expect problem(Records { ..records(), ratings: "row,clean_kw\nA,50\nA,51" })
    == "ratings.csv: line 3: this row already has a rating"
}

type OneOfTwo = Int where 0 <= it <= 1
type Spelling = Int where 0 <= it <= 3

data Logged { minute: OneOfTwo, robot: OneOfTwo, row: OneOfTwo }

fn Logged.line(self, spelling: Spelling) -> Text {
  clock = "22:0{@minute}"
  moment = match spelling {
    0 => "2026-03-01 {clock}"
    1 => "2026-03-01T{clock}"
    2 => " 2026-03-01 {clock}:00 "
    3 => "2026-03-01T{clock}:00.000"
  }

  "{moment},R{@robot},A{@row}\n"
}

test "a log has one pass for each time, robot and row that it names" (
  log: List<(Logged, Spelling)>,
) {
  rows =
    records(robots: log.map(((logged, spelling)) => logged.line(spelling)).join("")).parse().rows
  found = rows.flat_map(row => {
    row.passes.map(pass => "{format_time(pass.at)},{pass.robot},{row.name}\n")
  })

  expect found.sorted() == Set.of(log.map(((logged, _)) => logged.line(0))).keys().sorted()
}

// Returns the records of rows A and B, with these lines in the diary. B is only in the robot log.
fn with_diary(lines: Str) -> Records {
  Records { ..records(robots: "2026-03-01 22:10,R1,B"), diary: "time,until,row,event\n{lines}" }
}

fn diaries(lines: Str) -> List<Diary> { with_diary(lines).parse().rows.map(row => row.diary) }

fn march(day: Int, hour: Int = 0) -> Moment {
  time.Date { year: 2026, month: 3, day: 1 }.start_of_day() + 24h * (day - 1) + 1h * hour
}

test "a wash is a moment or a whole day, and a storm or a fault covers whole dates" {
  lines = """
    2026-03-09,,A,wash
    2026-03-08 20:00,,A,wash
    2026-03-14 18:00,2026-03-16 06:00,A,storm
    2026-03-12 18:00,2026-03-12 06:00,A,storm
    2026-03-10,,A,storm
    2026-03-20 09:00,,A,fault
    2026-03-02,2026-03-02,A,fault
    """
  expect diaries(lines) == [
    Diary {
      hand_washes: [
        Period { start: march(8, 20), end: march(8, 20) },
        Period { start: march(9), end: march(10) },
      ],
      storms: [(10, 11), (12, 13), (14, 17)].map(((first, end)) => {
        Period { start: march(first), end: march(end) }
      }),
      faults: [Fault { start: march(2), end: march(3) }, Fault { start: march(20), end: none }],
    },
    Diary {},
  ]
}

test "a blank row is every row, and a repeat counts once" {
  event = each("wash", "storm", "fault")
  once = diaries("2026-03-08 20:00,,A,{event}\n2026-03-08 20:00,,B,{event}\n2026-03-01,,B,{event}")
  expect diaries("2026-03-08T20:00,,B,{event}\n2026-03-01,,B,{event}\n2026-03-08 20:00,, ,{event}")
    == once
}

test "an empty diary is no diary" {
  text = each("", "\n", "time,until,row,event", "event,row,note,until,time\r\n")
  expect Records { ..records(), diary: text }.parse() == records().parse()
}

test "a bad line of the diary is refused, with its number" {
  (line, message) = each(
    ("2026-03-02,,A,rain", "the event must be wash, storm or fault"),
    ("2026-03-02,,A,", "the event must be wash, storm or fault"),
    (",,A,wash", "the time must be local, and look like 2026-03-01 09:00"),
    ("2026-03-02 25:00,,A,storm", "the time must be local, and look like 2026-03-01 09:00"),
    ("2026-03-02,2026-04-31,A,fault", "the time must be local, and look like 2026-03-01 09:00"),
    ("2026-03-03,,A7,fault", "no other file names this row"),
    ("2026-03-02,2026-03-01 23:59,,storm", "until is before the time"),
    ("2026-03-02,2026-03-01,A,fault", "until is before the time"),
    ("2026-03-02,2026-03-02,A,wash", "a wash can't have an until"),
  )

  expect problem(with_diary("2026-03-02,,A,storm\n{line}")) == "diary.csv: line 3: {message}"
}

type MarchDay = Int where 1 <= it <= 6
type ExtraDays = Int where 0 <= it <= 3

data LoggedFault { first: MarchDay, extra_days: ExtraDays?, is_for_every_row: Bool }

test "a fault's readings are the same as blank ones" (faults: List<LoggedFault>) {
  var diary = "time,until,row,event\n", given = "", blanked = ""
  for fault in faults {
    until = fault.extra_days.map(days => "2026-03-0{fault.first + days} 01:00") else ""
    row = if fault.is_for_every_row { "" } else { "A" }
    diary.add("2026-03-0{fault.first} 13:00,{until},{row},fault\n")
  }

  for row in ["A", "B"] {
    for day in 1..=9 {
      is_faulty = faults.any(fault => {
        (row == "A" or fault.is_for_every_row)
          and fault.first <= day <= fault.first + (fault.extra_days else 9)
      })

      for (clock, kwh, limited) in [("00", 0, false), ("12", 9, true), ("23", 30, false)] {
        place = "2026-03-0{day} {clock}:00,{row}"
        given.add("{place},{kwh},700,45,{limited}\n")
        blanked.add("{place},{if is_faulty { ",," } else { "{kwh},700,45" }},{limited}\n")
      }
    }
  }

  expect Records { ..records(given), diary }.parse().rows.map(row => row.hours)
    == records(blanked).parse().rows.map(row => row.hours)
}
