// Reads the operators' CSV files into a Farm.
import csv
import time
import ./farm {
  Celsius, Diary, Energy, Farm, Fault, Hour, Kilowatts, Millimeters, Output, Pass, Period, Rain,
  Reading, Row, Sunlight,
}
import ./times { format_time, whole_day }

pub table Source | file_name: Str {
  readings       | "readings.csv"
  robots         | "robots.csv"
  rain           | "rain.csv"
  ratings        | "ratings.csv"
  diary          | "diary.csv"
}

// The text of each file.
pub data Records {
  readings: Text,
  robots: Text,
  rain: Text,
  ratings: Text? = none,
  diary: Text? = none,
}

pub data BadRecord { source: Source, problem: Text }

type Name = Text where not it.is_empty(), "can't be blank"

data ReadingLine {
  time: Text,
  row: Name,
  energy_kwh: Energy?,
  sunlight_w_m2: Sunlight?,
  panel_temp_c: Celsius?,
  limited: Bool,
}

data RobotLine { time: Text, robot: Name, row: Name }
data RainLine { time: Text, rain_mm: Millimeters }
data RatingLine { row: Name, clean_kw: Kilowatts }
data DiaryLine { time: Text, until: Text, row: Text, event: Text }

ReadingLine is csv.Csv
RobotLine is csv.Csv
RainLine is csv.Csv
RatingLine is csv.Csv
DiaryLine is csv.Csv

table BadLine     | message: Str {
  not_a_time      | "the time must be local, and look like 2026-03-01 09:00"
  not_on_the_hour | "a reading covers one hour, so its time must be on the hour"
  unknown_row     | "no other file names this row"
  rated_twice     | "this row already has a rating"
  unknown_event   | "the event must be wash, storm or fault"
  ends_too_early  | "until is before the time"
  wash_with_until | "a wash can't have an until"
}

pub fn Records.parse(self) -> Farm {
  claim if succeeds { farm.is_in_order(result.rain) }

  // No row has the same pass twice.
  claim if succeeds {
    every row in result.rows { are_distinct(row.passes) }
  }

  // No hour in a logged fault keeps its numbers, so none can count as dust loss.
  claim if succeeds {
    every row in result.rows { has_no_faulty_numbers(row) }
  }

  var rows = Map<Text, Row>()
  each_line<ReadingLine>(:readings, @readings, line => {
    rows.get_or_insert_by(line.row, () => Row { name: line.row }).hours.push(line.hour())
  })

  if rows.is_empty() {
    fail BadRecord { source: :readings, problem: "there are no readings" }
  }

  each_line<RobotLine>(:robots, @robots, line => {
    pass = Pass { at: parse_time(line.time), robot: line.robot }
    rows.get_or_insert_by(line.row, () => Row { name: line.row }).passes.push(pass)
  })

  if @ratings is some(ratings) {
    each_line<RatingLine>(:ratings, ratings, line => {
      edit row = rows.get(line.row) else fail BadLine.unknown_row
      if row.clean_kw is not none { fail BadLine.rated_twice }
      row.clean_kw = line.clean_kw
    })
  }

  if @diary is some(diary) and not diary.is_blank() {
    each_line<DiaryLine>(:diary, diary, line => {
      entry = line.entry()
      if line.row.is_empty() {
        for _, edit row in rows { add_entry(edit row.diary, entry) }
      } else {
        edit row = rows.get(line.row) else fail BadLine.unknown_row
        add_entry(edit row.diary, entry)
      }
    })
  }

  var ordered = List<Row>()
  for _, row in take rows { ordered.push(blank_faults(in_order(row))) }

  Farm { rows: ordered, rain: parse_rain(@rain) }
}

spec fn are_distinct(passes: [Pass]) -> Bool {
  every later in 0..passes.size {
    every earlier in 0..later { passes[earlier] != passes[later] }
  }
}

spec fn is_in_fault(hour: Hour, faults: [Fault]) -> Bool {
  faults.any(
    fault => fault.start <= hour.start
      and (fault.end is none or fault.end is some(end) and hour.start < end)
  )
}

spec fn has_no_faulty_numbers(row: Row) -> Bool {
  every hour in row.hours {
    if is_in_fault(hour, row.diary.faults) { hour.reading is :limited | :missing }
  }
}

fn each_line<T: csv.Csv + Owned>(source: Source, text: Str, handle: fn(T) fails BadLine) {
  var reader = csv.named_reader(text, ',') catch e { fail BadRecord { source, problem: "{e}" } }
  for column in csv.column_names<T>() {
    if not reader.names.any(name => name.trim() == column) {
      fail BadRecord { source, problem: "the first line must name the column {column}" }
    }
  }

  while (reader.next() catch e { fail BadRecord { source, problem: "{e}" } }) {
    line = reader.decode<T>(csv.RecordOptions { trim_cells: true }) catch e {
      fail BadRecord { source, problem: "{e}" }
    }

    handle(line) catch e {
      fail BadRecord { source, problem: "line {reader.line}: {e.message}" }
    }
  }
}

fn ReadingLine.hour(self) -> Hour {
  // An hour that's marked as limited is kept as limited, whatever its numbers are.
  claim if succeeds { (result.reading is :limited) == @limited }

  start = parse_time(@time)
  if start.ms() % 1h.ms() != 0 { fail BadLine.not_on_the_hour }
  Hour { start, reading: @reading() }
}

fn ReadingLine.reading(self) -> Reading {
  if @limited { return :limited }
  energy_kwh = @energy_kwh else return :missing
  sunlight = @sunlight_w_m2 else return :missing
  panel_celsius = @panel_temp_c else return :missing

  // Dust never stops a row altogether, so less than 1 Wh is night or an outage.
  if energy_kwh < 0.001 or sunlight <= 0.0 { return :idle }
  :producing(Output { energy_kwh, sunlight, panel_celsius })
}

fn parse_time(text: Str) -> Moment {
  (day, some(clock)) = text.cut(if text.has('T') { 'T' } else { ' ' }) else fail BadLine.not_a_time
  date = time.Date.parse(day) else fail BadLine.not_a_time
  date.at(time.TimeOfDay.parse(clock) else fail BadLine.not_a_time)
}

// A date alone covers its whole day, and a time covers `length`.
fn parse_period(text: Str, length: Duration) -> Period {
  if time.Date.parse(text) is some(date) { return whole_day(date) }
  start = parse_time(text)
  Period { start, end: start + length }
}

// Ignores a clock time, so long as it's a real one.
fn parse_day(text: Str) -> Period { whole_day(time.date(parse_period(text, 0s).start)) }

type Entry = wash(Period) | storm(Period) | fault(Fault)

fn DiaryLine.entry(self) -> Entry {
  first = parse_day(@time)
  last: Period? = if @until.is_empty() { none } else { parse_day(@until) }
  if last is some(day) and day.start < first.start { fail BadLine.ends_too_early }
  match @event {
    "wash" if last is none => :wash(parse_period(@time, 0s))
    "wash" => fail BadLine.wash_with_until
    "storm" => :storm(Period { start: first.start, end: (last else first).end })
    "fault" => :fault(Fault { start: first.start, end: last?.end })
    else => fail BadLine.unknown_event
  }
}

fn add_entry(edit diary: Diary, entry: Entry) {
  match entry {
    :wash(during) => diary.hand_washes.push(during)
    :storm(during) => diary.storms.push(during)
    :fault(fault) => diary.faults.push(fault)
  }
}

fn put_in_order(edit diary: Diary) {
  diary.hand_washes.sort_by(wash => (wash.start, wash.end))
  diary.hand_washes.dedup()
  diary.storms.sort_by(storm => (storm.start, storm.end))
  diary.storms.dedup()
  diary.faults.sort_by(fault => (fault.start, fault.end else fault.start))
  diary.faults.dedup()
}

fn in_order(take row: Row) -> Row {
  // Only repeats are dropped from the passes.
  claim if succeeds {
    are_distinct(result.passes)
      and every pass: Pass { result.passes.has(pass) == (old row).passes.has(pass) }
  }

  row.hours.sort_by(hour => hour.start)
  row.passes.sort_by(pass => (pass.at, pass.robot[..]))
  row.passes.dedup()  // Exports of the log may overlap.
  put_in_order(edit row.diary)
  for i in 1..row.hours.size {
    start = row.hours[i].start
    if start == row.hours[i - 1].start {
      fail BadRecord {
        source: :readings,
        problem: "row {row.name} has two readings for {format_time(start)}",
      }
    }
  }

  row
}

fn blank_faults(take row: Row) -> Row {
  claim has_no_faulty_numbers(result)

  // Nothing else changes, and an hour that was limited still is.
  claim identical(result, Row { ..old row, hours: result.hours })
  claim result.hours.size == (old row).hours.size
  claim every i, hour in (old row).hours {
    if hour.reading is :limited or not is_in_fault(hour, result.diary.faults) {
      identical(result.hours[i], hour)
    }
  }

  for edit hour in row.hours {
    if hour.reading is not :limited and row.diary.faults.any(fault => fault.covers(hour.start)) {
      hour.reading = :missing
    }
  }

  row
}

fn parse_rain(text: Str) -> List<Rain> {
  claim if succeeds { farm.is_in_order(result) }

  var records = List<Rain>()
  each_line<RainLine>(:rain, text, line => {
    records.push(Rain { during: parse_period(line.time, 1h), mm: line.rain_mm })
  })

  records.sort_by(rain => rain.during.start)
  for i in 1..records.size {
    start = records[i].during.start
    if start == records[i - 1].during.start {
      fail BadRecord { source: :rain, problem: "there are two records for {format_time(start)}" }
    }
  }

  records.filter(rain => rain.mm > 0.0)
}
