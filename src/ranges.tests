import ./audit { Audit, Settings }
import ./farm { Farm, Period }
import ./helpers { at, defaults, row_named, row_of }
import ./losses
import ./sample
import ./tables

fn days(first: Int?, last: Int?) -> DateRange {
  DateRange {
    from: first.map(day => time.date(at(day, 0))),
    to: last.map(day => time.date(at(day, 0))),
  }
}

fn audit_in(range: DateRange, farm: Farm) -> Audit {
  audit.audit(farm, Settings { ..defaults, range })
}

test "a range runs from the first moment of one date to the last of the other" {
  moments: [Moment] = [at(3, 0) - 1s, at(3, 0), at(6, 0) - 1s, at(6, 0)]
  expect moments.map(moment => days(3, 5).has(moment)) == [false, true, true, false]
  expect moments.map(moment => days(3, none).has(moment)) == [false, true, true, true]
  expect moments.map(moment => days(none, 5).has(moment)) == [true, true, true, false]
}

// Its robot cleans it at 22:00 on day 4, and does nothing at 22:00 on day 9.
fn failing_farm() -> Farm {
  var row = row_of("A", List.filled_by(15, day => F64(if day < 5 { 100 - day } else { 105 - day })))
  row.passes = [farm.Pass { at: at(4, 22), robot: "R" }, farm.Pass { at: at(9, 22), robot: "R" }]
  Farm { rows: [row], rain: [] }
}

test "a pass belongs to its own date, and its recovery to the next" {
  before = audit_in(days(none, 4), failing_farm())
  expect before.rows[0].passes.map(judged => judged.verdict) == [:cleaned]
  expect before.rows[0].recoveries.is_empty() and before.robots[0].removed == 100.0

  after = audit_in(days(5, none), failing_farm())
  expect after.rows[0].passes.map(judged => judged.verdict) == [:no_effect]
  expect after.rows[0].recoveries.map(recovery => recovery.cause) == [:robot("R")]
  expect after.robots[0].removed == 0.0
}

test "a range that starts dirty keeps the whole record's reference" {
  found = audit_in(days(12, 13), failing_farm())
  expect found.rows[0].loss == losses.Loss { clean_wh: 400_000, lost_wh: 30_000 }
  expect found.robots.is_empty()
}

test "an odd day, and a wash with only a date, belong to their own dates" {
  var row = row_of("A", [100.0, 100.0, 100.0, 5.0, 100.0, 100.0, 100.0])
  row.diary.hand_washes = [Period { start: at(5, 0), end: at(6, 0) }]
  day = each(0..7)
  found = audit_in(days(day, day), Farm { rows: [row], rain: [] }).rows[0]
  expect (found.odd_days == 1) == (day == 3)
  expect (found.hand_washes.size == 1) == (day == 5)
}

fn lines_of(topic: tables.Topic, found: Audit) -> List<Text> {
  tables.write(topic, found).lines()[1..].map(line => "{line}")
}

test "a decline is cut to its measured days in the range, and keeps its line" {
  var made_up = failing_farm()
  made_up.rows[0].hours.retain(hour => hour.start < at(7, 0) or hour.start >= at(9, 0))
  expect lines_of(:declines, audit_in(days(3, 8), made_up)) == [
    "A,1970-01-04,1970-01-05,97.00,96.00,1.00",
    "A,1970-01-06,1970-01-07,100.00,99.00,1.00",
  ]
  expect lines_of(:declines, audit_in(days(7, 9), made_up))
    == ["A,1970-01-10,1970-01-10,96.00,96.00,1.00"]
  expect lines_of(:declines, audit_in(days(7, 8), made_up)).is_empty()
}

test "two ranges that meet share out the findings of the whole record" {
  var records = sample.simulate(each(0..2), 0.0025).records
  first = time.Date.parse(records.readings.lines()[1].first_bytes(10)) else panic("it has a date")
  date_on = first.through(first.plus_days(90) else panic("it's a usual year"))
  records.diary = "time,until,row,event\n{date_on[20]},,,wash\n{date_on[41]} 00:00,,,wash\n"
  made_up = records.parse()
  whole = audit_in(DateRange {}, made_up)
  for day in [0, 6, 7, 19, 20, 40, 41, 62, 89] {
    early = audit_in(DateRange { to: date_on[day] }, made_up)
    late = audit_in(DateRange { from: date_on[day + 1] }, made_up)
    for row in whole.rows {
      (a, b) = (row_named(row.name, early), row_named(row.name, late))
      expect a.passes + b.passes == row.passes
      expect a.recoveries + b.recoveries == row.recoveries
      expect a.hand_washes + b.hand_washes == row.hand_washes
      expect a.days + b.days == row.days and a.days.size == day + 1
      expect losses.total([a.loss, b.loss]) == row.loss
      expect a.odd_days + b.odd_days == row.odd_days
    }

    expect (lines_of(:days, early) + lines_of(:days, late)).sorted()
      == lines_of(:days, whole).sorted()
    expect late.rows.map(row => -row.loss.lost_wh).is_sorted()
  }
}
