// Reports on just the dates from --from to --to.
import server/scenarios
import ./folder { Folder, marks_with, two_rows }
import ./lines { falling, passes_by, readings_of, time_on }

with scenarios

// Three rated rows run from 1 to 20 March. Falcon does nothing on the 15th, and Hawk always works.
// Kite passes once, on the 7th. Row A1 has a limited hour on the 3rd, the 17th and the 18th.
fn march_farm() -> Folder {
  a1 = falling(100.0, 1.0, 5) + falling(100.0, 1.0, 5) + falling(100.0, 1.0, 10)
  b1 = falling(100.0, 1.5, 10) + falling(100.0, 1.5, 5) + falling(100.0, 1.5, 5)
  c1 = falling(100.0, 0.25, 7) + falling(100.0, 0.25, 13)
  limited = [2, 16, 17].map(day => "{time_on(day, 13)},A1,20,1000,25,true\n").join("")
  Folder {
    readings: readings_of("A1", a1) + readings_of("B1", b1) + readings_of("C1", c1) + limited,
    robots: passes_by("Falcon", "A1", [4, 9, 14])
      + passes_by("Hawk", "B1", [4, 9, 14])
      + passes_by("Kite", "C1", [6]),
    ratings: "A1,100\nB1,100\nC1,100\n",
  }
}

test "robots are ranked by their passes in the range, and one with none isn't listed" {
  farm = march_farm()
  expect farm.list("robots", "--from 2026-03-12")
    == ["Falcon,0.00,1,0,0,1,0", "Hawk,100.00,1,1,0,0,0"]
  expect farm.list("passes", "--from 2026-03-06 --to 2026-03-09").size == 1
}

test "every row is listed, by its loss in the range" {
  var farm = march_farm()
  expect farm.list("rows", "--from 2026-03-12 --to 2026-03-18")
    == ["A1,100.00,56.0,4.00,1,2,0", "B1,100.00,39.0,2.79,0,0,0", "C1,100.00,24.5,1.75,0,0,0"]
  expect farm.chart("--worst 1").contains(">Row B1<")
  expect farm.chart("--worst 1 --from 2026-03-12").contains(">Row A1<")

  // One row's reading is enough, even if it's blank.
  farm.readings.add("2026-04-02 11:00,C1,,,,false\n")
  expect farm.list("rows", "--from 2026-04-01")
    == ["A1,100.00,0.0,,0,0,0", "B1,100.00,0.0,,0,0,0", "C1,100.00,0.0,,0,0,0"]
  expect farm.chart("--from 2026-04-01").contains("2 Apr 2026 to 2 Apr 2026")
}

test "only the range's recoveries, declines and days are listed" {
  farm = march_farm()
  expect farm.list("recoveries", "--from 2026-02-01 --to 2026-03-14") == [
    "B1,2026-03-11,85.87,100.87,robot,Hawk",
    "A1,2026-03-06,95.58,100.58,robot,Falcon",
    "A1,2026-03-11,95.58,100.58,robot,Falcon",
    "C1,2026-03-08,98.40,100.15,robot,Kite",
  ]
  expect farm.list("declines", "--from 2026-03-08 --to 2026-03-13") == [
    "B1,2026-03-08,2026-03-10,89.50,86.50,1.50",
    "B1,2026-03-11,2026-03-13,100.00,97.00,1.50",
    "A1,2026-03-08,2026-03-10,98.00,96.00,1.00",
    "A1,2026-03-11,2026-03-13,100.00,98.00,1.00",
    "C1,2026-03-08,2026-03-13,100.00,98.75,0.25",
  ]
  expect farm.list("days", "--from 2026-03-19 --to 2026-03-19")
    == ["A1,2026-03-19,92.00,92.00", "B1,2026-03-19,95.50,95.50", "C1,2026-03-19,97.25,97.25"]
}

test "only the range's hand washes are listed, with levels from their whole weeks" {
  farm = Folder {
    readings: readings_of("A1", List.filled_by(20, day => F64(100 - day % 5))),
    ratings: "A1,100\n",
    diary: [4, 9, 14].map(day => "{time_on(day, 18)},,A1,wash\n").join(""),
  }

  expect farm.list("washes", "--to {each("2026-03-09", "2026-03-05")}")
    == ["A1,2026-03-05 18:00,100.00,95.75"]
}

test "a range around all the records changes no answer" {
  diary = "2026-03-03,,A1,wash\n2026-03-12,,,storm\n2026-03-18,,C1,fault\n"
  farm = Folder { ..march_farm(), diary }
  range = each("--from 2026-03-01 --to 2026-03-20", "--from 0000-01-01", "--to 9999-12-31")
  expect farm.every_answer(range) == farm.every_answer()
}

// The chart's ten days are 108 pixels wide, from x = 80.
test "the chart covers the range's dates that have readings" {
  var farm = march_farm()
  farm.diary = """
    2026-03-10 18:00,,A1,wash
    2026-03-09,2026-03-12,C1,storm
    2026-03-02,2026-03-03,C1,fault
    2026-03-20,,C1,fault
    """
  range = "--from 2026-03-11 --to 2026-03-31"
  picture = farm.chart(range)
  expect picture.contains("3 rows, 11 Mar 2026 to 20 Mar 2026.")
  expect picture.contains("1 of 2 robot passes") and not picture.contains("Kite")
  expect marks_with(" at 2026-03-", picture).size == 2
    and marks_with(" at 2026-03-15 22:00", picture).size == 2

  expect marks_with("Recovery by", picture).size == 3
  expect marks_with("Recovery by a hand wash", picture).map(mark => mark.contains("M80,")) == [true]
  expect marks_with("Dust storm", picture).map(mark => mark.contains("M80,44 L296,44")) == [true]
  expect marks_with("Fault", picture).map(mark => mark.contains("M1052,44 L1160,44")) == [true]

  // The key still explains a recovery whose wash is before the range.
  farm.diary = "2026-03-10 18:00,,A1,wash\n"
  expect farm.chart(range).contains(">by a hand wash<")
}

test "a bad range exits with 2 and names its option, and a bad record with 1" {
  command = each("list rows farm", "chart farm")
  refusals: [(Str, Str); 7] = [
    ("--from 2026-03-04 --to 2026-03-03", "--from is after --to"),
    ("--to 2026-02-28", "--to 2026-02-28: there are no readings on those dates"),
    ("--from 2026-03-13", "--from 2026-03-13: there are no readings"),
    ("--from 2026-04-01 --to 2026-04-30", "--from 2026-04-01 --to 2026-04-30: there are no"),
    ("--from 2026-02-29", "--from"),
    ("--to 2026-3-4", "--to"),
    ("--to 2026-03-04T12:00", "--to"),
  ]
  for (options, message) in refusals {
    result = two_rows().run("{command} {options}")
    expect (result.exit_code, result.stdout) == (2, "") and result.stderr.contains(message)
  }

  bad = Folder { ..two_rows(), rain: "2026-03-01,-4\n" }
  expect bad.run("{command} --from 2026-03-05").exit_code == 1
  expect bad.run("{command} --from 2026-04-01").exit_code == 1
}

test "a reading or a range after the year 9999 is refused" {
  var farm = two_rows()
  expect farm.run("chart farm --to 10000-01-01").exit_code == 2
  farm.readings.add("10000-01-01 11:00,A,100,1000,25,no\n")
  expect farm.run("chart farm --to 2026-03-05").exit_code == 1
}
