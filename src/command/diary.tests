// The site diary's faults, storms and hand washes, and the levels that those washes give.
import server/scenarios { CommandResult }
import ./folder { Folder, is_in, marks_with, two_rows }
import ./lines { falling, passes_by, readings_of, schedule, spells, twelve_days, with_cells }

with scenarios

test "a bad line in the diary exits with 1" {
  farm = Folder { ..two_rows(), diary: "2026-03-02,,A,storm\n2026-03-03,,A7,fault\n" }
  expect farm.run("list rows farm") == CommandResult {
    exit_code: 1,
    stderr: "sawtooth: diary.csv: line 3: no other file names this row\n",
  }
}

// Rows A1 and B1 are rated at 100 kW, and Falcon passes them in each of their nights.
fn nightly_farm(a1: [F64], b1: [F64]) -> Folder {
  Folder {
    readings: readings_of("A1", a1) + readings_of("B1", b1),
    robots: passes_by("Falcon", "A1", schedule(a1.size - 1))
      + passes_by("Falcon", "B1", schedule(b1.size - 1)),
    ratings: "A1,100\nB1,100\n",
  }
}

test "a logged fault isn't dust, and fails no pass, whether or not it's repaired" {
  farm = Folder {
    ..nightly_farm(spells([(100.0, 4), (80.0, 4), (100.0, 4)]), spells([(100.0, 8), (70.0, 4)])),
    diary: "2026-03-05,2026-03-08,A1,fault\n2026-03-09,,B1,fault\n",
  }

  expect farm.list("rows") == ["A1,100.00,0.0,0.00,0,0,0", "B1,100.00,0.0,0.00,0,0,0"]
  expect farm.list("recoveries").is_empty()
}

test "a logged storm fails no pass and is in no score, but its dust is still lost" {
  stormy = spells([(100.0, 5), (94.0, 3), (100.0, 5)])
  var farm = Folder { ..nightly_farm(stormy, stormy), diary: "2026-03-06,2026-03-08,,storm\n" }
  expect farm.list("robots") == ["Falcon,,24,2,0,0,18"]
  expect farm.list("rows") == ["A1,100.00,36.0,1.38,0,0,0", "B1,100.00,36.0,1.38,0,0,0"]

  farm.diary = "2026-03-06,2026-03-08,A1,storm\n"
  expect farm.list("rows") == ["A1,100.00,36.0,1.38,0,0,0", "B1,100.00,36.0,1.38,2,0,0"]
}

test "a robot can be credited on a logged storm's night, but that pass isn't in its score" {
  farm = Folder {
    readings: readings_of("A1", spells([(90.0, 6), (80.0, 1), (90.0, 6)])),
    robots: passes_by("Oryx", "A1", [2, 6]),
    ratings: "A1,100\n",
    diary: "2026-03-07,,,storm\n",
  }

  expect farm.list("robots") == ["Oryx,0.00,2,1,0,1,0"]
}

// Rows A1 and B1 recover on the eighth night. Robot Good cleans B1 then, and robot Dead passes A1.
fn washed_farm() -> Folder {
  Folder {
    readings: readings_of("A1", spells([(90.0, 8), (100.0, 8)]))
      + readings_of("B1", spells([(92.0, 8), (100.0, 8)])),
    robots: passes_by("Dead", "A1", schedule(3, every_days: 4)) + "2026-03-08 22:00,Good,B1\n",
    diary: "2026-03-08 20:00,,A1,wash\n",
  }
}

test "no robot is credited for a hand wash" {
  var farm = washed_farm()
  expect farm.list("recoveries")
    == ["A1,2026-03-09,90.00,100.00,unknown,", "B1,2026-03-09,92.00,100.00,robot,Good"]
  expect farm.list("robots") == ["Dead,0.00,3,0,0,1,1", "Good,100.00,1,1,0,0,0"]

  farm.rain = "2026-03-09 02:00,3\n"
  expect farm.list("recoveries")[0] == "A1,2026-03-09,90.00,100.00,rain,"
}

test "a hand wash splits its day, or leaves it unmeasured if it has no time" {
  washed = twelve_days("A", day => if day < 6 { 90 } else { 100 })
  var farm = Folder {
    ..two_rows(),
    readings: with_cells(washed, [6], [10], "97,1000,25,no"),
    diary: "2026-03-07 11:00,,A,wash\n",
  }

  expect farm.list("days").has("A,2026-03-07,100.00,100.00")

  farm.diary = "2026-03-07,,A,wash\n"
  expect farm.list("days").size == 11
  expect farm.list("recoveries") == ["A,2026-03-08,90.00,100.00,unknown,"]
}

test "hand washes show that a seasonal dip isn't dust" {
  farm = Folder {
    readings: readings_of("A1", falling(100.0, 0.4, days: 15) + spells([(94.4, 7)])),
    robots: passes_by("Falcon", "A1", schedule(21)),
    diary: "2026-02-28 20:00,,A1,wash\n2026-03-14 20:00,,A1,wash\n",
  }

  expect farm.list("robots") == ["Falcon,,21,0,0,0,21"]
  expect farm.list("rows") == ["A1,94.40,0.0,0.00,0,0,0"]
}

test "levels replace a rating, and the loss follows the line between them" {
  farm = Folder {
    readings: readings_of("A1", spells([(100.0, 3), (0.0, 7), (76.0, 1), (0.0, 9), (90.0, 3)])),
    ratings: "A1,{each(100, 100_000)}\n",
    diary: "2026-02-28 20:00,,A1,wash\n2026-03-20 20:00,,A1,wash\n",
  }

  expect farm.list("rows") == ["A1,90.00,38.0,2.86,0,0,0"]
  expect farm.list("days").has("A1,2026-03-11,80.00,80.00")
}

test "the clean row's share is canceled before a level is fitted" {
  farm = Folder {
    readings: readings_of("A1", spells([(90.0, 8), (95.0, 4)]))
      + readings_of("REF", spells([(200.0, 8), (190.0, 4)])),
    diary: "2026-03-08 20:00,,{each("A1", "")},wash\n",
  }

  expect farm.list("rows", "--clean-row REF")
    == ["A1,100.00,160.0,6.78,0,0,0", "REF,200.00,0.0,0.00,0,0,0"]
}

test "lists each hand wash once, with its level and the dust that it met" {
  var farm = Folder {
    readings: readings_of("A1", spells([(85.0, 8), (95.0, 8)]))
      + readings_of("B1", spells([(90.0, 8), (100.0, 8)])),
    ratings: "A1,100\nB1,100\n",
  }

  expect farm.output("list washes farm") == "row,time,clean_kw,before_percent\n"

  farm.diary = """
    2026-03-15 20:00,,,wash
    2026-03-08,,B1,wash
    2026-03-08 20:00,,A1,wash
    2026-03-15T20:00,,A1,wash
    """
  expect farm.list("washes") == [
    "A1,2026-03-08 20:00,95.00,89.47",
    "A1,2026-03-15 20:00,,100.00",
    "B1,2026-03-08,100.00,90.00",
    "B1,2026-03-15 20:00,,100.00",
  ]
}

test "washes are listed by their row's loss, even outside the measured days" {
  farm = Folder { ..two_rows(), diary: "2026-02-28,,,wash\n2026-04-01 08:30,,A,wash\n" }
  expect farm.list("washes")
    == ["B,2026-02-28,100.00,", "A,2026-02-28,100.00,", "A,2026-04-01 08:30,,"]
}

test "the chart marks a hand wash, with its numbers, and names it in its recovery" {
  farm = Folder {
    ..washed_farm(),
    diary: "2026-03-08 20:00,,A1,wash\n2026-03-16,,B1,wash\n2026-03-17,,,wash\n",
  }

  dry = farm.chart()
  expect marks_with("Hand wash", dry).map(mark => is_in(mark, :hand_wash)) == [true, true]
  expect marks_with("Hand wash at 2026-03-08 20:00: 90.00% before, 100.00 kW when clean", dry).size
    == 1
  expect marks_with("Hand wash at 2026-03-16: unmeasured, no level", dry).size == 1

  [rise] = marks_with("Recovery by a hand wash: 90.00% to 100.00%", dry) else panic("A1 recovers")
  expect is_in(rise, :hand_wash) and not is_in(rise, :unknown)
  expect marks_with("Recovery by", dry).size == 2

  wet = Folder { ..farm, rain: "2026-03-09 02:00,3\n" }.chart()
  expect marks_with("Recovery by rain, across a hand wash: ", wet).map(mark => is_in(mark, :rain))
    == [true]
}

// The chart's twelve days are 90 pixels wide, from x = 80.
test "the chart marks a row's storms and faults, as far as its dates go" {
  diary = "2026-02-20,2026-03-02,,storm\n2026-03-10,,B,fault\n2026-03-13,,A,fault\n"
  picture = Folder { ..two_rows(), diary }.chart()
  storms = marks_with("Dust storm from 2026-02-20 to 2026-03-02", picture)
  expect storms.size == 2
    and storms.all(mark => is_in(mark, :storm) and mark.contains("M80,44 L260,44"))

  [fault] = marks_with("Fault", picture) else panic("only row B's is in the chart's dates")
  expect marks_with("Fault from 2026-03-10, not yet repaired", picture) == [fault]
  expect is_in(fault, :fault) and fault.contains("M890,44 L1160,44")
}

test "the key explains the diary's marks, and an empty diary changes no answer" {
  labels = [">hand wash<", ">by a hand wash<", ">dust storm<", ">fault, not counted<"]
  without = two_rows().chart()
  expect not labels.any(label => without.contains(label))
  expect Folder { ..two_rows(), diary: "" }.every_answer() == two_rows().every_answer()

  diary = "2026-03-03,,A,{each("wash", "storm", "fault")}\n"
  picture = Folder { ..two_rows(), diary }.chart()
  expect labels.all(label => picture.contains(label))
}
