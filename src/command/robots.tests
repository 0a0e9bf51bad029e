// Each pass's verdict, and each robot's score.
import server/scenarios
import ./folder { Folder, marks_with, two_rows }
import ./lines { falling, passes_by, readings_of, spells }

with scenarios

test "exposes the pass that made no difference, unless its panels count as clean" {
  expect two_rows().list("passes").sorted() == [
    "A,2026-03-06 23:00,Good,cleaned,94.56,100.56,0.23",
    "B,2026-03-06 23:00,Worn,no effect,94.56,94.56,0.23",
  ]
  expect two_rows()
    .list("passes", "--clean-within 6")
    .has("B,2026-03-06 23:00,Worn,already clean,94.56,94.56,0.23")
}

test "a pass is cleaned, weak, no effect or already clean, or unmeasured on a misspelled row" {
  var farm = Folder { readings: "", ratings: "A1,100\nB1,100\nC1,100\nD1,100\n" }
  for (row, robot, before_kw, after_kw) in [
    ("A1", "Falcon", 90.0, 100.0),
    ("B1", "Gazelle", 90.0, 93.0),
    ("C1", "Oryx", 90.0, 90.0),
    ("D1", "Ibex", 100.0, 100.0),
  ] {
    farm.readings.add(readings_of(row, spells([(before_kw, 6), (after_kw, 6)])))
    farm.robots.add(passes_by(robot, row, [5]))
  }

  farm.robots.add(passes_by("Kite", "c1", [5]))
  expect farm.output("list passes farm").lines() == [
    "row,time,robot,verdict,before_percent,after_percent,margin",
    "C1,2026-03-06 22:00,Oryx,no effect,90.00,90.00,0.23",
    "B1,2026-03-06 22:00,Gazelle,weak,90.00,93.00,0.23",
    "A1,2026-03-06 22:00,Falcon,cleaned,90.00,100.00,0.23",
    "D1,2026-03-06 22:00,Ibex,already clean,100.00,100.00,0.23",
    "c1,2026-03-06 22:00,Kite,unmeasured,,,",
  ]
}

test "panels are clean up to --clean-within, and a pass only fails beyond its margin" {
  var farm = Folder { readings: "", ratings: "A1,100\nB1,100\nC1,100\n" }
  for (row, robot, kw) in [("A1", "Ibex", 95.0), ("B1", "Kite", 94.9), ("C1", "Oryx", 94.7)] {
    farm.readings.add(readings_of(row, [kw; 12]))
    farm.robots.add(passes_by(robot, row, [5]))
  }

  expect farm.list("robots", "--clean-within 5")
    == ["Oryx,0.00,1,0,0,1,0", "Ibex,,1,0,0,0,1", "Kite,,1,0,0,0,0"]
}

test "a repeated line in the robot log is one pass, however its time is written" {
  farm = Folder {
    readings: readings_of("A1", falling(100.0, 1.0, days: 12)),
    robots: """
      2026-03-08 22:00,Kite,A1
      2026-03-08 22:00,Oryx,A1
      2026-03-08 22:00,Kite,A1
      2026-03-10 22:00,Kite,A1
      2026-03-10 22:01,Kite,A1
      2026-03-08T22:00,Kite,A1
      """,
    ratings: "A1,100\n",
  }

  expect farm.list("robots") == ["Kite,0.00,3,0,0,3,0", "Oryx,0.00,1,0,0,1,0"]
  expect farm.list("passes").size == 4
  expect marks_with("Kite at 2026-03-08", farm.chart()).size == 1
}

test "ranks the robots" {
  expect two_rows().list("robots") == ["Worn,0.00,1,0,0,1,0", "Good,100.00,1,1,0,0,0"]
}

// Three rows recover on the tenth night, A1 and B1 from 98.5% and C1 from 90%. That's the first of
// 11 nightly passes by Dune, 10 by Hawk and 12 by Falcon.
fn single_recoveries() -> Folder {
  var farm = Folder { readings: "", ratings: "A1,100\nB1,100\nC1,100\n" }
  rows = [("A1", 98.5, "Dune", 11), ("B1", 98.5, "Hawk", 10), ("C1", 90.0, "Falcon", 12)]
  for (row, first_kw, robot, passes) in rows {
    farm.readings.add(readings_of(row, spells([(first_kw, 10), (100.0, 12)])))
    farm.robots.add(passes_by(robot, row, List.filled_by(passes, night => 9 + night)))
  }

  farm
}

test "a score takes a tenth of a robot's passes in the report, or clearly dirty panels" {
  farm = single_recoveries()
  expect farm.list("robots")
    == ["Falcon,100.00,12,1,0,0,11", "Hawk,100.00,10,1,0,0,9", "Dune,,11,1,0,0,10"]
  expect farm.list("robots", "--to 2026-03-19")
    == ["Dune,100.00,10,1,0,0,9", "Falcon,100.00,10,1,0,0,9", "Hawk,100.00,10,1,0,0,9"]
  expect farm.list("robots", "--clean-within 1").has("Dune,100.00,11,1,0,0,10")
  expect farm.chart().contains(">too few passes count (1 of 11), and none")
}
