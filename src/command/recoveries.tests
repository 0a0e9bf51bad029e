// Each recovery, and whether it's credited to a robot, to rain or to neither.
import server/scenarios
import ./folder { Folder, two_rows }
import ./lines { passes_by, readings_of, schedule, spells }

with scenarios

test "lists the recoveries, each with one cause" {
  expect two_rows().list("recoveries") == ["A,2026-03-07,94.56,100.56,robot,Good"]

  rainy = Folder { ..two_rows(), rain: "2026-03-07 02:00,3\n" }
  expect rainy.list("recoveries") == ["A,2026-03-07,94.56,100.56,rain,"]
  expect rainy.list("recoveries", "--min-rain 5") == ["A,2026-03-07,94.56,100.56,robot,Good"]
}

test "a robot isn't credited for a row that it didn't pass over" {
  farm = Folder { ..two_rows(), robots: "2026-03-06 23:00,Good,B\n" }
  expect farm.list("recoveries") == ["A,2026-03-07,94.50,100.50,unknown,"]
  expect farm.list("robots") == ["Good,0.00,1,0,0,1,0"]
}

test "rain by day is never a robot's work, and a date alone leaves that day unmeasured" {
  farm = Folder { ..two_rows(), rain: "2026-03-06,3\n" }
  expect not farm.list("days").any(line => line.contains("2026-03-06"))
  expect farm.list("recoveries") == ["A,2026-03-07,94.56,100.56,rain,"]
  expect farm.list("passes").all(line => line.contains(",rained,"))
}

test "a shower across midnight is added up, even if its records only have dates" {
  first = each("2026-03-06", "2026-03-06 23:00")
  second = each("2026-03-07", "2026-03-07 00:00")
  farm = Folder { ..two_rows(), rain: "{first},3\n{second},4\n" }
  [recovery] = farm.list("recoveries", "--min-rain 5") else panic("only row A recovers")
  expect recovery.ends_with(",rain,")
}

test "a shower wins a recovery over a robot, lighter rain doesn't, and two robots get none" {
  farm = Folder {
    readings: readings_of("A1", spells([(80.0, 4), (86.0, 4), (92.0, 4), (100.0, 4)])),
    robots: passes_by("Falcon", "A1", [3, 7, 11]) + passes_by("Oryx", "A1", [11]),
    rain: "2026-03-04 23:00,3\n2026-03-05 00:00,2\n2026-03-08 23:00,4.9\n",
    ratings: "A1,100\n",
  }

  expect farm.output("list recoveries farm --min-rain 5").lines() == [
    "row,first_seen,before_percent,after_percent,cause,robot",
    "A1,2026-03-05,80.00,86.00,rain,",
    "A1,2026-03-09,86.00,92.00,robot,Falcon",
    "A1,2026-03-13,92.00,100.00,unknown,",
  ]
}

test "eight quiet nights off don't make recoveries of the other nights' noise" {
  capacities = [
    99.6, 99.3, 100.3, 99.1, 100.1, 99.7, 99.1, 100.0, 99.1, 99.9, 99.1, 99.2,
    99.8, 100.7, 99.2, 99.4, 100.3, 100.9, 100.2, 99.8, 101.0, 99.1, 100.7, 99.6,
    99.3, 99.2, 99.6, 100.6, 99.4, 100.2, 100.3, 99.7, 100.1, 99.1, 99.1, 99.4,
    100.4, 99.9, 99.6, 100.0, 100.1, 100.0, 99.9, 100.0, 100.1, 100.0, 99.9, 100.0,
    100.5, 99.6, 101.0, 99.2, 99.8, 100.5, 99.3, 100.0, 99.1, 100.3, 100.5, 100.1,
    100.8, 99.6, 100.4, 100.2, 100.2, 99.9, 100.7, 100.9, 99.9, 100.3, 99.1, 100.4,
    100.3, 101.0, 100.6, 99.6, 99.8, 100.3, 99.0, 99.9, 99.3, 99.2, 99.1, 100.5,
    99.3, 99.5, 99.8, 100.7, 99.2, 99.9,
  ]
  farm = Folder {
    readings: readings_of("A1", capacities),
    robots: passes_by("Falcon", "A1", schedule(89).filter(day => not 39 <= day < 47)),
    ratings: "A1,100\n",
  }

  expect farm.list("recoveries").is_empty()
}
