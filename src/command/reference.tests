// A row's clean reference, from its rating or its best days. diary.tests has hand washes' levels.
import server/scenarios
import ./folder { Folder, two_rows }
import ./lines { falling, passes_by, readings_of, schedule }

with scenarios

test "a rating shows up a row that was never clean" {
  expect Folder { ..two_rows(), ratings: "A,125\n" }.list("rows")[0]
    == "A,125.00,1650.0,22.00,1,0,0"
}

test "a rating in the wrong unit makes every day odd, and blames no robot" {
  farm = Folder { ..two_rows(), ratings: "A,100000\n" }
  expect farm.list("rows")[1] == "A,100000.00,0.0,,0,0,12"
  expect farm.chart().contains("no day could be measured")
}

// Row A1 has no rating, and the robot passes it on the nights of these days.
fn unrated_row(capacities: [F64], robot: Str, nights: [Int]) -> Folder {
  Folder { readings: readings_of("A1", capacities), robots: passes_by(robot, "A1", nights) }
}

test "a dead robot's nightly passes don't hide the dust that rain shows up" {
  capacities = falling(90.0, 0.3, days: 27) + falling(100.0, 0.3, days: 3)
  farm = Folder { ..unrated_row(capacities, "Oryx", schedule(29)), rain: "2026-03-27 20:00,20\n" }
  expect farm.list("rows") == ["A1,100.00,752.4,12.54,26,0,0"]
  expect farm.list("robots") == ["Oryx,0.00,29,0,0,26,2"]
  expect farm.chart().contains("752 kWh lost to dust (12.5%) · 26 of 29 passes failed")
}

test "a dead robot's nightly passes don't hide the dust that another removes" {
  capacities = falling(90.0, 0.2, days: 60) + falling(100.0, 0.2, days: 5)
  var farm = unrated_row(capacities, "Oryx", schedule(59))
  farm.robots.add("2026-04-29 22:00,Falcon,A1\n")
  expect farm.list("rows") == ["A1,100.00,1912.0,14.71,59,0,0"]
}

test "a dead robot's weekly passes don't lower the reference" {
  farm = unrated_row(falling(100.0, 0.5, days: 57), "Oryx", schedule(8, every_days: 7))
  expect farm.list("rows") == ["A1,100.00,1596.0,14.00,8,0,0"]
}

test "dust storms don't lower the reference of a row that its robot never cleans" {
  capacities = List.filled_by(60, day => 100.0 - 0.2 * F64(day) - 4.0 * F64(day / 10))
  farm = unrated_row(capacities, "Oryx", schedule(8, every_days: 7))
  expect farm.list("rows") == ["A1,100.00,1908.0,15.90,7,0,0"]
}

test "a row that only declines was clean at first, even if its last day is high" {
  decline = falling(100.0, 1.0, days: 20)
  expect unrated_row(decline, "Oryx", schedule(19)).list("rows") == ["A1,100.00,380.0,9.50,16,0,0"]
  expect unrated_row(decline + [110.0], "Oryx", schedule(19)).list("rows")
    == ["A1,100.00,380.0,9.05,16,0,0"]
}

test "a row that nightly passes hold flat keeps that reference through a high week" {
  capacities = List.filled_by(100, day => if 40 <= day < 47 { 106.0 } else { 100.0 })
  expect unrated_row(capacities, "Falcon", schedule(99)).list("rows")
    == ["A1,100.00,0.0,0.00,0,0,0"]
}

test "a high first day doesn't lift the reference of a short record" {
  farm = unrated_row([103.0, 100.0, 100.0, 100.0, 100.0, 100.0, 100.0], "Falcon", schedule(6))
  expect farm.list("rows") == ["A1,100.00,0.0,0.00,0,0,0"]
}
