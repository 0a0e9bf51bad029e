// A row's days, its declines and the energy that it lost.
import server/scenarios
import ./folder { Folder, two_rows }
import ./lines { readings_of, spells, twelve_days, with_cells }

with scenarios

test "lists each day's performance" {
  days = two_rows().list("days")
  expect days.size == 24
  expect days.has("A,2026-03-06,95.00,95.00") and days.has("B,2026-03-12,89.00,89.00")
}

test "lists the declines" {
  expect two_rows().list("declines").sorted() == [
    "A,2026-03-01,2026-03-06,100.00,95.00,1.00",
    "A,2026-03-07,2026-03-12,100.00,95.00,1.00",
    "B,2026-03-01,2026-03-12,100.00,89.00,1.00",
  ]
}

test "adds up each row's loss, without the limited hours" {
  expect two_rows().list("rows") == ["B,100.00,330.1,5.50,1,0,0", "A,100.00,150.3,2.50,0,0,0"]

  limited = with_cells(twelve_days("B", day => 100 - day), [11], [10, 14], "20,1000,25,yes")
  farm = Folder { ..two_rows(), readings: twelve_days("A", day => 100 - day % 6) + limited }
  expect farm.list("rows")[0] == "B,100.00,308.1,5.31,1,2,0"
}

test "--heat-loss says how much of a hot panel's shortfall isn't dust" {
  farm = Folder {
    ..two_rows(),
    readings: twelve_days("A", _ => 90).replace(",25,", ",45,"),
    ratings: "A,100\n",
  }

  expect farm.list("rows", "--heat-loss 0.5").has("A,100.00,0.0,0.00,0,0,0")
  expect farm.list("rows", "--heat-loss 0").has("A,100.00,600.0,10.00,1,0,0")
}

test "a hot row's lone dip is an odd day, and costs it nothing" {
  dusty = readings_of("A1", [81.0; 10])
  dipped = readings_of("B1", spells([(90.0, 4), (60.0, 1), (90.0, 5)]))
  farm = Folder { readings: (dusty + dipped).replace(",25,", ",45,"), ratings: "A1,100\nB1,100\n" }
  expect farm.output("list rows farm --heat-loss 0.5").lines() == [
    "row,clean_kw,lost_kwh,lost_percent,failed_passes,limited_hours,odd_days",
    "A1,100.00,180.0,10.00,0,0,0",
    "B1,100.00,0.0,0.00,0,0,1",
  ]
}
