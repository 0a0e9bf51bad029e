// Dust storms that are only known by the rows that they make drop. diary.tests has the logged ones.
import server/scenarios
import ./folder { Folder, two_rows }
import ./lines { passes_by, readings_of, spells, twelve_days, with_cells }

with scenarios

test "a pass isn't blamed on a night when a storm hit another row" {
  var farm = two_rows()
  farm.readings.add(twelve_days("C", day => 100 - day - day / 6 * 5))
  expect farm.list("passes").has("B,2026-03-06 23:00,Worn,unclear,94.56,94.56,0.23")
}

test "a drop in one row of five excuses that night's pass, and no other" {
  var farm = Folder {
    readings: readings_of("A1", [90.0; 12]) + readings_of("B1", spells([(100.0, 6), (94.0, 6)])),
    robots: passes_by("Oryx", "A1", [2, 5]),
    ratings: "A1,100\nB1,100\nC1,100\nD1,100\nE1,100\n",
  }

  for row in ["C1", "D1", "E1"] { farm.readings.add(readings_of(row, [100.0; 12])) }
  expect farm.list("robots") == ["Oryx,0.00,2,0,0,1,0"]
}

// On the sixth night, robot Good cleans row A, and then a storm puts 4 points on it and on row C.
// Row C is limited all through the `limited` days.
fn stormy_farm(limited: [Int] = []) -> Folder {
  cleaned = twelve_days("A", day => if day < 6 { 100 - day } else { 102 - day })
  uncleaned = twelve_days("C", day => 100 - day - day / 6 * 4)
  Folder {
    readings: cleaned + with_cells(uncleaned, limited, [10, 11, 12, 13, 14], "50,1000,25,yes"),
    robots: "2026-03-06 23:00,Good,A\n",
  }
}

test "rows with no readings don't hide a storm" {
  var farm = stormy_farm()
  for row in ["D", "E", "F", "G"] { farm.robots.add(passes_by("Other", row, [1], hour: 23)) }
  expect farm.list("passes").has("A,2026-03-06 23:00,Good,cleaned,94.56,96.56,0.23")
}

test "a storm is found even if the rows that show it missed the next day" {
  expect stormy_farm(limited: [6]).list("passes")
    == ["A,2026-03-06 23:00,Good,cleaned,94.56,96.56,0.23"]
}

test "a storm's dust doesn't rank a working robot below a worn one" {
  var farm = stormy_farm()
  farm.readings.add(twelve_days("B", day => 100 - day - day / 6 * 4 + day / 9 * 5))
  farm.robots.add("2026-03-09 23:00,Worn,B\n")
  expect farm.list("robots") == ["Worn,40.19,1,0,1,0,0", "Good,,1,1,0,0,0"]
}
