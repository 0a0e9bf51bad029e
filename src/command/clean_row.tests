// What --clean-row cancels, and when that row is refused.
import server/scenarios { CommandResult }
import ./folder { Folder, two_rows }
import ./lines { twelve_days, with_cells }

with scenarios

fn two_rows_and(readings: Str) -> Folder {
  var farm = two_rows()
  farm.readings.add(readings)
  farm
}

test "a decline that the clean row shares isn't dust" {
  farm = two_rows_and(twelve_days("Washed", day => 200 - 2 * day))
  expect farm.list("rows", "--clean-row Washed").has("B,94.50,0.0,0.00,0,0,0")
  expect farm.run("list rows farm --clean-row Z")
    == CommandResult { exit_code: 2, stderr: "sawtooth: --clean-row: row Z has no measured day\n" }
}

test "a shortfall that a rated clean row shares isn't dust, even if it never ends" {
  farm = Folder {
    ..two_rows(),
    readings: twelve_days("A", _ => 95) + twelve_days("B", _ => 190),
    ratings: "A,100\nB,200\n",
  }

  expect farm.list("rows", "--clean-row B")
    == ["A,100.00,0.0,0.00,0,0,0", "B,200.00,0.0,0.00,0,0,0"]
}

test "a light sensor that reads low doesn't shrink the loss, given a clean row" {
  rows = [("A", 90), ("B", 100)].map(((row, kw)) => {
    with_cells(twelve_days(row, _ => kw), [9, 10, 11], [10, 11, 12, 13, 14], "{kw},850,25,no")
  })

  farm = Folder { ..two_rows(), readings: rows.join(""), ratings: "A,100\nB,100\n" }
  expect farm.list("rows", "--clean-row B")[0] == "A,100.00,600.0,10.00,1,0,0"
}

test "a day on which the clean row wasn't measured is left out of every row" {
  washed = twelve_days("Washed", day => if day == 3 { 0 } else { 200 })
  farm = two_rows_and(washed + twelve_days("Off", _ => 0))
  days = farm.list("days", "--clean-row Washed")
  expect days.size == 3 * 11 and not days.any(line => line.contains("2026-03-04"))
  expect farm.run("list rows farm --clean-row Off").exit_code == 2
}

// Row A1 has a pass, and reads 95 throughout, as does row REF.
fn steady_farm(ratings: Text) -> Folder {
  Folder {
    readings: twelve_days("A1", _ => 95) + twelve_days("REF", _ => 95),
    robots: "2026-03-05 22:00,Kite,A1\n",
    ratings,
  }
}

test "a clean row needs a rating if another row has one" {
  unrated = steady_farm(ratings: "A1,100\n")
  expect unrated.run("{each("list passes", "chart")} farm --clean-row REF") == CommandResult {
    exit_code: 2,
    stderr: "sawtooth: --clean-row: row REF needs a rating, since another row has one\n",
  }

  comparable = steady_farm(ratings: each("", "REF,100\n", "A1,100\nREF,100\n"))
  expect comparable.list("passes", "--clean-row REF")[0].contains(",already clean,")
}

test "a clean row is refused if none of its days is near its rating" {
  far = steady_farm(ratings: "A1,100\nREF,{each("0.1", "75.9", "475.1", "100000")}\n")
  expect far.run("{each("list rows", "chart")} farm --clean-row REF") == CommandResult {
    exit_code: 2,
    stderr: "sawtooth: --clean-row: row REF has no day within 20% to 125% of its rating, "
      + "so check its rating\n",
  }

  near = steady_farm(ratings: "A1,100\nREF,{each(76, 475)}\n")
  expect near.run("list rows farm --clean-row REF").exit_code == 0
}

test "an unrated clean row is refused if none of its days is near its median" {
  far = two_rows_and(twelve_days("REF", day => 10 + day % 2 * 81))
  expect far.run("{each("list rows", "chart")} farm --clean-row REF") == CommandResult {
    exit_code: 2,
    stderr: "sawtooth: --clean-row: row REF has no day within 20% to 125% of its median, "
      + "so check its readings\n",
  }

  near = two_rows_and(twelve_days("REF", day => 10 + day % 2 * 79))
  expect near.run("list rows farm --clean-row REF").exit_code == 0
}
