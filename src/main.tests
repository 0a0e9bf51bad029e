// These tests run the real main on a simulated machine.
import time
import server/scenarios { CommandResult, check_all_or_nothing, read_file, run_command, write_file }

// Two rows of 100 kW lose 1% a day for twelve days. Robots pass over both on the sixth night, but
// only row A recovers.
fn readings() -> Text {
  header + row_lines("A", day => 100 - day % 6) + row_lines("B", day => 100 - day)
}

const header = "time,row,energy_kwh,sunlight_w_m2,panel_temp_c,limited\n"

fn row_lines(name: Str, energy_on: fn(Int) -> Int) -> Text {
  var text = ""
  for day in 0..12 {
    for hour in 10..15 {
      text.add("2026-03-{(day + 1).zero_pad(2)} {hour}:00,{name},{energy_on(day)},1000,25,no\n")
    }
  }

  text
}

const robot_log = "time,robot,row\n2026-03-06 23:00,Good,A\n2026-03-06 23:00,Worn,B\n"

fn with_farm(scene: fn()) {
  scenarios.run(
    main,
    autostart: false,
    files: [
      ("farm/readings.csv", readings()),
      ("farm/robots.csv", robot_log),
      ("farm/rain.csv", "time,rain_mm\n"),
    ],
    scene,
  )
}

// Returns the lines of a table, without its header.
fn listed(arguments: Str) -> List<Text> {
  result = run_command("list {arguments}")
  expect (result.exit_code, result.stderr) == (0, "")
  result.stdout.lines()[1..].map(line => "{line}")
}

test "a bad record exits with 1, and a bad option or a missing file with 2" with scenarios {
  with_farm(() => {
    expect run_command("list days farm --heat-loss 7").exit_code == 2
    expect run_command("list days nowhere") == CommandResult {
      exit_code: 2,
      stderr: "sawtooth: \"nowhere/readings.csv\": no such file or folder\n",
    }

    write_file("farm/rain.csv", "time,rain_mm\n2026-03-01,-4\n")
    expect run_command("list days farm") == CommandResult {
      exit_code: 1,
      stderr: "sawtooth: rain.csv: rain_mm: must be from 0 to 2,000, on line 2\n",
    }
  })
}

test "the sample can be read back, and never replaces real records" with scenarios {
  with_farm(() => {
    expect run_command("sample demo") == CommandResult {}
    expect listed("days demo").size == 6 * 115

    expect run_command("sample farm").exit_code == 2
    expect read_file("farm/robots.csv") == robot_log
  })
}

test "the chart is printed or saved, but never over a record" with scenarios {
  with_farm(() => {
    printed = run_command("chart farm").stdout
    expect printed.starts_with("<svg ") and printed.ends_with("</svg>\n")
    expect printed.contains("2 rows, 1 Mar 2026 to 12 Mar 2026. Dust took 480 kWh, or 4.0% of")
    expect run_command("chart farm -o chart.svg") == CommandResult {}
    expect read_file("chart.svg") == printed

    expect run_command("chart farm -o farm/robots.csv").exit_code == 2
    expect read_file("farm/robots.csv") == robot_log
  })
}

test "the chart isn't saved as an optional record, even if there's none yet" with scenarios {
  with_farm(() => {
    name = each("ratings.csv", "diary.csv")
    path = each("farm/{name}", "./farm//{name}", "farm/../farm/{name}")
    result = run_command("chart {each("farm", "./farm/")} -o {path}")
    expect (result.exit_code, result.stdout) == (2, "")
    expect result.stderr.contains("--out is one of the records")
    expect read_file("farm/{name}") is none

    expect run_command("chart farm -o {each(name, "farm/{name}.svg")}") == CommandResult {}
  })
}

test "whatever fails, the chart is saved whole or not at all" with scenarios {
  with_farm(() => check_all_or_nothing("chart farm -o chart.svg"))
}

// Gives the farm a single row, A1, which makes these kW for two hours a day from 1 March.
fn write_row(capacities: [F64]) {
  write_file("farm/readings.csv", header + two_hours_a_day("A1", capacities))
}

fn two_hours_a_day(name: Str, capacities: [F64]) -> Text {
  var text = ""
  for day, kw in capacities {
    for hour in 11..13 {
      text.add("{time_on(day, hour)},{name},{kw.to_fixed(1)},1000,25,false\n")
    }
  }

  text
}

fn time_on(day: Int, hour: Int) -> Text {
  first_date = time.Date { year: 2026, month: 3, day: 1 }
  records.format_time(first_date.start_of_day() + 24h * day + 1h * hour)
}

fn falling(from_kw: F64, daily_kw: F64, days: Size) -> List<F64> {
  List.filled_by(days, day => from_kw - daily_kw * F64(day))
}

fn log_of(robot: Str, passes: Int, every_nights: Int = 1) -> Text {
  var text = "time,robot,row\n"
  for pass in 1..=passes {
    text.add("{time_on(pass * every_nights - 1, 22)},{robot},A1\n")
  }

  text
}

// Returns the shapes of each mark in the chart whose tooltip has these words.
fn marks_with(words: Str, options: Str = "") -> List<Text> {
  run_command("chart farm{options}").stdout.split_text("<g><title>").filter_map(group => {
    (tooltip, some(rest)) = group.cut_text("</title>") else return none
    if tooltip.contains(words) { some("{rest.cut_text("</g>").0}") } else { none }
  })
}

fn write_diary(lines: Str) {
  write_file("farm/diary.csv", "time,until,row,event\n{lines}")
}

// Three rated rows run from 1 to 20 March. Falcon does nothing on the 15th, and Hawk always works.
// Kite passes once, on the 7th. Row A1 has a limited hour on the 3rd, the 17th and the 18th.
fn write_march_farm() {
  a1 = falling(100.0, 1.0, 5) + falling(100.0, 1.0, 5) + falling(100.0, 1.0, 10)
  b1 = falling(100.0, 1.5, 10) + falling(100.0, 1.5, 5) + falling(100.0, 1.5, 5)
  c1 = falling(100.0, 0.25, 7) + falling(100.0, 0.25, 13)
  var lines = header + two_hours_a_day("A1", a1) + two_hours_a_day("B1", b1)
  for day, kw in c1 {
    for hour in 11..13 { lines.add("{time_on(day, hour)},C1,{kw},1000,25,false\n") }
  }

  for day in [2, 16, 17] { lines.add("{time_on(day, 13)},A1,20,1000,25,true\n") }
  write_file("farm/readings.csv", lines)

  hawk = [4, 9, 14].map(day => "{time_on(day, 22)},Hawk,B1\n").join("")
  write_file(
    "farm/robots.csv",
    log_of("Falcon", 3, every_nights: 5) + hawk + "2026-03-07 22:00,Kite,C1\n",
  )
  write_file("farm/ratings.csv", "row,clean_kw\nA1,100\nB1,100\nC1,100\n")
}

test "robots are ranked by their passes in the range, and one with none isn't listed"
    with scenarios {
  with_farm(() => {
    write_march_farm()
    expect listed("robots farm --from 2026-03-12")
      == ["Falcon,0.00,1,0,0,1,0", "Hawk,100.00,1,1,0,0,0"]
    expect listed("passes farm --from 2026-03-06 --to 2026-03-09").size == 1
  })
}

test "every row is listed, by its loss in the range" with scenarios {
  with_farm(() => {
    write_march_farm()
    expect listed("rows farm --from 2026-03-12 --to 2026-03-18")
      == ["A1,100.00,56.0,4.00,1,2,0", "B1,100.00,39.0,2.79,0,0,0", "C1,100.00,24.5,1.75,0,0,0"]
    expect run_command("chart farm --worst 1").stdout.contains(">Row B1<")
    expect run_command("chart farm --worst 1 --from 2026-03-12").stdout.contains(">Row A1<")

    // One row's reading is enough, even if it's blank.
    lines = read_file("farm/readings.csv") else panic("it was just written")
    write_file("farm/readings.csv", lines + "2026-04-02 11:00,C1,,,,false\n")
    expect listed("rows farm --from 2026-04-01")
      == ["A1,100.00,0.0,,0,0,0", "B1,100.00,0.0,,0,0,0", "C1,100.00,0.0,,0,0,0"]
    expect run_command("chart farm --from 2026-04-01").stdout.contains("2 Apr 2026 to 2 Apr 2026")
  })
}

test "only the range's recoveries, declines and days are listed" with scenarios {
  with_farm(() => {
    write_march_farm()
    expect listed("recoveries farm --from 2026-02-01 --to 2026-03-14") == [
      "B1,2026-03-11,85.87,100.87,robot,Hawk",
      "A1,2026-03-06,95.58,100.58,robot,Falcon",
      "A1,2026-03-11,95.58,100.58,robot,Falcon",
      "C1,2026-03-08,98.40,100.15,robot,Kite",
    ]
    expect listed("declines farm --from 2026-03-08 --to 2026-03-13") == [
      "B1,2026-03-08,2026-03-10,89.50,86.50,1.50",
      "B1,2026-03-11,2026-03-13,100.00,97.00,1.50",
      "A1,2026-03-08,2026-03-10,98.00,96.00,1.00",
      "A1,2026-03-11,2026-03-13,100.00,98.00,1.00",
      "C1,2026-03-08,2026-03-13,100.00,98.75,0.25",
    ]
    expect listed("days farm --from 2026-03-19 --to 2026-03-19")
      == ["A1,2026-03-19,92.00,92.00", "B1,2026-03-19,95.50,95.50", "C1,2026-03-19,97.25,97.25"]
  })
}

test "only the range's hand washes are listed, with levels from their whole weeks" with scenarios {
  with_farm(() => {
    write_row(List.filled_by(20, day => F64(100 - day % 5)))
    write_file("farm/robots.csv", "time,robot,row\n")
    write_file("farm/ratings.csv", "row,clean_kw\nA1,100\n")
    write_diary([4, 9, 14].map(day => "{time_on(day, 18)},,A1,wash\n").join(""))
    expect listed("washes farm --to {each("2026-03-09", "2026-03-05")}")
      == ["A1,2026-03-05 18:00,100.00,95.75"]
  })
}

test "a bad range exits with 2 and names its option, and a bad record with 1" with scenarios {
  with_farm(() => {
    command = each("list rows farm", "chart farm")
    refusals: [(Str, Str); 7] = [
      ("--from 2026-03-04 --to 2026-03-03", "--from is after --to"),
      ("--to 2026-02-28", "--to 2026-02-28: there are no readings on those dates"),
      ("--from 2026-03-13", "--from 2026-03-13: there are no readings"),
      ("--from 2026-04-01 --to 2026-04-30", "--from 2026-04-01 --to 2026-04-30: there are no"),
      ("--from 2026-02-29", "--from"),
      ("--to 2026-3-4", "--to"),
      ("--to 2026-03-04T12:00", "--to"),
    ]
    for (options, message) in refusals {
      result = run_command("{command} {options}")
      expect (result.exit_code, result.stdout) == (2, "") and result.stderr.contains(message)
    }

    write_file("farm/rain.csv", "time,rain_mm\n2026-03-01,-4\n")
    expect run_command("{command} --from 2026-03-05").exit_code == 1
    expect run_command("{command} --from 2026-04-01").exit_code == 1
  })
}

test "a range around all the records changes no answer" with scenarios {
  with_farm(() => {
    write_march_farm()
    write_diary("2026-03-03,,A1,wash\n2026-03-12,,,storm\n2026-03-18,,C1,fault\n")
    range = each("--from 2026-03-01 --to 2026-03-20", "--from 0000-01-01", "--to 9999-12-31")
    commands: [Text] = ["chart farm"] + Topic.all.map(topic => "list {topic} farm")
    for command in commands {
      expect run_command("{command} {range}") == run_command(command)
    }
  })
}

// The chart's ten days are 108 pixels wide, from x = 80.
test "the chart covers the range's dates that have readings" with scenarios {
  with_farm(() => {
    write_march_farm()
    write_diary("""
      2026-03-10 18:00,,A1,wash
      2026-03-09,2026-03-12,C1,storm
      2026-03-02,2026-03-03,C1,fault
      2026-03-20,,C1,fault
      """)
    range = " --from 2026-03-11 --to 2026-03-31"
    picture = run_command("chart farm{range}").stdout
    expect picture.contains("3 rows, 11 Mar 2026 to 20 Mar 2026.")
    expect picture.contains("1 of 2 robot passes") and not picture.contains("Kite")
    expect marks_with(" at 2026-03-", range).size == 2
      and marks_with(" at 2026-03-15 22:00", range).size == 2

    expect marks_with("Recovery by", range).size == 3
    expect marks_with("Recovery by a hand wash", range).map(mark => mark.contains("M80,")) == [true]
    expect marks_with("Dust storm", range).map(mark => mark.contains("M80,44 L296,44")) == [true]
    expect marks_with("Fault", range).map(mark => mark.contains("M1052,44 L1160,44")) == [true]

    // The key still explains a recovery whose wash is before the range.
    write_diary("2026-03-10 18:00,,A1,wash\n")
    expect run_command("chart farm{range}").stdout.contains(">by a hand wash<")
  })
}

test "a reading or a range after the year 9999 is refused" with scenarios {
  with_farm(() => {
    expect run_command("chart farm --to 10000-01-01").exit_code == 2
    write_file("farm/readings.csv", readings() + "10000-01-01 11:00,A,100,1000,25,no\n")
    expect run_command("chart farm --to 2026-03-05").exit_code == 1
  })
}
