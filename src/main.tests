// These tests run the real main on a simulated machine.
import server/scenarios { CommandResult, check_all_or_nothing, read_file, run_command, write_file }

// Two rows of 100 kW lose 1% a day for twelve days. Robots pass over both on the sixth night, but
// only row A recovers.
fn readings() -> Text {
  header + row_lines("A", day => 100 - day % 6) + row_lines("B", day => 100 - day)
}

const header = "time,row,energy_kwh,sunlight_w_m2,panel_temp_c,limited\n"

fn row_lines(name: Str, energy_on: fn(Int) -> Int) -> Text {
  var text = ""
  for day in 0..12 {
    for hour in 10..15 {
      text.add("2026-03-{(day + 1).zero_pad(2)} {hour}:00,{name},{energy_on(day)},1000,25,no\n")
    }
  }

  text
}

const robot_log = "time,robot,row\n2026-03-06 23:00,Good,A\n2026-03-06 23:00,Worn,B\n"

fn with_farm(scene: fn()) {
  scenarios.run(
    main,
    autostart: false,
    files: [
      ("farm/readings.csv", readings()),
      ("farm/robots.csv", robot_log),
      ("farm/rain.csv", "time,rain_mm\n"),
    ],
    scene,
  )
}

// Returns the lines of a table, without its header.
fn listed(arguments: Str) -> List<Text> {
  result = run_command("list {arguments}")
  expect (result.exit_code, result.stderr) == (0, "")
  result.stdout.lines()[1..].map(line => "{line}")
}

test "a bad record exits with 1, and a bad option or a missing file with 2" with scenarios {
  with_farm(() => {
    expect run_command("list days farm --heat-loss 7").exit_code == 2
    expect run_command("list days nowhere") == CommandResult {
      exit_code: 2,
      stderr: "sawtooth: \"nowhere/readings.csv\": no such file or folder\n",
    }

    write_file("farm/rain.csv", "time,rain_mm\n2026-03-01,-4\n")
    expect run_command("list days farm") == CommandResult {
      exit_code: 1,
      stderr: "sawtooth: rain.csv: rain_mm: must be from 0 to 2,000, on line 2\n",
    }
  })
}

test "the sample can be read back, and never replaces real records" with scenarios {
  with_farm(() => {
    expect run_command("sample demo") == CommandResult {}
    expect listed("days demo").size == 6 * 115

    expect run_command("sample farm").exit_code == 2
    expect read_file("farm/robots.csv") == robot_log
  })
}

test "the chart is printed or saved, but never over a record" with scenarios {
  with_farm(() => {
    printed = run_command("chart farm").stdout
    expect printed.starts_with("<svg ") and printed.ends_with("</svg>\n")
    expect printed.contains("2 rows, 1 Mar 2026 to 12 Mar 2026. Dust took 480 kWh, or 4.0% of")
    expect run_command("chart farm -o chart.svg") == CommandResult {}
    expect read_file("chart.svg") == printed

    expect run_command("chart farm -o farm/robots.csv").exit_code == 2
    expect read_file("farm/robots.csv") == robot_log
  })
}

test "the chart isn't saved as an optional record, even if there's none yet" with scenarios {
  with_farm(() => {
    name = each("ratings.csv", "diary.csv")
    path = each("farm/{name}", "./farm//{name}", "farm/../farm/{name}")
    result = run_command("chart {each("farm", "./farm/")} -o {path}")
    expect (result.exit_code, result.stdout) == (2, "")
    expect result.stderr.contains("--out is one of the records")
    expect read_file("farm/{name}") is none

    expect run_command("chart farm -o {each(name, "farm/{name}.svg")}") == CommandResult {}
  })
}

test "whatever fails, the chart is saved whole or not at all" with scenarios {
  with_farm(() => check_all_or_nothing("chart farm -o chart.svg"))
}
