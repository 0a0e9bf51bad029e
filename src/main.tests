// The command's files and exit codes. The folder command/ has its other tests, a file for each
// feature.
import server/scenarios { CommandResult, check_all_or_nothing, read_file, run_command }
import ./command/folder { Folder, two_rows }
import ./command/lines { readings_of }

with scenarios

test "a bad record exits with 1, and a bad option or a missing file with 2" {
  expect two_rows().run("list days farm --heat-loss 7").exit_code == 2
  expect two_rows().run("list days nowhere") == CommandResult {
    exit_code: 2,
    stderr: "sawtooth: \"nowhere/readings.csv\": no such file or folder\n",
  }

  expect Folder { ..two_rows(), rain: "2026-03-01,-4\n" }.run("list days farm") == CommandResult {
    exit_code: 1,
    stderr: "sawtooth: rain.csv: rain_mm: must be from 0 to 2,000, on line 2\n",
  }
}

test "two readings for one hour exit with 1, however their times are written" {
  farm = Folder {
    readings: readings_of("A1", [100.0; 3]) + "2026-03-02T11:00,A1,100,1000,25,false\n",
  }

  expect farm.run("chart farm") == CommandResult {
    exit_code: 1,
    stderr: "sawtooth: readings.csv: row A1 has two readings for 2026-03-02 11:00\n",
  }
}

fn is_robot_log_intact() -> Bool {
  read_file("farm/robots.csv") == "time,robot,row\n{two_rows().robots}"
}

test "the sample can be read back, and never replaces real records" {
  two_rows().on_machine(() => {
    expect run_command("sample demo") == CommandResult {}
    days = run_command("list days demo")
    expect (days.exit_code, days.stderr) == (0, "") and days.stdout.lines().size == 1 + 6 * 115

    expect run_command("sample farm").exit_code == 2
    expect is_robot_log_intact()
  })
}

test "the chart is printed or saved, but never over a record" {
  two_rows().on_machine(() => {
    printed = run_command("chart farm").stdout
    expect printed.starts_with("<svg ") and printed.ends_with("</svg>\n")
    expect printed.contains("2 rows, 1 Mar 2026 to 12 Mar 2026. Dust took 480 kWh, or 4.0% of")
    expect run_command("chart farm -o chart.svg") == CommandResult {}
    expect read_file("chart.svg") == printed

    expect run_command("chart farm -o farm/robots.csv").exit_code == 2
    expect is_robot_log_intact()
  })
}

test "the chart isn't saved as an optional record, even if there's none yet" {
  two_rows().on_machine(() => {
    name = each("ratings.csv", "diary.csv")
    path = each("farm/{name}", "./farm//{name}", "farm/../farm/{name}")
    result = run_command("chart {each("farm", "./farm/")} -o {path}")
    expect (result.exit_code, result.stdout) == (2, "")
    expect result.stderr.contains("--out is one of the records")
    expect read_file("farm/{name}") is none

    expect run_command("chart farm -o {each(name, "farm/{name}.svg")}") == CommandResult {}
  })
}

test "whatever fails, the chart is saved whole or not at all" {
  two_rows().on_machine(() => check_all_or_nothing("chart farm -o chart.svg"))
}
