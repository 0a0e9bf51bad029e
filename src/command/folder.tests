// Runs the real main on a simulated machine, which has a farm's records in the folder "farm".
import server/scenarios { CommandResult, run_command, write_file }
import ../main
import ../svg { Color }
import ../tables { Topic }
import ./lines { twelve_days }

// The lines of each file, without its header.
pub data Folder {
  readings: Text,
  robots: Text = "",
  rain: Text = "",
  ratings: Text? = none,
  diary: Text? = none,
}

// Two rows of 100 kW lose 1% a day for twelve days. Robots pass over both on the sixth night, but
// only row A recovers.
pub fn two_rows() -> Folder {
  Folder {
    readings: twelve_days("A", day => 100 - day % 6) + twelve_days("B", day => 100 - day),
    robots: "2026-03-06 23:00,Good,A\n2026-03-06 23:00,Worn,B\n",
  }
}

// Runs the scene on a new machine that has these records.
pub fn Folder.on_machine(self, scene: fn()) {
  scenarios.run(
    main.main,
    autostart: false,
    files: [
      ("farm/readings.csv", "time,row,energy_kwh,sunlight_w_m2,panel_temp_c,limited\n{@readings}"),
      ("farm/robots.csv", "time,robot,row\n{@robots}"),
      ("farm/rain.csv", "time,rain_mm\n{@rain}"),
    ],
    scene: () => {
      if @ratings is some(lines) { write_file("farm/ratings.csv", "row,clean_kw\n{lines}") }
      if @diary is some(lines) {
        write_file("farm/diary.csv", "time,until,row,event\n{lines}")
      }

      scene()
    },
  )
}

pub fn Folder.run(self, arguments: Str) -> CommandResult {
  var result = CommandResult {}
  @on_machine(() => { result = run_command(arguments) })
  result
}

// Returns what a command prints. It has to succeed.
pub fn Folder.output(self, arguments: Str) -> Text {
  result = @run(arguments)
  expect (result.exit_code, result.stderr) == (0, "")
  result.stdout
}

// Returns the lines of a table, without its header.
pub fn Folder.list(self, topic: Str, options: Str = "") -> List<Text> {
  @output("list {topic} farm {options}").lines()[1..].map(line => "{line}")
}

pub fn Folder.chart(self, options: Str = "") -> Text { @output("chart farm {options}") }

// Returns the chart and every table.
pub fn Folder.every_answer(self, options: Str = "") -> List<Text> {
  [@chart(options)] + Topic.all.map(topic => @output("list {topic} farm {options}"))
}

// Returns the shapes of each mark in the chart whose tooltip has these words.
pub fn marks_with(words: Str, picture: Str) -> List<Text> {
  picture.split_text("<g><title>").filter_map(group => {
    (tooltip, some(rest)) = group.cut_text("</title>") else return none
    if tooltip.contains(words) { some("{rest.cut_text("</g>").0}") } else { none }
  })
}

pub fn is_in(shapes: Str, color: Color) -> Bool { shapes.contains(color.code) }
