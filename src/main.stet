// The command line, and all reading and writing of files.
import cli
import file_details
import io
import system
import time
import ./audit { Audit, Settings }
import ./chart
import ./daily { HeatLoss }
import ./drift { UnusableCleanRow }
import ./farm { Millimeters }
import ./ranges { DateRange }
import ./records { BadRecord, Records, Source }
import ./sample
import ./tables { Topic }
import ./verdicts { Tolerance }

// Shows what dust costs each row of solar panels, and which cleaning robots aren't working.
data Options { command: Command }

type Command =
  | chart(folder: cli.File, Drawing, Analysis)  // draw the records in FOLDER as SVG
  // print robots, rows, days, declines, recoveries, passes or washes as CSV
  | list(topic: Topic, folder: cli.File, Analysis)
  | sample(folder: cli.File)  // save a made-up farm's records in a new folder

data Drawing {
  out: cli.File?,          // save the chart here, and don't print it
  worst: chart.RowCount?,  // draw only the N rows that lost the most
}

data Analysis {
  clean_row: Text?,               // a row that's washed every day, to compare the others with
  clean_within: Tolerance = 2.0,  // panels that lose no more than this are clean
  heat_loss: HeatLoss = 0.35,     // percentage of output that panels lose for each degree C
  min_rain: Millimeters = 1.0,    // least rain that can wash panels
  from: time.Date?,               // the first date to report on, such as 2026-03-01
  to: time.Date?,                 // the last date to report on
} where not (from is some(first) and to is some(last) and last < first), "--from is after --to"

Options is cli.Cli { command as "COMMAND" }

Drawing is cli.Cli { out as "-o --out FILE", worst as "--worst N" }

Analysis is cli.Cli {
  clean_row as "--clean-row NAME",
  clean_within as "--clean-within PERCENT",
  heat_loss as "--heat-loss PERCENT",
  min_rain as "--min-rain MM",
  from as "--from DATE",
  to as "--to DATE"
}

fn path_of(source: Source, folder: cli.File) -> Path { "{folder.path()}/{source.file_name}" }

fn read_if_present(path: Path) -> Text? {
  io.read_text(path) catch io.Error { reason: :missing, .. } { return none }
}

data NoReadings { range: DateRange }

fn options_for(range: DateRange) -> Text {
  given = [range.from.map(date => "--from {date}"), range.to.map(date => "--to {date}")]
  given.filter_map(option => option).join(" ")
}

fn audit_folder(folder: cli.File, analysis: Analysis) -> Audit {
  farm = Records {
    readings: io.read_text(path_of(:readings, folder)),
    robots: io.read_text(path_of(:robots, folder)),
    rain: io.read_text(path_of(:rain, folder)),
    ratings: read_if_present(path_of(:ratings, folder)),
    diary: read_if_present(path_of(:diary, folder)),
  }.parse()

  range = DateRange { from: analysis.from, to: analysis.to }
  if not farm.rows.any(row => row.hours.any(hour => range.has(hour.start))) {
    fail NoReadings { range }
  }

  audit.audit(farm, Settings {
    heat_loss: analysis.heat_loss,
    min_rain_mm: analysis.min_rain,
    clean_within: analysis.clean_within,
    clean_row: analysis.clean_row,
    range,
  })
}

// Made-up records must never replace real ones, or be mixed with them.
fn save_sample(folder: cli.File) {
  io.make_folders(folder.path())
  if not io.list_names(folder.path()).is_empty() { fail io.error(folder.path(), :not_empty) }

  made_up = sample.simulate().records
  io.save_new(path_of(:robots, folder), made_up.robots)
  io.save_new(path_of(:rain, folder), made_up.rain)
  io.save_new(path_of(:readings, folder), made_up.readings)
}

// Whether saving to this path would replace one of the records, or create one that's missing.
fn is_record(path: Path, folder: cli.File) -> Bool {
  if io.stat(path) is not none {
    return Source.all.any(source => io.is_same_file(path, path_of(source, folder)))
  }

  // Saving follows a link, even to a name that's free.
  target = file_details.resolve_link(path)
  Source.all.any(source => io.is_within(target, path_of(source, folder)))
}

fn run(command: Command) {
  match command {
    :chart(folder, drawing, analysis) => {
      out = drawing.out?.path()
      if out is some(path) and is_record(path, folder) {
        fail cli.invalid("sawtooth", "--out is one of the records")
      }

      picture = chart.draw(audit_folder(folder, analysis), drawing.worst)
      io.save_or_print(out, add => add(picture))
    }
    :list(topic, folder, analysis) => {
      text = tables.write(topic, audit_folder(folder, analysis))
      io.with_stdout(add => add(text))
    }
    :sample(folder) => save_sample(folder)
  }
}

fn report(exit_code: u8, message: Str) -> u8 {
  io.report(exit_code, "sawtooth: {system.unquoted_line(message)}")
}

fn main() -> u8 {
  options = cli.read<Options>("sawtooth") catch e { return cli.report(e) }
  run(options.command) catch e {
    return match e {
      BadRecord(bad) => report(1, "{bad.source.file_name}: {bad.problem}")
      UnusableCleanRow(row) => report(2, "--clean-row: row {row.name} {row.problem.message}")
      NoReadings(empty) =>
        report(2, "{options_for(empty.range)}: there are no readings on those dates")
      cli.Error(error) => cli.report(error)
      io.Error(error) => report(2, "{error}")
    }
  }

  0
}
