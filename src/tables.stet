// The numbers behind the chart, as CSV.
import csv
import time
import ./audit { Audit, RowAudit }
import ./ranking { Standing }
import ./times { format_time }

pub table Topic | header: Str {
  robots        | "robot,dust_removed_percent,passes,cleaned,weak,no_effect,already_clean"
  rows          | "row,clean_kw,lost_kwh,lost_percent,failed_passes,limited_hours,odd_days"
  days          | "row,date,performance_percent,fitted_percent"
  declines      | "row,first_day,last_day,start_percent,end_percent,loss_per_day"
  recoveries    | "row,first_seen,before_percent,after_percent,cause,robot"
  passes        | "row,time,robot,verdict,before_percent,after_percent,margin"
  washes        | "row,time,clean_kw,before_percent"
}

type Cells = List<Text>

pub fn write(topic: Topic, found: Audit) -> Text {
  lines = match topic {
    :robots => found.robots.map(robot_line)
    :rows => found.rows.map(row_line)
    :days => found.rows.flat_map(day_lines)
    :declines => found.rows.flat_map(decline_lines)
    :recoveries => found.rows.flat_map(recovery_lines)
    :passes => found.rows.flat_map(pass_lines)
    :washes => found.rows.flat_map(wash_lines)
  }

  var writer = csv.Writer.for_people(',', line_ending: :lf)
  for column in topic.header.split(',') { writer.write_cell(column) }
  for line in lines { writer.write_row(line) }
  writer.take_text()
}

fn robot_line(standing: Standing) -> Cells {
  [
    standing.robot,
    standing.removed?.text() else "",
    "{standing.passes.size}",
    "{standing.count(:cleaned)}",
    "{standing.count(:weak)}",
    "{standing.count(:no_effect)}",
    "{standing.count(:already_clean)}",
  ]
}

fn row_line(row: RowAudit) -> Cells {
  [
    row.name,
    blank_or(row.performance.clean_kw()),
    row.loss.lost_kwh().to_fixed(1),
    blank_or(row.loss.percent()),
    "{row.failures()}",
    "{row.limited_hours()}",
    "{row.odd_days}",
  ]
}

fn day_lines(row: RowAudit) -> List<Cells> {
  sawtooth = row.performance.sawtooth
  var lines = List<Cells>()
  for tooth in row.declines {
    for point in sawtooth.points[tooth.first..tooth.end] {
      fitted = tooth.line.percent_at(point.measured.middle())
      lines.push([
        row.name,
        date_of(point.measured.start),
        point.percent.to_fixed(2),
        fitted.to_fixed(2),
      ])
    }
  }

  lines
}

fn decline_lines(row: RowAudit) -> List<Cells> {
  sawtooth = row.performance.sawtooth
  row.declines.map(tooth => {
    first = sawtooth.points[tooth.first].measured.middle()
    last = sawtooth.points[tooth.end - 1].measured.middle()
    [
      row.name,
      date_of(first),
      date_of(last),
      tooth.line.percent_at(first).to_fixed(2),
      tooth.line.percent_at(last).to_fixed(2),
      tooth.line.daily_change.abs().to_fixed(2),
    ]
  })
}

fn recovery_lines(row: RowAudit) -> List<Cells> {
  row.recoveries.map(recovery => {
    gap = recovery.gap
    step: Cells = [row.name, date_of(gap.during.end), "{gap.before}", "{gap.after}"]
    cause: Cells = match recovery.cause {
      :robot(name) => ["robot", name]
      :rain => ["rain", ""]
      :unknown => ["unknown", ""]
    }

    step + cause
  })
}

fn pass_lines(row: RowAudit) -> List<Cells> {
  row.passes.map(judged => {
    pass: Cells = [row.name, format_time(judged.pass.at), judged.pass.robot, judged.verdict.label]
    evidence: Cells = if judged.gap is some(gap) {
      ["{gap.before}", "{gap.after}", "{gap.margin}"]
    } else {
      ["", "", ""]
    }

    pass + evidence
  })
}

fn wash_lines(row: RowAudit) -> List<Cells> {
  row.hand_washes.map(wash => {
    [row.name, wash.time_text(), blank_or(wash.level_kw), wash.before?.text() else ""]
  })
}

fn date_of(moment: Moment) -> Text { "{time.date(moment)}" }

fn blank_or(value: F64?) -> Text { value.map(number => number.to_fixed(2)) else "" }
