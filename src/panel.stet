// Draws one row's sawtooth, with its recoveries and its robot passes.
import markup
import time
import ./audit { RowAudit }
import ./axes { Axes, plot_left }
import ./farm { Period }
import ./hand_washes { HandWash }
import ./losses { DayLoss }
import ./marks { Spell }
import ./recoveries { Recovery }
import ./svg { Block, Color, Spot, left_edge, right_edge }
import ./teeth { Line, Point, Sawtooth }
import ./times { format_time, whole_day }
import ./verdicts { JudgedPass }

const plot_top = 44.0

// The plot shows the percentages from `low` to `high`.
data Frame { axes: Axes, low: F64, high: F64 }

fn Frame.y(self, percent: F64) -> F64 { plot_top + (@high - percent) * @axes.pixels_per_percent }

fn Frame.bottom(self) -> F64 { @y(@low) }

fn Frame.spot(self, moment: Moment, percent: F64) -> Spot { Spot(@axes.x(moment), @y(percent)) }

fn Frame.on_line(self, line: Line, moment: Moment) -> Spot {
  @spot(moment, line.percent_at(moment))
}

// Returns the lowest and highest percentages that a row's plot has to show.
pub fn extent(row: RowAudit) -> (F64, F64) {
  days = shown_points(row).map(point => point.percent)
  var low = 95.0, high = 100.0
  for percent in days + [opening_foot(row), closing_dust(row)].filter_map(edge => edge) {
    low = min(low, percent)
    high = max(high, percent)
  }

  (low - 1.0, high + 1.0)
}

fn shown_points(row: RowAudit) -> List<Point> {
  row.declines.flat_map(tooth => copy row.performance.sawtooth.points[tooth.first..tooth.end])
}

// Returns where the first recovery rises from, if that's the end of a decline before the range.
fn opening_foot(row: RowAudit) -> F64? {
  sawtooth = row.performance.sawtooth
  first = (try row.declines.first()).first
  if row.recoveries.first()?.gap.during.end != sawtooth.points[first].measured.start { return none }
  left = try sawtooth.teeth.first_where(tooth => tooth.end == first)
  left.line.percent_at(sawtooth.days_of(left).end)
}

// Returns how far down the dust is shaded, if that goes on after the range's last measured day.
fn closing_dust(row: RowAudit) -> F64? {
  sawtooth = row.performance.sawtooth
  date = (try row.days.last_where(day => day.loss.clean_wh > 0)).date
  end = whole_day(date).end
  if row.declines.last() is some(tooth) and end <= sawtooth.days_of(tooth).end { return none }
  sawtooth.line_on(date)?.percent_at(end)
}

pub fn draw(row: RowAudit, rain: [Period], axes: Axes) -> Block {
  sawtooth = row.performance.sawtooth
  (low, high) = extent(row)
  frame = Frame { axes, low, high }
  shapes = heading(row)
    + row.logged_storms.filter_map(storm => frame.spell(:storm, storm.start, storm.end))
    + frame.bands(joined(row.days.map(limited_part)), :limited)
    + row.faults.filter_map(fault => frame.spell(:fault, fault.start, fault.end))
    + frame.grid()
    + frame.bands(
      joined(rain).filter_map(fall => fall.overlap(axes.period())),
      :wet,
      least_width: 3.0,
    )
    + frame.dust(row)
    + frame.passes(row)
    + frame.declines(row)
    + frame.steps(sawtooth, row.recoveries)
    + row.hand_washes.filter_map(wash => frame.hand_wash(wash))
  Block { height: frame.bottom() + 44.0, shapes }
}

fn heading(row: RowAudit) -> List<Html> {
  summary: Text = if row.loss.percent() is some(percent) {
    failed = "{row.failures()} of {row.passes.size.with_noun("pass", "passes")} failed"
    "{energy(row.loss.lost_wh)} lost to dust ({percent.to_fixed(1)}%) · {failed}"
  } else {
    "no day could be measured"
  }

  [
    svg.text(Spot(left_edge, 28.0), "Row {row.name}", :strong),
    svg.text(Spot(right_edge, 28.0), summary, :body, anchor: :end),
  ]
}

pub fn energy(wh: Int) -> Text { "{((wh + 500) / 1000).with_commas()} kWh" }

fn Frame.grid(self) -> List<Html> {
  var shapes = List<Html>(), percent = 100.0
  while percent >= @low {
    start = Spot(plot_left, @y(percent))
    shapes.push(
      svg.line(start, Spot(right_edge, start.y), if percent == 100.0 { :muted } else { :grid })
    )
    shapes.push(svg.text(start.plus(-6.0, 4.0), "{percent}%", :small, :muted, :end))
    percent -= 5.0
  }

  for tick in @axes.ticks() {
    shapes.push(svg.line(Spot(tick.x, plot_top), Spot(tick.x, @bottom() + 20.0), :grid))
    shapes.push(svg.text(Spot(tick.x, @bottom() + 34.0), tick.label, :small, :muted, :middle))
  }

  shapes
}

fn Frame.bands(self, periods: [Period], color: Color, least_width: F64 = 0.0) -> List<Html> {
  periods.map(period => {
    corner = Spot(@axes.x(period.start), plot_top)
    svg.rect(corner, max(@axes.x(period.end) - corner.x, least_width), @bottom() - plot_top, color)
  })
}

// With no `end`, it runs to the chart's. Returns none if it's all outside the chart's dates.
fn Frame.spell(self, spell: Spell, start: Moment, end: Moment?) -> Html? {
  whole_chart = @axes.period()
  shown = try Period { start, end: end else whole_chart.end }.overlap(whole_chart)
  corner = Spot(@axes.x(shown.start), plot_top)
  until = end.map(midnight => " to {time.date(midnight - 24h)}") else ", not yet repaired"
  svg.with_tooltip(
    "{spell.label} from {time.date(start)}{until}",
    marks.for_spell(spell, corner, @axes.x(shown.end) - corner.x, @bottom() - plot_top),
  )
}

fn Frame.hand_wash(self, wash: HandWash) -> Html? {
  if not wash.during.is_within(@axes.period()) { return none }
  before = wash.before.map(percent => "{percent}% before") else "unmeasured"
  level = wash.level_kw.map(kw => "{kw.to_fixed(2)} kW when clean") else "no level"
  svg.with_tooltip(
    "Hand wash at {wash.time_text()}: {before}, {level}",
    marks.for_hand_wash(Spot(@axes.x(wash.during.middle()), plot_top - 5.0)),
  )
}

// A day's width is shared between its limited hours and its producing ones, so that no dust is
// shaded for the limited ones.
fn limited_part(day: DayLoss) -> Period {
  end = whole_day(day.date).end
  if day.limited_hours == 0 { return Period { start: end, end } }
  Period { start: end - 24h * day.limited_hours / (day.limited_hours + day.producing_hours), end }
}

fn counted_part(day: DayLoss) -> Period {
  start = day.date.start_of_day()
  Period { start, end: if day.loss.clean_wh > 0 { limited_part(day).start } else { start } }
}

// Drops the empty periods, and merges those that touch.
fn joined(periods: [Period]) -> List<Period> {
  var runs = List<Period>()
  for period in periods {
    if period.start >= period.end { continue }
    if runs.last()?.end == period.start {
      runs[runs.size - 1].end = period.end
    } else {
      runs.push(period)
    }
  }

  runs
}

// This takes the whole teeth, since an unmeasured day at an end of the range has its loss too.
fn Frame.dust(self, row: RowAudit) -> List<Html> {
  sawtooth = row.performance.sawtooth
  counted = joined(row.days.map(counted_part))
  sawtooth.teeth.flat_map(tooth => {
    days = sawtooth.days_of(tooth)
    counted.filter_map(run => @shade(tooth.line, try run.overlap(days)))
  })
}

// Fills the space between the line and 100%, where the line is the lower.
fn Frame.shade(self, line: Line, run: Period) -> Html? {
  first = line.percent_at(run.start)
  last = line.percent_at(run.end)
  if last >= 100.0 { return none }

  var start = @spot(run.start, min(first, 100.0))
  end = @spot(run.end, last)
  if first > 100.0 {
    start.x += (end.x - start.x) * (first - 100.0) / (first - last)
  }

  svg.polygon([Spot(start.x, @y(100.0)), start, end, Spot(end.x, @y(100.0))], :dust)
}

fn Frame.declines(self, row: RowAudit) -> List<Html> {
  sawtooth = row.performance.sawtooth
  days = shown_points(row).map(point => @spot(point.measured.middle(), point.percent))
  var shapes: List<Html> = [svg.dots(days, 3.0, :muted)]
  for tooth in row.declines {
    span = sawtooth.days_of(tooth)
    shapes.push(
      svg.line(@on_line(tooth.line, span.start), @on_line(tooth.line, span.end), :ink, 1.6)
    )
  }

  shapes
}

fn Frame.steps(self, sawtooth: Sawtooth, recoveries: [Recovery]) -> List<Html> {
  whole_chart = @axes.period()
  var shapes = List<Html>()
  for i in 1..sawtooth.teeth.size {
    (left, right) = (sawtooth.teeth[i - 1], sawtooth.teeth[i])
    between = sawtooth.days_of(left).gap_to(sawtooth.days_of(right))

    // A recovery from before the range rises from the chart's edge.
    from = @spot(max(between.start, whole_chart.start), left.line.percent_at(between.start))
    to = @on_line(right.line, between.end)
    first_seen = sawtooth.points[right.first].measured.start
    if recoveries.first_where(other => other.gap.during.end == first_seen) is some(recovery) {
      rise = if recovery.gap.has_hand_wash and recovery.cause is :unknown {
        marks.for_washed_recovery(from, to)
      } else {
        marks.for_recovery(recovery.cause, from, to)
      }

      shapes.push(svg.with_tooltip(describe_recovery(recovery), rise))
    } else if whole_chart.start < between.start and between.end < whole_chart.end {
      shapes.push(svg.line(from, to, :muted, is_dashed: from.x < to.x))
    }
  }

  shapes
}

fn describe_recovery(recovery: Recovery) -> Text {
  cause: Text = match recovery.cause {
    :robot(name) => "robot {name}"
    :rain if recovery.gap.has_hand_wash => "rain, across a hand wash"
    :rain => "rain"
    :unknown if recovery.gap.has_hand_wash => "a hand wash"
    :unknown => "an unknown cause"
  }

  "Recovery by {cause}: {recovery.gap.before}% to {recovery.gap.after}%"
}

const most_shaped_passes = 100

// Marks each pass below the plot. A failure is also drawn through the dust that it left.
fn Frame.passes(self, row: RowAudit) -> List<Html> {
  shown = row.passes.filter(judged => judged.pass.during().is_within(@axes.period()))
  shown.map(judged => {
    at = Spot(@axes.x(judged.pass.at), @bottom() + 11.0)
    if shown.size > most_shaped_passes {
      return svg.with_tooltip(describe_pass(judged), marks.narrow(judged.verdict, at))
    }

    var shapes = marks.for_verdict(judged.verdict, at)
    if judged.verdict.is_failure {
      color = marks.verdict_color(judged.verdict)
      shapes.push(svg.line(Spot(at.x, @y(100.0)), at.plus(0.0, -8.0), color, 1.2, is_dashed: true))
    }

    svg.with_tooltip(describe_pass(judged), shapes)
  })
}

fn describe_pass(judged: JudgedPass) -> Text {
  change = judged.gap.map(gap => ", {gap.before}% to {gap.after}%") else ""
  "{judged.pass.robot} at {format_time(judged.pass.at)}: {judged.verdict.label}{change}"
}
