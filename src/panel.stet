// Draws one row's sawtooth.
import markup
import ./audit { RowAudit }
import ./axes { Axes, plot_left }
import ./farm { Period }
import ./losses { DayLoss }
import ./svg { Block, Color, Spot, left_edge, right_edge }
import ./teeth { Line, Sawtooth }

const plot_top = 44.0

// The plot shows the percentages from `low` to `high`.
data Frame { axes: Axes, low: F64, high: F64 }

fn Frame.y(self, percent: F64) -> F64 { plot_top + (@high - percent) * @axes.pixels_per_percent }

fn Frame.bottom(self) -> F64 { @y(@low) }

fn Frame.spot(self, moment: Moment, percent: F64) -> Spot { Spot(@axes.x(moment), @y(percent)) }

fn Frame.on_line(self, line: Line, moment: Moment) -> Spot {
  @spot(moment, line.percent_at(moment))
}

// Returns the lowest and highest percentages that a row's plot has to show.
pub fn extent(sawtooth: Sawtooth) -> (F64, F64) {
  var low = 95.0, high = 100.0
  for point in sawtooth.points {
    low = min(low, point.percent)
    high = max(high, point.percent)
  }

  (low - 1.0, high + 1.0)
}

pub fn draw(row: RowAudit, axes: Axes) -> Block {
  sawtooth = row.performance.sawtooth
  (low, high) = extent(sawtooth)
  frame = Frame { axes, low, high }
  shapes = heading(row)
    + frame.bands(joined(row.days.map(limited_part)), :limited)
    + frame.grid()
    + frame.dust(row)
    + frame.declines(sawtooth)
  Block { height: frame.bottom() + 44.0, shapes }
}

fn heading(row: RowAudit) -> List<Html> {
  summary: Text = if row.loss.percent() is some(percent) {
    "{energy(row.loss.lost_wh)} lost to dust ({percent.to_fixed(1)}%)"
  } else {
    "no day could be measured"
  }

  [
    svg.text(Spot(left_edge, 30.0), "Row {row.name}", :strong),
    svg.text(Spot(right_edge, 30.0), summary, :body, anchor: :end),
  ]
}

pub fn energy(wh: Int) -> Text { "{((wh + 500) / 1000).with_commas()} kWh" }

fn Frame.grid(self) -> List<Html> {
  var shapes = List<Html>(), percent = 100.0
  while percent >= @low {
    start = Spot(plot_left, @y(percent))
    shapes.push(
      svg.line(start, Spot(right_edge, start.y), if percent == 100.0 { :muted } else { :grid })
    )
    shapes.push(svg.text(start.plus(-6.0, 4.0), "{percent}%", :small, :muted, :end))
    percent -= 5.0
  }

  for tick in @axes.ticks() {
    shapes.push(svg.line(Spot(tick.x, plot_top), Spot(tick.x, @bottom() + 20.0), :grid))
    shapes.push(svg.text(Spot(tick.x, @bottom() + 34.0), tick.label, :small, :muted, :middle))
  }

  shapes
}

fn Frame.bands(self, periods: [Period], color: Color) -> List<Html> {
  periods.map(period => {
    corner = Spot(@axes.x(period.start), plot_top)
    svg.rect(corner, @axes.x(period.end) - corner.x, @bottom() - plot_top, color)
  })
}

// A day's width is shared between its limited hours and its producing ones, so that no dust is
// shaded for the limited ones.
fn limited_part(day: DayLoss) -> Period {
  end = day.date.start_of_day() + 24h
  if day.limited_hours == 0 { return Period { start: end, end } }
  Period { start: end - 24h * day.limited_hours / (day.limited_hours + day.producing_hours), end }
}

fn counted_part(day: DayLoss) -> Period {
  start = day.date.start_of_day()
  Period { start, end: if day.loss.clean_wh > 0 { limited_part(day).start } else { start } }
}

// Drops the empty periods, and merges those that touch.
fn joined(periods: [Period]) -> List<Period> {
  var runs = List<Period>()
  for period in periods {
    if period.start >= period.end { continue }
    if runs.last()?.end == period.start {
      runs[runs.size - 1].end = period.end
    } else {
      runs.push(period)
    }
  }

  runs
}

fn Frame.dust(self, row: RowAudit) -> List<Html> {
  sawtooth = row.performance.sawtooth
  counted = joined(row.days.map(counted_part))
  sawtooth.teeth.flat_map(tooth => {
    days = sawtooth.days_of(tooth)
    counted.filter_map(run => @shade(tooth.line, try run.overlap(days)))
  })
}

// Fills the space between the line and 100%, where the line is the lower.
fn Frame.shade(self, line: Line, run: Period) -> Html? {
  first = line.percent_at(run.start)
  last = line.percent_at(run.end)
  if last >= 100.0 { return none }

  var start = @spot(run.start, min(first, 100.0))
  end = @spot(run.end, last)
  if first > 100.0 {
    start.x += (end.x - start.x) * (first - 100.0) / (first - last)
  }

  svg.polygon([Spot(start.x, @y(100.0)), start, end, Spot(end.x, @y(100.0))], :dust)
}

fn Frame.declines(self, sawtooth: Sawtooth) -> List<Html> {
  days = sawtooth.points.map(point => @spot(point.measured.middle(), point.percent))
  var shapes: List<Html> = [svg.dots(days, 3.0, :muted)], previous: Spot? = none
  for tooth in sawtooth.teeth {
    span = sawtooth.days_of(tooth)
    start = @on_line(tooth.line, span.start)
    end = @on_line(tooth.line, span.end)
    if previous is some(edge) {
      shapes.push(svg.line(edge, start, :muted, is_dashed: edge.x < start.x))
    }

    shapes.push(svg.line(start, end, :ink, 1.6))
    previous = end
  }

  shapes
}
