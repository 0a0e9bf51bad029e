// Lays out the whole picture.
import ./audit { Audit, RowAudit }
import ./axes { Axes }
import ./league
import ./losses
import ./marks
import ./panel
import ./svg { Block, Spot, left_edge }
import ./times { long_date }

const title = "Dust and cleaning sawtooth"

pub type RowCount = Int where it >= 1

// With `worst`, only that many rows are drawn, but the totals and the ranking still cover them all.
pub fn draw(found: Audit, worst: RowCount? = none) -> Text {
  scales = shared_axes(found.rows)
  key = marks.key(has_diary: found.rows.any(row => row.is_in_diary))
  var blocks: List<Block> = [header(found, scales), league.draw(found.robots), key]
  shown = found.rows.first_items(worst else found.rows.size)
  for row in shown { blocks.push(panel.draw(row, found.rain, scales)) }
  blocks.push(footer(found.rows.size - shown.size))
  svg.page(title, blocks)
}

const tallest_plot = 190.0

fn shared_axes(rows: [RowAudit]) -> Axes {
  dates = rows.flat_map(row => row.days.map(day => day.date))
  depths = rows.map(row => {
    (low, high) = panel.extent(row)
    high - low
  })

  (some(first), some(last), some(depth)) =
    (dates.min(), dates.max(), depths.max()) else panic("a range has at least one reading")

  // A very dusty row gets a taller plot, to leave room for its labels.
  Axes { first, last, pixels_per_percent: max(tallest_plot / depth, 4.0) }
}

fn header(found: Audit, scales: Axes) -> Block {
  loss = losses.total(found.rows.map(row => row.loss))
  cost: Text = if loss.percent() is some(percent) {
    share = "{percent.to_fixed(1)}% of what clean panels would have made"
    "Dust took {panel.energy(loss.lost_wh)}, or {share}."
  } else {
    "No day could be measured."
  }

  dates = "{long_date(scales.first)} to {long_date(scales.last)}"
  scope = "{found.rows.size.with_noun("row", "rows")}, {dates}."
  Block {
    height: 108.0,
    shapes: [
      svg.text(Spot(left_edge, 54.0), title, :title),
      svg.text(Spot(left_edge, 80.0), "{scope} {cost}", :body),
      svg.text(Spot(left_edge, 100.0), robot_summary(found), :strong),
    ],
  }
}

fn robot_summary(found: Audit) -> Text {
  passes = found.robots.sum(standing => standing.passes.size)
  if passes == 0 { return "No robot passes were logged." }
  failures = found.robots.sum(standing => standing.failures())
  noun = if passes == 1 { "pass" } else { "passes" }
  counts = "{failures.with_commas()} of {passes.with_commas()}"
  "{counts} robot {noun} clearly failed to clean dirty panels."
}

fn footer(rows_left_out: Int) -> Block {
  if rows_left_out == 0 { return Block { height: 20.0, shapes: [] } }
  note = "Not drawn: {rows_left_out.with_noun("more row", "more rows")}."
  Block { height: 50.0, shapes: [svg.text(Spot(left_edge, 24.0), note, :body, :muted)] }
}
