// Draws the ranking of the robots.
import markup
import time
import ./marks
import ./ranking { Standing }
import ./svg { Block, Color, Spot, left_edge, right_edge }
import ./times { long_date }
import ./verdicts { Verdict }

const line_height = 28.0
const name_left = 76.0
const bar_left = 250.0
const bar_width = 280.0
const counted_verdicts: [Verdict; 4] = [:no_effect, :weak, :cleaned, :already_clean]

fn column_right(column: Int) -> F64 { 670.0 + 92.0 * F64(column) }

pub fn draw(robots: [Standing]) -> Block {
  if robots.is_empty() { return Block { height: 0.0, shapes: [] } }

  var shapes: List<Html> = [
    svg.text(Spot(left_edge, 36.0), "Robots, least recovery first", :heading),
  ]
  shapes += column_names(60.0)
  for position, standing in robots {
    shapes += robot_line(position + 1, standing, 87.0 + line_height * F64(position))
  }

  Block { height: 72.0 + line_height * F64(robots.size), shapes }
}

fn column_names(y: F64) -> List<Html> {
  var shapes: List<Html> = [
    svg.text(Spot(name_left, y), "robot", :small, :muted),
    svg.text(Spot(bar_left, y), "share of the dust that its passes removed", :small, :muted),
    svg.text(Spot(column_right(counted_verdicts.size), y), "not judged", :small, :muted, :end),
    svg.text(Spot(right_edge, y), "last failure", :small, :muted, :end),
  ]
  for column, verdict in counted_verdicts {
    shapes.push(svg.text(Spot(column_right(column), y), verdict.label, :small, :muted, :end))
  }

  shapes
}

fn robot_line(rank: Int, standing: Standing, y: F64) -> List<Html> {
  name = svg.text(Spot(name_left, y), shortened(standing.robot), :strong)
  var shapes: List<Html> = [
    svg.line(Spot(left_edge, y - 19.0), Spot(right_edge, y - 19.0), :grid),
    svg.text(Spot(left_edge, y), "{rank}", :body, :muted),
    svg.with_tooltip(standing.robot, [name]),
  ]
  shapes += bar(standing, y)

  var not_judged = standing.passes.size
  for column, verdict in counted_verdicts {
    count = standing.count(verdict)
    not_judged -= count
    at = Spot(column_right(column), y)
    shapes.push(
      if verdict.is_failure and count > 0 {
        svg.text(at, "{count}", :strong, marks.verdict_color(verdict), :end)
      } else {
        svg.text(at, "{count}", :body, anchor: :end)
      }
    )
  }

  shapes.push(
    svg.text(Spot(column_right(counted_verdicts.size), y), "{not_judged}", :body, anchor: :end)
  )
  last_failure = standing.last_failure().map(moment => long_date(time.date(moment))) else "none"
  shapes.push(svg.text(Spot(right_edge, y), last_failure, :body, anchor: :end))
  shapes
}

fn bar(standing: Standing, y: F64) -> List<Html> {
  removed = standing.removed
    else return [svg.text(Spot(bar_left, y), why_unscored(standing), :small, :muted)]
  percent = removed.to_int(:half_up)
  color: Color = if standing.failures() == 0 {
    :robot
  } else if percent < 50 {
    :failed
  } else {
    :weak
  }

  corner = Spot(bar_left, y - 12.0)
  [
    svg.rect(corner, bar_width, 14.0, :grid),
    svg.rect(corner, bar_width * F64(percent) / 100.0, 14.0, color),
    svg.text(Spot(bar_left + bar_width + 44.0, y), "{percent}%", :strong, color, :end),
  ]
}

fn why_unscored(standing: Standing) -> Text {
  scored = standing.scored_passes()
  if scored > 0 {
    counts = "{scored.with_commas()} of {standing.passes.size.with_commas()}"
    "too few passes count ({counts}), and none on clearly dirty panels"
  } else if standing.count(:cleaned) > 0 {
    "it only cleaned on the nights of storms, which never count"
  } else {
    "no pass over dirty panels could be judged"
  }
}

const longest_name = 18

// Keeps both ends of a long name, since robots' names often differ only in a serial number.
fn shortened(name: Str) -> Text {
  if name.char_count() <= longest_name { return name }
  "{name.first_bytes(8)}…{name.last_bytes(9)}"
}

expect shortened("Falcon") == "Falcon"
expect shortened("Sweeper-north-field-00417") == "Sweeper-…eld-00417"
