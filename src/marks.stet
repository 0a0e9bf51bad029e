// The marks for verdicts, causes and the diary, and the key to them. Each has a shape as well as a
// color.
import markup
import ./recoveries { Cause }
import ./svg { Block, Color, Spot, left_edge }
import ./verdicts { Verdict }

pub table verdict_color(verdict: Verdict) -> Color {
  :cleaned or :already_clean         => :robot
  :weak                              => :weak
  :no_effect                         => :failed
  :rained or :unclear or :unmeasured => :muted
}

pub table cause_color(cause: Cause) -> Color {
  :robot(_) => :robot
  :rain     => :rain
  :unknown  => :unknown
}

pub fn for_verdict(verdict: Verdict, at: Spot) -> List<Html> {
  color = verdict_color(verdict)
  match verdict {
    :cleaned => [svg.dots([at], 9.0, color)]
    :already_clean => [svg.dots([at], 9.0, color), svg.dots([at], 6.0, :paper)]
    :weak => [svg.polygon([at.plus(-5.5, 4.5), at.plus(5.5, 4.5), at.plus(0.0, -5.5)], color)]
    :no_effect => [
      svg.line(at.plus(-4.5, -4.5), at.plus(4.5, 4.5), color, 2.6),
      svg.line(at.plus(-4.5, 4.5), at.plus(4.5, -4.5), color, 2.6),
    ]
    :rained | :unclear | :unmeasured => [
      svg.line(at.plus(-4.0, 0.0), at.plus(4.0, 0.0), color, 2.0),
    ]
  }
}

// Stands in for `for_verdict` where passes are too close for shapes. A failure is taller.
pub fn narrow(verdict: Verdict, at: Spot) -> List<Html> {
  reach = if verdict.is_failure { 7.0 } else { 2.5 }
  [svg.line(at.plus(0.0, -reach), at.plus(0.0, reach), verdict_color(verdict), 1.8)]
}

// Draws a recovery as a rise from `foot` to `top`.
pub fn for_recovery(cause: Cause, foot: Spot, top: Spot) -> List<Html> {
  color = cause_color(cause)
  rise = svg.line(foot, top, color, 2.8)
  badge = top.plus(0.0, -7.0)
  match cause {
    :robot(_) => [rise]
    :rain => [
      rise,
      svg.dots([badge], 7.0, color),
      svg.polygon([badge.plus(-3.2, -1.5), badge.plus(3.2, -1.5), badge.plus(0.0, -8.0)], color),
    ]
    :unknown => [rise, svg.text(badge.plus(0.0, 3.0), "?", :strong, color, :middle)]
  }
}

pub fn for_hand_wash(at: Spot) -> List<Html> {
  corners = [at.plus(-5.0, 0.0), at.plus(0.0, -5.5), at.plus(5.0, 0.0), at.plus(0.0, 5.5)]
  [svg.polygon(corners, :hand_wash)]
}

// Its wash is marked above it, so this needs no badge.
pub fn for_washed_recovery(foot: Spot, top: Spot) -> List<Html> {
  [svg.line(foot, top, :hand_wash, 2.8)]
}

// A storm and a fault are each a band with a line along its top, which is dashed for a fault.
pub table Spell | label: Str   | fill: Color | edge: Color {
  storm         | "Dust storm" | :stormy     | :storm
  fault         | "Fault"      | :faulty     | :fault
}

pub fn for_spell(spell: Spell, corner: Spot, width: F64, height: F64) -> List<Html> {
  [
    svg.rect(corner, width, height, spell.fill),
    svg.line(corner, corner.plus(width, 0.0), spell.edge, 3.0, is_dashed: spell is :fault),
  ]
}

pub fn key(has_diary: Bool) -> Block {
  var shapes: List<Html> = [
    svg.text(
      Spot(left_edge, 40.0),
      "Rows against their clean reference, greatest loss first",
      :heading,
    ),
  ]
  for line, name in ["Performance", "Recoveries", "Robot passes"] {
    shapes.push(svg.text(Spot(left_edge, key_spot(line, 0).y + 4.0), name, :small, :muted))
  }

  day = key_spot(0, 0)
  shapes += labeled([svg.dots([day], 4.0, :muted)], day, "one day")
  fit = key_spot(0, 1)
  shapes += labeled(
    [svg.line(fit.plus(-7.0, -3.0), fit.plus(7.0, 3.0), :ink, 1.6)],
    fit,
    "fitted decline",
  )

  areas: [(Color, Str); 3] = [
    (:dust, "energy lost to dust"),
    (:limited, "limited, not counted"),
    (:wet, "rainfall"),
  ]
  for column, (color, label) in areas {
    at = key_spot(0, 2 + column)
    shapes += labeled([svg.rect(at.plus(-7.0, -6.0), 14.0, 12.0, color)], at, label)
  }

  causes: [(Cause, Str); 3] = [
    (:robot(""), "by a robot"),
    (:rain, "by rain"),
    (:unknown, "cause unknown"),
  ]
  for column, (cause, label) in causes {
    at = key_spot(1, column)
    top = at.plus(0.0, if cause is :robot(_) { -6.0 } else { 4.0 })
    shapes += labeled(for_recovery(cause, at.plus(0.0, 9.0), top), at, label)
  }

  verdicts: [Verdict; 5] = [:cleaned, :already_clean, :weak, :no_effect, :unclear]
  for column, verdict in verdicts {
    at = key_spot(2, column)
    label = if verdict is :unclear { "couldn't be judged" } else { verdict.label }
    shapes += labeled(for_verdict(verdict, at), at, label)
  }

  if not has_diary { return Block { height: 126.0, shapes } }
  Block { height: 151.0, shapes: shapes + diary_key() }
}

fn diary_key() -> List<Html> {
  (rise, wash, storm, fault) = (key_spot(1, 3), key_spot(3, 0), key_spot(3, 1), key_spot(3, 2))
  labeled(for_washed_recovery(rise.plus(0.0, 9.0), rise.plus(0.0, -6.0)), rise, "by a hand wash")
    + [svg.text(Spot(left_edge, wash.y + 4.0), "Site diary", :small, :muted)]
    + labeled(for_hand_wash(wash), wash, "hand wash")
    + labeled(for_spell(:storm, storm.plus(-7.0, -5.0), 14.0, 12.0), storm, "dust storm")
    + labeled(for_spell(:fault, fault.plus(-7.0, -5.0), 14.0, 12.0), fault, "fault, not counted")
}

fn key_spot(line: Int, column: Int) -> Spot {
  Spot(150.0 + 160.0 * F64(column), 64.0 + 25.0 * F64(line))
}

fn labeled(mark: List<Html>, at: Spot, label: Str) -> List<Html> {
  mark + [svg.text(at.plus(14.0, 4.0), label, :small)]
}
