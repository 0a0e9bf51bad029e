// What the chart says and draws. diary.tests and ranges.tests have what those add to it.
import server/scenarios
import ../svg { Color }
import ./folder { Folder, is_in, marks_with, two_rows }
import ./lines { falling, passes_by, readings_of, schedule }

with scenarios

test "the chart marks each pass and each recovery" {
  picture = two_rows().chart()
  expect picture.contains("<title>Worn at 2026-03-06 23:00: no effect, 94.56% to 94.56%</title>")
  expect picture.contains("<title>Good at 2026-03-06 23:00: cleaned, 94.56% to 100.56%</title>")
  expect picture.contains("<title>Recovery by robot Good: 94.56% to 100.56%</title>")
  expect picture.count("<title>Recovery") == 1
  expect picture.contains("330 kWh lost to dust (5.5%) · 1 of 1 pass failed")
}

test "the chart ranks the robots, and escapes their names" {
  picture = Folder { ..two_rows(), robots: two_rows().robots.replace("Worn", "<W&rn>") }.chart()
  expect picture.contains("1 of 2 robot passes clearly failed")
  (above_good, some(_)) = picture.cut_text(">Good</text>") else panic("Good is ranked")
  expect above_good.contains(">&lt;W&amp;rn&gt;</text>") and above_good.contains(">0%</text>")
  expect not picture.contains("<W")
}

test "a chart of the worst rows still ranks every robot" {
  picture = two_rows().chart("--worst 1")
  expect picture.contains(">Row B<") and not picture.contains(">Row A<")
  expect picture.contains(">Good</text>") and picture.contains("Not drawn: 1 more row.")
  expect two_rows().chart("--worst 9") == two_rows().chart()
}

test "a chart says so if no row has a day that could be measured" {
  farm = Folder { ..two_rows(), ratings: "A,100000\nB,100000\n" }
  expect farm.list("robots") == ["Good,,1,0,0,0,0", "Worn,,1,0,0,0,0"]
  expect farm.chart().contains("No day could be measured.")
}

test "only a failed pass is drawn as one, however close together the passes are" {
  clean_days = each(20, 120)
  picture = Folder {
    readings: readings_of("A1", List.filled(clean_days, 100.0) + falling(99.0, 1.0, days: 12)),
    robots: passes_by("Oryx", "A1", schedule(clean_days + 11)),
  }.chart()

  clean = marks_with(": already clean", picture)
  expect clean.size >= clean_days
  expect clean.all(mark => is_in(mark, :robot) and not is_in(mark, :failed))
  expect clean.all(mark => not mark.contains(`stroke-dasharray="3 3"`))

  failed = marks_with(": no effect", picture)
  expect failed.size == 9 and failed.all(mark => is_in(mark, :failed))
  expect marks_with("Oryx at", picture).count(mark => is_in(mark, :failed) or is_in(mark, :weak))
    == 9
}

test "a recovery is drawn once, in the color of its one cause" {
  (cause, color) =
    each(("robot Good", Color.robot), ("rain", :rain), ("an unknown cause", :unknown))
  var farm = two_rows()
  if color is :rain { farm.rain = "2026-03-07 02:00,3\n" }
  if color is :unknown { farm.robots = "" }

  picture = farm.chart()
  [mark] = marks_with("Recovery by", picture) else panic("there's one recovery")
  expect marks_with("Recovery by {cause}:", picture) == [mark]
  expect [Color.robot, :rain, :unknown].filter(other => is_in(mark, other)) == [color]
}

test "a pass outside the readings' dates is counted, but not drawn" {
  var farm = two_rows()
  farm.robots.add("2026-05-01 23:00,Worn,B\n")
  expect farm.list("robots")[0] == "Worn,0.00,2,0,0,1,0"
  expect marks_with("Worn at", farm.chart()).size == 1
}
