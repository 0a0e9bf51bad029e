import ./audit
import ./farm { Pass }
import ./helpers { at, night }
import ./ranking
import ./tables
import ./gaps { Gap }
import ./verdicts { JudgedPass }

// Has a different number of each verdict. Each verdict's passes are on the days from 1 January.
fn mixed_standing() -> Standing {
  counts: [(Verdict, Size); 7] = [
    (:cleaned, 11),
    (:weak, 2),
    (:no_effect, 3),
    (:already_clean, 4),
    (:rained, 5),
    (:unclear, 6),
    (:unmeasured, 7),
  ]
  passes = counts.flat_map(((verdict, count)) => {
    List.filled_by(count, day => JudgedPass {
      pass: Pass { at: at(day, 22), robot: "R1" },
      gap: none,
      verdict,
    })
  })

  Standing { robot: "R1", removed: 61.5, passes }
}

fn words_in(shapes: [Html]) -> List<Text> {
  shapes.filter_map(shape => {
    text = shape.text()
    (start, some(_)) = text.cut_text("</text>") else return none
    some("{try start.cut_last('>').1}")
  })
}

test "each of a robot's counts is under its own heading" {
  expect words_in(column_names(0.0))[4..] == ["no effect", "weak", "cleaned", "already clean"]
  expect words_in(robot_line(1, mixed_standing(), 0.0))
    == ["1", "R1", "62%", "3", "2", "11", "4", "18", "3 Jan 1970"]

  found = audit.Audit { rows: [], robots: [mixed_standing()], rain: [] }
  expect tables.write(:robots, found).lines() == [
    "robot,dust_removed_percent,passes,cleaned,weak,no_effect,already_clean",
    "R1,61.50,38,11,2,3,4",
  ]
}

test "a robot with no score is told why" {
  clean = List.filled(10, night(100.0, 100.0))
  (last, reason) = each(
    (night(100.0, 100.0), "no pass over dirty panels could be judged"),
    (night(98.5, 100.0), "too few passes count (1 of 11), and none on clearly dirty panels"),
    (
      Gap { ..night(90.0, 100.0), has_storm: true },
      "it only cleaned on the nights of storms, which never count",
    ),
  )
  passes = (clean + [last]).flat_map(gap => verdicts.judge_passes(gap.passes, [gap], 2.0))
  expect words_in(bar(ranking.rank(passes, 2.0)[0], 0.0)) == [reason]
}
