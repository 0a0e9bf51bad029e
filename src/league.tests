import ./audit
import ./farm { Pass }
import ./helpers { at }
import ./tables
import ./verdicts { JudgedPass }

// Has a different number of each verdict. Each verdict's passes are on the days from 1 January.
fn mixed_standing() -> Standing {
  counts: [(Verdict, Size); 7] = [
    (:cleaned, 11),
    (:weak, 2),
    (:no_effect, 3),
    (:already_clean, 4),
    (:rained, 5),
    (:unclear, 6),
    (:unmeasured, 7),
  ]
  passes = counts.flat_map(((verdict, count)) => {
    List.filled_by(count, day => JudgedPass {
      pass: Pass { at: at(day, 22), robot: "R1" },
      gap: none,
      verdict,
    })
  })

  Standing { robot: "R1", removed: 61.5, passes }
}

fn words_in(shapes: [Html]) -> List<Text> {
  shapes.filter_map(shape => {
    text = shape.text()
    (start, some(_)) = text.cut_text("</text>") else return none
    some("{try start.cut_last('>').1}")
  })
}

test "each of a robot's counts is under its own heading" {
  expect words_in(column_names(0.0))[4..] == ["no effect", "weak", "cleaned", "already clean"]
  expect words_in(robot_line(1, mixed_standing(), 0.0))
    == ["1", "R1", "62%", "3", "2", "11", "4", "18", "3 Jan 1970"]

  found = audit.Audit { rows: [], robots: [mixed_standing()], rain: [] }
  expect tables.write(:robots, found).lines() == [
    "robot,dust_removed_percent,passes,cleaned,weak,no_effect,already_clean",
    "R1,61.50,38,11,2,3,4",
  ]
}
