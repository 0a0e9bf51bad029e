import ./helpers { night }

fn ranked(nights: [Gap]) -> List<Text> {
  passes = nights.flat_map(gap => verdicts.judge_passes(gap.passes, [gap], 2.0))
  rank(passes, 2.0).map(standing => "{standing.robot} {standing.removed?.text() else "-"}")
}

test "the robot that removed the least comes first, and one that met no dust comes last" {
  nights = [
    night(100.0, 100.0, ["Idle"]),
    night(90.0, 99.0, ["Good"]),
    night(90.0, 90.0, ["Dead"]),
    night(90.0, 92.0, ["Worn"]),
  ]
  expect ranked(nights) == ["Dead 0.00", "Worn 20.00", "Good 90.00", "Idle -"]
  expect ranked([]).is_empty()
}

test "passes over clean panels don't lower a robot's score, and passes in rain don't raise it" {
  other = each(night(99.0, 99.0), Gap { ..night(80.0, 100.0), has_rain: true })
  expect ranked([night(90.0, 99.0), other]) == ["R1 90.00"]
}

test "a pass counts for as much as the dust that it met" {
  expect ranked([night(95.0, 100.0), night(85.0, 85.0)]) == ["R1 25.00"]
}

test "a score is from 0 to 100" {
  expect ranked([night(100.5, 102.0)]) == ["R1 100.00"]
  expect ranked([night(90.0, 89.5)]) == ["R1 0.00"]
}

test "a tie goes by the number of failures, and then by name" {
  expect ranked([night(90.0, 90.0, ["B", "C", "A", "C"])]) == ["C 0.00", "A 0.00", "B 0.00"]
}

test "among many passes, one is only a score if it met clearly dirty panels" {
  clean = List.filled(50, night(100.0, 100.0))
  expect ranked(clean + [night(97.6, 100.0)]) == ["R1 -"]
  expect ranked(clean + [night(97.59, 100.0)]) == ["R1 100.00"]
  expect ranked(clean + [night(97.59, 97.59)]) == ["R1 0.00"]
}
