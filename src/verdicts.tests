import ./farm { Period }
import ./helpers { at, night }

fn verdict(gap: Gap) -> Verdict { judge(gap, 2.0) }

test "a pass over dirty panels is judged by the share of the dust that it removed" {
  expect verdict(night(90.0, each(100.0, 94.6))) == :cleaned
  expect verdict(night(90.0, each(94.59, 91.0))) == :weak
  expect verdict(night(90.0, each(90.99, 90.0, 89.5))) == :no_effect
}

test "panels are clean up to the tolerance, and only dirty beyond the margin of error" {
  expect verdict(night(each(103.0, 100.0, 98.0), 98.0)) == :already_clean
  expect verdict(night(97.6, 97.6)) == :unclear
  expect verdict(night(97.59, 97.59)) == :no_effect
  expect verdict(Gap { ..night(97.0, 97.0), day_before: 98.0 }) == :unclear
}

test "a robot isn't judged on a night of rain, or of a sudden drop" {
  expect verdict(Gap { ..night(90.0, each(90.0, 100.0)), has_rain: true }) == :rained
  expect verdict(night(95.0, 91.0)) == :unclear
}

test "two robots share a failure, but neither gets the praise" {
  expect verdict(night(90.0, 90.0, ["R1", "R2"])) == :no_effect
  expect verdict(night(90.0, 100.0, ["R1", "R2"])) == :unclear
}

test "a pass without measurements close by on both sides is unmeasured" {
  long = Period { start: at(0, 16), end: at(3, 17) }
  expect verdict(Gap { ..night(90.0, 90.0), during: long }) == :unmeasured

  passes = [at(0, 2), at(0, 22), at(9, 22)].map(moment => Pass { at: moment, robot: "R1" })
  expect judge_passes(passes, [night(90.0, 90.0)], 2.0).map(judged => judged.verdict)
    == [:unmeasured, :no_effect, :unmeasured]
}

test "a pass beside a hand wash is already clean or unclear, unless it rained" {
  after: Percent = each(90.0, 92.0, 100.0)
  expect verdict(Gap { ..night(each(90.0, 97.99), after), has_hand_wash: true }) == :unclear
  expect verdict(Gap { ..night(98.0, after), has_hand_wash: true }) == :already_clean
  expect verdict(Gap { ..night(90.0, after), has_hand_wash: true, has_rain: true }) == :rained
}
