import ./farm { Period }
import ./helpers { at, night }

test "a recovery goes to the robot that passed, even if it passed twice" {
  expect cause_of(night(95.0, 100.0, ["R1"])) == :robot("R1")
  expect cause_of(night(95.0, 100.0, ["R1", "R1"])) == :robot("R1")
}

test "rain wins over a robot" {
  expect cause_of(Gap { ..night(95.0, 100.0, ["R1"]), has_rain: true }) == :rain
}

test "the cause is unknown with no robot, with two, or across a long gap" {
  expect cause_of(night(95.0, 100.0, [])) == :unknown
  expect cause_of(night(95.0, 100.0, ["R1", "R2"])) == :unknown
  long = Period { start: at(0, 16), end: at(3, 17) }
  expect cause_of(Gap { ..night(95.0, 100.0, ["R1"]), during: long }) == :unknown
}
