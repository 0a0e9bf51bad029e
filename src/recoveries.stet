// Credits each sudden recovery to its one cause.
import ./gaps { Gap }
import ./ranges { DateRange }

pub type Cause = robot(Text) | rain | unknown

pub data Recovery { gap: Gap, cause: Cause }

// Rain gets any recovery that it may have made. A robot gets one if it passed alone, between close
// measurements, with no hand wash. Any other is unknown.
pub spec fn Cause.follows_from(self, gap: Gap) -> Bool {
  is_alone = gap.during.end - gap.during.start <= 72h
    and not gap.has_hand_wash
    and gap.passes.size > 0
    and gap.passes.all(pass => pass.robot == gap.passes[0].robot)
  match self {
    :rain => gap.has_rain
    :robot(name) => not gap.has_rain and is_alone and name == gap.passes[0].robot
    :unknown => not gap.has_rain and not is_alone
  }
}

pub fn find(gaps: [Gap], range: DateRange) -> List<Recovery> {
  // Each recovery that's first seen in the range is listed once, with one cause, and nothing else
  // is listed.
  claim result.map(recovery => recovery.gap)
    == gaps.filter(gap => gap.is_recovery() and range.covers(gap.during.end))
  claim every recovery in result { recovery.cause == cause_of(recovery.gap) }

  gaps
    .filter(gap => gap.is_recovery() and range.has(gap.during.end))
    .map(gap => Recovery { gap, cause: cause_of(gap) })
}

pub fn cause_of(gap: Gap) -> Cause {
  claim result.follows_from(gap)

  // Rain gets the credit exactly when it rained, so a robot never gets rain's.
  claim (result is :rain) == gap.has_rain

  // A robot that's credited passed over the row, and no other did.
  claim if result is :robot(name) {
    gap.passes.size > 0 and every pass in gap.passes { pass.robot == name }
  }

  // No robot gets the credit for a hand wash.
  claim if gap.has_hand_wash { result is :rain | :unknown }

  // A robot that passed alone, in dry weather and between close measurements, gets its credit.
  claim if not gap.has_rain
      and not gap.has_hand_wash
      and gap.during.end - gap.during.start <= 72h
      and gap.passes.size > 0 {
    (result is :robot(_)) == gap.passes.all(pass => pass.robot == gap.passes[0].robot)
  }

  if gap.has_rain { return :rain }
  if gap.has_hand_wash { return :unknown }
  first = gap.passes.first() else return :unknown
  if gap.is_short() and gap.passes.all(pass => pass.robot == first.robot) {
    :robot(first.robot)
  } else {
    :unknown
  }
}
