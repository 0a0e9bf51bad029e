// A cleaning is anything in the logs that may have removed dust from a row: a robot's pass, washing
// rain or a hand wash. It needn't have worked.
import ./farm { Pass, Period, Row }

// One row's cleanings. `rain` is only the rain that was enough to wash panels.
pub data CleaningLog { passes: [Pass], rain: [Period], hand_washes: [Period] }

pub fn CleaningLog.of(row: Row, rain: [Period]) -> CleaningLog {
  CleaningLog { passes: row.passes, rain, hand_washes: row.diary.hand_washes }
}

// Returns when each cleaning was, in no order.
pub fn CleaningLog.cleanings(self) -> List<Period> {
  @passes.map(pass => pass.during()) + @without_passes()
}

pub fn CleaningLog.without_passes(self) -> List<Period> { @rain + @hand_washes }
